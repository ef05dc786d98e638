import faultline { Fault, Lineage, Outcome, Search }
import ./small_systems { ask_either_server }

test "a verdict is shown in words" {
  expect "{faultline.find_weakness(1, ask_either_server)}" == "weakness: [crash database at step 0]"
  expect "{faultline.find_weakness(0, ask_either_server)}" == "survived"
  expect "{faultline.find_weakness(1, _ => :failed)}" == "weakness: []"
  expect "{Search(1).verdict()}" == "unfinished"
}

test "an inconclusive verdict is shown with its sets" {
  var lineage = Lineage()
  sent = lineage.message("a")
  verdict = faultline.find_weakness(1, faults => {
    if faults.is_empty() { :succeeded(lineage, sent) } else { :inconclusive }
  })

  expect "{verdict}" == "inconclusive: [[lose a]]"
}

test "README.md's example of a scope prints what it says" {
  scope = faultline.Scope(protected_machines: ["database"], max_crashes: 2, max_losses: 1)
  expect "{faultline.find_weakness(3, ask_either_server, scope)}" == "survived"

  var search = Search(3, faultline.Scope(max_crashes: 0))
  while search.propose() is some(faults) { search.report(faults, ask_either_server(faults)) }
  expect "{search.weaknesses()}" == "[[lose ask main, lose ask spare]]"
}

// README.md's mended system.
fn ask_with_replica(faults: [Fault]) -> Outcome {
  for server in ["main", "spare"] {
    for store in ["database", "replica"] {
      if faults.has(:lose("ask {server}")) or faults.has(:crash(store, 0)) { continue }
      var lineage = Lineage()
      answered = lineage.all_of([lineage.message("ask {server}"), lineage.machine(store)])
      return :succeeded(lineage, answered)
    }
  }

  :failed
}

test "README.md's example of suspects prints what it says" {
  var earlier = Search(2), printed = List<Text>()
  while earlier.propose() is some(faults) { earlier.report(faults, ask_either_server(faults)) }
  verdict = faultline.find_weakness(2, suspects: earlier.weaknesses(), faults => {
    printed.push("{faults}")
    ask_with_replica(faults)
  })

  expect printed
    == ["[]", "[crash database at step 0]", "[lose ask main]", "[lose ask main, lose ask spare]"]
  expect "{verdict}" == "weakness: [lose ask main, lose ask spare]"
}
