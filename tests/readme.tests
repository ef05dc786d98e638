// README.md's examples, each with what it's said to print.

import faultline { Fault, Lineage, Outcome, Scope, Search }
import ./searches { first_weakness, whole_search }
import ./small_systems { ask_either_server, serve_half_mended }

test "README.md's first example prints what it says" {
  expect "{faultline.find_weakness(1, ask_either_server)}" == "weakness: [crash database at step 0]"
}

test "README.md's example of driving a Search prints what it says" {
  expect "{whole_search(Search(2), ask_either_server).weaknesses()}"
    == "[[crash database at step 0], [lose ask main, lose ask spare]]"
}

test "README.md's example of a scope prints what it says" {
  scope = Scope(protected_machines: ["database"], max_crashes: 2, max_losses: 1)
  expect "{faultline.find_weakness(3, ask_either_server, scope)}" == "survived"

  search = whole_search(Search(3, Scope(max_crashes: 0)), ask_either_server)
  expect "{search.weaknesses()}" == "[[lose ask main, lose ask spare]]"
}

// README.md's `run_mended`.
fn ask_with_replica(faults: [Fault]) -> Outcome {
  for server in ["main", "spare"] {
    for store in ["database", "replica"] {
      if faults.has(:lose("ask {server}")) or faults.has(:crash(store, 0)) { continue }
      var lineage = Lineage()
      answered = lineage.all_of([lineage.message("ask {server}"), lineage.machine(store)])
      return :succeeded(lineage, answered)
    }
  }

  :failed
}

test "README.md's example of suspects prints what it says" {
  earlier = whole_search(Search(2), ask_either_server)
  found = first_weakness(2, ask_with_replica, suspects: earlier.weaknesses())
  expect found.runs.map(faults => "{faults}")
    == ["[]", "[crash database at step 0]", "[lose ask main]", "[lose ask main, lose ask spare]"]
  expect "{found.verdict}" == "weakness: [lose ask main, lose ask spare]"
}

test "README.md's example of unproposed suspects prints what it says" {
  suspects: List<List<Fault>> = [[:crash("primary", 0)], [:crash("primary", 1)]]
  search = whole_search(Search(1, suspects: suspects), serve_half_mended)
  expect "{search.verdict()}" == "survived"
  still_failing =
    search.unproposed_suspects().filter(faults => serve_half_mended(faults) is :failed)
  expect "{still_failing}" == "[[crash primary at step 1]]"
}
