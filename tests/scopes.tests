import faultline { Fact, Fault, Lineage, Outcome, Scope, Search }

// Also returns the number of runs.
fn first_weakness(limit: Size, scope: Scope, run: fn([Fault]) -> Outcome) -> (Text, Int) {
  var runs = 0
  verdict = faultline.find_weakness(limit, scope: scope, faults => {
    runs += 1
    run(faults)
  })

  ("{verdict}", runs)
}

fn whole_search(limit: Size, scope: Scope, run: fn([Fault]) -> Outcome) -> Search {
  var search = Search(limit, scope)
  while search.propose() is some(faults) { search.report(faults, run(faults)) }
  search
}

fn outcome_of(lineage: Lineage, goal: Fact, faults: [Fault]) -> Outcome {
  if lineage.survives(goal, faults) { :succeeded(lineage, goal) } else { :failed }
}

fn ask_either_server(faults: [Fault]) -> Outcome {
  server =
    ["main", "spare"].first_where(name => not faults.has(:lose("ask {name}"))) else return :failed
  var lineage = Lineage()
  answered = lineage.all_of([lineage.message("ask {server}"), lineage.machine("database")])
  outcome_of(lineage, answered, faults)
}

test "a protected machine never crashes, and a protected message is never lost" {
  database = Scope(protected_machines: ["database"])
  expect first_weakness(1, database, ask_either_server) == ("survived", 2)
  expect first_weakness(2, database, ask_either_server)
    == ("weakness: [lose ask main, lose ask spare]", 3)

  spare_too = each(
    Scope(protected_machines: ["database"], protected_message_prefixes: ["ask s"]),
    Scope(protected_machines: ["database"], protected_messages: ["ask spare"]),
  )

  expect first_weakness(2, spare_too, ask_either_server) == ("survived", 2)
}

test "the empty prefix protects every name" {
  scope = Scope(protected_machine_prefixes: ["data"], protected_message_prefixes: [""])
  expect first_weakness(2, scope, ask_either_server) == ("survived", 1)
}

test "an exact name isn't a prefix, case matters, and a machine isn't a message" {
  scope = Scope(protected_machine_prefixes: ["Data"], protected_messages: ["ask", "database"])
  expect "{whole_search(2, scope, ask_either_server).weaknesses()}"
    == "[[crash database at step 0], [lose ask main, lose ask spare]]"
}

test "a set that the scope rules out can't be reported" {
  var search = whole_search(1, Scope(protected_machines: ["database"]), ask_either_server)
  expect search.report([:crash("database", 0)], :inconclusive) fails :not_proposed
  expect search.verdict() == :survived
}
