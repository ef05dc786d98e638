import faultline { BadScope, Fact, Fault, Lineage, Outcome, Scope, Search }
import ./searches { first_weakness, outcome_of, whole_search }
import ./small_systems {
  ask_either_server, crashes_at, need_steps, serve_with_backup, write_three_of_five,
}

test "a protected machine never crashes, and a protected message is never lost" {
  database = Scope(protected_machines: ["database"])
  expect first_weakness(1, ask_either_server, database).summary() == ("survived", 2)
  expect first_weakness(2, ask_either_server, database).summary()
    == ("weakness: [lose ask main, lose ask spare]", 3)

  spare_too = each(
    Scope(protected_machines: ["database"], protected_message_prefixes: ["ask s"]),
    Scope(protected_machines: ["database"], protected_messages: ["ask spare"]),
  )

  expect first_weakness(2, ask_either_server, spare_too).summary() == ("survived", 2)
}

test "the empty prefix protects every name" {
  scope = Scope(protected_machine_prefixes: ["data"], protected_message_prefixes: [""])
  expect first_weakness(2, ask_either_server, scope).summary() == ("survived", 1)
}

test "an exact name isn't a prefix, case matters, and a machine isn't a message" {
  scope = Scope(protected_machine_prefixes: ["Data"], protected_messages: ["ask", "database"])
  expect "{whole_search(Search(2, scope), ask_either_server).weaknesses()}"
    == "[[crash database at step 0], [lose ask main, lose ask spare]]"
}

test "a set that the scope rules out can't be reported" {
  var search = whole_search(Search(1, Scope(protected_machines: ["database"])), ask_either_server)
  expect search.report([:crash("database", 0)], :inconclusive) fails :not_proposed
  expect search.verdict() == :survived
}

fn need_four_steps(faults: [Fault]) -> Outcome { need_steps([0, 2, 5, 9], faults) }

test "a machine crashes at the steps that it's needed at, and at the last if it's needed later" {
  (first, last, steps) = each<(Int?, Int?, List<Int>)>(
    (1, 6, [2, 5, 6]),
    (3, 5, [5]),
    (4, 4, [4]),
    (2, none, [2, 5, 9]),
    (none, 12, [0, 2, 5, 9]),
    (none, -1, [-1]),
  )

  search =
    whole_search(Search(1, Scope(first_crash_step: first, last_crash_step: last)), need_four_steps)
  expect search.weaknesses() == crashes_at(steps)
  expect search.trials.size == 1 + steps.size
}

test "a machine is always up before the first step" {
  expect first_weakness(1, need_four_steps, Scope(first_crash_step: 10)).summary()
    == ("survived", 1)
  expect first_weakness(2, need_either_machine, Scope(first_crash_step: 9)).summary()
    == ("survived", 1)
}

test "a first step after the last is refused, with an error that prints" {
  expect Scope(first_crash_step: 6, last_crash_step: 5) fails BadScope
  _ = Scope(first_crash_step: 6, last_crash_step: 5) catch e {
    expect "{e}" == "the first step for crashes, 6, is after the last, 5"
  }
}

test "the steps for crashes don't affect lost messages" {
  expect first_weakness(2, ask_either_server, Scope(first_crash_step: 1, last_crash_step: 1))
      .summary()
    == ("weakness: [lose ask main, lose ask spare]", 3)
}

fn need_either_machine(faults: [Fault]) -> Outcome {
  var lineage = Lineage()
  done = lineage.any_of([lineage.machine("a", 8), lineage.machine("b", 9)])
  outcome_of(lineage, done, faults)
}

test "machines that are only needed after the last step crash at it" {
  expect first_weakness(2, need_either_machine, Scope(last_crash_step: 3)).summary()
    == ("weakness: [crash a at step 3, crash b at step 3]", 2)
}

test "a first step finds the weakness that an early crash would hide" {
  expect first_weakness(1, serve_with_backup, Scope()).summary() == ("survived", 2)
  expect first_weakness(1, serve_with_backup, Scope(first_crash_step: 1)).summary()
    == ("weakness: [crash primary at step 1]", 2)
}

test "a whole search only finds the weaknesses within the caps" {
  (scope, count) = each(
    (Scope(), 80),
    (Scope(max_crashes: 0), 10),
    (Scope(max_crashes: 1), 40),
    (Scope(max_crashes: 1, max_losses: 2), 30),
    (Scope(protected_machines: ["m3"], max_crashes: 1, max_losses: 2), 24),
  )

  search = whole_search(Search(3, scope), write_three_of_five)
  expect search.weaknesses().size == count and search.trials.size == 1 + count
}

test "the caps and the limit all bound a run" {
  (limit, cap) = each((3, 1), (1 << 56, 1), (2, 9))
  expect first_weakness(limit, write_three_of_five, Scope(max_crashes: cap, max_losses: cap))
      .summary()
    == ("survived", 1)
  expect first_weakness(2, need_either_machine, Scope(max_crashes: 1, last_crash_step: 3)).summary()
    == ("survived", 1)
}

fn try_four_times(faults: [Fault]) -> Outcome {
  attempt =
    [0, 1, 2, 3].first_where(number => not faults.has(:lose("try {number}"))) else return :failed
  var lineage = Lineage()
  served = lineage.all_of([lineage.message("try {attempt}"), lineage.machine("server")])
  outcome_of(lineage, served, faults)
}

test "four tries survive a cap of three losses, but not of four" {
  expect first_weakness(5, try_four_times, Scope(max_crashes: 0, max_losses: 3)).summary()
    == ("survived", 4)
  expect first_weakness(5, try_four_times, Scope(max_crashes: 0, max_losses: 4)).summary()
    == ("weakness: [lose try 0, lose try 1, lose try 2, lose try 3]", 5)
}
