// Long logs that react to their faults, so that their runs reveal new routes.

import ../bench/replicated_logs { ReplicatedLog }
import ./searches { first_weakness }

test "a log with a standby survives unless both clusters lose a majority" {
  (machines, entries) = each((3, 1000), (5, 100))
  log = ReplicatedLog {
    ..ReplicatedLog(:standby, machines, entries),
    has_scrambled_names: each(false, true),
  }

  expect first_weakness(machines, faults => log.run(faults)).summary() == ("survived", 2)
  found = first_weakness(machines + 1, faults => log.run(faults))
  expect found.verdict is :weakness(faults) and faults.size == machines + 1 and found.runs.size == 3
}

// Either a run reports only the majority that it waited for, or the log has a leader.
fn each_changing_log(machines: Size, entries: Size) -> ReplicatedLog {
  ReplicatedLog(each(:majority, :leader), machines, entries)
}

test "a log whose majority or leader changes survives the loss of any minority" {
  set_time_limit(120s)
  (machines, entries) = each((5, 1000), (7, 50), (9, 10))
  log = each_changing_log(machines, entries)
  expect first_weakness(machines / 2, faults => log.run(faults)).verdict == :survived
}

test "three faults break a log of five machines whose majority or leader changes" {
  log = each_changing_log(5, 200)
  expect first_weakness(3, faults => log.run(faults)).verdict is :weakness(faults)
    and faults.size == 3
}

test "a log takes one run for each majority or leader, whatever its names and order of entries" {
  log = ReplicatedLog {
    ..each_changing_log(5, 30),
    lists_newest_first: each(false, true),
    has_scrambled_names: each(false, true),
  }

  runs = if log.has_leader { 3 } else { 10 }
  expect first_weakness(2, faults => log.run(faults)).summary() == ("survived", runs)
}
