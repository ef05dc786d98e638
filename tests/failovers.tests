import faultline { Scope }
import ../bench/replicated_logs { ReplicatedLog }
import ./searches { first_weakness }

test "a log with a standby survives unless both clusters lose a majority" {
  (machines, entries) = each((3, 1000), (5, 100))
  log = ReplicatedLog { machines, entries, clusters: 2, has_scrambled_names: each(false, true) }
  expect first_weakness(machines, faults => log.run(faults)).summary() == ("survived", 2)
  found = first_weakness(machines + 1, faults => log.run(faults))
  expect found.verdict is :weakness(faults) and faults.size == machines + 1 and found.runs.size == 3
}

// Either a run reports only the majority that it waited for, or the log has a leader.
fn each_changing_log(machines: Size, entries: Size) -> ReplicatedLog {
  has_leader = each(false, true)
  ReplicatedLog { machines, entries, stops_at_majority: not has_leader, has_leader }
}

test "a log whose majority or leader changes survives the loss of any minority" {
  set_time_limit(120s)
  (machines, entries) = each((5, 1000), (7, 50), (9, 10))
  log = each_changing_log(machines, entries)
  expect first_weakness(machines / 2, faults => log.run(faults)).verdict == :survived
}

test "three faults break a log of five machines whose majority or leader changes" {
  log = each_changing_log(5, 200)
  expect first_weakness(3, faults => log.run(faults)).verdict is :weakness(faults)
    and faults.size == 3
}

test "a log takes one run for each majority or leader, whatever its names and order of entries" {
  log = ReplicatedLog {
    ..each_changing_log(5, 30),
    lists_newest_first: each(false, true),
    has_scrambled_names: each(false, true),
  }

  runs = if log.has_leader { 3 } else { 10 }
  expect first_weakness(2, faults => log.run(faults)).summary() == ("survived", runs)
}

fn each_retried_log() -> ReplicatedLog {
  ReplicatedLog {
    machines: 5,
    entries: 100,
    sends: 3,
    receiving: each(:in_each_send, :at_own_steps),
  }
}

test "a log whose retries each name their receiver survives two crashes and two losses" {
  log = each_retried_log()
  found = first_weakness(4, faults => log.run(faults), Scope(max_crashes: 2, max_losses: 2))
  expect found.summary() == ("survived", 1)
}

test "two crashes and the three sends of one copy break a log whose retries name their receiver" {
  log = each_retried_log()
  found = first_weakness(5, faults => log.run(faults), Scope(max_crashes: 2, max_losses: 3))
  expect found.runs.size == 2
  :weakness([:lose(first), :lose(second), :lose(third), :crash(_, _), :crash(_, _)]) =
    found.verdict else panic("{found.verdict} isn't three losses and two crashes")

  lost_copy = first.trim_suffix("#0")
  expect second == "{lost_copy}#1" and third == "{lost_copy}#2"
}
