// Long logs whose runs all report the same lineage.

import faultline { Lineage, Scope, Search }
import ../bench/replicated_logs { Linking, ReplicatedLog }
import ./searches { first_weakness, outcome_of, whole_search }

test "a log survives the loss of any minority, after one run" {
  (machines, entries) = each((5, 200), (5, 1000), (7, 50), (9, 10))
  log = ReplicatedLog {
    ..ReplicatedLog(:plain, machines, entries),
    has_acks: each(false, true),
    linking: each(Linking.all),
  }

  expect first_weakness(machines / 2, faults => log.run(faults)).summary() == ("survived", 1)
}

test "three faults break a log of five machines, on the second run" {
  log = ReplicatedLog(:plain, machines: 5, entries: 200)
  found = first_weakness(3, faults => log.run(faults))
  expect found.verdict is :weakness(faults) and faults.size == 3 and found.runs.size == 2
}

test "a whole search of a log finds each way to lose an entry that has no copy to spare" {
  var lineage = Lineage()
  log = ReplicatedLog(:weak_entry, machines: 5, entries: 200)
  saved = log.record(edit lineage)
  search = whole_search(Search(2), faults => outcome_of(lineage, saved, faults))
  found = search.weaknesses()
  expect search.trials.size == 457 and found.size == 456
  for machine in 0..3 {
    expect found.has([:lose("150:>0.{machine}#0")])
    for step in 0..=150 { expect found.has([:crash("0.{machine}", step)]) }
  }
}

test "a log survives any caps that are too low to cut an entry, after one run" {
  (limit, crashes, losses) =
    each<(Size, Size?, Size?)>((4, 2, 2), (4, 2, 3), (4, 2, none), (6, 1, 5), (1 << 56, 2, 2))

  log = ReplicatedLog {
    ..ReplicatedLog(:resent, machines: 5, entries: 100),
    linking: each(Linking.all),
  }

  scope = Scope(max_crashes: crashes, max_losses: losses)
  expect first_weakness(limit, faults => log.run(faults), scope).summary() == ("survived", 1)
}

test "two crashes and three losses break a log whose copies are sent three times" {
  log = ReplicatedLog(:resent, machines: 5, entries: 100)
  found = first_weakness(5, faults => log.run(faults), Scope(max_crashes: 2, max_losses: 3))
  expect found.runs.size == 2
  :weakness([:lose(first), :lose(second), :lose(third), :crash(one, _), :crash(other, _)]) =
    found.verdict else panic("{found.verdict} isn't three losses and two crashes")

  lost_copy = first.trim_suffix("#0")
  expect second == "{lost_copy}#1" and third == "{lost_copy}#2"
  expect one != other and not lost_copy.ends_with(">{one}") and not lost_copy.ends_with(">{other}")
}

test "a search with no limit ends, if just one cap and what's protected keep a log safe" {
  log = ReplicatedLog(:plain, machines: 5, entries: 1000)
  scope = each(
    Scope(protected_message_prefixes: [""], max_crashes: 2),
    Scope(protected_machine_prefixes: [""], max_losses: 2),
  )

  expect first_weakness(1 << 56, faults => log.run(faults), scope).summary() == ("survived", 1)
}

fn each_log_resent_to_receiver() -> ReplicatedLog {
  ReplicatedLog(each(:resent_to_receiver, :resent_at_own_steps), machines: 5, entries: 100)
}

test "a log whose retries each name their receiver survives two crashes and two losses" {
  log = each_log_resent_to_receiver()
  found = first_weakness(4, faults => log.run(faults), Scope(max_crashes: 2, max_losses: 2))
  expect found.summary() == ("survived", 1)
}

test "two crashes and the three sends of one copy break a log whose retries name their receiver" {
  log = each_log_resent_to_receiver()
  found = first_weakness(5, faults => log.run(faults), Scope(max_crashes: 2, max_losses: 3))
  expect found.runs.size == 2
  :weakness([:lose(first), :lose(second), :lose(third), :crash(_, _), :crash(_, _)]) =
    found.verdict else panic("{found.verdict} isn't three losses and two crashes")

  lost_copy = first.trim_suffix("#0")
  expect second == "{lost_copy}#1" and third == "{lost_copy}#2"
}
