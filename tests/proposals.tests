// Which faults a search proposes of its own accord, and in what order.

import faultline { Lineage, Search }
import ./searches { outcome_of, whole_search }
import ./small_systems { crashes_at, need_steps }

test "a machine's earliest crash goes first, but only if it has more than three steps" {
  (needed, proposed) =
    each<(List<Int>, List<Int>)>(([9, 5, 2, 0], [0, 9, 5, 2]), ([5, 2, 0], [5, 2, 0]))

  trials = whole_search(Search(1), faults => need_steps(needed, faults)).trials.keys()
  expect trials[0].is_empty() and trials[1..] == crashes_at(proposed)
}

test "a message that a quorum lists twice counts twice" {
  var lineage = Lineage()
  goal = lineage.at_least(2, [lineage.message("a"), lineage.message("a"), lineage.message("b")])
  search = whole_search(Search(2), faults => outcome_of(lineage, goal, faults))
  expect search.trials.size == 2 and search.weaknesses() == [[:lose("a")]]
}

test "a machine crashes at a step that only an impossible alternative needs" {
  var lineage = Lineage()
  impossible = lineage.all_of([lineage.machine("m", 1), lineage.any_of([])])
  goal = lineage.any_of([impossible, lineage.machine("m", 4)])
  search = whole_search(Search(1), faults => outcome_of(lineage, goal, faults))
  expect search.weaknesses() == crashes_at([1, 4])
}

test "a machine doesn't crash at a step that nothing rests on" {
  var lineage = Lineage()
  _ = lineage.machine("m", 1)
  goal = lineage.machine("m", 4)
  search = whole_search(Search(1), faults => outcome_of(lineage, goal, faults))
  expect search.weaknesses() == crashes_at([4])
}
