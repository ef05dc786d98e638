import ./scope { Tally }

// Five copies, each of which falls to one crash or to three losses.
fn cut_three_copies(crashes: Int, losses: Int, total: Int) -> (List<Int?>, Bool) {
  budget = Budget { room: Tally { crashes, losses }, total }
  copies = List.filled(5, Costs { fewest_losses: [3, 0] })
  (costs, is_total_too_small) = costs_of_any([0, 1, 2, 3, 4], 3, copies, budget)
  (costs.fewest_losses, is_total_too_small)
}

test "a quorum has a cost for each number of crashes" {
  expect cut_three_copies(9, 9, 9) == ([9, 6, 3, 0], false)
}

test "a cost that's over a cap is left out, and a larger total wouldn't help" {
  expect cut_three_copies(2, 3, 5) == ([none, none, 3], false)
  expect cut_three_copies(2, 2, 4) == ([], false)
}

test "a cost that's only over the total asks for a larger one" {
  expect cut_three_copies(2, 3, 4) == ([], true)
}

test "the cheapest parts are picked, and none is used twice" {
  budget = Budget { room: Tally { crashes: 9, losses: 9 }, total: 18 }
  costs = [Costs.of(0, 4), Costs(), Costs.of(0, 1), Costs.of(1, 0), Costs.of(0, 2)]
  expect costs_of_any([0, 1, 2, 3, 4], 2, costs, budget).0.fewest_losses == [3, 1]
  expect costs_of_one([0, 1, 2, 3, 4], costs).fewest_losses == [1, 0]
  expect costs_of_any([0, 1, 2], 3, costs, budget).0.is_empty()
}
