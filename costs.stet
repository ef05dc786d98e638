// What it costs to cut a fact, when crashes and lost messages are counted apart. One number won't
// do, since a quorum may fall to three crashes, or to two crashes and three losses.

part proofs/costs

import ./budgets { Budget }

// For each number of crashes, the fewest losses that are enough along with them.
pub type Costs { fewest_losses: List<Int?> = [] }

// The costs of a fact that can't be cut.
pub fn Costs.new() -> Costs { Costs {} }

pub fn Costs.of(crashes: Size, losses: Int) -> Costs {
  claim result.are_met_by(crashes, losses)

  var costs = Costs()
  costs.add(crashes, losses)
  costs
}

pub fn Costs.is_empty(self) -> Bool { @fewest_losses.is_empty() }

// What it costs to cut any one of the parts.
pub fn costs_of_one(parts: [Size], costs: [Costs]) -> Costs {
  claim every part in parts { part < costs.size and result.includes(costs[part]) }

  var cheapest = Costs()
  for part in parts { cheapest.add_all(costs[part]) }
  cheapest
}

// What it costs to cut `count` of the parts, if no fault helps with two of them. It leaves out the
// costs that are over the budget, and also returns whether any of those was only over its total.
pub fn costs_of_any(parts: [Size], count: Int, costs: [Costs], budget: Budget) -> (Costs, Bool) {
  proved require count >= 1
  claim every payments: List<Payment> {
    if are_enough(payments, parts, count, costs, budget, result.1) {
      are_paid_by(result.0, payments)
    }
  }

  // The costs of cutting none of the parts so far, then one of them, and so on.
  var ways: List<Costs> = [Costs.of(0, 0)], is_total_too_small = false
  for at, part in parts {
    invariant every payments: List<Payment> {
      if are_enough(payments, parts, count, costs, budget, is_total_too_small) {
        have_ways(ways, payments, at, count)
      }
    }

    spec before = ways
    if add_part(costs[part], count, budget, edit ways) { is_total_too_small = true }
    prove every payments: List<Payment> {
      if are_enough(payments, parts, count, costs, budget, is_total_too_small) {
        have_ways(ways, payments, at + 1, count)
      }
    } by {
      one_more_part(payments, parts, count, costs, budget, is_total_too_small, at, before, ways)
    }
  }

  (if count < ways.size { ways.remove(count) } else { Costs() }, is_total_too_small)
}

// Returns whether it left out a cost that was only over the budget's total.
fn add_part(part: Costs, count: Int, budget: Budget, edit ways: List<Costs>) -> Bool {
  proved require ways.size >= 1
  claim have_part_added(ways, old ways, part, count, budget, result)

  if part.is_empty() { return false }
  if ways.size <= count and not ways[ways.size - 1].is_empty() { ways.push(Costs()) }

  // Going down, each entry is built from one that doesn't use this part yet.
  var is_total_too_small = false
  for cut in reverse 1..ways.size {
    if ways[cut].add_sums(ways[cut - 1], part, budget) { is_total_too_small = true }
  }

  is_total_too_small
}

// Adds each cost of cutting both of two facts, if it's within the budget. Returns whether one was
// only over its total.
fn Costs.add_sums(edit self, first: Costs, second: Costs, budget: Budget) -> Bool {
  claim @includes(old self) and @has_sums(first, second, budget, result)

  var is_total_too_small = false
  for second_crashes, second_entry in second.fewest_losses {
    second_losses = second_entry else continue
    for first_crashes, first_entry in first.fewest_losses {
      first_losses = first_entry else continue
      (crashes, losses) = (first_crashes + second_crashes, first_losses + second_losses)
      if crashes > budget.room.crashes or losses > budget.room.losses { continue }
      if crashes + losses > budget.total {
        is_total_too_small = true
      } else {
        @add(crashes, losses)
      }
    }
  }

  is_total_too_small
}

fn Costs.add_all(edit self, other: Costs) {
  claim @includes(old self) and @includes(other)

  for crashes, entry in other.fewest_losses {
    if entry is some(losses) { @add(crashes, losses) }
  }
}

fn Costs.add(edit self, crashes: Size, losses: Int) {
  claim @includes(old self) and @has(crashes, losses)

  @fewest_losses.grow_to(crashes + 1, none)
  @fewest_losses[crashes] = min(@fewest_losses[crashes] else losses, losses)
}
