// What it costs to cut a fact, when crashes and lost messages are counted apart. One number won't
// do, since a quorum may fall to three crashes, or to two crashes and three losses.

part proofs/costs

import ./scope { Kind, Tally }

// For each number of crashes, the fewest losses that are enough along with them.
pub type Costs { fewest_losses: List<Int?> = [] }

// The most faults of each kind that the caps have room for, and the most of both together.
pub data Budget {
  room: Tally,
  total: Int,
  // Whether a cost that the caps have room for has been left out for its total.
  is_too_small: Bool = false,
}

// A kind that has no room can't be chosen at all, and one with room for the whole total is free.
pub fn Budget.is_capped(self) -> Bool { 0 < @room.crashes < @total or 0 < @room.losses < @total }

pub fn Budget.room_for(self, kind: Kind) -> Int {
  if kind is :crash { @room.crashes } else { @room.losses }
}

// What's left after one fault of this kind.
pub fn Budget.after(self, kind: Kind) -> Budget {
  crashes = @room.crashes - Int(kind is :crash)
  losses = @room.losses - Int(kind is :loss)
  Budget { room: Tally { crashes, losses }, total: @total - 1 }
}

// The costs of a fact that can't be cut.
pub fn Costs.new() -> Costs { Costs {} }

pub fn Costs.of(crashes: Size, losses: Int) -> Costs {
  claim result.are_met_by(crashes, losses)

  var costs = Costs()
  costs.add(crashes, losses)
  costs
}

pub fn Costs.is_empty(self) -> Bool { @fewest_losses.is_empty() }

// What it costs to cut any one of the parts.
pub fn costs_of_one(parts: [Size], costs: [Costs]) -> Costs {
  claim every part in parts { part < costs.size and result.includes(costs[part]) }

  var cheapest = Costs()
  for part in parts { cheapest.add_all(costs[part]) }
  cheapest
}

// What it costs to cut `count` of the parts, if no fault helps with two of them. It leaves out the
// costs that are over the budget.
pub fn costs_of_any(parts: [Size], count: Int, costs: [Costs], edit budget: Budget) -> Costs {
  proved require count >= 1
  claim budget.follows(old budget)
  claim every payments: List<Payment> {
    if are_enough(payments, parts, count, costs, budget) { are_paid_by(result, payments) }
  }

  // The costs of cutting none of the parts so far, then one of them, and so on.
  var ways: List<Costs> = [Costs.of(0, 0)]
  for at, part in parts {
    invariant every payments: List<Payment> {
      if are_enough(payments, parts, count, costs, budget) { have_ways(ways, payments, at, count) }
    }

    spec before = ways
    add_part(costs[part], count, edit ways, edit budget)
    prove every payments: List<Payment> {
      if are_enough(payments, parts, count, costs, budget) {
        have_ways(ways, payments, at + 1, count)
      }
    } by {
      one_more_part(payments, parts, count, costs, budget, at, before, ways)
    }
  }

  if count < ways.size { ways.remove(count) } else { Costs() }
}

fn add_part(part: Costs, count: Int, edit ways: List<Costs>, edit budget: Budget) {
  proved require ways.size >= 1
  claim budget.follows(old budget) and have_part_added(ways, old ways, part, count, budget)

  if part.is_empty() { return }
  if ways.size <= count and not ways[ways.size - 1].is_empty() { ways.push(Costs()) }

  // Going down, each entry is built from one that doesn't use this part yet.
  for cut in reverse 1..ways.size { ways[cut].add_sums(ways[cut - 1], part, edit budget) }
}

// Adds each cost of cutting both of two facts.
fn Costs.add_sums(edit self, first: Costs, second: Costs, edit budget: Budget) {
  claim budget.follows(old budget) and @includes(old self) and @has_sums(first, second, budget)

  for second_crashes, second_entry in second.fewest_losses {
    second_losses = second_entry else continue
    for first_crashes, first_entry in first.fewest_losses {
      first_losses = first_entry else continue
      (crashes, losses) = (first_crashes + second_crashes, first_losses + second_losses)
      if crashes > budget.room.crashes or losses > budget.room.losses { continue }
      if crashes + losses > budget.total {
        budget.is_too_small = true
      } else {
        @add(crashes, losses)
      }
    }
  }
}

fn Costs.add_all(edit self, other: Costs) {
  claim @includes(old self) and @includes(other)

  for crashes, entry in other.fewest_losses {
    if entry is some(losses) { @add(crashes, losses) }
  }
}

fn Costs.add(edit self, crashes: Size, losses: Int) {
  claim @includes(old self) and @has(crashes, losses)

  @fewest_losses.grow_to(crashes + 1, none)
  @fewest_losses[crashes] = min(@fewest_losses[crashes] else losses, losses)
}
