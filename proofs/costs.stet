// Why no way to cut a quorum is cheaper than all of its costs.
//
// Take any payments that cut enough of the parts. After each part, the payments so far meet the
// costs of cutting as many parts as they've paid for, or any fewer.

part of costs

pub spec fn Costs.are_met_by(self, crashes: Int, losses: Int) -> Bool {
  any at in 0..@fewest_losses.size { at <= crashes and @has(at, losses) }
}

spec fn Costs.has(self, crashes: Int, losses: Int) -> Bool {
  0 <= crashes < @fewest_losses.size
    and @fewest_losses[crashes] is some(fewest)
    and fewest <= losses
}

spec fn Costs.losses_with(self, crashes: Int) -> Int? {
  if 0 <= crashes < @fewest_losses.size { @fewest_losses[crashes] } else { none }
}

spec fn Costs.has_cost_of(self, other: Costs, crashes: Int) -> Bool {
  if other.losses_with(crashes) is some(losses) { @has(crashes, losses) } else { true }
}

pub spec fn Costs.includes(self, other: Costs) -> Bool {
  every crashes in 0..other.fewest_losses.size { @has_cost_of(other, crashes) }
}

// Whether no cost has been left out that so many faults could meet.
spec fn is_covered(crashes: Int, losses: Int, budget: Budget, is_total_too_small: Bool) -> Bool {
  crashes <= budget.room.crashes
    and losses <= budget.room.losses
    and (crashes + losses <= budget.total or not is_total_too_small)
}

spec fn Costs.has_sum(
  self,
  first: Costs,
  at: Int,
  second: Costs,
  other: Int,
  budget: Budget,
  is_total_too_small: Bool,
) -> Bool {
  if first.losses_with(at) is some(some_losses)
      and second.losses_with(other) is some(more_losses)
      and is_covered(at + other, some_losses + more_losses, budget, is_total_too_small) {
    @has(at + other, some_losses + more_losses)
  } else {
    true
  }
}

spec fn Costs.has_sums(
  self,
  first: Costs,
  second: Costs,
  budget: Budget,
  is_total_too_small: Bool,
) -> Bool {
  every other in 0..second.fewest_losses.size {
    every at in 0..first.fewest_losses.size {
      @has_sum(first, at, second, other, budget, is_total_too_small)
    }
  }
}

// The faults that are spent on one part, and whether they cut it.
pub spec data Payment { crashes: Int, losses: Int, is_full: Bool }

pub spec fn crashes_in(payments: [Payment]) -> Int { payments.sum(payment => payment.crashes) }
pub spec fn losses_in(payments: [Payment]) -> Int { payments.sum(payment => payment.losses) }

pub spec fn are_paid_by(costs: Costs, payments: [Payment]) -> Bool {
  costs.are_met_by(crashes_in(payments), losses_in(payments))
}

// There's a payment for each part. They cut `count` of them, and the budget covers them all.
pub spec fn are_enough(
  payments: [Payment],
  parts: [Size],
  count: Int,
  costs: [Costs],
  budget: Budget,
  is_total_too_small: Bool,
) -> Bool {
  payments.size == parts.size
    and payments.count(payment => payment.is_full) >= count
    and is_covered(crashes_in(payments), losses_in(payments), budget, is_total_too_small)
    and every at, payment in payments {
      payment.crashes >= 0
        and payment.losses >= 0
        and parts[at] < costs.size
        and (not payment.is_full or costs[parts[at]].are_met_by(payment.crashes, payment.losses))
    }
}

spec fn have_ways(ways: [Costs], payments: [Payment], end: Int, count: Int) -> Bool {
  0 <= end <= payments.size and every cut in 0..count + 1 {
    if cut <= payments[..end].count(payment => payment.is_full) {
      cut < ways.size and are_paid_by(ways[cut], payments[..end])
    }
  }
}

spec fn have_part_added(
  ways: [Costs],
  before: [Costs],
  part: Costs,
  count: Int,
  budget: Budget,
  is_total_too_small: Bool,
) -> Bool {
  ways.size >= before.size and every cut, costs in before {
    ways[cut].includes(costs)
      and (cut >= count
        or costs.is_empty()
        or part.is_empty()
        or (cut + 1 < ways.size
          and ways[cut + 1].has_sums(costs, part, budget, is_total_too_small)))
  }
}

proof fn more_meets_more(
  costs: Costs,
  crashes: Int,
  losses: Int,
  more: Costs,
  more_crashes: Int,
  more_losses: Int,
) {
  require costs.are_met_by(crashes, losses), more.includes(costs)
  require crashes <= more_crashes, losses <= more_losses
  claim more.are_met_by(more_crashes, more_losses)
}

proof fn sum_is_met(
  sums: Costs,
  first: Costs,
  crashes: Int,
  losses: Int,
  second: Costs,
  payment: Payment,
  budget: Budget,
  is_total_too_small: Bool,
) {
  require sums.has_sums(first, second, budget, is_total_too_small),
    is_covered(crashes + payment.crashes, losses + payment.losses, budget, is_total_too_small)
  require first.are_met_by(crashes, losses), second.are_met_by(payment.crashes, payment.losses)
  claim sums.are_met_by(crashes + payment.crashes, losses + payment.losses)
}

proof fn one_more_part(
  payments: [Payment],
  parts: [Size],
  count: Int,
  costs: [Costs],
  budget: Budget,
  is_total_too_small: Bool,
  at: Int,
  before: [Costs],
  ways: [Costs],
) {
  require are_enough(payments, parts, count, costs, budget, is_total_too_small),
    0 <= at < parts.size
  require have_ways(before, payments, at, count),
    have_part_added(ways, before, costs[parts[at]], count, budget, is_total_too_small)
  claim have_ways(ways, payments, at + 1, count)

  (earlier, payment, so_far) = (payments[..at], payments[at], payments[..at + 1])
  (crashes, losses) = (crashes_in(earlier), losses_in(earlier))
  prove every cut in 0..count + 1 {
    if cut <= so_far.count(each_one => each_one.is_full) {
      cut < ways.size and are_paid_by(ways[cut], so_far)
    }
  } by {
    if cut <= earlier.count(each_one => each_one.is_full) {
      more_meets_more(
        before[cut],
        crashes,
        losses,
        ways[cut],
        crashes_in(so_far),
        losses_in(so_far),
      )
    } else {
      sum_is_met(
        ways[cut],
        before[cut - 1],
        crashes,
        losses,
        costs[parts[at]],
        payment,
        budget,
        is_total_too_small,
      )
    }
  }
}
