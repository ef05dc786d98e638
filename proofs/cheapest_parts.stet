// Why no choice of enough parts costs less than the cheapest ones.

part of cheapest_parts

pub spec fn has_amount(amounts: [Amount?], index: Int) -> Bool {
  0 <= index < amounts.size and amounts[index] is not none
}

pub spec fn amount_at(amounts: [Amount?], index: Int) -> Int {
  claim result >= 0

  if 0 <= index < amounts.size and amounts[index] is some(amount) { amount } else { 0 }
}

spec fn shortfall(amounts: [Amount?], index: Int, cutoff: Int) -> Int {
  if has_amount(amounts, index) { max(cutoff - amount_at(amounts, index), 0) } else { 0 }
}

// If `count` of the parts cost `cutoff` each, less what any part falls short of that, they'd still
// cost the total. So any `count` of them cost at least as much.
pub spec fn is_cheapest(parts: [Size], count: Int, amounts: [Amount?], total: Int) -> Bool {
  any cutoff: Amount {
    total + parts.sum(part => shortfall(amounts, part, cutoff)) <= count * cutoff
  }
}

proof fn least_values(values: [Amount], count: Int) {
  require 1 <= count <= values.size
  require every j in 0..values.size {
    every i in 0..j { values[i] <= values[j] }
  }

  claim values[..count].sum() + values.sum(value => max(values[count - 1] - value, 0))
    == count * values[count - 1]

  cutoff = values[count - 1]
  all_values(values[..count], cutoff)
}

proof fn all_values(values: [Amount], cutoff: Int) {
  require every value in values { value <= cutoff }
  claim values.sum() + values.sum(value => max(cutoff - value, 0)) == values.size * cutoff
}

pub proof fn any_parts_cost_as_much(
  parts: [Size],
  count: Int,
  amounts: [Amount?],
  total: Int,
  weights: Weights,
  is_paid: fn(Size) -> Bool,
) {
  require is_cheapest(parts, count, amounts, total), parts.count(is_paid) >= count
  require every part in parts {
    weights.at(part) >= 0
      and (not is_paid(part)
        or has_amount(amounts, part) and weights.at(part) == amount_at(amounts, part))
  }

  claim total <= parts.sum(part => weights.at(part))

  prove every cutoff: Amount {
    count * cutoff
      <= parts.sum(part => weights.at(part)) + parts.sum(part => shortfall(amounts, part, cutoff))
  } by {
    sum_le(
      parts,
      part => if is_paid(part) { cutoff } else { 0 },
      part => weights.at(part) + shortfall(amounts, part, cutoff),
    )
  }
}
