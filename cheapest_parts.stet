// Adds up the cheapest parts that are enough to cut a fact.

part proofs/cheapest_parts

import ./use_counts { Weights }

// What it takes to cut a node, in the caller's own unit. A node that can't be cut has no amount.
pub type Amount = Int where it >= 0

// It's none if fewer than `count` of the parts can be cut.
pub fn sum_of_cheapest(
  parts: [Size],
  count: Int,
  amounts: [Amount?],
  edit scratch: List<Amount>,
) -> Amount? {
  proved require count >= 1
  claim (result is none) == (parts.count(part => has_amount(amounts, part)) < count)
  claim if result is some(total) { is_cheapest(parts, count, amounts, total) }

  scratch.clear()
  for at, part in parts {
    invariant every cutoff: Amount {
      scratch.sum(value => max(cutoff - value, 0))
        == parts[..at].sum(done => shortfall(amounts, done, cutoff))
    }

    if amounts[part] is some(amount) { scratch.push(amount) }
  }

  if scratch.size < count { return none }
  sum_of_least(edit scratch, count)
}

// Nearly every node needs one of its parts or all of them, and then there's no need to sort.
fn sum_of_least(edit values: List<Amount>, count: Int) -> Amount {
  proved require 1 <= count <= values.size
  claim any cutoff: Amount {
    result + (old values).sum(value => max(cutoff - value, 0)) <= count * cutoff
  }

  if count == 1 and values.min() is some(least) { return least }
  if count < values.size { values.sort() }
  spec cutoff: Amount = if count < values.size { values[count - 1] } else { Int.max_value() }
  proof if count < values.size { least_values(values, count) } else { all_values(values, cutoff) }
  prove values[..count].sum() + (old values).sum(value => max(cutoff - value, 0)) <= count * cutoff
  values[..count].sum()
}
