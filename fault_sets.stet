// A set of faults is kept as a list in one fixed order, so that it can be the key of a Map.

import ./lineage { Fault }

// Lost messages come first and then crashes, each by name.
pub fn normalize(faults: [Fault]) -> List<Fault> {
  claim is_normal(result) and are_same_set(result, faults)

  var sorted = List<Fault>()
  for at, fault in faults {
    invariant is_normal(sorted) and are_same_set(sorted, faults[..at])

    place = sorted.find_where(other => not comes_before(other, fault)) else sorted.size
    if sorted.get(place) != fault { sorted.insert(place, fault) }
  }

  sorted
}

fn comes_before(left: Fault, right: Fault) -> Bool {
  match (left, right) {
    (:lose(message), :lose(other)) => message < other
    (:crash(machine, step), :crash(other, other_step)) => (machine, step) < (other, other_step)
    else => left is :lose(_)
  }
}

pub spec fn is_normal(faults: [Fault]) -> Bool { faults.strictly_sorted(comes_before) }

pub spec fn are_same_set(left: [Fault], right: [Fault]) -> Bool {
  every fault in left { right.has(fault) } and every fault in right { left.has(fault) }
}

pub proof fn one_list_for_each_set(left: [Fault], right: [Fault]) {
  require is_normal(left), is_normal(right)
  claim are_same_set(left, right) == (left == right)

  if are_same_set(left, right) { same_members_sorted(left, right, comes_before) }
}
