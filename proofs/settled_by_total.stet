// Why a cut within `max_faults` takes down no settled node.
//
// A fault helps a cut to take a node down if it removes a leaf below it, and the cut takes down
// each node on the way. A node that falls has at least as many helpers as its count, since parts
// that don't overlap have no helper in common.

part of settled

spec fn is_affordable(
  cut: [Fault],
  routes: Routes,
  standing: [Bool],
  is_choosable: [Bool],
  max_faults: Int,
) -> Bool {
  is_choosable_cut(cut, routes, standing, is_choosable)
    and count_threats(cut, routes.graph.nodes, standing) <= max_faults
}

spec fn are_uncounted(is_settled: [Bool], counts: [FaultCount?]) -> Bool {
  is_settled.size == counts.size
    and every index in 0..counts.size { is_settled[index] == not has_amount(counts, index) }
}

spec fn helps(fault: Fault, cut: [Fault], nodes: [Node], standing: [Bool], index: Int) -> Bool {
  decreases max(index, 0)

  0 <= index < nodes.size and is_taken_down(nodes, standing, cut, index) and match nodes[index] {
    :derived(_, parts) => any part in parts {
      part < index and helps(fault, cut, nodes, standing, part)
    }
    else => removes(fault, nodes[index])
  }
}

spec fn count_helpers(cut: [Fault], nodes: [Node], standing: [Bool], index: Int) -> Int {
  cut.count(fault => helps(fault, cut, nodes, standing, index))
}

spec fn meets_counts(
  cut: [Fault],
  nodes: [Node],
  standing: [Bool],
  counts: [FaultCount?],
  end: Int,
) -> Bool {
  every index in 0..end {
    if is_taken_down(nodes, standing, cut, index) {
      has_amount(counts, index)
        and amount_at(counts, index) <= count_helpers(cut, nodes, standing, index)
    }
  }
}

proof fn helper_is_a_threat(
  fault: Fault,
  cut: [Fault],
  nodes: [Node],
  standing: [Bool],
  index: Int,
) {
  require helps(fault, cut, nodes, standing, index)
  claim is_threat(fault, nodes, standing)
  decreases index

  if nodes[index] is :derived(_, parts)
      and parts.first_where(part => part < index and helps(fault, cut, nodes, standing, part))
        is some(part) {
    helper_is_a_threat(fault, cut, nodes, standing, part)
  }
}

proof fn helpers_are_threats(cut: [Fault], nodes: [Node], standing: [Bool], index: Int) {
  claim count_helpers(cut, nodes, standing, index) <= count_threats(cut, nodes, standing)

  prove every fault in cut {
    if helps(fault, cut, nodes, standing, index) { is_threat(fault, nodes, standing) }
  } by {
    helper_is_a_threat(fault, cut, nodes, standing, index)
  }
}

proof fn helper_has_same_owner(
  fault: Fault,
  cut: [Fault],
  nodes: [Node],
  standing: [Bool],
  is_settled: [Bool],
  overlaps: Overlaps,
  index: Int,
) {
  require overlaps.is_for(nodes),
    overlaps.is_complete(nodes, is_settled),
    overlaps.owner_of(index) is not none
  require leaves_alone(cut, nodes, standing, is_settled, index),
    helps(fault, cut, nodes, standing, index)
  claim any leaf, node in nodes {
    removes(fault, node) and overlaps.owner_of(leaf) == overlaps.owner_of(index)
  }

  decreases index

  if nodes[index] is :derived(_, parts)
      and parts.first_where(part => part < index and helps(fault, cut, nodes, standing, part))
        is some(part) {
    helper_has_same_owner(fault, cut, nodes, standing, is_settled, overlaps, part)
  }
}

proof fn helps_one_part_at_most(
  fault: Fault,
  cut: [Fault],
  nodes: [Node],
  standing: [Bool],
  is_settled: [Bool],
  overlaps: Overlaps,
  end: Int,
  parts: [Size],
) {
  require overlaps.is_for(nodes), overlaps.separates(parts, nodes, is_settled)
  require leaves_alone(cut, nodes, standing, is_settled, end), every part in parts { part < end }
  claim parts.count(part => helps(fault, cut, nodes, standing, part)) <= 1

  prove every at, part in parts {
    if helps(fault, cut, nodes, standing, part) {
      any leaf, node in nodes { removes(fault, node) and overlaps.owner_of(leaf) == at }
    }
  } by {
    helper_has_same_owner(fault, cut, nodes, standing, is_settled, overlaps, part)
  }

  // All the leaves that the fault removes have one owner, so that's the only part that it helps.
  if parts.find_where(part => helps(fault, cut, nodes, standing, part)) is some(at) {
    fault_has_one_owner(fault, overlaps, nodes)
    prove every other, part in parts { other == at or not helps(fault, cut, nodes, standing, part) }
  }
}

proof fn helpers_add_up(
  cut: [Fault],
  nodes: [Node],
  standing: [Bool],
  is_settled: [Bool],
  overlaps: Overlaps,
  index: Int,
  parts: [Size],
) {
  require is_ordered(nodes), nodes.get(index) is some(:derived(_, listed)) and listed == parts
  require overlaps.is_for(nodes), overlaps.separates(parts, nodes, is_settled)
  require leaves_alone(cut, nodes, standing, is_settled, index),
    is_taken_down(nodes, standing, cut, index)
  claim parts.sum(part => count_helpers(cut, nodes, standing, part))
    <= count_helpers(cut, nodes, standing, index)

  prove every fault in cut {
    parts.count(part => helps(fault, cut, nodes, standing, part))
      <= Int(helps(fault, cut, nodes, standing, index))
  } by {
    helps_one_part_at_most(fault, cut, nodes, standing, is_settled, overlaps, index, parts)
  }

  sum_by_rows_or_columns(
    cut,
    parts,
    (fault, part) => Int(helps(fault, cut, nodes, standing, part)),
    fault => parts.count(part => helps(fault, cut, nodes, standing, part)),
    part => count_helpers(cut, nodes, standing, part),
  )
}

proof fn threats_pay_for_all(
  cut: [Fault],
  nodes: [Node],
  standing: [Bool],
  counts: [FaultCount?],
  is_settled: [Bool],
  overlaps: Overlaps,
  parts: [Size],
) {
  require overlaps.is_for(nodes), overlaps.separates(parts, nodes, is_settled)
  require are_uncounted(is_settled, counts), meets_counts(cut, nodes, standing, counts, counts.size)
  require every part in parts {
    part < counts.size and is_taken_down(nodes, standing, cut, part)
  }

  claim parts.sum(part => amount_at(counts, part)) <= count_threats(cut, nodes, standing)

  prove every fault in cut {
    parts.count(part => helps(fault, cut, nodes, standing, part))
      <= Int(is_threat(fault, nodes, standing))
  } by {
    helps_one_part_at_most(fault, cut, nodes, standing, is_settled, overlaps, counts.size, parts)
    if parts.first_where(part => helps(fault, cut, nodes, standing, part)) is some(helped) {
      helper_is_a_threat(fault, cut, nodes, standing, helped)
    }
  }

  sum_by_rows_or_columns(
    cut,
    parts,
    (fault, part) => Int(helps(fault, cut, nodes, standing, part)),
    fault => parts.count(part => helps(fault, cut, nodes, standing, part)),
    part => count_helpers(cut, nodes, standing, part),
  )
}

proof fn pays_for_parts(
  cut: [Fault],
  nodes: [Node],
  standing: [Bool],
  counts: [FaultCount?],
  index: Int,
  parts: [Size],
  count: Int,
  fewest: Int,
) {
  require meets_counts(cut, nodes, standing, counts, index), every part in parts { part < index }
  require is_cheapest(parts, count, counts, fewest),
    parts.count(part => is_taken_down(nodes, standing, cut, part)) >= count
  claim fewest <= parts.sum(part => count_helpers(cut, nodes, standing, part))

  weights = Weights {
    of: range_list(0, index)
      .map(at => if is_taken_down(nodes, standing, cut, at) { amount_at(counts, at) } else { 0 }),
  }

  any_parts_cost_as_much(
    parts,
    count,
    counts,
    fewest,
    weights,
    part => is_taken_down(nodes, standing, cut, part),
  )
}

proof fn pays_for_one_part(
  cut: [Fault],
  nodes: [Node],
  standing: [Bool],
  counts: [FaultCount?],
  index: Int,
  parts: [Size],
  fewest: Int,
) {
  require is_ordered(nodes), nodes.get(index) is some(:derived(_, listed)) and listed == parts
  require meets_counts(cut, nodes, standing, counts, index),
    is_taken_down(nodes, standing, cut, index)
  require is_cheapest(parts, 1, counts, fewest),
    parts.count(part => is_taken_down(nodes, standing, cut, part)) >= 1
  claim fewest <= count_helpers(cut, nodes, standing, index)

  if parts.first_where(part => is_taken_down(nodes, standing, cut, part)) is some(fallen) {
    prove fewest <= amount_at(counts, fallen)
  }
}
