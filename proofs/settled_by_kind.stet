// Why a cut within the caps takes down no node that has no costs.
//
// The faults that help to take a node down meet one of its costs, since parts that don't overlap
// have no helper in common. proofs/settled_by_total.stet says what a helper is.

part of settled

spec fn are_settled(is_settled: [Bool], costs: [Costs]) -> Bool {
  costs.size <= is_settled.size
    and every index in 0..costs.size { is_settled[index] == costs[index].is_empty() }
}

spec fn count_helpers_of(
  kind: Kind,
  cut: [Fault],
  nodes: [Node],
  standing: [Bool],
  index: Int,
) -> Int {
  cut.count(fault => is_of_kind(fault, kind) and helps(fault, cut, nodes, standing, index))
}

spec fn helps_any(
  fault: Fault,
  cut: [Fault],
  nodes: [Node],
  standing: [Bool],
  parts: [Size],
) -> Bool {
  any part in parts { helps(fault, cut, nodes, standing, part) }
}

spec fn count_helpers_among(
  kind: Kind,
  cut: [Fault],
  nodes: [Node],
  standing: [Bool],
  parts: [Size],
) -> Int {
  cut.count(fault => is_of_kind(fault, kind) and helps_any(fault, cut, nodes, standing, parts))
}

spec fn helpers_meet(
  costs: Costs,
  cut: [Fault],
  nodes: [Node],
  standing: [Bool],
  index: Int,
) -> Bool {
  costs.are_met_by(
    count_helpers_of(:crash, cut, nodes, standing, index),
    count_helpers_of(:loss, cut, nodes, standing, index),
  )
}

spec fn helpers_of_parts_meet(
  costs: Costs,
  cut: [Fault],
  nodes: [Node],
  standing: [Bool],
  parts: [Size],
) -> Bool {
  costs.are_met_by(
    count_helpers_among(:crash, cut, nodes, standing, parts),
    count_helpers_among(:loss, cut, nodes, standing, parts),
  )
}

spec fn meets_costs(cut: [Fault], nodes: [Node], standing: [Bool], costs: [Costs]) -> Bool {
  every index in 0..costs.size {
    if is_taken_down(nodes, standing, cut, index) {
      helpers_meet(costs[index], cut, nodes, standing, index)
    }
  }
}

// A leaf that falls has a helper of its own kind, and any other node has those of its parts.
proof fn node_has_helpers(costs: Costs, cut: [Fault], nodes: [Node], standing: [Bool], index: Int) {
  require is_ordered(nodes), 0 <= index < nodes.size, is_taken_down(nodes, standing, cut, index)
  require match nodes[index] {
    :message(_) => costs.are_met_by(0, 1)
    :machine(_, _) => costs.are_met_by(1, 0)
    :derived(_, parts) => helpers_of_parts_meet(costs, cut, nodes, standing, parts)
  }

  claim helpers_meet(costs, cut, nodes, standing, index)

  if nodes[index] is :derived(_, parts) {
    prove every fault in cut {
      helps_any(fault, cut, nodes, standing, parts) == helps(fault, cut, nodes, standing, index)
    }
  }
}

proof fn one_part_is_met(
  cheapest: Costs,
  cut: [Fault],
  nodes: [Node],
  standing: [Bool],
  costs: [Costs],
  parts: [Size],
) {
  require meets_costs(cut, nodes, standing, costs),
    any part in parts { is_taken_down(nodes, standing, cut, part) }
  require every part in parts { part < costs.size and cheapest.includes(costs[part]) }

  claim helpers_of_parts_meet(cheapest, cut, nodes, standing, parts)
}

proof fn helpers_of_kind_add_up(
  kind: Kind,
  cut: [Fault],
  nodes: [Node],
  standing: [Bool],
  is_settled: [Bool],
  overlaps: Overlaps,
  end: Int,
  parts: [Size],
) {
  require overlaps.is_for(nodes), overlaps.separates(parts, nodes, is_settled)
  require leaves_alone(cut, nodes, standing, is_settled, end), every part in parts { part < end }
  claim parts.sum(part => count_helpers_of(kind, cut, nodes, standing, part))
    <= count_helpers_among(kind, cut, nodes, standing, parts)
    <= count_threats_of(kind, cut, nodes, standing)

  prove every fault in cut {
    if helps_any(fault, cut, nodes, standing, parts) { is_threat(fault, nodes, standing) }
  } by {
    if parts.first_where(part => helps(fault, cut, nodes, standing, part)) is some(helped) {
      helper_is_a_threat(fault, cut, nodes, standing, helped)
    }
  }

  prove every fault in cut {
    parts.count(part => is_of_kind(fault, kind) and helps(fault, cut, nodes, standing, part))
      <= Int(is_of_kind(fault, kind) and helps_any(fault, cut, nodes, standing, parts))
  } by {
    helps_one_part_at_most(fault, cut, nodes, standing, is_settled, overlaps, end, parts)
  }

  sum_by_rows_or_columns(
    cut,
    parts,
    (fault, part) => Int(is_of_kind(fault, kind) and helps(fault, cut, nodes, standing, part)),
    fault => parts.count(
      part => is_of_kind(fault, kind) and helps(fault, cut, nodes, standing, part)
    ),
    part => count_helpers_of(kind, cut, nodes, standing, part),
  )
}

spec fn payments_of(cut: [Fault], nodes: [Node], standing: [Bool], parts: [Size]) -> [Payment] {
  parts.map(part => Payment {
    crashes: count_helpers_of(:crash, cut, nodes, standing, part),
    losses: count_helpers_of(:loss, cut, nodes, standing, part),
    is_full: is_taken_down(nodes, standing, cut, part),
  })
}

proof fn helpers_pay_for_parts(
  cut: [Fault],
  nodes: [Node],
  standing: [Bool],
  costs: [Costs],
  is_settled: [Bool],
  overlaps: Overlaps,
  parts: [Size],
  count: Int,
  budget: Budget,
  is_total_too_small: Bool,
) {
  require fits(cut, nodes, standing, budget, is_total_too_small),
    meets_costs(cut, nodes, standing, costs),
    are_settled(is_settled, costs)
  require overlaps.is_for(nodes), overlaps.separates(parts, nodes, is_settled)
  require every part in parts { part < costs.size }
  require parts.count(part => is_taken_down(nodes, standing, cut, part)) >= count
  claim are_enough(
    payments_of(cut, nodes, standing, parts),
    parts,
    count,
    costs,
    budget,
    is_total_too_small,
  )
  claim crashes_in(payments_of(cut, nodes, standing, parts))
    <= count_helpers_among(:crash, cut, nodes, standing, parts)
  claim losses_in(payments_of(cut, nodes, standing, parts))
    <= count_helpers_among(:loss, cut, nodes, standing, parts)

  helpers_of_kind_add_up(:crash, cut, nodes, standing, is_settled, overlaps, costs.size, parts)
  helpers_of_kind_add_up(:loss, cut, nodes, standing, is_settled, overlaps, costs.size, parts)
  prove count_threats_of(:crash, cut, nodes, standing)
      + count_threats_of(:loss, cut, nodes, standing)
    == count_threats(cut, nodes, standing)
}
