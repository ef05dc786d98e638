// Leaves out the faults that could only weaken facts that would take too many faults to cut.
//
// The shared cost splits a machine's price among all its uses, so with many quorums of the same
// machines, each of them looks cheap. Here each fact gets its own count of whole faults.

part proofs/useful_faults

import ./candidates { worse_faults_help_nothing }
import ./cheapest_parts {
  Amount, amount_at, any_parts_cost_as_much, has_amount, is_cheapest, sum_of_cheapest,
}
import ./lineage { Fault, Node, holds, is_ordered, removes }
import ./marks { are_parts_marked, earliest_crashes, mark_threats, nodes_that_matter }
import ./overlaps { Overlaps, fault_has_one_owner }
import ./routes { Routes }
import ./spare_faults { can_be_left_out, fall_alike }
import ./threats {
  are_standing, count_threats, has_route, is_choosable_cut, is_marked, is_supported, is_taken_down,
  is_threat,
}
import ./use_counts { Weights }

// No fewer whole faults than this can cut a node.
type FaultCount = Amount

// This many nodes are enough for a small quorum within a larger one. It only affects speed.
pub const short_walk_per_part = 16

// Says which of the choosable faults a candidate can have, if it only adds `max_faults` to those
// chosen. If that's large enough, it leaves none out.
pub fn mark_useful_faults(
  routes: Routes,
  standing: [Bool],
  is_choosable: [Bool],
  max_faults: Int,
) -> List<Bool> {
  proved require has_route(routes, standing)
  claim every leaf, is_useful in result {
    if is_useful { is_marked(is_choosable, leaf) }
  }

  claim every cut: List<Fault> {
    if is_affordable(cut, routes, standing, is_choosable, max_faults)
        and routes.need_each_of(cut)
        and has_chosen_faults(cut, routes.graph.nodes, standing) {
      is_choosable_cut(cut, routes, standing, result)
    }
  }

  nodes = routes.graph.nodes
  is_settled =
    settled_nodes(routes, standing, is_choosable, max_faults) else return copy is_choosable
  if routes.outcomes.any(outcome => standing[outcome] and is_settled[outcome]) {
    return List.filled(nodes.size, false)
  }

  mark_faults_that_matter(routes, standing, is_settled, is_choosable)
}

// Leaves out the choosable faults that only weaken settled nodes.
pub fn mark_faults_that_matter(
  routes: Routes,
  standing: [Bool],
  is_settled: [Bool],
  is_choosable: [Bool],
) -> List<Bool> {
  claim every leaf, is_useful in result {
    if is_useful { is_marked(is_choosable, leaf) }
  }

  claim every cut: List<Fault> {
    if can_ignore_settled(cut, routes, standing, is_settled, is_choosable) {
      is_choosable_cut(cut, routes, standing, result)
    }
  }

  nodes = routes.graph.nodes
  matters = nodes_that_matter(routes, is_settled)
  prove every cut: List<Fault> {
    if can_ignore_settled(cut, routes, standing, is_settled, is_choosable) {
      every fault in cut {
        if is_threat(fault, nodes, standing) { is_threat(fault, nodes, matters) }
      }
    }
  } by {
    needed_faults_matter(cut, routes, standing, is_settled, matters)
  }

  mark_threats(nodes, matters, is_choosable)
}

// Marks the nodes that have fallen already, or that no cut within `max_faults` takes down. It
// returns none if it finds nothing that would take more.
pub fn settled_nodes(
  routes: Routes,
  standing: [Bool],
  is_choosable: [Bool],
  max_faults: Int,
) -> List<Bool>? {
  proved require has_route(routes, standing)
  claim every cut: List<Fault> {
    if result is some(is_settled)
        and is_affordable(cut, routes, standing, is_choosable, max_faults) {
      leaves_alone(cut, routes.graph.nodes, standing, is_settled, standing.size)
    }
  }

  // With no alternatives, every fact costs one fault.
  nodes = routes.graph.nodes
  if not nodes.any(node => node is :derived(needed, parts) and needed < parts.size) { return none }

  first_crashes = earliest_crashes(nodes, is_choosable)
  var counts = List<FaultCount?>.filled(nodes.size, none)
  var is_settled = List.filled(nodes.size, true)
  var overlaps = Overlaps(nodes), scratch = List<FaultCount>(), is_any_too_dear = false
  for index, node in nodes {
    // The settled nodes are just those that have no count.
    invariant overlaps.is_for(nodes)
      and are_uncounted(is_settled, counts)
      and counts.size == nodes.size
    invariant every cut: List<Fault> {
      if is_affordable(cut, routes, standing, is_choosable, max_faults) {
        meets_counts(cut, nodes, standing, counts, index)
      }
    }

    if not standing[index] { continue }
    can_be_cut = match node {
      :message(_) => is_choosable[index]
      :machine(name, step) => first_crashes.get(name) is some(first) and first <= step
      :derived(_, _) => true
    }

    if not can_be_cut { continue }
    var fewest: FaultCount = 1
    if node is :derived(_, _) {
      fewest = fewest_to_cut(
        index,
        nodes,
        standing,
        counts,
        is_settled,
        max_faults,
        edit overlaps,
        edit scratch,
      ) else continue
    }

    prove every cut: List<Fault> {
      if is_affordable(cut, routes, standing, is_choosable, max_faults)
          and is_taken_down(nodes, standing, cut, index) {
        fewest <= count_helpers(cut, nodes, standing, index) <= max_faults
      }
    } by {
      helpers_are_threats(cut, nodes, standing, index)
    }

    if fewest > max_faults {
      is_any_too_dear = true
    } else {
      counts[index] = fewest
      is_settled[index] = false
    }
  }

  if are_outcomes_too_dear(routes, standing, counts, is_settled, max_faults, edit overlaps) {
    return List.filled(nodes.size, true)
  }

  if is_any_too_dear { is_settled } else { none }
}

// A cut has to take down the outcomes of all the runs, so their counts can add up too.
fn are_outcomes_too_dear(
  routes: Routes,
  standing: [Bool],
  counts: [FaultCount?],
  is_settled: [Bool],
  max_faults: Int,
  edit overlaps: Overlaps,
) -> Bool {
  proved require overlaps.is_for(routes.graph.nodes) and are_uncounted(is_settled, counts)
  proved require counts.size == routes.graph.nodes.size
  claim every cut: List<Fault> {
    if result
        and routes.are_cut_by(cut)
        and meets_counts(cut, routes.graph.nodes, standing, counts, counts.size) {
      count_threats(cut, routes.graph.nodes, standing) > max_faults
    }
  }

  nodes = routes.graph.nodes
  outcomes = routes.outcomes.filter(outcome => standing[outcome])
  if outcomes.sum(outcome => counts[outcome] else 0) <= max_faults { return false }
  if overlaps.may_be_among(outcomes, nodes, is_settled, nodes.size) { return false }

  prove every cut: List<Fault> {
    if routes.are_cut_by(cut) and meets_counts(cut, nodes, standing, counts, counts.size) {
      outcomes.sum(outcome => amount_at(counts, outcome)) <= count_threats(cut, nodes, standing)
    }
  } by {
    threats_pay_for_all(cut, nodes, standing, counts, is_settled, overlaps, outcomes)
  }

  true
}

// The counts of a node's parts only add up if no fault could help to cut two of them. It's none if
// too few of the parts can be cut.
fn fewest_to_cut(
  index: Size,
  nodes: [Node],
  standing: [Bool],
  counts: [FaultCount?],
  is_settled: [Bool],
  max_faults: Int,
  edit overlaps: Overlaps,
  edit scratch: List<FaultCount>,
) -> FaultCount? {
  proved require is_ordered(nodes) and is_supported(nodes, standing) and is_marked(standing, index)
  proved require overlaps.is_for(nodes) and are_uncounted(is_settled, counts)
  claim overlaps.is_for(nodes)
  claim every cut: List<Fault> {
    if meets_counts(cut, nodes, standing, counts, index)
        and is_taken_down(nodes, standing, cut, index) {
      result is some(fewest) and fewest <= count_helpers(cut, nodes, standing, index)
    }
  }

  :derived(needed, parts) = nodes[index] else panic("a leaf has no parts")
  to_cut = parts.count(part => standing[part]) - needed + 1
  prove every cut: List<Fault> {
    if is_taken_down(nodes, standing, cut, index) {
      parts.count(part => is_taken_down(nodes, standing, cut, part)) >= to_cut
    }
  }

  total = try sum_of_cheapest(parts, to_cut, counts, edit scratch)

  // A long walk at every level of a deep lineage would take quadratic time. So one is only made if
  // it could settle the node.
  max_nodes = if total > max_faults { nodes.size } else { short_walk_per_part * parts.size }
  may_overlap = to_cut > 1 and overlaps.may_be_among(parts, nodes, is_settled, max_nodes)
  fewest = if may_overlap { try sum_of_cheapest(parts, 1, counts, edit scratch) } else { total }

  prove every cut: List<Fault> {
    if meets_counts(cut, nodes, standing, counts, index)
        and is_taken_down(nodes, standing, cut, index) {
      fewest <= count_helpers(cut, nodes, standing, index)
    }
  } by {
    if may_overlap or to_cut == 1 {
      pays_for_one_part(cut, nodes, standing, counts, index, parts, fewest)
    } else {
      helpers_add_up(cut, nodes, standing, is_settled, overlaps, index, parts)
      pays_for_parts(cut, nodes, standing, counts, index, parts, to_cut, fewest)
    }
  }

  fewest
}
