// Settles the nodes that would take more faults to cut than the budget's total.

part of settled

// No fewer whole faults than this can cut a node.
type FaultCount = Amount

fn settled_by_total(
  routes: Routes,
  standing: [Bool],
  is_choosable: [Bool],
  max_faults: Int,
) -> Settled {
  proved require has_route(routes, standing)
  claim every cut: List<Fault> {
    if is_affordable(cut, routes, standing, is_choosable, max_faults) {
      result.is_true_of(cut, routes.graph.nodes, standing)
    }
  }

  // With no alternatives, every fact costs one fault.
  nodes = routes.graph.nodes
  if not nodes.any(node => node is :derived(needed, parts) and needed < parts.size) {
    return :nothing_new
  }

  first_crashes = earliest_crashes(nodes, is_choosable)
  var counts = List<FaultCount?>.filled(nodes.size, none)
  var is_settled = List.filled(nodes.size, true)
  var overlaps = Overlaps(nodes), scratch = List<FaultCount>(), is_any_too_dear = false
  for index, node in nodes {
    // The settled nodes are just those that have no count.
    invariant overlaps.is_for(nodes)
      and are_uncounted(is_settled, counts)
      and counts.size == nodes.size
    invariant every cut: List<Fault> {
      if is_affordable(cut, routes, standing, is_choosable, max_faults) {
        meets_counts(cut, nodes, standing, counts, index)
      }
    }

    if not standing[index] { continue }
    can_be_cut = match node {
      :message(_) => is_choosable[index]
      :machine(name, step) => first_crashes.get(name) is some(first) and first <= step
      :derived(_, _) => true
    }

    if not can_be_cut { continue }
    var fewest: FaultCount = 1
    if node is :derived(_, _) {
      fewest = fewest_to_cut(
        index,
        nodes,
        standing,
        counts,
        is_settled,
        max_faults,
        edit overlaps,
        edit scratch,
      ) else continue
    }

    prove every cut: List<Fault> {
      if is_affordable(cut, routes, standing, is_choosable, max_faults)
          and is_taken_down(nodes, standing, cut, index) {
        fewest <= count_helpers(cut, nodes, standing, index) <= max_faults
      }
    } by {
      helpers_are_threats(cut, nodes, standing, index)
    }

    if fewest > max_faults {
      is_any_too_dear = true
    } else {
      counts[index] = fewest
      is_settled[index] = false
    }
  }

  if are_outcomes_too_dear(routes, standing, counts, is_settled, max_faults, edit overlaps) {
    return :everything
  }

  if not is_any_too_dear { return :nothing_new }
  if routes.outcomes.any(outcome => standing[outcome] and is_settled[outcome]) {
    return :everything
  }

  :these(is_settled)
}

// A cut has to take down the outcomes of all the runs, so their counts can add up too.
fn are_outcomes_too_dear(
  routes: Routes,
  standing: [Bool],
  counts: [FaultCount?],
  is_settled: [Bool],
  max_faults: Int,
  edit overlaps: Overlaps,
) -> Bool {
  proved require overlaps.is_for(routes.graph.nodes) and are_uncounted(is_settled, counts)
  proved require counts.size == routes.graph.nodes.size
  claim every cut: List<Fault> {
    if result
        and routes.are_cut_by(cut)
        and meets_counts(cut, routes.graph.nodes, standing, counts, counts.size) {
      count_threats(cut, routes.graph.nodes, standing) > max_faults
    }
  }

  nodes = routes.graph.nodes
  outcomes = routes.outcomes.filter(outcome => standing[outcome])
  if outcomes.sum(outcome => counts[outcome] else 0) <= max_faults { return false }
  if overlaps.may_be_among(outcomes, nodes, is_settled, nodes.size) { return false }

  prove every cut: List<Fault> {
    if routes.are_cut_by(cut) and meets_counts(cut, nodes, standing, counts, counts.size) {
      outcomes.sum(outcome => amount_at(counts, outcome)) <= count_threats(cut, nodes, standing)
    }
  } by {
    threats_pay_for_all(cut, nodes, standing, counts, is_settled, overlaps, outcomes)
  }

  true
}

// The counts of a node's parts only add up if no fault could help to cut two of them. It's none if
// too few of the parts can be cut.
fn fewest_to_cut(
  index: Size,
  nodes: [Node],
  standing: [Bool],
  counts: [FaultCount?],
  is_settled: [Bool],
  max_faults: Int,
  edit overlaps: Overlaps,
  edit scratch: List<FaultCount>,
) -> FaultCount? {
  proved require is_ordered(nodes) and is_supported(nodes, standing) and is_marked(standing, index)
  proved require overlaps.is_for(nodes) and are_uncounted(is_settled, counts)
  claim overlaps.is_for(nodes)
  claim every cut: List<Fault> {
    if meets_counts(cut, nodes, standing, counts, index)
        and is_taken_down(nodes, standing, cut, index) {
      result is some(fewest) and fewest <= count_helpers(cut, nodes, standing, index)
    }
  }

  :derived(needed, parts) = nodes[index] else panic("a leaf has no parts")
  to_cut = parts.count(part => standing[part]) - needed + 1
  prove every cut: List<Fault> {
    if is_taken_down(nodes, standing, cut, index) {
      parts.count(part => is_taken_down(nodes, standing, cut, part)) >= to_cut
    }
  }

  total = try sum_of_cheapest(parts, to_cut, counts, edit scratch)

  // A long walk at every level of a deep lineage would take quadratic time. So one is only made if
  // it could settle the node.
  max_nodes = if total > max_faults { nodes.size } else { short_walk_per_part * parts.size }
  may_overlap = to_cut > 1 and overlaps.may_be_among(parts, nodes, is_settled, max_nodes)
  fewest = if may_overlap { try sum_of_cheapest(parts, 1, counts, edit scratch) } else { total }

  prove every cut: List<Fault> {
    if meets_counts(cut, nodes, standing, counts, index)
        and is_taken_down(nodes, standing, cut, index) {
      fewest <= count_helpers(cut, nodes, standing, index)
    }
  } by {
    if may_overlap or to_cut == 1 {
      pays_for_one_part(cut, nodes, standing, counts, index, parts, fewest)
    } else {
      helpers_add_up(cut, nodes, standing, is_settled, overlaps, index, parts)
      pays_for_parts(cut, nodes, standing, counts, index, parts, to_cut, fewest)
    }
  }

  fewest
}
