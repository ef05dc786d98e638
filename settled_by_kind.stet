// Settles the nodes that the scope's caps are too low to cut, by counting crashes and losses apart.

part of settled

// Also returns whether it left out a cost that was only over the budget's total.
fn settled_by_kind(
  routes: Routes,
  standing: [Bool],
  is_choosable: [Bool],
  budget: Budget,
) -> (Settled, Bool) {
  proved require has_route(routes, standing)
  claim every cut: List<Fault> {
    if is_choosable_cut(cut, routes, standing, is_choosable)
        and fits(cut, routes.graph.nodes, standing, budget, result.1) {
      result.0.is_true_of(cut, routes.graph.nodes, standing)
    }
  }

  nodes = routes.graph.nodes
  first_crashes = earliest_crashes(nodes, is_choosable)
  var costs = List<Costs>(), is_settled = List.filled(nodes.size, true)
  var overlaps = Overlaps(nodes), is_total_too_small = false
  for index, node in nodes {
    invariant costs.size == index
      and is_settled.size == nodes.size
      and are_settled(is_settled, costs)
    invariant overlaps.is_for(nodes)
    invariant every cut: List<Fault> {
      if is_choosable_cut(cut, routes, standing, is_choosable)
          and fits(cut, nodes, standing, budget, is_total_too_small) {
        meets_costs(cut, nodes, standing, costs)
      }
    }

    node_costs = match node {
      _ if not standing[index] => Costs()
      :message(_) => if is_choosable[index] { Costs.of(0, 1) } else { Costs() }
      :machine(name, step) => if first_crashes.get(name) is some(first) and first <= step {
        Costs.of(1, 0)
      } else {
        Costs()
      }
      :derived(needed, parts) => {
        (of_parts, is_any_over_total) =
          costs_of_derived(needed, parts, nodes, standing, costs, is_settled, budget, edit overlaps)
        if is_any_over_total { is_total_too_small = true }
        of_parts
      }
    }

    prove every cut: List<Fault> {
      if is_choosable_cut(cut, routes, standing, is_choosable)
          and fits(cut, nodes, standing, budget, is_total_too_small)
          and is_taken_down(nodes, standing, cut, index) {
        helpers_meet(node_costs, cut, nodes, standing, index)
      }
    } by {
      node_has_helpers(node_costs, cut, nodes, standing, index)
    }

    is_settled[index] = node_costs.is_empty()
    costs.push(node_costs)
  }

  // Any one of the outcomes is enough for the system, so the caps have to cover them all at once.
  (whole, is_any_over_total) =
    costs_of_derived(1, routes.outcomes, nodes, standing, costs, is_settled, budget, edit overlaps)
  settled: Settled = if whole.is_empty() { :everything } else { :these(is_settled) }
  (settled, is_total_too_small or is_any_over_total)
}

// The costs of the parts only add up if no fault could help to cut two of them. It also returns
// whether it left out a cost that was only over the budget's total.
fn costs_of_derived(
  needed: Size,
  parts: [Size],
  nodes: [Node],
  standing: [Bool],
  costs: [Costs],
  is_settled: [Bool],
  budget: Budget,
  edit overlaps: Overlaps,
) -> (Costs, Bool) {
  proved require overlaps.is_for(nodes) and are_settled(is_settled, costs)
  proved require every part in parts { part < costs.size }
  proved require parts.count(part => is_marked(standing, part)) >= needed
  claim overlaps.is_for(nodes)
  claim every cut: List<Fault> {
    if fits(cut, nodes, standing, budget, result.1)
        and meets_costs(cut, nodes, standing, costs)
        and parts.count(part => holds(nodes, part, cut)) < needed {
      helpers_of_parts_meet(result.0, cut, nodes, standing, parts)
    }
  }

  to_cut = parts.count(part => standing[part]) - needed + 1
  prove every cut: List<Fault> {
    if parts.count(part => holds(nodes, part, cut)) < needed {
      parts.count(part => is_taken_down(nodes, standing, cut, part)) >= to_cut
    }
  }

  if parts.count(part => not is_settled[part]) < to_cut { return (Costs(), false) }
  var is_total_too_small = false
  if to_cut > 1 {
    (sums, is_any_over_total) = costs_of_any(parts, to_cut, costs, budget)
    is_total_too_small = is_any_over_total

    // A long walk is only made if it could settle the node.
    max_nodes = if sums.is_empty() { nodes.size } else { short_walk_per_part * parts.size }
    if not overlaps.may_be_among(parts, nodes, is_settled, max_nodes) {
      prove every cut: List<Fault> {
        if fits(cut, nodes, standing, budget, is_total_too_small)
            and meets_costs(cut, nodes, standing, costs)
            and parts.count(part => is_taken_down(nodes, standing, cut, part)) >= to_cut {
          helpers_of_parts_meet(sums, cut, nodes, standing, parts)
        }
      } by {
        helpers_pay_for_parts(
          cut, nodes, standing, costs, is_settled, overlaps, parts, to_cut, budget,
          is_total_too_small,
        )
      }

      return (sums, is_total_too_small)
    }
  }

  cheapest = costs_of_one(parts, costs)
  prove every cut: List<Fault> {
    if meets_costs(cut, nodes, standing, costs)
        and parts.count(part => is_taken_down(nodes, standing, cut, part)) >= to_cut {
      helpers_of_parts_meet(cheapest, cut, nodes, standing, parts)
    }
  } by {
    one_part_is_met(cheapest, cut, nodes, standing, costs, parts)
  }

  (cheapest, is_total_too_small)
}
