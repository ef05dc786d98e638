// Leaves out the faults that could only weaken facts that the scope's caps are too low to cut.
//
// It takes each fact by itself, as useful_faults.stet does, but counts crashes and losses apart.

part proofs/caps

import ./budgets { Budget }
import ./costs { Costs, Payment, are_enough, costs_of_any, costs_of_one, crashes_in, losses_in }
import ./lineage { Fault, Node, holds, is_ordered }
import ./marks { earliest_crashes }
import ./overlaps { Overlaps }
import ./routes { Routes }
import ./scope { Kind, is_of_kind }
import ./threats {
  count_threats, count_threats_of, has_room_for, has_route, is_choosable_cut, is_marked,
  is_taken_down, is_threat,
}
import ./useful_faults {
  has_chosen_faults, helper_is_a_threat, helps, helps_one_part_at_most, leaves_alone,
  mark_faults_that_matter, short_walk_per_part,
}

// Says which of the choosable faults a candidate can have, if it only adds the budget to those
// chosen. It also returns whether a larger total might leave out fewer.
pub fn mark_faults_within_caps(
  routes: Routes,
  standing: [Bool],
  is_choosable: [Bool],
  budget: Budget,
) -> (List<Bool>, Bool) {
  proved require has_route(routes, standing)
  claim every leaf, is_useful in result.0 {
    if is_useful { is_marked(is_choosable, leaf) }
  }

  claim every cut: List<Fault> {
    if is_choosable_cut(cut, routes, standing, is_choosable)
        and fits(cut, routes.graph.nodes, standing, budget, result.1)
        and routes.need_each_of(cut)
        and has_chosen_faults(cut, routes.graph.nodes, standing) {
      is_choosable_cut(cut, routes, standing, result.0)
    }
  }

  (settled, is_total_too_small) = settled_within_caps(routes, standing, is_choosable, budget)
  is_settled = settled else return (List.filled(standing.size, false), is_total_too_small)
  (mark_faults_that_matter(routes, standing, is_settled, is_choosable), is_total_too_small)
}

// Marks the nodes that have fallen already, or that no faults within the budget would cut. It
// returns none if no such faults would cut every route. With that comes whether a larger total
// might settle less.
pub fn settled_within_caps(
  routes: Routes,
  standing: [Bool],
  is_choosable: [Bool],
  budget: Budget,
) -> (List<Bool>?, Bool) {
  proved require has_route(routes, standing)
  claim every cut: List<Fault> {
    if is_choosable_cut(cut, routes, standing, is_choosable)
        and fits(cut, routes.graph.nodes, standing, budget, result.1) {
      result.0 is some(is_settled)
        and leaves_alone(cut, routes.graph.nodes, standing, is_settled, standing.size)
    }
  }

  nodes = routes.graph.nodes
  first_crashes = earliest_crashes(nodes, is_choosable)
  var costs = List<Costs>(), is_settled = List.filled(nodes.size, true)
  var overlaps = Overlaps(nodes), is_total_too_small = false
  for index, node in nodes {
    invariant costs.size == index
      and is_settled.size == nodes.size
      and are_settled(is_settled, costs)
    invariant overlaps.is_for(nodes)
    invariant every cut: List<Fault> {
      if is_choosable_cut(cut, routes, standing, is_choosable)
          and fits(cut, nodes, standing, budget, is_total_too_small) {
        meets_costs(cut, nodes, standing, costs)
      }
    }

    node_costs = match node {
      _ if not standing[index] => Costs()
      :message(_) => if is_choosable[index] { Costs.of(0, 1) } else { Costs() }
      :machine(name, step) => if first_crashes.get(name) is some(first) and first <= step {
        Costs.of(1, 0)
      } else {
        Costs()
      }
      :derived(needed, parts) => {
        (of_parts, is_any_over_total) =
          costs_of_derived(needed, parts, nodes, standing, costs, is_settled, budget, edit overlaps)
        if is_any_over_total { is_total_too_small = true }
        of_parts
      }
    }

    prove every cut: List<Fault> {
      if is_choosable_cut(cut, routes, standing, is_choosable)
          and fits(cut, nodes, standing, budget, is_total_too_small)
          and is_taken_down(nodes, standing, cut, index) {
        helpers_meet(node_costs, cut, nodes, standing, index)
      }
    } by {
      node_has_helpers(node_costs, cut, nodes, standing, index)
    }

    is_settled[index] = node_costs.is_empty()
    costs.push(node_costs)
  }

  // Any one of the outcomes is enough for the system, so the caps have to cover them all at once.
  (whole, is_any_over_total) =
    costs_of_derived(1, routes.outcomes, nodes, standing, costs, is_settled, budget, edit overlaps)
  (if whole.is_empty() { none } else { is_settled }, is_total_too_small or is_any_over_total)
}

// The costs of the parts only add up if no fault could help to cut two of them. It also returns
// whether it left out a cost that was only over the budget's total.
fn costs_of_derived(
  needed: Size,
  parts: [Size],
  nodes: [Node],
  standing: [Bool],
  costs: [Costs],
  is_settled: [Bool],
  budget: Budget,
  edit overlaps: Overlaps,
) -> (Costs, Bool) {
  proved require overlaps.is_for(nodes) and are_settled(is_settled, costs)
  proved require every part in parts { part < costs.size }
  proved require parts.count(part => is_marked(standing, part)) >= needed
  claim overlaps.is_for(nodes)
  claim every cut: List<Fault> {
    if fits(cut, nodes, standing, budget, result.1)
        and meets_costs(cut, nodes, standing, costs)
        and parts.count(part => holds(nodes, part, cut)) < needed {
      helpers_of_parts_meet(result.0, cut, nodes, standing, parts)
    }
  }

  to_cut = parts.count(part => standing[part]) - needed + 1
  prove every cut: List<Fault> {
    if parts.count(part => holds(nodes, part, cut)) < needed {
      parts.count(part => is_taken_down(nodes, standing, cut, part)) >= to_cut
    }
  }

  if parts.count(part => not is_settled[part]) < to_cut { return (Costs(), false) }
  var is_total_too_small = false
  if to_cut > 1 {
    (sums, is_any_over_total) = costs_of_any(parts, to_cut, costs, budget)
    is_total_too_small = is_any_over_total

    // A long walk is only made if it could settle the node.
    max_nodes = if sums.is_empty() { nodes.size } else { short_walk_per_part * parts.size }
    if not overlaps.may_be_among(parts, nodes, is_settled, max_nodes) {
      prove every cut: List<Fault> {
        if fits(cut, nodes, standing, budget, is_total_too_small)
            and meets_costs(cut, nodes, standing, costs)
            and parts.count(part => is_taken_down(nodes, standing, cut, part)) >= to_cut {
          helpers_of_parts_meet(sums, cut, nodes, standing, parts)
        }
      } by {
        helpers_pay_for_parts(
          cut, nodes, standing, costs, is_settled, overlaps, parts, to_cut, budget,
          is_total_too_small,
        )
      }

      return (sums, is_total_too_small)
    }
  }

  cheapest = costs_of_one(parts, costs)
  prove every cut: List<Fault> {
    if meets_costs(cut, nodes, standing, costs)
        and parts.count(part => is_taken_down(nodes, standing, cut, part)) >= to_cut {
      helpers_of_parts_meet(cheapest, cut, nodes, standing, parts)
    }
  } by {
    one_part_is_met(cheapest, cut, nodes, standing, costs, parts)
  }

  (cheapest, is_total_too_small)
}
