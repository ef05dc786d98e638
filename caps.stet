// Leaves out the faults that could only weaken facts that the scope's caps are too low to cut.
//
// It prices each fact by itself, as useful_faults.stet does, but counts crashes and losses apart.

import ./bounds { earliest_crashes }
import ./costs { Budget, Costs, costs_of_any, costs_of_one }
import ./lineage { Fault, Node }
import ./overlaps { Overlaps }
import ./routes { Routes }
import ./threats { has_route, is_marked }
import ./useful_faults { mark_faults_that_matter, short_walk_per_part }

// Says which of the allowed faults a candidate can have, if it only adds the budget to those
// chosen. Unless the budget turns out too small, a larger total would leave out the same ones.
pub fn mark_faults_within_caps(
  routes: Routes,
  standing: [Bool],
  is_allowed: [Bool],
  edit budget: Budget,
) -> List<Bool> {
  proved require has_route(routes, standing)

  nodes = routes.graph.nodes
  first_crashes = earliest_crashes(nodes, is_allowed)
  var costs = List<Costs>(), is_settled = List.filled(nodes.size, true)
  var overlaps = Overlaps(nodes)
  for index, node in nodes {
    node_costs = match node {
      _ if not standing[index] => Costs()
      :message(_) => if is_allowed[index] { Costs.of(0, 1) } else { Costs() }
      :machine(name, step) => if first_crashes.get(name) is some(first) and first <= step {
        Costs.of(1, 0)
      } else {
        Costs()
      }
      :derived(needed, parts) => costs_of_derived(
        needed,
        parts,
        nodes,
        standing,
        costs,
        is_settled,
        edit overlaps,
        edit budget,
      )
    }

    is_settled[index] = node_costs.is_empty()
    costs.push(node_costs)
  }

  // Any one of the outcomes is enough for the system, so the caps have to cover them all at once.
  whole = costs_of_derived(
    1,
    routes.outcomes,
    nodes,
    standing,
    costs,
    is_settled,
    edit overlaps,
    edit budget,
  )
  if whole.is_empty() { return List.filled(nodes.size, false) }
  mark_faults_that_matter(routes, standing, is_settled, is_allowed)
}

// The costs of the parts only add up if no fault could help to cut two of them.
fn costs_of_derived(
  needed: Size,
  parts: [Size],
  nodes: [Node],
  standing: [Bool],
  costs: [Costs],
  is_settled: [Bool],
  edit overlaps: Overlaps,
  edit budget: Budget,
) -> Costs {
  to_cut = parts.count(part => standing[part]) - needed + 1
  if parts.count(part => not is_settled[part]) < to_cut { return Costs() }
  if to_cut == 1 { return costs_of_one(parts, costs) }
  total = costs_of_any(parts, to_cut, costs, edit budget)

  // A long walk is only made if it could settle the node.
  max_nodes = if total.is_empty() { nodes.size } else { short_walk_per_part * parts.size }
  may_overlap = overlaps.may_be_among(parts, nodes, is_settled, max_nodes)
  if may_overlap { costs_of_one(parts, costs) } else { total }
}
