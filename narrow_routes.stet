// Finds a route that few faults can cut, since every cut has to include one of those.

import ./lineage { Node }
import ./routes { Routes }

// Picks a standing route that has few ways to be cut, and returns the allowed faults that cut it.
pub fn ways_to_cut_a_route(routes: Routes, standing: [Bool], is_allowed: [Bool]) -> List<Size> {
  nodes = routes.graph.nodes
  widths = route_widths(nodes, standing, is_allowed)
  outcome = routes.outcomes.min_by(outcome => widths[outcome]) else panic("no route is standing")

  var is_on_route = List.filled(nodes.size, false), last_needed = Map<Text, Int>()
  is_on_route[outcome] = true
  for index, node in reverse nodes {
    if not is_on_route[index] { continue }
    match node {
      :message(_) => {}
      :machine(name, step) => last_needed[name] = max(last_needed.get(name) else step, step)
      :derived(needed, parts) => for part in narrowest(parts, needed, widths) {
        is_on_route[part] = true
      }
    }
  }

  var options = List<Size>()
  for index, node in nodes {
    if not is_allowed[index] { continue }
    cuts_route = if node is :machine(name, step) {
      last_needed.get(name) is some(last) and step <= last
    } else {
      is_on_route[index]
    }

    if cuts_route { options.push(index) }
  }

  options
}

// Estimates for each node how many allowed faults its narrowest route has. A node that doesn't
// stand is infinitely wide. A shared fact counts once for each use, so a width can be astronomical,
// and is capped to keep it apart from those.
fn route_widths(nodes: [Node], standing: [Bool], is_allowed: [Bool]) -> List<F64> {
  var widths = List<F64>()
  for index, node in nodes {
    widths.push(
      if not standing[index] {
        F64.infinity()
      } else if node is :derived(needed, parts) {
        min(narrowest(parts, needed, widths).sum(part => widths[part]), F64.max_value())
      } else {
        F64(Int(is_allowed[index]))
      }
    )
  }

  widths
}

fn narrowest(parts: [Size], count: Size, widths: [F64]) -> List<Size> {
  if count == parts.size { return copy parts }
  if count == 1 and parts.min_by(part => widths[part]) is some(best) { return [best] }
  var sorted = parts.sorted_by(part => widths[part])
  sorted.truncate(count)
  sorted
}
