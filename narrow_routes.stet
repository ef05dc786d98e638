// Finds a route that few faults can cut, since every cut has to include one of those.

part proofs/narrow_routes

import ./lineage { Fault, Node, is_ordered }
import ./marks { threats_to }
import ./routes { Routes }
import ./threats {
  cut_is_a_threat, has_route, is_choosable_cut, is_leaf_of, is_marked, is_threat, is_within,
}

// Picks a standing route that has few ways to be cut, and returns the choosable faults that cut it.
pub fn ways_to_cut_a_route(routes: Routes, standing: [Bool], is_choosable: [Bool]) -> List<Size> {
  proved require has_route(routes, standing)
  claim every option in result {
    option < routes.graph.nodes.size and is_marked(is_choosable, option)
  }

  // No cut is lost by trying only these.
  claim every cut: List<Fault> {
    if is_choosable_cut(cut, routes, standing, is_choosable) {
      any fault in cut {
        is_threat(fault, routes.graph.nodes, standing)
          and any option in result { is_leaf_of(fault, routes.graph.nodes, option) }
      }
    }
  }

  is_on_route = narrow_route(routes, standing, is_choosable)
  options = threats_to(routes.graph.nodes, is_on_route, is_choosable)
  prove every cut: List<Fault> {
    if routes.are_cut_by(cut) {
      any fault in cut { is_threat(fault, routes.graph.nodes, is_on_route) }
    }
  } by {
    cut_is_a_threat(cut, routes, is_on_route)
  }

  options
}

// Says for each node whether it's on the route that was picked.
fn narrow_route(routes: Routes, standing: [Bool], is_choosable: [Bool]) -> List<Bool> {
  proved require has_route(routes, standing)
  claim has_route(routes, result) and is_within(result, standing)

  nodes = routes.graph.nodes
  widths = route_widths(nodes, standing, is_choosable)
  outcome = routes.outcomes.min_by(outcome => widths[outcome]) else panic("no route is standing")

  var is_on_route = List.filled(nodes.size, false)
  is_on_route[outcome] = true
  for index, node in reverse nodes {
    invariant is_on_route.size == nodes.size and is_on_route[outcome]
    invariant every at, is_on in is_on_route {
      if is_on { standing[at] }
    }

    invariant every at in index..nodes.size {
      if is_on_route[at] and nodes[at] is :derived(needed, parts) {
        parts.count(part => is_marked(is_on_route, part)) >= needed
      }
    }

    if is_on_route[index] and node is :derived(needed, parts) {
      spec before = is_on_route
      chosen = narrowest(parts, needed, widths)
      for done, part in chosen {
        invariant every at, is_on in is_on_route { is_on == (before[at] or chosen[..done].has(at)) }

        is_on_route[part] = true
      }
    }
  }

  is_on_route
}

// Estimates for each node how many choosable faults its narrowest route has. A node that doesn't
// stand is infinitely wide. A shared fact counts once for each use, so a width can be astronomical,
// and is capped to keep it apart from those.
fn route_widths(nodes: [Node], standing: [Bool], is_choosable: [Bool]) -> List<F64> {
  proved require is_ordered(nodes)
  claim result.size == nodes.size
  claim every index, width in result {
    width >= 0.0 and (width < F64.infinity()) == is_marked(standing, index)
  }

  var widths = List<F64>()
  for index, node in nodes {
    widths.push(
      if not standing[index] {
        F64.infinity()
      } else if node is :derived(needed, parts) {
        min(narrowest(parts, needed, widths).sum(part => widths[part]), F64.max_value())
      } else {
        F64(Int(is_choosable[index]))
      }
    )
  }

  widths
}

fn narrowest(parts: [Size], count: Size, widths: [F64]) -> List<Size> {
  proved require every width in widths { width >= 0.0 }
  proved require every part in parts { part < widths.size }
  claim every part in result { parts.has(part) }
  claim if parts.count(part => is_finite_at(widths, part)) >= count {
    every part in result { is_finite_at(widths, part) }
  }

  claim every marks: List<Bool> {
    if count <= parts.size and every part in result { is_marked(marks, part) } {
      parts.count(part => is_marked(marks, part)) >= count
    }
  }

  if count == parts.size { return copy parts }
  if count == 1 and parts.min_by(part => widths[part]) is some(best) { return [best] }
  var sorted = parts.sorted_by(part => widths[part])
  proof if parts.count(part => is_finite_at(widths, part)) >= count {
    finite_come_first(parts, sorted, widths, count)
  }

  prove every marks: List<Bool> {
    if count <= parts.size and every part in sorted[..count] { is_marked(marks, part) } {
      parts.count(part => is_marked(marks, part)) >= count
    }
  } by {
    first_parts_count(parts, sorted, count, marks)
  }

  sorted.truncate(count)
  sorted
}
