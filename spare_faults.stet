// Notices that a chosen fault can no longer make a difference, so that no candidate lies beyond it.

part proofs/spare_faults

import ./bounds { knock_out }
import ./lineage { Fault, Node, holds, is_ordered, removes }
import ./routes { Routes }
import ./threats {
  has_route, is_choosable_cut, is_marked, is_supported, is_threat, unthreatened_holds,
}

// Whether one of the chosen faults only weakens facts that the choosable faults couldn't finish
// off.
pub fn has_spare_fault(
  routes: Routes,
  chosen: [Fault],
  standing: [Bool],
  is_choosable: [Bool],
) -> Bool {
  proved require has_route(routes, standing)
  claim every cut: List<Fault> {
    if result
        and is_choosable_cut(cut, routes, standing, is_choosable)
        and every fault in chosen { cut.has(fault) } {
      not routes.need_each_of(cut)
    }
  }

  // A node is safe if it would stand under all the choosable faults at once.
  nodes = routes.graph.nodes
  var is_safe = copy standing
  knock_out(nodes, marked_nodes(is_choosable), edit is_safe)
  matters = nodes_that_matter(routes, is_safe)
  spare = chosen.first_where(fault => not removes_any(fault, nodes, matters)) else return false

  prove every cut: List<Fault> {
    if is_choosable_cut(cut, routes, standing, is_choosable) and cut.has(spare) {
      not routes.need_each_of(cut)
    }
  } by {
    prove every index in 0..nodes.size {
      if is_marked(is_safe, index) { holds(nodes, index, cut) }
    } by {
      unthreatened_holds(nodes, is_safe, index, cut)
    }

    can_be_left_out(spare, cut, routes, is_safe, matters)
  }

  true
}

pub fn marked_nodes(marks: [Bool]) -> List<Size> {
  claim every index, is_on in marks {
    if is_on { result.has(index) }
  }

  var marked = List<Size>()
  for index, is_on in marks {
    if is_on { marked.push(index) }
  }

  marked
}

// Marks the outcomes, and the parts of each marked node that isn't safe.
pub fn nodes_that_matter(routes: Routes, is_safe: [Bool]) -> List<Bool> {
  claim every outcome in routes.outcomes { is_marked(result, outcome) }
  claim are_parts_marked(routes.graph.nodes, is_safe, result, 0)

  var matters = List.filled(routes.graph.nodes.size, false)
  for outcome in routes.outcomes { matters[outcome] = true }
  for index, node in reverse routes.graph.nodes {
    invariant are_parts_marked(routes.graph.nodes, is_safe, matters, index)

    if matters[index] and not is_safe[index] and node is :derived(_, parts) {
      for part in parts { matters[part] = true }
    }
  }

  matters
}

fn removes_any(fault: Fault, nodes: [Node], marks: [Bool]) -> Bool {
  claim result == is_threat(fault, nodes, marks)

  for index, node in nodes {
    if marks[index] and removes(fault, node) { return true }
  }

  false
}
