// Notices that a chosen fault can no longer make a difference, so that no candidate lies beyond it.

part proofs/spare_faults

import ./lineage { Fault, Node, holds, is_ordered, removes }
import ./marks { are_parts_marked, knock_out, marked_nodes, nodes_that_matter }
import ./routes { Routes }
import ./threats { has_route, is_choosable_cut, is_marked, is_threat, unthreatened_holds }

// Whether one of the chosen faults only weakens facts that the choosable faults couldn't finish
// off.
pub fn has_spare_fault(
  routes: Routes,
  chosen: [Fault],
  standing: [Bool],
  is_choosable: [Bool],
) -> Bool {
  proved require has_route(routes, standing)
  claim every cut: List<Fault> {
    if result
        and is_choosable_cut(cut, routes, standing, is_choosable)
        and every fault in chosen { cut.has(fault) } {
      not routes.need_each_of(cut)
    }
  }

  // A node is safe if it would stand under all the choosable faults at once.
  nodes = routes.graph.nodes
  var is_safe = copy standing
  knock_out(nodes, marked_nodes(is_choosable), edit is_safe)
  matters = nodes_that_matter(routes, is_safe)
  spare = chosen.first_where(fault => not removes_any(fault, nodes, matters)) else return false

  prove every cut: List<Fault> {
    if is_choosable_cut(cut, routes, standing, is_choosable) and cut.has(spare) {
      not routes.need_each_of(cut)
    }
  } by {
    prove every index in 0..nodes.size {
      if is_marked(is_safe, index) { holds(nodes, index, cut) }
    } by {
      unthreatened_holds(nodes, is_safe, index, cut)
    }

    can_be_left_out(spare, cut, routes, is_safe, matters)
  }

  true
}

fn removes_any(fault: Fault, nodes: [Node], marks: [Bool]) -> Bool {
  claim result == is_threat(fault, nodes, marks)

  for index, node in nodes {
    if marks[index] and removes(fault, node) { return true }
  }

  false
}
