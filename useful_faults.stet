// Leaves out the faults that could only weaken facts that the budget is too small to cut.

part proofs/useful_faults

import ./budgets { Budget, fits }
import ./candidates { worse_faults_help_nothing }
import ./lineage { Fault, Node, holds }
import ./marks { are_parts_marked, mark_threats, nodes_that_matter }
import ./routes { Routes }
import ./settled { find_settled, leaves_alone }
import ./spare_faults { can_be_left_out, fall_alike }
import ./threats { are_standing, has_route, is_choosable_cut, is_marked, is_threat }

// Says which of the choosable faults a candidate can have, if it only adds the budget to those
// chosen. Also returns whether a larger total may have a use for any that it leaves out.
pub fn mark_useful_faults(
  routes: Routes,
  standing: [Bool],
  is_choosable: [Bool],
  budget: Budget,
) -> (List<Bool>, Bool) {
  proved require has_route(routes, standing)
  claim every leaf, is_useful in result.0 {
    if is_useful { is_marked(is_choosable, leaf) }
  }

  claim every cut: List<Fault> {
    if is_choosable_cut(cut, routes, standing, is_choosable)
        and fits(cut, routes.graph.nodes, standing, budget, result.1)
        and routes.need_each_of(cut)
        and has_chosen_faults(cut, routes.graph.nodes, standing) {
      is_choosable_cut(cut, routes, standing, result.0)
    }
  }

  (settled, is_total_too_small) = find_settled(routes, standing, is_choosable, budget)
  is_useful = match settled {
    :everything => List.filled(standing.size, false)
    :these(is_settled) => mark_faults_that_matter(routes, standing, is_settled, is_choosable)
    :nothing_new => copy is_choosable
  }

  needs_more_faults = is_total_too_small and is_useful != is_choosable
  (is_useful, needs_more_faults)
}

// Leaves out the choosable faults that only weaken settled nodes.
fn mark_faults_that_matter(
  routes: Routes,
  standing: [Bool],
  is_settled: [Bool],
  is_choosable: [Bool],
) -> List<Bool> {
  claim every leaf, is_useful in result {
    if is_useful { is_marked(is_choosable, leaf) }
  }

  claim every cut: List<Fault> {
    if can_ignore_settled(cut, routes, standing, is_settled, is_choosable) {
      is_choosable_cut(cut, routes, standing, result)
    }
  }

  nodes = routes.graph.nodes
  matters = nodes_that_matter(routes, is_settled)
  prove every cut: List<Fault> {
    if can_ignore_settled(cut, routes, standing, is_settled, is_choosable) {
      every fault in cut {
        if is_threat(fault, nodes, standing) { is_threat(fault, nodes, matters) }
      }
    }
  } by {
    needed_faults_matter(cut, routes, standing, is_settled, matters)
  }

  mark_threats(nodes, matters, is_choosable)
}
