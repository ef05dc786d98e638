// Finds the settled nodes: those that have fallen already, or that no cut within a budget takes
// down.
//
// The shared cost of bounds.stet splits a machine's price among all its uses, so with many quorums
// of the same machines, each of them looks cheap. Here each fact is taken by itself.

part settled_by_total, settled_by_kind, proofs/settled_by_total, proofs/settled_by_kind

import ./budgets { Budget, fits }
import ./cheapest_parts {
  Amount, amount_at, any_parts_cost_as_much, has_amount, is_cheapest, sum_of_cheapest,
}
import ./costs { Costs, Payment, are_enough, costs_of_any, costs_of_one, crashes_in, losses_in }
import ./lineage { Fault, Node, holds, is_ordered, removes }
import ./marks { earliest_crashes }
import ./overlaps { Overlaps, fault_has_one_owner }
import ./routes { Routes }
import ./scope { Kind, is_of_kind }
import ./threats {
  count_threats, count_threats_of, has_route, is_choosable_cut, is_marked, is_supported,
  is_taken_down, is_threat,
}
import ./use_counts { Weights }

// This many nodes are enough for a small quorum within a larger one. It only affects speed.
const short_walk_per_part = 16

pub type Settled =
  // No cut fits the budget at all.
  | everything
  | these(List<Bool>)
  // No node was found to be over the budget.
  | nothing_new

// Also returns whether the budget's total may be too small, so that a larger one could settle less.
pub fn find_settled(
  routes: Routes,
  standing: [Bool],
  is_choosable: [Bool],
  budget: Budget,
) -> (Settled, Bool) {
  proved require has_route(routes, standing)
  claim every cut: List<Fault> {
    if is_choosable_cut(cut, routes, standing, is_choosable)
        and fits(cut, routes.graph.nodes, standing, budget, result.1) {
      result.0.is_true_of(cut, routes.graph.nodes, standing)
    }
  }

  // What's over a cap stays over it, however large the total.
  if budget.is_capped() {
    return settled_by_kind(routes, standing, is_choosable, budget)
  }

  // With no cap in the way, only the total can put a node over the budget.
  (settled_by_total(routes, standing, is_choosable, budget.total), true)
}

pub spec fn Settled.is_true_of(self, cut: [Fault], nodes: [Node], standing: [Bool]) -> Bool {
  match self {
    :everything => false
    :these(is_settled) => leaves_alone(cut, nodes, standing, is_settled, standing.size)
    :nothing_new => true
  }
}

pub spec fn leaves_alone(
  cut: [Fault],
  nodes: [Node],
  standing: [Bool],
  is_settled: [Bool],
  end: Int,
) -> Bool {
  every index in 0..end {
    if is_marked(is_settled, index) { not is_taken_down(nodes, standing, cut, index) }
  }
}
