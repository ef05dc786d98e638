// Shows that no cut at all fits a budget, so that a sweep can drop all the rest of a choice.

import ./bounds { by_shared_cost }
import ./caps { settled_within_caps }
import ./costs { Budget }
import ./lineage { Fault }
import ./routes { Routes }
import ./threats { count_threats, has_room_for, has_route, is_allowed_cut }
import ./useful_faults { settled_nodes }

// Whether the bounds alone show that no cut fits.
pub fn is_over_budget(
  routes: Routes,
  standing: [Bool],
  is_allowed: [Bool],
  budget: Budget,
) -> Bool {
  proved require has_route(routes, standing)
  claim every cut: List<Fault> {
    if result {
      not is_fitting_cut(cut, routes, standing, is_allowed, budget)
    }
  }

  if budget.is_capped() {
    var spent = budget
    if settled_within_caps(routes, standing, is_allowed, edit spent) is none { return true }
  } else if settled_nodes(routes, standing, is_allowed, budget.total) is some(is_settled) {
    if routes.outcomes.any(outcome => standing[outcome] and is_settled[outcome]) { return true }
  }

  fewest = by_shared_cost(routes, standing, is_allowed, budget.total) else return true
  fewest > budget.total
}

pub spec fn is_fitting_cut(
  cut: [Fault],
  routes: Routes,
  standing: [Bool],
  is_allowed: [Bool],
  budget: Budget,
) -> Bool {
  is_allowed_cut(cut, routes, standing, is_allowed)
    and has_room_for(budget.room, cut, routes.graph.nodes, standing)
    and count_threats(cut, routes.graph.nodes, standing) <= budget.total
}
