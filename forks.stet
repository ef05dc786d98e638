// Applies the rules that prune a sweep, to say which faults are worth trying next.

import ./bounds { by_shared_cost, has_more_separate_routes }
import ./bounds_by_kind { is_over_a_cap }
import ./budgets { Budget }
import ./candidates { is_candidate }
import ./lineage { Fault }
import ./narrow_routes { ways_to_cut_a_route }
import ./routes { Routes }
import ./spare_faults { has_spare_fault }
import ./threats {
  are_standing, count_threats, has_room_for, has_route, is_among, is_choosable_cut, is_marked,
}
import ./useful_faults { mark_useful_faults }

// A point of a sweep at which a route still stands, and there's room for another fault.
pub data Fork {
  chosen: List<Fault>,
  standing: List<Bool>,
  is_choosable: List<Bool>,
  budget: Budget,
}

// The faults to try next, if there are any, and whether a larger sweep might find more from here.
pub data Options { leaves: List<Size> = [], needs_more_faults: Bool }

// The cut is a candidate that adds choosable faults to the chosen ones, though it may need more of
// them than the budget's total.
pub spec fn Fork.leads_to(self, cut: [Fault], routes: Routes) -> Bool {
  is_candidate(cut, routes)
    and (every fault in @chosen { cut.has(fault) })
    and is_choosable_cut(cut, routes, @standing, @is_choosable)
    and has_room_for(@budget.room, cut, routes.graph.nodes, @standing)
}

pub spec fn Fork.can_afford(self, cut: [Fault], routes: Routes) -> Bool {
  count_threats(cut, routes.graph.nodes, @standing) <= @budget.total
}

// `has_smaller_cuts` says whether any cut is known that's smaller than those of this sweep.
pub fn Fork.options(self, routes: Routes, has_smaller_cuts: Bool) -> Options {
  proved require has_route(routes, @standing)
    and are_standing(@standing, routes.graph.nodes, @chosen)
  claim every leaf in result.leaves { is_marked(@is_choosable, leaf) }
  claim every cut: List<Fault> {
    if @leads_to(cut, routes) {
      (result.needs_more_faults and not @can_afford(cut, routes))
        or any leaf in result.leaves { is_among(cut, routes.graph.nodes, leaf) }
    }
  }

  (is_useful, needs_more_faults) = mark_useful_faults(routes, @standing, @is_choosable, @budget)

  // Only a candidate that's left to a larger sweep can have a fault that isn't useful.
  prove every cut: List<Fault> {
    if @leads_to(cut, routes) and (@can_afford(cut, routes) or not needs_more_faults) {
      is_choosable_cut(cut, routes, @standing, is_useful)
    }
  }

  // If the useful faults make no candidate of any size, a larger sweep can only find one with the
  // faults that were left out.
  no_options = Options { needs_more_faults }

  // This is only worth its time once there are smaller cuts for a set to contain.
  if has_smaller_cuts and has_spare_fault(routes, @chosen, @standing, is_useful) {
    return no_options
  }

  if @budget.is_capped() and is_over_a_cap(routes, @standing, is_useful, @budget) {
    return no_options
  }

  max_faults = @budget.total
  fewest = by_shared_cost(routes, @standing, is_useful, max_faults) else return no_options
  if fewest > max_faults or has_more_separate_routes(routes, @standing, is_useful, max_faults) {
    return Options { needs_more_faults: true }
  }

  Options { leaves: ways_to_cut_a_route(routes, @standing, is_useful), needs_more_faults }
}
