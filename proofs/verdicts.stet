// Why a verdict follows from the proposals that were made.

part of faultline

// A cut would give a candidate, whose run would have revealed a route that it doesn't cut.
proof fn no_cut_is_left(search: Search) {
  require search.has_proposed_every_candidate(),
    every _, status in search.trials { status is :succeeded }
  claim every faults: List<Fault> {
    if faults.size <= search.limit and search.routes.scope.allows(faults) {
      not search.routes.are_cut_by(faults)
    }
  }

  routes = search.routes
  prove every candidate: List<Fault> {
    every tried, _ in search.trials {
      if are_same_set(tried, candidate) { not routes.are_cut_by(candidate) }
    }
  } by {
    if routes.are_cut_by(candidate) { worse_faults_cut_too(candidate, tried, routes) }
  }

  prove every faults: List<Fault> {
    if faults.size <= search.limit and routes.scope.allows(faults) { not routes.are_cut_by(faults) }
  } by {
    if routes.are_cut_by(faults) { every_cut_gives_a_candidate(faults, routes, search.limit) }
  }
}
