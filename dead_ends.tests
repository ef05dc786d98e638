import random
import ./formula_routes { routes_from }
import ./model { Formula, Promise }
import ./scope { Scope }

fn finds_dead_end(formulas: [Formula], limit: Size, scope: Scope, splits: Size) -> Bool {
  routes = routes_from(formulas, scope)
  var splits_left = splits
  budget = Budget { room: scope.caps, total: limit }
  is_dead_end(routes, routes.graph.standing([]), routes.is_in_scope, budget, edit splits_left)
}

test "with enough splits, it finds a dead end just when no cut fits" (seed: u64) {
  var rng = random.new(seed), formulas = List<Formula>()
  for _ in 0..1 + rng.below(4) { formulas.push(model.random_formula(edit rng, 2)) }
  promise = each(Promise {}, Promise { crashes: rng.below(3), losses: rng.below(4) })
  limit = rng.below(5)
  cuts = model.minimal_cuts(formulas.flat_map(formula => model.routes_of(formula)), limit)
  expect finds_dead_end(formulas, limit, promise.scope(), 1 << 56)
    == not cuts.any(cut => promise.covers(cut))
}
