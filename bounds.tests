import random
import ./formula_routes { routes_from }
import ./model { Formula }

fn Routes.leaves(self) -> List<Bool> { @graph.nodes.map(node => node is not :derived(_, _)) }

fn Routes.shared_cost(self, max_faults: Int = 1 << 56) -> Int? {
  by_shared_cost(self, @graph.standing([]), @leaves(), max_faults)
}

fn Routes.has_more_than(self, count: Int) -> Bool {
  has_more_separate_routes(self, @graph.standing([]), @leaves(), count)
}

test "a majority of 101 takes 51 faults to cut" {
  voters = List.filled_by(101, voter => Formula.machine("{voter}", 0))
  expect routes_from([:at_least(51, voters)]).shared_cost() == 51
}

test "a machine that many routes use is only paid for once" {
  expect routes_from(List.filled_by(49, step => Formula.machine("a", step))).shared_cost() == 1
}

test "a price that doesn't split evenly still adds up to a whole fault" {
  uses = each(3, 7, 1000)
  repeated = ["p", "q"].map(name => Formula.at_least(1, List.filled(uses, Formula.message(name))))
  expect routes_from(repeated).shared_cost() == 2
}

test "a route that needs nothing has no price" {
  expect routes_from([:message("p"), :at_least(0, [:message("q")])]).shared_cost() is none
}

test "routes aren't separate if one crash cuts both" {
  routes = routes_from([:machine("a", 1), :message("p"), :machine("a", 2), :machine("b", 2)])
  expect routes.has_more_than(2) and not routes.has_more_than(3)
}

test "no cut has fewer faults than either bound" (seed: u64) {
  var rng = random.new(seed), formulas = List<Formula>()
  for _ in 0..1 + rng.below(3) { formulas.push(model.random_formula(edit rng, 2)) }
  routes = routes_from(formulas)
  cuts = model.minimal_cuts(formulas.flat_map(formula => model.routes_of(formula)), 10)
  smallest = cuts.map(cut => cut.size).min() else panic("every route has a leaf")
  expect routes.shared_cost() is some(fewest) and 1 <= fewest <= smallest
  for max_faults in 0..=smallest {
    expect routes.shared_cost(max_faults) is some(fewest) and 1 <= fewest <= smallest
  }

  expect not routes.has_more_than(smallest)
}
