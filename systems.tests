// Searches random systems whose fallbacks are hidden, and judges each step by the slow model.

import random
import ./faultline { Fault, Lineage, Outcome, Search }
import ./model { Formula, Route }

// It tries its plans in order, and only reveals the first that works.
type System { plans: List<Formula> }

fn System.random(edit rng: random.Rng) -> System {
  var plans = List<Formula>()
  for _ in 0..1 + rng.below(4) { plans.push(model.random_formula(edit rng, 1 + rng.below(2))) }
  if rng.below(2) == 0 {
    plans.insert(rng.below(plans.size), model.random_diamond(edit rng))
  }

  System { plans }
}

fn System.working_plan(self, faults: [Fault]) -> Formula? {
  copy @plans.first_where(plan => not model.cuts_all(faults, model.routes_of(plan)))
}

// Tries every set of faults. Some of the crashes are at steps that no lineage mentions.
fn System.can_break(self, limit: Size) -> Bool {
  var possible: List<Fault> = ["p", "q", "r", "s", "a"].map(name => Fault.lose(name))
  for step in [-2, -1, 1, 2, 4] { possible.extend([:crash("a", step), :crash("b", step)]) }
  routes = @plans.flat_map(plan => model.routes_of(plan))
  model.subsets(possible, limit).any(faults => model.cuts_all(faults, routes))
}

// Also adds the routes that the run reveals to `known`.
fn System.run(self, faults: [Fault], edit known: List<Route>) -> Outcome {
  plan = @working_plan(faults) else return :failed
  known.append(model.routes_of(plan))
  var lineage = Lineage()
  outcome = model.record(plan, edit lineage)
  :succeeded(lineage, outcome)
}

// Keeps up to `workers` runs going at once, and has them finish in a random order.
fn System.explore(self, limit: Size, workers: Size, edit rng: random.Rng) -> Search {
  var search = Search(limit), known = List<Route>()
  var proposed = List<List<Fault>>(), running = List<List<Fault>>()
  loop {
    while running.size < workers and search.propose() is some(faults) {
      expect faults.size <= limit and model.is_minimal(faults, known)
      expect not model.includes(proposed, faults)
      proposed.push(faults)
      running.push(faults)
    }

    if running.is_empty() { break }
    expect search.verdict() is :unfinished | :weakness(_)
    var finished = running.remove(rng.below(running.size))
    rng.shuffle(edit finished)
    search.report(finished, @run(finished, edit known))
  }

  for cut in model.minimal_cuts(known, limit) { expect model.includes(proposed, cut) }
  search
}

test "a system is said to survive just when no faults within the limit break it" (seed: u64) {
  var rng = random.new(seed)
  system = System.random(edit rng)
  limit = rng.below(6)
  search = system.explore(limit, 1 + rng.below(4), edit rng)

  can_break = system.can_break(limit)
  expect (search.verdict() == :survived) == not can_break
  expect (search.verdict() is :weakness(_)) == can_break
  for faults in search.weaknesses() { expect system.working_plan(faults) is none }
}

test "with one run at a time, no fewer faults than the first weakness would do" (seed: u64) {
  var rng = random.new(seed), known = List<Route>()
  system = System.random(edit rng)
  verdict = faultline.find_weakness(1 << 56, faults => system.run(faults, edit known))
  :weakness(faults) = verdict else panic("every plan can be cut")
  expect system.working_plan(faults) is none
  expect Size.of(faults.size - 1) is some(fewer) and not system.can_break(fewer)
}

test "inconclusive runs are all listed, and don't stop the search" (seed: u64) {
  var rng = random.new(seed), known = List<Route>()
  system = System.random(edit rng)
  limit = rng.below(6)
  var tried = List<List<Fault>>(), unknown = List<List<Fault>>(), failed = List<List<Fault>>()
  verdict = faultline.find_weakness(limit, faults => {
    expect failed.is_empty() and not model.includes(tried, faults)
    expect faults.size <= limit and model.is_minimal(faults, known)
    tried.push(copy faults)
    if not faults.is_empty() and rng.below(2) == 0 {
      unknown.push(copy faults)
      return :inconclusive
    }

    outcome = system.run(faults, edit known)
    if outcome is :failed { failed.push(copy faults) }
    outcome
  })

  if failed.first() is some(faults) {
    expect verdict == :weakness(faults)
    return
  }

  for cut in model.minimal_cuts(known, limit) { expect model.includes(tried, cut) }
  if unknown.is_empty() {
    expect verdict == :survived and not system.can_break(limit)
  } else {
    expect verdict == :inconclusive(unknown)
  }
}
