import random
import ./bench/replicated_logs { Linking, ReplicatedLog }
import ./formula_routes { learn_formula, routes_from }
import ./lineage { Fact, Lineage }
import ./model { Formula, Route }
import ./scope { Scope }

fn Cuts.drain(edit self, routes: Routes) -> List<List<Fault>> {
  var found = List<List<Fault>>()
  while @next(routes) is some(cut) { found.push(cut) }
  found
}

fn cuts_of(formula: Formula, limit: Size) -> List<List<Fault>> {
  var cuts = Cuts(limit)
  cuts.drain(routes_from([formula]))
}

test "with no routes, breaking nothing is the only cut" {
  var cuts = Cuts(3)
  expect cuts.drain(Routes()) == [[]]
}

test "a machine can crash at any known step up to the last one that's needed" {
  early_and_late: Formula = :at_least(2, [:machine("a", 1), :machine("a", 3)])
  expect cuts_of(early_and_late, 1) == [[:crash("a", 1)], [:crash("a", 3)]]
  expect cuts_of(:at_least(1, [:machine("a", 3), :machine("a", 1)]), 1) == [[:crash("a", 1)]]
}

test "a route that needs nothing can't be cut, however high the limit" {
  expect cuts_of(:at_least(1, [:message("p"), :at_least(0, [])]), 1 << 56).is_empty()
}

test "faults that are of no use to a small sweep are tried by a larger one" {
  either: Formula = :at_least(1, [:message("q"), :message("r")])
  cuts = cuts_of(:at_least(2, [:message("p"), either]), each(2, 1 << 56))
  expect cuts.has([:lose("p")]) and cuts.has([:lose("q"), :lose("r")])
}

test "every minimal cut is found, whenever the routes are learned" (seed: u64) {
  var rng = random.new(seed)
  limit = rng.below(6)
  var routes = Routes(), listed = List<Route>(), cuts = Cuts(limit), found = List<List<Fault>>()
  for _ in 0..1 + rng.below(3) {
    for _ in 0..rng.below(4) {
      if cuts.next(routes) is some(cut) { found.push(cut) }
    }

    formula = model.random_formula(edit rng, 2)
    learn_formula(formula, edit routes)
    listed.append(model.routes_of(formula))
  }

  last_found = cuts.drain(routes)
  for cut in last_found { expect cut.size <= limit and model.cuts_all(cut, listed) }
  for cut in model.minimal_cuts(listed, limit) { expect model.includes(found + last_found, cut) }
}

test "a large quorum isn't searched below the size that could cut it" {
  majority: Formula = :at_least(51, List.filled_by(101, voter => Formula.machine("{voter}", 0)))
  expect cuts_of(majority, 50).is_empty()
}

test "a quorum that the limit can't cut isn't searched, however it's shared" (seed: u64) {
  var rng = random.new(seed)
  limit = 1 + rng.below(30)
  votes = List.filled_by(2 * limit + 1, voter => Formula.message("{voter}"))
  quorum: Formula = :at_least(limit + 1, votes)

  // The quorum alone is enough for one of the routes.
  var ways: List<Formula> = [quorum]
  for _ in 0..1 + rng.below(5) {
    parts: List<Formula> = [ways[rng.below(ways.size)], model.random_formula(edit rng, 1)]
    ways.push(:at_least(1 + rng.below(2), parts))
  }

  rng.shuffle(edit ways)
  if rng.below(2) == 0 { ways = [:at_least(1, ways)] }
  routes = routes_from(ways)
  expect Cuts { limit, size: limit }.point(routes) is :fork(fork)
    and fork.options(routes, has_smaller_cuts: false) == forks.Options { needs_more_faults: true }
}

// Up to three replicas of something, of which some number are needed.
fn random_weak_spot(name: Str, edit rng: random.Rng) -> Formula {
  replicas = List.filled_by(1 + rng.below(3), replica => Formula.machine("{name}.{replica}", 0))
  :at_least(1 + rng.below(replicas.size), replicas)
}

// Each run needs some weak spots of its own, and perhaps a quorum that the limit can't cut. So
// there are few candidates, though millions of sets within the limit contain one.
test "the work follows the candidates, and not the sets that contain one" (seed: u64) {
  var rng = random.new(seed)
  limit = 6 + rng.below(15)
  runs = 1 + rng.below(2)
  var routes = Routes(), cuts = Cuts(limit), candidates = 1
  for run in 0..runs {
    var parts = List<Formula>()
    for spot in 0..1 + rng.below(if runs == 1 { 20 } else { 3 }) {
      parts.push(random_weak_spot("{run}.{spot}", edit rng))
    }

    candidates *= parts.sum(spot => model.minimal_cuts(model.routes_of(spot), limit).size)
    votes = List.filled_by(41, voter => Formula.message("{run}.{voter}"))
    if rng.below(3) > 0 {
      parts.insert(rng.below(parts.size + 1), :at_least(21, votes))
    }

    learn_formula(:at_least(parts.size, parts), edit routes)

    // This lets each sweep return every candidate, and once more with each node to spare.
    var cuts_left = candidates * (limit + routes.size()), minimal = Set<List<Fault>>()
    while cuts.next(routes) is some(cut) {
      cuts_left -= 1
      expect cuts_left >= 0
      if routes.is_minimal_cut(cut) { minimal.add(cut) }
    }

    expect minimal.size == candidates
  }
}

// Advances to the next cut, but counts off each set of faults that it looks at, and gives up
// below 0.
fn Cuts.next_within(edit self, edit sets_left: Int, routes: Routes) -> List<Fault>? {
  while sets_left >= 0 {
    if @progress is :arrived { sets_left -= 1 }
    match @advance(routes) {
      :found(cut) => return cut
      :searching => {}
      :finished => break
    }
  }

  none
}

// Whether the whole search looks at no more than this many sets of faults.
fn Cuts.ends_within(edit self, sets: Int, routes: Routes) -> Bool {
  var sets_left = sets
  while @next_within(edit sets_left, routes) is not none {}
  sets_left >= 0
}

fn Routes.learn_log(edit self, log: ReplicatedLog) {
  var run = Lineage()
  outcome = log.record(edit run)
  @learn(run, outcome)
}

fn random_linked_log(machines: Size, edit rng: random.Rng) -> ReplicatedLog {
  ReplicatedLog {
    machines,
    entries: 1 + rng.below(20),
    has_acks: rng.below(2) == 0,
    linking: Linking.all[rng.below(Linking.all.size)],
  }
}

test "quorums that the limit can't cut aren't searched, though they share machines" (seed: u64) {
  var rng = random.new(seed)
  limit = 1 + rng.below(10)
  var routes = Routes(), cuts = Cuts(limit)
  for _ in 0..1 + rng.below(3) { routes.learn_log(random_linked_log(2 * limit + 1, edit rng)) }

  // Each sweep stops at the empty set. That of size 0 is made twice, since it began with no routes.
  expect cuts.ends_within(limit + 2, routes)
}

test "one weak quorum doesn't lead to a search of the others" (seed: u64) {
  var rng = random.new(seed)
  limit = 1 + rng.below(4)
  var log = random_linked_log(2 * limit + 1, edit rng)
  weak_entry = rng.below(log.entries)
  for machine in 0..log.machines { log.missing.push((weak_entry, machine)) }
  rng.shuffle(edit log.missing)
  log.missing.truncate(limit)
  var routes = Routes(), cuts = Cuts(limit)
  routes.learn_log(log)

  // Every candidate has one fault, so this lets each sweep try every fault alone.
  leaves = routes.graph.nodes.count(node => node is not :derived(_, _))
  expect cuts.ends_within((limit + 1) * leaves, routes)
}

test "quorums that the caps and the limit can't cut together aren't searched" (seed: u64) {
  var rng = random.new(seed)
  needed = 2 + rng.below(4)
  log = ReplicatedLog {
    ..random_linked_log(2 * needed - 1, edit rng),
    has_acks: false,
    sends: 1 + rng.below(3),
  }

  // With every crash that's allowed, this many losses would cut an entry.
  crashes = rng.below(needed)
  losses = (needed - crashes) * log.sends
  (limit, cap) = each<(Size, Size)>((1 << 56, losses - 1), (crashes + losses - 1, losses))
  var routes = Routes(Scope(max_crashes: crashes, max_losses: cap)), cuts = Cuts(limit)
  routes.learn_log(log)
  expect cuts.ends_within(crashes + losses + 1, routes)
}

test "the caps have to cover the routes of all the runs at once" {
  var routes = Routes(Scope(max_crashes: 5, max_losses: 8)), cuts = Cuts(20)
  for path in 0..10 {
    hops = List.filled_by(20, hop => Formula.at_least(2, [
      :machine("{path}.{hop}", 0),
      :at_least(1, [:message("{path}.{hop}.first"), :message("{path}.{hop}.second")]),
    ]))

    learn_formula(:at_least(hops.size, hops), edit routes)
  }

  expect cuts.ends_within(15, routes)
}

// In each of four rounds, a machine hears the news from itself or a neighbor. Any of them can then
// tell the sink, so there are as many separate routes as machines.
fn Routes.learn_mesh(edit self, machines: Size) {
  var run = Lineage(), knows = List<Fact>()
  for to in 0..machines { knows.push(run.message("source>{to}")) }
  for round in 1..=4 {
    var knows_next = List<Fact>()
    for to in 0..machines {
      var ways = List<Fact>()
      for from in max(to - 1, 0)..min(to + 2, machines) {
        sent = run.message("{from}>{to}@{round}")
        ways.push(run.all_of([knows[from], run.machine("{from}", round), sent]))
      }

      knows_next.push(run.any_of(ways))
    }

    knows = knows_next
  }

  outcome = run.any_of(knows)
  @learn(run, outcome)
}

test "a mesh isn't searched if it has more routes than the one cap that matters" {
  scope = each(
    Scope(protected_machine_prefixes: [""], max_losses: 20),
    Scope(protected_machine_prefixes: ["1"], max_losses: 7),
    Scope(protected_message_prefixes: [""], max_crashes: 7),
  )

  var routes = Routes(scope), cuts = Cuts(1 << 56)
  routes.learn_mesh(30)
  expect cuts.ends_within(100, routes)
}

// Searches a log up to its first weakness, and returns the size of that. It may only look at so
// many sets of faults, and make so many runs.
fn search_within(log: ReplicatedLog, limit: Size, scope: Scope, sets: Int, runs: Int) -> Size? {
  var routes = Routes(scope), cuts = Cuts(limit), sets_left = sets, runs_left = runs
  loop {
    found = cuts.next_within(edit sets_left, routes)
    expect sets_left >= 0
    cut = try found
    runs_left -= 1
    expect runs_left >= 0
    :succeeded(run, outcome) = log.run(cut) else return cut.size
    routes.learn(run, outcome)
  }
}

fn random_unlinked_log(machines: Size, edit rng: random.Rng) -> ReplicatedLog {
  ReplicatedLog {
    machines,
    entries: 4 + rng.below(40),
    has_acks: rng.below(2) == 0,
    lists_newest_first: rng.below(2) == 0,
    has_scrambled_names: rng.below(2) == 0,
  }
}

test "logs that share nothing aren't searched unless the limit covers them all" {
  log = ReplicatedLog { machines: 3, entries: 20, clusters: 2 }
  var routes = Routes(), cuts = Cuts(3)
  for faults in [List<Fault>(), [:crash("0.0", 0), :crash("0.1", 0)]] {
    :succeeded(run, outcome) = log.run(faults) else panic("the standby is intact")
    routes.learn(run, outcome)
  }

  expect cuts.ends_within(5, routes)
}

test "the work on a log with standbys doesn't grow with its entries" (seed: u64) {
  var rng = random.new(seed)
  (majority, clusters) = (1 + rng.below(3), 2 + rng.below(2))
  log = ReplicatedLog { ..random_unlinked_log(2 * majority - 1, edit rng), clusters }
  needed = clusters * majority
  limit = needed - rng.below(2)
  found = search_within(log, limit, Scope.unrestricted(), 70 * clusters * limit, clusters + 1)
  expect found == if limit == needed { needed } else { none }
}

test "the work on a log doesn't grow with its entries, however it shares machines" (seed: u64) {
  var rng = random.new(seed)
  log = ReplicatedLog {
    ..random_unlinked_log(3, edit rng),
    stops_at_majority: rng.below(2) == 0,
    has_leader: rng.below(2) == 0,
    sends: 1 + rng.below(3),
    receiving: if rng.below(2) == 0 { :at_own_steps } else { :in_each_send },
  }

  // It takes two crashes, or else one crash and all the sends of another copy.
  (scope, needed) = each((Scope.unrestricted(), 2), (Scope(max_crashes: 1), 1 + log.sends))
  limit = needed - rng.below(2)

  // A run for each of the three majorities is enough, and one more for the weakness.
  found = search_within(log, limit, scope, 1200, 4)
  expect found == if limit == needed { needed } else { none }
}

test "a chain is searched from its first link on, though its machines have many steps" {
  var run = Lineage(), routes = Routes(), cuts = Cuts(6)
  var reached = run.all_of([])
  for link in 0..20 {
    var ways = List<Fact>()
    for relay in 0..2 {
      up = run.machine("{link / 5}.{relay}", link)
      ways.push(run.all_of([reached, run.message("{link}.{relay}"), up]))
    }

    reached = run.any_of(ways)
  }

  routes.learn(run, reached)
  expect cuts.ends_within(2500, routes)
}
