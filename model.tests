// A slow, plain model for other tests. It lists routes one by one and tries every set of faults.
// It only calls the package to hand it a lineage or a scope.

import random
import ./lineage { Fact, Fault, Lineage }
import ./scope { Scope }

pub type Formula = message(Text) | machine(Text, Int) | at_least(Size, List<Formula>)

// The leaves that one way of succeeding needs.
pub type Route = List<Formula>

const leaves: List<Formula> = [
  :message("p"),
  :message("q"),
  :message("r"),
  :message("s"),
  :message("a"),
  :machine("a", -1),
  :machine("a", 2),
  :machine("a", 4),
  :machine("b", 0),
  :machine("b", 2),
]

// There are few leaves, so that routes overlap. Every formula holds when nothing is broken.
pub fn random_formula(edit rng: random.Rng, depth: Size) -> Formula {
  if depth == 0 or rng.below(6) == 0 { return leaves[rng.below(leaves.size)] }
  var parts = List<Formula>()
  for _ in 0..2 + rng.below(2) { parts.push(random_formula(edit rng, depth - 1)) }
  :at_least(1 + rng.below(parts.size), parts)
}

// Its two halves rest on one derived fact, which `random_formula` seldom makes.
pub fn random_diamond(edit rng: random.Rng) -> Formula {
  base = random_formula(edit rng, 1)
  var halves = List<Formula>()
  for _ in 0..2 {
    parts: List<Formula> = [base, random_formula(edit rng, 0), random_formula(edit rng, 0)]
    halves.push(:at_least(1 + rng.below(3), parts))
  }

  :at_least(1 + rng.below(2), halves)
}

pub fn record(formula: Formula, edit lineage: Lineage) -> Fact {
  match formula {
    :message(name) => lineage.message(name)
    :machine(name, step) => lineage.machine(name, step)
    :at_least(needed, parts) => {
      var facts = List<Fact>()
      for part in parts { facts.push(record(part, edit lineage)) }
      lineage.at_least(needed, facts)
    }
  }
}

pub fn routes_of(formula: Formula) -> List<Route> {
  :at_least(needed, parts) = formula else return [[formula]]
  if needed == 0 { return [[]] }
  [first, ..] = parts else return []
  var routes = routes_of(:at_least(needed, copy parts[1..]))
  for rest in routes_of(:at_least(needed - 1, copy parts[1..])) {
    for route in routes_of(first) { routes.push(route + rest) }
  }

  routes
}

pub fn cuts_all(faults: [Fault], routes: [Route]) -> Bool {
  routes.all(route => route.any(leaf => faults.any(fault => breaks(fault, leaf))))
}

fn breaks(fault: Fault, leaf: Formula) -> Bool {
  match (fault, leaf) {
    (:lose(lost), :message(name)) => lost == name
    (:crash(crashed, when), :machine(name, step)) => crashed == name and not step < when
    else => false
  }
}

pub fn is_minimal(faults: [Fault], routes: [Route]) -> Bool {
  cuts_all(faults, routes)
    and Set.of(faults).size == faults.size
    and faults.all(left_out => not cuts_all(faults.filter(fault => fault != left_out), routes))
}

// Every minimal cut within the limit, among the faults that these routes mention.
pub fn minimal_cuts(routes: [Route], limit: Size) -> List<List<Fault>> {
  var mentioned = List<Fault>()
  for route in routes {
    for leaf in route {
      if leaf is :message(name) { mentioned.push_unique(:lose(name)) }
      if leaf is :machine(name, step) { mentioned.push_unique(:crash(name, step)) }
    }
  }

  subsets(mentioned, limit).filter(faults => is_minimal(faults, routes))
}

pub fn subsets(faults: [Fault], limit: Size) -> List<List<Fault>> {
  var found: List<List<Fault>> = [[]]
  for fault in faults {
    found.append(found.filter(set => set.size < limit).map(set => set + [fault]))
  }

  found
}

pub fn includes(sets: [List<Fault>], faults: [Fault]) -> Bool {
  sets.any(set => Set.of(set) == Set.of(faults))
}

// What a scope is made from.
pub data Promise {
  machines: List<Text> = [],
  machine_prefixes: List<Text> = [],
  messages: List<Text> = [],
  message_prefixes: List<Text> = [],
  crashes: Size? = none,
  losses: Size? = none,
  first: Int? = none,
  last: Int? = none,
}

// Its names are those of the random systems, of either kind, and its steps are around theirs.
pub fn Promise.random(edit rng: random.Rng) -> Promise {
  var promise = Promise {
    machines: random_names(edit rng),
    machine_prefixes: random_names(edit rng),
    messages: random_names(edit rng),
    message_prefixes: random_names(edit rng),
  }

  if rng.below(3) > 0 { promise.crashes = rng.below(4) }
  if rng.below(3) > 0 { promise.losses = rng.below(4) }
  first = rng.below(5) - 1
  if rng.below(3) == 0 { promise.first = first }
  if rng.below(2) == 0 { promise.last = first + rng.below(3) }
  promise
}

fn random_names(edit rng: random.Rng) -> List<Text> {
  names: List<Text> = ["", "0", "1", "1>", "2>0", "a", "b", "p", "x", "X", "y", "é"]
  var chosen = List<Text>()
  while rng.below(4) == 0 { chosen.push(names[rng.below(names.size)]) }
  chosen
}

pub fn Promise.scope(self) -> Scope {
  Scope(
    @machines, @machine_prefixes, @messages, @message_prefixes, @crashes, @losses, @first, @last,
  )
}

pub fn Promise.covers(self, faults: [Fault]) -> Bool {
  var crashes = 0, losses = 0
  for fault in faults {
    match fault {
      :lose(name) => {
        losses += 1
        if is_named(name, @messages, @message_prefixes) { return false }
        if @losses is some(cap) and losses > cap { return false }
      }
      :crash(name, step) => {
        crashes += 1
        if is_named(name, @machines, @machine_prefixes) { return false }
        if @crashes is some(cap) and crashes > cap { return false }
        if @first is some(first) and step < first { return false }
        if @last is some(last) and step > last { return false }
      }
    }
  }

  true
}

fn is_named(name: Str, names: [Text], prefixes: [Text]) -> Bool {
  names.has(name) or prefixes.any(prefix => name.strip_prefix(prefix) is not none)
}

// Adds a crash at the last step for each machine that's mentioned after it.
pub fn Promise.with_last_crashes(self, mentioned: [Fault]) -> List<Fault> {
  var faults = copy mentioned
  for fault in mentioned {
    if fault is :crash(name, step) and @last is some(last) and last < step {
      faults.push_unique(:crash(name, last))
    }
  }

  faults
}
