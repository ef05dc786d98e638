// Searches random systems that are deep and share many facts. Their routes are too many for
// model.tests to list, so each is judged by running it with every set of faults.

import fnv
import random
import ./faultline { Fact, Fault, Lineage, Outcome, Search, Verdict }
import ./model { Promise }

// A gate's parts are the positions of earlier gates.
type Gate = message(Text) | machine(Text, Int) | at_least(Size, List<Size>)

// It tries its goals in order, and only reveals the first that it reaches.
type Circuit { gates: List<Gate>, goals: List<Size> }

// Each new gate rests on one of the two before it, so a goal is eight or more levels deep.
fn Circuit.random(edit rng: random.Rng) -> Circuit {
  var gates = List.filled_by(9, name => Gate.message("{name}"))
  for machine in ["x", "y", "z"] {
    for step in [0, 2, 4] { gates.push(:machine(machine, step)) }
  }

  rng.shuffle(edit gates)
  for _ in 0..20 + rng.below(10) {
    var parts = List.filled(1, Size(gates.size - 1 - rng.below(2)))
    for _ in 0..1 + rng.below(4) { parts.push(rng.below(gates.size)) }
    gates.push(:at_least(1 + rng.below(parts.size), parts))
  }

  var goals = List<Size>()
  for _ in 0..1 + rng.below(3) { goals.push(gates.size - 1 - rng.below(4)) }
  Circuit { gates, goals }
}

// Quorums of the same machines. Unlike those of `random`, a quorum's parts seldom overlap, so the
// search often rules one out by counting them.
fn Circuit.random_quorums(edit rng: random.Rng) -> Circuit {
  var gates = List<Gate>(), quorums = List<Size>()
  for step in 0..3 {
    var copies = List<Size>()
    for machine in 0..2 + rng.below(3) {
      var needs: List<Size> = [gates.size]
      if rng.below(5) == 0 { needs.push(rng.below(gates.size + 1)) }
      gates.push(:machine("{machine}", step))
      if machine < 2 {
        needs.push(gates.size)
        gates.push(:message("{step}>{machine}"))
      }

      copies.grow_by(if rng.below(10) == 0 { 2 } else { 1 }, gates.size)
      gates.push(:at_least(if rng.below(5) == 0 { 1 } else { needs.size }, needs))
    }

    quorums.push(gates.size)
    gates.push(:at_least(1 + rng.below(copies.size), copies))
  }

  gates.push(:at_least(2 + rng.below(2), quorums))
  var goals: List<Size> = [gates.size - 1]
  if rng.below(3) == 0 { goals.push(rng.below(gates.size)) }
  Circuit { gates, goals }
}

fn Circuit.goal_reached(self, faults: [Fault]) -> Size? {
  var works = List<Bool>()
  for gate in @gates {
    works.push(match gate {
      :message(name) => not faults.has(:lose(name))
      :machine(name, step) => not faults.any(fault => {
        fault is :crash(crashed, when) and crashed == name and not step < when
      })
      :at_least(needed, parts) => parts.count(part => works[part]) >= needed
    })
  }

  copy @goals.first_where(goal => works[goal])
}

fn Circuit.run(self, faults: [Fault]) -> Outcome {
  goal = @goal_reached(faults) else return :failed
  var lineage = Lineage(), facts = Map<Size, Fact>()
  for position, gate in @gates { facts[position] = gate.record(facts, edit lineage) }
  :succeeded(lineage, facts[goal])
}

// Makes the same facts as `run`, in a random order.
fn Circuit.run_in_any_order(self, faults: [Fault], edit rng: random.Rng) -> Outcome {
  goal = @goal_reached(faults) else return :failed
  var lineage = Lineage(), facts = Map<Size, Fact>()
  while not facts.has(goal) {
    position = rng.below(@gates.size)
    if @gates[position] is :at_least(_, parts) and not parts.all(part => facts.has(part)) {
      continue
    }

    facts[position] = @gates[position].record(facts, edit lineage)
  }

  :succeeded(lineage, facts[goal])
}

fn Gate.record(self, facts: Map<Size, Fact>, edit lineage: Lineage) -> Fact {
  match self {
    :message(name) => lineage.message(name)
    :machine(name, step) => lineage.machine(name, step)
    :at_least(needed, parts) => lineage.at_least(needed, parts.map(part => facts[part]))
  }
}

// A fault for each message and machine step that one of these gates rests on.
fn Circuit.faults_below(self, goals: [Size]) -> List<Fault> {
  var reached = Set.of(goals), faults = List<Fault>()
  for position, gate in reverse @gates {
    if not reached.has(position) { continue }
    match gate {
      :message(name) => faults.push(:lose(name))
      :machine(name, step) => faults.push(:crash(name, step))
      :at_least(_, parts) => reached.extend(parts)
    }
  }

  faults
}

// The sets of these faults, within the limit, that break it and have none to spare.
fn Circuit.weaknesses(self, possible: [Fault], limit: Size) -> List<List<Fault>> {
  model.subsets(possible, limit).filter(faults => @is_weakness(faults))
}

fn Circuit.is_weakness(self, faults: [Fault]) -> Bool {
  @goal_reached(faults) is none and faults.all(left_out => {
    @goal_reached(faults.filter(fault => fault != left_out)) is not none
  })
}

test "a deep system shows a smallest weakness, or survives if it has none" (seed: u64) {
  var rng = random.new(seed)
  circuit = if each(true, false) {
    Circuit.random(edit rng)
  } else {
    Circuit.random_quorums(edit rng)
  }

  limit = rng.below(5)
  verdict = faultline.find_weakness(limit, faults => circuit.run(faults))
  weaknesses = circuit.weaknesses(circuit.faults_below(circuit.goals), limit)
  if weaknesses.map(faults => faults.size).min() is some(fewest) {
    expect verdict is :weakness(faults) and faults.size == fewest
    expect verdict is :weakness(faults) and model.includes(weaknesses, faults)
  } else {
    expect verdict == :survived
  }
}

test "a search that's run to its end finds all of a deep system's weaknesses" (seed: u64) {
  var rng = random.new(seed)
  circuit = if each(true, false) {
    Circuit.random(edit rng)
  } else {
    Circuit.random_quorums(edit rng)
  }

  limit = 2 + rng.below(3)
  var search = Search(limit)
  while search.propose() is some(faults) { search.report(faults, circuit.run(faults)) }

  // A crash is only proposed at a step that a revealed route mentions.
  revealed = search.trials.keys().filter_map(faults => circuit.goal_reached(faults))
  expected = circuit.weaknesses(circuit.faults_below(revealed), limit)
  found = search.weaknesses()
  expect found.size == expected.size and expected.all(faults => model.includes(found, faults))
}

test "a search is the same, whatever order each run makes its facts in" (seed: u64) {
  var rng = random.new(seed)
  circuit = Circuit.random(edit rng)
  var search = Search(3), shuffled = Search(3)
  while search.propose() is some(faults) {
    expect shuffled.propose() == faults
    search.report(faults, circuit.run(faults))
    shuffled.report(faults, circuit.run_in_any_order(faults, edit rng))
  }

  expect shuffled.propose() is none
}

// Its gates may need none of their parts, or more than they have, and its names and steps are odd.
fn Circuit.random_odd(edit rng: random.Rng) -> Circuit {
  var gates: List<Gate> = [:message(""), :message("é"), :message("x"), :message("x ")]
  for machine in ["", "x"] {
    for step in [Int.min_value(), 0, Int.max_value()] { gates.push(:machine(machine, step)) }
  }

  rng.shuffle(edit gates)
  for _ in 0..12 {
    var parts = List<Size>()
    for _ in 0..rng.below(6) { parts.push(rng.below(gates.size)) }
    needed = if rng.below(8) == 0 or parts.is_empty() {
      rng.below(parts.size + 2)
    } else {
      1 + rng.below(parts.size)
    }

    gates.push(:at_least(needed, parts))
  }

  var goals = List<Size>()
  for _ in 0..1 + rng.below(4) { goals.push(gates.size - 1 - rng.below(8)) }
  Circuit { gates, goals }
}

// The allowed sets that cut all of its goals, and have no fault to spare.
fn Circuit.candidates(self, limit: Size, promise: Promise) -> List<List<Fault>> {
  possible = promise.with_last_crashes(@faults_below(@goals))
  @weaknesses(possible.filter(fault => promise.covers([fault])), limit)
    .filter(faults => promise.covers(faults))
}

// What `propose` has just returned, or the faults whose run has just been reported.
type Event = proposed(List<Fault>?) | reported(List<Fault>)

// Drives a whole search, and reports its runs late and in a random order. While any are pending,
// about one turn in `turns_per_report` reports one, and the others ask for a proposal first.
fn Circuit.search_out_of_order(
  self,
  edit search: Search,
  edit rng: random.Rng,
  watch: fn(Event, Search),
  turns_per_report: Size = 3,
) {
  var running = List<List<Fault>>()
  loop {
    if running.is_empty() or rng.below(turns_per_report) > 0 {
      proposal = search.propose()
      watch(:proposed(proposal), search)
      if proposal is some(faults) {
        running.push(faults)
        continue
      }
    }

    if running.is_empty() { return }
    finished = running.remove(rng.below(running.size))
    search.report(finished, @run(finished))
    watch(:reported(finished), search)
  }
}

// A circuit with just the goals that its runs have revealed so far, and the candidates of that.
type Known { circuit: Circuit, limit: Size, promise: Promise, candidates: List<List<Fault>> }

fn Known.new(gates: [Gate], limit: Size, promise: Promise = Promise {}) -> Known {
  circuit = Circuit { gates: copy gates, goals: [] }
  Known { circuit, limit, promise, candidates: circuit.candidates(limit, promise) }
}

fn Known.learn(edit self, reached: Size?) {
  if reached is some(goal) and not @circuit.goals.has(goal) {
    @circuit.goals.push(goal)
    @candidates = @circuit.candidates(@limit, @promise)
  }
}

test "a search of an odd system ends, with runs reported late and out of order" (seed: u64) {
  var rng = random.new(seed)
  circuit = Circuit.random_odd(edit rng)
  limit = if rng.below(2) == 0 { 1 << 56 } else { rng.below(5) }
  var search = Search(limit), known = Known(circuit.gates, limit)
  circuit.search_out_of_order(edit search, edit rng, (event, _) => match event {
    // So it's a minimal cut, and only crashes machines at steps that were mentioned.
    :proposed(some(faults)) => expect model.includes(known.candidates, faults)
    :proposed(none) => {}
    :reported(faults) => known.learn(circuit.goal_reached(faults))
  })

  found = search.weaknesses()
  expect found.size == known.candidates.size
  expect known.candidates.all(faults => model.includes(found, faults))
  expect search.verdict()
    == if found.first() is some(first) { Verdict.weakness(first) } else { :survived }
}

fn Circuit.random_of_any_kind(edit rng: random.Rng) -> Circuit {
  match each(0..3) {
    0 => Circuit.random(edit rng)
    1 => Circuit.random_quorums(edit rng)
    else => Circuit.random_odd(edit rng)
  }
}

test "a scoped search proposes all the allowed candidates, and nothing else" (seed: u64) {
  var rng = random.new(seed)
  circuit = Circuit.random_of_any_kind(edit rng)
  promise = Promise.random(edit rng)
  limit = rng.below(5)
  var search = Search(limit, promise.scope()), known = Known(circuit.gates, limit, promise)
  circuit.search_out_of_order(edit search, edit rng, (event, _) => match event {
    :proposed(some(faults)) => expect model.includes(known.candidates, faults)
    :proposed(none) => {}
    :reported(faults) => known.learn(circuit.goal_reached(faults))
  })

  found = search.weaknesses()
  expect found.size == known.candidates.size
  expect known.candidates.all(faults => model.includes(found, faults))
  expect (search.verdict() == :survived) == known.candidates.is_empty()
}

test "a scoped search shows a smallest allowed weakness, at any allowed steps" (seed: u64) {
  var rng = random.new(seed)
  circuit = Circuit.random_of_any_kind(edit rng)
  promise = Promise.random(edit rng)
  limit = rng.below(5)
  verdict = faultline.find_weakness(limit, faults => circuit.run(faults), promise.scope())

  // No crash does more harm than one at the first step, whether or not a lineage mentions that.
  var worst = List<Fault>()
  for fault in circuit.faults_below(circuit.goals) {
    worst.push_unique(match fault {
      :lose(_) => fault
      :crash(name, _) => :crash(name, promise.first else Int.min_value())
    })
  }

  weaknesses = circuit.weaknesses(worst, limit).filter(faults => promise.covers(faults))
  if weaknesses.map(faults => faults.size).min() is some(fewest) {
    expect verdict is :weakness(faults) and faults.size == fewest and promise.covers(faults)
  } else {
    expect verdict == :survived
  }
}

test "a scope that rules nothing out doesn't change the proposals or their order" (seed: u64) {
  var rng = random.new(seed)
  circuit = Circuit.random(edit rng)
  idle = Promise { messages: ["x"], crashes: 3, losses: 4, first: 0, last: 4 }
  var search = Search(3), scoped = Search(3, idle.scope())
  while search.propose() is some(faults) {
    expect scoped.propose() == faults
    search.report(faults, circuit.run(faults))
    scoped.report(faults, circuit.run(faults))
  }

  expect scoped.propose() is none
}

// Minimal cuts of some of its goals, at any limit and in any scope. So some are candidates at once,
// some later and some never. A few have a fault added, dropped, repeated or moved to another step.
fn Circuit.random_suspects(self, edit rng: random.Rng) -> List<List<Fault>> {
  possible = @faults_below(@goals)
  var suspects = List<List<Fault>>()
  for _ in 0..rng.below(10) {
    part = Circuit { gates: @gates, goals: copy @goals[..1 + rng.below(@goals.size)] }
    var faults = copy possible
    rng.shuffle(edit faults)
    for left_out in copy faults {
      others = faults.filter(fault => fault != left_out)
      if part.goal_reached(others) is none { faults = others }
    }

    match rng.below(8) {
      0 => if rng.choice(possible) is some(fault) { faults.push(fault) }
      1 => _ = faults.pop()
      2 => if faults.first() is some(:crash(name, _)) { faults[0] = :crash(name, rng.below(6) - 1) }
      else => {}
    }

    suspects.push(faults)
  }

  suspects
}

// The suspects that could be proposed now, if these goals are the known ones.
fn Circuit.due(
  self,
  suspects: [List<Fault>],
  tried: [List<Fault>],
  limit: Size,
  promise: Promise,
) -> List<List<Fault>> {
  suspects.map(faults => Set.of(faults).keys()).filter(faults => {
    faults.size <= limit
      and promise.covers(faults)
      and not model.includes(tried, faults)
      and @is_weakness(faults)
  })
}

// The first listing of each untried suspect, with its lost messages and then its crashes by name.
fn left_to_run(suspects: [List<Fault>], tried: [List<Fault>]) -> List<List<Fault>> {
  var left = List<List<Fault>>()
  for faults in suspects {
    if model.includes(tried, faults) or model.includes(left, faults) { continue }
    left.push(Set.of(faults).keys().sorted_by(fault => match fault {
      :lose(name) => (0, copy name, 0)
      :crash(name, step) => (1, copy name, step)
    }))
  }

  left
}

test "each suspect is proposed as soon as it can be, and no candidate is missed" (seed: u64) {
  var rng = random.new(seed)
  circuit = Circuit.random_of_any_kind(edit rng)
  promise = if rng.below(2) == 0 { Promise.random(edit rng) } else { Promise {} }
  limit = rng.below(5)
  suspects = circuit.random_suspects(edit rng)
  var search = Search(limit, promise.scope(), suspects)
  var tried = List<List<Fault>>(), known = Known(circuit.gates, limit, promise)
  expect search.unproposed_suspects() == left_to_run(suspects, tried)
  circuit.search_out_of_order(edit search, edit rng, (event, so_far) => {
    match event {
      :proposed(proposal) => {
        if known.circuit.due(suspects, tried, limit, promise).first() is some(suspect) {
          expect proposal is some(faults) and Set.of(faults) == Set.of(suspect)
        } else if proposal is some(faults) {
          expect model.includes(known.candidates, faults) and not model.includes(tried, faults)
        }

        if proposal is some(faults) { tried.push(faults) }
      }
      :reported(faults) => known.learn(circuit.goal_reached(faults))
    }

    expect so_far.unproposed_suspects() == left_to_run(suspects, tried)
  })

  found = search.weaknesses()
  expect found == tried.filter(faults => circuit.goal_reached(faults) is none)
  expect known.candidates.all(faults => model.includes(found, faults))
  expect (search.verdict() == :survived) == known.candidates.is_empty()
}

test "in the search that stops, a suspect only waits for smaller candidates" (seed: u64) {
  var rng = random.new(seed)
  circuit = Circuit.random_of_any_kind(edit rng)
  promise = if rng.below(2) == 0 { Promise.random(edit rng) } else { Promise {} }
  limit = rng.below(5)
  suspects = circuit.random_suspects(edit rng)
  var known = Circuit { gates: circuit.gates, goals: [] }, tried = List<List<Fault>>()
  verdict = faultline.find_weakness(limit, scope: promise.scope(), suspects: suspects, faults => {
    expect known.candidates(limit, promise).map(set => set.size).min() == faults.size
    if known.due(suspects, tried, faults.size, promise).first() is some(suspect) {
      expect Set.of(faults) == Set.of(suspect)
    }

    tried.push(copy faults)
    if circuit.goal_reached(faults) is some(goal) { known.goals.push(goal) }
    circuit.run(faults)
  })

  if circuit.candidates(limit, promise).map(faults => faults.size).min() is some(fewest) {
    expect verdict is :weakness(faults) and faults.size == fewest
  } else {
    expect verdict == :survived
  }
}

// The hash is of every proposal, in order, from both kinds of search of 1,000 systems. They have no
// scope and no suspects. tests/proposals.tests has the order for a machine with more steps.
test "the search's own proposals and their order are pinned, for machines of up to three steps" {
  is_list_given = each(true, false)
  var proposals = ""
  for seed in 0..1000 {
    var rng = random.new(u64(seed))
    circuit = if seed % 2 == 0 { Circuit.random(edit rng) } else { Circuit.random_odd(edit rng) }
    limit = rng.below(5)
    _ = faultline.find_weakness(limit, faults => {
      proposals.add("{faults}")
      circuit.run(faults)
    })

    var search = if is_list_given { Search(limit, suspects: []) } else { Search(limit) }
    circuit.search_out_of_order(edit search, edit rng, turns_per_report: 8, (event, _) => {
      if event is :proposed(some(faults)) { proposals.add("{faults}") }
    })
  }

  expect fnv.hash_64(proposals) == 9949382205339735123
}
