import random
import sim
import tasks

test "a message is only cut by its own loss" {
  var lineage = Lineage()
  ping = lineage.message("ping")
  expect lineage.survives(ping, []) and not lineage.survives(ping, [:lose("ping")])
  expect lineage.survives(ping, [:lose("pong"), :crash("ping", 0)])
}

test "a crash cuts what a machine does from that step on" {
  var lineage = Lineage()
  up = lineage.machine("a", 2)
  expect not lineage.survives(up, [:crash("a", each(Int.min_value(), 1, 2))])
  expect lineage.survives(up, [:crash("a", 3), :crash("b", 1), :lose("a")])
}

test "a fact needs all, any or a quorum of its parts" {
  var lineage = Lineage()
  parts = [lineage.message("a"), lineage.message("b"), lineage.message("c")]
  all = lineage.all_of(parts)
  one = lineage.any_of(parts)
  two = lineage.at_least(2, parts)
  faults: List<Fault> = [:lose("b"), :lose("c"), :lose("a")]
  lost = each(0..=3)
  expect lineage.survives(all, faults[..lost]) == (lost == 0)
  expect lineage.survives(two, faults[..lost]) == (lost <= 1)
  expect lineage.survives(one, faults[..lost]) == (lost <= 2)
}

test "all of nothing always holds, and any of nothing never does" {
  var lineage = Lineage()
  given = lineage.all_of([])
  impossible = lineage.any_of([])
  expect lineage.survives(given, [:lose("a")]) and not lineage.survives(impossible, [])
}

test "a fact that's stated twice is stored once" {
  var lineage = Lineage()
  first = lineage.all_of([lineage.message("a"), lineage.machine("b")])
  second = lineage.all_of([lineage.message("a"), lineage.machine("b")])
  expect first == second and lineage.nodes.size == 3
}

// Each is the third fact of its Lineage, and no two mean the same.
fn third_fact(edit lineage: Lineage, kind: Size) -> Fact {
  first = lineage.message(if kind == 0 { "other" } else { "a" })
  second = lineage.message("b")
  match kind {
    0 | 1 => lineage.all_of([first, second])
    2 => lineage.any_of([first, second])
    3 => lineage.at_least(2, [first, first])
    4 => lineage.any_of([first])
    5 => lineage.message("c")
    6 => lineage.message("d")
    7 => lineage.machine("c", 0)
    8 => lineage.machine("c", 1)
    else => lineage.machine("d", 0)
  }
}

test "a fact from another Lineage is only accepted if it means the same" {
  var ours = Lineage(), theirs = Lineage()
  (our_kind, their_kind) = (each(0..10), each(0..10))
  own = third_fact(edit ours, our_kind)
  foreign = third_fact(edit theirs, their_kind)
  expect own.index == foreign.index and ours.has(own)
  expect ours.has(foreign) == (our_kind == their_kind)
}

fn a_few_leaves(edit lineage: Lineage) -> List<Fact> {
  [lineage.message("a"), lineage.message("b"), lineage.machine("a", 0), lineage.machine("a", 1)]
}

// One Lineage stores equal facts once, so each of its nodes should have a fingerprint to itself.
fn Lineage.count_collisions(self) -> Int { @nodes.size - Set.of(@fingerprints).size }

test "no two facts of up to two levels and two parts have the same fingerprint" {
  var lineage = Lineage()
  var facts = a_few_leaves(edit lineage)
  for _ in 0..2 {
    below = copy facts
    for needed in 0..=2 {
      facts.push(lineage.at_least(needed, []))
      for first in below {
        facts.push(lineage.at_least(needed, [first]))
        for second in below { facts.push(lineage.at_least(needed, [first, second])) }
      }
    }
  }

  expect lineage.count_collisions() == 0
}

test "deep facts that are made of the same few leaves have different fingerprints" (seed: u64) {
  var rng = random.new(seed), lineage = Lineage()
  leaves = a_few_leaves(edit lineage)
  for _ in 0..200 {
    var fact = leaves[rng.below(leaves.size)]
    for _ in 0..5 {
      var parts = List<Fact>()
      for _ in 0..rng.below(4) { parts.push(leaves[rng.below(leaves.size)]) }
      parts.insert(rng.below(parts.size + 1), fact)
      fact = lineage.at_least(1 + rng.below(parts.size), parts)
    }
  }

  expect lineage.count_collisions() == 0
}

test "a copy of a Lineage shares the facts from before it was made, and no later ones" {
  var original = Lineage()
  before = original.message("a")
  var fork = copy original
  (ours, theirs) = (original.message("b"), fork.message("c"))
  expect original.has(before) and fork.has(before)
  expect not original.has(theirs) and not fork.has(ours)
}

test "a foreign fact can't be built on or asked about" {
  var ours = Lineage(), theirs = Lineage()
  (own, foreign) = (ours.message("a"), theirs.message("b"))
  sim.allow_panics(2)
  expect tasks.isolated(() => ours.survives(foreign, [])) fails tasks.StopReport
  expect tasks.isolated(() => {
    var lineage = copy ours
    lineage.any_of([own, foreign])
  }) fails tasks.StopReport
}

test "faults are shown in words" {
  expect "{Fault.lose("ack")}, {Fault.crash("a", 2)}" == "lose ack, crash a at step 2"
}
