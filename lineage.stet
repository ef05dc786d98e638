// Why a run succeeded, and whether those reasons would still hold under some faults.

import fnv
import splitmix

// A crashed machine stays down, from the start of the given step.
pub type Fault = lose(Text) | crash(Text, Int)

Fault is Shown {
  fn text(self) -> Text {
    match self {
      :lose(message) => "lose {message}"
      :crash(machine, step) => "crash {machine} at step {step}"
    }
  }
}

// Something that was true in a run. Use it only with the Lineage that it came from. A Lineage
// is a value with no identity, so it knows its own facts by a fingerprint of what each one means.
pub type Fact { internal index: Size, fingerprint: u64 }

// A `derived` node holds if at least that many of the nodes at those indexes do.
internal type Node = message(Text) | machine(Text, Int) | derived(Size, List<Size>)

// The facts of one run, and what supported each. Routes to a fact are never listed one by one,
// since a few dozen facts can have billions of them.
pub type Lineage {
  internal readonly nodes: List<Node>,
  indexes: Map<Node, Size>,
  fingerprints: List<u64>,
}
  claim is_ordered(@nodes)
  claim every node, index in @indexes { index < @nodes.size and @nodes[index] == node }
  claim every index, node in @nodes { @indexes.get(node) == index }
  claim @fingerprints.size == @nodes.size
  // A Lineage goes on accepting the facts that it has made.
  claim every method {
    every fact: Fact {
      if (old self).has(fact) { @has(fact) }
    }
  }

pub fn Lineage.new() -> Lineage {
  claim result.nodes.is_empty()

  Lineage { nodes: [], indexes: Map(), fingerprints: [] }
}

// The fact that a message arrived. Its name has to mean the same message in every run, and a retry
// needs a name of its own. This says nothing of the sender or the receiver.
pub fn Lineage.message(edit self, name: Str) -> Fact {
  claim (old @nodes).is_prefix_of(@nodes) and @has(result)
  claim @nodes[result.index] == :message(name)

  @add_fact(:message(name))
}

// The fact that a machine was still up during a step.
pub fn Lineage.machine(edit self, name: Str, step: Int = 0) -> Fact {
  claim (old @nodes).is_prefix_of(@nodes) and @has(result)
  claim @nodes[result.index] == :machine(name, step)

  @add_fact(:machine(name, step))
}

// A fact that needed every one of these.
pub fn Lineage.all_of(edit self, facts: [Fact]) -> Fact {
  claim (old @nodes).is_prefix_of(@nodes) and @has(result)
  claim @needs(result, facts.size, facts)

  @at_least(facts.size, facts)
}

// A fact for which any one of these would have been enough.
pub fn Lineage.any_of(edit self, facts: [Fact]) -> Fact {
  claim (old @nodes).is_prefix_of(@nodes) and @has(result)
  claim @needs(result, 1, facts)

  @at_least(1, facts)
}

// A fact that needed a quorum of these. One that's listed twice counts twice.
pub fn Lineage.at_least(edit self, needed: Size, facts: [Fact]) -> Fact {
  claim (old @nodes).is_prefix_of(@nodes) and @has(result)
  claim @needs(result, needed, facts)
  claim every fact in facts { (old self).has(fact) }

  if not facts.all(fact => @has(fact)) { panic("a Fact belongs to another Lineage") }
  @add_fact(:derived(needed, facts.map(fact => fact.index)))
}

// Whether some route to the fact is untouched by the faults.
pub fn Lineage.survives(self, fact: Fact, faults: [Fault]) -> Bool {
  require @has(fact)
  claim result == holds(@nodes, fact.index, faults)

  @standing(faults)[fact.index]
}

// A fact from another Lineage only passes if this one has the same fact in the same place.
internal fn Lineage.has(self, fact: Fact) -> Bool {
  fact.index < @nodes.size and @fingerprints[fact.index] == fact.fingerprint
}

fn Lineage.add_fact(edit self, take node: Node) -> Fact {
  proved require rests_below(node, @nodes.size)

  index = @add(node)
  Fact { index, fingerprint: @fingerprints[index] }
}

// Returns the node's index. Equal nodes are only stored once.
internal fn Lineage.add(edit self, take node: Node) -> Size {
  proved require rests_below(node, @nodes.size)
  claim (old @nodes).is_prefix_of(@nodes)
  claim result < @nodes.size and @nodes[result] == old node

  if @indexes.get(node) is some(index) { return index }
  index = @nodes.size
  @indexes[node] = index
  @fingerprints.push(fingerprint_of(node, @fingerprints))
  @nodes.push(node)
  index
}

// It covers all that the node rests on, since equal indexes mean other things in another Lineage.
fn fingerprint_of(node: Node, earlier: [u64]) -> u64 {
  match node {
    :message(name) => mix_in(1, fnv.hash_64(name))
    :machine(name, step) => mix_in(mix_in(2, fnv.hash_64(name)), u64.wrap(step))
    :derived(needed, parts) => {
      var fingerprint = mix_in(3, u64(needed))
      for part in parts { fingerprint = mix_in(fingerprint, earlier[part]) }
      fingerprint
    }
  }
}

// A sum forgets the order of its terms. So one term is mixed, or the two could trade places, and
// then the sum is, or the levels of a nested fact could.
fn mix_in(fingerprint: u64, value: u64) -> u64 { splitmix.mix(splitmix.mix(fingerprint) +% value) }

// Says for each node whether it holds under the faults.
internal fn Lineage.standing(self, faults: [Fault]) -> List<Bool> {
  claim result.size == @nodes.size
  claim every index, stands in result { stands == holds(@nodes, index, faults) }

  var standing = List<Bool>()
  for node in @nodes {
    standing.push(match node {
      :derived(needed, parts) => parts.count(part => standing[part]) >= needed
      else => not faults.any(fault => removes(fault, node))
    })
  }

  standing
}

// Lists the root and all that it rests on, each after its parts. The search tries faults in this
// order, so it follows the lineage's shape, and not the order in which the facts were made. The
// tallest part goes first, since a chain is only quick to search from its first link on.
internal fn Lineage.supporting(self, root: Size) -> List<Size> {
  claim every index in result { index < @nodes.size }

  heights = @heights()
  var listed = List<Size>(), is_listed = List.filled(@nodes.size, false)
  var waiting: List<Size> = [root]
  while waiting.pop() is some(index) {
    if is_listed[index] { continue }
    if @nodes[index] is :derived(_, parts) and not parts.all(part => is_listed[part]) {
      waiting.push(index)
      for part in reverse parts.sorted_by(part => -heights[part]) { waiting.push(part) }
    } else {
      is_listed[index] = true
      listed.push(index)
    }
  }

  listed
}

// How many levels of facts there are below each node.
fn Lineage.heights(self) -> List<Int> {
  var heights = List.filled(@nodes.size, 0)
  for index, node in @nodes {
    if node is :derived(_, parts) {
      for part in parts { heights[index] = max(heights[index], heights[part] + 1) }
    }
  }

  heights
}

internal fn removes(fault: Fault, node: Node) -> Bool {
  match fault {
    :lose(lost) => node is :message(name) and name == lost
    :crash(crashed, from) => node is :machine(name, step) and name == crashed and from <= step
  }
}

// What a lineage means. The claims are written in these terms, which are never compiled.

internal spec fn holds(nodes: [Node], index: Int, faults: [Fault]) -> Bool {
  decreases (index + 1, 0)

  if not 0 <= index < nodes.size { return false }
  match nodes[index] {
    :message(name) => every fault in faults { not (fault is :lose(lost) and lost == name) }
    :machine(name, step) => every fault in faults {
      if fault is :crash(crashed, from) and crashed == name { step < from }
    }
    :derived(needed, parts) => count_holding(nodes, index, parts, faults) >= needed
  }
}

// Whatever the faults, the fact holds just when that many of the parts do.
spec fn Lineage.needs(self, fact: Fact, needed: Int, parts: [Fact]) -> Bool {
  every faults: List<Fault> {
    holds(@nodes, fact.index, faults)
      == (parts.count(part => holds(@nodes, part.index, faults)) >= needed)
  }
}

// How many of the parts hold, among the nodes that come before `end`.
internal spec fn count_holding(nodes: [Node], end: Int, parts: [Size], faults: [Fault]) -> Int {
  decreases (max(end, 0), parts.size + 1)

  last = parts.last() else return 0
  count_holding(nodes, end, parts[..parts.size - 1], faults)
    + Int(0 <= last < end and holds(nodes, last, faults))
}

proof fn counts_holding_parts(nodes: [Node], end: Int, parts: [Size], faults: [Fault]) {
  about count_holding(nodes, end, parts, faults)
  claim count_holding(nodes, end, parts, faults)
    == parts.count(part => part < end and holds(nodes, part, faults))
}

internal spec fn rests_below(node: Node, index: Int) -> Bool {
  if node is :derived(_, parts) {
    every part in parts { part < index }
  } else {
    true
  }
}

// A fact only rests on earlier ones, so none can support itself.
internal spec fn is_ordered(nodes: [Node]) -> Bool {
  every index, node in nodes { rests_below(node, index) }
}
