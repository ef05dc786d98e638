// Why a fact means the same after it's copied from one graph to another.

part of routes

// Adding nodes doesn't change what the earlier ones mean.
proof fn growth_keeps_meaning(nodes: [Node], longer: [Node]) {
  require nodes.is_prefix_of(longer)
  claim every index in 0..nodes.size { mean_the_same(nodes, index, longer, index) }

  prove every index in 0..nodes.size {
    every faults: List<Fault> { holds(nodes, index, faults) == holds(longer, index, faults) }
  } by {
    growth_keeps_node(nodes, longer, index, faults)
  }
}

proof fn growth_keeps_node(nodes: [Node], longer: [Node], index: Int, faults: [Fault]) {
  require nodes.is_prefix_of(longer), 0 <= index < nodes.size
  claim holds(nodes, index, faults) == holds(longer, index, faults)
  decreases index

  if nodes[index] is :derived(_, parts) {
    prove every part in parts {
      if part < index { holds(nodes, part, faults) == holds(longer, part, faults) }
    } by {
      if part < index { growth_keeps_node(nodes, longer, part, faults) }
    }
  }
}

// Two nodes mean the same if they're equal leaves, or need as many of parts that mean the same.
proof fn copy_keeps_meaning(source: [Node], original: Int, target: [Node], copied: Int) {
  require 0 <= original < source.size, 0 <= copied < target.size
  require match source[original] {
    :derived(needed, parts) => target[copied] is :derived(also_needed, copies)
      and needed == also_needed
      and parts.size == copies.size
      and every at, part in parts {
        part < original and copies[at] < copied and mean_the_same(source, part, target, copies[at])
      }
    else => source[original] == target[copied]
  }

  claim mean_the_same(source, original, target, copied)
}
