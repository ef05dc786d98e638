// What a walk has shown if it finds no overlap.

part of overlaps

pub spec fn Overlaps.is_for(self, nodes: [Node]) -> Bool {
  nodes.all_distinct(node => node)
    and @stand_ins.size == nodes.size
    and every index, node in nodes {
      if node is :machine(name, _) {
        every at, other in nodes {
          if other is :machine(also, _) and also == name { @stand_ins[at] == @stand_ins[index] }
        }
      } else {
        @stand_ins[index] == index
      }
    }
}

pub spec fn Overlaps.owner_of(self, node: Int) -> Size? {
  if 0 <= node < @stand_ins.size and @stand_ins[node] < @owners.size {
    @owners[@stand_ins[node]]
  } else {
    none
  }
}

// Each part owns itself and all that it rests on, as far down as the settled nodes.
pub spec fn Overlaps.separates(self, parts: [Size], nodes: [Node], is_settled: [Bool]) -> Bool {
  @is_complete(nodes, is_settled)
    and every at, part in parts { is_marked(is_settled, part) or @owner_of(part) == at }
}

pub spec fn Overlaps.is_complete(self, nodes: [Node], is_settled: [Bool]) -> Bool {
  every index, owner in @owners { owner is none or @owns_parts_of(index, nodes, is_settled) }
}

spec fn Overlaps.owns_parts_of(self, index: Int, nodes: [Node], is_settled: [Bool]) -> Bool {
  0 <= index < @owners.size
    and @owners[index] is some(owner)
    and if nodes.get(index) is some(:derived(_, parts)) {
      every part in parts { is_marked(is_settled, part) or @owner_of(part) == owner }
    } else {
      true
    }
}

spec fn Overlaps.extends(self, earlier: Overlaps) -> Bool {
  @stand_ins == earlier.stand_ins
    and earlier.reached.is_prefix_of(@reached)
    and @owners.size == earlier.owners.size
    and every index, owner in earlier.owners { owner is none or @owners[index] == owner }
}

pub proof fn fault_has_one_owner(fault: Fault, overlaps: Overlaps, nodes: [Node]) {
  require overlaps.is_for(nodes)
  claim every first, node in nodes {
    every second, other in nodes {
      if removes(fault, node) and removes(fault, other) {
        overlaps.owner_of(first) == overlaps.owner_of(second)
      }
    }
  }
}
