// The terms in which the search is proved to miss no cut. None of this is compiled.
//
// The search works with lists of marks, one for each node, that say which nodes still stand, or
// which are on a route. A fault is a threat to such marks if it removes a marked leaf.

import ./lineage { Fault, Node, holds, is_ordered, removes }
import ./routes { Routes }
import ./scope { Kind, Tally, is_of_kind }

pub spec fn is_marked(marks: [Bool], index: Int) -> Bool {
  0 <= index < marks.size and marks[index]
}

pub spec fn is_within(fewer: [Bool], marks: [Bool]) -> Bool {
  fewer.size == marks.size and every index in 0..fewer.size {
    if fewer[index] { marks[index] }
  }
}

pub spec fn are_standing(standing: [Bool], nodes: [Node], faults: [Fault]) -> Bool {
  standing.size == nodes.size
    and every index, stands in standing { stands == holds(nodes, index, faults) }
}

// The node still stands, but wouldn't under the whole cut.
pub spec fn is_taken_down(nodes: [Node], standing: [Bool], cut: [Fault], index: Int) -> Bool {
  is_marked(standing, index) and not holds(nodes, index, cut)
}

// Each marked node has as many marked parts as it needs.
pub spec fn is_supported(nodes: [Node], marks: [Bool]) -> Bool {
  marks.size == nodes.size and every index, node in nodes {
    if marks[index] and node is :derived(needed, parts) {
      parts.count(part => is_marked(marks, part)) >= needed
    }
  }
}

pub spec fn is_threat(fault: Fault, nodes: [Node], marks: [Bool]) -> Bool {
  any index, node in nodes { is_marked(marks, index) and removes(fault, node) }
}

pub spec fn count_threats(faults: [Fault], nodes: [Node], marks: [Bool]) -> Int {
  faults.count(fault => is_threat(fault, nodes, marks))
}

pub spec fn count_threats_of(kind: Kind, faults: [Fault], nodes: [Node], marks: [Bool]) -> Int {
  faults.count(fault => is_of_kind(fault, kind) and is_threat(fault, nodes, marks))
}

pub spec fn has_room_for(room: Tally, faults: [Fault], nodes: [Node], marks: [Bool]) -> Bool {
  count_threats_of(:crash, faults, nodes, marks) <= room.crashes
    and count_threats_of(:loss, faults, nodes, marks) <= room.losses
}

// The search names a fault by the index of this leaf.
pub spec fn is_leaf_of(fault: Fault, nodes: [Node], index: Int) -> Bool {
  0 <= index < nodes.size and match fault {
    :lose(lost) => nodes[index] is :message(name) and name == lost
    :crash(crashed, from) =>
      nodes[index] is :machine(name, step) and name == crashed and step == from
  }
}

pub spec fn is_among(faults: [Fault], nodes: [Node], leaf: Int) -> Bool {
  any fault in faults { is_leaf_of(fault, nodes, leaf) }
}

// The faults cut every route, and each one that would still do something may be chosen.
pub spec fn is_choosable_cut(
  cut: [Fault],
  routes: Routes,
  standing: [Bool],
  is_choosable: [Bool],
) -> Bool {
  routes.are_cut_by(cut) and every fault in cut {
    if is_threat(fault, routes.graph.nodes, standing) {
      any leaf in 0..is_choosable.size {
        is_choosable[leaf] and is_leaf_of(fault, routes.graph.nodes, leaf)
      }
    }
  }
}

pub spec fn has_route(routes: Routes, marks: [Bool]) -> Bool {
  is_supported(routes.graph.nodes, marks)
    and any outcome in routes.outcomes { is_marked(marks, outcome) }
}

// A cut has to remove a leaf of each route.
pub proof fn cut_is_a_threat(cut: [Fault], routes: Routes, marks: [Bool]) {
  require routes.are_cut_by(cut), has_route(routes, marks)
  claim any fault in cut { is_threat(fault, routes.graph.nodes, marks) }

  if every fault in cut { not is_threat(fault, routes.graph.nodes, marks) } {
    prove every outcome in routes.outcomes { not is_marked(marks, outcome) } by {
      if is_marked(marks, outcome) { unthreatened_holds(routes.graph.nodes, marks, outcome, cut) }
    }
  }
}

pub proof fn unthreatened_holds(nodes: [Node], marks: [Bool], index: Int, faults: [Fault]) {
  require is_ordered(nodes), is_supported(nodes, marks), is_marked(marks, index)
  require every fault in faults { not is_threat(fault, nodes, marks) }
  claim holds(nodes, index, faults)
  decreases index

  if nodes[index] is :derived(_, parts) {
    prove every part in parts {
      if is_marked(marks, part) { holds(nodes, part, faults) }
    } by {
      unthreatened_holds(nodes, marks, part, faults)
    }
  }
}
