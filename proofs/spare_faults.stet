// Why a fault that removes no leaf that matters can be left out of a cut.

part of spare_faults

spec fn are_parts_marked(nodes: [Node], is_safe: [Bool], matters: [Bool], start: Int) -> Bool {
  matters.size == nodes.size and every index, node in nodes {
    if index >= start
        and matters[index]
        and not is_marked(is_safe, index)
        and node is :derived(_, parts) {
      every part in parts { is_marked(matters, part) }
    }
  }
}

proof fn can_be_left_out(
  spare: Fault,
  cut: [Fault],
  routes: Routes,
  is_safe: [Bool],
  matters: [Bool],
) {
  require routes.are_cut_by(cut), cut.has(spare), not is_threat(spare, routes.graph.nodes, matters)
  require is_supported(routes.graph.nodes, is_safe),
    every fault in cut { not is_threat(fault, routes.graph.nodes, is_safe) }
  require are_parts_marked(routes.graph.nodes, is_safe, matters, 0),
    every outcome in routes.outcomes { is_marked(matters, outcome) }
  claim not routes.need_each_of(cut)

  if cut.find(spare) is some(at) {
    prove every outcome in routes.outcomes {
      not holds(routes.graph.nodes, outcome, cut.without(at))
    } by {
      falls_without(spare, cut, cut.without(at), routes.graph.nodes, is_safe, matters, outcome)
    }
  }
}

proof fn falls_without(
  spare: Fault,
  cut: [Fault],
  rest: [Fault],
  nodes: [Node],
  is_safe: [Bool],
  matters: [Bool],
  index: Int,
) {
  require every fault in cut { fault == spare or rest.has(fault) },
    not is_threat(spare, nodes, matters)
  require is_supported(nodes, is_safe), every fault in cut { not is_threat(fault, nodes, is_safe) }
  require is_ordered(nodes), are_parts_marked(nodes, is_safe, matters, 0), is_marked(matters, index)
  claim if holds(nodes, index, rest) { holds(nodes, index, cut) }
  decreases index

  if is_safe[index] {
    unthreatened_holds(nodes, is_safe, index, cut)
  } else if nodes[index] is :derived(_, parts) {
    prove every part in parts {
      if holds(nodes, part, rest) { holds(nodes, part, cut) }
    } by {
      falls_without(spare, cut, rest, nodes, is_safe, matters, part)
    }
  }
}
