// Why a fault that removes no leaf that matters can be left out of a cut.

part of spare_faults

// Leaving out the spare fault wouldn't save any of these nodes.
spec fn is_no_help_with(spare: Fault, cut: [Fault], nodes: [Node], is_safe: [Bool]) -> Bool {
  every at, fault in cut {
    if fault == spare { fall_alike(cut, cut.without(at), nodes, is_safe) }
  }
}

pub spec fn fall_alike(cut: [Fault], rest: [Fault], nodes: [Node], marks: [Bool]) -> Bool {
  every index in 0..nodes.size {
    if is_marked(marks, index) and holds(nodes, index, rest) { holds(nodes, index, cut) }
  }
}

pub proof fn can_be_left_out(
  spare: Fault,
  cut: [Fault],
  routes: Routes,
  is_safe: [Bool],
  matters: [Bool],
) {
  require routes.are_cut_by(cut), cut.has(spare), not is_threat(spare, routes.graph.nodes, matters)
  require is_no_help_with(spare, cut, routes.graph.nodes, is_safe)
  require are_parts_marked(routes.graph.nodes, is_safe, matters, 0),
    every outcome in routes.outcomes { is_marked(matters, outcome) }
  claim not routes.need_each_of(cut)

  if cut.find(spare) is some(at) {
    prove every outcome in routes.outcomes {
      not holds(routes.graph.nodes, outcome, cut.without(at))
    } by {
      falls_without(spare, cut, cut.without(at), routes.graph.nodes, is_safe, matters, outcome)
    }
  }
}

proof fn falls_without(
  spare: Fault,
  cut: [Fault],
  rest: [Fault],
  nodes: [Node],
  is_safe: [Bool],
  matters: [Bool],
  index: Int,
) {
  require every fault in cut { fault == spare or rest.has(fault) },
    not is_threat(spare, nodes, matters)
  require fall_alike(cut, rest, nodes, is_safe)
  require is_ordered(nodes), are_parts_marked(nodes, is_safe, matters, 0), is_marked(matters, index)
  claim if holds(nodes, index, rest) { holds(nodes, index, cut) }
  decreases index

  if not is_marked(is_safe, index) and nodes[index] is :derived(_, parts) {
    prove every part in parts {
      if holds(nodes, part, rest) { holds(nodes, part, cut) }
    } by {
      falls_without(spare, cut, rest, nodes, is_safe, matters, part)
    }
  }
}
