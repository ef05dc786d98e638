// Why a split loses no cut.
//
// A cut has to cut what the split's fault left, too. If one of its faults does nothing toward that,
// then it cuts what's left with one fault fewer, which the split has shown that no cut can.

part of dead_ends

spec fn is_fitting_cut(
  cut: [Fault],
  routes: Routes,
  standing: [Bool],
  is_choosable: [Bool],
  budget: Budget,
) -> Bool {
  is_choosable_cut(cut, routes, standing, is_choosable)
    and has_room_for(budget.room, cut, routes.graph.nodes, standing)
    and count_threats(cut, routes.graph.nodes, standing) <= budget.total
}

// Whether the split's fault, which is of this kind, could take the place of this one in any cut.
spec fn is_replaced(fault: Fault, kind: Kind, nodes: [Node], left: [Bool], budget: Budget) -> Bool {
  not is_threat(fault, nodes, left)
    and (is_of_kind(fault, kind) or budget.room_for(kind) >= budget.total)
}

spec fn keeps_the_rest(
  is_kept: [Bool],
  is_open: [Bool],
  kind: Kind,
  nodes: [Node],
  left: [Bool],
  budget: Budget,
) -> Bool {
  is_kept.size == nodes.size and every fault: Fault {
    every leaf in 0..nodes.size {
      if is_marked(is_open, leaf) and is_leaf_of(fault, nodes, leaf) {
        is_kept[leaf] or is_replaced(fault, kind, nodes, left, budget)
      }
    }
  }
}

proof fn split_loses_no_cut(
  cut: [Fault],
  routes: Routes,
  standing: [Bool],
  left: [Bool],
  is_open: [Bool],
  is_kept: [Bool],
  kind: Kind,
  budget: Budget,
) {
  require is_fitting_cut(cut, routes, standing, is_open, budget), is_within(left, standing)
  require keeps_the_rest(is_kept, is_open, kind, routes.graph.nodes, left, budget)
  require not is_fitting_cut(cut, routes, left, is_open, budget.after(kind))
  claim is_choosable_cut(cut, routes, standing, is_kept)

  nodes = routes.graph.nodes
  prove every fault in cut {
    if is_threat(fault, nodes, left) { is_threat(fault, nodes, standing) }
  }

  if cut.first_where(
    fault => is_threat(fault, nodes, standing) and is_replaced(fault, kind, nodes, left, budget)
  ) is some(replaced) {
    prove count_threats(cut, nodes, left) < count_threats(cut, nodes, standing)
    prove count_threats_of(kind, cut, nodes, left) <= count_threats(cut, nodes, left)
    prove if is_of_kind(replaced, kind) {
      count_threats_of(kind, cut, nodes, left) < count_threats_of(kind, cut, nodes, standing)
    }

    prove has_room_for(budget.room, cut, nodes, left)
  }
}
