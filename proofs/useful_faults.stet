// Why a candidate has no fault that only weakens settled nodes.

part of useful_faults

// Some of the cut's faults leave just these nodes standing.
pub spec fn has_chosen_faults(cut: [Fault], nodes: [Node], standing: [Bool]) -> Bool {
  any chosen: List<Fault> {
    are_standing(standing, nodes, chosen) and every fault in chosen { cut.has(fault) }
  }
}

spec fn can_ignore_settled(
  cut: [Fault],
  routes: Routes,
  standing: [Bool],
  is_settled: [Bool],
  is_choosable: [Bool],
) -> Bool {
  is_choosable_cut(cut, routes, standing, is_choosable)
    and routes.need_each_of(cut)
    and has_chosen_faults(cut, routes.graph.nodes, standing)
    and leaves_alone(cut, routes.graph.nodes, standing, is_settled, standing.size)
}

// A fault that only weakens settled nodes could be left out. Those that stand would do so anyway,
// and the chosen faults are enough for those that have fallen.
proof fn needed_faults_matter(
  cut: [Fault],
  routes: Routes,
  standing: [Bool],
  is_settled: [Bool],
  matters: [Bool],
) {
  require routes.are_cut_by(cut),
    routes.need_each_of(cut),
    has_chosen_faults(cut, routes.graph.nodes, standing)
  require leaves_alone(cut, routes.graph.nodes, standing, is_settled, standing.size)
  require are_parts_marked(routes.graph.nodes, is_settled, matters, 0),
    every outcome in routes.outcomes { is_marked(matters, outcome) }
  claim every fault in cut {
    if is_threat(fault, routes.graph.nodes, standing) {
      is_threat(fault, routes.graph.nodes, matters)
    }
  }

  nodes = routes.graph.nodes
  prove every at, fault in cut {
    if is_threat(fault, nodes, standing) { fall_alike(cut, cut.without(at), nodes, is_settled) }
  } by {
    prove every chosen: List<Fault> {
      if are_standing(standing, nodes, chosen) and every other in chosen { cut.has(other) } {
        fall_alike(cut, cut.without(at), nodes, is_settled)
      }
    } by {
      prove every index in 0..nodes.size {
        if holds(nodes, index, cut.without(at)) { standing[index] }
      } by {
        worse_faults_help_nothing(chosen, cut.without(at), nodes, index)
      }
    }
  }

  prove every fault in cut {
    if is_threat(fault, nodes, standing) { is_threat(fault, nodes, matters) }
  } by {
    if not is_threat(fault, nodes, matters) {
      can_be_left_out(fault, cut, routes, is_settled, matters)
    }
  }
}
