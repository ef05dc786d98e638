// Why a sweep passes over no candidate.
//
// Each candidate has one path: at each choice, the first of the options that it has. The sweep
// visits paths in order, so a candidate is ahead of it until it has been there.

part of cuts

spec fn Choice.leaf(self) -> Int { @options.get(@at) else -1 }

spec fn Choice.has_none_before(self, end: Int, cut: [Fault], nodes: [Node]) -> Bool {
  every at, leaf in @options {
    if at < end { not is_among(cut, nodes, leaf) }
  }
}

spec fn Choice.leads_to(self, cut: [Fault], nodes: [Node]) -> Bool {
  @has_none_before(@at, cut, nodes) and is_among(cut, nodes, @leaf())
}

spec fn Choice.will_lead_to(self, cut: [Fault], nodes: [Node]) -> Bool {
  @has_none_before(@at + 1, cut, nodes) and any leaf in @options { is_among(cut, nodes, leaf) }
}

spec fn leads_to(path: [Choice], end: Int, cut: [Fault], nodes: [Node]) -> Bool {
  every depth, choice in path {
    if depth < end { choice.leads_to(cut, nodes) }
  }
}

spec fn will_lead_to(path: [Choice], cut: [Fault], nodes: [Node]) -> Bool {
  any depth, choice in path {
    leads_to(path, depth, cut, nodes) and choice.will_lead_to(cut, nodes)
  }
}

spec fn chooses_no_leaf_twice(path: [Choice]) -> Bool {
  every depth, choice in path {
    every earlier in 0..depth {
      every option in choice.options { option != path[earlier].leaf() }
    }
  }
}

spec fn are_chosen(faults: [Fault], path: [Choice], nodes: [Node]) -> Bool {
  faults.size == path.size
    and faults.all_distinct(fault => fault)
    and (every choice in path { is_among(faults, nodes, choice.leaf()) })
    and every fault in faults {
      any choice in path { is_leaf_of(fault, nodes, choice.leaf()) }
    }
}

spec fn is_ruled_out(path: [Choice], leaf: Int) -> Bool {
  any choice in path {
    any at, option in choice.options { at <= choice.at and option == leaf }
  }
}

spec fn can_join(node: Node, chosen: [Fault], room: Tally) -> Bool {
  match node {
    :message(_) => room.losses > 0
    :machine(name, _) => room.crashes > 0
      and every fault in chosen { not (fault is :crash(crashed, _) and crashed == name) }
    :derived(_, _) => false
  }
}

spec fn are_choosable(
  is_choosable: [Bool],
  path: [Choice],
  routes: Routes,
  chosen: [Fault],
  room: Tally,
) -> Bool {
  is_choosable.size == routes.graph.nodes.size and every leaf, node in routes.graph.nodes {
    is_choosable[leaf]
      == (routes.is_in_scope[leaf]
        and can_join(node, chosen, room)
        and not is_ruled_out(path, leaf))
  }
}

// The chosen faults have done their work, so the cut's threats are among its other faults.
proof fn threats_come_on_top(routes: Routes, faults: [Fault], standing: [Bool], cut: [Fault]) {
  require are_standing(standing, routes.graph.nodes, faults), has_route(routes, standing)
  require routes.are_cut_by(cut),
    faults.all_distinct(fault => fault),
    every fault in faults { cut.has(fault) }
  claim 1 <= count_threats(cut, routes.graph.nodes, standing) <= cut.size - faults.size

  nodes = routes.graph.nodes
  cut_is_a_threat(cut, routes, standing)
  prove every fault in faults { not is_threat(fault, nodes, standing) }
  pigeonhole(faults, fault => fault, cut.filter(fault => not is_threat(fault, nodes, standing)))
}

proof fn threats_of_kind_come_on_top(
  kind: Kind,
  nodes: [Node],
  faults: [Fault],
  standing: [Bool],
  cut: [Fault],
) {
  require are_standing(standing, nodes, faults)
  require faults.all_distinct(fault => fault), every fault in faults { cut.has(fault) }
  claim count_threats_of(kind, cut, nodes, standing)
      + faults.count(fault => is_of_kind(fault, kind))
    <= cut.count(fault => is_of_kind(fault, kind))

  prove every fault in faults { not is_threat(fault, nodes, standing) }

  pigeonhole(
    faults.filter(fault => is_of_kind(fault, kind)),
    fault => fault,
    cut.filter(fault => is_of_kind(fault, kind) and not is_threat(fault, nodes, standing)),
  )
}

proof fn rest_is_choosable(
  routes: Routes,
  path: [Choice],
  faults: [Fault],
  room: Tally,
  standing: [Bool],
  is_choosable: [Bool],
  cut: [Fault],
) {
  require is_candidate(cut, routes), leads_to(path, path.size, cut, routes.graph.nodes)
  require are_chosen(faults, path, routes.graph.nodes),
    are_standing(standing, routes.graph.nodes, faults)
  require are_choosable(is_choosable, path, routes, faults, room)
  require has_room_for(room, cut, routes.graph.nodes, standing)
  claim is_choosable_cut(cut, routes, standing, is_choosable)

  nodes = routes.graph.nodes
  prove every first in 0..cut.size {
    every second in 0..cut.size {
      if cut[first] is :crash(machine, _) and cut[second] is :crash(other, _) and machine == other {
        first == second
      }
    }
  } by {
    candidate_crashes_a_machine_once(cut, routes, first, second)
  }

  prove every fault in cut {
    every leaf in 0..nodes.size {
      if is_leaf_of(fault, nodes, leaf) and is_threat(fault, nodes, standing) { is_choosable[leaf] }
    }
  }
}
