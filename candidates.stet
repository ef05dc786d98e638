// What the search has to find before it may give up, and why that's enough. None of this is
// compiled.

import ./fault_sets { are_same_set }
import ./lineage { Fault, Node, holds, is_ordered, removes }
import ./routes { Routes }
import ./scope { fewer_are_allowed }
import ./threats { is_leaf_of }

// A cut within the scope that has no fault to spare, and whose messages and steps are all ones that
// the routes mention. They mention the scope's last step too, for a machine that's needed after it.
pub spec fn is_candidate(faults: [Fault], routes: Routes) -> Bool {
  routes.are_cut_by(faults)
    and routes.need_each_of(faults)
    and routes.scope.allows(faults)
    and every fault in faults { is_mentioned(fault, routes.graph.nodes) }
}

spec fn is_mentioned(fault: Fault, nodes: [Node]) -> Bool {
  any leaf in 0..nodes.size { is_leaf_of(fault, nodes, leaf) }
}

// Any cut within the scope gives a candidate that's no larger, even if it crashes machines at other
// steps.
pub proof fn every_cut_gives_a_candidate(faults: [Fault], routes: Routes, limit: Size) {
  require routes.are_cut_by(faults), routes.scope.allows(faults)
  require faults.size <= limit, faults.size <= 1 << 48
  claim any candidate: List<Fault> { is_candidate(candidate, routes) and candidate.size <= limit }
  decreases (faults.size, faults.count(fault => not is_mentioned(fault, routes.graph.nodes)))

  // Drop a spare fault, or move a crash on to the first step that it cuts, until neither is left.
  nodes = routes.graph.nodes
  if range_list(0, faults.size).find_where(at => routes.are_cut_by(faults.without(at)))
      is some(at) {
    every_cut_gives_a_candidate(faults.without(at), routes, limit)
  } else if faults.find_where(fault => not is_mentioned(fault, nodes)) is some(at) {
    if first_removed(faults[at], nodes) is some(leaf) and nodes[leaf] is :machine(name, step) {
      moved = faults.with_item_at(at, :crash(name, step))
      worse_faults_cut_too(faults, moved, routes)
      every_cut_gives_a_candidate(moved, routes, limit)
    } else {
      worse_faults_cut_too(faults, faults.without(at), routes)
      every_cut_gives_a_candidate(faults.without(at), routes, limit)
    }
  }
}

// Of the leaves that the fault removes, one with the earliest step.
spec fn first_removed(fault: Fault, nodes: [Node]) -> Int? {
  claim if result is some(leaf) { 0 <= leaf < nodes.size and removes(fault, nodes[leaf]) }
  claim every node in nodes {
    if removes(fault, node) {
      result is some(leaf) and step_of(nodes[leaf]) <= step_of(node)
    }
  }

  last = nodes.last() else return none
  earlier = first_removed(fault, nodes[..nodes.size - 1])
  if not removes(fault, last) or (earlier is some(leaf) and step_of(nodes[leaf]) <= step_of(last)) {
    earlier
  } else {
    nodes.size - 1
  }
}

spec fn step_of(node: Node) -> Int {
  if node is :machine(_, step) { step } else { 0 }
}

// A cut that's part of a candidate is the whole of it.
pub proof fn candidate_has_no_smaller_cut(candidate: [Fault], cut: [Fault], routes: Routes) {
  require is_candidate(candidate, routes),
    routes.are_cut_by(cut),
    every fault in cut { candidate.has(fault) }
  claim are_same_set(cut, candidate)

  prove every at, fault in candidate { cut.has(fault) } by {
    if not cut.has(fault) { worse_faults_cut_too(cut, candidate.without(at), routes) }
  }
}

pub proof fn candidate_crashes_a_machine_once(
  candidate: [Fault],
  routes: Routes,
  first: Int,
  second: Int,
) {
  require is_candidate(candidate, routes), 0 <= first < candidate.size, 0 <= second < candidate.size
  require candidate[first] is :crash(machine, _)
    and candidate[second] is :crash(other, _)
    and machine == other
  claim first == second

  if first != second
      and candidate[first] is :crash(_, early)
      and candidate[second] is :crash(_, late) {
    spare = if early <= late { second } else { first }
    worse_faults_cut_too(candidate, candidate.without(spare), routes)
  }
}

// It doesn't matter what order a candidate's faults are in.
pub proof fn reordered_candidate(candidate: [Fault], faults: [Fault], routes: Routes) {
  require is_candidate(candidate, routes),
    are_same_set(faults, candidate),
    faults.all_distinct(fault => fault)
  claim routes.are_cut_by(faults) and routes.need_each_of(faults) and faults.size <= candidate.size
  claim routes.scope.allows(faults)

  pigeonhole(faults, fault => fault, candidate)
  fewer_are_allowed(faults, candidate, routes.scope)
  worse_faults_cut_too(candidate, faults, routes)
  prove every at in 0..faults.size { not routes.are_cut_by(faults.without(at)) } by {
    if routes.are_cut_by(faults.without(at)) {
      candidate_has_no_smaller_cut(candidate, faults.without(at), routes)
    }
  }
}

spec fn removes_as_much(worse: [Fault], faults: [Fault], nodes: [Node]) -> Bool {
  every node in nodes {
    every fault in faults {
      if removes(fault, node) {
        any other in worse { removes(other, node) }
      }
    }
  }
}

pub proof fn worse_faults_cut_too(faults: [Fault], worse: [Fault], routes: Routes) {
  require routes.are_cut_by(faults), removes_as_much(worse, faults, routes.graph.nodes)
  claim routes.are_cut_by(worse)

  prove every outcome in routes.outcomes { not holds(routes.graph.nodes, outcome, worse) } by {
    worse_faults_help_nothing(faults, worse, routes.graph.nodes, outcome)
  }
}

pub proof fn worse_faults_help_nothing(faults: [Fault], worse: [Fault], nodes: [Node], index: Int) {
  require is_ordered(nodes), removes_as_much(worse, faults, nodes), 0 <= index < nodes.size
  claim if holds(nodes, index, worse) { holds(nodes, index, faults) }
  decreases index

  if nodes[index] is :derived(_, parts) {
    prove every part in parts {
      if holds(nodes, part, worse) { holds(nodes, part, faults) }
    } by {
      worse_faults_help_nothing(faults, worse, nodes, part)
    }
  }
}
