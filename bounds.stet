// Lower bounds on how many more faults a cut needs, so that hopeless choices can be dropped early.
// `standing` says which nodes still hold, and `is_allowed` says which leaves may be chosen as
// faults.

import ./lineage { Fault, Node, is_ordered, removes }
import ./narrow_routes { ways_to_cut_a_route }
import ./routes { Routes }
import ./threats {
  count_threats, cut_is_a_threat, has_route, is_allowed_cut, is_leaf_of, is_marked, is_supported,
  is_threat, is_within, threat_is_spent,
}

// Prices each fault at one, and splits the price of each node among its uses, so that nothing is
// paid for twice. This is exact if no fact is used twice, as in a plain quorum. It returns none if
// no cut is possible.
pub fn by_shared_cost(routes: Routes, standing: [Bool], is_allowed: [Bool]) -> Int? {
  nodes = routes.graph.nodes
  uses = count_uses(routes, standing)

  // One crash cuts many steps, so they all share its price.
  var machine_uses = Map<Text, Int>()
  for index, node in nodes {
    if node is :machine(name, _) { machine_uses.get_or_insert(name, 0) += uses[index] }
  }

  first_crashes = earliest_crashes(nodes, is_allowed)
  var shares = List.filled(nodes.size, F64.infinity()), part_shares = List<F64>()
  for index, node in nodes {
    if uses[index] == 0 { continue }
    match node {
      :message(_) => if is_allowed[index] { shares[index] = 1.0 / F64(uses[index]) }
      :machine(name, step) => if first_crashes.get(name) is some(first) and first <= step {
        shares[index] = 1.0 / F64(machine_uses[name])
      }
      :derived(needed, parts) => if needed > 0 {
        part_shares.clear()
        for part in parts {
          if standing[part] { part_shares.push(shares[part]) }
        }

        to_cut = part_shares.size - needed + 1
        shares[index] = sum_of_least(edit part_shares, to_cut) / F64(uses[index])
      }
    }
  }

  cost = routes.outcomes.sum(outcome => if standing[outcome] { shares[outcome] } else { 0.0 })

  // Rounding errors mustn't lift the cost past a whole number.
  (cost * 0.999999).ceil().to_int()
}

// Whether it finds more than `count` routes of which no fault cuts two, so that each needs its own.
// This suits routes that cross often, as in gossip, where a shared price is spread too thin.
pub fn has_more_separate_routes(
  routes: Routes,
  standing: [Bool],
  is_allowed: [Bool],
  count: Int,
) -> Bool {
  proved require has_route(routes, standing)
  claim every cut: List<Fault> {
    if result and is_allowed_cut(cut, routes, standing, is_allowed) {
      count_threats(cut, routes.graph.nodes, standing) > count
    }
  }

  nodes = routes.graph.nodes
  var untouched = copy standing
  for found in 0..count {
    invariant has_route(routes, untouched) and is_within(untouched, standing)
    invariant every cut: List<Fault> {
      if is_allowed_cut(cut, routes, standing, is_allowed) {
        count_threats(cut, nodes, untouched) + found <= count_threats(cut, nodes, standing)
      }
    }

    spec before = untouched
    knock_out(nodes, ways_to_cut_a_route(routes, untouched, is_allowed), edit untouched)
    prove every cut: List<Fault> {
      if is_allowed_cut(cut, routes, standing, is_allowed) {
        count_threats(cut, nodes, untouched) < count_threats(cut, nodes, before)
      }
    } by {
      prove is_allowed_cut(cut, routes, before, is_allowed)
      threat_is_spent(cut, nodes, before, untouched)
    }

    if not routes.outcomes.any(outcome => untouched[outcome]) { return false }
  }

  prove every cut: List<Fault> {
    if routes.are_cut_by(cut) { count_threats(cut, nodes, untouched) > 0 }
  } by {
    cut_is_a_threat(cut, routes, untouched)
  }

  true
}

// Applies all of these leaves as faults.
fn knock_out(nodes: [Node], leaves: [Size], edit standing: List<Bool>) {
  proved require is_ordered(nodes)
    and nodes.all_distinct(node => node)
    and standing.size == nodes.size
  claim is_supported(nodes, standing) and is_within(standing, old standing)
  claim every fault: Fault {
    every leaf in leaves {
      if is_leaf_of(fault, nodes, leaf) { not is_threat(fault, nodes, standing) }
    }
  }

  var is_fault = List.filled(nodes.size, false)
  for leaf in leaves { is_fault[leaf] = true }
  prove every leaf in leaves { is_marked(is_fault, leaf) }
  crashes = earliest_crashes(nodes, is_fault)
  for index, node in nodes {
    invariant is_within(standing, old standing)
    invariant every at in 0..index {
      if standing[at] {
        match nodes[at] {
          :message(_) => not is_fault[at]
          :machine(name, step) => not (crashes.get(name) is some(first) and first <= step)
          :derived(needed, parts) => parts.count(part => is_marked(standing, part)) >= needed
        }
      }
    }

    if not standing[index] { continue }
    standing[index] = match node {
      :message(_) => not is_fault[index]
      :machine(name, step) => not (crashes.get(name) is some(first) and first <= step)
      :derived(needed, parts) => parts.count(part => standing[part]) >= needed
    }
  }
}

// Counts how often each standing node is used on the way to a standing outcome.
fn count_uses(routes: Routes, standing: [Bool]) -> List<Int> {
  var uses = List.filled(standing.size, 0)
  for outcome in routes.outcomes { uses[outcome] = Int(standing[outcome]) }
  for index, node in reverse routes.graph.nodes {
    if uses[index] > 0 and node is :derived(_, parts) {
      for part in parts { uses[part] += Int(standing[part]) }
    }
  }

  uses
}

// The earliest step of each machine, among the leaves that are marked.
fn earliest_crashes(nodes: [Node], marks: [Bool]) -> Map<Text, Int> {
  claim every index, node in nodes {
    if is_marked(marks, index) and node is :machine(name, step) {
      result.get(name) is some(first) and first <= step
    }
  }

  var earliest = Map<Text, Int>()
  for index, node in nodes {
    if marks[index] and node is :machine(name, step) {
      earliest[name] = min(earliest.get(name) else step, step)
    }
  }

  earliest
}

// Nearly every node needs one of its parts or all of them, and then there's no need to sort.
fn sum_of_least(edit values: List<F64>, count: Int) -> F64 {
  if count == 1 and values.min() is some(least) { return least }
  if count < values.size { values.sort_by(value => value) }
  values[..count].sum()
}
