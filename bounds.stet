// Lower bounds on how many more faults a cut needs, so that hopeless choices can be dropped early.
// `standing` says which nodes still hold, and `is_allowed` says which leaves may be chosen as
// faults.

import ./lineage { Fault, Node, is_ordered, removes }
import ./narrow_routes { ways_to_cut_a_route }
import ./routes { Routes }
import ./threats {
  count_threats, cut_is_a_threat, has_route, is_allowed_cut, is_leaf_of, is_marked, is_supported,
  is_threat, is_within, threat_is_spent,
}

// Prices are whole numbers, and every split rounds down, so rounding can only lower the bound. No
// total is more than the price of all the leaves, which fits since there are fewer than 2^32.
type Price = Int where it >= 0

const fault_price = 1 << 30

// Gives each fault one price, and splits the price of each node among its uses, so that nothing is
// paid for twice. This is exact if no fact is used twice, as in a plain quorum. It returns none if
// no cut is possible.
pub fn by_shared_cost(routes: Routes, standing: [Bool], is_allowed: [Bool]) -> Int? {
  nodes = routes.graph.nodes
  uses = count_uses(routes, standing)
  var shares = leaf_shares(nodes, is_allowed, uses)
  add_derived_shares(nodes, standing, uses, edit shares)

  var cost = 0
  for outcome in routes.outcomes {
    if standing[outcome] { cost += try shares[outcome] }
  }

  cost.ceil_div(fault_price)
}

// What one use of each leaf pays for cutting it. It's none if no allowed fault would.
fn leaf_shares(nodes: [Node], is_allowed: [Bool], uses: [Int]) -> List<Price?> {
  machine_uses = count_machine_uses(nodes, uses)
  first_crashes = earliest_crashes(nodes, is_allowed)
  var shares = List<Price?>.filled(nodes.size, none)
  for index, node in nodes {
    if uses[index] == 0 { continue }
    match node {
      :message(_) => if is_allowed[index] { shares[index] = fault_price / uses[index] }
      // One crash cuts many steps, so they all share its price.
      :machine(name, step) => if first_crashes.get(name) is some(first) and first <= step {
        shares[index] = fault_price / machine_uses[name]
      }
      :derived(_, _) => {}
    }
  }

  shares
}

// Prices each derived node at the cheapest of its parts that would be enough to cut it.
fn add_derived_shares(nodes: [Node], standing: [Bool], uses: [Int], edit shares: List<Price?>) {
  var scratch = List<Price>()
  for index, node in nodes {
    if uses[index] > 0 and node is :derived(needed, parts) {
      to_cut = parts.count(part => standing[part]) - needed + 1
      if price_of_cheapest(parts, to_cut, shares, edit scratch) is some(price) {
        shares[index] = price / uses[index]
      }
    }
  }
}

// It's none if fewer than `count` of the parts can be cut.
fn price_of_cheapest(
  parts: [Size],
  count: Int,
  shares: [Price?],
  edit scratch: List<Price>,
) -> Price? {
  scratch.clear()
  for part in parts {
    if shares[part] is some(share) { scratch.push(share) }
  }

  if scratch.size < count { return none }
  sum_of_least(edit scratch, count)
}

// Whether it finds more than `count` routes of which no fault cuts two, so that each needs its own.
// This suits routes that cross often, as in gossip, where a shared price is spread too thin.
pub fn has_more_separate_routes(
  routes: Routes,
  standing: [Bool],
  is_allowed: [Bool],
  count: Int,
) -> Bool {
  proved require has_route(routes, standing)
  claim every cut: List<Fault> {
    if result and is_allowed_cut(cut, routes, standing, is_allowed) {
      count_threats(cut, routes.graph.nodes, standing) > count
    }
  }

  nodes = routes.graph.nodes
  var untouched = copy standing
  for found in 0..count {
    invariant has_route(routes, untouched) and is_within(untouched, standing)
    invariant every cut: List<Fault> {
      if is_allowed_cut(cut, routes, standing, is_allowed) {
        count_threats(cut, nodes, untouched) + found <= count_threats(cut, nodes, standing)
      }
    }

    spec before = untouched
    knock_out(nodes, ways_to_cut_a_route(routes, untouched, is_allowed), edit untouched)
    prove every cut: List<Fault> {
      if is_allowed_cut(cut, routes, standing, is_allowed) {
        count_threats(cut, nodes, untouched) < count_threats(cut, nodes, before)
      }
    } by {
      prove is_allowed_cut(cut, routes, before, is_allowed)
      threat_is_spent(cut, nodes, before, untouched)
    }

    if not routes.outcomes.any(outcome => untouched[outcome]) { return false }
  }

  prove every cut: List<Fault> {
    if routes.are_cut_by(cut) { count_threats(cut, nodes, untouched) > 0 }
  } by {
    cut_is_a_threat(cut, routes, untouched)
  }

  true
}

// Applies all of these leaves as faults.
fn knock_out(nodes: [Node], leaves: [Size], edit standing: List<Bool>) {
  proved require is_ordered(nodes)
    and nodes.all_distinct(node => node)
    and standing.size == nodes.size
  claim is_supported(nodes, standing) and is_within(standing, old standing)
  claim every fault: Fault {
    every leaf in leaves {
      if is_leaf_of(fault, nodes, leaf) { not is_threat(fault, nodes, standing) }
    }
  }

  var is_fault = List.filled(nodes.size, false)
  for leaf in leaves { is_fault[leaf] = true }
  prove every leaf in leaves { is_marked(is_fault, leaf) }
  crashes = earliest_crashes(nodes, is_fault)
  for index, node in nodes {
    invariant is_within(standing, old standing)
    invariant every at in 0..index {
      if standing[at] {
        match nodes[at] {
          :message(_) => not is_fault[at]
          :machine(name, step) => not (crashes.get(name) is some(first) and first <= step)
          :derived(needed, parts) => parts.count(part => is_marked(standing, part)) >= needed
        }
      }
    }

    if not standing[index] { continue }
    standing[index] = match node {
      :message(_) => not is_fault[index]
      :machine(name, step) => not (crashes.get(name) is some(first) and first <= step)
      :derived(needed, parts) => parts.count(part => standing[part]) >= needed
    }
  }
}

// Counts how often each standing node is used on the way to a standing outcome.
fn count_uses(routes: Routes, standing: [Bool]) -> List<Int> {
  var uses = List.filled(standing.size, 0)
  add_uses(routes.outcomes, standing, edit uses)
  for index, node in reverse routes.graph.nodes {
    if uses[index] > 0 and node is :derived(_, parts) { add_uses(parts, standing, edit uses) }
  }

  uses
}

fn add_uses(used: [Size], standing: [Bool], edit uses: List<Int>) {
  for index in used { uses[index] += Int(standing[index]) }
}

fn count_machine_uses(nodes: [Node], uses: [Int]) -> Map<Text, Int> {
  var machine_uses = Map<Text, Int>()
  for index, node in nodes {
    if node is :machine(name, _) { machine_uses.get_or_insert(name, 0) += uses[index] }
  }

  machine_uses
}

// The earliest step of each machine, among the leaves that are marked.
fn earliest_crashes(nodes: [Node], marks: [Bool]) -> Map<Text, Int> {
  claim every index, node in nodes {
    if is_marked(marks, index) and node is :machine(name, step) {
      result.get(name) is some(first) and first <= step
    }
  }

  var earliest = Map<Text, Int>()
  for index, node in nodes {
    if marks[index] and node is :machine(name, step) {
      earliest[name] = min(earliest.get(name) else step, step)
    }
  }

  earliest
}

// Nearly every node needs one of its parts or all of them, and then there's no need to sort.
fn sum_of_least(edit values: List<Price>, count: Int) -> Price {
  if count == 1 and values.min() is some(least) { return least }
  if count < values.size { values.sort() }
  values[..count].sum()
}
