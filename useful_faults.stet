// Leaves out the faults that could only weaken facts that would take too many faults to cut.
//
// The shared cost splits a machine's price among all its uses, so with many quorums of the same
// machines, each of them looks cheap. Here each fact is priced by itself, in whole faults.

part proofs/useful_faults

import ./bounds {
  Price, any_parts_cost_as_much, has_share, is_cheapest, price_of_cheapest, share_at,
}
import ./candidates { worse_faults_help_nothing }
import ./lineage { Fault, Node, holds, is_ordered, removes }
import ./marks { are_parts_marked, earliest_crashes, mark_threats, nodes_that_matter }
import ./overlaps { Overlaps, fault_has_one_owner }
import ./routes { Routes }
import ./spare_faults { can_be_left_out, fall_alike }
import ./threats {
  are_standing, count_threats, has_route, is_choosable_cut, is_marked, is_supported, is_taken_down,
  is_threat,
}
import ./use_counts { Weights }

// This many nodes are enough for a small quorum within a larger one. It only affects speed.
pub const short_walk_per_part = 16

// Says which of the choosable faults a candidate can have, if it only adds `max_faults` to those
// chosen. If that's large enough, it leaves none out.
pub fn mark_useful_faults(
  routes: Routes,
  standing: [Bool],
  is_choosable: [Bool],
  max_faults: Int,
) -> List<Bool> {
  proved require has_route(routes, standing)
  claim every leaf, is_useful in result {
    if is_useful { is_marked(is_choosable, leaf) }
  }

  claim every cut: List<Fault> {
    if is_affordable(cut, routes, standing, is_choosable, max_faults)
        and routes.need_each_of(cut)
        and has_chosen_faults(cut, routes.graph.nodes, standing) {
      is_choosable_cut(cut, routes, standing, result)
    }
  }

  nodes = routes.graph.nodes
  is_settled =
    settled_nodes(routes, standing, is_choosable, max_faults) else return copy is_choosable
  if routes.outcomes.any(outcome => standing[outcome] and is_settled[outcome]) {
    return List.filled(nodes.size, false)
  }

  mark_faults_that_matter(routes, standing, is_settled, is_choosable)
}

// Leaves out the choosable faults that only weaken settled nodes.
pub fn mark_faults_that_matter(
  routes: Routes,
  standing: [Bool],
  is_settled: [Bool],
  is_choosable: [Bool],
) -> List<Bool> {
  claim every leaf, is_useful in result {
    if is_useful { is_marked(is_choosable, leaf) }
  }

  claim every cut: List<Fault> {
    if can_ignore_settled(cut, routes, standing, is_settled, is_choosable) {
      is_choosable_cut(cut, routes, standing, result)
    }
  }

  nodes = routes.graph.nodes
  matters = nodes_that_matter(routes, is_settled)
  prove every cut: List<Fault> {
    if can_ignore_settled(cut, routes, standing, is_settled, is_choosable) {
      every fault in cut {
        if is_threat(fault, nodes, standing) { is_threat(fault, nodes, matters) }
      }
    }
  } by {
    needed_faults_matter(cut, routes, standing, is_settled, matters)
  }

  mark_threats(nodes, matters, is_choosable)
}

// Marks the nodes that have fallen already, or that no cut within `max_faults` takes down. It
// returns none if it finds nothing that would take more.
pub fn settled_nodes(
  routes: Routes,
  standing: [Bool],
  is_choosable: [Bool],
  max_faults: Int,
) -> List<Bool>? {
  proved require has_route(routes, standing)
  claim every cut: List<Fault> {
    if result is some(is_settled)
        and is_affordable(cut, routes, standing, is_choosable, max_faults) {
      leaves_alone(cut, routes.graph.nodes, standing, is_settled, standing.size)
    }
  }

  // With no alternatives, every fact costs one fault.
  nodes = routes.graph.nodes
  if not nodes.any(node => node is :derived(needed, parts) and needed < parts.size) { return none }

  first_crashes = earliest_crashes(nodes, is_choosable)
  var prices = List<Price?>.filled(nodes.size, none), is_settled = List.filled(nodes.size, true)
  var overlaps = Overlaps(nodes), scratch = List<Price>(), is_any_too_dear = false
  for index, node in nodes {
    // The settled nodes are just those that have no price.
    invariant overlaps.is_for(nodes)
      and are_unpriced(is_settled, prices)
      and prices.size == nodes.size
    invariant every cut: List<Fault> {
      if is_affordable(cut, routes, standing, is_choosable, max_faults) {
        pays_prices(cut, nodes, standing, prices, index)
      }
    }

    if not standing[index] { continue }
    can_be_cut = match node {
      :message(_) => is_choosable[index]
      :machine(name, step) => first_crashes.get(name) is some(first) and first <= step
      :derived(_, _) => true
    }

    if not can_be_cut { continue }
    var price: Price = 1
    if node is :derived(_, _) {
      price = price_of_derived(
        index,
        nodes,
        standing,
        prices,
        is_settled,
        max_faults,
        edit overlaps,
        edit scratch,
      ) else continue
    }

    prove every cut: List<Fault> {
      if is_affordable(cut, routes, standing, is_choosable, max_faults)
          and is_taken_down(nodes, standing, cut, index) {
        price <= count_helpers(cut, nodes, standing, index) <= max_faults
      }
    } by {
      helpers_are_threats(cut, nodes, standing, index)
    }

    if price > max_faults {
      is_any_too_dear = true
    } else {
      prices[index] = price
      is_settled[index] = false
    }
  }

  if are_outcomes_too_dear(routes, standing, prices, is_settled, max_faults, edit overlaps) {
    return List.filled(nodes.size, true)
  }

  if is_any_too_dear { is_settled } else { none }
}

// A cut has to take down the outcomes of all the runs, so their prices can add up too.
fn are_outcomes_too_dear(
  routes: Routes,
  standing: [Bool],
  prices: [Price?],
  is_settled: [Bool],
  max_faults: Int,
  edit overlaps: Overlaps,
) -> Bool {
  proved require overlaps.is_for(routes.graph.nodes) and are_unpriced(is_settled, prices)
  proved require prices.size == routes.graph.nodes.size
  claim every cut: List<Fault> {
    if result
        and routes.are_cut_by(cut)
        and pays_prices(cut, routes.graph.nodes, standing, prices, prices.size) {
      count_threats(cut, routes.graph.nodes, standing) > max_faults
    }
  }

  nodes = routes.graph.nodes
  outcomes = routes.outcomes.filter(outcome => standing[outcome])
  if outcomes.sum(outcome => prices[outcome] else 0) <= max_faults { return false }
  if overlaps.may_be_among(outcomes, nodes, is_settled, nodes.size) { return false }

  prove every cut: List<Fault> {
    if routes.are_cut_by(cut) and pays_prices(cut, nodes, standing, prices, prices.size) {
      outcomes.sum(outcome => share_at(prices, outcome)) <= count_threats(cut, nodes, standing)
    }
  } by {
    threats_pay_for_all(cut, nodes, standing, prices, is_settled, overlaps, outcomes)
  }

  true
}

// The prices of a node's parts only add up if no fault could help to cut two of them. It's none if
// too few of the parts can be cut.
fn price_of_derived(
  index: Size,
  nodes: [Node],
  standing: [Bool],
  prices: [Price?],
  is_settled: [Bool],
  max_faults: Int,
  edit overlaps: Overlaps,
  edit scratch: List<Price>,
) -> Price? {
  proved require is_ordered(nodes) and is_supported(nodes, standing) and is_marked(standing, index)
  proved require overlaps.is_for(nodes) and are_unpriced(is_settled, prices)
  claim overlaps.is_for(nodes)
  claim every cut: List<Fault> {
    if pays_prices(cut, nodes, standing, prices, index)
        and is_taken_down(nodes, standing, cut, index) {
      result is some(price) and price <= count_helpers(cut, nodes, standing, index)
    }
  }

  :derived(needed, parts) = nodes[index] else panic("a leaf has no parts")
  to_cut = parts.count(part => standing[part]) - needed + 1
  prove every cut: List<Fault> {
    if is_taken_down(nodes, standing, cut, index) {
      parts.count(part => is_taken_down(nodes, standing, cut, part)) >= to_cut
    }
  }

  total = try price_of_cheapest(parts, to_cut, prices, edit scratch)

  // A long walk at every level of a deep lineage would take quadratic time. So one is only made if
  // it could settle the node.
  max_nodes = if total > max_faults { nodes.size } else { short_walk_per_part * parts.size }
  may_overlap = to_cut > 1 and overlaps.may_be_among(parts, nodes, is_settled, max_nodes)
  price = if may_overlap { try price_of_cheapest(parts, 1, prices, edit scratch) } else { total }

  prove every cut: List<Fault> {
    if pays_prices(cut, nodes, standing, prices, index)
        and is_taken_down(nodes, standing, cut, index) {
      price <= count_helpers(cut, nodes, standing, index)
    }
  } by {
    if may_overlap or to_cut == 1 {
      pays_for_one_part(cut, nodes, standing, prices, index, parts, price)
    } else {
      helpers_add_up(cut, nodes, standing, is_settled, overlaps, index, parts)
      pays_for_parts(cut, nodes, standing, prices, index, parts, to_cut, price)
    }
  }

  price
}
