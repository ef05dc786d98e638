// Shows that no cut at all fits a budget, so that a sweep can drop all the rest of a choice.
//
// Where the bounds can't tell, it splits on one fault. A machine's first crash does all the harm of
// its later ones, and of losing the messages that only count along with it. So if no cut has that
// crash, none has any of those, and one split rules out thousands of faults. The bounds are also
// tighter once the machines that many facts share are out of the way.

part proofs/dead_ends

import ./bounds { by_shared_cost }
import ./budgets { Budget }
import ./lineage { Fault, Node }
import ./marks { knock_out, mark_threats, marked_nodes }
import ./routes { Routes }
import ./scope { Kind, is_of_kind }
import ./settled { find_settled }
import ./threats {
  count_threats, count_threats_of, cut_is_a_threat, has_room_for, has_route, is_choosable_cut,
  is_leaf_of, is_marked, is_supported, is_threat, is_within,
}
import ./use_counts { count_machine_uses, count_uses }

// Whether it finds that no cut fits the budget, before it runs out of splits.
pub fn is_dead_end(
  routes: Routes,
  standing: [Bool],
  is_choosable: [Bool],
  budget: Budget,
  edit splits_left: Size,
) -> Bool {
  proved require is_supported(routes.graph.nodes, standing)
  claim every cut: List<Fault> {
    if result {
      not is_fitting_cut(cut, routes, standing, is_choosable, budget)
    }
  }

  decreases max(budget.total, 0)

  nodes = routes.graph.nodes
  if not routes.any_outcome_stands(standing) { return false }
  prove every cut: List<Fault> {
    if routes.are_cut_by(cut) { count_threats(cut, nodes, standing) > 0 }
  } by {
    cut_is_a_threat(cut, routes, standing)
  }

  if budget.total <= 0 { return true }

  var is_open = open_faults(routes, standing, is_choosable, budget)
  loop {
    invariant is_open.size == nodes.size and every cut: List<Fault> {
      if is_fitting_cut(cut, routes, standing, is_choosable, budget) {
        is_fitting_cut(cut, routes, standing, is_open, budget)
      }
    }

    if not is_open.has(true) or is_over_budget(routes, standing, is_open, budget) { return true }
    if splits_left == 0 { return false }
    leaf = most_used(routes, standing, is_open)
    kind = kind_of(nodes[leaf])

    // A lost message seldom rules out much but itself, so each would need a split of its own.
    if kind is :loss and is_open.count(is_on => is_on) > splits_left { return false }
    splits_left -= 1

    left = routes_left(routes, standing, leaf)

    // allow(deep-input): each level takes one fault of the sweep's size.
    if not is_dead_end(routes, left, is_open, budget.after(kind), edit splits_left) { return false }
    spec before = is_open
    is_open = still_open(is_open, kind, nodes, left, budget)
    prove every cut: List<Fault> {
      if is_fitting_cut(cut, routes, standing, before, budget) {
        is_choosable_cut(cut, routes, standing, is_open)
      }
    } by {
      split_loses_no_cut(cut, routes, standing, left, before, is_open, kind, budget)
    }
  }
}

// Whether the bounds alone show that no cut fits.
fn is_over_budget(routes: Routes, standing: [Bool], is_choosable: [Bool], budget: Budget) -> Bool {
  proved require has_route(routes, standing)
  claim every cut: List<Fault> {
    if result {
      not is_fitting_cut(cut, routes, standing, is_choosable, budget)
    }
  }

  if find_settled(routes, standing, is_choosable, budget).0 is :everything { return true }
  fewest = by_shared_cost(routes, standing, is_choosable, budget.total) else return true
  fewest > budget.total
}

// The choosable faults that would still do something, and that the caps have room for.
fn open_faults(
  routes: Routes,
  standing: [Bool],
  is_choosable: [Bool],
  budget: Budget,
) -> List<Bool> {
  claim result.size == routes.graph.nodes.size
  claim every cut: List<Fault> {
    if is_fitting_cut(cut, routes, standing, is_choosable, budget) {
      is_choosable_cut(cut, routes, standing, result)
    }
  }

  nodes = routes.graph.nodes
  threatens = mark_threats(nodes, standing, is_choosable)
  List.filled_by(nodes.size, leaf => threatens[leaf] and budget.room_for(kind_of(nodes[leaf])) > 0)
}

// The open fault whose message or machine has the most uses. Of a machine's, it's the earliest.
fn most_used(routes: Routes, standing: [Bool], is_open: [Bool]) -> Size {
  proved require standing.size == routes.graph.nodes.size

  nodes = routes.graph.nodes
  uses = count_uses(routes, standing)
  machine_uses = count_machine_uses(nodes, uses)
  open = marked_nodes(is_open)
  open.min_by(leaf => {
    if nodes[leaf] is :machine(name, step) { (-machine_uses[name], step) } else { (-uses[leaf], 0) }
  }) else panic("no fault is open")
}

// Marks the nodes that would still be on a route after the leaf's fault.
fn routes_left(routes: Routes, standing: [Bool], leaf: Size) -> List<Bool> {
  proved require standing.size == routes.graph.nodes.size
  claim is_supported(routes.graph.nodes, result) and is_within(result, standing)

  var left = copy standing
  knock_out(routes.graph.nodes, [leaf], edit left)
  count_uses(routes, left).map(uses => uses > 0)
}

// After a split on a fault of this kind has led nowhere, closes the faults that would do nothing to
// what it left. Under a cap it can't take the place of the other kind, so those stay open.
fn still_open(
  is_open: [Bool],
  kind: Kind,
  nodes: [Node],
  left: [Bool],
  budget: Budget,
) -> List<Bool> {
  proved require nodes.all_distinct(node => node)
  claim keeps_the_rest(result, is_open, kind, nodes, left, budget)

  threatens = mark_threats(nodes, left, is_open)
  is_capped = budget.room_for(kind) < budget.total
  List.filled_by(
    nodes.size,
    leaf => threatens[leaf] or (is_capped and is_open[leaf] and kind_of(nodes[leaf]) != kind),
  )
}

fn kind_of(leaf: Node) -> Kind {
  if leaf is :message(_) { :loss } else { :crash }
}
