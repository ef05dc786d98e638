// Applies the bounds of bounds.stet to one kind of fault at a time. Unlike settled_by_kind.stet,
// these still tell something when routes cross often, as in a mesh.

import ./bounds { by_shared_cost, has_more_separate_routes }
import ./budgets { Budget }
import ./lineage { Fault, Node }
import ./marks { knock_out }
import ./routes { Routes }
import ./scope { Kind }
import ./threats {
  count_threats, count_threats_of, has_room_for, has_route, is_choosable_cut, is_marked,
}

// Whether it finds that every cut needs more crashes, or more losses, than the caps have room for.
pub fn is_over_a_cap(
  routes: Routes,
  standing: [Bool],
  is_choosable: [Bool],
  budget: Budget,
) -> Bool {
  proved require has_route(routes, standing)
  claim every cut: List<Fault> {
    if result and is_choosable_cut(cut, routes, standing, is_choosable) {
      not has_room_for(budget.room, cut, routes.graph.nodes, standing)
    }
  }

  // The bounds on the total already cover a kind that has room for all of it.
  (crashes, losses) = (budget.room.crashes, budget.room.losses)
  (crashes < budget.total and needs_more_than(crashes, :crash, routes, standing, is_choosable))
    or (losses < budget.total and needs_more_than(losses, :loss, routes, standing, is_choosable))
}

// Whether a cut needs more than `room` faults of this kind, even with all the choosable faults of
// the other.
fn needs_more_than(
  room: Int,
  kind: Kind,
  routes: Routes,
  standing: [Bool],
  is_choosable: [Bool],
) -> Bool {
  proved require has_route(routes, standing)
  claim every cut: List<Fault> {
    if result and is_choosable_cut(cut, routes, standing, is_choosable) {
      count_threats_of(kind, cut, routes.graph.nodes, standing) > room
    }
  }

  nodes = routes.graph.nodes
  var left = copy standing
  knock_out(nodes, leaves_of_other_kind(kind, nodes, is_choosable), edit left)

  // Only the cut's faults of this kind can threaten what's left.
  prove every cut: List<Fault> {
    if is_choosable_cut(cut, routes, standing, is_choosable) {
      is_choosable_cut(cut, routes, left, is_choosable)
        and count_threats(cut, nodes, left) <= count_threats_of(kind, cut, nodes, standing)
    }
  }

  if not routes.any_outcome_stands(left) { return false }
  fewest = by_shared_cost(routes, left, is_choosable, room) else return true
  fewest > room or has_more_separate_routes(routes, left, is_choosable, room)
}

fn leaves_of_other_kind(kind: Kind, nodes: [Node], is_choosable: [Bool]) -> List<Size> {
  claim every index, node in nodes {
    if is_marked(is_choosable, index) and (node is :message(_)) != (kind is :loss) {
      result.has(index)
    }
  }

  var leaves = List<Size>()
  for index, node in nodes {
    if is_choosable[index] and (node is :message(_)) != (kind is :loss) { leaves.push(index) }
  }

  leaves
}
