// Counts how many times the standing routes use each fact and each machine.

part proofs/use_counts

import ./lineage { Node }
import ./routes { Routes }
import ./threats { is_marked }

// Counts how often each standing node is used on the way to a standing outcome.
pub fn count_uses(routes: Routes, standing: [Bool]) -> List<Int> {
  proved require standing.size == routes.graph.nodes.size
  claim are_uses_from(routes, standing, result, 0)
  claim every weights: Weights {
    if is_zero_unless(weights, standing) { uses_add_up(routes, result, 0, weights) }
  }

  var uses = List.filled(standing.size, 0)
  add_uses(routes.outcomes, standing, edit uses)
  for index, node in reverse routes.graph.nodes {
    invariant are_uses_from(routes, standing, uses, index)
    invariant every weights: Weights {
      if is_zero_unless(weights, standing) { uses_add_up(routes, uses, index, weights) }
    }

    spec before = uses
    if uses[index] > 0 and node is :derived(_, parts) { add_uses(parts, standing, edit uses) }
    prove every weights: Weights {
      if is_zero_unless(weights, standing) { uses_add_up(routes, uses, index, weights) }
    } by {
      one_more_node(routes, before, uses, index, weights)
    }
  }

  uses
}

fn add_uses(used: [Size], standing: [Bool], edit uses: List<Int>) {
  claim uses.size == (old uses).size
  claim every index, count in uses {
    if is_marked(standing, index) and used.has(index) {
      count > (old uses)[index]
    } else {
      count == (old uses)[index]
    }
  }

  claim every weights: Weights {
    if is_zero_unless(weights, standing) {
      weight_of_uses(uses, weights)
        == weight_of_uses(old uses, weights) + used.sum(index => weights.at(index))
    }
  }

  for index in used {
    spec before = uses
    uses[index] += Int(standing[index])
    prove every weights: Weights {
      if is_zero_unless(weights, standing) {
        weight_of_uses(uses, weights) == weight_of_uses(before, weights) + weights.at(index)
      }
    } by {
      one_more_use(before, uses, index, weights)
    }
  }
}

pub fn count_machine_uses(nodes: [Node], uses: [Int]) -> Map<Text, Int> {
  claim every name: Text {
    (result.get(name) else 0) == uses_of_machine(nodes, uses, name, nodes.size)
  }

  var machine_uses = Map<Text, Int>()
  for index, node in nodes {
    invariant every name: Text {
      (machine_uses.get(name) else 0) == uses_of_machine(nodes, uses, name, index)
    }

    if node is :machine(name, _) { machine_uses.get_or_insert(name, 0) += uses[index] }
  }

  machine_uses
}
