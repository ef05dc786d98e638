// What the counts mean: for any weights, all the uses weigh as much as the outcomes and the parts
// of the nodes that are used.

part of use_counts

// A number for each node.
pub spec data Weights { of: List<Int> }

pub spec fn Weights.at(self, index: Int) -> Int { @of.get(index) else 0 }

pub spec fn uses_at(uses: [Int], index: Int) -> Int { uses.get(index) else 0 }

pub spec fn is_zero_unless(weights: Weights, marks: [Bool]) -> Bool {
  every index in 0..marks.size { marks[index] or weights.at(index) == 0 }
}

spec fn weight_of_uses(uses: [Int], weights: Weights) -> Int {
  range_list(0, uses.size).sum(index => uses_at(uses, index) * weights.at(index))
}

pub spec fn weight_of_parts(nodes: [Node], uses: [Int], weights: Weights, index: Int) -> Int {
  if uses_at(uses, index) > 0 and nodes.get(index) is some(:derived(_, parts)) {
    parts.sum(part => weights.at(part))
  } else {
    0
  }
}

// Each use of a node is as an outcome, or as a part of a node from `start` on that's used itself.
pub spec fn are_uses_from(routes: Routes, standing: [Bool], uses: [Int], start: Int) -> Bool {
  uses.size == standing.size
    and (every index, count in uses { count >= 0 and (standing[index] or count == 0) })
    and (every outcome in routes.outcomes {
      if is_marked(standing, outcome) { uses_at(uses, outcome) > 0 }
    })
    and (every index in start..uses.size {
      if uses_at(uses, index) > 0 and routes.graph.nodes.get(index) is some(:derived(_, parts)) {
        every part in parts {
          if is_marked(standing, part) { uses_at(uses, part) > 0 }
        }
      }
    })
}

pub spec fn uses_add_up(routes: Routes, uses: [Int], start: Int, weights: Weights) -> Bool {
  weight_of_uses(uses, weights)
    == routes.outcomes.sum(outcome => weights.at(outcome)) + range_list(start, uses.size)
      .sum(index => weight_of_parts(routes.graph.nodes, uses, weights, index))
}

pub spec fn uses_of_machine(nodes: [Node], uses: [Int], machine: Text, end: Int) -> Int {
  range_list(0, end)
    .sum(index => if nodes.get(index) is some(:machine(name, _)) and name == machine {
      uses_at(uses, index)
    } else {
      0
    })
}

proof fn one_more_use(uses: [Int], more: [Int], used: Int, weights: Weights) {
  require more.size == uses.size, 0 <= used < uses.size
  require every index in 0..uses.size { index == used or more[index] == uses[index] }
  claim weight_of_uses(more, weights)
    == weight_of_uses(uses, weights) + (more[used] - uses[used]) * weights.at(used)

  sum_differs_at(
    range_list(0, uses.size),
    used,
    index => uses_at(uses, index) * weights.at(index),
    index => uses_at(more, index) * weights.at(index),
  )
}

// Counting the uses that one node makes leaves those of the later nodes as they were.
proof fn one_more_node(routes: Routes, uses: [Int], more: [Int], index: Int, weights: Weights) {
  require more.size == uses.size,
    0 <= index < uses.size,
    every at in index..uses.size { more[at] == uses[at] }
  require uses_add_up(routes, uses, index + 1, weights)
  require weight_of_uses(more, weights)
    == weight_of_uses(uses, weights) + weight_of_parts(routes.graph.nodes, uses, weights, index)
  claim uses_add_up(routes, more, index, weights)

  nodes = routes.graph.nodes
  sum_same(
    range_list(index, uses.size),
    at => weight_of_parts(nodes, uses, weights, at),
    at => weight_of_parts(nodes, more, weights, at),
  )
}
