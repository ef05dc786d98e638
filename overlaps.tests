const nodes: List<Node> = [
  :message("a"),
  :machine("a", 0),
  :machine("a", 1),
  :message("b"),
  :derived(2, [0, 1]),
  :derived(2, [1, 2]),
  :derived(2, [0, 3]),
]

fn may_overlap(parts: [Size], settled: [Size] = [], max_nodes: Int = 100) -> Bool {
  var overlaps = Overlaps(nodes)
  is_settled = List.filled_by(nodes.size, index => settled.has(index))

  // An earlier walk mustn't affect the answer.
  _ = overlaps.may_be_among([6, 5], nodes, is_settled, 100)
  overlaps.may_be_among(parts, nodes, is_settled, max_nodes)
}

test "parts overlap if they rest on one fact, or on any steps of one machine" {
  expect may_overlap([4, 6]) and may_overlap([3, 3]) and may_overlap([4, 2])
  expect not may_overlap([0, 1, 3])
}

test "a part doesn't overlap with itself" { expect not may_overlap([5, 6]) }

test "parts may share a fact that's settled" { expect not may_overlap([4, 6], settled: [0]) }

test "a walk that's cut short doesn't rule an overlap out" {
  expect may_overlap([5, 6], max_nodes: 3)
}
