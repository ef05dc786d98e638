// Why no cut has fewer faults than the shared cost.
//
// Take any cut, and call a node's share its weight if the cut takes it down, and 0 otherwise. Each
// derived node weighs no more, over all its uses, than its parts do. So the outcomes weigh no more
// than all the uses of leaves, and those that any one fault removes weigh at most its price.
//
// The same sum, over the nodes before any one that falls, shows that the cut pays for that node's
// parts. So it can't take down a node that's too dear for it.

part of bounds

// Leaves

spec fn is_removed(nodes: [Node], index: Int, fault: Fault) -> Bool {
  0 <= index < nodes.size and removes(fault, nodes[index])
}

spec fn uses_removed(nodes: [Node], uses: [Int], fault: Fault) -> Int {
  range_list(0, nodes.size)
    .sum(index => if is_removed(nodes, index, fault) { uses_at(uses, index) } else { 0 })
}

// All the uses that a fault removes could pay this leaf's share, out of that fault's price.
spec fn is_fair_share(nodes: [Node], uses: [Int], index: Int, share: Int) -> Bool {
  every fault: Fault {
    if is_removed(nodes, index, fault) { share * uses_removed(nodes, uses, fault) <= fault_price }
  }
}

spec fn is_priced_leaf(
  nodes: [Node],
  is_choosable: [Bool],
  uses: [Int],
  shares: [Price?],
  index: Int,
) -> Bool {
  is_fair_share(nodes, uses, index, amount_at(shares, index)) and every fault: Fault {
    if uses_at(uses, index) > 0
        and is_removed(nodes, index, fault)
        and (any leaf in 0..is_choosable.size {
          is_choosable[leaf] and is_leaf_of(fault, nodes, leaf)
        }) {
      has_amount(shares, index)
    }
  }
}

proof fn message_share_is_fair(nodes: [Node], uses: [Int], index: Int) {
  require nodes.all_distinct(node => node),
    nodes.get(index) is some(:message(_)),
    uses_at(uses, index) > 0
  claim is_fair_share(nodes, uses, index, fault_price / uses_at(uses, index))

  prove every fault: Fault {
    if is_removed(nodes, index, fault) { uses_removed(nodes, uses, fault) == uses_at(uses, index) }
  } by {
    sum_differs_at(
      range_list(0, nodes.size),
      index,
      at => if is_removed(nodes, at, fault) { uses_at(uses, at) } else { 0 },
      _ => 0,
    )
  }
}

proof fn machine_share_is_fair(nodes: [Node], uses: [Int], index: Int, machine: Text, total: Int) {
  require nodes.get(index) is some(:machine(name, _)) and name == machine,
    every count in uses { count >= 0 }
  require total == uses_of_machine(nodes, uses, machine, nodes.size), total > 0
  claim is_fair_share(nodes, uses, index, fault_price / total)
}

// Derived nodes

spec fn is_priced_derived(
  nodes: [Node],
  standing: [Bool],
  uses: [Int],
  shares: [Price?],
  index: Int,
) -> Bool {
  if uses_at(uses, index) > 0 and nodes.get(index) is some(:derived(needed, parts)) {
    to_cut = parts.count(part => is_marked(standing, part)) - needed + 1
    if has_amount(shares, index) {
      is_cheapest(parts, to_cut, shares, amount_at(shares, index) * uses_at(uses, index))
    } else {
      parts.count(part => has_amount(shares, part)) < to_cut
    }
  } else {
    true
  }
}

// The node has no share, and any of its parts that would cut it cost more than that many faults.
spec fn is_too_dear(
  nodes: [Node],
  standing: [Bool],
  shares: [Price?],
  index: Int,
  max_faults: Int,
) -> Bool {
  not has_amount(shares, index)
    and nodes.get(index) is some(:derived(needed, parts))
    and is_cheapest(
      parts,
      parts.count(part => is_marked(standing, part)) - needed + 1,
      shares,
      fault_price * max_faults + 1,
    )
}

// The whole bound

spec fn is_priced(
  routes: Routes,
  standing: [Bool],
  is_choosable: [Bool],
  uses: [Int],
  shares: [Price?],
  cut: [Fault],
) -> Bool {
  nodes = routes.graph.nodes
  is_supported(nodes, standing)
    and are_uses_from(routes, standing, uses, 0)
    and shares.size == nodes.size
    and (every index in 0..nodes.size {
      if has_amount(shares, index) { uses_at(uses, index) > 0 }
    })
    and (every index in 0..nodes.size {
      is_priced_derived(nodes, standing, uses, shares, index)
        or is_too_dear(nodes, standing, shares, index, count_threats(cut, nodes, standing))
    })
    and (every index, node in nodes {
      if node is not :derived(_, _) { is_priced_leaf(nodes, is_choosable, uses, shares, index) }
    })
}

// Each node before `end` that's used, and that the cut takes down, has a share.
spec fn have_shares(cut: [Fault], nodes: [Node], uses: [Int], shares: [Price?], end: Int) -> Bool {
  every index in 0..end {
    if uses_at(uses, index) > 0 and not holds(nodes, index, cut) { has_amount(shares, index) }
  }
}

// The weights that the comment at the top describes, for the nodes before `end`.
spec fn weight_of(
  cut: [Fault],
  nodes: [Node],
  standing: [Bool],
  shares: [Price?],
  end: Int,
  index: Int,
) -> Int {
  if index < end and is_taken_down(nodes, standing, cut, index) {
    amount_at(shares, index)
  } else {
    0
  }
}

spec fn are_weights_of(
  cut: [Fault],
  nodes: [Node],
  standing: [Bool],
  shares: [Price?],
  end: Int,
  weights: Weights,
) -> Bool {
  weights.of.size == nodes.size and every index in 0..nodes.size {
    weights.at(index) == weight_of(cut, nodes, standing, shares, end, index)
  }
}

// What all the uses of a leaf pay, if one of the faults removes it.
spec fn paid_for_leaf(
  nodes: [Node],
  uses: [Int],
  shares: [Price?],
  faults: [Fault],
  index: Int,
) -> Int {
  if any fault in faults { is_removed(nodes, index, fault) } {
    uses_at(uses, index) * amount_at(shares, index)
  } else {
    0
  }
}

spec fn paid_for_leaves(nodes: [Node], uses: [Int], shares: [Price?], faults: [Fault]) -> Int {
  range_list(0, nodes.size).sum(index => paid_for_leaf(nodes, uses, shares, faults, index))
}

proof fn fallen_parts_weigh_as_much(
  routes: Routes,
  standing: [Bool],
  is_choosable: [Bool],
  uses: [Int],
  shares: [Price?],
  cut: [Fault],
  end: Int,
  weights: Weights,
  index: Int,
  price: Int,
) {
  require is_priced(routes, standing, is_choosable, uses, shares, cut),
    is_choosable_cut(cut, routes, standing, is_choosable)
  require have_shares(cut, routes.graph.nodes, uses, shares, end),
    are_weights_of(cut, routes.graph.nodes, standing, shares, end, weights)
  require index <= end, uses_at(uses, index) > 0, not holds(routes.graph.nodes, index, cut)
  require routes.graph.nodes.get(index) is some(:derived(needed, parts))
    and is_cheapest(
      parts,
      parts.count(part => is_marked(standing, part)) - needed + 1,
      shares,
      price,
    )
  claim price <= weight_of_parts(routes.graph.nodes, uses, weights, index)

  nodes = routes.graph.nodes
  if nodes[index] is :derived(needed, parts) {
    to_cut = parts.count(part => is_marked(standing, part)) - needed + 1
    any_parts_cost_as_much(
      parts,
      to_cut,
      shares,
      price,
      weights,
      part => is_taken_down(nodes, standing, cut, part),
    )
  }
}

proof fn node_is_paid_for(
  routes: Routes,
  standing: [Bool],
  is_choosable: [Bool],
  uses: [Int],
  shares: [Price?],
  cut: [Fault],
  end: Int,
  weights: Weights,
  index: Int,
) {
  require is_priced(routes, standing, is_choosable, uses, shares, cut),
    is_choosable_cut(cut, routes, standing, is_choosable)
  require have_shares(cut, routes.graph.nodes, uses, shares, end),
    are_weights_of(cut, routes.graph.nodes, standing, shares, end, weights)
  require 0 <= index < uses.size
  claim uses_at(uses, index) * weights.at(index)
    <= (if index == end { 0 } else { weight_of_parts(routes.graph.nodes, uses, weights, index) })
      + paid_for_leaf(routes.graph.nodes, uses, shares, cut, index)

  nodes = routes.graph.nodes
  if index < end
      and uses_at(uses, index) > 0
      and not holds(nodes, index, cut)
      and nodes[index] is :derived(_, _) {
    price = amount_at(shares, index) * uses_at(uses, index)
    fallen_parts_weigh_as_much(
      routes, standing, is_choosable, uses, shares, cut, end, weights, index, price,
    )
  }
}

proof fn one_fault_pays_its_price(nodes: [Node], uses: [Int], shares: [Price?], fault: Fault) {
  require every count in uses { count >= 0 }
  require every index in 0..nodes.size {
    if is_removed(nodes, index, fault) {
      is_fair_share(nodes, uses, index, amount_at(shares, index))
    }
  }

  claim paid_for_leaves(nodes, uses, shares, [fault]) <= fault_price

  all = range_list(0, nodes.size)
  total = uses_removed(nodes, uses, fault)
  most = if total > 0 { fault_price / total } else { 0 }

  prove every index in all {
    paid_for_leaf(nodes, uses, shares, [fault], index)
      <= most * if is_removed(nodes, index, fault) { uses_at(uses, index) } else { 0 }
  }

  sum_scaled(
    all,
    most,
    index => if is_removed(nodes, index, fault) { uses_at(uses, index) } else { 0 },
    index => most * if is_removed(nodes, index, fault) { uses_at(uses, index) } else { 0 },
  )
}

proof fn each_threat_pays_its_price(
  nodes: [Node],
  standing: [Bool],
  uses: [Int],
  shares: [Price?],
  faults: [Fault],
) {
  require every index, count in uses { count >= 0 and (count == 0 or is_marked(standing, index)) }
  require every index, node in nodes {
    if node is not :derived(_, _) { is_fair_share(nodes, uses, index, amount_at(shares, index)) }
  }

  claim paid_for_leaves(nodes, uses, shares, faults)
    <= fault_price * count_threats(faults, nodes, standing)
  decreases faults.size

  if faults.last() is some(fault) {
    earlier = faults[..faults.size - 1]
    each_threat_pays_its_price(nodes, standing, uses, shares, earlier)
    one_fault_pays_its_price(nodes, uses, shares, fault)

    sum_le(
      range_list(0, nodes.size),
      index => paid_for_leaf(nodes, uses, shares, faults, index),
      index => paid_for_leaf(nodes, uses, shares, earlier, index)
        + paid_for_leaf(nodes, uses, shares, [fault], index),
    )
  }
}

proof fn cut_pays_up_to(
  routes: Routes,
  standing: [Bool],
  is_choosable: [Bool],
  uses: [Int],
  shares: [Price?],
  cut: [Fault],
  end: Int,
  weights: Weights,
) {
  require is_priced(routes, standing, is_choosable, uses, shares, cut),
    is_choosable_cut(cut, routes, standing, is_choosable)
  require have_shares(cut, routes.graph.nodes, uses, shares, end),
    are_weights_of(cut, routes.graph.nodes, standing, shares, end, weights)
  require every other: Weights {
    if is_zero_unless(other, standing) { uses_add_up(routes, uses, 0, other) }
  }

  require 0 <= end <= uses.size
  claim routes.outcomes.sum(outcome => weights.at(outcome))
      + weight_of_parts(routes.graph.nodes, uses, weights, end)
    <= fault_price * count_threats(cut, routes.graph.nodes, standing)

  nodes = routes.graph.nodes
  all = range_list(0, nodes.size)
  prove is_zero_unless(weights, standing)
  prove every index in all {
    uses_at(uses, index) * weights.at(index)
      <= (if index == end { 0 } else { weight_of_parts(nodes, uses, weights, index) })
        + paid_for_leaf(nodes, uses, shares, cut, index)
  } by {
    node_is_paid_for(routes, standing, is_choosable, uses, shares, cut, end, weights, index)
  }

  if end < nodes.size {
    sum_differs_at(
      all,
      end,
      index => weight_of_parts(nodes, uses, weights, index),
      index => if index == end { 0 } else { weight_of_parts(nodes, uses, weights, index) },
    )
  }

  // Added up over all the nodes, the weights of the other nodes' parts cancel out.
  prove routes.outcomes.sum(outcome => weights.at(outcome))
      + weight_of_parts(nodes, uses, weights, end)
    <= paid_for_leaves(nodes, uses, shares, cut)
  each_threat_pays_its_price(nodes, standing, uses, shares, cut)
}

proof fn fallen_nodes_have_shares(
  routes: Routes,
  standing: [Bool],
  is_choosable: [Bool],
  uses: [Int],
  shares: [Price?],
  cut: [Fault],
  end: Int,
) {
  require is_priced(routes, standing, is_choosable, uses, shares, cut),
    is_choosable_cut(cut, routes, standing, is_choosable)
  require every other: Weights {
    if is_zero_unless(other, standing) { uses_add_up(routes, uses, 0, other) }
  }

  require 0 <= end <= uses.size
  claim have_shares(cut, routes.graph.nodes, uses, shares, end)
  decreases end

  nodes = routes.graph.nodes
  last = end - 1
  if last >= 0 {
    fallen_nodes_have_shares(routes, standing, is_choosable, uses, shares, cut, last)
  }

  threats = count_threats(cut, nodes, standing)

  // If it fell though it's too dear, its parts would weigh more than the cut pays.
  if uses_at(uses, last) > 0
      and not holds(nodes, last, cut)
      and is_too_dear(nodes, standing, shares, last, threats) {
    weights = Weights {
      of: range_list(0, nodes.size).map(at => weight_of(cut, nodes, standing, shares, last, at)),
    }

    price = fault_price * threats + 1
    fallen_parts_weigh_as_much(
      routes, standing, is_choosable, uses, shares, cut, last, weights, last, price,
    )
    cut_pays_up_to(routes, standing, is_choosable, uses, shares, cut, last, weights)
    prove routes.outcomes.sum(outcome => weights.at(outcome)) >= 0
  }
}

proof fn cut_pays_for_outcomes(
  routes: Routes,
  standing: [Bool],
  is_choosable: [Bool],
  uses: [Int],
  shares: [Price?],
  cut: [Fault],
) {
  require is_priced(routes, standing, is_choosable, uses, shares, cut),
    is_choosable_cut(cut, routes, standing, is_choosable)
  require every other: Weights {
    if is_zero_unless(other, standing) { uses_add_up(routes, uses, 0, other) }
  }

  claim every outcome in routes.outcomes {
    if is_marked(standing, outcome) { has_amount(shares, outcome) }
  }

  claim routes.outcomes.sum(outcome => amount_at(shares, outcome))
    <= fault_price * count_threats(cut, routes.graph.nodes, standing)

  nodes = routes.graph.nodes
  weights = Weights {
    of: range_list(0, nodes.size)
      .map(index => weight_of(cut, nodes, standing, shares, nodes.size, index)),
  }

  fallen_nodes_have_shares(routes, standing, is_choosable, uses, shares, cut, nodes.size)
  cut_pays_up_to(routes, standing, is_choosable, uses, shares, cut, nodes.size, weights)
  sum_same(routes.outcomes, outcome => weights.at(outcome), outcome => amount_at(shares, outcome))
}
