// Lower bounds on how many more faults a cut needs, so that hopeless choices can be dropped early.

part proofs/shared_cost

import ./cheapest_parts {
  Amount, amount_at, any_parts_cost_as_much, has_amount, is_cheapest, sum_of_cheapest,
}
import ./lineage { Fault, Node, holds, is_ordered, removes }
import ./marks { earliest_crashes, knock_out }
import ./narrow_routes { ways_to_cut_a_route }
import ./routes { Routes }
import ./threats {
  count_threats, cut_is_a_threat, has_route, is_choosable_cut, is_leaf_of, is_marked, is_supported,
  is_taken_down, is_within,
}
import ./use_counts {
  Weights, are_uses_from, count_machine_uses, count_uses, is_zero_unless, uses_add_up, uses_at,
  uses_of_machine, weight_of_parts,
}

// A price counts fractions of a fault, and a whole one is `fault_price`. Every split rounds down,
// so rounding can only lower the bound. No total is more than the price of all the leaves, which
// fits since there are fewer than 2^32.
type Price = Amount

const fault_price = 1 << 30

// Gives each fault one price, and splits the price of each node among its uses, so that nothing is
// paid for twice. This is exact if no fact is used twice, as in a plain quorum. It counts no
// further than one past `max_faults`, and only returns none if no cut of any size is possible.
pub fn by_shared_cost(
  routes: Routes,
  standing: [Bool],
  is_choosable: [Bool],
  max_faults: Int,
) -> Int? {
  proved require has_route(routes, standing)
  claim every cut: List<Fault> {
    if is_choosable_cut(cut, routes, standing, is_choosable) {
      result is some(fewest) and fewest <= count_threats(cut, routes.graph.nodes, standing)
    }
  }

  nodes = routes.graph.nodes
  uses = count_uses(routes, standing)
  var shares = leaf_shares(nodes, is_choosable, uses)
  is_any_too_dear = add_derived_shares(nodes, standing, uses, max_faults, edit shares)

  prove every cut: List<Fault> {
    if is_choosable_cut(cut, routes, standing, is_choosable)
        and (count_threats(cut, nodes, standing) <= max_faults or not is_any_too_dear) {
      (every outcome in routes.outcomes {
        if is_marked(standing, outcome) { has_amount(shares, outcome) }
      })
        and routes.outcomes.sum(outcome => amount_at(shares, outcome))
          <= fault_price * count_threats(cut, nodes, standing)
    }
  } by {
    cut_pays_for_outcomes(routes, standing, is_choosable, uses, shares, cut)
  }

  var cost = 0
  for at, outcome in routes.outcomes {
    invariant cost == routes.outcomes[..at].sum(done => amount_at(shares, done))

    if not standing[outcome] { continue }
    cost += shares[outcome] else return if is_any_too_dear { max_faults + 1 } else { none }
  }

  min(cost.ceil_div(fault_price), max_faults + 1)
}

// What one use of each leaf pays for cutting it. It's none if no choosable fault would.
fn leaf_shares(nodes: [Node], is_choosable: [Bool], uses: [Int]) -> List<Price?> {
  proved require nodes.all_distinct(node => node) and every count in uses { count >= 0 }
  claim result.size == nodes.size
  claim every index in 0..nodes.size { is_priced_leaf(nodes, is_choosable, uses, result, index) }
  claim every index in 0..nodes.size {
    if has_amount(result, index) {
      uses_at(uses, index) > 0 and nodes[index] is not :derived(_, _)
    }
  }

  machine_uses = count_machine_uses(nodes, uses)
  first_crashes = earliest_crashes(nodes, is_choosable)
  var shares = List<Price?>.filled(nodes.size, none)
  for index, node in nodes {
    invariant shares.size == nodes.size
    invariant every at in 0..index { is_priced_leaf(nodes, is_choosable, uses, shares, at) }
    invariant every at in 0..nodes.size {
      if has_amount(shares, at) {
        at < index and uses_at(uses, at) > 0 and nodes[at] is not :derived(_, _)
      }
    }

    if uses[index] == 0 { continue }
    match node {
      :message(_) => if is_choosable[index] {
        proof message_share_is_fair(nodes, uses, index)
        shares[index] = fault_price / uses[index]
      }
      // One crash cuts many steps, so they all share its price.
      :machine(name, step) => if first_crashes.get(name) is some(first) and first <= step {
        shares[index] = fault_price / machine_uses[name]
        proof machine_share_is_fair(nodes, uses, index, name, machine_uses[name])
      }
      :derived(_, _) => {}
    }
  }

  shares
}

// Prices each derived node at the cheapest of its parts that would be enough to cut it. One
// that's over `max_faults` gets no share, since it would look cheap to each of many uses. Returns
// whether there was such a node.
fn add_derived_shares(
  nodes: [Node],
  standing: [Bool],
  uses: [Int],
  max_faults: Int,
  edit shares: List<Price?>,
) -> Bool {
  proved require is_ordered(nodes) and is_supported(nodes, standing) and shares.size == nodes.size
  proved require every index in 0..nodes.size {
    if uses_at(uses, index) > 0 { standing[index] }
  }

  proved require every index, node in nodes {
    if node is :derived(_, _) { shares[index] is none }
  }

  claim shares.size == nodes.size
  claim every index, node in nodes {
    if not (uses_at(uses, index) > 0 and node is :derived(_, _)) {
      shares[index] == (old shares)[index]
    }
  }

  claim every index in 0..nodes.size {
    is_priced_derived(nodes, standing, uses, shares, index)
      or (result and is_too_dear(nodes, standing, shares, index, max_faults))
  }

  var scratch = List<Price>(), is_any_too_dear = false
  for index, node in nodes {
    // A node's parts come before it, so a later share doesn't change its price.
    invariant every at in 0..index {
      is_priced_derived(nodes, standing, uses, shares, at)
        or (is_any_too_dear and is_too_dear(nodes, standing, shares, at, max_faults))
    }

    if uses[index] > 0 and node is :derived(needed, parts) {
      to_cut = parts.count(part => standing[part]) - needed + 1
      price = sum_of_cheapest(parts, to_cut, shares, edit scratch) else continue
      if price.ceil_div(fault_price) > max_faults {
        is_any_too_dear = true
      } else {
        spec before = shares
        shares[index] = price / uses[index]
        prove is_priced_derived(nodes, standing, uses, shares, index)
        prove every at in 0..index {
          if is_priced_derived(nodes, standing, uses, before, at) {
            is_priced_derived(nodes, standing, uses, shares, at)
          }
        }

        prove every at in 0..index {
          if is_too_dear(nodes, standing, before, at, max_faults) {
            is_too_dear(nodes, standing, shares, at, max_faults)
          }
        }
      }
    }
  }

  is_any_too_dear
}

// Whether it finds more than `count` routes of which no fault cuts two, so that each needs its own.
// This suits routes that cross often, as in gossip, where a shared price is spread too thin.
pub fn has_more_separate_routes(
  routes: Routes,
  standing: [Bool],
  is_choosable: [Bool],
  count: Int,
) -> Bool {
  proved require has_route(routes, standing)
  claim every cut: List<Fault> {
    if result and is_choosable_cut(cut, routes, standing, is_choosable) {
      count_threats(cut, routes.graph.nodes, standing) > count
    }
  }

  nodes = routes.graph.nodes
  var untouched = copy standing
  for found in 0..count {
    invariant has_route(routes, untouched) and is_within(untouched, standing)
    invariant every cut: List<Fault> {
      if is_choosable_cut(cut, routes, standing, is_choosable) {
        count_threats(cut, nodes, untouched) + found <= count_threats(cut, nodes, standing)
      }
    }

    spec before = untouched
    knock_out(nodes, ways_to_cut_a_route(routes, untouched, is_choosable), edit untouched)
    prove every cut: List<Fault> {
      if is_choosable_cut(cut, routes, standing, is_choosable) {
        count_threats(cut, nodes, untouched) < count_threats(cut, nodes, before)
      }
    }

    if not routes.any_outcome_stands(untouched) { return false }
  }

  prove every cut: List<Fault> {
    if routes.are_cut_by(cut) { count_threats(cut, nodes, untouched) > 0 }
  } by {
    cut_is_a_threat(cut, routes, untouched)
  }

  true
}
