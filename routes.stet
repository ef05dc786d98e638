// All the known routes to success, and the rule for which sets of faults cut them.

part proofs/routes

import ./lineage { Fact, Fault, Lineage, Node, count_holding, holds }
import ./scope { Scope }

// The lineages of all successful runs, in one graph, and the node of each run's outcome. Runs only
// share a node if they reached it in the same way, so no route is made up from parts of two runs.
pub type Routes {
  pub readonly graph: Lineage,
  pub readonly outcomes: List<Size>,
  pub readonly scope: Scope,
  // For each node, whether it's a leaf whose fault the scope allows. It's kept, since a scope may
  // have many prefixes to compare a name with.
  pub readonly is_in_scope: List<Bool>,
}
  claim every outcome in @outcomes { outcome < @graph.nodes.size }
  claim @is_in_scope.size == @graph.nodes.size
    and every index, node in @graph.nodes { @is_in_scope[index] == @scope.allows_leaf(node) }
  claim has_last_crashes(@graph.nodes, @graph.nodes.size, @scope.last_crash_step)

pub fn Routes.new(take scope: Scope = Scope.unrestricted()) -> Routes {
  claim identical(result.scope, old scope)
  claim every faults: List<Fault> { result.are_cut_by(faults) }

  Routes { graph: Lineage(), outcomes: [], scope, is_in_scope: [] }
}

// Adds the routes to a run's outcome, and ignores the facts that played no part in it.
pub fn Routes.learn(edit self, run: Lineage, outcome: Fact) {
  require run.has(outcome)
  claim identical(@scope, old @scope)

  // No route is forgotten, and none is invented.
  claim every faults: List<Fault> {
    @are_cut_by(faults)
      == ((old self).are_cut_by(faults) and not holds(run.nodes, outcome.index, faults))
  }

  claim @size() > (old self).size()
    or (@graph.nodes == old @graph.nodes and @outcomes == old @outcomes)

  first_new = @graph.nodes.size
  index = copy_fact(run, outcome, edit @graph)
  @outcomes.push_unique(index)
  spec before = @graph.nodes
  if @scope.last_crash_step is some(last) { add_last_crashes(first_new, last, edit @graph) }
  proof growth_keeps_meaning(before, @graph.nodes)
  for node in @graph.nodes[first_new..] { @is_in_scope.push(@scope.allows_leaf(node)) }
}

// This grows whenever anything new is learned.
pub fn Routes.size(self) -> Size { @graph.nodes.size + @outcomes.size }

// Whether the faults cut every route, and each of them is needed for that.
pub fn Routes.is_minimal_cut(self, faults: [Fault]) -> Bool {
  claim result == (@are_cut_by(faults) and @need_each_of(faults))

  if not @is_cut(faults) { return false }
  for at in 0..faults.size {
    var others = copy faults
    _ = others.remove(at)
    if @is_cut(others) { return false }
  }

  true
}

pub fn Routes.is_cut(self, faults: [Fault]) -> Bool {
  claim result == @are_cut_by(faults)

  not @any_outcome_stands(@graph.standing(faults))
}

// `standing` says for each node whether it holds.
pub fn Routes.any_outcome_stands(self, standing: [Bool]) -> Bool {
  @outcomes.any(outcome => standing[outcome])
}

// Copies a fact and all that supports it, and returns the index of the copy.
fn copy_fact(source: Lineage, fact: Fact, edit target: Lineage) -> Size {
  require source.has(fact)
  claim result < target.nodes.size and (old target.nodes).is_prefix_of(target.nodes)
  claim mean_the_same(source.nodes, fact.index, target.nodes, result)
  claim every index in 0..(old target.nodes).size {
    mean_the_same(old target.nodes, index, target.nodes, index)
  }

  var copies = Map<Size, Size>()
  for index in source.supporting(fact.index) {
    invariant every original, copied in copies {
      copied < target.nodes.size and mean_the_same(source.nodes, original, target.nodes, copied)
    }

    node = source.nodes[index]
    renumbered: Node = match node {
      :derived(needed, parts) => :derived(needed, parts.map(part => copies[part]))
      else => node
    }

    spec before = target.nodes
    added = target.add(renumbered)
    proof growth_keeps_meaning(before, target.nodes)
    proof copy_keeps_meaning(source.nodes, index, target.nodes, added)
    copies[index] = added
  }

  copies[fact.index]
}

// A crash at the last step cuts all the later ones. The search only chooses among leaves, so a
// machine that's needed after that step gets a leaf at it, on which nothing has to rest.
fn add_last_crashes(first_new: Size, last: Int, edit graph: Lineage) {
  proved require first_new <= graph.nodes.size and has_last_crashes(graph.nodes, first_new, last)
  claim (old graph.nodes).is_prefix_of(graph.nodes)
  claim has_last_crashes(graph.nodes, graph.nodes.size, last)

  end = graph.nodes.size
  for index in first_new..end {
    invariant (old graph.nodes).is_prefix_of(graph.nodes)
      and has_last_crashes(graph.nodes, index, last)
    invariant every at in end..graph.nodes.size {
      graph.nodes[at] is :machine(_, step) and step == last
    }

    if graph.nodes[index] is :machine(name, step) and step > last {
      _ = graph.add(:machine(name, last))
    }
  }
}

spec fn has_last_crashes(nodes: [Node], end: Int, last_step: Int?) -> Bool {
  every index, node in nodes {
    if index < end and node is :machine(name, step) and last_step is some(last) and step > last {
      any other in nodes { other is :machine(also, at) and also == name and at == last }
    }
  }
}

pub spec fn Routes.are_cut_by(self, faults: [Fault]) -> Bool {
  every outcome in @outcomes { not holds(@graph.nodes, outcome, faults) }
}

// Leaving out any one of the faults would let a route through.
pub spec fn Routes.need_each_of(self, faults: [Fault]) -> Bool {
  every at in 0..faults.size { not @are_cut_by(faults.without(at)) }
}

spec fn mean_the_same(left: [Node], left_index: Int, right: [Node], right_index: Int) -> Bool {
  every faults: List<Fault> {
    holds(left, left_index, faults) == holds(right, right_index, faults)
  }
}
