// Searches for small sets of faults that cut every known route.
//
// A sweep is a depth-first search. At each point it picks one route that's still standing, and
// tries in turn each fault that would cut it. A sweep is resumed where it left off, even if routes
// were learned meanwhile, since starting over for each cut would redo nearly all of its work. That
// can miss cuts, so a size is only finished by a sweep during which nothing was learned.
//
// Here a fault is the index of a leaf: losing that message, or crashing that machine at that step.

import ./bounds
import ./lineage { Fault, Node }
import ./narrow_routes { ways_to_cut_a_route }
import ./routes { Routes }

pub type Cuts {
  limit: Size,
  // The most faults that this sweep puts together.
  size: Size = 0,
  // How many outcomes were known when this sweep began.
  outcome_count: Size = 0,
  // Whether this sweep gave up anywhere for lack of faults, so that a larger size might find more.
  needs_more_faults: Bool = false,
  path: List<Choice> = [],
  progress: Progress = :arrived,
}

// Whether the point that `path` leads to has been looked at, or the whole sweep has.
type Progress = arrived | visited | swept

// The options before `at` are ruled out further down, so a sweep reaches no set twice.
type Choice { options: List<Size>, at: Size = 0 }

pub fn Cuts.new(limit: Size) -> Cuts { Cuts { limit } }

// Returns a cut, which may have a fault to spare or have been returned before. By the time it
// returns none, it has returned every minimal cut of these routes that's within the limit.
pub fn Cuts.next(edit self, routes: Routes) -> List<Fault>? {
  loop {
    match @progress {
      :arrived => if @visit(routes) is some(cut) { return cut }
      :visited => @move_on()
      :swept => if not @begin_sweep(routes) { return none }
    }
  }
}

// Returns false if another sweep would find nothing new.
fn Cuts.begin_sweep(edit self, routes: Routes) -> Bool {
  if routes.outcomes.size == @outcome_count {
    if @size == @limit or not @needs_more_faults { return false }
    @size += 1
  }

  @outcome_count = routes.outcomes.size
  @needs_more_faults = false
  @progress = :arrived
  true
}

// Returns the chosen faults if they're a cut, and otherwise goes a level deeper if it can.
fn Cuts.visit(edit self, routes: Routes) -> List<Fault>? {
  @progress = :visited
  chosen = @path.map(choice => choice.options[choice.at]).sorted()
  faults = chosen.map(leaf => fault_at(routes.graph.nodes[leaf]))
  standing = routes.graph.standing(faults)
  if not routes.outcomes.any(outcome => standing[outcome]) { return faults }

  if chosen.size == @size {
    @needs_more_faults = true
    return none
  }

  is_allowed = @allowed_faults(routes.graph.nodes, faults)
  fewest = bounds.by_shared_cost(routes, standing, is_allowed) else return none
  spare = @size - chosen.size
  if fewest > spare or bounds.has_more_separate_routes(routes, standing, is_allowed, spare) {
    @needs_more_faults = true
    return none
  }

  @path.push(Choice { options: ways_to_cut_a_route(routes, standing, is_allowed) })
  @progress = :arrived
  none
}

fn Cuts.move_on(edit self) {
  edit choice = @path.last() else {
    @progress = :swept
    return
  }

  if choice.at + 1 < choice.options.size {
    choice.at += 1
    @progress = :arrived
  } else {
    _ = @path.pop()
  }
}

// Says for each node whether it's a fault that may still join the chosen ones.
fn Cuts.allowed_faults(self, nodes: [Node], chosen: [Fault]) -> List<Bool> {
  var is_allowed = nodes.map(node => match node {
    :message(_) => true
    // If a machine crashed twice, the later crash could be left out.
    :machine(name, _) => not chosen.any(fault => fault is :crash(crashed, _) and crashed == name)
    :derived(_, _) => false
  })

  for choice in @path {
    for leaf in choice.options[..choice.at + 1] { is_allowed[leaf] = false }
  }

  is_allowed
}

fn fault_at(leaf: Node) -> Fault {
  match leaf {
    :message(name) => :lose(name)
    :machine(name, step) => :crash(name, step)
    :derived(_, _) => panic("only a leaf is chosen as a fault")
  }
}
