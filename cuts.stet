// Searches for small sets of faults that cut every known route.
//
// A sweep is a depth-first search. At each point it picks one route that's still standing, and
// tries in turn each fault that would cut it. A sweep is resumed where it left off, even if routes
// were learned meanwhile, since starting over for each cut would redo nearly all of its work. That
// can miss cuts, so a size is only finished by a sweep during which nothing was learned.
//
// Here a fault is the index of a leaf: losing that message, or crashing that machine at that step.

part proofs/cuts

import ./budgets { Budget }
import ./candidates { candidate_crashes_a_machine_once, candidate_has_no_smaller_cut, is_candidate }
import ./dead_ends { is_dead_end }
import ./fault_sets { are_same_set }
import ./first_crashes { first_crashes_first }
import ./forks { Fork }
import ./lineage { Fault, Node }
import ./routes { Routes }
import ./scope { Kind, Tally, is_of_kind }
import ./small_cuts { SmallCuts }
import ./threats {
  are_standing, count_threats, count_threats_of, cut_is_a_threat, has_room_for, has_route, is_among,
  is_choosable_cut, is_leaf_of, is_marked, is_threat,
}

// A check for a dead end takes as long as a few points of a sweep do, and so does each split in it.
// Allowing one for this many points keeps those that fail cheap. It only affects speed.
const points_per_check = 64

pub type Cuts {
  pub readonly limit: Size,
  // The most faults that this sweep puts together.
  size: Size = 0,
  // The size of the routes when this sweep began.
  pub readonly routes_size: Size = 0,
  // Whether this sweep gave up anywhere for lack of faults, so that a larger size might find more.
  needs_more_faults: Bool = false,
  path: List<Choice> = [],
  progress: Progress = :arrived,
  // How many points have been visited or dropped.
  points: Size = 0,
  // The cuts found so far. They're forgotten after a sweep during which a route was learned.
  small_cuts: SmallCuts = SmallCuts(),
}
  claim chooses_no_leaf_twice(@path)
  claim @progress is not :swept or @path.is_empty()

// Whether the point that `path` leads to has been looked at, or the whole sweep has.
type Progress = arrived | visited | swept

// What has come of one move.
type Advance = found(List<Fault>) | searching | finished

// At a point of the sweep, the chosen faults are a cut, or else they're as many as the sweep puts
// together, or else another can join them.
type Point = cut(List<Fault>) | full | fork(Fork)

// The options before `at` are ruled out further down, so a sweep reaches no set twice.
type Choice {
  options: List<Size>,
  at: Size = 0,
  // The count of points when this choice was made.
  first_point: Size,
  // How many points have to be below it before the rest of it is checked for a dead end.
  next_check: Int = points_per_check,
}

pub fn Cuts.new(limit: Size) -> Cuts {
  claim result.limit == limit and result.routes_size == 0
  claim every routes: Routes {
    every cut: List<Fault> { result.has_ahead(cut, routes) }
  }

  Cuts { limit }
}

// Whether the search has yet to come to these faults, if they're a candidate within the limit.
pub spec fn Cuts.has_ahead(self, cut: [Fault], routes: Routes) -> Bool {
  routes.size() != @routes_size
    or (@needs_more_faults and cut.size > @size)
    or (@progress is :arrived and leads_to(@path, @path.size, cut, routes.graph.nodes))
    or will_lead_to(@path, cut, routes.graph.nodes)
}

pub spec fn Cuts.owes(self, cut: [Fault], routes: Routes) -> Bool {
  is_candidate(cut, routes) and cut.size <= @limit and @has_ahead(cut, routes)
}

// Returns a cut, which may have a fault to spare or have been returned before. By the time it
// returns none, it has returned every minimal cut of these routes that's within the limit.
pub fn Cuts.next(edit self, routes: Routes) -> List<Fault>? {
  claim @limit == old @limit and (@routes_size == old @routes_size or @routes_size == routes.size())

  // A candidate that was ahead is either returned or still ahead, and none is left at the end.
  claim every cut: List<Fault> {
    if (old self).owes(cut, routes) {
      result is some(found) and (are_same_set(found, cut) or @has_ahead(cut, routes))
    }
  }

  loop {
    invariant every cut: List<Fault> {
      if (old self).owes(cut, routes) { @owes(cut, routes) }
    }

    match @advance(routes) {
      :found(cut) => return cut
      :searching => {}
      :finished => return none
    }
  }
}

// Makes one move: it visits a point, or leaves one, or begins a sweep.
fn Cuts.advance(edit self, routes: Routes) -> Advance {
  match @progress {
    :arrived => if @visit(routes) is some(cut) { return :found(cut) }
    :visited => {
      @drop_dead_end(routes)
      @move_on()
    }
    :swept => if not @begin_sweep(routes) { return :finished }
  }

  :searching
}

// Returns false if another sweep would find nothing new.
fn Cuts.begin_sweep(edit self, routes: Routes) -> Bool {
  proved require @progress is :swept
  claim every cut: List<Fault> {
    if (old self).owes(cut, routes) { result and @has_ahead(cut, routes) }
  }

  if routes.size() == @routes_size {
    caps = routes.scope.caps
    if @size == @limit or @size >= caps.crashes + caps.losses or not @needs_more_faults {
      return false
    }

    @size += 1
  } else if @small_cuts.fewest_faults is some(fewest) {
    // The new routes may have other small cuts, which a large sweep has to know of first.
    @size = fewest
    @small_cuts = SmallCuts()
  }

  @routes_size = routes.size()
  @needs_more_faults = false
  @progress = :arrived
  true
}

// Returns the chosen faults if they're a cut, and otherwise goes a level deeper if it can.
fn Cuts.visit(edit self, routes: Routes) -> List<Fault>? {
  claim @limit == old @limit and @routes_size == old @routes_size
  claim every cut: List<Fault> {
    if (old self).owes(cut, routes) {
      (result is some(found) and are_same_set(found, cut)) or @has_ahead(cut, routes)
    }
  }

  @progress = :visited
  @points += 1
  match @point(routes) {
    :cut(faults) => {
      @small_cuts.add(@chosen_leaves())
      return faults
    }
    :full => @needs_more_faults = true
    :fork(fork) => {
      options = fork.options(routes, @small_cuts.has_one_below(@size))
      if options.needs_more_faults { @needs_more_faults = true }
      if not options.leaves.is_empty() {
        ordered = @in_order(options.leaves, routes.graph.nodes)
        @path.push(Choice { options: ordered, first_point: @points })
        @progress = :arrived
      }
    }
  }

  none
}

// Getting past the smaller cuts of a chain is only quick from its first link on. So while there are
// any, no crash is moved ahead.
fn Cuts.in_order(self, options: [Size], nodes: [Node]) -> List<Size> {
  claim every option in options { result.has(option) }
  claim every option in result { options.has(option) }

  latest = @chosen_leaves().last()
  if @small_cuts.has_one_below(@size) { return @small_cuts.in_order(options, latest) }
  @small_cuts.in_order(first_crashes_first(options, nodes), latest)
}

// Works out the point that the path leads to.
fn Cuts.point(self, routes: Routes) -> Point {
  claim if result is :fork(fork) {
    has_route(routes, fork.standing)
      and are_standing(fork.standing, routes.graph.nodes, fork.chosen)
      and every choice in @path { not is_marked(fork.is_choosable, choice.leaf()) }
  }

  claim every cut: List<Fault> {
    if @is_above(cut, routes) {
      match result {
        :cut(faults) => are_same_set(faults, cut)
        :full => cut.size > @size
        :fork(fork) =>
          fork.leads_to(cut, routes) and (fork.can_afford(cut, routes) or cut.size > @size)
      }
    }
  }

  nodes = routes.graph.nodes
  chosen = @chosen_faults(nodes)
  standing = routes.graph.standing(chosen)
  if not routes.any_outcome_stands(standing) {
    prove every cut: List<Fault> {
      if @is_above(cut, routes) { are_same_set(chosen, cut) }
    } by {
      candidate_has_no_smaller_cut(cut, chosen, routes)
    }

    return :cut(chosen)
  }

  prove every cut: List<Fault> {
    if @is_above(cut, routes) {
      1 <= count_threats(cut, nodes, standing) <= cut.size - chosen.size
    }
  } by {
    threats_come_on_top(routes, chosen, standing, cut)
  }

  if chosen.size == @size { return :full }

  room = routes.scope.room_after(chosen)
  prove every cut: List<Fault> {
    if @is_above(cut, routes) { has_room_for(room, cut, nodes, standing) }
  } by {
    threats_of_kind_come_on_top(:crash, nodes, chosen, standing, cut)
    threats_of_kind_come_on_top(:loss, nodes, chosen, standing, cut)
  }

  is_choosable = @choosable_faults(routes, chosen, room)
  prove every cut: List<Fault> {
    if @is_above(cut, routes) { is_choosable_cut(cut, routes, standing, is_choosable) }
  } by {
    rest_is_choosable(routes, @path, chosen, room, standing, is_choosable, cut)
  }

  budget = Budget { room, total: @size - chosen.size }
  :fork(Fork { chosen, standing, is_choosable, budget })
}

spec fn Cuts.is_above(self, cut: [Fault], routes: Routes) -> Bool {
  is_candidate(cut, routes) and leads_to(@path, @path.size, cut, routes.graph.nodes)
}

fn Cuts.chosen_leaves(self) -> List<Size> { @path.map(choice => choice.options[choice.at]) }

fn Cuts.chosen_faults(self, nodes: [Node]) -> List<Fault> {
  proved require nodes.all_distinct(node => node)
  claim are_chosen(result, @path, nodes)

  sorted = @chosen_leaves().sorted()
  prove sorted.all_distinct(leaf => leaf)
  faults = sorted.map(leaf => fault_at(nodes[leaf]))
  prove every at, fault in faults { is_leaf_of(fault, nodes, sorted[at]) }
  faults
}

// Drops the rest of the latest choice if that leads to no cut, as it may not once more routes are
// known. A long log has thousands of options, so this is asked again each time the work doubles.
fn Cuts.drop_dead_end(edit self, routes: Routes) {
  claim @limit == old @limit and @routes_size == old @routes_size and @progress == old @progress
  claim every cut: List<Fault> {
    if (old self).owes(cut, routes) { @has_ahead(cut, routes) }
  }

  // The options may still lead to larger cuts, so a larger sweep has to be due already.
  if not @needs_more_faults { return }
  var choice = @path.pop() else return
  points_below = @points - choice.first_point
  untried = choice.options.size - choice.at - 1
  if untried > 0 and points_below >= choice.next_check {
    choice.next_check = 2 * points_below
    max_splits = points_below / points_per_check
    if @is_dead_end_without(choice.options[..choice.at + 1], routes, max_splits) {
      choice.options.truncate(choice.at + 1)
      @points += untried
    }
  }

  @path.push(choice)
}

// Whether it finds that each candidate of this sweep, below this point, has one of those leaves.
fn Cuts.is_dead_end_without(self, tried: [Size], routes: Routes, max_splits: Size) -> Bool {
  claim every cut: List<Fault> {
    if result and @is_above(cut, routes) and cut.size <= @size {
      any leaf in tried { is_among(cut, routes.graph.nodes, leaf) }
    }
  }

  :fork(fork) = @point(routes) else return false
  var is_choosable = copy fork.is_choosable
  for at, leaf in tried {
    invariant every other in 0..fork.is_choosable.size {
      is_choosable[other] == (fork.is_choosable[other] and not tried[..at].has(other))
    }

    is_choosable[leaf] = false
  }

  var splits_left = max_splits
  is_dead_end(routes, fork.standing, is_choosable, fork.budget, edit splits_left)
}

fn Cuts.move_on(edit self) {
  proved require @progress is :visited
  claim @limit == old @limit and @routes_size == old @routes_size
  claim every routes: Routes {
    every cut: List<Fault> {
      if (old self).has_ahead(cut, routes) { @has_ahead(cut, routes) }
    }
  }

  edit choice = @path.last() else {
    @progress = :swept
    return
  }

  if choice.at + 1 < choice.options.size {
    choice.at += 1
    @progress = :arrived
  } else {
    _ = @path.pop()
  }
}

// Says for each node whether it's a fault that may still join the chosen ones.
fn Cuts.choosable_faults(self, routes: Routes, chosen: [Fault], room: Tally) -> List<Bool> {
  claim are_choosable(result, @path, routes, chosen, room)

  nodes = routes.graph.nodes
  var is_choosable = List.filled_by(
    nodes.size,
    leaf => routes.is_in_scope[leaf] and match nodes[leaf] {
      :message(_) => room.losses > 0
      // If a machine crashed twice, the later crash could be left out.
      :machine(name, _) => room.crashes > 0
        and not chosen.any(fault => fault is :crash(crashed, _) and crashed == name)
      :derived(_, _) => false
    },
  )

  for choice in @path {
    spec before = is_choosable
    for at, leaf in choice.options[..choice.at + 1] {
      invariant every other in 0..before.size {
        is_choosable[other]
          == (before[other] and every done in 0..at { choice.options[done] != other })
      }

      is_choosable[leaf] = false
    }
  }

  is_choosable
}

fn fault_at(leaf: Node) -> Fault {
  match leaf {
    :message(name) => :lose(name)
    :machine(name, step) => :crash(name, step)
    :derived(_, _) => panic("only a leaf is chosen as a fault")
  }
}
