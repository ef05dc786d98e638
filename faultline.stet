// Finds the faults that break a redundant system, by reading why its successful runs succeeded.

pub module

part proofs/verdicts

import ./candidates {
  every_cut_gives_a_candidate, is_candidate, reordered_candidate, worse_faults_cut_too,
}
import ./cuts { Cuts }
import ./fault_sets { are_same_set, is_normal, normalize, one_list_for_each_set }
import ./lineage { holds }
import ./routes { Routes }
import ./scope as scopes

pub type Fault = lineage.Fault
pub type Fact = lineage.Fact
pub type Lineage = lineage.Lineage
pub type Scope = scopes.Scope
pub type BadScope = scopes.BadScope

// How a run went. A success gives its lineage, and the fact in it that counts as success. A run is
// inconclusive if it shows nothing either way, as when the faults couldn't be injected.
pub type Outcome = succeeded(Lineage, Fact) | failed | inconclusive

// What has been reported of a proposal.
pub type Status = pending | succeeded | failed | inconclusive

pub type Verdict =
  // A run with these faults failed.
  | weakness(List<Fault>)
  // No candidate within the scope and the limit is left, and every run succeeded.
  | survived
  // No candidate is left and no run failed, but the runs with these faults showed nothing.
  | inconclusive(List<List<Fault>>)
  // There may be more to propose, or a proposal is still pending.
  | unfinished

Verdict is Shown {
  fn text(self) -> Text {
    match self {
      :weakness(faults) => "weakness: {faults}"
      :survived => "survived"
      :inconclusive(sets) => "inconclusive: {sets}"
      :unfinished => "unfinished"
    }
  }
}

pub type BadReport = not_proposed | already_reported | foreign_fact | impossible_lineage

BadReport is Shown {
  fn text(self) -> Text {
    match self {
      :not_proposed => "those faults were never proposed"
      :already_reported => "a run with those faults has already been reported"
      :foreign_fact => "the Fact belongs to another Lineage"
      :impossible_lineage => "the run succeeded, but its faults cut every route in its lineage"
    }
  }
}

// Calls `run` with one proposal after another, until a run fails or no candidate is left. The
// suspects go first, but not ahead of a smaller candidate, so that the weakness is a smallest one.
pub fn find_weakness<E>(
  limit: Size,
  run: fn([Fault]) -> Outcome fails E,
  scope: Scope = Scope.unrestricted(),
  suspects: [List<Fault>] = [],
) -> Verdict fails E | BadReport {
  claim before try_faults(faults, _) { faults.size <= limit and scope.allows(faults) }
  claim if succeeds and result is :weakness(faults) {
    last try_faults(tried, _) returned :failed and are_same_set(tried, faults)
  }

  claim if succeeds and try_faults returned :failed { result is :weakness(_) }

  // It only fails if `run` does, or if a run gives a lineage that can't be its own.
  claim if fails {
    try_faults failed _
      or any try_faults(tried, _) returned outcome { not outcome.is_possible_with(tried) }
  }

  // An inconclusive run doesn't end the search.
  claim if succeeds { result is not :unfinished }
  claim if succeeds and result is :survived {
    every try_faults(_, _) returned outcome { outcome is :succeeded(_, _) }
  }

  // Whatever allowed faults you choose, some run succeeded by a route that they don't cut.
  claim if succeeds and result is :survived {
    every faults: List<Fault> {
      if faults.size <= limit and scope.allows(faults) {
        any try_faults(_, _) returned outcome { outcome.has_route_past(faults) }
      }
    }
  }

  // The sets are those of the inconclusive runs, and there was at least one.
  claim if succeeds and result is :inconclusive(sets) {
    not sets.is_empty() and every faults: List<Fault> {
      sets.has(faults) == any try_faults(tried, _) returned outcome {
        tried == faults and outcome is :inconclusive
      }
    }
  }

  claim before try_faults(faults, _) {
    every try_faults(earlier, _) returned _ { not are_same_set(earlier, faults) }
  }

  var search = Search(limit, scope, suspects)
  search.is_smallest_first = true
  while search.propose() is some(faults) {
    invariant every _, status in search.trials { status is :succeeded | :inconclusive }
    invariant every try_faults(tried, _) returned outcome {
      search.trials.get(tried) == outcome.status()
    }

    invariant every tried, status in search.trials {
      if status is :inconclusive {
        any try_faults(given, _) returned outcome { given == tried and outcome is :inconclusive }
      }
    }

    invariant every cut: List<Fault> {
      search.routes.are_cut_by(cut)
        or any try_faults(_, _) returned outcome { outcome.has_route_past(cut) }
    }

    outcome = try_faults(faults, run)
    proof one_list_for_each_set(faults, normalize(faults))
    search.report(faults, outcome)
    if outcome is :failed { break }

    // That set may be the smallest weakness, so a suspect has nothing more to wait for.
    if outcome is :inconclusive { search.is_smallest_first = false }
  }

  search.verdict()
}

// A claim can't name the calls of a closure, but it can name this one's.
fn try_faults<E>(faults: [Fault], run: fn([Fault]) -> Outcome fails E) -> Outcome fails E {
  run(faults)
}

// Proposes sets of faults to try, and learns from each run. `trials` has every proposal, in order.
pub type Search {
  pub readonly limit: Size,
  pub readonly trials: Map<List<Fault>, Status>,
  routes: Routes,
  cuts: Cuts,
  suspects: List<List<Fault>>,
  // For each suspect, whether it's known that it can never be proposed from now on.
  is_ruled_out: List<Bool>,
  // Whether a suspect waits while there's a smaller candidate.
  is_smallest_first: Bool = false,
  // The cut that `cuts` gave last. It's kept, since a suspect may be proposed ahead of it.
  latest_cut: List<Fault>? = none,
  // Whether `propose` has run out of candidates since a route was last learned.
  is_exhausted: Bool = false,
}
  claim every faults, _ in @trials {
    faults.size <= @limit and @routes.scope.allows(faults) and is_normal(faults)
  }
  claim @cuts.limit == @limit and @cuts.routes_size <= @routes.size()
  // Faults that a run survived no longer cut every route.
  claim every faults, status in @trials {
    if status is :succeeded { not @routes.are_cut_by(faults) }
  }
  // Each candidate has been proposed, unless the search isn't exhausted and has yet to come to it.
  claim every faults: List<Fault> {
    if is_candidate(faults, @routes) and faults.size <= @limit {
      is_proposed(faults, @trials) or (not @is_exhausted and @has_ahead(faults))
    }
  }
  claim if @latest_cut is some(faults) { is_normal(faults) }
  claim every suspect in @suspects { is_normal(suspect) }
  claim @is_ruled_out.size == @suspects.size and every at, suspect in @suspects {
    if @is_ruled_out[at] { not @is_untried_cut(suspect) }
  }

// The limit is the most faults in any one run, and the scope says which faults they may be. The
// suspects are sets of faults to try first, such as the weaknesses of an earlier search.
pub fn Search.new(
  limit: Size,
  scope: Scope = Scope.unrestricted(),
  suspects: [List<Fault>] = [],
) -> Search {
  claim result.limit == limit and identical(result.routes.scope, scope) and result.trials.is_empty()
  claim every faults: List<Fault> { result.routes.are_cut_by(faults) }
  claim not result.is_smallest_first and result.suspects.size == suspects.size
  claim every at, suspect in suspects { are_same_set(result.suspects[at], suspect) }

  Search {
    limit,
    trials: Map(),
    routes: Routes(scope),
    cuts: Cuts(limit),
    suspects: suspects.map(suspect => normalize(suspect)),
    is_ruled_out: List.filled(suspects.size, false),
  }
}

// Returns the next faults to try. The first proposal is empty, since no route is known yet. Several
// proposals may be pending at once, and reporting one may lead to more after this has returned
// none.
pub fn Search.propose(edit self) -> List<Fault>? {
  claim @limit == old @limit and identical(@routes, old @routes)
  claim @suspects == old @suspects and @is_smallest_first == old @is_smallest_first
  claim if result is some(faults) {
    @routes.are_cut_by(faults) and @routes.need_each_of(faults) and faults.size <= @limit
  }

  claim if result is some(faults) { @routes.scope.allows(faults) }
  claim if result is none { @is_exhausted and @has_proposed_every_candidate() }
  claim if result is some(faults) {
    every earlier, _ in old @trials { not are_same_set(earlier, faults) }
  }

  claim every faults: List<Fault> {
    @trials.get(faults) == if result == faults { Status.pending } else { (old @trials).get(faults) }
  }

  // If a suspect can be proposed, then it is, or one that was listed before it.
  claim every at, suspect in @suspects {
    if not @is_smallest_first and (old self).can_propose(suspect) {
      any earlier in 0..=at { result == @suspects[earlier] }
    }
  }

  // While every run succeeds, the search's own choice is a smallest candidate.
  may_wait = @is_smallest_first and not @suspects.is_empty()
  largest = if may_wait and @own_choice() is some(own) { own.size } else { @limit }
  faults = @next_suspect(largest) else @own_choice() else {
    @is_exhausted = true
    return none
  }

  prove every earlier, _ in @trials { not are_same_set(earlier, faults) } by {
    one_list_for_each_set(earlier, faults)
  }

  @trials[faults] = :pending
  faults
}

// Returns the first suspect that's an untried minimal cut, and has no more than that many faults.
fn Search.next_suspect(edit self, largest: Size) -> List<Fault>? {
  claim identical(self, Search { ..old self, is_ruled_out: @is_ruled_out })
  claim if result is some(faults) { is_normal(faults) and @can_propose(faults) }
  claim every at, suspect in @suspects {
    if suspect.size <= largest and @can_propose(suspect) {
      any earlier in 0..=at { result == @suspects[earlier] }
    }
  }

  for at in 0..@suspects.size {
    invariant identical(self, Search { ..old self, is_ruled_out: @is_ruled_out })
    invariant every earlier in 0..at {
      @suspects[earlier].size > largest or not @can_propose(@suspects[earlier])
    }

    suspect = @suspects[at]
    if @is_ruled_out[at] or suspect.size > largest { continue }

    // No route is ever forgotten, so a set that isn't a cut never will be. But a fault that's spare
    // now may be needed once a fallback is known.
    if not @is_allowed_and_untried(suspect) or not @routes.is_cut(suspect) {
      @is_ruled_out[at] = true
    } else if @routes.is_minimal_cut(suspect) {
      return suspect
    }
  }

  none
}

// Returns the next candidate in the search's own order. It only moves on once that one has been
// proposed, or is no longer a candidate.
fn Search.own_choice(edit self) -> List<Fault>? {
  claim identical(self, Search { ..old self, cuts: @cuts, latest_cut: @latest_cut })
  claim if result is some(faults) { is_normal(faults) and @can_propose(faults) }
  claim if result is none { @has_proposed_every_candidate() }

  // Cuts leaves no candidate out, but it also returns cuts that are repeated or aren't minimal.
  loop {
    if @latest_cut is some(faults)
        and @is_allowed_and_untried(faults)
        and @routes.is_minimal_cut(faults) {
      return faults
    }

    prove every candidate: List<Fault> {
      if @latest_cut is some(faults)
          and is_candidate(candidate, @routes)
          and candidate.size <= @limit
          and are_same_set(faults, candidate) {
        @trials.has(faults)
      }
    } by {
      if @latest_cut is some(faults) { reordered_candidate(candidate, faults, @routes) }
    }

    @latest_cut = @cuts.next(@routes).map(cut => normalize(cut))
    if @latest_cut is none { return none }
  }
}

fn Search.is_allowed_and_untried(self, faults: [Fault]) -> Bool {
  faults.size <= @limit and @routes.scope.is_allowed(faults) and not @trials.has(faults)
}

// Records how a run with a proposal's faults went. They may be given in any order.
pub fn Search.report(edit self, faults: [Fault], outcome: Outcome) fails BadReport {
  spec proposal = normalize(faults)

  claim succeeds == ((old @trials).get(proposal) == :pending and outcome.is_possible_with(proposal))
  claim if fails { identical(self, old self) }
  claim @limit == old @limit and identical(@routes.scope, old @routes.scope)
  claim @suspects == old @suspects and @is_smallest_first == old @is_smallest_first
  claim if succeeds {
    every other: List<Fault> {
      @trials.get(other)
        == if other == proposal { outcome.status() } else { (old @trials).get(other) }
    }
  }

  // From now on a cut also has to cut this run's routes, and nothing else changes.
  claim if succeeds {
    every cut: List<Fault> {
      @routes.are_cut_by(cut) == ((old @routes).are_cut_by(cut) and not outcome.has_route_past(cut))
    }
  }

  tried = normalize(faults)
  status = @trials.get(tried) else fail :not_proposed
  if status is not :pending { fail :already_reported }
  if outcome is :succeeded(run, fact) {
    if not run.has(fact) { fail :foreign_fact }
    if not run.survives(fact, tried) { fail :impossible_lineage }
    @routes.learn(run, fact)
    @is_exhausted = false
  }

  @trials[tried] = outcome.status()
}

// The faults of every run that failed, in the order that they were proposed.
pub fn Search.weaknesses(self) -> List<List<Fault>> {
  claim every faults: List<Fault> { result.has(faults) == (@trials.get(faults) == :failed) }

  @trials_with(:failed)
}

// The suspects that haven't been proposed, whatever the reason, in the order that they were first
// listed. No verdict shows that a run with one of these would succeed.
pub fn Search.unproposed_suspects(self) -> List<List<Fault>> {
  // Each suspect has either been proposed, in some order of its faults, or is listed. Never both.
  claim every suspect in @suspects { result.has(suspect) != is_proposed(suspect, @trials) }
  claim every faults in result { @suspects.has(faults) and is_normal(faults) }
  claim are_in_first_order(result, @suspects)

  var unproposed = Set<List<Fault>>()
  for at, suspect in @suspects {
    invariant every faults: List<Fault> {
      unproposed.has(faults) == (@suspects[..at].has(faults) and not @trials.has(faults))
    }

    invariant are_in_first_order(unproposed.keys(), @suspects)

    if not @trials.has(suspect) { unproposed.add(suspect) }
  }

  prove every suspect in @suspects {
    every tried, _ in @trials { are_same_set(tried, suspect) == (tried == suspect) }
  } by {
    one_list_for_each_set(tried, suspect)
  }

  unproposed.keys()
}

// Says what the search has shown so far. Of several weaknesses, it gives the first.
pub fn Search.verdict(self) -> Verdict {
  claim (result is :weakness(_)) == any _, status in @trials { status is :failed }
  claim if result is :weakness(faults) { @trials.get(faults) == :failed }
  claim (result is :survived)
    == (@is_exhausted and every _, status in @trials { status is :succeeded })

  // No allowed faults, at any allowed steps, could have cut all the routes that were reported.
  claim if result is :survived {
    every faults: List<Fault> {
      if faults.size <= @limit and @routes.scope.allows(faults) { not @routes.are_cut_by(faults) }
    }
  }

  claim if result is :survived | :inconclusive(_) { @has_proposed_every_candidate() }
  claim if result is :unfinished {
    not @is_exhausted or any _, status in @trials { status is :pending }
  }

  claim if result is :inconclusive(sets) {
    @is_exhausted and not sets.is_empty() and every _, status in @trials { status is not :pending }
  }

  claim if result is :inconclusive(sets) {
    every faults: List<Fault> { sets.has(faults) == (@trials.get(faults) == :inconclusive) }
  }

  if @weaknesses().first() is some(faults) { return :weakness(faults) }
  if not @is_exhausted or not @trials_with(:pending).is_empty() { return :unfinished }
  unknown = @trials_with(:inconclusive)
  if not unknown.is_empty() { return :inconclusive(unknown) }
  proof no_cut_is_left(self)
  :survived
}

fn Search.trials_with(self, wanted: Status) -> List<List<Fault>> {
  claim every faults: List<Fault> { result.has(faults) == (@trials.get(faults) == wanted) }

  @trials.filter_map((faults, status) => if status == wanted { copy faults } else { none })
}

fn Outcome.status(self) -> Status {
  claim (result is :failed) == (self is :failed) and result is not :pending
  claim (result is :inconclusive) == (self is :inconclusive)

  match self {
    :succeeded(_, _) => :succeeded
    :failed => :failed
    :inconclusive => :inconclusive
  }
}

spec fn Outcome.has_route_past(self, faults: [Fault]) -> Bool {
  self is :succeeded(run, fact) and holds(run.nodes, fact.index, faults)
}

spec fn Outcome.is_possible_with(self, faults: [Fault]) -> Bool {
  if self is :succeeded(run, fact) { run.has(fact) and @has_route_past(faults) } else { true }
}

spec fn is_proposed(faults: [Fault], trials: Map<List<Fault>, Status>) -> Bool {
  any tried, _ in trials { are_same_set(tried, faults) }
}

// The sets are in the order of their first places in the list, so none of them comes twice.
spec fn are_in_first_order(sets: [List<Fault>], listed: [List<Fault>]) -> Bool {
  every later in 0..sets.size {
    every earlier in 0..later {
      (listed.find(sets[earlier]) else listed.size) < (listed.find(sets[later]) else listed.size)
    }
  }
}

spec fn Search.has_ahead(self, faults: [Fault]) -> Bool {
  @cuts.has_ahead(faults, @routes) or (@latest_cut is some(cut) and are_same_set(cut, faults))
}

spec fn Search.is_untried_cut(self, faults: [Fault]) -> Bool {
  faults.size <= @limit
    and @routes.scope.allows(faults)
    and not @trials.has(faults)
    and @routes.are_cut_by(faults)
}

spec fn Search.can_propose(self, faults: [Fault]) -> Bool {
  @is_untried_cut(faults) and @routes.need_each_of(faults)
}

spec fn Search.has_proposed_every_candidate(self) -> Bool {
  every faults: List<Fault> {
    if is_candidate(faults, @routes) and faults.size <= @limit { is_proposed(faults, @trials) }
  }
}
