// Helpers for other tests, which run a search as a caller would.

import faultline { Fact, Fault, Lineage, Outcome, Scope, Search, Verdict }

// A run that reports its whole lineage, and fails if its faults cut the goal.
pub fn outcome_of(lineage: Lineage, goal: Fact, faults: [Fault]) -> Outcome {
  if lineage.survives(goal, faults) { :succeeded(lineage, goal) } else { :failed }
}

// Drives the search past each weakness, until nothing is left.
pub fn whole_search(take search: Search, run: fn([Fault]) -> Outcome) -> Search {
  while search.propose() is some(faults) { search.report(faults, run(faults)) }
  search
}

// What `find_weakness` returned, and the faults of each run that it made.
pub data Recording { verdict: Verdict, runs: List<List<Fault>> }

pub fn first_weakness(
  limit: Size,
  run: fn([Fault]) -> Outcome,
  scope: Scope = Scope.unrestricted(),
  suspects: [List<Fault>] = [],
) -> Recording {
  var runs = List<List<Fault>>()
  verdict = faultline.find_weakness(limit, scope: scope, suspects: suspects, faults => {
    runs.push(copy faults)
    run(faults)
  })

  Recording { verdict, runs }
}

// The verdict as it prints, and the number of runs.
pub fn Recording.summary(self) -> (Text, Int) { ("{@verdict}", @runs.size) }
