// A function that takes a closure is only proved for the closures that it's given. This one can
// answer each run in any way, so it has the claims of find_weakness proved for every system.

import ./faultline { Fault, Outcome, Scope, Verdict }

pub type OutOfOutcomes {}

pub fn search_any_system(
  limit: Size,
  scope: Scope,
  suspects: [List<Fault>],
  take outcomes: List<Outcome>,
) -> Verdict {
  faultline.find_weakness(limit, _ => outcomes.pop() else fail OutOfOutcomes {}, scope, suspects)
}
