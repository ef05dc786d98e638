# Notes

## Open questions about the spec
None.

## What must always hold
A set of faults is *allowed* if it's within both my scope and my limit. Only allowed sets are candidates. These rules hold for my suspects too.

1. Every proposal cuts all the routes to success that have been reported so far.
2. No proposal has a fault that could be left out.
3. I'm never asked to try the same faults twice, in any order.
4. Every proposal is allowed.
5. A weakness is only reported after a run with exactly those faults failed in this search.
6. I'm only told that my system survived when no candidate is left to try, and no allowed set, at any allowed steps, would cut all the reported routes.
7. A Fact from another Lineage never stands in for a different fact: `report` refuses it, and Lineage's methods panic.
8. No allowed candidate is missed, however the search saves time, and whatever suspects I give.
9. If no run was inconclusive, the weakness from `find_weakness` is a smallest allowed one.
10. Each of my suspects has either been proposed or is among a Search's `unproposed_suspects()`, and never both.

## Other rules
- A set that the scope rules out, or a suspect that's skipped, is no error. It doesn't count as inconclusive, or stand in the way of survived.
- Routes of different runs aren't mixed. Only whole routes that one run reported count as known.
- A proposal is minimal for the routes known when it's made. Later reports don't withdraw one that's pending, and it can still be reported as failed.
- A suspect's crashes are proposed at the steps that I gave. Any other crash is only proposed at a step of that machine that some reported outcome rests on, even if only by an alternative that could never hold. The one exception is the scope's last step, if an outcome rests on that machine after it. Crashes of one machine at two steps are different faults.
- Among its own choices, the search favors the earliest crash of a machine that could cut a route at more than three steps. It doesn't while a smaller candidate is pending, failed or inconclusive.
- A failed or inconclusive set is never tried again, and while it still cuts every route, no set that contains it is proposed. So a caller with flaky runs retries before reporting.
- A Fact from another Lineage is accepted if this one has the same fact in the same position, as a copy of a Lineage does. Lineages can't be merged, and callers can't compare Facts.
- The package gives faults no form for saving.
- `propose` has no limit on its work. But these searches take two seconds at most in a built program:
  - A replicated log with any minority as the limit, on 5 machines with 1,000 entries, 7 with 50 or 9 with 10. Its copies may need acknowledgements, and each entry may rest on the one before.
  - A log of 5 machines and 200 entries, with limit 3. Also a whole Search of it with limit 2, if one entry has no copy to spare.
  - A whole Search of a chain of 30 links that are each sent twice, with limit 8 or 12.
  - A log of 5 machines and 100 entries, whose copies are each sent three times. That's with limit 4 and caps of 2 crashes and 2 losses, or limit 5 and caps of 2 and 3.
- These calls of `find_weakness` take ten seconds at most in a built program, not counting my own runs, whatever my machines and messages are called:
  - A log that falls back to a standby cluster. That's 3 machines a cluster and 1,000 entries, with limit 3 or 4, or 5 and 100, with limit 5 or 6.
  - A log whose runs report only the majority that they waited for, or whose leader fails over. That's with the largest minority as the limit, on 5 machines with 1,000 entries, 7 with 50 or 9 with 10, or with limit 3 on 5 with 200.
  - The log above whose copies are sent three times, with the same limits and caps, if each send names its receiver, at the entry's step or at one of its own.
