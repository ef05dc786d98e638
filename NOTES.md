# Notes

## Open questions about the spec
None.

## What must always hold
A set of faults is *allowed* if it's within both my scope and my limit. Only allowed sets are candidates. These rules hold for my suspects too.

1. Every proposal cuts all the routes to success that have been reported so far.
2. No proposal has a fault that could be left out.
3. I'm never asked to try the same faults twice, in any order.
4. No proposal has more faults than my limit, and I'm never asked to try a set that my scope rules out.
5. A weakness is only reported after a run with exactly those faults failed in this search.
6. I'm only told that my system survived when no candidate is left to try, and no allowed set, at any allowed steps, would cut all the reported routes.
7. A Fact from another Lineage never stands in for a different fact: `report` refuses it, and Lineage's methods panic.
8. No allowed candidate is missed, however the search saves time, and whatever suspects I give.
9. If no run was inconclusive, the weakness from `find_weakness` is a smallest allowed one.
10. Each of my suspects has either been proposed or is among a Search's `unproposed_suspects()`, and never both.

## Other rules
- A fault is a lost message, or a machine that crashes at a step and stays down. There are no restarts, delays or partitions.
- The limit is on one run, and a crash and a lost message each count as one.
- A scope is fixed when the search begins. Each part of it is optional, and they all apply together.
  - A protected machine never crashes, and a protected message is never lost. Names and prefixes are compared byte for byte, and machines and messages are separate.
  - The caps on crashes and on lost messages are on one run. A cap above the limit changes nothing.
  - The first and last steps for crashes are inclusive, and don't affect lost messages. A first step after the last is refused when the scope is made, so starting a search can't fail.
  - A set that the scope rules out never counts as inconclusive, and doesn't stand in the way of survived.
- Suspects are sets of faults that I list when the search begins. After the run with no faults, each proposal is the first of them that rules 1 to 4 permit, and only if there's none is it the search's own choice.
  - The order of a suspect's faults doesn't matter, and a fault or a suspect that's listed twice counts once.
  - A suspect that isn't allowed, or that a reported route gets past, is skipped. That's no error, and it doesn't count as inconclusive or stand in the way of survived.
  - A suspect with a fault to spare waits until the reported routes need all its faults, which may be never. It's never trimmed, and it doesn't hold up the suspects after it.
  - In `find_weakness`, a suspect also waits while there's a smaller candidate, unless a run has been inconclusive.
  - I can ask a Search at any time for the suspects that it hasn't proposed, whatever the reason, and asking changes nothing. They come in the order that I first listed them, each once, with their faults listed as a proposal's are. A pending suspect counts as proposed.
- Routes of different runs aren't mixed. Only whole routes that one run reported count as known.
- A proposal is minimal for the routes known when it's made. Later reports don't withdraw one that's pending.
- A suspect's crashes are proposed at the steps that I gave. Any other crash is only proposed at a step of that machine that some reported outcome rests on, even if only by an alternative that could never hold. The one exception is the scope's last step, if an outcome rests on that machine after it. Crashes of one machine at two steps are different faults.
- Among its own choices, the search favors the earliest crash of a machine that could cut a route at more than three steps. It doesn't while a smaller candidate is pending, failed or inconclusive.
- The order in which a run makes its facts has no effect on the search.
- A proposal lists lost messages first and then crashes, each by name.
- A failed or inconclusive set is never tried again, and while it still cuts every route, no set that contains it is proposed. So a caller with flaky runs retries before reporting.
- A Fact from another Lineage is accepted if this one has the same fact in the same position, as a copy of a Lineage does.
- Lineages can't be merged, and callers can't compare Facts.
- The package gives faults no form for saving.
- `propose` has no limit on its work. But these searches take two seconds at most in a built program:
  - A replicated log with any minority as the limit, on 5 machines with 1,000 entries, 7 with 50 or 9 with 10. Its copies may need acknowledgements, and each entry may rest on the one before.
  - A log of 5 machines and 200 entries, with limit 3. Also a whole Search of it with limit 2, if one entry has no copy to spare.
  - A whole Search of a chain of 30 links that are each sent twice, with limit 8 or 12.
  - A log of 5 machines and 100 entries, whose copies are each sent three times. That's with limit 4 and caps of 2 crashes and 2 losses, or limit 5 and caps of 2 and 3.
- These calls of `find_weakness` take ten seconds at most in a built program, not counting my own runs, whatever my machines and messages are called:
  - A log that falls back to a standby cluster. That's 3 machines a cluster and 1,000 entries, with limit 3 or 4, or 5 and 100, with limit 5 or 6.
  - A log whose runs report only the majority that they waited for, or whose leader fails over. That's with the largest minority as the limit, on 5 machines with 1,000 entries, 7 with 50 or 9 with 10, or with limit 3 on 5 with 200.
  - The log above whose copies are sent three times, with the same limits and caps, if each send names its receiver, at the entry's step or at one of its own.
