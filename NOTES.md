# Notes

## Open questions about the spec
- **Which faults are there?** The spec names messages and machines. Here a fault is a lost message, or a machine that crashes at a step and stays down. There are no restarts, delays or partitions, though a caller can name any on/off fault as if it were a message.
- **Is the limit on one run, or on the whole search?** It's taken to be the most faults in one run. A crash and a lost message each count as one.
- **May a fallback be combined with part of another run?** No. Only whole routes that one run reported count as known. This can cost runs, but mixing them could hide a weakness.
- **What if a run neither succeeds nor fails?** The spec has no such case. Here it can be reported as inconclusive, which keeps the verdict from being "survived".
- **May one run's lineage be built from several Lineages?** No. A Fact that's given to another Lineage's method is taken for a bug in the caller, and panics. There's no way to merge two.
- **Should a fallback that covers an early crash be trusted to cover a later one?** It is, since the spec only allows proposals that cut every known route. So if a backup takes over when the primary is down from the start, but not when it dies halfway through, the verdict is "survived". The alternative is to run the later crash too, which breaks rule 1.
- **Should an inconclusive set be tried again, or with more faults?** It isn't, by rules 2 and 3. So one flaky run can hide a weakness that contains its faults, though the verdict then says "inconclusive".
- **How large may a lineage be?** The spec gives no sizes, and `propose` has no limit on its work. README.md lists the shapes that are slow. The alternative is a limit on work, with a verdict that says it ran out.

## What must always hold
1. Every proposal cuts all the routes to success that have been reported so far.
2. No proposal has a fault that could be left out.
3. I'm never asked to try the same faults twice, in any order.
4. No proposal has more faults than my limit.
5. A weakness is only reported after a run with exactly those faults failed.
6. I'm only told that my system survived when no candidate within the limit is left to try.
7. A Fact from another Lineage never stands in for a different fact: `report` refuses it, and Lineage's methods panic.

## Other rules
- A proposal is minimal for the routes known when it's made. Later reports don't withdraw one that's pending.
- A crash is only proposed at a step of that machine that some reported outcome rests on, even if only by an alternative that could never hold. Crashes of one machine at two steps are different faults.
- A proposal lists lost messages first and then crashes, each by name.
- While a failed or inconclusive set still cuts every route, no set that contains it is proposed.
- A Fact from another Lineage is accepted if this one has the same fact in the same position, as a copy of a Lineage does.
