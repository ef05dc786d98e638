# Notes

## Open questions about the spec
- **Which faults are there?** The spec names messages and machines. Here a fault is a lost message, or a machine that crashes at a step and stays down. There are no restarts, delays or partitions, though a caller can name any on/off fault as if it were a message.
- **Is the limit on one run, or on the whole search?** It's taken to be the most faults in one run. A crash and a lost message each count as one.

## What must always hold
1. Every proposal cuts all the routes to success that have been reported so far.
2. No proposal has a fault that could be left out.
3. I'm never asked to try the same faults twice, in any order.
4. No proposal has more faults than my limit.
5. A weakness is only reported after a run with exactly those faults failed.
6. I'm only told that my system survived when no candidate within the limit is left to try.
