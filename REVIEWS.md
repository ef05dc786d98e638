# Reviews

## 2027-01-08, at 758d35c
Three bugs, all of them searches that take minutes. I saw no panic, and no proposal or verdict that breaks
a rule in NOTES.md.

### Tried
- 30,000 random systems against a brute force of my own, in both kinds of search. They had scopes, suspects,
  inconclusive runs and reports out of order. All agreed.
- Suspects that are empty, repeated or out of scope, odd names, extreme steps, and limits of 0 and 2^56.
  29,568 weaknesses given back as suspects take 0.4 s. A second package that uses this one passes
  `stet release`.
- About 150 timed searches of logs, chains, shards and pipelines, in a built program.

### Bugs
In each log, the machines are `m0`, `m1` and so on. The outcome is `all_of` the entries, and entry e is
`at_least` a majority of its copies. Below, `up` is `machine("m{m}", e)`, for the copy on machine m.

1. **A log with retries stalls if each send names its receiver.**
   - Input: 5 machines and 100 entries. A copy is `any_of` three sends, and send k is
     `all_of([message("{e}>{m}#{k}"), up])`. A run reports them all. Call `find_weakness` with limit 4 and
     `Scope(max_crashes: 2, max_losses: 2)`.
   - Right: survived after 1 run, within the two seconds that NOTES.md gives this log and scope. Written as
     `all_of([any_of(the three messages), up])`, which means the same, it takes 1 ms.
   - Seen: no answer in 5 minutes, nor with limit 5 and caps of 2 and 3. 20 entries take 2.6 s, and 40 take
     34 s. If each send has a step of its own, 20 entries take 19 s.
2. **A log stalls if a run only reports the majority that it waited for.**
   - Input: a copy is `all_of([message("{e}>{m}"), up])`. Each entry lists just the first copies, by machine
     number, that the faults leave intact, up to a majority. Call `find_weakness` with the largest minority
     as the limit.
   - Right: survived, within the two seconds that NOTES.md gives a replicated log of these sizes. No fault
     cuts two copies of a quorum, so it isn't among README.md's slow cases.
   - Seen: no answer in 5 minutes for 5 machines with 1,000 entries, or 7 with 50. 9 with 10 take 206 s, for
     1,001 runs. On 5 machines, 100, 200 and 400 entries take 3 s, 23 s and 198 s, for just 28 runs each.
3. **A log stalls if its leader fails over.**
   - Input: the leader of entry e is the first machine that's up at step e. A copy is
     `all_of([message("{e}:{leader}>{m}"), up, machine("m{leader}", e)])`, and a run reports them all. The
     call is as in bug 2.
   - Right: survived, within two seconds, as in bug 2. README.md does warn of quorums in which one fault cuts
     two copies, but NOTES.md makes no such exception, and most replicated logs have a leader.
   - Seen: no answer in 5 minutes for 5 machines with 1,000 entries. 7 with 50 take 261 s, for 4 runs, and 9
     with 10 take 57 s, for 5.

### For the owner to decide
These follow from the rules, so I don't count them as bugs.

1. **Suspects can turn a weakness into survived, and a suspect that still fails can be skipped in silence.**
   An outcome needs `primary` at step 1, and a backup only takes over if it's down from step 0. At limit 1
   with no suspects, both searches give `weakness: [crash primary at step 1]`. Now give them the weaknesses
   from an earlier version with no backup, `[[crash primary at step 0], [crash primary at step 1]]`. Both say
   survived after 2 runs, and never run the second. So a mend that's half done looks whole. It needs no steps
   either: an outcome needs `a` and `b`, and uses just `c` if `b` is lost. The suspect `[lose b]` hides
   `[lose a]`. This is README.md's gap about trusting a reported route, but it sits badly with "No candidate
   is missed because I gave suspects". Should such a suspect be run anyway, or the verdict say that it wasn't?
2. **In `find_weakness`, a suspect of two faults may save no runs** (the first open question in NOTES.md).
   An outcome needs 200 hops, each resent once, and either `a` or `b`. At limit 2, the suspect
   `[lose a, lose b]` is run 202nd. A driven Search runs it second, which the ticket asks of both.
3. **A suspect that loses a retry waits for the search's own order** (the second open question). On 200
   retried hops at limit 2, the loss of hop 150 and its retry is run 153rd by a driven Search, and 202nd by
   `find_weakness`. Listing the hop's loss too, as README.md advises, makes that third in a driven Search,
   and changes nothing in `find_weakness`.
4. **Suspects that keep a fault to spare slow a search,** as README.md says. 456 of them take a whole search
   of a log of 200 entries from 0.1 s to 6 s.
