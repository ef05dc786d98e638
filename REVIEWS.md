# Reviews

## 2027-01-08, at 758d35c
Three bugs, all of them searches that take minutes. I saw no panic, and no proposal or verdict that breaks
a rule in NOTES.md.

### Tried
- 30,000 random systems against a brute force of my own, in both kinds of search. They had scopes, suspects,
  inconclusive runs and reports out of order. All agreed.
- Suspects that are empty, repeated or out of scope, odd names, extreme steps, and limits of 0 and 2^56.
  29,568 weaknesses given back as suspects take 0.4 s. A second package that uses this one passes
  `stet release`.
- About 150 timed searches of logs, chains, shards and pipelines, in a built program.

### Bugs
In each log, the machines are `m0`, `m1` and so on. The outcome is `all_of` the entries, and entry e is
`at_least` a majority of its copies. Below, `up` is `machine("m{m}", e)`, for the copy on machine m.

1. **A log with retries stalls if each send names its receiver.**
   - Input: 5 machines and 100 entries. A copy is `any_of` three sends, and send k is
     `all_of([message("{e}>{m}#{k}"), up])`. A run reports them all. Call `find_weakness` with limit 4 and
     `Scope(max_crashes: 2, max_losses: 2)`.
   - Right: survived after 1 run, within the two seconds that NOTES.md gives this log and scope. Written as
     `all_of([any_of(the three messages), up])`, which means the same, it takes 1 ms.
   - Seen: no answer in 5 minutes, nor with limit 5 and caps of 2 and 3. 20 entries take 2.6 s, and 40 take
     34 s. If each send has a step of its own, 20 entries take 19 s.
2. **A log stalls if a run only reports the majority that it waited for.**
   - Input: a copy is `all_of([message("{e}>{m}"), up])`. Each entry lists just the first copies, by machine
     number, that the faults leave intact, up to a majority. Call `find_weakness` with the largest minority
     as the limit.
   - Right: survived, within the two seconds that NOTES.md gives a replicated log of these sizes. No fault
     cuts two copies of a quorum, so it isn't among README.md's slow cases.
   - Seen: no answer in 5 minutes for 5 machines with 1,000 entries, or 7 with 50. 9 with 10 take 206 s, for
     1,001 runs. On 5 machines, 100, 200 and 400 entries take 3 s, 23 s and 198 s, for just 28 runs each.
3. **A log stalls if its leader fails over.**
   - Input: the leader of entry e is the first machine that's up at step e. A copy is
     `all_of([message("{e}:{leader}>{m}"), up, machine("m{leader}", e)])`, and a run reports them all. The
     call is as in bug 2.
   - Right: survived, within two seconds, as in bug 2. README.md does warn of quorums in which one fault cuts
     two copies, but NOTES.md makes no such exception, and most replicated logs have a leader.
   - Seen: no answer in 5 minutes for 5 machines with 1,000 entries. 7 with 50 take 261 s, for 4 runs, and 9
     with 10 take 57 s, for 5.

### For the owner to decide
These follow from the rules, so I don't count them as bugs.

1. **Suspects can turn a weakness into survived, and a suspect that still fails can be skipped in silence.**
   An outcome needs `primary` at step 1, and a backup only takes over if it's down from step 0. At limit 1
   with no suspects, both searches give `weakness: [crash primary at step 1]`. Now give them the weaknesses
   from an earlier version with no backup, `[[crash primary at step 0], [crash primary at step 1]]`. Both say
   survived after 2 runs, and never run the second. So a mend that's half done looks whole. It needs no steps
   either: an outcome needs `a` and `b`, and uses just `c` if `b` is lost. The suspect `[lose b]` hides
   `[lose a]`. This is README.md's gap about trusting a reported route, but it sits badly with "No candidate
   is missed because I gave suspects". Should such a suspect be run anyway, or the verdict say that it wasn't?
2. **In `find_weakness`, a suspect of two faults may save no runs** (the first open question in NOTES.md).
   An outcome needs 200 hops, each resent once, and either `a` or `b`. At limit 2, the suspect
   `[lose a, lose b]` is run 202nd. A driven Search runs it second, which the ticket asks of both.
3. **A suspect that loses a retry waits for the search's own order** (the second open question). On 200
   retried hops at limit 2, the loss of hop 150 and its retry is run 153rd by a driven Search, and 202nd by
   `find_weakness`. Listing the hop's loss too, as README.md advises, makes that third in a driven Search,
   and changes nothing in `find_weakness`.
4. **Suspects that keep a fault to spare slow a search,** as README.md says. 456 of them take a whole search
   of a log of 200 entries from 0.1 s to 6 s.

## 2027-01-08, second review, at 7764f5a
Three more bugs, again searches that take minutes. I saw no panic and no wrong answer. The code hasn't changed
since the review above, and I didn't repeat its cases.

### Tried
- 300 random networks of up to 30 nodes, whose smallest cut was known from a maximum flow. I searched each just
  below that limit, at it and at 2^56, with runs that report all routes and runs that report one. All 1,800
  verdicts and sizes were right.
- About 700 timed searches in a built program, changing the limit, the scope or what a run reports. They covered
  Paxos, PBFT, joint and nested quorums, rings, broadcasts, grids, racks and standbys. The logs that NOTES.md
  promises stay within two seconds with acknowledgements and four ways of linking their entries.
- From a second package: README.md's four examples, batches of runs in `tasks.map`, and a lineage a million
  levels deep. All worked.

### Bugs
1. **A search stalls once a log falls back to a standby cluster.**
   - Input: clusters `a` and `b` have three machines each, and share nothing. A cluster's log is `all_of` 1,000
     entries, and entry e is `at_least` two of its copies. The copy on `a0` is
     `all_of([message("{e}>a0"), machine("a0", e)])`. A run reports the whole log of `a` if that survives its
     faults, or else that of `b`, or else fails. Call `find_weakness` with limit 3.
   - Right: survived after 2 runs, at once, since each cluster takes two faults. If a run reports `any_of` the
     two logs, which gives the same routes, it takes 16 ms. Learning a fallback is what SPEC.md is about, and
     none of README.md's slow cases applies.
   - Seen: after the second run, no answer in 5 minutes. 100, 200 and 300 entries take 8 s, 67 s and 195 s.
     With five machines a cluster and limit 5, 30 entries take 71 s, and 100 give no answer in 5 minutes. Nor
     do they at limit 6, where there's a weakness that takes 7 ms to find with `any_of`.
2. **A whole Search of a chain of 60 links doesn't end in minutes, if their numbers of copies differ.**
   - Input: `reached` starts as `all_of([])`. Link l is sent `2 + l % 3` times, and makes `reached` the `any_of`
     of `all_of([reached, message("{l}.{k}")])` for each send k. A run reports it all. Drive a `Search(12)`
     until `propose` returns none.
   - Right: 60 weaknesses, one for each link, in 61 runs and under a second. At limit 4 it gives just those in
     0.1 s. At limit 8, it takes 16 ms if every link is sent twice, and 0.3 s if every link is sent four times.
   - Seen: all 61 runs are over in 0.1 s, and then the last `propose` doesn't return in 5 minutes. At limit 8
     it takes 128 s, and over 5 minutes for 100 links. Even 30 links take 12 s at limit 12. README.md warns of
     uneven links, but only for hundreds of candidates.
3. **A cap on crashes stalls one quorum of 30 copies that share racks.**
   - Input: 10 racks have 3 machines each. The outcome is `at_least` 16 of the 30 copies, and a copy is
     `all_of([machine("rack{r}"), machine("m{r}.{p}"), message("w{r}.{p}")])`. Call `find_weakness` with limit
     10 and `Scope(max_crashes: 2)`.
   - Right: survived after 1 run, in seconds at most. Two racks and eight messages take 14 copies, and a cut
     needs 15. The search takes under 1 ms without the racks, and as little without the cap. README.md warns
     of many quorums with shared machines, and of caps on a quorum of hundreds, but this is one of 30.
   - Seen: no answer in 5 minutes, nor with `max_losses: 8` added, nor at limit 11, where there's a weakness.
     Limits 8 and 9 take 7 s and 89 s.

### For the owner to decide
1. **A caller can't tell a stalled `propose` from a slow one, or bound it.** NOTES.md says that its work has no
   limit. In each bug above the call just doesn't return, and in bug 2 every weakness has been found by then.
   Should a search take a budget, and say `:unfinished` when that runs out?
2. **A whole Search with thousands of weaknesses is slow even if the limit is their size.** README.md only warns
   of a higher limit. A chain of 2,000 links that are each sent twice takes 66 s at limit 2, and over 4 minutes
   at limit 3.
3. **Weaknesses can't be saved as JSON as they are.** Mending a system usually means a new build, so suspects
   have to outlive the program. The compiler refuses `is Json` on a caller's record that holds Faults, and the
   caller can't add that to `Fault`. It accepts `is Bytes`, or the caller can convert them to a type of its own.
