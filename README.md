# faultline

faultline is a Stet package that finds the faults that break a redundant system, without trying them
at random. A *fault* is a lost message, or a machine that crashes and stays down. There are no restarts,
delays or partitions.

Each successful run reports its *lineage*: the messages, machines and earlier facts that the outcome
rested on, and which of them were alternatives. Each way of reaching the outcome is a *route*. faultline
proposes a *candidate*, which is a set of faults that would cut every known route and has no fault that
could be left out. You run your system with those faults. If it finds a fallback, that route has to be
cut too. This goes on until a run really fails, which shows a *weakness*, or no candidate is left.

## Run a search

Add the package with `stet add DIR scope/faultline`, where DIR is this folder. Then give `find_weakness`
a *limit* and a function that runs your system. The limit is the most faults that one run may have, and
a crash and a lost message each count as one. This is a whole program.

```stet
import scope/faultline { Fault, Lineage, Outcome }

// A client tries one server and then the other, but both of them need the database.
fn run(faults: [Fault]) -> Outcome {
  for server in ["main", "spare"] {
    if faults.has(:lose("ask {server}")) or faults.has(:crash("database", 0)) { continue }
    var lineage = Lineage()
    answered = lineage.all_of([lineage.message("ask {server}"), lineage.machine("database")])
    return :succeeded(lineage, answered)
  }

  :failed
}

fn main() {
  if faultline.find_weakness(1, run) is :weakness(faults) {
    Console.print("{faults}")  // [crash database at step 0]
  }
}
```

The first run has no faults. The search ends with one of these verdicts.

| Verdict | What it means | How it prints |
|-|-|-|
| `:weakness(faults)` | A run with those faults failed. | `weakness: [lose a]` |
| `:survived` | Every run succeeded, and no candidate is left. | `survived` |
| `:inconclusive(sets)` | No run failed and no candidate is left, but the runs with those sets showed nothing. | `inconclusive: [[lose a]]` |

[demo/main.stet](demo/main.stet) finds a stale standby in a replicated store in three runs, and then
passes the mended store. Build it with `stet build demo/main.stet -o out/demo`.

## Describe a run

Your function ends a run in one of three ways. It returns `:succeeded(lineage, fact)` with the fact that
counts as success, or `:failed`, or `:inconclusive` if the run shows nothing either way. A run is also
inconclusive if it only "succeeds" because nothing was promised, as when a write is never acknowledged.

| A `Lineage` gives you the fact that | It's cut by |
|-|-|
| `message(name)` arrived | `:lose(name)` |
| `machine(name, step)` was up | `:crash(name, from)`, at that step or earlier |
| `all_of(facts)` held | cutting any of them |
| `any_of(facts)` held | cutting all of them |
| `at_least(n, facts)` held | leaving fewer than n |

A *step* is a number of your own that puts a run's events in order, and it's 0 if you leave it out. A
name has to mean the same thing in every run, so give each retry its own. The order in which a run makes
its facts has no effect on the search.

**Use one `Lineage` for a whole run,** and pass it to each part with `edit`. A `Fact` only means
something in the Lineage that made it. If you give it to another, that method panics, and if you
report it with another, that fails with `:foreign_fact`. The check compares 64-bit fingerprints, so it
catches mistakes, but not a collision that someone has made on purpose.

## A reported route can hide a weakness

**`:survived` is only as good as your lineages.** The search trusts that a route, once reported, works
in any run that doesn't cut it, and no proof can tell whether that's true of your system. Once a
reported route gets past a set of faults, that set is no longer proposed, even if it would fail. So a
weakness can be missed if a lineage leaves out something that it needed, or if one fault can stop the
system from using a route that's intact.

For example, say that a run needs the primary at steps 0 and 1. A backup takes over if the primary is
down from step 0, but not if it dies at step 1. The run that crashes it at step 0 reports the backup's
route, which a crash at step 1 doesn't cut. So that crash isn't tried, and with a limit of 1 the verdict
is `:survived`.

The same goes for any sets that you ask to have [tried first](#try-your-suspects-first), which are
called *suspects*. So `:survived` doesn't prove that an old weakness is mended. A suspect's own run can
even report a route that hides a weakness, which a search with no suspects would find.

You can do two things about this.

- Search again in a [scope](#say-which-faults-it-should-survive) that rules out the fault that revealed
  the route. With `Scope(first_crash_step: 1)`, the backup's route is never reported, and the second
  run gives `weakness: [crash primary at step 1]`.
- To be sure of your old weaknesses, [run the suspects that weren't proposed](#run-the-rest-yourself).

## Drive a Search yourself

To run several proposals at once, or to go on after the first weakness, drive a `Search` yourself.
You can take more proposals before you report, and report them in any order. To run this example, put
it in place of the first example's `main`.

```stet
fn main() {
  var search = faultline.Search(2)
  while search.propose() is some(faults) { search.report(faults, run(faults)) }
  Console.print("{search.weaknesses()}")
  // [[crash database at step 0], [lose ask main, lose ask spare]]
}
```

A proposal lists lost messages first and then crashes, each by name. A Search's `trials` has every set
that was proposed, and how its run went. Its `verdict()` is one of those above, or else `:unfinished`
if it's still under way and no run has failed. That prints as `unfinished`.

## Say which faults it should survive

Give `find_weakness` or a new `Search` a `Scope`, which holds for the whole search. This one promises to
survive two crashes and one lost message, so long as the database stays up. To run it, put it in place
of the first example's `main`.

```stet
fn main() {
  scope = faultline.Scope(protected_machines: ["database"], max_crashes: 2, max_losses: 1)
  Console.print("{faultline.find_weakness(3, run, scope)}")  // survived

  var search = faultline.Search(3, faultline.Scope(max_crashes: 0))
  while search.propose() is some(faults) { search.report(faults, run(faults)) }
  Console.print("{search.weaknesses()}")  // [[lose ask main, lose ask spare]]
}
```

Each part is optional, and they all apply together. Give them in this order.

| Part | What it says |
|-|-|
| `protected_machines`, `protected_machine_prefixes` | Machines with these names, or whose names start with these, never crash. |
| `protected_messages`, `protected_message_prefixes` | Such messages are never lost. |
| `max_crashes`, `max_losses` | The most of each in one run. Either may be 0, and the limit still bounds their total. |
| `first_crash_step`, `last_crash_step` | Machines only crash at these steps or between them. |

Names and prefixes are compared byte for byte, and machines and messages are separate. The empty prefix
matches every name, and a name that no run mentions is harmless. Your lineages still mention what's
protected.

The steps don't affect lost messages. A crashed machine stays down, so if an outcome rests on one after
the last step, its crash at the last step is considered too. If the first step is after the last,
`Scope(…)` fails with a `BadScope`, which prints. Starting a search can't fail.

A set of faults is *allowed* if it's within both the scope and the limit, and no other is proposed.
**So `:survived` only speaks of allowed sets.** The system above survives its scope, though one crash
of the database would break it.

## Try your suspects first

Give either kind of search a list of `suspects`, after any scope. Each is a set of faults, in any
order, and a fault or a suspect that's listed twice counts once. They're proposed after the run with no
faults, in your order, and ahead of the search's own choices.

This example gives the weaknesses of `run` to a search of the mended system. To run it, put it in place
of the first example's `main`.

```stet
// A replica now stands in for the database.
fn run_mended(faults: [Fault]) -> Outcome {
  for server in ["main", "spare"] {
    for store in ["database", "replica"] {
      if faults.has(:lose("ask {server}")) or faults.has(:crash(store, 0)) { continue }
      var lineage = Lineage()
      answered = lineage.all_of([lineage.message("ask {server}"), lineage.machine(store)])
      return :succeeded(lineage, answered)
    }
  }

  :failed
}

fn main() {
  var earlier = faultline.Search(2)
  while earlier.propose() is some(faults) { earlier.report(faults, run(faults)) }

  verdict = faultline.find_weakness(2, suspects: earlier.weaknesses(), faults => {
    Console.print("{faults}")
    run_mended(faults)
  })

  Console.print("{verdict}")
  // []
  // [crash database at step 0]
  // [lose ask main]
  // [lose ask main, lose ask spare]
  // weakness: [lose ask main, lose ask spare]
}
```

To drive it yourself, write `faultline.Search(2, suspects: earlier.weaknesses())`. A suspect is held to
the same rules as any proposal, so **it may be run late, or not at all.**

- It's skipped if it isn't allowed, was already proposed, or doesn't cut every known route.
- It waits while it has a fault to spare, which may be forever. It's never trimmed, and later suspects
  go ahead. Above, losing `ask spare` means nothing until a run has used it. To get there sooner, list
  `[lose ask main]` as a suspect too.
- In `find_weakness`, it also waits while there's a smaller candidate, so that the weakness is still a
  smallest one. That wait ends if a run is inconclusive. **To try a large suspect at once, drive a
  `Search`.**

### Run the rest yourself

A Search's `unproposed_suspects()` lists the suspects that it hasn't proposed, whatever the reason. They
come in the order that you first listed them, each once, with their faults listed as a proposal's are.
A pending suspect counts as proposed. You can ask at any time, and that changes nothing. This example is
a whole program, which finds that a mend is only half done.

```stet
import scope/faultline { Fault, Lineage, Outcome }

// A backup takes over if the primary is down from step 0, but not if it dies at step 1.
fn run_half_mended(faults: [Fault]) -> Outcome {
  var lineage = Lineage()
  served = lineage.machine(if faults.has(:crash("primary", 0)) { "backup" } else { "primary" }, 1)
  if lineage.survives(served, faults) { :succeeded(lineage, served) } else { :failed }
}

fn main() {
  var search = faultline.Search(1, suspects: [[:crash("primary", 0)], [:crash("primary", 1)]])
  while search.propose() is some(faults) { search.report(faults, run_half_mended(faults)) }
  Console.print("{search.verdict()}")  // survived

  for faults in search.unproposed_suspects() {
    if run_half_mended(faults) is :failed { Console.print("{faults} still fails") }
    // [crash primary at step 1] still fails
  }
}
```

## Speed

Routes are never listed one by one. Finding a smallest cut is NP-hard, so some lineages will take
exponential time, and each proposal takes time in proportion to all that has been learned. These
times are from [bench/main.stet](bench/main.stet), and a slower machine may take twice as long.

| System | Limit | Runs | Time |
|-|-|-|-|
| A majority of 101 voters | 51 | 2 | 4 ms |
| 30 machines that gossip for four rounds | 30 | 2 | 30 ms |
| A chain of 100,000 links, each sent twice | 1 | 1 | 0.3 s |
| All 30 weaknesses of such a chain of 30 links, named in any order | 12 | 31 | 2 ms |
| 50 spare paths, revealed one at a time | 50 | 51 | 0.2 s |
| 100 hops, each retried until it's through | 2 | 5,151 | 2.5 s |
| A log of 1,000 entries, each on three of five machines | 2 | 1 | 5 ms |
| A log of 1,000 entries, each on five of nine machines | 4 | 1 | 11 ms |
| All 456 weaknesses of a log of 200 entries, one of which has no copy to spare | 2 | 457 | 0.1 s |
| A log of 1,000 entries on three machines, which falls back to a standby cluster | 3 | 2 | 12 ms |
| A log of 1,000 entries on five machines, whose leader fails over | 2 | 3 | 50 ms |
| A log of 1,000 entries on five machines, whose runs report only a majority | 2 | 10 | 0.15 s |
| The same, with 10 entries on nine machines | 4 | 126 | 0.4 s |

Faults that a scope rules out are left out of the search. Take a log of 100 entries on five machines,
whose copies are each sent three times. It survives caps of 2 crashes and 2 losses in 1 ms. With caps
of 2 and 3, and a limit of 5, its weakness takes 2 ms. If each send names its receiver, either takes
50 ms.

These are known to be slow:
- **Many machines that each count toward several alternatives,** since the search may go through every
  set of them within the limit. A log of 10 entries whose runs report only a majority takes 15 s on
  eleven machines. A quorum of 30 copies on 10 shared racks takes 0.3 s, at limit 10 with a cap of 2
  crashes. But one of 60 on 20 racks takes 40 s, at limit 22 with a cap of 4.
- **A log whose runs report only a majority, if the scope rules out the crashes** that would reveal the
  other majorities. Each set of lost messages then needs a run. With no crashes, 50 entries on five
  machines take 11,476 runs and 13 s at limit 2.
- **A quorum of hundreds, with caps that are large but below the limit.** A majority of 101 voters takes
  12 ms with caps of 25 and 26, and one of 301 takes 0.6 s with caps of 75 and 76.
- **Going on past hundreds of candidates** that are pending, failed or inconclusive, with a limit above
  their size. All the weaknesses of a chain of 300 links take 1 s, and those of 600 links take 7 s.
- **Going on past thousands, even if the limit is their size.** A chain with 2,000 weaknesses takes 4 s
  at limit 2, and minutes at limit 3.
- **Going on past a few dozen, if their sizes differ.** Take a chain whose links are sent two, three or
  four times. At limit 12, a whole Search of 30 links takes 8 s, and one of 60 doesn't end in minutes.
  At limit 4, it finds the same 60 weaknesses and ends in 0.1 s.
- **Hundreds of suspects that have a fault to spare,** since each is checked again for every proposal.
  With 456 of them, a log of 200 entries takes 10 ms a proposal.
- **Calling `propose` after every report when it has nothing to give,** since it searches everything
  again. If you have more workers than candidates, report a batch before you ask for more.

## What's proved, and what's tested

These are proved of a `Search`, for any scope, any suspects, lineages of any size and reports in any
order:
- Every proposal cuts all the routes reported so far, and has no fault that could be left out.
- No proposal is over the limit or outside the scope, or has the same faults as an earlier one.
- No candidate is missed. `propose` only returns none once it has proposed every allowed set that still
  cuts all the routes and has no fault to spare. For crashes, that's at the steps that the search has
  recorded.
- If any untried suspects are such sets, `propose` gives the first of them that you listed.
- Each suspect has either been proposed or is among `unproposed_suspects()`, and never both. That list
  has nothing else, and has each once, in the order that you first listed them.
- It only says `:survived` if every run succeeded, and no allowed faults, at any allowed steps, would
  cut all the reported routes.
- It only reports a weakness for faults that it proposed and you reported as failed.
- A report of a pending proposal is accepted unless its own faults cut its lineage, or its fact
  fails the fingerprint check. It adds just that run's routes. A report that's refused changes nothing.

The first two hold because each candidate goes through a proved check on every call. The third is
proved of the search itself, with every rule that it prunes by.

It's proved that a `Scope` allows just the sets that its parts say, that it's refused just when its
first step is after its last, and that a search with no scope allows every set within its limit.

These are proved of `find_weakness`, for any scope and any suspects:
- It never runs a set that isn't allowed, or the same faults twice.
- It returns a weakness just when a run failed, and gives that run's faults.
- It only returns `:survived` if every run succeeded, and for any allowed faults, some run
  succeeded by a route that they don't cut.
- If no run failed and some were inconclusive, it returns `:inconclusive` with the faults of just
  those. It never returns `:unfinished`.
- It only fails if your function does, or gives a lineage that `report` refuses.

Those hold however your function answers, since they're proved for one in [proved.stet](proved.stet)
that can answer each run in any way.

The proofs only cover calls that return, and they're about
[the lineages that you report](#a-reported-route-can-hide-a-weakness). These are only tested:
- That a search ends, how much work it does, and that it doesn't panic on a valid lineage.
- That the weakness from `find_weakness` is a smallest allowed one, if no run was inconclusive.
- That `find_weakness` takes your suspects in order, and only holds one back for a smaller candidate.
- The order of the search's own proposals.
- That the order in which a run makes its facts doesn't change the search.
- Which steps the search records, and that it only crashes machines at those, except in your suspects.
  They're the steps at which a reported outcome needs the machine, and the scope's last step if it's
  needed after that.
- That a scope that rules nothing out doesn't change the order of the proposals.
- That weaknesses are listed in the order that they were proposed, and the verdict gives the first.
- Which reason `report` gives for a refusal, and how a refusal, a verdict or a `BadScope` prints.
- That fingerprints tell different facts apart. They're compared at run time, wherever a Fact is used.

Whole searches are tested against brute force, on random systems of up to 18 messages and machine steps,
with random scopes and suspects, and with none.
