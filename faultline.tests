import sim
import tasks
import ./tests/searches { first_weakness, outcome_of }
import ./tests/small_systems { serve_with_backup }

// A success that needed all of these messages.
fn delivered_by(messages: [Str]) -> Outcome {
  var run = Lineage(), facts = List<Fact>()
  for message in messages { facts.push(run.message(message)) }
  delivered = run.all_of(facts)
  :succeeded(run, delivered)
}

fn Search.expect_proposal(edit self, faults: [Fault], outcome: Outcome) {
  expect @propose() == copy faults
  @report(faults, outcome)
}

test "each fallback that's found has to be cut as well" {
  var search = Search(2)
  search.expect_proposal([], delivered_by(["send"]))
  search.expect_proposal([:lose("send")], delivered_by(["retry"]))
  search.expect_proposal([:lose("retry"), :lose("send")], :failed)
  expect search.propose() is none
  expect search.trials.values() == [:succeeded, :succeeded, :failed]
}

test "a fault that the fallback shares is tried alone" {
  var search = Search(2)
  search.expect_proposal([], delivered_by(["send", "ack"]))
  search.expect_proposal([:lose("send")], delivered_by(["retry", "ack"]))
  search.expect_proposal([:lose("ack")], :failed)
}

test "with a limit of zero, only the run without faults is proposed" {
  var search = Search(0)
  search.expect_proposal([], delivered_by(["send"]))
  expect search.propose() is none
}

test "proposals can be pending together, and a late report leads to more" {
  var search = Search(2)
  search.expect_proposal([], delivered_by(["a", "b"]))
  expect search.propose() == [:lose("a")] and search.propose() == [:lose("b")]
  expect search.propose() is none
  search.report([:lose("b")], delivered_by(["c"]))
  search.report([:lose("a")], delivered_by(["c"]))
  expect search.propose() == [:lose("a"), :lose("c")]
  search.report([:lose("c"), :lose("a")], :inconclusive)
  search.expect_proposal([:lose("b"), :lose("c")], :failed)
  expect search.propose() is none
}

test "a pending proposal can still fail, after a route has got past it" {
  var search = Search(1)
  search.expect_proposal([], delivered_by(["a", "b"]))
  expect search.propose() == [:lose("a")] and search.propose() == [:lose("b")]
  search.report([:lose("a")], delivered_by(["c"]))
  expect search.propose() is none and search.verdict() == :unfinished
  search.report([:lose("b")], :failed)
  expect search.verdict() == :weakness([:lose("b")])
}

test "only a pending proposal can be reported" {
  var search = Search(1)
  expect search.report([], :failed) fails :not_proposed
  search.expect_proposal([], delivered_by(["send"]))
  expect search.report([], :failed) fails :already_reported
  expect search.report([:lose("send")], :failed) fails :not_proposed
}

test "a lineage that can't be the run's is refused, and the run can be reported again" {
  var search = Search(1), other = Lineage()
  search.expect_proposal([], delivered_by(["send"]))
  lost = search.propose() else panic("there's a cut")
  expect search.report(lost, delivered_by(["send"])) fails :impossible_lineage
  expect search.report(lost, :succeeded(Lineage(), other.message("retry"))) fails :foreign_fact
  search.report(lost, delivered_by(["retry"]))
  expect search.propose() is none
}

test "a weakness is only reported once its run has failed" {
  var search = Search(1)
  search.expect_proposal([], delivered_by(["a", "b"]))
  expect search.propose() == [:lose("a")] and search.propose() == [:lose("b")]
  expect search.verdict() == :unfinished and search.weaknesses().is_empty()
  search.report([:lose("b")], :failed)
  expect search.verdict() == :weakness([:lose("b")])
  search.report([:lose("a")], :failed)
  expect search.weaknesses() == [[:lose("a")], [:lose("b")]]
}

test "a system that fails by itself has the empty weakness" {
  var search = Search(3)
  search.expect_proposal([], :failed)
  expect search.propose() is none and search.verdict() == :weakness([])
}

test "a system has only survived when nothing is pending or left to propose" {
  var search = Search(1)
  expect search.verdict() == :unfinished
  search.expect_proposal([], delivered_by(["send"]))
  expect search.propose() == [:lose("send")] and search.propose() is none
  expect search.verdict() == :unfinished
  search.report([:lose("send")], delivered_by(["retry"]))
  expect search.verdict() == :unfinished
  expect search.propose() is none and search.verdict() == :survived
}

test "an inconclusive run isn't a weakness, and isn't survival" {
  var search = Search(2)
  search.expect_proposal([], delivered_by(["send"]))
  search.expect_proposal([:lose("send")], :inconclusive)
  expect search.propose() is none and search.verdict() == :inconclusive([[:lose("send")]])
}

// Sends a message up to three times.
fn send_with_retries(faults: [Fault]) -> Outcome {
  arrived = ["first", "second", "third"].first_where(name => not faults.has(:lose(name)))
  if arrived is some(name) { delivered_by([name]) } else { :failed }
}

test "three tries survive two losses, but not three" {
  all_tries: List<Fault> = [:lose("first"), :lose("second"), :lose("third")]
  expect find_weakness(2, send_with_retries) == :survived
  expect find_weakness(each(3, 1 << 56), send_with_retries) == :weakness(all_tries)
}

test "the search stops at the first run that fails" {
  found = first_weakness(1, faults => {
    if faults.is_empty() { delivered_by(["a", "b"]) } else { :failed }
  })

  expect found.verdict == :weakness([:lose("a")]) and found.runs.size == 2
}

test "the search goes on past an inconclusive run, to a weakness or to its end" {
  (second, third, expected) = each(
    (Outcome.inconclusive, Outcome.failed, Verdict.weakness([:lose("c")])),
    (Outcome.inconclusive, delivered_by(["d"]), Verdict.inconclusive([[:lose("a")], [:lose("b")]])),
    (delivered_by(["c"]), delivered_by(["d"]), Verdict.inconclusive([[:lose("a")]])),
  )

  outcomes = [delivered_by(["a", "b", "c"]), :inconclusive, second, third]
  var tried = List<List<Fault>>()
  verdict = find_weakness(1, faults => {
    tried.push(copy faults)
    outcomes[tried.size - 1]
  })

  expect verdict == expected and tried == [[], [:lose("a")], [:lose("b")], [:lose("c")]]
}

test "if the run without faults is inconclusive, there's nothing more to try" {
  expect find_weakness(3, _ => :inconclusive) == :inconclusive([[]])
}

test "a backup that covers an early crash is trusted to cover a later one" {
  expect serve_with_backup([:crash("primary", 1)]) is :failed
  expect find_weakness(1, serve_with_backup) == :survived
}

type HarnessBroke {}

test "a failure of the caller's own, or a bad lineage, ends the search with no verdict" {
  expect find_weakness(1, _ => fail HarnessBroke {}) fails HarnessBroke
  expect find_weakness(1, _ => delivered_by(["a"])) fails BadReport.impossible_lineage
}

// Mixes two Lineages. Both facts come first in theirs, so their positions can't tell them apart.
fn ask_with_foreign_fact(faults: [Fault]) -> Outcome {
  var storage = Lineage(), front = Lineage()
  saved = storage.machine("database")
  sent = front.message(if faults.has(:lose("ask")) { "retry" } else { "ask" })
  answered = front.all_of([sent, saved])
  :succeeded(front, answered)
}

test "a run that builds on another Lineage's fact panics, and isn't said to survive" {
  sim.allow_panics(1)
  expect tasks.isolated(() => find_weakness(1, ask_with_foreign_fact)) fails tasks.StopReport
}

test "another Lineage's fact is refused as an outcome, even at a position that's in use" {
  var storage = Lineage(), front = Lineage()
  saved = storage.machine("database")
  _ = front.message("ask")
  expect find_weakness(1, _ => :succeeded(front, saved)) fails BadReport.foreign_fact
}

test "another Lineage's fact is refused, even if this one nests the same parts the other way" {
  var ours = Lineage()
  (ask, cache, disk) = (ours.message("ask"), ours.machine("cache"), ours.machine("disk"))
  var theirs = copy ours

  // Losing "ask" cuts their fact, but no one fault cuts ours.
  foreign = theirs.all_of([ask, theirs.any_of([cache, disk])])
  _ = ours.any_of([cache, ours.all_of([ask, disk])])
  expect find_weakness(1, _ => :succeeded(ours, foreign)) fails BadReport.foreign_fact
}

// Each level uses the one below twice, so the message counts 2^1100 times toward a route's width.
fn doubled_often(message: Str, edit run: Lineage) -> Fact {
  var fact = run.message(message)
  for _ in 0..1100 { fact = run.all_of([fact, fact]) }
  fact
}

test "a route of astronomical width isn't mistaken for an alternative that's already cut" {
  needed = each(1, 2)
  verdict = find_weakness(3, faults => {
    var run = Lineage()
    ways = [run.message("a"), doubled_often("b", edit run), doubled_often("c", edit run)]
    outcome = run.at_least(needed, ways)
    outcome_of(run, outcome, faults)
  })

  all_lost: List<Fault> = [:lose("a"), :lose("b"), :lose("c")]
  expect verdict == :weakness(copy all_lost[needed - 1..])
}

test "a route of astronomical width isn't mistaken for an earlier run's that's already cut" {
  var search = Search(2), fallback = Lineage()
  wide = doubled_often("retry", edit fallback)
  search.expect_proposal([], delivered_by(["send"]))
  search.expect_proposal([:lose("send")], :succeeded(fallback, wide))
  expect search.propose() == [:lose("retry"), :lose("send")]
}

// It takes eleven faults to stop a majority of the voters. Each of the machines is needed too.
fn voted_with(machines: [Str]) -> Outcome {
  var run = Lineage(), votes = List<Fact>()
  for voter in 0..21 {
    (ask, vote) = (run.message("ask {voter}"), run.message("vote {voter}"))
    votes.push(run.all_of([ask, run.machine("{voter}"), vote]))
  }

  var parts = List.filled(1, run.at_least(11, votes))
  for machine in machines { parts.push(run.machine(machine)) }
  done = run.all_of(parts)
  :succeeded(run, done)
}

test "a search soon ends if its only candidate is pending, or failed, or showed nothing" {
  var search = Search(10)
  search.expect_proposal([], voted_with(["database"]))
  crash: List<Fault> = [:crash("database", 0)]
  expect search.propose() == crash
  if each(true, false) {
    search.report(crash, each(Outcome.failed, Outcome.inconclusive))
  }

  expect search.propose() is none
}

test "a search soon ends if a fallback needs the same large quorum" {
  var search = Search(10)
  search.expect_proposal([], voted_with(["cache"]))
  search.expect_proposal([:crash("cache", 0)], voted_with([]))
  expect search.propose() is none and search.verdict() == :survived
}
