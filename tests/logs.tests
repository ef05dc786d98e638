import faultline { Fact, Fault, Lineage, Outcome, Search, Verdict }

// What rests on what came before: nothing, each entry on the last entry, each copy on the last
// entry, or each copy on the same machine's last copy.
pub type Linking = unlinked | entry_on_entry | copy_on_entry | copy_on_copy

// Each entry needs a majority of the same machines, at a step of its own.
pub data ReplicatedLog {
  machines: Size,
  entries: Size,
  has_acks: Bool = false,
  linking: Linking = :unlinked,
  // The entry and the machine of each copy that doesn't count toward a majority.
  missing: List<(Int, Int)> = [],
}

pub fn ReplicatedLog.record(self, edit lineage: Lineage) -> Fact {
  var commits = List<Fact>(), last_commit = lineage.all_of([])
  var last_copies = List.filled(@machines, last_commit)
  for entry in 0..@entries {
    var copies = List<Fact>()
    for to in 0..@machines {
      var needs: List<Fact> = [lineage.message("{entry}>{to}"), lineage.machine("{to}", entry)]
      if @has_acks { needs.push(lineage.message("{entry}<{to}")) }
      if @linking is :copy_on_entry { needs.push(last_commit) }
      if @linking is :copy_on_copy { needs.push(last_copies[to]) }
      last_copies[to] = lineage.all_of(needs)
      if not @missing.has((entry, to)) { copies.push(last_copies[to]) }
    }

    majority = lineage.at_least(@machines / 2 + 1, copies)
    last_commit = if @linking is :entry_on_entry {
      lineage.all_of([majority, last_commit])
    } else {
      majority
    }

    commits.push(last_commit)
  }

  if @linking is :entry_on_entry | :copy_on_entry { last_commit } else { lineage.all_of(commits) }
}

fn outcome_of(lineage: Lineage, saved: Fact, faults: [Fault]) -> Outcome {
  if lineage.survives(saved, faults) { :succeeded(lineage, saved) } else { :failed }
}

// Also returns the number of runs.
fn ReplicatedLog.find_weakness(self, limit: Size) -> (Verdict, Int) {
  var lineage = Lineage(), runs = 0
  saved = @record(edit lineage)
  verdict = faultline.find_weakness(limit, faults => {
    runs += 1
    outcome_of(lineage, saved, faults)
  })

  (verdict, runs)
}

test "a log survives the loss of any minority, after one run" {
  (machines, entries) = each((5, 200), (5, 1000), (7, 50), (9, 10))
  log = ReplicatedLog { machines, entries, has_acks: each(false, true), linking: each(Linking.all) }
  expect log.find_weakness(machines / 2) == (:survived, 1)
}

test "three faults break a log of five machines, on the second run" {
  (verdict, runs) = ReplicatedLog { machines: 5, entries: 200 }.find_weakness(3)
  expect verdict is :weakness(faults) and faults.size == 3 and runs == 2
}

test "a whole search of a log finds each way to lose an entry that has no copy to spare" {
  var lineage = Lineage(), search = Search(2)
  log = ReplicatedLog { machines: 5, entries: 200, missing: [(150, 3), (150, 4)] }
  saved = log.record(edit lineage)
  while search.propose() is some(faults) {
    search.report(faults, outcome_of(lineage, saved, faults))
  }

  found = search.weaknesses()
  expect search.trials.size == 457 and found.size == 456
  for machine in 0..3 {
    expect found.has([:lose("150>{machine}")])
    for step in 0..=150 { expect found.has([:crash("{machine}", step)]) }
  }
}
