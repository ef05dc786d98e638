import faultline { Scope, Verdict }
import ../bench/live_logs { LiveLog }

// Also returns the number of runs.
fn search(log: LiveLog, limit: Size, scope: Scope = Scope.unrestricted()) -> (Verdict, Int) {
  var runs = 0
  verdict = faultline.find_weakness(limit, scope: scope, faults => {
    runs += 1
    log.run(faults)
  })

  (verdict, runs)
}

test "a log with a standby survives unless both clusters lose a majority" {
  (machines, entries) = each((3, 1000), (5, 100))
  log = LiveLog { machines, entries, clusters: 2, has_scrambled_names: each(false, true) }
  expect search(log, machines) == (:survived, 2)
  (verdict, runs) = search(log, machines + 1)
  expect verdict is :weakness(faults) and faults.size == machines + 1 and runs == 3
}
