// The small systems that several files of tests search.

import faultline { Fact, Fault, Lineage, Outcome }
import ./searches { outcome_of }

// A client tries one server and then the other, but both need the database. It's README.md's `run`.
pub fn ask_either_server(faults: [Fault]) -> Outcome {
  for server in ["main", "spare"] {
    if faults.has(:lose("ask {server}")) or faults.has(:crash("database", 0)) { continue }
    var lineage = Lineage()
    answered = lineage.all_of([lineage.message("ask {server}"), lineage.machine("database")])
    return :succeeded(lineage, answered)
  }

  :failed
}

pub fn write_three_of_five(faults: [Fault]) -> Outcome {
  var lineage = Lineage(), copies = List<Fact>()
  for to in 0..5 {
    copies.push(lineage.all_of([lineage.message("copy {to}"), lineage.machine("m{to}")]))
  }

  written = lineage.at_least(3, copies)
  outcome_of(lineage, written, faults)
}

// The backup only takes over if the primary is down from the start.
pub fn serve_with_backup(faults: [Fault]) -> Outcome {
  var lineage = Lineage()
  server = if faults.has(:crash("primary", 0)) { "backup" } else { "primary" }
  served = lineage.all_of([lineage.machine(server, 0), lineage.machine(server, 1)])
  outcome_of(lineage, served, faults)
}

// The same, but no run mentions step 0, so only a suspect can crash the primary then. It's
// README.md's `run_half_mended`.
pub fn serve_half_mended(faults: [Fault]) -> Outcome {
  var lineage = Lineage()
  served = lineage.machine(if faults.has(:crash("primary", 0)) { "backup" } else { "primary" }, 1)
  outcome_of(lineage, served, faults)
}

// It needs the machine m at each of these steps.
pub fn need_steps(steps: [Int], faults: [Fault]) -> Outcome {
  var lineage = Lineage(), needs = List<Fact>()
  for step in steps { needs.push(lineage.machine("m", step)) }
  done = lineage.all_of(needs)
  outcome_of(lineage, done, faults)
}

// For each step, the set that just crashes m then.
pub fn crashes_at(steps: [Int]) -> List<List<Fault>> {
  steps.map(step => List.filled(1, Fault.crash("m", step)))
}
