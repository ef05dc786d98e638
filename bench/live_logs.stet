// Replicated logs that react to their faults, as real ones do. The benchmark and tests share them.

import faultline { Fact, Fault, Lineage, Outcome }
import fnv

// The log needs all its entries, and an entry needs a majority of its copies, one on each machine.
pub data LiveLog {
  machines: Size,
  entries: Size,
  // A run reports the first cluster whose log survives. They share nothing.
  clusters: Size = 1,
  has_acks: Bool = false,
  lists_newest_first: Bool = false,
  has_scrambled_names: Bool = false,
}

pub fn LiveLog.run(self, faults: [Fault]) -> Outcome {
  for cluster in 0..@clusters {
    machines = List.filled_by(@machines, machine => @name("{cluster}.{machine}"))
    var lineage = Lineage(), commits = List<Fact>()
    for entry in 0..@entries { commits.push(@commit(entry, machines, edit lineage)) }
    if @lists_newest_first { commits.reverse() }
    saved = lineage.all_of(commits)
    if lineage.survives(saved, faults) { return :succeeded(lineage, saved) }
  }

  :failed
}

fn LiveLog.commit(self, entry: Int, machines: [Text], edit lineage: Lineage) -> Fact {
  majority = @machines / 2 + 1
  var copies = List<Fact>()
  for to in machines {
    sent = "{entry}>{to}"
    var messages: List<Text> = [@name(sent)], needs = List<Fact>()
    if @has_acks { messages.push(@name("ack {sent}")) }
    for message in messages { needs.push(lineage.message(message)) }
    needs.push(lineage.machine(to, entry))
    copies.push(lineage.all_of(needs))
  }

  lineage.at_least(majority, copies)
}

fn LiveLog.name(self, plain: Str) -> Text {
  if @has_scrambled_names { "{fnv.hash_64(plain)}" } else { plain }
}
