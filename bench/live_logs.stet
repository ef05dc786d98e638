// Replicated logs that react to their faults, as real ones do. The benchmark and tests share them.

import faultline { Fact, Fault, Lineage, Outcome }
import fnv

// The log needs all its entries, and an entry needs a majority of its copies, one on each machine.
pub data LiveLog {
  machines: Size,
  entries: Size,
  // A run reports the first cluster whose log survives. They share nothing.
  clusters: Size = 1,
  // Whether a run reports just the first intact copies of an entry, up to a majority.
  stops_at_majority: Bool = false,
  // Whether each copy also needs the first machine that's up at its step.
  has_leader: Bool = false,
  // A copy needs any of its sends, and each of those names its receiver.
  sends: Size = 1,
  has_step_per_send: Bool = false,
  has_acks: Bool = false,
  lists_newest_first: Bool = false,
  has_scrambled_names: Bool = false,
}

pub fn LiveLog.run(self, faults: [Fault]) -> Outcome {
  for cluster in 0..@clusters {
    machines = List.filled_by(@machines, machine => @name("{cluster}.{machine}"))
    var lineage = Lineage(), commits = List<Fact>()
    for entry in 0..@entries { commits.push(@commit(entry, machines, faults, edit lineage)) }
    if @lists_newest_first { commits.reverse() }
    saved = lineage.all_of(commits)
    if lineage.survives(saved, faults) { return :succeeded(lineage, saved) }
  }

  :failed
}

fn LiveLog.commit(
  self,
  entry: Int,
  machines: [Text],
  faults: [Fault],
  edit lineage: Lineage,
) -> Fact {
  first_up = copy machines.first_where(machine => is_up(machine, @step(entry, 0), faults))
  leader = if @has_leader { first_up } else { none }
  majority = @machines / 2 + 1
  var copies = List<Fact>()
  for to in machines {
    (copied, is_intact) = @replicate(entry, leader, to, faults, edit lineage)
    if not @stops_at_majority or (is_intact and copies.size < majority) { copies.push(copied) }
  }

  lineage.at_least(majority, copies)
}

// Returns the fact that a machine has its copy of an entry, and whether the faults leave it intact.
fn LiveLog.replicate(
  self,
  entry: Int,
  leader: Text?,
  to: Str,
  faults: [Fault],
  edit lineage: Lineage,
) -> (Fact, Bool) {
  var machines: List<Text> = [to]
  if leader is some(from) { machines.push(from) }

  var sends = List<Fact>(), is_intact = false
  for send in 0..@sends {
    step = @step(entry, send)
    sent = "{entry}:{leader else ""}>{to}#{send}"
    var messages: List<Text> = [@name(sent)], needs = List<Fact>()
    if @has_acks { messages.push(@name("ack {sent}")) }
    for message in messages { needs.push(lineage.message(message)) }
    for machine in machines { needs.push(lineage.machine(machine, step)) }
    sends.push(lineage.all_of(needs))
    if messages.all(message => not faults.has(:lose(message)))
        and machines.all(machine => is_up(machine, step, faults)) {
      is_intact = true
    }
  }

  (if sends.size == 1 { sends[0] } else { lineage.any_of(sends) }, is_intact)
}

fn LiveLog.step(self, entry: Int, send: Int) -> Int {
  if @has_step_per_send { entry * @sends + send } else { entry }
}

fn LiveLog.name(self, plain: Str) -> Text {
  if @has_scrambled_names { "{fnv.hash_64(plain)}" } else { plain }
}

fn is_up(machine: Str, step: Int, faults: [Fault]) -> Bool {
  not faults.any(fault => fault is :crash(crashed, from) and crashed == machine and from <= step)
}
