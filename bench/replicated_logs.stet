// The replicated logs that the benchmark times and the tests search.

import faultline { Fact, Fault, Lineage, Outcome }
import fnv

// The log needs all its entries, and an entry needs a majority of its copies, one on each machine.
pub data ReplicatedLog {
  machines: Size,
  entries: Size,
  // A run reports the first cluster whose log survives. They share nothing.
  clusters: Size = 1,
  // Whether a run reports just the first intact copies of an entry, up to a majority.
  stops_at_majority: Bool = false,
  // Whether each copy also needs the first machine that's up at its step.
  has_leader: Bool = false,
  // How many times each copy is sent. Any one of those is enough.
  sends: Size = 1,
  receiving: Receiving = :once,
  has_acks: Bool = false,
  linking: Linking = :unlinked,
  // The entry and the machine of each copy that doesn't count toward a majority.
  missing: List<(Int, Int)> = [],
  lists_newest_first: Bool = false,
  has_scrambled_names: Bool = false,
}

// Where a copy that's sent several times names its receiver: once for all the sends, in each send
// at the entry's step, or in each send at a step of its own.
pub type Receiving = once | in_each_send | at_own_steps

// What rests on what came before: nothing, each entry on the last entry, each copy on the last
// entry, or each copy on the same machine's last copy.
pub type Linking = unlinked | entry_on_entry | copy_on_entry | copy_on_copy

// The logs whose times NOTES.md promises. test/speed.sh and the tests ask for them by these names.
pub type LogKind =
  | plain
  // One entry has no copy to spare.
  | weak_entry
  | standby
  | majority
  | leader
  | resent
  | resent_to_receiver
  | resent_at_own_steps

pub fn ReplicatedLog.new(kind: LogKind, machines: Size, entries: Size) -> ReplicatedLog {
  log = ReplicatedLog { machines, entries }
  match kind {
    :plain => log
    :weak_entry => {
      var missing = List<(Int, Int)>()
      for machine in log.majority()..machines { missing.push((entries * 3 / 4, machine)) }
      ReplicatedLog { ..log, missing }
    }
    :standby => ReplicatedLog { ..log, clusters: 2 }
    :majority => ReplicatedLog { ..log, stops_at_majority: true }
    :leader => ReplicatedLog { ..log, has_leader: true }
    :resent => ReplicatedLog { ..log, sends: 3 }
    :resent_to_receiver => ReplicatedLog { ..log, sends: 3, receiving: :in_each_send }
    :resent_at_own_steps => ReplicatedLog { ..log, sends: 3, receiving: :at_own_steps }
  }
}

pub fn ReplicatedLog.run(self, faults: [Fault]) -> Outcome {
  for cluster in 0..@clusters {
    var lineage = Lineage()
    saved = @record(edit lineage, cluster, faults)
    if lineage.survives(saved, faults) { return :succeeded(lineage, saved) }
  }

  :failed
}

// Returns the fact that a cluster saved the whole log, as a run with these faults would report it.
pub fn ReplicatedLog.record(
  self,
  edit lineage: Lineage,
  cluster: Int = 0,
  faults: [Fault] = [],
) -> Fact {
  machines = List.filled_by(@machines, machine => @name("{cluster}.{machine}"))
  var commits = List<Fact>(), last_commit = lineage.all_of([])
  var last_copies = List.filled(@machines, last_commit)
  for entry in 0..@entries {
    leader = @leader(entry, machines, faults)
    var copies = List<Fact>()
    for machine, to in machines {
      delivery = Delivery { entry, leader, to }
      if @stops_at_majority and (copies.size == @majority() or not @is_intact(delivery, faults)) {
        continue
      }

      var needs = @needs_of_copy(delivery, edit lineage)
      if @linking is :copy_on_entry { needs.push(last_commit) }
      if @linking is :copy_on_copy { needs.push(last_copies[machine]) }
      last_copies[machine] = all_together(needs, edit lineage)
      if not @missing.has((entry, machine)) { copies.push(last_copies[machine]) }
    }

    quorum = lineage.at_least(@majority(), copies)
    last_commit = if @linking is :entry_on_entry {
      lineage.all_of([quorum, last_commit])
    } else {
      quorum
    }

    commits.push(last_commit)
  }

  if @lists_newest_first { commits.reverse() }
  if @linking is :entry_on_entry | :copy_on_entry { last_commit } else { lineage.all_of(commits) }
}

// An entry's copy, on its way to one machine.
type Delivery { entry: Int, leader: Str?, to: Str }

fn ReplicatedLog.needs_of_copy(self, delivery: Delivery, edit lineage: Lineage) -> List<Fact> {
  var sends = List<Fact>()
  for send in 0..@sends {
    var needs: List<Fact> = [lineage.message(@message(delivery, send))]
    if @has_acks { needs.push(lineage.message(@ack(delivery, send))) }
    if @sends == 1 or @receiving is not :once {
      delivery.need_machines(@step(delivery.entry, send), edit needs, edit lineage)
    }

    if @sends == 1 { return needs }
    sends.push(all_together(needs, edit lineage))
  }

  var needs: List<Fact> = [lineage.any_of(sends)]
  if @receiving is :once {
    delivery.need_machines(delivery.entry, edit needs, edit lineage)
  }

  needs
}

fn Delivery.need_machines(self, step: Int, edit needs: List<Fact>, edit lineage: Lineage) {
  needs.push(lineage.machine(@to, step))
  if @leader is some(leader) { needs.push(lineage.machine(leader, step)) }
}

// Whether any of the sends gets through. Asking the Lineage would go over the whole log each time.
fn ReplicatedLog.is_intact(self, delivery: Delivery, faults: [Fault]) -> Bool {
  for send in 0..@sends {
    step = @step(delivery.entry, send)
    if not is_up(delivery.to, step, faults) { continue }
    if delivery.leader is some(leader) and not is_up(leader, step, faults) { continue }
    if @has_acks and faults.has(:lose(@ack(delivery, send))) { continue }
    if not faults.has(:lose(@message(delivery, send))) { return true }
  }

  false
}

fn ReplicatedLog.leader(self, entry: Int, machines: [Text], faults: [Fault]) -> Str? {
  if not @has_leader { return none }
  machines[try machines.find_where(machine => is_up(machine, @step(entry, 0), faults))]
}

fn ReplicatedLog.majority(self) -> Size { @machines / 2 + 1 }

fn ReplicatedLog.step(self, entry: Int, send: Int) -> Int {
  if @receiving is :at_own_steps { entry * @sends + send } else { entry }
}

fn ReplicatedLog.message(self, delivery: Delivery, send: Int) -> Text {
  @name("{delivery.entry}:{delivery.leader else ""}>{delivery.to}#{send}")
}

fn ReplicatedLog.ack(self, delivery: Delivery, send: Int) -> Text {
  @name("ack {@message(delivery, send)}")
}

fn ReplicatedLog.name(self, take plain: Text) -> Text {
  if @has_scrambled_names { "{fnv.hash_64(plain)}" } else { plain }
}

// Unlike `all_of`, it adds no level above a single fact.
fn all_together(facts: [Fact], edit lineage: Lineage) -> Fact {
  if facts is [only] { only } else { lineage.all_of(facts) }
}

fn is_up(machine: Str, step: Int, faults: [Fault]) -> Bool {
  not faults.any(fault => fault is :crash(crashed, from) and crashed == machine and from <= step)
}
