// Which faults a system is meant to survive.

import ./lineage { Fault, Node }

// No limit is higher than this, so it's as good as no cap.
const no_cap = 1 << 56

pub type Scope {
  protected_machines: Names,
  protected_messages: Names,
  internal readonly caps: Tally,
  first_crash_step: Int?,
  internal readonly last_crash_step: Int?,
}
  claim if @first_crash_step is some(first) and @last_crash_step is some(last) { first <= last }

// No machine could crash in such a scope, so it would pass a system without trying that.
pub data BadScope { first_crash_step: Int, last_crash_step: Int }

BadScope is Shown {
  fn text(self) -> Text {
    "the first step for crashes, {@first_crash_step}, is after the last, {@last_crash_step}"
  }
}

internal type Kind = crash | loss

// A number of faults of each kind.
internal data Tally { crashes: Int, losses: Int }

type Names { exact: Set<Text>, prefixes: List<Text> }

// Each part is optional, and they all apply together. A protected machine never crashes, and a
// protected message is never lost. The caps are on one run, and the steps are inclusive.
pub fn Scope.new(
  protected_machines: [Text] = [],
  protected_machine_prefixes: [Text] = [],
  protected_messages: [Text] = [],
  protected_message_prefixes: [Text] = [],
  max_crashes: Size? = none,
  max_losses: Size? = none,
  first_crash_step: Int? = none,
  last_crash_step: Int? = none,
) -> Scope fails BadScope {
  claim fails
    == (first_crash_step is some(first) and last_crash_step is some(last) and first > last)
  claim if succeeds {
    every fault: Fault {
      result.allows_fault(fault) == match fault {
        :lose(message) => not protected_messages.has(message)
          and every prefix in protected_message_prefixes { not message.starts_with(prefix) }
        :crash(machine, step) => not protected_machines.has(machine)
          and (every prefix in protected_machine_prefixes { not machine.starts_with(prefix) })
          and (first_crash_step else step) <= step <= (last_crash_step else step)
      }
    }
  }

  claim if succeeds {
    every faults: List<Fault> {
      result.allows(faults)
        == ((every fault in faults { result.allows_fault(fault) })
          and faults.count(fault => fault is :crash(_, _)) <= (max_crashes else faults.size)
          and faults.count(fault => fault is :lose(_)) <= (max_losses else faults.size))
    }
  }

  if first_crash_step is some(first) and last_crash_step is some(last) and first > last {
    fail BadScope { first_crash_step: first, last_crash_step: last }
  }

  Scope {
    protected_machines: Names(protected_machines, protected_machine_prefixes),
    protected_messages: Names(protected_messages, protected_message_prefixes),
    caps: Tally { crashes: max_crashes else no_cap, losses: max_losses else no_cap },
    first_crash_step,
    last_crash_step,
  }
}

// The scope of a search that isn't given one.
pub fn Scope.unrestricted() -> Scope {
  claim every faults: List<Fault> { result.allows(faults) }

  Scope {
    protected_machines: Names([], []),
    protected_messages: Names([], []),
    caps: Tally { crashes: no_cap, losses: no_cap },
    first_crash_step: none,
    last_crash_step: none,
  }
}

internal fn Scope.allows_fault(self, fault: Fault) -> Bool {
  match fault {
    :lose(message) => not @protected_messages.has(message)
    :crash(machine, step) => not @protected_machines.has(machine)
      and (@first_crash_step else step) <= step <= (@last_crash_step else step)
  }
}

// Whether it allows losing that message, or crashing that machine at that very step.
internal fn Scope.allows_leaf(self, node: Node) -> Bool {
  match node {
    :message(name) => @allows_fault(:lose(name))
    :machine(name, step) => @allows_fault(:crash(name, step))
    :derived(_, _) => false
  }
}

// Whether one run may have all of these faults, if they're within the limit too.
pub spec fn Scope.allows(self, faults: [Fault]) -> Bool {
  (every fault in faults { @allows_fault(fault) })
    and faults.count(fault => fault is :crash(_, _)) <= @caps.crashes
    and faults.count(fault => fault is :lose(_)) <= @caps.losses
}

internal fn Scope.is_allowed(self, faults: [Fault]) -> Bool {
  claim result == @allows(faults)

  room = @room_after(faults)
  room.crashes >= 0 and room.losses >= 0 and faults.all(fault => @allows_fault(fault))
}

// How many more faults of each kind could join these.
internal fn Scope.room_after(self, faults: [Fault]) -> Tally {
  Tally {
    crashes: @caps.crashes - faults.count(fault => fault is :crash(_, _)),
    losses: @caps.losses - faults.count(fault => fault is :lose(_)),
  }
}

fn Names.new(exact: [Text], prefixes: [Text]) -> Names {
  Names { exact: Set.of(exact), prefixes: copy prefixes }
}

fn Names.has(self, name: Str) -> Bool {
  @exact.has(name) or @prefixes.any(prefix => name.starts_with(prefix))
}

internal spec fn is_of_kind(fault: Fault, kind: Kind) -> Bool {
  (fault is :lose(_)) == (kind is :loss)
}

// A scope that allows a set allows any part of it, in any order.
internal proof fn fewer_are_allowed(fewer: [Fault], faults: [Fault], scope: Scope) {
  require scope.allows(faults),
    fewer.all_distinct(fault => fault),
    every fault in fewer { faults.has(fault) }
  claim scope.allows(fewer)

  pigeonhole(
    fewer.filter(fault => fault is :crash(_, _)),
    fault => fault,
    faults.filter(fault => fault is :crash(_, _)),
  )
  pigeonhole(
    fewer.filter(fault => fault is :lose(_)),
    fault => fault,
    faults.filter(fault => fault is :lose(_)),
  )
}
