// Which faults a system is meant to survive.

import ./lineage { Fault, Node }

pub type Scope { protected_machines: Names, protected_messages: Names }

type Names { exact: Set<Text>, prefixes: List<Text> }

// Each part is optional, and they all apply together. A protected machine never crashes, and a
// protected message is never lost.
pub fn Scope.new(
  protected_machines: [Text] = [],
  protected_machine_prefixes: [Text] = [],
  protected_messages: [Text] = [],
  protected_message_prefixes: [Text] = [],
) -> Scope {
  claim every fault: Fault {
    result.allows_fault(fault) == match fault {
      :lose(message) => not protected_messages.has(message)
        and every prefix in protected_message_prefixes { not message.starts_with(prefix) }
      :crash(machine, _) => not protected_machines.has(machine)
        and every prefix in protected_machine_prefixes { not machine.starts_with(prefix) }
    }
  }

  Scope {
    protected_machines: Names(protected_machines, protected_machine_prefixes),
    protected_messages: Names(protected_messages, protected_message_prefixes),
  }
}

// The scope of a search that isn't given one.
pub fn Scope.unrestricted() -> Scope {
  claim every faults: List<Fault> { result.allows(faults) }

  Scope { protected_machines: Names([], []), protected_messages: Names([], []) }
}

internal fn Scope.allows_fault(self, fault: Fault) -> Bool {
  match fault {
    :lose(message) => not @protected_messages.has(message)
    :crash(machine, _) => not @protected_machines.has(machine)
  }
}

// Whether it allows losing that message, or crashing that machine at that very step.
internal fn Scope.allows_leaf(self, node: Node) -> Bool {
  match node {
    :message(name) => @allows_fault(:lose(name))
    :machine(name, step) => @allows_fault(:crash(name, step))
    :derived(_, _) => false
  }
}

// Whether one run may have all of these faults, if they're within the limit too.
pub spec fn Scope.allows(self, faults: [Fault]) -> Bool {
  every fault in faults { @allows_fault(fault) }
}

internal fn Scope.is_allowed(self, faults: [Fault]) -> Bool {
  claim result == @allows(faults)

  faults.all(fault => @allows_fault(fault))
}

fn Names.new(exact: [Text], prefixes: [Text]) -> Names {
  Names { exact: Set.of(exact), prefixes: copy prefixes }
}

fn Names.has(self, name: Str) -> Bool {
  @exact.has(name) or @prefixes.any(prefix => name.starts_with(prefix))
}
