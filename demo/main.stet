// A store is meant to save a record on three of its five replicas, despite any two faults. The
// client tries each of three gateways in turn. But the store used to have three replicas, and
// nobody told the standby gateways about the new ones.

import faultline { Fact, Fault, Lineage, Outcome }

const replicas: List<Text> = ["r1", "r2", "r3", "r4", "r5"]
const quorum = 3
const fault_limit = 2

data Gateway { name: Text, known_replicas: Size }

fn main() {
  Console.print("With standby gateways that only know three replicas:")
  check_store(standby_replicas: 3)
  Console.print("\nWith standby gateways that know all five:")
  check_store(standby_replicas: 5)
}

fn check_store(standby_replicas: Size) {
  gateways = [
    Gateway { name: "east", known_replicas: replicas.size },
    Gateway { name: "west", known_replicas: standby_replicas },
    Gateway { name: "north", known_replicas: standby_replicas },
  ]

  verdict = faultline.find_weakness(fault_limit, faults => {
    outcome = save_record(gateways, faults)
    Console.print("  {faults}: {if outcome is :failed { "not saved" } else { "saved" }}")
    outcome
  })

  match verdict {
    :weakness(faults) => Console.print("Weakness: {faults}")
    :survived => Console.print("No {fault_limit} faults can cut every known route.")
    :inconclusive(_) | :unfinished => panic("every run either succeeds or fails")
  }
}

// Simulates the store under these faults, and notes what each step relied on. Each attempt takes
// one step. A run only reveals the gateway that it ended up using.
fn save_record(gateways: [Gateway], faults: [Fault]) -> Outcome {
  var lineage = Lineage()
  for step, gateway in gateways {
    request = send("client", gateway.name, step, faults, edit lineage) else continue
    var copies = List<Fact>()
    for replica in replicas[..gateway.known_replicas] {
      write = send(gateway.name, replica, step, faults, edit lineage) else continue
      copies.push(lineage.all_of([request, write]))
    }

    if copies.size >= quorum {
      saved = lineage.at_least(quorum, copies)
      return :succeeded(lineage, saved)
    }
  }

  :failed
}

// Returns the fact that the message was received, unless a fault prevents that.
fn send(from: Str, to: Str, step: Int, faults: [Fault], edit lineage: Lineage) -> Fact? {
  message = "{from}>{to}"
  is_down = faults.any(fault => fault is :crash(machine, since) and machine == to and since <= step)
  if is_down or faults.has(:lose(message)) { return none }
  lineage.all_of([lineage.message(message), lineage.machine(to, step)])
}
