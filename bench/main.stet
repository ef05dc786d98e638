// Times the search of one large system. For example, give it `quorum 21 10`, or with caps on
// crashes and on losses, `quorum 21 11 5 5`.

import faultline { Fact, Fault, Lineage, Outcome, Scope }
import ./replicated_logs { Receiving, ReplicatedLog }

// A whole search goes on past the first weakness.
table Shape      | is_whole_search: Bool {
  hops           | false
  paths          | false
  quorum         | false
  gossip         | false
  chain          | false
  reversed_chain | true
  log            | false
  log7           | false
  log9           | false
  weak_log       | true
  retried_log    | false
  standby        | false
  standby5       | false
  majority       | false
  majority7      | false
  majority9      | false
  leader         | false
  leader7        | false
  leader9        | false
  sends          | false
  stepped_sends  | false
}

fn main() -> u8 {
  args = Env.args()
  [name, ..] = args else return usage()
  shape = Shape.from_name(name.utf8() else return usage()) else return usage()
  var numbers = List<Size>()
  for arg in args[1..] {
    numbers.push(Size.of(arg.to_int() else return usage()) else return usage())
  }

  ([size, limit] | [size, limit, _, _]) = numbers else return usage()
  scope = Scope(max_crashes: numbers.get(2), max_losses: numbers.get(3))

  start = Clock.monotonic_micros()
  found = if shape.is_whole_search {
    find_all(shape, size, limit, scope)
  } else {
    find_first(shape, size, limit, scope)
  }

  milliseconds = (Clock.monotonic_micros() - start) / 1000
  Console.print(
    "{name} {numbers.map(number => "{number}").join(" ")}: {found} and {milliseconds} ms"
  )
  0
}

fn find_first(shape: Shape, size: Size, limit: Size, scope: Scope) -> Text {
  var runs = 0
  verdict = faultline.find_weakness(limit, scope: scope, faults => {
    runs += 1
    run(shape, size, faults)
  })

  found = if verdict is :weakness(faults) { "{faults.size} faults broke it" } else { "survived" }
  "{found}, after {runs} runs"
}

fn find_all(shape: Shape, size: Size, limit: Size, scope: Scope) -> Text {
  var search = faultline.Search(limit, scope)
  while search.propose() is some(faults) { search.report(faults, run(shape, size, faults)) }
  "{search.weaknesses().size} weaknesses, after {search.trials.size} runs"
}

fn usage() -> u8 {
  shapes = Shape.all.map(shape => shape.name)
  Log.line("usage: SHAPE SIZE LIMIT [CRASHES LOSSES], where SHAPE is one of {shapes}")
  2
}

fn run(shape: Shape, size: Size, faults: [Fault]) -> Outcome {
  var lineage = Lineage()
  outcome = match shape {
    :hops => retried_hops(size, faults, edit lineage)
    :paths => spare_paths(size, faults, edit lineage)
    :quorum => majority(size, edit lineage)
    :gossip => gossip(size, edit lineage)
    :chain => doubled_chain(size, edit lineage)
    :reversed_chain => reversed_chain(size, edit lineage)
    :log => return ReplicatedLog { machines: 5, entries: size }.run(faults)
    :log7 => return ReplicatedLog { machines: 7, entries: size }.run(faults)
    :log9 => return ReplicatedLog { machines: 9, entries: size }.run(faults)
    :weak_log => {
      missing: List<(Int, Int)> = [(size * 3 / 4, 3), (size * 3 / 4, 4)]
      return ReplicatedLog { machines: 5, entries: size, missing }.run(faults)
    }
    :retried_log => return ReplicatedLog { machines: 5, entries: size, sends: 3 }.run(faults)
    :standby => return ReplicatedLog { machines: 3, entries: size, clusters: 2 }.run(faults)
    :standby5 => return ReplicatedLog { machines: 5, entries: size, clusters: 2 }.run(faults)
    :majority => return majority_log(5, size).run(faults)
    :majority7 => return majority_log(7, size).run(faults)
    :majority9 => return majority_log(9, size).run(faults)
    :leader => return ReplicatedLog { machines: 5, entries: size, has_leader: true }.run(faults)
    :leader7 => return ReplicatedLog { machines: 7, entries: size, has_leader: true }.run(faults)
    :leader9 => return ReplicatedLog { machines: 9, entries: size, has_leader: true }.run(faults)
    :sends | :stepped_sends => {
      receiving: Receiving = if shape is :stepped_sends { :at_own_steps } else { :in_each_send }
      return ReplicatedLog { machines: 5, entries: size, sends: 3, receiving }.run(faults)
    }
  }

  if lineage.survives(outcome, faults) { :succeeded(lineage, outcome) } else { :failed }
}

fn majority_log(machines: Size, entries: Size) -> ReplicatedLog {
  ReplicatedLog { machines, entries, stops_at_majority: true }
}

// Each hop is retried until it gets through, so every set of losses reveals a new route.
fn retried_hops(hops: Size, faults: [Fault], edit lineage: Lineage) -> Fact {
  var arrivals = List<Fact>()
  for hop in 0..hops {
    var attempt = 0
    while faults.has(:lose("{hop}.{attempt}")) { attempt += 1 }
    arrivals.push(lineage.message("{hop}.{attempt}"))
  }

  lineage.all_of(arrivals)
}

// Paths of twenty messages that share nothing. A run only reveals the first that works.
fn spare_paths(paths: Size, faults: [Fault], edit lineage: Lineage) -> Fact {
  for path in 0..paths {
    names = List.filled_by(20, hop => "{path}.{hop}")
    if names.any(name => faults.has(:lose(name))) { continue }
    var arrivals = List<Fact>()
    for name in names { arrivals.push(lineage.message(name)) }
    return lineage.all_of(arrivals)
  }

  lineage.any_of([])
}

// A majority of the voters have to be asked, stay up and answer.
fn majority(voters: Size, edit lineage: Lineage) -> Fact {
  var votes = List<Fact>()
  for voter in 0..voters {
    asked = lineage.all_of([lineage.message("ask {voter}"), lineage.machine("{voter}")])
    votes.push(lineage.all_of([asked, lineage.message("vote {voter}")]))
  }

  lineage.at_least(voters / 2 + 1, votes)
}

// A source tells every machine some news. Then for four rounds each machine that's heard it tells
// all the others, and at last tells a sink.
fn gossip(machines: Size, edit lineage: Lineage) -> Fact {
  var knows = List<Fact>()
  for to in 0..machines { knows.push(lineage.message("source>{to}")) }
  for round in 1..=4 {
    var knows_next = List<Fact>()
    for to in 0..machines {
      var ways = List.filled(1, knows[to])
      for from in 0..machines {
        if from != to {
          ways.push(tell(knows[from], from, "{to}", round, edit lineage))
        }
      }

      knows_next.push(lineage.any_of(ways))
    }

    knows = knows_next
  }

  var ways = List<Fact>()
  for from in 0..machines { ways.push(tell(knows[from], from, "sink", 5, edit lineage)) }
  lineage.any_of(ways)
}

fn tell(news: Fact, from: Size, to: Str, round: Int, edit lineage: Lineage) -> Fact {
  lineage.all_of([news, lineage.machine("{from}", round), lineage.message("{from}>{to}@{round}")])
}

// Each link is sent twice, and rests on all of those before it.
fn doubled_chain(links: Size, edit lineage: Lineage) -> Fact {
  var reached = lineage.all_of([])
  for link in 0..links {
    first = lineage.all_of([reached, lineage.message("{link}.first")])
    second = lineage.all_of([reached, lineage.message("{link}.second")])
    reached = lineage.any_of([first, second])
  }

  reached
}

// The same chain, with its messages named first, from the last link back.
fn reversed_chain(links: Size, edit lineage: Lineage) -> Fact {
  for link in reverse 0..links {
    for attempt in ["second", "first"] { _ = lineage.message("{link}.{attempt}") }
  }

  doubled_chain(links, edit lineage)
}
