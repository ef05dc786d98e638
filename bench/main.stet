// Times the search of one large system. For example, give it `quorum 21 10`.

import faultline { Fact, Fault, Lineage, Outcome }

table Shape {
  hops
  paths
  quorum
  gossip
  chain
  log
}

fn main() -> u8 {
  [name, size_text, limit_text] = Env.args() else return usage()
  shape = Shape.from_name(name.utf8() else return usage()) else return usage()
  size = Size.of(size_text.to_int() else return usage()) else return usage()
  limit = Size.of(limit_text.to_int() else return usage()) else return usage()

  var runs = 0
  start = Clock.monotonic_micros()
  verdict = faultline.find_weakness(limit, faults => {
    runs += 1
    run(shape, size, faults)
  })

  milliseconds = (Clock.monotonic_micros() - start) / 1000
  found = if verdict is :weakness(faults) { "{faults.size} faults broke it" } else { "survived" }
  Console.print("{name} {size} {limit}: {found}, after {runs} runs and {milliseconds} ms")
  0
}

fn usage() -> u8 {
  Log.line("usage: SHAPE SIZE LIMIT, where SHAPE is one of {Shape.all.map(shape => shape.name)}")
  2
}

fn run(shape: Shape, size: Size, faults: [Fault]) -> Outcome {
  var lineage = Lineage()
  outcome = match shape {
    :hops => retried_hops(size, faults, edit lineage)
    :paths => spare_paths(size, faults, edit lineage)
    :quorum => majority(size, edit lineage)
    :gossip => gossip(size, edit lineage)
    :chain => doubled_chain(size, edit lineage)
    :log => replicated_log(size, edit lineage)
  }

  if lineage.survives(outcome, faults) { :succeeded(lineage, outcome) } else { :failed }
}

// Each hop is retried until it gets through, so every set of losses reveals a new route.
fn retried_hops(hops: Size, faults: [Fault], edit lineage: Lineage) -> Fact {
  var arrivals = List<Fact>()
  for hop in 0..hops {
    var attempt = 0
    while faults.has(:lose("{hop}.{attempt}")) { attempt += 1 }
    arrivals.push(lineage.message("{hop}.{attempt}"))
  }

  lineage.all_of(arrivals)
}

// Paths of twenty messages that share nothing. A run only reveals the first that works.
fn spare_paths(paths: Size, faults: [Fault], edit lineage: Lineage) -> Fact {
  for path in 0..paths {
    names = List.filled_by(20, hop => "{path}.{hop}")
    if names.any(name => faults.has(:lose(name))) { continue }
    var arrivals = List<Fact>()
    for name in names { arrivals.push(lineage.message(name)) }
    return lineage.all_of(arrivals)
  }

  lineage.any_of([])
}

// A majority of the voters have to be asked, stay up and answer.
fn majority(voters: Size, edit lineage: Lineage) -> Fact {
  var votes = List<Fact>()
  for voter in 0..voters {
    asked = lineage.all_of([lineage.message("ask {voter}"), lineage.machine("{voter}")])
    votes.push(lineage.all_of([asked, lineage.message("vote {voter}")]))
  }

  lineage.at_least(voters / 2 + 1, votes)
}

// A source tells every machine some news. Then for four rounds each machine that's heard it tells
// all the others, and at last tells a sink.
fn gossip(machines: Size, edit lineage: Lineage) -> Fact {
  var knows = List<Fact>()
  for to in 0..machines { knows.push(lineage.message("source>{to}")) }
  for round in 1..=4 {
    var knows_next = List<Fact>()
    for to in 0..machines {
      var ways = List.filled(1, knows[to])
      for from in 0..machines {
        if from != to {
          ways.push(tell(knows[from], from, "{to}", round, edit lineage))
        }
      }

      knows_next.push(lineage.any_of(ways))
    }

    knows = knows_next
  }

  var ways = List<Fact>()
  for from in 0..machines { ways.push(tell(knows[from], from, "sink", 5, edit lineage)) }
  lineage.any_of(ways)
}

fn tell(news: Fact, from: Size, to: Str, round: Int, edit lineage: Lineage) -> Fact {
  lineage.all_of([news, lineage.machine("{from}", round), lineage.message("{from}>{to}@{round}")])
}

// Each link is sent twice, and rests on all of those before it.
fn doubled_chain(links: Size, edit lineage: Lineage) -> Fact {
  var reached = lineage.all_of([])
  for link in 0..links {
    first = lineage.all_of([reached, lineage.message("{link}.first")])
    second = lineage.all_of([reached, lineage.message("{link}.second")])
    reached = lineage.any_of([first, second])
  }

  reached
}

// Each entry has to reach three of the same five machines, at a step of its own.
fn replicated_log(entries: Size, edit lineage: Lineage) -> Fact {
  var commits = List<Fact>()
  for entry in 0..entries {
    var copies = List<Fact>()
    for to in 0..5 {
      sent = lineage.message("{entry}>{to}")
      copies.push(lineage.all_of([sent, lineage.machine("{to}", entry)]))
    }

    commits.push(lineage.at_least(3, copies))
  }

  lineage.all_of(commits)
}
