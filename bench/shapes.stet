// The systems that the benchmark times, apart from the logs. Each has one size.

import faultline { Fact, Fault, Lineage, Outcome }

pub type Shape = hops | paths | quorum | gossip | chain | reversed_chain

pub fn Shape.run(self, size: Size, faults: [Fault]) -> Outcome {
  var lineage = Lineage()
  outcome = match self {
    :hops => retried_hops(size, faults, edit lineage)
    :paths => spare_paths(size, faults, edit lineage)
    :quorum => majority(size, edit lineage)
    :gossip => gossip(size, edit lineage)
    :chain => doubled_chain(size, edit lineage)
    :reversed_chain => reversed_chain(size, edit lineage)
  }

  if lineage.survives(outcome, faults) { :succeeded(lineage, outcome) } else { :failed }
}

// Each hop is retried until it gets through, so every set of losses reveals a new route.
fn retried_hops(hops: Size, faults: [Fault], edit lineage: Lineage) -> Fact {
  var arrivals = List<Fact>()
  for hop in 0..hops {
    var attempt = 0
    while faults.has(:lose("{hop}.{attempt}")) { attempt += 1 }
    arrivals.push(lineage.message("{hop}.{attempt}"))
  }

  lineage.all_of(arrivals)
}

// Paths of twenty messages that share nothing. A run only reveals the first that works.
fn spare_paths(paths: Size, faults: [Fault], edit lineage: Lineage) -> Fact {
  for path in 0..paths {
    names = List.filled_by(20, hop => "{path}.{hop}")
    if names.any(name => faults.has(:lose(name))) { continue }
    var arrivals = List<Fact>()
    for name in names { arrivals.push(lineage.message(name)) }
    return lineage.all_of(arrivals)
  }

  lineage.any_of([])
}

// A majority of the voters have to be asked, stay up and answer.
fn majority(voters: Size, edit lineage: Lineage) -> Fact {
  var votes = List<Fact>()
  for voter in 0..voters {
    asked = lineage.all_of([lineage.message("ask {voter}"), lineage.machine("{voter}")])
    votes.push(lineage.all_of([asked, lineage.message("vote {voter}")]))
  }

  lineage.at_least(voters / 2 + 1, votes)
}

// A source tells every machine some news. Then for four rounds each machine that's heard it tells
// all the others, and at last tells a sink.
fn gossip(machines: Size, edit lineage: Lineage) -> Fact {
  var knows = List<Fact>()
  for to in 0..machines { knows.push(lineage.message("source>{to}")) }
  for round in 1..=4 {
    var knows_next = List<Fact>()
    for to in 0..machines {
      var ways = List.filled(1, knows[to])
      for from in 0..machines {
        if from != to {
          ways.push(tell(knows[from], from, "{to}", round, edit lineage))
        }
      }

      knows_next.push(lineage.any_of(ways))
    }

    knows = knows_next
  }

  var ways = List<Fact>()
  for from in 0..machines { ways.push(tell(knows[from], from, "sink", 5, edit lineage)) }
  lineage.any_of(ways)
}

fn tell(news: Fact, from: Size, to: Str, round: Int, edit lineage: Lineage) -> Fact {
  lineage.all_of([news, lineage.machine("{from}", round), lineage.message("{from}>{to}@{round}")])
}

// Each link is sent twice, and rests on all of those before it.
pub fn doubled_chain(links: Size, edit lineage: Lineage) -> Fact {
  var reached = lineage.all_of([])
  for link in 0..links {
    first = lineage.all_of([reached, lineage.message("{link}.first")])
    second = lineage.all_of([reached, lineage.message("{link}.second")])
    reached = lineage.any_of([first, second])
  }

  reached
}

// The same chain, with its messages named first, from the last link back.
fn reversed_chain(links: Size, edit lineage: Lineage) -> Fact {
  for link in reverse 0..links {
    for attempt in ["second", "first"] { _ = lineage.message("{link}.{attempt}") }
  }

  doubled_chain(links, edit lineage)
}
