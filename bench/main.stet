// Times the search of one large system. For example, `quorum 21 10` is 21 voters at limit 10, and
// `log leader 5 1000 2` is 5 machines and 1,000 entries at limit 2. Two more numbers cap the
// crashes and the losses.

import faultline { Fault, Outcome, Scope }
import ./replicated_logs { LogKind, ReplicatedLog }
import ./shapes { Shape }

// A shape and its size, or a kind of log with its machines and entries.
type System = shape(Shape, Size) | log(LogKind, Size, Size)

type Benchmark { system: System, limit: Size, scope: Scope }

fn main() -> u8 {
  var words = List<Text>()
  for arg in Env.args() { words.push(arg.utf8() else return usage()) }
  benchmark = parse(words) else return usage()

  start = Clock.monotonic_micros()
  found = if benchmark.is_whole_search() { benchmark.find_all() } else { benchmark.find_first() }
  milliseconds = (Clock.monotonic_micros() - start) / 1000
  Console.print("{words.join(" ")}: {found} and {milliseconds} ms")
  0
}

fn parse(words: [Text]) -> Benchmark? {
  (system, rest) = match words {
    ["log", kind, machines, entries, ..] => (
      System.log(try LogKind.from_name(kind), try parse_size(machines), try parse_size(entries)),
      words[4..],
    )
    [shape, size, ..] =>
      (System.shape(try Shape.from_name(shape), try parse_size(size)), words[2..])
    else => return none
  }

  var numbers = List<Size>()
  for word in rest { numbers.push(try parse_size(word)) }
  ([limit] | [limit, _, _]) = numbers else return none
  Benchmark { system, limit, scope: Scope(max_crashes: numbers.get(1), max_losses: numbers.get(2)) }
}

fn parse_size(word: Str) -> Size? { Size.of(try word.to_int()) }

fn usage() -> u8 {
  Log.line("usage: SHAPE SIZE LIMIT [CRASHES LOSSES]")
  Log.line("   or: log KIND MACHINES ENTRIES LIMIT [CRASHES LOSSES]")
  Log.line("SHAPE is one of {Shape.all.map(shape => shape.name)}")
  Log.line("KIND is one of {LogKind.all.map(kind => kind.name)}")
  2
}

// A whole search goes on past the first weakness.
fn Benchmark.is_whole_search(self) -> Bool {
  @system is :shape(:reversed_chain, _) | :log(:weak_entry, _, _)
}

fn Benchmark.find_first(self) -> Text {
  var runs = 0
  verdict = faultline.find_weakness(@limit, scope: @scope, faults => {
    runs += 1
    @system.run(faults)
  })

  found = if verdict is :weakness(faults) { "{faults.size} faults broke it" } else { "survived" }
  "{found}, after {runs} runs"
}

fn Benchmark.find_all(self) -> Text {
  var search = faultline.Search(@limit, @scope)
  while search.propose() is some(faults) { search.report(faults, @system.run(faults)) }
  "{search.weaknesses().size} weaknesses, after {search.trials.size} runs"
}

fn System.run(self, faults: [Fault]) -> Outcome {
  match self {
    :shape(shape, size) => shape.run(size, faults)
    :log(kind, machines, entries) => ReplicatedLog(kind, machines, entries).run(faults)
  }
}
