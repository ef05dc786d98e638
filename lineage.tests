test "a message is only cut by its own loss" {
  var lineage = Lineage()
  ping = lineage.message("ping")
  expect lineage.survives(ping, []) and not lineage.survives(ping, [:lose("ping")])
  expect lineage.survives(ping, [:lose("pong"), :crash("ping", 0)])
}

test "a crash cuts what a machine does from that step on" {
  var lineage = Lineage()
  up = lineage.machine("a", 2)
  expect not lineage.survives(up, [:crash("a", each(Int.min_value(), 1, 2))])
  expect lineage.survives(up, [:crash("a", 3), :crash("b", 1), :lose("a")])
}

test "a fact needs all, any or a quorum of its parts" {
  var lineage = Lineage()
  parts = [lineage.message("a"), lineage.message("b"), lineage.message("c")]
  all = lineage.all_of(parts)
  one = lineage.any_of(parts)
  two = lineage.at_least(2, parts)
  faults: List<Fault> = [:lose("b"), :lose("c"), :lose("a")]
  lost = each(0..=3)
  expect lineage.survives(all, faults[..lost]) == (lost == 0)
  expect lineage.survives(two, faults[..lost]) == (lost <= 1)
  expect lineage.survives(one, faults[..lost]) == (lost <= 2)
}

test "all of nothing always holds, and any of nothing never does" {
  var lineage = Lineage()
  given = lineage.all_of([])
  impossible = lineage.any_of([])
  expect lineage.survives(given, [:lose("a")]) and not lineage.survives(impossible, [])
}

test "a fact that's stated twice is stored once" {
  var lineage = Lineage()
  first = lineage.all_of([lineage.message("a"), lineage.machine("b")])
  second = lineage.all_of([lineage.message("a"), lineage.machine("b")])
  expect first == second and lineage.nodes.size == 3
}

test "faults are shown in words" {
  expect "{Fault.lose("ack")}, {Fault.crash("a", 2)}" == "lose ack, crash a at step 2"
}
