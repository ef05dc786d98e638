test "a set has one order, and no repeats" {
  faults: List<Fault> = [:crash("a", 2), :lose("z"), :crash("a", -1), :lose("b"), :lose("z")]
  expect normalize(faults) == [:lose("b"), :lose("z"), :crash("a", -1), :crash("a", 2)]
  expect normalize(faults.reversed()) == normalize(faults) and normalize([]).is_empty()
}
