// Learns of a run that needed all of these messages.
fn Routes.learn_chain(edit self, messages: [Str]) {
  var run = Lineage(), facts = List<Fact>()
  for message in messages { facts.push(run.message(message)) }
  outcome = run.all_of(facts)
  @learn(run, outcome)
}

test "before any run, the only minimal cut is to break nothing" {
  expect Routes().is_minimal_cut([]) and not Routes().is_minimal_cut([:lose("a")])
}

test "a minimal cut hits every run's route, with no fault to spare" {
  var routes = Routes()
  routes.learn_chain(["a", "b"])
  routes.learn_chain(["c", "b"])
  expect routes.is_minimal_cut([:lose("b")]) and routes.is_minimal_cut([:lose("c"), :lose("a")])
  expect not routes.is_minimal_cut([]) and not routes.is_minimal_cut([:lose("a")])
  expect not routes.is_minimal_cut([:lose("a"), :lose("b")])
  expect not routes.is_minimal_cut([:lose("b"), :lose("b")])
}

test "a run that's learned twice takes no more room" {
  var routes = Routes()
  for _ in 0..2 { routes.learn_chain(["a", "b"]) }
  expect routes.graph.nodes.size == 3 and routes.outcomes.size == 1
}

test "facts that didn't support the outcome are left out" {
  var routes = Routes(), run = Lineage()
  _ = run.message("heartbeat")
  outcome = run.all_of([run.machine("a", 1)])
  _ = run.any_of([outcome])
  routes.learn(run, outcome)
  expect routes.graph.nodes == [:machine("a", 1), :derived(1, [0])]
}
