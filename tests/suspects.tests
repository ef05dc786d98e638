import faultline { Fact, Fault, Lineage, Outcome, Scope, Search }
import ./searches { first_weakness, outcome_of, whole_search }
import ./small_systems { serve_half_mended, write_three_of_five }

fn losing(messages: [Str]) -> List<Fault> { messages.map(message => Fault.lose(message)) }

fn crashing(machines: [Str]) -> List<Fault> { machines.map(machine => Fault.crash(machine, 0)) }

// Each hop but the weak one is sent once more if it's lost. A run only reports what got through.
fn send_along_chain(hops: Size, faults: [Fault], weak_hop: Int? = none) -> Outcome {
  var lineage = Lineage(), arrivals = List<Fact>()
  for hop in 0..hops {
    is_resent = faults.has(:lose("hop {hop}")) and weak_hop != hop
    arrivals.push(lineage.message(if is_resent { "resend {hop}" } else { "hop {hop}" }))
  }

  arrived = lineage.all_of(arrivals)
  outcome_of(lineage, arrived, faults)
}

fn send_three_hops(faults: [Fault]) -> Outcome { send_along_chain(3, faults) }

fn ask_both_servers(faults: [Fault]) -> Outcome {
  var lineage = Lineage()
  asked = lineage.any_of([lineage.message("ask main"), lineage.message("ask spare")])
  answered = lineage.all_of([lineage.machine("database"), asked])
  outcome_of(lineage, answered, faults)
}

const three_crashes = crashing(["m2", "m3", "m4"])
const three_losses = losing(["copy 1", "copy 3", "copy 4"])

test "a suspect that succeeds is learned from, and the search goes on" {
  search = whole_search(Search(1, suspects: [losing(["hop 2"])]), send_three_hops)
  expect "{search.trials.keys()}" == "[[], [lose hop 2], [lose hop 0], [lose hop 1]]"
  expect search.verdict() == :survived
}

test "suspects are proposed in the order that they're listed, and head the weaknesses" {
  (first, second) = each((three_crashes, three_losses), (three_losses, three_crashes))
  search = whole_search(Search(3, suspects: [first, second]), write_three_of_five)
  expect search.trials.size == 81 and search.trials.keys()[..3] == [[], first, second]
  expect search.weaknesses().size == 80 and search.weaknesses()[..2] == [first, second]
  expect search.verdict() == :weakness(first)
}

test "suspects can be pending together, and only one that fails is a weakness" {
  var search = Search(3, suspects: [three_crashes, three_losses])
  expect search.propose() == [] and search.propose() is none
  search.report([], write_three_of_five([]))
  expect search.propose() == three_crashes and search.propose() == three_losses
  expect search.propose() is some(other) and other != three_crashes and other != three_losses
  expect search.weaknesses().is_empty()
  search.report(three_losses, :failed)
  search.report(three_crashes, :inconclusive)
  expect search.weaknesses() == [three_losses]
}

test "a search in a scope takes suspects too" {
  scope = Scope(protected_machines: ["m0"], max_crashes: 1)
  suspect = losing(["copy 0", "copy 1"]) + crashing(["m4"])
  search = whole_search(Search(3, scope, [suspect]), write_three_of_five)
  expect search.trials.keys()[1] == suspect
  expect search.trials.size == 35 and search.weaknesses().size == 34
}

test "one search's weakness can be the next one's suspect" {
  found = whole_search(Search(2, suspects: []), ask_both_servers).weaknesses()
  expect "{found}" == "[[crash database at step 0], [lose ask main, lose ask spare]]"
  expect "{whole_search(Search(2, suspects: [found[1]]), ask_both_servers).weaknesses()}"
    == "[[lose ask main, lose ask spare], [crash database at step 0]]"
}

test "a fault or a suspect that's listed twice counts once, as does the run without faults" {
  suspects = [[], losing(["hop 2", "hop 2"]), losing(["hop 2"]), losing(["hop 1"])]
  search = whole_search(Search(1, suspects: suspects), send_three_hops)
  expect "{search.trials.keys()}" == "[[], [lose hop 2], [lose hop 1], [lose hop 0]]"
}

test "a suspect that isn't allowed, doesn't cut every route or has a fault to spare isn't run" {
  scope = Scope(protected_machines: ["m0"], max_crashes: 2, first_crash_step: 0)
  (limit, suspect) = each(
    (2, three_losses),
    (3, three_crashes),
    (3, losing(["copy 1", "copy 2"]) + crashing(["m0"])),
    (3, losing(["copy 1", "copy 2"]) + [Fault.crash("m3", -1)]),
    (3, losing(["copy 1", "copy 2"])),
    (3, losing(["never sent"])),
    (4, three_losses + losing(["copy 0"])),
    (4, three_losses + losing(["never sent"])),
  )

  plain = whole_search(Search(limit, scope), write_three_of_five)
  search = whole_search(Search(limit, scope, [suspect]), write_three_of_five)
  expect search.trials.keys() == plain.trials.keys() and search.verdict() == plain.verdict()
}

test "a suspect waits until its fallback is known, and doesn't hold up the next" {
  suspects = [losing(["hop 1", "resend 1"]), losing(["hop 2"])]
  search = whole_search(Search(2, suspects: suspects), send_three_hops)
  expect "{search.trials.keys().first_items(5)}"
    == "[[], [lose hop 2], [lose hop 0], [lose hop 1], [lose hop 1, lose resend 1]]"
}

test "a suspect is skipped if an earlier one revealed a route that gets past it" {
  var search = Search(1, suspects: [losing(["hop 2"]), losing(["hop 1"])]), fallback = Lineage()
  expect search.propose() == []
  search.report([], send_three_hops([]))
  expect search.propose() == losing(["hop 2"])
  direct = fallback.message("direct")
  search.report(losing(["hop 2"]), :succeeded(fallback, direct))
  expect search.propose() is none and search.verdict() == :survived
}

test "a suspect's crash keeps its step, even one that no route mentions" {
  search = whole_search(Search(1, suspects: [[:crash("database", -5)]]), ask_both_servers)
  expect "{search.weaknesses()}" == "[[crash database at step -5], [crash database at step 0]]"
}

test "the hop that failed last time is found on the second run, and not the 152nd" {
  (suspects, runs) = each<(List<List<Fault>>, Int)>(([losing(["hop 150"])], 2), ([], 152))
  found = first_weakness(1, faults => send_along_chain(200, faults, 150), suspects: suspects)
  expect found.summary() == ("weakness: [lose hop 150]", runs)
}

test "a suspect that's been mended is run, and isn't a weakness" {
  found = first_weakness(1, send_three_hops, suspects: [losing(["hop 2"])])
  expect found.verdict == :survived
  expect "{found.runs}" == "[[], [lose hop 2], [lose hop 0], [lose hop 1]]"
}

test "a suspect's faults are listed as any proposal's are" {
  suspect: List<Fault> = [:crash("m3", 0), :lose("copy 4"), :crash("m2", 0)]
  expect first_weakness(3, write_three_of_five, suspects: [suspect]).summary()
    == ("weakness: [lose copy 4, crash m2 at step 0, crash m3 at step 0]", 2)
}

test "the search that stops takes both a scope and suspects" {
  suspects = [three_crashes, three_losses]
  expect faultline.find_weakness(3, write_three_of_five, Scope(max_crashes: 1), suspects)
    == :weakness(three_losses)
}

test "a suspect doesn't hide a smaller weakness from the search that stops" {
  found = first_weakness(2, ask_both_servers, suspects: [losing(["ask main", "ask spare"])])
  expect found.summary() == ("weakness: [crash database at step 0]", 2)
}

test "in the search that stops, a suspect goes as soon as no smaller candidate is left" {
  suspects = [losing(["hop 1", "resend 1"]), losing(["hop 1"])]
  found = first_weakness(2, send_three_hops, suspects: suspects)
  expect "{found.runs}"
    == "[[], [lose hop 1], [lose hop 0], [lose hop 2], [lose hop 1, lose resend 1]]"
}

test "after an inconclusive run, a suspect doesn't wait for smaller candidates" {
  suspects = [losing(["hop 1", "resend 1"]), losing(["hop 1"])]
  found = first_weakness(2, suspects: suspects, faults => {
    if faults.has(:lose("hop 0")) { :inconclusive } else { send_three_hops(faults) }
  })

  expect "{found.runs}" == "[[], [lose hop 1], [lose hop 0], [lose hop 1, lose resend 1]]"
}

const early_crash: List<Fault> = [:crash("primary", 0)]
const late_crash: List<Fault> = [:crash("primary", 1)]

test "a suspect that another one's run hid is listed as not proposed" {
  search = whole_search(Search(1, suspects: [early_crash, late_crash]), serve_half_mended)
  expect search.verdict() == :survived and search.trials.size == 2
  expect search.unproposed_suspects() == [late_crash]
  expect serve_half_mended(late_crash) is :failed
}

test "no suspect is listed if each was proposed, or there were none" {
  (suspects, runs) = each<(List<List<Fault>>, Int)>(([late_crash, early_crash], 3), ([], 2))
  search = whole_search(Search(1, suspects: suspects), serve_half_mended)
  expect search.verdict() == :weakness(late_crash) and search.trials.size == runs
  expect search.unproposed_suspects().is_empty()
}

const six_suspects: List<List<Fault>> = [
  [:crash("database", 0), :lose("ask main")],
  [:lose("ask spare"), :lose("ask main")],
  [:lose("ask spare")],
  [:lose("ask main"), :crash("database", 0), :lose("ask main")],
  [],
  [:crash("database", 0)],
]

test "a suspect is listed once, until it's pending" {
  var search = Search(2, suspects: six_suspects)
  expect "{search.unproposed_suspects()}"
    == "[[lose ask main, crash database at step 0], [lose ask main, lose ask spare], "
      + "[lose ask spare], [], [crash database at step 0]]"

  expect search.propose() == []
  search.report([], ask_both_servers([]))
  second = search.propose() else panic("there's a cut")
  expect "{search.unproposed_suspects()}"
    == "[[lose ask main, crash database at step 0], [lose ask spare], [crash database at step 0]]"

  search.report(second, ask_both_servers(second))
  search = whole_search(search, ask_both_servers)
  expect search.trials.size == 3
  expect "{search.unproposed_suspects()}"
    == "[[lose ask main, crash database at step 0], [lose ask spare]]"
}

test "a suspect that the scope rules out is listed too" {
  scope = Scope(protected_machines: ["database"])
  search = whole_search(Search(2, scope, six_suspects), ask_both_servers)
  expect search.trials.size == 2
  expect "{search.unproposed_suspects()}"
    == "[[lose ask main, crash database at step 0], [lose ask spare], [crash database at step 0]]"
}

test "a suspect that contains an inconclusive one stays listed, and can't be reported" {
  var search = Search(2, suspects: [losing(["b", "a"]), losing(["b"])]), lineage = Lineage()
  both = lineage.all_of([lineage.message("a"), lineage.message("b")])
  expect search.propose() == []
  search.report([], :succeeded(lineage, both))
  expect search.propose() == losing(["b"])
  search.report(losing(["b"]), :inconclusive)
  expect search.report(losing(["a", "b"]), :failed) fails :not_proposed
  expect search.weaknesses().is_empty() and search.verdict() == :unfinished
  expect search.unproposed_suspects() == [losing(["a", "b"])]
}

test "every suspect is listed if the run without faults fails" {
  var search = Search(2, suspects: [[:lose("a")], [:crash("m", 2), :crash("m", 1)]])
  expect search.propose() == []
  search.report([], :failed)
  expect search.propose() is none and search.verdict() == :weakness([])
  expect "{search.unproposed_suspects()}" == "[[lose a], [crash m at step 1, crash m at step 2]]"
}
