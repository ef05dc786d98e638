import faultline { Fact, Fault, Lineage, Search }
import random
import ./searches { outcome_of, whole_search }

// Each link is sent twice, and rests on the one before. The messages are named first.
fn doubled_chain(links: Size, names: [Text], edit lineage: Lineage) -> Fact {
  for name in names { _ = lineage.message(name) }
  var reached = lineage.all_of([])
  for link in 0..links {
    first = lineage.all_of([reached, lineage.message("{link}.first")])
    second = lineage.all_of([reached, lineage.message("{link}.second")])
    reached = lineage.any_of([first, second])
  }

  reached
}

type Order = forward | backward | shuffled

test "a whole search of a chain finds each link and ends, however its messages are named" {
  var names = List<Text>(), rng = random.new(1), lineage = Lineage()
  for link in 0..30 { names.extend(["{link}.first", "{link}.second"]) }
  match each(Order.all) {
    :forward => {}
    :backward => names.reverse()
    :shuffled => rng.shuffle(edit names)
  }

  reached = doubled_chain(30, names, edit lineage)
  search = whole_search(Search(each(8, 12)), faults => outcome_of(lineage, reached, faults))
  expect search.trials.size == 31 and search.weaknesses().size == 30
  for link in 0..30 {
    both: List<Fault> = [:lose("{link}.first"), :lose("{link}.second")]
    expect search.weaknesses().has(both)
  }
}
