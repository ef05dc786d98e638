import faultline { Fault, Lineage, Search }
import random
import ../bench/shapes { doubled_chain }
import ./searches { outcome_of, whole_search }

type Order = forward | backward | shuffled

test "a whole search of a chain finds each link and ends, however its messages are named" {
  var names = List<Text>(), rng = random.new(1), lineage = Lineage()
  for link in 0..30 { names.extend(["{link}.first", "{link}.second"]) }
  match each(Order.all) {
    :forward => {}
    :backward => names.reverse()
    :shuffled => rng.shuffle(edit names)
  }

  for name in names { _ = lineage.message(name) }
  reached = doubled_chain(30, edit lineage)
  search = whole_search(Search(each(8, 12)), faults => outcome_of(lineage, reached, faults))
  expect search.trials.size == 31 and search.weaknesses().size == 30
  for link in 0..30 {
    both: List<Fault> = [:lose("{link}.first"), :lose("{link}.second")]
    expect search.weaknesses().has(both)
  }
}
