// Remembers which leaves have made small cuts, so that a sweep can try those first.
//
// A candidate stays a cut while it's pending, and after it has failed or shown nothing. So does
// every set that contains it, and a larger sweep could spend nearly all its time among those. But
// an option that's been tried is ruled out, so trying these first lets the bounds drop the rest.

pub type SmallCuts {
  // For two leaves, or one twice, the size of the smallest cut that has had both.
  sizes: Map<(Size, Size), Size>,
  pub readonly fewest_faults: Size? = none,
}

pub fn SmallCuts.new() -> SmallCuts { SmallCuts { sizes: Map() } }

pub fn SmallCuts.has_one_below(self, size: Size) -> Bool {
  @fewest_faults is some(fewest) and fewest < size
}

pub fn SmallCuts.add(edit self, leaves: [Size]) {
  @fewest_faults = min(@fewest_faults else leaves.size, leaves.size)
  for first in leaves {
    for second in leaves {
      @sizes[(first, second)] = min(@size_with(first, second), leaves.size)
    }
  }
}

// The options that made the smallest cuts with the latest chosen leaf come first, and then those
// that did without it.
pub fn SmallCuts.in_order(self, options: [Size], latest: Size?) -> List<Size> {
  claim every option in options { result.has(option) }
  claim every option in result { options.has(option) }

  options.sorted_by(leaf => (@size_with(latest else leaf, leaf), @size_with(leaf, leaf)))
}

fn SmallCuts.size_with(self, first: Size, second: Size) -> Int {
  @sizes.get((first, second)) else Int.max_value()
}
