// Puts first the earliest crash of each machine that could crash at many steps.
//
// That run shows how the system does without the machine altogether, so its route usually gets past
// the later crashes and the machine's messages too. In another order, each could take a run.

import ./lineage { Node }

// With no more steps than this, few runs could be saved, and the lineage's own order is kept.
const few_steps = 3

pub fn first_crashes_first(options: [Size], nodes: [Node]) -> List<Size> {
  claim every option in options { result.has(option) }
  claim every option in result { options.has(option) }

  var counts = Map<Text, Int>(), first_steps = Map<Text, Int>()
  for leaf in options {
    if nodes[leaf] is :machine(name, step) {
      counts.increment(name)
      first_steps[name] = min(first_steps.get(name) else step, step)
    }
  }

  options.sorted_by(leaf => {
    not (nodes[leaf] is :machine(name, step)
      and counts[name] > few_steps
      and step == first_steps[name])
  })
}
