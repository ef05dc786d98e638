// Finds out whether one fault could help to cut two of a fact's parts.

part proofs/overlaps

import ./lineage { Fault, Node, removes }
import ./threats { is_marked }

// It walks down from all the parts at once, and so soon finds an overlap that's near the top.
pub type Overlaps {
  // One crash cuts many steps, so one leaf of each machine stands in for them all.
  stand_ins: List<Size>,
  // For each node that the latest walk reached, the position of the part that it's below.
  owners: List<Size?>,
  reached: List<Size> = [],
}
  claim every index, owner in @owners { owner is none or @reached.has(index) }

pub fn Overlaps.new(nodes: [Node]) -> Overlaps {
  proved require nodes.all_distinct(node => node)
  claim result.is_for(nodes)

  var first_leaves = Map<Text, Size>(), stand_ins = List<Size>()
  for index, node in nodes {
    invariant stand_ins.size == index and every at, stand_in in stand_ins {
      if nodes[at] is :machine(name, _) {
        first_leaves.get(name) == stand_in
      } else {
        stand_in == at
      }
    }

    stand_ins.push(
      if node is :machine(name, _) { first_leaves.get_or_insert(name, index) } else { index }
    )
  }

  Overlaps { stand_ins, owners: List.filled(nodes.size, none) }
}

// Whether two of the parts rest on the same fact or machine, or it would have to look at more than
// `max_nodes` to tell. It doesn't look at or below a node that's settled.
pub fn Overlaps.may_be_among(
  edit self,
  parts: [Size],
  nodes: [Node],
  is_settled: [Bool],
  max_nodes: Int,
) -> Bool {
  proved require @is_for(nodes)
  claim @is_for(nodes)
  claim result or @separates(parts, nodes, is_settled)

  while @reached.pop() is some(index) { @owners[index] = none }
  for position, part in parts {
    invariant every at in 0..position {
      is_marked(is_settled, parts[at]) or @owner_of(parts[at]) == at
    }

    if not is_settled[part] and not @reach(part, position) { return true }
  }

  var done = 0
  while done < @reached.size {
    invariant every at, part in parts { is_marked(is_settled, part) or @owner_of(part) == at }
    invariant done <= @reached.size
      and every at in 0..done { @owns_parts_of(@reached[at], nodes, is_settled) }

    if @reached.size > max_nodes { return true }
    index = @reached[done]
    owner = @owners[index] else panic("a node that's been reached has an owner")
    spec before = self
    if nodes[index] is :derived(_, below) {
      for position, part in below {
        invariant @extends(before)
        invariant every at in 0..position {
          is_marked(is_settled, below[at]) or @owner_of(below[at]) == owner
        }

        if not is_settled[part] and not @reach(part, owner) { return true }
      }
    }

    done += 1
  }

  false
}

// Returns false if the node already has another owner.
fn Overlaps.reach(edit self, node: Size, owner: Size) -> Bool {
  claim @extends(old self) and result == (@owner_of(node) == owner)

  index = @stand_ins[node]
  if @owners[index] is some(first) { return first == owner }
  @owners[index] = owner
  @reached.push(index)
  true
}
