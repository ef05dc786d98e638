// What the search's rules share for working with marks: lists with one Bool for each node.
//
// Throughout the search, `standing` marks the nodes that hold under the faults chosen so far, and
// `is_choosable` marks the leaves whose faults may still join those.

import ./lineage { Fault, Node, is_ordered }
import ./routes { Routes }
import ./threats { is_leaf_of, is_marked, is_supported, is_threat, is_within }

pub fn marked_nodes(marks: [Bool]) -> List<Size> {
  claim every index, is_on in marks {
    if is_on { result.has(index) }
  }

  var marked = List<Size>()
  for index, is_on in marks {
    if is_on { marked.push(index) }
  }

  marked
}

// The earliest step of each machine, among the leaves that are marked.
pub fn earliest_crashes(nodes: [Node], marks: [Bool]) -> Map<Text, Int> {
  claim every index, node in nodes {
    if is_marked(marks, index) and node is :machine(name, step) {
      result.get(name) is some(first) and first <= step
    }
  }

  var earliest = Map<Text, Int>()
  for index, node in nodes {
    if marks[index] and node is :machine(name, step) {
      earliest[name] = min(earliest.get(name) else step, step)
    }
  }

  earliest
}

// Applies all of these leaves as faults.
pub fn knock_out(nodes: [Node], leaves: [Size], edit standing: List<Bool>) {
  proved require is_ordered(nodes)
    and nodes.all_distinct(node => node)
    and standing.size == nodes.size
  claim is_supported(nodes, standing) and is_within(standing, old standing)
  claim every fault: Fault {
    every leaf in leaves {
      if is_leaf_of(fault, nodes, leaf) { not is_threat(fault, nodes, standing) }
    }
  }

  var is_fault = List.filled(nodes.size, false)
  for leaf in leaves { is_fault[leaf] = true }
  prove every leaf in leaves { is_marked(is_fault, leaf) }
  crashes = earliest_crashes(nodes, is_fault)
  for index, node in nodes {
    invariant every at in 0..index {
      if standing[at] {
        match nodes[at] {
          :message(_) => not is_fault[at]
          :machine(name, step) => not (crashes.get(name) is some(first) and first <= step)
          :derived(needed, parts) => parts.count(part => is_marked(standing, part)) >= needed
        }
      }
    }

    if not standing[index] { continue }
    standing[index] = match node {
      :message(_) => not is_fault[index]
      :machine(name, step) => not (crashes.get(name) is some(first) and first <= step)
      :derived(needed, parts) => parts.count(part => standing[part]) >= needed
    }
  }
}

// The choosable faults that remove a leaf of the route.
pub fn threats_to(nodes: [Node], is_on_route: [Bool], is_choosable: [Bool]) -> List<Size> {
  proved require nodes.all_distinct(node => node)
  claim every option in result { option < nodes.size and is_marked(is_choosable, option) }
  claim every fault: Fault {
    every leaf in 0..nodes.size {
      if is_marked(is_choosable, leaf)
          and is_leaf_of(fault, nodes, leaf)
          and is_threat(fault, nodes, is_on_route) {
        result.has(leaf)
      }
    }
  }

  var last_needed = Map<Text, Int>()
  for index, node in nodes {
    invariant every at in 0..index {
      if is_marked(is_on_route, at) and nodes[at] is :machine(name, step) {
        last_needed.get(name) is some(last) and step <= last
      }
    }

    if is_on_route[index] and node is :machine(name, step) {
      last_needed[name] = max(last_needed.get(name) else step, step)
    }
  }

  var options = List<Size>()
  for index, node in nodes {
    invariant every fault: Fault {
      every leaf in 0..index {
        if is_marked(is_choosable, leaf)
            and is_leaf_of(fault, nodes, leaf)
            and is_threat(fault, nodes, is_on_route) {
          options.has(leaf)
        }
      }
    }

    if not is_choosable[index] { continue }
    cuts_route = if node is :machine(name, step) {
      last_needed.get(name) is some(last) and step <= last
    } else {
      is_on_route[index]
    }

    if cuts_route { options.push(index) }
  }

  options
}

// Says for each node whether it's one of `threats_to` the route.
pub fn mark_threats(nodes: [Node], is_on_route: [Bool], is_choosable: [Bool]) -> List<Bool> {
  proved require nodes.all_distinct(node => node)
  claim result.size == nodes.size and every leaf, threatens in result {
    if threatens { is_marked(is_choosable, leaf) }
  }

  claim every fault: Fault {
    every leaf in 0..nodes.size {
      if is_marked(is_choosable, leaf)
          and is_leaf_of(fault, nodes, leaf)
          and is_threat(fault, nodes, is_on_route) {
        result[leaf]
      }
    }
  }

  leaves = threats_to(nodes, is_on_route, is_choosable)
  var threatens = List.filled(nodes.size, false)
  for leaf in leaves { threatens[leaf] = true }
  threatens
}

// Marks the outcomes, and the parts of each marked node that isn't safe.
pub fn nodes_that_matter(routes: Routes, is_safe: [Bool]) -> List<Bool> {
  claim every outcome in routes.outcomes { is_marked(result, outcome) }
  claim are_parts_marked(routes.graph.nodes, is_safe, result, 0)

  var matters = List.filled(routes.graph.nodes.size, false)
  for outcome in routes.outcomes { matters[outcome] = true }
  for index, node in reverse routes.graph.nodes {
    invariant are_parts_marked(routes.graph.nodes, is_safe, matters, index)

    if matters[index] and not is_safe[index] and node is :derived(_, parts) {
      for part in parts { matters[part] = true }
    }
  }

  matters
}

pub spec fn are_parts_marked(nodes: [Node], is_safe: [Bool], matters: [Bool], start: Int) -> Bool {
  matters.size == nodes.size and every index, node in nodes {
    if index >= start
        and matters[index]
        and not is_marked(is_safe, index)
        and node is :derived(_, parts) {
      every part in parts { is_marked(matters, part) }
    }
  }
}
