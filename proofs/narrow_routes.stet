// Why the narrowest parts of a standing node are enough to hold it up.

part of narrow_routes

spec fn is_finite_at(widths: [F64], index: Int) -> Bool {
  0 <= index < widths.size and widths[index] < F64.infinity()
}

// In order of width, the parts that stand come first.
proof fn finite_come_first(parts: [Size], sorted: [Size], widths: [F64], count: Int) {
  require is_permutation(sorted, parts), count >= 0
  require every j in 0..sorted.size {
    every i in 0..j {
      if is_finite_at(widths, sorted[j]) { is_finite_at(widths, sorted[i]) }
    }
  }

  require parts.count(part => is_finite_at(widths, part)) >= count
  claim every i in 0..count { is_finite_at(widths, sorted[i]) }

  prove every i in 0..count { is_finite_at(widths, sorted[i]) } by {
    count_range(sorted[i..], part => is_finite_at(widths, part))
  }
}

proof fn first_parts_count(parts: [Size], sorted: [Size], count: Int, marks: [Bool]) {
  require is_permutation(sorted, parts), 0 <= count <= sorted.size
  require every part in sorted[..count] { is_marked(marks, part) }
  claim parts.count(part => is_marked(marks, part)) >= count

  count_join(sorted[..count], sorted[count..], part => is_marked(marks, part))
}
