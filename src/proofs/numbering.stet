// Why numbers that rise among siblings also rise through the whole outline.
part of numbering

// The first number sorts before the second, and so do all of its subparagraphs.
spec fn ends_before(a: [Part], b: [Part]) -> Bool {
  any at in 0..min(a.size, b.size) { a[..at] == b[..at] and a[at] < b[at] }
}

proof fn ends_before_is_less(a: Number, b: Number) {
  require ends_before(a.parts, b.parts)
  claim a < b
}

proof fn parent_is_less(parent: Number, child: Number) {
  require child.stem() == parent.parts
  claim parent < child
}

proof fn sibling_ends_before(a: Number, b: Number) {
  require a.stem() == b.stem(), a.last() < b.last()
  claim ends_before(a.parts, b.parts)
}

proof fn child_ends_before(parent: Number, child: Number, b: Number) {
  require child.stem() == parent.parts, ends_before(parent.parts, b.parts)
  claim ends_before(child.parts, b.parts)
}

// What comes between a paragraph and its parent is an earlier sibling, or is under one.
proof fn earlier_branch_ends_before(entries: [Entry], numbers: [Number], i: Int, j: Int) {
  require draft.is_nested(entries),
    follow_nesting(entries, numbers),
    rise_among_siblings(entries, numbers)
  require 0 <= i < j < numbers.size
  require if entries[j].parent is some(parent) { parent < i }
  claim ends_before(numbers[i].parts, numbers[j].parts)
  decreases i

  if entries[i].parent == entries[j].parent {
    sibling_ends_before(numbers[i], numbers[j])
  } else if entries[i].parent is some(above) {
    earlier_branch_ends_before(entries, numbers, above, j)
    child_ends_before(numbers[above], numbers[i], numbers[j])
  }
}

proof fn earlier_is_less(entries: [Entry], numbers: [Number], i: Int, j: Int) {
  require draft.is_nested(entries),
    follow_nesting(entries, numbers),
    rise_among_siblings(entries, numbers)
  require 0 <= i < j < numbers.size
  claim numbers[i] < numbers[j]
  decreases j

  if entries[j].parent is some(parent) and i <= parent {
    parent_is_less(numbers[parent], numbers[j])
    if i < parent { earlier_is_less(entries, numbers, i, parent) }
  } else {
    earlier_branch_ends_before(entries, numbers, i, j)
    ends_before_is_less(numbers[i], numbers[j])
  }
}

proof fn numbers_rise(entries: [Entry], numbers: [Number]) {
  require draft.is_nested(entries),
    follow_nesting(entries, numbers),
    rise_among_siblings(entries, numbers)
  claim every j, number in numbers {
    every i in 0..j { numbers[i] < number }
  } by {
    earlier_is_less(entries, numbers, i, j)
  }
}
