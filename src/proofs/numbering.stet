// Why numbers that rise among siblings also rise through the whole outline.
part of numbering

// The first number sorts before the second, and so do all of its subparagraphs.
spec fn ends_before(a: [Part], b: [Part]) -> Bool {
  any at in 0..min(a.size, b.size) { a[..at] == b[..at] and a[at] < b[at] }
}

proof fn ends_before_is_less(a: Number, b: Number) {
  require ends_before(a.parts, b.parts)
  claim a < b
}

proof fn parent_is_less(parent: Number, child: Number) {
  require child.stem() == parent.parts
  claim parent < child
}

proof fn sibling_ends_before(a: Number, b: Number) {
  require a.stem() == b.stem(), a.last() < b.last()
  claim ends_before(a.parts, b.parts)
}

proof fn child_ends_before(parent: Number, child: Number, b: Number) {
  require child.stem() == parent.parts, ends_before(parent.parts, b.parts)
  claim ends_before(child.parts, b.parts)
}

// What comes between a paragraph and its parent is an earlier sibling, or is under one.
proof fn earlier_branch_ends_before(entries: [Entry], numbers: [Number], i: Int, j: Int) {
  require draft.is_nested(entries),
    follow_nesting(entries, numbers),
    rise_among_siblings(entries, numbers)
  require 0 <= i < j < numbers.size
  require if entries[j].parent is some(parent) { parent < i }
  claim ends_before(numbers[i].parts, numbers[j].parts)
  decreases i

  if entries[i].parent == entries[j].parent {
    sibling_ends_before(numbers[i], numbers[j])
  } else if entries[i].parent is some(above) {
    earlier_branch_ends_before(entries, numbers, above, j)
    child_ends_before(numbers[above], numbers[i], numbers[j])
  }
}

proof fn earlier_is_less(entries: [Entry], numbers: [Number], i: Int, j: Int) {
  require draft.is_nested(entries),
    follow_nesting(entries, numbers),
    rise_among_siblings(entries, numbers)
  require 0 <= i < j < numbers.size
  claim numbers[i] < numbers[j]
  decreases j

  if entries[j].parent is some(parent) and i <= parent {
    parent_is_less(numbers[parent], numbers[j])
    if i < parent { earlier_is_less(entries, numbers, i, parent) }
  } else {
    earlier_branch_ends_before(entries, numbers, i, j)
    ends_before_is_less(numbers[i], numbers[j])
  }
}

proof fn numbers_rise(entries: [Entry], numbers: [Number]) {
  require draft.is_nested(entries),
    follow_nesting(entries, numbers),
    rise_among_siblings(entries, numbers)
  claim every j, number in numbers {
    every i in 0..j { numbers[i] < number }
  } by {
    earlier_is_less(entries, numbers, i, j)
  }
}

proof fn displaced_has_crossed(entries: [Entry], keeps: [Bool], at: Size) {
  require moves.keeps_parents(entries, keeps), at < entries.size
  require moves.is_under_old_parent(entries, entries[at]), moves.is_displaced(entries, keeps, at)
  claim any other in 0..entries.size { keeps[other] and have_crossed(entries, at, other) }

  prove every other, sibling in entries {
    if keeps[other] and sibling.parent == entries[at].parent {
      sibling.label is some(a)
        and entries[at].label is some(b)
        and a.stem() == b.stem()
        and (a < b) == (a.last() < b.last())
        and (b < a) == (b.last() < a.last())
    }
  } by {
    if sibling.label is some(a) and entries[at].label is some(b) {
      siblings_sort_by_last_part(a, b)
    }
  }
}

proof fn siblings_sort_by_last_part(a: Number, b: Number) {
  require a.stem() == b.stem()
  claim (a < b) == (a.last() < b.last()) and (b < a) == (b.last() < a.last())
}

proof fn undisturbed_is_kept(entries: [Entry], keeps: [Bool], at: Size) {
  require moves.keeps_parents(entries, keeps), moves.spares_all_it_can(entries, keeps)
  require at < entries.size, is_undisturbed(entries, at)
  claim keeps[at]
  decreases at

  if entries[at].parent is some(parent) { undisturbed_is_kept(entries, keeps, parent) }
  if moves.is_displaced(entries, keeps, at) { displaced_has_crossed(entries, keeps, at) }
}

proof fn only_moved_are_renumbered(entries: [Entry], keeps: [Bool], numbers: [Number]) {
  require draft.is_nested(entries),
    moves.keeps_parents(entries, keeps),
    moves.spares_all_it_can(entries, keeps)
  require numbers.size == entries.size
  require every at, entry in entries { keeps[at] == (entry.label == numbers[at]) }
  claim every at, entry in entries {
    if is_undisturbed(entries, at) { entry.label == numbers[at] }
  } by {
    undisturbed_is_kept(entries, keeps, at)
  }

  claim every at, entry in entries {
    if entry.label != numbers[at] { has_moved(entries, numbers, at) }
  } by {
    if moves.is_under_old_parent(entries, entry) and moves.is_displaced(entries, keeps, at) {
      displaced_has_crossed(entries, keeps, at)
    }
  }
}
