// Why numbers that rise among siblings also rise through the whole outline, and why a paragraph
// that hasn't moved is one that `moves` keeps.
part of numbering

// The first number sorts before the second, and so do all of its subparagraphs.
spec fn ends_before(a: [Part], b: [Part]) -> Bool {
  any at in 0..min(a.size, b.size) { a[..at] == b[..at] and a[at] < b[at] }
}

// What comes between a paragraph and its parent is an earlier sibling, or is under one.
proof fn earlier_branch_ends_before(entries: [Entry], numbers: [Number], i: Int, j: Int) {
  require draft.is_nested(entries),
    follow_nesting(entries, numbers),
    rise_among_siblings(entries, numbers)
  require 0 <= i < j < numbers.size
  require if entries[j].parent is some(parent) { parent < i }
  claim ends_before(numbers[i].parts, numbers[j].parts)
  decreases i

  if entries[i].parent != entries[j].parent and entries[i].parent is some(above) {
    earlier_branch_ends_before(entries, numbers, above, j)
  }
}

proof fn earlier_is_less(entries: [Entry], numbers: [Number], i: Int, j: Int) {
  require draft.is_nested(entries),
    follow_nesting(entries, numbers),
    rise_among_siblings(entries, numbers)
  require 0 <= i < j < numbers.size
  claim numbers[i] < numbers[j]
  decreases j

  if entries[j].parent is some(parent) and i <= parent {
    if i < parent { earlier_is_less(entries, numbers, i, parent) }
  } else {
    earlier_branch_ends_before(entries, numbers, i, j)
  }
}

proof fn numbers_rise(entries: [Entry], numbers: [Number]) {
  require draft.is_nested(entries),
    follow_nesting(entries, numbers),
    rise_among_siblings(entries, numbers)
  claim every j, number in numbers {
    every i in 0..j { numbers[i] < number }
  } by {
    earlier_is_less(entries, numbers, i, j)
  }
}

proof fn undisturbed_is_kept(entries: [Entry], keeps: [Bool], at: Size) {
  require moves.keeps_parents(entries, keeps), moves.spares_all_it_can(entries, keeps)
  require at < entries.size, is_undisturbed(entries, at)
  claim keeps[at]
  decreases at

  if entries[at].parent is some(parent) { undisturbed_is_kept(entries, keeps, parent) }
}

proof fn only_moved_are_renumbered(entries: [Entry], keeps: [Bool], numbers: [Number]) {
  require draft.is_nested(entries),
    moves.keeps_parents(entries, keeps),
    moves.spares_all_it_can(entries, keeps)
  require numbers.size == entries.size
  require every at, entry in entries { keeps[at] == (entry.label == numbers[at]) }
  claim every at, entry in entries {
    if is_undisturbed(entries, at) { entry.label == numbers[at] }
  } by {
    undisturbed_is_kept(entries, keeps, at)
  }

  claim every at, entry in entries {
    if entry.label != numbers[at] { has_moved(entries, numbers, at) }
  }
}
