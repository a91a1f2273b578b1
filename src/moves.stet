// Decides which paragraphs of a revised outline are still in their place.
import ./draft { Entry }
import ./runs { Candidate, total_weight }

// The entry has a number, and it's still under the paragraph that this number belongs under. It
// hasn't become an appendix, or stopped being one.
pub spec fn is_under_old_parent(entries: [Entry], entry: Entry) -> Bool {
  label = entry.label else return false
  if label.last().is_letter != entry.is_appendix { return false }
  parent = entry.parent else return label.stem().is_empty()
  entries.get(parent) is some(above)
    and above.label is some(heading)
    and heading.parts == label.stem()
}

// Of two siblings, the first had the lower number.
pub spec fn was_before(first: Entry, second: Entry) -> Bool {
  first.label is some(a) and second.label is some(b) and a.last() < b.last()
}

// The siblings that keep their numbers are in the order of those numbers.
pub spec fn keeps_order(entries: [Entry], keeps: [Bool]) -> Bool {
  keeps.size == entries.size and every j, later in entries {
    every i in 0..j {
      if keeps[i] and keeps[j] and entries[i].parent == later.parent {
        was_before(entries[i], later)
      }
    }
  }
}

// A paragraph that keeps its number is under its old parent, which keeps its number too.
pub spec fn keeps_parents(entries: [Entry], keeps: [Bool]) -> Bool {
  keeps.size == entries.size and every at, entry in entries {
    if keeps[at] {
      is_under_old_parent(entries, entry) and if entry.parent is some(parent) { keeps[parent] }
    }
  }
}

// The entry is out of order with a sibling that keeps its number.
pub spec fn is_displaced(entries: [Entry], keeps: [Bool], at: Int) -> Bool {
  entry = entries.get(at) else return false
  any other_at, other in entries {
    keeps.get(other_at) == true
      and other.parent == entry.parent
      and ((other_at < at and not was_before(other, entry))
        or (at < other_at and not was_before(entry, other)))
  }
}

// A paragraph gives up its number only if keeping it would break the nesting or the order.
pub spec fn spares_all_it_can(entries: [Entry], keeps: [Bool]) -> Bool {
  keeps.size == entries.size and every at, entry in entries {
    if is_under_old_parent(entries, entry) and (if entry.parent is some(parent) { keeps[parent] }) {
      keeps[at] or is_displaced(entries, keeps, at)
    }
  }
}

// The list has every candidate from `start` on that's under this parent.
spec fn lists_all_children(
  siblings: [Candidate],
  entries: [Entry],
  parent: Size?,
  start: Size,
) -> Bool {
  every at in start..entries.size {
    if entries[at].parent == parent and is_under_old_parent(entries, entries[at]) {
      any each in siblings { each.entry == at }
    }
  }
}

// The list has candidates from `start` on that are under this parent, from the last to the first.
spec fn lists_children(siblings: [Candidate], entries: [Entry], parent: Size?, start: Int) -> Bool {
  (every each in siblings {
    start <= each.entry < entries.size
      and each.weight > 0
      and entries[each.entry].parent == parent
      and entries[each.entry].label is some(label)
      and label.last() == each.part
      and is_under_old_parent(entries, entries[each.entry])
  })
    and every j, earlier in siblings {
      every i in 0..j { earlier.entry < siblings[i].entry }
    }
}

// Says for each entry whether it would keep its number if its parent did.
fn find_unmoved_among_siblings(entries: [Entry]) -> List<Bool> {
  proved require draft.is_nested(entries)
  claim never panics
  claim keeps_order(entries, result)
  claim every at, entry in entries {
    if result[at] { is_under_old_parent(entries, entry) }
  }

  claim every at, entry in entries {
    if is_under_old_parent(entries, entry) { result[at] or is_displaced(entries, result, at) }
  }

  // Children come after their parent, so going backward weighs them first.
  var top_level = List<Candidate>()
  var children = List.filled(entries.size, List<Candidate>())
  var is_unmoved = List.filled(entries.size, false)
  for at, entry in reverse entries {
    invariant children.size == entries.size and keeps_order(entries, is_unmoved)
    invariant lists_children(top_level, entries, none, at)
    invariant every parent, siblings in children { lists_children(siblings, entries, parent, at) }
    invariant every i, each in entries {
      if is_unmoved[i] {
        is_under_old_parent(entries, each) and each.parent is some(parent) and parent >= at
      }
    }

    invariant lists_all_children(top_level, entries, none, at)
    invariant every parent, siblings in children {
      lists_all_children(siblings, entries, parent, at)
    }

    invariant every i, each in entries {
      if is_under_old_parent(entries, each) and each.parent is some(parent) and parent >= at {
        is_unmoved[i] or is_displaced(entries, is_unmoved, i)
      }
    }

    // No paragraph is counted twice, which keeps the weights from overflowing.
    invariant total_weight(top_level) + children[..at].sum(siblings => total_weight(siblings))
      <= entries.size - at

    prove every siblings in children { total_weight(siblings) >= 0 }
    prove children[..at].sum(siblings => total_weight(siblings)) >= 0
    prove total_weight(top_level) >= 0
    prove total_weight(top_level)
        + children[..at].sum(siblings => total_weight(siblings))
        + total_weight(children[at])
      < entries.size - at
    label = entry.label else continue
    weight =
      1 + keep_heaviest_run(children[at], edit is_unmoved, proof_only(entries), proof_only(at))
    candidate = Candidate { entry: at, part: label.last(), weight }
    if candidate.part.is_letter != entry.is_appendix { continue }
    if entry.parent is some(parent) {
      if entries[parent].label is some(above) and above.parts == label.stem() {
        children[parent].push(candidate)
      }
    } else if label.stem().is_empty() {
      top_level.push(candidate)
    }
  }

  _ = keep_heaviest_run(top_level, edit is_unmoved, proof_only(entries), proof_only(none))
  is_unmoved
}

// Marks the siblings that are in the heaviest run, and returns its weight. `siblings` runs from the
// last of this parent's children to the first.
fn keep_heaviest_run(
  siblings: [Candidate],
  edit is_unmoved: [Bool],
  entries: ProofOnly<List<Entry>>,
  parent: ProofOnly<Size?>,
) -> Int {
  proved require lists_children(siblings, entries, parent, 0) and keeps_order(entries, is_unmoved)
  proved require every at, entry in entries {
    if entry.parent == parent { not is_unmoved[at] }
  }

  proved require total_weight(siblings) <= 1 << 56, lists_all_children(siblings, entries, parent, 0)
  claim never panics
  claim 0 <= result <= total_weight(siblings)
  claim keeps_order(entries, is_unmoved)
  claim every at, entry in entries {
    is_unmoved[at] == (old is_unmoved)[at]
      or (entry.parent == parent and is_under_old_parent(entries, entry))
  }

  claim every at, entry in entries {
    if entry.parent == parent and is_under_old_parent(entries, entry) {
      is_unmoved[at] or is_displaced(entries, is_unmoved, at)
    }
  }

  claim every at in 0..entries.size {
    if is_displaced(entries, old is_unmoved, at) { is_displaced(entries, is_unmoved, at) }
  }

  run = runs.heaviest_run(siblings.reversed())
  prove every each in siblings { runs.cannot_join(each, run) }
  prove every each in run { siblings.has(each) }
  for done, candidate in run {
    invariant every at in 0..is_unmoved.size {
      is_unmoved[at] == ((old is_unmoved)[at] or any i in 0..done { run[i].entry == at })
    }

    is_unmoved[candidate.entry] = true
  }

  prove every each in run { is_unmoved[each.entry] }
  prove every each in siblings {
    is_unmoved[each.entry] or is_displaced(entries, is_unmoved, each.entry)
  }

  run.sum(candidate => candidate.weight)
}

// Says for each entry whether it keeps its number. As many do as the order and the nesting allow.
pub fn find_unmoved(entries: [Entry]) -> List<Bool> {
  proved require draft.is_nested(entries)
  claim keeps_order(entries, result)
  claim keeps_parents(entries, result)
  claim spares_all_it_can(entries, result)

  // A paragraph that moves takes its subparagraphs along.
  var is_unmoved = find_unmoved_among_siblings(entries)
  spec among_siblings = is_unmoved
  for at, entry in entries {
    invariant every i, each in entries {
      is_unmoved[i]
        == (among_siblings[i] and if i < at and each.parent is some(parent) { is_unmoved[parent] })
    }

    if entry.parent is some(parent) and not is_unmoved[parent] { is_unmoved[at] = false }
  }

  is_unmoved
}
