// Decides which paragraphs of a revised outline are still in their place.
import ./draft { Entry }
import ./number { Part }

// A paragraph that's still under its old parent. Its weight is how many numbers are kept if it
// keeps its own.
data Candidate { entry: Size, part: Part, weight: Int }

// A run of candidates whose numbers rise, and the index of its first one.
data Run { weight: Int, first: Size }

fn better(left: Run?, right: Run?) -> Run? {
  a = left else return right
  b = right else return left
  if a.weight > b.weight or (a.weight == b.weight and a.first < b.first) { a } else { b }
}

// Returns the heaviest run. Of two that tie, it's the one that starts earlier.
fn heaviest_run(candidates: [Candidate]) -> List<Candidate> {
  claim every candidate in result { candidates.has(candidate) }

  parts = candidates.map(candidate => candidate.part).sorted()

  // A Fenwick tree of the best runs so far, by their first number, with the highest at rank 1.
  var best_by_rank = List<Run?>.filled(parts.size + 1, none)
  var rest_after = List<Run?>.filled(parts.size, none), best: Run? = none
  for at, candidate in reverse candidates {
    rank = parts.size - parts.partition_point(part => part < candidate.part)
    var node = rank - 1
    while node > 0 {
      rest_after[at] = better(rest_after[at], best_by_rank[node])
      node -= node & -node
    }

    run = Run { weight: candidate.weight + (rest_after[at]?.weight else 0), first: at }
    best = better(best, run)
    node = rank
    while node < best_by_rank.size {
      best_by_rank[node] = better(best_by_rank[node], run)
      node += node & -node
    }
  }

  var chosen = List<Candidate>()
  while best is some(run) {
    chosen.push(candidates[run.first])
    best = rest_after[run.first]
  }

  chosen
}

// The entry has a number, and it's still under the paragraph that this number belongs under.
pub spec fn is_under_old_parent(entries: [Entry], entry: Entry) -> Bool {
  label = entry.label else return false
  parent = entry.parent else return label.stem().is_empty()
  entries.get(parent) is some(above)
    and above.label is some(heading)
    and heading.parts == label.stem()
}

// Says for each entry whether it keeps its number. As many do as the order and the nesting allow.
pub fn find_unmoved(entries: [Entry]) -> List<Bool> {
  proved require draft.is_nested(entries)
  claim result.size == entries.size
  claim every at, entry in entries {
    if result[at] {
      is_under_old_parent(entries, entry) and if entry.parent is some(parent) { result[parent] }
    }
  }

  // Children come after their parent, so going backward weighs them first.
  var top_level = List<Candidate>(), children = List.filled(entries.size, List<Candidate>())
  var is_unmoved = List.filled(entries.size, false)
  for at, entry in reverse entries {
    invariant children.size == entries.size and is_unmoved.size == entries.size
    invariant every each in top_level {
      each.entry < entries.size and is_under_old_parent(entries, entries[each.entry])
    }

    invariant every siblings in children {
      every each in siblings {
        each.entry < entries.size and is_under_old_parent(entries, entries[each.entry])
      }
    }

    invariant every i in 0..entries.size {
      if is_unmoved[i] { is_under_old_parent(entries, entries[i]) }
    }

    label = entry.label else continue
    weight = 1 + keep_heaviest_run(children[at].reversed(), edit is_unmoved)
    candidate = Candidate { entry: at, part: label.last(), weight }
    if entry.parent is some(parent) {
      if entries[parent].label is some(above) and above.parts == label.stem() {
        children[parent].push(candidate)
      }
    } else if label.stem().is_empty() {
      top_level.push(candidate)
    }
  }

  _ = keep_heaviest_run(top_level.reversed(), edit is_unmoved)

  // A paragraph that moves takes its subparagraphs along.
  for at, entry in entries {
    if entry.parent is some(parent) and not is_unmoved[parent] { is_unmoved[at] = false }
  }

  is_unmoved
}

// Marks the siblings that are in the heaviest run, and returns its weight.
fn keep_heaviest_run(siblings: [Candidate], edit is_unmoved: [Bool]) -> Int {
  claim every at in 0..is_unmoved.size {
    is_unmoved[at] == (old is_unmoved)[at] or siblings.any(each => each.entry == at)
  }

  run = heaviest_run(siblings)
  for candidate in run { is_unmoved[candidate.entry] = true }
  run.sum(candidate => candidate.weight)
}
