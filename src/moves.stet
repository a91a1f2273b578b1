// Decides which paragraphs of a revised outline are still in their place.
import ./draft { Entry }
import ./number { Part }

// A paragraph that's still under its old parent. Its weight is how many numbers are kept if it
// keeps its own.
data Candidate { entry: Size, part: Part, weight: Int }

// A run of candidates whose numbers rise, and the index of its first one.
data Run { weight: Int, first: Size }

spec fn weight_of(run: Run?) -> Int { run?.weight else 0 }

spec fn total_weight(candidates: [Candidate]) -> Int { candidates.sum(each => each.weight) }

// The weights count paragraphs, so they can be added up without overflow.
spec fn have_sound_weights(candidates: [Candidate]) -> Bool {
  (every each in candidates { each.weight > 0 }) and total_weight(candidates) <= 1 << 56
}

fn better(left: Run?, right: Run?) -> Run? {
  a = left else return right
  b = right else return left
  if a.weight > b.weight or (a.weight == b.weight and a.first < b.first) { a } else { b }
}

// In a Fenwick tree of the best runs by rank, which counts from 1, a node stands for as many ranks
// as its lowest bit says, ending with its own.
spec fn stands_for(node: Size, rank: Int) -> Bool { node - (node & -node) < rank <= node }

// The tree has been offered a run of at least this weight at this rank.
spec fn was_offered(tree: [Run?], rank: Int, weight: Int) -> Bool {
  every node, held in tree {
    if stands_for(node, rank) { weight <= weight_of(held) }
  }
}

// An update skips no node that stands for its rank.
proof fn skips_none(node: Size, skipped: Size) {
  require node < skipped < node + (node & -node)
  claim node <= skipped - (skipped & -skipped) by bits
}

fn best_up_to(tree: [Run?], rank: Size) -> Run? {
  proved require rank < tree.size, every held in tree { weight_of(held) >= 0 }
  claim result is none or any node in 1..=rank { tree[node] == result }

  claim every lower in 1..=rank {
    every weight: Int {
      if was_offered(tree, lower, weight) { weight <= weight_of(result) }
    }
  }

  var best: Run? = none, node = Int(rank)
  while node > 0 {
    invariant every lower in node + 1..=rank {
      every weight: Int {
        if was_offered(tree, lower, weight) { weight <= weight_of(best) }
      }
    }

    invariant 0 <= node <= rank
    invariant best is none or any seen in 1..=rank { tree[seen] == best }

    best = better(best, tree[node])
    node -= node & -node
  }

  best
}

fn offer(edit tree: [Run?], rank: Size, run: Run) {
  proved require rank > 0, run.weight >= 0
  claim was_offered(tree, rank, run.weight)
  claim every node in 0..tree.size { weight_of(tree[node]) >= weight_of((old tree)[node]) }
  claim every node in 0..tree.size {
    tree[node] == (old tree)[node] or (node >= rank and tree[node] == run)
  }

  var node = Int(rank)
  while node < tree.size {
    invariant node >= rank
    invariant every each in 0..tree.size {
      tree[each] == (old tree)[each] or (each >= rank and tree[each] == run)
    }

    invariant every each in 0..tree.size { weight_of(tree[each]) >= weight_of((old tree)[each]) }
    invariant every each in 0..min(node, tree.size) {
      if stands_for(each, rank) { run.weight <= weight_of(tree[each]) }
    }

    prove every skipped in node + 1..min(node + (node & -node), tree.size) {
      not stands_for(skipped, rank)
    } by {
      skips_none(node, skipped)
    }

    tree[node] = better(tree[node], run)
    node += node & -node
  }
}

// Ranks the candidates by their numbers, with the highest at rank 1.
fn ranks_of(candidates: [Candidate]) -> List<Size> {
  claim result.size == candidates.size
  claim every rank in result { 1 <= rank <= candidates.size }
  claim every i, a in candidates {
    every j, b in candidates { (result[j] < result[i]) == (a.part < b.part) }
  }

  parts = candidates.map(candidate => candidate.part).sorted()
  prove every candidate in candidates { parts.has(candidate.part) }
  var ranks = List<Size>()
  for at, candidate in candidates {
    invariant ranks.size == at
    invariant every i in 0..at {
      1 <= ranks[i] <= parts.size
        and parts[parts.size - ranks[i]] == candidates[i].part
        and every below in 0..parts.size - ranks[i] { parts[below] < candidates[i].part }
    }

    ranks.push(parts.size - number.count_below(parts, candidate.part))
  }

  ranks
}

// The two are in the same order as their numbers.
spec fn precedes(a: Candidate, b: Candidate) -> Bool { a.entry < b.entry and a.part < b.part }

// The candidate is in the run, or is out of order with one that is.
spec fn cannot_join(candidate: Candidate, run: [Candidate]) -> Bool {
  any each in run {
    not precedes(each, candidate) and not precedes(candidate, each)
  }
}

spec fn is_in_reading_order(candidates: [Candidate]) -> Bool {
  every j, later in candidates {
    every i in 0..j { candidates[i].entry < later.entry }
  }
}

// The best run of all, and the best that can follow each candidate.
data Runs { best: Run?, rest_after: List<Run?> }

spec fn Runs.are_linked(self, candidates: [Candidate]) -> Bool {
  @rest_after.size == candidates.size
    and (if @best is some(run) { run.first < candidates.size })
    and every at, rest in @rest_after {
      if rest is some(run) {
        at < run.first < candidates.size and candidates[at].part < candidates[run.first].part
      }
    }
}

// The weight of the run that starts with this candidate.
spec fn weight_from(at: Int, candidates: [Candidate], rest_after: [Run?]) -> Int {
  if candidates.get(at) is some(first) and rest_after.get(at) is some(rest) {
    first.weight + weight_of(rest)
  } else {
    0
  }
}

// Each run has the weight that it says, and no other that could take its place is heavier.
spec fn Runs.are_heaviest(self, candidates: [Candidate]) -> Bool {
  @rest_after.size == candidates.size
    and (if @best is some(run) {
      run.weight == weight_from(run.first, candidates, @rest_after)
    })
    and (every rest in @rest_after {
      if rest is some(run) {
        0 < run.weight == weight_from(run.first, candidates, @rest_after)
      }
    })
    and every j, later in candidates {
      weight_from(j, candidates, @rest_after) <= weight_of(@best) and every i in 0..j {
        if candidates[i].part < later.part {
          weight_from(j, candidates, @rest_after) <= weight_of(@rest_after[i])
        }
      }
    }
}

fn find_runs(candidates: [Candidate]) -> Runs {
  proved require have_sound_weights(candidates)
  claim never panics
  claim result.are_linked(candidates)
  claim result.are_heaviest(candidates)

  ranks = ranks_of(candidates)
  var best_by_rank = List<Run?>.filled(ranks.size + 1, none)
  var rest_after = List<Run?>.filled(ranks.size, none), best: Run? = none
  for at, candidate in reverse candidates {
    invariant best_by_rank.size == ranks.size + 1 and rest_after.size == ranks.size
    invariant if best is some(run) { run.first < candidates.size }
    invariant every node, held in best_by_rank {
      if held is some(run) { at <= run.first < ranks.size and ranks[run.first] <= node }
    }

    invariant every i, rest in rest_after {
      if rest is some(run) { i < run.first < ranks.size and ranks[run.first] < ranks[i] }
    }

    invariant every held in best_by_rank { 0 <= weight_of(held) <= total_weight(candidates[at..]) }

    invariant if best is some(run) {
      at <= run.first and run.weight == weight_from(run.first, candidates, rest_after)
    }

    invariant every held in best_by_rank {
      if held is some(run) {
        0 < run.weight == weight_from(run.first, candidates, rest_after)
      }
    }

    invariant every i, rest in rest_after {
      if rest is some(run) {
        at <= i and 0 < run.weight == weight_from(run.first, candidates, rest_after)
      }
    }

    invariant every j in at..ranks.size {
      0 < weight_from(j, candidates, rest_after) <= weight_of(best)
    }

    invariant every j in at..ranks.size {
      was_offered(best_by_rank, ranks[j], weight_from(j, candidates, rest_after))
    }

    invariant every j in at..ranks.size {
      every i in at..j {
        if ranks[j] < ranks[i] {
          weight_from(j, candidates, rest_after) <= weight_of(rest_after[i])
        }
      }
    }

    prove total_weight(candidates[at..]) == candidate.weight + total_weight(candidates[at + 1..])
    prove total_weight(candidates[at..]) <= total_weight(candidates)
    rest_after[at] = best_up_to(best_by_rank, ranks[at] - 1)
    run = Run { weight: candidate.weight + (rest_after[at]?.weight else 0), first: at }
    best = better(best, run)
    offer(edit best_by_rank, ranks[at], run)
  }

  Runs { best, rest_after }
}

// Returns the heaviest run. Of two that tie, it's the one that starts earlier.
fn heaviest_run(candidates: [Candidate]) -> List<Candidate> {
  proved require is_in_reading_order(candidates), have_sound_weights(candidates)
  claim never panics
  claim terminates
  claim total_weight(result) <= total_weight(candidates)
  claim every candidate in result { candidates.has(candidate) }
  claim every j, later in result {
    every i in 0..j { precedes(result[i], later) }
  }

  claim every candidate in candidates { cannot_join(candidate, result) }

  runs = find_runs(candidates)
  var chosen = List<Candidate>(), next = runs.best
  while next is some(run) {
    invariant every candidate in chosen { candidates.has(candidate) }
    invariant every j, later in chosen {
      every i in 0..j { precedes(chosen[i], later) }
    }

    invariant if next is some(rest) {
      rest.first < candidates.size
        and every earlier in chosen { precedes(earlier, candidates[rest.first]) }
    }

    invariant total_weight(chosen) <= total_weight(candidates[..next?.first else candidates.size])
    invariant if next is some(rest) {
      rest.weight == weight_from(rest.first, candidates, runs.rest_after)
    }

    invariant every at, candidate in candidates {
      cannot_join(candidate, chosen)
        or weight_from(at, candidates, runs.rest_after) <= weight_of(next)
    }

    decreases candidates.size - (next?.first else candidates.size)

    prove total_weight(candidates[..run.first + 1])
      == total_weight(candidates[..run.first]) + candidates[run.first].weight
    chosen.push(candidates[run.first])
    next = runs.rest_after[run.first]
  }

  chosen
}

// The entry has a number, and it's still under the paragraph that this number belongs under.
pub spec fn is_under_old_parent(entries: [Entry], entry: Entry) -> Bool {
  label = entry.label else return false
  parent = entry.parent else return label.stem().is_empty()
  entries.get(parent) is some(above)
    and above.label is some(heading)
    and heading.parts == label.stem()
}

// Of two siblings, the first had the lower number.
pub spec fn was_before(first: Entry, second: Entry) -> Bool {
  first.label is some(a) and second.label is some(b) and a.last() < b.last()
}

// The siblings that keep their numbers are in the order of those numbers.
pub spec fn keeps_order(entries: [Entry], keeps: [Bool]) -> Bool {
  keeps.size == entries.size and every j, later in entries {
    every i in 0..j {
      if keeps[i] and keeps[j] and entries[i].parent == later.parent {
        was_before(entries[i], later)
      }
    }
  }
}

// A paragraph that keeps its number is under its old parent, which keeps its number too.
pub spec fn keeps_parents(entries: [Entry], keeps: [Bool]) -> Bool {
  keeps.size == entries.size and every at, entry in entries {
    if keeps[at] {
      is_under_old_parent(entries, entry) and if entry.parent is some(parent) { keeps[parent] }
    }
  }
}

// The entry is out of order with a sibling that keeps its number.
pub spec fn is_displaced(entries: [Entry], keeps: [Bool], at: Int) -> Bool {
  entry = entries.get(at) else return false
  any other_at, other in entries {
    keeps.get(other_at) == true
      and other.parent == entry.parent
      and ((other_at < at and not was_before(other, entry))
        or (at < other_at and not was_before(entry, other)))
  }
}

// A paragraph gives up its number only if keeping it would break the nesting or the order.
pub spec fn spares_all_it_can(entries: [Entry], keeps: [Bool]) -> Bool {
  keeps.size == entries.size and every at, entry in entries {
    if is_under_old_parent(entries, entry) and (if entry.parent is some(parent) { keeps[parent] }) {
      keeps[at] or is_displaced(entries, keeps, at)
    }
  }
}

// The list has every candidate from `start` on that's under this parent.
spec fn lists_all_children(
  siblings: [Candidate],
  entries: [Entry],
  parent: Size?,
  start: Size,
) -> Bool {
  every at in start..entries.size {
    if entries[at].parent == parent and is_under_old_parent(entries, entries[at]) {
      any each in siblings { each.entry == at }
    }
  }
}

// The list has candidates from `start` on that are under this parent, from the last to the first.
spec fn lists_children(siblings: [Candidate], entries: [Entry], parent: Size?, start: Int) -> Bool {
  (every each in siblings {
    start <= each.entry < entries.size
      and each.weight > 0
      and entries[each.entry].parent == parent
      and entries[each.entry].label is some(label)
      and label.last() == each.part
      and is_under_old_parent(entries, entries[each.entry])
  })
    and every j, earlier in siblings {
      every i in 0..j { earlier.entry < siblings[i].entry }
    }
}

// Says for each entry whether it would keep its number if its parent did.
fn find_unmoved_among_siblings(entries: [Entry]) -> List<Bool> {
  proved require draft.is_nested(entries)
  claim never panics
  claim keeps_order(entries, result)
  claim every at, entry in entries {
    if result[at] { is_under_old_parent(entries, entry) }
  }

  claim every at, entry in entries {
    if is_under_old_parent(entries, entry) { result[at] or is_displaced(entries, result, at) }
  }

  // Children come after their parent, so going backward weighs them first.
  var top_level = List<Candidate>(), children = List.filled(entries.size, List<Candidate>())
  var is_unmoved = List.filled(entries.size, false)
  for at, entry in reverse entries {
    invariant children.size == entries.size and keeps_order(entries, is_unmoved)
    invariant lists_children(top_level, entries, none, at)
    invariant every parent, siblings in children { lists_children(siblings, entries, parent, at) }
    invariant every i, each in entries {
      if is_unmoved[i] {
        is_under_old_parent(entries, each) and each.parent is some(parent) and parent >= at
      }
    }

    invariant lists_all_children(top_level, entries, none, at)
    invariant every parent, siblings in children {
      lists_all_children(siblings, entries, parent, at)
    }

    invariant every i, each in entries {
      if is_under_old_parent(entries, each) and each.parent is some(parent) and parent >= at {
        is_unmoved[i] or is_displaced(entries, is_unmoved, i)
      }
    }

    invariant total_weight(top_level) + children[..at].sum(siblings => total_weight(siblings))
      <= entries.size - at

    prove every siblings in children { total_weight(siblings) >= 0 }
    prove children[..at].sum(siblings => total_weight(siblings)) >= 0
    prove total_weight(top_level) >= 0
    prove total_weight(top_level)
        + children[..at].sum(siblings => total_weight(siblings))
        + total_weight(children[at])
      < entries.size - at
    label = entry.label else continue
    weight =
      1 + keep_heaviest_run(children[at], edit is_unmoved, proof_only(entries), proof_only(at))
    candidate = Candidate { entry: at, part: label.last(), weight }
    if entry.parent is some(parent) {
      if entries[parent].label is some(above) and above.parts == label.stem() {
        children[parent].push(candidate)
      }
    } else if label.stem().is_empty() {
      top_level.push(candidate)
    }
  }

  _ = keep_heaviest_run(top_level, edit is_unmoved, proof_only(entries), proof_only(none))
  is_unmoved
}

// Marks the siblings that are in the heaviest run, and returns its weight.
fn keep_heaviest_run(
  siblings: [Candidate],
  edit is_unmoved: [Bool],
  entries: ProofOnly<List<Entry>>,
  parent: ProofOnly<Size?>,
) -> Int {
  proved require lists_children(siblings, entries, parent, 0) and keeps_order(entries, is_unmoved)
  proved require every at, entry in entries {
    if entry.parent == parent { not is_unmoved[at] }
  }

  proved require total_weight(siblings) <= 1 << 56, lists_all_children(siblings, entries, parent, 0)
  claim never panics
  claim 0 <= result <= total_weight(siblings)
  claim keeps_order(entries, is_unmoved)
  claim every at, entry in entries {
    is_unmoved[at] == (old is_unmoved)[at]
      or (entry.parent == parent and is_under_old_parent(entries, entry))
  }

  claim every at, entry in entries {
    if entry.parent == parent and is_under_old_parent(entries, entry) {
      is_unmoved[at] or is_displaced(entries, is_unmoved, at)
    }
  }

  claim every at in 0..entries.size {
    if is_displaced(entries, old is_unmoved, at) { is_displaced(entries, is_unmoved, at) }
  }

  run = heaviest_run(siblings.reversed())
  prove every each in siblings { cannot_join(each, run) }
  prove every each in run { siblings.has(each) }
  for done, candidate in run {
    invariant every at in 0..is_unmoved.size {
      is_unmoved[at] == ((old is_unmoved)[at] or any i in 0..done { run[i].entry == at })
    }

    is_unmoved[candidate.entry] = true
  }

  prove every each in run { is_unmoved[each.entry] }
  prove every each in siblings {
    is_unmoved[each.entry] or is_displaced(entries, is_unmoved, each.entry)
  }

  run.sum(candidate => candidate.weight)
}

// Says for each entry whether it keeps its number. As many do as the order and the nesting allow.
pub fn find_unmoved(entries: [Entry]) -> List<Bool> {
  proved require draft.is_nested(entries)
  claim keeps_order(entries, result)
  claim keeps_parents(entries, result)
  claim spares_all_it_can(entries, result)

  // A paragraph that moves takes its subparagraphs along.
  var is_unmoved = find_unmoved_among_siblings(entries)
  spec among_siblings = is_unmoved
  for at, entry in entries {
    invariant is_unmoved.size == entries.size
    invariant every i, each in entries {
      is_unmoved[i]
        == (among_siblings[i] and if i < at and each.parent is some(parent) { is_unmoved[parent] })
    }

    if entry.parent is some(parent) and not is_unmoved[parent] { is_unmoved[at] = false }
  }

  is_unmoved
}
