// Finds the heaviest run of siblings whose numbers rise.
import ./number { Part }

// A paragraph that's still under its old parent. Its weight is how many numbers are kept if it
// keeps its own.
pub data Candidate { entry: Size, part: Part, weight: Int }

// A run of candidates whose numbers rise, and the index of its first one.
data Run { weight: Int, first: Size }

spec fn weight_of(run: Run?) -> Int { run?.weight else 0 }

pub spec fn total_weight(candidates: [Candidate]) -> Int { candidates.sum(each => each.weight) }

// The weights count paragraphs, so they can be added up without overflow.
spec fn have_sound_weights(candidates: [Candidate]) -> Bool {
  (every each in candidates { each.weight > 0 }) and total_weight(candidates) <= 1 << 56
}

fn better(left: Run?, right: Run?) -> Run? {
  a = left else return right
  b = right else return left
  if a.weight > b.weight or (a.weight == b.weight and a.first < b.first) { a } else { b }
}

// In a Fenwick tree of the best runs by rank, which counts from 1, a node stands for as many ranks
// as its lowest bit says, ending with its own.
spec fn stands_for(node: Size, rank: Int) -> Bool { node - (node & -node) < rank <= node }

// The tree has been offered a run of at least this weight at this rank.
spec fn was_offered(tree: [Run?], rank: Int, weight: Int) -> Bool {
  every node, held in tree {
    if stands_for(node, rank) { weight <= weight_of(held) }
  }
}

// An update skips no node that stands for its rank.
proof fn skips_none(node: Size, skipped: Size) {
  require node < skipped < node + (node & -node)
  claim node <= skipped - (skipped & -skipped) by bits
}

fn best_up_to(tree: [Run?], rank: Size) -> Run? {
  proved require rank < tree.size, every held in tree { weight_of(held) >= 0 }
  claim result is none or any node in 1..=rank { tree[node] == result }

  claim every lower in 1..=rank {
    every weight: Int {
      if was_offered(tree, lower, weight) { weight <= weight_of(result) }
    }
  }

  var best: Run? = none, node = Int(rank)
  while node > 0 {
    invariant 0 <= node <= rank
    invariant best is none or any seen in 1..=rank { tree[seen] == best }

    best = better(best, tree[node])
    node -= node & -node
  }

  best
}

fn offer(edit tree: [Run?], rank: Size, run: Run) {
  proved require rank > 0, run.weight >= 0
  claim was_offered(tree, rank, run.weight)
  claim every node in 0..tree.size { weight_of(tree[node]) >= weight_of((old tree)[node]) }
  claim every node in 0..tree.size {
    tree[node] == (old tree)[node] or (node >= rank and tree[node] == run)
  }

  var node = Int(rank)
  while node < tree.size {
    invariant node >= rank

    // Each node that stands for this rank has now been updated, or is still to come.
    prove every skipped in node + 1..min(node + (node & -node), tree.size) {
      not stands_for(skipped, rank)
    } by {
      skips_none(node, skipped)
    }

    tree[node] = better(tree[node], run)
    node += node & -node
  }
}

// Ranks the candidates by their numbers, with the highest at rank 1.
fn ranks_of(candidates: [Candidate]) -> List<Size> {
  claim result.size == candidates.size
  claim every rank in result { 1 <= rank <= candidates.size }
  claim every i, a in candidates {
    every j, b in candidates { (result[j] < result[i]) == (a.part < b.part) }
  }

  parts = candidates.map(candidate => candidate.part).sorted()
  var ranks = List<Size>()
  for at, candidate in candidates {
    invariant ranks.size == at
    invariant every i in 0..at {
      1 <= ranks[i] <= parts.size
        and parts[parts.size - ranks[i]] == candidates[i].part
        and every below in 0..parts.size - ranks[i] { parts[below] < candidates[i].part }
    }

    ranks.push(parts.size - number.count_below(parts, candidate.part))
  }

  ranks
}

// The two are in the same order as their numbers.
spec fn precedes(a: Candidate, b: Candidate) -> Bool { a.entry < b.entry and a.part < b.part }

// The candidate is in the run, or is out of order with one that is.
pub spec fn cannot_join(candidate: Candidate, run: [Candidate]) -> Bool {
  any each in run {
    not precedes(each, candidate) and not precedes(candidate, each)
  }
}

spec fn is_in_reading_order(candidates: [Candidate]) -> Bool {
  every j, later in candidates {
    every i in 0..j { candidates[i].entry < later.entry }
  }
}

// The best run of all, and the best that can follow each candidate.
data Runs { best: Run?, rest_after: List<Run?> }

spec fn Runs.are_linked(self, candidates: [Candidate]) -> Bool {
  @rest_after.size == candidates.size
    and (if @best is some(run) { run.first < candidates.size })
    and every at, rest in @rest_after {
      if rest is some(run) {
        at < run.first < candidates.size and candidates[at].part < candidates[run.first].part
      }
    }
}

// The weight of the run that starts with this candidate.
spec fn weight_from(at: Int, candidates: [Candidate], rest_after: [Run?]) -> Int {
  if candidates.get(at) is some(first) and rest_after.get(at) is some(rest) {
    first.weight + weight_of(rest)
  } else {
    0
  }
}

// Each run has the weight that it says, and no other that could take its place is heavier.
spec fn Runs.are_heaviest(self, candidates: [Candidate]) -> Bool {
  @rest_after.size == candidates.size
    and (if @best is some(run) {
      run.weight == weight_from(run.first, candidates, @rest_after)
    })
    and (every rest in @rest_after {
      if rest is some(run) {
        0 < run.weight == weight_from(run.first, candidates, @rest_after)
      }
    })
    and every j, later in candidates {
      weight_from(j, candidates, @rest_after) <= weight_of(@best) and every i in 0..j {
        if candidates[i].part < later.part {
          weight_from(j, candidates, @rest_after) <= weight_of(@rest_after[i])
        }
      }
    }
}

fn find_runs(candidates: [Candidate]) -> Runs {
  proved require have_sound_weights(candidates)
  claim never panics
  claim result.are_linked(candidates)
  claim result.are_heaviest(candidates)

  ranks = ranks_of(candidates)
  var best_by_rank = List<Run?>.filled(ranks.size + 1, none)
  var rest_after = List<Run?>.filled(ranks.size, none), best: Run? = none
  for at, candidate in reverse candidates {
    invariant every node, held in best_by_rank {
      if held is some(run) { at <= run.first < ranks.size and ranks[run.first] <= node }
    }

    invariant every i, rest in rest_after {
      if rest is some(run) { i < run.first < ranks.size and ranks[run.first] < ranks[i] }
    }

    invariant every held in best_by_rank { 0 <= weight_of(held) <= total_weight(candidates[at..]) }

    invariant if best is some(run) {
      at <= run.first and run.weight == weight_from(run.first, candidates, rest_after)
    }

    invariant every held in best_by_rank {
      if held is some(run) {
        0 < run.weight == weight_from(run.first, candidates, rest_after)
      }
    }

    invariant every i, rest in rest_after {
      if rest is some(run) {
        at <= i and 0 < run.weight == weight_from(run.first, candidates, rest_after)
      }
    }

    invariant every j in at..ranks.size {
      0 < weight_from(j, candidates, rest_after) <= weight_of(best)
    }

    invariant every j in at..ranks.size {
      was_offered(best_by_rank, ranks[j], weight_from(j, candidates, rest_after))
    }

    invariant every j in at..ranks.size {
      every i in at..j {
        if ranks[j] < ranks[i] {
          weight_from(j, candidates, rest_after) <= weight_of(rest_after[i])
        }
      }
    }

    rest_after[at] = best_up_to(best_by_rank, ranks[at] - 1)
    run = Run { weight: candidate.weight + (rest_after[at]?.weight else 0), first: at }
    best = better(best, run)
    offer(edit best_by_rank, ranks[at], run)
  }

  Runs { best, rest_after }
}

// Returns the heaviest run. Of two that tie, it's the one that starts earlier.
pub fn heaviest_run(candidates: [Candidate]) -> List<Candidate> {
  proved require is_in_reading_order(candidates), have_sound_weights(candidates)
  claim never panics
  claim terminates
  claim total_weight(result) <= total_weight(candidates)
  claim every candidate in result { candidates.has(candidate) }
  claim every j, later in result {
    every i in 0..j { precedes(result[i], later) }
  }

  claim every candidate in candidates { cannot_join(candidate, result) }

  runs = find_runs(candidates)
  var chosen = List<Candidate>(), next = runs.best
  while next is some(run) {
    invariant if next is some(rest) {
      rest.first < candidates.size
        and every earlier in chosen { precedes(earlier, candidates[rest.first]) }
    }

    invariant total_weight(chosen) <= total_weight(candidates[..next?.first else candidates.size])
    invariant if next is some(rest) {
      rest.weight == weight_from(rest.first, candidates, runs.rest_after)
    }

    invariant every at, candidate in candidates {
      cannot_join(candidate, chosen)
        or weight_from(at, candidates, runs.rest_after) <= weight_of(next)
    }

    decreases candidates.size - (next?.first else candidates.size)

    chosen.push(candidates[run.first])
    next = runs.rest_after[run.first]
  }

  chosen
}
