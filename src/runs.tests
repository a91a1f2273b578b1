type Small = Int where 1 <= it <= 12

test "no rising run is heavier than the one that's found" (drawn: List<(Small, Small)>) {
  var candidates = List<Candidate>()
  for (whole, weight) in drawn.first_items(10) {
    if not candidates.any(each => each.part.whole == whole) {
      candidates.push(Candidate { entry: candidates.size, part: Part { whole }, weight })
    }
  }

  var heaviest = 0
  for subset in 0..(1 << candidates.size) {
    run = candidates.filter(each => (subset >> each.entry) % 2 == 1)
    if run.map(each => each.part).is_sorted() {
      heaviest = max(heaviest, run.sum(each => each.weight))
    }
  }

  found = heaviest_run(candidates)
  expect found.sum(each => each.weight) == heaviest
  expect found.map(each => each.part).is_sorted() and found.map(each => each.entry).is_sorted()
}
