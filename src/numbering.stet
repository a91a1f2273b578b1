// Numbers a revised outline, given the approved one.
import ./draft { Draft, Entry, Mistake }
import ./invent
import ./moves
import ./number { Number, Part }
import ./outline { Outline, Paragraph }

// A number that the approved outline doesn't have is more likely a slip than a new paragraph, and
// guessing would retire the number that was meant.
fn check_numbers_are_known(approved: Outline, revised: Draft) {
  known = Set.of(approved.numbers())
  for entry in revised.entries {
    label = entry.label else continue
    if known.has(label) { continue }
    reason = if approved.retired.has(label) {
      "is retired"
    } else {
      "isn't in the approved outline"
    }

    fail Mistake { line: entry.line, message: "{label} {reason}; write + for a new paragraph" }
  }

  for retirement in revised.retirements {
    if approved.retired.has(retirement.number) { continue }
    fail Mistake {
      line: retirement.line,
      message: "{retirement.number} isn't retired in the approved outline; to retire a number, delete its paragraph",
    }
  }
}

// Every part that has ever been used, in order, under each stem.
type UsedParts { by_stem: Map<List<Part>, List<Part>> }

fn UsedParts.new(approved: Outline) -> UsedParts {
  var by_stem = Map<List<Part>, List<Part>>()
  for used in (approved.numbers() + approved.retired.keys()).sorted() {
    // A retired 4.3.1 shows that there was a 4.3, even if that isn't listed.
    for depth, part in used.parts {
      edit siblings = by_stem.get_or_insert(used.parts[..depth], [])
      if siblings.last() != part { siblings.push(part) }
    }
  }

  UsedParts { by_stem }
}

fn UsedParts.last_before(self, stem: [Part], limit: Part?) -> Part? {
  siblings = try @by_stem.get(stem)
  high = limit else return siblings.last()
  siblings.get(siblings.partition_point(part => part < high) - 1)
}

// For each entry, the last part of the first unmoved paragraph among it and its later siblings.
fn next_unmoved_parts(entries: [Entry], is_unmoved: [Bool]) -> List<Part?> {
  var parts = List<Part?>.filled(entries.size, none), next_under = Map<Size?, Part>()
  for at, entry in reverse entries {
    if is_unmoved[at] and entry.label is some(label) { next_under[entry.parent] = label.last() }
    parts[at] = next_under.get(entry.parent)
  }

  parts
}

// The number is its parent's with one more part, or has just one part if there's no parent.
spec fn is_numbered_under(number: Number, parent: Size?, numbers: [Number]) -> Bool {
  above = parent else return number.stem().is_empty()
  above < numbers.size and number.stem() == numbers[above].parts
}

// A new or moved paragraph is numbered after everything that was ever used before its next unmoved
// sibling. So it can't get a retired number, and it needs no search for a free one.
fn assign_numbers(approved: Outline, entries: [Entry]) -> List<Number> {
  proved require draft.is_nested(entries)
  claim if succeeds { result.size == entries.size }
  claim if succeeds {
    every at, entry in entries { is_numbered_under(result[at], entry.parent, result) }
  }

  used = UsedParts(approved)
  is_unmoved = moves.find_unmoved(entries)
  limits = next_unmoved_parts(entries, is_unmoved)
  var numbers = List<Number>(), latest_under = Map<Size?, Part>()
  for at, entry in entries {
    invariant numbers.size == at
    invariant every i in 0..at { is_numbered_under(numbers[i], entries[i].parent, numbers) }
    invariant every i in 0..at {
      if is_unmoved[i] { entries[i].label == numbers[i] }
    }

    assigned = if is_unmoved[at] and entry.label is some(label) {
      label
    } else {
      stem = if entry.parent is some(parent) { numbers[parent].parts[..] } else { [] }
      low = later(latest_under.get(entry.parent), used.last_before(stem, limits[at]))
      part = invent.part_between(low, limits[at])
        else fail Mistake { line: entry.line, message: "no number sorts before one that ends in 0" }

      Number { parts: stem + [part] }
    }

    latest_under[entry.parent] = assigned.last()
    numbers.push(assigned)
  }

  numbers
}

fn later(left: Part?, right: Part?) -> Part? {
  if left is some(a) and right is some(b) and a < b { b } else { left else right }
}

// Returns an outline with one paragraph for each of the revised entries.
pub fn revise(approved: Outline, revised: Draft) -> Outline {
  // The paragraphs keep their words and their order.
  claim if succeeds { result.paragraphs.size == revised.entries.size }
  claim if succeeds {
    every at, entry in revised.entries { result.paragraphs[at].words == entry.words }
  }

  // They keep their nesting: each one's number is its parent's, with one more part.
  claim if succeeds {
    every at, entry in revised.entries {
      stem = result.paragraphs[at].number.stem()
      if entry.parent is some(parent) {
        stem == result.paragraphs[parent].number.parts
      } else {
        stem.is_empty()
      }
    }
  }

  // What's retired stays retired.
  claim if succeeds {
    every retired in approved.retired { result.retired.has(retired) }
  }

  // An approved number stays with its own paragraph, or else it's retired.
  claim if succeeds {
    every was in approved.paragraphs {
      result.retired.has(was.number) or any at, entry in revised.entries {
        entry.label == was.number and result.paragraphs[at].number == was.number
      }
    }
  }

  // An old citation never leads to a different paragraph.
  claim if succeeds {
    every at, entry in revised.entries {
      every was in approved.paragraphs {
        if result.paragraphs[at].number == was.number { entry.label == was.number }
      }
    }
  }

  check_numbers_are_known(approved, revised)
  numbers = assign_numbers(approved, revised.entries)
  prove every at, entry in revised.entries {
    if entry.parent is some(parent) {
      parent < at and numbers[at].stem() == numbers[parent].parts
    } else {
      numbers[at].stem().is_empty()
    }
  }

  var paragraphs = List<Paragraph>(), kept = Set<Number>()
  for at, entry in revised.entries {
    invariant paragraphs.size == at
    invariant every done in 0..at { paragraphs[done].number == numbers[done] }
    invariant every each in kept {
      any done in 0..at {
        revised.entries[done].label == each and paragraphs[done].number == each
      }
    }

    paragraphs.push(Paragraph { number: numbers[at], words: entry.words })
    if entry.label == numbers[at] { kept.add(numbers[at]) }
  }

  var retired = copy approved.retired
  for was in approved.paragraphs {
    if not kept.has(was.number) { retired.add(was.number) }
  }

  Outline(paragraphs, retired) catch _ {
    panic("an invented number is out of order or was used before")
  }
}
