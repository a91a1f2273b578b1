// Numbers a revised outline, given the approved one.
part proofs/numbering

import ./draft { Draft, Entry }
import ./invent
import ./mistake { Mistake }
import ./moves
import ./number { Number, Part }
import ./outline { Outline, Paragraph }
import ./spelling { Case, Gap, Spellings }

spec fn is_approved(approved: Outline, number: Number) -> Bool {
  any was in approved.paragraphs { was.number == number }
}

// Each number in the revision is an approved paragraph's, and each `retired` line is an old one.
spec fn has_only_known_numbers(approved: Outline, revised: Draft) -> Bool {
  (every entry in revised.entries {
    if entry.label is some(label) { is_approved(approved, label) }
  }) and every retirement in revised.retirements { approved.retired.has(retirement.number) }
}

// A number that the approved outline doesn't have is more likely a slip than a new paragraph, and
// guessing would retire the number that was meant.
fn check_numbers_are_known(approved: Outline, revised: Draft) {
  claim succeeds == has_only_known_numbers(approved, revised)

  known = Set.of(approved.numbers())
  for entry in revised.entries {
    label = entry.label else continue
    if known.has(label) { continue }
    reason = if approved.retired.has(label) {
      "is retired"
    } else {
      "isn't in the approved outline"
    }

    fail Mistake {
      line: entry.line,
      message: "{entry.spelling} {reason}; write + for a new paragraph",
    }
  }

  for retirement in revised.retirements {
    if approved.retired.has(retirement.number) { continue }
    fail Mistake {
      line: retirement.line,
      message: "{retirement.spelling} isn't retired in the approved outline; to retire a number, delete its paragraph",
      advises_indenting: false,
    }
  }
}

// Every part that has ever been used, in order, under each stem.
type UsedParts { by_stem: Map<List<Part>, List<Part>> }
  claim every _, siblings in @by_stem { number.are_sorted(siblings) }

spec fn is_listed(by_stem: Map<List<Part>, List<Part>>, used: Number) -> Bool {
  by_stem.get(used.stem()) is some(siblings) and siblings.has(used.last())
}

spec fn UsedParts.has(self, used: Number) -> Bool { is_listed(@by_stem, used) }

fn list_parts(edit by_stem: Map<List<Part>, List<Part>>, used: Number) {
  claim is_listed(by_stem, used)
  claim every other: Number {
    if is_listed(old by_stem, other) { is_listed(by_stem, other) }
  }

  // A retired 4.3.1 shows that there was a 4.3, even if that isn't listed.
  for depth, part in used.parts {
    invariant if depth == used.parts.size { is_listed(by_stem, used) }
    invariant every other: Number {
      if is_listed(old by_stem, other) { is_listed(by_stem, other) }
    }

    edit siblings = by_stem.get_or_insert(used.parts[..depth], [])
    if siblings.last() != part { siblings.push(part) }
  }
}

fn UsedParts.new(approved: Outline) -> UsedParts {
  claim every paragraph in approved.paragraphs { result.has(paragraph.number) }
  claim every retired in approved.retired { result.has(retired) }

  var by_stem = Map<List<Part>, List<Part>>()
  for paragraph in approved.paragraphs { list_parts(edit by_stem, paragraph.number) }
  for retired in approved.retired { list_parts(edit by_stem, retired) }
  spec unsorted = by_stem
  for _, edit siblings in by_stem { siblings.sort() }
  prove every used: Number {
    if is_listed(unsorted, used) { is_listed(by_stem, used) }
  }

  UsedParts { by_stem }
}

// None stands for no limit.
spec fn is_below(part: Part, limit: Part?) -> Bool {
  if limit is some(high) { part < high } else { true }
}

fn UsedParts.last_before(self, stem: [Part], limit: Part?) -> Part? {
  claim if result is some(part) { is_below(part, limit) }
  claim if @by_stem.get(stem) is some(siblings) {
    every part in siblings {
      if is_below(part, limit) { result is some(found) and part <= found }
    }
  }

  siblings = try @by_stem.get(stem)
  high = limit else return siblings.last()
  siblings.get(number.count_below(siblings, high) - 1)
}

const appendix_a = Part { is_letter: true, whole: 0 }

// Returns a number that was never used, and that's between its siblings `previous` and `limit`.
fn UsedParts.invent(
  self,
  stem: [Part],
  previous: Part?,
  limit: Part?,
  is_appendix: Bool,
) -> Number? {
  proved require if previous is some(part) { is_below(part, limit) }
  proved require if is_appendix { limit?.is_letter != false } else { previous?.is_letter != true }
  claim if not is_appendix { (result is none) == (limit == Part { whole: 0 }) }
  claim if is_appendix and limit is not none { (result is none) == (limit == appendix_a) }
  claim if result is some(fresh) {
    fresh.stem() == stem
      and fresh.last().is_letter == is_appendix
      and is_below(fresh.last(), limit)
      and not @has(fresh)
      and if previous is some(part) { part < fresh.last() }
  }

  // Sections and appendices are separate lists, so neither is the other's neighbor.
  high = of_kind(limit, is_appendix)
  last_used = @last_before(stem, if is_appendix { high } else { high else appendix_a })
  low = of_kind(later(previous, last_used), is_appendix)
  part = try invent.part_between(low, high, is_appendix)
  Number { parts: stem + [part] }
}

// Spells the usual number, or else a longer one that's just below it. So in capitals, 4.2a is
// followed by 4.2aA, since strverscmp sorts 4.2B before it.
fn UsedParts.fit(
  self,
  usual: Number,
  previous: Part?,
  gap: Gap,
  entry: Entry,
  asked: Case,
) -> (Number, Text) {
  proved require if previous is some(part) { part < usual.last() }
  proved require usual.last().is_letter == entry.is_appendix, not @has(usual)
  claim if fails { gap.below is not none }
  claim if succeeds {
    fresh = result.0
    fresh.stem() == usual.stem()
      and fresh.last().is_letter == entry.is_appendix
      and fresh.last() <= usual.last()
      and not @has(fresh)
      and if previous is some(part) { part < fresh.last() }
  }

  // An inserted appendix is Aa in either case, since AA reads as the one after Z.
  case: Case = if entry.is_appendix { :small } else { asked }
  first = gap.spell(usual.last(), case)
  if not first.is_too_low and not first.is_too_high { return (usual, first.written) }

  longer = @invent(usual.stem(), previous, usual.last(), entry.is_appendix) else usual
  second = gap.spell(longer.last(), case)
  if second.is_too_high and gap.below is some(next) {
    fail Mistake {
      line: entry.line,
      message: "there's no room before {next}, since strverscmp sorts {first.written} after it",
    }
  }

  (longer, second.written)
}

// The approved spelling of the number with this stem and last part, if it has capitals.
fn capitals_of(approved: Outline, stem: [Part], last: Part?) -> Text? {
  approved.spellings.with_capitals.get(Number { parts: stem + [try last] })
}

fn of_kind(part: Part?, is_letter: Bool) -> Part? {
  if part?.is_letter == is_letter { part } else { none }
}

table lack_of_room(is_appendix: Bool, is_last: Bool) -> Str {
  false | _     => "no number sorts before one that ends in 0"
  true  | false => "no appendix can come before A"
  true  | true  => "there's no letter after Z for this appendix"
}

// The limit is the lowest last part of the unmoved paragraphs under this parent, from `start` on.
spec fn is_limit(
  limit: Part?,
  entries: [Entry],
  is_unmoved: [Bool],
  parent: Size?,
  start: Size,
) -> Bool {
  is_unmoved.size == entries.size
    and (every at in start..entries.size {
      if is_unmoved[at] and entries[at].parent == parent and entries[at].label is some(label) {
        limit is some(part) and part <= label.last()
      }
    })
    and if limit is some(part) {
      any at in start..entries.size {
        is_unmoved[at]
          and entries[at].parent == parent
          and entries[at].label is some(label)
          and label.last() == part
      }
    }
}

// For each entry, the last part of the first unmoved paragraph among it and its later siblings.
fn next_unmoved_parts(entries: [Entry], is_unmoved: [Bool]) -> List<Part?> {
  proved require moves.keeps_order(entries, is_unmoved)
  claim result.size == entries.size
  claim every at, entry in entries { is_limit(result[at], entries, is_unmoved, entry.parent, at) }

  var parts = List<Part?>.filled(entries.size, none), next_under = Map<Size?, Part>()
  for at, entry in reverse entries {
    invariant parts.size == entries.size
    invariant every parent: Size? {
      is_limit(next_under.get(parent), entries, is_unmoved, parent, at)
    }

    invariant every done in at..entries.size {
      is_limit(parts[done], entries, is_unmoved, entries[done].parent, done)
    }

    if is_unmoved[at] and entry.label is some(label) { next_under[entry.parent] = label.last() }
    parts[at] = next_under.get(entry.parent)
  }

  parts
}

// Each number is its parent's with one more part, or has just one part if there's no parent.
spec fn follow_nesting(entries: [Entry], numbers: [Number]) -> Bool {
  numbers.size <= entries.size and every at, number in numbers {
    if entries[at].parent is some(parent) {
      parent < at and number.stem() == numbers[parent].parts
    } else {
      number.stem().is_empty()
    }
  }
}

spec fn rise_among_siblings(entries: [Entry], numbers: [Number]) -> Bool {
  numbers.size <= entries.size and every j, number in numbers {
    every i in 0..j {
      if entries[i].parent == entries[j].parent { numbers[i].last() < number.last() }
    }
  }
}

spec fn was_used(approved: Outline, number: Number) -> Bool {
  approved.retired.has(number) or is_approved(approved, number)
}

// A paragraph whose number ends in a plain 0 has a sibling before it, or appendix A has another
// appendix before it.
spec fn has_sibling_before_lowest(entries: [Entry]) -> Bool {
  any j, entry in entries {
    entry.label is some(label) and any i in 0..j {
      entries[i].parent == entry.parent
        and label.last() == Part { is_letter: entries[i].is_appendix, whole: 0 }
    }
  }
}

// No appendix from this one on has stayed in its place, so each needs a letter of its own.
spec fn needs_letter(entries: [Entry], is_unmoved: [Bool], at: Size) -> Bool {
  at < entries.size == is_unmoved.size and entries[at].is_appendix and every j in at..entries.size {
    if entries[j].parent == entries[at].parent { not is_unmoved[j] }
  }
}

// A later sibling's number has capitals in the approved outline.
spec fn is_before_capitals(approved: Outline, entries: [Entry], at: Size) -> Bool {
  any j in at + 1..entries.size {
    entries[j].parent == entries[at].parent
      and entries[j].label is some(label)
      and approved.spellings.with_capitals.has(label)
  }
}

spec fn keeps_spellings(approved: Outline, spellings: Spellings) -> Bool {
  every used: Number {
    if was_used(approved, used) {
      spellings.with_capitals.get(used) == approved.spellings.with_capitals.get(used)
    }
  }
}

// A new or moved paragraph is numbered after everything that was ever used before its next unmoved
// sibling. So it can't get a retired number, and it needs no search for a free one.
fn assign_numbers(
  approved: Outline,
  entries: [Entry],
  is_unmoved: [Bool],
  case: Case,
  edit spellings: Spellings,
) -> List<Number> {
  proved require draft.is_nested(entries),
    draft.has_appendices_last(entries),
    moves.keeps_order(entries, is_unmoved),
    moves.keeps_parents(entries, is_unmoved),
    identical(spellings, approved.spellings)
  claim if fails {
    has_sibling_before_lowest(entries)
      or any at in 0..entries.size { needs_letter(entries, is_unmoved, at) }
      or any at in 0..entries.size {
        not is_unmoved[at] and is_before_capitals(approved, entries, at)
      }
  }

  claim keeps_spellings(approved, spellings)
  claim if case == :small and approved.spellings.with_capitals.is_empty() {
    spellings.with_capitals.is_empty()
  }

  claim if succeeds { result.size == entries.size }
  claim if succeeds { follow_nesting(entries, result) }
  claim if succeeds {
    every at, number in result { number.last().is_letter == entries[at].is_appendix }
  }

  claim if succeeds {
    every j, number in result {
      every i in 0..j { result[i] < number }
    }
  }

  claim if succeeds {
    every at, number in result {
      if is_unmoved[at] { entries[at].label == number } else { not was_used(approved, number) }
    }
  }

  used = UsedParts(approved)
  limits = next_unmoved_parts(entries, is_unmoved)
  var numbers = List<Number>(), latest_under = Map<Size?, Part>()
  for at, entry in entries {
    invariant numbers.size == at
    invariant keeps_spellings(approved, spellings)
    invariant follow_nesting(entries, numbers)
    invariant rise_among_siblings(entries, numbers)
    invariant every i, number in numbers { number.last().is_letter == entries[i].is_appendix }
    invariant every j in at..entries.size {
      if latest_under.get(entries[j].parent)?.is_letter == true { entries[j].is_appendix }
    }

    invariant every i, number in numbers {
      if is_unmoved[i] { entries[i].label == number } else { not used.has(number) }
    }

    invariant every i, number in numbers {
      latest_under.get(entries[i].parent) is some(latest) and number.last() <= latest
    }

    invariant every j in at..entries.size {
      if is_unmoved[j]
          and entries[j].label is some(label)
          and latest_under.get(entries[j].parent) is some(latest) {
        latest < label.last()
      }
    }

    assigned = if is_unmoved[at] and entry.label is some(label) {
      label
    } else {
      stem = if entry.parent is some(parent) { numbers[parent].parts[..] } else { [] }
      previous = copy latest_under.get(entry.parent)
      usual = used.invent(stem, previous, limits[at], entry.is_appendix) else fail Mistake {
        line: entry.line,
        message: lack_of_room(entry.is_appendix, limits[at] is none),
      }

      // Small letters alone always sort as their numbers do.
      if case == :small and approved.spellings.with_capitals.is_empty() {
        usual
      } else {
        gap = Gap {
          stem: if entry.parent is some(parent) {
            "{spellings.spell(numbers[parent])}."
          } else {
            ""
          },
          above: if numbers.last() is some(above) { spellings.spell(above) } else { "" },
          below: capitals_of(approved, stem, limits[at]),
        }

        (fresh, written) = used.fit(usual, previous, gap, entry, case)
        spellings.add(fresh, written)
        fresh
      }
    }

    latest_under[entry.parent] = assigned.last()
    numbers.push(assigned)
  }

  proof numbers_rise(entries, numbers)
  numbers
}

fn later(left: Part?, right: Part?) -> Part? {
  if left is some(a) and right is some(b) and a < b { b } else { left else right }
}

// Of two paragraphs that had the same parent and still share one, each is now on the wrong side of
// the other.
spec fn have_crossed(entries: [Entry], one: Int, other: Int) -> Bool {
  first = entries.get(min(one, other)) else return false
  second = entries.get(max(one, other)) else return false
  one != other
    and first.parent == second.parent
    and first.label is some(a)
    and second.label is some(b)
    and a.stem() == b.stem()
    and not (a < b)
}

// Nobody could say that this paragraph has moved: it has crossed no sibling, and it's under its old
// parent, of which the same is true. Nor has it become an appendix, or stopped being one.
spec fn is_undisturbed(entries: [Entry], at: Size) -> Bool {
  decreases at

  entry = entries.get(at) else return false
  label = entry.label else return false
  if label.last().is_letter != entry.is_appendix { return false }
  if any other in 0..entries.size { have_crossed(entries, at, other) } { return false }
  parent = entry.parent else return label.parts.size == 1
  parent < at
    and entries[parent].label is some(heading)
    and heading.parts == label.stem()
    and is_undisturbed(entries, parent)
}

// The paragraph has another parent, or its parent has another number, or it has crossed a sibling
// that kept its number.
spec fn has_moved(entries: [Entry], numbers: [Number], at: Size) -> Bool {
  if not (at < entries.size == numbers.size) { return false }
  not moves.is_under_old_parent(entries, entries[at])
    or (entries[at].parent is some(parent)
      and parent < at
      and entries[parent].label != numbers[parent])
    or any other, sibling in entries {
      have_crossed(entries, at, other) and sibling.label == numbers[other]
    }
}

// Adds each approved number that its own paragraph no longer has to those that were retired before.
fn retire_the_rest(approved: Outline, entries: [Entry], numbers: [Number]) -> Set<Number> {
  proved require numbers.size == entries.size
  proved require every at, number in numbers {
    if was_used(approved, number) {
      entries[at].label == number and is_approved(approved, number)
    }
  }

  claim every number in numbers { not result.has(number) }
  claim every retired in approved.retired { result.has(retired) }
  claim every retired in result { was_used(approved, retired) }
  claim every was in approved.paragraphs {
    result.has(was.number)
      or any at, entry in entries { entry.label == was.number and numbers[at] == was.number }
  }

  var kept = Set<Number>()
  for at, entry in entries {
    invariant every done in 0..at {
      if entries[done].label == numbers[done] { kept.has(numbers[done]) }
    }

    invariant every each in kept {
      any done in 0..at { entries[done].label == each and numbers[done] == each }
    }

    if entry.label == numbers[at] { kept.add(numbers[at]) }
  }

  var retired = copy approved.retired
  for was in approved.paragraphs {
    if not kept.has(was.number) { retired.add(was.number) }
  }

  retired
}

// Returns an outline with one paragraph for each of the revised entries.
pub fn revise(approved: Outline, revised: Draft, case: Case = :small) -> Outline {
  // A revision is refused only for an unknown number, for putting something before a 0 or appendix
  // A, if its last appendices are new or moved, which may take a letter after Z, or for putting
  // something before a number with capitals, where there may be no room.
  claim if fails {
    entries = revised.entries
    not has_only_known_numbers(approved, revised)
      or has_sibling_before_lowest(entries)
      or (any at in 0..entries.size {
        not is_undisturbed(entries, at) and is_before_capitals(approved, entries, at)
      })
      or any at, entry in entries {
        entry.is_appendix and every j in at..entries.size {
          if entries[j].parent == entry.parent { not is_undisturbed(entries, j) }
        }
      }
  }

  claim if succeeds { has_only_known_numbers(approved, revised) }

  // Any other is numbered. So the check of the answer, at the end of this function, never trips.
  claim never panics
  claim terminates

  // A paragraph that hasn't moved keeps its number.
  claim if succeeds {
    every at, entry in revised.entries {
      if is_undisturbed(revised.entries, at) { entry.label == result.paragraphs[at].number }
    }
  }

  // Nor does any other lose its number without a cause.
  claim if succeeds {
    numbers = result.paragraphs.map(paragraph => paragraph.number)
    every at, entry in revised.entries {
      if entry.label is some(was) and was != numbers[at] { has_moved(revised.entries, numbers, at) }
    }
  }

  // The paragraphs keep their words and their order.
  claim if succeeds { result.paragraphs.size == revised.entries.size }
  claim if succeeds {
    every at, entry in revised.entries { result.paragraphs[at].words == entry.words }
  }

  // They keep their nesting: each one's number is its parent's, with one more part.
  claim if succeeds {
    every at, entry in revised.entries {
      stem = result.paragraphs[at].number.stem()
      if entry.parent is some(parent) {
        stem == result.paragraphs[parent].number.parts
      } else {
        stem.is_empty()
      }
    }
  }

  // Each appendix is numbered with a letter, and no other paragraph is.
  claim if succeeds {
    every at, entry in revised.entries {
      result.paragraphs[at].number.last().is_letter == entry.is_appendix
    }
  }

  // What's retired stays retired.
  claim if succeeds {
    every retired in approved.retired { result.retired.has(retired) }
  }

  // Nothing else is retired, so a number that was never used isn't reported as outlived.
  claim if succeeds {
    every retired in result.retired { was_used(approved, retired) }
  }

  // An approved number stays with its own paragraph, or else it's retired.
  claim if succeeds {
    every was in approved.paragraphs {
      result.retired.has(was.number) or any at, entry in revised.entries {
        entry.label == was.number and result.paragraphs[at].number == was.number
      }
    }
  }

  // No kept or retired number is respelled.
  claim if succeeds { keeps_spellings(approved, result.spellings) }

  // No capitals come into a document that has none, unless they're asked for.
  claim if succeeds and case == :small and approved.spellings.with_capitals.is_empty() {
    result.spellings.with_capitals.is_empty()
  }

  // An old citation never leads to a different paragraph.
  claim if succeeds {
    every at, entry in revised.entries {
      every was in approved.paragraphs {
        if result.paragraphs[at].number == was.number { entry.label == was.number }
      }
    }
  }

  check_numbers_are_known(approved, revised)
  is_unmoved = moves.find_unmoved(revised.entries)
  prove every at in 0..revised.entries.size {
    if is_undisturbed(revised.entries, at) { is_unmoved[at] }
  } by {
    undisturbed_is_kept(revised.entries, is_unmoved, at)
  }

  var spellings = copy approved.spellings
  numbers = assign_numbers(approved, revised.entries, is_unmoved, case, edit spellings)
  proof only_moved_are_renumbered(revised.entries, is_unmoved, numbers)

  paragraphs = List.filled_by(numbers.size, at => Paragraph {
    number: numbers[at],
    words: revised.entries[at].words,
  })

  retired = retire_the_rest(approved, revised.entries, numbers)
  Outline(paragraphs, retired, spellings) catch _ {
    panic("an invented number is out of order or was used before")
  }
}
