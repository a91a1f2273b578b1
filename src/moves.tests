import ./number
import ./outline_lines

// The numbers that are kept, of an outline whose lines are separated by commas.
fn kept(lines: Str) -> Text {
  entries = outline_lines.parse(lines.replace(",", "\n")).entries
  var labels = List<Text>()
  for at, is_unmoved in find_unmoved(entries) {
    if is_unmoved {
      labels.push("{entries[at].label else panic("a new paragraph was kept")}")
    }
  }

  labels.join(" ")
}

test "insertions and deletions move nothing" {
  expect kept("") == ""
  expect kept("+,1, +, 1.2, +,  +, 1.10,3,+") == "1 1.2 1.10 3"
}

test "only the paragraph that jumped has moved" {
  expect kept("4,1,2,3") == "1 2 3"
  expect kept("2,3,4,1") == "2 3 4"
}

test "when two trade places, the one with more subparagraphs stays, or else the first" {
  expect kept("2,3,1, 1.1, 1.2") == "1 1.1 1.2"
  expect kept("2,1") == "2"
}

test "a paragraph with another parent has moved, and so have its subparagraphs" {
  expect kept("1,2, 1.1,  1.1.1, 2.1") == "1 2 2.1"
  expect kept("1,1.1, 1.1.1") == "1"
  expect kept("1, 2") == "1"
  expect kept("+, 1.1") == ""
}

type Whole = Int where 1 <= it <= 4
type Placement = new | under_its_parent(Whole) | from_elsewhere(List<Whole>)
type Depth = Int where 0 <= it <= 2

// Writes a revision of at most ten lines. Most keep their parent, in any order.
fn revision_of(lines: [(Depth, Placement)]) -> List<Entry> {
  var text = "", path = List<Text>(), labels = Set<Text>()
  for (depth, placement) in lines.first_items(10) {
    path.truncate(depth)
    stem = if path.last() is some(above) and above != "+" { "{above}." } else { "" }
    var label: Text = match placement {
      :new => "+"
      :under_its_parent(whole) => "{stem}{whole}"
      :from_elsewhere(wholes) => wholes.first_items(2).map(whole => "{whole}").join(".")
    }

    if label == "" or not labels.add(label) { label = "+" }
    text.add("{" ".repeat(path.size)}{label}\n")
    path.push(label)
  }

  outline_lines.parse(text).entries
}

// Whether just these entries could keep their numbers, in an outline that nests and sorts.
fn is_possible(entries: [Entry], keeps: [Bool]) -> Bool {
  var kept_numbers = List<number.Number>()
  for at, entry in entries {
    if not keeps[at] { continue }
    label = entry.label else return false
    var under = ""
    if entry.parent is some(parent) {
      if not keeps[parent] { return false }
      under = "{entries[parent].label else return false}."
    }

    if "{label}" != "{under}{label.last()}" { return false }
    kept_numbers.push(label)
  }

  kept_numbers.is_sorted()
}

// Tries every choice. It keeps the most numbers, and of choices that tie, the earliest paragraphs.
fn best_choice(entries: [Entry]) -> List<Bool> {
  choices = List.filled_by(1 << entries.size, bits => {
    List.filled_by(entries.size, at => (bits >> at) % 2 == 1)
  })

  possible = choices.filter(keeps => is_possible(entries, keeps))
  possible.max_by(keeps => (keeps.count(is_kept => is_kept), copy keeps)) else panic("no choice")
}

test "no other choice retires fewer numbers, or as few and later ones" (
  lines: [(Depth, Placement)],
) {
  entries = revision_of(lines)
  expect find_unmoved(entries) == best_choice(entries)
}

test "the best choice is made for every order of four paragraphs, with any subparagraphs" {
  for order in 0..256 {
    wholes = List.filled_by(4, at => (order >> (2 * at)) % 4 + 1)
    if Set.of(wholes).size < 4 { continue }
    for family in ["", " #.1\n", " #.2\n #.1\n", " #.1\n  #.1.1\n", " +\n  #.1.1\n 5.1\n"] {
      for parent in 1..=4 {
        lines = wholes.map(whole => "{whole}\n{if whole == parent { family } else { "" }}")
        entries = outline_lines.parse(lines.join("").replace("#", "{parent}")).entries
        expect find_unmoved(entries) == best_choice(entries)
      }
    }
  }
}
