import ./outline_lines

// The outlines have commas between their lines.
fn found(approved: Str, revised: Str) -> Text {
  entries = outline_lines.parse(revised.replace(",", "\n")).entries
  mixups = find(outline.parse(approved.replace(",", "\n")), entries)
  mixups.map(mixup => "{entries[mixup.entry].words} was {mixup.owner}").join(",")
}

test "a revision that was renumbered is noticed" {
  expect found("1 Scope,2 Loads,3 Tests", "1 Loads,2 Tests") == "Loads was 2,Tests was 3"
}

test "an old paragraph that's marked as new is noticed" {
  expect found("1 Scope,2 Loads", "1 Scope,+ Loads") == "Loads was 2"
}

test "rewording, moving, copying and common words are no mix-up" {
  expect found("1 Scope,2 Loads", "2 Loads,1 Purpose,+ Loads") == ""
  expect found("1 General,2 General,3 General,4", "+ General,+") == ""
}
