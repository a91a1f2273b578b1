// Checks references against a revision, and words what was found.
import ./document { Document }
import ./form { Form }
import ./impact { Changes, Place }
import ./layout { Layout }
import ./mixups { Mixup }
import ./number { Number }
import ./outline { Outline }
import ./references { Reference, Target }
import ./spelling { Spellings }

pub type Report {
  changes: Changes,
  spellings: Spellings,  // those of the saved file
  target: Target,
  checked: Int = 0,
  findings: List<Text> = [],
  warnings: List<Text> = [],
}

pub fn Report.new(take changes: Changes, take spellings: Spellings, form: Form) -> Report {
  var used = copy changes.retired
  for place in changes.revised.places { used.add(place.number) }
  Report { changes, spellings, target: Target { form, used } }
}

fn Report.spell(self, cited: Number) -> Text { @spellings.spell(cited) }

fn Report.how_it_came(self, place: Place) -> Text {
  if place.other is some(was) { "moved from {@spell(was)}" } else { "added" }
}

fn Report.how_it_went(self, place: Place) -> Text {
  if place.other is some(now) { "moved to {@spell(now)}" } else { "deleted" }
}

fn Report.how_it_retired(self, retired: Number) -> Text {
  place = @changes.approved.change_of(retired) else return "retired in an earlier revision"
  @how_it_went(place)
}

fn Report.check(edit self, source: Str, reference: Reference) {
  @checked += 1
  found = @changes.impact_on(reference) else return
  var finding = "  {source}: {reference.spelled(@spellings)}\n"
  for place in found.gained {
    finding.add("    gained {@spell(place.number)} ({@how_it_came(place)})\n")
  }

  for place in found.lost {
    finding.add("    lost {@spell(place.number)} ({@how_it_went(place)})\n")
  }

  for end in found.outlived {
    finding.add("    outlived {@spell(end)} ({@how_it_retired(end)})\n")
  }

  @findings.push(finding)
}

// Checks the references that the outline's paragraphs make to each other.
fn Report.check_outline(edit self, numbered: Outline) {
  for paragraph in numbered.paragraphs {
    for found in references.find(paragraph.words, @target) {
      @check("paragraph {@spell(paragraph.number)}", found.reference)
    }
  }
}

// Checks the references in the whole document. Each passage is searched by itself, so that no range
// runs into the next paragraph.
fn Report.check_document(edit self, name: Str, revised: Document) {
  revised.each_passage(passage => {
    for found in references.find(passage.plain, @target) {
      @check("{name}:{passage.line + found.line - 1}", found.reference)
    }
  })
}

// Checks the references that the revision makes to itself. `name` is its file's.
pub fn Report.check_revised(edit self, name: Str, layout: Layout, numbered: Outline) {
  match layout {
    :outline => @check_outline(numbered)
    :document(whole) => @check_document(name, whole)
  }
}

// Checks the references in another document.
pub fn Report.check_citing(edit self, name: Str, text: Str) {
  for found in references.find(text, @target) { @check("{name}:{found.line}", found.reference) }
}

pub fn Report.warn_of(edit self, mixup: Mixup, numbered: Outline) {
  now = numbered.paragraphs[mixup.entry].number
  @warnings.push("  {@spell(now)} has the words of the approved {@spell(mixup.owner)}\n")
}

pub fn Report.needs_review(self) -> Bool { not @findings.is_empty() or not @warnings.is_empty() }

fn Report.paragraph_lines(self) -> Text {
  var lines = ""
  for place in @changes.approved.changed {
    lines.add(
      if place.other is some(now) {
        "  moved {@spell(place.number)} to {@spell(now)}\n"
      } else {
        "  deleted {@spell(place.number)}\n"
      }
    )
  }

  for place in @changes.revised.changed {
    if place.other is none { lines.add("  added {@spell(place.number)}\n") }
  }

  lines
}

pub fn Report.text(self) -> Text {
  lines = @paragraph_lines()
  var sections: List<Text> = [
    if lines.is_empty() { "Paragraphs: no number changed\n" } else { "Paragraphs:\n{lines}" },
  ]
  if not @warnings.is_empty() {
    sections.push("Was the revision renumbered by mistake?\n{@warnings.join("")}")
  }

  sections.push("References: {@checked} checked, {@findings.size} to review\n{@findings.join("")}")
  sections.join("\n")
}
