// The paragraphs of one version, as they're written in an outline or a whole document.
import ./mistake { Mistake }
import ./number { Number }

// One paragraph, as it's written.
pub data Entry {
  line: Int,
  parent: Size?,        // the index of the entry that it's under
  label: Number?,       // none for a new paragraph, which is written with +
  spelling: Text = "",  // the label, with its letters as they're written
  words: Text,
  is_appendix: Bool = false,  // it's an appendix's heading
}

pub data Retirement { line: Int, number: Number, spelling: Text }

// Each entry comes after its parent, with only that parent's descendants in between.
pub spec fn is_nested(entries: [Entry]) -> Bool {
  every at, entry in entries {
    if entry.parent is some(parent) {
      parent < at and every between in parent + 1..at {
        entries[between].parent is some(above) and above >= parent
      }
    }
  }
}

// No section comes after an appendix.
pub spec fn has_appendices_last(entries: [Entry]) -> Bool {
  every j, later in entries {
    every i in 0..j {
      if entries[i].is_appendix and entries[i].parent == later.parent { later.is_appendix }
    }
  }
}

pub type Draft { pub readonly entries: List<Entry>, pub readonly retirements: List<Retirement> }
  claim is_nested(@entries)
  claim has_appendices_last(@entries)

// A paragraph whose parent is still to be found. A section's depth is 0.
pub data Row {
  line: Int,
  depth: Size,
  label: Number?,
  spelling: Text,
  words: Text,
  is_appendix: Bool = false,
} where depth == 0 or not is_appendix

pub fn Draft.new(take rows: List<Row>, take retirements: List<Retirement>) -> Draft {
  // `open` has the entries that the next row may be under.
  var entries = List<Entry>(), open = List<Size>()
  for row in take rows {
    invariant every j in 0..open.size {
      every i in 0..j { open[i] < open[j] }
    }

    // All that follows an open entry is under it.
    invariant every each in open {
      each < entries.size and every later in each + 1..entries.size {
        entries[later].parent is some(above) and above >= each
      }
    }

    Row { line, depth, label, spelling, words, is_appendix } = take row
    if depth > open.size {
      fail Mistake {
        line,
        message: "this paragraph skips a level",
        other_line: entries.last()?.line,
      }
    }

    if depth == 0 and not is_appendix and open.first() is some(top) and entries[top].is_appendix {
      fail Mistake {
        line,
        message: "a section can't follow an appendix",
        other_line: entries[top].line,
      }
    }

    open.truncate(depth)
    parent = open.last()
    open.push(entries.size)
    entries.push(Entry { line, parent, label, spelling, words, is_appendix })
  }

  Draft { entries, retirements }
}
