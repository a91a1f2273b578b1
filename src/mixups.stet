// Notices words that have turned up under another number. Paragraphs are matched by number, so a
// revision that a word processor has renumbered would otherwise pass for mere rewording.
import ./draft { Entry }
import ./number { Number }
import ./outline { Outline }

// The revised entry at this index has the words that the approved paragraph `owner` no longer has.
pub data Mixup { entry: Size, owner: Number }

pub fn find(approved: Outline, entries: [Entry]) -> List<Mixup> {
  // Words that several paragraphs share, such as "General", identify none of them.
  var owners = Map<Text, Number?>()
  for paragraph in approved.paragraphs {
    is_distinctive = not paragraph.words.is_empty() and not owners.has(paragraph.words)
    owners[paragraph.words] = if is_distinctive { paragraph.number } else { none }
  }

  // Words that are still in their own paragraph have only been copied.
  for entry in entries {
    if owners.get(entry.words) is some(owner) and owner == entry.label {
      owners[entry.words] = none
    }
  }

  var mixups = List<Mixup>()
  for at, entry in entries {
    if owners.get(entry.words) is some(some(owner)) { mixups.push(Mixup { entry: at, owner }) }
  }

  mixups
}
