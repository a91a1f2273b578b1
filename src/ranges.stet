// Decides which ranges a mention starts, and which reading wins where there are two.
part of references

// What the reading of earlier mentions has found out about one.
data Notes {
  ends_range: Bool = false,        // one with additions, or a run of items
  ends_plain_range: Bool = false,  // even if that lost to another
  is_last_item: Bool = false,      // it's the 3 of "4.2(1)-(3)"
  has_cited_items: Bool = false,   // it's the 4.2 there, or the 4 of "4(1) to §(3)"
  passes_on_cue: Bool = false,     // it has a cue, or ends a range that has one
  skips_to: Int = 0,               // how many searches have reached it by skipping other numbers
}

// Visits each of a text's mentions in order.
type Reader {
  original: Str,
  text: Text,  // in lower case
  mentions: [Mention],
  target: read Target,
  notes: List<Notes>,
  parentheses: Map<Size, Size>,
}

fn Reader.new(text: Str, mentions: [Mention], target: Target) -> Reader {
  Reader {
    original: text,
    text: text.lower_ascii(),
    mentions,
    target,
    notes: List.filled(mentions.size, Notes {}),
    parentheses: match_parentheses(text),
  }
}

fn Reader.has_ended_range(self, at: Int) -> Bool { @notes.get(at)?.ends_range == true }

fn Reader.gap_before(self, at: Int) -> Str {
  @text[(if at > 0 { @mentions[at - 1].end } else { 0 })..@mentions[at].start]
}

// Returns the mention as it would be read with no marks around it, after this gap.
fn Reader.unmarked(self, at: Int, gap: Str, follows_cue: Bool = false) -> Mention {
  @mentions[at].unmarked(@original, gap, follows_cue)
}

// Whether the mention before this one has a cue to share, past any marks or range. In "paragraphs
// 4.2(1)-(3) and (5)-(7)", 5 is one more item, and gets none.
fn Reader.follows_cue(self, at: Int) -> Bool {
  at > 0
    and @notes[at - 1].passes_on_cue
    and @mentions[at - 1].can_share_cue(@mentions[at].number)
    and not (@notes[at - 1].is_last_item and @looks_like_item(at))
}

// Returns the mention as the first number of a range with additions, or none if no marks and no
// range before it could make it read differently.
fn Reader.as_first(self, at: Int) -> Mention? {
  (gap, follows_cue) = (@gap_before(at), @follows_cue(at))
  if follows_cue == (at > 0 and @mentions[at - 1].is_cued()) and not gap.chars.any(is_mark) {
    return none
  }

  // A cue carries on past marks in "sections **1**, **3** to **5**" or after a range, but not in
  // "see **4.2**, 3 to 5 times".
  skips_marks = has_opening_mark(gap) or @has_ended_range(at - 1)
  @unmarked(at, if skips_marks { gap[skip_closing_marks(gap, 0)..] } else { gap }, follows_cue)
}

// Returns the range that two linked numbers make, whichever reading linked them.
fn Target.range_between(self, left: Mention, right: Mention, link: Link) -> Reference? {
  if left.is_something_else or right.is_something_else { return none }

  // An item that's written first means its paragraph, before the ends are put in order.
  first = left.stands_for else left.number
  if right.is_dotted() and (left.is_reference() or link == :through) {
    if right.number < first { return Reference { first: right.number, last: first } }
    return Reference { first, last: right.number }
  }

  // 4.2-7 is short for 4.2 through 4.7, but §4.2-§7 isn't.
  is_short =
    link == :dash and left.is_dotted() and right.cue != :own and not right.number.is_lettered()
  last = if is_short { @spell_out(left.number, right) } else { right.number }
  is_range =
    is_short or left.is_cued() or right.is_cued() or (link == :through and left.is_dotted())
  if is_range and first <= last { Reference { first, last } } else { none }
}

// Returns the range in plain wording that runs from this mention to the next, and notes where it
// ends. In "4.2 (see 4.1) through 4.4", 4.1 starts none, since 4.4 already ends a range.
fn Reader.find_plain(edit self, at: Int) -> Reference? {
  right = try @mentions.get(at + 1)
  plain = try @target.range_between(@mentions[at], right, try plain_link(@mentions[at], right))
  @notes[at + 1].ends_plain_range = true
  if @has_ended_range(at + 1) { none } else { plain }
}

// Whether it's only a number among a title's words.
fn Mention.is_in_title(self) -> Bool {
  not @is_reference() and unicode.trim(@lead).words().count() > 1
}

// Returns the ranges that start at this mention, the longer first. The first of these rules that
// applies decides. In "Apply 4.1 to 4.2 through 4.4", 4.2 ends one range and still starts another.
fn Reader.choose_ranges(edit self, at: Int, first: Mention) -> List<Reference> {
  // With no plain range, only one with additions is left.
  plain = @find_plain(at) else {
    return if @find_span(at, first) is some(span) { [span.reference] } else { [] }
  }

  // A plain range with no parentheses in it wins outright, so that nothing can take its numbers.
  if not @mentions[at + 1].lead.has('(') { return [plain] }

  // One with parentheses wins unless additions lead past its end.
  span = @find_span(at, first) else return [plain]
  if span.last == at + 1 { return [plain] }

  // Then both count, as in "4.2 (through 4.4) to 5.1", unless the plain one ends in a title, as at
  // the 9 of "4.2 (Flow through 9 valves) through 4.4".
  if @mentions[at + 1].is_in_title() { [span.reference] } else { [span.reference, plain] }
}

// Whether a mention that starts no range is a reference by itself.
fn Reader.stands_alone(self, at: Int) -> Bool {
  (mention, notes) = (@mentions[at], @notes[at])
  not (notes.ends_range or notes.ends_plain_range)
    and (mention.is_reference() or notes.has_cited_items)
    and (not mention.number.is_lettered() or @target.has_appendix_of(mention.number))
}

// Returns the references that start at this mention, and notes what they mean for later ones.
fn Reader.visit(edit self, at: Int, mention: Mention) -> List<Reference> {
  unmarked = @as_first(at)
  first = unmarked else mention
  if first.is_cued() { @notes[at].passes_on_cue = true }

  ranges = @choose_ranges(at, first)
  if ranges.is_empty() and @stands_alone(at) { [Reference.single(mention.number)] } else { ranges }
}
