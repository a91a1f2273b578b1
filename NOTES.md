# Notes

## Open questions
None.

## Rules that must always hold
These hold for outlines and for whole documents, appendices included.

1. A paragraph that hasn't moved keeps its number.
2. A number is never given to another paragraph, however many revisions ago it was retired, so long
   as APPROVED still has its `retired` line.
3. Numbers sort in exactly the document's reading order, by glibc's strverscmp, as they're spelled.
4. No kept or retired number has its letters respelled.
5. The result has the revised paragraphs, with their words, order and nesting unchanged. A whole
   document that isn't refused comes back byte for byte, apart from its paragraphs' numbers, its
   `retired` lines, its final blank lines and the end of its last line. If it's given as both
   versions its numbers stay too, and if the command saved it, nothing changes at all.
6. Whatever is saved can be the next revision's APPROVED, with or without `--capitals`.
7. Within the limits that README.md gives, every reference that gained, lost or outlived a paragraph
   is reported, and no other is.
8. A range with any of the additions that README.md lists gets the same findings as the plain range,
   inside parentheses too. A run of items, such as "4.2(1)-(3)", is no range.
9. An addition or a range nearby never hides a plain range, unless one of its ends is in another's
   parentheses.
10. A bullet never joins two references into a range.
11. A reference to an item of a paragraph gets the same findings as one to that paragraph, in the
    revision or a citing file, within the limits that README.md gives.
12. A number with capitals after its digits is read as its small-letter spelling is, wherever that's
    a used number or an item of one, unless the item's letters are a unit.

## Other rules
### Outlines
- Files are UTF-8. One with a zero byte is refused, since it's likely to be UTF-16.
- Blank lines are dropped, and the output is indented by two spaces a level.
- A line ends at LF, CR, U+0085 or U+2029, in a citing file too. Carriage returns beside an LF are
  part of that one line end.
- A page break (a form feed) anywhere in a line's indentation is dropped.
- A soft line break is a vertical tab or U+2028. One of those or a page break is refused after a
  paragraph's first word, if the next word is `+`, `retired` or a number that could start a line, as
  in "5 samples". Any kind of space parts those words.
- Lettered appendices (A.1), and a 4.0 that heads 4.1, are refused without `--document`.
- Each part of a number is digits with no leading zero, and then any suffix of `a` to `z`, `A` to
  `Z` and `_` that ends in a letter. A full stop after the number is dropped.
- A line that's neither a paragraph nor a `retired` line is refused, and so is an approved outline
  whose indentation or order disagrees with its numbers.
- A revision is refused if it repeats a number, or has one that's retired or was never approved. It
  may keep or drop the `retired` lines, but can't add one.
- If one paragraph's words leave it and turn up in another, the report asks whether the revision was
  renumbered by mistake, and the exit code is 1.

### Whole documents
- Any kind of space indents a line or ends its first word, except that a page break is no
  indentation. A byte order mark does neither.
- A number that's kept stays as the revision spells it, 3 or 3.0, without any plus signs.
- A section's new number gets ".0" if the first approved section has it. The report and the
  `retired` lines leave it out.
- Only a section has a ".0" form. 3.1.0 and A.0 are paragraphs of their own, and 3.0b is item b of
  section 3 unless it's used.
- An appendix's letter may be followed by punctuation, as in "Appendix A: Loads". A line that starts
  "Appendix A.1" or "Appendix 3" is text.
- An appendix's name with more than one small letter counts only if the approved document has used
  the name without its last letter, as it has for any that the command invents. So "Appendix
  Overview", "Fig.3" and "retired Boeing" are text.
- `+A` makes appendix A a section, `++A` puts it at level two, and `APPENDIX +3` makes section 3 an
  appendix. Each has then moved. `APPENDIX ++` is refused.
- A `retired` line may be indented. It doesn't end the paragraph that it's in.
- For refusing a line that starts "retired", any punctuation ends a number, even a dot. So "retired
  3.02" and "retired B-52s" are refused too.
- On any line, even of the title page, a soft break is refused before what would start a paragraph
  or a `retired` line, even a miswritten one. So it may come before "retired aircraft" or "++Shock".
- An added line end matches the first one that's kept. But if the blank line before the `retired`
  lines would then merge with the line above, as LF does after CR, it ends as that line does.

### Numbers
- A paragraph has moved if it has another parent, if its parent moved, or if it's out of order among
  its siblings. Subparagraphs count toward the numbers that a choice would retire. Where two choices
  retire equally few, the paragraphs that come earlier in the revision stay.
- A moved paragraph is numbered as a new one is, and its old number is retired.
- Insertions are lettered 4.2a, 4.2b and so on, and after 4.2z comes 4.2za. Before 4.1 comes 4.0a,
  and between 4.2a and 4.2b comes 4.2aa. Between 4.2 and 4.2a comes 4.2_a.
- An insertion follows any retired numbers in its gap, so what replaces 4.3 is 4.3a.
- Only the end of a list gets a whole number. One that's missing from the middle is never given out.

### Capitals
- Case is ignored in the approved order, in what has moved, in what a range covers, and in the order
  of the `retired` lines. So an approved 4.2B can't come before 4.2a.
- If APPROVED lists a retired number twice, its first spelling is kept.
- A new number starts with its parent's, spelled the same way.
- The letter that ends a new number is always in the case that was asked for. Those before it in
  that part are too, unless strverscmp needs the other case. So with `--capitals`, what follows a
  4.2a is 4.2aA, and without it, what goes between 4.2A and 4.2B is 4.2Aa.
- A retired number's case doesn't matter to a new one, so with `--capitals` 4.2B replaces 4.2a.
- An approved subparagraph may spell its parent's letters another way, as 4a.1 under 4A, and keeps
  them. A new sibling after that one is refused, since 4A.2 sorts before it.
- A refusal about a line's own number spells its letters as that line does, except that with
  `--document`, a repeated 3.1A is refused as "3.1a". It leaves out a section's ".0".
- The report spells a number that was never used in small letters, as in "4.2A through 4.2d".

### References
- Each reference is expanded in both versions, as it's written in the revision or the citing file.
- A whole document's title page is checked too. A range may wrap, but never into the next paragraph.
- A paragraph that's reworded, or that moves within a range, doesn't change the range.
- A reference to a number that was retired earlier is reported each time. A number that was never
  used isn't reported for that.
- A number is a table's or a figure's only if the word before it, on the same line, is table,
  figure, "fig.", equation, "eq." or version. It's a measurement if it has a common unit after it,
  as in 2.5 mm, and no cue of its own.
- A unit may be joined on, as in 2.5mm, unless the number has a cue, or the document has used it,
  letters and all. A unit's letters are never an item, even in 4.3MHz.
- A number that's neither used nor an item of a used one ends before its first capital. So 4.2AB is
  4.2 if there was never a 4.2a. The short end of a range goes by the number that it's short for, so
  4.1-2A ends at 4.2a if that's used.
- Only one letter, at the very end of a number, can be an item. So 4.2ab is an item of 4.2a if
  that's used, 4.2bc is read as it's written unless 4.2b is used, and 4.2b.1 and 4.2_a always are.
- An item at either end of a range means its paragraph, so "4.2b through 4.2c" is just 4.2, and
  "4.2b through 4.2.3" is 4.2 through 4.2.3. But one that's written last, and is the higher end,
  stays as it's written if it would fall below the lower, as in "4.2a through 4.2d" where 4.2a is
  used.
- A run of items has parentheses joined to the first number, and its other end is a number with no
  dot, alone in parentheses, as in "4.2(1) through (7)". So "4.2(1) to 4.4(3)" is a range.
- Marks, a full stop or a cue don't keep numbers from being items, so `**4.2**(1) to paragraph (7)`
  is 4.2. A space before the first parentheses does, so "4.2 (1)-(3)" is 4.2 through 4.3.
- A run of items may stand at either end of a range, so "4.2(1)-(3) to 4.4" is 4.2 through 4.4.
- A number with no dot needs a word before it, such as section, paragraph, see or §, or has to be
  one end of a range whose other end has such a word. With "through" or "thru", a dot in the other
  end will do, as in 4.2 through 6. So "4.2 to 6" and "between 4.2 and 6" are only 4.2, "4 to 4.4"
  is only 4.4, and "sections 3 (Loads) and 4" is only 3.
- 4.2-7 means 4.2 through 4.7, but §4.2-§7 runs to section 7, and letters can't be shortened. A
  backward range of dotted numbers is turned around.
- A title with no number, full stop or semicolon may come before "through". Any other title, or one
  before the other forms, has to be in parentheses. So "4.2 Type 1 loads through 4.4" is two single
  numbers.
- The number before parentheses starts a range, as in "4.2 (see 4.1) through 4.4" and "4.2 (4.1)
  through 4.4". But the one inside starts it if it's alone there and apart from that number ("4.1
  and (4.2) through 4.4"), if the last number is written the same way ("4.1 (4.2) through (4.4)"),
  or if the range would run backward over other words ("Per 5.1, test the loads (see 4.2) through
  4.4").
- A dash after a soft line break or a page break starts a line too, so it's a bullet. That holds in
  a paragraph's words as well as in a citing file.
- Marks may take in a label or a cue too, as in `**SRD-4.2**`. Brackets and parentheses with a
  separate word in them count only if both numbers have it, so "(see 4.2) to 4.4" is no range.
- A word such as Table, or a unit, doesn't reach through marks that enclose a whole range. So "table
  (4.2 up to 4.4)" is a range, and "equation (4.2) to (4.4)" isn't.
- A label is any word that starts with a letter, and it may hold digits and hyphens. The words
  table, figure, fig, equation, eq and version aren't labels, and nor are their plurals, but "Tbl."
  is one.
- The last number of a range may also start one, so "Apply 4.1 to 4.2 through 4.4" has two ranges,
  and "Apply 4.2 through 4.4 to 5.1 through 5.3" has three.
- An appendix's letter by itself needs the word "Appendix", or has to follow another appendix's
  number.
- An appendix that was never used may still end a range that starts in one that was, as in
  "appendices A through F". Otherwise its letter is a plain word, so X.1.2 is 1.2.
- "Appendix" is no cue for digits, so "Appendix 4" is no reference, and "Appendix A, 3 times" is
  only A.
- AA and AA.1 mean Aa and Aa.1 if Aa is used.
