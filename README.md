# freeze

Numbers the new paragraphs of an approved engineering document without disturbing the old numbers,
and reports the references whose meaning has changed.

Build it on Linux with glibc and a C compiler. The program needs the rest of out/ beside it.

    stet release -o out/freeze

## Using it

    freeze APPROVED REVISED [CITING...] [--document] [--capitals] [--out FILE]

An outline has one paragraph on each line, indented under its parent. To revise one, edit a copy:
reword, move, indent or delete lines, **leaving each with its approved number,** and start each new
paragraph with `+`. CITING files are plain text that cites the document.

    $ out/freeze example/approved.txt example/revised.txt example/work-order.txt
    4 Structure
      4.1 Materials and processes
      4.2 Limit loads
      4.2a Fatigue loads
      4.3 Ultimate loads
    5 Verification
      5.1 Test the loads of 4.2 through 4.3.

    retired 4.4

    Paragraphs:
      deleted 4.4
      added 4.2a

    References: 3 checked, 2 to review
      paragraph 5.1: 4.2 through 4.3
        gained 4.2a (added)
      example/work-order.txt:2: 4.4
        lost 4.4 (deleted)
        outlived 4.4 (deleted)

A reference *gained* or *lost* a paragraph that it covers in only one version. It *outlived* a
number that it spells out, and that's now retired.

`--out FILE` saves the outline, and prints only the report. Once it's approved, that file is the
next revision's APPROVED. Keep its `retired` lines, which are the only record of those numbers.

Either outline is refused if a soft line break (a vertical tab or U+2028) or a page break (a form
feed) comes after a paragraph's first word, and the next word is `+`, a paragraph number or
`retired`. Use a line end or a space there. Any other such break stays in the words. A revision with
no paragraphs is refused too, if the approved outline has some. A refusal names the file and any
line at fault, APPROVED's first. It prints nothing on standard output, and leaves any `--out` file
as it was.

The exit code is 0 if nothing needs review, 1 if something does, and 2 if the command couldn't do
its job. NOTES.md says how numbers are chosen, and which wordings count as references.

## Capitals
With `--capitals`, invented letters are capitals: 4.2A, 4.2B, and 4.2AA between those. Likewise
4.0A, 3A.0 and A.1A. An inserted appendix is still Aa, since AA reads as the one after Z.

With or without the option, 4.2A and 4.2a are the same number. One that's kept or retired stays as
APPROVED spells it, and a new one starts with its parent's, spelled the same way. The report spells
each used number as the saved file does. A reference to a used number, or to an item of one, may be
in any case, as in "4.2Ab" and "4.1B to 4.3". A unit, as in 4.3MHz, is never an item.

The saved numbers still have to sort by strverscmp, which puts capitals before `_` and small letters:
- **Nothing fits between 4.2 and 4.2A, between 4.2A and 4.2AA, or before 4.0A, so a paragraph that's
  inserted or moved there is refused.**
- With the option, what follows a 4.2a is 4.2aA, and not 4.2B. Without it, what goes between 4.2A
  and 4.2B is 4.2Aa.
- A revision that keeps both an approved 4.2a and an approved 4.2B is refused.

## Whole documents
With `--document`, APPROVED and REVISED are whole documents. A paragraph starts at each unindented
line that begins in one of these ways. A page break isn't indentation. Every other line belongs to
the paragraph above, or to the title page, unless it's `retired` and then a number, or is refused as
below.

| The line starts | The paragraph is |
|-|-|
| `3.1`, `A.1` | The approved one, at the level that its count of parts gives |
| `3`, `3.0` | The approved section 3 |
| `++` | New, at the level that the count of plus signs gives |
| `+++3.4` | The approved 3.4, now at level three |
| `Appendix A`, `APPENDIX A` | The approved appendix A |
| `Appendix +`, `APPENDIX +` | A new appendix |

**A wrapped line that starts with a number, or with "Appendix A", is taken for a paragraph unless
you indent it. That includes one that starts "28V" or "28v".** It's usually refused, but not if the
number could be a paragraph's there.

These are refused too, even in a document that the command saved earlier:

| What's refused | Example | What to do |
|-|-|-|
| In APPROVED, a line that starts a paragraph with plus signs | `+28 VDC`, `++3.2`, `Appendix +A` | Indent it if it's text |
| An unindented line that starts with plus signs and a letter, but starts no paragraph | `++Shock` | Add a space, or indent it if it's text |
| An unindented line whose first word would start a paragraph but for a final colon | `3.2: Vibration` | Drop the colon, or indent it if it's text |
| An indented line whose first word is the number of a direct subparagraph of the paragraph that it's in, unless APPROVED has that number or lists it as retired. A revision goes by the number that the paragraph would be saved with. The title page is exempt | `4.2` in paragraph 4 | Unindent it if it's a heading, or wrap it elsewhere |
| An indented line whose first word is only plus signs | `++ Shock` | The same |
| A line that starts with "retired", in any case and with or without a colon, and then a number, which may end at punctuation. Only the forms `retired 3.2` and `retired 3.2.` are accepted. "retired aircraft" and "retired Boeing" are text | `retired 3.2, 3.3`, `retired A.1;`, `Retired 3.2` | Write `retired` and one number on each line, or wrap it elsewhere |
| Text that a new appendix would turn into a heading, a `retired` line or one of the above | `Appendix Bay drawings`, when Ba is inserted | Wrap it elsewhere |
| A skipped level | `3.1.1` straight under 3 | |
| A revision with no paragraph, even if APPROVED has none | | |

**A heading that's written in any other way, such as `## 4.2` or `APPENDIX II`, is text. It gets no
number, and deleting it retires nothing.**

The document comes back byte for byte, with each paragraph's number in place of its plus signs or
old number. Its `retired` lines and final blank lines are dropped, its last line is ended, and the
retired numbers follow. Added line ends match its first.

3.0 means section 3 in references too, and the report and the `retired` lines say 3. A section's new
number gets ".0" if the first approved section has it. **"3.0-5" is 3 through 3.5, and not sections
3 through 5, so a change in section 4 isn't reported for it.**

Appendices are a list of their own. A new last one gets the letter after the highest ever used, and
one that's inserted after A is Aa. One that needs a letter before A or after Z is refused, and so is
a section after an appendix. Where A is used, "A.1", "Appendix A" and "appendices A through C" are
references, in citing files too. **A letter by itself needs the word "Appendix", or has to follow
another appendix's number, so write "4.2 through Appendix C" and not "4.2 through C".**

References are checked on the title page and throughout each paragraph, and are reported by their
line in REVISED. A range may wrap, but never into the next paragraph.

## How ranges may be worded
A range is written with through, thru, to, a dash, or between … and. It may have any of these
additions, alone or together, and still counts as one reference, printed as `4.2 through 4.4`. That
holds inside parentheses too, as in `(**Section 4.2** to **Section 4.4**)`. A run of items, such as
`4.2(1)-(3)`, is no range, and is described below.

| Addition | Example |
|-|-|
| Parentheses after the first number. A reference in them is checked too, after the range | `4.2 (Type 1 loads) through 4.4` |
| A full stop straight after the first number | `4.2. through 4.4` |
| Quotation marks, asterisks, backticks, square brackets or parentheses around either number | `**4.2** to "4.4"` |
| "and including" after through, thru or to, and "up" before to | `4.2 up to and including 4.4` |
| After through, thru or to, one word as a label on a last number that has a dot, but not Table or Figure | `Req. 4.2 to Req. 4.4`, `SRD-4.2 thru SRD-4.4` |

**A range in any other wording, such as "4.2a through c", is checked only as the single numbers
that it spells out, so a change inside it isn't reported.**

Any word may be a label. **So "Use 4.2 to verify 4.4" is taken for a range, and a move within it,
such as from 4.2.1 to 4.3.1, isn't reported.**

A dash that starts a line, indented or not, is always a bullet. **So a range that wraps before its
dash is two single numbers.**

## Items of a paragraph
A reference to an item is checked and printed as one to its paragraph. A number is *used* if either
version has it, or it's retired. One that isn't used, but is without its last letter, is an item: so
4.2b is 4.2, and 4.2ab is 4.2a. **Once 4.2b is used, it always means that paragraph.**

That goes for both ends of a range, so "4.2b through 4.2c" is just 4.2, and "4.2b through 4.2.3" is
4.2 through 4.2.3. But an item that's written last, and is the higher end, stays as it's written if
it would fall below the lower, as in "4.2a through 4.2d" where 4.2a is used.

"4.2(1)-(3)" and "4.2(1) through (7)" are each one reference to 4.2. That's wherever parentheses are
joined to the first number, and the other end is a number with no dot, alone in parentheses.
"4.2(1) to 4.4(3)" is a range.

## What's proved
The proofs start once the lines of both versions have been read, and end before the numbered
paragraphs and the findings are turned into text. **So they don't show that every heading or
reference is recognized.** A revised paragraph is known by the approved number that's left on it.

- **A paragraph that hasn't moved keeps its number.** It's sure to if neither it nor any paragraph
  that it's under has changed parent, or changed order with a sibling. Becoming an appendix, or
  ceasing to be one, counts as changing parent.
- **No paragraph loses its number without a cause:** it changed parent, its parent lost its number,
  or it changed order with a sibling that kept its own. Which of two such siblings keeps its number
  is only tested.
- **A retired number is never reused.** No paragraph gets a number that APPROVED lists as retired,
  or another paragraph's approved one. Every approved number is kept or retired, what's retired
  stays retired, and nothing else is retired.
- **The numbers rise in reading order,** by the program's own comparison, which ignores case.
- **The numbering respells no kept or retired number.** Without `--capitals`, it brings no capitals
  into numbers if APPROVED's have none.
- The paragraphs keep their words, their order and their nesting: each one's number is its parent's
  with one more part. Appendices are numbered with a letter, and sections aren't.
- The outline that goes to be printed or saved is the one that was numbered. It has at least one
  paragraph if APPROVED has, and a whole document always does.
- **Once a reference has been read, its findings are exact:** the paragraphs that it gained and
  lost, and the numbers that it outlived. Which paragraphs its words name is only tested.
- The numbering always ends, and never stops on an internal error, given enough memory.
- The numbering may refuse a revision only for these causes. Reading the files, and the checks in
  the next section, can refuse it for others.
  - It has a number that no approved paragraph has, or adds a `retired` line.
  - It puts a sibling before a number that ends in a plain 0, such as 4.1.0, or an appendix before A.
  - Its last appendix is new or has moved. It's only tested that this is accepted until Z is used.
  - A new or moved paragraph comes before a sibling whose number has capitals. It's only tested that
    this is accepted outside the gaps listed under Capitals, here and in NOTES.md. A gap stays closed
    when a number is retired, so nothing can go between 4.1 and 4.2A once 4.2 is deleted.

## What's checked on every run
- glibc's strverscmp confirms the order, or the run is refused. It's proved that nothing is printed
  or saved until glibc has put each number, with its capitals, before the next. A section's ".0" is
  added after that check. It's only tested that glibc accepts the numbers that the program invents
  in a document that it saved. Numbers that were written by hand in mixed styles may be refused.
- APPROVED is refused unless its numbers rise, match its nesting and aren't retired.

## What's only tested
- **Reading and writing outlines,** including how indentation gives each paragraph its parent, and
  the `retired` lines that carry old numbers from one revision to the next. Generated outlines have
  to read back as they were written, whatever their line ends and page breaks. One that hides a
  paragraph after a soft break has to be refused.
- **Reading and writing whole documents:** which lines start paragraphs, that the rest comes back
  byte for byte, and that a saved document comes back unchanged, even with mixed line ends.
  Drawn lines that look like headings or `retired` lines have to be refused as listed above, or else
  be saved as they are.
- **That `--out` never replaces an input,** and saves all of the outline or none of it.
- **Which of the siblings that crossed count as moved.** That the choice retires the fewest numbers,
  and the rule for ties, are compared with a search of every choice, on up to ten paragraphs.
- **Which number is invented,** such as 4.2a and not 4.2b, and the warning about renumbering.
- **The case of invented letters, and that whatever is saved can be the next APPROVED.** The
  generated runs below turn `--capitals` on and off, and their revisions respell the numbers.
- **Finding references in text, and the paragraph that an item belongs to.** Ranges are drawn with
  any mix of additions, and each has to be read as its plain wording is, and be found under a
  heading, in parentheses or beside another range. Its ends have to be read the same in any case, if
  they're used numbers or items. A drawn bulleted list has to have just the references that its
  lines have, and a drawn run of numbered items has to be read as its paragraph is. A drawn phrase
  about an appendix has to be read as the same phrase about a section is.
- **That every reference that's found is checked and printed, and the exit code.** Generated runs of
  revisions go through the command, and a slow model predicts the whole report. Their paragraphs
  cite each other, and a citing file has every range over up to 20 numbers, including retired ones
  and some that were never used, such as lettered items. Another is in capitals, but cites only
  used numbers and their items. Drawn words have to get the same findings in a paragraph as in a
  citing file. The same runs are made of whole documents with appendices, where the model also
  predicts every saved byte but the new numbers.
- **Speed.** A script revises 100,000 paragraphs with as many ranges, as an outline and as a whole
  document, and each takes about a second. Each reference also takes time for every changed
  paragraph that it covers, so 20,000 references to a section in which 20,000 paragraphs moved take
  a few seconds.
