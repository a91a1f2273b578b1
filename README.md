# freeze

Once an engineering document is approved, other documents cite its paragraph numbers, so its writers
can't renumber it. `freeze` takes the approved version and a revised one, and numbers the new
paragraphs without disturbing the old numbers: a paragraph between 4.2 and 4.3 becomes 4.2a. It then
reports each reference whose meaning has changed, such as a "4.2 through 4.3" that now takes in the
new paragraph.

It finds references by their wording, and can miss some. Read [Limits](#limits) before you rely on a
clean report.

## Building and running it
You need Stet, a C compiler, and Linux with glibc, whose strverscmp checks the order of the numbers.
Keep the program together with the rest of out/.

    stet release -o out/freeze
    out/freeze APPROVED REVISED [CITING...] [--document] [--capitals] [--out FILE]

1. Copy the approved file and edit the copy. Reword, move or delete paragraphs, but **leave each one
   its approved number,** which is how the program knows it. Start each new paragraph with `+`.
2. Run the command on both files, and on any CITING files, which are plain text that cites the
   document. Add `--document` if the two versions are whole documents, and not outlines.
3. Review the references in the report.
4. Save the result with `--out FILE`, which then prints only the report. FILE can't be one of the
   inputs. Once it's approved, it's the next revision's APPROVED. Keep its `retired` lines, which
   are the only record of the numbers that must never be used again.

The exit code is 0 if nothing needs review, 1 if something does, and 2 if the command couldn't do
its job. A refusal names the file and any line at fault, APPROVED's first. It prints nothing on
standard output, and leaves any `--out` file as it was.

### An outline
An outline has one paragraph on each line, indented under its parent. This is example/approved.txt:

    4 Structure
      4.1 Materials
      4.2 Limit loads
      4.3 Ultimate loads
      4.4 Finish
    5 Verification
      5.1 Test the loads of 4.2 through 4.3.

The revision, example/revised.txt, rewords 4.1, adds a paragraph and deletes 4.4:

    4 Structure
      4.1 Materials and processes
      4.2 Limit loads
      + Fatigue loads
      4.3 Ultimate loads
    5 Verification
      5.1 Test the loads of 4.2 through 4.3.

A work order, example/work-order.txt, cites the outline:

    Buy the alloy per 4.1.
    Paint it per 4.4.

The command prints the numbered outline and then the report, and exits with 1:

    $ out/freeze example/approved.txt example/revised.txt example/work-order.txt
    4 Structure
      4.1 Materials and processes
      4.2 Limit loads
      4.2a Fatigue loads
      4.3 Ultimate loads
    5 Verification
      5.1 Test the loads of 4.2 through 4.3.

    retired 4.4

    Paragraphs:
      deleted 4.4
      added 4.2a

    References: 3 checked, 2 to review
      paragraph 5.1: 4.2 through 4.3
        gained 4.2a (added)
      example/work-order.txt:2: 4.4
        lost 4.4 (deleted)
        outlived 4.4 (deleted)

A reference *gained* or *lost* a paragraph that it covers in only one version. It *outlived* a
number that it spells out, and that's now retired.

### A whole document
A whole document has a title page, text under its headings, and appendices. Its headings aren't
indented, so a new one has a plus sign for each level. This is example/document/approved.txt:

    PUMP SPECIFICATION

    3.0 REQUIREMENTS
    3.1 Flow
    The pump shall deliver 40 liters a minute.
    3.2 Noise
    The pump shall be quieter than 70 dB.

    4.0 VERIFICATION
    4.1 Bench test
    Verify 3.1 through 3.2 with the cases of Appendix A.

    APPENDIX A Test cases
    A.1 Cold start

The revision, example/document/revised.txt, adds two paragraphs at level two:

    PUMP SPECIFICATION

    3.0 REQUIREMENTS
    3.1 Flow
    The pump shall deliver 40 liters a minute.
    ++ Shock
    The pump shall survive a drop.
    3.2 Noise
    The pump shall be quieter than 70 dB.

    4.0 VERIFICATION
    4.1 Bench test
    Verify 3.1 through 3.2 with the cases of Appendix A.

    APPENDIX A Test cases
    A.1 Cold start
    ++ Hot start

The report gives each reference's line in the revision, and the exit code is again 1:

    $ out/freeze example/document/approved.txt example/document/revised.txt --document
    PUMP SPECIFICATION

    3.0 REQUIREMENTS
    3.1 Flow
    The pump shall deliver 40 liters a minute.
    3.1a Shock
    The pump shall survive a drop.
    3.2 Noise
    The pump shall be quieter than 70 dB.

    4.0 VERIFICATION
    4.1 Bench test
    Verify 3.1 through 3.2 with the cases of Appendix A.

    APPENDIX A Test cases
    A.1 Cold start
    A.2 Hot start

    Paragraphs:
      added 3.1a
      added A.2

    References: 2 checked, 2 to review
      example/document/revised.txt:13: 3.1 through 3.2
        gained 3.1a (added)
      example/document/revised.txt:13: A
        gained A.2 (added)

Only the numbers change. The rest comes back byte for byte, except that final blank lines are
dropped, the last line is ended, and the `retired` lines are gathered at the end.

## Writing a whole document
A paragraph starts at each unindented line that begins in one of these ways. Every other line is
text of the paragraph above it or of the title page, unless it's `retired` and then a number. If a
line of text happens to begin like a heading, indent it.

| The line starts | The paragraph is |
|-|-|
| `3.1`, `A.1` | The approved one, at the level that its count of parts gives |
| `3`, `3.0` | The approved section 3 |
| `++` | New, at the level that the count of plus signs gives |
| `+++3.4` | The approved 3.4, now at level three |
| `Appendix A`, `APPENDIX A` | The approved appendix A |
| `Appendix +`, `APPENDIX +` | A new appendix |

Appendices are a list of their own, after the sections. A new last one gets the letter after the
highest ever used, and one that's inserted after A is Aa.

The command refuses the lines below, most of which look like a heading or a `retired` line but
wouldn't be read as one. It does so even in a document that it saved earlier.

| What's refused | Example | What to do |
|-|-|-|
| In APPROVED, a line that starts a paragraph with plus signs | `+28 VDC`, `++3.2`, `Appendix +A` | Indent it if it's text |
| An unindented line that starts with plus signs and a letter, but starts no paragraph | `++Shock` | Add a space, or indent it if it's text |
| An unindented line whose first word would start a paragraph but for a final colon | `3.2: Vibration` | Drop the colon, or indent it if it's text |
| An indented line whose first word is the number of a direct subparagraph of the paragraph that it's in, unless APPROVED has that number or lists it as retired. A revision goes by the number that the paragraph would be saved with. The title page is exempt | `4.2` in paragraph 4 | Unindent it if it's a heading, or wrap it elsewhere |
| An indented line whose first word is only plus signs | `++ Shock` | The same |
| A line that starts with "retired", in any case and with or without a colon, and then a number, which may end at punctuation. Only the forms `retired 3.2` and `retired 3.2.` are accepted. "retired aircraft" and "retired Boeing" are text | `retired 3.2, 3.3`, `retired A.1;`, `Retired 3.2` | Write `retired` and one number on each line, or wrap it elsewhere |
| Text that a new appendix would turn into a heading, a `retired` line or one of the above | `Appendix Bay drawings`, when Ba is inserted | Wrap it elsewhere |
| A skipped level | `3.1.1` straight under 3 | Add the missing heading, or indent it if it's text |

## Numbering with capitals
With `--capitals`, the invented letters are capitals, as in 4.2A, 4.2B, and 4.2AA between those. An
inserted appendix is still Aa, since AA reads as the one after Z.

With or without the option, 4.2A and 4.2a are the same number. One that's kept or retired stays as
APPROVED spells it, and the report spells it that way too.

## Writing references
References are checked throughout the revision and the CITING files. A number with a dot, such as
4.2, is a reference unless it's a measurement or the number of a table or a figure. One with no dot
needs a word before it, as in "section 4". A reference covers its subparagraphs, so 4.2 covers
4.2.1, but not 4.2a. In a whole document, 3.0 means section 3, and "A.1", "Appendix A" and
"appendices A through C" are references if there is or was an appendix A.

A range is written with through, thru, to, a dash, or between … and. It may have any of these
additions, alone or together, and is still one reference, printed as `4.2 through 4.4`.

| Addition | Example |
|-|-|
| Parentheses after the first number. A reference in them is checked too, after the range | `4.2 (Type 1 loads) through 4.4` |
| A full stop straight after the first number | `4.2. through 4.4` |
| Quotation marks, asterisks, backticks, square brackets or parentheses around either number | `**4.2** to "4.4"` |
| "and including" after through, thru or to, and "up" before to | `4.2 up to and including 4.4` |
| After through, thru or to, one word as a label on a last number that has a dot, but not Table or Figure | `Req. 4.2 to Req. 4.4`, `SRD-4.2 thru SRD-4.4` |

A reference to an item of a paragraph is checked and printed as one to that paragraph. So "4.2(1)"
and "4.2(1)-(3)" mean 4.2. So does "4.2b", unless that number is *used*, which means that either
version has it or it's retired.

NOTES.md has the finer rules for choosing numbers and for reading references.

## Limits
### Changes that can pass
In each of these cases the command can exit with 0, though something needed review.

**The result may not be what you meant.**
- A revision that's cut short retires the rest of the paragraphs. The report lists them as deleted,
  but the exit code is 0 unless one is cited. An APPROVED that has lost its `retired` lines gives
  those numbers out again.
- In a whole document, a wrapped line such as "3.5 times the limit load" is taken for a paragraph
  unless you indent it, and **its value is rewritten if it moves.** Such a line is usually refused,
  but not if the number could be a paragraph's there. The same goes for one that starts with "28V",
  "3D" or "Appendix A". In a revision, "+ 0.5 mm" or a `+` bullet becomes a new section.
- A heading that's written in any other way than those above, such as `## 4.2` or `APPENDIX II`, is
  text. It gets no number, and deleting it retires nothing.
- Output that's saved with `>` includes the report, so use `--out`. With `--document`, such a file
  is accepted as the next APPROVED, and the report becomes part of its last paragraph.
- Moving a large paragraph may renumber its smaller siblings instead, since the command retires as
  few numbers as it can. If 4.1 and its three subparagraphs move below 4.4, they keep their numbers,
  and 4.2 to 4.4 become 4.0a to 4.0c.
- A revision that was renumbered by mistake is only noticed if a paragraph's very same words turn up
  under another number, and no other approved paragraph has them.

**A reference may be misread, or not read at all.**
- "Section 4 is verified through 4.1" is taken for a range, and so hides the deletion of 4.3. So are
  "Use section 4 to verify 4.1" and "Apply 4.2.1 to 4.2". For the same reason, "Use 4.2 to verify
  4.4" hides a move from 4.2.1 to 4.3.1.
- "Sec 4", "Section No. 4" and "App. A" aren't counted. Nor are "Sect. 4", `Section **4**`,
  `Appendix "B"`, "4.3b2", "SRD_100_4.3", or a 4.3 in the column after "Shaker table".
- A range in any other wording than those above, such as "4.2a through c", is checked only as the
  single numbers that it spells out, so a change inside it isn't reported. Write "4.2 through
  Appendix C", and not "4.2 through C".
- A dash that starts a line is always a bullet, so a range that wraps before its dash is two single
  numbers.
- In a whole document, "3.0-5" is 3 through 3.5, so a change in section 4 isn't reported for it.
- Once 4.2a or 4.2A is used, "4.2a" always means that paragraph, and no longer item a of 4.2.
  Deleting 4.2 then reports nothing for it.

### False alarms
- "Tables 4.2 through 4.4", "Figures 4.3 and 4.4" and "Fig 4.3" are taken for paragraphs. So is a
  "Table 4.2" that wraps after "Table", or is written `Table **4.2**`.
- "Appendix B, As-Built Drawings" is taken to cite appendix A too, and "Appendix A - By Part Number"
  is A through B.
- Another document's own 4.2 is taken for this one's, and so is a value with no common unit.
- A bullet doesn't end a title, so "- Meet 4.2" and then "- Route the wires through 4.4" is a range.

### Revisions that are refused
- strverscmp sorts capitals before `_` and small letters, so **nothing fits between 4.2 and 4.2A,**
  between 4.2A and 4.2AA, or before 4.0A. Such a gap stays closed when a number is retired, so
  nothing can go between 4.1 and 4.2A once 4.2 is deleted, though 4.1A would sort there. Without
  `--capitals`, nothing fits between 4.2 and 4.2B either, if 4.2A was never used.
- A revision can't keep both an approved 4.2a and an approved 4.2B, which strverscmp sorts the other
  way.
- Nothing can go before a number that ends in a plain 0. No appendix can go before A, no last one
  after Z, and no section after an appendix. So swapping appendices A and B is refused if A has more
  paragraphs.
- A revision with no paragraphs is refused, unless it and APPROVED are both outlines with none.
- A soft line break or a page break can't come inside a line just before what would start a
  paragraph or a `retired` line. Use a line end or a space there.

## What's proved
The compiler proves these rules for every input. The proofs start once the lines of both versions
have been read, and end before the numbered paragraphs and the findings are turned into text. **So
they don't show that every heading or reference is recognized.** A revised paragraph is known by the
approved number that's left on it.

- **A paragraph that hasn't moved keeps its number.** It's sure to if neither it nor any paragraph
  that it's under has changed parent, or changed order with a sibling. Becoming an appendix, or
  ceasing to be one, counts as changing parent.
- **No paragraph loses its number without a cause:** it changed parent, its parent lost its number,
  or it changed order with a sibling that kept its own. Which of two such siblings keeps its number
  is only tested.
- **A retired number is never reused.** No paragraph gets a number that APPROVED lists as retired,
  or another paragraph's approved one. Every approved number is kept or retired, what's retired
  stays retired, and nothing else is retired.
- **The numbers rise in reading order,** by the program's own comparison, which ignores case.
- **The numbering respells no kept or retired number.** Without `--capitals`, it brings no capitals
  into numbers if APPROVED's have none.
- The paragraphs keep their words, their order and their nesting: each one's number is its parent's
  with one more part. Appendices are numbered with a letter, and sections aren't.
- The outline that goes to be printed or saved is the one that was numbered. It has at least one
  paragraph if APPROVED has, and a whole document always does.
- **Once a reference has been read, its findings are exact:** the paragraphs that it gained and
  lost, and the numbers that it outlived. Which paragraphs its words name is only tested.
- The numbering always ends, and never stops on an internal error, given enough memory.
- The numbering may refuse a revision only for these causes. Reading the files, and the checks in
  the next section, can refuse it for others.
  - It has a number that no approved paragraph has, or adds a `retired` line.
  - It puts a sibling before a number that ends in a plain 0, such as 4.1.0, or an appendix before
    A.
  - Its last appendix is new or has moved. It's only tested that this is accepted until Z is used.
  - A new or moved paragraph comes before a sibling whose number has capitals. It's only tested that
    this is accepted outside the gaps that are listed under Limits.

## What's checked on every run
- glibc's strverscmp confirms the order, or the run is refused. It's proved that nothing is printed
  or saved until glibc has put each number, with its capitals, before the next. A section's ".0" is
  added after that check. It's only tested that glibc accepts the numbers that the program invents
  in a document that it saved. Numbers that were written by hand in mixed styles may be refused.
- APPROVED is refused unless its numbers rise, match its nesting and aren't retired.

## What's only tested
- **Reading and writing outlines is only tested.** That includes how indentation gives each
  paragraph its parent, and the `retired` lines that carry old numbers from one revision to the
  next. Generated outlines have to read back as they were written.
- **So is reading and writing whole documents.** Generated documents have to come back byte for
  byte, and lines that look like headings have to be refused as listed above, or saved as they are.
- **So is finding references, and the paragraph that an item belongs to.** Generated ranges with any
  mix of additions have to be read as their plain wording is, and plain ranges are compared with a
  separate reading. Other tests generate bulleted lists, items, capitals and appendices.
- **So is the choice of which siblings moved,** which is compared with a search of every choice on
  up to ten paragraphs.
- Generated runs of revisions go through the whole command, as outlines and as whole documents, with
  and without `--capitals`. A slow model predicts the report, the exit code and every saved byte but
  the new numbers. That tests that **every reference that's found is checked and printed,** that
  invented letters have the right case, and that whatever is saved can be the next APPROVED.
- Tests of single cases cover which number is invented, such as 4.2a and not 4.2b, the warning about
  renumbering, and that `--out` never replaces an input. Simulated failures test that it saves all
  of the result or none of it.
- A script revises 100,000 paragraphs with as many ranges, which takes about a second. Each
  reference also takes time for every changed paragraph that it covers, so 20,000 references to a
  section in which 20,000 paragraphs moved take a few seconds.

To check a change, run `stet prove --thorough`, and then `stet test --thorough --scripts`.
