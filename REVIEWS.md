# Reviews

## 2027-01-08, after `--capitals`

### What was tried
- 10,000 random revisions through the built program, in chains of 25, as outlines and as whole
  documents, with `--capitals` on, off and mixed. A separate script checked the order with glibc,
  the kept and retired numbers and their spellings, the findings for 15 ranges of used numbers, and
  that each saved file comes back unchanged. It found nothing.
- About 100 references by hand, and text that looks like a heading. These found the bugs below.
- `--out` through links and onto an input, a full standard output, and empty, cut-short, Latin-1 and
  BOM files. No input was lost.
- 200,000 paragraphs with 400,000 references, also on one line, and with the paragraphs reversed.
  Each took under 3 seconds.

### Bugs, worst first
Bugs 1 and 2 use this APPROVED:

    4 Structure
      4.1 Materials
      4.2 Limit loads
      4.2A Fatigue
      4.2B Gusts
      4.3 Ultimate loads

**1. A reference to a list item of a paragraph with capitals passes when the paragraph is deleted.**
- Input: the revision deletes 4.2A. A citing file says `Inspect per 4.2Ab.`
- Right: 4.2A is reported as lost and outlived, with exit code 1, as it is for `4.2ab`. An item gets
  its paragraph's findings (NOTES.md, rule 8), README.md says that "4.2ab is 4.2a" and that 4.2A and
  4.2a are the same number, and the ticket's house style "keeps small letters for list items". So
  4.2Ab is just how these writers would cite it.
- Got: `1 checked, 0 to review`, and exit code 0. If 4.2 is deleted instead, the reference is
  wrongly reported, as 4.2.
- `4.2A.1b` and `A.1Ab` pass in the same way. With `--document`, `Inspect per 3A.1b.` isn't even
  counted when 3A.1 is deleted: `0 checked, 0 to review`.

**2. A range is missed when an end has a capital and isn't a used number.**
- Input: the revision deletes 4.2B. A citing file says `Test 4.1B to 4.3.`
- Right: 4.1 through 4.3 lost 4.2B, with exit code 1, as for `4.1b to 4.3` and `4.1B through 4.3`.
  NOTES.md says that an unused 4.1B means 4.1, and README.md that items count at both ends of a range.
- Got: `2 checked, 0 to review`, and exit code 0. So do `4.1B-4.3`, `between 4.1B and 4.3` and
  `4.2Ab to 4.3`.
- `4.2A through 4.2D` gets `1 checked, 0 to review` too. README.md says that such a last item stays
  as it's written, and `4.2A through 4.2d` does report 4.2B.

**3. An inserted appendix can make the saved document unfit to be the next APPROVED.** This is rare.
- Input: with `--document`, APPROVED has these lines, and the revision adds `Appendix + n` before
  the last.

      3.0 R
      Appendix A x
      Appendix B y
      Appendix Bay drawings are attached.
      Appendix C z

- Right: whatever is saved can be the next APPROVED (the ticket, and NOTES.md, rules 12 and 14).
- Got: the fourth line is taken for text, and the document is saved with `Appendix Ba n`. Given as
  both versions, that file is refused: `Ba should come before Bay`, with exit code 2.

**4. One refusal misspells the line's number.**
- Input: with `--document`, the revision has `3.1A S` and then `3.1A T`.
- Right: "3.1A is on two paragraphs". NOTES.md says that a refusal spells a number as its line does.
- Got: "3.1a is on two paragraphs".

### For the owner to decide
Each of these was tried, and does what README.md or NOTES.md says, but could hurt a user.
- **With capitals, ordinary insertions are refused.** Nothing can go between 4.2 and 4.2A, which is
  NOTES.md's open question. About one in seven of the random revisions with `--capitals` was refused
  for lack of room, and none with only small letters.
- **Some are refused although a number would fit.** With 4.1, 4.2 and 4.2A approved, replacing 4.2
  gets "there's no room before 4.2A", and so does any later insertion after 4.1. Yet 4.1A is unused
  and sorts there. Only the rule that an insertion follows retired numbers forbids it.
- **An inserted 4.2A takes over citations of item 4.2a.** In the house style those differ. Once 4.2A
  exists, deleting 4.2 reports nothing for "Inspect per 4.2a".
- **A wrapped line with a capital can become a section, with no warning.** Under 3.1, an approved
  line "3D printing." makes the next `++` paragraph 3D.1, and "section 3" isn't told of it. A line
  "28V bus." in the last section makes the next section 29.0. Both exit with 0.
- **A heading that's written a little differently is text, with no warning.** With `--document`,
  `++New` is saved with no number. Deleting an approved `3.2: Title`, an indented `3.1.2` or
  `APPENDIX II` retires nothing, and its citations pass. Each says "no number changed".
- **Some ranges let a change pass:** "sections 3.0-5" when 4.1 is deleted, "Use 4.2 to verify 4.3"
  when 4.2.1 moves to 4.3.1, and a range that wraps before its dash.
- **A file that's cut short is believed.** A revision that loses its end retires the rest, which the
  report lists, but the exit code is 0. An APPROVED that loses its `retired` lines gives those
  numbers out again, unless the revision still has them.

## 2027-01-08, a second review of the same code

### What was tried
- About 60,000 ranges with drawn additions, inside sentences with other references, each with a
  known answer. The only ones missed were of bug 4's kind. Also about 170 wordings by hand.
- 400,000 random phrases with odd characters and huge numbers, and 500 patterns that each repeat for
  300,000 characters. Nothing panicked, and no pattern took over 3 seconds.
- Text that looks like a plus sign or a `retired` line, a table of contents, one document inside
  another, and revisions that were renumbered by mistake.
- Pipes and standard input as files, closed streams, odd `--out` paths, a missing C library, and the
  program's own output as its input. No input was overwritten.

### Bugs, worst first
Bugs 2, 4, 5 and 7 use this APPROVED, and a revision that deletes 4.3:

    4 Structure
      4.1 Materials
      4.2 Limit loads
      4.3 Gusts
      4.4 Tests

**1. An approved value loses its plus sign, with no warning.**
- Input: with `--document`, this is both versions.

      3.0 Power
      3.1 The bus shall supply
      +28 VDC and -28 VDC.

- Right: it comes back unchanged, or is refused. Nothing was revised, and plus signs only mark what
  a revision adds or moves. README.md warns that "28V" starts a paragraph, but that changes no byte
  of a document that wasn't revised.
- Got: the line is saved as `28 VDC and -28 VDC.`, with "no number changed" and exit code 0. It's
  refused if a section 4.0 follows.

**2. A reference to a section is cut short when one of its own paragraphs is cited next.**
- Input: a citing file says `Section 4 is verified through 4.1.`
- Right: section 4 lost 4.3, with exit code 1, as for "Section 4 is verified through test" (SPEC.md,
  and NOTES.md, rule 4). README.md warns that such a sentence may be taken for a range, but says only
  that a move within it is then missed. Here the deleted paragraph is under a number that's cited.
- Got: `1 checked, 0 to review`, and exit code 0. Adding a 4.5 passes too.
- So do `Use section 4 to verify 4.1.`, `Apply 4.2.1 to 4.2.` when 4.2.2 is deleted, and `Use
  Appendix B to verify B.1.` when B.2 is.

**3. A number is given out again if punctuation follows it in a `retired` line.**
- Input: with `--document`, APPROVED is `3.0 R`, `3.1 x` and `retired 3.2, 3.3`, as someone might
  write when they first list a document's old numbers. The revision is `3.0 R`, `3.1 x` and `++ new`.
- Right: it's refused, as it is in an outline. NOTES.md says that a `retired` line "is refused if
  anything follows its number", and SPEC.md that a retired number is never reused.
- Got: `added 3.2`, and exit code 0. So do `retired 3.2-3.4`, `retired 3.2;` and `retired 3.2: ECO 12`.

**4. A range in parentheses is missed when its marks take in a label or a cue.**
- Input: a citing file says `Meet the loads (**Section 4.2** to **Section 4.4**).`
- Right: 4.2 through 4.4 lost 4.3, as it does without the parentheses or without the asterisks.
  NOTES.md says that marks may take in a label or a cue, and that additions change nothing (rule 6).
- Got: `2 checked, 0 to review`, and exit code 0. So does `("Req. 4.2" to "Req. 4.4")`.
- Markdown links pass too, with no parentheses around them: `[Section 4.2](#loads) to [Section
  4.4](#tests)`. Yet `[4.2](#loads) to [4.4](#tests)` is reported.

**5. A range with an addition is missed in parentheses after the word "table" or "version".**
- Input: a citing file says `Use the shaker table (4.2 up to 4.4).`
- Right: 4.2 through 4.4 lost 4.3, as for `Use the shaker table (4.2 to 4.4).` (NOTES.md, rule 6).
- Got: `2 checked, 0 to review`, and exit code 0. So do `table (**4.2** through **4.4**)` and
  `version (4.2 through and including 4.4)`.

**6. A two-letter word in an appendix's title is reported as another appendix.**
- Input: with `--document`, the revision deletes A.1, and leaves appendix B alone. A citing file
  says `See Appendix B, As-Built Drawings.`
- Right: nothing to review (NOTES.md, rule 4).
- Got: a reference to `A` that "lost A.1", and exit code 1. Likewise, `Appendix A - By Part Number`
  is reported as `A through B`.

**7. A table or a figure is reported as a paragraph after the plural.**
- Input: a citing file says `Tables 4.2 through 4.4`, `Figures 4.3 and 4.4` or `Fig 4.3`.
- Right: nothing to review. NOTES.md exempts a number after "a word such as Table or Figure".
- Got: each "lost 4.3", with exit code 1.

### For the owner to decide
These were tried too, and aren't in the list above. Each follows from README.md or NOTES.md.
- **A wrapped line can have its value rewritten.** With `--document`, take "3.1 Design for" and then
  the line "3.5 times the limit load." Moving both to section 4 saves "4.4 times the limit load." A
  new line "+ 0.5 mm at most." becomes "4.0 0.5 mm at most.", and `+` bullets become sections. The
  report lists them as moved or added, but the exit code is 0.
- **Moving one paragraph can renumber the ones that weren't touched.** Move 4.1 and its three
  subparagraphs below 4.4, and it keeps its number, while 4.2 to 4.4 become 4.0a to 4.0c. For the same
  reason, swapping appendices A and B is refused if A has more paragraphs, though B and C would fit.
- **The wrong kind of file passes with `--document`.** An indented outline, or Markdown with `## 4.2`,
  gets "no number changed" and exit code 0 when a cited 4.2 is deleted. The Markdown has no
  paragraph at all that the program can see, and nothing says so.
- **The warning about renumbering needs the very same words.** Delete "4.2 Gusts" and turn "4.3 Tests"
  into "4.2 Tests.", and "See 4.2" passes. So it does if the paragraphs that shift share their words.
- **Some citations aren't counted:** "Sec 4", "Sect. 4", "Section No. 4", `Section **4**`, "App. B",
  `Appendix "B"`, "4.3b2", "SRD_100_4.3", and 4.3 in the column after "Shaker table".
- **Without `--out`, the report follows the document.** If that output is saved with `>`, it's accepted
  as the next APPROVED with `--document`, and the report becomes part of the last paragraph.
