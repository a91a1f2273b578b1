# Reviews

## 2027-01-08, after `--capitals`

### What was tried
- 10,000 random revisions through the built program, in chains of 25, as outlines and as whole
  documents, with `--capitals` on, off and mixed. A separate script checked the order with glibc,
  the kept and retired numbers and their spellings, the findings for 15 ranges of used numbers, and
  that each saved file comes back unchanged. It found nothing.
- About 100 references by hand, and text that looks like a heading. These found the bugs below.
- `--out` through links and onto an input, a full standard output, and empty, cut-short, Latin-1 and
  BOM files. No input was lost.
- 200,000 paragraphs with 400,000 references, also on one line, and with the paragraphs reversed.
  Each took under 3 seconds.

### Bugs, worst first
Bugs 1 and 2 use this APPROVED:

    4 Structure
      4.1 Materials
      4.2 Limit loads
      4.2A Fatigue
      4.2B Gusts
      4.3 Ultimate loads

**1. A reference to a list item of a paragraph with capitals passes when the paragraph is deleted.**
- Input: the revision deletes 4.2A. A citing file says `Inspect per 4.2Ab.`
- Right: 4.2A is reported as lost and outlived, with exit code 1, as it is for `4.2ab`. An item gets
  its paragraph's findings (NOTES.md, rule 8), README.md says that "4.2ab is 4.2a" and that 4.2A and
  4.2a are the same number, and the ticket's house style "keeps small letters for list items". So
  4.2Ab is just how these writers would cite it.
- Got: `1 checked, 0 to review`, and exit code 0. If 4.2 is deleted instead, the reference is
  wrongly reported, as 4.2.
- `4.2A.1b` and `A.1Ab` pass in the same way. With `--document`, `Inspect per 3A.1b.` isn't even
  counted when 3A.1 is deleted: `0 checked, 0 to review`.

**2. A range is missed when an end has a capital and isn't a used number.**
- Input: the revision deletes 4.2B. A citing file says `Test 4.1B to 4.3.`
- Right: 4.1 through 4.3 lost 4.2B, with exit code 1, as for `4.1b to 4.3` and `4.1B through 4.3`.
  NOTES.md says that an unused 4.1B means 4.1, and README.md that items count at both ends of a range.
- Got: `2 checked, 0 to review`, and exit code 0. So do `4.1B-4.3`, `between 4.1B and 4.3` and
  `4.2Ab to 4.3`.
- `4.2A through 4.2D` gets `1 checked, 0 to review` too. README.md says that such a last item stays
  as it's written, and `4.2A through 4.2d` does report 4.2B.

**3. An inserted appendix can make the saved document unfit to be the next APPROVED.** This is rare.
- Input: with `--document`, APPROVED has these lines, and the revision adds `Appendix + n` before
  the last.

      3.0 R
      Appendix A x
      Appendix B y
      Appendix Bay drawings are attached.
      Appendix C z

- Right: whatever is saved can be the next APPROVED (the ticket, and NOTES.md, rules 12 and 14).
- Got: the fourth line is taken for text, and the document is saved with `Appendix Ba n`. Given as
  both versions, that file is refused: `Ba should come before Bay`, with exit code 2.

**4. One refusal misspells the line's number.**
- Input: with `--document`, the revision has `3.1A S` and then `3.1A T`.
- Right: "3.1A is on two paragraphs". NOTES.md says that a refusal spells a number as its line does.
- Got: "3.1a is on two paragraphs".

### For the owner to decide
Each of these was tried, and does what README.md or NOTES.md says, but could hurt a user.
- **With capitals, ordinary insertions are refused.** Nothing can go between 4.2 and 4.2A, which is
  NOTES.md's open question. About one in seven of the random revisions with `--capitals` was refused
  for lack of room, and none with only small letters.
- **Some are refused although a number would fit.** With 4.1, 4.2 and 4.2A approved, replacing 4.2
  gets "there's no room before 4.2A", and so does any later insertion after 4.1. Yet 4.1A is unused
  and sorts there. Only the rule that an insertion follows retired numbers forbids it.
- **An inserted 4.2A takes over citations of item 4.2a.** In the house style those differ. Once 4.2A
  exists, deleting 4.2 reports nothing for "Inspect per 4.2a".
- **A wrapped line with a capital can become a section, with no warning.** Under 3.1, an approved
  line "3D printing." makes the next `++` paragraph 3D.1, and "section 3" isn't told of it. A line
  "28V bus." in the last section makes the next section 29.0. Both exit with 0.
- **A heading that's written a little differently is text, with no warning.** With `--document`,
  `++New` is saved with no number. Deleting an approved `3.2: Title`, an indented `3.1.2` or
  `APPENDIX II` retires nothing, and its citations pass. Each says "no number changed".
- **Some ranges let a change pass:** "sections 3.0-5" when 4.1 is deleted, "Use 4.2 to verify 4.3"
  when 4.2.1 moves to 4.3.1, and a range that wraps before its dash.
- **A file that's cut short is believed.** A revision that loses its end retires the rest, which the
  report lists, but the exit code is 0. An APPROVED that loses its `retired` lines gives those
  numbers out again, unless the revision still has them.
