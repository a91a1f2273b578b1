# freeze

Numbers the new paragraphs of an approved engineering document without disturbing the old numbers,
and reports the references whose meaning has changed.

Build it on Linux with glibc and a C compiler. The program needs the rest of out/ beside it.

    stet release -o out/freeze

## Using it

    freeze APPROVED REVISED [CITING...] [--out FILE]

An outline has one paragraph on each line, indented under its parent. To revise one, edit a copy:
reword, move, indent or delete lines, **leaving each with its approved number,** and start each new
paragraph with `+`. CITING files are plain text that cites the document.

    $ out/freeze example/approved.txt example/revised.txt example/work-order.txt
    4 Structure
      4.1 Materials and processes
      4.2 Limit loads
      4.2a Fatigue loads
      4.3 Ultimate loads
    5 Verification
      5.1 Test the loads of 4.2 through 4.3.

    retired 4.4

    Paragraphs:
      deleted 4.4
      added 4.2a

    References: 3 checked, 2 to review
      paragraph 5.1: 4.2 through 4.3
        gained 4.2a (added)
      example/work-order.txt:2: 4.4
        lost 4.4 (deleted)
        outlived 4.4 (deleted)

A reference *gained* or *lost* a paragraph that it covers in only one version. It *outlived* a
number that it spells out, and that's now retired.

`--out FILE` saves the outline, and prints only the report. Once it's approved, that file is the
next revision's APPROVED. Keep its `retired` lines, which are the only record of those numbers.

The exit code is 0 if nothing needs review, 1 if something does, and 2 if the command couldn't do
its job. NOTES.md says how numbers are chosen, and which wordings count as references.

## How ranges may be worded
A range is written with through, thru, to, a dash, or between … and. It may have any of these
additions, alone or together, and still counts as one reference, printed as `4.2 through 4.4`.

| Addition | Example |
|-|-|
| Parentheses after the first number. A reference in them is checked too, after the range | `4.2 (Type 1 loads) through 4.4` |
| A full stop straight after the first number | `4.2. through 4.4` |
| Quotation marks, asterisks, backticks, square brackets or parentheses around either number | `**4.2** to "4.4"` |
| "and including" after through, thru or to, and "up" before to | `4.2 up to and including 4.4` |
| After through, thru or to, one word as a label on a last number that has a dot, but not Table or Figure | `Req. 4.2 to Req. 4.4`, `SRD-4.2 thru SRD-4.4` |

**A range in any other wording, such as "4.2a through c", is checked only as the single numbers
that it spells out, so a change inside it isn't reported.**

## What's proved
- Given a reference, and each revised paragraph's approved number, the paragraphs that it gained
  and lost and the numbers that it outlived are worked out exactly. Finding references in text,
  and printing the findings, are only tested.
- Between any two siblings' numbers, the number that's invented sorts after the one and before the
  other. There always is one, except before a paragraph that's numbered 0.

## What's checked on every run
- The numbers rise in reading order, no paragraph has a retired number or another's approved one,
  and every approved number is kept or retired for good. It's proved that the numbering can't
  return an outline that breaks these, but the proof rests on a check of its answer. That the check
  never fails is only tested.
- glibc's strverscmp confirms the order before the outline is printed or saved.

## What's only tested
Which paragraphs count as moved, that the others keep their numbers, and reading and writing
outlines. A slow model checks those and the report through generated runs of revisions. Ranges are
drawn with any mix of additions, and each has to be read as its plain wording is. A script revises
100,000 paragraphs with as many ranges, which takes about a second.
