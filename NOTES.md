# Notes

## Open questions
SPEC.md is a brief, so these were decided without the owner.

- **How is a revised paragraph matched to an approved one?** By the approved number that it still
  carries, so rewording is free. A new paragraph starts with `+`. Matching by words would have to
  guess, and a wrong guess would point a citation at the wrong requirement.
- **Which paragraph moved, when two trade places?** The choice that retires the fewest numbers,
  counting subparagraphs.
- **What goes between 4.2 and 4.2a, in a later revision?** 4.2_a. No lower-case letter sorts there,
  a hyphen would sort before 4.2.1, and 4.2A would be mistaken for 4.2a.
- **Does a reference cover subparagraphs?** Yes. 4.2 covers 4.2.1, but not 4.2a.
- **Are lettered appendices (A.1), or a 4.0 that heads 4.1, needed?** Both are refused today.

## Rules that must always hold
1. A paragraph that hasn't moved keeps its number.
2. A number is never given to another paragraph, however many revisions ago it was retired.
3. Numbers sort in exactly the document's reading order, by glibc's strverscmp.
4. Every reference that gained, lost or outlived a paragraph is reported, and no other is.
5. The numbered outline has the revised paragraphs, with their words, order and nesting unchanged.

## Other rules
### Outlines
- Files are UTF-8. Blank lines are dropped, and the output is indented by two spaces a level.
- Each part of a number is digits with no leading zero, and then any suffix of `a` to `z` and `_`
  that ends in a letter. A full stop after the number is dropped.
- A line that's neither a paragraph nor a `retired` line is refused, and so is an approved outline
  whose indentation or order disagrees with its numbers.
- A revision is refused if it repeats a number, or has one that's retired or was never approved. It
  may keep or drop the `retired` lines, but can't add one.
- If one paragraph's words leave it and turn up in another, the report asks whether the revision
  was renumbered by mistake, and the exit code is 1. Words that approved paragraphs share are
  exempt.
- `--out` can't name an input.

### Numbers
- A paragraph has moved if it has another parent, if its parent moved, or if it's out of order
  among its siblings. Where two choices retire equally few numbers, the paragraphs that come
  earlier in the revision stay.
- A moved paragraph is numbered as a new one is, and its old number is retired.
- An insertion gets a letter: 4.2a, 4.2b, and after 4.2z comes 4.2za. Before 4.1 comes 4.0a, and
  between 4.2a and 4.2b comes 4.2aa. Nothing can go before a 4.0, so that's refused.
- An insertion follows any retired numbers in its gap, so what replaces 4.3 is 4.3a.
- Only the end of a list gets a whole number. One that's missing from the middle is never given out.

### References
- The references that are checked are those in the revised outline and the CITING files. Each is
  expanded, as it's written there, in both versions.
- A paragraph that's reworded, or that moves within a range, doesn't change the range.
- A reference to a number that was retired earlier is reported each time. A number that was never
  used isn't reported for that.
- A number with a dot is a reference, unless it follows a word such as Table or Figure, or has a
  common unit after it, as in 2.5 mm. So another document's own 4.2 is taken for one too.
- A number with no dot needs a word before it, such as section, paragraph, see or §, or has to be
  one end of a range such as 4.2 through 6.
- A range is written with through, thru, to, a dash, or between … and. 4.2-7 means 4.2 through 4.7,
  but letters can't be shortened like that. A backward range of dotted numbers is turned around.
- A title may come before "through". Before the other forms, it has to be in parentheses.
