# Notes

## Open questions
SPEC.md is a brief, so these were decided without the owner.

- **How is a revised paragraph matched to an approved one?** By the approved number that it still
  carries, so rewording is free. A new paragraph starts with `+`. Matching by words would have to
  guess, and a wrong guess would point a citation at the wrong requirement.
- **Which paragraph moved, when two trade places?** The choice that retires the fewest numbers,
  counting subparagraphs.
- **What goes between 4.2 and 4.2a, in a later revision?** 4.2_a. No lower-case letter sorts there,
  a hyphen would sort before 4.2.1, and 4.2A would be mistaken for 4.2a.
- **Does a reference cover subparagraphs?** Yes. 4.2 covers 4.2.1, but not 4.2a.
- **Are lettered appendices (A.1), or a 4.0 that heads 4.1, needed?** Both are refused today.

## Rules that must always hold
1. A paragraph that hasn't moved keeps its number.
2. A number is never given to another paragraph, however many revisions ago it was retired.
3. Numbers sort in exactly the document's reading order, by glibc's strverscmp.
4. Every reference that gained, lost or outlived a paragraph is reported, and no other is.
5. The numbered outline has the revised paragraphs, with their words, order and nesting unchanged.
