# Notes

## Open questions
None.

## Rules that must always hold
1. Everyone inside the print is in the caption and the key exactly once, and nobody else is. Someone
   with no name keeps their place, so the names after them never shift.
2. Left and right are those of someone who looks at the print, mirrored or not.
3. Names appear on screen in the order listed, whatever their script.
4. No head is dropped in silence, except in a note that begins with "# ". Even that never hides a
   head that follows a line break.
5. No name is guessed or lost in silence. Each one outside a note is either given to a head or
   queried, and one that's equally close to two heads is given to neither.
6. A leader never names a head that its last bend turns away from.
7. Only the drawing says who has which name, and how it's spelled. A crop, a mirror or a row line
   never names a head, settles a doubtful name or changes a spelling.
8. An `@` that's right below another is never put in a row of the sketch without a query, unless a
   row line puts it there.
9. Everyone in the print who's on a row line is in that row, and nobody else is.
10. Adding the output of `--rows` below a sketch with no row lines changes neither its caption nor
    its key.

## Other rules

### Reading a sketch
- A name may have letters, digits, single spaces or hyphens, quotes, brackets and `. , ? &`. Any
  other character that isn't a mark of the sketch is refused, with its line and column. Dots with no
  letter or digit, as in `...` or `?...`, are refused as not being a name.
- Columns are counted by width on screen. A tab in a note counts as one.
- Only an ordinary space after `#` lets a note hold a head, and not a tab or a no-break space.
- A refusal gives just one fault. A line break in a note is reported before a head in it.

### Names and leaders
- A leader may stop short by two columns, or by a line and a column. It leads to whatever is nearest
  to its tip, other than itself, and is queried if there's a tie.
- At any bend but the four that README.md says lead only onward, a head that's behind the bend may be
  a fork. The leader is queried, as reaching no head if it has no other. A head that's beside a
  leader's last stroke, and in reach of its tip, isn't behind it.
- A name on a leader never falls back to the head beside it. A leader with no name is queried.
- A tie isn't settled by the other head having a name.
- A head with two names gets neither, and they're queried. `?` counts as a name here.

### Found rows
- A row usually steps by one line between neighbors, or by two along a slope that also has a step of
  one, and not at 45 degrees or steeper.
- These are usually between rows: a lone head, a head halfway between two rows, two or three who are
  scattered between two much longer rows, and children who are each right below a sitter's head.
  Those children may be any number, if they're at most half as many as the sitter's row, or are
  scattered between two much longer rows.
- A row that's higher than another wherever they overlap is listed before it. Otherwise rows go by
  their average distance from the longest one.
- When a print is grouped afresh, held children are put in rows too, and no query is added.

### Row lines
- Capitals follow Unicode's full case folding, in every language. So ß fits `SS` and `ss`, and the
  Turkish ı fits neither `I` nor `i`. A mark that has to match may be typed as part of its letter or
  after it.
- Any kind of space counts as an ordinary one, but a tab is refused. `?` is nobody's name, even if a
  `?` in the drawing is queried. A place is two numbers in the digits 0 to 9, with no space beside
  the slash.
- A tag is all that comes before the first colon, so a colon with no tag is refused.
- `--rows` prints nothing for a sketch that has only `*` heads, since it has no rows. It's refused
  even with a crop that keeps everyone.

### Printing
- Heads of a stated row that share a column are listed, and counted "from left", upper before lower.
  The sentence says so, as it does for people between rows.
- A tag that opens a sentence takes its capital on its first letter or digit, past any quote or
  bracket. So `(seated)` gives "(Seated)", and `2nd year` gets none.
- A sentence separates its names by semicolons if one of them has a comma.
- A line's first letter, which decides whether it begins with a left-to-right mark, is the one that
  a viewer goes by, to keep rule 3. So an N'Ko or Adlam digit counts as a letter, and a sign with no
  direction of its own, such as the prime U+02B9, doesn't.
