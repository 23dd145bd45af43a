# Notes

## Open questions
None.

## Rules that must always hold
1. Everyone inside the print is in the caption and the key exactly once, and nobody else is.
2. Someone with no name keeps their place, so the names after them never shift.
3. Left and right are those of someone who looks at the print, mirrored or not.
4. A name that's equally close to two heads is queried, and is given to neither.
5. No name is lost in silence: each one outside a note is either given to a head or queried.
6. Cropping or mirroring a print never changes who has which name.
7. An `@` that's right below another is never put in a row of the sketch without a query, unless a
   row line puts it there.
8. No head is dropped in silence, except on a line that begins with "# ".
9. Everyone in the print who's on a row line is in that row, and nobody else is.
10. Adding the output of `--rows` below a sketch with no row lines changes neither its caption nor
    its key.
11. A row line never names a head, or settles a doubtful name.
12. However a name is spelled on a row line, it's printed as the drawing spells it.
13. A leader never names a head that its last bend turns away from.
14. Names appear on screen in the order listed, whatever their script.
15. No note hides a head that follows a line break.

## Other rules
- A name may have letters, digits, single spaces or hyphens, quotes, brackets and `. , ? &`. Any
  other character that isn't a mark of the sketch is refused, with its line and column.
- Dots with no letter or digit, as in `...` or `?...`, are refused as not being a name.
- Columns are counted by width on screen. For rule 4, a name is measured from its nearest character,
  which may be an invisible one that it begins with.
- Only an ordinary space after `#` lets a note hold a head, and not a tab or a no-break space. In
  the place of a note that's refused, a tab counts as one column. A line break in a note is
  reported before a head in it.
- A leader may stop short by two columns, or by a line and a column. It leads to whatever is nearest
  to its tip, other than itself, and is queried if there's a tie.
- At any bend but the four that README.md says lead only onward, a head that's behind the bend may be
  a fork. The leader is queried, as reaching no head if it has no other. A head that's beside a
  leader's last stroke, and in reach of its tip, isn't behind it.
- A name on a leader never falls back to the head beside it. A leader with no name is queried.
- A tie isn't settled by the other head having a name, or by its being cropped away.
- A head with two names gets neither, and they're queried. `?` counts as a name here.
- Queries cover the whole sketch, whatever the crop.
- A found row usually steps by one line between neighbors, or by two along a slope that also has a step
  of one, and not at 45 degrees or steeper. Where rows are too close, it can take larger steps.
- Where rows are found, these are usually between them: a lone head, a head halfway between two rows,
  two or three who are scattered between two much longer rows, and children who are each on the line
  just below a sitter's head. Those children may be any number, if they're at most half as many as
  the sitter's row, or are scattered between two much longer rows. It's only sure within README.md's
  limits.
- A found row that's higher than another wherever they overlap is listed before it. Otherwise found
  rows go by their average distance from the longest one.
- A name on a row line fits a head if it's that head's name apart from capitals and accents (U+0300
  to U+036F). An exact spelling has no priority, so `Koné` is refused if another head is `KONE`.
  `--rows` gives such heads by place, to keep rule 10.
- Capitals follow Unicode's full case folding, in every language. So ß fits `SS` and `ss`, and the
  Turkish ı fits neither `I` nor `i`. Marks other than accents have to match, but they too may be
  typed as part of their letter or after it.
- On a row line, any kind of space counts as an ordinary one, but a tab is refused. `?` is nobody's
  name, even if a `?` in the drawing is queried. A place is two numbers in the digits 0 to 9, with no
  space beside the slash.
- A row line's tag is all that comes before its first colon, so a colon with no tag is refused.
- A refusal gives just one fault, even if the row lines have several.
- Heads of a stated row that share a column are listed, and counted "from left", upper before lower.
  The sentence says so, as it does for people between rows.
- A tag that opens a sentence takes its capital on its first letter or digit, past any quote or
  bracket. So `(seated)` gives "(Seated)", and `2nd year` is unchanged.
- `--rows` prints nothing for a sketch that has only `*` heads, since it has no rows. It's refused
  with any `--columns` or `--lines`, even a range that keeps everyone.
- Someone between rows is described by the nearest person in a row of the print, and by that
  person's place too if their name is missing or shared. Names that differ in capitals are shared,
  but those that differ in accents aren't.
- Rows are found or stated before the crop, and titled after it. If the print shows nobody from any
  row, those that it does show are grouped afresh, held children included. That adds no query, and
  those rows have no tags.
- The key numbers the rows from the back, and then those between rows, as the caption lists them.
- A sentence separates its names by semicolons if one of them has a comma.
- A line's first letter, which decides whether it begins with a left-to-right mark, is the one that
  a viewer goes by, to keep rule 14. So an N'Ko or Adlam digit counts as a letter, and a sign with no
  direction of its own, such as the prime U+02B9, doesn't.
