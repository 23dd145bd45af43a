# Reviews

## 2027-01-09, at 686e9ec
Two small bugs, both in finding rows. None in matching names on row lines.

### What was tried
- 29,000 generated sketches within README.md's "When the rows are sure", with one child to a lap at
  most. All had the rows as drawn. 30,000 with rows that are too close turned up bug 1.
- 12,000 random sketches, each whole, cropped and mirrored. Nothing crashed, everyone was listed once,
  and names with no leader agreed with a separate model. The output of `--rows`, retyped with random
  capitals, accents and encodings, always gave the same caption and key.
- By hand: odd leaders, ties, Bambara, N'Ko and Arabic names, joiners, a byte-order mark, CR LF, bad
  row lines, a file that's cut short or linked, a sketch typed twice, and the program's own output.
- 3,000 heads in a row, a column, a block or a scatter. Each took under a second.

### Bug 1: a found row can jump three lines between neighbors
```
            @ Sy                                                        @ Bo
                        @ Ba                                @ Ly
            @ Awa                   @ Ami
@ Nana                                          @ Sira
```
**Right:** NOTES.md says that a found row steps by one line between neighbors, or by two along a slope
that also has a step of one. So Sy and Sira can't be neighbors. The sketch is outside the limits where
rows are sure, and several groupings would do, such as one with Sy, Ba, Ami and Sira in a row.

**Seen,** with no query and exit 0:
```
Back row, left to right: Sy, Sira.
Front row, left to right: Nana, Awa, Ly, Bo.
In front and to the right of Sy: Ba.
Behind and to the left of Sira: Ami.
```
Sira is on the lowest line, but is in the back row. It's rare: of the 30,000 close sketches, 2 had a
step of three with no query, and 17 had a step of two in a row with no step of one.

### Bug 2: two unmarked children on one lap can become the front row
```
      Sy          Ba
      @           @
Ali @   @ Awa
```
**Right:** one row of Sy and Ba, with Ali and Awa described by Sy, and exit 0, as when they're marked
`*`. README.md says that children may be `@` if the rows are straight and they're "right below the
heads of at most half of a row". These are below one head of two.

**Seen:** `Back row, left to right: Sy, Ba.` and `Front row, left to right: Ali, Awa.` Both children
are queried, with exit 1, so the user is warned. Three children on two laps of four do the same.

### For the owner to decide
These break no written rule, but could hurt. Each gives exit 0.
1. **Should the key keep a right-to-left name apart from what follows it?** The caption does, with an
   invisible mark, but the key has none. With four or more rows, FriBidi lays out the key's line
   `3  NAME  2nd row from the back` as `3  2  NAMEnd row from the back`, for an Arabic NAME.
2. **Should a description tell Koné from Kone?** Row lines now take them for one name, but with both
   in a print, the caption says just `In front of Koné: Ali.` With Koné and KONÉ, it adds the place.
3. **Should stated rows that cross be queried?** With Sy and Ba drawn three lines behind Awa and Ami,
   `= Awa; Ba` and `= Sy; Ami` put Awa in the back row and Sy in the front. Only a row whose top and
   bottom are both out of order is queried, so two swapped names can pass.
4. **Should README.md warn that any words near a head are a name?** A credit such as
   `Photo Keïta`, typed without `#` two lines below an unnamed head, becomes that person's name.
5. **Should a note that begins `#1` be refused?** `#1 Awa    #2 Ali`, on the line above two heads, is
   ignored, and both are `[unidentified]`.

Two gaps that the owner has already accepted were tried, and are as README.md says: rows that are too
close can be wrong with no query, and a row that begins `# 2 @` is left out as a note.

## 2027-01-09, at 3d614c4
Five bugs, each of which can give a wrong or unclear caption with no query. The code is the same as in
the review above, so its findings stand too.

### What was tried
- 21,000 generated leaders, with legs as short as one stroke and a bystander close by. 148 were
  queried because of the bystander, as in bug 1.
- 14,000 pairs of straight rows with one `@` halfway between them, which turned up bug 2.
- 40,000 sketches with unmarked children up to two columns off center, and 20,000 close curves for the
  order of their rows. None was wrong. Bug 4 was built by hand.
- By hand: school groups, descriptions by names that look alike, invisible characters, odd line ends,
  right-to-left tags, odd or repeated options, and full or closed output.
- A block of 90,000 strokes, a million blank lines, a name of 200,000 letters, and 5,000 children on
  laps. Each took under a second.

### Bug 1: a leader that ends in a bend also points backwards, and can name the wrong person
```
@ Sy   @      @ Ly

Awa ----\


@ Ba       @         @ Ami
```
**Right:** the leader points down at the front row, but stops too short, so it's queried as reaching
no head. NOTES.md says that a leader leads to what's nearest to its tip, within a line and a column.

**Seen,** with no query and exit 0: `Back row, left to right: Sy, Awa, Ly.` Awa's name went to the
head that the leader turns away from.

A leader that does reach its head can be spoiled too:
```
Sy @      @ Ba

Awa -------\
            @      @ Ami
```
**Right:** `Front row, left to right: Awa, Ami.` and exit 0, since the leader touches that head.

**Seen:** Awa is left out, and the leader "could lead to" Ba's head as well, with exit 1. It happens
with `-\`, `-/`, `\-` and `/-`, at either end of a leader.

### Bug 2: one head halfway between two straight rows can splice them
```
Sy @        Ba @                @ Ly
                    @ Ali
@ Awa    Ami @           @ Sira
```
**Right:** Sy, Ba and Ly at the back, Awa, Ami and Sira in front, and Ali between them, as when Ali is
marked `*`. NOTES.md says that a head halfway between two rows is between them. The sketch is outside
README.md's limits for sure rows, but NOTES.md makes no exception.

**Seen,** with no query and exit 0:
```
Back row, left to right: Sy, Ba, Ali, Sira.
Front row, left to right: Awa, Ami.
Behind and to the right of Sira: Ly.
```
With one clear line between the rows, 296 of 3,986 sketches with some empty places were wrong, and 17
of 3,995 with slightly uneven gaps. None of those was queried. Even gaps, or three clear lines, were
always right.

### Bug 3: a whole seated row can be taken for "a few people" between rows
This is a school group, with 20 standing, 10 teachers on chairs and 20 on the floor:
```
@   @   @   @   @   @   @   @   @   @   @   @   @   @   @   @   @   @   @   @


  @       @       @       @       @       @       @       @       @       @


@   @   @   @   @   @   @   @   @   @   @   @   @   @   @   @   @   @   @   @
```
**Right:** a middle row of ten. README.md says that straight rows are sure with gaps of any width,
except for "a few people who are widely spaced". Ten who are evenly spaced across the whole group
aren't a few, or "scattered", as NOTES.md has it.

**Seen,** with no query and exit 0: no middle row, and ten sentences such as `In front and to the
right of the unidentified person (back row, 3rd from left): [unidentified].` With five rows of 8, 4,
4, 4 and 8, spaced in the same way, all three inner rows are lost.

### Bug 4: unmarked children on laps can dissolve the row in front of them
```
@         @         @         @         @         @         @         @
  @       @         @       @



          @ Sy          @ Ba



@         @         @         @
```
**Right:** `Middle row, left to right: Sy, Ba.`, as when the four children are marked `*`. The sketch
meets all four of README.md's conditions for sure rows: its gaps are 10 and 14, its straight rows have
three clear lines between them, and the children are right below half of a row.

**Seen,** with no query and exit 0: no middle row. Sy and Ba are each described as behind someone in
the front row. It's rare, since none of the 40,000 generated sketches did this.

### Bug 5: a description by a typed `[unidentified]` doesn't say which one
```
@ [unidentified]     @         @ Ba
* Ali
```
**Right:** the description adds "1st from left". NOTES.md says that the place is added if the name is
missing or shared. A user could get this by copying names from an earlier caption.

**Seen,** with exit 0: `Left to right: [unidentified], [unidentified], Ba.` and then
`In front of [unidentified]: Ali.`

### For the owner to decide
Each gives exit 0.
1. **Should a line that opens with right-to-left text be marked as left-to-right?** A print with one
   row and an Arabic tag begins its sentence with that tag. If the viewer takes a line's direction
   from its first letter, as Unicode does by default, `TAG, left to right: A, B, C.` shows the Arabic
   names as C, B, A from the left. So does `= A; B; C` from `--rows`. This was seen with FriBidi, which
   lays both out correctly if it's told that the line is left-to-right.
2. **Should a note end at a lone CR or at U+2028?** Some editors show those as line breaks. After
   `# note` and either one, a whole row of heads is ignored as part of the note.
3. **Should a name be allowed to begin with an invisible character?** With U+200C just after the
   first head of `@ Awa @`, the name starts there, so the tie isn't queried and that head gets it.
   `*`, U+FE0F and ` Ali` likewise print Ali with a space in front.
