# Reviews

## 2027-01-09, at 686e9ec
Two small bugs, both in finding rows. None in matching names on row lines.

### What was tried
- 29,000 generated sketches within README.md's "When the rows are sure", with one child to a lap at
  most. All had the rows as drawn. 30,000 with rows that are too close turned up bug 1.
- 12,000 random sketches, each whole, cropped and mirrored. Nothing crashed, everyone was listed once,
  and names with no leader agreed with a separate model. The output of `--rows`, retyped with random
  capitals, accents and encodings, always gave the same caption and key.
- By hand: odd leaders, ties, Bambara, N'Ko and Arabic names, joiners, a byte-order mark, CR LF, bad
  row lines, a file that's cut short or linked, a sketch typed twice, and the program's own output.
- 3,000 heads in a row, a column, a block or a scatter. Each took under a second.

### Bug 1: a found row can jump three lines between neighbors
```
            @ Sy                                                        @ Bo
                        @ Ba                                @ Ly
            @ Awa                   @ Ami
@ Nana                                          @ Sira
```
**Right:** NOTES.md says that a found row steps by one line between neighbors, or by two along a slope
that also has a step of one. So Sy and Sira can't be neighbors. The sketch is outside the limits where
rows are sure, and several groupings would do, such as one with Sy, Ba, Ami and Sira in a row.

**Seen,** with no query and exit 0:
```
Back row, left to right: Sy, Sira.
Front row, left to right: Nana, Awa, Ly, Bo.
In front and to the right of Sy: Ba.
Behind and to the left of Sira: Ami.
```
Sira is on the lowest line, but is in the back row. It's rare: of the 30,000 close sketches, 2 had a
step of three with no query, and 17 had a step of two in a row with no step of one.

### Bug 2: two unmarked children on one lap can become the front row
```
      Sy          Ba
      @           @
Ali @   @ Awa
```
**Right:** one row of Sy and Ba, with Ali and Awa described by Sy, and exit 0, as when they're marked
`*`. README.md says that children may be `@` if the rows are straight and they're "right below the
heads of at most half of a row". These are below one head of two.

**Seen:** `Back row, left to right: Sy, Ba.` and `Front row, left to right: Ali, Awa.` Both children
are queried, with exit 1, so the user is warned. Three children on two laps of four do the same.

### For the owner to decide
These break no written rule, but could hurt. Each gives exit 0.
1. **Should the key keep a right-to-left name apart from what follows it?** The caption does, with an
   invisible mark, but the key has none. With four or more rows, FriBidi lays out the key's line
   `3  NAME  2nd row from the back` as `3  2  NAMEnd row from the back`, for an Arabic NAME.
2. **Should a description tell Koné from Kone?** Row lines now take them for one name, but with both
   in a print, the caption says just `In front of Koné: Ali.` With Koné and KONÉ, it adds the place.
3. **Should stated rows that cross be queried?** With Sy and Ba drawn three lines behind Awa and Ami,
   `= Awa; Ba` and `= Sy; Ami` put Awa in the back row and Sy in the front. Only a row whose top and
   bottom are both out of order is queried, so two swapped names can pass.
4. **Should README.md warn that any words near a head are a name?** A credit such as
   `Photo Keïta`, typed without `#` two lines below an unnamed head, becomes that person's name.
5. **Should a note that begins `#1` be refused?** `#1 Awa    #2 Ali`, on the line above two heads, is
   ignored, and both are `[unidentified]`.

Two gaps that the owner has already accepted were tried, and are as README.md says: rows that are too
close can be wrong with no query, and a row that begins `# 2 @` is left out as a note.
