# Notes

## Open questions
- **What do the studio's sketches look like?** SPEC.md gives no format, so README.md defines one.
  A head is `@` and not `O`, because an `O` that touched a name would be read as a letter, and its
  person would vanish from the caption.
- **Are heads on neighboring lines one uneven row, or two staggered rows?** A sketch can't show
  which. They're taken as one row, unless one head is right in front of the other.
- **Should a query stop the caption?** Here it doesn't. The caption is printed without the doubtful
  name, and the exit code says that it isn't final.

## Rules that must always hold
1. Everyone inside the print is in the caption and the key exactly once, and nobody else is.
2. Someone with no name keeps their place, so the names after them never shift.
3. Left and right are those of someone who looks at the print, mirrored or not.
4. A name that's equally close to two heads is queried, and is given to neither.
5. No name is lost in silence: each one is either given to a head or queried.
6. Cropping or mirroring a print never changes who has which name.
