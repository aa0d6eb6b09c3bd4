# Notes

## Open questions about the spec
- **Are rule 7's exceptions acceptable?** A few strays can't always be told from water. Where they're most of a lone scrap of the ring, or a mottled clump, or partly hidden by grain, a fill can still show a few dots. README.md has the limits and how rare they are. Such a speck could be left instead, but that needs a new reason, and would leave some clean specks too.

## Rules that must always hold
1. Every row comes out once, in order.
2. Pixels outside the listed specks are unchanged.
3. Protected regions are never touched, and a speck that touches one stays whole.
4. A blob whose branches join farther down is judged as one shape.
5. Only a narrow band of rows is held, with its mask, blobs and fills, however tall the photograph is.
6. A speck is filled from the water around it, and never with a colour brighter or darker than that water.
7. A fill never turns a few stray pixels into new dots, even where the light curves. A few is a twentieth of the ring's water or less.
8. A row of the right size, with no mask or one of the right size, is always taken, up to the photograph's last, unless memory runs out.
9. A masked pixel is never changed.
10. What's under the mask makes no difference outside it. Two photographs that differ only in masked pixels give the same two lists, and the same pixels everywhere else.
11. Every blob of at least `min_area` is listed exactly once, either as a speck or as left.
12. No fill changes the bright pixels of a listed blob that touches the mask or a protected rectangle, unless it's `large`.

## Other rules
- The delay is 3 × (`max_size` + `max_size` / 3) + 14 rows, with the division rounded down.
- The photograph's height is given at the start. If the caller stops early, the rows that are still held never come out.
- Brightness is (red + 2 × green + blue) / 4. A 16-bit photograph is judged by the high byte of each sample, and filled at its full depth.
- The square that a pixel is compared with reaches `max_size` + 2 pixels each way, and is cut at the photograph's edges. Its mean is that of its unmasked pixels.
- A blob's diameter is the longest of its width, its height and its two diagonal extents.
- A fill covers the octagon around a blob, grown by a glow of 2 pixels plus a third of the blob's width or height, whichever is larger. The listed bounds are the rectangle around that, cut to the photograph.
- The ring is the 3 pixels outside the glow. It leaves out masked pixels, and the octagon and glow of any other blob that has a speck's size and roundness. If less than a third of it remains, the blob is left.
- A fill has one gradient, so a sunbeam or a ripple of light doesn't carry on across it. Its grain comes from the steps between neighbouring pixels of the ring, so smooth water gives a smooth fill.
- Strays count when a speck is judged, and are only left out of its fill. The twentieth is of the ring's pixels that remain, strays included.
- Grain can hide part of a stray's 16 levels. So in uneven water, a fill also leaves out a pixel that's 8 to 15 levels off and well clear of the grain. In flat or sloping light, it leaves out no more than a twentieth of the ring.
- Where the light curves, or uneven grain passes for that, a stray is told by the sharp steps between it and the water beside it. A fill may then also leave out water that strays have shut in, and texture that's up to a tenth of the ring, or a quarter if it's in clumps of a twentieth or less.
- Otherwise, where more than a twentieth of a ring is over 18 levels off, that's texture, and the fill draws on all of it.
- A blob that would otherwise be filled is left as `dark` if three or more unmasked pixels of its octagon and glow are darker than its ring's mean brightness by more than 4 × `max_roughness`. That mean is of the ring's pixels that remain, strays included.
- A round white spot on a smooth dark animal that also fills the spot's ring is filled, unless it's masked or protected.
- A blob at an edge is judged by the part of it, and of its ring, that's in the photograph.
- A speck touches a protected region if its bounds do, and then it's listed as left, and not as a speck. A neighbour's fill goes around the octagon of its bright pixels, though it may cover its glow. Water in a protected region may still be read to fill a speck nearby.
- A speck with a bright pixel next to a masked one, even at a corner, is treated as one that touches a protected region. Its octagon and its glow don't count for that.
- A blob that's left for another reason touches the subject if one of its bright pixels is next to a masked one, or if its listed bounds, which have no glow, overlap a protected region. Unless it's `large`, a neighbour's fill goes around its octagon too. The blob keeps its reason, and the neighbour is still listed, even if that octagon holds all of it.
- A blob that's left has the first of these reasons that applies: `large`, `long`, `crowded`, `faint`, `rough`, `red`, `protected`, `dark`. So a dot in a protected region is only `protected` if it would otherwise be filled or `dark`.
- A blob that's left is listed even if a neighbour's fill covers it. One under `min_area` is in neither list, however wide or tall it is.
- A blob whose first row has already come out comes with the next row to come out once it's known to have ended. That's `max_size` + 2 pushes after that of the row below it, or at the last push.
- An empty mask row has the wrong size, and doesn't stand for no mask.
- If several arguments are bad, the error names the first of the width, the height, the format, the settings in README.md's order, and the regions. `min_area` is at most 2^56.
- A protected region may reach beyond the photograph. One that's empty or inside out is refused.
- Specks are judged and filled from the original pixels. Where two fills overlap, the speck whose bright pixels end lower is painted last, wherever its glow ends. If they end in the same row, either may be.
- The same photograph, mask, settings and regions always give the same bytes.
- `clean_ppm` writes OUT.partial and renames it at the end, so OUT may be the input. If that name is in use, it adds a number. A run that's killed leaves its partial file.
- An OUT that exists keeps its permissions. One that's a link, or anything else but a plain file, is refused. So is one that gives nobody permission to write it, whoever runs `clean_ppm`. That's checked once, before anything is written.
- `clean_ppm` refuses a file that has anything but blanks after its picture, or whose header ends in CR LF.
- `clean_ppm` refuses a mask that's in colour, has another size, would be refused as a photograph, or is the same file as OUT by any name or link.
- A second `--mask` is a bad argument. So is one with no file, which includes an empty name or one that begins with `--`.
- `--explain` may be given more than once.
- `clean_ppm` exits with 2 for bad arguments, and 1 for any other error.
