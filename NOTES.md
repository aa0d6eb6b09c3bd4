# Notes

## Rules that must always hold
1. Every row comes out once, in order.
2. Pixels outside the listed specks are unchanged.
3. Protected regions are never touched, and a speck that touches one stays whole.
4. A blob whose branches join farther down is judged as one shape.
5. Only a narrow band of rows is held, with its mask, blobs and fills, however tall the photograph is.
6. A speck is filled from the water around it, and never with a colour brighter or darker than that water.
7. A fill never turns a few stray pixels into new flecks, even where the light curves. A few is a twentieth of the ring's water or less. The only exceptions are those in README.md, under [Where strays can show](README.md#where-strays-can-show).
8. A row of the right size, with no mask or one of the right size, is always taken, up to the photograph's last, unless memory runs out.
9. A masked pixel is never changed.
10. What's under the mask makes no difference outside it. Two photographs that differ only in masked pixels give the same two lists, and the same pixels everywhere else.
11. Every blob of at least `min_area` is listed exactly once, either as a speck or as left.
12. No fill changes the bright pixels of a listed blob that touches the mask or a protected rectangle, unless it's `large`.

## Other rules

### Rows and arguments
- The delay is 3 × (`max_size` + `max_size` / 3) + 14 rows, with the division rounded down. If the caller stops short of the height that it gave, the rows that are still held never come out.
- A blob is known to have ended `max_size` + 2 pushes after that of the row below it, or at the last push. If its first row is out by then, it comes with the next row to come out.
- A protected region may reach beyond the photograph. One that's empty or inside out is refused.
- If several arguments are bad, the error names the first of the width, the height, the format, the settings in README.md's order, and the regions.
- The same photograph, mask, settings and regions always give the same bytes.

### Judging
- Brightness is (red + 2 × green + blue) / 4. The square that a pixel is compared with reaches `max_size` + 2 pixels each way.
- A blob's longest way is the longest of its width, its height and its two diagonal extents.
- A dot's glow is measured from the smallest octagon around its bright pixels. That octagon and its glow are what the dot hides of another's ring, and what its fill covers.
- Squares, rings and listed bounds are cut at the photograph's edges, and a blob there is judged by the part that's in the photograph.
- Specks are judged and filled from the original pixels. A ring's mean, its roughness, its redness and its twentieth are of all its pixels that remain. Strays count in those, and are only left out of the fill.

### Filling
- A fill goes around the octagon of a blob that stays whole, though it may cover that blob's glow. That blob keeps its reason, and the speck is still listed, even if that octagon holds all of it.
- Where two fills overlap, the speck whose bright pixels end lower is painted last, wherever its glow ends. If they end in the same row, either may be.
- A fill has one gradient, so a sunbeam or a ripple of light doesn't carry on across it. Its grain comes from the steps between neighbouring pixels of the ring, and it has the photograph's full depth.
- Grain can hide part of a stray's 16 levels. So in uneven water, a fill also leaves out a pixel that's 8 to 15 levels off and well clear of the grain.
- In flat or sloping light, a fill leaves out no more than a twentieth of its ring. If more than a twentieth is over 18 levels off, that's texture, and the fill draws on all of it.
- Where the light curves, or uneven grain passes for that, a stray is told by the sharp steps between it and the water beside it. A fill may then also leave out water that strays have shut in, and texture that's up to a tenth of the ring, or a quarter if it's in clumps of a twentieth or less.

### clean_ppm
- It writes OUT.partial and renames it at the end, so OUT may be the input. If that name is in use, it adds a number. A run that's killed leaves its partial file.
- An OUT that exists keeps its permissions, and is refused if it's a link or anything else but a plain file. It counts as write-protected if it gives nobody permission to write it, whoever runs `clean_ppm`. That's checked once, before anything is written.
- It refuses a file that has anything but blanks after its picture. It also refuses a header that ends in CR LF, or has a comment that ends in CR alone or comes right after the last number.
- It refuses a mask that's in colour, has another size, would be refused as a photograph, or is the same file as OUT by any name or link.
- It exits with 2 for bad arguments, and 1 for any other error. `--explain` may be repeated, but a second `--mask` is a bad argument. So is one with no file, which includes an empty name or one that begins with `--`.
