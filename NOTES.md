# Notes

## Open questions about the spec
- **Should the part of a speck outside a protected region be filled?** Here it isn't. The whole speck stays, since half a dot looks worse than a whole one.
- **Is a round white spot on a smooth blue or black animal a speck?** Size, roundness and surroundings can't tell them apart, so it's filled unless the caller protects the animal.
- **The spec gives no numbers** for "unusually bright", size, roundness or surroundings. They're settings, and their defaults were chosen on made-up scenes, not on the resort's photographs.

## Rules that must always hold
1. Every row comes out once, in order.
2. Pixels outside the listed specks are unchanged.
3. Protected regions are never touched.
4. A blob whose branches join farther down is judged as one shape.
5. Only a narrow band of rows is held, however tall the photograph is.
6. A speck is filled from the water around it, and never with a colour brighter or darker than that water.

## Other rules
- The photograph's height is given at the start. If the caller stops early, the rows that are still held never come out.
- Brightness is (red + 2 × green + blue) / 4. A 16-bit photograph is judged by the high byte of each sample, and filled at its full depth.
- The square that a pixel is compared with reaches `max_size` + 2 pixels each way, and is cut at the photograph's edges.
- A blob's diameter is the longest of its width, its height and its two diagonal extents.
- A fill covers the octagon around a blob, grown by a glow of 2 pixels plus a third of the blob's width or height, whichever is larger. The listed bounds are the rectangle around that, cut to the photograph.
- The ring is the 3 pixels outside the glow. It leaves out the octagon and glow of any other blob that has a speck's size and roundness. If less than a third of it remains, the blob is left.
- A blob at an edge is judged by the part of it, and of its ring, that's in the photograph.
- A speck whose bounds touch a protected region isn't filled or listed. Water in a protected region may still be read to fill a speck nearby.
- A protected region may reach beyond the photograph. One that's empty or inside out is refused.
- Specks are judged and filled from the original pixels. Where two fills overlap, the speck that ends lower is painted last.
- The same photograph, settings and regions always give the same bytes.
- `clean_ppm` writes OUT.partial and renames it at the end, so OUT may be the input. It exits with 2 for bad arguments, and 1 for any other error.
