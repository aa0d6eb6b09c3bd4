# Reviews

## 2027-01-07, of 37ebafd

**No bug found.**

### What was tried
All of it ran from C++, on the released library.
- 30,000 random scenes against a new model, written for this review, that sees the whole photograph. They had all six formats, sides from 1 pixel, `max_size` from 1 to 1000, solid and ragged masks, rectangles that reach the ends of an int64_t, and refused rows in between. Both lists matched, with each reason, roundness and row, and no pixel changed that shouldn't. Other bytes under the mask made no difference.
- 178,000 specks with up to a twentieth of strays, in the open, at an edge and beside a mask, on smooth, sloping and grainy gray water. The strays never added more than 4 levels to a fill's worst error. The tint that README.md reports for a ring of one strip didn't show in 150 tries.
- Time and memory as each setting changes, at 54 megapixels, and on strips 2 million pixels wide or tall. The worst at 54 megapixels was 44 s and 562 MB, for heavy grain with `max_size` 1000, `min_area` 1 and `max_roughness` 20. With `min_area` 3 that took 4.5 s.
- Running out of memory, bad settings on four threads at once, and pushing a Remover's own rows back into it.
- `clean_ppm` in place, on its own output, through links, six runs to one OUT, and with a full disk for its list. Inputs were cut short, doubled, piped in, and cut or replaced during a run.

### For the owner to decide
README.md or NOTES.md allows each of these, but they could hurt a user. The worst is first. Each photograph is 121 by 121 in 8-bit gray, with water of 60 and the standard settings. A disc is centred on (60, 60) unless it says otherwise.

1. **A fill erases anything that fits in its glow, and nothing warns of it.** README.md only speaks of cutting a thin line, and of covering a dot.
   - A small dark fish with a white spot is a disc of 10 and radius 11, under a disc of 220 and radius 6. All 377 of its pixels become water. The one entry is `48,48,73,73,113,85,filled`.
   - A fish of 10, in columns 78 to 85 of rows 59 to 61, vanishes beside a disc of 220 and radius 15. It's dark, so it's in neither list.
   - An antenna of 120 in column 80 loses 39 pixels to that same disc.
   - Should a speck be left when its glow holds something that's plainly not water? Today only a mask or a rectangle saves these.
2. **A fill beside a slightly darker subject sprinkles new dots on clean water.** Take a disc of 220 and radius 10, with 35 in every column from 81 on. The speck is `filled`, and the smooth water gains 56 lone dark dots, such as 39 at (63, 41). That's because more than a twentieth of the ring counts as texture. Should such a speck be left, or be filled without grain?
3. **The tip of a protected subject can be erased, while it's listed as left.** Only a blob that would otherwise be filled is kept whole. Beside a disc of 220 and radius 15:
   - A tip of 220 and radius 2 at (80, 60), which touches a mask of every column from 83 on, is listed as `crowded` and loses all 13 pixels. One in columns 78 to 82 of row 60 is listed as `long` and loses all 5.
   - A dot of 220 and radius 3 at (86, 60) lies across the edge of `--protect 88 0 121 121`. With 0 in columns 93 to 95 of rows 56 to 64, it's listed as `rough` and loses the 23 of its 29 pixels that are outside the rectangle.
   - Should every blob that touches the mask or a rectangle stay whole?
4. **A very tall blob doesn't come with its first row,** which the ticket asks for. It's the open question in NOTES.md. In a photograph of 600 rows, a rope from row 10 comes with row 10 if it's 131 rows long, with row 11 if it's 132, and with row 269 if it's 390. Its bounds are whole, so this only hurts a caller that goes by the row's `y`.
5. **`clean_ppm` drops a header's comments,** which no page mentions. Cleaning in place loses a line such as `# Copyright me` for good.
