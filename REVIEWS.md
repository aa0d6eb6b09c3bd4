# Reviews

## 2027-01-07, of 37ebafd

**No bug found.**

### What was tried
All of it ran from C++, on the released library.
- 30,000 random scenes against a new model, written for this review, that sees the whole photograph. They had all six formats, sides from 1 pixel, `max_size` from 1 to 1000, solid and ragged masks, rectangles that reach the ends of an int64_t, and refused rows in between. Both lists matched, with each reason, roundness and row, and no pixel changed that shouldn't. Other bytes under the mask made no difference.
- 178,000 specks with up to a twentieth of strays, in the open, at an edge and beside a mask, on smooth, sloping and grainy gray water. The strays never added more than 4 levels to a fill's worst error. The tint that README.md reports for a ring of one strip didn't show in 150 tries.
- Time and memory as each setting changes, at 54 megapixels, and on strips 2 million pixels wide or tall. The worst at 54 megapixels was 44 s and 562 MB, for heavy grain with `max_size` 1000, `min_area` 1 and `max_roughness` 20. With `min_area` 3 that took 4.5 s.
- Running out of memory, bad settings on four threads at once, and pushing a Remover's own rows back into it.
- `clean_ppm` in place, on its own output, through links, six runs to one OUT, and with a full disk for its list. Inputs were cut short, doubled, piped in, and cut or replaced during a run.

### For the owner to decide
README.md or NOTES.md allows each of these, but they could hurt a user. The worst is first. Each photograph is 121 by 121 in 8-bit gray, with water of 60 and the standard settings. A disc is centred on (60, 60) unless it says otherwise.

1. **A fill erases anything that fits in its glow, and nothing warns of it.** README.md only speaks of cutting a thin line, and of covering a dot.
   - A small dark fish with a white spot is a disc of 10 and radius 11, under a disc of 220 and radius 6. All 377 of its pixels become water. The one entry is `48,48,73,73,113,85,filled`.
   - A fish of 10, in columns 78 to 85 of rows 59 to 61, vanishes beside a disc of 220 and radius 15. It's dark, so it's in neither list.
   - An antenna of 120 in column 80 loses 39 pixels to that same disc.
   - Should a speck be left when its glow holds something that's plainly not water? Today only a mask or a rectangle saves these.
2. **A fill beside a slightly darker subject sprinkles new dots on clean water.** Take a disc of 220 and radius 10, with 35 in every column from 81 on. The speck is `filled`, and the smooth water gains 56 lone dark dots, such as 39 at (63, 41). That's because more than a twentieth of the ring counts as texture. Should such a speck be left, or be filled without grain?
3. **The tip of a protected subject can be erased, while it's listed as left.** Only a blob that would otherwise be filled is kept whole. Beside a disc of 220 and radius 15:
   - A tip of 220 and radius 2 at (80, 60), which touches a mask of every column from 83 on, is listed as `crowded` and loses all 13 pixels. One in columns 78 to 82 of row 60 is listed as `long` and loses all 5.
   - A dot of 220 and radius 3 at (86, 60) lies across the edge of `--protect 88 0 121 121`. With 0 in columns 93 to 95 of rows 56 to 64, it's listed as `rough` and loses the 23 of its 29 pixels that are outside the rectangle.
   - Should every blob that touches the mask or a rectangle stay whole?
4. **A very tall blob doesn't come with its first row,** which the ticket asks for. It's the open question in NOTES.md. In a photograph of 600 rows, a rope from row 10 comes with row 10 if it's 131 rows long, with row 11 if it's 132, and with row 269 if it's 390. Its bounds are whole, so this only hurts a caller that goes by the row's `y`.
5. **`clean_ppm` drops a header's comments,** which no page mentions. Cleaning in place loses a line such as `# Copyright me` for good.

## 2027-01-07, of e110092

**One bug found.** This review looked where the one above didn't. Its photographs are also 121 by 121 in 8-bit gray, with the standard settings and discs centred on (60, 60).

### Bug: in a sunbeam, one stray pixel becomes many new dots
- **Input.** The water is 60 + max(15 − |x − 60|, 0), which is a faint upright beam with no grain. The speck is a disc of 220 and radius 10. The one pixel (81, 60) of its ring is 76, where the water is 60.
- **The right answer** is a smooth fill. Without that pixel the fill is smooth, at 63 and 64. The pixel is a stray as README.md defines it, and it's the only one. Rule 7 of NOTES.md says that a fill never turns a few strays into new dots, and README.md says that they don't show. Its one exception is a ring that's one grainy strip, and this ring is whole.
- **What it did.** It listed `41,41,80,80,317,91,filled`, and the fill has 8 new lone dots of 75, such as (58, 43), (42, 53) and (61, 59).
- A dark stray does it too. With (60, 39) at 51 instead, where the water is 75, there are 11 dots, some of 75 and some of 51. With (60, 81) at 51 as well, there are 25. In even water, the same strays leave none.
- It isn't only this beam. Random scenes had one stray, 17 to 30 levels off, and a soft beam, a ripple or a round haze, in gray and colour and at both depths. The stray made dots of 8 to 17 levels in 144 of 18,000 fills where the light varied by 15 levels, and in 399 of 13,499 where it varied by 22. At 6 or 10 levels it was 2 of 36,000.

This makes the photograph, for `dist/clean_ppm beam.pgm out.pgm`:

```python
def level(x, y):
    if (x - 60) ** 2 + (y - 60) ** 2 <= 100: return 220
    return 76 if (x, y) == (81, 60) else 60 + max(15 - abs(x - 60), 0)

open("beam.pgm", "wb").write(b"P5 121 121 255\n" + bytes(level(x, y) for y in range(121) for x in range(121)))
```

### What else was tried
All of it ran from C++, on the released library, and showed no bug.
- 28,000 specks with one to four strays, on even, sloping and grainy water, in all six formats, some with strays in just one colour. They never added more than 6 levels to a fill's worst error. Also soft specks, hollow ones, and a corner where each colour slopes its own way.
- The library from before the ticket, 2e55757, on a dive of 54 megapixels with three sets of settings. The pixels and the specks were the same, and with the standard settings so was the time.
- A dive that was mirrored, flipped and transposed gave the same two lists, moved to match. In the four colour formats it gave the same pixels, to within half a level.
- A new thread for each push, stacks of 32 KB, unaligned rows, other rounding modes, floating-point traps, formats that don't exist, and valgrind. Memory didn't grow over 3,000 Removers, half of them abandoned, or over 8,000 megapixels in one.
- Time at 600 megapixels, and with up to 100,000 rectangles.
- `clean_ppm` with odd headers, first samples that look like blanks or `#`, odd and long names, hard links, and closed input and error streams.

### For the owner to decide
None of these breaks a stated rule, but they could hurt a user. The worst is first.

1. **Water that shows through a gap in a dark subject is painted over.** A disc of 120 and radius 8 on a ground of 10 could be a gap in a diver's silhouette, or a porthole. It's `filled`, and the whole photograph becomes 10. README.md only warns of glints and white spots. A selection of the subject wouldn't include the gap either.
2. **A speck near a dark subject stays, and has no entry of its own.** Take water of 120, a disc of 220 and radius 3, and 10 in every column from 90 on. The speck is 26 pixels clear of the subject, but the water between them counts as bright. So the only entry is `57,0,90,121,3641,31,large`. README.md's advice for `large` doesn't help, since with `max_size` 1000 it's `crowded`. A rectangle doesn't either, but with the subject masked the speck is filled. Should that row of the table suggest the mask?
3. **A 12-bit photograph in 16-bit samples can come back unchanged, with both lists empty.** A disc of 4080 and radius 5 on water of 960 does. Only the high byte is judged, so no pixel can be 16 levels above another. Should README.md tell a caller to scale raw samples up?
4. **A transparent pixel counts as water.** In 8-bit RGBA, an opaque disc of (20, 110, 170) and radius 8 on transparent black is filled, and becomes opaque black. Should alpha 0 act as the mask?
5. **Many rectangles are slow.** A photograph of 54 megapixels with 18,000 specks took 0.4 s, and 4.5 s with 100,000 rectangles. At 600 megapixels it was 5 s and 58 s. That only hurts a caller that passes a selection as rectangles, and not as a mask.
6. **`clean_ppm` replaces a write-protected OUT.** An original with mode 444 is cleaned in place with no warning.
7. **`clean_ppm` refuses two rare headers as damaged.** One has a comment that ends in CR alone, and the other has a comment right after the 255.
