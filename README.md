# despeck

despeck removes backscatter from underwater photographs. Backscatter is the bright specks that a flash makes of drifting particles. despeck finds them, fills them from the water nearby, and tells you what it changed, what it left, and why.

It's a library for C++, and comes with a small command, `clean_ppm`. It holds only a narrow band of rows at a time, so it suits photographs of any size. It hasn't been tried on real photographs yet, so keep your originals, and read the [limits](#limits).

## Clean a photograph

You need Stet, make, and GCC with C++20. These commands build the programs, draw a made-up dive, and clean all of it but a rectangle around the fish.

```sh
stet release despeck.stet --lib c -o dist/c
make -f hosts/cpp/Makefile

dist/sample_dive dist/dive.ppm
dist/clean_ppm --protect 380 380 1060 620 dist/dive.ppm dist/clean.ppm > dist/changes.csv
head -n 3 dist/changes.csv
```

The cleaned photograph is dist/clean.ppm. The list of changes has a line for each of the 345 specks that were filled, and the last command prints its start:

```
left,top,right,bottom,area,roundness
402,0,417,8,26,67
1169,0,1187,18,49,77
```

- `left`, `top`, `right` and `bottom` are the speck's *bounds*, a rectangle that holds every pixel that was changed for it. They count pixels from 0 at the top left corner. Every rectangle leaves out its `right` column and its `bottom` row, so the first speck here is in columns 402 to 416 of rows 0 to 7.
- `area` is the number of its bright pixels.
- `roundness` is how much of the circle across its longest way it fills, in percent. A disc has about 100, and a square about 64.

To clean a photograph of your own, save it as a binary PPM or PGM file of 8 or 16 bits.

## How a speck is found

These are the steps, and the words that the rest of this page uses. Brightness and colours run from level 0 to level 255 in every format.

1. A pixel is *bright* if it stands out from the mean of the square of pixels around it.
2. Bright pixels that touch, even at a corner, are one *blob*.
3. A blob that has a speck's size and roundness is a *dot*.
4. A particle is out of focus, so a faint *glow* spreads beyond its bright pixels. The glow is taken to reach 2 pixels, plus a third of the dot's width or height, whichever is larger.
5. The dot's *ring* is the 3 pixels outside its glow, all the way around. Other dots and their glows hide the parts of the ring that they cover.
6. A dot is a *speck* if it stands out from a ring of calm water, and is neither protected nor beside something dark. Any other blob is *left*, for one of the [reasons](#see-what-was-left-and-why) below.
7. A speck's *fill* paints over it and its glow, with the colour, gradient and grain of the water in its ring.

A *stray* is a pixel of the ring that differs from the water there by 16 levels or more, up or down, in any colour, such as a tiny particle or the tip of a fin. Where strays are a twentieth of the ring's water or less, they don't show in the fill, as flecks or as a tint. That holds even where the light curves, as in a beam, a ripple or a haze, with some [rare exceptions](#where-strays-can-show). A stray that no fill covers stays as it is.

## Protect the subject

A spot on a fish can pass for a speck, so protect what matters. You can give rectangles, each as `--protect LEFT TOP RIGHT BOTTOM`, or a *mask*. To make a mask, select the subject in a photo editor, and save the selection as a binary PGM of the same size, with 8 or 16 bits. Any sample but 0 masks its pixel, so a soft edge counts. With your own files, the command is:

```sh
dist/clean_ppm --mask subject.pgm dive.ppm clean.ppm > changes.csv
```

Neither a masked pixel nor one in a protected rectangle is ever changed, and you can use both at once. A blob that touches either one also *stays whole*, which means that a neighbour's fill goes around it, within [limits](#what-may-be-erased). They differ in what happens around them:

| | A mask | A rectangle |
|-|-|-|
| Its shape | Any, given a row at a time | Given at the start |
| What's under it | Isn't water, and plays no part in judging or filling. In a ring it counts as hidden, and a blob with less than a third of its ring remaining is left. | Is read like any other pixel. So the subject's skin can spoil the ring of a dot beside it, which then stays. |
| A speck stays whole, and is left as `protected`, if | One of its bright pixels is next to a masked one, even at a corner. It may be the tip of a fin that the mask missed. | Its bounds, which include its glow, reach the rectangle. |
| A speck whose glow alone reaches it | Is filled around the masked pixels. Its listed bounds aren't cut by them. | Stays. |
| A blob that's left for another reason stays whole if | One of its bright pixels is next to a masked one, even at a corner. | Its listed bounds overlap the rectangle. |

## Change the settings

`clean_ppm` takes each setting as an option, such as `--max-size 60`.

| Setting | Standard | Range | Meaning |
|-|-|-|-|
| `max_size` | 40 | 1 to 1000 | A speck's largest width or height, in pixels. |
| `min_area` | 3 | 0 to 2^56 | The fewest bright pixels in a speck. A smaller blob is taken for grain, and is never listed. |
| `min_roundness` | 45 | 0 to 100 | A speck's least roundness. |
| `min_contrast` | 16 | 1 to 255 | How much brighter a pixel is than its square, and a blob than its ring. |
| `max_roughness` | 8 | 0 to 255 | The largest standard deviation of each colour in the ring. Raise it for a grainy photograph. |
| `max_redness` | 8 | 0 to 255 | How far the ring's red may exceed both green and blue. Raise it for brown water. |

## See what was left, and why

With `--explain`, the list also has every blob of at least `min_area` bright pixels that was left, even if a neighbour's fill covers it. Each row's specks come first, and then its blobs that were left. This shows the first few that were left in the made-up dive:

```sh
dist/clean_ppm --explain --protect 380 380 1060 620 dist/dive.ppm dist/clean.ppm > dist/explained.csv
grep -v filled dist/explained.csv | head -n 3
```

```
left,top,right,bottom,area,roundness,outcome
71,37,101,82,764,48,large
83,92,104,120,407,63,rough
```

The bounds of a blob that was left hold just its bright pixels, with no glow. The `outcome` is `filled` for a speck, and otherwise it's the first of these reasons that applies. So a blob may give a later one once you've changed a setting.

| Reason | What it means | What to try |
|-|-|-|
| `large` | It's wider or taller than `max_size`. | Raise `max_size`. A speck near a dark subject may join a `large` blob of the water beside it, and masking the subject frees it. |
| `long` | It's under `min_roundness`. | Lower `min_roundness`. |
| `crowded` | Less than a third of its ring remains, or none. Other dots or the mask hide the rest. | Raise `min_area` or `min_contrast`, so that fewer of its neighbours count as dots, or trim the mask. |
| `faint` | It doesn't stand out from its ring by `min_contrast`. | Lower `min_contrast`. |
| `rough` | Its ring is over `max_roughness`. | Raise `max_roughness`. If it's beside the subject, mask that. |
| `red` | Its ring is over `max_redness`. | Raise `max_redness`. |
| `protected` | It's a speck that stays whole because of a rectangle or the mask. | No setting is meant for this. Shrink the rectangle, or trim the mask. |
| `dark` | Its fill would erase something dark, such as a small fish. Three or more unmasked pixels there are darker than its ring's mean by over 4 × `max_roughness`. | Mask the dark thing, and a speck beside it is filled around it. If it's only grain, raise `max_roughness`. |

A subject that isn't masked adds blobs of its own, which a looser setting may then fill. In a grainy photograph, expect the particles to be `rough`, among many tiny `long` blobs that are just grain. Raise `max_roughness` for the first, and `min_area` or `min_contrast` to be rid of the second.

## Limits

### What may stay
- Specks over or beside a subject that isn't masked mostly stay, and so do clumps that aren't round.

### What may be erased
- A glint on a smooth patch of reef can pass for a speck. So can a white spot on a smooth blue or black fish that's large enough to fill the spot's ring.
- A small fish that fits in a speck's glow is only safe if it's `dark`, which is over 32 levels darker than the water with the standard settings. A paler fish still needs the mask.
- Water that's seen through a small gap in a dark subject may be filled, unless it's masked.
- A fill may cut a thin line in its glow, unless that's masked or protected. An antenna one pixel wide and 60 levels brighter than the water, 5 pixels from a speck 31 pixels wide, lost 39 pixels of its length.
- A dot that's left for its rough or hidden ring may be covered by a neighbour's fill, in part or whole, unless it touches the mask or a rectangle.
- A `large` blob, or one under `min_area`, doesn't stay whole even if it touches those. A fill may cover the part of it that's outside the mask and the rectangles, so include long fins and antennae in them.

### Where strays can show
- Strays that are more than a twentieth of a ring can't be told from texture, and may be copied into the fill as grain.
- A speck whose ring is one grainy strip is still filled, whether other dots or the mask hide the rest. Such a strip hardly shows the water's gradient. So faint strays on a far scrap of the ring can tint the fill, or water there can pass for strays and flatten it. That showed in 3 of 107,000 random rings of that kind, once by 16 levels.
- Where the light curves, strays can still show faintly. If they hide the crest of a strong beam, or the ring is cut, they can shift the fill's level, rarely by over 3. Strays that are mottled, or hidden by grain, or most of a lone scrap of the ring can leave a few flecks. In 50,000 random rings in curved light, strays added over 6 levels to a fill's worst fleck 13 times, all in grainy water.

### Pixels and files
- A 16-bit pixel is judged by the high byte of each sample, so scale samples of 12 or 14 bits up to 16.
- Transparent pixels count as water, unless they're masked.
- `clean_ppm` reads only plain files, and not pipes, and it drops a header's comments. It refuses to replace an output that's write-protected.

### Time and memory
- On one core of a 2 GHz Xeon, a photograph of 54 megapixels took 0.6 s and under 15 MB, and one of 600 megapixels took 8 s and under 50 MB.
- A mask adds little to either, even a ragged one, and is faster than many rectangles. A large `max_size` can cost much time and memory.
- The *delay* is the number of rows that are held. It's 173 with the standard settings, and at most 4 × `max_size` + 14.
- A very tall blob is listed with a later row of its bounds, if its first row has come out before the blob is known to have ended. That takes a `large` one of more than the delay − `max_size` − 2 rows, which is 131 with the standard settings.

[NOTES.md](NOTES.md) has the finer rules.

## Call it from C++

You decode the file and push its rows, and cleaned rows come back after the delay. Include [hosts/cpp/despeck.hpp](hosts/cpp/despeck.hpp), and compile and link as [the Makefile](hosts/cpp/Makefile) does. [clean_ppm.cpp](hosts/cpp/clean_ppm.cpp) is a whole caller. In this sketch, `decoder`, `encoder`, `record` and `explain` are yours.

```cpp
const despeck::Photo photo{.width = 8256, .height = 5504, .format = despeck_Format_rgb8};
const despeck::Rect diver[] = {{.left = 900, .top = 400, .right = 2600, .bottom = 3100}};
despeck::Remover remover(photo, despeck::standard_settings(), diver);

for (int64_t y = 0; y < photo.height; y++) {
  for (const despeck::CleanRow &row : remover.push(decoder.next_row())) {
    encoder.write_row(despeck::pixels(row));
    for (const despeck::Speck &speck : despeck::specks(row)) record(speck.bounds);
    for (const despeck::LeftBlob &blob : despeck::left_blobs(row)) explain(blob.bounds, despeck::name(blob.reason));
  }
}
```

- Row y comes out when row y + `delay()` is pushed, and the last push returns all the rest. Rows that a push returns are valid until the next one.
- A format is gray, RGB or RGBA, with 8 or 16 bits in a sample, low byte first. Rows have no padding, and alpha is never changed.
- An entry in either list has its `bounds`, `area` and `roundness`. A blob that was left also has a `reason`, such as `despeck_Reason_rough`.
- Each entry comes once, with the first row of its bounds, in any order within that row. A [very tall blob](#time-and-memory) may come later, so go by `bounds.top`, and not by the row's `y`.
- A bad size, setting, rectangle, row or mask row throws an exception. For the first three, its message gives the name, the value and what's allowed, as in `max_size is 1001, and has to be from 1 to 1000`.
- Use one Remover for each photograph. Separate ones can run on separate threads.

To use a mask, push each row with its row of the mask, as in `remover.push(pixels, mask_row)`.

- A mask row has one byte for each pixel, in every format. A pixel is masked unless its byte is 0.
- A row that's pushed without one has nothing masked, and you can mix the two ways.
- A mask row of the wrong size, even an empty one, is refused like a row of the wrong size, and that changes nothing.
- You can reuse the mask's buffer at once, and the delay is the same.

## What's proved and what's tested

The compiler proves these promises, for every photograph, mask, setting and rectangle that's accepted:
- **A valid row is always taken.** Unless memory runs out, `push` ends and doesn't throw. No index or sum goes out of range, and the rows that a speck needs are still held when it's judged. A row is refused only if it or its mask has the wrong size, or it comes after the last, and that changes nothing.
- **Every row comes out once, in order,** just `delay()` rows late, and all are out when the last has been pushed.
- **A pixel is unchanged** unless it's inside the bounds of a speck that has been listed, with its row or an earlier one. Alpha never changes.
- **A pixel that's masked, or in a protected rectangle, is never changed.**
- **A listed blob that touches a protected rectangle, or is found to be next to the mask, stays whole,** unless it's wider or taller than `max_size`. No fill changes its bright pixels, whatever its reason. Finding that it's next to the mask is only tested.
- **A speck is one whole shape.** Its bright pixels are connected, and no other bright pixel touches them, so it's never just a branch of something that joins farther down. That shape is no wider or taller than `max_size`, and has at least `min_area` pixels. The listed area is its area, and the listed bounds hold it.
- **Every blob of at least `min_area` is listed exactly once,** as a speck or as left, by the time that the last row is out. No smaller one is listed.
- **A blob that's left is a whole shape too,** and its entry has its exact bounds and area. It comes with its first row. If it's taller than `delay()` − `max_size` − 2 rows, it may come with a later one of its rows.
- **A fill stays within the colours of its water.** Each red, green, blue or gray value that changes lies between the darkest and the brightest of that colour in the water that the fill drew on. That water is original, unmasked pixels from around the speck. None is the speck's own, or more than 3 pixels outside its bounds. That it leaves out strays and other dots is only tested.
- **Only a narrow band is kept between pushes,** however tall the photograph is. The table's bounds count things and not bytes, and the last three are far above what a real photograph needs.

| What's kept | At most |
|-|-|
| Rows that are waiting to come out | `delay()`, which is at most 4 × `max_size` + 14 |
| Rows of the mask, and of the map of blobs that stay whole | The same, of each |
| Rows of brightness, and of the mask beside them | 2 × `max_size` + 5 of each |
| Rows of the map of dots | `delay()` + 1 |
| Unfinished blobs | Half the width, rounded up |
| Dots that are waiting to be judged | The width × `delay()` |
| Entries for blobs that were left, each waiting for its row | The width × `delay()` |
| Fills, each dropped when its last row is out | Twice the width × `delay()` |

The proofs don't say which pixels are bright, or which blobs are specks. So a library that found no bright pixels, or left every blob, would keep those promises too, and so would one that took a small fish for a speck. The rest is only tested:
- A slow model that sees the whole photograph checks which pixels are bright, which blobs are specks, and which blobs are next to the mask. It also checks a speck's exact bounds, each roundness and reason, including `dark`, the row that a very tall blob comes with, and which fill is on top where two overlap. Random scenes are compared with it in all six formats, with `max_size` up to 48 and widths up to 332. The largest `max_size` is only tested from C++. Some of the random scenes have solid or ragged masks.
- What's under the mask makes no difference outside it. Random scenes are cleaned twice, with other bytes in their masked pixels, and have to give the same two lists and the same pixels everywhere else.
- A fill follows its water's gradient and grain, and is smooth in smooth water, even where the light curves.
- Up to a twentieth of strays don't show in a fill, on even, sloping and grainy water, and in a beam, a ripple or a haze. The exceptions are [among the limits](#where-strays-can-show).
- In a made-up dive, 98% of the spoiled pixels in the water are mended, and 0.03% of the subject's are visibly harmed, or none if it's masked.
- Tests also cover the bytes in each format's pixel, time and memory, and all of the C++.

Sizes, settings and rectangles are checked at run time, when a Remover is made. The wording of those errors is only tested. If memory runs out, `push` throws and that photograph has to be started again.

To check all of this, run `stet prove --thorough` and `stet test --thorough --scripts`. The second also runs test/hosts.sh, which builds everything and runs the C++ tests.
