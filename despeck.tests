import random
import ./src/judge { LeftBlob, Reason, Speck }
import ./src/photo { Format }
import ./src/scenes { Colour, Scene, gray, pixel_at, rect }
import ./tests/cleaning { Cleaned, clean, clean_gray, push_all, small, unchanged }

fn gray_remover(width: Int, height: Int) -> Remover {
  Remover.new(Photo { width, height, format: :gray8 }, Settings { max_size: 3 }, [])
}

test "rows come out once each, in order, after the delay" {
  delay = gray_remover(1, 1).delay()
  height = each(1, 2, delay, delay + 1, delay + 2, 3 * delay)
  var remover = gray_remover(2, height), released = 0
  for y in 0..height {
    for row in remover.push([u8(y), u8(y)]) {
      expect row.y == released and row.pixels == [u8(released), u8(released)]
      released += 1
    }

    expect released == if y == height - 1 { height } else { max(0, y + 1 - delay) }
  }
}

test "the standard delay is 173 rows, and the least and the greatest are 17 and 4,013" {
  (max_size, delay) = each((Settings.standard().max_size, 173), (1, 17), (1000, 4013))
  photo = Photo { width: 1, height: 1, format: :gray8 }
  expect Remover.new(photo, Settings { max_size }, []).delay() == delay
}

test "the standard settings are those in README.md" {
  expect Settings.standard() == Settings {
    max_size: 40,
    min_area: 3,
    min_roundness: 45,
    min_contrast: 16,
    max_roughness: 8,
    max_redness: 8,
  }
}

test "a row of the wrong size is refused, and can be pushed again" {
  var remover = gray_remover(2, 1)
  expect remover.push([]) fails :wrong_size
  expect remover.push([1]) fails :wrong_size
  expect remover.push([1, 2, 3]) fails :wrong_size
  expect remover.push([1, 2]).map(row => row.pixels) == [[1, 2]]
}

test "a mask of the wrong size is refused, even an empty one" {
  var remover = Remover.new(Photo { width: 2, height: 1, format: :gray16 }, small, [])
  expect remover.push([1, 2, 3, 4], List.filled(each(0, 1, 3, 4), u8(1))) fails :wrong_size
  expect remover.push([1, 2], [0, 1]) fails :wrong_size
  expect remover.push([1, 2, 3, 4], [0, 1]).map(row => row.pixels) == [[1, 2, 3, 4]]
  expect remover.push([1, 2, 3, 4], [0, 1]) fails :past_the_end
}

test "a row after the last is refused" {
  var remover = gray_remover(1, 1)
  expect remover.push([7]).size == 1
  expect remover.push([7]) fails :past_the_end
}

test "a dot is listed once, with its glow" {
  var scene = Scene.new(40, 90)
  scene.blunt_disc(20, 30, 2)
  bounds = Rect { left: 15, top: 25, right: 26, bottom: 36 }
  expect clean(scene, format: each(Format.all)).specks
    == [Speck { bounds, area: 21, roundness: 97 }]
}

test "the largest speck is found at any height, even at an edge" {
  var scene = Scene.new(30, 70)
  scene.blunt_disc(each(4, 15, 25), each(4..66), 4)
  expect clean(scene).specks.map(speck => speck.area) == [69]
}

test "a blob that's too large, too small or too long is left" {
  var scene = Scene.new(40, 90)
  scene.blunt_disc(20, 20, 4)
  expect clean(scene, Settings { max_size: 9 }).specks.size == 1
  expect clean(scene, Settings { max_size: 8 }).specks.is_empty()
  expect clean(scene, Settings { ..small, min_area: 69 }).specks.size == 1
  expect clean(scene, Settings { ..small, min_area: 70 }).specks.is_empty()

  scene = Scene.new(40, 90)
  scene.block(Rect { left: 10, top: 10, right: 18, bottom: 12 })
  expect clean(scene, Settings { ..small, min_roundness: 31 }).specks.size == 1
  expect clean(scene, Settings { ..small, min_roundness: 32 }).specks.is_empty()
}

test "two dots on stalks that join farther down are judged as one shape" {
  var scene = Scene.new(40, 160)
  scene.blunt_disc(10, 10, 2)
  scene.blunt_disc(30, 10, 2)
  expect clean(scene).specks.size == 2

  // The stalks may join long after the dots' rows have gone out.
  join = each(14, 150)
  scene.paint(
    scenes.white,
    (x, y) => x is 10 | 30 and 10 <= y <= join or y == join and 10 <= x <= 30,
  )
  expect clean(scene).specks.is_empty()
}

test "two slivers that join into a round shape are one speck" {
  var scene = Scene.new(40, 40)
  scene.block(Rect { left: 17, top: 17, right: 19, bottom: 23 })
  scene.block(Rect { left: 21, top: 17, right: 23, bottom: 23 })
  expect clean(scene).specks.is_empty()

  scene.block(Rect { left: 19, top: 22, right: 21, bottom: 23 })
  expect clean(scene).specks.map(speck => speck.area) == [26]
}

test "a dot on rough ground is left" {
  var scene = Scene.new(40, 40)
  scene.paint([10, 90, 110], (x, y) => (x + y) % 2 == 0)  // This is 20 greener than the water.
  scene.blunt_disc(20, 20, 2)
  expect clean(scene, Settings { ..small, max_roughness: 10 }).specks.size == 1
  expect clean(scene, Settings { ..small, max_roughness: 9 }).specks.is_empty()
}

test "a dot at the edge of a reef is left, even if the reef is just as bright as the water" {
  var scene = Scene.new(40, 40)
  scene.paint([70, 70, 50], (_, y) => y >= 22)
  scene.blunt_disc(20, 20, 2)
  expect clean(scene).specks.is_empty()
}

test "a white spot on an orange fish is left" {
  var scene = Scene.new(40, 40, [200, 90, 20])
  scene.blunt_disc(20, 20, 2)
  expect clean(scene, format: each(:rgb8, :rgba16)).specks.is_empty()
  expect clean(scene, Settings { ..small, max_redness: 109 }).specks.is_empty()
  expect clean(scene, Settings { ..small, max_redness: 110 }).specks.size == 1
}

test "a dot is left if its fill would cut a nearby antenna" {
  var scene = Scene.new(40, 90)
  scene.blunt_disc(20, 45, 2)
  distance = each(4, 8, 9)
  scene.paint(scenes.white, (x, _) => x == 20 + distance)
  expect clean(scene).specks.size == if distance > 8 { 1 } else { 0 }
}

test "a dot that's only bright against a distant shadow is left" {
  var scene = Scene.new(40, 40, [0, 0, 0])
  scene.blunt_disc(20, 20, 9, [100, 100, 100])
  scene.blunt_disc(20, 20, 1, [115, 115, 115])
  settings = Settings { max_size: 12, min_contrast: 70 }
  expect clean(scene, settings).specks.is_empty()
}

test "dots that lie in each other's rings are all found" {
  var scene = Scene.new(40, 120)
  scene.blunt_disc(20, 50, 1)
  scene.blunt_disc(20, each(57..66), 4)
  expect clean(scene).specks.size == 2
}

test "a dot waits for the largest neighbour that can touch the last row of its ring" {
  var scene = Scene.new(40, 140)
  scene.blunt_disc(20, 30, 4)  // Its ring ends with row 42.

  // Its glow begins with row 42, and hides this stray pixel from that ring.
  scene.blunt_disc(20, 51, 4)
  scene.colours[42][20] = scenes.white
  expect clean(scene, Settings { ..small, max_roughness: 0 }).specks.size == 2
}

test "a dense pattern of dots is left" {
  var scene = Scene.new(40, 40)
  scene.paint(scenes.white, (x, y) => x % 6 < 2 and y % 6 < 2)
  expect clean(scene).specks.is_empty()
}

test "a dot is filled if just a third of its ring remains, and left if less does" {
  // In a photograph of one row, a dot's glow is 2 pixels on each side, and its ring the next 3.
  // The left neighbour's glow hides all of that side, and the right one's hides 1 or 2 pixels.
  (right_neighbour, is_filled) = each((27, true), (26, false))
  var scene = Scene.new(40, 1)
  for x in [17, 20, right_neighbour] { scene.colours[0][x] = scenes.white }

  bounds = Rect { left: 18, top: 0, right: 23, bottom: 1 }
  specks = clean(scene, Settings { ..small, min_area: 1 }).specks
  expect specks.any(speck => speck.bounds == bounds) == is_filled
}

test "a dot with no water around it is left" {
  var scene = Scene.new(5, 5)
  scene.blunt_disc(2, 2, 1)
  expect clean(scene).specks.is_empty()
}

test "a speck in even water leaves no trace, in any format, even at an edge or a corner" {
  format = each(Format.all)
  var scene = Scene.new(30, 60)
  scene.blunt_disc(each(0, 15, 29), each(0, 30, 59), 3)
  cleaned = clean(scene, format: format)
  expect cleaned.specks.size == 1 and cleaned.rows == Scene.new(30, 60).rows(format)
}

test "a faint glow is filled along with its speck" {
  var scene = Scene.new(40, 40)
  scene.blunt_disc(20, 20, 6, [20, 80, 120])
  scene.blunt_disc(20, 20, 3)
  expect clean(scene).rows == Scene.new(40, 40).rows(:rgb8)
}

test "specks whose fills overlap leave no trace" {
  var scene = Scene.new(40, 60)
  scene.blunt_disc(15, 25, 3)
  scene.blunt_disc(22, 30, 2)
  expect clean(scene).rows == Scene.new(40, 60).rows(:rgb8)
}

test "where two fills overlap, the speck whose bright pixels end lower is on top" {
  var scene = Scene.new(50, each(50, 140))
  for y in 0..scene.height {
    for x in 0..50 { scene.colours[y][x][1] += (7 * x + 13 * y + x * y) % 9 }
  }

  // The small speck's bright pixels end a row lower, though its bounds end a row higher.
  (large_x, small_x) = each((20, 28), (28, 20))
  scene.blunt_disc(large_x, 30, 4)
  scene.blunt_disc(small_x, 34, 1)

  // Protecting one speck leaves the other's fill as it would be.
  large_alone = clean(scene, protected_regions: [pixel_at(if small_x > 24 { 32 } else { 16 }, 34)])
  small_alone = clean(scene, protected_regions: [pixel_at(large_x, 25)])
  expect large_alone.specks.map(speck => speck.bounds.bottom) == [40]
  expect small_alone.specks.map(speck => speck.bounds.bottom) == [39]

  // Both fills cover these pixels, and neither speck's bright pixels do.
  expect column_24(clean(scene)) == column_24(small_alone)
  expect column_24(large_alone) != column_24(small_alone)
  expect column_24(large_alone) != column_24(Cleaned { rows: scene.rows(:rgb8) })
}

fn column_24(cleaned: Cleaned) -> List<[u16; 3]> {
  cleaned.rows[33..37].map(row => Format.rgb8.colour_at(row, 24))
}

test "a speck is left whole if one pixel of its bounds is protected" {
  var scene = Scene.new(40, 60)
  scene.blunt_disc(20, 30, 2)  // Its bounds are columns 15 to 25 of rows 25 to 35.
  left = each(14, 15, 25, 26)
  top = each(24, 25, 35, 36)
  cleaned = clean(scene, protected_regions: [pixel_at(left, top)])
  if 15 <= left <= 25 and 25 <= top <= 35 {
    expect cleaned.specks.is_empty() and cleaned.rows == scene.rows(:rgb8)
  } else {
    expect cleaned.specks.size == 1 and cleaned.rows == Scene.new(40, 60).rows(:rgb8)
  }
}

test "a speck that reaches a protected region stays whole beside one that's filled" {
  format = each(Format.all)
  var kept = Scene.new(60, 60)
  kept.blunt_disc(20, 30, 3)  // Its bounds begin with column 13.
  var scene = copy kept
  scene.blunt_disc(33, 30, 8)  // Its glow begins with column 18.

  left_side = Rect { left: 0, top: 0, right: 15, bottom: 60 }
  cleaned = clean(scene, Settings.standard(), format, [left_side])
  expect cleaned.specks.map(speck => speck.area) == [225]
  expect cleaned.rows == kept.rows(format)
}

test "a protected region is heeded at any height of a tall photograph" {
  y = each(120..136)
  var scene = Scene.new(40, 400)
  scene.blunt_disc(20, y + 128, 2)
  scene.blunt_disc(20, y, 2)
  regions = [pixel_at(20, y + 128 + 5), pixel_at(20, y - 5)]
  expect clean(scene, protected_regions: regions).specks.is_empty()
}

test "a protected region may reach far beyond the photograph" {
  var scene = Scene.new(40, 60)
  scene.blunt_disc(20, 10, 2)
  scene.blunt_disc(20, 50, 2)
  top_half = Rect {
    left: Int.min_value(),
    top: Int.min_value(),
    right: Int.max_value(),
    bottom: 30,
  }

  expect clean(scene, protected_regions: [top_half]).specks.map(speck => speck.bounds.top) == [45]
}

// Draws 121 x 121 pixels of water, with a round speck in the middle.
fn speck_in(water_at: fn(Int, Int) -> Colour, colour: Colour, radius: Int = 15) -> Scene {
  var scene = Scene.new(121, 121)
  scene.colours = List.filled_by(121, y => List.filled_by(121, x => water_at(x, y)))
  scene.disc(60, 60, radius, colour)
  scene
}

const big_speck_entry = Speck {
  bounds: Rect { left: 33, top: 33, right: 88, bottom: 88 },
  area: 709,
  roundness: 93,
}

data Filled { x: Int, colour: [u16; 3] }

// Returns the pixels in the bounds of the one speck, and expects all the others to be unchanged.
fn fill_of(rows: [List<u8>], format: Format, speck: Speck = big_speck_entry) -> List<Filled> {
  remover = Remover.new(Photo { width: 121, height: 121, format }, Settings.standard(), [])
  cleaned = push_all(remover, rows)
  expect cleaned.specks == [speck]

  var filled = List<Filled>()
  for y, pixels in cleaned.rows {
    for x in 0..121 {
      colour = format.colour_at(pixels, x)
      if speck.bounds.overlaps(pixel_at(x, y)) {
        filled.push(Filled { x, colour })
      } else {
        expect colour == format.colour_at(rows[y], x)
      }
    }
  }

  filled
}

test "a bright or a dark stray in the ring leaves no dots" {
  (water, speck, stray) = each((60, 220, 220), (160, 250, 20))
  var scene = speck_in((_, _) => gray(water), gray(speck))
  scene.colours[60][89] = gray(stray)
  for pixel in fill_of(scene.rows(:gray8), :gray8) { expect (pixel.colour[0] - water).abs() <= 1 }
}

test "a stray near a smaller speck leaves no dots" {
  var scene = speck_in((_, _) => gray(60), gray(220), radius: 8)
  scene.colours[60][77] = gray(160)
  speck = Speck {
    bounds: Rect { left: 45, top: 45, right: 76, bottom: 76 },
    area: 197,
    roundness: 86,
  }

  for pixel in fill_of(scene.rows(:gray8), :gray8, speck) { expect 59 <= pixel.colour[0] <= 61 }
}

test "the tip of a fin in the ring doesn't colour the fill" {
  water: Colour = [10, 80, 130]
  var scene = speck_in((_, _) => water, gray(240))
  scene.block(Rect { left: 90, top: 59, right: 91, bottom: 62 }, [28, 32, 44])
  for pixel in fill_of(scene.rows(:rgb8), :rgb8) {
    for index, level in water { expect (pixel.colour[index] - level).abs() <= 1 }
  }
}

test "a stray leaves no dots in a 16-bit fill" {
  var scene = speck_in((_, _) => gray(60), gray(220))
  scene.colours[60][89] = gray(220)

  // With each byte twice, the water is 15,420, and the speck and the stray are 56,540.
  rows = scene.rows(:gray8).map(row => row.flat_map(byte => List.filled(2, byte)))
  for pixel in fill_of(rows, :gray16) { expect (Int(pixel.colour[0]) - 15_420).abs() <= 257 }
}

test "a fill follows the gradient past a stray" {
  var scene = speck_in((x, _) => gray(40 + x / 4), gray(220))
  scene.colours[60][89] = gray(160)
  for pixel in fill_of(scene.rows(:gray8), :gray8) {
    expect (pixel.colour[0] - (40 + pixel.x / 4)).abs() <= 2
  }
}

test "a fill has the water's grain, and not a stray's" {
  var scene = speck_in((x, y) => gray(56 + (7 * x + 13 * y + x * y) % 9), gray(220))
  scene.colours[60][89] = gray(200)
  levels = fill_of(scene.rows(:gray8), :gray8).map(pixel => Int(pixel.colour[0]))
  for level in levels { expect 48 <= level <= 72 }

  // The corners of the bounds aren't filled, so this only measures the rows and columns between.
  middle = List.filled_by(35 * 35, at => F64(levels[(10 + at / 35) * 55 + 10 + at % 35]))
  mean = middle.sum() / F64(middle.size)
  expect (middle.sum(level => (level - mean).powi(2)) / F64(middle.size)).sqrt() >= 1.5
}

test "a sunbeam in smooth water leaves no dots in a fill" {
  // The beam runs diagonally through the speck. No pixel is over a level from the one beside it.
  scene = speck_in((x, y) => gray(80 + max(15 - (x + y - 120).abs() / 2, 0)), gray(230))
  levels = fill_of(scene.rows(:gray8), :gray8).map(pixel => Int(pixel.colour[0]))

  // The corners of the bounds aren't filled, so this only looks at the rows and columns between.
  middle = List.filled_by(34 * 34, at => (10 + at / 34) * 55 + 10 + at % 34)
  expect (middle.map(at => (levels[at + 1] - levels[at]).abs()).max() else 0) <= 3
}

fn beam_at(x: Int) -> Int { 60 + max(15 - (x - 60).abs(), 0) }

// Returns the green of each pixel in the octagon that's filled for a disc of radius 10.
fn greens_in_beam(rows: [List<u8>], format: Format) -> List<Int> {
  speck = Speck { bounds: rect(41, 41, 80, 80), area: 317, roundness: 91 }
  var greens = List<Int>()
  for at, pixel in fill_of(rows, format, speck) {
    if (pixel.x - 60).abs() + (at / 39 - 19).abs() <= 27 { greens.push(pixel.colour[1]) }
  }

  greens
}

test "strays in a sunbeam leave no dots" {
  strays: List<(Int, Int, Int)> =
    each([], [(81, 60, 76)], [(60, 39, 51)], [(60, 39, 51), (60, 81, 51)])
  var scene = speck_in((x, _) => gray(beam_at(x)), gray(220), radius: 10)
  for (x, y, level) in strays { scene.colours[y][x] = gray(level) }
  for level in greens_in_beam(scene.rows(:gray8), :gray8) { expect 62 <= level <= 65 }
}

test "a stray in the green of a 16-bit sunbeam leaves no dots" {
  var scene = speck_in((x, _) => [10, beam_at(x), 130], gray(220), radius: 10)
  scene.colours[60][81][1] = 76
  rows = scene.rows(:rgb8).map(row => row.flat_map(byte => List.filled(2, byte)))
  for green in greens_in_beam(rows, :rgb16) { expect 15_934 <= green <= 16_705 }
}

test "a grainy sunbeam with a stray still gives a grainy fill" {
  var scene =
    speck_in((x, y) => gray(beam_at(x) + (7 * x + 13 * y + x * y) % 9 - 4), gray(220), radius: 10)
  scene.colours[60][81] = gray(90)
  levels = greens_in_beam(scene.rows(:gray8), :gray8).map(level => F64(level))
  mean = levels.sum() / F64(levels.size)
  expect (levels.sum(level => (level - mean).powi(2)) / F64(levels.size)).sqrt() >= 1.5
}

const small_speck_entry = Speck {
  bounds: Rect { left: 50, top: 50, right: 71, bottom: 71 },
  area: 81,
  roundness: 85,
}

fn even_water() -> Scene { Scene.new(121, 121, gray(60)) }

fn with_small_speck(take scene: Scene, level: Int = 220) -> Scene {
  scene.disc(60, 60, 5, gray(level))
  scene
}

test "a fill goes around a masked pixel in its glow, whatever the format and the mask's byte" {
  format = each(Format.all)
  var scene = even_water()
  scene.colours[61][67] = gray(220)
  scene.mask((x, y) => x == 67 and y == 61, byte: each(1, 128, 255))
  expect clean(with_small_speck(scene), Settings.standard(), format)
    == Cleaned { rows: scene.rows(format), specks: [small_speck_entry] }
}

fn masked_fish() -> Scene {
  var scene = even_water()
  scene.paint(gray(10), (x, _) => x >= 68)
  scene.disc(95, 60, 4, gray(220))
  scene.mask((x, _) => x >= 68, byte: 1)
  scene
}

test "a masked fish keeps its spot, and the speck beside it is filled" {
  scene = with_small_speck(masked_fish())
  expect clean_gray(scene)
    == Cleaned { rows: masked_fish().rows(:gray8), specks: [small_speck_entry] }

  // Without the mask it's the other way round.
  expect clean_gray(Scene { ..scene, masks: Map() }).specks.map(speck => speck.area) == [49]
}

test "a protected region keeps its own rule beside a mask" {
  scene = with_small_speck(masked_fish())
  expect clean_gray(scene, protected_regions: [pixel_at(50, 50)])
    == unchanged(scene, small_speck_left_as(:protected))
}

test "a row that's refused for its mask changes nothing" {
  scene = with_small_speck(masked_fish())
  var remover = Remover.new(scene.photo(:gray8), Settings.standard(), [])
  var rows = List<CleanRow>()
  for y, pixels in scene.rows(:gray8) {
    if y == 60 {
      expect remover.push(pixels, List.filled(120, u8(255))) fails :wrong_size
      expect remover.push(pixels, List.filled(122, u8(255))) fails :wrong_size
    }

    rows.append(remover.push(pixels, scene.masks.get(y)))
  }

  expect Cleaned { rows: rows.map(row => row.pixels), specks: rows.flat_map(row => row.specks) }
    == clean_gray(scene)
}

test "a faint speck is filled the same, whatever is under the mask beside it" {
  is_grainy = each(false, true)
  water = speck_in(
    (x, y) => gray(if is_grainy { 56 + (7 * x + 13 * y + x * y) % 9 } else { 60 }),
    gray(80),
    radius: 5,
  )
  var rng = random.new(1), outside = List<Cleaned>()
  for (darkest, brightest) in [(10, 10), (250, 250), (0, 255)] {
    var scene = copy water
    scene.mask((x, _) => x >= 68)
    for edit row in scene.colours {
      for x in 68..121 { row[x] = gray(rng.between(darkest, brightest)) }
    }

    cleaned = clean_gray(scene)
    for y, row in scene.rows(:gray8) { expect cleaned.rows[y][68..] == row[68..] }
    outside.push(Cleaned { ..cleaned, rows: cleaned.rows.map(row => copy row[..68]) })
  }

  expect outside[0] == outside[1] and outside[0] == outside[2]
  expect outside[0].specks == [small_speck_entry]
  if not is_grainy {
    expect outside[0].rows == Scene.new(68, 121, gray(60)).rows(:gray8)
  }
}

test "a speck is left if the mask leaves less than a third of its ring" {
  // The first of these leaves 87 of the ring's 228 pixels, and the second 65.
  (reach, is_filled) = each((9, true), (8, false))
  var scene = with_small_speck(even_water())
  scene.mask((x, y) => x > 60 + reach or (y - 60).abs() > reach)
  filled = Cleaned { rows: even_water().rows(:gray8), specks: [small_speck_entry] }
  expect clean_gray(scene)
    == if is_filled { filled } else { unchanged(scene, small_speck_left_as(:crowded)) }
}

// Returns the scene as 16-bit RGBA, with coral from row 68 down.
fn over_red_coral(scene: Scene) -> List<List<u8>> {
  List.filled_by(121, y => scene.colours[y].flat_map(colour => {
    var samples: List<Int> = [60_000, 20_000, 5000]
    if y < 68 { samples = colour.map(level => 257 * level) }
    samples.push(40_000)
    samples.flat_map(sample => u16(sample).le_bytes()[..].list())
  }))
}

test "rows with a mask may follow rows without one" {
  var water = Scene.new(121, 121, [10, 80, 130])
  water.mask((_, y) => y >= 68)
  remover = Remover.new(water.photo(:rgba16), Settings.standard(), [])
  rows = over_red_coral(with_small_speck(water, 240))
  expect push_all(remover, rows, water.masks)
    == Cleaned { rows: over_red_coral(water), specks: [small_speck_entry] }
  expect push_all(remover, rows).specks.is_empty()
}

test "a speck that meets a masked pixel at a corner is left" {
  var scene = with_small_speck(even_water())
  scene.mask((x, y) => x == 66 and y == 61)
  expect clean_gray(scene) == unchanged(scene, small_speck_left_as(:protected))
}

test "a speck is left just if a bright pixel is next to the mask, even at an edge" {
  (centre_x, centre_y) = each((3, 3), (15, 30), (26, 56))
  (column, row) = (centre_x + each(-5..6), centre_y + each(-5..6))

  // The disc is hollow, so its octagon holds pixels that are next to no bright one.
  var scene = Scene.new(30, 60)
  scene.blunt_disc(centre_x, centre_y, 3)
  scene.block(
    Rect { left: centre_x - 1, top: centre_y - 1, right: centre_x + 2, bottom: centre_y + 2 },
    scenes.water,
  )
  scene.mask((x, y) => x == column and y == row)

  var is_next = false
  for y, colours in scene.colours {
    for x, colour in colours {
      distance = max((x - column).abs(), (y - row).abs())
      if colour == scenes.white and distance == 1 { is_next = true }
    }
  }

  is_masked = not scene.masks.is_empty()
  expect clean(scene).specks.size == if is_masked and is_next { 0 } else { 1 }
}

test "a speck that touches the mask stays whole beside one that's filled" {
  var kept = even_water()
  kept.disc(47, 60, 3, gray(220))
  kept.mask((x, y) => x == 43 and y == 60)
  var scene = copy kept
  scene.disc(60, 60, 8, gray(220))

  filled = Speck { bounds: rect(45, 45, 76, 76), area: 197, roundness: 86 }
  whole = (57, entry(rect(44, 57, 51, 64), 29, 75, :protected))
  expect clean_gray(scene) == Cleaned { rows: kept.rows(:gray8), specks: [filled], left: [whole] }
}

fn entry(bounds: Rect, area: u64, roundness: Int, reason: Reason) -> LeftBlob {
  LeftBlob { bounds, area, roundness, reason }
}

fn small_speck_left_as(reason: Reason) -> List<(Int, LeftBlob)> {
  [(55, entry(rect(55, 55, 66, 66), 81, 85, reason))]
}

test "a streak is left as long, and a blob under min_area isn't listed" {
  var kept = Scene.new(121, 400, gray(60))
  kept.block(rect(30, 90, 50, 92), gray(220))
  kept.block(rect(20, 20, 22, 21), gray(220))
  scene = with_small_speck(kept)
  streak = (90, entry(rect(30, 90, 50, 92), 40, 12, :long))
  expect clean_gray(scene, Settings { min_area: each(3, 40) })
    == Cleaned { rows: kept.rows(:gray8), specks: [small_speck_entry], left: [streak] }
  expect clean_gray(scene, Settings { min_area: 41 }).left.is_empty()
}

test "a disc that's wider than max_size is left as large" {
  var scene = even_water()
  scene.disc(60, 60, 20, gray(220))
  expect clean_gray(scene).left == [(40, entry(rect(40, 40, 81, 81), 1257, 95, :large))]
  expect clean_gray(scene, Settings { max_size: 41 }).left.is_empty()
  expect clean_gray(scene, Settings { max_size: 41 }).rows == even_water().rows(:gray8)
}

test "a streak that's wider than max_size is left as large, unless it's under min_area" {
  var scene = even_water()
  scene.block(rect(30, 90, 80, 92), gray(220))
  expect clean_gray(scene).left == [(90, entry(rect(30, 90, 80, 92), 100, 5, :large))]
  expect clean_gray(scene, Settings { min_area: 101 }).left.is_empty()
}

test "a U is left as one blob" {
  var scene = even_water()
  scene.paint(gray(220), (x, y) => x is 50 | 70 and 50 <= y <= 70 or y == 70 and 50 <= x <= 70)
  expect clean_gray(scene).left == [(50, entry(rect(50, 50, 71, 71), 61, 9, :long))]
}

test "a speck in checkered water is left as rough, even in a protected region" {
  scene = speck_in((x, y) => gray(if (x + y) % 2 == 1 { 70 } else { 50 }), gray(220), radius: 5)
  expect clean_gray(scene).left == small_speck_left_as(:rough)
  expect clean_gray(scene, protected_regions: [pixel_at(50, 50)]).left
    == small_speck_left_as(:rough)
  expect clean_gray(scene, Settings { max_roughness: 10 }).left.is_empty()
  expect clean_gray(scene, Settings { max_roughness: 10 }).specks == [small_speck_entry]
}

test "a dim speck in a pale patch is left as faint" {
  var scene = even_water()
  scene.disc(60, 60, 16, gray(72))
  scene.disc(60, 60, 5, gray(85))
  expect clean_gray(scene).left == small_speck_left_as(:faint)
  expect clean_gray(scene, Settings { min_contrast: 13 }).specks == [small_speck_entry]
}

test "a speck in brown water is left as red" {
  scene = with_small_speck(Scene.new(121, 121, [90, 60, 50]))
  expect clean(scene, Settings {}, :rgb8).left == small_speck_left_as(:red)
  expect clean(scene, Settings { max_redness: 30 }).specks == [small_speck_entry]
}

test "a speck that stays whole for a rectangle or the mask is left as protected" {
  var scene = with_small_speck(even_water())
  expect clean_gray(scene).left.is_empty()
  expect clean_gray(scene, protected_regions: [pixel_at(50, 50)]).left
    == small_speck_left_as(:protected)

  scene.mask((x, y) => x == 66 and y == 61)
  expect clean_gray(scene).left == small_speck_left_as(:protected)
  expect clean_gray(scene, protected_regions: [pixel_at(50, 50)]).left
    == small_speck_left_as(:protected)
}

test "a speck whose ring is mostly masked is left as crowded" {
  var scene = with_small_speck(even_water())
  scene.mask((x, y) => not (52 <= y <= 68 and x <= 68))
  expect clean_gray(scene).left == small_speck_left_as(:crowded)
}

test "a speck that's all masked is in neither list" {
  var scene = with_small_speck(even_water())
  scene.mask((x, y) => (x - 60).pow(2) + (y - 60).pow(2) <= 25)
  expect clean_gray(scene) == unchanged(scene, left: [])
}

test "a blob is listed as left even if a neighbour's fill covers it" {
  var scene = with_small_speck(even_water())
  scene.block(rect(68, 58, 69, 63), gray(220))
  line = (58, entry(rect(68, 58, 69, 63), 5, 25, :long))
  expect clean_gray(scene)
    == Cleaned { rows: even_water().rows(:gray8), specks: [small_speck_entry], left: [line] }
}

test "a rope comes with its first row if that's still held, and otherwise with the next to go" {
  // The last three reach the end of the photograph, whose last push gives up rows 226 to 399.
  (top, bottom, y) = each(
    (10, 141, 10),
    (10, 142, 11),
    (0, 300, 169),
    (226, 400, 226),
    (225, 400, 226),
    (0, 400, 226),
  )
  var scene = Scene.new(30, 400, gray(60))
  bounds = rect(14, top, 15, bottom)
  scene.block(bounds, gray(220))
  expect clean_gray(scene).left == [(y, entry(bounds, u64(bottom - top), 0, :large))]
}

// The fish is just small enough to fit in the glow of its own spot.
fn spotted_fish(water: Colour = gray(60), fish: Colour = gray(10), spot: Int = 220) -> Scene {
  var scene = speck_in((_, _) => water, fish, radius: 11)
  scene.disc(60, 60, 6, gray(spot))
  scene
}

fn with_big_speck(take scene: Scene) -> Scene {
  scene.disc(60, 60, 15, gray(220))
  scene
}

fn fish_beside_big_speck(fish: Rect = rect(78, 59, 86, 62), level: Int = 10) -> Scene {
  var scene = with_big_speck(even_water())
  scene.block(fish, gray(level))
  scene
}

test "a small dark fish isn't erased with its spot, or with a speck beside it" {
  scene = if each(true, false) { spotted_fish() } else { fish_beside_big_speck() }
  cleaned = clean_gray(scene)
  expect cleaned.specks.is_empty() and cleaned.rows == scene.rows(:gray8)
}

fn spot_left_as(reason: Reason) -> List<(Int, LeftBlob)> {
  [(54, entry(rect(54, 54, 67, 67), 113, 85, reason))]
}

test "a fish's spot is left as dark, unless max_roughness allows for the fish" {
  expect clean_gray(spotted_fish(), Settings { max_roughness: each(8, 12) }).left
    == spot_left_as(:dark)
  expect clean(spotted_fish(), Settings { max_roughness: 13 }, :gray8).rows
    == even_water().rows(:gray8)
}

test "a fish's spot is left as dark in every colour format" {
  format = each(:rgb8, :rgb16, :rgba8, Format.rgba16)
  scene = spotted_fish([10, 80, 130], fish: [28, 32, 44], spot: 240)
  expect clean(scene, Settings {}, format).left == spot_left_as(:dark)
  expect clean(scene, Settings {}, format).rows == scene.rows(format)
}

test "a spot that's both protected and dark is left as protected" {
  var scene = spotted_fish()
  expect clean_gray(scene, protected_regions: [pixel_at(48, 48)]).left == spot_left_as(:protected)

  scene.mask((x, y) => x == 67 and y == 60)
  expect clean_gray(scene).left == spot_left_as(:protected)
}

test "a speck is left as dark for three pixels that are over 32 levels darker than its ring" {
  (fish, level, is_dark) = each(
    (rect(78, 59, 86, 62), 10, true),
    (rect(78, 59, 86, 62), 27, true),
    (rect(78, 59, 86, 62), 28, false),
    (rect(78, 60, 81, 61), 10, true),
    (rect(78, 60, 80, 61), 10, false),
  )
  scene = fish_beside_big_speck(fish, level)
  if is_dark {
    expect clean_gray(scene)
      == unchanged(scene, [(45, entry(rect(45, 45, 76, 76), 709, 93, :dark))])
  } else {
    expect clean_gray(scene)
      == Cleaned { rows: even_water().rows(:gray8), specks: [big_speck_entry] }
  }
}

test "a speck is filled around a dark fish that's masked" {
  var kept = even_water()
  kept.block(rect(78, 59, 86, 62), gray(10))
  kept.mask((x, y) => 78 <= x <= 85 and 59 <= y <= 61)
  scene = with_big_speck(kept)
  expect clean_gray(scene) == Cleaned { rows: kept.rows(:gray8), specks: [big_speck_entry] }
}

test "the tip of a masked subject stays whole beside a speck, whatever it's left for" {
  var kept = even_water()
  is_round = each(true, false)
  if is_round {
    kept.disc(80, 60, 2, gray(220))
  } else {
    kept.block(rect(78, 60, 83, 61), gray(220))
  }

  var scene = with_big_speck(kept)
  scene.mask((x, _) => x >= 83)
  round_tip = (58, entry(rect(78, 58, 83, 63), 13, 66, :crowded))
  long_tip = (60, entry(rect(78, 60, 83, 61), 5, 25, :long))
  tip = if is_round { round_tip } else { long_tip }
  expect clean_gray(scene)
    == Cleaned { rows: kept.rows(:gray8), specks: [big_speck_entry], left: [tip] }

  // A column farther off, the mask doesn't touch it.
  scene.mask((x, _) => x == 83, byte: 0)
  expect clean_gray(scene)
    == Cleaned { rows: even_water().rows(:gray8), specks: [big_speck_entry], left: [tip] }
}

test "a rough dot across the edge of a protected region stays whole beside a speck" {
  var kept = even_water()
  kept.disc(86, 60, 3, gray(220))
  kept.block(rect(93, 56, 96, 65), gray(0))
  scene = with_big_speck(kept)

  right_side = rect(88, 0, 121, 121)
  dot = (57, entry(rect(83, 57, 90, 64), 29, 75, :rough))
  expect clean_gray(scene, protected_regions: [right_side])
    == Cleaned { rows: kept.rows(:gray8), specks: [big_speck_entry], left: [dot] }
}
