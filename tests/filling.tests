// Tests what a fill paints, and that the strays in its ring don't show.

import /despeck { Remover }
import /src/judge { Speck }
import /src/photo { Format, Photo, Rect }
import /src/scenes { Colour, Scene, gray, pixel_at, rect }
import /src/settings { Settings }
import ./cleaning { Cleaned, clean, push_all }
import ./specks { big_speck_entry, speck_in }

fn column_24(cleaned: Cleaned) -> List<[u16; 3]> {
  cleaned.rows[33..37].map(row => Format.rgb8.colour_at(row, 24))
}

data Filled { x: Int, colour: [u16; 3] }

// Returns the pixels in the bounds of the one speck, and expects all the others to be unchanged.
fn fill_of(rows: [List<u8>], format: Format, speck: Speck = big_speck_entry) -> List<Filled> {
  remover = Remover.new(Photo { width: 121, height: 121, format }, Settings.standard(), [])
  cleaned = push_all(remover, rows)
  expect cleaned.specks == [speck]

  var filled = List<Filled>()
  for y, pixels in cleaned.rows {
    for x in 0..121 {
      colour = format.colour_at(pixels, x)
      if speck.bounds.overlaps(pixel_at(x, y)) {
        filled.push(Filled { x, colour })
      } else {
        expect colour == format.colour_at(rows[y], x)
      }
    }
  }

  filled
}

fn beam_at(x: Int) -> Int { 60 + max(15 - (x - 60).abs(), 0) }

// Returns the green of each pixel in the octagon that's filled for a disc of radius 10.
fn greens_in_beam(rows: [List<u8>], format: Format) -> List<Int> {
  speck = Speck { bounds: rect(41, 41, 80, 80), area: 317, roundness: 91 }
  var greens = List<Int>()
  for at, pixel in fill_of(rows, format, speck) {
    if (pixel.x - 60).abs() + (at / 39 - 19).abs() <= 27 { greens.push(pixel.colour[1]) }
  }

  greens
}

test "a speck in even water leaves no trace, in any format, even at an edge or a corner" {
  format = each(Format.all)
  var scene = Scene.new(30, 60)
  scene.blunt_disc(each(0, 15, 29), each(0, 30, 59), 3)
  cleaned = clean(scene, format: format)
  expect cleaned.specks.size == 1 and cleaned.rows == Scene.new(30, 60).rows(format)
}

test "a faint glow is filled along with its speck" {
  var scene = Scene.new(40, 40)
  scene.blunt_disc(20, 20, 6, [20, 80, 120])
  scene.blunt_disc(20, 20, 3)
  expect clean(scene).rows == Scene.new(40, 40).rows(:rgb8)
}

test "specks whose fills overlap leave no trace" {
  var scene = Scene.new(40, 60)
  scene.blunt_disc(15, 25, 3)
  scene.blunt_disc(22, 30, 2)
  expect clean(scene).rows == Scene.new(40, 60).rows(:rgb8)
}

test "where two fills overlap, the speck whose bright pixels end lower is on top" {
  var scene = Scene.new(50, each(50, 140))
  for y in 0..scene.height {
    for x in 0..50 { scene.colours[y][x][1] += (7 * x + 13 * y + x * y) % 9 }
  }

  // The small speck's bright pixels end a row lower, though its bounds end a row higher.
  (large_x, small_x) = each((20, 28), (28, 20))
  scene.blunt_disc(large_x, 30, 4)
  scene.blunt_disc(small_x, 34, 1)

  // Protecting one speck leaves the other's fill as it would be.
  large_alone = clean(scene, protected_regions: [pixel_at(if small_x > 24 { 32 } else { 16 }, 34)])
  small_alone = clean(scene, protected_regions: [pixel_at(large_x, 25)])
  expect large_alone.specks.map(speck => speck.bounds.bottom) == [40]
  expect small_alone.specks.map(speck => speck.bounds.bottom) == [39]

  // Both fills cover these pixels, and neither speck's bright pixels do.
  expect column_24(clean(scene)) == column_24(small_alone)
  expect column_24(large_alone) != column_24(small_alone)
  expect column_24(large_alone) != column_24(Cleaned { rows: scene.rows(:rgb8) })
}

test "a bright or a dark stray in the ring leaves no dots" {
  (water, speck, stray) = each((60, 220, 220), (160, 250, 20))
  var scene = speck_in((_, _) => gray(water), gray(speck))
  scene.colours[60][89] = gray(stray)
  for pixel in fill_of(scene.rows(:gray8), :gray8) { expect (pixel.colour[0] - water).abs() <= 1 }
}

test "a stray near a smaller speck leaves no dots" {
  var scene = speck_in((_, _) => gray(60), gray(220), radius: 8)
  scene.colours[60][77] = gray(160)
  speck = Speck {
    bounds: Rect { left: 45, top: 45, right: 76, bottom: 76 },
    area: 197,
    roundness: 86,
  }

  for pixel in fill_of(scene.rows(:gray8), :gray8, speck) { expect 59 <= pixel.colour[0] <= 61 }
}

test "the tip of a fin in the ring doesn't colour the fill" {
  water: Colour = [10, 80, 130]
  var scene = speck_in((_, _) => water, gray(240))
  scene.block(Rect { left: 90, top: 59, right: 91, bottom: 62 }, [28, 32, 44])
  for pixel in fill_of(scene.rows(:rgb8), :rgb8) {
    for index, level in water { expect (pixel.colour[index] - level).abs() <= 1 }
  }
}

test "a stray leaves no dots in a 16-bit fill" {
  var scene = speck_in((_, _) => gray(60), gray(220))
  scene.colours[60][89] = gray(220)

  // With each byte twice, the water is 15,420, and the speck and the stray are 56,540.
  rows = scene.rows(:gray8).map(row => row.flat_map(byte => List.filled(2, byte)))
  for pixel in fill_of(rows, :gray16) { expect (Int(pixel.colour[0]) - 15_420).abs() <= 257 }
}

test "a fill follows the gradient past a stray" {
  var scene = speck_in((x, _) => gray(40 + x / 4), gray(220))
  scene.colours[60][89] = gray(160)
  for pixel in fill_of(scene.rows(:gray8), :gray8) {
    expect (pixel.colour[0] - (40 + pixel.x / 4)).abs() <= 2
  }
}

test "a fill has the water's grain, and not a stray's" {
  var scene = speck_in((x, y) => gray(56 + (7 * x + 13 * y + x * y) % 9), gray(220))
  scene.colours[60][89] = gray(200)
  levels = fill_of(scene.rows(:gray8), :gray8).map(pixel => Int(pixel.colour[0]))
  for level in levels { expect 48 <= level <= 72 }

  // The corners of the bounds aren't filled, so this only measures the rows and columns between.
  middle = List.filled_by(35 * 35, at => F64(levels[(10 + at / 35) * 55 + 10 + at % 35]))
  mean = middle.sum() / F64(middle.size)
  expect (middle.sum(level => (level - mean).powi(2)) / F64(middle.size)).sqrt() >= 1.5
}

test "a sunbeam in smooth water leaves no dots in a fill" {
  // The beam runs diagonally through the speck. No pixel is over a level from the one beside it.
  scene = speck_in((x, y) => gray(80 + max(15 - (x + y - 120).abs() / 2, 0)), gray(230))
  levels = fill_of(scene.rows(:gray8), :gray8).map(pixel => Int(pixel.colour[0]))

  // The corners of the bounds aren't filled, so this only looks at the rows and columns between.
  middle = List.filled_by(34 * 34, at => (10 + at / 34) * 55 + 10 + at % 34)
  expect (middle.map(at => (levels[at + 1] - levels[at]).abs()).max() else 0) <= 3
}

test "strays in a sunbeam leave no dots" {
  strays: List<(Int, Int, Int)> =
    each([], [(81, 60, 76)], [(60, 39, 51)], [(60, 39, 51), (60, 81, 51)])
  var scene = speck_in((x, _) => gray(beam_at(x)), gray(220), radius: 10)
  for (x, y, level) in strays { scene.colours[y][x] = gray(level) }
  for level in greens_in_beam(scene.rows(:gray8), :gray8) { expect 62 <= level <= 65 }
}

test "a stray in the green of a 16-bit sunbeam leaves no dots" {
  var scene = speck_in((x, _) => [10, beam_at(x), 130], gray(220), radius: 10)
  scene.colours[60][81][1] = 76
  rows = scene.rows(:rgb8).map(row => row.flat_map(byte => List.filled(2, byte)))
  for green in greens_in_beam(rows, :rgb16) { expect 15_934 <= green <= 16_705 }
}

test "a grainy sunbeam with a stray still gives a grainy fill" {
  var scene =
    speck_in((x, y) => gray(beam_at(x) + (7 * x + 13 * y + x * y) % 9 - 4), gray(220), radius: 10)
  scene.colours[60][81] = gray(90)
  levels = greens_in_beam(scene.rows(:gray8), :gray8).map(level => F64(level))
  mean = levels.sum() / F64(levels.size)
  expect (levels.sum(level => (level - mean).powi(2)) / F64(levels.size)).sqrt() >= 1.5
}
