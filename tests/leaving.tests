// Tests the list of blobs that were left, with each one's reason and row.

import /src/judge { LeftBlob, Reason }
import /src/photo { Format, Rect }
import /src/scenes { Colour, Scene, gray, pixel_at, rect }
import /src/settings { Settings }
import ./cleaning { Cleaned, clean, clean_gray, unchanged }
import ./specks {
  big_speck_entry, entry, even_water, small_speck_entry, small_speck_left_as, speck_in,
  with_big_speck, with_small_speck,
}

// The fish is just small enough to fit in the glow of its own spot.
fn spotted_fish(water: Colour = gray(60), fish: Colour = gray(10), spot: Int = 220) -> Scene {
  var scene = speck_in((_, _) => water, fish, radius: 11)
  scene.disc(60, 60, 6, gray(spot))
  scene
}

fn fish_beside_big_speck(fish: Rect = rect(78, 59, 86, 62), level: Int = 10) -> Scene {
  var scene = with_big_speck(even_water())
  scene.block(fish, gray(level))
  scene
}

fn spot_left_as(reason: Reason) -> List<(Int, LeftBlob)> {
  [(54, entry(rect(54, 54, 67, 67), 113, 85, reason))]
}

test "a streak is left as long, and a blob under min_area isn't listed" {
  var kept = Scene.new(121, 400, gray(60))
  kept.block(rect(30, 90, 50, 92), gray(220))
  kept.block(rect(20, 20, 22, 21), gray(220))
  scene = with_small_speck(kept)
  streak = (90, entry(rect(30, 90, 50, 92), 40, 12, :long))
  expect clean_gray(scene, Settings { min_area: each(3, 40) })
    == Cleaned { rows: kept.rows(:gray8), specks: [small_speck_entry], left: [streak] }
  expect clean_gray(scene, Settings { min_area: 41 }).left.is_empty()
}

test "a disc that's wider than max_size is left as large" {
  var scene = even_water()
  scene.disc(60, 60, 20, gray(220))
  expect clean_gray(scene).left == [(40, entry(rect(40, 40, 81, 81), 1257, 95, :large))]
  expect clean_gray(scene, Settings { max_size: 41 }).left.is_empty()
  expect clean_gray(scene, Settings { max_size: 41 }).rows == even_water().rows(:gray8)
}

test "a streak that's wider than max_size is left as large, unless it's under min_area" {
  var scene = even_water()
  scene.block(rect(30, 90, 80, 92), gray(220))
  expect clean_gray(scene).left == [(90, entry(rect(30, 90, 80, 92), 100, 5, :large))]
  expect clean_gray(scene, Settings { min_area: 101 }).left.is_empty()
}

test "a U is left as one blob" {
  var scene = even_water()
  scene.paint(gray(220), (x, y) => x is 50 | 70 and 50 <= y <= 70 or y == 70 and 50 <= x <= 70)
  expect clean_gray(scene).left == [(50, entry(rect(50, 50, 71, 71), 61, 9, :long))]
}

test "a speck in checkered water is left as rough, even in a protected region" {
  scene = speck_in((x, y) => gray(if (x + y) % 2 == 1 { 70 } else { 50 }), gray(220), radius: 5)
  expect clean_gray(scene).left == small_speck_left_as(:rough)
  expect clean_gray(scene, protected_regions: [pixel_at(50, 50)]).left
    == small_speck_left_as(:rough)
  expect clean_gray(scene, Settings { max_roughness: 10 }).left.is_empty()
  expect clean_gray(scene, Settings { max_roughness: 10 }).specks == [small_speck_entry]
}

test "a dim speck in a pale patch is left as faint" {
  var scene = even_water()
  scene.disc(60, 60, 16, gray(72))
  scene.disc(60, 60, 5, gray(85))
  expect clean_gray(scene).left == small_speck_left_as(:faint)
  expect clean_gray(scene, Settings { min_contrast: 13 }).specks == [small_speck_entry]
}

test "a speck in brown water is left as red" {
  scene = with_small_speck(Scene.new(121, 121, [90, 60, 50]))
  expect clean(scene, Settings {}, :rgb8).left == small_speck_left_as(:red)
  expect clean(scene, Settings { max_redness: 30 }).specks == [small_speck_entry]
}

test "a speck that stays whole for a rectangle or the mask is left as protected" {
  var scene = with_small_speck(even_water())
  expect clean_gray(scene).left.is_empty()
  expect clean_gray(scene, protected_regions: [pixel_at(50, 50)]).left
    == small_speck_left_as(:protected)

  scene.mask((x, y) => x == 66 and y == 61)
  expect clean_gray(scene).left == small_speck_left_as(:protected)
  expect clean_gray(scene, protected_regions: [pixel_at(50, 50)]).left
    == small_speck_left_as(:protected)
}

test "a speck whose ring is mostly masked is left as crowded" {
  var scene = with_small_speck(even_water())
  scene.mask((x, y) => not (52 <= y <= 68 and x <= 68))
  expect clean_gray(scene).left == small_speck_left_as(:crowded)
}

test "a speck that's all masked is in neither list" {
  var scene = with_small_speck(even_water())
  scene.mask((x, y) => (x - 60).pow(2) + (y - 60).pow(2) <= 25)
  expect clean_gray(scene) == unchanged(scene, left: [])
}

test "a blob is listed as left even if a neighbour's fill covers it" {
  var scene = with_small_speck(even_water())
  scene.block(rect(68, 58, 69, 63), gray(220))
  line = (58, entry(rect(68, 58, 69, 63), 5, 25, :long))
  expect clean_gray(scene)
    == Cleaned { rows: even_water().rows(:gray8), specks: [small_speck_entry], left: [line] }
}

test "a rope comes with its first row if that's still held, and otherwise with the next to go" {
  // The last three reach the end of the photograph, whose last push gives up rows 226 to 399.
  (top, bottom, y) = each(
    (10, 141, 10),
    (10, 142, 11),
    (0, 300, 169),
    (226, 400, 226),
    (225, 400, 226),
    (0, 400, 226),
  )
  var scene = Scene.new(30, 400, gray(60))
  bounds = rect(14, top, 15, bottom)
  scene.block(bounds, gray(220))
  expect clean_gray(scene).left == [(y, entry(bounds, u64(bottom - top), 0, :large))]
}

test "a small dark fish isn't erased with its spot, or with a speck beside it" {
  scene = if each(true, false) { spotted_fish() } else { fish_beside_big_speck() }
  cleaned = clean_gray(scene)
  expect cleaned.specks.is_empty() and cleaned.rows == scene.rows(:gray8)
}

test "a fish's spot is left as dark, unless max_roughness allows for the fish" {
  expect clean_gray(spotted_fish(), Settings { max_roughness: each(8, 12) }).left
    == spot_left_as(:dark)
  expect clean(spotted_fish(), Settings { max_roughness: 13 }, :gray8).rows
    == even_water().rows(:gray8)
}

test "a fish's spot is left as dark in every colour format" {
  format = each(:rgb8, :rgb16, :rgba8, Format.rgba16)
  scene = spotted_fish([10, 80, 130], fish: [28, 32, 44], spot: 240)
  expect clean(scene, Settings {}, format).left == spot_left_as(:dark)
  expect clean(scene, Settings {}, format).rows == scene.rows(format)
}

test "a spot that's both protected and dark is left as protected" {
  var scene = spotted_fish()
  expect clean_gray(scene, protected_regions: [pixel_at(48, 48)]).left == spot_left_as(:protected)

  scene.mask((x, y) => x == 67 and y == 60)
  expect clean_gray(scene).left == spot_left_as(:protected)
}

test "a speck is left as dark for three pixels that are over 32 levels darker than its ring" {
  (fish, level, is_dark) = each(
    (rect(78, 59, 86, 62), 10, true),
    (rect(78, 59, 86, 62), 27, true),
    (rect(78, 59, 86, 62), 28, false),
    (rect(78, 60, 81, 61), 10, true),
    (rect(78, 60, 80, 61), 10, false),
  )
  scene = fish_beside_big_speck(fish, level)
  if is_dark {
    expect clean_gray(scene)
      == unchanged(scene, [(45, entry(rect(45, 45, 76, 76), 709, 93, :dark))])
  } else {
    expect clean_gray(scene)
      == Cleaned { rows: even_water().rows(:gray8), specks: [big_speck_entry] }
  }
}

test "of two dots that begin and end in the same rows, a protected one is listed last" {
  (protected_x, dark_x) = each((30, 90), (90, 30))
  var scene = even_water()
  scene.disc(dark_x, 60, 9, gray(10))
  for x in [protected_x, dark_x] { scene.disc(x, 60, 5, gray(220)) }

  left = clean_gray(scene, protected_regions: [pixel_at(protected_x, 60)]).left
  expect left.map(((y, blob)) => (y, blob.reason)) == [(55, :dark), (55, :protected)]
}
