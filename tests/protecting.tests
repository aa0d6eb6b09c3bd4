// Tests protected regions and the mask, and the blobs that stay whole beside them.

import random
import /despeck { Remover }
import /src/band { CleanRow }
import /src/judge { Reason, Speck }
import /src/photo { Format, Rect }
import /src/scenes { Scene, gray, pixel_at, rect }
import /src/settings { Settings }
import ./cleaning { Cleaned, clean, clean_gray, push_all, unchanged }
import ./specks {
  big_speck_entry, entry, even_water, small_speck_entry, small_speck_left_as, speck_in,
  with_big_speck, with_small_speck,
}

fn masked_fish() -> Scene {
  var scene = even_water()
  scene.paint(gray(10), (x, _) => x >= 68)
  scene.disc(95, 60, 4, gray(220))
  scene.mask((x, _) => x >= 68, byte: 1)
  scene
}

// Returns the scene as 16-bit RGBA, with coral from row 68 down.
fn over_red_coral(scene: Scene) -> List<List<u8>> {
  List.filled_by(121, y => scene.colours[y].flat_map(colour => {
    var samples: List<Int> = [60_000, 20_000, 5000]
    if y < 68 { samples = colour.map(level => 257 * level) }
    samples.push(40_000)
    samples.flat_map(sample => u16(sample).le_bytes()[..].list())
  }))
}

test "a speck is left whole if one pixel of its bounds is protected" {
  var scene = Scene.new(40, 60)
  scene.blunt_disc(20, 30, 2)  // Its bounds are columns 15 to 25 of rows 25 to 35.
  left = each(14, 15, 25, 26)
  top = each(24, 25, 35, 36)
  cleaned = clean(scene, protected_regions: [pixel_at(left, top)])
  if 15 <= left <= 25 and 25 <= top <= 35 {
    expect cleaned.specks.is_empty() and cleaned.rows == scene.rows(:rgb8)
  } else {
    expect cleaned.specks.size == 1 and cleaned.rows == Scene.new(40, 60).rows(:rgb8)
  }
}

test "a speck that reaches a protected region stays whole beside one that's filled" {
  format = each(Format.all)
  var kept = Scene.new(60, 60)
  kept.blunt_disc(20, 30, 3)  // Its bounds begin with column 13.
  var scene = copy kept
  scene.blunt_disc(33, 30, 8)  // Its glow begins with column 18.

  left_side = Rect { left: 0, top: 0, right: 15, bottom: 60 }
  cleaned = clean(scene, Settings.standard(), format, [left_side])
  expect cleaned.specks.map(speck => speck.area) == [225]
  expect cleaned.rows == kept.rows(format)
}

test "a protected region is heeded at any height of a tall photograph" {
  y = each(120..136)
  var scene = Scene.new(40, 400)
  scene.blunt_disc(20, y + 128, 2)
  scene.blunt_disc(20, y, 2)
  regions = [pixel_at(20, y + 128 + 5), pixel_at(20, y - 5)]
  expect clean(scene, protected_regions: regions).specks.is_empty()
}

test "a protected region may reach far beyond the photograph" {
  var scene = Scene.new(40, 60)
  scene.blunt_disc(20, 10, 2)
  scene.blunt_disc(20, 50, 2)
  top_half = Rect {
    left: Int.min_value(),
    top: Int.min_value(),
    right: Int.max_value(),
    bottom: 30,
  }

  expect clean(scene, protected_regions: [top_half]).specks.map(speck => speck.bounds.top) == [45]
}

test "a fill goes around a masked pixel in its glow, whatever the format and the mask's byte" {
  format = each(Format.all)
  var scene = even_water()
  scene.colours[61][67] = gray(220)
  scene.mask((x, y) => x == 67 and y == 61, byte: each(1, 128, 255))
  expect clean(with_small_speck(scene), Settings.standard(), format)
    == Cleaned { rows: scene.rows(format), specks: [small_speck_entry] }
}

test "a masked fish keeps its spot, and the speck beside it is filled" {
  scene = with_small_speck(masked_fish())
  expect clean_gray(scene)
    == Cleaned { rows: masked_fish().rows(:gray8), specks: [small_speck_entry] }

  // Without the mask it's the other way round.
  expect clean_gray(Scene { ..scene, masks: Map() }).specks.map(speck => speck.area) == [49]
}

test "a protected region keeps its own rule beside a mask" {
  scene = with_small_speck(masked_fish())
  expect clean_gray(scene, protected_regions: [pixel_at(50, 50)])
    == unchanged(scene, small_speck_left_as(:protected))
}

test "a row that's refused for its mask changes nothing" {
  scene = with_small_speck(masked_fish())
  var remover = Remover.new(scene.photo(:gray8), Settings.standard(), [])
  var rows = List<CleanRow>()
  for y, pixels in scene.rows(:gray8) {
    if y == 60 {
      expect remover.push(pixels, List.filled(120, u8(255))) fails :wrong_size
      expect remover.push(pixels, List.filled(122, u8(255))) fails :wrong_size
    }

    rows.append(remover.push(pixels, scene.masks.get(y)))
  }

  expect Cleaned { rows: rows.map(row => row.pixels), specks: rows.flat_map(row => row.specks) }
    == clean_gray(scene)
}

test "a faint speck is filled the same, whatever is under the mask beside it" {
  is_grainy = each(false, true)
  water = speck_in(
    (x, y) => gray(if is_grainy { 56 + (7 * x + 13 * y + x * y) % 9 } else { 60 }),
    gray(80),
    radius: 5,
  )
  var rng = random.new(1), outside = List<Cleaned>()
  for (darkest, brightest) in [(10, 10), (250, 250), (0, 255)] {
    var scene = copy water
    scene.mask((x, _) => x >= 68)
    for edit row in scene.colours {
      for x in 68..121 { row[x] = gray(rng.between(darkest, brightest)) }
    }

    cleaned = clean_gray(scene)
    for y, row in scene.rows(:gray8) { expect cleaned.rows[y][68..] == row[68..] }
    outside.push(Cleaned { ..cleaned, rows: cleaned.rows.map(row => copy row[..68]) })
  }

  expect outside[0] == outside[1] and outside[0] == outside[2]
  expect outside[0].specks == [small_speck_entry]
  if not is_grainy {
    expect outside[0].rows == Scene.new(68, 121, gray(60)).rows(:gray8)
  }
}

test "a speck is left if the mask leaves less than a third of its ring" {
  // The first of these leaves 87 of the ring's 228 pixels, and the second 65.
  (reach, is_filled) = each((9, true), (8, false))
  var scene = with_small_speck(even_water())
  scene.mask((x, y) => x > 60 + reach or (y - 60).abs() > reach)
  filled = Cleaned { rows: even_water().rows(:gray8), specks: [small_speck_entry] }
  expect clean_gray(scene)
    == if is_filled { filled } else { unchanged(scene, small_speck_left_as(:crowded)) }
}

test "rows with a mask may follow rows without one" {
  var water = Scene.new(121, 121, [10, 80, 130])
  water.mask((_, y) => y >= 68)
  remover = Remover.new(water.photo(:rgba16), Settings.standard(), [])
  rows = over_red_coral(with_small_speck(water, 240))
  expect push_all(remover, rows, water.masks)
    == Cleaned { rows: over_red_coral(water), specks: [small_speck_entry] }
  expect push_all(remover, rows).specks.is_empty()
}

test "a speck that meets a masked pixel at a corner is left" {
  var scene = with_small_speck(even_water())
  scene.mask((x, y) => x == 66 and y == 61)
  expect clean_gray(scene) == unchanged(scene, small_speck_left_as(:protected))
}

test "a speck is left just if a bright pixel is next to the mask, even at an edge" {
  (centre_x, centre_y) = each((3, 3), (15, 30), (26, 56))
  (column, row) = (centre_x + each(-5..6), centre_y + each(-5..6))

  // The disc is hollow, so its octagon holds pixels that are next to no bright one.
  var scene = Scene.new(30, 60)
  scene.blunt_disc(centre_x, centre_y, 3)
  scene.block(
    Rect { left: centre_x - 1, top: centre_y - 1, right: centre_x + 2, bottom: centre_y + 2 },
    scenes.water,
  )
  scene.mask((x, y) => x == column and y == row)

  var is_next = false
  for y, colours in scene.colours {
    for x, colour in colours {
      distance = max((x - column).abs(), (y - row).abs())
      if colour == scenes.white and distance == 1 { is_next = true }
    }
  }

  is_masked = not scene.masks.is_empty()
  expect clean(scene).specks.size == if is_masked and is_next { 0 } else { 1 }
}

test "a speck that touches the mask stays whole beside one that's filled" {
  var kept = even_water()
  kept.disc(47, 60, 3, gray(220))
  kept.mask((x, y) => x == 43 and y == 60)
  var scene = copy kept
  scene.disc(60, 60, 8, gray(220))

  filled = Speck { bounds: rect(45, 45, 76, 76), area: 197, roundness: 86 }
  whole = (57, entry(rect(44, 57, 51, 64), 29, 75, :protected))
  expect clean_gray(scene) == Cleaned { rows: kept.rows(:gray8), specks: [filled], left: [whole] }
}

test "a speck is filled around a dark fish that's masked" {
  var kept = even_water()
  kept.block(rect(78, 59, 86, 62), gray(10))
  kept.mask((x, y) => 78 <= x <= 85 and 59 <= y <= 61)
  scene = with_big_speck(kept)
  expect clean_gray(scene) == Cleaned { rows: kept.rows(:gray8), specks: [big_speck_entry] }
}

test "the tip of a masked subject stays whole beside a speck, whatever it's left for" {
  var kept = even_water()
  is_round = each(true, false)
  if is_round {
    kept.disc(80, 60, 2, gray(220))
  } else {
    kept.block(rect(78, 60, 83, 61), gray(220))
  }

  var scene = with_big_speck(kept)
  scene.mask((x, _) => x >= 83)
  round_tip = (58, entry(rect(78, 58, 83, 63), 13, 66, :crowded))
  long_tip = (60, entry(rect(78, 60, 83, 61), 5, 25, :long))
  tip = if is_round { round_tip } else { long_tip }
  expect clean_gray(scene)
    == Cleaned { rows: kept.rows(:gray8), specks: [big_speck_entry], left: [tip] }

  // A column farther off, the mask doesn't touch it.
  scene.mask((x, _) => x == 83, byte: 0)
  expect clean_gray(scene)
    == Cleaned { rows: even_water().rows(:gray8), specks: [big_speck_entry], left: [tip] }
}

test "a rough dot across the edge of a protected region stays whole beside a speck" {
  var kept = even_water()
  kept.disc(86, 60, 3, gray(220))
  kept.block(rect(93, 56, 96, 65), gray(0))
  scene = with_big_speck(kept)

  right_side = rect(88, 0, 121, 121)
  dot = (57, entry(rect(83, 57, 90, 64), 29, 75, :rough))
  expect clean_gray(scene, protected_regions: [right_side])
    == Cleaned { rows: kept.rows(:gray8), specks: [big_speck_entry], left: [dot] }
}

test "a speck inside a blob that stays whole is listed, though nothing changes" {
  var cup = even_water()
  cup.paint(gray(220), (x, y) => x is 42 | 78 and 42 <= y <= 78 or y == 78 and 42 <= x <= 78)
  var scene = copy cup
  scene.disc(60, 60, 2, gray(220))
  unmasked = Cleaned {
    rows: cup.rows(:gray8),
    specks: [Speck { bounds: rect(55, 55, 66, 66), area: 13, roundness: 66 }],
    left: [(42, entry(rect(42, 42, 79, 79), 109, 5, :long))],
  }

  expect clean_gray(scene) == unmasked

  scene.mask((x, y) => x == 41 and y == 41)
  expect clean_gray(scene) == Cleaned { ..unmasked, rows: scene.rows(:gray8) }
}

test "a line that touches the mask stays whole beside a speck, unless it's large" {
  (top, reason, kept_until) = each((21, Reason.long, 61), (20, Reason.large, 41))
  line = rect(80, top, 81, 61)
  var scene = with_big_speck(even_water()), kept = even_water()
  scene.block(line, gray(120))
  scene.mask((x, y) => x == 80 and y == top - 1)
  kept.block(Rect { ..line, bottom: kept_until }, gray(120))
  expect clean_gray(scene) == Cleaned {
    rows: kept.rows(:gray8),
    specks: [big_speck_entry],
    left: [(top, entry(line, u64(61 - top), 3, reason))],
  }
}

test "the tip of a masked subject is painted over if it's under min_area" {
  var kept = even_water()
  tip = rect(81, 60, 83, 61)
  kept.block(tip, gray(220))
  kept.mask((x, _) => x >= 83)
  scene = with_big_speck(kept)
  expect clean_gray(scene) == Cleaned { rows: even_water().rows(:gray8), specks: [big_speck_entry] }
  expect clean_gray(scene, Settings { min_area: 2 }) == Cleaned {
    rows: kept.rows(:gray8),
    specks: [big_speck_entry],
    left: [(60, entry(tip, 2, 63, :crowded))],
  }
}
