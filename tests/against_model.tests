// Cleans random scenes, and compares what comes out with what the slow model says.

import random
import sim
import /despeck { Remover }
import /src/photo { Format, Rect }
import /src/scenes { Colour, Scene, as_stored, pixel_at }
import /src/settings { Settings }
import ./cleaning { Cleaned, push_all }
import ./model { predict }
import ./random_scenes {
  random_colour, random_rect, random_scene, random_settings, random_stray,
  rows_with_random_low_bytes, with_random_mask,
}

type MaxSize = Int where 1 <= it <= 7
type LargeMaxSize = Int where 8 <= it <= 48

fn expect_as_modelled(
  scene: Scene,
  background: Colour,
  format: Format,
  settings: Settings,
  protected_regions: [Rect],
) {
  before = rows_with_random_low_bytes(scene, format)
  remover = Remover.new(scene.photo(format), settings, protected_regions)
  Cleaned { rows: after, specks, left } = push_all(remover, before, scene.masks)
  predicted = predict(scene, settings, protected_regions)

  expect after.size == scene.height and specks.size == predicted.changes.size
  for change in predicted.changes { expect specks.has(change.speck) }

  expect left.size == predicted.left.size
  for entry in predicted.left {
    expect left.count(each => each == entry) == predicted.left.count(each => each == entry)
  }

  water = predicted.changes.map(change => change.water_levels(scene, background))
  alone = predicted.changes.map(change => change.painted_alone(before, format))
  for (x, y) in scene.all_pixels() {
    was = before[y].chunk(x, format.pixel_size)
    now = after[y].chunk(x, format.pixel_size)
    painters = predicted.on_top_at((x, y))
    if painters.is_empty() {
      expect now == was
      continue
    }

    alpha_at = format.colours * format.sample_size
    expect now[alpha_at..] == was[alpha_at..]
    expect painters.any(painter => [0, 1, 2].first_items(format.colours).all(index => {
      levels = water[painter][index]
      levels.start <= now[(index + 1) * format.sample_size - 1] < levels.end
    }))

    expect painters.any(painter => {
      top = predicted.changes[painter].speck.bounds.top
      now == alone[painter][y - top].chunk(x, format.pixel_size)
    })
  }
}

fn expect_as_modelled_with_any_settings(scene: Scene, max_size: Int) {
  format = sim.one_of(Format.all)
  protected_regions = List.filled_by(Sim.below(3), _ => random_rect(scene, 12, 12))
  settings = random_settings(max_size)
  colours = scene.colours.map(row => row.map(colour => as_stored(colour, format)))
  background = as_stored(scenes.water, format)
  expect_as_modelled(Scene { ..scene, colours }, background, format, settings, protected_regions)
}

test "streaming gives what the model finds in the whole photograph" (max_size: MaxSize) {
  set_time_limit(120s)
  scene = random_scene(1 + Sim.below(32), 1 + Sim.below(110), max_size)
  expect_as_modelled_with_any_settings(scene, max_size)
}

test "a photograph that's hundreds of pixels wide is cleaned as modelled" (max_size: MaxSize) {
  set_time_limit(300s)
  scene = random_scene(33 + Sim.below(300), 1 + Sim.below(50), max_size)
  expect_as_modelled_with_any_settings(scene, max_size)
}

test "large specks in a tall photograph are cleaned as modelled" (max_size: LargeMaxSize) {
  set_time_limit(300s)
  var scene = random_scene(1 + Sim.below(3 * max_size), 5 * max_size + 14, max_size)

  // This is about as large as a speck can be, and has a neighbour about as far down as can matter.
  (x, y) = (Sim.below(scene.width), Sim.below(2 * max_size))
  scene.blunt_disc(x, y, max_size / 2 - Sim.below(2))
  scene.blunt_disc(x, y + 5 * max_size / 3 + Sim.below(10), (max_size - 1) / 2)
  expect_as_modelled_with_any_settings(scene, max_size)
}

test "a photograph with a mask is cleaned as modelled" (max_size: MaxSize) {
  set_time_limit(300s)
  scene = random_scene(1 + Sim.below(100), 1 + Sim.below(80), max_size)
  expect_as_modelled_with_any_settings(with_random_mask(scene), max_size)
}

test "large specks with a mask are cleaned as modelled" (max_size: LargeMaxSize) {
  set_time_limit(300s)
  scene = random_scene(1 + Sim.below(3 * max_size), 5 * max_size + 14, max_size)
  expect_as_modelled_with_any_settings(with_random_mask(scene), max_size)
}

test "a huddle of specks, some of them protected, is cleaned as modelled" (
  max_size: LargeMaxSize,
  has_mask: Bool,
) {
  set_time_limit(300s)
  format = sim.one_of(Format.all)
  background = as_stored(scenes.water, format)
  var scene = Scene.new(2 * max_size, sim.one_of([2 * max_size, 6 * max_size + 14]), background)

  // Each small dot lies about where the large one's glow ends, on any side of it.
  radius = (max_size - 1) / 2 - Sim.below(2)
  (x, y) = (Sim.below(scene.width), Sim.below(2 * max_size))
  scene.blunt_disc(x, y, radius, [255; 3])
  var protected_regions = List<Rect>()
  for _ in 0..4 {
    angle = F64(Sim.below(360)).to_radians()
    distance = F64(radius + max_size / 3 + Sim.below(5))
    left = x + (distance * angle.cos()).to_int_clamped(-99, 99)
    top = y + (distance * angle.sin()).to_int_clamped(-99, 99)
    scene.blunt_disc(left, top, 1 + Sim.below(3), [255; 3])

    // This pixel is beyond the dot, and so is often outside the large one's bounds.
    (column, row) = (left + 3 * (left - x).sign(), top + 3 * (top - y).sign())
    if Sim.below(3) > 0 {
      protected_regions.push(pixel_at(column, row))
    } else if has_mask {
      scene.mask((a, b) => a == column and b == row)
    }
  }

  expect_as_modelled(scene, background, format, Settings { max_size }, protected_regions)
}

test "a speck among tips of the subject is cleaned as modelled" (max_size: LargeMaxSize) {
  set_time_limit(300s)
  format = sim.one_of(Format.all)
  background = as_stored(scenes.water, format)
  var scene = Scene.new(3 * max_size, sim.one_of([3 * max_size, 6 * max_size + 14]), background)
  (x, y) = (max_size + Sim.below(max_size), max_size + Sim.below(max_size))
  radius = (max_size - 1) / 2
  scene.blunt_disc(x, y, radius, [255; 3])

  // Each tip begins in the speck's glow and points away from it, and may be too long or too short
  // to count. The subject is just beyond its end, or a little farther.
  var protected_regions = List<Rect>()
  for _ in 0..1 + Sim.below(3) {
    (step_x, step_y) = sim.one_of([(1, 0), (0, 1), (-1, 0), (0, -1), (1, 1), (1, -1), (-1, -1)])
    start = radius + 2 + Sim.below(max_size / 3)
    end = start + sim.one_of([2, 3, max_size / 3, max_size, max_size + 1])
    thickness = Sim.below(2)
    for along in start..end {
      scene.blunt_disc(x + along * step_x, y + along * step_y, thickness, [255; 3])
    }

    reach = end + thickness + Sim.below(3) - 1
    (column, row) = (x + reach * step_x, y + reach * step_y)
    if Sim.below(2) == 0 {
      protected_regions.push(pixel_at(column, row))
    } else {
      scene.mask((a, b) => a == column and b == row)
    }
  }

  settings = Settings { max_size, max_roughness: sim.one_of([8, 255]) }
  expect_as_modelled(scene, background, format, settings, protected_regions)
}

test "a speck with dark pixels in or near it is cleaned as modelled" (
  max_size: LargeMaxSize,
  has_mask: Bool,
) {
  set_time_limit(120s)
  format = sim.one_of(Format.all)
  background = as_stored([100, 130, 160], format)
  var scene = Scene.new(1 + Sim.below(2 * max_size), 1 + Sim.below(3 * max_size), background)
  (x, y) = (Sim.below(scene.width), Sim.below(scene.height))
  radius = (max_size - 1) / 2 - Sim.below(3)
  scene.blunt_disc(x, y, radius, [255; 3])

  // The water's brightness is 130. Each pixel is about as dark as the limit, and lies anywhere from
  // the speck's centre to its ring.
  max_roughness = Sim.below(20)
  places = scene.pixels_near(x, y, radius + max_size / 3 + 3)
  for _ in 0..Sim.below(9) {
    (column, row) = sim.one_of(places)
    drop = 4 * max_roughness + sim.one_of([0, 1, 1, 10])
    scene.colours[row][column] = [130 - drop; 3]
    if has_mask and Sim.below(3) == 0 { scene.mask((a, b) => a == column and b == row) }
  }

  protected_regions = List.filled_by(Sim.below(4) / 3, _ => random_rect(scene, 3, 3))
  settings = Settings { max_size, max_roughness }
  expect_as_modelled(scene, background, format, settings, protected_regions)
}

test "what's under the mask makes no difference outside it" (max_size: MaxSize) {
  set_time_limit(120s)
  format = sim.one_of(Format.all)
  scene = with_random_mask(random_scene(1 + Sim.below(100), 1 + Sim.below(80), max_size))
  protected_regions = List.filled_by(Sim.below(3), _ => random_rect(scene, 12, 12))
  remover = Remover.new(scene.photo(format), random_settings(max_size), protected_regions)
  var expected = push_all(remover, scene.rows(format), scene.masks)

  // The other photograph has new bytes in each masked pixel, and they're all that differs after.
  var other = scene.rows(format), rng = random.new(Sim.below(1 << 30))
  for (x, y) in scene.all_pixels().filter(pixel => scene.is_masked(pixel)) {
    for at in x * format.pixel_size..(x + 1) * format.pixel_size {
      other[y][at] = u8(rng.below(256))
      expected.rows[y][at] = other[y][at]
    }
  }

  expect push_all(remover, other, scene.masks) == expected
}

test "a few strays in even water never show in a fill" (max_size: MaxSize, has_mask: Bool) {
  set_time_limit(120s)
  format = sim.one_of(Format.all)
  background = random_colour(format, 170)
  var scene = Scene.new(1 + Sim.below(30), 1 + Sim.below(30), background)
  for _ in 0..1 + Sim.below(3) {
    scene.blunt_disc(Sim.below(scene.width), Sim.below(scene.height), Sim.below(4), [255; 3])
  }

  if has_mask { scene = with_random_mask(scene) }

  settings = Settings {
    max_size,
    min_area: 1 + Sim.below(3),
    max_roughness: sim.one_of([8, 255]),
    max_redness: 255,
  }

  // Each ring gets up to a twentieth of strays, either scattered or in a clump.
  for change in predict(scene, settings).changes {
    (x, y) = sim.one_of(change.ring)
    is_clump = Sim.below(2) == 0
    places = change.ring.sorted_by(pixel => if is_clump {
      (pixel.0 - x).pow(2) + (pixel.1 - y).pow(2)
    } else {
      Sim.below(1000)
    })

    for (column, row) in places.first_items(max(places.size / 20 - Sim.below(2), 0)) {
      scene.colours[row][column] = random_stray(format, background)
    }
  }

  expect_as_modelled(scene, background, format, settings, [])
}
