// Compares the library with a slow model that sees the whole photograph at once. The model follows
// the rules in README.md and NOTES.md, and calls nothing of the library's to find specks and rings.
// It only borrows Fill, to tell which bytes a given ring makes.

import math { pi }
import random
import sim
import ./despeck { Remover }
import ./src/fill { Fill }
import ./src/judge { LeftBlob, Reason, Speck }
import ./src/outline { Outline, Span }
import ./src/photo { Format, Rect }
import ./src/scenes { Colour, Scene, pixel_at }
import ./src/settings { Settings }
import ./src/water { Sample }
import ./tests/cleaning { Cleaned, push_all }

type Pixel = (Int, Int)

fn Scene.pixels_near(self, x: Int, y: Int, reach: Int) -> List<Pixel> {
  var pixels = List<Pixel>()
  for row in max(y - reach, 0)..min(y + reach + 1, @height) {
    for column in max(x - reach, 0)..min(x + reach + 1, @width) { pixels.push((column, row)) }
  }

  pixels
}

fn Scene.all_pixels(self) -> List<Pixel> { @pixels_near(0, 0, @width + @height) }

fn Scene.is_masked(self, pixel: Pixel) -> Bool {
  @masks.get(pixel.1) is some(mask) and mask[pixel.0] != 0
}

fn Scene.brightness(self, pixel: Pixel) -> Int {
  [red, green, blue] = @colours[pixel.1][pixel.0]
  (red + 2 * green + blue) / 4
}

// Returns whether the mean brightness of `pixels` is at least `contrast` above that of `others`.
fn Scene.outshines(self, pixels: [Pixel], others: [Pixel], contrast: Int) -> Bool {
  pixels.sum(pixel => @brightness(pixel) - contrast) * others.size
    >= others.sum(pixel => @brightness(pixel)) * pixels.size
}

// Returns the total of the unmasked pixels above and to the left of each pixel's top left corner.
fn Scene.corner_totals(self, value_of: fn(Pixel) -> Int) -> List<List<Int>> {
  var totals = List.filled(@height + 1, List.filled(@width + 1, 0))
  for (x, y) in @all_pixels() {
    value = if @is_masked((x, y)) { 0 } else { value_of((x, y)) }
    totals[y + 1][x + 1] = totals[y][x + 1] + totals[y + 1][x] - totals[y][x] + value
  }

  totals
}

fn Scene.bright_pixels(self, settings: Settings) -> List<Pixel> {
  totals = @corner_totals(pixel => @brightness(pixel))
  counts = @corner_totals(_ => 1)
  reach = settings.max_size + 2
  @all_pixels().filter(((x, y)) => {
    (left, right) = (max(x - reach, 0), min(x + reach + 1, @width))
    (top, bottom) = (max(y - reach, 0), min(y + reach + 1, @height))
    total = totals[bottom][right] - totals[bottom][left] - totals[top][right] + totals[top][left]
    count = counts[bottom][right] - counts[bottom][left] - counts[top][right] + counts[top][left]
    not @is_masked((x, y)) and (@brightness((x, y)) - settings.min_contrast) * count >= total
  })
}

fn Scene.blobs(self, settings: Settings) -> List<List<Pixel>> {
  var unvisited = Set.of(@bright_pixels(settings))
  var blobs = List<List<Pixel>>()
  for seed in unvisited.keys() {
    var blob = List<Pixel>(), to_visit: List<Pixel> = [seed]
    while to_visit.pop() is some(pixel) {
      if not unvisited.has(pixel) { continue }
      unvisited.swap_remove(pixel)
      blob.push(pixel)
      to_visit.append(@pixels_near(pixel.0, pixel.1, 1))
    }

    if not blob.is_empty() { blobs.push(blob) }
  }

  blobs
}

// Returns the least and the greatest of a * x + b * y.
fn extent(blob: [Pixel], a: Int, b: Int) -> (Int, Int) {
  values = blob.map(((x, y)) => a * x + b * y).sorted()
  (values[0], values[values.size - 1])
}

fn steps_across(blob: [Pixel], a: Int, b: Int) -> Int {
  extent(blob, a, b).1 - extent(blob, a, b).0
}

fn size_of(blob: [Pixel]) -> Int { max(steps_across(blob, 1, 0), steps_across(blob, 0, 1)) + 1 }

fn roundness_of(blob: [Pixel]) -> Int {
  diagonal = F64(max(steps_across(blob, 1, 1), steps_across(blob, 1, -1))) / F64(2).sqrt() + 1.0
  diameter = max(F64(size_of(blob)), diagonal)
  (400.0 * F64(blob.size) / (pi * diameter * diameter)).to_int_clamped(0, 100)
}

fn glow_of(blob: [Pixel]) -> Int { 2 + size_of(blob) / 3 }

// Returns the pixels of the octagon that holds a blob, this much glow and `extra` pixels more.
fn Scene.octagon(self, blob: [Pixel], glow: Int, extra: Int = 0) -> List<Pixel> {
  var pixels = @pixels_near(blob[0].0, blob[0].1, size_of(blob) + glow + extra)
  for (a, b) in [(1, 0), (0, 1), (1, 1), (1, -1)] {
    margin = if a * b == 0 { glow + extra } else { glow * 3 / 2 + extra * 3 / 2 }
    (low, high) = extent(blob, a, b)
    pixels.retain(((x, y)) => low - margin <= a * x + b * y <= high + margin)
  }

  pixels
}

// `ring` leaves out what's hidden or masked.
data Change { speck: Speck, blob: List<Pixel>, painted: Set<Pixel>, ring: List<Pixel> }

fn Change.last_row(self) -> Int { extent(@blob, 0, 1).1 }

fn Scene.touches_subject(self, blob: [Pixel], bounds: Rect, regions: [Rect]) -> Bool {
  blob.any(((x, y)) => @pixels_near(x, y, 1).any(pixel => @is_masked(pixel)))
    or regions.any(region => {
      max(bounds.left, region.left) < min(bounds.right, region.right)
        and max(bounds.top, region.top) < min(bounds.bottom, region.bottom)
    })
}

fn Scene.stays_whole(self, blob: [Pixel], reason: Reason, regions: [Rect]) -> Bool {
  reason == :protected or reason != :large and @touches_subject(blob, bounds_of(blob), regions)
}

fn bounds_of(pixels: [Pixel]) -> Rect {
  (left, last_column) = extent(pixels, 1, 0)
  (top, last_row) = extent(pixels, 0, 1)
  Rect { left, top, right: last_column + 1, bottom: last_row + 1 }
}

fn entry_for(blob: [Pixel], reason: Reason) -> LeftBlob {
  LeftBlob { bounds: bounds_of(blob), area: u64(blob.size), roundness: roundness_of(blob), reason }
}

// All that the model says of a photograph.
data Prediction {
  changes: List<Change>,
  // Each blob that's left, after the y of the row that it comes with.
  left: List<(Int, LeftBlob)>,
  // No fill may change these.
  kept: Set<Pixel>,
}

fn predict(scene: Scene, settings: Settings, regions: [Rect] = []) -> Prediction {
  Verdicts { changes, left } = scene.verdicts(settings, regions)
  entries = left.map(((blob, reason)) => entry_for(blob, reason))

  var kept = Set.of(scene.all_pixels().filter(pixel => scene.is_masked(pixel)))
  for (blob, reason) in left {
    if scene.stays_whole(blob, reason, regions) { kept.extend(scene.octagon(blob, glow: 0)) }
  }

  Prediction {
    changes,
    left: entries.map(entry => (scene.row_for(entry, settings.max_size), entry)),
    kept,
  }
}

// Returns the indexes of the changes that a pixel may show, or none at all if it stays as it is.
// The speck that ends lowest is on top, and a tie is open.
fn Prediction.on_top_at(self, pixel: Pixel) -> List<Int> {
  if @kept.has(pixel) { return [] }

  var painters = List<Int>()
  for index, change in @changes {
    if holds(change.speck.bounds, pixel) and change.painted.has(pixel) { painters.push(index) }
  }

  lowest = painters.map(index => @changes[index].last_row()).max()
  painters.filter(index => @changes[index].last_row() == lowest)
}

data Verdicts { changes: List<Change>, left: List<(List<Pixel>, Reason)> }

fn Scene.verdicts(self, settings: Settings, regions: [Rect]) -> Verdicts {
  var dots = List<List<Pixel>>(), left = List<(List<Pixel>, Reason)>()
  for blob in @blobs(settings).filter(blob => blob.size >= settings.min_area) {
    if size_of(blob) > settings.max_size {
      left.push((blob, :large))
    } else if roundness_of(blob) < settings.min_roundness {
      left.push((blob, :long))
    } else {
      dots.push(blob)
    }
  }

  covered = Set.of(dots.flat_map(dot => @octagon(dot, glow_of(dot))))

  var changes = List<Change>()
  for dot in dots {
    painted = Set.of(@octagon(dot, glow_of(dot)))
    ring = @octagon(dot, glow_of(dot), 3).filter(pixel => not painted.has(pixel))
    clear = ring.filter(pixel => not covered.has(pixel) and not @is_masked(pixel))
    water = clear.map(((x, y)) => @colours[y][x])
    bounds = bounds_of(painted.keys())

    // These are darker than the ring's mean by more than 4 times `max_roughness`.
    ring_total = clear.sum(pixel => @brightness(pixel))
    dark_pixels = painted.keys().filter(pixel => {
      shortfall = ring_total - @brightness(pixel) * clear.size
      not @is_masked(pixel) and shortfall > 4 * settings.max_roughness * clear.size
    })

    faults: List<(Reason, Bool)> = [
      (:crowded, clear.is_empty() or clear.size * 3 < ring.size),
      (:faint, not @outshines(dot, clear, settings.min_contrast)),
      (:rough, is_rough(water, settings)),
      (:red, is_red(water, settings)),
      (:protected, @touches_subject(dot, bounds, regions)),
      (:dark, dark_pixels.size >= 3),
    ]

    if faults.first_where(((_, applies)) => applies) is some((reason, _)) {
      left.push((dot, reason))
    } else {
      speck = Speck { bounds, area: dot.size, roundness: roundness_of(dot) }
      changes.push(Change { speck, blob: dot, painted, ring: clear })
    }
  }

  Verdicts { changes, left }
}

fn totals_of(water: [Colour]) -> List<Int> {
  List.filled_by(3, index => water.sum(colour => colour[index]))
}

fn is_rough(water: [Colour], settings: Settings) -> Bool {
  (count, totals) = (water.size, totals_of(water))
  [0, 1, 2].any(
    index => water.sum(colour => (colour[index] * count - totals[index]).pow(2))
      > settings.max_roughness.pow(2) * count.pow(3)
  )
}

fn is_red(water: [Colour], settings: Settings) -> Bool {
  totals = totals_of(water)
  totals[0] > max(totals[1], totals[2]) + settings.max_redness * water.size
}

// Returns the row that an entry comes with. That's its first, unless that has come out by the time
// that the squares of the row below the blob are complete.
fn Scene.row_for(self, entry: LeftBlob, max_size: Int) -> Int {
  delay = 3 * (max_size + max_size / 3) + 14
  known_at = min(entry.bounds.bottom + max_size + 2, @height - 1)
  max(entry.bounds.top, known_at - delay)
}

// Returns the levels of each colour that a fill may have. Those are its ring's, less the strays if
// they're a twentieth of it or less. The model knows the water that the scene was drawn on.
fn Change.water_levels(self, scene: Scene, background: Colour) -> List<Span> {
  ring = @ring.map(((x, y)) => scene.colours[y][x])
  clear =
    ring.filter(colour => [0, 1, 2].all(index => (colour[index] - background[index]).abs() < 16))
  water = if (ring.size - clear.size) * 20 <= ring.size { clear } else { ring }
  List.filled_by(3, index => {
    levels = water.map(colour => colour[index]).sorted()
    span_of((levels[0], levels[levels.size - 1]))
  })
}

fn holds(rect: Rect, pixel: Pixel) -> Bool {
  rect.left <= pixel.0 < rect.right and rect.top <= pixel.1 < rect.bottom
}

fn random_rect(scene: Scene, width: Int, height: Int) -> Rect {
  left = Sim.below(scene.width + 2) - 2
  top = Sim.below(scene.height + 2) - 2
  Rect { left, top, right: left + 1 + Sim.below(width), bottom: top + 1 + Sim.below(height) }
}

// Each colour is at least 16 levels from all of the water's grain, even if just its green is kept.
const palette: List<Colour> = [
  scenes.white,
  scenes.white,
  [60, 110, 140],
  [200, 100, 20],
  [0, 0, 0],
]

// Grainy water with dots, blocks and long branches of several colours, which often touch.
fn random_scene(width: Int, height: Int, max_size: Int) -> Scene {
  var scene = Scene.new(width, height), rng = random.new(Sim.below(1 << 30))
  for edit row in scene.colours {
    for edit colour in row { colour[rng.below(3)] += rng.below(12) }
  }

  // Larger shapes need more room, or no ring would be water.
  for _ in 0..1 + width * height / max(200, 4 * max_size * max_size) {
    colour = sim.one_of(palette)
    match Sim.below(10) {
      0 => scene.block(random_rect(scene, 1, 60), colour)
      1 => scene.block(random_rect(scene, 20, 1), colour)
      2..=5 => scene.block(random_rect(scene, max_size + 1, max_size + 1), colour)
      else =>
        scene.blunt_disc(Sim.below(width), Sim.below(height), Sim.below(max_size / 2 + 1), colour)
    }
  }

  scene
}

type MaxSize = Int where 1 <= it <= 7
type LargeMaxSize = Int where 8 <= it <= 48

test "streaming gives what the model finds in the whole photograph" (max_size: MaxSize) {
  set_time_limit(120s)
  scene = random_scene(1 + Sim.below(32), 1 + Sim.below(110), max_size)
  expect_as_modelled_with_any_settings(scene, max_size)
}

test "a photograph that's hundreds of pixels wide is cleaned as modelled" (max_size: MaxSize) {
  set_time_limit(300s)
  scene = random_scene(33 + Sim.below(300), 1 + Sim.below(50), max_size)
  expect_as_modelled_with_any_settings(scene, max_size)
}

test "large specks in a tall photograph are cleaned as modelled" (max_size: LargeMaxSize) {
  set_time_limit(300s)
  var scene = random_scene(1 + Sim.below(3 * max_size), 5 * max_size + 14, max_size)

  // This is about as large as a speck can be, and has a neighbour about as far down as can matter.
  (x, y) = (Sim.below(scene.width), Sim.below(2 * max_size))
  scene.blunt_disc(x, y, max_size / 2 - Sim.below(2))
  scene.blunt_disc(x, y + 5 * max_size / 3 + Sim.below(10), (max_size - 1) / 2)
  expect_as_modelled_with_any_settings(scene, max_size)
}

// Masks some blocks, solid or ragged, and some lone pixels. A few rows get a mask that's all 0.
fn with_random_mask(take scene: Scene) -> Scene {
  var rng = random.new(Sim.below(1 << 30))
  for _ in 0..Sim.below(5) {
    scene.masks[Sim.below(scene.height)] = List.filled(scene.width, u8(0))
  }

  for _ in 0..Sim.below(4) {
    (block, share) = (random_rect(scene, 30, 40), sim.one_of([1.0, 1.0, 0.5, 0.1]))
    scene.mask((x, y) => holds(block, (x, y)) and rng.chance(share), u8(1 + Sim.below(255)))
  }

  share = sim.one_of([0.002, 0.02])
  scene.mask((_, _) => rng.chance(share))
  scene
}

test "a photograph with a mask is cleaned as modelled" (max_size: MaxSize) {
  set_time_limit(300s)
  scene = random_scene(1 + Sim.below(100), 1 + Sim.below(80), max_size)
  expect_as_modelled_with_any_settings(with_random_mask(scene), max_size)
}

test "large specks with a mask are cleaned as modelled" (max_size: LargeMaxSize) {
  set_time_limit(300s)
  scene = random_scene(1 + Sim.below(3 * max_size), 5 * max_size + 14, max_size)
  expect_as_modelled_with_any_settings(with_random_mask(scene), max_size)
}

test "a huddle of specks, some of them protected, is cleaned as modelled" (
  max_size: LargeMaxSize,
  has_mask: Bool,
) {
  set_time_limit(300s)
  format = sim.one_of(Format.all)
  background = as_stored(scenes.water, format)
  var scene = Scene.new(2 * max_size, sim.one_of([2 * max_size, 6 * max_size + 14]), background)

  // Each small dot lies about where the large one's glow ends, on any side of it.
  radius = (max_size - 1) / 2 - Sim.below(2)
  (x, y) = (Sim.below(scene.width), Sim.below(2 * max_size))
  scene.blunt_disc(x, y, radius, [255; 3])
  var protected_regions = List<Rect>()
  for _ in 0..4 {
    angle = F64(Sim.below(360)).to_radians()
    distance = F64(radius + max_size / 3 + Sim.below(5))
    left = x + (distance * angle.cos()).to_int_clamped(-99, 99)
    top = y + (distance * angle.sin()).to_int_clamped(-99, 99)
    scene.blunt_disc(left, top, 1 + Sim.below(3), [255; 3])

    // This pixel is beyond the dot, and so is often outside the large one's bounds.
    (column, row) = (left + 3 * (left - x).sign(), top + 3 * (top - y).sign())
    if Sim.below(3) > 0 {
      protected_regions.push(pixel_at(column, row))
    } else if has_mask {
      scene.mask((a, b) => a == column and b == row)
    }
  }

  expect_as_modelled(scene, background, format, Settings { max_size }, protected_regions)
}

test "a speck among tips of the subject is cleaned as modelled" (max_size: LargeMaxSize) {
  set_time_limit(300s)
  format = sim.one_of(Format.all)
  background = as_stored(scenes.water, format)
  var scene = Scene.new(3 * max_size, sim.one_of([3 * max_size, 6 * max_size + 14]), background)
  (x, y) = (max_size + Sim.below(max_size), max_size + Sim.below(max_size))
  radius = (max_size - 1) / 2
  scene.blunt_disc(x, y, radius, [255; 3])

  // Each tip begins in the speck's glow and points away from it, and may be too long or too short
  // to count. The subject is just beyond its end, or a little farther.
  var protected_regions = List<Rect>()
  for _ in 0..1 + Sim.below(3) {
    (step_x, step_y) = sim.one_of([(1, 0), (0, 1), (-1, 0), (0, -1), (1, 1), (1, -1), (-1, -1)])
    start = radius + 2 + Sim.below(max_size / 3)
    end = start + sim.one_of([2, 3, max_size / 3, max_size, max_size + 1])
    thickness = Sim.below(2)
    for along in start..end {
      scene.blunt_disc(x + along * step_x, y + along * step_y, thickness, [255; 3])
    }

    reach = end + thickness + Sim.below(3) - 1
    (column, row) = (x + reach * step_x, y + reach * step_y)
    if Sim.below(2) == 0 {
      protected_regions.push(pixel_at(column, row))
    } else {
      scene.mask((a, b) => a == column and b == row)
    }
  }

  settings = Settings { max_size, max_roughness: sim.one_of([8, 255]) }
  expect_as_modelled(scene, background, format, settings, protected_regions)
}

test "a speck with dark pixels in or near it is cleaned as modelled" (
  max_size: LargeMaxSize,
  has_mask: Bool,
) {
  set_time_limit(120s)
  format = sim.one_of(Format.all)
  background = as_stored([100, 130, 160], format)
  var scene = Scene.new(1 + Sim.below(2 * max_size), 1 + Sim.below(3 * max_size), background)
  (x, y) = (Sim.below(scene.width), Sim.below(scene.height))
  radius = (max_size - 1) / 2 - Sim.below(3)
  scene.blunt_disc(x, y, radius, [255; 3])

  // The water's brightness is 130. Each pixel is about as dark as the limit, and lies anywhere from
  // the speck's centre to its ring.
  max_roughness = Sim.below(20)
  places = scene.pixels_near(x, y, radius + max_size / 3 + 3)
  for _ in 0..Sim.below(9) {
    (column, row) = sim.one_of(places)
    drop = 4 * max_roughness + sim.one_of([0, 1, 1, 10])
    scene.colours[row][column] = [130 - drop; 3]
    if has_mask and Sim.below(3) == 0 { scene.mask((a, b) => a == column and b == row) }
  }

  protected_regions = List.filled_by(Sim.below(4) / 3, _ => random_rect(scene, 3, 3))
  settings = Settings { max_size, max_roughness }
  expect_as_modelled(scene, background, format, settings, protected_regions)
}

fn random_settings(max_size: Int) -> Settings {
  Settings {
    max_size,
    min_area: Sim.below(4),
    min_roundness: Sim.below(60),
    min_contrast: 5 + Sim.below(30),
    max_roughness: sim.one_of([3, 8, 30, 255]),
    max_redness: sim.one_of([0, 255]),
  }
}

fn expect_as_modelled_with_any_settings(scene: Scene, max_size: Int) {
  format = sim.one_of(Format.all)
  protected_regions = List.filled_by(Sim.below(3), _ => random_rect(scene, 12, 12))
  settings = random_settings(max_size)
  colours = scene.colours.map(row => row.map(colour => as_stored(colour, format)))
  background = as_stored(scenes.water, format)
  expect_as_modelled(Scene { ..scene, colours }, background, format, settings, protected_regions)
}

// A gray format keeps just the green.
fn as_stored(colour: Colour, format: Format) -> Colour {
  if format.colours == 1 { [colour[1]; 3] } else { colour }
}

test "what's under the mask makes no difference outside it" (max_size: MaxSize) {
  set_time_limit(120s)
  format = sim.one_of(Format.all)
  scene = with_random_mask(random_scene(1 + Sim.below(100), 1 + Sim.below(80), max_size))
  protected_regions = List.filled_by(Sim.below(3), _ => random_rect(scene, 12, 12))
  remover = Remover.new(scene.photo(format), random_settings(max_size), protected_regions)
  var expected = push_all(remover, scene.rows(format), scene.masks)

  // The other photograph has new bytes in each masked pixel, and they're all that differs after.
  var other = scene.rows(format), rng = random.new(Sim.below(1 << 30))
  for (x, y) in scene.all_pixels().filter(pixel => scene.is_masked(pixel)) {
    for at in x * format.pixel_size..(x + 1) * format.pixel_size {
      other[y][at] = u8(rng.below(256))
      expected.rows[y][at] = other[y][at]
    }
  }

  expect push_all(remover, other, scene.masks) == expected
}

test "a few strays in even water never show in a fill" (max_size: MaxSize, has_mask: Bool) {
  set_time_limit(120s)
  format = sim.one_of(Format.all)
  background = random_colour(format, 170)
  var scene = Scene.new(1 + Sim.below(30), 1 + Sim.below(30), background)
  for _ in 0..1 + Sim.below(3) {
    scene.blunt_disc(Sim.below(scene.width), Sim.below(scene.height), Sim.below(4), [255; 3])
  }

  if has_mask { scene = with_random_mask(scene) }

  settings = Settings {
    max_size,
    min_area: 1 + Sim.below(3),
    max_roughness: sim.one_of([8, 255]),
    max_redness: 255,
  }

  // Each ring gets up to a twentieth of strays, either scattered or in a clump.
  for change in predict(scene, settings).changes {
    (x, y) = sim.one_of(change.ring)
    is_clump = Sim.below(2) == 0
    places = change.ring.sorted_by(pixel => if is_clump {
      (pixel.0 - x).pow(2) + (pixel.1 - y).pow(2)
    } else {
      Sim.below(1000)
    })

    for (column, row) in places.first_items(max(places.size / 20 - Sim.below(2), 0)) {
      scene.colours[row][column] = random_stray(format, background)
    }
  }

  expect_as_modelled(scene, background, format, settings, [])
}

fn random_colour(format: Format, brightest: Int) -> Colour {
  var colour = [Sim.below(brightest + 1); 3]
  for index in 1..format.colours { colour[index] = Sim.below(brightest + 1) }
  colour
}

// Returns a colour that differs from the water by 16 levels or more, and often by just that.
fn random_stray(format: Format, water: Colour) -> Colour {
  var colour = if Sim.below(2) == 0 { water } else { random_colour(format, 255) }
  index = Sim.below(3)
  step = sim.one_of([16, 16 + Sim.below(70)])
  colour[index] = water[index]
    + if water[index] >= step and Sim.below(2) == 0 { -step } else { step }
  if format.colours == 1 { [colour[index]; 3] } else { colour }
}

// Low bytes have no say in what's a speck, but a fill has to follow them.
fn rows_with_random_low_bytes(scene: Scene, format: Format) -> List<List<u8>> {
  var rows = scene.rows(format), rng = random.new(Sim.below(1 << 30))
  if format.sample_size == 1 { return rows }

  for edit pixels in rows {
    for at in 0..pixels.size by 2 { pixels[at] = u8(rng.below(256)) }
  }

  rows
}

fn expect_as_modelled(
  scene: Scene,
  background: Colour,
  format: Format,
  settings: Settings,
  protected_regions: [Rect],
) {
  before = rows_with_random_low_bytes(scene, format)
  remover = Remover.new(scene.photo(format), settings, protected_regions)
  Cleaned { rows: after, specks, left } = push_all(remover, before, scene.masks)
  predicted = predict(scene, settings, protected_regions)

  expect after.size == scene.height and specks.size == predicted.changes.size
  for change in predicted.changes { expect specks.has(change.speck) }

  expect left.size == predicted.left.size
  for entry in predicted.left {
    expect left.count(each => each == entry) == predicted.left.count(each => each == entry)
  }

  water = predicted.changes.map(change => change.water_levels(scene, background))
  alone = predicted.changes.map(change => change.painted_alone(before, format))
  for (x, y) in scene.all_pixels() {
    was = before[y].chunk(x, format.pixel_size)
    now = after[y].chunk(x, format.pixel_size)
    painters = predicted.on_top_at((x, y))
    if painters.is_empty() {
      expect now == was
      continue
    }

    alpha_at = format.colours * format.sample_size
    expect now[alpha_at..] == was[alpha_at..]
    expect painters.any(painter => [0, 1, 2].first_items(format.colours).all(index => {
      levels = water[painter][index]
      levels.start <= now[(index + 1) * format.sample_size - 1] < levels.end
    }))

    expect painters.any(painter => {
      top = predicted.changes[painter].speck.bounds.top
      now == alone[painter][y - top].chunk(x, format.pixel_size)
    })
  }
}

// Returns the rows of a speck's bounds, with that speck alone filled from the original pixels.
fn Change.painted_alone(self, original: [List<u8>], format: Format) -> List<List<u8>> {
  painted = @painted.keys()
  footprint = Outline {
    columns: span_of(extent(painted, 1, 0)),
    rows: span_of(extent(painted, 0, 1)),
    sums: span_of(extent(painted, 1, 1)),
    differences: span_of(extent(painted, 1, -1)),
  }

  ring = @ring.map(((x, y)) => Sample { x, y, colour: format.colour_at(original[y], x) })
  fill = Fill.new(footprint, ring, format)
  top = @speck.bounds.top
  var rows = copy original[top..@speck.bounds.bottom]
  for index in 0..rows.size { fill.paint(edit rows[index], 0, top + index) }
  rows
}

fn span_of(ends: (Int, Int)) -> Span { Span { start: ends.0, end: ends.1 + 1 } }
