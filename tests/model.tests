// A slow model that sees the whole photograph at once. It follows the rules in README.md and
// NOTES.md, and calls nothing of the library's to find specks and rings. It only borrows Fill, to
// tell which bytes a given ring makes.

import math { pi }
import /src/fill { Fill }
import /src/judge { LeftBlob, Reason, Speck }
import /src/outline { Outline, Span }
import /src/photo { Format, Rect }
import /src/scenes { Colour, Pixel, Scene, holds }
import /src/settings { Settings }
import /src/water { Sample }

// All that the model says of a photograph.
pub data Prediction {
  changes: List<Change>,
  // Each blob that's left, after the y of the row that it comes with.
  left: List<(Int, LeftBlob)>,
  // No fill may change these.
  kept: Set<Pixel>,
}

// `ring` leaves out what's hidden or masked.
pub data Change { speck: Speck, blob: List<Pixel>, painted: Set<Pixel>, ring: List<Pixel> }

pub fn predict(scene: Scene, settings: Settings, regions: [Rect] = []) -> Prediction {
  Verdicts { changes, left } = scene.verdicts(settings, regions)
  entries = left.map(((blob, reason)) => entry_for(blob, reason))

  var kept = Set.of(scene.all_pixels().filter(pixel => scene.is_masked(pixel)))
  for (blob, reason) in left {
    if scene.stays_whole(blob, reason, regions) { kept.extend(scene.octagon(blob, glow: 0)) }
  }

  Prediction {
    changes,
    left: entries.map(entry => (scene.row_for(entry, settings.max_size), entry)),
    kept,
  }
}

// Returns the indexes of the changes that a pixel may show, or none at all if it stays as it is.
// The speck that ends lowest is on top, and a tie is open.
pub fn Prediction.on_top_at(self, pixel: Pixel) -> List<Int> {
  if @kept.has(pixel) { return [] }

  var painters = List<Int>()
  for index, change in @changes {
    if holds(change.speck.bounds, pixel) and change.painted.has(pixel) { painters.push(index) }
  }

  lowest = painters.map(index => @changes[index].last_row()).max()
  painters.filter(index => @changes[index].last_row() == lowest)
}

fn Scene.brightness(self, pixel: Pixel) -> Int {
  [red, green, blue] = @colours[pixel.1][pixel.0]
  (red + 2 * green + blue) / 4
}

// Returns whether the mean brightness of `pixels` is at least `contrast` above that of `others`.
fn Scene.outshines(self, pixels: [Pixel], others: [Pixel], contrast: Int) -> Bool {
  pixels.sum(pixel => @brightness(pixel) - contrast) * others.size
    >= others.sum(pixel => @brightness(pixel)) * pixels.size
}

// Returns the total of the unmasked pixels above and to the left of each pixel's top left corner.
fn Scene.corner_totals(self, value_of: fn(Pixel) -> Int) -> List<List<Int>> {
  var totals = List.filled(@height + 1, List.filled(@width + 1, 0))
  for (x, y) in @all_pixels() {
    value = if @is_masked((x, y)) { 0 } else { value_of((x, y)) }
    totals[y + 1][x + 1] = totals[y][x + 1] + totals[y + 1][x] - totals[y][x] + value
  }

  totals
}

fn Scene.bright_pixels(self, settings: Settings) -> List<Pixel> {
  totals = @corner_totals(pixel => @brightness(pixel))
  counts = @corner_totals(_ => 1)
  reach = settings.max_size + 2
  @all_pixels().filter(((x, y)) => {
    (left, right) = (max(x - reach, 0), min(x + reach + 1, @width))
    (top, bottom) = (max(y - reach, 0), min(y + reach + 1, @height))
    total = totals[bottom][right] - totals[bottom][left] - totals[top][right] + totals[top][left]
    count = counts[bottom][right] - counts[bottom][left] - counts[top][right] + counts[top][left]
    not @is_masked((x, y)) and (@brightness((x, y)) - settings.min_contrast) * count >= total
  })
}

fn Scene.blobs(self, settings: Settings) -> List<List<Pixel>> {
  var unvisited = Set.of(@bright_pixels(settings))
  var blobs = List<List<Pixel>>()
  for seed in unvisited.keys() {
    var blob = List<Pixel>(), to_visit: List<Pixel> = [seed]
    while to_visit.pop() is some(pixel) {
      if not unvisited.has(pixel) { continue }
      unvisited.swap_remove(pixel)
      blob.push(pixel)
      to_visit.append(@pixels_near(pixel.0, pixel.1, 1))
    }

    if not blob.is_empty() { blobs.push(blob) }
  }

  blobs
}

// Returns the least and the greatest of a * x + b * y.
fn extent(blob: [Pixel], a: Int, b: Int) -> (Int, Int) {
  values = blob.map(((x, y)) => a * x + b * y).sorted()
  (values[0], values[values.size - 1])
}

fn steps_across(blob: [Pixel], a: Int, b: Int) -> Int {
  extent(blob, a, b).1 - extent(blob, a, b).0
}

fn size_of(blob: [Pixel]) -> Int { max(steps_across(blob, 1, 0), steps_across(blob, 0, 1)) + 1 }

fn roundness_of(blob: [Pixel]) -> Int {
  diagonal = F64(max(steps_across(blob, 1, 1), steps_across(blob, 1, -1))) / F64(2).sqrt() + 1.0
  diameter = max(F64(size_of(blob)), diagonal)
  (400.0 * F64(blob.size) / (pi * diameter * diameter)).to_int_clamped(0, 100)
}

fn glow_of(blob: [Pixel]) -> Int { 2 + size_of(blob) / 3 }

// Returns the pixels of the octagon that holds a blob, this much glow and `extra` pixels more.
fn Scene.octagon(self, blob: [Pixel], glow: Int, extra: Int = 0) -> List<Pixel> {
  var pixels = @pixels_near(blob[0].0, blob[0].1, size_of(blob) + glow + extra)
  for (a, b) in [(1, 0), (0, 1), (1, 1), (1, -1)] {
    margin = if a * b == 0 { glow + extra } else { glow * 3 / 2 + extra * 3 / 2 }
    (low, high) = extent(blob, a, b)
    pixels.retain(((x, y)) => low - margin <= a * x + b * y <= high + margin)
  }

  pixels
}

fn Scene.touches_subject(self, blob: [Pixel], bounds: Rect, regions: [Rect]) -> Bool {
  blob.any(((x, y)) => @pixels_near(x, y, 1).any(pixel => @is_masked(pixel)))
    or regions.any(region => {
      max(bounds.left, region.left) < min(bounds.right, region.right)
        and max(bounds.top, region.top) < min(bounds.bottom, region.bottom)
    })
}

fn Scene.stays_whole(self, blob: [Pixel], reason: Reason, regions: [Rect]) -> Bool {
  reason == :protected or reason != :large and @touches_subject(blob, bounds_of(blob), regions)
}

fn bounds_of(pixels: [Pixel]) -> Rect {
  (left, last_column) = extent(pixels, 1, 0)
  (top, last_row) = extent(pixels, 0, 1)
  Rect { left, top, right: last_column + 1, bottom: last_row + 1 }
}

fn entry_for(blob: [Pixel], reason: Reason) -> LeftBlob {
  LeftBlob { bounds: bounds_of(blob), area: u64(blob.size), roundness: roundness_of(blob), reason }
}

data Verdicts { changes: List<Change>, left: List<(List<Pixel>, Reason)> }

fn Scene.verdicts(self, settings: Settings, regions: [Rect]) -> Verdicts {
  var dots = List<List<Pixel>>(), left = List<(List<Pixel>, Reason)>()
  for blob in @blobs(settings).filter(blob => blob.size >= settings.min_area) {
    if size_of(blob) > settings.max_size {
      left.push((blob, :large))
    } else if roundness_of(blob) < settings.min_roundness {
      left.push((blob, :long))
    } else {
      dots.push(blob)
    }
  }

  covered = Set.of(dots.flat_map(dot => @octagon(dot, glow_of(dot))))

  var changes = List<Change>()
  for dot in dots {
    painted = Set.of(@octagon(dot, glow_of(dot)))
    ring = @octagon(dot, glow_of(dot), 3).filter(pixel => not painted.has(pixel))
    clear = ring.filter(pixel => not covered.has(pixel) and not @is_masked(pixel))
    water = clear.map(((x, y)) => @colours[y][x])
    bounds = bounds_of(painted.keys())

    // These are darker than the ring's mean by more than 4 times `max_roughness`.
    ring_total = clear.sum(pixel => @brightness(pixel))
    dark_pixels = painted.keys().filter(pixel => {
      shortfall = ring_total - @brightness(pixel) * clear.size
      not @is_masked(pixel) and shortfall > 4 * settings.max_roughness * clear.size
    })

    faults: List<(Reason, Bool)> = [
      (:crowded, clear.is_empty() or clear.size * 3 < ring.size),
      (:faint, not @outshines(dot, clear, settings.min_contrast)),
      (:rough, is_rough(water, settings)),
      (:red, is_red(water, settings)),
      (:protected, @touches_subject(dot, bounds, regions)),
      (:dark, dark_pixels.size >= 3),
    ]

    if faults.first_where(((_, applies)) => applies) is some((reason, _)) {
      left.push((dot, reason))
    } else {
      speck = Speck { bounds, area: dot.size, roundness: roundness_of(dot) }
      changes.push(Change { speck, blob: dot, painted, ring: clear })
    }
  }

  Verdicts { changes, left }
}

fn totals_of(water: [Colour]) -> List<Int> {
  List.filled_by(3, index => water.sum(colour => colour[index]))
}

fn is_rough(water: [Colour], settings: Settings) -> Bool {
  (count, totals) = (water.size, totals_of(water))
  [0, 1, 2].any(
    index => water.sum(colour => (colour[index] * count - totals[index]).pow(2))
      > settings.max_roughness.pow(2) * count.pow(3)
  )
}

fn is_red(water: [Colour], settings: Settings) -> Bool {
  totals = totals_of(water)
  totals[0] > max(totals[1], totals[2]) + settings.max_redness * water.size
}

// Returns the row that an entry comes with. That's its first, unless that has come out by the time
// that the squares of the row below the blob are complete.
fn Scene.row_for(self, entry: LeftBlob, max_size: Int) -> Int {
  delay = 3 * (max_size + max_size / 3) + 14
  known_at = min(entry.bounds.bottom + max_size + 2, @height - 1)
  max(entry.bounds.top, known_at - delay)
}

fn Change.last_row(self) -> Int { extent(@blob, 0, 1).1 }

// Returns the levels of each colour that a fill may have. Those are its ring's, less the strays if
// they're a twentieth of it or less. The model knows the water that the scene was drawn on.
pub fn Change.water_levels(self, scene: Scene, background: Colour) -> List<Span> {
  ring = @ring.map(((x, y)) => scene.colours[y][x])
  clear =
    ring.filter(colour => [0, 1, 2].all(index => (colour[index] - background[index]).abs() < 16))
  water = if (ring.size - clear.size) * 20 <= ring.size { clear } else { ring }
  List.filled_by(3, index => {
    levels = water.map(colour => colour[index]).sorted()
    span_of((levels[0], levels[levels.size - 1]))
  })
}

// Returns the rows of a speck's bounds, with that speck alone filled from the original pixels.
pub fn Change.painted_alone(self, original: [List<u8>], format: Format) -> List<List<u8>> {
  painted = @painted.keys()
  footprint = Outline {
    columns: span_of(extent(painted, 1, 0)),
    rows: span_of(extent(painted, 0, 1)),
    sums: span_of(extent(painted, 1, 1)),
    differences: span_of(extent(painted, 1, -1)),
  }

  ring = @ring.map(((x, y)) => Sample { x, y, colour: format.colour_at(original[y], x) })
  fill = Fill.new(footprint, ring, format)
  top = @speck.bounds.top
  var rows = copy original[top..@speck.bounds.bottom]
  for index in 0..rows.size { fill.paint(edit rows[index], 0, top + index) }
  rows
}

fn span_of(ends: (Int, Int)) -> Span { Span { start: ends.0, end: ends.1 + 1 } }
