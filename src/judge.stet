// Decides whether a finished blob is a speck, and if it isn't, says why. Every reason comes from
// `fault_in_shape` or `fault_in_surroundings`, which are asked in that order.

import math { pi }
import ./band { Band }
import ./blobs { Blob, area_fits_outline }
import ./mask { is_masked }
import ./outline { Outline }
import ./photo { Format, Photo, Rect }
import ./regions { Regions }
import ./settings { Percent, Settings, max_size_limit }
import ./water { Ring, ring_limit }

// An entry in the list of changes.
pub data Speck {
  // Holds every pixel that the fill changed, which includes the glow around the bright ones.
  bounds: Rect,
  // The number of unusually bright pixels.
  area: Int,
  roundness: Percent,
}

// Why a blob was left. It has the first of these that applies.
pub type Reason =
  // It's wider or taller than `max_size`.
  | large
  // It's under `min_roundness`.
  | long
  // Less than a third of its ring remains, or none.
  | crowded
  // It doesn't stand out from its ring by `min_contrast`.
  | faint
  // Its ring is over `max_roughness`.
  | rough
  // Its ring is over `max_redness`.
  | red
  // It's a speck that stays whole because of a protected region or the mask.
  | protected
  // Its fill would erase something that's much darker than the water, such as a small fish.
  | dark

// An entry in the list of blobs that were left.
pub data LeftBlob {
  // Holds just the bright pixels, with no glow.
  bounds: Rect,
  // The number of unusually bright pixels. The largest photographs have too many for an Int.
  area: u64,
  roundness: Percent,
  reason: Reason,
}

// Says that a blob is neither too large nor too small for a speck.
pub spec fn is_dot(blob: Blob, settings: Settings) -> Bool {
  blob.fits_in(settings.max_size) and blob.pixels.size >= settings.min_area
}

// Says that a speck has just this blob's area, and that its bounds are the blob's and a narrow
// glow.
pub spec fn describes(speck: Speck, blob: Blob) -> Bool {
  opaque

  Outline { columns, rows, .. } = blob.outline
  glow = 2 + max(columns.end - columns.start, rows.end - rows.start) / 3
  speck.area == blob.pixels.size
    and 0 <= columns.start - speck.bounds.left <= glow
    and 0 <= rows.start - speck.bounds.top <= glow
    and 0 <= speck.bounds.right - columns.end <= glow
    and 0 <= speck.bounds.bottom - rows.end <= glow
}

// Says that an entry has just this blob's bounds and area.
pub spec fn describes_left(entry: LeftBlob, blob: Blob) -> Bool {
  Outline { columns, rows, .. } = blob.outline
  Rect { left, top, right, bottom } = entry.bounds
  entry.area == blob.pixels.size
    and (left, right) == (columns.start, columns.end)
    and (top, bottom) == (rows.start, rows.end)
}

// Returns why a blob doesn't have a speck's shape, or none if it does. Then it's a dot.
pub fn fault_in_shape(blob: Blob, settings: Settings) -> Reason? {
  if blob.outline.size() > settings.max_size { return :large }
  if roundness(blob) < settings.min_roundness { return :long }
  none
}

// Returns why a dot is left, or none if it's a speck. This comes later than its shape, since its
// ring isn't known until its neighbours are.
pub fn fault_in_surroundings(dot: Blob, ring: Ring, band: Band, settings: Settings) -> Reason? {
  proved require dot.fits_in(settings.max_size) and ring.samples.size <= ring_limit
  proved require every sample in ring.samples { band.photo.format.can_hold(sample.colour) }
  proved require is_in_band(dot, band)
  claim never panics
  claim result != :large and if result is none { ring.samples.size > 0 }

  // A speck that touches the subject is never filled, and nothing else is called protected.
  claim if result is none or result == :protected or result == :dark {
    (result == :protected)
      == (dot.touches_mask
        or any region in band.regions.all { region.overlaps(speck_bounds(dot, band.photo)) })
  }

  if is_crowded(ring) { return :crowded }

  water = RingTotals.of(ring, band.photo.format)
  if is_faint(dot, water, settings) { return :faint }
  if is_rough(water, settings) { return :rough }
  if is_red(water, settings) { return :red }

  // None of such a speck is painted, since half a speck looks worse than a whole one.
  if touches_subject(dot, speck_bounds(dot, band.photo), band.regions) { return :protected }
  if holds_something_dark(dot, water, band, settings) { return :dark }
  none
}

// Returns whether fills have to go around a blob that's left. That can't be done for a large one,
// whose first rows may have gone out before it's known.
pub fn stays_whole(blob: Blob, reason: Reason, regions: Regions) -> Bool {
  proved require reason == :large
    or regions.is_sifted_for(blob.outline.rows.start, blob.outline.rows.end)

  reason == :protected or reason != :large and touches_subject(blob, blob.bounds(), regions)
}

// Says that a blob is in the photograph, and that the band holds the rows of its footprint.
spec fn is_in_band(blob: Blob, band: Band) -> Bool {
  blob.outline.columns.end <= band.photo.width
    and blob.outline.rows.end <= band.photo.height
    and band.released <= max(footprint(blob).rows.start, 0)
    and min(footprint(blob).rows.end, band.photo.height) <= band.received()
}

// Returns the blob's area as a share of the circle with its diameter. Pixels are square, so a very
// small blob can have more than the circle, and counts as 100.
fn roundness(blob: Blob) -> Percent {
  radius = blob.outline.diameter() / 2.0
  (100.0 * F64(blob.area) / (pi * radius * radius)).to_int_clamped(0, 100)
}

// Dots that are packed too closely to leave water between them are a pattern, as on coral.
fn is_crowded(ring: Ring) -> Bool { ring.samples.is_empty() or 3 * ring.samples.size < ring.area }

// The sums over a ring's samples of their brightness, of each colour's level, and of its square.
// The rules below compare means and variances exactly, with both sides multiplied by the counts.
type RingTotals { count: Int, brightness: Int, levels: [Int; 3], squares: [Int; 3] }
  claim 0 < @count <= ring_limit and 0 <= @brightness <= 255 * @count
  claim every total in @levels { 0 <= total <= 255 * @count }
  claim every total in @squares { 0 <= total <= 255 * 255 * @count }

fn RingTotals.of(ring: Ring, format: Format) -> RingTotals {
  proved require 0 < ring.samples.size <= ring_limit
  proved require every sample in ring.samples { format.can_hold(sample.colour) }
  claim never panics

  var brightness = 0, levels = [0; 3], squares = [0; 3]
  for done, sample in ring.samples {
    invariant every total in levels { 0 <= total <= 255 * done }
    invariant every total in squares { 0 <= total <= 255 * 255 * done }

    brightness += format.brightness(sample.colour)
    for colour, level in format.levels(sample.colour) {
      levels[colour] += level
      squares[colour] += Int(level) * Int(level)
    }
  }

  RingTotals { count: ring.samples.size, brightness, levels, squares }
}

fn is_faint(dot: Blob, water: RingTotals, settings: Settings) -> Bool {
  dot.total_brightness * water.count
    < (water.brightness + settings.min_contrast * water.count) * dot.area
}

// Each colour has to be calm, since a reef can be just as bright as the water beside it.
fn is_rough(water: RingTotals, settings: Settings) -> Bool {
  RingTotals { count, levels, squares, .. } = water
  limit = settings.max_roughness * count
  [0, 1, 2].any(colour => squares[colour] * count - levels[colour] * levels[colour] > limit * limit)
}

fn is_red(water: RingTotals, settings: Settings) -> Bool {
  [reds, greens, blues] = water.levels
  reds - max(greens, blues) > settings.max_redness * water.count
}

// Returns whether a blob may be part of the subject, such as the tip of a fin. That's so if it's
// next to the mask, or if these bounds of it reach a protected region.
fn touches_subject(blob: Blob, bounds: Rect, regions: Regions) -> Bool {
  proved require regions.is_sifted_for(bounds.top, bounds.bottom)
  claim result == (blob.touches_mask or any region in regions.all { region.overlaps(bounds) })

  blob.touches_mask or regions.overlap(bounds)
}

// A glow only brightens, so what's much darker than the ring isn't backscatter. Returns whether a
// blob's footprint has three such pixels that aren't masked. One or two may be grain.
fn holds_something_dark(blob: Blob, water: RingTotals, band: Band, settings: Settings) -> Bool {
  proved require blob.fits_in(max_size_limit) and is_in_band(blob, band)
  claim never panics

  // A whole number is under the mean just if it's under the mean rounded up.
  limit = water.brightness.ceil_div(water.count) - 4 * settings.max_roughness

  format = band.photo.format
  outline = footprint(blob)
  rows = outline.rows.within(band.photo.rows())
  var dark_pixels = 0
  for y in rows.start..rows.end {
    (pixels, mask) = (band.row(y), band.mask(y))
    columns = outline.columns_at(y).within(band.photo.columns())
    for x in columns.start..columns.end {
      if format.brightness(format.colour_at(pixels, x)) < limit and not is_masked(mask, x) {
        dark_pixels += 1
        if dark_pixels == 3 { return true }
      }
    }
  }

  false
}

// A particle is out of focus, so a glow that's too faint to count as bright spreads beyond its
// blob. Returns how far, for a blob of this size.
pub fn glow_width(size: Int) -> Int { 2 + size / 3 }

// Returns the blob and its glow, which is what a fill covers.
pub fn footprint(blob: Blob) -> Outline { blob.outline.grown(glow_width(blob.outline.size())) }

// Returns the rectangle around a blob's footprint, cut to the photograph.
fn speck_bounds(blob: Blob, photo: Photo) -> Rect {
  proved require blob.outline.columns.end <= photo.width and blob.outline.rows.end <= photo.height
  claim never panics

  columns = footprint(blob).columns.within(photo.columns())
  rows = footprint(blob).rows.within(photo.rows())
  Rect { left: columns.start, top: rows.start, right: columns.end, bottom: rows.end }
}

pub fn describe(blob: Blob, photo: Photo) -> Speck {
  proved require blob.outline.columns.end <= photo.width and blob.outline.rows.end <= photo.height
  proved require blob.fits_in(max_size_limit)
  claim never panics
  claim photo.contains(result.bounds) and result.bounds.top >= footprint(blob).rows.start
  claim describes(result, blob)

  proof area_fits_outline(blob)
  Speck { bounds: speck_bounds(blob, photo), area: Int(blob.area), roundness: roundness(blob) }
}

pub fn describe_left(blob: Blob, reason: Reason) -> LeftBlob {
  claim never panics
  claim describes_left(result, blob) and result.reason == reason

  proof area_fits_outline(blob)
  LeftBlob { bounds: blob.bounds(), area: u64(blob.area), roundness: roundness(blob), reason }
}
