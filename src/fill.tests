import math { tau }
import random
import sim

const square = Span { start: 0, end: 20 }

// This covers the whole of the 20 x 20 square.
const footprint = Outline {
  columns: square,
  rows: square,
  sums: Span { start: 0, end: 39 },
  differences: Span { start: -19, end: 20 },
}

// Samples the three pixels on each side of the square.
fn ring(level_at: fn(Int, Int) -> Int) -> List<Sample> {
  var samples = List<Sample>()
  for y in -3..23 {
    for x in -3..23 {
      if 0 <= x < 20 and 0 <= y < 20 { continue }
      samples.push(Sample { x, y, colour: [u16(level_at(x, y)); 3] })
    }
  }

  samples
}

// Returns the square's levels in one colour, row after row.
fn painted(samples: [Sample], format: Format = :gray8, colour: Int = 0) -> List<Int> {
  fill = Fill.new(footprint, samples, format)
  var levels = List<Int>()
  for y in 0..20 {
    var pixels = List.filled(20 * format.pixel_size, u8(0))
    fill.paint(edit pixels, 0, y)
    for x in 0..20 { levels.push(format.colour_at(pixels, x)[colour]) }
  }

  levels
}

test "a gradient carries on across the fill" {
  expected = List.filled_by(400, at => 100 + 2 * (at % 20) - at / 20)
  expect painted(ring((x, y) => 100 + 2 * x - y)) == expected
}

test "a gradient carries on from water that's only on two sides" {
  corner = ring((x, y) => 100 + 2 * x - y).filter(sample => sample.x < 0 or sample.y < 0)
  expect painted(corner) == List.filled_by(400, at => 100 + 2 * (at % 20) - at / 20)
}

test "each colour follows its own gradient, at its full depth" {
  (format, scale) = each((Format.rgb8, 1), (:rgba8, 1), (:rgb16, 255), (:rgba16, 255))
  samples =
    ring((_, _) => 0).map(sample => Sample { ..sample, colour: sloping(sample.x, sample.y, scale) })
  fill = Fill.new(footprint, samples, format)
  for y in 0..20 {
    var pixels = List.filled(20 * format.pixel_size, u8(0))
    fill.paint(edit pixels, 0, y)
    for x in 0..20 {
      found = format.colour_at(pixels, x)
      for colour, expected in sloping(x, y, scale) {
        // The planes count each pixel as a square, which flattens them by a thousandth. Across the
        // ring that's a twentieth of a level, and the grain can repeat it.
        expect (Int(found[colour]) - expected).abs() <= scale / 10
      }
    }
  }
}

fn sloping(x: Int, y: Int, scale: Int) -> [u16; 3] {
  [u16((30 + x) * scale), u16((100 - 2 * y) * scale), u16((200 + y - x) * scale)]
}

test "a 16-bit fill keeps its full depth" {
  expect painted(ring((x, _) => 30_000 + x), :gray16) == List.filled_by(400, at => 30_000 + at % 20)
}

test "the fill has as much grain as the water" {
  var rng = random.new(1)
  levels = painted(ring((_, _) => (100.5 + 4.0 * rng.normal()).to_int_clamped(0, 255)))
  expect 99.0 < F64(levels.sum()) / 400.0 < 101.0
  expect 3.5 < (F64(levels.sum(level => (level - 100).pow(2))) / 400.0).sqrt() < 4.5
}

test "water in which no two pixels are neighbours still gives its gradient" {
  lone = ring((x, _) => 100 + x).filter(sample => sample.x % 2 == 0 and sample.y % 2 == 0)
  expect painted(lone) == List.filled_by(400, at => 100 + at % 20)
}

test "a fill is never brighter or darker than its water" (first: u16, rest: [(i8, i8, u16)]) {
  var samples: List<Sample> = [Sample { x: -1, y: 0, colour: [first; 3] }]
  for (x, y, level) in rest { samples.push(Sample { x, y, colour: [level; 3] }) }
  for level in painted(samples, :gray16) {
    expect samples.any(sample => sample.colour[0] <= level)
    expect samples.any(sample => sample.colour[0] >= level)
  }
}

// Returns a ring that may be cut by the photograph's edges or by other dots, to no less than a
// third.
fn random_ring(level_at: fn(Int, Int) -> Int) -> List<Sample> {
  var samples = ring(level_at)
  least = samples.size / 3
  for _ in 0..Sim.below(4) {
    (x, y, reach) = (Sim.below(40) - 10, Sim.below(40) - 10, Sim.below(20))
    rest = samples.filter(sample => max((sample.x - x).abs(), (sample.y - y).abs()) > reach)
    if rest.size >= least { samples = rest }
  }

  samples
}

// Returns whether nine tenths of the samples are in one half of the square.
fn is_one_strip(samples: [Sample]) -> Bool {
  [samples.count(sample => sample.x < 10), samples.count(sample => sample.y < 10)].any(
    count => 10 * min(count, samples.size - count) < samples.size
  )
}

// In eighths of a level for each pixel.
type Slope = Int where -16 <= it <= 16
type Grain = Int where 0 <= it <= 4

test "up to a twentieth of strays don't show in a fill, whatever the gradient and grain" (
  slope_x: Slope,
  slope_y: Slope,
  grain: Grain,
  seed: u32,
) {
  var rng = random.new(seed)
  samples = random_ring((x, y) => {
    (8 * 128 + slope_x * (x - 10) + slope_y * (y - 10)) / 8 + rng.between(-grain, grain)
  })

  expect_no_strays_to_show(samples, grain, edit rng)
}

test "up to a twentieth of strays don't show where a mask with a ragged edge cuts the ring" (
  slope_x: Slope,
  slope_y: Slope,
  grain: Grain,
  direction: Degrees,
  seed: u32,
) {
  var rng = random.new(seed)
  whole = ring((x, y) => {
    (8 * 128 + slope_x * (x - 10) + slope_y * (y - 10)) / 8 + rng.between(-grain, grain)
  })

  // The mask comes in from one side, and takes up to two thirds of the ring.
  (angle, raggedness) = (F64(direction).to_radians(), sim.one_of([0.0, 5.0, 40.0, 1000.0]))
  depths = whole.map(sample => {
    (F64(sample.x) * angle.cos() + F64(sample.y) * angle.sin() + raggedness * rng.float(), sample)
  })

  count = whole.size - Sim.below(2 * whole.size / 3 + 1)
  unmasked = depths.sorted_by(((depth, _)) => depth).first_items(count).map(((_, sample)) => sample)
  expect_no_strays_to_show(unmasked.sorted_by(sample => (sample.y, sample.x)), grain, edit rng)
}

// Picks up to a twentieth of the samples, which are scattered or in a clump.
fn pick_strays(samples: [Sample], edit rng: random.Rng) -> List<Sample> {
  middle = sim.one_of(samples)
  is_clump = Sim.below(2) == 0
  places = samples.sorted_by(sample => {
    if is_clump {
      (sample.x - middle.x).pow(2) + (sample.y - middle.y).pow(2)
    } else {
      rng.below(1000)
    }
  })

  places.first_items(sim.one_of([1, samples.size / 40, samples.size / 20])).list()
}

// The strays are all bright, all dark or mixed.
fn stray_steps() -> List<Int> {
  List.filled_by(1 + Sim.below(2), _ => sim.one_of([16, -16, 20, -30, 70, -70]))
}

fn expect_no_strays_to_show(take samples: List<Sample>, grain: Int, edit rng: random.Rng) {
  strays = pick_strays(samples, edit rng)
  steps = stray_steps()
  water = samples.filter(sample => not strays.has(sample))
  for edit sample in samples {
    if strays.has(sample) {
      sample.colour = [u16(sample.colour[0] + sim.one_of(steps)); 3]
    }
  }

  // One grainy strip hardly shows the gradient across it. So nothing could always tell strays on a
  // scrap that's far from that strip from water with another gradient.
  if grain > 0 and is_one_strip(water) { return }
  expect painted(samples) == painted(water)
}

// In pixels, from one crest of a ripple of light to the next.
type Wavelength = Int where 20 <= it <= 200
type Degrees = Int where 0 <= it < 360

test "smooth water gives a smooth fill, however its light curves" (
  wavelength: Wavelength,
  direction: Degrees,
  phase: Degrees,
) {
  // At its steepest, the water changes by one level for each pixel.
  radius = F64(wavelength) / tau
  angle = F64(direction).to_radians()
  levels = painted(random_ring((x, y) => {
    along = F64(x) * angle.cos() + F64(y) * angle.sin()
    (128.0 + radius * (along / radius + F64(phase).to_radians()).sin()).to_int_clamped(0, 255)
  }))

  // The slope and the rounding can each add a level to a step, and each pixel's grain one more.
  for at, level in levels {
    if at % 20 > 0 { expect (level - levels[at - 1]).abs() <= 4 }
    if at >= 20 { expect (level - levels[at - 20]).abs() <= 4 }
  }
}

type Light = beam | ripple | haze
type Brightening = Int where 6 <= it <= 30
type FineGrain = Int where 0 <= it <= 2

// Returns how much brighter the water is at some place. It changes by a level a pixel at most.
fn Light.at(self, across: F64, along: F64, height: F64) -> F64 {
  match self {
    :beam => max(height - across.abs(), 0.0)
    :ripple => height / 2.0 * (2.0 * across / height).sin()
    :haze => height * (-(across * across + along * along) / (height * height)).exp()
  }
}

fn in_one_colour(sample: Sample, level: Int, format: Format, colour: Int, scale: Int) -> Sample {
  var stored = [u16(scale * if format.colours == 1 { level } else { 50 }); 3]
  stored[colour] = u16(scale * level)
  Sample { ..sample, colour: stored }
}

// Returns the number of samples that are joined to this one by their sides.
fn scrap_size(samples: [Sample], start: Sample) -> Int {
  var unvisited = Set.of(samples.map(sample => (Int(sample.x), Int(sample.y))))
  var to_visit: List<(Int, Int)> = [(start.x, start.y)]
  while to_visit.pop() is some((x, y)) {
    if not unvisited.has((x, y)) { continue }
    unvisited.swap_remove((x, y))
    to_visit.extend([(x - 1, y), (x + 1, y), (x, y - 1), (x, y + 1)])
  }

  samples.size - unvisited.size
}

test "up to a twentieth of strays don't show where the light curves, in any colour or format" (
  light: Light,
  height: Brightening,
  grain: FineGrain,
  direction: Degrees,
  format: Format,
  seed: u32,
) {
  var rng = random.new(seed)
  (centre_x, centre_y) = (rng.between(-6, 25), rng.between(-6, 25))
  angle = F64(direction).to_radians()
  gray = random_ring((x, y) => {
    (right, down) = (F64(x - centre_x), F64(y - centre_y))
    (across, along) =
      (right * angle.cos() + down * angle.sin(), down * angle.cos() - right * angle.sin())
    (128.0 + light.at(across, along, F64(height))).to_int_clamped(0, 255)
      + rng.between(-grain, grain)
  })

  // On a scrap that's so small that strays can outnumber its water, nothing says which is which.
  (strays, steps) = (pick_strays(gray, edit rng), stray_steps())
  if strays.any(stray => scrap_size(gray, stray) <= 3 * (gray.size / 20)) { return }

  // The light and the strays are in just one colour.
  (colour, scale) = (Sim.below(format.colours), if format.sample_size == 2 { 257 } else { 1 })
  var samples = List<Sample>(), water = List<Sample>()
  for sample in gray {
    step = if strays.has(sample) { sim.one_of(steps) } else { 0 }
    samples.push(in_one_colour(sample, sample.colour[0] + step, format, colour, scale))
    water.push(in_one_colour(sample, sample.colour[0], format, colour, scale))
  }

  // There are no dots. Smooth water allows 4 levels, as above, and each pixel's grain adds to that.
  levels = painted(samples, format, colour)
  for at, level in levels {
    if at % 20 > 0 {
      expect (level - levels[at - 1]).abs() <= (4 + 3 * grain) * scale
    }

    if at >= 20 {
      expect (level - levels[at - 20]).abs() <= (4 + 3 * grain) * scale
    }
  }

  // Nor is there a tint, but for the little that comes from losing the water under the strays. No
  // plane fits a cut ring in curved light, so there a few pixels of water can tip it either way.
  if gray.size < ring((_, _) => 0).size { return }
  expect (levels.sum() - painted(water, format, colour).sum()).abs() <= 2 * scale * levels.size
}

test "texture is kept, if over a twentieth of the ring has it" {
  var rng = random.new(1)
  levels = painted(ring((_, _) => if rng.chance(0.1) { 130 } else { 100 }))
  expect 20 < levels.count(level => level > 115) < 60
}
