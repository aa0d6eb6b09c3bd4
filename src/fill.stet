// Paints over a speck with the water from its ring. Each colour follows the plane that best fits
// that water, so a gradient carries on, and borrows the water's grain, so the patch isn't glassy.
// Strays in the ring have no part in either.

import ./outline { Outline, Span }
import ./photo { Format, longest_side }
import ./planes { Extremes, Offset, Planes }
import ./strays { without_strays }
import ./water { Sample, ring_limit }

pub type Fill {
  pub readonly footprint: Outline,
  pub readonly format: Format,
  planes: Planes,
  extremes: Extremes,
  grains: List<[F32; 3]>,
  // The ring, less its strays.
  pub readonly water: ProofOnly<List<Sample>>,
}
  claim 0 < @grains.size <= ring_limit and @footprint.is_within(4 * longest_side)
  claim @format.can_hold(@extremes.brightest)
  claim every colour in 0..3 {
    @extremes.darkest[colour] <= @extremes.brightest[colour]
      and is_within(@water, colour, @extremes.darkest[colour])
      and is_within(@water, colour, @extremes.brightest[colour])
  }

// Says that a value of one colour is neither brighter nor darker than all of the water.
pub spec fn is_within(water: [Sample], colour: Int, value: Int) -> Bool {
  0 <= colour < 3
    and (any sample in water { sample.colour[colour] <= value })
    and any sample in water { sample.colour[colour] >= value }
}

pub fn Fill.new(footprint: Outline, ring: [Sample], format: Format) -> Fill {
  require 0 < ring.size <= ring_limit
  proved require every sample in ring { format.can_hold(sample.colour) }
  proved require footprint.is_within(4 * longest_side)
  claim never panics
  claim result.footprint == footprint and result.format == format
  claim every sample in result.water { ring.has(sample) }

  samples = without_strays(ring, format)
  planes = Planes.fit(samples)
  extremes = Extremes.of(samples)
  Fill {
    footprint,
    format,
    planes,
    extremes,
    grains: measure_grains(samples, planes),
    water: proof_only(samples),
  }
}

// Grain is taken from the step between a sample and its neighbour, less the plane's own step. Its
// distance from the plane would also count any broad glow, and scatter that over the patch, and so
// would a step across the speck. A step has the noise of two pixels, so it's scaled down to that of
// one.
fn measure_grains(samples: [Sample], planes: Planes) -> List<[F32; 3]> {
  proved require samples.size > 0
  claim 0 < result.size <= samples.size

  var grains = List<[F32; 3]>()
  grains.reserve(samples.size)
  for index in 1..samples.size {
    (from, to) = (samples[index - 1], samples[index])
    if (to.x - from.x).abs() + (to.y - from.y).abs() != 1 { continue }

    offset = Offset { x: F64(to.x - from.x), y: F64(to.y - from.y) }
    var grain = [F32(0); 3]
    for colour, plane in planes.colours {
      step = F64(to.colour[colour]) - F64(from.colour[colour])
      expected = plane.at(offset) - plane.level
      grain[colour] = F32((step - expected) / F64(2).sqrt())
    }

    grains.push(grain)
  }

  // Lone pixels of water show no grain.
  if grains.is_empty() { grains.push([F32(0); 3]) }
  grains
}

// Paints the footprint's part of `pixels`, which are row y's from the column `left` on.
pub fn Fill.paint(self, edit pixels: [u8], left: Int, y: Int) {
  require 0 <= left <= longest_side and 0 <= y < longest_side
  claim never panics
  claim @only_paints_water(old pixels, pixels)

  given = Span { start: left, end: left + pixels.size / @format.pixel_size }
  columns = @footprint.columns_at(y).within(given)
  for x in columns.start..columns.end {
    offset = @planes.centre.offset_to(x, y)
    grain = @grains[scatter(x, y, @grains.size)]
    for colour in 0..@format.colours {
      value = @planes.colours[colour].at(offset) + F64(grain[colour])

      // Where the water is all on one side, as at an edge, the plane could run far past it.
      sample =
        u16((value + 0.5).to_int_clamped(@extremes.darkest[colour], @extremes.brightest[colour]))
      @format.set_sample(edit pixels, x - left, colour, sample)
    }
  }
}

// Says that alpha is the same, and that each colour is either the same or within the water's range.
pub spec fn Fill.only_paints_water(self, before: [u8], after: [u8]) -> Bool {
  every x: Int {
    every index in 0..4 {
      @format.sample_at(after, x, index) == @format.sample_at(before, x, index)
        or index < @format.colours and is_within(@water, index, @format.sample_at(after, x, index))
    }
  }
}

// Hashes a position to an index below `count`, so that the same photograph always gets the same
// grain.
fn scatter(x: Int, y: Int, count: Size) -> Int {
  proved require x >= 0 and 0 <= y < longest_side and count > 0
  claim never panics
  claim 0 <= result < count

  mixed = (u64(x) | u64(y) << 32) *% 0x9E37_79B9_7F4A_7C15
  Int(((mixed ^ mixed >> 32) *% 0xD6E8_FEB8_6659_FD93).mul_high(u64(count)))
}
