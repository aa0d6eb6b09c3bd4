// Paints over a speck with the water from its ring. Each colour follows the plane that best fits
// that water, so a gradient carries on, and borrows the water's grain, so the patch isn't glassy.
// Strays in the ring have no part in either.

import ./outline { Outline, Span }
import ./photo { Format }
import ./planes { Extremes, Offset, Planes }
import ./strays { without_strays }
import ./water { Sample }

pub type Fill {
  footprint: Outline,
  format: Format,
  planes: Planes,
  extremes: Extremes,
  grains: List<[F32; 3]>,
}

pub fn Fill.new(footprint: Outline, ring: [Sample], format: Format) -> Fill {
  require not ring.is_empty()

  samples = without_strays(ring, format)
  planes = Planes.fit(samples)
  extremes = Extremes.of(samples)
  Fill { footprint, format, planes, extremes, grains: measure_grains(samples, planes) }
}

// Grain is taken from the step between one sample and the next, less the plane's own step. Its
// distance from the plane would also count any broad glow, and scatter that over the patch. A step
// has the noise of two pixels, so it's scaled down to that of one.
fn measure_grains(samples: [Sample], planes: Planes) -> List<[F32; 3]> {
  List.filled_by(samples.size, index => {
    from = samples[index]
    to = samples[if index + 1 < samples.size { index + 1 } else { 0 }]
    offset = Offset { x: F64(to.x - from.x), y: F64(to.y - from.y) }
    var grain = [F32(0); 3]
    for colour, plane in planes.colours {
      step = F64(to.colour[colour]) - F64(from.colour[colour])
      expected = plane.at(offset) - plane.level
      grain[colour] = F32((step - expected) / F64(2).sqrt())
    }

    grain
  })
}

// Paints the footprint's part of `pixels`, which are row y's from the column `left` on.
pub fn Fill.paint(self, edit pixels: [u8], left: Int, y: Int) {
  given = Span { start: left, end: left + pixels.size / @format.pixel_size }
  columns = @footprint.columns_at(y).within(given)
  for x in columns.start..columns.end {
    offset = @planes.centre.offset_to(x, y)
    grain = @grains[scatter(x, y, @grains.size)]
    for colour in 0..@format.colours {
      value = @planes.colours[colour].at(offset) + F64(grain[colour])

      // Where the water is all on one side, as at an edge, the plane could run far past it.
      sample =
        u16((value + 0.5).to_int_clamped(@extremes.darkest[colour], @extremes.brightest[colour]))
      @format.set_sample(edit pixels, x - left, colour, sample)
    }
  }
}

// Hashes a position to an index below `count`, so that the same photograph always gets the same
// grain.
fn scatter(x: Int, y: Int, count: Size) -> Int {
  mixed = (u64(x) | u64(y) << 32) *% 0x9E37_79B9_7F4A_7C15
  Int(((mixed ^ mixed >> 32) *% 0xD6E8_FEB8_6659_FD93).mul_high(u64(count)))
}
