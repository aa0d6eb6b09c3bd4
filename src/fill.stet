// Paints over a speck with the water from its ring. Each colour follows the plane that best fits
// that water, so a gradient carries on, and borrows the water's grain, so the patch isn't glassy.

import ./outline { Outline, Span }
import ./photo { Format }
import ./water { Sample }

// One colour of the water. `level` is its value at the fill's centre.
data Plane { level: F64, slope_x: F64, slope_y: F64, darkest: u16, brightest: u16 }

fn Plane.at(self, offset: Offset) -> F64 { @level + @slope_x * offset.x + @slope_y * offset.y }

data Offset { x: F64, y: F64 }

// The mean position of some samples.
data Centre { x: F64, y: F64 }

fn Centre.offset_to(self, x: Int, y: Int) -> Offset { Offset { x: F64(x) - @x, y: F64(y) - @y } }

pub type Fill {
  footprint: Outline,
  format: Format,
  centre: Centre,
  planes: [Plane; 3],
  grains: List<[F32; 3]>,
}

pub fn Fill.new(footprint: Outline, samples: [Sample], format: Format) -> Fill {
  require not samples.is_empty()

  centre = Centre {
    x: F64(samples.sum(sample => sample.x)) / F64(samples.size),
    y: F64(samples.sum(sample => sample.y)) / F64(samples.size),
  }

  planes = [
    fit_plane(samples, centre, 0),
    fit_plane(samples, centre, 1),
    fit_plane(samples, centre, 2),
  ]
  Fill { footprint, format, centre, planes, grains: measure_grains(samples, planes) }
}

// Fits one colour by least squares.
fn fit_plane(samples: [Sample], centre: Centre, colour: Int) -> Plane {
  // A pixel is a square and not a point, so it has this variance of its own. Counting that keeps
  // the determinant above 0 when the samples are all in a line.
  own_spread = F64(samples.size) / 12.0
  var xx = own_spread, yy = own_spread, xy = 0.0, x_moment = 0.0, y_moment = 0.0, total = 0
  var darkest = samples[0].colour[colour], brightest = darkest
  for sample in samples {
    offset = centre.offset_to(sample.x, sample.y)
    value = sample.colour[colour]
    xx += offset.x * offset.x
    yy += offset.y * offset.y
    xy += offset.x * offset.y
    x_moment += offset.x * F64(value)
    y_moment += offset.y * F64(value)
    total += value
    (darkest, brightest) = (min(darkest, value), max(brightest, value))
  }

  determinant = xx * yy - xy * xy
  Plane {
    level: F64(total) / F64(samples.size),
    slope_x: (x_moment * yy - y_moment * xy) / determinant,
    slope_y: (y_moment * xx - x_moment * xy) / determinant,
    darkest,
    brightest,
  }
}

// Grain is taken from the step between one sample and the next, less the plane's own step. Its
// distance from the plane would also count any broad glow, and scatter that over the patch. A step
// has the noise of two pixels, so it's scaled down to that of one.
fn measure_grains(samples: [Sample], planes: [Plane; 3]) -> List<[F32; 3]> {
  List.filled_by(samples.size, index => {
    from = samples[index]
    to = samples[if index + 1 < samples.size { index + 1 } else { 0 }]
    offset = Offset { x: F64(to.x - from.x), y: F64(to.y - from.y) }
    var grain = [F32(0); 3]
    for colour, plane in planes {
      step = F64(to.colour[colour]) - F64(from.colour[colour])
      expected = plane.at(offset) - plane.level
      grain[colour] = F32((step - expected) / F64(2).sqrt())
    }

    grain
  })
}

// Paints the footprint's part of `pixels`, which are row y's from the column `left` on.
pub fn Fill.paint(self, edit pixels: [u8], left: Int, y: Int) {
  given = Span { start: left, end: left + pixels.size / @format.pixel_size }
  columns = @footprint.columns_at(y).within(given)
  for x in columns.start..columns.end {
    offset = @centre.offset_to(x, y)
    grain = @grains[scatter(x, y, @grains.size)]
    for colour in 0..@format.colours {
      plane = @planes[colour]
      value = plane.at(offset) + F64(grain[colour])

      // Where the water is all on one side, as at an edge, the plane could run far past it.
      sample = u16((value + 0.5).to_int_clamped(plane.darkest, plane.brightest))
      @format.set_sample(edit pixels, x - left, colour, sample)
    }
  }
}

// Hashes a position to an index below `count`, so that the same photograph always gets the same
// grain.
fn scatter(x: Int, y: Int, count: Size) -> Int {
  mixed = (u64(x) | u64(y) << 32) *% 0x9E37_79B9_7F4A_7C15
  Int(((mixed ^ mixed >> 32) *% 0xD6E8_FEB8_6659_FD93).mul_high(u64(count)))
}
