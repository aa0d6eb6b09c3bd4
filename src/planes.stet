// Describes the water around a speck by a plane for each colour, and by that colour's extremes.

import ./water { Sample, ring_limit }

// One colour of the water. `level` is its value at the centre.
pub data Plane { level: F64, slope_x: F64, slope_y: F64 }

pub fn Plane.at(self, offset: Offset) -> F64 { @level + @slope_x * offset.x + @slope_y * offset.y }

pub data Offset { x: F64, y: F64 }

// The mean position of some samples.
pub data Centre { x: F64, y: F64 }

pub fn Centre.of(samples: [Sample]) -> Centre {
  proved require samples.size <= ring_limit
  claim never panics

  Centre {
    x: F64(samples.sum(sample => sample.x)) / F64(samples.size),
    y: F64(samples.sum(sample => sample.y)) / F64(samples.size),
  }
}

pub fn Centre.offset_to(self, x: Int, y: Int) -> Offset {
  Offset { x: F64(x) - @x, y: F64(y) - @y }
}

// `xx`, `yy` and `xy` add up the products of the samples' offsets from the centre.
pub type Planes {
  pub readonly centre: Centre,
  pub readonly colours: [Plane; 3],
  xx: F64,
  yy: F64,
  xy: F64,
}

// Fits each colour by least squares.
pub fn Planes.fit(samples: [Sample]) -> Planes {
  proved require samples.size <= ring_limit
  claim never panics

  centre = Centre.of(samples)

  // A pixel is a square and not a point, so it has this variance of its own. Counting that keeps
  // the determinant above 0 when the samples are all in a line.
  own_spread = F64(samples.size) / 12.0
  var xx = own_spread, yy = own_spread, xy = 0.0
  var x_moments = [0.0; 3], y_moments = [0.0; 3], totals = [0; 3]
  for sample in samples {
    offset = centre.offset_to(sample.x, sample.y)
    xx += offset.x * offset.x
    yy += offset.y * offset.y
    xy += offset.x * offset.y
    for colour, value in sample.colour {
      x_moments[colour] += offset.x * F64(value)
      y_moments[colour] += offset.y * F64(value)
      totals[colour] += value
    }
  }

  determinant = xx * yy - xy * xy
  var colours = [Plane { level: 0.0, slope_x: 0.0, slope_y: 0.0 }; 3]
  for colour in 0..3 {
    colours[colour] = Plane {
      level: F64(totals[colour]) / F64(samples.size),
      slope_x: (x_moments[colour] * yy - y_moments[colour] * xy) / determinant,
      slope_y: (y_moments[colour] * xx - x_moments[colour] * xy) / determinant,
    }
  }

  Planes { centre, colours, xx, yy, xy }
}

// Returns the variance that the slopes' error has at a pixel, as a multiple of the grain's own.
// It's near 0 among the samples, and grows where the planes are carried far from them.
pub fn Planes.leverage(self, x: Int, y: Int) -> F64 {
  offset = @centre.offset_to(x, y)
  (offset.x.powi(2) * @yy - 2.0 * offset.x * offset.y * @xy + offset.y.powi(2) * @xx)
    / (@xx * @yy - @xy * @xy)
}

// Returns how far a sample is above the planes in each colour.
pub inline fn Planes.heights_of(self, sample: Sample) -> [F64; 3] {
  offset = @centre.offset_to(sample.x, sample.y)
  var heights = [0.0; 3]
  for colour, plane in @colours {
    heights[colour] = F64(sample.colour[colour]) - plane.at(offset)
  }

  heights
}

pub fn Planes.distance_to(self, sample: Sample) -> F64 {
  offset = @centre.offset_to(sample.x, sample.y)
  colour_distance(sample, colour => @colours[colour].at(offset))
}

// Returns how far a sample is from the water, in the colour where it's farthest.
pub fn colour_distance(sample: Sample, water_level: fn(Int) -> F64) -> F64 {
  var farthest = 0.0
  for colour, level in sample.colour {
    farthest = max(farthest, (F64(level) - water_level(colour)).abs())
  }

  farthest
}

// The least and the greatest value of each colour in some samples.
pub data Extremes { darkest: [u16; 3], brightest: [u16; 3] }

pub fn Extremes.of(samples: [Sample]) -> Extremes {
  proved require samples.size > 0
  claim never panics
  claim every colour in 0..3 {
    result.darkest[colour] <= result.brightest[colour]
      and (any sample in samples { sample.colour[colour] == result.darkest[colour] })
      and any sample in samples { sample.colour[colour] == result.brightest[colour] }
  }

  var darkest = samples[0].colour, brightest = darkest
  for sample in samples {
    for colour, value in sample.colour {
      darkest[colour] = min(darkest[colour], value)
      brightest[colour] = max(brightest[colour], value)
    }
  }

  Extremes { darkest, brightest }
}
