import random

const square = Span { start: 0, end: 20 }

// This covers the whole of the 20 x 20 square.
const footprint = Outline {
  columns: square,
  rows: square,
  sums: Span { start: 0, end: 39 },
  differences: Span { start: -19, end: 20 },
}

// Samples the three pixels on each side of the square.
fn ring(level_at: fn(Int, Int) -> Int) -> List<Sample> {
  var samples = List<Sample>()
  for y in -3..23 {
    for x in -3..23 {
      if 0 <= x < 20 and 0 <= y < 20 { continue }
      samples.push(Sample { x, y, colour: [u16(level_at(x, y)); 3] })
    }
  }

  samples
}

// Returns the square's levels, row after row.
fn painted(samples: [Sample], format: Format = :gray8) -> List<Int> {
  fill = Fill.new(footprint, samples, format)
  var levels = List<Int>()
  for y in 0..20 {
    var pixels = List.filled(20 * format.pixel_size, u8(0))
    fill.paint(edit pixels, 0, y)
    for x in 0..20 { levels.push(format.colour_at(pixels, x)[0]) }
  }

  levels
}

test "a gradient carries on across the fill" {
  expected = List.filled_by(400, at => 100 + 2 * (at % 20) - at / 20)
  expect painted(ring((x, y) => 100 + 2 * x - y)) == expected
}

test "a gradient carries on from water that's only on two sides" {
  corner = ring((x, y) => 100 + 2 * x - y).filter(sample => sample.x < 0 or sample.y < 0)
  expect painted(corner) == List.filled_by(400, at => 100 + 2 * (at % 20) - at / 20)
}

test "a 16-bit fill keeps its full depth" {
  expect painted(ring((x, _) => 30_000 + x), :gray16) == List.filled_by(400, at => 30_000 + at % 20)
}

test "the fill has as much grain as the water" {
  var rng = random.new(1)
  levels = painted(ring((_, _) => (100.5 + 4.0 * rng.normal()).to_int_clamped(0, 255)))
  expect 99.0 < F64(levels.sum()) / 400.0 < 101.0
  expect 3.5 < (F64(levels.sum(level => (level - 100).pow(2))) / 400.0).sqrt() < 4.5
}

test "a fill is never brighter or darker than its water" (first: u16, rest: [(i8, i8, u16)]) {
  var samples: List<Sample> = [Sample { x: -1, y: 0, colour: [first; 3] }]
  for (x, y, level) in rest { samples.push(Sample { x, y, colour: [level; 3] }) }
  for level in painted(samples, :gray16) {
    expect samples.any(sample => sample.colour[0] <= level)
    expect samples.any(sample => sample.colour[0] >= level)
  }
}
