fn pixel(x: Int, y: Int) -> Outline { Outline.of_run(Span { start: x, end: x + 1 }, y) }

fn drawn(outline: Outline, size: Int) -> List<Text> {
  List.filled_by(size, y => {
    inside = outline.columns_at(y)
    var line = ""
    for x in 0..size {
      line.push(if inside.start <= x < inside.end { '#' } else { '.' })
    }

    line
  })
}

test "a pixel grows into an octagon" {
  expect drawn(pixel(3, 3).grown(2), 7) == [
    ".......",
    "..###..",
    ".#####.",
    ".#####.",
    ".#####.",
    "..###..",
    ".......",
  ]
}

test "the outline of a diagonal line is the line, and its diameter is measured along it" {
  falling = pixel(0, 0).joined(pixel(2, 2))
  rising = pixel(0, 2).joined(pixel(2, 0))
  expect drawn(falling, 3) == ["#..", ".#.", "..#"] and drawn(rising, 3) == ["..#", ".#.", "#.."]
  expect falling.size() == 3 and falling.diameter().to_fixed(2) == "3.83"
  expect rising.diameter() == falling.diameter()
}

test "a span without a hole is just its other numbers" {
  span = Span { start: each(0..4), end: each(0..4) }
  hole = Span { start: each(-1..5), end: each(-1..5) }
  for at in -2..6 {
    is_left = span.start <= at < span.end and not hole.start <= at < hole.end
    expect span.without(hole).count(part => part.start <= at < part.end) == Int(is_left)
  }
}

test "an outline holds every pixel that was joined into it" (first: (u8, u8), rest: [(u8, u8)]) {
  var outline = pixel(first.0, first.1)
  for (x, y) in rest { outline = outline.joined(pixel(x, y)) }
  for (x, y) in rest + [first] {
    expect outline.columns_at(y).start <= x < outline.columns_at(y).end
  }
}
