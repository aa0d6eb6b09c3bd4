import sim

fn highlight(rows: [List<u8>], radius: Radius, min_contrast: Contrast) -> List<List<u8>> {
  photo = Photo { width: rows[0].size, height: rows.size, format: :gray8 }
  var highlighter = Highlighter.new(photo, radius, min_contrast), found = List<List<u8>>()
  for row in rows {
    highlighter.push(row, highlights => found.push(copy highlights))
  }

  found
}

test "a pixel that's exactly the contrast above the mean is bright" {
  expect highlight([[10, 40, 10]], 1, 20) == [[0, 40, 0]]
  expect highlight([[10, 40, 10]], 1, 21) == [[0, 0, 0]]
}

test "even water has no highlights, however bright it is" {
  level: u8 = each(0, 128, 255)
  expect highlight(List.filled(5, List.filled(7, level)), 2, 1).all(row => row.max() == 0)
}

type SmallSide = Int where 1 <= it <= 9

test "the running sums agree with adding up each square" (
  width: SmallSide,
  height: SmallSide,
  reach: SmallSide,
  min_contrast: Contrast,
) {
  radius = reach - 1
  rows = List.filled_by(height, _ => List.filled_by(width, _ => u8(Sim.below(256))))
  found = highlight(rows, radius, min_contrast)
  expect found.size == height

  for y in 0..height {
    for x in 0..width {
      square = rows[max(y - radius, 0)..min(y + radius + 1, height)].flat_map(
        row => copy row[max(x - radius, 0)..min(x + radius + 1, width)]
      )
      mean = F64(square.sum(level => Int(level))) / F64(square.size)
      expect found[y][x] == if F64(rows[y][x]) >= mean + F64(min_contrast) { rows[y][x] } else { 0 }
    }
  }
}
