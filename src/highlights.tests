import sim

fn highlight(
  rows: [List<u8>],
  radius: Radius,
  min_contrast: Contrast,
  masks: [List<u8>] = [],
) -> List<List<u8>> {
  photo = Photo { width: rows[0].size, height: rows.size, format: :gray8 }
  var highlighter = Highlighter.new(photo, radius, min_contrast), found = List<List<u8>>()
  for y, row in rows {
    highlighter.push(row, masks.get(y) else [], highlights => found.push(copy highlights))
  }

  found
}

test "a pixel that's exactly the contrast above the mean is bright" {
  expect highlight([[10, 40, 10]], 1, 20) == [[0, 40, 0]]
  expect highlight([[10, 40, 10]], 1, 21) == [[0, 0, 0]]
}

test "even water has no highlights, however bright it is" {
  level: u8 = each(0, 128, 255)
  expect highlight(List.filled(5, List.filled(7, level)), 2, 1).all(row => row.max() == 0)
}

test "a masked pixel is never bright, even in a square that's all masked" {
  expect highlight([[10, 250, 10]], 1, 1, [[each(0, 1), 1, each(0, 1)]]) == [[0, 0, 0]]
}

type SmallSide = Int where 1 <= it <= 9

test "the running sums agree with adding up each square" (
  width: SmallSide,
  height: SmallSide,
  reach: SmallSide,
  min_contrast: Contrast,
) {
  radius = reach - 1
  rows = List.filled_by(height, _ => List.filled_by(width, _ => u8(Sim.below(256))))
  found = highlight(rows, radius, min_contrast)
  expect found.size == height

  for y in 0..height {
    for x in 0..width {
      square = rows[max(y - radius, 0)..min(y + radius + 1, height)].flat_map(
        row => copy row[max(x - radius, 0)..min(x + radius + 1, width)]
      )
      mean = F64(square.sum(level => Int(level))) / F64(square.size)
      expect found[y][x] == if F64(rows[y][x]) >= mean + F64(min_contrast) { rows[y][x] } else { 0 }
    }
  }
}

test "the mean of a square is that of its unmasked pixels" (
  width: SmallSide,
  height: SmallSide,
  reach: SmallSide,
  min_contrast: Contrast,
) {
  radius = reach - 1
  rows = List.filled_by(height, _ => List.filled_by(width, _ => u8(Sim.below(256))))
  masks = List.filled_by(height, _ => {
    List.filled_by(Sim.below(2) * width, _ => u8(sim.one_of([0, 0, 1, 255])))
  })

  found = highlight(rows, radius, min_contrast, masks)
  for y in 0..height {
    for x in 0..width {
      var square = List<Int>()
      for row in max(y - radius, 0)..min(y + radius + 1, height) {
        for column in max(x - radius, 0)..min(x + radius + 1, width) {
          if masks[row].is_empty() or masks[row][column] == 0 { square.push(rows[row][column]) }
        }
      }

      is_bright = (masks[y].is_empty() or masks[y][x] == 0)
        and F64(rows[y][x]) >= F64(square.sum()) / F64(square.size) + F64(min_contrast)
      expect found[y][x] == if is_bright { rows[y][x] } else { 0 }
    }
  }
}
