import sim
import ./outline { Outline }

data Summary { outline: Outline, area: Int, total_brightness: Int }

fn summary(blob: Blob) -> Summary {
  Summary {
    outline: blob.outline,
    area: Int(blob.area),
    total_brightness: Int(blob.total_brightness),
  }
}

// Returns every blob, with the number of rows that had come in when it was reported.
fn join_all(rows: [List<u8>]) -> List<(Int, Summary)> {
  var joiner = Joiner.new(rows[0].size), found = List<(Int, Summary)>()
  for y, row in rows {
    for blob in joiner.push(row, []) { found.push((y, summary(blob))) }
  }

  for blob in joiner.finish() { found.push((rows.size, summary(blob))) }
  found
}

fn areas(picture: [Str]) -> List<Int> {
  rows = picture.map(line => line.bytes.map(mark => u8(mark == '#')))
  join_all(rows).map(((_, blob)) => blob.area).sorted()
}

test "branches that join farther down are one blob" {
  expect areas(["#.#.#", "#.#.#", "#####"]) == [11]
  expect areas(["#...#.#...#", ".#.#...#.#.", "..#.....#..", "...#####..."]) == [15]
}

test "a branch that ends doesn't finish its blob" {
  expect areas(["#####", "#...#", "....#", "....#"]) == [9]
}

test "a blob inside a ring is separate from it" {
  expect areas(["#####", "#...#", "#.#.#", "#...#", "#####"]) == [1, 16]
}

test "a comb with thousands of teeth is one blob" {
  teeth = "#.".repeat(5000)
  expect areas([teeth, "#".repeat(10_000), teeth]) == [20_000]
}

// The model looks at the whole picture at once, and erases each blob by flooding it.
fn flood_all(take rows: List<List<u8>>) -> List<Summary> {
  var found = List<Summary>()
  for y in 0..rows.size {
    for x in 0..rows[y].size {
      var pixels = List<(Int, Int)>(), total_brightness = 0, to_visit: List<(Int, Int)> = [(x, y)]
      while to_visit.pop() is some((column, row)) {
        if not 0 <= row < rows.size or not 0 <= column < rows[row].size { continue }
        if rows[row][column] == 0 { continue }
        total_brightness += replace(edit rows[row][column], 0)
        pixels.push((column, row))
        for step in 0..9 { to_visit.push((column + step % 3 - 1, row + step / 3 - 1)) }
      }

      if pixels.is_empty() { continue }
      outline = Outline {
        columns: span_of(pixels.map(pixel => pixel.0)),
        rows: span_of(pixels.map(pixel => pixel.1)),
        sums: span_of(pixels.map(pixel => pixel.0 + pixel.1)),
        differences: span_of(pixels.map(pixel => pixel.0 - pixel.1)),
      }

      found.push(Summary { outline, area: pixels.size, total_brightness })
    }
  }

  found
}

fn span_of(values: [Int]) -> Span {
  sorted = values.sorted()
  Span { start: sorted[0], end: sorted[sorted.size - 1] + 1 }
}

fn agrees_with_flooding(rows: [List<u8>]) -> Bool {
  joined = join_all(rows)
  flooded = flood_all(copy rows)
  joined.size == flooded.size and flooded.all(blob => joined.has((blob.outline.rows.end, blob)))
}

test "every picture of 5 x 3 pixels has the blobs that flooding finds, each as soon as it ends" {
  set_time_limit(120s)
  for bits in 0..1 << 15 {
    rows = List.filled_by(3, y => List.filled_by(5, x => u8((bits >> (5 * y + x)) & 1)))
    expect agrees_with_flooding(rows)
  }
}

type SmallSide = Int where 1 <= it <= 40
type Percent = Int where 20 <= it <= 70

test "a tangle has the blobs that flooding finds" (
  width: SmallSide,
  height: SmallSide,
  bright: Percent,
) {
  rows = List.filled_by(height, _ => List.filled_by(width, _ => {
    if Sim.below(100) < bright { u8(1 + Sim.below(255)) } else { 0 }
  }))

  expect agrees_with_flooding(rows)
}
