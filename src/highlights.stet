// Picks out the unusually bright pixels, by comparing each with the mean of the square around it.
// Near an edge, the square is cut to the photograph.

import ./photo { Photo }
import ./settings { Contrast }

// A square of this radius holds 2,005 x 2,005 pixels, so twice its total brightness fits in an i32.
pub type Radius = Int where 0 <= it <= 1002

// The side of the largest square, and the most that its pixels can add up to.
const widest_square = 2005
const brightest_square = 255 * widest_square * widest_square

pub type Highlighter {
  pub readonly photo: Photo,
  pub readonly radius: Radius,
  min_contrast: Contrast,
  // The brightness of the rows that the squares cover, which end with the last row to come in.
  window: Deque<List<u8>> = Deque(),
  pub readonly received: Int = 0,
  pub readonly next_y: Int = 0,
  // The sum of each column of the window, with `radius` empty columns on each side.
  column_sums: List<u32>,
  // The number of the photograph's columns in each pixel's square.
  square_widths: List<u16>,
  // These two are scratch space for one row.
  running_totals: List<u32>,
  highlights: List<u8>,
}
  // It never keeps more than a square's height of rows.
  claim @window.size <= 2 * @radius + 1
  claim every row in @window { row.size == @photo.width }
  claim @column_sums.size == @photo.width + 2 * @radius
  claim @running_totals.size == @column_sums.size + 1 and @running_totals[0] == 0
  claim @square_widths.size == @photo.width and @highlights.size == @photo.width
  claim every width in @square_widths { width <= 2 * @radius + 1 }
  claim 0 <= @next_y <= @received <= @photo.height
  claim @window.size == @received - max(@next_y - @radius, 0)
  claim every at, sum in @column_sums { sum == column_sum(@window.items(), at - @radius) }

spec fn column_sum(rows: [List<u8>], x: Int) -> Int {
  claim 0 <= result <= 255 * rows.size

  rows.sum(row => if 0 <= x < row.size { Int(row[x]) } else { 0 })
}

// Says that each row whose squares are complete has been visited.
pub spec fn Highlighter.is_up_to_date(self) -> Bool {
  @next_y == if @received == @photo.height { @received } else { max(@received - @radius, 0) }
}

pub fn Highlighter.new(photo: Photo, radius: Radius, min_contrast: Contrast) -> Highlighter {
  claim never panics

  width = photo.width
  Highlighter {
    photo,
    radius,
    min_contrast,
    column_sums: List.filled(width + 2 * radius, u32(0)),
    square_widths: List.filled_by(width, x => u16(min(x + radius + 1, width) - max(x - radius, 0))),
    running_totals: List.filled(width + 2 * radius + 1, u32(0)),
    highlights: List.filled(width, u8(0)),
  }
}

// Takes the next row, and calls `visit` with each row whose squares are now complete. That's the
// one `radius` rows up, or at the end all that are left. In the row that `visit` gets, an unusually
// bright pixel has its brightness, which is never 0, and any other has 0.
pub fn Highlighter.push(edit self, pixels: [u8], visit: fn([u8])) {
  require pixels.size == @photo.row_size()

  var brightness = List.filled(@photo.width, u8(0))
  @photo.format.measure_brightness(pixels, edit brightness)
  add_to_columns(edit @column_sums[@radius..@radius + @photo.width], brightness)
  @window.push_back(brightness)
  @received += 1

  ready = if @received == @photo.height { @received } else { @received - @radius }
  while @next_y < ready {
    @highlight_next_row()
    visit(@highlights)
  }
}

fn Highlighter.highlight_next_row(edit self) {
  proved require @next_y < @received
  claim never panics
  claim @next_y == old @next_y + 1 and @received == old @received

  add_up(@column_sums, edit @running_totals[1..])

  prove every x in 0..@photo.width {
    @running_totals[x + 2 * @radius + 1] -% @running_totals[x] <= brightest_square
  } by {
    square_total_is_exact(@column_sums, x, x + 2 * @radius + 1)
  }

  mark_bright(
    @window[min(@next_y, @radius)],
    left_totals: @running_totals[..@photo.width],
    right_totals: @running_totals[2 * @radius + 1..],
    square_widths: @square_widths,
    square_height: u16(@window.size),
    min_contrast: @min_contrast,
    highlights: edit @highlights,
  )

  // The next row's squares start one row lower, unless the top edge still cuts them.
  if @next_y >= @radius {
    oldest = @window.pop_front() else panic("the window holds the row that was just highlighted")
    subtract_from_columns(edit @column_sums[@radius..@radius + @photo.width], oldest)
  }

  @next_y += 1
}

simd fn add_to_columns(edit sums: [u32], brightness: [u8]) {
  require sums.size == brightness.size
  proved require every sum in sums { sum <= 255 * widest_square }
  claim never panics
  claim every x in 0..sums.size { sums[x] == (old sums)[x] + brightness[x] }

  for x in 0..sums.size { sums[x] += brightness[x] }
}

simd fn subtract_from_columns(edit sums: [u32], brightness: [u8]) {
  require sums.size == brightness.size
  proved require every x in 0..sums.size { sums[x] >= brightness[x] }
  claim never panics
  claim every x in 0..sums.size { sums[x] == (old sums)[x] - brightness[x] }

  for x in 0..sums.size { sums[x] -= brightness[x] }
}

// The totals wrap on a wide row, but the difference across one square is still exact.
fn add_up(values: [u32], edit totals: [u32]) {
  require totals.size == values.size
  claim every x in 0..values.size { totals[x] == values[..x + 1].sum() % (1 << 32) }

  var total: u32 = 0
  for x in 0..values.size {
    // This is the true sum so far, wrapped to 32 bits.
    invariant total == values[..x].sum() % (1 << 32)

    total = total +% values[x]
    totals[x] = total
  }
}

proof fn square_total_is_exact(sums: [u32], from: Int, to: Int) {
  require 0 <= from <= to <= sums.size, to - from <= widest_square
  require every sum in sums { sum <= 255 * widest_square }
  claim 0 <= sums[..to].sum() - sums[..from].sum() <= brightest_square
}

simd fn mark_bright(
  brightness: [u8],
  left_totals: [u32],
  right_totals: [u32],
  square_widths: [u16],
  square_height: u16,
  min_contrast: Contrast,
  edit highlights: [u8],
) {
  require left_totals.size == brightness.size, right_totals.size == brightness.size
  require square_widths.size == brightness.size, highlights.size == brightness.size
  proved require square_height <= widest_square
  proved require every width in square_widths { width <= widest_square }
  proved require every x in 0..brightness.size {
    right_totals[x] -% left_totals[x] <= brightest_square
  }

  claim never panics

  for x in 0..brightness.size {
    sum = right_totals[x] -% left_totals[x]
    count = u32(square_widths[x]) * u32(square_height)

    // This is brightness >= sum / count + min_contrast, without the division.
    is_bright = u32(brightness[x]) * count >= sum + u32(min_contrast) * count
    highlights[x] = if is_bright { brightness[x] } else { 0 }
  }
}
