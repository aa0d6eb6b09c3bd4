// Adds up the values in the square around each pixel of a row, as a window of rows moves down the
// photograph. Near an edge, the square is cut to the photograph.

import ./photo { Side }
import ./settings { SpeckSize, max_size_limit }

// The largest speck covers about a fifth of a square of this radius, so it still stands out. It's
// also no less than the widest glow, so the rows that a new dot marks have all come in.
pub fn radius_for(max_size: SpeckSize) -> Int { max_size + 2 }

const largest_radius = radius_for(max_size_limit)

pub type Radius = Int where 0 <= it <= largest_radius

// The side of the largest square.
pub const widest_square = 2 * largest_radius + 1

// Twice the total brightness of a square fits in an i32.
claim 2 * 255 * widest_square * widest_square <= i32.max_value()

pub type Squares {
  pub readonly width: Side,
  pub readonly radius: Radius,
  // No pixel has a greater value.
  pub readonly largest: u8,
  // The rows that the squares cover. An empty one stands for zeros.
  pub readonly rows: Deque<List<u8>> = Deque(),
  // The sum of each column of those rows, with `radius` empty columns on each side.
  column_sums: List<u32>,
  running_totals: List<u32>,
  // Whether the column sums have changed since they were last added up.
  is_stale: Bool = true,
}
  // It never keeps more than a square's height of rows.
  claim @rows.size <= 2 * @radius + 1
  claim every row in @rows { is_row(row, @width, @largest) }
  claim @column_sums.size == @width + 2 * @radius
  claim @running_totals.size == @column_sums.size + 1 and @running_totals[0] == 0
  claim every at, sum in @column_sums { sum == column_sum(@rows.items(), at - @radius) }
  claim @is_stale or every x in 0..@width {
    @running_totals[x + 2 * @radius + 1] -% @running_totals[x]
      <= @largest * widest_square * widest_square
  }

spec fn is_row(row: [u8], width: Int, largest: Int) -> Bool {
  (row.size == 0 or row.size == width) and every value in row { value <= largest }
}

spec fn column_sum(rows: [List<u8>], x: Int) -> Int {
  claim 0 <= result <= 255 * rows.size

  rows.sum(row => if 0 <= x < row.size { Int(row[x]) } else { 0 })
}

// For each pixel of a row, these are the running totals on the two sides of its square.
pub data Totals { left: [u32], right: [u32] }

// The running totals wrap on a wide row, but the difference across one square is still exact.
pub fn Totals.at(self, x: Int) -> u32 { @right[x] -% @left[x] }

// Says that there are this many squares, in which no pixel's value is over `largest`.
pub spec fn Totals.fit(self, width: Int, largest: Int) -> Bool {
  @left.size == width and @right.size == width and every x in 0..width {
    @right[x] -% @left[x] <= largest * widest_square * widest_square
  }
}

pub fn Squares.new(width: Side, radius: Radius, largest: u8) -> Squares {
  claim never panics

  Squares {
    width,
    radius,
    largest,
    column_sums: List.filled(width + 2 * radius, u32(0)),
    running_totals: List.filled(width + 2 * radius + 1, u32(0)),
  }
}

pub fn Squares.add_row(edit self, take row: List<u8>) {
  proved require @rows.size <= 2 * @radius
  proved require is_row(row, @width, @largest)
  claim never panics

  if not row.is_empty() {
    add_to_columns(edit @column_sums[@radius..@radius + @width], row)
    @is_stale = true
  }

  @rows.push_back(row)
}

pub fn Squares.drop_oldest_row(edit self) {
  proved require @rows.size > 0
  claim never panics

  oldest = @rows.pop_front() else panic("a row is only dropped after it has been added")
  if not oldest.is_empty() {
    subtract_from_columns(edit @column_sums[@radius..@radius + @width], oldest)
    @is_stale = true
  }
}

// Call this after adding or dropping rows, and before `totals`.
pub fn Squares.add_up(edit self) {
  claim never panics
  claim @totals().fit(@width, @largest)

  if not @is_stale { return }

  accumulate(@column_sums, edit @running_totals[1..])
  @is_stale = false

  prove every at, sum in @column_sums { sum <= @largest * widest_square } by {
    column_sum_fits(@rows.items(), at - @radius, @largest)
  }

  prove every x in 0..@width {
    @running_totals[x + 2 * @radius + 1] -% @running_totals[x]
      <= @largest * widest_square * widest_square
  } by {
    square_total_is_exact(@column_sums, x, x + 2 * @radius + 1, @largest * widest_square)
  }
}

pub fn Squares.totals(self) -> Totals {
  Totals { left: @running_totals[..@width], right: @running_totals[2 * @radius + 1..] }
}

simd fn add_to_columns(edit sums: [u32], row: [u8]) {
  require sums.size == row.size
  proved require every sum in sums { sum <= 255 * widest_square }
  claim never panics
  claim every x in 0..sums.size { sums[x] == (old sums)[x] + row[x] }

  for x in 0..sums.size { sums[x] += row[x] }
}

simd fn subtract_from_columns(edit sums: [u32], row: [u8]) {
  require sums.size == row.size
  proved require every x in 0..sums.size { sums[x] >= row[x] }
  claim never panics
  claim every x in 0..sums.size { sums[x] == (old sums)[x] - row[x] }

  for x in 0..sums.size { sums[x] -= row[x] }
}

fn accumulate(values: [u32], edit totals: [u32]) {
  require totals.size == values.size
  claim every x in 0..values.size { totals[x] == values[..x + 1].sum() % (1 << 32) }

  var total: u32 = 0
  for x in 0..values.size {
    // This is the true sum so far, wrapped to 32 bits.
    invariant total == values[..x].sum() % (1 << 32)

    total = total +% values[x]
    totals[x] = total
  }
}

proof fn column_sum_fits(rows: [List<u8>], x: Int, largest: Int) {
  require 0 <= largest,
    every row in rows {
      every value in row { value <= largest }
    }

  claim column_sum(rows, x) <= largest * rows.size
}

proof fn square_total_is_exact(sums: [u32], from: Int, to: Int, limit: Int) {
  require 0 <= from <= to <= sums.size, every sum in sums { sum <= limit }
  decreases to - from
  claim 0 <= sums[..to].sum() - sums[..from].sum() <= limit * (to - from)

  if from < to { square_total_is_exact(sums, from, to - 1, limit) }
}
