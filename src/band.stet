// Holds the rows that have come in and haven't yet gone out.

// A finished row. The top row of the photograph has y = 0.
pub data CleanRow { y: Int, pixels: List<u8> }

pub type Band {
  // The number of rows that have gone out, which is also the y of the oldest one that's held.
  pub readonly released: Int = 0,
  rows: Deque<List<u8>> = Deque(),
}

pub fn Band.new() -> Band { Band {} }

// Returns the number of rows that have come in.
pub fn Band.received(self) -> Int { @released + @rows.size }

pub fn Band.add_row(edit self, pixels: [u8]) { @rows.push_back(copy pixels) }

// Gives up the oldest row.
pub fn Band.release(edit self) -> CleanRow {
  pixels = @rows.pop_front() else panic("a row is only released after it has come in")
  y = @released
  @released += 1
  CleanRow { y, pixels }
}
