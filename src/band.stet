// Holds the rows that have come in and haven't yet gone out.

import ./judge { Speck }

pub data CleanRow {
  // The top row of the photograph has y = 0.
  y: Int,
  pixels: List<u8>,
  // The specks whose bounds begin in this row. So each is listed once, before it changes anything.
  specks: List<Speck>,
}

pub type Band {
  // The number of rows that have gone out, which is also the y of the oldest one that's held.
  pub readonly released: Int = 0,
  rows: Deque<List<u8>> = Deque(),
  specks: List<Speck> = [],
}

pub fn Band.new() -> Band { Band {} }

// Returns the number of rows that have come in.
pub fn Band.received(self) -> Int { @released + @rows.size }

// Returns a row that's still held, as it came in.
pub fn Band.row(self, y: Int) -> [u8] { @rows[y - @released] }

pub fn Band.add_row(edit self, pixels: [u8]) { @rows.push_back(copy pixels) }

pub fn Band.add_speck(edit self, speck: Speck) {
  require speck.bounds.top >= @released

  @specks.push(speck)
}

// Gives up the oldest row.
pub fn Band.release(edit self) -> CleanRow {
  pixels = @rows.pop_front() else panic("a row is only released after it has come in")
  y = @released
  @released += 1
  specks = @specks.filter(speck => speck.bounds.top == y)
  @specks.retain(speck => speck.bounds.top > y)
  CleanRow { y, pixels, specks }
}
