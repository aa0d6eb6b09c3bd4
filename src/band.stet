// Holds the rows that have come in and haven't yet gone out. They stay as they came, and are only
// painted as they leave, so that one fill never affects how another speck is judged.

import ./fill { Fill }
import ./judge { Speck }
import ./photo { Photo, Rect }

pub data CleanRow {
  // The top row of the photograph has y = 0.
  y: Int,
  pixels: List<u8>,
  // The specks whose bounds begin in this row. So each is listed once, before it changes anything.
  specks: List<Speck>,
}

pub data Patch { speck: Speck, fill: Fill }

pub type Band {
  photo: Photo,
  protected_regions: List<Rect>,
  // The number of rows that have gone out, which is also the y of the oldest one that's held.
  pub readonly released: Int = 0,
  rows: Deque<List<u8>> = Deque(),
  // The patches that have rows still to paint.
  patches: List<Patch> = [],
}

pub fn Band.new(photo: Photo, protected_regions: [Rect]) -> Band {
  Band { photo, protected_regions }
}

// Returns the number of rows that have come in.
pub fn Band.received(self) -> Int { @released + @rows.size }

// Returns a row that's still held, as it came in.
pub fn Band.row(self, y: Int) -> [u8] { @rows[y - @released] }

pub fn Band.add_row(edit self, pixels: [u8]) { @rows.push_back(copy pixels) }

// Keeps a patch for painting, unless it reaches a protected region. Then none of it is painted,
// since half a speck looks worse than a whole one.
pub fn Band.offer(edit self, take patch: Patch) {
  require patch.speck.bounds.top >= @released

  if @protected_regions.any(region => region.overlaps(patch.speck.bounds)) { return }
  @patches.push(patch)
}

// Paints the oldest row, and gives it up.
pub fn Band.release(edit self) -> CleanRow {
  var pixels = @rows.pop_front() else panic("a row is only released after it has come in")
  var specks = List<Speck>()
  y = @released
  pixel_size = @photo.format.pixel_size
  for patch in @patches {
    bounds = patch.speck.bounds
    if bounds.top > y { continue }
    if bounds.top == y { specks.push(patch.speck) }

    // The fill is only lent the pixels in its bounds, so it can't change any others.
    patch.fill.paint(
      edit pixels[bounds.left * pixel_size..bounds.right * pixel_size],
      bounds.left,
      y,
    )
  }

  @released += 1
  @patches.retain(patch => patch.speck.bounds.bottom > y + 1)
  CleanRow { y, pixels, specks }
}
