// Keeps the entry of each blob that was left, until its row goes out. A grainy photograph can have
// thousands in the band, so each row has a list of its own.

import ./blobs { Blob, Pixel, are_distinct, blobs_fit }
import ./judge { LeftBlob, Reason, describe_left, describes_left }
import ./photo { longest_side }

pub data Leftover { blob: Blob, reason: Reason }

// A blob's entry, and the row that it comes with.
pub data Listing { blob: Blob, entry: LeftBlob, y: Int }

pub spec fn Leftover.listing(self, first_y: Size) -> Listing {
  Listing {
    blob: @blob,
    entry: describe_left(@blob, @reason),
    y: max(@blob.outline.rows.start, first_y),
  }
}

// Returns how many of these blobs have this pixel.
pub spec fn times_left(leftovers: [Leftover], pixel: Pixel) -> Int {
  leftovers.count(leftover => leftover.blob.pixels.has(pixel))
}

pub spec fn entries_at(listings: [Listing], y: Int) -> [LeftBlob] {
  listings.filter(listing => listing.y == y).map(listing => listing.entry)
}

pub type LeftList {
  // The y of the next row to go out.
  pub readonly first_y: Size = 0,
  rows: Deque<List<LeftBlob>> = Deque(),
  // Every blob that has been added, and the entries of each row that has gone out.
  pub readonly added: ProofOnly<List<Listing>> = proof_only([]),
  pub readonly listed: ProofOnly<List<List<LeftBlob>>> = proof_only([]),
}
  claim @end_y() <= longest_side
  claim every listing in @added {
    describes_left(listing.entry, listing.blob) and 0 <= listing.y < @end_y()
  }
  // Each entry is in just one row's list, which is either waiting or has gone out.
  claim every index in 0..@rows.size { @rows[index] == entries_at(@added, @first_y + index) }
  claim @listed.size == @first_y
    and every y, entries in @listed { entries == entries_at(@added, y) }
  claim @size() == @added.count(listing => listing.y >= @first_y)

// Returns the number of entries that are waiting.
pub spec fn LeftList.size(self) -> Int { @rows.items().sum(entries => entries.size) }

// Returns the y below its last row.
pub spec fn LeftList.end_y(self) -> Int { @first_y + @rows.size }

// Returns how many of the blobs that have been added have this pixel.
pub spec fn LeftList.times_added(self, pixel: Pixel) -> Int {
  @added.count(listing => listing.blob.pixels.has(pixel))
}

// Says that each blob that comes with this row or a later one comes with its own first row.
pub spec fn LeftList.is_on_time_from(self, y: Int) -> Bool {
  every listing in @added {
    listing.y < y or listing.y == listing.blob.outline.rows.start
  }
}

pub fn LeftList.new() -> LeftList { LeftList {} }

pub fn LeftList.add_row(edit self) {
  proved require @end_y() < longest_side
  claim never panics
  claim identical(self, LeftList { ..old self, rows: @rows }) and @end_y() == old @end_y() + 1

  @rows.push_back([])
}

// Lists a blob with its first row. A blob can be as tall as the photograph, and no row can wait for
// that, so if its first row has gone out, it's listed with the next one to go.
pub fn LeftList.add(edit self, leftover: Leftover) {
  proved require @first_y < leftover.blob.outline.rows.end <= @end_y()
  claim never panics
  claim @first_y == old @first_y and @end_y() == old @end_y() and @listed == old @listed
  claim identical(@added, old @added + [leftover.listing(@first_y)])

  entry = describe_left(leftover.blob, leftover.reason)
  y = max(leftover.blob.outline.rows.start, @first_y)
  @rows[y - @first_y].push(entry)
  @added = proof_only(@added + [Listing { blob: leftover.blob, entry, y }])
}

// Gives up the oldest row's entries.
pub fn LeftList.release(edit self) -> List<LeftBlob> {
  proved require @first_y < @end_y()
  claim never panics
  claim @first_y == old @first_y + 1 and @end_y() == old @end_y()
  claim identical(@added, old @added) and @listed == old @listed + [result]

  entries = @rows.pop_front() else panic("a row is only released after it has come in")
  @first_y += 1
  @listed = proof_only(@listed + [entries])
  entries
}

// Blobs that share no pixels, and lie in the rows that are waiting, can't outnumber those pixels.
pub proof fn entries_fit(list: LeftList, width: Int) {
  require width > 0, list.is_on_time_from(list.first_y)
  require every pixel: Pixel { list.times_added(pixel) <= 1 }
  require every listing in list.added {
    listing.blob.outline.columns.end <= width and listing.blob.outline.rows.end <= list.end_y()
  }

  claim list.size() <= width * (list.end_y() - list.first_y)

  if list.end_y() == list.first_y { return }
  waiting_are_distinct(list.added, list.first_y)
  blobs_fit(blobs_from(list.added, list.first_y), width, list.first_y, list.end_y())
}

spec fn blobs_from(listings: [Listing], y: Int) -> [Blob] {
  listings.filter(listing => listing.y >= y).map(listing => listing.blob)
}

proof fn waiting_are_distinct(listings: [Listing], y: Int) {
  require every pixel: Pixel {
    listings.count(listing => listing.blob.pixels.has(pixel)) <= 1
  }

  claim are_distinct(blobs_from(listings, y))

  last = listings.last() else return
  earlier = listings[..listings.size - 1]
  waiting_are_distinct(earlier, y)
  prove every listing in earlier { listing.blob.first_pixel() != last.blob.first_pixel() }
}
