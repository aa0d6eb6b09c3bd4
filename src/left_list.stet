// Keeps the entry of each blob that was left, until its row goes out. A grainy photograph can have
// thousands in the band, so each row has a list of its own.

import ./blobs { Blob, Pixel, are_distinct, blobs_fit }
import ./judge { LeftBlob, Reason, describe_left, describes_left }
import ./photo { longest_side }

// A blob that's judged not to be a speck. The caller gets a LeftBlob as its entry.
pub data Rejection { blob: Blob, reason: Reason }

// A rejected blob's entry, and the row that it comes with. Only the proofs use this.
pub data PlacedEntry { blob: Blob, entry: LeftBlob, y: Int }

pub spec fn Rejection.placed_from(self, first_y: Size) -> PlacedEntry {
  PlacedEntry {
    blob: @blob,
    entry: describe_left(@blob, @reason),
    y: max(@blob.outline.rows.start, first_y),
  }
}

// Returns how many of these blobs have this pixel.
pub spec fn times_rejected(rejections: [Rejection], pixel: Pixel) -> Int {
  rejections.count(rejection => rejection.blob.pixels.has(pixel))
}

pub spec fn entries_at(placed_entries: [PlacedEntry], y: Int) -> [LeftBlob] {
  placed_entries.filter(placed => placed.y == y).map(placed => placed.entry)
}

pub type LeftList {
  // The y of the next row to go out.
  pub readonly first_y: Size = 0,
  rows: Deque<List<LeftBlob>> = Deque(),
  // Every blob that has been added, and the entries of each row that has gone out.
  pub readonly added: ProofOnly<List<PlacedEntry>> = proof_only([]),
  pub readonly listed: ProofOnly<List<List<LeftBlob>>> = proof_only([]),
}
  claim @end_y() <= longest_side
  claim every placed in @added {
    describes_left(placed.entry, placed.blob) and 0 <= placed.y < @end_y()
  }
  // Each entry is in just one row's list, which is either waiting or has gone out.
  claim every index in 0..@rows.size { @rows[index] == entries_at(@added, @first_y + index) }
  claim @listed.size == @first_y
    and every y, entries in @listed { entries == entries_at(@added, y) }
  claim @size() == @added.count(placed => placed.y >= @first_y)

// Returns the number of entries that are waiting.
pub spec fn LeftList.size(self) -> Int { @rows.items().sum(entries => entries.size) }

// Returns the y below its last row.
pub spec fn LeftList.end_y(self) -> Int { @first_y + @rows.size }

// Returns how many of the blobs that have been added have this pixel.
pub spec fn LeftList.times_added(self, pixel: Pixel) -> Int {
  @added.count(placed => placed.blob.pixels.has(pixel))
}

// Says that each blob that comes with this row or a later one comes with its own first row.
pub spec fn LeftList.is_on_time_from(self, y: Int) -> Bool {
  every placed in @added { placed.y < y or placed.y == placed.blob.outline.rows.start }
}

pub fn LeftList.new() -> LeftList { LeftList {} }

pub fn LeftList.add_row(edit self) {
  proved require @end_y() < longest_side
  claim never panics
  claim identical(self, LeftList { ..old self, rows: @rows }) and @end_y() == old @end_y() + 1

  @rows.push_back([])
}

// Lists a blob with its first row. A blob can be as tall as the photograph, and no row can wait for
// that, so if its first row has gone out, it's listed with the next one to go.
pub fn LeftList.add(edit self, rejection: Rejection) {
  proved require @first_y < rejection.blob.outline.rows.end <= @end_y()
  claim never panics
  claim @first_y == old @first_y and @end_y() == old @end_y() and @listed == old @listed
  claim identical(@added, old @added + [rejection.placed_from(@first_y)])

  entry = describe_left(rejection.blob, rejection.reason)
  y = max(rejection.blob.outline.rows.start, @first_y)
  @rows[y - @first_y].push(entry)
  @added = proof_only(@added + [PlacedEntry { blob: rejection.blob, entry, y }])
}

// Gives up the oldest row's entries.
pub fn LeftList.release(edit self) -> List<LeftBlob> {
  proved require @first_y < @end_y()
  claim never panics
  claim @first_y == old @first_y + 1 and @end_y() == old @end_y()
  claim identical(@added, old @added) and @listed == old @listed + [result]

  entries = @rows.pop_front() else panic("a row is only released after it has come in")
  @first_y += 1
  @listed = proof_only(@listed + [entries])
  entries
}

// Blobs that share no pixels, and lie in the rows that are waiting, can't outnumber those pixels.
pub proof fn entries_fit(list: LeftList, width: Int) {
  require width > 0, list.is_on_time_from(list.first_y)
  require every pixel: Pixel { list.times_added(pixel) <= 1 }
  require every placed in list.added {
    placed.blob.outline.columns.end <= width and placed.blob.outline.rows.end <= list.end_y()
  }

  claim list.size() <= width * (list.end_y() - list.first_y)

  if list.end_y() == list.first_y { return }
  waiting_are_distinct(list.added, list.first_y)
  blobs_fit(blobs_from(list.added, list.first_y), width, list.first_y, list.end_y())
}

spec fn blobs_from(placed_entries: [PlacedEntry], y: Int) -> [Blob] {
  placed_entries.filter(placed => placed.y >= y).map(placed => placed.blob)
}

proof fn waiting_are_distinct(placed_entries: [PlacedEntry], y: Int) {
  require every pixel: Pixel {
    placed_entries.count(placed => placed.blob.pixels.has(pixel)) <= 1
  }

  claim are_distinct(blobs_from(placed_entries, y))

  last = placed_entries.last() else return
  earlier = placed_entries[..placed_entries.size - 1]
  waiting_are_distinct(earlier, y)
  prove every placed in earlier { placed.blob.first_pixel() != last.blob.first_pixel() }
}
