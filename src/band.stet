// Holds the rows that have come in and haven't yet gone out, with the verdicts that wait for them.
// The rows stay as they came, and are only painted as they leave, so that one fill never affects
// how another speck is judged.

import ./blobs { Pixel, are_distinct, is_none_of }
import ./held_rows { HeldRow, is_marked_whole, mark_whole }
import ./judge { LeftBlob, Speck }
import ./left_list { LeftList, Rejection }
import ./mask { covers, masks_the_same, overlay }
import ./painting { painted }
import ./photo { Photo, Rect }
import ./promises {
  changes_only, has_to_stay_whole, keeps_masked, keeps_regions, keeps_whole_blobs, shows_water,
}
import ./regions { Regions }
import ./repairs {
  SpeckRepair, blobs_of, specks_move_out, stay_distinct, times_found, times_repaired,
}

pub data CleanRow {
  // The top row of the photograph has y = 0.
  y: Int,
  pixels: List<u8>,
  // The specks whose bounds begin in this row. So each is listed once, before it changes anything.
  specks: List<Speck>,
  // The blobs that were left, whose bounds begin in this row. One that's so tall that its first row
  // came out before it ended comes with a later row of its bounds.
  left_blobs: List<LeftBlob>,
}

pub type Band {
  pub readonly photo: Photo,
  pub readonly regions: Regions,
  // The number of rows that have gone out, which is also the y of the oldest one that's held.
  pub readonly released: Size = 0,
  rows: Deque<HeldRow> = Deque(),
  // The repairs that have rows still to paint.
  pub readonly repairs: List<SpeckRepair> = [],
  pub readonly left_list: LeftList = LeftList.new(),
  // Every row and mask that has come in, and every speck that has gone out with a row.
  pub readonly pushed: ProofOnly<List<List<u8>>> = proof_only([]),
  pub readonly pushed_masks: ProofOnly<List<List<u8>>> = proof_only([]),
  pub readonly listed: ProofOnly<List<Speck>> = proof_only([]),
  // Every repair that has been kept for painting.
  pub readonly accepted: ProofOnly<List<SpeckRepair>> = proof_only([]),
}
  claim every repair in @repairs {
    any each in @accepted { identical(each, repair) }
  }
  // A blob has one repair at most, which is dropped as soon as its last row has gone out.
  claim are_distinct(blobs_of(@repairs))
  claim every repair in @repairs { repair.speck.bounds.bottom > @released }
  // The blobs that have to stay whole are marked in each of their rows that's held.
  claim every placed in @left_list.added { placed.blob.outline.rows.end <= @received() }
  claim every placed in @left_list.added {
    if has_to_stay_whole(placed, @regions.all) {
      is_marked_whole(placed.blob.outline, @rows.items(), @released)
    }
  }
  claim every speck in @listed {
    any repair in @accepted { repair.speck == speck }
  }
  // Each repair's speck is listed once, when its first row goes out.
  claim every speck: Speck {
    times_found(@accepted, speck)
      == @listed.count(each => each == speck)
        + if speck.bounds.top >= @released { times_found(@repairs, speck) } else { 0 }
  }
  claim @left_list.first_y == @released and @left_list.end_y() == @received()
  claim every repair in @accepted { repair.is_filled_from(@photo, @pushed, @pushed_masks) }
  claim @pushed.size == @released + @rows.size
  claim @pushed.size <= @photo.height and every row in @rows { row.fits(@photo) }
  claim every repair in @repairs { @photo.contains(repair.speck.bounds) }
  claim every index in 0..@rows.size { @rows[index].pixels == @pushed[@released + index] }
  // The mask is held for just the same rows.
  claim @pushed_masks.size == @pushed.size
  claim every index in 0..@rows.size {
    masks_the_same(@rows[index].mask, @pushed_masks[@released + index])
  }
  claim every repair in @repairs {
    repair.speck.bounds.top >= @released or @listed.has(repair.speck)
  }
  claim every repair in @accepted { repair.is_clear_of_subject(@regions.all) }
  claim @regions.is_sifted_for(@released, @received())

// Says that a row is one that came in, and keeps whole each blob so far that has to stay so.
pub spec fn Band.keeps_whole(self, row: CleanRow) -> Bool {
  0 <= row.y < @pushed.size
    and keeps_whole_blobs(
      row,
      @pushed[row.y],
      @photo.format.pixel_size,
      @left_list.added,
      @regions.all,
    )
}

// Returns how many of the blobs that it has been given, to fill or to leave, have this pixel.
pub spec fn Band.times_given(self, pixel: Pixel) -> Int {
  times_repaired(@accepted, pixel) + @left_list.times_added(pixel)
}

pub fn Band.new(photo: Photo, protected_regions: [Rect]) -> Band {
  Band { photo, regions: Regions.new(protected_regions) }
}

// Returns the number of rows that have come in.
pub fn Band.received(self) -> Int { @released + @rows.size }

// Returns a row that's still held, as it came in.
pub fn Band.row(self, y: Int) -> [u8] {
  proved require @released <= y < @received()
  claim never panics
  claim result == @pushed[y] and result.size == @photo.row_size()

  @rows[y - @released].pixels
}

// Returns the mask of a row that's still held. It's empty if nothing there is masked.
pub fn Band.mask(self, y: Int) -> [u8] {
  proved require @released <= y < @received()
  claim never panics
  claim masks_the_same(result, @pushed_masks[y])
  claim result.size == 0 or result.size == @photo.width

  @rows[y - @released].mask
}

// Returns one row that masks each column that's masked in row y, or just above or below it.
pub fn Band.mask_around(self, y: Int) -> List<u8> {
  proved require 0 <= y < @photo.height
  proved require @released <= max(y - 1, 0) and min(y + 2, @photo.height) <= @received()
  claim never panics
  claim every x: Int {
    covers(result, x)
      == any row in max(y - 1, 0)..min(y + 2, @photo.height) { covers(@pushed_masks[row], x) }
  }

  var around = List<u8>()
  for row in max(y - 1, 0)..min(y + 2, @photo.height) { overlay(edit around, @mask(row)) }
  around
}

pub fn Band.add_row(edit self, pixels: [u8], mask: [u8]) {
  proved require @received() < @photo.height and pixels.size == @photo.row_size()
  proved require mask.size == 0 or mask.size == @photo.width

  @regions.follow(@released, @received() + 1)
  @rows.push_back(HeldRow.new(pixels, mask))
  @left_list.add_row()
  @pushed = proof_only(@pushed + [pixels])
  @pushed_masks = proof_only(@pushed_masks + [mask])
}

// Lists a blob that isn't a speck. If it stays whole, no repair may paint over it.
pub fn Band.leave(edit self, rejection: Rejection) {
  proved require @released < rejection.blob.outline.rows.end <= @received()
  proved require rejection.blob.outline.columns.end <= @photo.width
  proved require rejection.reason == :large or rejection.blob.outline.rows.start >= @released
  claim never panics
  claim identical(self, Band { ..old self, rows: @rows, left_list: @left_list })
  claim @left_list.listed == old @left_list.listed
  claim identical(@left_list.added, old @left_list.added + [rejection.placed_from(@released)])

  Rejection { blob, reason } = rejection
  if judge.stays_whole(blob, reason, @regions) {
    mark_whole(edit @rows, @released, @photo, blob.outline)
  }

  @left_list.add(rejection)
}

// Keeps a repair for painting.
pub fn Band.accept(edit self, take repair: SpeckRepair) {
  require repair.speck.bounds.top >= @released
  proved require @photo.contains(repair.speck.bounds)
    and repair.is_filled_from(@photo, @pushed, @pushed_masks)
  proved require repair.is_clear_of_subject(@regions.all)
  proved require is_none_of(repair.blob, blobs_of(@accepted))
  claim never panics
  claim identical(self, Band { ..old self, repairs: @repairs, accepted: @accepted })
  claim identical(@accepted, old @accepted + [repair])

  prove is_none_of(repair.blob, blobs_of(@repairs))
  @accepted = proof_only(@accepted + [repair])
  @repairs.push(repair)
}

// Gives up the oldest rows, until no more than `held_back` are left.
pub fn Band.release_all_but(edit self, held_back: Size) -> List<CleanRow> {
  claim never panics
  claim @pushed == old @pushed
    and @pushed_masks == old @pushed_masks
    and @photo == old @photo
    and @regions.all == old @regions.all
  claim @released == old @released + result.size == max(old @released, @pushed.size - held_back)
  claim @listed == old @listed + result.flat_map(row => row.specks)
  claim @left_list.listed == old @left_list.listed + result.map(row => row.left_blobs)
  claim identical(@left_list.added, old @left_list.added)
  claim every index, row in result { row.y == old @released + index }
  claim every row in result {
    changes_only(row, @pushed[row.y], @photo.format.pixel_size, @listed)
  }

  claim every row in result {
    keeps_regions(row, @pushed[row.y], @photo.format.pixel_size, @regions.all)
  }

  claim every row in result {
    keeps_masked(row.pixels, @pushed[row.y], @photo.format.pixel_size, @pushed_masks[row.y])
  }

  claim identical(@accepted, old @accepted)
  claim every row in result { @keeps_whole(row) }
  claim every row in result {
    shows_water(row.pixels, row.y, @pushed[row.y], @photo.format, @accepted)
  }

  var finished = List<CleanRow>()
  while @rows.size > held_back {
    decreases @rows.size

    finished.push(@release())
  }

  finished
}

// Paints the oldest row, and gives it up.
fn Band.release(edit self) -> CleanRow {
  proved require @rows.size > 0
  claim never panics
  claim result.y == old @released and @released == old @released + 1
  claim @pushed == old @pushed and @listed == old @listed + result.specks
  claim @left_list.listed == old @left_list.listed + [result.left_blobs]
  claim identical(@left_list.added, old @left_list.added)
  claim changes_only(result, @pushed[result.y], @photo.format.pixel_size, @listed)
  claim keeps_regions(result, @pushed[result.y], @photo.format.pixel_size, @regions.all)
  claim keeps_masked(
    result.pixels,
    @pushed[result.y],
    @photo.format.pixel_size,
    @pushed_masks[result.y],
  )
  claim identical(@accepted, old @accepted)
  claim @keeps_whole(result)
  claim shows_water(result.pixels, result.y, @pushed[result.y], @photo.format, @accepted)

  y = @released
  row = @rows.pop_front() else panic("a row is only released after it has come in")
  pixels = painted(row, y, @photo, @repairs)
  specks =
    @repairs.filter_map(repair => if repair.speck.bounds.top == y { repair.speck } else { none })

  proof specks_move_out(@repairs, y)
  proof stay_distinct(@repairs, y)
  @released += 1
  @listed = proof_only(@listed + specks)
  @repairs.retain(repair => repair.speck.bounds.bottom > y + 1)
  CleanRow { y, pixels, specks, left_blobs: @left_list.release() }
}
