// Finds and fills the bright specks in an underwater photograph, one row at a time.

import ./src/arguments  // This is for its exports.
import ./src/band { Band, CleanRow }
import ./src/blobs { Pixel, blobs_fit, is_none_of }
import ./src/finder { Finder, Verdicts }
import ./src/judge { Speck }
import ./src/left_list { entries_fit, times_rejected }
import ./src/photo { Photo, Rect }
import ./src/promises { changes_only, keeps_masked, keeps_regions, shows_water }
import ./src/repairs { blobs_of, times_found, times_repaired }
import ./src/settings { Settings }

// Why a row was refused. A refused row changes nothing.
pub type BadRow = wrong_size | past_the_end

// Cleans one photograph.
pub type Remover { finder: Finder, band: Band }
  claim @finder.photo == @band.photo and @finder.received() == @band.pushed.size
  claim @finder.is_up_to_date(@band.released)
  claim @band.released
    == if @band.pushed.size == @band.photo.height {
      @band.pushed.size
    } else {
      max(@band.pushed.size - @delay(), 0)
    }
  // **A blob whose branches join farther down is judged as one shape.** Band says that each listed
  // speck has one of these repairs, and Blob that its pixels are connected.
  claim every repair in @band.accepted { @finder.has_found(repair.speck, repair.blob) }
  // So is each blob that's left, and it comes with its first row unless it's very tall.
  claim every placed in @band.left_list.added {
    @finder.is_worth_listing(placed.blob) and @finder.may_list_at(placed.blob, placed.y)
  }
  // Only a blob that's over `max_size` is large, so any other is known before its first row is out.
  claim every placed in @band.left_list.added {
    (placed.entry.reason == :large) != placed.blob.fits_in(@finder.settings.max_size)
  }
  claim @band.left_list.is_on_time_from(@band.released)
  claim every pixel: Pixel { @band.times_given(pixel) == @finder.times_passed_on(pixel) }
  claim every method {
    @band.photo == old @band.photo and @band.regions.all == old @band.regions.all
  }
  claim every method {
    @finder.settings == old @finder.settings and @delay() == old @delay()
  }

// No pixel in a protected region is changed. The regions may overlap, or reach beyond the
// photograph.
export fn Remover.new(photo: Photo, settings: Settings, protected_regions: [Rect]) -> Remover {
  claim never panics
  claim result.band.photo == photo and result.band.regions.all == protected_regions
  claim result.finder.settings == settings
  claim result.band.released == 0 and result.band.pushed.size == 0 and result.band.listed.size == 0

  // **A narrow band.**
  claim result.delay() <= 4 * settings.max_size + 14

  Remover { finder: Finder.new(photo, settings), band: Band.new(photo, protected_regions) }
}

// Returns the number of rows that are held back. Row y comes out when row y + delay is pushed.
export fn Remover.delay(self) -> Size { @finder.delay() }

// Takes the next row down, and returns the rows that are now finished. That's none at first, then
// one for each push, and all that are left when the photograph's last row is pushed.
//
// The row's mask has one byte for each pixel, which is masked unless that's 0. A row with no mask
// has nothing masked.
export fn Remover.push(edit self, pixels: [u8], mask: [u8]? = none) -> List<CleanRow> fails BadRow {
  spec photo = old @band.photo
  spec pixel_size = photo.format.pixel_size

  // **A valid row is never met with a throw.** So every row that a speck needs is still held.
  claim never panics
  claim terminates

  claim fails
    == (old @band.pushed.size == photo.height
      or pixels.size != photo.width * pixel_size
      or mask is some(bytes) and bytes.size != photo.width)
  claim if fails { identical(self, old self) }

  // The band's history is just what the caller has pushed and been told.
  claim if succeeds { @band.pushed == old @band.pushed + [pixels] }
  claim if succeeds {
    @band.pushed_masks == old @band.pushed_masks + [mask else []]
  }

  claim if succeeds {
    @band.listed == old @band.listed + result.flat_map(row => row.specks)
  }

  claim if succeeds {
    @band.left_list.listed == old @band.left_list.listed + result.map(row => row.left_blobs)
  }

  // **Every row comes out once, in order.**
  claim if succeeds { @band.released == old @band.released + result.size }
  claim if succeeds {
    every index, row in result { row.y == old @band.released + index }
  }

  claim if succeeds and @band.pushed.size == photo.height { @band.released == photo.height }

  // **Every blob of at least `min_area` is listed exactly once.** Each of its pixels is in just one
  // repair or entry, and each repair's speck has gone out once. LeftList says that of each entry.
  claim if succeeds and @band.pushed.size == photo.height {
    every pixel: Pixel {
      if @finder.has_to_list(pixel) { @band.times_given(pixel) == 1 }
    }
  } by {
    no_blob_is_lost(self)
  }

  claim if succeeds and @band.pushed.size == photo.height {
    every speck: Speck {
      @band.listed.count(each => each == speck) == times_found(@band.accepted, speck)
    }
  }

  // **A narrow band.**
  claim if succeeds {
    @band.pushed.size - @band.released <= @delay() and @finder.is_narrow()
  }

  claim if succeeds { @band.repairs.size <= 2 * photo.width * @delay() } by { repairs_fit(self) }
  claim if succeeds { @band.left_list.size() <= photo.width * @delay() } by { left_blobs_fit(self) }

  // **Pixels outside the listed specks are unchanged.**
  claim if succeeds {
    every row in result {
      changes_only(row, @band.pushed[row.y], pixel_size, @band.listed)
    }
  }

  // **Protected regions are never touched.**
  claim if succeeds {
    every row in result {
      keeps_regions(row, @band.pushed[row.y], pixel_size, @band.regions.all)
    }
  }

  // **A masked pixel is never changed.**
  claim if succeeds {
    every row in result {
      keeps_masked(row.pixels, @band.pushed[row.y], pixel_size, @band.pushed_masks[row.y])
    }
  }

  // **A blob that touches a protected region or the mask stays whole,** unless it's large.
  claim if succeeds {
    every row in result { @band.keeps_whole(row) }
  }

  // **A fill is never brighter or darker than its water.** Band says where that water is from.
  claim if succeeds {
    every row in result {
      shows_water(row.pixels, row.y, @band.pushed[row.y], photo.format, @band.accepted)
    }
  }

  if @band.received() == @band.photo.height { fail :past_the_end }
  if pixels.size != @band.photo.row_size() { fail :wrong_size }
  if mask is some(bytes) and bytes.size != @band.photo.width { fail :wrong_size }

  @band.add_row(pixels, mask else [])
  Verdicts { repairs, rejections } = @finder.push(@band)
  spec before = @band
  spec past_late = if @band.released > 0 { @band.released + 1 } else { 0 }
  for done, rejection in rejections {
    // A blob that's late comes with a row that goes out in this push, so its entry isn't kept.
    invariant @band.left_list.is_on_time_from(past_late)
    invariant every pixel: Pixel {
      @band.times_given(pixel)
        == before.times_given(pixel) + times_rejected(rejections[..done], pixel)
    }

    @band.leave(rejection)
  }

  spec found = repairs
  for done, repair in take repairs {
    invariant every next in found[done..] { is_none_of(next.blob, blobs_of(@band.accepted)) }

    invariant every pixel: Pixel {
      @band.times_given(pixel)
        == before.times_given(pixel)
          + times_rejected(rejections, pixel)
          + times_repaired(found[..done], pixel)
    }

    prove every later in done + 1..found.size {
      blobs_of(found)[later].first_pixel() != blobs_of(found)[done].first_pixel()
    }

    @band.accept(repair)
  }

  @band.release_all_but(if @band.received() == @band.photo.height { 0 } else { @finder.delay() })
}

// After the last row, the joiner has returned every bright pixel, and no dot is waiting.
proof fn no_blob_is_lost(remover: Remover) {
  require remover.band.pushed.size == remover.band.photo.height
  claim every pixel: Pixel {
    if remover.finder.has_to_list(pixel) { remover.band.times_given(pixel) == 1 }
  }
}

// Each repair has a blob of its own, which is in the band or less than a delay above it.
proof fn repairs_fit(remover: Remover) {
  claim remover.band.repairs.size <= 2 * remover.band.photo.width * remover.delay()

  band = remover.band
  delay = remover.delay()
  prove every repair in band.repairs { remover.finder.has_found(repair.speck, repair.blob) }
  blobs_fit(blobs_of(band.repairs), band.photo.width, band.released - delay, band.released + delay)
}

proof fn left_blobs_fit(remover: Remover) {
  claim remover.band.left_list.size() <= remover.band.photo.width * remover.delay()

  entries_fit(remover.band.left_list, remover.band.photo.width)
}
