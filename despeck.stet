// Finds and fills the bright specks in an underwater photograph, one row at a time.

import ./src/band { Band, CleanRow }
import ./src/finder { Finder }
import ./src/photo { Photo, Rect }
import ./src/settings { Settings }

// Why a row was refused. A refused row changes nothing.
pub type BadRow = wrong_size | past_the_end

// Cleans one photograph.
pub type Remover { photo: Photo, finder: Finder, band: Band }

// No pixel in a protected region is changed. The regions may overlap, or reach beyond the
// photograph.
export fn Remover.new(photo: Photo, settings: Settings, protected_regions: [Rect]) -> Remover {
  Remover { photo, finder: Finder.new(photo, settings), band: Band.new(photo, protected_regions) }
}

// Returns the number of rows that are held back. Row y comes out when row y + delay is pushed.
export fn Remover.delay(self) -> Int { @finder.delay() }

// Takes the next row down, and returns the rows that are now finished. That's none at first, then
// one for each push, and all that are left when the photograph's last row is pushed.
export fn Remover.push(edit self, pixels: [u8]) -> List<CleanRow> fails BadRow {
  if @band.received() == @photo.height { fail :past_the_end }
  if pixels.size != @photo.row_size() { fail :wrong_size }

  @band.add_row(pixels)
  for patch in take @finder.push(@band) { @band.offer(patch) }

  held_back = if @band.received() == @photo.height { 0 } else { @delay() }
  var finished = List<CleanRow>()
  while @band.received() - @band.released > held_back { finished.push(@band.release()) }
  finished
}
