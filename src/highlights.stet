// Picks out the unusually bright pixels, by comparing each with the mean of the square around it.
// Near an edge, the square is cut to the photograph, and its masked pixels are left out.

import ./mask { covers }
import ./photo { Photo }
import ./settings { Contrast }
import ./squares { Radius, Squares, Totals, widest_square }

pub type Highlighter {
  pub readonly photo: Photo,
  pub readonly radius: Radius,
  min_contrast: Contrast,
  // The brightness of the rows that the squares cover, which end with the last row to come in.
  // A masked pixel has 0, so it's never bright and adds nothing to a square.
  brightness: Squares,
  // The same rows, with 1 for each masked pixel.
  masked: Squares,
  pub readonly received: Int = 0,
  pub readonly next_y: Int = 0,
  // The number of the photograph's columns in each pixel's square.
  square_widths: List<u16>,
  // This is scratch space for one row.
  highlights: List<u8>,
}
  claim @brightness.width == @photo.width and @brightness.radius == @radius
  claim @masked.width == @photo.width and @masked.radius == @radius
  claim @brightness.largest == 255 and @masked.largest == 1
  claim every row in @brightness.rows { row.size == @photo.width }
  claim @masked.rows.size == @brightness.rows.size
  claim @square_widths.size == @photo.width and @highlights.size == @photo.width
  claim every width in @square_widths { width <= 2 * @radius + 1 }
  claim 0 <= @next_y <= @received <= @photo.height
  claim @brightness.rows.size == @received - max(@next_y - @radius, 0)

// Says that each row whose squares are complete has been visited.
pub spec fn Highlighter.is_up_to_date(self) -> Bool {
  @next_y == if @received == @photo.height { @received } else { max(@received - @radius, 0) }
}

pub fn Highlighter.new(photo: Photo, radius: Radius, min_contrast: Contrast) -> Highlighter {
  claim never panics

  width = photo.width
  Highlighter {
    photo,
    radius,
    min_contrast,
    brightness: Squares.new(width, radius, largest: 255),
    masked: Squares.new(width, radius, largest: 1),
    square_widths: List.filled_by(width, x => u16(min(x + radius + 1, width) - max(x - radius, 0))),
    highlights: List.filled(width, u8(0)),
  }
}

// Takes the next row, and calls `visit` with each row whose squares are now complete. That's the
// one `radius` rows up, or at the end all that are left. In the row that `visit` gets, an unusually
// bright pixel has its brightness, which is never 0, and any other has 0.
pub fn Highlighter.push(edit self, pixels: [u8], mask: [u8], visit: fn([u8])) {
  require pixels.size == @photo.row_size(), mask.size == 0 or mask.size == @photo.width

  var brightness = List.filled(@photo.width, u8(0))
  @photo.format.measure_brightness(pixels, edit brightness)
  masked = black_out(edit brightness, mask)
  @brightness.add_row(brightness)
  @masked.add_row(masked)
  @received += 1

  ready = if @received == @photo.height { @received } else { @received - @radius }
  while @next_y < ready {
    @highlight_next_row()
    visit(@highlights)
  }
}

fn Highlighter.highlight_next_row(edit self) {
  proved require @next_y < @received
  claim never panics
  claim @next_y == old @next_y + 1 and @received == old @received

  @brightness.add_up()
  @masked.add_up()
  mark_bright(
    @brightness.rows[min(@next_y, @radius)],
    totals: @brightness.totals(),
    masked_counts: @masked.totals(),
    square_widths: @square_widths,
    square_height: u16(@brightness.rows.size),
    min_contrast: @min_contrast,
    highlights: edit @highlights,
  )

  // The next row's squares start one row lower, unless the top edge still cuts them.
  if @next_y >= @radius {
    @brightness.drop_oldest_row()
    @masked.drop_oldest_row()
  }

  @next_y += 1
}

// Sets each masked pixel's brightness to 0, and returns the mask with 1 for each of them.
simd fn black_out(edit brightness: [u8], mask: [u8]) -> List<u8> {
  require mask.size <= brightness.size
  claim never panics
  claim every x in 0..brightness.size {
    brightness[x] == if covers(mask, x) { 0 } else { (old brightness)[x] }
  }

  claim result.size == mask.size and every x, flag in result { flag == u8(covers(mask, x)) }

  var masked = List.filled(mask.size, u8(0))
  for x in 0..mask.size {
    brightness[x] = if mask[x] == 0 { brightness[x] } else { 0 }
    masked[x] = u8(mask[x] != 0)
  }

  masked
}

simd fn mark_bright(
  brightness: [u8],
  totals: Totals,
  masked_counts: Totals,
  square_widths: [u16],
  square_height: u16,
  min_contrast: Contrast,
  edit highlights: [u8],
) {
  require totals.left.size == brightness.size, totals.right.size == brightness.size
  require masked_counts.left.size == brightness.size, masked_counts.right.size == brightness.size
  require square_widths.size == brightness.size, highlights.size == brightness.size
  proved require square_height <= widest_square
  proved require every width in square_widths { width <= widest_square }
  proved require totals.fit(brightness.size, 255) and masked_counts.fit(brightness.size, 1)
  claim never panics

  for x in 0..brightness.size {
    count = i32(square_widths[x]) * i32(square_height) - i32(masked_counts.at(x))

    // This is brightness >= total / count + min_contrast, without the division.
    is_bright = (i32(brightness[x]) - i32(min_contrast)) * count >= i32(totals.at(x))
    highlights[x] = if is_bright { brightness[x] } else { 0 }
  }
}
