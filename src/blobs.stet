// A blob is some bright pixels that touch, even at a corner. Only a summary of them is kept, and
// the claims here say that it's the true summary of one connected shape.

import ./outline { Outline, Span }
import ./photo { Rect, longest_side }

pub data Pixel { x: Int, y: Int }

// A blob can cover nearly all of a photograph, whose pixels can be too many for an Int.
pub type Blob {
  pub readonly outline: Outline,
  pub readonly area: i128,
  pub readonly total_brightness: i128,
  // Whether one of its pixels is next to a masked one, even at a corner.
  pub readonly touches_mask: Bool,
  pub readonly pixels: ProofOnly<List<Pixel>>,
}
  claim is_one_piece(@pixels) and has_no_repeats(@pixels) and @area == @pixels.size
  claim is_outline_of(@outline, @pixels)
  claim 0 < @area <= 1 << 64 and 0 <= @total_brightness <= 255 * @area
  claim 0 <= @outline.columns.start < @outline.columns.end <= longest_side
  claim 0 <= @outline.rows.start < @outline.rows.end <= longest_side
  claim @outline.is_within(2 * longest_side)

// Says that it's no wider and no taller than this.
pub spec fn Blob.fits_in(self, size: Int) -> Bool {
  @outline.columns.end - @outline.columns.start <= size
    and @outline.rows.end - @outline.rows.start <= size
}

// Returns the rectangle around its pixels.
pub fn Blob.bounds(self) -> Rect {
  Outline { columns, rows, .. } = @outline
  Rect { left: columns.start, top: rows.start, right: columns.end, bottom: rows.end }
}

// Blobs share no pixels, so this tells one from another.
pub spec fn Blob.first_pixel(self) -> Pixel {
  opaque

  claim @pixels.has(result)
  claim @outline.columns.start <= result.x < @outline.columns.end
  claim @outline.rows.start <= result.y < @outline.rows.end

  @pixels[0]
}

pub spec fn are_distinct(blobs: [Blob]) -> Bool {
  every later in 0..blobs.size {
    every earlier in 0..later { blobs[earlier].first_pixel() != blobs[later].first_pixel() }
  }
}

pub spec fn is_none_of(blob: Blob, others: [Blob]) -> Bool {
  every other in others { other.first_pixel() != blob.first_pixel() }
}

// Returns how many of the blobs have this pixel.
pub spec fn times_in(blobs: [Blob], pixel: Pixel) -> Int {
  blobs.count(blob => blob.pixels.has(pixel))
}

pub spec fn touch(a: Pixel, b: Pixel) -> Bool { -1 <= a.x - b.x <= 1 and -1 <= a.y - b.y <= 1 }

pub spec fn meet(first: [Pixel], second: [Pixel]) -> Bool {
  any a in first {
    any b in second { touch(a, b) }
  }
}

pub spec fn are_apart(first: [Pixel], second: [Pixel]) -> Bool {
  every pixel in first { not second.has(pixel) }
}

// Says that the pixels are connected: there's just one, or they're two connected pieces that meet.
pub spec fn is_one_piece(pixels: [Pixel]) -> Bool {
  opaque

  decreases pixels.size

  pixels.size == 1 or any cut in 1..pixels.size {
    meet(pixels[..cut], pixels[cut..])
      and is_one_piece(pixels[..cut])
      and is_one_piece(pixels[cut..])
  }
}

spec fn has_no_repeats(pixels: [Pixel]) -> Bool {
  opaque

  every later in 0..pixels.size {
    every earlier in 0..later { pixels[earlier] != pixels[later] }
  }
}

// Says that the outline holds every pixel, and that each of its eight sides has one on it.
spec fn is_outline_of(outline: Outline, pixels: [Pixel]) -> Bool {
  is_span_of(outline.columns, pixels, pixel => pixel.x)
    and is_span_of(outline.rows, pixels, pixel => pixel.y)
    and is_span_of(outline.sums, pixels, pixel => pixel.x + pixel.y)
    and is_span_of(outline.differences, pixels, pixel => pixel.x - pixel.y)
}

spec fn is_span_of(span: Span, pixels: [Pixel], measure: fn(Pixel) -> Int) -> Bool {
  (every pixel in pixels { span.start <= measure(pixel) < span.end })
    and (any pixel in pixels { measure(pixel) == span.start })
    and (any pixel in pixels { measure(pixel) == span.end - 1 })
}

pub spec fn pixels_of_run(columns: Span, y: Int) -> [Pixel] {
  opaque

  require Int.min_value() <= y <= Int.max_value()
  decreases max(columns.end - columns.start, 0)
  claim result.size == max(columns.end - columns.start, 0)
  claim every at, pixel in result { pixel.x == columns.start + at and pixel.y == y }
  claim every pixel: Pixel {
    result.has(pixel) == (pixel.y == y and columns.start <= pixel.x < columns.end)
  }

  if columns.end <= columns.start { return [] }
  pixels_of_run(Span { ..columns, end: columns.end - 1 }, y) + [Pixel { x: columns.end - 1, y }]
}

// Returns the blob of some neighbouring pixels in row y.
pub fn Blob.of_run(columns: Span, y: Int, total_brightness: Int, touches_mask: Bool) -> Blob {
  proved require 0 <= columns.start < columns.end <= longest_side and 0 <= y < longest_side
  proved require 0 <= total_brightness <= 255 * (columns.end - columns.start)
  claim never panics
  claim result.pixels == pixels_of_run(columns, y)

  spec pixels = pixels_of_run(columns, y)
  proof line_is_one_piece(pixels)
  Blob {
    outline: Outline.of_run(columns, y),
    area: columns.size(),
    total_brightness,
    touches_mask,
    pixels: proof_only(pixels),
  }
}

pub fn Blob.joined(self, other: Blob) -> Blob {
  proved require meet(@pixels, other.pixels) and are_apart(@pixels, other.pixels)
  claim never panics
  claim result.pixels == @pixels + other.pixels

  proof pieces_join(@pixels, other.pixels)
  proof pixels_fit(@pixels + other.pixels, 0, longest_side, 0, longest_side)
  Blob {
    outline: @outline.joined(other.outline),
    area: @area + other.area,
    total_brightness: @total_brightness + other.total_brightness,
    touches_mask: @touches_mask or other.touches_mask,
    pixels: proof_only(@pixels + other.pixels),
  }
}

proof fn pieces_join(first: [Pixel], second: [Pixel]) {
  require is_one_piece(first), is_one_piece(second), meet(first, second)
  claim is_one_piece(first + second)

  both = first + second
  prove both[..first.size] == first and both[first.size..] == second
}

proof fn line_is_one_piece(pixels: [Pixel]) {
  require pixels.size > 0, every at in 1..pixels.size { touch(pixels[at - 1], pixels[at]) }
  claim is_one_piece(pixels)

  if pixels.size == 1 { return }
  line_is_one_piece(pixels[1..])
}

pub proof fn area_fits_outline(blob: Blob) {
  claim blob.area <= blob.outline.columns.size() * blob.outline.rows.size()

  Outline { columns, rows, .. } = blob.outline
  pixels_fit(blob.pixels, columns.start, columns.end, rows.start, rows.end)
}

// Some rows can't hold more blobs than they have pixels.
pub proof fn blobs_fit(blobs: [Blob], width: Int, top: Int, bottom: Int) {
  require are_distinct(blobs), 0 < width, top < bottom
  require every blob in blobs {
    blob.outline.columns.end <= width
      and top <= blob.outline.rows.start
      and blob.outline.rows.end <= bottom
  }

  claim blobs.size <= width * (bottom - top)

  pixels_fit(blobs.map(blob => blob.first_pixel()), 0, width, top, bottom)
}

proof fn pixels_fit(pixels: [Pixel], left: Int, right: Int, top: Int, bottom: Int) {
  require has_no_repeats(pixels), left < right, top < bottom
  require every pixel in pixels { left <= pixel.x < right and top <= pixel.y < bottom }

  claim pixels.size <= (right - left) * (bottom - top)

  width = right - left
  pigeonhole_in_range(
    pixels,
    pixel => (pixel.y - top) * width + pixel.x - left,
    0,
    width * (bottom - top),
  )
}
