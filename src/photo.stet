// Describes a photograph, and how its rows are laid out in bytes.

import ./outline { Span }

// How a pixel is stored. A 16-bit sample has its low byte first. Alpha comes after the colours.
pub table Format | colours: Size | sample_size: Size | pixel_size: Size {
  gray8          | 1             | 1                 | 1
  gray16         | 1             | 2                 | 2
  rgb8           | 3             | 1                 | 3
  rgb16          | 3             | 2                 | 6
  rgba8          | 3             | 1                 | 4
  rgba16         | 3             | 2                 | 8
}

// This is the most that a TIFF file can state.
pub const longest_side = 0xFFFF_FFFF

// A width or a height in pixels.
pub type Side = Int where 1 <= it <= longest_side

pub data Photo { width: Side, height: Side, format: Format }

pub fn Photo.columns(self) -> Span { Span { start: 0, end: @width } }
pub fn Photo.rows(self) -> Span { Span { start: 0, end: @height } }

// A rectangle of pixels. It leaves out the column `right` and the row `bottom`.
pub data Rect { left: Int, top: Int, right: Int, bottom: Int } where left < right and top < bottom

pub spec fn Photo.contains(self, rect: Rect) -> Bool {
  0 <= rect.left and rect.right <= @width and 0 <= rect.top and rect.bottom <= @height
}

pub fn Rect.overlaps(self, other: Rect) -> Bool {
  @left < other.right and other.left < @right and @top < other.bottom and other.top < @bottom
}

// Returns the number of bytes in a row. Rows have no padding.
export fn Photo.row_size(self) -> Size { @width * @format.pixel_size }

// Returns one of a pixel's samples, where alpha comes after the colours. It's 0 if there's none.
pub spec fn Format.sample_at(self, pixels: [u8], x: Int, index: Int) -> Int {
  opaque

  at = x * @pixel_size + index * @sample_size
  if x < 0 or not 0 <= index * @sample_size < @pixel_size or at + @sample_size > pixels.size {
    return 0
  }

  if @sample_size == 1 { pixels[at] } else { pixels[at] + 256 * pixels[at + 1] }
}

pub spec fn Format.can_hold(self, colour: [u16; 3]) -> Bool {
  @sample_size == 2 or colour[0] <= 255 and colour[1] <= 255 and colour[2] <= 255
}

// Returns a pixel's red, green and blue at their full depth. A gray pixel has all three the same.
pub fn Format.colour_at(self, pixels: [u8], x: Int) -> [u16; 3] {
  require 0 <= x, (x + 1) * @pixel_size <= pixels.size
  claim never panics
  claim @can_hold(result)
  claim every index in 0..@colours { result[index] == @sample_at(pixels, x, index) }

  var colour = [u16(0); 3]
  for index in 0..3 {
    at = x * @pixel_size + if @colours == 1 { 0 } else { index * @sample_size }
    colour[index] = if @sample_size == 1 { u16(pixels[at]) } else { pixels.load_le16(at) }
  }

  colour
}

// Sets one colour of a pixel.
pub fn Format.set_sample(self, edit pixels: [u8], x: Int, colour: Int, sample: u16) {
  proved require 0 <= x and (x + 1) * @pixel_size <= pixels.size and 0 <= colour < @colours
  proved require @sample_size == 2 or sample <= 255
  claim never panics
  claim every column: Int {
    every index in 0..4 {
      @sample_at(pixels, column, index)
        == if column == x and index == colour {
          Int(sample)
        } else {
          @sample_at(old pixels, column, index)
        }
    }
  }

  at = x * @pixel_size + colour * @sample_size
  if @sample_size == 1 { pixels[at] = u8(sample) } else { pixels.store_le16(at, sample) }
}

// Returns a colour on the scale from 0 to 255.
pub fn Format.levels(self, colour: [u16; 3]) -> [u8; 3] {
  shift = if @sample_size == 1 { 0 } else { 8 }
  [u8(colour[0] >> shift), u8(colour[1] >> shift), u8(colour[2] >> shift)]
}

pub fn Format.brightness(self, colour: [u16; 3]) -> u8 {
  [red, green, blue] = @levels(colour)
  brightness_of(red, green, blue)
}

// Writes each pixel's brightness, from 0 to 255. Green counts twice, and a 16-bit sample counts by
// its high byte, so that the same settings suit every format.
pub simd fn Format.measure_brightness(self, pixels: [u8], edit brightness: [u8]) {
  require pixels.size == brightness.size * @pixel_size

  // Each format has its own loop, since only a constant stride is vectorized.
  match self {
    :gray8 => brightness.copy_from(pixels)
    :gray16 => for x in 0..brightness.size { brightness[x] = pixels[2 * x + 1] }
    :rgb8 => mix_colours(pixels, 3, 1, edit brightness)
    :rgb16 => mix_colours(pixels, 6, 2, edit brightness)
    :rgba8 => mix_colours(pixels, 4, 1, edit brightness)
    :rgba16 => mix_colours(pixels, 8, 2, edit brightness)
  }
}

inline fn mix_colours(pixels: [u8], pixel_size: Size, sample_size: Size, edit brightness: [u8]) {
  for x in 0..brightness.size {
    red = x * pixel_size + sample_size - 1
    brightness[x] =
      brightness_of(pixels[red], pixels[red + sample_size], pixels[red + 2 * sample_size])
  }
}

fn brightness_of(red: u8, green: u8, blue: u8) -> u8 {
  u8((u16(red) + 2 * u16(green) + u16(blue)) / 4)
}
