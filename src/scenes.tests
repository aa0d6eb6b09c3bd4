// Draws small photographs for the tests.

import ./photo { Format, Photo, Rect }

// Red, green and blue, from 0 to 255.
pub type Colour = [Int; 3]

pub const water: Colour = [10, 70, 110]
pub const white: Colour = [230, 235, 240]

pub fn gray(level: Int) -> Colour { [level; 3] }

// A gray format keeps just the green.
pub fn as_stored(colour: Colour, format: Format) -> Colour {
  if format.colours == 1 { [colour[1]; 3] } else { colour }
}

pub fn rect(left: Int, top: Int, right: Int, bottom: Int) -> Rect {
  Rect { left, top, right, bottom }
}

pub fn pixel_at(x: Int, y: Int) -> Rect { rect(x, y, x + 1, y + 1) }

pub type Pixel = (Int, Int)

pub fn holds(rect: Rect, pixel: Pixel) -> Bool {
  rect.left <= pixel.0 < rect.right and rect.top <= pixel.1 < rect.bottom
}

pub data Scene {
  width: Int,
  height: Int,
  colours: List<List<Colour>>,
  // The mask of each row that has one, by its y.
  masks: Map<Int, List<u8>> = Map(),
}

pub fn Scene.new(width: Int, height: Int, background: Colour = water) -> Scene {
  Scene { width, height, colours: List.filled(height, List.filled(width, background)) }
}

pub fn Scene.pixels_near(self, x: Int, y: Int, reach: Int) -> List<Pixel> {
  var pixels = List<Pixel>()
  for row in max(y - reach, 0)..min(y + reach + 1, @height) {
    for column in max(x - reach, 0)..min(x + reach + 1, @width) { pixels.push((column, row)) }
  }

  pixels
}

pub fn Scene.all_pixels(self) -> List<Pixel> { @pixels_near(0, 0, @width + @height) }

pub fn Scene.is_masked(self, pixel: Pixel) -> Bool {
  @masks.get(pixel.1) is some(mask) and mask[pixel.0] != 0
}

pub fn Scene.paint(edit self, colour: Colour, is_inside: fn(Int, Int) -> Bool) {
  for y in 0..@height {
    for x in 0..@width {
      if is_inside(x, y) { @colours[y][x] = colour }
    }
  }
}

// A row only gets a mask if some pixel of it is masked.
pub fn Scene.mask(edit self, is_inside: fn(Int, Int) -> Bool, byte: u8 = 255) {
  for y in 0..@height {
    for x in 0..@width {
      if is_inside(x, y) {
        @masks.get_or_insert_by(y, () => List.filled(@width, u8(0)))[x] = byte
      }
    }
  }
}

// Draws every pixel that's within the radius of the centre, which is how the owner's cases give a
// disc. It comes to a point of one pixel on each side, so with a radius of 1 it's a plus sign.
pub fn Scene.disc(edit self, x: Int, y: Int, radius: Int, colour: Colour = white) {
  @paint_around(x, y, radius * radius, colour)
}

// Draws a disc that's just as wide, but reaches half a pixel farther, and so has no points. Use
// this where a tiny disc has to be solid and round.
pub fn Scene.blunt_disc(edit self, x: Int, y: Int, radius: Int, colour: Colour = white) {
  @paint_around(x, y, radius * radius + radius, colour)
}

fn Scene.paint_around(edit self, x: Int, y: Int, squared_radius: Int, colour: Colour) {
  radius = squared_radius.isqrt()
  for row in y - radius..=y + radius {
    reach = (squared_radius - (row - y).pow(2)).isqrt()
    @block(rect(x - reach, row, x + reach + 1, row + 1), colour)
  }
}

pub fn Scene.block(edit self, rect: Rect, colour: Colour = white) {
  for y in max(rect.top, 0)..min(rect.bottom, @height) {
    for x in max(rect.left, 0)..min(rect.right, @width) { @colours[y][x] = colour }
  }
}

pub fn Scene.photo(self, format: Format) -> Photo {
  Photo { width: @width, height: @height, format }
}

// Gray is the green alone. Alpha varies from pixel to pixel, so that a change to it would show.
pub fn Scene.rows(self, format: Format) -> List<List<u8>> {
  @colours.map(row => {
    var bytes = List<u8>()
    for x, colour in row {
      var samples: List<Int> = if format.colours == 1 { [colour[1]] } else { colour[..].list() }
      if format is :rgba8 | :rgba16 { samples.push(x * 37 % 256) }
      for sample in samples {
        if format.sample_size == 2 { bytes.push(0x5A) }
        bytes.push(u8(sample))
      }
    }

    bytes
  })
}
