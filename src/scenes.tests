// Draws small photographs for the tests.

import ./photo { Format, Photo, Rect }

// Red, green and blue, from 0 to 255.
pub type Colour = [Int; 3]

pub const water: Colour = [10, 70, 110]
pub const white: Colour = [230, 235, 240]

pub data Scene {
  width: Int,
  height: Int,
  colours: List<List<Colour>>,
  // The mask of each row that has one, by its y.
  masks: Map<Int, List<u8>> = Map(),
}

pub fn Scene.new(width: Int, height: Int, background: Colour = water) -> Scene {
  Scene { width, height, colours: List.filled(height, List.filled(width, background)) }
}

pub fn Scene.paint(edit self, colour: Colour, is_inside: fn(Int, Int) -> Bool) {
  for y in 0..@height {
    for x in 0..@width {
      if is_inside(x, y) { @colours[y][x] = colour }
    }
  }
}

// A row only gets a mask if some pixel of it is masked.
pub fn Scene.mask(edit self, is_inside: fn(Int, Int) -> Bool, byte: u8 = 255) {
  for y in 0..@height {
    for x in 0..@width {
      if is_inside(x, y) {
        @masks.get_or_insert_by(y, () => List.filled(@width, u8(0)))[x] = byte
      }
    }
  }
}

// The disc is 2 * radius + 1 pixels across.
pub fn Scene.disc(edit self, centre_x: Int, centre_y: Int, radius: Int, colour: Colour = white) {
  for y in max(centre_y - radius, 0)..min(centre_y + radius + 1, @height) {
    reach = (radius * radius + radius - (y - centre_y).pow(2)).isqrt()
    @block(
      Rect { left: centre_x - reach, top: y, right: centre_x + reach + 1, bottom: y + 1 },
      colour,
    )
  }
}

pub fn Scene.block(edit self, rect: Rect, colour: Colour = white) {
  for y in max(rect.top, 0)..min(rect.bottom, @height) {
    for x in max(rect.left, 0)..min(rect.right, @width) { @colours[y][x] = colour }
  }
}

pub fn Scene.photo(self, format: Format) -> Photo {
  Photo { width: @width, height: @height, format }
}

// Gray is the green alone. Alpha varies from pixel to pixel, so that a change to it would show.
pub fn Scene.rows(self, format: Format) -> List<List<u8>> {
  @colours.map(row => {
    var bytes = List<u8>()
    for x, colour in row {
      var samples: List<Int> = if format.colours == 1 { [colour[1]] } else { colour[..].list() }
      if format is :rgba8 | :rgba16 { samples.push(x * 37 % 256) }
      for sample in samples {
        if format.sample_size == 2 { bytes.push(0x5A) }
        bytes.push(u8(sample))
      }
    }

    bytes
  })
}
