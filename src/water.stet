// Samples the water in a ring around a blob. Backscatter comes in clouds, so the ring often crosses
// other dots, and those are left out, as masked pixels are. Anything else that it crosses, such as
// a fin, is sampled, and makes the water look rough.

import ./band { Band }
import ./mask { covers, is_masked }
import ./outline { Outline, Span }
import ./photo { Photo, longest_side }
import ./settings { max_size_limit }

pub const ring_width = 3

// The glow on each side of the largest speck is less than half its size.
const widest_footprint = 2 * max_size_limit
const widest_ring = widest_footprint + 2 * ring_width

// No ring has this many pixels, so sums over one can't overflow.
pub const ring_limit = 1 << 22

claim widest_ring * widest_ring < ring_limit

pub type Coordinate = Int where -longest_side <= it <= longest_side

pub data Sample { x: Coordinate, y: Coordinate, colour: [u16; 3] }

// `area` counts the ring's pixels in the photograph, including those that weren't sampled.
pub data Ring { area: Int, samples: List<Sample> }

// Says that a sample is a pixel of the ring around a footprint, with the colour that it came in
// with.
pub spec fn Sample.is_of_ring(self, footprint: Outline, photo: Photo, rows: [List<u8>]) -> Bool {
  footprint.holds(@x, @y, ring_width)
    and not footprint.holds(@x, @y, 0)
    and 0 <= @x < photo.width
    and 0 <= @y < rows.size
    and every index in 0..photo.format.colours {
      @colour[index] == photo.format.sample_at(rows[@y], @x, index)
    }
}

pub spec fn Sample.is_unmasked(self, masks: [List<u8>]) -> Bool {
  0 <= @y < masks.size and not covers(masks[@y], @x)
}

// Says which pixels of the band are in the footprint of a blob that has a speck's shape.
pub type DotMap {
  pub readonly photo: Photo,
  pub readonly first_y: Int = 0,
  rows: Deque<List<Bool>> = Deque(),
}
  claim 0 <= @first_y and @first_y + @rows.size <= @photo.height
  claim every row in @rows { row.size == @photo.width }

// Returns the y below its last row.
pub spec fn DotMap.end_y(self) -> Int { @first_y + @rows.size }

// Says that it has all of the photograph's rows in this span.
pub spec fn DotMap.covers(self, rows: Span) -> Bool {
  @first_y <= max(rows.start, 0) and min(rows.end, @photo.height) <= @end_y()
}

pub fn DotMap.new(photo: Photo) -> DotMap { DotMap { photo } }

// Moves down to the rows that the band holds now.
pub fn DotMap.follow(edit self, band: Band) {
  proved require band.photo == @photo and @first_y <= band.released and @end_y() <= band.received()
  claim never panics
  claim @first_y == band.released and @end_y() == band.received() and @photo == old @photo

  while @first_y + @rows.size < band.received() {
    @rows.push_back(List.filled(@photo.width, false))
  }

  for _ in @first_y..band.released { @rows.pop_front() }
  @first_y = band.released
}

pub fn DotMap.mark(edit self, footprint: Outline) {
  proved require @covers(footprint.rows) and footprint.is_within(3 * longest_side)
  claim never panics
  claim @first_y == old @first_y and @end_y() == old @end_y() and @photo == old @photo

  rows = footprint.rows.within(@photo.rows())
  for y in rows.start..rows.end {
    columns = footprint.columns_at(y).within(@photo.columns())
    if columns.size() > 0 { @rows[y - @first_y][columns.start..columns.end].fill(true) }
  }
}

pub fn DotMap.ring_around(self, footprint: Outline, band: Band) -> Ring {
  proved require band.photo == @photo and @first_y == band.released and @end_y() == band.received()
  proved require footprint.is_within(3 * longest_side) and footprint.size() <= widest_footprint
  proved require @covers(footprint.grown(ring_width).rows)
  claim never panics
  claim result.samples.size <= ring_limit
  claim every sample in result.samples { @photo.format.can_hold(sample.colour) }
  claim every sample in result.samples { sample.is_of_ring(footprint, @photo, band.pushed) }
  claim every sample in result.samples { sample.is_unmasked(band.pushed_masks) }

  outer = footprint.grown(ring_width)
  rows = outer.rows.within(@photo.rows())
  var ring = Ring { area: 0, samples: [] }
  for y in rows.start..rows.end {
    invariant ring.samples.size <= ring.area <= widest_ring * (y - rows.start)

    pixels = band.row(y)
    mask = band.mask(y)
    is_dot = @rows[y - @first_y]
    for side in outer.columns_at(y).within(@photo.columns()).without(footprint.columns_at(y)) {
      ring.area += side.size()
      for x in side.start..side.end {
        if is_dot[x] or is_masked(mask, x) { continue }
        ring.samples.push(Sample { x, y, colour: @photo.format.colour_at(pixels, x) })
      }
    }
  }

  ring
}
