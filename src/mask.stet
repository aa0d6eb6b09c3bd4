// A row of the mask has one byte for each pixel, which is masked unless that's 0. Inside the
// library, an empty row stands for one with nothing masked, and so costs no time or memory.

import ./outline { Span }
import ./photo { longest_side }

// Says that a row masks the pixel in column x.
pub spec fn covers(mask: [u8], x: Int) -> Bool { 0 <= x < mask.size and mask[x] != 0 }

pub fn is_masked(mask: [u8], x: Int) -> Bool {
  claim result == covers(mask, x)

  0 <= x < mask.size and mask[x] != 0
}

// Says that two rows mask just the same pixels.
pub spec fn masks_the_same(first: [u8], second: [u8]) -> Bool {
  every x: Int { covers(first, x) == covers(second, x) }
}

pub simd fn masks_any(mask: [u8]) -> Bool {
  claim result == any byte in mask { byte != 0 }

  for byte in mask {
    if byte != 0 { return true }
  }

  false
}

// Returns whether a pixel is masked in these columns, or in the one on either side of them.
pub fn reaches(mask: [u8], columns: Span) -> Bool {
  proved require 0 <= columns.start < columns.end <= longest_side
  claim never panics
  claim result == any x in columns.start - 1..columns.end + 1 { covers(mask, x) }

  for x in max(columns.start - 1, 0)..min(columns.end + 1, mask.size) {
    if mask[x] != 0 { return true }
  }

  false
}

// Adds the pixels that `other` masks.
pub simd fn overlay(edit mask: List<u8>, other: [u8]) {
  claim never panics
  claim mask.size == max(old mask.size, other.size)
  claim every x: Int { covers(mask, x) == (covers(old mask, x) or covers(other, x)) }

  mask.grow_to(other.size, 0)
  for x in 0..other.size { mask[x] = max(mask[x], other[x]) }
}

// Masks some columns of a row that's this wide.
pub fn cover(edit mask: List<u8>, width: Size, columns: Span) {
  proved require mask.size <= width and 0 <= columns.start and columns.end <= width
  claim never panics
  claim mask.size == width
  claim every x: Int {
    covers(mask, x) == (covers(old mask, x) or columns.start <= x < columns.end)
  }

  mask.grow_to(width, 0)
  if columns.start < columns.end { mask[columns.start..columns.end].fill(1) }
}
