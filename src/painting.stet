// Paints the fills over a row as it goes out, and then puts back the pixels that have to stay.

import ./held_rows { HeldRow }
import ./mask { covers, is_masked }
import ./photo { Format, Photo, longest_side }
import ./promises { holds, keeps_masked, shows_water }
import ./repairs { SpeckRepair }

// Returns the cleaned pixels of row y.
pub fn painted(row: HeldRow, y: Int, photo: Photo, repairs: [SpeckRepair]) -> List<u8> {
  proved require 0 <= y < longest_side and row.fits(photo)
  proved require every repair in repairs {
    repair.fill.format == photo.format and photo.contains(repair.speck.bounds)
  }

  claim never panics
  claim result.size == row.pixels.size and every at in 0..result.size {
    result[at] == row.pixels[at]
      or any repair in repairs { holds(repair.speck.bounds, at / photo.format.pixel_size, y) }
  }

  claim keeps_masked(result, row.pixels, photo.format.pixel_size, row.mask)
  claim keeps_masked(result, row.pixels, photo.format.pixel_size, row.whole_blobs)
  claim shows_water(result, y, row.pixels, photo.format, repairs)

  var pixels = row.pixels
  paint(edit pixels, y, photo.format, repairs)
  restore_masked(edit pixels, row.pixels, y, photo.format, repairs, row.mask)
  restore_masked(edit pixels, row.pixels, y, photo.format, repairs, row.whole_blobs)
  pixels
}

fn paint(edit pixels: [u8], y: Int, format: Format, repairs: [SpeckRepair]) {
  proved require 0 <= y < longest_side
  proved require every repair in repairs {
    repair.fill.format == format
      and 0 <= repair.speck.bounds.left
      and repair.speck.bounds.right <= longest_side
      and repair.speck.bounds.right * format.pixel_size <= pixels.size
  }

  claim never panics
  claim every at in 0..pixels.size {
    pixels[at] == (old pixels)[at]
      or any repair in repairs { holds(repair.speck.bounds, at / format.pixel_size, y) }
  }

  claim shows_water(pixels, y, old pixels, format, repairs)

  pixel_size = format.pixel_size
  for repair in repairs {
    invariant shows_water(pixels, y, old pixels, format, repairs)

    bounds = repair.speck.bounds
    if not bounds.top <= y < bounds.bottom { continue }

    // The fill is only lent the pixels in its bounds, so it can't change any others.
    spec before = pixels
    repair.fill.paint(
      edit pixels[bounds.left * pixel_size..bounds.right * pixel_size],
      bounds.left,
      y,
    )
    proof samples_of_a_stretch(
      format,
      before,
      pixels,
      bounds.left,
      bounds.right,
      bounds.left * pixel_size,
      bounds.right * pixel_size,
    )
  }
}

// Puts back the masked pixels. It only looks where a repair may have painted, so a ragged mask
// costs little more than a plain one.
fn restore_masked(
  edit pixels: [u8],
  original: [u8],
  y: Int,
  format: Format,
  repairs: [SpeckRepair],
  mask: [u8],
) {
  proved require pixels.size == original.size
  proved require mask.size == 0 or mask.size * format.pixel_size == pixels.size
  proved require every at in 0..pixels.size {
    pixels[at] == original[at]
      or any repair in repairs { holds(repair.speck.bounds, at / format.pixel_size, y) }
  }

  claim never panics
  claim keeps_masked(pixels, original, format.pixel_size, mask)
  claim only_restores(old pixels, pixels, original, format)

  if mask.is_empty() { return }

  for done, repair in repairs {
    invariant every at in 0..pixels.size {
      pixels[at] == original[at]
        or not covers(mask, at / format.pixel_size)
        or any next in repairs[done..] { holds(next.speck.bounds, at / format.pixel_size, y) }
    }

    bounds = repair.speck.bounds
    if not bounds.top <= y < bounds.bottom { continue }

    for x in bounds.left..bounds.right {
      invariant every at in 0..pixels.size {
        pixels[at] == original[at]
          or not covers(mask, at / format.pixel_size)
          or not bounds.left <= at / format.pixel_size < x
      }

      if is_masked(mask, x) { restore_pixel(edit pixels, original, format, x) }
    }
  }
}

fn restore_pixel(edit pixels: [u8], original: [u8], format: Format, x: Int) {
  proved require pixels.size == original.size
  proved require 0 <= x and (x + 1) * format.pixel_size <= pixels.size
  claim never panics
  claim only_restores(old pixels, pixels, original, format)
  claim every at in 0..pixels.size {
    if at / format.pixel_size == x { pixels[at] == original[at] }
  }

  (from, to) = (x * format.pixel_size, (x + 1) * format.pixel_size)
  pixels[from..to].copy_from(original[from..to])

  // This pixel's samples depend on its bytes alone, which are now the original's.
  proof samples_of_a_stretch(format, original, original, x, x + 1, from, to)
}

// Says that each byte and each sample is either as it was before, or as it came in.
spec fn only_restores(before: [u8], after: [u8], original: [u8], format: Format) -> Bool {
  after.size == before.size
    and after.size == original.size
    and (every at in 0..after.size { after[at] == before[at] or after[at] == original[at] })
    and every x: Int {
      every index in 0..4 {
        format.sample_at(after, x, index) == format.sample_at(before, x, index)
          or format.sample_at(after, x, index) == format.sample_at(original, x, index)
      }
    }
}

// Relates the samples of two rows that differ only from column `left` to `right`, to those of that
// stretch alone.
proof fn samples_of_a_stretch(
  format: Format,
  before: [u8],
  after: [u8],
  left: Int,
  right: Int,
  from: Int,
  to: Int,
) {
  require from == left * format.pixel_size, to == right * format.pixel_size
  require 0 <= left < right, to <= before.size, before.size == after.size
  require before[..from] == after[..from], before[to..] == after[to..]
  claim every x: Int {
    every index in 0..4 {
      if left <= x < right {
        format.sample_at(before, x, index) == format.sample_at(before[from..to], x - left, index)
          and format.sample_at(after, x, index)
            == format.sample_at(after[from..to], x - left, index)
      } else {
        format.sample_at(after, x, index) == format.sample_at(before, x, index)
      }
    }
  }
}
