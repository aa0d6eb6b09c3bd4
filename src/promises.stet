// States what's promised of a cleaned row's pixels. Remover.push claims each of these, and none of
// them is ever run.

import ./band { CleanRow }
import ./fill { is_within }
import ./judge { LeftBlob, Speck }
import ./left_list { PlacedEntry }
import ./mask { covers }
import ./photo { Format, Rect }
import ./repairs { SpeckRepair }

pub spec fn holds(rect: Rect, x: Int, y: Int) -> Bool {
  rect.left <= x < rect.right and rect.top <= y < rect.bottom
}

// Says that a row differs from the one that came in only inside these specks.
pub spec fn changes_only(row: CleanRow, original: [u8], pixel_size: Int, specks: [Speck]) -> Bool {
  row.pixels.size == original.size and every at in 0..original.size {
    row.pixels[at] == original[at]
      or any speck in specks { holds(speck.bounds, at / pixel_size, row.y) }
  }
}

// Says that a row is the same as the one that came in wherever it's in one of these regions.
pub spec fn keeps_regions(row: CleanRow, original: [u8], pixel_size: Int, regions: [Rect]) -> Bool {
  row.pixels.size == original.size and every at in 0..original.size {
    row.pixels[at] == original[at]
      or every region in regions { not holds(region, at / pixel_size, row.y) }
  }
}

// Says that a row is the same as the one that came in wherever its mask isn't 0.
pub spec fn keeps_masked(row: [u8], original: [u8], pixel_size: Int, mask: [u8]) -> Bool {
  row.size == original.size and every at in 0..original.size {
    row[at] == original[at] or not covers(mask, at / pixel_size)
  }
}

// Says that a blob that was left may be part of the subject, and isn't large.
pub spec fn has_to_stay_whole(placed: PlacedEntry, regions: [Rect]) -> Bool {
  LeftBlob { bounds, reason, .. } = placed.entry
  reason == :protected
    or reason != :large
      and (placed.blob.touches_mask or any region in regions { region.overlaps(bounds) })
}

// Says that a pixel is in the outline of a blob that has to stay whole.
spec fn is_in_whole_blob(x: Int, y: Int, placed_entries: [PlacedEntry], regions: [Rect]) -> Bool {
  any placed in placed_entries {
    has_to_stay_whole(placed, regions) and placed.blob.outline.holds(x, y, 0)
  }
}

// Says that a row is the same as the one that came in wherever a blob has to stay whole.
pub spec fn keeps_whole_blobs(
  row: CleanRow,
  original: [u8],
  pixel_size: Int,
  placed_entries: [PlacedEntry],
  regions: [Rect],
) -> Bool {
  row.pixels.size == original.size and every at in 0..original.size {
    row.pixels[at] == original[at]
      or not is_in_whole_blob(at / pixel_size, row.y, placed_entries, regions)
  }
}

// Says that alpha is as it came in, and that so is each colour unless a repair covers its pixel.
// Then it may be anything within the range of that repair's water.
pub spec fn shows_water(
  row: [u8],
  y: Int,
  original: [u8],
  format: Format,
  repairs: [SpeckRepair],
) -> Bool {
  every x: Int {
    every index in 0..4 {
      format.sample_at(row, x, index) == format.sample_at(original, x, index)
        or index < format.colours and any repair in repairs {
          holds(repair.speck.bounds, x, y)
            and is_within(repair.fill.water, index, format.sample_at(row, x, index))
        }
    }
  }
}
