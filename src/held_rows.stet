// A row that's waiting in the band, and the marks that keep fills off the blobs that stay whole.

import ./mask { cover, covers, masks_any }
import ./outline { Outline }
import ./photo { Photo, longest_side }

pub data HeldRow {
  pixels: List<u8>,
  // The caller's mask.
  mask: List<u8>,
  // A second mask, of the blobs that stay whole. Unlike the first, it hides no water.
  whole_blobs: List<u8> = [],
}

// Says that it's as wide as the photograph. Either mask may be empty instead.
pub spec fn HeldRow.fits(self, photo: Photo) -> Bool {
  @pixels.size == photo.row_size()
    and (@mask.size == 0 or @mask.size == photo.width)
    and (@whole_blobs.size == 0 or @whole_blobs.size == photo.width)
}

// Says that these rows, which begin with `first_y`, keep whole all of an outline that's in them.
pub spec fn is_marked_whole(outline: Outline, rows: [HeldRow], first_y: Int) -> Bool {
  every index, row in rows {
    every x: Int {
      if outline.holds(x, first_y + index, 0) { covers(row.whole_blobs, x) }
    }
  }
}

pub fn HeldRow.new(pixels: [u8], mask: [u8]) -> HeldRow {
  HeldRow { pixels, mask: if masks_any(mask) { copy mask } else { [] } }
}

// Marks an outline in some rows, which begin with `first_y`.
pub fn mark_whole(edit rows: Deque<HeldRow>, first_y: Size, photo: Photo, outline: Outline) {
  proved require outline.is_within(2 * longest_side)
  proved require first_y <= outline.rows.start and outline.rows.end <= first_y + rows.size
  proved require 0 <= outline.columns.start and outline.columns.end <= photo.width
  proved require every row in rows { row.fits(photo) }
  claim never panics
  claim rows.size == old rows.size and every row in rows { row.fits(photo) }
  claim is_marked_whole(outline, rows.items(), first_y)
  claim every index, row in (old rows).items() {
    rows[index].pixels == row.pixels and rows[index].mask == row.mask
  }

  claim every index, row in (old rows).items() {
    every x: Int {
      if covers(row.whole_blobs, x) { covers(rows[index].whole_blobs, x) }
    }
  }

  for y in outline.rows.start..outline.rows.end {
    invariant every index in 0..y - first_y {
      every x: Int {
        if outline.holds(x, first_y + index, 0) { covers(rows[index].whole_blobs, x) }
      }
    }

    cover(edit rows[y - first_y].whole_blobs, photo.width, outline.columns_at(y))
  }
}
