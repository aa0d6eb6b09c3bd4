// What the finder hands the band for each speck, and what the proofs say of a list of those.

import ./blobs { Blob, Pixel, are_distinct }
import ./fill { Fill }
import ./judge { Speck }
import ./photo { Photo, Rect }
import ./water { Sample }

// A blob that's judged to be a speck, with its entry for the caller and the fill that covers it.
pub data SpeckRepair { speck: Speck, fill: Fill, blob: Blob }

// Says that its water is some of the original pixels of the ring around its blob. None is the
// blob's own, none is masked, and none is more than 3 pixels outside the listed bounds.
pub spec fn SpeckRepair.is_filled_from(
  self,
  photo: Photo,
  rows: [List<u8>],
  masks: [List<u8>],
) -> Bool {
  @fill.format == photo.format
    and (every pixel in @blob.pixels { @fill.footprint.holds(pixel.x, pixel.y, 0) })
    and (every sample in @fill.water { sample.is_of_ring(@fill.footprint, photo, rows) })
    and (every sample in @fill.water { sample.is_unmasked(masks) })
    and every sample in @fill.water { is_beside(@speck.bounds, sample) }
}

spec fn is_beside(bounds: Rect, sample: Sample) -> Bool {
  bounds.left - 3 <= sample.x < bounds.right + 3 and bounds.top - 3 <= sample.y < bounds.bottom + 3
}

// Says that its blob isn't next to the mask, and that its bounds reach none of these regions.
pub spec fn SpeckRepair.is_clear_of_subject(self, regions: [Rect]) -> Bool {
  not @blob.touches_mask and every region in regions { not region.overlaps(@speck.bounds) }
}

pub spec fn blobs_of(repairs: [SpeckRepair]) -> [Blob] { repairs.map(repair => repair.blob) }

// Returns how many of the repairs' blobs have this pixel.
pub spec fn times_repaired(repairs: [SpeckRepair], pixel: Pixel) -> Int {
  repairs.count(repair => repair.blob.pixels.has(pixel))
}

pub spec fn times_found(repairs: [SpeckRepair], speck: Speck) -> Int {
  repairs.count(repair => repair.speck == speck)
}

// A speck is in the list of the row where it begins, and its repair is kept until then.
pub proof fn specks_move_out(repairs: [SpeckRepair], y: Int) {
  claim every speck: Speck {
    repairs
        .filter_map(repair => if repair.speck.bounds.top == y { repair.speck } else { none })
        .count(each => each == speck)
      == if speck.bounds.top == y { times_found(repairs, speck) } else { 0 }
  }

  claim every speck: Speck {
    speck.bounds.top <= y
      or times_found(repairs.filter(repair => repair.speck.bounds.bottom > y + 1), speck)
        == times_found(repairs, speck)
  }

  if repairs.size > 0 { specks_move_out(repairs[..repairs.size - 1], y) }
}

pub proof fn stay_distinct(repairs: [SpeckRepair], y: Int) {
  require are_distinct(blobs_of(repairs))
  claim are_distinct(blobs_of(repairs.filter(repair => repair.speck.bounds.bottom > y + 1)))
}
