// Decides whether a finished blob is a speck.

import math { pi }
import ./blobs { Blob }
import ./outline { Outline, Span }
import ./photo { Photo, Rect }
import ./settings { Percent, Settings }

// An entry in the list of changes.
pub data Speck {
  // Holds every pixel that the fill changed, which includes the glow around the bright ones.
  bounds: Rect,
  // The number of unusually bright pixels.
  area: Int,
  roundness: Percent,
}

pub fn has_speck_shape(blob: Blob, settings: Settings) -> Bool {
  blob.outline.size() <= settings.max_size
    and blob.area >= settings.min_area
    and roundness(blob) >= settings.min_roundness
}

// Returns the blob's area as a share of the circle with its diameter. Pixels are square, so a very
// small blob can have more than the circle, and counts as 100.
fn roundness(blob: Blob) -> Percent {
  radius = blob.outline.diameter() / 2.0
  (100.0 * F64(blob.area) / (pi * radius * radius)).to_int_clamped(0, 100)
}

// A particle is out of focus, so a glow that's too faint to count as bright spreads beyond its
// blob. Returns how far, for a blob of this size.
pub fn glow_width(size: Int) -> Int { 2 + size / 3 }

// Returns the blob and its glow, which is what a fill covers.
pub fn footprint(blob: Blob) -> Outline { blob.outline.grown(glow_width(blob.outline.size())) }

pub fn describe(blob: Blob, photo: Photo) -> Speck {
  columns = footprint(blob).columns.within(Span { start: 0, end: photo.width })
  rows = footprint(blob).rows.within(Span { start: 0, end: photo.height })
  Speck {
    bounds: Rect { left: columns.start, top: rows.start, right: columns.end, bottom: rows.end },
    area: blob.area,
    roundness: roundness(blob),
  }
}
