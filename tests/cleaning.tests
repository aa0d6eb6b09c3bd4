// Helpers that take a whole photograph through a Remover.

import /despeck { Remover }
import /src/judge { LeftBlob, Speck }
import /src/photo { Format, Rect }
import /src/scenes { Scene }
import /src/settings { Settings }

// These give a short delay, so that a small scene can be taller than the band.
pub const small = Settings { max_size: 9 }

pub data Cleaned {
  rows: List<List<u8>>,
  specks: List<Speck> = [],
  // Each blob that was left, after the y of the row that it came with.
  left: List<(Int, LeftBlob)> = [],
}

// Gathers all that comes out. It expects the rows in order, and each speck with its first row.
pub fn push_all(
  take remover: Remover,
  rows: [List<u8>],
  masks: Map<Int, List<u8>> = Map(),
) -> Cleaned {
  var cleaned = Cleaned { rows: [] }
  for y, pixels in rows {
    for row in remover.push(pixels, masks.get(y)) {
      expect row.y == cleaned.rows.size and row.specks.all(speck => speck.bounds.top == row.y)
      cleaned.rows.push(row.pixels)
      cleaned.specks.extend(row.specks)
      for blob in row.left_blobs { cleaned.left.push((row.y, blob)) }
    }
  }

  cleaned
}

pub fn clean(
  scene: Scene,
  settings: Settings = small,
  format: Format = :rgb8,
  protected_regions: [Rect] = [],
) -> Cleaned {
  remover = Remover.new(scene.photo(format), settings, protected_regions)
  push_all(remover, scene.rows(format), scene.masks)
}

// The owner's cases are in 8-bit gray, with the standard settings unless they say otherwise.
pub fn clean_gray(
  scene: Scene,
  settings: Settings = Settings {},
  protected_regions: [Rect] = [],
) -> Cleaned {
  clean(scene, settings, :gray8, protected_regions)
}

// Returns what `clean_gray` gives if it fills nothing, and leaves these blobs.
pub fn unchanged(scene: Scene, left: [(Int, LeftBlob)]) -> Cleaned {
  Cleaned { rows: scene.rows(:gray8), left }
}
