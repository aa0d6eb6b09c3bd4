// A blob is some bright pixels that touch, even at a corner. Only a summary of them is kept.

import ./outline { Outline, Span }

// A blob can cover nearly all of a photograph, whose pixels can be too many for an Int.
pub type Blob {
  pub readonly outline: Outline,
  pub readonly area: i128,
  pub readonly total_brightness: i128,
}

// Returns the blob of some neighbouring pixels in row y.
pub fn Blob.of_run(columns: Span, y: Int, total_brightness: Int) -> Blob {
  Blob { outline: Outline.of_run(columns, y), area: columns.size(), total_brightness }
}

pub fn Blob.joined(self, other: Blob) -> Blob {
  Blob {
    outline: @outline.joined(other.outline),
    area: @area + other.area,
    total_brightness: @total_brightness + other.total_brightness,
  }
}
