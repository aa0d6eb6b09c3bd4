// The protected regions. Every blob is compared with them, so a long list is sifted every so many
// rows for the few that are near the band.

import ./photo { Rect, longest_side }

const rows_between_sifts = 128

pub type Regions {
  pub readonly all: List<Rect>,
  // Those that reach the rows from `top` down to `bottom`, which is left out.
  nearby: List<Rect> = [],
  top: Int = 0,
  bottom: Int = 0,
}
  claim every region in @nearby { @all.has(region) }
  claim every region in @all {
    if max(region.top, @top) < min(region.bottom, @bottom) { @nearby.has(region) }
  }

// Says that it can answer for the rows from `top` down to `bottom`.
pub spec fn Regions.is_sifted_for(self, top: Int, bottom: Int) -> Bool {
  @top <= top and bottom <= @bottom
}

pub fn Regions.new(all: [Rect]) -> Regions { Regions { all } }

// Moves down to the rows that the band holds now.
pub fn Regions.follow(edit self, top: Int, bottom: Int) {
  proved require @top <= top and bottom <= longest_side
  claim never panics
  claim @all == old @all and @is_sifted_for(top, bottom)

  if bottom <= @bottom { return }

  @top = top
  @bottom = bottom + rows_between_sifts - 1
  @nearby = @all.filter(region => region.bottom > @top and region.top < @bottom)
}

pub fn Regions.overlap(self, bounds: Rect) -> Bool {
  proved require @is_sifted_for(bounds.top, bounds.bottom)
  claim result == any region in @all { region.overlaps(bounds) }

  @nearby.any(region => region.overlaps(bounds))
}
