// What counts as a speck. Brightness runs from 0 to 255 in every format.

// The most that `max_size` can be. The limits on a square and on a ring follow from it, and claims
// in squares.stet and water.stet fail if it's so large that their sums could overflow.
pub const max_size_limit = 1000

// A speck's width or height in pixels.
pub type SpeckSize = Int where 1 <= it <= max_size_limit
pub type Contrast = Int where 1 <= it <= 255
pub type Level = Int where 0 <= it <= 255
pub type Percent = Int where 0 <= it <= 100

pub data Settings {
  // A blob that's wider or taller than this is left alone. It also sets the delay.
  max_size: SpeckSize = 40,
  // A blob with fewer pixels than this is left alone, as grain.
  min_area: Size = 3,
  // How much of the circle across a blob's longest way it has to fill. A disc has about 100, a
  // square 64, and an oval that's twice as long as it's wide 50.
  min_roundness: Percent = 45,
  // A pixel is unusually bright if it's at least this much brighter than the mean around it.
  // A speck also has to be this much brighter, on average, than the water beside it.
  min_contrast: Contrast = 16,
  // The largest standard deviation of each colour in the water around a speck. Reef and sand have
  // more. Raise it for a grainy photograph.
  max_roughness: Level = 8,
  // How far red may exceed both green and blue around a speck. Water absorbs red, so what's red is
  // something that the flash has lit. Raise it for brown water.
  max_redness: Level = 8,
}

// Returns settings that suit a photograph of 20 to 60 megapixels.
export fn Settings.standard() -> Settings { Settings {} }
