// What counts as a speck.

// A speck's width or height in pixels.
pub type SpeckSize = Int where 1 <= it <= 1000

pub data Settings {
  // A blob that's wider or taller than this is left alone. It also sets the delay.
  max_size: SpeckSize = 40,
}

// Returns settings that suit a photograph of 20 to 60 megapixels.
export fn Settings.standard() -> Settings { Settings {} }
