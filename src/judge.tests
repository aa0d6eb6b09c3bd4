import ./outline { Span }
import ./water { Sample }

// Returns a blob in one row, whose pixels all have a brightness of 100.
fn line(length: Int) -> Blob {
  Blob.of_run(Span { start: 0, end: length }, 0, 100 * length, touches_mask: false)
}

test "a blob that's too large and too long is large" {
  expect fault_in_shape(line(41), Settings {}) == :large
  expect fault_in_shape(line(40), Settings {}) == :long
  expect fault_in_shape(line(40), Settings { min_roundness: 4 }) == :long
  expect fault_in_shape(line(40), Settings { min_roundness: 3 }) is none
}

// Returns a band of one row that begins with a line of 3. The rest of the row, which is all in that
// line's glow, has this level.
fn band_with(glow: u8, protected_regions: [Rect] = []) -> Band {
  var band = Band.new(Photo { width: 6, height: 1, format: :rgb8 }, protected_regions)
  band.add_row(List.filled(9, u8(100)) + List.filled(9, glow), [])
  band
}

// Judges a blob by two pixels of its ring. Their mean brightness is 63, their red has a standard
// deviation of 10, and it exceeds their green by 20.
fn fault_with(ring_area: Int, band: Band, settings: Settings) -> Reason? {
  samples: List<Sample> = [
    Sample { x: 0, y: 3, colour: [70, 60, 50] },
    Sample { x: 1, y: 3, colour: [90, 60, 54] },
  ]

  fault_in_surroundings(line(3), Ring { area: ring_area, samples }, band, settings)
}

test "a dot with every fault gives the first, and then each next one as they're allowed" {
  band = band_with(glow: 0, protected_regions: [Rect { left: 5, top: 0, right: 6, bottom: 1 }])
  var settings = Settings { min_contrast: 38, max_roughness: 9, max_redness: 19 }
  expect fault_with(7, band, settings) == :crowded
  expect fault_with(6, band, settings) == :faint
  settings.min_contrast = 37
  expect fault_with(6, band, settings) == :rough
  settings.max_roughness = 10
  expect fault_with(6, band, settings) == :red
  settings.max_redness = 20
  expect fault_with(6, band, settings) == :protected
  expect fault_with(6, band_with(glow: 0), settings) == :dark
  expect fault_with(6, band_with(glow: 63), settings) is none
}

test "a blob with no ring at all is crowded" {
  ring = Ring { area: 0, samples: [] }
  expect fault_in_surroundings(line(3), ring, band_with(glow: 63), Settings {}) == :crowded
}
