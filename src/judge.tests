import ./outline { Span }
import ./water { Sample }

// Returns a blob in one row, whose pixels all have a brightness of 100.
fn line(length: Int) -> Blob {
  Blob.of_run(Span { start: 0, end: length }, 0, 100 * length, touches_mask: false)
}

test "a blob that's too large and too long is large" {
  expect fault_in_shape(line(41), Settings {}) == :large
  expect fault_in_shape(line(40), Settings {}) == :long
  expect fault_in_shape(line(40), Settings { min_roundness: 4 }) == :long
  expect fault_in_shape(line(40), Settings { min_roundness: 3 }) is none
}

// Judges a blob by two pixels of its ring. Their mean brightness is 63, their red has a standard
// deviation of 10, and it exceeds their green by 20.
fn fault_with(ring_area: Int, settings: Settings) -> Reason? {
  samples: List<Sample> = [
    Sample { x: 0, y: 3, colour: [70, 60, 50] },
    Sample { x: 1, y: 3, colour: [90, 60, 54] },
  ]

  fault_in_ring(line(1), Ring { area: ring_area, samples }, :rgb8, settings)
}

test "a ring with every fault gives the first, and then each next one as they're allowed" {
  var settings = Settings { min_contrast: 38, max_roughness: 9, max_redness: 19 }
  expect fault_with(7, settings) == :crowded
  expect fault_with(6, settings) == :faint
  settings.min_contrast = 37
  expect fault_with(6, settings) == :rough
  settings.max_roughness = 10
  expect fault_with(6, settings) == :red
  settings.max_redness = 20
  expect fault_with(6, settings) is none
}

test "a blob with no ring at all is crowded" {
  expect fault_in_ring(line(1), Ring { area: 0, samples: [] }, :rgb8, Settings {}) == :crowded
}
