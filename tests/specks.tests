// The scenes that several files of tests share, and the entries that they give. Each is 121 pixels
// square, and any speck is in the middle.

import /src/judge { LeftBlob, Reason, Speck }
import /src/photo { Rect }
import /src/scenes { Colour, Scene, gray, rect }

pub fn even_water() -> Scene { Scene.new(121, 121, gray(60)) }

pub fn speck_in(water_at: fn(Int, Int) -> Colour, colour: Colour, radius: Int = 15) -> Scene {
  var scene = Scene.new(121, 121)
  scene.colours = List.filled_by(121, y => List.filled_by(121, x => water_at(x, y)))
  scene.disc(60, 60, radius, colour)
  scene
}

pub fn with_small_speck(take scene: Scene, level: Int = 220) -> Scene {
  scene.disc(60, 60, 5, gray(level))
  scene
}

pub const small_speck_entry = Speck {
  bounds: Rect { left: 50, top: 50, right: 71, bottom: 71 },
  area: 81,
  roundness: 85,
}

pub fn small_speck_left_as(reason: Reason) -> List<(Int, LeftBlob)> {
  [(55, entry(rect(55, 55, 66, 66), 81, 85, reason))]
}

pub fn with_big_speck(take scene: Scene) -> Scene {
  scene.disc(60, 60, 15, gray(220))
  scene
}

pub const big_speck_entry = Speck {
  bounds: Rect { left: 33, top: 33, right: 88, bottom: 88 },
  area: 709,
  roundness: 93,
}

pub fn entry(bounds: Rect, area: u64, roundness: Int, reason: Reason) -> LeftBlob {
  LeftBlob { bounds, area, roundness, reason }
}
