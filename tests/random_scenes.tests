// Draws random scenes, masks and settings.

import random
import sim
import /src/photo { Format, Rect }
import /src/scenes { Colour, Scene, holds }
import /src/settings { Settings }

pub fn random_rect(scene: Scene, width: Int, height: Int) -> Rect {
  left = Sim.below(scene.width + 2) - 2
  top = Sim.below(scene.height + 2) - 2
  Rect { left, top, right: left + 1 + Sim.below(width), bottom: top + 1 + Sim.below(height) }
}

// Each colour is at least 16 levels from all of the water's grain, even if just its green is kept.
const palette: List<Colour> = [
  scenes.white,
  scenes.white,
  [60, 110, 140],
  [200, 100, 20],
  [0, 0, 0],
]

// Grainy water with dots, blocks and long branches of several colours, which often touch.
pub fn random_scene(width: Int, height: Int, max_size: Int) -> Scene {
  var scene = Scene.new(width, height), rng = random.new(Sim.below(1 << 30))
  for edit row in scene.colours {
    for edit colour in row { colour[rng.below(3)] += rng.below(12) }
  }

  // Larger shapes need more room, or no ring would be water.
  for _ in 0..1 + width * height / max(200, 4 * max_size * max_size) {
    colour = sim.one_of(palette)
    match Sim.below(10) {
      0 => scene.block(random_rect(scene, 1, 60), colour)
      1 => scene.block(random_rect(scene, 20, 1), colour)
      2..=5 => scene.block(random_rect(scene, max_size + 1, max_size + 1), colour)
      else =>
        scene.blunt_disc(Sim.below(width), Sim.below(height), Sim.below(max_size / 2 + 1), colour)
    }
  }

  scene
}

// Masks some blocks, solid or ragged, and some lone pixels. A few rows get a mask that's all 0.
pub fn with_random_mask(take scene: Scene) -> Scene {
  var rng = random.new(Sim.below(1 << 30))
  for _ in 0..Sim.below(5) {
    scene.masks[Sim.below(scene.height)] = List.filled(scene.width, u8(0))
  }

  for _ in 0..Sim.below(4) {
    (block, share) = (random_rect(scene, 30, 40), sim.one_of([1.0, 1.0, 0.5, 0.1]))
    scene.mask((x, y) => holds(block, (x, y)) and rng.chance(share), u8(1 + Sim.below(255)))
  }

  share = sim.one_of([0.002, 0.02])
  scene.mask((_, _) => rng.chance(share))
  scene
}

// Low bytes have no say in what's a speck, but a fill has to follow them.
pub fn rows_with_random_low_bytes(scene: Scene, format: Format) -> List<List<u8>> {
  var rows = scene.rows(format), rng = random.new(Sim.below(1 << 30))
  if format.sample_size == 1 { return rows }

  for edit pixels in rows {
    for at in 0..pixels.size by 2 { pixels[at] = u8(rng.below(256)) }
  }

  rows
}

pub fn random_settings(max_size: Int) -> Settings {
  Settings {
    max_size,
    min_area: Sim.below(4),
    min_roundness: Sim.below(60),
    min_contrast: 5 + Sim.below(30),
    max_roughness: sim.one_of([3, 8, 30, 255]),
    max_redness: sim.one_of([0, 255]),
  }
}

pub fn random_colour(format: Format, brightest: Int) -> Colour {
  var colour = [Sim.below(brightest + 1); 3]
  for index in 1..format.colours { colour[index] = Sim.below(brightest + 1) }
  colour
}

// Returns a colour that differs from the water by 16 levels or more, and often by just that.
pub fn random_stray(format: Format, water: Colour) -> Colour {
  var colour = if Sim.below(2) == 0 { water } else { random_colour(format, 255) }
  index = Sim.below(3)
  step = sim.one_of([16, 16 + Sim.below(70)])
  colour[index] = water[index]
    + if water[index] >= step and Sim.below(2) == 0 { -step } else { step }
  if format.colours == 1 { [colour[index]; 3] } else { colour }
}
