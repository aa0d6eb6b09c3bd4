// Tests which blobs are specks.

import /src/judge { Speck }
import /src/photo { Format, Rect }
import /src/scenes { Scene }
import /src/settings { Settings }
import ./cleaning { clean, small }

test "a dot is listed once, with its glow" {
  var scene = Scene.new(40, 90)
  scene.blunt_disc(20, 30, 2)
  bounds = Rect { left: 15, top: 25, right: 26, bottom: 36 }
  expect clean(scene, format: each(Format.all)).specks
    == [Speck { bounds, area: 21, roundness: 97 }]
}

test "the largest speck is found at any height, even at an edge" {
  var scene = Scene.new(30, 70)
  scene.blunt_disc(each(4, 15, 25), each(4..66), 4)
  expect clean(scene).specks.map(speck => speck.area) == [69]
}

test "a blob that's too large, too small or too long is left" {
  var scene = Scene.new(40, 90)
  scene.blunt_disc(20, 20, 4)
  expect clean(scene, Settings { max_size: 9 }).specks.size == 1
  expect clean(scene, Settings { max_size: 8 }).specks.is_empty()
  expect clean(scene, Settings { ..small, min_area: 69 }).specks.size == 1
  expect clean(scene, Settings { ..small, min_area: 70 }).specks.is_empty()

  scene = Scene.new(40, 90)
  scene.block(Rect { left: 10, top: 10, right: 18, bottom: 12 })
  expect clean(scene, Settings { ..small, min_roundness: 31 }).specks.size == 1
  expect clean(scene, Settings { ..small, min_roundness: 32 }).specks.is_empty()
}

test "two dots on stalks that join farther down are judged as one shape" {
  var scene = Scene.new(40, 160)
  scene.blunt_disc(10, 10, 2)
  scene.blunt_disc(30, 10, 2)
  expect clean(scene).specks.size == 2

  // The stalks may join long after the dots' rows have gone out.
  join = each(14, 150)
  scene.paint(
    scenes.white,
    (x, y) => x is 10 | 30 and 10 <= y <= join or y == join and 10 <= x <= 30,
  )
  expect clean(scene).specks.is_empty()
}

test "two slivers that join into a round shape are one speck" {
  var scene = Scene.new(40, 40)
  scene.block(Rect { left: 17, top: 17, right: 19, bottom: 23 })
  scene.block(Rect { left: 21, top: 17, right: 23, bottom: 23 })
  expect clean(scene).specks.is_empty()

  scene.block(Rect { left: 19, top: 22, right: 21, bottom: 23 })
  expect clean(scene).specks.map(speck => speck.area) == [26]
}

test "a dot on rough ground is left" {
  var scene = Scene.new(40, 40)
  scene.paint([10, 90, 110], (x, y) => (x + y) % 2 == 0)  // This is 20 greener than the water.
  scene.blunt_disc(20, 20, 2)
  expect clean(scene, Settings { ..small, max_roughness: 10 }).specks.size == 1
  expect clean(scene, Settings { ..small, max_roughness: 9 }).specks.is_empty()
}

test "a dot at the edge of a reef is left, even if the reef is just as bright as the water" {
  var scene = Scene.new(40, 40)
  scene.paint([70, 70, 50], (_, y) => y >= 22)
  scene.blunt_disc(20, 20, 2)
  expect clean(scene).specks.is_empty()
}

test "a white spot on an orange fish is left" {
  var scene = Scene.new(40, 40, [200, 90, 20])
  scene.blunt_disc(20, 20, 2)
  expect clean(scene, format: each(:rgb8, :rgba16)).specks.is_empty()
  expect clean(scene, Settings { ..small, max_redness: 109 }).specks.is_empty()
  expect clean(scene, Settings { ..small, max_redness: 110 }).specks.size == 1
}

test "a dot is left if its fill would cut a nearby antenna" {
  var scene = Scene.new(40, 90)
  scene.blunt_disc(20, 45, 2)
  distance = each(4, 8, 9)
  scene.paint(scenes.white, (x, _) => x == 20 + distance)
  expect clean(scene).specks.size == if distance > 8 { 1 } else { 0 }
}

test "a dot that's only bright against a distant shadow is left" {
  var scene = Scene.new(40, 40, [0, 0, 0])
  scene.blunt_disc(20, 20, 9, [100, 100, 100])
  scene.blunt_disc(20, 20, 1, [115, 115, 115])
  settings = Settings { max_size: 12, min_contrast: 70 }
  expect clean(scene, settings).specks.is_empty()
}

test "dots that lie in each other's rings are all found" {
  var scene = Scene.new(40, 120)
  scene.blunt_disc(20, 50, 1)
  scene.blunt_disc(20, each(57..66), 4)
  expect clean(scene).specks.size == 2
}

test "a dot waits for the largest neighbour that can touch the last row of its ring" {
  var scene = Scene.new(40, 140)
  scene.blunt_disc(20, 30, 4)  // Its ring ends with row 42.

  // Its glow begins with row 42, and hides this stray pixel from that ring.
  scene.blunt_disc(20, 51, 4)
  scene.colours[42][20] = scenes.white
  expect clean(scene, Settings { ..small, max_roughness: 0 }).specks.size == 2
}

test "a dense pattern of dots is left" {
  var scene = Scene.new(40, 40)
  scene.paint(scenes.white, (x, y) => x % 6 < 2 and y % 6 < 2)
  expect clean(scene).specks.is_empty()
}

test "a dot is filled if just a third of its ring remains, and left if less does" {
  // In a photograph of one row, a dot's glow is 2 pixels on each side, and its ring the next 3.
  // The left neighbour's glow hides all of that side, and the right one's hides 1 or 2 pixels.
  (right_neighbour, is_filled) = each((27, true), (26, false))
  var scene = Scene.new(40, 1)
  for x in [17, 20, right_neighbour] { scene.colours[0][x] = scenes.white }

  bounds = Rect { left: 18, top: 0, right: 23, bottom: 1 }
  specks = clean(scene, Settings { ..small, min_area: 1 }).specks
  expect specks.any(speck => speck.bounds == bounds) == is_filled
}

test "a dot with no water around it is left" {
  var scene = Scene.new(5, 5)
  scene.blunt_disc(2, 2, 1)
  expect clean(scene).specks.is_empty()
}
