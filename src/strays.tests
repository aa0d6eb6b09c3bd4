import random

// Samples the pixels of a 26 x 26 square that `is_water` picks, row after row.
fn water(is_water: fn(Int, Int) -> Bool, level_at: fn(Int, Int) -> Int) -> List<Sample> {
  var samples = List<Sample>()
  for y in 0..26 {
    for x in 0..26 {
      if is_water(x, y) {
        samples.push(Sample { x, y, colour: [u16(level_at(x, y)); 3] })
      }
    }
  }

  samples
}

// This holds 276 pixels.
fn is_in_ring(x: Int, y: Int) -> Bool { not (3 <= x < 23 and 3 <= y < 23) }

// Other dots have left the bottom of the ring, and three pixels at the top.
fn is_in_cut_ring(x: Int, y: Int) -> Bool {
  is_in_ring(x, y) and (y >= 20 or x >= 23 and y >= 18 or x == 11 and y < 3)
}

test "a stray is 16 levels off, up or down, in any one colour" {
  (format, level_size) = each((Format.rgb8, 1), (Format.rgb16, 256), (Format.rgb16, 257))
  step = each(-16, -15, 15, 16)
  var ring = water(is_in_ring, (_, _) => 100 * level_size)
  ring[0].colour[each(0..3)] = u16((100 + step) * level_size)
  expect without_strays(ring, format) == if step.abs() == 16 { ring[1..] } else { ring[..] }
}

test "strays are taken out up to just a twentieth" {
  count = each(12, 13, 14)
  var ring = water(is_in_ring, (_, _) => 100).first_items(260).list()
  for index in 0..count { ring[index * 17].colour = [200; 3] }
  expect without_strays(ring, :gray8).size == if count <= 13 { 260 - count } else { 260 }
}

test "a stray at the dark end of a gradient is found, though it's no brighter than the other end" {
  steepness = each(1, 2)
  var ring = water(is_in_ring, (x, y) => 100 + (x + y + 2) * steepness / 3)
  ring[0].colour = [ring[0].colour[0] + 16; 3]
  expect without_strays(ring, :gray8) == ring[1..]
}

test "strays in one colour are found where each colour has its own level and gradient" {
  (colour, step) = (each(0..3), each(-16, 16, 70))
  is_cut = each(false, true)
  var ring =
    water((x, y) => if is_cut { is_in_cut_ring(x, y) } else { is_in_ring(x, y) }, (_, _) => 0)
  for edit sample in ring {
    sample.colour = [
      u16(30 + sample.x / 2),
      u16(100 - sample.y),
      u16(160 + (sample.x + sample.y) / 4),
    ]
  }

  // They're a whole twentieth, in a clump.
  count = ring.size / 20
  for edit sample in ring[..count] { sample.colour[colour] = u16(sample.colour[colour] + step) }
  expect without_strays(ring, :rgb8) == ring[count..]
}

test "a stray is found on the last step of a gentle gradient" {
  var ring = water(is_in_ring, (x, y) => if x + y < 2 { 128 } else { 129 })
  ring[0].colour = [144; 3]
  expect without_strays(ring, :gray8) == ring[1..]
}

test "strays on a scrap of the ring are found, though they match the water on its far side" {
  slope = each(1, 2)
  var ring = water(is_in_cut_ring, (_, y) => 100 + slope * y)
  for edit sample in ring[..3] { sample.colour = [u16(100 + slope * 22); 3] }
  expect without_strays(ring, :gray8) == ring[3..]
}

test "a stray is found where grain and a gradient both hide part of it" {
  var rng = random.new(each(0..200))
  var ring = water(
    (x, y) => is_in_ring(x, y) and x < 6,
    (x, _) => (8 * 128 + 9 * (x - 13)) / 8 + rng.between(-1, 1),
  )
  ring[95].colour = [104; 3]  // The water in this corner is from 118 to 120.
  expect without_strays(ring, :gray8) == ring[..95]
}

test "grainy water on a scrap of the ring is kept, though it's far from the rest" {
  var rng = random.new(each(0..200))
  ring = water(is_in_cut_ring, (_, y) => 136 - 5 * y / 8 + rng.between(-4, 4))

  // The scrap is three pixels, and the grain can leave one 8 levels from the other two.
  expect without_strays(ring, :gray8).size >= ring.size - 1
}

test "the far side's water is kept, where only a strip of the ring shows the gradient" {
  var rng = random.new(each(0..50))
  var ring = water(
    (x, y) => is_in_ring(x, y) and (x < 4 or x == 25 and y >= 22),
    (x, _) => (8 * 128 + 7 * (x - 13)) / 8 + rng.between(-3, 3),
  )
  ring[0].colour = [ring[0].colour[0] + 16; 3]
  expect without_strays(ring, :gray8) == ring[1..]
}

test "a stray on a scrap of the ring isn't mistaken for the water beside it" {
  var rng = random.new(each(0..50))
  var ring = water(
    (x, y) => is_in_ring(x, y) and (y >= 21 or x is 11 | 12 and y < 3),
    (_, y) => (8 * 128 + 5 * (y - 13)) / 8 + rng.between(-2, 2),
  )
  ring[0].colour = [ring[0].colour[0] + 16; 3]
  expect without_strays(ring, :gray8) == ring[1..]
}

test "dark grain on a scrap of the ring doesn't let the planes tilt towards a bright stray" {
  var rng = random.new(each(0..200))
  var ring = water(
    (x, y) => is_in_ring(x, y) and (y >= 23 or x >= 23 and y >= 11 or x == 0 and y < 10),
    (_, _) => 128 + rng.between(-4, 4),
  )
  for index, level in [140, 125, 125, 130, 129, 132, 132, 132, 125, 124] {
    ring[index].colour = [u16(level); 3]
  }

  expect without_strays(ring, :gray8) == ring[1..]
}

test "a stray is found in water that's as uneven as it can be without more strays" {
  // A quarter of this water is 15 levels off.
  var ring = water(is_in_ring, (x, y) => [100, 115, 100, 100, 100, 85, 100, 100][(x + 3 * y) % 8])
  ring[0].colour = [each(u16(20), 200); 3]
  expect not without_strays(ring, :gray8).has(ring[0])
}

test "rough water is kept whole" {
  var rng = random.new(each(0..20))
  ring = water(is_in_ring, (_, _) => (100.0 + 12.0 * rng.normal()).to_int_clamped(0, 255))
  expect without_strays(ring, :gray8) == ring
}

fn beam(x: Int, width: Int = 15) -> Int { 100 + max(width - (x - 13).abs(), 0) }

test "a stray is found anywhere in a beam, though it matches the water elsewhere" {
  var ring = water(is_in_ring, (x, _) => beam(x, width: 12))
  (at, step) = (each(0..ring.size), each(-16, 16))
  ring[at].colour = [u16(ring[at].colour[0] + step); 3]
  expect not without_strays(ring, :gray8).has(ring[at])
}

test "a clump that cuts a ring in a beam is found, and no water is lost with it" {
  clear = water((x, y) => is_in_ring(x, y) and not is_in_clump(x, y), (x, _) => beam(x))
  step = each(-16, 16)
  ring = water(is_in_ring, (x, y) => beam(x) + if is_in_clump(x, y) { step } else { 0 })
  expect without_strays(ring, :gray8) == clear
}

fn is_in_clump(x: Int, y: Int) -> Bool { 12 <= x < 16 and y < 3 }

test "a stray is found where only a lone scrap of the ring shows that the light curves" {
  var ring = water(
    (x, y) => is_in_ring(x, y) and (x < 8 or y < 3 and x < 21 or x == 25 and y >= 19),
    (x, y) => 128 + max(14 - (47 * x + 17 * y - 870).abs() / 50, 0),
  )
  ring[0].colour = [144; 3]
  expect not without_strays(ring, :gray8).has(ring[0])
}

test "texture in a beam is kept" {
  ring = water(is_in_ring, (x, y) => beam(x) + if (x + 2 * y) % 7 == 0 { 30 } else { 0 })
  expect without_strays(ring, :gray8) == ring
}

// Draws water from rows of hexadecimal digits, each a level less 70. A star is black.
fn drawn(rows: [Str]) -> List<Sample> {
  water(
    (x, y) => y < rows.size and x < rows[y].size and rows[y][x] != '.',
    (x, y) => if rows[y][x].to_digit(16) is some(digit) { 70 + Int(digit) } else { 0 },
  )
}

test "a lone black pixel far from a grainy strip doesn't tilt the planes to itself" {
  ring = drawn(["...06", "..00", ".000", "2600", "000", "000", "b00........*"])
  expect ring.size == 21 and not without_strays(ring, :gray8).has(ring[20])
}

test "strays on a lone scrap are found, though a pixel of grain elsewhere stands apart too" {
  // The two strays are just a twentieth of the ring.
  ring = drawn([
    "..00", "..50.....*", ".500.....*", "000", "001", "000", "0000.....0", ".00063b000",
    "....600b0", ".....000",
  ])
  expect ring.size == 40 and without_strays(ring, :gray8).all(sample => sample.colour[0] >= 70)
}
