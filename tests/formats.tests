// Tests what a sample's low byte and a pixel's alpha mean. A Scene can't set those.

import /despeck { Remover }
import /src/photo { Format, Photo }
import /src/scenes { rect }
import /src/settings { Settings }
import ./cleaning { Cleaned, push_all }
import ./specks { big_speck_entry, entry, small_speck_entry }

fn rows_of(bytes_at: fn(Int, Int) -> List<u8>) -> List<List<u8>> {
  List.filled_by(121, y => List.filled_by(121, x => bytes_at(x, y)).flat_map(bytes => bytes))
}

fn gray16_rows(sample_at: fn(Int, Int) -> Int) -> List<List<u8>> {
  rows_of((x, y) => u16(sample_at(x, y)).le_bytes()[..].list())
}

fn is_in_disc(x: Int, y: Int, radius: Int) -> Bool {
  (x - 60).pow(2) + (y - 60).pow(2) <= radius * radius
}

fn remover_for(format: Format) -> Remover {
  Remover.new(Photo { width: 121, height: 121, format }, Settings {}, [])
}

test "a 16-bit fish is dark or not by its high byte" {
  (fish, is_dark) = each((7167, true), (7168, false))
  rows = gray16_rows((x, y) => {
    if is_in_disc(x, y, 15) {
      56_540
    } else if 78 <= x <= 85 and 59 <= y <= 61 {
      fish
    } else {
      15_420
    }
  })

  left = Cleaned { rows, left: [(45, entry(rect(45, 45, 76, 76), 709, 93, :dark))] }
  filled = Cleaned { rows: gray16_rows((_, _) => 15_420), specks: [big_speck_entry] }
  expect push_all(remover_for(:gray16), rows) == if is_dark { left } else { filled }
}

test "a speck in 12-bit samples is only found once they're scaled up" {
  raw = gray16_rows((x, y) => if is_in_disc(x, y, 5) { 3520 } else { 960 })
  expect push_all(remover_for(:gray16), raw) == Cleaned { rows: raw }

  scaled = gray16_rows((x, y) => 16 * if is_in_disc(x, y, 5) { 3520 } else { 960 })
  expect push_all(remover_for(:gray16), scaled)
    == Cleaned { rows: gray16_rows((_, _) => 15_360), specks: [small_speck_entry] }
}

test "transparent pixels count as water, and a fill keeps the speck's alpha" {
  before =
    rows_of((x, y) => if is_in_disc(x, y, 5) { [240, 240, 240, 255] } else { [10, 80, 130, 0] })
  after = rows_of((x, y) => [10, 80, 130, if is_in_disc(x, y, 5) { 255 } else { 0 }])
  expect push_all(remover_for(:rgba8), before)
    == Cleaned { rows: after, specks: [small_speck_entry] }
}
