// Tests how rows go in and come out. The tests of what happens to a photograph are in tests/.

fn gray_remover(width: Int, height: Int) -> Remover {
  Remover.new(Photo { width, height, format: :gray8 }, Settings { max_size: 3 }, [])
}

test "rows come out once each, in order, after the delay" {
  delay = gray_remover(1, 1).delay()
  height = each(1, 2, delay, delay + 1, delay + 2, 3 * delay)
  var remover = gray_remover(2, height), released = 0
  for y in 0..height {
    for row in remover.push([u8(y), u8(y)]) {
      expect row.y == released and row.pixels == [u8(released), u8(released)]
      released += 1
    }

    expect released == if y == height - 1 { height } else { max(0, y + 1 - delay) }
  }
}

test "the standard delay is 173 rows, and the least and the greatest are 17 and 4,013" {
  (max_size, delay) = each((Settings.standard().max_size, 173), (1, 17), (1000, 4013))
  photo = Photo { width: 1, height: 1, format: :gray8 }
  expect Remover.new(photo, Settings { max_size }, []).delay() == delay
}

test "the standard settings are those in README.md" {
  expect Settings.standard() == Settings {
    max_size: 40,
    min_area: 3,
    min_roundness: 45,
    min_contrast: 16,
    max_roughness: 8,
    max_redness: 8,
  }
}

test "a row of the wrong size is refused, and can be pushed again" {
  var remover = gray_remover(2, 1)
  expect remover.push([]) fails :wrong_size
  expect remover.push([1]) fails :wrong_size
  expect remover.push([1, 2, 3]) fails :wrong_size
  expect remover.push([1, 2]).map(row => row.pixels) == [[1, 2]]
}

test "a mask of the wrong size is refused, even an empty one" {
  var remover = Remover.new(Photo { width: 2, height: 1, format: :gray16 }, Settings {}, [])
  expect remover.push([1, 2, 3, 4], List.filled(each(0, 1, 3, 4), u8(1))) fails :wrong_size
  expect remover.push([1, 2], [0, 1]) fails :wrong_size
  expect remover.push([1, 2, 3, 4], [0, 1]).map(row => row.pixels) == [[1, 2, 3, 4]]
  expect remover.push([1, 2, 3, 4], [0, 1]) fails :past_the_end
}

test "a row after the last is refused" {
  var remover = gray_remover(1, 1)
  expect remover.push([7]).size == 1
  expect remover.push([7]) fails :past_the_end
}
