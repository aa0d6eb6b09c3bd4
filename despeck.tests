fn gray_remover(width: Int, height: Int) -> Remover {
  Remover.new(Photo { width, height, format: :gray8 }, Settings { max_size: 3 })
}

test "rows come out once each, in order, after the delay" {
  delay = gray_remover(1, 1).delay()
  height = each(1, 2, delay, delay + 1, delay + 2, 3 * delay)
  var remover = gray_remover(2, height), released = 0
  for y in 0..height {
    for row in remover.push([u8(y), u8(y)]) {
      expect row.y == released and row.pixels == [u8(released), u8(released)]
      released += 1
    }

    expect released == if y == height - 1 { height } else { max(0, y + 1 - delay) }
  }
}

test "a row of the wrong size is refused, and can be pushed again" {
  var remover = gray_remover(2, 1)
  expect remover.push([]) fails :wrong_size
  expect remover.push([1]) fails :wrong_size
  expect remover.push([1, 2, 3]) fails :wrong_size
  expect remover.push([1, 2]).map(row => row.pixels) == [[1, 2]]
}

test "a row after the last is refused" {
  var remover = gray_remover(1, 1)
  expect remover.push([7]).size == 1
  expect remover.push([7]) fails :past_the_end
}
