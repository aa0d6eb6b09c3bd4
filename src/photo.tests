fn measured(format: Format, pixels: [u8]) -> List<u8> {
  var brightness = List.filled(pixels.size / format.pixel_size, u8(0))
  format.measure_brightness(pixels, edit brightness)
  brightness
}

test "brightness comes from the high byte of each colour, and not from alpha" {
  expect measured(:gray8, [7, 255]) == [7, 255]
  expect measured(:gray16, [99, 7, 0, 255]) == [7, 255]
  expect measured(:rgb8, [4, 20, 100, 255, 255, 255]) == [36, 255]
  expect measured(:rgba8, [4, 20, 100, 99, 255, 255, 255, 0]) == [36, 255]
  expect measured(:rgb16, [99, 4, 99, 20, 99, 100, 0, 255, 0, 255, 0, 255]) == [36, 255]
  expect measured(:rgba16, [9, 4, 9, 20, 9, 100, 9, 9, 0, 255, 0, 255, 0, 255, 0, 0]) == [36, 255]
}
