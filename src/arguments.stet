// Says what's wrong with the arguments of Remover.new, in words for its caller's user. A host's
// value that doesn't fit its type is refused before any call begins, with only a line of source to
// say why. So these take plain numbers, and a host calls them first.

import ./photo { Format, Side, longest_side }
import ./settings { Contrast, Level, Percent, SpeckSize, max_size_limit }

export fn problem_with_photo(width: Int, height: Int, format: Int) -> Text? {
  claim never panics
  claim (result is none)
    == (Side.of(width) is not none
      and Side.of(height) is not none
      and 0 <= format < Format.all.size)

  out_of_range("width", width, 1, longest_side)
    else out_of_range("height", height, 1, longest_side)
    else out_of_range("format", format, 0, Format.all.size - 1)
}

export fn problem_with_settings(
  max_size: Int,
  min_area: Int,
  min_roundness: Int,
  min_contrast: Int,
  max_roughness: Int,
  max_redness: Int,
) -> Text? {
  claim never panics
  claim (result is none)
    == (SpeckSize.of(max_size) is not none
      and Size.of(min_area) is not none
      and Percent.of(min_roundness) is not none
      and Contrast.of(min_contrast) is not none
      and Level.of(max_roughness) is not none
      and Level.of(max_redness) is not none)

  out_of_range("max_size", max_size, 1, max_size_limit)
    else out_of_range("min_area", min_area, 0, 1 << 56)
    else out_of_range("min_roundness", min_roundness, 0, 100)
    else out_of_range("min_contrast", min_contrast, 1, 255)
    else out_of_range("max_roughness", max_roughness, 0, 255)
    else out_of_range("max_redness", max_redness, 0, 255)
}

export fn problem_with_region(left: Int, top: Int, right: Int, bottom: Int) -> Text? {
  if left < right and top < bottom { return none }

  rule = "its left less than its right, and its top less than its bottom"
  "the protected rectangle {left}, {top}, {right}, {bottom} has to have {rule}"
}

fn out_of_range(name: Str, value: Int, least: Int, most: Int) -> Text? {
  if least <= value <= most { return none }

  "{name} is {value}, and has to be from {least} to {most}"
}
