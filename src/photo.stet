// Describes a photograph, and how its rows are laid out in bytes.

// How a pixel is stored. A 16-bit sample has its low byte first. Alpha comes after the colours.
pub table Format | colours: Size | sample_size: Size | pixel_size: Size {
  gray8          | 1             | 1                 | 1
  gray16         | 1             | 2                 | 2
  rgb8           | 3             | 1                 | 3
  rgb16          | 3             | 2                 | 6
  rgba8          | 3             | 1                 | 4
  rgba16         | 3             | 2                 | 8
}

// A width or a height in pixels, up to the most that a TIFF file can state.
pub type Side = Int where 1 <= it <= 0xFFFF_FFFF

pub data Photo { width: Side, height: Side, format: Format }

// Returns the number of bytes in a row. Rows have no padding.
export fn Photo.row_size(self) -> Size { @width * @format.pixel_size }
