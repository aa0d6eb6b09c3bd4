// A row of the mask has one byte for each pixel, which is masked unless that's 0. Inside the
// library, an empty row stands for one with nothing masked, and so costs no time or memory.

pub fn is_masked(mask: [u8], x: Int) -> Bool { 0 <= x < mask.size and mask[x] != 0 }

// Says that two rows mask just the same pixels.
pub spec fn masks_the_same(first: [u8], second: [u8]) -> Bool {
  every x: Int { is_masked(first, x) == is_masked(second, x) }
}

pub simd fn masks_any(mask: [u8]) -> Bool {
  claim result == any byte in mask { byte != 0 }

  for byte in mask {
    if byte != 0 { return true }
  }

  false
}
