// Says what holds of a Joiner between its steps, and why that makes each blob a whole shape.

part of joiner

// Says that these are all the runs that a row has before column `end`, from left to right.
spec fn are_runs_of(runs: [Run], row: [u8], end: Int) -> Bool {
  0 <= end <= row.size
    and are_in_order(runs)
    and (every run in runs { run.columns.end <= end })
    and (every run in runs {
      every x in run.columns.start..run.columns.end { row[x] != 0 }
    })
    and every x in 0..end {
      row[x] == 0 or any run in runs { run.holds(x) }
    }
}

spec fn are_runs_of_last(runs: [Run], rows: [List<u8>]) -> Bool {
  if rows.last() is some(row) { are_runs_of(runs, row, row.size) } else { runs.size == 0 }
}

spec fn Run.holds(self, x: Int) -> Bool { @columns.start <= x < @columns.end }

spec fn are_in_order(runs: [Run]) -> Bool {
  (every run in runs { 0 <= run.columns.start < run.columns.end }) and every later in 0..runs.size {
    every earlier in 0..later { runs[earlier].columns.end < runs[later].columns.start }
  }
}

// Says that each run's pixels in row y are in its node's part.
spec fn are_in_parts(runs: [Run], y: Int, parts: [List<Pixel>]) -> Bool {
  every run in runs {
    0 <= run.node < parts.size and every pixel: Pixel {
      if pixel.y == y and run.columns.start <= pixel.x < run.columns.end {
        parts[run.node].has(pixel)
      }
    }
  }
}

// Says that `after` has a new part for each run, with just its pixels.
spec fn adds_parts(before: [List<Pixel>], after: [List<Pixel>], runs: [Run], y: Int) -> Bool {
  0 <= y <= longest_side
    and after.size == before.size + runs.size
    and (every index, part in before { after[index] == part })
    and (every at, run in runs { run.node == before.size + at })
    and every index in before.size..after.size {
      after[index] == pixels_of_run(runs[index - before.size].columns, y)
    }
}

spec fn are_neighbours(run: Run, above: Run) -> Bool {
  above.columns.start <= run.columns.end and run.columns.start <= above.columns.end
}

spec fn are_merged(runs: [Run], above: [Run], roots: [Int]) -> Bool {
  every run in runs {
    every other in above {
      if are_neighbours(run, other) {
        0 <= run.node < roots.size
          and 0 <= other.node < roots.size
          and roots[run.node] == roots[other.node]
      }
    }
  }
}

spec fn has_run(forest: Forest, root: Int, runs: [Run]) -> Bool {
  any run in runs {
    0 <= run.node < forest.roots.size and forest.roots[run.node] == root
  }
}

// Says that `kept` has just the shapes of the runs, each as a root.
spec fn are_moved(runs: [Run], forest: Forest, moved: [Run], kept: Forest) -> Bool {
  moved.size == runs.size
    and (every index, root in kept.roots { root == index })
    and (every index in 0..kept.parts.size {
      any run in moved { run.node == index }
    })
    and every at, run in moved {
      run.columns == runs[at].columns
        and 0 <= run.node < kept.parts.size
        and kept.parts[run.node] == forest.shape_of(runs[at].node)
    }
}

// Says that these are just the shapes that have none of the runs, once each.
spec fn are_the_rest(blobs: [Blob], runs: [Run], forest: Forest) -> Bool {
  (every blob in blobs {
    any index, root in forest.roots {
      root == index and not has_run(forest, root, runs) and blob.pixels == forest.shape_of(root)
    }
  })
    and (every root in forest.roots {
      has_run(forest, root, runs) or any blob in blobs { blob.pixels == forest.shape_of(root) }
    })
    and every later in 0..blobs.size {
      every earlier in 0..later { are_apart(blobs[earlier].pixels, blobs[later].pixels) }
    }
}

// Says that the runs are the last row's, and that each bright pixel is in a part or was returned.
spec fn accounts_for(
  rows: [List<u8>],
  runs: [Run],
  parts: [List<Pixel>],
  returned: [Pixel],
) -> Bool {
  are_runs_of_last(runs, rows)
    and are_in_parts(runs, rows.size - 1, parts)
    and (every part in parts {
      every pixel in part { is_bright(rows, pixel) }
    })
    and (every part in parts { are_apart(part, returned) })
    and (every pixel in returned { pixel.y < rows.size - 1 })
    and every pixel: Pixel {
      if is_bright(rows, pixel) {
        returned.has(pixel) or any part in parts { part.has(pixel) }
      }
    }
}

// Says that each part is a whole shape that reaches the last row.
spec fn is_between_rows(rows: [List<u8>], runs: [Run], forest: Forest, returned: [Pixel]) -> Bool {
  accounts_for(rows, runs, forest.parts, returned)
    and (every index, root in forest.roots { root == index })
    and (every part in forest.parts { is_whole(rows, part) })
    and every part in forest.parts {
      any pixel in part { pixel.y == rows.size - 1 }
    }
}

// Says that the parts under each root make a whole shape, and reach one of the last two rows.
spec fn is_joined(rows: [List<u8>], runs: [Run], forest: Forest, returned: [Pixel]) -> Bool {
  0 < rows.size <= longest_side + 1
    and accounts_for(rows, runs, forest.parts, returned)
    and (every index in 0..forest.parts.size { is_whole(rows, forest.shape_of(index)) })
    and every part in forest.parts {
      any pixel in part { pixel.y >= rows.size - 2 }
    }
}

proof fn runs_meet(run: Run, above: Run, y: Int, parts: [List<Pixel>]) {
  require 0 <= y < longest_side, are_neighbours(run, above)
  require are_in_order([run]), are_in_order([above])
  require are_in_parts([run], y, parts), are_in_parts([above], y - 1, parts)
  claim meet(parts[run.node], parts[above.node])

  x = max(run.columns.start, above.columns.start - 1)
  x_above = max(above.columns.start, run.columns.start - 1)
  prove parts[run.node].has(Pixel { x, y })
    and parts[above.node].has(Pixel { x: x_above, y: y - 1 })
}

proof fn row_is_joined(
  rows: [List<u8>],
  row: [u8],
  above: [Run],
  runs: [Run],
  before: Forest,
  after: Forest,
  returned: [Pixel],
) {
  require is_between_rows(rows, above, before, returned), are_runs_of(runs, row, row.size)
  require adds_parts(before.parts, after.parts, runs, rows.size),
    are_merged(runs, above, after.roots)
  claim is_joined(rows + [row], runs, after, returned)

  longer = rows + [row]
  y = rows.size
  prove every pixel: Pixel {
    is_bright(longer, pixel)
      == (is_bright(rows, pixel) or pixel.y == y and 0 <= pixel.x < row.size and row[pixel.x] != 0)
  }

  prove every index, part in after.parts {
    every pixel in part {
      every other: Pixel {
        if is_bright(longer, other) and touch(pixel, other) { after.shape_of(index).has(other) }
      }
    }
  } by {
    if pixel.y < y and other.y < y {
      prove is_whole(rows, before.parts[index]) and before.parts[index].has(other)
    } else {
      touching_pixels_are_merged(rows, row, above, runs, after, index, pixel, other)
    }
  }

  prove every index in 0..after.parts.size { is_whole(longer, after.shape_of(index)) } by {
    parts_make_a_whole(longer, after, index)
  }
}

// Two bright pixels that touch, one or both in the new row, are in one run or in neighbouring ones.
proof fn touching_pixels_are_merged(
  rows: [List<u8>],
  row: [u8],
  above: [Run],
  runs: [Run],
  forest: Forest,
  index: Int,
  pixel: Pixel,
  other: Pixel,
) {
  require are_runs_of_last(above, rows), are_runs_of(runs, row, row.size)
  require are_in_parts(above, rows.size - 1, forest.parts),
    are_in_parts(runs, rows.size, forest.parts)
  require are_merged(runs, above, forest.roots),
    0 <= index < forest.parts.size,
    forest.parts[index].has(pixel)
  require is_bright(rows + [row], pixel), is_bright(rows + [row], other), touch(pixel, other)
  require pixel.y == rows.size or other.y == rows.size
  claim forest.shape_of(index).has(other)

  runs_at_pixel = if pixel.y == rows.size { runs } else { above }
  runs_at_other = if other.y == rows.size { runs } else { above }
  prove any run in runs_at_pixel { run.holds(pixel.x) }
  if runs_at_pixel.first_where(run => run.holds(pixel.x)) is some(first)
      and runs_at_other.first_where(run => run.holds(other.x)) is some(second) {
    prove forest.parts[first.node].has(pixel) and forest.parts[second.node].has(other)
    prove first.node == index
  }
}

proof fn parts_make_a_whole(rows: [List<u8>], forest: Forest, node: Int) {
  require 0 <= node < forest.parts.size
  require every part in forest.parts {
    every pixel in part { is_bright(rows, pixel) }
  }

  require every index, part in forest.parts {
    every pixel in part {
      every other: Pixel {
        if is_bright(rows, other) and touch(pixel, other) { forest.shape_of(index).has(other) }
      }
    }
  }

  claim is_whole(rows, forest.shape_of(node))

  prove every pixel in forest.shape_of(node) {
    any index, part in forest.parts {
      forest.shape_of(index) == forest.shape_of(node) and part.has(pixel)
    }
  }
}

// A shape reaches the last row just if one of that row's runs is in it.
proof fn shape_is_sound(
  rows: [List<u8>],
  runs: [Run],
  forest: Forest,
  returned: [Pixel],
  node: Int,
) {
  require is_joined(rows, runs, forest, returned), 0 <= node < forest.parts.size
  claim is_whole(rows, forest.shape_of(node)) and are_apart(forest.shape_of(node), returned)
  claim any pixel in forest.shape_of(node) { pixel.y >= rows.size - 2 }
  claim if has_run(forest, forest.roots[node], runs) {
    any pixel in forest.shape_of(node) { pixel.y == rows.size - 1 }
  } else {
    every pixel in forest.shape_of(node) { pixel.y < rows.size - 1 }
  }

  shape = forest.shape_of(node)
  prove every pixel in shape {
    any index, part in forest.parts {
      forest.roots[index] == forest.roots[node] and part.has(pixel)
    }
  }

  prove every pixel in shape { is_bright(rows, pixel) }
  prove every pixel in shape {
    if pixel.y == rows.size - 1 { has_run(forest, forest.roots[node], runs) }
  } by {
    prove any run in runs { run.holds(pixel.x) }
    if runs.first_where(run => run.holds(pixel.x)) is some(run) {
      prove forest.parts[run.node].has(pixel) and forest.roots[run.node] == forest.roots[node]
    }
  }

  prove every run in runs {
    if forest.roots[run.node] == forest.roots[node] {
      any pixel in shape { pixel.y == rows.size - 1 }
    }
  } by {
    prove is_bright(rows, Pixel { x: run.columns.start, y: rows.size - 1 })
    prove forest.parts[run.node].has(Pixel { x: run.columns.start, y: rows.size - 1 })
  }
}

proof fn blobs_are_sorted_out(
  rows: [List<u8>],
  width: Int,
  runs: [Run],
  forest: Forest,
  moved: [Run],
  kept: Forest,
  finished: [Blob],
  returned: [Pixel],
) {
  require is_joined(rows, runs, forest, returned)
  require are_moved(runs, forest, moved, kept), are_the_rest(finished, runs, forest)
  require every row in rows { row.size <= width }
  claim are_newly_finished(finished, rows, width, returned)
  claim is_between_rows(rows, moved, kept, returned + finished.flat_map(blob => blob.pixels))

  prove every blob in finished {
    is_whole(rows, blob.pixels)
      and are_apart(blob.pixels, returned)
      and blob.outline.rows.end == rows.size - 1
      and (every pixel in blob.pixels { pixel.y < rows.size - 1 })
      and every part in kept.parts { are_apart(part, blob.pixels) }
  } by {
    prove every node, root in forest.roots {
      if root == node and not has_run(forest, root, runs) and blob.pixels == forest.shape_of(root) {
        is_whole(rows, blob.pixels)
          and are_apart(blob.pixels, returned)
          and blob.outline.rows.end == rows.size - 1
          and (every pixel in blob.pixels { pixel.y < rows.size - 1 })
          and every part in kept.parts { are_apart(part, blob.pixels) }
      }
    } by {
      shape_is_sound(rows, runs, forest, returned, root)
      prove every at, run in moved { are_apart(kept.parts[run.node], blob.pixels) } by {
        shapes_are_apart(forest, runs[at].node, root)
      }
    }
  }

  prove every blob in finished {
    every pixel in blob.pixels { is_bright(rows, pixel) and pixel.x < width }
  }

  prove every blob in finished { blob.outline.columns.end <= width }
  prove every at, run in moved {
    is_whole(rows, kept.parts[run.node])
      and are_apart(kept.parts[run.node], returned)
      and any pixel in kept.parts[run.node] { pixel.y == rows.size - 1 }
  } by {
    prove has_run(forest, forest.roots[runs[at].node], runs)
    shape_is_sound(rows, runs, forest, returned, runs[at].node)
  }

  prove every part in kept.parts { is_whole(rows, part) }
  prove every part in kept.parts { are_apart(part, returned) }
  prove every part in kept.parts {
    any pixel in part { pixel.y == rows.size - 1 }
  }

  prove are_in_parts(moved, rows.size - 1, kept.parts)
  prove are_runs_of_last(moved, rows)

  now_returned = returned + finished.flat_map(blob => blob.pixels)
  prove every pixel: Pixel {
    now_returned.has(pixel)
      == (returned.has(pixel) or any blob in finished { blob.pixels.has(pixel) })
  }

  prove every part in forest.parts {
    every pixel in part {
      now_returned.has(pixel) or any shape in kept.parts { shape.has(pixel) }
    }
  }

  prove every part in kept.parts { are_apart(part, now_returned) }
  prove accounts_for(rows, moved, kept.parts, now_returned)
}

proof fn stays_whole(rows: [List<u8>], longer: [List<u8>], blob: Blob) {
  require is_whole(rows, blob.pixels), blob.outline.rows.end < rows.size, rows.is_prefix_of(longer)
  claim is_whole(longer, blob.pixels)
}

proof fn count_apart(blobs: [Blob], pixel: Pixel) {
  require every later in 0..blobs.size {
    every earlier in 0..later { are_apart(blobs[earlier].pixels, blobs[later].pixels) }
  }

  claim times_in(blobs, pixel) == if blobs.flat_map(blob => blob.pixels).has(pixel) { 1 } else { 0 }

  if blobs.size > 0 { count_apart(blobs[..blobs.size - 1], pixel) }
}
