// Joins bright pixels into blobs as rows arrive. Pixels join if they touch, even at a corner.
//
// Only the last row's runs are kept, each with the blob that it belongs to. When a new run touches
// two blobs, they're merged, and a blob is finished when a row has no run that touches it.

part proofs/joiner

import ./blobs {
  Blob, Pixel, are_apart, are_distinct, is_none_of, meet, pixels_of_run, times_in, touch,
}
import ./forest { Forest, shapes_are_apart }
import ./mask { reaches }
import ./outline { Span }
import ./photo { Side, longest_side }

// Some neighbouring bright pixels in one row, with the index of their blob's node.
data Run { columns: Span, node: Int }

pub type Joiner {
  pub readonly width: Side,
  // The number of rows that have come in.
  pub readonly received: Int = 0,
  runs: List<Run> = [],
  // Between rows, this has one root for each unfinished blob.
  forest: Forest = Forest.new(),
  // Every row that has come in, and then an empty one once it's finished.
  pub readonly rows: ProofOnly<List<List<u8>>> = proof_only([]),
  // The pixels of every blob that has been returned.
  pub readonly returned: ProofOnly<List<Pixel>> = proof_only([]),
}
  // What it keeps depends on the width alone.
  claim @forest.nodes.size <= @runs.size and 2 * @runs.size <= @width + 1
  claim 0 <= @received <= longest_side and @received <= @rows.size <= @received + 1
  claim every row in @rows { row.size <= @width }
  claim is_between_rows(@rows, @runs, @forest, @returned)
  claim @rows.size == @received or @runs.size == 0

pub spec fn is_bright(rows: [List<u8>], pixel: Pixel) -> Bool {
  0 <= pixel.y < rows.size and 0 <= pixel.x < rows[pixel.y].size and rows[pixel.y][pixel.x] != 0
}

// Says that the pixels are all bright, and that no other bright pixel touches them.
pub spec fn is_whole(rows: [List<u8>], pixels: [Pixel]) -> Bool {
  opaque

  (every pixel in pixels { is_bright(rows, pixel) }) and every pixel in pixels {
    every other: Pixel {
      if is_bright(rows, other) and touch(pixel, other) { pixels.has(other) }
    }
  }
}

// Says that these blobs ended just above the last row, and that each is whole and new.
spec fn are_newly_finished(blobs: [Blob], rows: [List<u8>], width: Int, returned: [Pixel]) -> Bool {
  (every blob in blobs { is_whole(rows, blob.pixels) })
    and (every blob in blobs {
      blob.outline.rows.end == rows.size - 1 and blob.outline.columns.end <= width
    })
    and (every blob in blobs { are_apart(blob.pixels, returned) })
    and every later in 0..blobs.size {
      every earlier in 0..later { are_apart(blobs[earlier].pixels, blobs[later].pixels) }
    }
}

// Says that it has returned this blob's pixels, which are a whole shape that no later row can
// touch.
pub spec fn Joiner.has_finished(self, blob: Blob) -> Bool {
  opaque

  claim if result {
    blob.outline.columns.end <= @width and blob.outline.rows.end < @rows.size
  }

  is_whole(@rows, blob.pixels)
    and @returned.has(blob.first_pixel())
    and blob.outline.columns.end <= @width
    and blob.outline.rows.end < @rows.size
}

pub spec fn Joiner.times_returned(self, pixel: Pixel) -> Int {
  opaque

  claim 0 <= result <= 1
  claim if @rows.size > @received and is_bright(@rows, pixel) { result == 1 }

  if @returned.has(pixel) { 1 } else { 0 }
}

pub fn Joiner.new(width: Side) -> Joiner {
  claim never panics
  claim result.width == width and result.received == 0 and result.rows.size == 0
  claim every pixel: Pixel { result.times_returned(pixel) == 0 }

  Joiner { width }
}

// Takes the next row, in which a pixel that isn't bright is 0, and the columns that are masked in
// that row or the two beside it. Returns the blobs that ended in the row above.
pub fn Joiner.push(edit self, highlights: [u8], mask_around: [u8]) -> List<Blob> {
  proved require highlights.size == @width and @rows.size == @received < longest_side
  claim never panics
  claim @received == old @received + 1
    and @rows == old @rows + [highlights]
    and @width == old @width
  claim @returned == old @returned + result.flat_map(blob => blob.pixels)
  claim are_newly_finished(result, @rows, @width, old @returned)
  claim are_distinct(result) and every blob in result { @has_finished(blob) }
  claim every pixel: Pixel {
    @times_returned(pixel) == (old self).times_returned(pixel) + times_in(result, pixel)
  } by {
    count_apart(result, pixel)
  }

  claim every blob: Blob {
    if (old self).has_finished(blob) { @has_finished(blob) and is_none_of(blob, result) }
  } by {
    stays_whole(old @rows, @rows, blob)
  }

  spec before = @forest
  runs = add_runs(edit @forest, highlights, mask_around, @received)
  merge_touching(edit @forest, runs, @runs, proof_only(@received))
  proof row_is_joined(@rows, highlights, @runs, runs, before, @forest, @returned)
  @runs = runs
  @received += 1
  @rows = proof_only(@rows + [highlights])
  spec joined = self
  finished = keep_blobs_of(edit @runs, edit @forest)
  proof blobs_are_sorted_out(
    @rows, @width, joined.runs, joined.forest, @runs, @forest, finished, @returned,
  )
  @returned = proof_only(@returned + finished.flat_map(blob => blob.pixels))
  finished
}

// Returns the blobs that reach the last row.
pub fn Joiner.finish(edit self) -> List<Blob> {
  proved require @rows.size == @received
  claim never panics
  claim @received == old @received and @rows == old @rows + [[]] and @width == old @width
  claim @returned == old @returned + result.flat_map(blob => blob.pixels)
  claim are_newly_finished(result, @rows, @width, old @returned)
  claim are_distinct(result) and every blob in result { @has_finished(blob) }
  claim every pixel: Pixel {
    @times_returned(pixel) == (old self).times_returned(pixel) + times_in(result, pixel)
  } by {
    count_apart(result, pixel)
  }

  claim every blob: Blob {
    if (old self).has_finished(blob) { @has_finished(blob) and is_none_of(blob, result) }
  } by {
    stays_whole(old @rows, @rows, blob)
  }

  // No bright pixel is lost.
  claim every pixel: Pixel {
    if is_bright(@rows, pixel) { @returned.has(pixel) }
  }

  proof row_is_joined(@rows, [], @runs, [], @forest, @forest, @returned)
  @runs = []
  @rows = proof_only(@rows + [[]])
  spec joined = self
  finished = keep_blobs_of(edit @runs, edit @forest)
  proof blobs_are_sorted_out(
    @rows, @width, joined.runs, joined.forest, @runs, @forest, finished, @returned,
  )
  @returned = proof_only(@returned + finished.flat_map(blob => blob.pixels))
  finished
}

// Finds the runs of row y, and gives each a node of its own.
fn add_runs(edit forest: Forest, highlights: [u8], mask_around: [u8], y: Int) -> List<Run> {
  proved require highlights.size <= longest_side and 0 <= y < longest_side
  proved require every part in forest.parts {
    every pixel in part { pixel.y < y }
  }

  claim never panics
  claim are_runs_of(result, highlights, highlights.size) and 2 * result.size <= highlights.size + 1
  claim adds_parts((old forest).parts, forest.parts, result, y)

  var runs = List<Run>(), x = 0
  while next_bright(highlights, x) is some(start) {
    invariant 0 <= x <= highlights.size and 2 * runs.size <= x + 1
    invariant x == 0 and runs.size == 0 or x == highlights.size or highlights[x] == 0
    invariant are_runs_of(runs, highlights, x)

    // Each run so far has added its own pixels to the forest, as one part.
    invariant adds_parts((old forest).parts, forest.parts, runs, y)
    invariant every part in forest.parts {
      every pixel in part { pixel.y < y or pixel.x < x }
    }

    decreases highlights.size - x

    var total_brightness = 0
    x = start
    while x < highlights.size and highlights[x] != 0 {
      invariant every at in start..x { highlights[at] != 0 }

      total_brightness += highlights[x]
      x += 1
    }

    columns = Span { start, end: x }
    blob = Blob.of_run(columns, y, total_brightness, touches_mask: reaches(mask_around, columns))
    runs.push(Run { columns, node: forest.add(blob) })
  }

  runs
}

// Merges each run's blob with those of the runs that it touches in the row above.
fn merge_touching(edit forest: Forest, runs: [Run], above: [Run], y: ProofOnly<Int>) {
  proved require 0 <= y < longest_side and are_in_order(runs) and are_in_order(above)
  proved require are_in_parts(runs, y, forest.parts) and are_in_parts(above, y - 1, forest.parts)
  claim never panics
  claim forest.parts == (old forest).parts and are_merged(runs, above, forest.roots)

  var first = 0
  for done, run in runs {
    invariant every passed in above[..first] {
      every next in runs[done..] { passed.columns.end < next.columns.start }
    }

    // The last run that this one touches may touch the next one too, so it isn't passed over yet.
    while first < above.size and above[first].columns.end < run.columns.start { first += 1 }

    for index in first..above.size {
      invariant are_merged(runs[..done], above, forest.roots)
      invariant every at in first..index { forest.roots[above[at].node] == forest.roots[run.node] }

      if above[index].columns.start > run.columns.end { break }
      proof runs_meet(run, above[index], y, forest.parts)
      forest.merge(run.node, above[index].node)
    }
  }
}

// Moves the blobs of these runs to a new forest, and returns the rest.
fn keep_blobs_of(edit runs: [Run], edit forest: Forest) -> List<Blob> {
  proved require every run in runs { 0 <= run.node < forest.nodes.size }
  claim never panics
  claim are_moved(old runs, old forest, runs, forest) and are_the_rest(result, old runs, old forest)
  claim forest.nodes.size <= runs.size

  spec joined = old forest
  var kept = Forest.new(), new_indexes = List<Int?>.filled(forest.nodes.size, none)
  spec var sources = List<Int>()
  for at, edit run in runs {
    invariant forest.roots == joined.roots and forest.parts == joined.parts
    invariant every index, node in forest.nodes { identical(node.blob, joined.nodes[index].blob) }
    invariant new_indexes.size == forest.nodes.size and kept.nodes.size == sources.size <= at
    invariant runs[at..] == (old runs)[at..]
    invariant every index, root in kept.roots { root == index }
    invariant every index, source in sources { 0 <= source < at and runs[source].node == index }
    invariant every done in 0..at {
      runs[done].columns == (old runs)[done].columns
        and 0 <= runs[done].node < kept.parts.size
        and kept.parts[runs[done].node] == joined.shape_of((old runs)[done].node)
        and new_indexes[joined.roots[(old runs)[done].node]] == runs[done].node
    }

    invariant every root, new_index in new_indexes {
      if new_index is some(index) {
        0 <= index < sources.size and joined.roots[(old runs)[sources[index]].node] == root
      }
    }

    root = forest.find_root(run.node)
    if new_indexes[root] is none {
      prove every index, part in kept.parts { are_apart(part, joined.shape_of(root)) } by {
        shapes_are_apart(joined, (old runs)[sources[index]].node, root)
      }

      spec sources = sources + [at]
    }

    run.node = new_indexes[root] else kept.add(forest.nodes[root].blob)
    new_indexes[root] = run.node
  }

  prove every root, new_index in new_indexes {
    (new_index is not none) == has_run(joined, root, old runs)
  }

  var finished = List<Blob>()
  spec var origins = List<Int>()
  for index, node in forest.nodes {
    invariant finished.size == origins.size
    invariant every at, origin in origins {
      0 <= origin < index
        and joined.roots[origin] == origin
        and new_indexes[origin] is none
        and finished[at].pixels == joined.shape_of(origin)
    }

    invariant every later in 0..origins.size {
      every earlier in 0..later { origins[earlier] < origins[later] }
    }

    invariant every root in 0..index {
      if joined.roots[root] == root and new_indexes[root] is none { origins.has(root) }
    }

    if node.parent == index and new_indexes[index] is none {
      finished.push(node.blob)
      spec origins = origins + [index]
    }
  }

  prove every later in 0..finished.size {
    every earlier in 0..later { are_apart(finished[earlier].pixels, finished[later].pixels) }
  } by {
    shapes_are_apart(joined, origins[earlier], origins[later])
  }

  forest = kept
  finished
}

simd fn next_bright(highlights: [u8], from: Size) -> Int? {
  claim every x in from..(result else highlights.size) { highlights[x] == 0 }
  claim if result is some(x) { from <= x < highlights.size and highlights[x] != 0 }

  for x in from..highlights.size {
    if highlights[x] != 0 { return x }
  }

  none
}
