// Joins bright pixels into blobs as rows arrive. Pixels join if they touch, even at a corner.
//
// Only the last row's runs are kept, each with the blob that it belongs to. When a new run touches
// two blobs, they're merged, and a blob is finished when a row has no run that touches it.

import ./blobs { Blob }
import ./forest { Forest }
import ./outline { Span }

// Some neighbouring bright pixels in one row, with the index of their blob's node.
data Run { columns: Span, node: Int }

pub type Joiner {
  // The number of rows that have come in.
  pub readonly received: Int = 0,
  runs: List<Run> = [],
  // Between rows, this has one root for each unfinished blob.
  forest: Forest = Forest.new(),
}

pub fn Joiner.new() -> Joiner { Joiner {} }

// Takes the next row, in which a pixel that isn't bright is 0. Returns the blobs that ended in the
// row above.
pub fn Joiner.push(edit self, highlights: [u8]) -> List<Blob> {
  runs = add_runs(edit @forest, highlights, @received)
  merge_touching(edit @forest, runs, @runs)
  @runs = runs
  @received += 1
  keep_blobs_of(edit @runs, edit @forest)
}

// Returns the blobs that reach the last row.
pub fn Joiner.finish(edit self) -> List<Blob> {
  @runs = []
  keep_blobs_of(edit @runs, edit @forest)
}

// Finds the runs of row y, and gives each a node of its own.
fn add_runs(edit forest: Forest, highlights: [u8], y: Int) -> List<Run> {
  var runs = List<Run>(), x = 0
  while next_bright(highlights, x) is some(start) {
    var total_brightness = 0
    x = start
    while x < highlights.size and highlights[x] != 0 {
      total_brightness += highlights[x]
      x += 1
    }

    columns = Span { start, end: x }
    runs.push(Run { columns, node: forest.add(Blob.of_run(columns, y, total_brightness)) })
  }

  runs
}

// Merges each run's blob with those of the runs that it touches in the row above.
fn merge_touching(edit forest: Forest, runs: [Run], above: [Run]) {
  var first = 0
  for run in runs {
    // The last run that this one touches may touch the next one too, so it isn't passed over yet.
    while first < above.size and above[first].columns.end < run.columns.start { first += 1 }
    for index in first..above.size {
      if above[index].columns.start > run.columns.end { break }
      forest.merge(run.node, above[index].node)
    }
  }
}

// Moves the blobs of these runs to a new forest, and returns the rest.
fn keep_blobs_of(edit runs: [Run], edit forest: Forest) -> List<Blob> {
  var kept = Forest.new(), new_indexes = List<Int?>.filled(forest.nodes.size, none)
  for edit run in runs {
    root = forest.find_root(run.node)
    run.node = new_indexes[root] else kept.add(forest.nodes[root].blob)
    new_indexes[root] = run.node
  }

  var finished = List<Blob>()
  for index, node in forest.nodes {
    if node.parent == index and new_indexes[index] is none { finished.push(node.blob) }
  }

  forest = kept
  finished
}

simd fn next_bright(highlights: [u8], from: Size) -> Int? {
  for x in from..highlights.size {
    if highlights[x] != 0 { return x }
  }

  none
}
