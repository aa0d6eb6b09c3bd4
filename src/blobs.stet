// Joins bright pixels into blobs as rows arrive. Pixels join if they touch, even at a corner.
//
// Only the last row's runs are kept, each with the blob that it belongs to. When a new run touches
// two blobs, they're merged, and a blob is finished when a row has no run that touches it.

import ./outline { Outline, Span }

pub data Blob { outline: Outline, area: Int, total_brightness: Int }

fn Blob.joined(self, other: Blob) -> Blob {
  Blob {
    outline: @outline.joined(other.outline),
    area: @area + other.area,
    total_brightness: @total_brightness + other.total_brightness,
  }
}

// Some neighbouring bright pixels in one row, with the index of their blob's node.
data Run { columns: Span, node: Int }

// A member of a union-find forest. A root is its own parent, and only a root's blob is up to date.
data Node { blob: Blob, parent: Int, next_index: Int? = none }

pub type Joiner {
  // The number of rows that have come in.
  pub readonly received: Int = 0,
  runs: List<Run> = [],
  // Between rows, this has one root for each unfinished blob.
  nodes: List<Node> = [],
}

pub fn Joiner.new() -> Joiner { Joiner {} }

// Takes the next row, in which a pixel that isn't bright is 0. Returns the blobs that ended in the
// row above.
pub fn Joiner.push(edit self, highlights: [u8]) -> List<Blob> {
  var runs = List<Run>(), first_above = 0, x = 0
  while next_bright(highlights, x) is some(start) {
    var total_brightness = 0
    x = start
    while x < highlights.size and highlights[x] != 0 {
      total_brightness += highlights[x]
      x += 1
    }

    columns = Span { start, end: x }
    var node = @nodes.size
    blob = Blob { outline: Outline.of_run(columns, @received), area: x - start, total_brightness }
    @nodes.push(Node { blob, parent: node })

    // The last run that this one touches may touch the next one too, so it isn't passed over yet.
    while first_above < @runs.size and @runs[first_above].columns.end < start { first_above += 1 }
    for above in @runs[first_above..] {
      if above.columns.start > x { break }
      node = merge(edit @nodes, node, above.node)
    }

    runs.push(Run { columns, node })
  }

  @received += 1
  @keep_blobs_of(runs)
}

// Returns the blobs that reach the last row.
pub fn Joiner.finish(edit self) -> List<Blob> { @keep_blobs_of([]) }

// Makes these the last row's runs. Their blobs move to a new forest, and the rest are returned.
fn Joiner.keep_blobs_of(edit self, take runs: List<Run>) -> List<Blob> {
  var kept = List<Node>()
  for edit run in runs {
    root = find_root(edit @nodes, run.node)
    run.node = @nodes[root].next_index else kept.size
    if run.node == kept.size {
      @nodes[root].next_index = run.node
      kept.push(Node { blob: @nodes[root].blob, parent: run.node })
    }
  }

  var finished = List<Blob>()
  for index, node in @nodes {
    if node.parent == index and node.next_index is none { finished.push(node.blob) }
  }

  @runs = runs
  @nodes = kept
  finished
}

// Merges the blobs of two nodes, and returns their root.
fn merge(edit nodes: [Node], first: Int, second: Int) -> Int {
  child = find_root(edit nodes, first)
  root = find_root(edit nodes, second)
  if child != root {
    nodes[root].blob = nodes[root].blob.joined(nodes[child].blob)
    nodes[child].parent = root
  }

  root
}

fn find_root(edit nodes: [Node], start: Int) -> Int {
  var node = start
  while nodes[node].parent != node {
    // Halving the path keeps a comb with thousands of teeth from taking quadratic time.
    nodes[node].parent = nodes[nodes[node].parent].parent
    node = nodes[node].parent
  }

  node
}

simd fn next_bright(highlights: [u8], from: Size) -> Int? {
  for x in from..highlights.size {
    if highlights[x] != 0 { return x }
  }

  none
}
