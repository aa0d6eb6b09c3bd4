// A union-find forest of blobs. Each node begins as a part of a blob, and parts are merged as
// they're found to touch.

import ./blobs { Blob }

// A root is its own parent, and only a root's blob is up to date.
pub data Node { blob: Blob, parent: Int }

pub type Forest { pub readonly nodes: List<Node> = [] }

pub fn Forest.new() -> Forest { Forest {} }

// Adds a root, and returns its index.
pub fn Forest.add(edit self, blob: Blob) -> Int {
  node = @nodes.size
  @nodes.push(Node { blob, parent: node })
  node
}

// Merges the blobs of two nodes.
pub fn Forest.merge(edit self, first: Int, second: Int) {
  child = @find_root(first)
  root = @find_root(second)
  if child == root { return }

  @nodes[root].blob = @nodes[root].blob.joined(@nodes[child].blob)
  @nodes[child].parent = root
}

pub fn Forest.find_root(edit self, start: Int) -> Int {
  var node = start
  while @nodes[node].parent != node {
    // Halving the path keeps a comb with thousands of teeth from taking quadratic time.
    @nodes[node].parent = @nodes[@nodes[node].parent].parent
    node = @nodes[node].parent
  }

  node
}
