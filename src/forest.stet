// A union-find forest of blobs. Each node begins as a part of a blob, and parts are merged as
// they're found to touch.

import ./blobs { Blob, Pixel, are_apart, meet }

// A root is its own parent, and only a root's blob is up to date.
pub data Node { blob: Blob, parent: Int }

pub type Forest {
  pub readonly nodes: List<Node> = [],
  // For each node, the pixels that it was added with, and the root that its parents lead to.
  pub readonly parts: ProofOnly<List<List<Pixel>>> = proof_only([]),
  pub readonly roots: ProofOnly<List<Int>> = proof_only([]),
}
  claim @parts.size == @nodes.size and @roots.size == @nodes.size
  claim every root in @roots { 0 <= root < @nodes.size and @roots[root] == root }
  claim every index, node in @nodes {
    0 <= node.parent < @nodes.size
      and @roots[node.parent] == @roots[index]
      and (node.parent == index) == (@roots[index] == index)
  }
  // Blobs grow on the way up, so there's no cycle.
  claim every index, node in @nodes {
    node.parent == index or node.blob.area < @nodes[node.parent].blob.area
  }
  // A root's blob is just the parts below it, and no pixel is in two parts.
  claim every index, part in @parts {
    every pixel in part { @nodes[@roots[index]].blob.pixels.has(pixel) }
  }
  claim every root, node in @nodes {
    node.parent != root or every pixel in node.blob.pixels {
      any index, part in @parts { @roots[index] == root and part.has(pixel) }
    }
  }
  claim every first in 0..@parts.size {
    every second in 0..@parts.size { first == second or are_apart(@parts[first], @parts[second]) }
  }

// Returns the pixels of the blob that a node has been merged into.
pub spec fn Forest.shape_of(self, index: Int) -> [Pixel] {
  if 0 <= index < @nodes.size { @nodes[@roots[index]].blob.pixels } else { [] }
}

pub proof fn shapes_are_apart(forest: Forest, first: Int, second: Int) {
  require 0 <= first < forest.nodes.size, 0 <= second < forest.nodes.size
  require forest.roots[first] != forest.roots[second]
  claim are_apart(forest.shape_of(first), forest.shape_of(second))
}

pub fn Forest.new() -> Forest { Forest {} }

// Adds a root, and returns its index.
pub fn Forest.add(edit self, blob: Blob) -> Int {
  proved require every part in @parts { are_apart(part, blob.pixels) }
  claim never panics
  claim result == old @nodes.size
  claim @parts == old @parts + [blob.pixels] and @roots == old @roots + [result]

  node = @nodes.size
  @nodes.push(Node { blob, parent: node })
  @parts = proof_only(@parts + [blob.pixels])
  @roots = proof_only(@roots + [node])
  node
}

// Merges the blobs of two nodes.
pub fn Forest.merge(edit self, first: Int, second: Int) {
  proved require 0 <= first < @nodes.size and 0 <= second < @nodes.size
  proved require meet(@parts[first], @parts[second])
  claim never panics
  claim @parts == old @parts
  claim every index, root in old @roots {
    @roots[index] == if root == (old @roots)[first] { (old @roots)[second] } else { root }
  }

  child = @find_root(first)
  root = @find_root(second)
  if child == root { return }

  prove every pixel in @parts[first] { @nodes[child].blob.pixels.has(pixel) }
  prove every pixel in @parts[second] { @nodes[root].blob.pixels.has(pixel) }
  @nodes[root].blob = @nodes[root].blob.joined(@nodes[child].blob)
  @nodes[child].parent = root
  @roots = proof_only(@roots.map(each => if each == child { root } else { each }))
}

pub fn Forest.find_root(edit self, start: Int) -> Int {
  proved require 0 <= start < @nodes.size
  claim never panics
  claim terminates
  claim result == @roots[start] and @roots == old @roots and @parts == old @parts
  claim every index, node in @nodes { identical(node.blob, (old @nodes)[index].blob) }

  var node = start
  while @nodes[node].parent != node {
    invariant 0 <= node < @nodes.size and @roots[node] == @roots[start]
    invariant @nodes.size == old @nodes.size
    invariant every index, each in @nodes { identical(each.blob, (old @nodes)[index].blob) }
    invariant every index, each in @nodes {
      0 <= each.parent < @nodes.size
        and @roots[each.parent] == @roots[index]
        and (each.parent == index) == (@roots[index] == index)
        and (each.parent == index or each.blob.area < @nodes[each.parent].blob.area)
    }

    decreases (1 << 64) - @nodes[node].blob.area

    // Halving the path keeps a comb with thousands of teeth from taking quadratic time.
    @nodes[node].parent = @nodes[@nodes[node].parent].parent
    node = @nodes[node].parent
  }

  node
}
