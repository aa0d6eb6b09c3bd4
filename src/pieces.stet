// Compares each sample of a ring with those beside it. Water changes gently from pixel to pixel,
// however its light curves, so gentle steps join it into large pieces. A stray, or a clump of them,
// is a small piece with sharp steps around it.

import graph { UnionFind }
import ./water { Sample, ring_limit }

// Joins two samples that share a side, by their indexes. Its size is in the colour where they
// differ most.
pub data Step { from: Size, to: Size, size: u16 }

pub spec fn are_among(steps: [Step], count: Int) -> Bool {
  every step in steps { step.from < count and step.to < count }
}

// Returns all of the steps between samples that are in the order of their rows and columns.
pub fn steps_in(ring: [Sample]) -> List<Step> {
  claim never panics
  claim are_among(result, ring.size)

  var steps = List<Step>(), above = 0
  steps.reserve(2 * ring.size)
  for to in 1..ring.size {
    Sample { x, y, .. } = ring[to]
    while above < to - 1 and (ring[above].y, ring[above].x) < (y - 1, x) { above += 1 }
    if (ring[above].x, ring[above].y) == (x, y - 1) { steps.push(step_between(ring, above, to)) }
    if (ring[to - 1].x, ring[to - 1].y) == (x - 1, y) { steps.push(step_between(ring, to - 1, to)) }
  }

  steps
}

inline fn step_between(ring: [Sample], from: Size, to: Size) -> Step {
  var size = u16(0)
  for colour, level in ring[from].colour {
    other = ring[to].colour[colour]
    size = max(size, max(level, other) - min(level, other))
  }

  Step { from, to, size }
}

// Joins some samples into pieces by the steps up to `gentle`. Returns whether each is in a piece of
// no more than a twentieth of them, whose steps to pieces that are at least as large are over
// `sharp` on average.
pub fn are_cut_off(count: Size, steps: [Step], gentle: F64, sharp: F64) -> List<Bool> {
  proved require count <= ring_limit and are_among(steps, count)
  claim never panics
  claim result.size == count

  var sets = UnionFind.new()
  for step in steps {
    if F64(step.size) <= gentle { _ = sets.union(step.from, step.to) }
  }

  pieces = List.filled_by(count, index => sets.find(index))
  var sizes = List.filled(count, 0), excess = List.filled(count, 0.0)
  for piece in pieces { sizes[piece] += 1 }
  for step in steps {
    (first, second) = (pieces[step.from], pieces[step.to])

    // The middle of a mottled clump may border on nothing larger, so its own sharp steps count too.
    if first == second and F64(step.size) <= sharp { continue }
    if sizes[first] <= sizes[second] { excess[first] += F64(step.size) - sharp }
    if sizes[second] <= sizes[first] { excess[second] += F64(step.size) - sharp }
  }

  pieces.map(piece => sizes[piece] <= count / 20 and excess[piece] > 0.0)
}
