// Measures how a ring changes from each sample to those beside it.

import ../water { Sample }
import ./ranks { cutoff }

// Joins two samples that share a side, by their indexes. Its size is in the colour where they
// differ most.
pub data Step { from: Size, to: Size, size: u16 }

pub spec fn are_among(steps: [Step], count: Int) -> Bool {
  every step in steps { step.from < count and step.to < count }
}

// Returns all of the steps between samples that are in the order of their rows and columns.
pub fn steps_in(ring: [Sample]) -> List<Step> {
  claim never panics
  claim are_among(result, ring.size)

  var steps = List<Step>(), above = 0
  steps.reserve(2 * ring.size)
  for to in 1..ring.size {
    Sample { x, y, .. } = ring[to]
    while above < to - 1 and (ring[above].y, ring[above].x) < (y - 1, x) { above += 1 }
    if (ring[above].x, ring[above].y) == (x, y - 1) { steps.push(step_between(ring, above, to)) }
    if (ring[to - 1].x, ring[to - 1].y) == (x - 1, y) { steps.push(step_between(ring, to - 1, to)) }
  }

  steps
}

inline fn step_between(ring: [Sample], from: Size, to: Size) -> Step {
  var size = u16(0)
  for colour, level in ring[from].colour {
    other = ring[to].colour[colour]
    size = max(size, max(level, other) - min(level, other))
  }

  Step { from, to, size }
}

// Returns the size that all but a quarter of the steps are within. Strays can't make that many, so
// it's one of the water's own. In normal grain, it's about 1.6 standard deviations.
pub fn usual_size(steps: [Step]) -> F64 {
  proved require steps.size > 0

  cutoff(steps.map(step => F64(step.size)), one_in: 4)
}
