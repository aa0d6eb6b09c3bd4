// Finds strays by the samples that are beside them. Water changes gently from pixel to pixel,
// however its light curves, so gentle steps join it into large pieces. A stray, or a clump of them,
// is a small piece with sharp steps around it.

import graph { UnionFind }
import ../water { Sample, ring_limit }
import ./limits { safe_distance, stray_distance, strays_one_in }
import ./steps { Step, are_among, steps_in, usual_size }

// Even in grain, some step from a stray to the water beside it is larger than this.
pub const safe_step = 10

// A step is sharp at this many times the usual one. Normal grain has one such step in 50.
const sharp_ratio = 2.0

// A step is too sharp for grain at this many times the usual one. Normal grain has one in 2,000.
const leap_ratio = 3.0

// A lone stray has 4 steps, and a ring has 5 for every 3 samples. So a twentieth of strays makes
// about one in this many of them sharp.
const sharp_one_in = 8

// At most one in this many samples may be cut off. Water that's shut in by strays is cut off with
// them, so this allows for as much of it again.
const cut_off_one_in = strays_one_in / 2

// In a ragged ring, a few strays can shut in more water than that.
const ragged_cut_off_one_in = 4

// What the search found, with the steps that it went by.
pub type CutOff {
  // Whether each sample is in a small piece with sharp steps around it.
  pub readonly flags: List<Bool>,
  steps: List<Step>,
  usual_step: F64,
}
  claim are_among(@steps, @flags.size)

// Returns none if nothing is cut off, or if so much is that it's texture.
pub fn search(ring: [Sample]) -> CutOff? {
  proved require ring.size <= ring_limit
  claim never panics
  claim if result is some(cut_off) { cut_off.flags.size == ring.size }

  steps = steps_in(ring)
  usual_step = try usual_step_beside_strays(steps)
  sharp = max(sharp_ratio * usual_step, safe_distance)
  sharp_count = steps.count(step => F64(step.size) > sharp)
  if sharp_count == 0 { return none }

  flags = are_cut_off(ring.size, steps, gentle: max(usual_step, safe_distance), sharp: sharp)
  has_few_strays = sharp_count <= steps.size / sharp_one_in
  most = ring.size / if has_few_strays { ragged_cut_off_one_in } else { cut_off_one_in }
  if 0 < flags.count(flag => flag) <= most { CutOff { flags, steps, usual_step } } else { none }
}

// Returns whether two samples that aren't left out have a step between them that only a stray or
// texture could make.
pub fn CutOff.has_leap_without(self, is_left_out: [Bool]) -> Bool {
  proved require is_left_out.size == @flags.size
  claim never panics

  leap = max(stray_distance, leap_ratio * @usual_step)
  @steps.any(step => {
    F64(step.size) > leap and not is_left_out[step.from] and not is_left_out[step.to]
  })
}

// Returns the water's usual step, or none if no stray could stand out from it. That's so if every
// step is safe, or if the grain is as coarse as a stray.
fn usual_step_beside_strays(steps: [Step]) -> F64? {
  if steps.all(step => step.size <= safe_step) { return none }

  usual_step = usual_size(steps)
  if usual_step > stray_distance { none } else { usual_step }
}

// Joins some samples into pieces by the steps up to `gentle`. Returns whether each is in a piece of
// no more than a twentieth of them, whose steps to pieces that are at least as large are over
// `sharp` on average.
fn are_cut_off(count: Size, steps: [Step], gentle: F64, sharp: F64) -> List<Bool> {
  proved require count <= ring_limit and are_among(steps, count)
  claim never panics
  claim result.size == count

  var sets = UnionFind.new()
  for step in steps {
    if F64(step.size) <= gentle { _ = sets.union(step.from, step.to) }
  }

  pieces = List.filled_by(count, index => sets.find(index))
  var sizes = List.filled(count, 0), excess = List.filled(count, 0.0)
  for piece in pieces { sizes[piece] += 1 }
  for step in steps {
    (first, second) = (pieces[step.from], pieces[step.to])

    // The middle of a mottled clump may border on nothing larger, so its own sharp steps count too.
    if first == second and F64(step.size) <= sharp { continue }
    if sizes[first] <= sizes[second] { excess[first] += F64(step.size) - sharp }
    if sizes[second] <= sizes[first] { excess[second] += F64(step.size) - sharp }
  }

  pieces.map(piece => sizes[piece] <= count / strays_one_in and excess[piece] > 0.0)
}
