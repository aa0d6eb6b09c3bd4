// Tells light that curves, as in a beam, a ripple or a haze, from light that's flat or sloping.

import ../planes { Planes }
import ../water { Sample, ring_limit }
import ./steps { Step, are_among, steps_in, usual_size }

// Normal grain stays within this many usual steps of its planes, which is 3 standard deviations.
const reach_per_step = 2.0

// Rounding and a poor fit may take flat water this many levels farther.
const reach_margin = 3.0

// Rounding to whole levels can add this much to the mean product of two neighbours' heights.
const rounding_product = 0.5

// So can chance, by this times the usual step's square, over the root of the number of steps. In
// normal grain that's 4 standard errors.
const chance_product = 1.6

// Returns whether some water is farther from its planes than its grain can explain.
pub fn curves(water: [Sample], planes: Planes) -> Bool {
  proved require water.size <= ring_limit
  claim never panics

  steps = steps_in(water)
  if steps.is_empty() { return false }
  usual_step = usual_size(steps)

  // A beam may be too narrow to sway a mean.
  water.any(sample => planes.distance_to(sample) > reach_per_step * usual_step + reach_margin)
    or curves_broadly(water, planes, steps, usual_step)
}

// Grain takes two neighbours to opposite sides of a plane as often as to the same side. So the mean
// product of their heights is about 0 for grain, and for a curve it's the square of its height.
fn curves_broadly(water: [Sample], planes: Planes, steps: [Step], usual_step: F64) -> Bool {
  proved require are_among(steps, water.size)
  claim never panics

  var totals = [0.0; 3]
  for step in steps {
    (from, to) = (planes.heights_of(water[step.from]), planes.heights_of(water[step.to]))
    for colour in 0..3 { totals[colour] += from[colour] * to[colour] }
  }

  count = F64(steps.size)
  limit = rounding_product + chance_product * usual_step * usual_step / count.sqrt()
  totals.any(total => total / count > limit)
}
