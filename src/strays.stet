// Takes the strays out of a ring. A stray differs from the water at its place by 16 levels or more
// in some colour, as a tiny particle or the tip of a fin does. A fill would copy it as grain.
//
// Most water lies on a plane, which shows a stray even in grain or on a lone scrap of the ring.
// Where the light curves, no plane fits, and only the water beside a stray can show it.

import ./photo { Format }
import ./pieces { Step, are_cut_off, steps_in }
import ./planes { Extremes, Planes }
import ./strays/by_planes { is_lopsided }
import ./strays/limits { safe_distance, stray_distance }
import ./strays/ranks { cutoff, leave_out }
import ./water { Sample, ring_limit }

// Even in grain, some step from a stray to the water beside it is larger than this.
const safe_step = 10

// The planes find no stray in a ring whose levels span no more than this. It's short of a stray's
// distance, since on a gradient the water under a stray can be a little beyond all the rest.
const safe_span = 13

type Searches = neither | neighbours_only | both

// Returns the samples in their order, less the strays if those are a twentieth of them or less.
pub fn without_strays(samples: [Sample], format: Format) -> List<Sample> {
  require not samples.is_empty()
  proved require samples.size <= ring_limit
    and every sample in samples { format.can_hold(sample.colour) }
  claim never panics
  claim 0 < result.size <= samples.size and every sample in result { samples.has(sample) }

  searches = searches_for(samples, format)
  if searches == :neither { return copy samples }

  ring = in_levels(samples, format)
  is_far = if searches == :both { by_planes.search(ring) } else { List.filled(ring.size, false) }
  is_stray = with_strays_in_curved_light(ring, is_far) else is_far
  leave_out(samples, (index, _) => is_stray[index])
}

// Most rings span too few levels to hold a stray, and this saves searching them. But if the ring is
// lopsided, the water under a stray can be far beyond all the rest.
fn searches_for(samples: [Sample], format: Format) -> Searches {
  proved require 0 < samples.size <= ring_limit
    and every sample in samples { format.can_hold(sample.colour) }
  claim never panics

  extremes = Extremes.of(samples)
  (darkest, brightest) = (format.levels(extremes.darkest), format.levels(extremes.brightest))
  var span = 0
  for colour in 0..3 { span = max(span, Int(brightest[colour]) - darkest[colour]) }

  if span == 0 { return :neither }
  if span > safe_span or is_lopsided(samples) { return :both }
  if span > safe_step { :neighbours_only } else { :neither }
}

fn in_levels(samples: [Sample], format: Format) -> List<Sample> {
  proved require every sample in samples { format.can_hold(sample.colour) }

  samples.map(sample => {
    [red, green, blue] = format.levels(sample.colour)
    Sample { ..sample, colour: [red, green, blue] }
  })
}

// Adds the samples that are strays by the water beside them to those that are far from the planes.
// Returns none if there are no such strays, or so many that they're texture, or if the light is
// flat, so that the planes can tell.
fn with_strays_in_curved_light(ring: [Sample], is_far: [Bool]) -> List<Bool>? {
  proved require 0 < ring.size <= ring_limit and is_far.size == ring.size
  claim never panics
  claim if result is some(flags) { flags.size == ring.size and flags.has(false) }

  steps = steps_in(ring)
  if steps.all(step => step.size <= safe_step) { return none }

  // A stray can't be told from grain that's as coarse as it is.
  grain = usual_step(steps)
  sharp = max(2.0 * grain, safe_distance)
  sharp_steps = steps.count(step => F64(step.size) > sharp)
  if grain > stray_distance or sharp_steps == 0 { return none }

  // Water that's shut in by strays is cut off too, so this allows for as much of it again. In a
  // ragged ring there can be more, but then the sharp steps are still too few for texture.
  is_apart = are_cut_off(ring.size, steps, gentle: max(grain, safe_distance), sharp: sharp)
  most = if sharp_steps <= steps.size / 8 { ring.size / 4 } else { ring.size / 10 }
  if not 0 < is_apart.count(flag => flag) <= most { return none }

  is_stray = List.filled_by(ring.size, index => is_far[index] or is_apart[index])
  if not is_stray.has(false) { return none }

  water = leave_out(ring, (index, _) => is_stray[index])
  planes = Planes.fit(water)
  if light_curves(water, planes) { return is_stray }

  // The water that shows the curve may have been left out too. Then the planes have missed a stray,
  // unless they kept it as texture.
  was_missed = steps.any(step => {
    F64(step.size) > max(stray_distance, 3.0 * grain)
      and not is_far[step.from]
      and not is_far[step.to]
  })

  apart = leave_out(ring, (index, _) => not is_apart[index])
  strays = apart.count(sample => planes.distance_to(sample) > stray_distance)
  if was_missed and strays <= ring.size / 20 { is_stray } else { none }
}

// A twentieth of strays can't make a quarter of the steps, so this is one of the water's own.
fn usual_step(steps: [Step]) -> F64 {
  proved require steps.size > 0

  cutoff(steps.map(step => F64(step.size)), one_in: 4)
}

// Returns whether some water is farther from its planes than its grain can explain.
fn light_curves(water: [Sample], planes: Planes) -> Bool {
  proved require water.size <= ring_limit
  claim never panics

  steps = steps_in(water)
  if steps.is_empty() { return false }
  grain = usual_step(steps)

  // A beam may be too narrow to sway a mean.
  if water.any(sample => planes.distance_to(sample) > 2.0 * grain + 3.0) { return true }

  // Grain takes two neighbours to opposite sides of a plane as often as to the same side. So the
  // mean of this product is about 0 for grain, and for a curve it's the square of its height.
  var totals = [0.0; 3]
  for step in steps {
    (from, to) = (planes.heights_of(water[step.from]), planes.heights_of(water[step.to]))
    for colour in 0..3 { totals[colour] += from[colour] * to[colour] }
  }

  // Rounding to whole levels adds a little to the mean, and so can chance if the steps are few.
  count = F64(steps.size)
  totals.any(total => total / count > 0.5 + 1.6 * grain * grain / count.sqrt())
}
