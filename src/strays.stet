// Takes the strays out of a ring. A stray differs from the water at its place by 16 levels or more
// in some colour, as a tiny particle or the tip of a fin does. A fill would copy it as grain.
//
// Most water lies on a plane, which shows a stray even in grain or on a lone scrap of the ring.
// Where the light curves, no plane fits, and only the water beside a stray can show it.

import sorted
import ./photo { Format }
import ./pieces { Step, are_cut_off, steps_in }
import ./planes { Centre, Extremes, Planes }
import ./water { Sample, ring_limit }

// Levels are whole, so smooth water can be nearly a level from its plane, and a stray just over 15.
const stray_distance = 15.01

// A sample that's this close to the water is never taken for a stray.
const safe_distance = stray_distance / 2.0

// Even in grain, some step from a stray to the water beside it is larger than this.
const safe_step = 10

// Returns the samples in their order, less the strays if those are a twentieth of them or less.
pub fn without_strays(samples: [Sample], format: Format) -> List<Sample> {
  require not samples.is_empty()
  proved require samples.size <= ring_limit
    and every sample in samples { format.can_hold(sample.colour) }
  claim never panics
  claim 0 < result.size <= samples.size and every sample in result { samples.has(sample) }

  if is_plainly_clear(samples, format, span: safe_step) { return copy samples }

  is_far = are_far_from_planes(samples, format)
  is_stray = with_strays_in_curved_light(in_levels(samples, format), is_far) else is_far
  leave_out(samples, (index, _) => is_stray[index])
}

fn in_levels(samples: [Sample], format: Format) -> List<Sample> {
  proved require every sample in samples { format.can_hold(sample.colour) }

  samples.map(sample => {
    [red, green, blue] = format.levels(sample.colour)
    Sample { ..sample, colour: [red, green, blue] }
  })
}

// Adds the samples that are strays by the water beside them to those that are far from the planes.
// Returns none if there are no such strays, or so many that they're texture, or if the light is
// flat, so that the planes can tell.
fn with_strays_in_curved_light(ring: [Sample], is_far: [Bool]) -> List<Bool>? {
  proved require 0 < ring.size <= ring_limit and is_far.size == ring.size
  claim never panics
  claim if result is some(flags) { flags.size == ring.size and flags.has(false) }

  steps = steps_in(ring)
  if steps.all(step => step.size <= safe_step) { return none }

  // A stray can't be told from grain that's as coarse as it is.
  grain = usual_step(steps)
  sharp = max(2.0 * grain, safe_distance)
  sharp_steps = steps.count(step => F64(step.size) > sharp)
  if grain > stray_distance or sharp_steps == 0 { return none }

  // Water that's shut in by strays is cut off too, so this allows for as much of it again. In a
  // ragged ring there can be more, but then the sharp steps are still too few for texture.
  is_apart = are_cut_off(ring.size, steps, gentle: max(grain, safe_distance), sharp: sharp)
  most = if sharp_steps <= steps.size / 8 { ring.size / 4 } else { ring.size / 10 }
  if not 0 < is_apart.count(flag => flag) <= most { return none }

  is_stray = List.filled_by(ring.size, index => is_far[index] or is_apart[index])
  if not is_stray.has(false) { return none }

  water = leave_out(ring, (index, _) => is_stray[index])
  planes = Planes.fit(water)
  if light_curves(water, planes) { return is_stray }

  // The water that shows the curve may have been left out too. Then the planes have missed a stray,
  // unless they kept it as texture.
  was_missed = steps.any(step => {
    F64(step.size) > max(stray_distance, 3.0 * grain)
      and not is_far[step.from]
      and not is_far[step.to]
  })

  apart = leave_out(ring, (index, _) => not is_apart[index])
  strays = apart.count(sample => distance_from(planes, sample) > stray_distance)
  if was_missed and strays <= ring.size / 20 { is_stray } else { none }
}

// A twentieth of strays can't make a quarter of the steps, so this is one of the water's own.
fn usual_step(steps: [Step]) -> F64 {
  proved require steps.size > 0

  cutoff(steps.map(step => F64(step.size)), one_in: 4)
}

// Returns whether some water is farther from its planes than its grain can explain.
fn light_curves(water: [Sample], planes: Planes) -> Bool {
  proved require water.size <= ring_limit
  claim never panics

  steps = steps_in(water)
  if steps.is_empty() { return false }
  grain = usual_step(steps)

  // A beam may be too narrow to sway a mean.
  if water.any(sample => distance_from(planes, sample) > 2.0 * grain + 3.0) { return true }

  // Grain takes two neighbours to opposite sides of a plane as often as to the same side. So the
  // mean of this product is about 0 for grain, and for a curve it's the square of its height.
  var totals = [0.0; 3]
  for step in steps {
    (from, to) = (heights_above(planes, water[step.from]), heights_above(planes, water[step.to]))
    for colour in 0..3 { totals[colour] += from[colour] * to[colour] }
  }

  // Rounding to whole levels adds a little to the mean, and so can chance if the steps are few.
  count = F64(steps.size)
  totals.any(total => total / count > 0.5 + 1.6 * grain * grain / count.sqrt())
}

inline fn heights_above(planes: Planes, sample: Sample) -> [F64; 3] {
  offset = planes.centre.offset_to(sample.x, sample.y)
  var heights = [0.0; 3]
  for colour, plane in planes.colours {
    heights[colour] = F64(sample.colour[colour]) - plane.at(offset)
  }

  heights
}

// Returns whether each sample is a stray by the water's planes. No more than a twentieth are.
fn are_far_from_planes(samples: [Sample], format: Format) -> List<Bool> {
  proved require 0 < samples.size <= ring_limit
    and every sample in samples { format.can_hold(sample.colour) }
  claim never panics
  claim result.size == samples.size and result.has(false)

  // On a gradient, the water under a stray can be a little beyond all the rest, so this allows 13.
  if is_plainly_clear(samples, format, span: 13) { return List.filled(samples.size, false) }

  ring = in_levels(samples, format)
  planes = fit_water(ring)
  spread = spread_from(planes, ring)

  // Here more than a twentieth are strays, even if the planes are 2 levels off. So it's texture.
  if spread > 18.0 { return List.filled(ring.size, false) }

  // The water's own grain reaches about this far from the planes.
  grain = 1.5 * spread

  // Grain can bring a stray nearer to the planes, and make them miss by as much again. Such a
  // near stray has to be clear of the grain too, or the fill would lose some.
  limit = max(stray_distance - 2.0 * grain, grain).clamp(safe_distance, stray_distance)
  ring.map(sample => {
    // Planes that were fitted to one side of a grainy ring can miss the water on the other.
    doubt = min(grain, safe_distance) * (1.0 + planes.leverage(sample.x, sample.y)).sqrt()
    distance = distance_from(planes, sample)
    distance > spread and distance > limit and distance > doubt
  })
}

// Most rings span too few levels to hold a stray, and this saves searching them. But if the ring is
// lopsided, the water under a stray can be far beyond all the rest.
fn is_plainly_clear(samples: [Sample], format: Format, span: Int) -> Bool {
  proved require 0 < samples.size <= ring_limit
    and every sample in samples { format.can_hold(sample.colour) }
  claim never panics

  extremes = Extremes.of(samples)
  (darkest, brightest) = (format.levels(extremes.darkest), format.levels(extremes.brightest))
  darkest == brightest
    or [0, 1, 2].all(colour => brightest[colour] - darkest[colour] <= span)
      and not is_lopsided(samples)
}

// Returns whether some samples lie much farther out than most, as they do on a scrap of the ring
// that other dots have cut off. Those have a large say in a plane's slope.
fn is_lopsided(samples: [Sample]) -> Bool {
  proved require samples.size <= ring_limit
  claim never panics

  centre = Centre.of(samples)
  mean = samples.sum(sample => remoteness(sample, centre)) / F64(samples.size)
  samples.any(sample => remoteness(sample, centre) > 2.0 * mean)
}

// Returns the square of the number of pixels from the centre.
fn remoteness(sample: Sample, centre: Centre) -> F64 {
  offset = centre.offset_to(sample.x, sample.y)
  offset.x * offset.x + offset.y * offset.y
}

// Returns the planes of the water alone. Strays would pull a plane towards themselves and hide, but
// they can't move a median, so this starts from the samples that are near that.
fn fit_water(ring: [Sample]) -> Planes {
  proved require 0 < ring.size <= ring_limit
  claim never panics

  medians = [median(ring, 0), median(ring, 1), median(ring, 2)]
  near = nearest(ring, one_in: 20, distance_of: sample => {
    colour_distance(sample, colour => medians[colour])
  })

  if not is_lopsided(ring) { return refine(ring, near) }

  // On a gradient, what's far out may be strays that match the median, or water that doesn't. So
  // this tries both without it and with it.
  centre = Centre.of(near)
  central = nearest(near, one_in: 4, distance_of: sample => remoteness(sample, centre))
  without = refine(ring, central)
  with_all = refine(ring, ring)

  // Planes that reach a far stray can be nearer to the worst grain, but they leave the usual water.
  is_better = spread_from(with_all, ring) < spread_from(without, ring)
    and median_distance(with_all, ring) <= 2.0 * median_distance(without, ring) + 1.0
  if is_better { with_all } else { without }
}

fn median_distance(planes: Planes, ring: [Sample]) -> F64 {
  proved require ring.size > 0
  claim never panics

  cutoff(ring.map(sample => distance_from(planes, sample)), one_in: 2)
}

// Fits planes to a guess at the water, and then twice more to what's near the last ones.
fn refine(ring: [Sample], guess: [Sample]) -> Planes {
  proved require 0 < ring.size <= ring_limit and guess.size <= ring_limit
  claim never panics

  var planes = Planes.fit(guess)
  for _ in 0..2 {
    // Leaving out grain that's safe would only tilt the planes farther from it.
    limit = max(spread_from(planes, ring), safe_distance)
    planes = Planes.fit(ring.filter(sample => distance_from(planes, sample) <= limit))
  }

  planes
}

// Returns the distance that all but a twentieth of the ring is within.
fn spread_from(planes: Planes, ring: [Sample]) -> F64 {
  proved require ring.size > 0
  claim never panics
  claim any sample in ring { identical(distance_from(planes, sample), result) }

  cutoff(ring.map(sample => distance_from(planes, sample)), one_in: 20)
}

fn median(ring: [Sample], colour: Int) -> F64 {
  proved require ring.size > 0 and 0 <= colour < 3
  claim never panics

  cutoff(ring.map(sample => F64(sample.colour[colour])), one_in: 2)
}

fn distance_from(planes: Planes, sample: Sample) -> F64 {
  offset = planes.centre.offset_to(sample.x, sample.y)
  colour_distance(sample, colour => planes.colours[colour].at(offset))
}

// Returns how far a sample is from the water, in the colour where it's farthest.
fn colour_distance(sample: Sample, water_level: fn(Int) -> F64) -> F64 {
  var farthest = 0.0
  for colour, level in sample.colour {
    farthest = max(farthest, (F64(level) - water_level(colour)).abs())
  }

  farthest
}

// Leaves out the farthest one in so many of the samples.
fn nearest(samples: [Sample], one_in: Int, distance_of: fn(Sample) -> F64) -> List<Sample> {
  proved require samples.size > 0 and one_in > 1
  claim 0 < result.size <= samples.size

  distances = samples.map(distance_of)
  limit = cutoff(distances, one_in)
  leave_out(samples, (index, _) => distances[index] > limit)
}

// Returns the least of the values that no more than one in so many of them exceed. None may be
// negative, since they're ranked by their bits. The prover can't follow select_nth on floats.
fn cutoff(values: [F64], one_in: Int) -> F64 {
  proved require values.size > 0 and one_in > 1
  claim never panics
  claim any value in values { identical(value, result) }

  var bits = values.map(value => value.bits())
  rank = values.size / one_in
  sorted.select_nth(edit bits, rank, (a, b) => a > b)
  F64.from_bits(bits[rank])
}

inline fn leave_out(samples: [Sample], is_left_out: fn(Int, Sample) -> Bool) -> List<Sample> {
  var kept = List<Sample>()
  kept.reserve(samples.size)
  for index, sample in samples {
    invariant kept.size <= index and every each in kept { samples.has(each) }
    invariant kept.size > 0 or every done in 0..index { is_left_out(done, samples[done]) }

    if not is_left_out(index, sample) { kept.push(sample) }
  }

  kept
}
