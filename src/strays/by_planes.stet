// Finds strays by their distance from the planes that fit the water. That shows a stray even in
// grain or on a lone scrap of the ring, so long as the light is flat or sloping.

import ../planes { Centre, Planes, colour_distance }
import ../water { Sample, ring_limit }
import ./limits { safe_distance, stray_distance, strays_one_in }
import ./ranks { cutoff, median, nearest }

// Beyond this spread there are too many strays, even if the planes are 2 levels off.
const texture_spread = 18.0

// The spread of normal grain is 2 standard deviations, and nearly all of it is within 3.
const reach_per_spread = 1.5

// All of a whole ring is about equally remote. A sample is far out at this many times the mean.
const far_out_ratio = 2.0

// A first fit to a lopsided ring leaves out the most remote one in this many of its samples.
const remote_one_in = 4

const refits = 2

// Returns whether each sample is far enough from the planes to be a stray. No more than a twentieth
// are.
pub fn search(ring: [Sample]) -> List<Bool> {
  proved require 0 < ring.size <= ring_limit
  claim never panics
  claim result.size == ring.size and result.has(false)

  planes = fit_water(ring)
  spread = spread_from(planes, ring)
  if spread > texture_spread { return List.filled(ring.size, false) }

  // Grain can bring a stray nearer to the planes, and make them miss by as much again. Such a
  // near stray has to be clear of the grain too, or the fill would lose some.
  grain_reach = reach_per_spread * spread
  limit = max(stray_distance - 2.0 * grain_reach, grain_reach).clamp(safe_distance, stray_distance)
  ring.map(sample => {
    // Planes that were fitted to one side of a grainy ring can miss the water on the other.
    doubt = min(grain_reach, safe_distance) * (1.0 + planes.leverage(sample.x, sample.y)).sqrt()
    distance = planes.distance_to(sample)
    distance > spread and distance > limit and distance > doubt
  })
}

// Returns the distance that all but a twentieth of the ring is within.
fn spread_from(planes: Planes, ring: [Sample]) -> F64 {
  proved require ring.size > 0
  claim never panics
  claim any sample in ring { identical(planes.distance_to(sample), result) }

  cutoff(ring.map(sample => planes.distance_to(sample)), strays_one_in)
}

// Returns the planes of the water alone. Strays would pull a plane towards themselves and hide, but
// they can't move a median, so this starts from the samples that are near that.
fn fit_water(ring: [Sample]) -> Planes {
  proved require 0 < ring.size <= ring_limit
  claim never panics

  medians = [median_level(ring, 0), median_level(ring, 1), median_level(ring, 2)]
  near = nearest(ring, strays_one_in, sample => colour_distance(sample, colour => medians[colour]))
  if not is_lopsided(ring) { return refine(ring, near) }

  // On a gradient, what's far out may be strays that match the median, or water that doesn't. So
  // this tries both without it and with it.
  centre = Centre.of(near)
  without = refine(ring, nearest(near, remote_one_in, sample => remoteness(sample, centre)))
  with_all = refine(ring, ring)
  if fits_better(with_all, than: without, ring: ring) { with_all } else { without }
}

// Fits planes to a guess at the water, and then again to what's near the last ones.
fn refine(ring: [Sample], guess: [Sample]) -> Planes {
  proved require 0 < ring.size <= ring_limit and guess.size <= ring_limit
  claim never panics

  var planes = Planes.fit(guess)
  for _ in 0..refits {
    // Leaving out grain that's safe would only tilt the planes farther from it.
    limit = max(spread_from(planes, ring), safe_distance)
    planes = Planes.fit(ring.filter(sample => planes.distance_to(sample) <= limit))
  }

  planes
}

// Planes that reach a far stray can be nearer to the worst grain, but they leave the usual water.
// So they may be no more than twice as far from that, and a level for rounding.
fn fits_better(planes: Planes, than: Planes, ring: [Sample]) -> Bool {
  proved require ring.size > 0
  claim never panics

  spread_from(planes, ring) < spread_from(than, ring)
    and median_distance(planes, ring) <= 2.0 * median_distance(than, ring) + 1.0
}

fn median_distance(planes: Planes, ring: [Sample]) -> F64 {
  proved require ring.size > 0
  claim never panics

  median(ring.map(sample => planes.distance_to(sample)))
}

fn median_level(ring: [Sample], colour: Int) -> F64 {
  proved require ring.size > 0 and 0 <= colour < 3
  claim never panics

  median(ring.map(sample => F64(sample.colour[colour])))
}

// Returns whether some samples lie much farther out than most, as they do on a scrap of the ring
// that other dots have cut off. Those have a large say in a plane's slope.
pub fn is_lopsided(samples: [Sample]) -> Bool {
  proved require samples.size <= ring_limit
  claim never panics

  centre = Centre.of(samples)
  mean = samples.sum(sample => remoteness(sample, centre)) / F64(samples.size)
  samples.any(sample => remoteness(sample, centre) > far_out_ratio * mean)
}

// Returns the square of the number of pixels from the centre.
fn remoteness(sample: Sample, centre: Centre) -> F64 {
  offset = centre.offset_to(sample.x, sample.y)
  offset.x * offset.x + offset.y * offset.y
}
