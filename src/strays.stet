// Takes the strays out of a ring. A stray differs from the water at its place by 16 levels or more
// in some colour, as a tiny particle or the tip of a fin does. A fill would copy it as grain.
//
// There are two searches, and neither knows of the other. Most water lies on planes, and a stray is
// far from those. Where the light curves, no plane fits, and only its neighbours can show a stray.
// `combine` decides between them.
//
// The margins in strays/ are rules of thumb, and each says what it amounts to. After changing one,
// run fill.tests with `--for`. strays.tests has the rings that such runs have caught before.

import ./photo { Format }
import ./planes { Extremes, Planes }
import ./strays/by_neighbours { CutOff, safe_step }
import ./strays/by_planes { is_lopsided }
import ./strays/light
import ./strays/limits { stray_distance, strays_one_in }
import ./strays/ranks { leave_out }
import ./water { Sample, ring_limit }

// The planes find no stray in a ring whose levels span no more than this. It's short of a stray's
// distance, since on a gradient the water under a stray can be a little beyond all the rest.
const safe_span = 13

type Searches = neither | neighbours_only | both

// Returns the samples in their order, less the strays. The planes take out a twentieth of them at
// most. Where the light curves, up to a quarter more may go, with the water that strays shut in.
pub fn without_strays(samples: [Sample], format: Format) -> List<Sample> {
  require not samples.is_empty()
  proved require samples.size <= ring_limit
    and every sample in samples { format.can_hold(sample.colour) }
  claim never panics
  claim 0 < result.size <= samples.size and every sample in result { samples.has(sample) }

  searches = searches_for(samples, format)
  if searches == :neither { return copy samples }

  ring = in_levels(samples, format)
  is_far = if searches == :both { by_planes.search(ring) } else { List.filled(ring.size, false) }
  is_stray = combine(ring, is_far, by_neighbours.search(ring))
  leave_out(samples, (index, _) => is_stray[index])
}

// Most rings span too few levels to hold a stray, and this saves searching them. But if the ring is
// lopsided, the water under a stray can be far beyond all the rest.
fn searches_for(samples: [Sample], format: Format) -> Searches {
  proved require 0 < samples.size <= ring_limit
    and every sample in samples { format.can_hold(sample.colour) }
  claim never panics

  extremes = Extremes.of(samples)
  (darkest, brightest) = (format.levels(extremes.darkest), format.levels(extremes.brightest))
  var span = 0
  for colour in 0..3 { span = max(span, Int(brightest[colour]) - darkest[colour]) }

  if span == 0 { return :neither }
  if span > safe_span or is_lopsided(samples) { return :both }
  if span > safe_step { :neighbours_only } else { :neither }
}

fn in_levels(samples: [Sample], format: Format) -> List<Sample> {
  proved require every sample in samples { format.can_hold(sample.colour) }

  samples.map(sample => {
    [red, green, blue] = format.levels(sample.colour)
    Sample { ..sample, colour: [red, green, blue] }
  })
}

// Returns whether each sample is a stray. Those that are far from the planes always count. Those
// that are cut off from their neighbours count too, but only where the planes can't be trusted.
fn combine(ring: [Sample], take is_far: List<Bool>, found: CutOff?) -> List<Bool> {
  proved require ring.size <= ring_limit and is_far.size == ring.size and is_far.has(false)
  proved require if found is some(cut_off) { cut_off.flags.size == ring.size }
  claim never panics
  claim result.size == ring.size and result.has(false)

  cut_off = found else return is_far
  is_either = List.filled_by(ring.size, index => is_far[index] or cut_off.flags[index])
  water = leave_out(ring, (index, _) => is_either[index])
  planes = Planes.fit(water)
  planes_fail = light.curves(water, planes) or is_stray_missed(ring, planes, is_far, cut_off)

  // The two searches always leave most of a ring. The prover can't tell, so this tests for water.
  if planes_fail and is_either.has(false) { is_either } else { is_far }
}

// The water that shows a curve may have been left out with the strays. Then a leap remains where
// the planes missed a stray, unless there are so many that they kept them as texture.
fn is_stray_missed(ring: [Sample], planes: Planes, is_far: [Bool], cut_off: CutOff) -> Bool {
  proved require is_far.size == ring.size and cut_off.flags.size == ring.size
  claim never panics

  if not cut_off.has_leap_without(is_far) { return false }

  suspects = leave_out(ring, (index, _) => not cut_off.flags[index])
  suspects.count(sample => planes.distance_to(sample) > stray_distance) <= ring.size / strays_one_in
}
