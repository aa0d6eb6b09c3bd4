// Ranks values, and leaves samples out.

import sorted
import ../water { Sample }

// Returns the least of the values that no more than one in so many of them exceed. None may be
// negative, since they're ranked by their bits. The prover can't follow select_nth on floats.
pub fn cutoff(values: [F64], one_in: Int) -> F64 {
  proved require values.size > 0 and one_in > 1
  claim never panics
  claim any value in values { identical(value, result) }

  var bits = values.map(value => value.bits())
  rank = values.size / one_in
  sorted.select_nth(edit bits, rank, (a, b) => a > b)
  F64.from_bits(bits[rank])
}

pub fn median(values: [F64]) -> F64 {
  proved require values.size > 0
  claim never panics

  cutoff(values, one_in: 2)
}

// Leaves out the farthest one in so many of the samples.
pub fn nearest(samples: [Sample], one_in: Int, distance_of: fn(Sample) -> F64) -> List<Sample> {
  proved require samples.size > 0 and one_in > 1
  claim 0 < result.size <= samples.size

  distances = samples.map(distance_of)
  limit = cutoff(distances, one_in)
  leave_out(samples, (index, _) => distances[index] > limit)
}

pub inline fn leave_out(samples: [Sample], is_left_out: fn(Int, Sample) -> Bool) -> List<Sample> {
  var kept = List<Sample>()
  kept.reserve(samples.size)
  for index, sample in samples {
    if not is_left_out(index, sample) { kept.push(sample) }
  }

  kept
}
