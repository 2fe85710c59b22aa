// Small tools for sampled sound, which know nothing of theaters.

import math { pi }

// Returns the sum of the samples within `reach` of a place, which needn't be whole. Each is
// weighted by how far that place is after it. There's silence before the first sample and after the
// last.
pub inline fn weighted_sum(samples: [F32], place: F64, reach: F64, weight: fn(F64) -> F64) -> F64 {
  from = (place - reach).ceil().to_int_clamped(0, samples.size)
  to = (place + reach).ceil().to_int_clamped(0, samples.size)
  var sum = 0.0
  for i in from..to { sum += F64(samples[i]) * weight(place - F64(i)) }
  sum
}

// Replaces each value by the sum of those up to it.
pub fn accumulate(edit values: [F64]) {
  var sum = 0.0
  for edit value in values {
    sum += value
    value = sum
  }
}

// Takes out what's below a cutoff, in cycles per sample, by 12 dB an octave. It's a Butterworth
// filter of the second order, so no result depends on a later value.
pub fn high_pass(edit values: [F64], cutoff: F64) {
  k = (pi * cutoff).tan()
  feedback = F64.sqrt(2.0) + k

  // These two integrate the result, once and twice, by trapezoids.
  var once = 0.0, twice = 0.0
  for edit value in values {
    value = (value - feedback * once - twice) / (1.0 + feedback * k)
    twice += 2.0 * k * (once + k * value)
    once += 2.0 * k * value
  }
}

// Fades the last values to nothing, over this many of them.
pub fn fade_out(edit values: [F64], length: Size) {
  size = values.size
  for i in max(size - length, 0)..size {
    values[i] *= (pi / 2.0 * F64(size - 1 - i) / F64(length)).sin().powi(2)
  }
}
