import math { tau }

test "a weighted sum takes the samples within reach, and silence past the ends" {
  samples = [F32(1), 10.0, 100.0, 1000.0]
  (place, expected) = each((1.5, 110.0), (-0.5, 1.0), (3.5, 1000.0), (-9.0, 0.0), (1e30, 0.0))
  expect weighted_sum(samples, place, 1.0, _ => 1.0) == expected
  expect weighted_sum(samples, 1.25, 1.0, after => after) == 2.5 - 75.0
}

test "accumulating gives running sums" {
  var values: List<F64> = [1.0, 2.0, -4.0]
  accumulate(edit values)
  expect values == [1.0, 3.0, -1.0]
}

test "a high pass is 3 dB down at its cutoff, and falls by 12 dB an octave" {
  (cycles, gain) = each((0.0, 0.0), (0.0025, 0.0624), (0.005, 0.2425), (0.01, 0.7071), (0.1, 1.0))
  var values = List.filled_by(2000, i => (tau * cycles * F64(i)).cos())
  high_pass(edit values, 0.01)
  height = (2.0 * values[1600..].sum(value => value * value) / 400.0).sqrt()
  expect height.is_near(gain, 0.001)
}

test "a fade ends at nothing, and leaves what's before it" {
  var values = List.filled(6, 2.0)
  fade_out(edit values, 4)
  for i, expected in [2.0, 2.0, 1.707, 1.0, 0.293, 0.0] {
    expect values[i].is_near(expected, 0.001)
  }
}
