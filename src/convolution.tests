// The slow and plain way.
fn plain_convolution(signal: [F32], kernel: [F64]) -> List<F64> {
  var sums = List.filled(signal.size + kernel.size - 1, 0.0)
  for start, sample in signal {
    for lag, weight in kernel { sums[start + lag] += F64(sample) * weight }
  }

  sums
}

fn expect_plain_result(signal: [F32], kernel: [F64]) {
  (found, expected) = (convolve(signal, kernel), plain_convolution(signal, kernel))
  expect found.size == expected.size
  for i, sample in found {
    expect F64(sample).is_near(expected[i], 1e-7 * expected[i].abs() + 1e-8)
  }
}

test "a convolution is the plain sum of shifted kernels" (
  signal: List<i8>,
  first: i8,
  rest: List<i8>,
) {
  expect_plain_result(signal.map(x => F32(x)), ([first] + rest).map(x => F64(x)))
}

test "no sample is lost or doubled where two blocks meet" {
  (signal_size, kernel_size) = (each(0, 1, 8, 9, 10, 1000), each(1, 2, 7, 8, 9, 300))
  expect_plain_result(
    List.filled_by(signal_size, i => F32(i * i % 17 + 1)),
    List.filled_by(kernel_size, i => F64(i * i % 13 - 5)),
  )
}

test "silence stays exactly silent" {
  expect convolve(List.filled(each(0, 50), F32(0)), [0.3, -7.0, 0.1]).all(sample => sample == 0.0)
}

test "a kernel's gain for each tone is that of a plain sum" (kernel: List<i8>) {
  gains = tone_gains(kernel.map(x => F64(x)))
  for tone, gain in gains {
    var real = 0.0, imaginary = 0.0
    for i, weight in kernel {
      phase = pi * F64(i * tone) / F64(gains.size - 1)
      real += F64(weight) * phase.cos()
      imaginary += F64(weight) * phase.sin()
    }

    expect gain.is_near(real.hypot(imaginary), 1e-6)
  }
}
