// Convolves a signal with a kernel, a block at a time, by the fast Fourier transform.

import math { tau }

// Returns the sum of a copy of the kernel for each of the signal's samples, scaled by that sample
// and starting at its place.
pub fn convolve(signal: [F32], kernel: [F64]) -> List<F32> {
  proved require kernel.size > 0
  claim result.size == signal.size + kernel.size - 1

  overlap = kernel.size - 1
  var result = List.filled(signal.size + overlap, F32(0))
  if signal.is_empty() { return result }

  var size = 1
  while size < 2 * kernel.size { size *= 2 }

  turns = List.filled_by(size / 2, i => Complex.turned(-tau * F64(i) / F64(size)))
  var gains = List.filled_by(size, i => Complex { re: (kernel.get(i) else 0.0) / F64(size) })
  transform(edit gains, turns)

  // A transform wraps around, which spoils the first `overlap` results in each block. So each block
  // starts that much early. The signal is silent before its start and after its end.
  var start = 0
  while start < result.size {
    var block =
      List.filled_by(size, i => Complex { re: F64(signal.get(start - overlap + i) else 0.0) })
    transform(edit block, turns)
    for i, gain in gains { block[i] = block[i].times(gain) }
    transform_back(edit block, turns)

    count = min(size - overlap, result.size - start)
    for i in 0..count { result[start + i] = F32(block[overlap + i].re) }
    start += count
  }

  result
}

data Complex { re: F64, im: F64 = 0.0 }

fn Complex.turned(radians: F64) -> Complex { Complex { re: radians.cos(), im: radians.sin() } }

fn Complex.plus(self, other: Complex) -> Complex {
  Complex { re: @re + other.re, im: @im + other.im }
}

fn Complex.minus(self, other: Complex) -> Complex {
  Complex { re: @re - other.re, im: @im - other.im }
}

fn Complex.times(self, other: Complex) -> Complex {
  Complex { re: @re * other.re - @im * other.im, im: @re * other.im + @im * other.re }
}

fn Complex.conjugate(self) -> Complex { Complex { re: @re, im: -@im } }

// Replaces values, whose number is a power of two, by their spectrum. That's left in bit-reversed
// order, which is how `transform_back` takes it. `turns` has half a circle, in as many steps as
// half of the values.
fn transform(edit values: [Complex], turns: [Complex]) {
  var half = turns.size
  while half > 0 {
    each_pair(edit values, turns, half, (a, b, turn) => (a.plus(b), a.minus(b).times(turn)))
    half /= 2
  }
}

// Undoes `transform`, except that each value is multiplied by the number of them.
fn transform_back(edit values: [Complex], turns: [Complex]) {
  var half = 1
  while half <= turns.size {
    each_pair(edit values, turns, half, (a, b, turn) => {
      turned = b.times(turn.conjugate())
      (a.plus(turned), a.minus(turned))
    })

    half *= 2
  }
}

// Splits the values into runs, and mixes each value in a run's first half with its fellow in the
// second.
inline fn each_pair(
  edit values: [Complex],
  turns: [Complex],
  half: Size,
  mix: fn(Complex, Complex, Complex) -> (Complex, Complex),
) {
  proved require half > 0

  stride = turns.size / half
  var start = 0
  while start + 2 * half <= values.size {
    for i in 0..half {
      (low, high) = (start + i, start + half + i)
      (values[low], values[high]) = mix(values[low], values[high], turns[i * stride])
    }

    start += 2 * half
  }
}
