// Convolves a signal with a kernel, a block at a time, by the fast Fourier transform.

import math { pi }

// Returns the sum of a copy of the kernel for each of the signal's samples, scaled by that sample
// and starting at its place.
pub fn convolve(signal: [F32], kernel: [F64]) -> List<F32> {
  proved require kernel.size > 0
  claim result.size == signal.size + kernel.size - 1

  overlap = kernel.size - 1
  var result = List.filled(signal.size + overlap, F32(0))
  if signal.is_empty() { return result }

  turns = turns_for(kernel)
  size = 2 * turns.size
  gains = spectrum(kernel, turns)

  // A transform wraps around, which spoils the first `overlap` results in each block. So each block
  // starts that much early. The signal is silent before its start and after its end.
  var start = 0
  while start < result.size {
    var block =
      List.filled_by(size, i => Complex { re: F64(signal.get(start - overlap + i) else 0.0) })
    transform(edit block, turns)
    for i, gain in gains { block[i] = block[i].times(gain) }
    transform_back(edit block, turns)

    count = min(size - overlap, result.size - start)
    for i in 0..count { result[start + i] = F32(block[overlap + i].re / F64(size)) }
    start += count
  }

  result
}

// Returns the height at which a kernel passes a tone of height 1, for evenly spaced tones from 0 to
// half the rate. There are more of them than the kernel has samples.
pub fn tone_gains(kernel: [F64]) -> List<F64> {
  claim result.size > kernel.size

  turns = turns_for(kernel)
  values = spectrum(kernel, turns)

  // This counts upward with its bits reversed.
  var gains = List<F64>(), place = 0
  for _ in 0..turns.size + 1 {
    gains.push(values[place].re.hypot(values[place].im))
    var bit = turns.size
    while 0 < bit <= place {
      place -= bit
      bit /= 2
    }

    place += bit
  }

  gains
}

// Returns half a circle, in enough steps for a transform that's at least twice a kernel's size.
fn turns_for(kernel: [F64]) -> List<Complex> {
  claim result.size >= max(kernel.size, 1)

  var steps = 1
  while steps < kernel.size { steps *= 2 }

  List.filled_by(steps, i => Complex.turned(-pi * F64(i) / F64(steps)))
}

fn spectrum(kernel: [F64], turns: [Complex]) -> List<Complex> {
  var values = List.filled_by(2 * turns.size, i => Complex { re: kernel.get(i) else 0.0 })
  transform(edit values, turns)
  values
}

data Complex { re: F64, im: F64 = 0.0 }

fn Complex.turned(radians: F64) -> Complex { Complex { re: radians.cos(), im: radians.sin() } }

fn Complex.plus(self, other: Complex) -> Complex {
  Complex { re: @re + other.re, im: @im + other.im }
}

fn Complex.minus(self, other: Complex) -> Complex {
  Complex { re: @re - other.re, im: @im - other.im }
}

fn Complex.times(self, other: Complex) -> Complex {
  Complex { re: @re * other.re - @im * other.im, im: @re * other.im + @im * other.re }
}

fn Complex.conjugate(self) -> Complex { Complex { re: @re, im: -@im } }

// Replaces values, whose number is a power of two, by their spectrum. That's left in bit-reversed
// order, which is how `transform_back` takes it. `turns` has half a circle, in as many steps as
// half of the values.
fn transform(edit values: [Complex], turns: [Complex]) {
  var half = turns.size
  while half > 0 {
    each_pair(edit values, turns, half, (a, b, turn) => (a.plus(b), a.minus(b).times(turn)))
    half /= 2
  }
}

// Undoes `transform`, except that each value is multiplied by the number of them.
fn transform_back(edit values: [Complex], turns: [Complex]) {
  var half = 1
  while half <= turns.size {
    each_pair(edit values, turns, half, (a, b, turn) => {
      turned = b.times(turn.conjugate())
      (a.plus(turned), a.minus(turned))
    })

    half *= 2
  }
}

// Splits the values into runs, and mixes each value in a run's first half with its fellow in the
// second.
inline fn each_pair(
  edit values: [Complex],
  turns: [Complex],
  half: Size,
  mix: fn(Complex, Complex, Complex) -> (Complex, Complex),
) {
  proved require half > 0

  stride = turns.size / half
  var start = 0
  while start + 2 * half <= values.size {
    for i in 0..half {
      (low, high) = (start + i, start + half + i)
      (values[low], values[high]) = mix(values[low], values[high], turns[i * stride])
    }

    start += 2 * half
  }
}
