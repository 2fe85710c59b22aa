// Turns what a seat heard of the clap into its impulse response, which is what it would hear of one
// sample of a recording. That takes the clap's own tone out, and leaves only the band.
//
// Time here is in periods of the pitch, and frequency in multiples of it. The work is done in
// steps, of which a period has a fixed number, so every study has the same filters.

import math { pi, tau }
import ./convolution { convolve, tone_gains }
import ./filters { accumulate, fade_out, high_pass, weighted_sum }
import ./pulse { Pulse, bell_spectrum }
import ./resolution { Rate }
import ./speed { Speed, meters_per_second }
import ./spreading { Spreading }

const steps_per_period = 16
const step = 1.0 / F64(steps_per_period)

// What a seat has heard of a clap.
pub data Heard {
  samples: [F32],
  rate: Rate,
  speed: Speed,
  pulse: Pulse,
  // From the source to the seat, in a straight line.
  meters: F64,
}

// Returns the first `size` samples of the response, from tick 0 and at `rate` samples a second, to
// a sample that leaves the source at the clap's tick.
pub fn impulse_response(heard: Heard, spreading: Spreading, rate: Int, size: Int) -> List<F64> {
  proved require size >= 0
  claim result.size == size

  // The order matters. Weakening changes with time, so it has to find each sound still short: after
  // the clap is taken out, and before the band's lower edge draws the sound out again.
  var steps = without_clap(in_steps(heard))
  if spreading == :on_site { weaken(edit steps, heard) }
  keep_to_band(edit steps)

  rounded = steps.map(value => F32(value))
  periods_per_sample = F64(heard.pulse.pitch) / F64(rate)
  response = List.filled_by(size, i => {
    place = F64(i) * periods_per_sample / step
    periods_per_sample * weighted_sum(rounded, place, smoothing_reach / step, after => {
      step * smoothing(after * step)
    })
  })

  // Far down a shaft with soft walls, the band dies away so much faster than higher sound that no
  // filter makes up for it. Such a seat is some 100 dB down or more, and is left silent.
  if is_shrill(response, periods_per_sample) { List.filled(size, 0.0) } else { response }
}

// Says whether a tone from three times the pitch up comes within 62 dB of the band's loudest. The
// rule is 60 dB, and the rest allows for a peak between two of the tones that are tried.
fn is_shrill(response: [F64], periods_per_sample: F64) -> Bool {
  gains = tone_gains(response)
  var in_band = 0.0, above = 0.0
  for tone, gain in gains {
    frequency = F64(tone) / F64(2 * (gains.size - 1)) / periods_per_sample
    if 0.125 <= frequency <= 2.0 { in_band = max(in_band, gain) }
    if frequency >= 3.0 { above = max(above, gain) }
  }

  20.0 * (above / in_band).log10() > -62.0
}

// ---- From ticks to steps ----

// Each step is a mean of the ticks around it, weighted by a bell curve of this width. No other
// shape would do, since taking the clap out magnifies any alias a thousandfold.
const blur_width = 0.08

fn blur_spectrum(frequency: F64) -> F64 { (-(pi * blur_width * frequency).powi(2)).exp() }

// Returns the samples at each step from tick 0, moved so that the clap peaks just at its tick.
fn in_steps(heard: Heard) -> List<F32> {
  ticks_per_period = F64(heard.rate) / F64(heard.pulse.pitch)
  shift = heard.pulse.peak_place() - F64(heard.pulse.peak_tick())
  width = blur_width * ticks_per_period

  // A period has more ticks than steps.
  size = heard.samples.size
  count = (F64(size) / ticks_per_period / step).to_int_clamped(0, size)
  List.filled_by(count, i => {
    place = F64(i) * step * ticks_per_period + shift
    sum = weighted_sum(heard.samples, place, 5.0 * width, after => (-(after / width).powi(2)).exp())
    F32(sum / (width * pi.sqrt()))
  })
}

// ---- Taking the clap out ----

// Returns the sound with a sharp click in place of the clap. The clap is a bell curve that was
// differentiated two and a half times, so this sharpens the curve and integrates as often.
fn without_clap(steps: [F32]) -> List<F64> {
  sharpened = convolve(steps, sharpening)

  // These are the weights of half an integration (Grünwald and Letnikov's).
  var weights: List<F64> = [1.0], weight = 1.0
  for i in 1..steps.size {
    weight *= (F64(i) - 0.5) / F64(i)
    weights.push(weight)
  }

  var values = convolve(sharpened, weights).map(value => F64(value))
  accumulate(edit values)
  accumulate(edit values)

  // Sharpening looks ahead, and would make a great noise of the place where the samples stop. So
  // this drops every step that saw that far. The first values are from before tick 0.
  values.truncate(max(steps.size - steps_per_period / 2, 0))
  values.split_off(min(sharpening_reach, values.size))
}

// In steps, on each side.
const sharpening_reach = 6 * steps_per_period

// The kernel that has `sharpening_gain`. It's 1.25 steps late, since each integration by a running
// sum is half a step early.
const sharpening: List<F64> = sharpening_kernel()

fn sharpening_kernel() -> List<F64> {
  spacing = 1.0 / 32.0
  var kernel = List.filled(2 * sharpening_reach + 1, 0.0)
  for line in 0..128 {
    frequency = (F64(line) + 0.5) * spacing
    height = 2.0 * spacing * step * sharpening_gain(frequency)
    for i in 0..kernel.size {
      kernel[i] += height * (tau * frequency * step * (F64(i - sharpening_reach) - 1.25)).cos()
    }
  }

  kernel
}

fn sharpening_gain(frequency: F64) -> F64 {
  // This is 1 in the band, and 85 dB down at three times the pitch. So no resonance up there is
  // left to outweigh the smoothing. A steeper edge would ring for longer.
  edge = ((frequency - 2.4) / 0.22).erfc() / 2.0

  // This is most of a division by the smoothing's gain, which sags at the top of the band.
  sag = 1.0 - smoothing_gain(frequency)
  lift = 1.0 + sag + sag.powi(2) + sag.powi(3)

  // The running sums should undo the clap's differentiation, and this is what they leave of it.
  residue = (pi * frequency / (pi * frequency * step).sin()).pow(2.5)
  edge * lift / (bell_spectrum(frequency) * blur_spectrum(frequency) * residue)
}

// ---- Spreading ----

// Divides each step by the square root of the meters that sound has traveled, if that's over 1.
fn weaken(edit steps: [F64], heard: Heard) {
  steps_per_second = F64(heard.pulse.pitch * steps_per_period)
  clap_seconds = F64(heard.pulse.peak_tick()) / F64(heard.rate)

  // A click rings a little before it arrives. That's part of the direct sound, so it mustn't be
  // taken for a louder one that has hardly traveled.
  least = max(0.8 * heard.meters, 1.0)
  for i in 0..steps.size {
    meters = (F64(i) / steps_per_second - clap_seconds) * meters_per_second(heard.speed)
    steps[i] /= max(meters, least).sqrt()
  }
}

// ---- The band's edges, and the response's ends ----

// With the sharpening's reach and the clap's own start, this fits well within the 30 periods that a
// study has to listen for after the last echo.
const fade_steps = 12 * steps_per_period

// Takes out what's below the band, and leaves both ends silent for as far as the smoothing reaches.
fn keep_to_band(edit steps: [F64]) {
  // One pass each way delays no tone. The fade comes after all that boosts deep sound, which would
  // make a boom of it, and before the second pass, which would make one of a sudden end.
  high_pass(edit steps, step / 20.0)
  fade_out(edit steps, fade_steps)
  steps.reverse()
  high_pass(edit steps, step / 20.0)
  steps.reverse()

  for i in 0..steps.size {
    if F64(i) * step < smoothing_reach { steps[i] = 0.0 }
  }

  // Cutting the start off lets some of the deepest sound back in, at a seat near the source.
  high_pass(edit steps, step / 80.0)
  fade_out(edit steps, fade_steps)
}

// The last filter fills in between the steps. It's over 60 dB down from three times the pitch up,
// and nothing is cut after it, so that holds whatever the steps are. It has to be this short, since
// the clap's tick is only 1.7 periods after tick 0.
const smoothing_reach = 1.125

// It's a sinc under a window much like Kaiser's.
fn smoothing(time: F64) -> F64 {
  (cutoff, taper) = (2.04, 6.5)
  room = 1.0 - (time / smoothing_reach).powi(2)
  if room <= 0.0 { return 0.0 }

  sinc = if time == 0.0 { 2.0 * cutoff } else { (tau * cutoff * time).sin() / (pi * time) }
  sinc * (taper * room.sqrt()).sinh() / taper.sinh()
}

fn smoothing_gain(frequency: F64) -> F64 {
  var gain = 0.0
  for i in -2 * steps_per_period..2 * steps_per_period {
    time = F64(i) * step
    gain += step * smoothing(time) * (tau * frequency * time).cos()
  }

  gain
}
