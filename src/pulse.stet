// The clap itself, which is a Ricker wavelet: one push between two smaller pulls. It adds no air in
// all, so it leaves no pressure behind.

import math { pi }
import ./resolution { CellSize, Pitch }
import ./speed { Speed, meters_per_second }

pub type Pulse {
  pub readonly pitch: Pitch,
  pub readonly cycles_per_tick: F64,
  // One period of the pitch, rounded up.
  pub readonly period_ticks: Size,
  // What's added to the source's cell at the wavelet's peak.
  height: F64,
}
  claim 1e-6 <= @cycles_per_tick <= F64(resolution.max_pitch)

// The wavelet begins and ends this far from its peak, where it's down to 1e-8.
const half_length_in_cycles = 1.5

// Far from a wavelet of height 1, the peak pressure is this × √(frequency / distance) / speed^1.5.
const far_field_peak = 0.4978

// Spreading in two dimensions favors a wavelet's higher frequencies, so it has to start lower than
// the pitch.
const periods_per_cycle = F64.sqrt(1.25)

// Returns a clap that's strongest at `pitch`, and whose peak pressure at 1 m is about 1 on any
// grid and in any air.
pub fn Pulse.new(pitch: Pitch, cell_mm: CellSize, speed: Speed) -> Pulse {
  claim result.pitch == pitch
  claim result.period_ticks == resolution.ticks_per_second(cell_mm).ceil_div(pitch)

  frequency = F64(pitch) / periods_per_cycle
  rate = F64(resolution.ticks_per_second(cell_mm))
  cell = F64(cell_mm) / 1000.0
  strength = meters_per_second(speed).pow(1.5) / (far_field_peak * frequency.sqrt())
  Pulse {
    pitch,
    cycles_per_tick: frequency / rate,
    period_ticks: resolution.ticks_per_second(cell_mm).ceil_div(pitch),
    height: strength / (rate * cell * cell),
  }
}

// Returns the pressure to add to the source's cell during a tick.
pub fn Pulse.at(self, tick: Int) -> F32 {
  cycles = (F64(tick) + 0.5) * @cycles_per_tick - half_length_in_cycles
  if cycles > half_length_in_cycles { return 0.0 }

  square = (pi * cycles).powi(2)
  F32(@height * (1.0 - 2.0 * square) * (-square).exp())
}

pub fn Pulse.peak_tick(self) -> Int {
  // So it fits in an Int, which the prover is slow to see by itself.
  prove 0.0 <= half_length_in_cycles / @cycles_per_tick <= 2e6
  (half_length_in_cycles / @cycles_per_tick).floor().to_int() else never
}

// Returns the moment at which the wavelet peaks, as a place in a seat's samples. It's up to a tick
// before `peak_tick`, since a sample is taken at the end of its tick.
pub fn Pulse.peak_place(self) -> F64 { half_length_in_cycles / @cycles_per_tick - 1.0 }

// Sound that has gone a meter in open air is a bell curve, differentiated two and a half times:
// twice to make the wavelet, and half a time by spreading in two dimensions. This returns that
// curve's spectrum. Time is in periods of the pitch, so the pitch itself is a frequency of 1.
pub fn bell_spectrum(frequency: F64) -> F64 {
  height = periods_per_cycle.pow(3.5) / (far_field_peak * 4.0 * F64.sqrt(2.0) * pi.powi(3))
  -height * (-(frequency * periods_per_cycle).powi(2)).exp()
}
