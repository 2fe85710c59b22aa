// The cells and the pitch that a caller asks for, and whether they can be used in the study's air.

import ./problem { Problem }
import ./resolution { CellSize, Pitch, carries }
import ./speed { Celsius, Speed, speed_at }

// How finely to work.
pub data Settings {
  // The width of a cell. Halving it doubles the highest pitch, and takes eight times as long.
  cell_mm: Int,
  // The pitch at which the clap is strongest. It covers about an octave on each side.
  pitch_hz: Int,
  // The most cells that the grid may have, so that a slip in a length can't fill the memory. Each
  // takes about 34 bytes.
  max_cells: Int,
}

// A cell size, a pitch and a speed of sound that have been checked against each other.
pub data Tuning { cell_mm: CellSize, pitch: Pitch, speed: Speed }

pub spec fn mm_per_second(celsius: Int) -> Int { 343_000 + 600 * (celsius - 20) }

// Says that everything is in range, and that the pitch's wavelength in this air covers 20 cells.
pub spec fn Settings.are_usable(self, celsius: Int) -> Bool {
  -20 <= celsius <= 50
    and 1 <= @cell_mm <= 17_150
    and 1 <= @pitch_hz
    and carries(@cell_mm, @pitch_hz, mm_per_second(celsius))
}

// Says that a problem is the first fault in the temperature or the settings. If it offers a cell or
// a pitch instead, that's the widest or the highest that would do.
pub spec fn Settings.have_fault(self, problem: Problem, celsius: Int) -> Bool {
  speed = mm_per_second(celsius)
  if not -20 <= celsius <= 50 {
    problem is :bad_temperature
  } else if not 1 <= @cell_mm <= 17_150 {
    problem is :bad_cell_size
  } else if not carries(@cell_mm, 1, speed) {
    problem is :cell_too_wide(widest)
      and carries(widest, 1, speed)
      and not carries(widest + 1, 1, speed)
  } else if not carries(@cell_mm, @pitch_hz, speed) {
    problem is :pitch_too_high(highest)
      and highest >= 1
      and carries(@cell_mm, highest, speed)
      and not carries(@cell_mm, highest + 1, speed)
  } else {
    problem is :pitch_not_positive and @pitch_hz < 1
  }
}

// Fails unless the settings can be used in air of this temperature.
pub fn Settings.check(self, celsius: Int) -> Tuning fails Problem {
  claim succeeds == @are_usable(celsius)
  claim if fails problem { @have_fault(problem, celsius) }
  claim if succeeds {
    result.cell_mm == @cell_mm
      and result.pitch == @pitch_hz
      and result.speed == mm_per_second(celsius)
  }

  speed = speed_at(Celsius.of(celsius) else fail :bad_temperature)
  cell_mm = CellSize.of(@cell_mm) else fail :bad_cell_size
  widest_mm = resolution.widest_carrying_cell_mm(speed)
  if cell_mm > widest_mm { fail :cell_too_wide(widest_mm) }

  highest_hz = resolution.highest_carried_pitch(cell_mm, speed)
  if @pitch_hz > highest_hz { fail :pitch_too_high(highest_hz) }
  if @pitch_hz < 1 { fail :pitch_not_positive }
  Tuning { cell_mm, pitch: @pitch_hz, speed }
}
