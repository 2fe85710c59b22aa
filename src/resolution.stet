// What the size of a grid's cells decides: how short a tick is, and how high a pitch it can carry.

import ./speed { Speed, max_speed, usual_speed }

// A grid slows the waves that are only a few cells long. A clap still has strength an octave above
// its pitch, and this leaves that octave the usual 10 cells.
const cells_per_wavelength = 20

// Larger cells couldn't carry even 1 Hz at 20 °C.
pub const max_cell_mm = usual_speed / cells_per_wavelength

pub type CellSize = Int where 1 <= it <= max_cell_mm

// The smallest cells carry the highest, in the warmest air.
pub const max_pitch = max_speed / cells_per_wavelength

pub type Pitch = Int where 1 <= it <= max_pitch

// Ticks in a second. The smallest cells need the most.
pub type Rate = Int where 1 <= it <= 490_000

// Says that a pitch's wavelength covers 20 cells.
pub spec fn carries(cell_mm: Int, pitch: Int, speed: Int) -> Bool { pitch * 20 * cell_mm <= speed }

// Returns the width of the widest cell that can carry 1 Hz.
pub fn widest_carrying_cell_mm(speed: Speed) -> Int { speed / cells_per_wavelength }

// Returns the highest pitch, in hertz, that cells of this size can carry.
pub fn highest_carried_pitch(cell_mm: CellSize, speed: Speed) -> Pitch {
  proved require cell_mm <= widest_carrying_cell_mm(speed)

  // Its wavelength covers 20 cells, and that of the next pitch up doesn't.
  claim result * 20 * cell_mm <= speed < (result + 1) * 20 * cell_mm

  speed / (cells_per_wavelength * cell_mm)
}

// Returns the lowest whole rate at which sound crosses at most 0.7 of a cell in a tick, at 20 °C.
// Other air has the same rate, so that runs can be laid over each other.
pub fn ticks_per_second(cell_mm: CellSize) -> Rate { (usual_speed * 10).ceil_div(7 * cell_mm) }

// Returns the Courant number, which is the share of a cell that sound crosses in a tick. Within
// these limits, a stencil is proved to meet `is_stable`.
pub fn courant(cell_mm: CellSize, speed: Speed) -> F64 {
  claim 0.62 <= result <= 0.737

  F64(speed) / F64(ticks_per_second(cell_mm) * cell_mm)
}
