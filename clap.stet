// Sends a clap across an ancient theater's side profile, with and without a stage wall. This file
// has what a C program calls.

import ./src/problem { Problem }
import ./src/resolution { CellSize }

// Returns the highest pitch, in hertz, that a grid with cells of this size can carry.
export fn highest_pitch(cell_mm: Int) -> Int fails Problem {
  resolution.highest_pitch(CellSize.of(cell_mm) else fail Problem.bad_cell_size)
}

// Says in English why a call was refused.
export fn explain(problem: Problem) -> Text { "{problem}" }
