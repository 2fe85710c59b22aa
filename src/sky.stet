// The open sky, as a perfectly matched layer along the grid's top and sides (Roden and Gedney's
// convolutional form). In it, each difference across a cell is reduced by a fading memory of its
// own past. A wave then dies away as it goes in, and isn't reflected where the layer begins.

import math { tau }
import ./floats { flushed }
import ./grid { Count, Grid, border_cells }

// The part of a column that's in the border, for the differences along one axis.
pub data Border { cells: Absorber, faces: Absorber }

pub spec fn Border.has_rows(self, rows: Int) -> Bool {
  @cells.size() == rows and @faces.size() == rows
}

// Returns the border for a column's top rows, and the faces beneath them.
pub fn Border.top(courant: F64, cycles_per_tick: F64) -> Border {
  claim result.has_rows(border_cells)

  Border {
    cells: Absorber.new(
      List.filled_by(border_cells, i => Damping.new(F64(i) + 0.5, courant, cycles_per_tick))
    ),
    faces: Absorber.new(
      List.filled_by(border_cells, i => Damping.new(F64(i), courant, cycles_per_tick))
    ),
  }
}

// Returns the border for all of a column's air and the faces to its right, if it's at one side of
// the grid. The ground is level there.
pub fn Border.side(
  grid: Grid,
  x: Count,
  floor: Count,
  courant: F64,
  cycles_per_tick: F64,
) -> Border? {
  proved require x < grid.columns and floor <= grid.rows
  claim (result is none) == (border_cells <= x < grid.columns - border_cells)
  claim if result is some(border) { border.has_rows(grid.rows - floor) }

  cell_depth = side_depth(grid, F64(x) + 0.5)
  if cell_depth < 0.0 { return none }

  face_depth = side_depth(grid, F64(x + 1))
  height = grid.rows - floor
  Border {
    cells: Absorber.new(List.filled(height, Damping.new(cell_depth, courant, cycles_per_tick))),
    faces: Absorber.new(List.filled(height, Damping.new(face_depth, courant, cycles_per_tick))),
  }
}

// Returns how far into a side's border a place is, given in cells from the grid's left edge.
fn side_depth(grid: Grid, x: F64) -> F64 { F64(border_cells) - min(x, F64(grid.columns) - x) }

// How the memory at one depth changes in a tick.
type Damping { keep: F32, gain: F32 }

// Returns the damping at `depth` cells into the border, which isn't negative.
fn Damping.new(depth: F64, courant: F64, cycles_per_tick: F64) -> Damping {
  share = depth / F64(border_cells)

  // This is the usual strength for a cubic ramp. A stronger one would itself reflect.
  loss = 3.2 * courant * share.powi(3)

  // The leak weakens the border for sound below its own frequency. At the front it's about the
  // clap's, or a deep clap would find the ramp too abrupt, and set it ringing. It soon falls, so
  // that the clap's lowest pitches are still absorbed. With none at the back, the border could hold
  // a steady pressure for ever, and let rounding build it up.
  leak = tau * cycles_per_tick * ((1.0 - share).powi(2) + 0.05)
  keep = (-loss - leak).exp()
  Damping { keep: F32(keep), gain: F32((keep - 1.0) * loss / (loss + leak)) }
}

// A run of cells or faces in the border, from the lowest up.
pub type Absorber { keep: List<F32>, gain: List<F32>, memory: List<F32> }
  claim @keep.size == @memory.size and @gain.size == @memory.size

pub spec fn Absorber.size(self) -> Int { @memory.size }

fn Absorber.new(dampings: [Damping]) -> Absorber {
  Absorber {
    keep: dampings.map(damping => damping.keep),
    gain: dampings.map(damping => damping.gain),
    memory: List.filled(dampings.size, F32(0)),
  }
}

// Adds the border's correction to values, each of which is also gaining `change` in this tick.
pub simd fn Absorber.correct(edit self, edit values: [F32], change: pure fn(Size) -> F32) {
  require @keep.size == values.size, @gain.size == values.size, @memory.size == values.size
  claim @size() == old @size()

  for i in 0..values.size {
    @memory[i] = flushed(@keep[i] * @memory[i] + @gain[i] * change(i))
    values[i] += @memory[i]
  }
}
