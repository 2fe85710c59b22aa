// What the air holds at each tick, as one plain recurrence. It's never run, and air.stet is proved
// to follow it. It knows nothing of the listeners, or of how a run is divided up.

import ./column { Column, Shape }
import ./grid { Cell, Grid, border_cells }
import ./pulse { Pulse }
import ./resolution
import ./speed { Speed }
import ./terrain { Terrain }

// All that the sound depends on.
pub data Setup { grid: Grid, terrain: Terrain, speed: Speed, pulse: Pulse, source: Cell }

pub spec fn Setup.is_valid(self) -> Bool {
  @terrain.fits(@grid)
    and @grid.has(@source)
    and resolution.carries(@grid.cell_mm, @pulse.pitch, @speed)
}

pub spec fn Setup.shape_at(self, x: Int) -> Shape {
  require @is_valid(), 0 <= x < @grid.columns

  Shape {
    rows: @grid.rows,
    floor: @terrain.stacks[x].floor,
    riser_faces: @terrain.stacks[x].riser.size,
    is_border: not border_cells <= x < @grid.columns - border_cells,
  }
}

// Returns a column after this many ticks. In each, the columns are stepped from left to right, and
// the clap is added at its source.
pub spec fn Setup.column_after(self, ticks: Int, x: Int) -> Column {
  require @is_valid(), 0 <= ticks <= 1 << 56, 0 <= x < @grid.columns
  decreases (ticks, x)
  claim result.shape() == @shape_at(x)

  if ticks == 0 or x == 0 or x >= @grid.columns - 2 {
    return Column.new(@grid, x, @terrain.stacks[x], @pulse, @speed)
  }

  next = stepped(
    @column_after(ticks - 1, x),
    @column_after(ticks, x - 1),
    @column_after(ticks - 1, x + 1),
    @column_after(ticks - 1, x + 2),
  )

  if x == @source.column { pushed(next, @source.row, @pulse.at(ticks - 1)) } else { next }
}

// Says that these are the pressures in a cell after each tick.
pub spec fn Setup.is_heard_in(self, cell: Cell, samples: [F32]) -> Bool {
  @is_valid() and @grid.has(cell) and samples.size <= 1 << 56 and every tick, sample in samples {
    identical(sample, @column_after(tick + 1, cell.column).pressure[cell.row])
  }
}

pub fn stepped(column: Column, left: Column, right: Column, beyond: Column) -> Column {
  proved require left.shape().adjoins(column.shape()) and column.shape().adjoins(right.shape())
  proved require right.shape().adjoins(beyond.shape())
  claim never panics
  claim terminates
  claim result.shape() == column.shape()

  var next = copy column
  next.step(left, right, beyond)
  next
}

pub fn pushed(column: Column, row: Size, pressure: F32) -> Column {
  proved require row < column.pressure.size - 1
  claim never panics
  claim terminates
  claim result.shape() == column.shape()

  var next = copy column
  next.add_pressure(row, pressure)
  next
}
