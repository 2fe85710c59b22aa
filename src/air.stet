// The air over one terrain, with a clap in it and the listeners who record it.

import ./column { Column }
import ./grid { Cell, Grid }
import ./model { Setup, pushed, stepped }
import ./pulse { Pulse }
import ./resolution
import ./speed { Speed }
import ./terrain { Terrain }

pub data Listener { cell: Cell, samples: List<F32> }

pub type Air {
  pub readonly setup: ProofOnly<Setup>,
  // The first and the last two are never stepped, and only give the others their neighbors.
  columns: List<Column>,
  pulse: Pulse,
  pub readonly source: Cell,
  pub readonly listeners: List<Listener>,
  pub readonly ticks: Size,
}
  claim @setup.is_valid() and identical(@pulse, @setup.pulse) and @source == @setup.source
  claim @columns.size == @setup.grid.columns
  claim every x, column in @columns { identical(column, @setup.column_after(@ticks, x)) }
  // Every listener has exactly one sample for each tick, which is the pressure in its own cell.
  claim every listener in @listeners { listener.samples.size == @ticks }
  claim every listener in @listeners { @setup.is_heard_in(listener.cell, listener.samples) }

pub spec fn Air.seats(self) -> [Cell] { @listeners.map(listener => listener.cell) }

// Returns still air, just before the clap. The source and the seats are cells of air.
pub fn Air.new(
  grid: Grid,
  terrain: Terrain,
  speed: Speed,
  pulse: Pulse,
  source: Cell,
  seats: [Cell],
) -> Air {
  proved require terrain.fits(grid) and grid.has(source) and every seat in seats { grid.has(seat) }
  proved require resolution.carries(grid.cell_mm, pulse.pitch, speed)
  claim identical(result.setup, Setup { grid, terrain, speed, pulse, source })
  claim result.seats() == seats
  claim result.ticks == 0 and result.listeners.size == seats.size

  Air {
    setup: proof_only(Setup { grid, terrain, speed, pulse, source }),
    columns: List.filled_by(
      grid.columns,
      x => Column.new(grid, x, terrain.stacks[x], pulse, speed),
    ),
    pulse,
    source,
    listeners: seats.map(cell => Listener { cell, samples: [] }),
    ticks: 0,
  }
}

// The columns that a sweep is working on should fit in a core's cache.
const max_sweep_ticks = 16

pub fn Air.advance(edit self, ticks: Size) {
  proved require @ticks + ticks <= 1 << 56
  claim identical(@setup, old @setup) and @seats() == old @seats()
  claim @ticks == old @ticks + ticks and @listeners.size == old @listeners.size

  var remaining = ticks
  while remaining > 0 {
    depth = min(remaining, max_sweep_ticks)
    @sweep(depth)
    remaining -= depth
  }
}

// Takes `depth` ticks in one pass from left to right, since a grid is too large for the cache. As
// the front column takes its first tick, the one that's two behind it takes its second, and so on.
// So each column sees its neighbors just as it would if there were a pass for each tick.
fn Air.sweep(edit self, depth: Size) {
  proved require @ticks + depth <= 1 << 56 and depth <= max_sweep_ticks
  claim identical(@setup, old @setup) and @seats() == old @seats()
  claim @ticks == old @ticks + depth and @listeners.size == old @listeners.size

  width = @columns.size
  for front in 0..width + 2 * depth {
    invariant @columns.size == width and @seats() == old @seats()
    invariant every x, column in @columns {
      identical(column, @setup.column_after(@ticks + taken_by(front, x, depth), x))
    }

    invariant every listener in @listeners {
      @setup.is_heard_in(listener.cell, listener.samples)
        and listener.samples.size == @ticks + taken_by(front, listener.cell.column, depth)
    }

    for lag in 0..depth {
      invariant every x, column in @columns {
        taken = taken_by(front, x, depth) + if is_due(front, x, lag) { 1 } else { 0 }
        identical(column, @setup.column_after(@ticks + taken, x))
      }

      x = front - 2 * lag
      if 0 < x < width - 2 {
        @columns[x].step(@columns[x - 1], @columns[x + 1], @columns[x + 2])
      }

      if x == @source.column {
        @columns[x].add_pressure(@source.row, @pulse.at(@ticks + lag))
      }
    }

    for edit listener in @listeners {
      if is_due(front, listener.cell.column, depth) {
        listener.samples.push(@columns[listener.cell.column].pressure[listener.cell.row])
      }
    }
  }

  @ticks += depth
}

// Says whether a column takes one of a sweep's first `ticks` ticks while the front is here.
fn is_due(front: Int, x: Size, ticks: Size) -> Bool {
  proved require front >= 0

  0 <= front - x < 2 * ticks and (front - x) % 2 == 0
}

// Returns how many of a sweep's ticks a column has taken by the time that the front gets here.
spec fn taken_by(front: Int, x: Int, depth: Int) -> Int { ((front - x + 1) / 2).clamp(0, depth) }

// Returns none if the cell is stone.
pub fn Air.pressure_in(self, cell: Cell) -> F32? {
  proved require @setup.grid.has(cell)
  claim (result is none) == (cell.row < @setup.terrain.stacks[cell.column].floor)
  claim if result is some(pressure) {
    identical(pressure, @setup.column_after(@ticks, cell.column).pressure[cell.row])
  }

  if cell.row < @columns[cell.column].floor { return none }
  @columns[cell.column].pressure[cell.row]
}
