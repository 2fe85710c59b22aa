// The air over one terrain, with a clap in it and the listeners who record it.

import ./column { Column }
import ./grid { Cell, Grid }
import ./pulse { Pulse }
import ./terrain { Terrain }

pub data Listener { cell: Cell, samples: List<F32> }

pub type Air {
  // The first and the last are never stepped, and only give the others a neighbor.
  columns: List<Column>,
  pulse: Pulse,
  source: Cell,
  pub readonly listeners: List<Listener>,
  pub readonly ticks: Size,
}
  // Every listener has exactly one sample for each tick.
  claim every listener in @listeners { listener.samples.size == @ticks }

// Returns still air, just before the clap. The source and the seats are cells of air.
pub fn Air.new(grid: Grid, terrain: Terrain, pulse: Pulse, source: Cell, seats: [Cell]) -> Air {
  claim result.ticks == 0 and result.listeners.size == seats.size

  Air {
    columns: List.filled_by(
      grid.columns,
      x => Column.new(grid, x, terrain.stacks[x], pulse.cycles_per_tick),
    ),
    pulse,
    source,
    listeners: seats.map(cell => Listener { cell, samples: [] }),
    ticks: 0,
  }
}

pub fn Air.advance(edit self, ticks: Size) {
  claim @ticks == old @ticks + ticks and @listeners.size == old @listeners.size

  for _ in 0..ticks {
    for x in 1..@columns.size - 1 { @columns[x].step(@columns[x - 1], @columns[x + 1]) }
    @columns[@source.column].pressure[@source.row] += @pulse.at(@ticks)
    for edit listener in @listeners {
      listener.samples.push(@columns[listener.cell.column].pressure[listener.cell.row])
    }

    @ticks += 1
  }
}

// Returns none if the cell is stone.
pub fn Air.pressure_in(self, cell: Cell) -> F32? {
  if cell.row < @columns[cell.column].floor { return none }
  @columns[cell.column].pressure[cell.row]
}
