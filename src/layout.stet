// Lays a scene on a grid: the stone of both theaters, and the cells of the source and the seats.

import ./grid { Cell, Grid, middle_around }
import ./problem { Problem }
import ./resolution { CellSize }
import ./scene { Point, Scene }
import ./terrain { Terrain, clears, is_ground, surface_at }
import ./thin_stone { has_no_thin_stone, is_first_thin_corner }

pub data Layout {
  grid: Grid,
  // The stone without the wall, and with it.
  bare: Terrain,
  walled: Terrain,
  source: Cell,
  seats: List<Cell>,
}

// Says that one terrain is the scene's ground, with none of its stone lost, that the other adds
// only the wall, and that the source and each seat are in the cells of air that hold them.
pub spec fn is_layout_of(
  scene: Scene,
  grid: Grid,
  bare: Terrain,
  walled: Terrain,
  source: Cell,
  seats: [Cell],
) -> Bool {
  bare.fits(grid)
    and walled.fits(grid)
    and (every x in 0..grid.columns { is_ground(bare.stacks[x].floor, scene.profile, grid, x) })
    and has_no_thin_stone(scene.profile, grid.cell_mm)
    and bare.loses_no_stone(scene.profile, grid)
    and walled.only_adds(scene.wall, bare, grid)
    and is_air_around(scene.source, source, grid, walled)
    and seats.size == scene.seats.size
    and every seat, cell in seats { is_air_around(scene.seats[seat], cell, grid, walled) }
}

spec fn is_air_around(point: Point, cell: Cell, grid: Grid, terrain: Terrain) -> Bool {
  grid.holds(cell, point)
    and terrain.stacks.get(cell.column) is some(stack)
    and stack.floor <= cell.row
}

// Says that a problem is a true reason why a valid scene can't be laid on cells of this size.
pub spec fn is_misfit(problem: Problem, scene: Scene, cell_mm: CellSize, max_cells: Int) -> Bool {
  match problem {
    :too_many_cells(size) => size.columns * size.rows > max_cells
    :wall_too_thin => scene.wall.right_x_mm - scene.wall.left_x_mm < cell_mm
    :wall_buried => not clears(scene.wall, scene.profile, cell_mm)
    :source_in_stone => is_in_stone(scene.source, scene, cell_mm)
    :seat_in_stone(index) =>
      scene.seats.get(index) is some(seat) and is_in_stone(seat, scene, cell_mm)
    :corner_too_thin(index) => is_first_thin_corner(index, scene.profile, cell_mm)
    else => false
  }
}

// Says that the middle of a point's cell is in the ground or the wall.
spec fn is_in_stone(point: Point, scene: Scene, cell_mm: CellSize) -> Bool {
  (x, y) = (middle_around(point.x_mm, cell_mm), middle_around(point.y_mm, cell_mm))
  y < surface_at(scene.profile, x)
    or (2 * scene.wall.left_x_mm <= x < 2 * scene.wall.right_x_mm and y < 2 * scene.wall.top_y_mm)
}

// Lays out a valid scene. It checks the grid's size, the wall, the source, the seats and then thin
// stone.
pub fn Layout.new(scene: Scene, cell_mm: CellSize, max_cells: Int) -> Layout fails Problem {
  proved require scene.is_valid()
  claim if fails problem { is_misfit(problem, scene, cell_mm, max_cells) }
  claim if succeeds {
    result.grid.cell_mm == cell_mm
      and is_layout_of(scene, result.grid, result.bare, result.walled, result.source, result.seats)
  }

  grid = Grid.new(scene, cell_mm, max_cells)
  bare = Terrain.new(scene.profile, grid)
  proof terrain.a_clear_wall_shows(bare, scene.profile, scene.wall, grid)
  walled = bare.with_wall(scene.wall, grid)

  // What's in the air with the wall is in the air without it.
  proof is_air_unless_in_stone(scene.source, scene, grid, bare, walled)
  source = air_cell(grid, walled, scene.source) else fail :source_in_stone
  var seats = List<Cell>()
  for index, seat in scene.seats {
    proof is_air_unless_in_stone(seat, scene, grid, bare, walled)
    seats.push(air_cell(grid, walled, seat) else fail :seat_in_stone(index))
  }

  if thin_stone.first_lost_corner(scene.profile, cell_mm) is some(index) {
    fail :corner_too_thin(index)
  }

  proof thin_stone.no_stone_is_lost(bare, scene.profile, grid)
  Layout { grid, bare, walled, source, seats }
}

fn air_cell(grid: Grid, terrain: Terrain, point: Point) -> Cell? {
  proved require terrain.fits(grid)
  claim if result is some(cell) { is_air_around(point, cell, grid, terrain) }
  claim if result is none and grid.cell_at(point) is some(cell) {
    cell.row < terrain.stacks[cell.column].floor
  }

  cell = try grid.cell_at(point)
  if terrain.is_stone(cell) { none } else { cell }
}

proof fn is_air_unless_in_stone(
  point: Point,
  scene: Scene,
  grid: Grid,
  bare: Terrain,
  walled: Terrain,
) {
  require scene.is_valid(), grid.surrounds(scene.profile)
  require grid.cell_at(point) is not none or grid.is_beneath(point)
  require walled.fits(grid), walled.only_adds(scene.wall, bare, grid)
  require every x in 0..grid.columns { is_ground(bare.stacks[x].floor, scene.profile, grid, x) }
  claim if air_cell(grid, walled, point) is none { is_in_stone(point, scene, grid.cell_mm) }

  terrain.stays_above_row_0(scene.profile, grid, middle_around(point.x_mm, grid.cell_mm))
}
