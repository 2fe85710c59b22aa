// Lays square cells over a scene, with room for the sky above it and at each side.

import ./problem { GridSize, Problem }
import ./resolution { CellSize }
import ./scene { Corner, Point, Scene, Wall }

// The thickness of the border that absorbs sound at the top and the sides.
pub const border_cells = 32

// A length in half millimeters, in which the middle of every cell is a whole number.
pub type HalfMm = Int where -(1 << 52) <= it <= 1 << 52

pub fn half_mm(mm: i32) -> HalfMm { 2 * Int(mm) }

// A number of cells. A scene is at most 2^32 mm across, and a grid is a little larger.
pub type Count = Int where 0 <= it <= 1 << 33
type Offset = Int where -(1 << 33) <= it <= 1 << 33

pub data Cell { column: Size, row: Size }

// Returns the middle of the cell that holds a place, along either axis and in half millimeters.
pub spec fn middle_around(mm: i32, cell_mm: CellSize) -> Int {
  (2 * Int(mm).floor_div(cell_mm) + 1) * cell_mm
}

// Column 0 is at the left, and row 0, which is always stone, is at the bottom.
pub type Grid {
  pub readonly cell_mm: CellSize,
  pub readonly columns: Count,
  pub readonly rows: Count,
  // Where the grid begins, in cells from the scene's origin. So a cell's edges stay where they are
  // when a seat or the wall makes the grid larger.
  left: Offset,
  bottom: Offset,
}
  claim @columns > 2 * border_cells and @rows > border_cells + 1

// Says that a cell is one that a source or a seat may have, since it isn't in the border.
pub spec fn Grid.has(self, cell: Cell) -> Bool {
  border_cells <= cell.column < @columns - border_cells and cell.row < @rows - border_cells
}

// Says that a point is in a cell, which includes its left and lower edges.
pub spec fn Grid.holds(self, cell: Cell, point: Point) -> Bool {
  (x, y) = ((@left + cell.column) * @cell_mm, (@bottom + cell.row) * @cell_mm)
  @has(cell) and x <= point.x_mm < x + @cell_mm and y <= point.y_mm < y + @cell_mm
}

// Says that there's a row of air between this level and the border.
spec fn Grid.is_over(self, y_mm: i32) -> Bool { 2 * y_mm <= @middle_y(@rows - border_cells - 1) }

// Says that a profile is above row 0, and is a cell or more from the border.
pub spec fn Grid.surrounds(self, profile: [Corner]) -> Bool {
  profile.size > 0
    and @middle_x(border_cells) < 2 * profile[0].x_mm
    and 2 * profile[profile.size - 1].x_mm <= @middle_x(@columns - border_cells - 1)
    and every corner in profile { @middle_y(0) < 2 * corner.y_mm and @is_over(corner.y_mm) }
}

// Says that a wall is a cell or more from the border.
pub spec fn Grid.has_room_for(self, wall: Wall) -> Bool {
  @middle_x(border_cells) < 2 * wall.left_x_mm
    and 2 * wall.right_x_mm <= @middle_x(@columns - border_cells - 1)
    and @is_over(wall.top_y_mm)
}

// Covers a valid scene.
pub fn Grid.new(scene: Scene, cell_mm: CellSize, max_cells: Int) -> Grid fails Problem {
  proved require scene.is_valid()
  claim if succeeds {
    result.cell_mm == cell_mm and result.columns * result.rows <= max_cells
  }

  claim if succeeds {
    result.surrounds(scene.profile) and result.has_room_for(scene.wall)
  }

  claim if fails {
    fails :too_many_cells(size) and size.columns * size.rows > max_cells
  }

  // The source and each seat have a cell, unless they're far underground.
  claim if succeeds {
    (result.cell_at(scene.source) is not none or result.is_beneath(scene.source))
      and every seat in scene.seats { result.cell_at(seat) is not none or result.is_beneath(seat) }
  }

  left = Int(scene.left_mm()).floor_div(cell_mm)
  bottom = Int(scene.bottom_mm()).floor_div(cell_mm) - 1
  width = Int(scene.right_mm()).floor_div(cell_mm) + 1 - left
  height = Int(scene.top_mm()).floor_div(cell_mm) + 1 - bottom

  side = clearance(height) + border_cells
  columns = width + 2 * side
  rows = height + clearance(width) + border_cells
  if is_too_large(columns, rows, max_cells) { fail :too_many_cells(GridSize { columns, rows }) }

  // A seat that's within the scene is within its cells.
  prove every seat in scene.seats {
    left <= Int(seat.x_mm).floor_div(cell_mm) < left + width
      and Int(seat.y_mm).floor_div(cell_mm) < bottom + height
  } by {
    keeps_order(scene.left_mm(), seat.x_mm, cell_mm)
    keeps_order(seat.x_mm, scene.right_mm(), cell_mm)
    keeps_order(seat.y_mm, scene.top_mm(), cell_mm)
  }

  Grid { cell_mm, columns, rows, left: left - side, bottom }
}

proof fn keeps_order(low_mm: i32, high_mm: i32, cell_mm: CellSize) {
  require low_mm <= high_mm
  claim Int(low_mm).floor_div(cell_mm) <= Int(high_mm).floor_div(cell_mm)
}

// It divides, since the product may not fit in an Int.
fn is_too_large(columns: Count, rows: Count, max_cells: Int) -> Bool {
  proved require columns > 0 and rows > 0
  claim result == (columns * rows > max_cells)

  columns > max_cells / rows
}

// Returns how many cells of open air to leave before a border that runs along `length` cells of the
// scene. A border absorbs little of the sound that only grazes it. From this far away, anything
// that it could send back into the scene meets it at 9° or more.
fn clearance(length: Int) -> Int { length / 12 + 4 }

// Returns the cell that holds a point, or none if the point is in the border or off the grid.
pub fn Grid.cell_at(self, point: Point) -> Cell? {
  claim if result is some(cell) { @holds(cell, point) }

  // Stone is laid by its cells' middles, and those are the middles of these same cells.
  claim if result is some(cell) {
    @middle_x(cell.column) == middle_around(point.x_mm, @cell_mm)
      and @middle_y(cell.row) == middle_around(point.y_mm, @cell_mm)
  }

  column = Int(point.x_mm).floor_div(@cell_mm) - @left
  row = Int(point.y_mm).floor_div(@cell_mm) - @bottom
  is_inside = border_cells <= column < @columns - border_cells and 0 <= row < @rows - border_cells
  if is_inside { Cell { column, row } } else { none }
}

pub fn Grid.is_beneath(self, point: Point) -> Bool {
  claim result == (middle_around(point.y_mm, @cell_mm) < @middle_y(0))

  Int(point.y_mm).floor_div(@cell_mm) < @bottom
}

// Returns the distance between two cells' middles.
pub fn Grid.meters_between(self, a: Cell, b: Cell) -> F64 {
  F64(a.column - b.column).hypot(F64(a.row - b.row)) * F64(@cell_mm) / 1000.0
}

// Returns the x of a column's middle.
pub fn Grid.middle_x(self, column: Offset) -> HalfMm { (2 * (@left + column) + 1) * @cell_mm }

// Returns the y of a row's middle.
pub fn Grid.middle_y(self, row: Offset) -> HalfMm { (2 * (@bottom + row) + 1) * @cell_mm }

// Returns the lowest row whose middle isn't below this level.
pub fn Grid.first_row_above(self, y: HalfMm) -> Int {
  claim every row: Offset { (row < result) == (@middle_y(row) < y) }

  (y - @cell_mm).ceil_div(2 * @cell_mm) - @bottom
}

// Returns the first column whose middle isn't to the left of this place.
pub spec fn Grid.first_column_from(self, x: HalfMm) -> Int {
  require @middle_x(0) <= x <= @middle_x(@columns - 1)
  claim 0 <= result < @columns and x <= @middle_x(result) < x + 2 * @cell_mm

  (x - @cell_mm).ceil_div(2 * @cell_mm) - @left
}
