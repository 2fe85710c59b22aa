// Lays square cells over a scene, with room for the sky above it and at each side.

import ./problem { GridSize, Problem }
import ./resolution { CellSize }
import ./scene { Point, Scene }

// The thickness of the border that absorbs sound at the top and the sides.
pub const border_cells = 32

// A length in half millimeters, in which the middle of every cell is a whole number.
pub type HalfMm = Int where -(1 << 52) <= it <= 1 << 52

pub fn half_mm(mm: i32) -> HalfMm { 2 * Int(mm) }

pub data Cell { column: Size, row: Size }

// Column 0 is at the left, and row 0, which is always stone, is at the bottom.
pub type Grid {
  pub readonly cell_mm: CellSize,
  pub readonly columns: Size,
  pub readonly rows: Size,
  // Where the grid begins, in cells from the scene's origin. So a cell's edges stay where they are
  // when a seat or the wall makes the grid larger.
  left: Int,
  bottom: Int,
}

// Covers a valid scene.
pub fn Grid.new(scene: Scene, cell_mm: CellSize, max_cells: Int) -> Grid fails Problem {
  claim if succeeds { result.cell_mm == cell_mm }

  left = Int(scene.left_mm()).floor_div(cell_mm)
  bottom = Int(scene.bottom_mm()).floor_div(cell_mm) - 1
  width = Int(scene.right_mm()).floor_div(cell_mm) + 1 - left
  height = Int(scene.top_mm()).floor_div(cell_mm) + 1 - bottom

  side = clearance(height) + border_cells
  columns = width + 2 * side
  rows = height + clearance(width) + border_cells
  if columns > max_cells / rows { fail :too_many_cells(GridSize { columns, rows }) }

  Grid { cell_mm, columns, rows, left: left - side, bottom }
}

// Returns how many cells of open air to leave before a border that runs along `length` cells of the
// scene. A border absorbs little of the sound that only grazes it. From this far away, anything
// that it could send back into the scene meets it at 9° or more.
fn clearance(length: Int) -> Int { length / 12 + 4 }

// Returns the cell that holds a point, or none if the point is in the border or off the grid.
pub fn Grid.cell_at(self, point: Point) -> Cell? {
  column = Int(point.x_mm).floor_div(@cell_mm) - @left
  row = Int(point.y_mm).floor_div(@cell_mm) - @bottom
  is_inside = border_cells <= column < @columns - border_cells and 0 <= row < @rows - border_cells
  if is_inside { Cell { column, row } } else { none }
}

pub fn Grid.is_beneath(self, point: Point) -> Bool { Int(point.y_mm).floor_div(@cell_mm) < @bottom }

// Returns the x of a column's middle.
pub fn Grid.middle_x(self, column: Int) -> HalfMm { (2 * (@left + column) + 1) * @cell_mm }

// Returns the y of a row's middle.
pub fn Grid.middle_y(self, row: Int) -> HalfMm { (2 * (@bottom + row) + 1) * @cell_mm }

// Returns the lowest row whose middle isn't below this level.
pub fn Grid.first_row_above(self, y: HalfMm) -> Int {
  (y - @cell_mm).ceil_div(2 * @cell_mm) - @bottom
}
