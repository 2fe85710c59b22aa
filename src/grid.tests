import ./shared_scenes { at, corner, small_theater }

test "a point is in the cell whose middle is nearest" (x: u16, y: u16) {
  shift: i32 = each(0, -3000)
  scene = Scene {
    ..small_theater(),
    profile: [corner(shift, shift), corner(shift + 6000, shift + 3000)],
  }

  grid = Grid.new(scene, 70, 1_000_000)
  point = at(shift + i32(x % 6001), shift + i32(y % 3001))
  cell = grid.cell_at(point) else panic("the grid covers the scene")
  expect (grid.middle_x(cell.column) - half_mm(point.x_mm)).abs() <= half_mm(35)
  expect (grid.middle_y(cell.row) - half_mm(point.y_mm)).abs() <= half_mm(35)
}

test "the border and what lies past it have no cells to offer" {
  grid = Grid.new(small_theater(), 100, 1_000_000)
  expect grid.cell_at(at(-600, -100)) == Cell { column: 32, row: 0 }
  expect grid.cell_at(at(6699, 3999)) == Cell { column: 104, row: 40 }
  expect grid.cell_at(each(at(-601, 0), at(6700, 0), at(0, -101), at(0, 4000))) is none
}

test "a level is rounded to the nearest edge between rows" {
  grid = Grid.new(small_theater(), 100, 1_000_000)
  expect [i32(0), 50, 51, 100].map(y_mm => grid.first_row_above(half_mm(y_mm))) == [1, 1, 2, 2]
}

test "a grid with more cells than the caller allows is refused with its size" {
  expect Grid.new(small_theater(), 100, 137 * 73) succeeds
  expect Grid.new(small_theater(), 100, each(137 * 73 - 1, 0, -1)) fails :too_many_cells(GridSize {
    columns: 137,
    rows: 73,
  })
}

test "the widest scene on the finest grid is refused without overflow" {
  (low, high) = (i32.min_value(), i32.max_value())
  scene = Scene { ..small_theater(), profile: [corner(low, low), corner(high, high)] }
  expect Grid.new(scene, 1, Int.max_value()) fails :too_many_cells(_)
}
