// Turns a profile and a wall into stone cells. A cell is stone if its middle is below the surface,
// so each column is one run of stone with one run of air above it.

import ./grid { Cell, Grid, HalfMm, half_mm }
import ./problem { Problem }
import ./scene { Corner, Wall }

// How far a surface yields to the air, from 0 if it's rigid to 1 if it yields as more air would.
pub type Admittance = F64 where 0.0 <= it <= 1.0

// The stone in one column.
pub data Stack {
  // The lowest row of air.
  floor: Size,
  // The admittance of the top.
  tread: Admittance,
  // The admittance of each bare face between this column and the next, from the lower floor up.
  riser: List<Admittance>,
}

// The stone in each of a grid's columns.
pub data Terrain { stacks: List<Stack> }

// A straight piece of the surface.
type Segment { left_x: HalfMm, left_y: HalfMm, right_x: HalfMm, right_y: HalfMm, absorption: F64 }

// Returns the terrain of a valid profile, with no wall.
pub fn Terrain.new(profile: [Corner], grid: Grid) -> Terrain {
  segments = segments_across(profile, grid)
  var stacks = List<Stack>(), index = 0
  for column in 0..grid.columns {
    x = grid.middle_x(column)
    previous = index
    while segments[index].right_x <= x { index += 1 }

    floor = grid.first_row_above(segments[index].y_at(x))
    if column > 0 {
      edit left = stacks[column - 1]
      left.riser = riser(segments[previous..index + 1], left.floor, floor, grid)
    }

    stacks.push(Stack { floor, tread: segments[index].admittance(), riser: [] })
  }

  Terrain { stacks }
}

// Returns the profile's segments, with level ground added out to each edge of the grid.
fn segments_across(profile: [Corner], grid: Grid) -> List<Segment> {
  first = profile[0]
  var left_x = grid.middle_x(-1), left_y = half_mm(first.y_mm), absorption = first.absorption
  var segments = List<Segment>()
  for corner in profile {
    (right_x, right_y) = (half_mm(corner.x_mm), half_mm(corner.y_mm))
    segments.push(Segment { left_x, left_y, right_x, right_y, absorption })
    (left_x, left_y, absorption) = (right_x, right_y, corner.absorption)
  }

  right_x = grid.middle_x(grid.columns)
  segments.push(Segment { left_x, left_y, right_x, right_y: left_y, absorption })
  segments
}

// Returns the faces between two columns. Each belongs to the first of the segments between them
// that sound would hit, coming from the side that has the air.
fn riser(between: [Segment], left_floor: Int, right_floor: Int, grid: Grid) -> List<Admittance> {
  List.filled_by((right_floor - left_floor).abs(), height => {
    y = grid.middle_y(min(left_floor, right_floor) + height)
    hit = if left_floor < right_floor {
      between.first_where(segment => segment.left_y <= y < segment.right_y)
    } else {
      between.last_where(segment => segment.right_y <= y < segment.left_y)
    }

    (hit else panic("the surface passes between air and stone")).admittance()
  })
}

// It's rounded up, so a cell's middle is below it just when it's below the true surface.
fn Segment.y_at(self, x: HalfMm) -> HalfMm {
  rise = (@right_y - @left_y).mul_div(x - @left_x, @right_x - @left_x, :ceiling)
  @left_y + (rise else panic("x is within the segment"))
}

// The cells make a slope into a staircase with more surface, so each face has to yield less.
fn Segment.admittance(self) -> Admittance {
  (run, rise) = (F64(@right_x - @left_x), F64((@right_y - @left_y).abs()))
  admittance_for(@absorption) * run.hypot(rise) / (run + rise)
}

fn admittance_for(absorption: F64) -> Admittance {
  reflection = (1.0 - absorption).sqrt()
  (1.0 - reflection) / (1.0 + reflection)
}

// Returns the same terrain with a wall on it. A wall that the grid might miss is refused, since the
// comparison would then say that it made no difference.
pub fn Terrain.with_wall(self, wall: Wall, grid: Grid) -> Terrain fails Problem {
  if Int(wall.right_x_mm) - wall.left_x_mm < grid.cell_mm { fail :wall_too_thin }

  top = grid.first_row_above(half_mm(wall.top_y_mm))
  admittance = admittance_for(wall.absorption)
  var stacks = copy @stacks, is_showing = false
  for column, edit stack in stacks {
    if half_mm(wall.left_x_mm) <= grid.middle_x(column) < half_mm(wall.right_x_mm)
        and stack.floor < top {
      (stack.floor, stack.tread) = (top, admittance)
      is_showing = true
    }
  }

  if not is_showing { fail :wall_buried }

  for column in 0..stacks.size - 1 {
    (left, right) = (stacks[column].floor, stacks[column + 1].floor)
    stone_column = if left > right { column } else { column + 1 }
    bare_foot = min(@stacks[column].floor, @stacks[column + 1].floor)
    stacks[column].riser = List.filled_by((right - left).abs(), height => {
      row = min(left, right) + height
      is_wall = row >= @stacks[stone_column].floor
      if is_wall { admittance } else { @stacks[column].riser[row - bare_foot] }
    })
  }

  Terrain { stacks }
}

pub fn Terrain.is_stone(self, cell: Cell) -> Bool { cell.row < @stacks[cell.column].floor }
