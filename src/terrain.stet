// Turns a profile and a wall into stone cells. A cell is stone if its middle is below the surface,
// so each column is one run of stone with one run of air above it.

part proofs/terrain

import ./grid { Cell, Count, Grid, HalfMm, border_cells, half_mm }
import ./problem { Problem }
import ./scene { Absorption, Corner, Wall, is_profile }

// How far a surface yields to the air, from 0 if it's rigid to 1 if it yields as more air would.
pub type Admittance = F64 where 0.0 <= it <= 1.0

// The stone in one column.
pub data Stack {
  // The lowest row of air.
  floor: Count,
  // The admittance of the top.
  tread: Admittance,
  // The admittance of each bare face between this column and the next, from the lower floor up.
  riser: List<Admittance>,
}

// The stone in each of a grid's columns.
pub data Terrain { stacks: List<Stack> }

// Says that a terrain has what stepping its air relies on: stone at the bottom and air below the
// sky in each column, a face for each bare side of a cell, and level ground in the borders.
pub spec fn Terrain.fits(self, grid: Grid) -> Bool {
  @stacks.size == grid.columns
    and (every stack in @stacks { 1 <= stack.floor < grid.rows - border_cells })
    and every column in 0..grid.columns - 1 {
      step = @stacks[column + 1].floor - @stacks[column].floor
      @stacks[column].riser.size == step.abs()
        and (border_cells <= column < grid.columns - border_cells - 1 or step == 0)
    }
}

// Returns the level of a profile at `x`, in half millimeters and rounded up.
pub spec fn surface_at(profile: [Corner], x: Int) -> Int {
  last = profile.last() else return 0
  next = profile.find_where(corner => 2 * corner.x_mm > x) else return 2 * last.y_mm
  if next == 0 { return 2 * profile[0].y_mm }

  (a, b) = (profile[next - 1], profile[next])
  2 * a.y_mm + (2 * (b.y_mm - a.y_mm) * (x - 2 * a.x_mm)).ceil_div(2 * (b.x_mm - a.x_mm))
}

// Says that a column's cells are stone just where their middles are below the profile.
pub spec fn is_ground(floor: Count, profile: [Corner], grid: Grid, column: Count) -> Bool {
  grid.middle_y(floor - 1) < surface_at(profile, grid.middle_x(column)) <= grid.middle_y(floor)
}

// Says that stone reaches to within a cell and a half of each corner's height, in one of the two
// columns that the corner is between. Half a cell of that is only the rounding to whole rows.
pub spec fn Terrain.loses_no_stone(self, profile: [Corner], grid: Grid) -> Bool {
  @stacks.size == grid.columns and every corner in profile {
    every x in 1..grid.columns {
      top = grid.middle_y(max(@stacks[x - 1].floor, @stacks[x].floor))
      if grid.middle_x(x - 1) < 2 * corner.x_mm <= grid.middle_x(x) {
        2 * (corner.y_mm - grid.cell_mm) <= top
      }
    }
  }
}

// A straight piece of the surface.
type Segment {
  left_x: HalfMm,
  left_y: HalfMm,
  right_x: HalfMm,
  right_y: HalfMm,
  absorption: Absorption,
}

// Returns the terrain of a valid profile, with no wall.
pub fn Terrain.new(profile: [Corner], grid: Grid) -> Terrain {
  proved require is_profile(profile) and grid.surrounds(profile)
  claim result.fits(grid)
  claim every column in 0..grid.columns {
    is_ground(result.stacks[column].floor, profile, grid, column)
  }

  segments = segments_across(profile, grid)
  var stacks = List<Stack>(), index = 0
  for column in 0..grid.columns {
    invariant stacks.size == column and 0 <= index < segments.size
    invariant if column == 0 {
      index == 0
    } else {
      segments[index].spans(grid.middle_x(column - 1))
        and stacks[column - 1].floor
          == grid.first_row_above(segments[index].y_at(grid.middle_x(column - 1)))
    }

    invariant every done in 0..column {
      1 <= stacks[done].floor < grid.rows - border_cells
        and is_ground(stacks[done].floor, profile, grid, done)
    }

    invariant every done in 0..column - 1 {
      stacks[done].riser.size == (stacks[done + 1].floor - stacks[done].floor).abs()
    }

    x = grid.middle_x(column)
    previous = index
    while segments[index].right_x <= x {
      invariant previous <= index < segments.size and segments[index].left_x <= x

      index += 1
    }

    proof follows_the_profile(segments, profile, grid, index, x)

    floor = grid.first_row_above(segments[index].y_at(x))
    prove 1 <= floor < grid.rows - border_cells
    prove is_ground(floor, profile, grid, column)
    if column > 0 {
      proof crosses_each_level(segments[previous..index + 1], grid.middle_x(column - 1), x)
      edit left = stacks[column - 1]
      left.riser = riser(segments[previous..index + 1], left.floor, floor, grid)
    }

    stacks.push(Stack { floor, tread: segments[index].admittance(), riser: [] })
  }

  proof is_level_in_the_borders(stacks, profile, grid)
  Terrain { stacks }
}

// Returns the profile's segments, with level ground added out to each edge of the grid.
fn segments_across(profile: [Corner], grid: Grid) -> List<Segment> {
  proved require is_profile(profile) and grid.surrounds(profile)
  claim are_segments_of(result, profile, grid)

  first = profile[0]
  var left_x = grid.middle_x(-1), left_y = half_mm(first.y_mm), absorption = first.absorption
  var segments = List<Segment>()
  for at, corner in profile {
    invariant segments.size == at and 0.0 <= absorption <= 1.0
    invariant left_x == if at == 0 { grid.middle_x(-1) } else { 2 * profile[at - 1].x_mm }
    invariant left_y == 2 * profile[max(at - 1, 0)].y_mm
    invariant every done in 0..at { is_segment_of(segments[done], done, profile, grid) }

    (right_x, right_y) = (half_mm(corner.x_mm), half_mm(corner.y_mm))
    segments.push(Segment { left_x, left_y, right_x, right_y, absorption })
    (left_x, left_y, absorption) = (right_x, right_y, corner.absorption)
  }

  right_x = grid.middle_x(grid.columns)
  segments.push(Segment { left_x, left_y, right_x, right_y: left_y, absorption })
  segments
}

// Returns the faces between two columns. Each belongs to the first of the segments between them
// that sound would hit, coming from the side that has the air.
fn riser(
  between: [Segment],
  left_floor: Count,
  right_floor: Count,
  grid: Grid,
) -> List<Admittance> {
  proved require every row in left_floor..right_floor { rises_past(between, grid.middle_y(row)) }
  proved require every row in right_floor..left_floor { falls_past(between, grid.middle_y(row)) }
  proved require every segment in between { segment.left_x <= segment.right_x }
  claim result.size == (right_floor - left_floor).abs()

  List.filled_by((right_floor - left_floor).abs(), height => {
    y = grid.middle_y(min(left_floor, right_floor) + height)
    hit = if left_floor < right_floor {
      between.first_where(segment => segment.left_y <= y < segment.right_y)
    } else {
      between.last_where(segment => segment.right_y <= y < segment.left_y)
    }

    prove hit is not none by {
      prove if left_floor < right_floor { rises_past(between, y) } else { falls_past(between, y) }
    }

    (hit else never).admittance()
  })
}

// It's rounded up, so a cell's middle is below it just when it's below the true surface.
fn Segment.y_at(self, x: HalfMm) -> HalfMm {
  proved require @spans(x)
  claim result == @level_rounded_up(x)
  claim min(@left_y, @right_y) <= result <= max(@left_y, @right_y)

  rise = (@right_y - @left_y).mul_div(x - @left_x, @right_x - @left_x, :ceiling)
  @left_y + (rise else never)
}

// The cells make a slope into a staircase with more surface, so each face has to yield less.
fn Segment.admittance(self) -> Admittance {
  proved require @left_x < @right_x or @left_x == @right_x and @left_y != @right_y

  (run, rise) = (F64(@right_x - @left_x), F64((@right_y - @left_y).abs()))
  share = (run * run + rise * rise).sqrt() / (run + rise)

  // A slope is never longer than its staircase, and rounding mustn't make it so.
  admittance_for(@absorption) * min(share, 1.0)
}

fn admittance_for(absorption: Absorption) -> Admittance {
  // Stone that absorbs nothing is rigid.
  claim if absorption == 0.0 { result <= 1e-12 }

  reflection = (1.0 - absorption).sqrt()

  // So the result is from 0 to 1, even with rounding.
  prove 0.0 <= reflection <= 1.0
  prove 0.0 <= 1.0 - reflection <= 1.0 <= 1.0 + reflection
  (1.0 - reflection) / (1.0 + reflection)
}

// Says that a cell's middle is between the wall's sides and below its top.
pub spec fn is_in_wall(wall: Wall, grid: Grid, column: Count, row: Count) -> Bool {
  2 * wall.left_x_mm <= grid.middle_x(column) < 2 * wall.right_x_mm
    and grid.middle_y(row) < 2 * wall.top_y_mm
}

// Says that the wall's top is a cell or more above all the ground that it stands on.
pub spec fn clears(wall: Wall, profile: [Corner], cell_mm: Int) -> Bool {
  every x in 2 * wall.left_x_mm..2 * wall.right_x_mm {
    surface_at(profile, x) <= 2 * (wall.top_y_mm - cell_mm)
  }
}

// Says that a column is as it was, unless the wall covers its ground. Then it has the wall's top.
spec fn has_top(stack: Stack, bare: Stack, wall: Wall, grid: Grid, column: Count) -> Bool {
  if not is_in_wall(wall, grid, column, bare.floor) {
    return stack.floor == bare.floor and identical(stack.tread, bare.tread)
  }

  grid.middle_y(stack.floor - 1) < 2 * wall.top_y_mm <= grid.middle_y(stack.floor)
    and is_surface_of(stack.tread, wall)
}

spec fn is_surface_of(admittance: Admittance, wall: Wall) -> Bool {
  reflection = (1.0 - wall.absorption).sqrt()
  identical(admittance, (1.0 - reflection) / (1.0 + reflection))
}

// Returns the face between a column and the next at this row, if it's a bare one.
spec fn face_at(stacks: [Stack], column: Int, row: Int) -> Admittance? {
  (left, right) = (try stacks.get(column), try stacks.get(column + 1))
  left.riser.get(row - min(left.floor, right.floor))
}

// Says that each face to a column's right is as it was if its stone was there, and else the wall's.
spec fn has_faces(stacks: [Stack], bare: [Stack], wall: Wall, column: Int) -> Bool {
  if not (0 <= column < stacks.size - 1 and bare.size == stacks.size) { return false }

  (left, right) = (stacks[column].floor, stacks[column + 1].floor)
  ground = bare[if left > right { column } else { column + 1 }].floor
  stacks[column].riser.size == (right - left).abs() and every height, face in stacks[column].riser {
    row = min(left, right) + height
    if row < ground {
      face_at(bare, column, row) is some(before) and identical(face, before)
    } else {
      is_surface_of(face, wall)
    }
  }
}

// Says that the wall's cells, and their faces, are all that differs from the bare terrain.
pub spec fn Terrain.only_adds(self, wall: Wall, bare: Terrain, grid: Grid) -> Bool {
  @stacks.size == grid.columns
    and bare.stacks.size == grid.columns
    and (every x in 0..grid.columns { has_top(@stacks[x], bare.stacks[x], wall, grid, x) })
    and every x in 0..grid.columns - 1 { has_faces(@stacks, bare.stacks, wall, x) }
}

// Returns the same terrain with a wall on it. A wall that the grid might miss is refused, since the
// comparison would then say that it made no difference.
pub fn Terrain.with_wall(self, wall: Wall, grid: Grid) -> Terrain fails Problem {
  proved require @fits(grid) and grid.has_room_for(wall) and 0.0 <= wall.absorption <= 1.0
  spec is_thin = wall.right_x_mm - wall.left_x_mm < grid.cell_mm
  spec shows = any x in 0..grid.columns { is_in_wall(wall, grid, x, @stacks[x].floor) }

  claim if is_thin { fails :wall_too_thin } else if shows { succeeds } else { fails :wall_buried }
  claim if succeeds { result.fits(grid) and result.only_adds(wall, self, grid) }

  if Int(wall.right_x_mm) - wall.left_x_mm < grid.cell_mm { fail :wall_too_thin }

  top = grid.first_row_above(half_mm(wall.top_y_mm))
  admittance = admittance_for(wall.absorption)
  var stacks = copy @stacks, is_showing = false
  for column, edit stack in stacks {
    invariant stacks.size == grid.columns
    invariant every x in 0..column { has_top(stacks[x], @stacks[x], wall, grid, x) }
    invariant every x in column..grid.columns { identical(stacks[x], @stacks[x]) }
    invariant is_showing == any x in 0..column { is_in_wall(wall, grid, x, @stacks[x].floor) }

    if half_mm(wall.left_x_mm) <= grid.middle_x(column) < half_mm(wall.right_x_mm)
        and stack.floor < top {
      (stack.floor, stack.tread) = (top, admittance)
      is_showing = true
    }
  }

  if not is_showing { fail :wall_buried }

  for column in 0..stacks.size - 1 {
    invariant every x in 0..grid.columns { has_top(stacks[x], @stacks[x], wall, grid, x) }
    invariant every x in 0..column { has_faces(stacks, @stacks, wall, x) }

    (left, right) = (stacks[column].floor, stacks[column + 1].floor)
    stone_column = if left > right { column } else { column + 1 }
    bare_foot = min(@stacks[column].floor, @stacks[column + 1].floor)
    stacks[column].riser = List.filled_by((right - left).abs(), height => {
      row = min(left, right) + height
      is_wall = row >= @stacks[stone_column].floor
      if is_wall { admittance } else { @stacks[column].riser[row - bare_foot] }
    })
  }

  Terrain { stacks }
}

pub fn Terrain.is_stone(self, cell: Cell) -> Bool {
  proved require cell.column < @stacks.size

  cell.row < @stacks[cell.column].floor
}
