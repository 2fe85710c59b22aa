import ./scene { Scene }
import ./shared_scenes { at, corner, small_theater }

// Each of these reflects a simple share of the pressure, and has a simple admittance.
const absorbs_for_third = 0.75
const absorbs_for_ninth = 0.36

fn grid_for(profile: [Corner], wall: Wall) -> Grid {
  Grid.new(Scene { profile, wall, source: at(0, 0), seats: [] }, 100, 1_000_000)
}

fn wall_at(left_x_mm: i32, right_x_mm: i32, top_y_mm: i32) -> Wall {
  Wall { left_x_mm, right_x_mm, top_y_mm, absorption: 1.0 }
}

fn Terrain.stack_at(self, grid: Grid, x_mm: i32) -> Stack {
  @stacks[(grid.cell_at(at(x_mm, 0)) else panic("on the grid")).column]
}

fn in_ninths(admittances: [F64]) -> List<F64> { admittances.map(one => (one * 9.0).round_to(9)) }

test "steps become stacks, and the ground runs on level past each end" {
  scene = small_theater()
  grid = grid_for(scene.profile, scene.wall)
  terrain = Terrain.new(scene.profile, grid)
  floors = [i32(-500), 3950, 4050, 4950, 5050, 6500].map(x_mm => terrain.stack_at(grid, x_mm).floor)
  expect floors == [1, 1, 6, 6, 11, 11]
}

test "a cell whose middle is on a slope is air, and one whose middle is just below is stone" {
  // The slope passes through the middle of the cell at 50, 50, or a 4,000th of a millimeter above.
  (rise, floor) = each((i32(200_000), 1), (i32(200_001), 2))
  profile = [corner(0, 0), corner(200_000, rise)]
  grid = grid_for([corner(0, 0), corner(100, 100)], wall_at(0, 100, 500))
  segment = segments_across(profile, grid)[1]
  expect grid.first_row_above(segment.y_at(half_mm(50))) == floor
}

test "each tread and each part of a riser has its own absorption" {
  profile = [
    corner(0, 0, absorbs_for_ninth),
    corner(500, 0, 1.0),
    corner(500, 200, absorbs_for_third),
    corner(500, 300, 0.0),
    corner(900, 300, absorbs_for_ninth),
    corner(900, 100, 1.0),
  ]

  grid = grid_for(profile, wall_at(0, 100, 500))
  terrain = Terrain.new(profile, grid)
  expect in_ninths(terrain.stack_at(grid, 450).riser) == [9.0, 9.0, 3.0]
  expect in_ninths(terrain.stack_at(grid, 850).riser) == [1.0, 1.0]

  treads = [i32(-50), 450, 550, 950].map(x_mm => terrain.stack_at(grid, x_mm).tread)
  expect in_ninths(treads) == [1.0, 1.0, 0.0, 9.0]
}

test "a face belongs to the surface nearest the air, if several lie between two columns" {
  // A fin and a slot, too narrow for the grid, stand in front of a step. Only the fin's front
  // yields.
  profile = if each(true, false) {
    [
      corner(0, 0),
      corner(470, 0, 1.0),
      corner(470, 200),
      corner(490, 200),
      corner(490, 0),
      corner(510, 0),
      corner(510, 200),
      corner(900, 200),
    ]
  } else {
    [
      corner(0, 200),
      corner(470, 200),
      corner(470, 0),
      corner(490, 0),
      corner(490, 200),
      corner(510, 200, 1.0),
      corner(510, 0),
      corner(900, 0),
    ]
  }

  grid = grid_for(profile, wall_at(0, 100, 500))
  expect Terrain.new(profile, grid).stack_at(grid, 450).riser == [1.0, 1.0]
}

test "a slope's staircase yields as much in all as the slope would" {
  profile = [corner(0, 0), corner(1000, 0, 1.0), corner(5000, 3000)]
  terrain = Terrain.new(profile, grid_for(profile, wall_at(0, 100, 500)))
  total = terrain.stacks.sum(stack => stack.tread + stack.riser.sum())
  expect total.is_near(50.0, 1e-9)
}

test "a wall covers the stone that it stands on, and no other" {
  profile = [corner(0, 0), corner(500, 0, absorbs_for_third), corner(500, 200), corner(900, 200)]
  wall = wall_at(500, 700, 400)
  grid = grid_for(profile, wall)
  terrain = Terrain.new(profile, grid).with_wall(wall, grid)
  expect in_ninths(terrain.stack_at(grid, 450).riser) == [3.0, 3.0, 9.0, 9.0]
  expect terrain.stack_at(grid, 550) == Stack { floor: 5, tread: 1.0, riser: [] }
  expect terrain.stack_at(grid, 650) == Stack { floor: 5, tread: 1.0, riser: [1.0, 1.0] }
  expect terrain.stack_at(grid, 750) == Stack { floor: 3, tread: 0.0, riser: [] }
}

test "a wall on a slope leaves the ground on each side as it was" {
  profile = [
    corner(0, 0, absorbs_for_ninth),
    corner(1000, 2500, absorbs_for_third),
    corner(2000, 0),
  ]
  wall = wall_at(600, 1400, 2000)
  grid = grid_for(profile, wall)
  bare = Terrain.new(profile, grid)
  walled = bare.with_wall(wall, grid)

  // The hill's top stands out of the wall's middle.
  for x_mm in [i32(50), 450, 850, 950, 1050, 1450, 1950] {
    expect walled.stack_at(grid, x_mm) == bare.stack_at(grid, x_mm)
  }

  for x_mm in [i32(650), 750, 1250, 1350] { expect walled.stack_at(grid, x_mm).floor == 21 }
}

test "a wall that the grid might miss is refused" {
  scene = small_theater()
  grid = grid_for(scene.profile, scene.wall)
  terrain = Terrain.new(scene.profile, grid)
  left = i32(each(0..100))
  expect terrain.with_wall(wall_at(left, left + 100, 51), grid) succeeds
  expect terrain.with_wall(wall_at(left, left + 99, 900), grid) fails :wall_too_thin
  expect terrain.with_wall(wall_at(left + 100, left, 900), grid) fails :wall_too_thin
  expect terrain.with_wall(wall_at(left, left + 100, 50), grid) fails :wall_buried
  expect terrain.with_wall(wall_at(5000, 6000, 900), grid) fails :wall_buried
}

test "any profile leaves one face for each bare side of a cell" (moves: List<(u8, i8)>, left: u8) {
  var profile: List<Corner> = [corner(0, 0), corner(400, 0)], x_mm: i32 = 400
  for (run, level) in moves {
    x_mm += i32(run) / 10 * 10
    profile.push(corner(x_mm, i32(level) * 10, 0.5))
  }

  wall = wall_at(x_mm - i32(left) - 100, x_mm - i32(left), 1500)
  grid = grid_for(profile, wall)
  bare = Terrain.new(profile, grid)
  for terrain in [bare, bare.with_wall(wall, grid)] {
    for column, stack in terrain.stacks[..grid.columns - 1] {
      expect stack.floor >= 1
      expect stack.riser.size == (stack.floor - terrain.stacks[column + 1].floor).abs()
      expect 0.0 <= stack.tread <= 1.0 and stack.riser.all(face => 0.0 <= face <= 1.0)
    }
  }
}
