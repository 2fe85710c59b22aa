// Finds stone that the cells would lose. They only know the surface at their middles, so they miss
// whatever rises and falls again between two of those.

import ./grid { Grid, HalfMm, half_mm }
import ./resolution { CellSize }
import ./scene { Corner, is_profile }
import ./terrain { Terrain, is_ground, surface_at }

// Returns how far a corner is above the surface at both of the nearest middles, in half millimeters
// and rounded down. A corner that's exactly at a middle has that as its right-hand one.
spec fn stands_out_by(corner: Corner, profile: [Corner], cell_mm: CellSize) -> Int {
  right = (2 * (2 * corner.x_mm - cell_mm).ceil_div(2 * cell_mm) + 1) * cell_mm
  2 * corner.y_mm - max(surface_at(profile, right - 2 * cell_mm), surface_at(profile, right))
}

// Says that no corner stands out by more than a cell's width, to within half a millimeter.
pub spec fn has_no_thin_stone(profile: [Corner], cell_mm: CellSize) -> Bool {
  every corner in profile {
    stands_out_by(corner, profile, cell_mm) <= width_in_half_mm(cell_mm)
  }
}

// Says that this is the first corner that does, again to within half a millimeter.
pub spec fn is_first_thin_corner(index: Int, profile: [Corner], cell_mm: CellSize) -> Bool {
  0 <= index < profile.size
    and stands_out_by(profile[index], profile, cell_mm) >= width_in_half_mm(cell_mm)
    and every before in 0..index {
      stands_out_by(profile[before], profile, cell_mm) <= width_in_half_mm(cell_mm)
    }
}

spec fn width_in_half_mm(cell_mm: CellSize) -> Int { 2 * cell_mm }

// Returns the first corner that stands out by more than a cell's width.
pub fn first_lost_corner(profile: [Corner], cell_mm: CellSize) -> Size? {
  proved require is_profile(profile)
  claim if result is some(index) {
    is_first_thin_corner(index, profile, cell_mm)
  } else {
    has_no_thin_stone(profile, cell_mm)
  }

  // Lengths from here on are in half millimeters.
  width = 2 * cell_mm
  for index, corner in profile {
    invariant every before in 0..index { stands_out_by(profile[before], profile, cell_mm) <= width }

    right = (2 * (half_mm(corner.x_mm) - cell_mm).ceil_div(width) + 1) * cell_mm
    level = half_mm(corner.y_mm) - width
    if level_rounded_down(profile, right - width) < level
        and level_rounded_down(profile, right) < level {
      return index
    }
  }

  none
}

// Returns the surface's level at `x`. Rounded down, it's below a level just when the true one is.
fn level_rounded_down(profile: [Corner], x: HalfMm) -> Int {
  proved require is_profile(profile)
  claim result <= surface_at(profile, x) <= result + 1

  next = profile.partition_point(corner => half_mm(corner.x_mm) <= x)
  prove every before in 0..next { 2 * profile[before].x_mm <= x } by {
    never_turns_back(profile, before, next - 1)
  }

  if next == 0 { return half_mm(profile[0].y_mm) }
  if next == profile.size { return half_mm(profile[next - 1].y_mm) }

  (a, b) = (profile[next - 1], profile[next])
  (run, rise) = (half_mm(b.x_mm) - half_mm(a.x_mm), half_mm(b.y_mm) - half_mm(a.y_mm))
  half_mm(a.y_mm) + (rise.mul_div(x - half_mm(a.x_mm), run, :floor) else never)
}

proof fn never_turns_back(profile: [Corner], from: Int, to: Int) {
  require is_profile(profile), 0 <= from <= to < profile.size
  decreases to
  claim profile[from].x_mm <= profile[to].x_mm

  if from < to { never_turns_back(profile, from, to - 1) }
}

pub proof fn no_stone_is_lost(terrain: Terrain, profile: [Corner], grid: Grid) {
  require terrain.stacks.size == grid.columns
  require every x in 0..grid.columns { is_ground(terrain.stacks[x].floor, profile, grid, x) }
  require has_no_thin_stone(profile, grid.cell_mm)
  claim terrain.loses_no_stone(profile, grid)
}
