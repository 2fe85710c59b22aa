// Why the walk along a profile finds each column's ground, and a segment for each bare face.

part of terrain

spec fn Segment.spans(self, x: Int) -> Bool { @left_x <= x < @right_x }

spec fn Segment.level_rounded_up(self, x: Int) -> Int {
  if @right_x <= @left_x { return @left_y }
  @left_y + ((@right_y - @left_y) * (x - @left_x)).ceil_div(@right_x - @left_x)
}

// Segment number `at` ends at corner number `at`. The first and the last are the level ground.
spec fn is_segment_of(segment: Segment, at: Int, profile: [Corner], grid: Grid) -> Bool {
  if not (0 <= at <= profile.size and profile.size > 0) { return false }

  (left, right) = (profile[max(at - 1, 0)], profile[min(at, profile.size - 1)])
  segment.left_x == (if at == 0 { grid.middle_x(-1) } else { 2 * left.x_mm })
    and segment.right_x
      == (if at == profile.size { grid.middle_x(grid.columns) } else { 2 * right.x_mm })
    and segment.left_y == 2 * left.y_mm
    and segment.right_y == 2 * right.y_mm
    and segment.left_x <= segment.right_x
}

spec fn are_segments_of(segments: [Segment], profile: [Corner], grid: Grid) -> Bool {
  segments.size == profile.size + 1
    and every at, segment in segments { is_segment_of(segment, at, profile, grid) }
}

proof fn follows_the_profile(segments: [Segment], profile: [Corner], grid: Grid, at: Size, x: Int) {
  require is_profile(profile), are_segments_of(segments, profile, grid)
  require at < segments.size, segments[at].spans(x)
  claim segments[at].level_rounded_up(x) == surface_at(profile, x)

  prove every before in 0..at { 2 * profile[before].x_mm <= x }
}

spec fn rises_past(segments: [Segment], y: Int) -> Bool {
  any segment in segments { segment.left_y <= y < segment.right_y }
}

spec fn falls_past(segments: [Segment], y: Int) -> Bool {
  any segment in segments { segment.right_y <= y < segment.left_y }
}

spec fn is_unbroken(segments: [Segment]) -> Bool {
  every at in 1..segments.size { segments[at - 1].right_y == segments[at].left_y }
}

// An unbroken line passes each level that's between its levels at two places.
proof fn crosses_each_level(line: [Segment], from: Int, to: Int) {
  require line.size > 0, is_unbroken(line), from <= to
  require line[0].spans(from), line[line.size - 1].spans(to)

  spec start = line[0].level_rounded_up(from)
  spec end = line[line.size - 1].level_rounded_up(to)
  claim every y in start..end { rises_past(line, y) }
  claim every y in end..start { falls_past(line, y) }

  prove every y in min(start, end)..max(start, end) {
    if start < end { rises_past(line, y) } else { falls_past(line, y) }
  } by {
    stays_between(line[0], from, to)
    stays_on_one_side(line, y)
  }
}

proof fn stays_between(segment: Segment, x: Int, later: Int) {
  require segment.spans(x), x <= later

  spec left = segment.left_y
  spec right = segment.right_y
  claim min(left, right) <= segment.level_rounded_up(x) <= max(left, right)
  claim if segment.spans(later) and left <= right {
    segment.level_rounded_up(x) <= segment.level_rounded_up(later)
  }

  claim if segment.spans(later) and left >= right {
    segment.level_rounded_up(x) >= segment.level_rounded_up(later)
  }
}

proof fn stays_on_one_side(line: [Segment], y: Int) {
  require line.size > 0, is_unbroken(line)
  claim if line[0].right_y <= y and not rises_past(line, y) {
    every at in 0..line.size { line[at].right_y <= y }
  }

  claim if line[0].right_y > y and not falls_past(line, y) {
    every at in 0..line.size { line[at].right_y > y }
  }
}

proof fn is_level_in_the_borders(stacks: [Stack], profile: [Corner], grid: Grid) {
  require is_profile(profile), grid.surrounds(profile), stacks.size == grid.columns
  require every column in 0..grid.columns { is_ground(stacks[column].floor, profile, grid, column) }
  claim every column in 0..grid.columns - 1 {
    border_cells <= column < grid.columns - border_cells - 1
      or stacks[column].floor == stacks[column + 1].floor
  }
}

pub proof fn stays_above_row_0(profile: [Corner], grid: Grid, x: Int) {
  require is_profile(profile), grid.surrounds(profile)
  claim grid.middle_y(0) < surface_at(profile, x)

  if profile.find_where(corner => 2 * corner.x_mm > x) is some(next) and next > 0 {
    (a, b) = (profile[next - 1], profile[next])
    is_part_of_the_rise(2 * (b.y_mm - a.y_mm), x - 2 * a.x_mm, 2 * (b.x_mm - a.x_mm))
  }
}

proof fn is_part_of_the_rise(rise: Int, along: Int, run: Int) {
  require 0 <= along < run
  claim (rise * along).ceil_div(run) >= min(rise, 0)
}

// A wall that's a cell thick has a column, so it shows unless its top is near the ground there.
pub proof fn a_clear_wall_shows(bare: Terrain, profile: [Corner], wall: Wall, grid: Grid) {
  require bare.fits(grid), grid.has_room_for(wall)
  require every x in 0..grid.columns { is_ground(bare.stacks[x].floor, profile, grid, x) }
  claim if wall.right_x_mm - wall.left_x_mm >= grid.cell_mm
      and clears(wall, profile, grid.cell_mm) {
    any x in 0..grid.columns { is_in_wall(wall, grid, x, bare.stacks[x].floor) }
  } by {
    column = grid.first_column_from(2 * wall.left_x_mm)
    prove surface_at(profile, grid.middle_x(column)) <= 2 * (wall.top_y_mm - grid.cell_mm)
  }
}
