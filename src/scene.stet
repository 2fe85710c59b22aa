// What the caller says about a theater. Lengths are in millimeters, from any origin, and y is up.

import ./problem { Problem }

// A share of sound's energy.
pub type Absorption = F64 where 0.0 <= it <= 1.0

// A place in the side view.
pub data Point { x_mm: i32, y_mm: i32 }

// A corner of the side profile.
pub data Corner {
  x_mm: i32,
  y_mm: i32,
  // The share of energy, from 0 to 1, that the surface from here to the next corner takes from
  // sound that hits it head on.
  absorption: F64,
}

// The proposed stage wall, which stands on the profile.
pub data Wall {
  left_x_mm: i32,
  right_x_mm: i32,
  // The level of its top, which isn't its height above the ground.
  top_y_mm: i32,
  // From 0 to 1, as for a corner.
  absorption: F64,
}

// A theater in side view. The wall, the source and the seats lie between the profile's two ends.
pub data Scene {
  // From left to right, with stone beneath. Two corners with the same x make a riser. Past each
  // end the ground runs on level, with the absorption of the corner at that end.
  profile: [Corner],
  wall: Wall,
  // Where the clap is made.
  source: Point,
  // Where each listener's ears are.
  seats: [Point],
}

// Says that a profile has some width, never turns back, and has only absorptions from 0 to 1.
pub spec fn is_profile(corners: [Corner]) -> Bool {
  corners.size > 0
    and corners[0].x_mm < corners[corners.size - 1].x_mm
    and (every i in 1..corners.size { corners[i - 1].x_mm <= corners[i].x_mm })
    and every corner in corners { 0.0 <= corner.absorption <= 1.0 }
}

pub spec fn Scene.is_valid(self) -> Bool {
  if not is_profile(@profile) { return false }

  (left, right) = (@profile[0].x_mm, @profile[@profile.size - 1].x_mm)
  0.0 <= @wall.absorption <= 1.0
    and left <= @wall.left_x_mm <= right
    and left <= @wall.right_x_mm <= right
    and left <= @source.x_mm <= right
    and every seat in @seats { left <= seat.x_mm <= right }
}

// Says that a problem is of a kind that no other cells would cure.
pub spec fn is_fault_of_a_scene(problem: Problem) -> Bool {
  problem is :bad_absorption(_)
    | :profile_turns_back(_)
    | :profile_has_no_width
    | :bad_wall_absorption
    | :wall_off_profile
    | :source_off_profile
    | :seat_off_profile(_)
}

// Fails if the scene makes no sense on any grid.
pub fn Scene.validate(self) fails Problem {
  claim succeeds == @is_valid()
  claim if fails problem { is_fault_of_a_scene(problem) }

  for index, corner in @profile {
    if not is_absorption(corner.absorption) { fail :bad_absorption(index) }
    if index > 0 and corner.x_mm < @profile[index - 1].x_mm { fail :profile_turns_back(index) }
  }

  if @profile.is_empty() or @left_mm() == @right_mm() { fail :profile_has_no_width }
  if not is_absorption(@wall.absorption) { fail :bad_wall_absorption }
  if not (@spans(@wall.left_x_mm) and @spans(@wall.right_x_mm)) { fail :wall_off_profile }
  if not @spans(@source.x_mm) { fail :source_off_profile }
  if @seats.find_where(seat => not @spans(seat.x_mm)) is some(index) {
    fail :seat_off_profile(index)
  }
}

fn is_absorption(share: F64) -> Bool { 0.0 <= share <= 1.0 }

fn Scene.spans(self, x_mm: i32) -> Bool {
  proved require @profile.size > 0

  @left_mm() <= x_mm <= @right_mm()
}

pub fn Scene.left_mm(self) -> i32 {
  proved require @profile.size > 0

  @profile[0].x_mm
}

pub fn Scene.right_mm(self) -> i32 {
  proved require @profile.size > 0

  @profile[@profile.size - 1].x_mm
}

// Returns the level of the lowest ground.
pub fn Scene.bottom_mm(self) -> i32 {
  proved require @profile.size > 0
  claim every corner in @profile { result <= corner.y_mm }
  claim any corner in @profile { result == corner.y_mm }

  var bottom = @profile[0].y_mm
  for corner in @profile { bottom = min(bottom, corner.y_mm) }
  bottom
}

// Returns the level of the highest thing in the scene.
pub fn Scene.top_mm(self) -> i32 {
  claim result >= @wall.top_y_mm and result >= @source.y_mm
  claim every corner in @profile { result >= corner.y_mm }
  claim every seat in @seats { result >= seat.y_mm }
  claim result == @wall.top_y_mm
    or result == @source.y_mm
    or (any corner in @profile { result == corner.y_mm })
    or any seat in @seats { result == seat.y_mm }

  var top = max(@wall.top_y_mm, @source.y_mm)
  for corner in @profile { top = max(top, corner.y_mm) }
  for seat in @seats { top = max(top, seat.y_mm) }
  top
}
