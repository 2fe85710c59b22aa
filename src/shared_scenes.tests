// Scenes that several modules' tests share.

import ./scene { Corner, Point, Scene, Wall }

pub fn at(x_mm: i32, y_mm: i32) -> Point { Point { x_mm, y_mm } }

pub fn corner(x_mm: i32, y_mm: i32, absorption: F64 = 0.0) -> Corner {
  Corner { x_mm, y_mm, absorption }
}

// A floor 4 m long, and then two steps that are each half a meter high.
pub const two_steps: List<Corner> = [
  corner(0, 0),
  corner(4000, 0),
  corner(4000, 500),
  corner(5000, 500),
  corner(5000, 1000),
  corner(6000, 1000),
]

pub const two_seats: List<Point> = [at(4550, 1250), at(5550, 1750)]

pub fn small_theater() -> Scene {
  Scene {
    profile: two_steps,
    wall: Wall { left_x_mm: 200, right_x_mm: 500, top_y_mm: 3000, absorption: 0.0 },
    source: at(3050, 1050),
    seats: two_seats,
  }
}
