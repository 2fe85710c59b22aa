// Scenes and sounds that several modules' tests share.

import math { pi }
import ./resolution { Pitch }
import ./scene { Corner, Point, Scene, Wall }
import ./speed { Speed, usual_speed }

pub fn at(x_mm: i32, y_mm: i32) -> Point { Point { x_mm, y_mm } }

pub fn corner(x_mm: i32, y_mm: i32, absorption: F64 = 0.0) -> Corner {
  Corner { x_mm, y_mm, absorption }
}

// A floor 4 m long, and then two steps that are each half a meter high.
pub const two_steps: List<Corner> = [
  corner(0, 0),
  corner(4000, 0),
  corner(4000, 500),
  corner(5000, 500),
  corner(5000, 1000),
  corner(6000, 1000),
]

pub const two_seats: List<Point> = [at(4550, 1250), at(5550, 1750)]

pub fn small_theater() -> Scene {
  Scene {
    profile: two_steps,
    wall: Wall { left_x_mm: 200, right_x_mm: 500, top_y_mm: 3000, absorption: 0.0 },
    source: at(3050, 1050),
    seats: two_seats,
  }
}

// Returns the exact pressure in open air, by summing the source's past over the Green's function of
// the wave equation in two dimensions.
pub fn exact_at(
  meters: F64,
  ticks: Size,
  pitch: Pitch = 171,
  rate: F64 = 4900.0,
  speed: Speed = usual_speed,
) -> List<F64> {
  (frequency, meters_a_second) = (F64(pitch) / 1.118034, F64(speed) / 1000.0)
  scale = 0.01 * frequency.sqrt() / (2.0 * meters_a_second.sqrt() * 0.4978)
  delays = List.filled_by(400, i => meters / meters_a_second * ((F64(i) + 0.5) * 0.01).cosh())
  List.filled_by(
    ticks,
    tick => scale * delays.sum(delay => {
      phase = pi * ((F64(tick + 1) / rate - delay) * frequency - 1.5)
      if phase.abs() > 5.0 {
        0.0
      } else {
        (4.0 * phase.powi(3) - 6.0 * phase) * (-phase * phase).exp()
      }
    }),
  )
}
