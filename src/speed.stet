// How fast sound goes.

// In millimeters a second.
pub type Speed = Int where 319_000 <= it <= 361_000

// In dry air at 20 °C.
pub const usual_speed = 343_000

pub fn meters_per_second(speed: Speed) -> F64 { F64(speed) / 1000.0 }
