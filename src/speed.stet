// How fast sound goes in air of each temperature.

pub const min_celsius = -20
pub const max_celsius = 50
pub type Celsius = Int where min_celsius <= it <= max_celsius

// In millimeters a second, in the coldest air and the warmest.
const min_speed = 319_000
pub const max_speed = 361_000
pub type Speed = Int where min_speed <= it <= max_speed

// The air of a caller who gives no temperature.
pub const usual_celsius = 20
pub const usual_speed = 343_000

pub fn speed_at(celsius: Celsius) -> Speed { usual_speed + 600 * (celsius - usual_celsius) }

pub fn meters_per_second(speed: Speed) -> F64 { F64(speed) / 1000.0 }
