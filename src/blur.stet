// How far a clap can go before the grid blurs it too much for its echoes to be listed.
//
// The blur grows with the cells crossed, and falls as the fifth power of the cells to a wavelength.
// At the limit here, the worst that was found is a peak 0.8 dB off. False echoes begin at about
// twice the distance, first over soft ground.

import ./resolution { CellSize, Pitch, carries, max_cell_mm, max_pitch }
import ./scene { Point, Scene }
import ./speed { Speed }

// How far sound goes, in millimeters on the level or what blurs it as much.
pub type Way = Int where 0 <= it <= 1 << 37

// Returns a way that's no shorter than any between two places, even by a bounce off the lowest
// ground. Sound that goes straight up is blurred three times as fast.
fn way_between(a: Point, b: Point, ground: i32) -> Int {
  across = (Int(a.x_mm) - b.x_mm).abs()
  up = (Int(a.y_mm) - ground) + (Int(b.y_mm) - ground)
  across + 3 * max(up - across, 0)
}

// Returns the longest way to a seat: direct, or by either corner of the wall's top. The wall's face
// reflects sound by a shorter one.
fn way_to(seat: Point, scene: Scene, ground: i32) -> Way {
  var longest = way_between(scene.source, seat, ground)
  for x_mm in [scene.wall.left_x_mm, scene.wall.right_x_mm] {
    top = Point { x_mm, y_mm: scene.wall.top_y_mm }
    longest = max(longest, way_between(scene.source, top, ground) + way_between(top, seat, ground))
  }

  longest
}

pub fn longest_way(scene: Scene) -> Way {
  proved require scene.is_valid()
  claim every seat in scene.seats { way_to(seat, scene, scene.bottom_mm()) <= result }
  claim result == 0 or any seat in scene.seats { way_to(seat, scene, scene.bottom_mm()) == result }

  ground = scene.bottom_mm()
  var longest: Way = 0
  for seat in scene.seats { longest = max(longest, way_to(seat, scene, ground)) }
  longest
}

// Says that the cells to a wavelength, to the fifth power, are at least 500 times the cells along
// the way. So the highest pitch, with 20 cells to a wavelength, can go 6,400 cells.
pub spec fn is_sharp(way: Int, cell_mm: Int, pitch: Int, speed: Int) -> Bool {
  500 * way * pitch * fourth_power(pitch * cell_mm) <= speed * fourth_power(speed)
}

spec fn fourth_power(n: Int) -> Int { (n * n) * (n * n) }

// The most that a pitch times its cell's width can be. Cells of 1 mm carry the highest pitch, and
// wider ones carry less in proportion.
const max_reach = max_pitch

pub fn stays_sharp(way: Way, cell_mm: CellSize, pitch: Pitch, speed: Speed) -> Bool {
  proved require carries(cell_mm, pitch, speed)
  claim result == is_sharp(way, cell_mm, pitch, speed)

  reach = pitch * cell_mm
  prove 1 <= reach <= max_reach
  proof products_keep_order(reach, max_reach, reach, max_reach)
  proof products_keep_order(
    reach * reach,
    max_reach * max_reach,
    reach * reach,
    max_reach * max_reach,
  )
  (left, right) = (500 * way * pitch, (reach * reach) * (reach * reach))
  prove 0 <= left < 1 << 61 and 0 <= right < 1 << 57
  square = i128(speed * speed)
  i128(left) * i128(right) <= i128(speed) * (square * square)
}

proof fn a_lower_pitch_is_sharper(way: Way, cell_mm: CellSize, low: Int, high: Int, speed: Speed) {
  require 1 <= low <= high, carries(cell_mm, high, speed), is_sharp(way, cell_mm, high, speed)
  claim carries(cell_mm, low, speed) and is_sharp(way, cell_mm, low, speed)

  // The left side is built up a factor at a time, and each is no larger for the lower pitch.
  (short, long) = (low * cell_mm, high * cell_mm)
  products_keep_order(low, high, cell_mm, cell_mm)
  products_keep_order(short, long, short, long)
  products_keep_order(short * short, long * long, short * short, long * long)
  products_keep_order(500 * way, 500 * way, low, high)
  products_keep_order(500 * way * low, 500 * way * high, fourth_power(short), fourth_power(long))
}

proof fn products_keep_order(a: Int, more_a: Int, b: Int, more_b: Int) {
  require 0 <= a <= more_a, 0 <= b <= more_b
  claim 0 <= a * b <= more_a * more_b
}

// Returns the highest pitch that these cells carry and keep sharp, or none if 1 Hz is too high.
pub fn highest_sharp_pitch(way: Way, cell_mm: CellSize, speed: Speed) -> Pitch? {
  proved require carries(cell_mm, 1, speed)
  claim every pitch in 1..=max_pitch {
    (pitch <= (result else 0))
      == (carries(cell_mm, pitch, speed) and is_sharp(way, cell_mm, pitch, speed))
  }

  for pitch in reverse 1..resolution.highest_carried_pitch(cell_mm, speed) + 1 {
    if stays_sharp(way, cell_mm, pitch, speed) {
      prove every lower in 1..pitch {
        carries(cell_mm, lower, speed) and is_sharp(way, cell_mm, lower, speed)
      } by {
        a_lower_pitch_is_sharper(way, cell_mm, lower, pitch, speed)
      }

      return pitch
    }
  }

  none
}

// Returns the width of the widest cell that keeps 1 Hz sharp. Any way has one.
pub fn widest_sharp_cell_mm(way: Way, speed: Speed) -> CellSize {
  claim carries(result, 1, speed) and is_sharp(way, result, 1, speed)
  claim every wider in result + 1..=max_cell_mm {
    not (carries(wider, 1, speed) and is_sharp(way, wider, 1, speed))
  }

  var cell_mm: CellSize = min(resolution.widest_carrying_cell_mm(speed), max_cell_mm)
  while not stays_sharp(way, cell_mm, 1, speed) { cell_mm -= 1 }
  cell_mm
}
