// What can be played to a seat, and when.

import ./problem { Problem }
import ./resolution { Pitch, Rate }
import ./scene { Scene }
import ./speed { Speed }

// The frequencies at which a recording is played at its true level.
pub data Band { lowest_hz: F64, highest_hz: F64 }

// One channel of sound, as it would be heard a meter from the source in open air.
pub data Recording {
  // Each is from -1,000,000 to 1,000,000.
  samples: [F32],
  // Samples in a second, from six times the study's pitch to 192,000.
  rate: Int,
}

pub const max_rate = 192_000
pub const max_sample = 1_000_000

pub spec fn is_sample(value: F32) -> Bool { -1_000_000.0 <= value <= 1_000_000.0 }

pub spec fn Recording.is_valid(self, pitch: Int) -> Bool {
  6 * pitch <= @rate <= 192_000 and every sample in @samples { is_sample(sample) }
}

pub spec fn Recording.is_first_bad_sample(self, index: Int) -> Bool {
  0 <= index < @samples.size
    and not is_sample(@samples[index])
    and every before in 0..index { is_sample(@samples[before]) }
}

// Fails if a recording can't be played at this pitch.
pub fn Recording.validate(self, pitch: Pitch) fails Problem {
  claim succeeds == @is_valid(pitch)

  // A response reaches up to three times the pitch, and a lower rate couldn't hold that.
  lowest = 6 * pitch
  if @rate < lowest { fail :rate_too_low(lowest) }
  if @rate > max_rate { fail :rate_too_high }
  if @samples.find_where(sample => not sample.abs() <= F32(max_sample)) is some(index) {
    fail :bad_sample(index)
  }
}

// Says that by this tick, there's been time for sound to travel twice the sum of the scene's width
// and height, plus 30 periods of the pitch. Both sides are multiplied by all three divisors.
pub spec fn is_long_enough(tick: Int, scene: Scene, pitch: Int, rate: Int, speed: Int) -> Bool {
  require scene.is_valid()

  width = Int(scene.profile[scene.profile.size - 1].x_mm) - scene.profile[0].x_mm
  height = Int(scene.top_mm()) - scene.bottom_mm()
  tick * speed * pitch >= 2 * (width + height) * pitch * rate + 30 * speed * rate
}

// Returns the first tick at which playing wouldn't lose the wall's echo.
pub fn first_playable_tick(scene: Scene, pitch: Pitch, rate: Rate, speed: Speed) -> Int {
  proved require scene.is_valid()
  claim is_long_enough(result, scene, pitch, rate, speed)
  claim not is_long_enough(result - 1, scene, pitch, rate, speed)

  width = Int(scene.right_mm()) - scene.left_mm()
  height = Int(scene.top_mm()) - scene.bottom_mm()

  // The time is a fraction of whole numbers, so that no rounding can add a tick.
  (2 * (width + height) * pitch + 30 * speed).mul_div(rate, speed * pitch, :ceiling) else never
}
