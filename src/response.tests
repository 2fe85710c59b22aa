// Gives the filters exact sound, which has none of a grid's errors. Frequencies are in multiples of
// the pitch, and a response has 20 samples to a period.

import ./exact_solution { exact_at }
import ./resolution { Pitch }
import ./speed { usual_speed }

const periods = 45

// Returns a clap on the largest cells that the pitch allows, and their rate of ticks.
fn clap_at(pitch: Pitch, speed: Speed) -> (Pulse, Rate) {
  cell_mm = resolution.max_cell_mm / pitch
  (Pulse.new(pitch, cell_mm, speed), resolution.ticks_per_second(cell_mm))
}

fn open_air(pitch: Pitch, meters: F64, speed: Speed = usual_speed) -> List<F32> {
  (_, rate) = clap_at(pitch, speed)
  exact_at(meters, periods * rate / pitch, pitch, F64(rate), speed).map(pressure => F32(pressure))
}

fn response_to(
  samples: [F32],
  pitch: Pitch,
  meters: F64,
  spreading: Spreading,
  speed: Speed = usual_speed,
) -> List<F64> {
  (pulse, rate) = clap_at(pitch, speed)
  heard = Heard { samples, rate, speed, pulse, meters }
  impulse_response(heard, spreading, 20 * pitch, 20 * periods + 1)
}

// Returns a tone's gain in decibels, and how many of its cycles later it is than this many periods.
fn tone_through(response: [F64], frequency: F64, delay: F64 = 0.0) -> (F64, F64) {
  var real = 0.0, imaginary = 0.0
  for i, sample in response {
    phase = tau * frequency * (F64(i) / 20.0 - delay)
    real += sample * phase.cos()
    imaginary += sample * phase.sin()
  }

  (20.0 * real.hypot(imaginary).log10(), imaginary.atan2(real) / tau)
}

const in_band: List<F64> = [0.125, 0.18, 0.25, 0.35, 0.5, 0.7, 1.0, 1.4, 1.7, 1.85, 2.0]

fn loudest_db(response: [F64], frequencies: [F64]) -> F64 {
  frequencies.map(frequency => tone_through(response, frequency).0).max() else panic("there's one")
}

test "in open air, each tone in the band comes when and as loud as the distance says" {
  // At 85 Hz, the shortest wavelength in the band is about two meters.
  (pitch, wavelengths) = (each(1, 85), each(0.5, 0.62, 0.75, 1.0, 2.0, 2.5, 4.0, 8.0, 10.0))
  speed = each(319_000, 343_000, 361_000)
  meters = wavelengths * F64(speed) / 1000.0 / F64(pitch)
  (pulse, rate) = clap_at(pitch, speed)
  delay = F64(pulse.peak_tick() * pitch) / F64(rate) + wavelengths
  samples = open_air(pitch, meters, speed)
  for (spreading, db_per_decade) in [(Spreading.slice, 10.0), (:on_site, 20.0)] {
    response = response_to(samples, pitch, meters, spreading, speed)
    for frequency in in_band.filter(frequency => frequency * wavelengths >= 1.0) {
      (db, late) = tone_through(response, frequency, delay)
      expect db.is_near(-db_per_decade * meters.log10(), 0.5)
      expect late.abs() < 0.04
    }
  }
}

test "sound fades away on both sides of the band, however near the seat" {
  (pitch, wavelengths) = (each(1, 85), each(0.02, 0.2, 1.0, 8.0))
  meters = wavelengths * 343.0 / F64(pitch)
  response = response_to(open_air(pitch, meters), pitch, meters, each(Spreading.all))
  loudest = loudest_db(response, in_band)
  expect loudest_db(response, List.filled_by(70, i => 3.0 + F64(i) / 10.0)) < loudest - 63.0
  expect loudest_db(response, [1.0 / 32.0]) < loudest - 5.0
  expect loudest_db(response, [0.0]) < loudest - 20.0
}

// Returns the response to a tone that swells as a clap at 343 Hz arrives from 8 m, and never dies.
fn ringing(frequency: F64, height: F64, spreading: Spreading) -> List<F64> {
  samples = List.filled_by(periods * 9800 / 343, tick => {
    time = F64(tick) * 343.0 / 9800.0 - 9.7
    F32(height * (1.0 + (time / 2.5).erf()) / 2.0 * (tau * frequency * time).cos())
  })

  response_to(samples, 343, 8.0, spreading)
}

// The clap is 63 dB down there, so this stands for a resonance of about 70 dB.
test "a resonance that the grid can't carry isn't heard" {
  spreading = each(Spreading.all)
  direct_db = loudest_db(response_to(open_air(343, 8.0), 343, 8.0, spreading), in_band)
  expect loudest_db(ringing(3.0, 0.05, spreading), [3.0, 3.02, 3.1]) < direct_db - 60.0
}

test "sound that's still ringing is faded out, with no click or boom" {
  frequency = each(0.5, 1.0, 2.0)
  response = ringing(frequency, 0.1, each(Spreading.all))
  height = response[400..460].map(sample => sample.abs()).max() else panic("there are samples")
  expect response[460..].all(sample => sample.abs() < 1.02 * height)
  expect response.last_items(100).all(sample => sample == 0.0)

  far_from_it = [0.0, 0.03, 0.06, 0.125, 3.0]
  expect loudest_db(response, far_from_it) < loudest_db(response, [frequency]) - 60.0
}
