// What a clap should sound like, for several modules' tests to compare with.

import math { pi }
import ./resolution { Pitch }
import ./speed { Speed, usual_speed }

// Returns the exact pressure in open air, by summing the source's past over the Green's function of
// the wave equation in two dimensions.
pub fn exact_at(
  meters: F64,
  ticks: Size,
  pitch: Pitch = 171,
  rate: F64 = 4900.0,
  speed: Speed = usual_speed,
) -> List<F64> {
  (frequency, meters_a_second) = (F64(pitch) / 1.118034, F64(speed) / 1000.0)
  scale = 0.01 * frequency.sqrt() / (2.0 * meters_a_second.sqrt() * 0.4978)
  delays = List.filled_by(400, i => meters / meters_a_second * ((F64(i) + 0.5) * 0.01).cosh())
  List.filled_by(
    ticks,
    tick => scale * delays.sum(delay => {
      phase = pi * ((F64(tick + 1) / rate - delay) * frequency - 1.5)
      if phase.abs() > 5.0 {
        0.0
      } else {
        (4.0 * phase.powi(3) - 6.0 * phase) * (-phase * phase).exp()
      }
    }),
  )
}
