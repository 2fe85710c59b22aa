// How sound weakens with distance. The grid is a slice, so on site is worked out from its samples.

import ./resolution { Rate }
import ./speed { Speed, meters_per_second }

// How sound spreads.
pub type Spreading =
  // In two dimensions, as on the grid. It falls 3 dB as the distance doubles.
  | slice
  // In three, where it falls 6 dB. The bowl's curve still plays no part.
  | on_site

// Says that each sample is divided by the square root of the meters that sound has traveled since
// the clap's tick, or up to a meter is left as it is.
pub spec fn is_on_site(site: [F32], slice: [F32], clap_tick: Int, rate: Int, speed: Int) -> Bool {
  site.size == slice.size and every tick, sample in slice {
    meters = (F64(tick) - F64(clap_tick)) * (F64(speed) / 1000.0) / F64(rate)
    identical(site[tick], if meters > 1.0 { F32(F64(sample) / meters.sqrt()) } else { sample })
  }
}

// Returns a seat's samples as they'd be on site.
pub fn on_site(slice: [F32], clap_tick: Int, rate: Rate, speed: Speed) -> List<F32> {
  claim is_on_site(result, slice, clap_tick, rate, speed)

  List.filled_by(slice.size, tick => {
    meters = (F64(tick) - F64(clap_tick)) * meters_per_second(speed) / F64(rate)
    if meters > 1.0 { F32(F64(slice[tick]) / meters.sqrt()) } else { slice[tick] }
  })
}
