// Finds the first arrival and the distinct echoes in one seat's samples.

// The moment at which a sound peaks at a seat.
pub data Arrival {
  // Its place in the seat's samples.
  tick: Size,
  // The size of that sample.
  peak: F64,
}

// A distinct arrival after the first.
pub data Echo {
  // The place of its peak in the seat's samples.
  tick: Size,
  // How long it comes after the first arrival.
  delay_ms: F64,
  // Its peak against the first arrival's, which is negative if it's weaker.
  strength_db: F64,
}

// This is 100 dB below the clap at a meter, and above what rounding leaves in the air unless a
// wavelength is many thousands of cells.
const silence = 1e-5

// A clap swings up and down a few times. So that it counts once, an arrival is the largest sample
// within `reach` ticks on each side, and the earlier wins a tie. All of that time after it must
// have been recorded, so that listening for longer never takes an arrival back.
pub spec fn is_distinct(samples: [F32], tick: Int, reach: Int) -> Bool {
  0 <= tick < samples.size - reach
    and F64(samples[tick].abs()) > 1e-5
    and (every other in max(0, tick - reach)..tick { samples[other].abs() < samples[tick].abs() })
    and (every other in tick + 1..tick + reach + 1 { samples[other].abs() <= samples[tick].abs() })
}

// Returns the distinct arrivals, in order of time.
pub fn distinct_arrivals(samples: [F32], reach: Size) -> List<Arrival> {
  claim every arrival in result {
    is_distinct(samples, arrival.tick, reach) and arrival.peak == F64(samples[arrival.tick].abs())
  }

  claim every tick in 0..samples.size {
    if is_distinct(samples, tick, reach) {
      any arrival in result { arrival.tick == tick }
    }
  }

  claim every i in 1..result.size { result[i - 1].tick < result[i].tick }

  var arrivals = List<Arrival>()
  for tick in 0..samples.size - reach {
    if stands_out(samples, tick, reach) {
      arrivals.push(Arrival { tick, peak: F64(samples[tick].abs()) })
    }
  }

  arrivals
}

// Returns the tick of the first of those, without looking for the rest.
pub fn first_distinct_tick(samples: [F32], reach: Size) -> Size? {
  claim if result is some(first) { is_distinct(samples, first, reach) }
  claim every tick in 0..(result else samples.size) { not is_distinct(samples, tick, reach) }

  for tick in 0..samples.size - reach {
    if stands_out(samples, tick, reach) { return tick }
  }

  none
}

// It looks outward on both sides at once, since most samples lose to a neighbor.
fn stands_out(samples: [F32], tick: Size, reach: Size) -> Bool {
  require tick < samples.size - reach
  claim result == is_distinct(samples, tick, reach)

  size = samples[tick].abs()
  if not F64(size) > silence { return false }

  for gap in 1..reach + 1 {
    if gap <= tick and not samples[tick - gap].abs() < size { return false }
    if not samples[tick + gap].abs() <= size { return false }
  }

  true
}

pub spec fn ms_between(first: Int, later: Int, ticks_per_second: Int) -> F64 {
  F64(later - first) * 1000.0 / F64(ticks_per_second)
}

pub spec fn db_between(first: F64, later: F64) -> F64 { 20.0 * (later / first).log10() }

// Returns the time from one tick to another. Echoes and the balance both use it, so that they agree
// to the last bit.
pub fn delay_ms(first: Size, later: Size, ticks_per_second: Int) -> F64 {
  F64(later - first) * 1000.0 / F64(ticks_per_second)
}

// Returns the arrivals after the first that exceed both limits, in the same order.
pub fn echoes(
  arrivals: [Arrival],
  ticks_per_second: Int,
  strength_db: F64,
  separation_ms: F64,
) -> List<Echo> {
  claim every echo in result {
    echo.strength_db > strength_db and echo.delay_ms > separation_ms
  }

  claim every echo in result {
    any i in 1..arrivals.size {
      echo.tick == arrivals[i].tick
        and echo.delay_ms == ms_between(arrivals[0].tick, arrivals[i].tick, ticks_per_second)
        and echo.strength_db == db_between(arrivals[0].peak, arrivals[i].peak)
    }
  }

  claim every i in 1..arrivals.size {
    if db_between(arrivals[0].peak, arrivals[i].peak) > strength_db
        and ms_between(arrivals[0].tick, arrivals[i].tick, ticks_per_second) > separation_ms {
      any echo in result { echo.tick == arrivals[i].tick }
    }
  }

  claim if every i in 1..arrivals.size { arrivals[i - 1].tick < arrivals[i].tick } {
    every i in 1..result.size { result[i - 1].tick < result[i].tick }
  }

  first = arrivals.first() else return []
  arrivals[1..]
    .map(arrival => Echo {
      tick: arrival.tick,
      delay_ms: delay_ms(first.tick, arrival.tick, ticks_per_second),
      strength_db: 20.0 * (arrival.peak / first.peak).log10(),
    })
    .filter(echo => echo.strength_db > strength_db and echo.delay_ms > separation_ms)
}
