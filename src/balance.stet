// Weighs a seat's early sound against its late sound.

import ./arrivals { delay_ms, ms_between }
import ./resolution { Rate }

// Each energy is the sum of the squared samples, times a tick's length in seconds.
pub data Balance {
  early_energy: F64,
  late_energy: F64,
  // Early against late, which is positive if there's more early sound. It's infinite if the late
  // sound is perfectly silent.
  clarity_db: F64,
}

pub spec fn is_late(tick: Int, first_tick: Int, rate: Int, early_ms: F64) -> Bool {
  tick > first_tick and ms_between(first_tick, tick, rate) >= early_ms
}

pub spec fn energy_of(samples: [F32], rate: Int) -> F64 {
  samples.sum(sample => F64(sample) * F64(sample)) / F64(rate)
}

// Says that each sample counts once, as late if it's `early_ms` or more after the first arrival and
// otherwise as early, and that there's a balance as soon as any sample is late.
pub spec fn is_the_right_balance(
  answer: Balance?,
  samples: [F32],
  first_tick: Int,
  rate: Int,
  early_ms: F64,
) -> Bool {
  weighed = answer
    else return every tick in 0..samples.size { not is_late(tick, first_tick, rate, early_ms) }

  identical(weighed.clarity_db, 10.0 * (weighed.early_energy / weighed.late_energy).log10())
    and any split in 0..samples.size {
      (every tick in 0..samples.size {
        is_late(tick, first_tick, rate, early_ms) == (tick >= split)
      })
        and identical(weighed.early_energy, energy_of(samples[..split], rate))
        and identical(weighed.late_energy, energy_of(samples[split..], rate))
    }
}

proof fn later_is_no_sooner(first: Size, tick: Size, later: Size, rate: Rate) {
  require first <= tick <= later
  claim ms_between(first, tick, rate) <= ms_between(first, later, rate)
}

// Returns none if the samples end before the late sound begins, since there's nothing to weigh.
pub fn balance(
  samples: [F32],
  first_tick: Size,
  ticks_per_second: Rate,
  early_ms: F64,
) -> Balance? {
  proved require early_ms.is_finite()
  claim is_the_right_balance(result, samples, first_tick, ticks_per_second, early_ms)

  // Turning `early_ms` into ticks could round differently from an echo's delay, so this compares
  // the delays themselves. The first arrival's peak is always early, and so is the swell before it.
  var split = first_tick + 1
  while split < samples.size and delay_ms(first_tick, split, ticks_per_second) < early_ms {
    split += 1
  }

  if split >= samples.size { return none }

  prove every tick in split..samples.size {
    is_late(tick, first_tick, ticks_per_second, early_ms)
  } by {
    later_is_no_sooner(first_tick, split, tick, ticks_per_second)
  }

  rate = F64(ticks_per_second)
  early_energy = sum_of_squares(samples[..split]) / rate
  late_energy = sum_of_squares(samples[split..]) / rate
  Balance { early_energy, late_energy, clarity_db: 10.0 * (early_energy / late_energy).log10() }
}

fn sum_of_squares(samples: [F32]) -> F64 { samples.sum(sample => F64(sample) * F64(sample)) }
