// Weighs a seat's early sound against its late sound.

import ./arrivals { delay_ms }

// Each energy is the sum of the squared samples, times a tick's length in seconds.
pub data Balance {
  early_energy: F64,
  late_energy: F64,
  // Early against late, which is positive if there's more early sound. It's infinite if the late
  // sound is perfectly silent.
  clarity_db: F64,
}

// Returns none if the samples end before the late sound begins, since there's nothing to weigh.
pub fn balance(samples: [F32], first_tick: Size, ticks_per_second: Int, early_ms: F64) -> Balance? {
  // Turning `early_ms` into ticks could round differently from an echo's delay, so this compares
  // the delays themselves. The first arrival's peak is always early, and so is the swell before it.
  var split = first_tick + 1
  while split < samples.size and delay_ms(first_tick, split, ticks_per_second) < early_ms {
    split += 1
  }

  if split >= samples.size { return none }

  rate = F64(ticks_per_second)
  early_energy = sum_of_squares(samples[..split]) / rate
  late_energy = sum_of_squares(samples[split..]) / rate
  Balance { early_energy, late_energy, clarity_db: 10.0 * (early_energy / late_energy).log10() }
}

fn sum_of_squares(samples: [F32]) -> F64 { samples.sum(sample => F64(sample) * F64(sample)) }
