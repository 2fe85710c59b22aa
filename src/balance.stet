// Weighs a seat's early sound against its late sound.

// Each energy is the sum of the squared samples, times a tick's length in seconds.
pub data Balance {
  early_energy: F64,
  late_energy: F64,
  // Early against late, which is positive if there's more early sound. It's infinite if the late
  // sound is perfectly silent.
  clarity_db: F64,
}

// Returns none if the samples end before the late sound begins, since there's nothing to weigh.
pub fn balance(samples: [F32], first_tick: Size, ticks_per_second: Int, early_ms: F64) -> Balance? {
  rate = F64(ticks_per_second)

  // The first arrival's peak is always early, and so is the swell before it.
  early_ticks = max((early_ms * rate / 1000.0).ceil(), 1.0)
  if early_ticks >= F64(samples.size - first_tick) { return none }

  split = first_tick + (early_ticks.to_int() else panic("early_ms is a positive number"))
  early_energy = sum_of_squares(samples[..split]) / rate
  late_energy = sum_of_squares(samples[split..]) / rate
  Balance { early_energy, late_energy, clarity_db: 10.0 * (early_energy / late_energy).log10() }
}

fn sum_of_squares(samples: [F32]) -> F64 { samples.sum(sample => F64(sample) * F64(sample)) }
