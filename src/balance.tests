test "sound is late from exactly `early_ms` after the first arrival" {
  // A tick is 0.5 ms, and the first arrival is at tick 1.
  samples: List<F32> = [-2.0, 6.0, 0.0, 2.0, 0.0]
  expect balance(samples, 1, 2000, each(0.6, 1.0))
    == Balance { early_energy: 0.02, late_energy: 0.002, clarity_db: 10.0 }

  expect balance(samples, 1, 2000, 1.01)
    == Balance { early_energy: 0.022, late_energy: 0.0, clarity_db: F64.infinity() }
}

// 499 ticks at 7,000 a second are 71.28571428571429 ms, which rounds to more than 499 ticks again.
test "a sample is late if `early_ms` is the very delay that it's listed with" {
  (rate, gap) = (each(7000, 16_334, 29), each(1, 7, 61, 499))
  samples = [F32(1)] + List.filled(gap - 1, F32(0)) + [F32(1), F32(0)]
  delay_ms = F64(gap) * 1000.0 / F64(rate)
  expect balance(samples, 0, rate, delay_ms)?.clarity_db == 0.0
  expect balance(samples, 0, rate, F64.from_bits(delay_ms.bits() + 1))?.late_energy == 0.0
}

test "there's no balance until some late sound has been recorded" {
  expect balance([1.0, 1.0, 1.0], 1, 1000, 1.0) is not none
  expect balance([1.0, 1.0, 1.0], 1, 1000, each(1.01, 1e300, F64.max_value())) is none
}

test "the first arrival is early, however short the early time" {
  expect balance([1.0, 1.0], 0, 29, each(1e-300, 5e-324))?.clarity_db == 0.0
}

test "each sample counts once" (levels: List<i8>, first: u8, early: u8) {
  samples = levels.map(level => F32(level)) + List.filled(16, F32(1))
  weighed = balance(samples, first % 8, 1024, F64(early % 7 + 1)) else panic("it's long enough")
  total = levels.sum(level => Int(level) * Int(level)) + 16
  expect (weighed.early_energy + weighed.late_energy) * 1024.0 == F64(total)
}
