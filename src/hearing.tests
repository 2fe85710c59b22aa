const any_echo = Criteria { echo_strength_db: -99.0, echo_separation_ms: 0.0, early_ms: 2.0 }

fn hear(samples: [F32]) -> Hearing { Hearing.new(samples, 1000, 1, any_echo) }

test "the change is what the wall adds" {
  (bare, walled) = (hear([3.0, 0.0, 1.0, 0.0]), hear([1.0, 0.0, 3.0, 0.0].map(x => F32(x * 10.0))))
  change = Comparison.new(bare, walled).change else panic("both have a balance")
  expect change.loudness_db.is_near(20.0, 1e-9)
  expect change.clarity_db.is_near(-19.085, 1e-3)
}

test "two seats with no late sound are as clear as each other" {
  dry = hear([1.0, 0.0, 0.0, 0.0])
  expect Comparison.new(dry, dry).change == Change { loudness_db: 0.0, clarity_db: 0.0 }
}

test "there's no change to report while either theater has no balance" {
  (heard, silent) = (hear([1.0, 0.0, 0.0, 0.0]), hear([0.0, 0.0, 0.0, 0.0]))
  expect silent == Hearing { first_arrival: none, echoes: [], balance: none }
  expect Comparison.new(heard, silent).change is none
  expect Comparison.new(silent, heard).change is none
}

test "the early time is counted from the first arrival's peak" {
  // The peak is at tick 12, so the early time ends just before tick 14.
  samples = List.filled(11, F32(0)) + [F32(1), 4.0, 2.0, 3.0, 0.0, 0.0]
  balance = hear(samples).balance else panic("the early time is over")
  expect (balance.early_energy, balance.late_energy) == (0.021, 0.009)
}

test "an echo is late if the early time is its own delay" {
  samples = [F32(1)] + List.filled(498, F32(0)) + [F32(0.5), 0.0]
  [echo] = Hearing.new(samples, 7000, 1, any_echo).echoes else panic("there's one echo")
  expect echo.delay_ms == 71.28571428571429

  hearing = Hearing.new(samples, 7000, 1, Criteria { ..any_echo, early_ms: echo.delay_ms })
  expect hearing.balance?.late_energy == 0.25 / 7000.0
}
