fn ticks_of(samples: [F32], reach: Size) -> List<Int> {
  distinct_arrivals(samples, reach).map(arrival => Int(arrival.tick))
}

test "a clap's swings count as one arrival, at the largest" {
  expect distinct_arrivals([0.0, 0.25, -0.5, 0.375, -0.125, 0.0, 0.0], 2)
    == [Arrival { tick: 2, peak: 0.5 }]
}

test "two peaks are distinct only if they're out of each other's reach" {
  expect ticks_of([1.0, 0.0, 0.5, 0.0, 0.0, 0.0], 2) == [0]
  expect ticks_of([1.0, 0.0, 0.0, 0.5, 0.0, 0.0], 2) == [0, 3]
  expect ticks_of([0.5, 0.0, 1.0, 0.0, 0.0, 0.0], 2) == [2]
  expect ticks_of([1.0, -1.0, 1.0, 0.0, 0.0, 0.0], 2) == [0]
}

test "silence, and a sound that may still be rising, aren't arrivals" {
  expect ticks_of([], 2) == []
  expect ticks_of([0.0, 0.0, 0.0, 0.0], 2) == []
  expect ticks_of([0.0, 1e-6, 0.0, 0.0], 2) == []
  expect ticks_of([0.0, 0.0, 1.0, 0.0], 2) == []
}

test "listening for longer only adds arrivals at the end" (levels: List<i8>, cut: u8, reach: u8) {
  samples = levels.map(level => F32(level))
  sooner = ticks_of(samples.first_items(cut % 16), reach % 4)
  expect ticks_of(samples, reach % 4).first_items(sooner.size) == sooner
}

const three_arrivals: List<Arrival> = [
  Arrival { tick: 10, peak: 1.0 },
  Arrival { tick: 30, peak: 10.0 },
  Arrival { tick: 110, peak: 0.1 },
]

test "echoes are measured from the first arrival, even if it isn't the loudest" {
  expect echoes(three_arrivals, 2000, -99.0, 0.0) == [
    Echo { tick: 30, delay_ms: 10.0, strength_db: 20.0 },
    Echo { tick: 110, delay_ms: 50.0, strength_db: -20.0 },
  ]

  expect echoes(three_arrivals[..each(0, 1)], 2000, -99.0, 0.0) == []
}

fn listed(strength_db: F64, separation_ms: F64) -> List<Int> {
  echoes(three_arrivals, 2000, strength_db, separation_ms).map(echo => Int(echo.tick))
}

// An echo that only equals a limit isn't listed.
test listed {
  -20.01, 9.99 => [30, 110]
  -20.0, 9.99  => [30]
  -20.01, 10.0 => [110]
  -20.0, 10.0  => []
}
