test "a period is rounded up to whole ticks" {
  // There are 4,900 ticks in a second.
  expect [1, 100, 171].map(pitch => Pulse.new(pitch, 100, 343_000).period_ticks) == [4900, 49, 29]
}

test "a clap peaks at its peak tick, and adds no air in all" {
  pulse = Pulse.new(each(7, 100, 171), 100, each(319_000, 343_000, 361_000))
  added = List.filled_by(3000, tick => F64(pulse.at(tick)))
  expect added.find_max_by(pressure => pressure) == pulse.peak_tick()
  expect added.sum().abs() < 1e-5 * added[pulse.peak_tick()]
}
