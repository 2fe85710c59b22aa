test "on site, a sample is divided by the root of the meters since the clap, beyond the first" {
  // Sound goes half a meter in a tick, and the clap is at tick 3.
  (rate, speed) = each((686, 343_000), (638, 319_000), (722, 361_000))
  site = on_site(List.filled(22, F32(-6)), 3, rate, speed)
  expect site[..6].all(sample => sample == -6.0)
  expect F64(site[6]).is_near(-4.899, 1e-3)
  expect (site[11], site[21]) == (-3.0, -2.0)
  expect on_site([], 3, rate, speed) == []
}
