// Rounds to 0 what's far too faint to matter. Otherwise the air ahead of each wave would fill with
// subnormal numbers, on which a processor is many times slower.
pub inline fn flushed(value: F32) -> F32 {
  claim identical(result, value) or (result == 0.0 and value.abs() < 1e-20)

  if value.abs() < 1e-20 { 0.0 } else { value }
}
