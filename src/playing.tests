import ./scene { Wall }
import ./shared_scenes { at, corner, small_theater }

test "a rate is from six times the pitch to 192,000" {
  expect Recording { samples: [], rate: each(2400, 192_000) }.validate(400) succeeds
  too_low = Recording { samples: [], rate: each(2399, 0, Int.min_value()) }
  expect too_low.validate(400) fails :rate_too_low(2400)
  too_high = Recording { samples: [], rate: each(192_001, Int.max_value()) }
  expect too_high.validate(400) fails :rate_too_high
}

test "the first sample that isn't a number within a million of 0 is named" {
  bad = F32(each(F64.nan(), F64.infinity(), -F64.infinity(), 1_000_000.0625, -1_000_000.0625))
  samples = [F32(1e6), -1e6, bad, bad]
  expect Recording { samples, rate: 8000 }.validate(400) fails :bad_sample(2)
  expect Recording { samples: samples[..2], rate: 8000 }.validate(400) succeeds
}

// Sound goes 70 mm in a tick, and 30 periods are 1,470 ticks. The scene is 6 m wide.
test "the time to listen grows with whatever is highest, and with the lowest corner" {
  scene = small_theater()
  taller = each(
    Scene { ..scene, wall: Wall { ..scene.wall, top_y_mm: 8000 } },
    Scene { ..scene, source: at(3050, 8000) },
    Scene { ..scene, seats: [at(0, 1000), at(0, 8000)] },
    Scene { ..scene, profile: [corner(0, 0), corner(3000, 8000), corner(6000, 0)] },
    Scene { ..scene, profile: [corner(0, 0), corner(3000, -5000), corner(6000, 0)] },
  )

  expect first_playable_tick(scene, 100, 4900, 343_000) == 258 + 1470
  expect first_playable_tick(taller, 100, 4900, 343_000) == 400 + 1470
}

// The way there and back is 18 m, which is 276.5 ticks.
test "slower sound takes longer to cross the scene, and 30 periods take as long as ever" {
  expect first_playable_tick(small_theater(), 100, 4900, 319_000) == 277 + 1470
}
