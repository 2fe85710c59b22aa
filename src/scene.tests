import ./shared_scenes { at, corner, small_theater }

fn validate_profile(profile: [Corner]) { Scene { ..small_theater(), profile }.validate() }

test "a theater's extent takes in its wall and its listeners" {
  scene = small_theater()
  expect scene.validate() succeeds
  expect (scene.left_mm(), scene.right_mm()) == (0, 6000)
  expect (scene.bottom_mm(), scene.top_mm()) == (0, 3000)
  expect Scene { ..scene, seats: [at(0, 3500)] }.top_mm() == 3500
  expect Scene { ..scene, source: at(0, 3600) }.top_mm() == 3600
}

test "a profile runs from left to right" {
  expect validate_profile([]) fails :profile_has_no_width
  expect validate_profile([corner(0, 0)]) fails :profile_has_no_width
  expect validate_profile([corner(0, 0), corner(0, 9)]) fails :profile_has_no_width
  expect validate_profile([corner(0, 0), corner(9, 0), corner(8, 0)]) fails :profile_turns_back(2)
}

test "absorption is from 0 to 1" {
  expect validate_profile([corner(0, 0, 0.0), corner(6000, 0, 1.0)]) succeeds

  absorption = each(-0.01, 1.01, F64.nan(), F64.infinity())
  expect validate_profile([corner(0, 0), corner(6000, 0, absorption)]) fails :bad_absorption(1)

  scene = small_theater()
  expect Scene {
    ..scene,
    wall: Wall { ..scene.wall, absorption },
  }.validate() fails :bad_wall_absorption
}

test "nothing stands past the profile's ends" {
  scene = small_theater()
  expect Scene { ..scene, source: at(-1, 900) }.validate() fails :source_off_profile
  expect Scene {
    ..scene,
    seats: [at(6000, 2000), at(6001, 2000)],
  }.validate() fails :seat_off_profile(1)

  wall = each(Wall { ..scene.wall, left_x_mm: -1 }, Wall { ..scene.wall, right_x_mm: 6001 })
  expect Scene { ..scene, wall }.validate() fails :wall_off_profile
}
