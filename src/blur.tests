import ./scene { Wall }
import ./shared_scenes { at, corner }

test "a way is the longest by the ground and the wall, and counts a steep climb three times" {
  scene = Scene {
    profile: [corner(0, 100), corner(42_000, 100)],
    wall: Wall { left_x_mm: 0, right_x_mm: 1000, top_y_mm: 6100, absorption: 0.0 },
    source: at(11_000, 1700),
    seats: [at(20_000, 1300), at(41_000, 1300), at(2000, 1300)],
  }

  expect longest_way(scene) == 11_000 + 41_000
  expect way_to(at(2000, 1300), scene, 100) == 10_000 + (1000 + 3 * 6200)
  expect way_to(at(11_000, 50_100), scene, 100) == 10_000 + (10_000 + 3 * 46_000)
  expect way_to(at(11_000, 50_100), Scene { ..scene, source: at(11_000, 50_100) }, 100) == 300_000
  expect longest_way(Scene { ..scene, seats: [] }) == 0
}

test highest_sharp_pitch {
  0, 10, 343_000               => 1715
  64_000, 10, 343_000          => 1715
  64_001, 10, 343_000          => 1714
  2_048_000, 10, 343_000       => 857
  2_048_000, 10, 319_000       => 797
  137_438_953_472, 1, 361_000  => 616
  109_760_000, 17_150, 343_000 => 1
  109_760_001, 17_150, 343_000 => none
}

test widest_sharp_cell_mm {
  109_760_000, 343_000     => 17_150
  109_760_001, 343_000     => 17_149
  137_438_953_472, 319_000 => 2633
}
