import ./shared_scenes { corner }

test "a corner is measured against the higher middle, and the first is named" {
  // The middles are at 50 and 150, and the ground steps up to 300 between them.
  (top_mm, lost) = each((400, false), (401, true))
  top = i32(top_mm)
  profile = [corner(0, 0), corner(70, 0), corner(70, top), corner(90, top), corner(90, 300)]
  expect first_lost_corner(profile, 100) == if lost { 2 } else { none }
}

test "a corner that's out by less than half a millimeter more than a cell is lost" {
  // At 150 the slope is a 200th of a millimeter below 100, or just at it.
  (foot_mm, lost) = each((99, true), (100, false))
  profile = [
    corner(0, 0),
    corner(100, 0),
    corner(100, 200),
    corner(149, 100),
    corner(349, i32(foot_mm)),
  ]

  expect first_lost_corner(profile, 100) == if lost { 2 } else { none }
}

test "a cliff, a gutter and a profile's ends are never lost, wherever they are" {
  x = i32(each(-200..200))
  cliffs = [corner(x, 9000), corner(x, 0), corner(x + 5, 0), corner(x + 5, 9000)]
  expect first_lost_corner(cliffs, 100) is none
}

test "a fin with no width is lost on any cells" {
  fin = [corner(0, 0), corner(50, 0), corner(50, 2000), corner(50, 0), corner(100, 0)]
  expect first_lost_corner(fin, each(1, 7, 100)) == 2
}
