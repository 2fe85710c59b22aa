test highest_carried_pitch {
  1, 343_000      => 17_150
  25, 343_000     => 686
  100, 343_000    => 171
  17_150, 343_000 => 1
  25, 319_000     => 638
  15_950, 319_000 => 1
  1, 361_000      => 18_050
  25, 361_000     => 722
}

test ticks_per_second {
  1      => 490_000
  25     => 19_600
  30     => 16_334
  17_150 => 29
}
