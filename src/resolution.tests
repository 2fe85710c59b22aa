test highest_pitch {
  1      => 17_150
  25     => 686
  100    => 171
  17_150 => 1
}

test ticks_per_second {
  1      => 490_000
  25     => 19_600
  30     => 16_334
  17_150 => 29
}
