import ./src/samples { at, small_theater }
import ./src/scene { Wall }

// There are 4,900 ticks in a second, so sound goes 70 mm in each.
const coarse = Settings { cell_mm: 100, pitch_hz: 171, max_cells: 1_000_000 }

fn run(scene: Scene, ticks: Int) -> Study {
  var study = Study.new(scene, coarse)
  _ = study.advance(ticks)
  study
}

test "a pitch that's too high is refused with one that works" {
  (cell_mm, highest) = each((25, 686), (30, 571), (100, 171))
  settings = Settings { ..coarse, cell_mm, pitch_hz: each(highest + 1, Int.max_value()) }
  expect Study.new(small_theater(), settings) fails :pitch_too_high(highest)
  expect Study.new(small_theater(), Settings { ..settings, pitch_hz: highest }) succeeds
  expect highest_pitch(cell_mm) == highest
}

test "settings that make no sense are refused" {
  scene = small_theater()
  expect Study.new(scene, Settings { ..coarse, cell_mm: each(-1, 0, 17_151) }) fails :bad_cell_size
  expect Study.new(scene, Settings { ..coarse, pitch_hz: each(-1, 0) }) fails :pitch_not_positive
  expect Study.new(scene, Settings { ..coarse, max_cells: 1000 }) fails :too_many_cells(_)
}

test "nobody claps or listens from inside the ground or the wall" {
  scene = small_theater()
  inside = each(at(3000, -1), at(4500, 499), at(300, 2999), at(3000, i32.min_value()))
  expect Study.new(Scene { ..scene, source: inside }, coarse) fails :source_in_stone
  expect Study.new(Scene { ..scene, seats: [at(4500, 500), inside] }, coarse) fails :seat_in_stone(
    1
  )
}

test "every listener has one sample per tick, however the run is divided" (parts: List<u8>) {
  // Two of these share a cell, and one shares the source's.
  scene = Scene { ..small_theater(), seats: [at(5550, 1750), at(5551, 1751), at(3050, 1050)] }
  var study = Study.new(scene, coarse), total = 0
  for part in parts.first_items(6) {
    total += part % 40
    expect study.advance(part % 40) == total
  }

  whole = run(scene, total)
  for seat in 0..3 {
    for staging in Staging.all {
      expect study.samples(seat, staging).size == total
      expect study.samples(seat, staging) == whole.samples(seat, staging)
    }
  }
}

test "a call that's refused changes nothing" {
  var study = run(small_theater(), 5)
  expect study.advance(-1) fails :negative_ticks
  expect study.samples(each(-1, 2), :with_wall) fails :no_such_seat
  expect study.ticks() == 5
}

test "a seat can't tell the theaters apart until sound has been to the wall and back" {
  // By way of the wall, it's 6.6 m or 94 ticks from the source to the first seat.
  study = run(small_theater(), 160)
  (bare, walled) = (study.samples(0, :without_wall), study.samples(0, :with_wall))
  expect bare[..94].any(sample => sample > 0.5)
  expect every tick in 0..94 { (bare[tick] - walled[tick]).abs() < 1e-6 }
  expect any tick in 94..160 { (bare[tick] - walled[tick]).abs() > 0.2 }
}

test "the theater without the wall doesn't depend on the wall" {
  scene = small_theater()
  wall = Wall { left_x_mm: 1000, right_x_mm: 2000, top_y_mm: 5000, absorption: 0.5 }
  (first, second) = (run(scene, 250), run(Scene { ..scene, wall }, 250))
  for tick, sample in first.samples(1, :without_wall) {
    expect (sample - second.samples(1, :without_wall)[tick]).abs() < 1e-5
  }
}
