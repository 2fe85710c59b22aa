import math { tau }
import ./src/scene { Corner, Wall }
import ./src/shared_scenes { at, corner, small_theater }
import ./src/thin_stone

// There are 4,900 ticks in a second, so sound goes 70 mm in each.
const coarse = Settings { cell_mm: 100, pitch_hz: 171, max_cells: 1_000_000 }

const speech = Criteria { echo_strength_db: -30.0, echo_separation_ms: 10.0, early_ms: 20.0 }

const level_ground: List<Corner> = [corner(0, 0), corner(6000, 0)]
const one_seat: List<Point> = [at(5050, 50)]

fn level_scene(wall_top_mm: i32 = 3000) -> Scene {
  Scene {
    profile: level_ground,
    wall: Wall { left_x_mm: 0, right_x_mm: 500, top_y_mm: wall_top_mm, absorption: 0.0 },
    source: at(3050, 50),
    seats: one_seat,
  }
}

fn run(scene: Scene, ticks: Int, settings: Settings = coarse, celsius: Int = 20) -> Study {
  var study = Study.new_with_temperature(scene, settings, celsius)
  _ = study.advance(ticks)
  study
}

// ---- Making a study, with its refusals in the order that they come ----

test "a temperature that's out of range is refused with the range, before any other fault" {
  celsius = each(-21, 51, Int.min_value(), Int.max_value())
  settings = Settings { ..coarse, cell_mm: each(100, 0) }
  expect Study.new_with_temperature(small_theater(), settings, celsius) fails :bad_temperature
  expect explain(:bad_temperature) == "the temperature must be from -20 to 50 degrees Celsius"
}

test "settings that make no sense are refused" {
  scene = small_theater()
  expect Study.new(scene, Settings { ..coarse, cell_mm: each(-1, 0, 17_151) }) fails :bad_cell_size
  expect Study.new(scene, Settings { ..coarse, pitch_hz: each(-1, 0) }) fails :pitch_not_positive
  expect Study.new(scene, Settings { ..coarse, max_cells: 1000 }) fails :too_many_cells(_)
}

test "a cell that can carry no pitch in cold air is refused with one that can" {
  scene = Scene {
    profile: [corner(0, 0), corner(90_000, 0)],
    wall: Wall { left_x_mm: 0, right_x_mm: 20_000, top_y_mm: 40_000, absorption: 0.0 },
    source: at(50_000, 0),
    seats: [],
  }

  (celsius, widest) = each((-20, 15_950), (19, 17_120))
  settings = Settings { ..coarse, cell_mm: each(widest + 1, 17_150), pitch_hz: 1 }
  expect Study.new_with_temperature(scene, settings, celsius) fails :cell_too_wide(widest)
  expect Study.new_with_temperature(
    scene,
    Settings { ..settings, cell_mm: widest },
    celsius,
  ) succeeds
  expect explain(:cell_too_wide(widest))
    == "in air this cold, a cell can be at most {widest} mm wide"
}

test "a pitch that's too high is refused with one that works" {
  (cell_mm, highest) = each((25, 686), (30, 571), (100, 171))
  settings = Settings { ..coarse, cell_mm, pitch_hz: each(highest + 1, Int.max_value()) }
  expect Study.new(small_theater(), settings) fails :pitch_too_high(highest)
  expect Study.new(small_theater(), Settings { ..settings, pitch_hz: highest }) succeeds
  expect highest_pitch(cell_mm) == highest
}

test "the highest pitch goes by the wavelength in the study's air" {
  (celsius, highest) = each((-20, 159), (0, 165), (19, 171), (50, 180))
  settings = Settings { ..coarse, pitch_hz: highest + 1 }
  expect Study.new_with_temperature(small_theater(), settings, celsius) fails :pitch_too_high(
    highest
  )
  expect run(small_theater(), 0, Settings { ..coarse, pitch_hz: highest }, celsius) succeeds
}

test "nobody claps or listens from inside the ground or the wall" {
  scene = small_theater()
  inside = each(at(3000, -1), at(4500, 499), at(300, 2999), at(3000, i32.min_value()))
  expect Study.new(Scene { ..scene, source: inside }, coarse) fails :source_in_stone
  expect Study.new(Scene { ..scene, seats: [at(4500, 500), inside] }, coarse) fails :seat_in_stone(
    1
  )
}

test "a scene that doesn't suit the grid is refused for its size, wall, source and seats in turn" {
  underground = [at(5000, -1)]
  var scene = Scene { ..level_scene(), source: at(3000, -1), seats: underground }
  scene.wall.right_x_mm = 99
  expect refusal_of(scene, Settings { ..coarse, max_cells: 1000 })
    == "the scene needs 137 by 73 cells, which is more than max_cells"
  expect refusal_of(scene) == "the wall is thinner than a cell"

  (scene.wall.right_x_mm, scene.wall.top_y_mm) = (500, 50)
  expect refusal_of(scene) == "the wall's top isn't above the ground"

  scene.wall.top_y_mm = 3000
  expect refusal_of(scene) == "the source is inside the ground or the wall"

  scene.source = at(3000, 0)
  expect refusal_of(scene) == "seat 0 is inside the ground or the wall"
}

fn refusal_of(scene: Scene, settings: Settings = coarse) -> Text? {
  _ = Study.new(scene, settings) catch problem { return explain(problem) }
  none
}

// Returns a study of level ground with a parapet on it, and a seat behind that.
fn behind_parapet(left_mm: i32, right_mm: i32, top_mm: i32 = 2500, cell_mm: Int = 100) -> Study {
  outline: List<(i32, i32)> = [
    (0, 0),
    (left_mm, 0),
    (left_mm, top_mm),
    (right_mm, top_mm),
    (right_mm, 0),
    (20_000, 0),
  ]
  scene = Scene {
    profile: outline.map(((x_mm, y_mm)) => corner(x_mm, y_mm, 0.02)),
    wall: Wall { left_x_mm: 0, right_x_mm: 500, top_y_mm: 1000, absorption: 0.02 },
    source: at(6000, 1600),
    seats: [at(11_000, 800)],
  }

  Study.new(scene, Settings { ..coarse, cell_mm })
}

test "a parapet that the cells would lose is refused" {
  expect behind_parapet(10_060, 10_140) fails :corner_too_thin(2)
  expect behind_parapet(9970, 10_050) fails :corner_too_thin(2)
  expect behind_parapet(10_060, 10_140, top_mm: 101) fails :corner_too_thin(2)
}

test "a parapet is accepted if it has a cell's middle in it, or is only a cell high" {
  (left_mm, right_mm) = each((10_000, 10_080), (10_060, 10_160), (10_050, 10_130))
  expect behind_parapet(i32(left_mm), i32(right_mm)) succeeds
  expect behind_parapet(10_060, 10_140, top_mm: 100) succeeds
}

test "a steep point is refused on smaller cells too, and accepted with a flat top" {
  settings = Settings { ..coarse, cell_mm: each(100, 20, 10) }
  before: List<Corner> = [corner(0, 0), corner(3900, 0)]
  after: List<Corner> = [corner(4100, 0), corner(6000, 0)]
  pointed = before + [corner(4000, 1000)] + after
  flat = before + [corner(3950, 1000), corner(4050, 1000)] + after
  expect Study.new(Scene { ..level_scene(), profile: pointed }, settings) fails :corner_too_thin(2)
  expect Study.new(Scene { ..level_scene(), profile: flat }, settings) succeeds
}

test "thin stone is refused even where the wall would cover it" {
  parapet: List<Corner> = [corner(260, 0), corner(260, 900), corner(340, 900), corner(340, 0)]
  profile = [corner(0, 0)] + parapet + [corner(6000, 0)]
  expect Study.new(Scene { ..level_scene(), profile }, coarse) fails :corner_too_thin(2)
}

test "any other refusal comes before that of thin stone" {
  fin = [corner(0, 0), corner(4000, 0), corner(4000, 900), corner(4000, 0), corner(6000, 0)]
  scene = Scene { ..small_theater(), profile: fin }
  expect Study.new(scene, coarse) fails :corner_too_thin(2)
  expect Study.new(Scene { ..scene, seats: [at(5000, -1)] }, coarse) fails :seat_in_stone(0)
  expect Study.new(scene, Settings { ..coarse, max_cells: 1000 }) fails :too_many_cells(_)
}

test "the temperature sets the speed, and leaves the ticks and the band alone" {
  (celsius, speed) = each((20, 343.0), (7, 335.2), (0, 331.0), (-20, 319.0), (50, 361.0))
  study = run(small_theater(), 0, Settings { ..coarse, cell_mm: 25, pitch_hz: 400 }, celsius)
  expect study.speed_of_sound() == speed
  expect study.ticks_per_second() == 19_600 and study.clap_tick() == 82
  expect study.band() == Band { lowest_hz: 50.0, highest_hz: 800.0 }
}

test "a study that's given no temperature is one at 20 °C" {
  given = run(small_theater(), 120, celsius: 20)
  var usual = Study.new(small_theater(), coarse)
  _ = usual.advance(120)
  expect usual.speed_of_sound() == 343.0
  for staging in Staging.all {
    expect given.samples(0, staging) == usual.samples(0, staging)
  }
}

// ---- Samples and the picture ----

test "every listener has one sample per tick, however the run is divided" (parts: List<u8>) {
  // Two of these share a cell, and one shares the source's.
  scene = Scene { ..small_theater(), seats: [at(5550, 1750), at(5551, 1751), at(3050, 1050)] }
  var study = Study.new(scene, coarse), total = 0
  for part in parts.first_items(6) {
    total += part % 40
    expect study.advance(part % 40) == total
  }

  whole = run(scene, total)
  for seat in 0..3 {
    for staging in Staging.all {
      expect study.samples(seat, staging).size == total
      expect study.samples(seat, staging) == whole.samples(seat, staging)
    }
  }
}

// The wall is the highest thing here, so the seats don't change the grid.
test "each of many seats hears what it would hear alone" {
  seats =
    List.filled_by(12, seat => at(i32(seat * 1700 % 5400 + 550), i32(seat * 700 % 1900 + 1050)))
  together = run(Scene { ..small_theater(), seats }, 150)
  for index, seat in seats {
    alone = run(Scene { ..small_theater(), seats: [seat] }, 150)
    for staging in Staging.all {
      expect together.samples(index, staging) == alone.samples(0, staging)
    }

    expect together.compare(index, speech) == alone.compare(0, speech)
    expect alone.compare(0, speech).with_wall.first_arrival is not none
  }
}

test "a high seat makes the grid larger, which changes next to nothing for the others" {
  scene = small_theater()
  (low, high) = (run(scene, 250), run(Scene { ..scene, seats: scene.seats + [at(0, 9000)] }, 250))
  (seat, staging) = (each(0, 1), each(Staging.all))
  for tick, sample in low.samples(seat, staging) {
    expect (sample - high.samples(seat, staging)[tick]).abs() < 1e-5
  }
}

test "a call that's refused changes nothing" {
  var study = run(small_theater(), 5)
  expect study.advance(each(-1, Int.max_value())) fails :bad_tick_count
  expect study.samples(each(-1, 2), :with_wall) fails :no_such_seat
  expect study.ticks() == 5
}

test "a seat can't tell the theaters apart until sound has been to the wall and back" {
  // By way of the wall, it's 6.6 m or 94 ticks from the source to the first seat.
  study = run(small_theater(), 160)
  (bare, walled) = (study.samples(0, :without_wall), study.samples(0, :with_wall))
  expect bare[..94].any(sample => sample > 0.5)
  expect every tick in 0..94 { (bare[tick] - walled[tick]).abs() < 1e-6 }
  expect any tick in 94..160 { (bare[tick] - walled[tick]).abs() > 0.2 }
}

test "the theater without the wall doesn't depend on the wall" {
  scene = small_theater()
  wall = Wall { left_x_mm: 1000, right_x_mm: 2000, top_y_mm: 5000, absorption: 0.5 }
  (first, second) = (run(scene, 250), run(Scene { ..scene, wall }, 250))
  for tick, sample in first.samples(1, :without_wall) {
    expect (sample - second.samples(1, :without_wall)[tick]).abs() < 1e-5
  }
}

// Returns how much of one frequency there is in samples from the coarse grid.
fn strength_at(samples: [F32], hz: F64) -> F64 {
  var real = 0.0, imaginary = 0.0
  for tick, sample in samples {
    phase = tau * hz * F64(tick) / 4900.0
    real += F64(sample) * phase.cos()
    imaginary += F64(sample) * phase.sin()
  }

  real.hypot(imaginary)
}

test "a clap is strongest at the pitch that was asked for, and is heard once" {
  pitch_hz = each(30, 100, 171)
  scene = Scene {
    ..small_theater(),
    profile: [corner(0, 0), corner(9000, 0)],
    source: at(1050, 50),
    seats: [at(8950, 50)],
  }

  study = run(scene, 900, Settings { ..coarse, pitch_hz })
  samples = study.samples(0, :without_wall)
  off_pitch = F64(pitch_hz) * each(0.95, 1.05)
  expect strength_at(samples, F64(pitch_hz)) > strength_at(samples, off_pitch)

  faintest = Criteria { echo_strength_db: -200.0, echo_separation_ms: 0.0, early_ms: 50.0 }
  hearing = study.compare(0, faintest).without_wall
  expect hearing.first_arrival is not none and hearing.echoes == []
}

test "a picture shows the stone, and the pressure that a listener hears" {
  study = run(small_theater(), 85)
  expect study.spot(at(4550, 1250), :with_wall) == :air(study.samples(0, :with_wall)[84])
  expect study.spot(at(300, 2000), :with_wall) == :stone
  expect study.spot(at(300, 2000), :without_wall) is :air(_)
  expect study.spot(each(at(4500, 499), at(4500, -9000)), :without_wall) == :stone
  expect study.spot(each(at(3000, 9000), at(i32.max_value(), 2000)), :without_wall) == :outside
}

test "in any air, the picture shows what a listener hears, however the run is divided" {
  (settings, celsius) = (Settings { ..coarse, pitch_hz: 150 }, each(-20, 50))
  var study = run(small_theater(), 37, settings, celsius)
  _ = study.advance(48)
  samples = study.samples(0, :with_wall)
  expect samples == run(small_theater(), 85, settings, celsius).samples(0, :with_wall)
  expect study.spot(at(4550, 1250), :with_wall) == :air(samples[84])
}

test "a study with no seats has the same picture, and nothing to compare" {
  settings = Settings { ..coarse, pitch_hz: 100 }
  seated = run(level_scene(), 85, settings)
  empty = run(Scene { ..level_scene(), seats: [] }, 85, settings)
  expect empty.spot(at(5050, 50), :with_wall) == :air(seated.samples(0, :with_wall)[84])
  expect empty.highest_pitch_to_compare() == 171
  expect empty.compare(0, speech) fails :no_such_seat
  expect empty.balances(0, :slice, 50.0) fails :no_such_seat
}

// ---- Arrivals, echoes and balances ----

// Level ground, with a wall 5 m behind the source and a seat 4 m in front of it. So the wall's echo
// goes 14.1 m, and is 29.4 ms later, and in two dimensions 5.5 dB weaker.
fn run_before_wall(wall_absorption: F64) -> Study {
  scene = Scene {
    profile: [corner(-1000, 0), corner(10_000, 0)],
    wall: Wall { left_x_mm: -500, right_x_mm: 0, top_y_mm: 12_000, absorption: wall_absorption },
    source: at(5050, 50),
    seats: [at(9050, 50)],
  }

  run(scene, 320)
}

test "a seat that the clap hasn't reached has heard nothing" {
  comparison = run(small_theater(), each(0, 50)).compare(1, speech)
  expect comparison.with_wall == Hearing { first_arrival: none, echoes: [], balance: none }
}

test "the first arrival comes when the distance says" {
  study = run_before_wall(0.0)
  first = study.compare(0, speech).without_wall.first_arrival else panic("it has arrived")

  // The clap peaks 1.5 cycles in, at 171 / √1.25 Hz.
  expect study.clap_tick() == 48

  // The peak that arrives is within a quarter of a period of the one that left.
  expect (F64(first.tick - study.clap_tick()) - 4000.0 / 70.0).abs() < 7.0
}

test "a wall adds one echo, as late and as weak as its path says" {
  (absorption, loss_db) = each((0.0, 0.0), (0.75, 6.0))
  comparison = run_before_wall(absorption).compare(0, speech)
  expect comparison.without_wall.echoes == []
  [echo] = comparison.with_wall.echoes else panic("there's one echo")
  expect echo.delay_ms.is_near(29.4, 0.5)
  expect echo.strength_db.is_near(-5.5 - loss_db, 0.7)

  // The echo is all of the late sound, and the direct sound is all of the early.
  balance = comparison.with_wall.balance else panic("the early time is over")
  expect balance.clarity_db.is_near(5.5 + loss_db, 0.2)
  expect comparison.change is some(change)
    and change.loudness_db > 0.2
    and change.clarity_db < -20.0
}

test "on site, an echo loses twice the decibels to its longer path" {
  study = run_before_wall(0.0)
  expect study.compare_with_spreading(0, :slice, speech) == study.compare(0, speech)

  comparison = study.compare_with_spreading(0, :on_site, speech)
  expect comparison.without_wall.echoes == []
  [echo] = comparison.with_wall.echoes else panic("there's one echo")
  expect echo.delay_ms.is_near(29.4, 0.5) and echo.strength_db.is_near(-11.0, 0.7)
  expect comparison.with_wall.balance is some(balance) and balance.clarity_db.is_near(11.0, 0.3)
}

test "an echo that's too weak or too soon isn't listed" {
  criteria = each(
    Criteria { ..speech, echo_strength_db: -4.0 },
    Criteria { ..speech, echo_separation_ms: 31.0 },
  )
  expect run_before_wall(0.0).compare(0, criteria).with_wall.echoes == []
}

// The wall's echo goes twice the source's distance further, and a period is 2,006 mm. At
// 1,250 mm the echo is within a period of the direct sound's second swing, which is larger.
test "an echo is listed if it's between one and two periods from a stronger sound" {
  hidden = List<F64>()
  (from_wall_mm, delays_ms) = each((750, hidden), (1250, hidden), (1650, [9.6]), (1850, [10.8]))
  scene = Scene {
    profile: [corner(-1000, 0), corner(5000, 0)],
    wall: Wall { left_x_mm: -500, right_x_mm: 0, top_y_mm: 6000, absorption: 0.5 },
    source: at(i32(from_wall_mm), 50),
    seats: [at(4050, 50)],
  }

  criteria = Criteria { ..speech, echo_separation_ms: 0.0 }
  echoes = run(scene, 220).compare(0, criteria).with_wall.echoes
  expect echoes.size == delays_ms.size
  for index, echo in echoes { expect echo.delay_ms.is_near(delays_ms[index], 0.3) }
}

// Returns the ticks of the peaks that nothing within one period outdoes, the slow and plain way.
fn plain_peaks(samples: [F32], period: Int) -> List<Int> {
  sizes = samples.map(sample => F64(sample).abs())
  List.filled_by(max(sizes.size - period, 0), tick => tick).filter(tick => {
    from = max(tick - period, 0)
    sizes[tick] > 1e-5 and sizes[from..tick + period + 1].find_max_by(size => size) == tick - from
  })
}

test "a seat's arrivals are the peaks that a plain search finds, at any pitch" {
  // There are 4,900 ticks in a second. Sound rings between the wall and a high step.
  (pitch_hz, period) = each((171, 29), (140, 35), (100, 49))
  scene = Scene {
    profile: [corner(-200, 0), corner(4000, 0), corner(4000, 3000), corner(4500, 3000)],
    wall: Wall { left_x_mm: -200, right_x_mm: 0, top_y_mm: 4000, absorption: 0.0 },
    source: at(1450, 650),
    seats: [at(50, 50), at(2250, 1550), at(3350, 450)],
  }

  study = run(scene, 600, Settings { ..coarse, pitch_hz })
  faintest = Criteria { ..speech, echo_strength_db: -200.0, echo_separation_ms: 0.0 }
  for seat in 0..3 {
    hearing = study.compare(seat, faintest).with_wall
    first = hearing.first_arrival else panic("it has arrived")
    ticks = [Int(first.tick)] + hearing.echoes.map(echo => Int(echo.tick))
    expect ticks.size > 2 and ticks == plain_peaks(study.samples(seat, :with_wall), period)
  }
}

// The ground is far less than a wavelength away, so it has no echo of its own. The grid is tall and
// narrow, or long and low, and the source and the seat are in its upper corners.
test "a deep clap over bare, level ground has no echo" {
  set_time_limit(120s)
  (pitch_hz, width_mm, height_mm) = each((50, 40, 950), (20, 950, 20))
  scene = Scene {
    profile: [corner(0, 0), corner(i32(width_mm), 0)],
    wall: Wall { left_x_mm: 20, right_x_mm: 30, top_y_mm: 10, absorption: 0.0 },
    source: at(0, i32(height_mm)),
    seats: [at(i32(width_mm), i32(height_mm))],
  }

  var study = Study.new(scene, Settings { ..coarse, cell_mm: 10, pitch_hz })
  _ = study.advance(10 * study.ticks_per_second() / pitch_hz)
  faintest = Criteria { ..speech, echo_strength_db: -200.0, echo_separation_ms: 0.0 }
  hearing = study.compare(0, faintest).without_wall
  expect hearing.first_arrival is not none
  expect hearing.echoes == []
}

test "the balances are those of a comparison, and are refused as it is" {
  (study, spreading) = (run_before_wall(0.0), each(Spreading.all))
  Comparison { without_wall, with_wall, change } =
    study.compare_with_spreading(0, spreading, speech)
  expect change is not none
  expect study.balances(0, spreading, speech.early_ms)
    == Balances { without_wall: without_wall.balance, with_wall: with_wall.balance, change }
  expect study.balances(1, spreading, 20.0) fails :no_such_seat
  for early_ms in [0.0, F64.nan(), F64.infinity()] {
    expect study.balances(0, spreading, early_ms) fails :bad_criteria
  }
}

// ---- When a comparison is refused ----

test "criteria that make no sense are refused" {
  study = run(small_theater(), 0)
  not_finite = each(F64.nan(), F64.infinity())
  for criteria in [
    Criteria { ..speech, echo_strength_db: not_finite },
    Criteria { ..speech, echo_separation_ms: not_finite },
    Criteria { ..speech, echo_separation_ms: -0.1 },
    Criteria { ..speech, early_ms: not_finite },
    Criteria { ..speech, early_ms: 0.0 },
  ] {
    expect study.compare(0, criteria) fails :bad_criteria
  }

  expect study.compare(2, speech) fails :no_such_seat
}

test "any finite criteria are accepted, however extreme" {
  (least, most) = (5e-324, F64.max_value())
  criteria = Criteria {
    echo_strength_db: each(-most, 0.0, 6.0, most),
    echo_separation_ms: each(0.0, most),
    early_ms: each(least, most),
  }

  hearing = run(small_theater(), 120).compare(0, criteria).with_wall
  expect (hearing.balance is none) == (criteria.early_ms == most)
}

test "a comparison with either spreading is allowed at any time, and refused as any other is" {
  (study, spreading) = (run(small_theater(), 0), each(Spreading.all))
  expect study.compare_with_spreading(0, spreading, speech).with_wall.first_arrival is none
  expect study.compare_with_spreading(each(-1, 2), spreading, speech) fails :no_such_seat
  never_early = Criteria { ..speech, early_ms: 0.0 }
  expect study.compare_with_spreading(0, spreading, never_early) fails :bad_criteria
}

// By way of the wall, the far seat is 7,000 cells from the source.
fn far_study(pitch_hz: Int, celsius: Int, cell_mm: Int = 100) -> Study {
  cell = i32(cell_mm)
  scene = Scene {
    profile: [corner(0, 0), corner(3500 * cell, 0)],
    wall: Wall { left_x_mm: 0, right_x_mm: cell, top_y_mm: 10 * cell, absorption: 0.0 },
    source: at(3500 * cell, 0),
    seats: [at(10 * cell, 0), at(3500 * cell, 0)],
  }

  Study.new_with_temperature(scene, Settings { cell_mm, pitch_hz, max_cells: 2_000_000 }, celsius)
}

test "a comparison that the cells would blur is refused before the run, with a pitch that works" {
  (celsius, highest) = each((-20, 156), (20, 168), (50, 177))
  (refused, accepted) = (far_study(highest + 1, celsius), far_study(highest, celsius))
  expect refused.highest_pitch_to_compare() == highest
  expect accepted.highest_pitch_to_compare() == highest
  for seat in 0..2 {
    expect refused.compare(seat, speech) fails :pitch_too_high_to_compare(highest)
    for spreading in Spreading.all {
      expect refused.compare_with_spreading(
        seat, spreading, speech,
      ) fails :pitch_too_high_to_compare(highest)
      expect accepted.compare_with_spreading(seat, spreading, speech) succeeds
      expect refused.balances(seat, spreading, 50.0) succeeds
    }
  }

  expect refused.compare(2, speech) fails :no_such_seat
  expect refused.compare(0, Criteria { ..speech, early_ms: 0.0 }) fails :bad_criteria
}

test "the criteria are refused first, then the seat, and then a comparison's pitch" {
  study = run(level_scene(wall_top_mm: 150_000), 0)
  expect study.compare(1, Criteria { ..speech, early_ms: 0.0 }) fails :bad_criteria
  expect study.balances(1, :slice, 0.0) fails :bad_criteria

  criteria = Criteria { ..speech, early_ms: 50.0 }
  expect study.compare(1, criteria) fails :no_such_seat
  expect study.balances(1, :slice, 50.0) fails :no_such_seat

  expect study.compare(0, criteria) fails :pitch_too_high_to_compare(160)
  expect study.balances(0, :slice, 50.0)
    == Balances { without_wall: none, with_wall: none, change: none }
}

test "a near scene can be compared at the highest pitch that its cells carry" {
  expect run(small_theater(), 0).highest_pitch_to_compare() == 171
}

test "cells that would blur even 1 Hz are refused with a width that wouldn't" {
  study = far_study(1, 20, 17_150)
  expect study.highest_pitch_to_compare() fails :cell_too_wide_to_compare(16_770)
  expect study.compare(0, speech) fails :cell_too_wide_to_compare(16_770)
  expect explain(:cell_too_wide_to_compare(16_770))
    == "to compare this scene, even at 1 Hz, a cell can be at most 16770 mm wide"
}

// ---- Playing ----

// The small theater is 6 m wide and 3 m high, and 30 periods are 859.6 ticks.
const first_playable = 1117

fn recorded(samples: [F32], rate: Int = 2000) -> Recording { Recording { samples, rate } }

test "the band is from an eighth of the pitch to twice the pitch" {
  expect run(small_theater(), 0).band() == Band { lowest_hz: 21.375, highest_hz: 342.0 }
}

test "playing is refused until the tick that the refusal names" {
  var study = run(small_theater(), first_playable - 1)
  expect study.play(0, :with_wall, :slice, recorded([1.0])) fails :too_early(first_playable)

  // That's 455.9 samples.
  _ = study.advance(1)
  expect study.play(0, :with_wall, :slice, recorded([1.0, 0.0, 2.0])).size == 3 + 456
  expect study.play(0, :with_wall, :on_site, recorded([])) == List.filled(456, F32(0))
}

test "a seat or a recording is refused before the study has been run" {
  study = run(small_theater(), 0)
  expect study.play(each(-1, 2), :with_wall, :slice, recorded([], 0)) fails :no_such_seat
  expect study.play(0, :with_wall, :slice, recorded([2e6], 1025)) fails :rate_too_low(1026)
  expect study.play(0, :with_wall, :slice, recorded([2e6], 192_001)) fails :rate_too_high
  expect study.play(0, :with_wall, :slice, recorded([0.0, 2e6])) fails :bad_sample(1)
}

test "a click is played to the seat and the theater that were asked for" {
  study = run(small_theater(), first_playable)
  (seat, staging) = (each(0, 1), each(Staging.all))
  click = study.play(seat, staging, :slice, recorded([1.0], 4900))

  // The direct sound goes 1,513 or 2,596 mm, and that by way of the wall 6,603 or 7,633.
  (direct, echo) = [(48 + 22, 48 + 94), (48 + 37, 48 + 109)][seat]
  expect click[..direct + 10].find_max_by(sample => sample) is some(peak)
    and (peak - direct).abs() <= 1
  expect (click[echo] > click[direct] / 4.0) == (staging == :with_wall)
}

// ---- Drawn scenes ----

// A piece of a jagged profile. Many are narrower than a cell, and some make deep slots.
data Jag { run: u8, level: i8, percent: u8 }

// Returns a drawn profile without the corners that would have it refused.
fn without_thin_stone(take profile: List<Corner>, cell_mm: CellSize) -> List<Corner> {
  var kept = profile
  while thin_stone.first_lost_corner(kept, cell_mm) is some(index) { _ = kept.remove(index) }
  kept
}

test "no profile makes sound grow" (jags: List<Jag>, pitch: u8) {
  var profile: List<Corner> = [corner(-600, 0)], x_mm: i32 = 0
  for jag in jags.first_items(10) {
    x_mm += i32(jag.run)
    profile.push(corner(x_mm, i32(jag.level) * 8, F64(jag.percent % 101) / 100.0))
  }

  profile = without_thin_stone(profile + [corner(x_mm, 0)], 100)
  wall = Wall { left_x_mm: -600, right_x_mm: -500, top_y_mm: 1200, absorption: 0.0 }
  scene = Scene { profile, wall, source: at(x_mm / 2, 1150), seats: [at(0, 1150), at(x_mm, 1150)] }
  study = run(scene, 800, Settings { ..coarse, pitch_hz: 171 - pitch % 100 })
  for seat in 0..2 {
    for staging in Staging.all {
      sizes = study.samples(seat, staging).map(sample => sample.abs())
      loudest = sizes[..400].max() else panic("there are samples")
      expect 0.1 < loudest < 20.0 and sizes[600..].all(size => size < loudest / 2.0)
    }
  }
}

// A scene is a few cells across, and lies at the origin or at an end of the range of an i32.
type Place = origin | lowest | highest
type Fineness = Int where 0 <= it < 8
type Jags = List<Jag> where it.size <= 8

test "a scene on any cells, anywhere, is heard as it is at the origin" (
  jags: Jags,
  fineness: Fineness,
  place: (Place, Place),
  wall: Jag,
) {
  cell_mm = [1, 2, 3, 7, 30, 333, 9001, 17_150][fineness]
  offset = (place.0.offset_mm(cell_mm), place.1.offset_mm(cell_mm))
  settings = Settings { ..coarse, cell_mm, pitch_hz: highest_pitch(cell_mm) }
  expect jagged_hearing(jags, wall, settings, offset)
    == jagged_hearing(jags, wall, settings, (0, 0))
}

// The wall's reflection is just the stronger peak, at tick 145, and a period is 55 ticks.
test "a seat has a first arrival even if a reflection outdoes the direct sound" {
  jags = [
    Jag { run: 38, level: -36, percent: 0 },
    Jag { run: 155, level: 0, percent: 0 },
    Jag { run: 192, level: 0, percent: 0 },
  ]

  wall = Jag { run: 97, level: -25, percent: 0 }
  _ = jagged_hearing(jags, wall, Settings { ..coarse, cell_mm: 9001, pitch_hz: 1 }, (0, 0))
}

// It's a whole number of cells, with room for 40 of them before the end of the range.
fn Place.offset_mm(self, cell_mm: Int) -> Int {
  furthest = (Int(i32.max_value()) / cell_mm - 40) * cell_mm
  match self {
    :origin => 0
    :lowest => -furthest
    :highest => furthest
  }
}

// Returns what a seat hears in each theater, once there's been time to cross the scene and return.
// A jag's run is in 64ths of a cell, and its level in 16ths.
fn jagged_hearing(
  jags: [Jag],
  wall: Jag,
  settings: Settings,
  offset: (Int, Int),
) -> List<List<F32>> {
  cell = settings.cell_mm
  (left, level) = (i32(offset.0), i32(offset.1))
  var profile: List<Corner> = [corner(left - i32(6 * cell), level)], right = left
  for jag in jags {
    right += i32(Int(jag.run) * cell / 64)
    profile.push(
      corner(right, level + i32(Int(jag.level) * cell / 16), F64(jag.percent % 101) / 100.0)
    )
  }

  profile = without_thin_stone(profile + [corner(right + i32(cell), level)], cell)
  wall_left = left - i32(cell + Int(wall.run) * cell / 64)
  scene = Scene {
    profile,
    wall: Wall {
      left_x_mm: wall_left,
      right_x_mm: wall_left + i32(cell),
      top_y_mm: level + i32(17 * cell + Int(wall.level) * cell / 16),
      absorption: F64(wall.percent % 101) / 100.0,
    },
    source: at(left + i32(cell), level + i32(9 * cell)),
    seats: [at(right + i32(cell), level + i32(12 * cell))],
  }

  study = run(scene, 300, settings)
  expect study.compare(0, speech).with_wall.first_arrival is not none
  Staging.all.map(staging => copy study.samples(0, staging))
}

test "any scene is either refused or can be run" (
  corners: List<(i16, i16)>,
  wall: (i16, i16, i16),
  source: (i16, i16),
  seat: (i16, i16),
  cell: u8,
) {
  // Most wholly random scenes would be refused, so these are sorted and given room.
  middle = corners.sorted_by(one => one.0).map(((x, y)) => corner(x, y))
  profile = [corner(-40_000, -9000)] + middle + [corner(40_000, -9000)]
  scene = Scene {
    profile: without_thin_stone(profile, 500 + Int(cell)),
    wall: Wall {
      left_x_mm: wall.0,
      right_x_mm: i32(wall.0) + i32(wall.1.abs()),
      top_y_mm: wall.2,
      absorption: 1.0,
    },
    source: at(source.0, i32(source.1) + 20_000),
    seats: [at(seat.0, i32(seat.1) + 20_000)],
  }

  settings = Settings { ..coarse, cell_mm: 500 + Int(cell), pitch_hz: 20 }
  var study = Study.new(scene, settings) catch problem {
    expect problem is :wall_off_profile
      | :wall_too_thin
      | :wall_buried
      | :source_in_stone
      | :seat_in_stone(0)
    return
  }

  expect study.advance(20) == 20
  expect study.compare(0, speech) succeeds
}
