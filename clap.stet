// Sends a clap across an ancient theater's side profile, with and without a stage wall. This file
// has what a C program calls.

// A panic would end the caller's process.
must not panic

part src/proofs/clap

import parallel
import ./src/air { Air }
import ./src/blur { Way, is_sharp }
import ./src/convolution { convolve }
import ./src/grid { Cell, Grid }
import ./src/hearing {
  Balances, Comparison, Criteria, Hearing, balance_of, is_early_time, is_the_balance_of,
  is_the_change, is_what_was_heard,
}
import ./src/layout { Layout, is_layout_of, is_misfit }
import ./src/model { Setup }
import ./src/playing { Band, Recording, is_long_enough }
import ./src/problem { Problem }
import ./src/pulse { Pulse }
import ./src/resolution { CellSize, carries, max_pitch }
import ./src/response { Heard, impulse_response }
import ./src/scene { Point, Scene, is_fault_of_a_scene }
import ./src/settings { Tuning, mm_per_second }
import ./src/speed { Speed, meters_per_second, usual_celsius, usual_speed }
import ./src/spreading { Spreading, is_on_site, on_site }

// How finely to work.
pub type Settings = settings.Settings

// One of the two theaters that a study compares.
pub type Staging = without_wall | with_wall

// What's at a point in the side view.
pub type Spot =
  // Air, with this pressure.
  | air(F32)
  | stone
  // The point is past the edge of the grid, which covers the whole scene and a little more.
  | outside

// One clap in two theaters, which differ only in the wall and are always at the same tick.
pub type Study {
  grid: Grid,
  speed: Speed,
  pulse: Pulse,
  without_wall: Air,
  with_wall: Air,
  first_playable_tick: Int,
  longest_way: Way,
}
  claim @with_wall.ticks == @without_wall.ticks
  claim @with_wall.seats() == @without_wall.seats()
  claim identical(@with_wall.setup, Setup {
    ..@without_wall.setup,
    terrain: @with_wall.setup.terrain,
  })
  claim identical(@without_wall.setup.grid, @grid) and identical(@without_wall.setup.pulse, @pulse)
  claim @without_wall.setup.speed == @speed
  // Sounds are told apart by one period of the pitch, rounded up to whole ticks.
  claim (@pulse.period_ticks - 1) * @pulse.pitch
    < resolution.ticks_per_second(@grid.cell_mm)
    <= @pulse.period_ticks * @pulse.pitch

// Returns the highest pitch, in hertz, that a grid with cells of this size can carry at 20 °C.
export fn highest_pitch(cell_mm: Int) -> Int fails Problem {
  claim succeeds == (1 <= cell_mm <= 17_150)
  claim if succeeds {
    result * 20 * cell_mm <= 343_000 < (result + 1) * 20 * cell_mm
  }

  size = CellSize.of(cell_mm) else fail :bad_cell_size
  resolution.highest_carried_pitch(size, usual_speed)
}

// Sets up a study in air at 20 °C, just before the clap. It keeps nothing that the scene points to.
export fn Study.new(scene: Scene, settings: Settings) -> Study fails Problem {
  // It's just what giving 20 would be, so all that's claimed of that call holds here too.
  claim if Study.new_with_temperature(scene, settings, 20) returns study {
    succeeds and identical(result, study)
  }

  claim if Study.new_with_temperature(scene, settings, 20) fails problem { fails problem }

  Study.new_with_temperature(scene, settings, usual_celsius)
}

// Sets up a study in the same way, in air from -20 to 50 °C. Colder air has shorter waves, so its
// highest pitch is lower. The ticks per second and the clap's tick are the same in any air.
export fn Study.new_with_temperature(scene: Scene, settings: Settings, celsius: Int) -> Study
    fails Problem {
  // A refusal is true. It's for the temperature or the settings if they're at fault, then for the
  // scene itself, and then for how it lies on the cells.
  claim if fails problem {
    if not settings.are_usable(celsius) {
      settings.have_fault(problem, celsius)
    } else if not scene.is_valid() {
      is_fault_of_a_scene(problem)
    } else {
      is_misfit(problem, scene, settings.cell_mm, settings.max_cells)
    }
  }

  // A study is only made of what makes sense, and it's the one that was asked for.
  claim if succeeds {
    settings.are_usable(celsius)
      and scene.is_valid()
      and result.is_of(scene)
      and result.grid.cell_mm == settings.cell_mm
      and result.pulse.pitch == settings.pitch_hz
      and result.speed == mm_per_second(celsius)
      and result.ticks() == 0
      and result.seat_count() == scene.seats.size
  }

  // Whether it can be compared goes by the seat with the longest way, whatever the pitch.
  claim if succeeds { result.longest_way == blur.longest_way(scene) }

  // It can be played from the first tick by which it has listened for long enough.
  claim if succeeds {
    (first, rate) = (result.first_playable_tick, result.ticks_per_second())
    is_long_enough(first, scene, settings.pitch_hz, rate, result.speed)
      and not is_long_enough(first - 1, scene, settings.pitch_hz, rate, result.speed)
  }

  Tuning { cell_mm, pitch, speed } = settings.check(celsius)
  scene.validate()
  Layout { grid, bare, walled, source, seats } = Layout.new(scene, cell_mm, settings.max_cells)

  pulse = Pulse.new(pitch, cell_mm, speed)
  rate = resolution.ticks_per_second(cell_mm)
  Study {
    grid,
    speed,
    pulse,
    without_wall: Air.new(grid, bare, speed, pulse, source, seats),
    with_wall: Air.new(grid, walled, speed, pulse, source, seats),
    first_playable_tick: playing.first_playable_tick(scene, pitch, rate, speed),
    longest_way: blur.longest_way(scene),
  }
}

// Returns the samples' rate, which is the same for every study with this size of cell.
export fn Study.ticks_per_second(self) -> Int { resolution.ticks_per_second(@grid.cell_mm) }

// Returns how fast sound goes in both theaters, in meters a second.
export fn Study.speed_of_sound(self) -> F64 {
  claim every staging: Staging { identical(result, F64(@setup(staging).speed) / 1000.0) }

  meters_per_second(@speed)
}

// Returns the tick at which the clap peaks at its source. Count a sound's time of travel from here.
export fn Study.clap_tick(self) -> Int { @pulse.peak_tick() }

// Returns how many ticks have passed.
export fn Study.ticks(self) -> Size { @with_wall.ticks }

// Returns how many seats the scene had.
export fn Study.seat_count(self) -> Size { @with_wall.listeners.size }

fn Study.has_seat(self, seat: Int) -> Bool { 0 <= seat < @seat_count() }

// No list of samples can be longer.
const max_ticks = 1 << 56

// Moves both theaters on, and returns how many ticks have now passed. The samples are the same
// however a run is divided into calls, though calls of 16 ticks or more are fastest. It uses a
// second thread, which has ended when it returns.
export fn Study.advance(edit self, ticks: Int) -> Int fails Problem {
  claim succeeds == (0 <= ticks and old @ticks() + ticks <= 1 << 56)
  claim if succeeds { @ticks() == old @ticks() + ticks } else { identical(self, old self) }
  claim @seat_count() == old @seat_count() and @seats() == old @seats()
  claim every staging: Staging { identical(@setup(staging), (old self).setup(staging)) }
  claim @first_playable_tick == old @first_playable_tick and @longest_way == old @longest_way

  if not 0 <= ticks <= max_ticks - @ticks() { fail :bad_tick_count }
  _ = parallel.both_complete(() => @without_wall.advance(ticks), () => @with_wall.advance(ticks))
  @ticks()
}

// Returns the pressure at a seat after each tick so far. A clap's peak is about 1 at a meter, in
// open air. The samples belong to the study, and last until it's next advanced or is dropped.
export fn Study.samples(self, seat: Int, staging: Staging) -> [F32] fails Problem {
  // Every listener has exactly one sample for each tick.
  claim if 0 <= seat < @seat_count() { succeeds and result.size == @ticks() } else { fails }

  // They're the pressures in that seat's own cell, in that theater.
  claim if succeeds { @setup(staging).is_heard_in(@seats()[seat], result) }

  if not @has_seat(seat) { fail :no_such_seat }
  @air(staging).listeners[seat].samples
}

// Returns the highest pitch at which this scene can be compared, on these cells and in this air.
// It doesn't depend on the study's own pitch, and can be asked before the study is run.
export fn Study.highest_pitch_to_compare(self) -> Int fails Problem {
  claim succeeds == @can_compare_at(1)
  claim if succeeds {
    every pitch: Int {
      if pitch >= 1 { @can_compare_at(pitch) == (pitch <= result) }
    }
  }

  claim if succeeds { 1 <= result <= max_pitch }
  claim if fails {
    fails :cell_too_wide_to_compare(widest) and is_sharp(@longest_way, widest, 1, @speed)
  }

  blur.highest_sharp_pitch(@longest_way, @grid.cell_mm, @speed)
    else fail :cell_too_wide_to_compare(blur.widest_sharp_cell_mm(@longest_way, @speed))
}

// Returns what a seat has heard so far, with and without the wall, in a slice. It can be asked at
// any time, and again with other criteria. It's refused if the study's pitch is above
// `highest_pitch_to_compare`.
export fn Study.compare(self, seat: Int, criteria: Criteria) -> Comparison fails Problem {
  // It's just what choosing the slice would be, so all that's claimed of that call holds here too.
  claim if @compare_with_spreading(seat, :slice, criteria) returns comparison {
    succeeds and identical(result, comparison)
  }

  claim if @compare_with_spreading(seat, :slice, criteria) fails problem { fails problem }

  @compare_with_spreading(seat, :slice, criteria)
}

// Compares in the same way, with the spreading that's chosen. On site, each sample is first divided
// by the square root of the meters that sound has traveled since the clap's tick, if that's over 1.
// The criteria are checked first, then the seat, and then the pitch.
export fn Study.compare_with_spreading(
  self,
  seat: Int,
  spreading: Spreading,
  criteria: Criteria,
) -> Comparison fails Problem {
  spec makes_sense = 0 <= seat < @seat_count() and criteria.is_valid()
  claim succeeds == (makes_sense and @can_compare_at(@pulse.pitch))
  claim if not makes_sense {
    if criteria.is_valid() { fails :no_such_seat } else { fails :bad_criteria }
  }

  // If it's only the pitch that's refused, the highest that works is named, if there is one.
  claim if makes_sense and fails {
    if @can_compare_at(1) {
      fails :pitch_too_high_to_compare(highest) and highest == @highest_pitch_to_compare()
    } else {
      fails :cell_too_wide_to_compare(_)
    }
  }

  claim if succeeds {
    bare = @spread(@samples(seat, :without_wall), spreading)
    walled = @spread(@samples(seat, :with_wall), spreading)
    rate = @ticks_per_second()
    one_period = rate.ceil_div(@pulse.pitch)
    is_what_was_heard(result.without_wall, bare, rate, one_period, criteria)
      and is_what_was_heard(result.with_wall, walled, rate, one_period, criteria)
      and is_the_change(result.change, result.without_wall.balance, result.with_wall.balance)
  }

  if not criteria.is_valid() { fail :bad_criteria }
  if not @has_seat(seat) { fail :no_such_seat }

  // A blurred clap has several peaks, which would be listed as echoes. If no pitch would do, asking
  // for the highest fails, and names a cell's width instead.
  if not blur.stays_sharp(@longest_way, @grid.cell_mm, @pulse.pitch, @speed) {
    fail :pitch_too_high_to_compare(@highest_pitch_to_compare())
  }

  (rate, reach) = (@ticks_per_second(), @pulse.period_ticks)
  Comparison.new(
    Hearing.new(@spread(@samples(seat, :without_wall), spreading), rate, reach, criteria),
    Hearing.new(@spread(@samples(seat, :with_wall), spreading), rate, reach, criteria),
  )
}

// Returns just the balance of early and late sound in each theater, and the change that the wall
// makes. They're what a comparison with this `early_ms` would have, but no pitch is too high,
// since a blurred clap keeps its energy. The early time is checked first, and then the seat.
export fn Study.balances(self, seat: Int, spreading: Spreading, early_ms: F64) -> Balances
    fails Problem {
  claim succeeds == (0 <= seat < @seat_count() and early_ms.is_finite() and early_ms > 0.0)
  claim if succeeds {
    bare = @spread(@samples(seat, :without_wall), spreading)
    walled = @spread(@samples(seat, :with_wall), spreading)
    rate = @ticks_per_second()
    one_period = rate.ceil_div(@pulse.pitch)
    is_the_balance_of(result.without_wall, bare, rate, one_period, early_ms)
      and is_the_balance_of(result.with_wall, walled, rate, one_period, early_ms)
      and is_the_change(result.change, result.without_wall, result.with_wall)
  }

  if not is_early_time(early_ms) { fail :bad_criteria }
  if not @has_seat(seat) { fail :no_such_seat }

  (rate, reach) = (@ticks_per_second(), @pulse.period_ticks)
  Balances.new(
    balance_of(@spread(@samples(seat, :without_wall), spreading), rate, reach, early_ms),
    balance_of(@spread(@samples(seat, :with_wall), spreading), rate, reach, early_ms),
  )
}

fn Study.spread(self, samples: [F32], spreading: Spreading) -> List<F32> {
  // Claims call this, and would otherwise have to assume that it returns.
  claim never panics
  claim terminates
  claim if spreading == :slice {
    identical(result[..], samples)
  } else {
    is_on_site(result, samples, @clap_tick(), @ticks_per_second(), @speed)
  }

  match spreading {
    :slice => copy samples
    :on_site => on_site(samples, @clap_tick(), @ticks_per_second(), @speed)
  }
}

// Returns the band, from an eighth of the pitch to twice the pitch. There, what's played has its
// true level to 1 dB, at seats at least two meters and one wavelength from the source. Outside it,
// sound fades away.
export fn Study.band(self) -> Band {
  pitch = F64(@pulse.pitch)
  Band { lowest_hz: pitch / 8.0, highest_hz: pitch * 2.0 }
}

// Returns what a seat hears of a recording whose first sample leaves the source at the clap's tick.
// The result has the recording's rate and starts at tick 0. It isn't normalized or clipped, and it
// outlives the study. The seat is checked first, then the recording, and then whether the study has
// listened for long enough to have the wall's echo.
export fn Study.play(
  self,
  seat: Int,
  staging: Staging,
  spreading: Spreading,
  recording: Recording,
) -> List<F32> fails Problem {
  spec makes_sense = 0 <= seat < @seat_count() and recording.is_valid(@pulse.pitch)
  claim succeeds == (makes_sense and @ticks() >= @first_playable_tick)

  // Each refusal is true, and names what it should.
  claim (fails :no_such_seat) == not 0 <= seat < @seat_count()
  claim if fails :rate_too_low(lowest) { recording.rate < lowest and lowest == 6 * @pulse.pitch }
  claim if fails :rate_too_high { recording.rate > 192_000 }
  claim if fails :bad_sample(index) { recording.is_first_bad_sample(index) }
  claim if fails :too_early(tick) {
    makes_sense and @ticks() < tick and tick == @first_playable_tick
  }

  claim succeeds
    or fails :no_such_seat | :rate_too_low(_) | :rate_too_high | :bad_sample(_) | :too_early(_)

  // Its length is the recording's plus the time listened so far, rounded up to whole samples.
  claim if succeeds {
    added = result.size - recording.samples.size
    (added - 1) * @ticks_per_second() < @ticks() * recording.rate <= added * @ticks_per_second()
  }

  samples = @samples(seat, staging)
  recording.validate(@pulse.pitch)
  if @ticks() < @first_playable_tick { fail :too_early(@first_playable_tick) }

  air = @air(staging)
  meters = @grid.meters_between(air.source, air.listeners[seat].cell)
  heard = Heard { samples, rate: @ticks_per_second(), speed: @speed, pulse: @pulse, meters }
  listened = samples.size.mul_div(recording.rate, heard.rate, :ceiling) else never
  convolve(recording.samples, impulse_response(heard, spreading, recording.rate, listened + 1))
}

// Returns what's at a point now, so that the caller can draw the wave.
export fn Study.spot(self, point: Point, staging: Staging) -> Spot {
  // The picture is of the same stone and the same sound that the seats have.
  claim if @grid.cell_at(point) is some(cell) {
    setup = @setup(staging)
    if cell.row < setup.terrain.stacks[cell.column].floor {
      result == :stone
    } else {
      identical(result, :air(setup.column_after(@ticks(), cell.column).pressure[cell.row]))
    }
  }

  if @grid.is_beneath(point) { return :stone }
  cell = @grid.cell_at(point) else return :outside
  :air(@air(staging).pressure_in(cell) else return :stone)
}

fn Study.air(self, staging: Staging) -> read Air {
  match staging {
    :without_wall => @without_wall
    :with_wall => @with_wall
  }
}

// Says in English why a call was refused.
export fn explain(problem: Problem) -> Text { "{problem}" }
