// Sends a clap across an ancient theater's side profile, with and without a stage wall. This file
// has what a C program calls.

// A panic would end the caller's process.
must not panic

import parallel
import ./src/air { Air }
import ./src/blur { Way, is_sharp }
import ./src/convolution { convolve }
import ./src/grid { Cell, Grid, middle_around }
import ./src/hearing {
  Balances, Comparison, Criteria, Hearing, is_the_balance_of, is_the_change, is_what_was_heard,
}
import ./src/model { Setup }
import ./src/playing { Band, Recording, is_long_enough }
import ./src/problem { Problem }
import ./src/pulse { Pulse }
import ./src/resolution { CellSize, carries }
import ./src/response { Heard, impulse_response }
import ./src/scene { Point, Scene }
import ./src/speed { Celsius, Speed, meters_per_second, speed_at, usual_celsius, usual_speed }
import ./src/spreading { Spreading, is_on_site, on_site }
import ./src/terrain { Terrain, clears, is_ground, surface_at }
import ./src/thin_stone { stands_out_by }

// How finely to work.
pub data Settings {
  // The width of a cell. Halving it doubles the highest pitch, and takes eight times as long.
  cell_mm: Int,
  // The pitch at which the clap is strongest. It covers about an octave on each side.
  pitch_hz: Int,
  // The most cells that the grid may have, so that a slip in a length can't fill the memory. Each
  // takes about 34 bytes.
  max_cells: Int,
}

// One of the two theaters that a study compares.
pub type Staging = without_wall | with_wall

// What's at a point in the side view.
pub type Spot =
  // Air, with this pressure.
  | air(F32)
  | stone
  // The point is past the edge of the grid, which covers the whole scene and a little more.
  | outside

// One clap in two theaters, which differ only in the wall and are always at the same tick.
pub type Study {
  grid: Grid,
  speed: Speed,
  pulse: Pulse,
  without_wall: Air,
  with_wall: Air,
  first_playable_tick: Int,
  longest_way: Way,
}
  claim @with_wall.ticks == @without_wall.ticks
  claim @with_wall.seats() == @without_wall.seats()
  claim identical(@with_wall.setup, Setup {
    ..@without_wall.setup,
    terrain: @with_wall.setup.terrain,
  })
  claim identical(@without_wall.setup.grid, @grid) and identical(@without_wall.setup.pulse, @pulse)
  claim @without_wall.setup.speed == @speed
  // Sounds are told apart by one period of the pitch, rounded up to whole ticks.
  claim (@pulse.period_ticks - 1) * @pulse.pitch
    < resolution.ticks_per_second(@grid.cell_mm)
    <= @pulse.period_ticks * @pulse.pitch

spec fn Study.setup(self, staging: Staging) -> Setup {
  if staging == :with_wall { @with_wall.setup } else { @without_wall.setup }
}

spec fn Study.seats(self) -> [Cell] { @with_wall.seats() }

// Says that one theater has the scene's ground, that the other adds only the wall, and that the
// source and each seat are in the cells of air that hold them.
spec fn Study.is_of(self, scene: Scene) -> Bool {
  (bare, walled) = (@without_wall.setup.terrain, @with_wall.setup.terrain)
  (every x in 0..@grid.columns { is_ground(bare.stacks[x].floor, scene.profile, @grid, x) })
    and walled.only_adds(scene.wall, bare, @grid)
    and is_air_around(scene.source, @with_wall.setup.source, @grid, walled)
    and @seats().size == scene.seats.size
    and every seat, cell in @seats() { is_air_around(scene.seats[seat], cell, @grid, walled) }
}

spec fn is_air_around(point: Point, cell: Cell, grid: Grid, terrain: Terrain) -> Bool {
  grid.holds(cell, point)
    and terrain.stacks.get(cell.column) is some(stack)
    and stack.floor <= cell.row
}

// Says that the middle of a point's cell is in the ground or the wall.
spec fn is_in_stone(point: Point, scene: Scene, cell_mm: Int) -> Bool {
  size = CellSize.of(cell_mm) else return false
  (x, y, wall) = (middle_around(point.x_mm, size), middle_around(point.y_mm, size), scene.wall)
  y < surface_at(scene.profile, x)
    or (2 * wall.left_x_mm <= x < 2 * wall.right_x_mm and y < 2 * wall.top_y_mm)
}

// Returns the highest pitch, in hertz, that a grid with cells of this size can carry at 20 °C.
export fn highest_pitch(cell_mm: Int) -> Int fails Problem {
  claim succeeds == (1 <= cell_mm <= 17_150)
  claim if succeeds {
    result * 20 * cell_mm <= 343_000 < (result + 1) * 20 * cell_mm
  }

  resolution.highest_pitch(CellSize.of(cell_mm) else fail Problem.bad_cell_size, usual_speed)
}

// Sets up a study in air at 20 °C, just before the clap. It keeps nothing that the scene points to.
export fn Study.new(scene: Scene, settings: Settings) -> Study fails Problem {
  // It's just what giving 20 would be, so all that's claimed of that call holds here too.
  claim if Study.new_with_temperature(scene, settings, 20) returns study {
    succeeds and identical(result, study)
  }

  claim if Study.new_with_temperature(scene, settings, 20) fails problem { fails problem }

  Study.new_with_temperature(scene, settings, usual_celsius)
}

// Sets up a study in the same way, in air from -20 to 50 °C. Colder air has shorter waves, so its
// highest pitch is lower. The ticks per second and the clap's tick are the same in any air.
export fn Study.new_with_temperature(scene: Scene, settings: Settings, celsius: Int) -> Study
    fails Problem {
  spec cell = settings.cell_mm
  spec mm_per_second = 343_000 + 600 * (celsius - 20)

  claim (fails :bad_temperature) == not -20 <= celsius <= 50
  spec is_in_range = -20 <= celsius <= 50 and 1 <= cell <= 17_150

  // A cell is refused as too wide exactly when even 1 Hz wouldn't cover 20 of them.
  claim (fails :cell_too_wide(_)) == (is_in_range and 20 * cell > mm_per_second)
  claim if fails :cell_too_wide(widest) { 20 * widest <= mm_per_second < 20 * (widest + 1) }

  // Otherwise, a pitch is refused as too high exactly when its wavelength covers fewer than 20.
  claim (fails :pitch_too_high(_))
    == (is_in_range and 20 * cell <= mm_per_second < settings.pitch_hz * 20 * cell)

  // The pitch that's offered instead is the highest that wouldn't be.
  claim if fails :pitch_too_high(highest) {
    highest >= 1 and highest * 20 * cell <= mm_per_second < (highest + 1) * 20 * cell
  }

  // Any other pitch from 1 Hz up is accepted, unless the scene doesn't suit the grid.
  spec makes_sense = is_in_range
    and 1 <= settings.pitch_hz
    and settings.pitch_hz * 20 * cell <= mm_per_second
    and scene.is_valid()
  claim makes_sense
    == (succeeds
      or fails :too_many_cells(_)
        | :wall_too_thin
        | :wall_buried
        | :source_in_stone
        | :seat_in_stone(_)
        | :corner_too_thin(_))

  // Those refusals are true of the scene.
  claim if fails :too_many_cells(size) { size.columns * size.rows > settings.max_cells }
  claim if fails :wall_too_thin { scene.wall.right_x_mm - scene.wall.left_x_mm < cell }
  claim if fails :wall_buried { not clears(scene.wall, scene.profile, cell) }
  claim if fails :source_in_stone { is_in_stone(scene.source, scene, cell) }
  claim if fails :seat_in_stone(index) {
    scene.seats.get(index) is some(seat) and is_in_stone(seat, scene, cell)
  }

  claim if fails :corner_too_thin(index) {
    CellSize.of(cell) is some(size)
      and scene.profile.get(index) is some(corner)
      and stands_out_by(corner, scene.profile, size) >= 2 * cell
      and every before in scene.profile[..index] {
        stands_out_by(before, scene.profile, size) <= 2 * cell
      }
  }

  claim if succeeds {
    every corner in scene.profile {
      stands_out_by(corner, scene.profile, result.grid.cell_mm) <= 2 * cell
    }
  }

  claim if succeeds {
    result.ticks() == 0 and result.seat_count() == scene.seats.size
  }

  claim if succeeds {
    result.grid.cell_mm == cell and result.pulse.pitch == settings.pitch_hz
  }

  claim if succeeds { result.is_of(scene) and result.speed == mm_per_second }
  claim if succeeds {
    result.setup(:without_wall).terrain.loses_no_stone(scene.profile, result.grid)
  }

  // Whether it can be compared goes by the seat with the longest way, whatever the pitch.
  claim if succeeds { result.longest_way == blur.longest_way(scene) }

  // It can be played from the first tick by which it has listened for long enough.
  claim if succeeds {
    (first, rate) = (result.first_playable_tick, result.ticks_per_second())
    is_long_enough(first, scene, settings.pitch_hz, rate, mm_per_second)
      and not is_long_enough(first - 1, scene, settings.pitch_hz, rate, mm_per_second)
  }

  speed = speed_at(Celsius.of(celsius) else fail :bad_temperature)
  cell_mm = CellSize.of(settings.cell_mm) else fail :bad_cell_size
  widest_mm = resolution.widest_cell_mm(speed)
  if cell_mm > widest_mm { fail :cell_too_wide(widest_mm) }
  highest_hz = resolution.highest_pitch(cell_mm, speed)
  if settings.pitch_hz > highest_hz { fail :pitch_too_high(highest_hz) }
  if settings.pitch_hz < 1 { fail :pitch_not_positive }
  scene.validate()

  grid = Grid.new(scene, cell_mm, settings.max_cells)
  bare = Terrain.new(scene.profile, grid)
  proof terrain.a_clear_wall_shows(bare, scene.profile, scene.wall, grid)
  walled = bare.with_wall(scene.wall, grid)

  // What's in the air with the wall is in the air without it.
  proof is_air_unless_in_stone(scene.source, scene, grid, bare, walled)
  source = air_cell(grid, walled, scene.source) else fail :source_in_stone
  var seats = List<Cell>()
  for index, seat in scene.seats {
    invariant every done, held in seats { is_air_around(scene.seats[done], held, grid, walled) }

    proof is_air_unless_in_stone(seat, scene, grid, bare, walled)
    seats.push(air_cell(grid, walled, seat) else fail :seat_in_stone(index))
  }

  if thin_stone.first_lost_corner(scene.profile, cell_mm) is some(index) {
    fail :corner_too_thin(index)
  }

  proof thin_stone.no_stone_is_lost(bare, scene.profile, grid)
  pulse = Pulse.new(settings.pitch_hz, cell_mm, speed)
  rate = resolution.ticks_per_second(cell_mm)
  Study {
    grid,
    speed,
    pulse,
    without_wall: Air.new(grid, bare, speed, pulse, source, seats),
    with_wall: Air.new(grid, walled, speed, pulse, source, seats),
    first_playable_tick: playing.first_playable_tick(scene, pulse.pitch, rate, speed),
    longest_way: blur.longest_way(scene),
  }
}

fn air_cell(grid: Grid, terrain: Terrain, point: Point) -> Cell? {
  proved require terrain.fits(grid)
  claim if result is some(cell) { is_air_around(point, cell, grid, terrain) }
  claim if result is none and grid.cell_at(point) is some(cell) {
    cell.row < terrain.stacks[cell.column].floor
  }

  cell = try grid.cell_at(point)
  if terrain.is_stone(cell) { none } else { cell }
}

proof fn is_air_unless_in_stone(
  point: Point,
  scene: Scene,
  grid: Grid,
  bare: Terrain,
  walled: Terrain,
) {
  require scene.is_valid(), grid.surrounds(scene.profile)
  require grid.cell_at(point) is not none or grid.is_beneath(point)
  require walled.fits(grid), walled.only_adds(scene.wall, bare, grid)
  require every x in 0..grid.columns { is_ground(bare.stacks[x].floor, scene.profile, grid, x) }
  claim if air_cell(grid, walled, point) is none { is_in_stone(point, scene, grid.cell_mm) }

  terrain.stays_above_row_0(scene.profile, grid, middle_around(point.x_mm, grid.cell_mm))
}

// Returns the samples' rate, which is the same for every study with this size of cell.
export fn Study.ticks_per_second(self) -> Int { resolution.ticks_per_second(@grid.cell_mm) }

// Returns how fast sound goes in both theaters, in meters a second.
export fn Study.speed_of_sound(self) -> F64 {
  claim every staging: Staging { identical(result, F64(@setup(staging).speed) / 1000.0) }

  meters_per_second(@speed)
}

// Returns the tick at which the clap peaks at its source. Count a sound's time of travel from here.
export fn Study.clap_tick(self) -> Int { @pulse.peak_tick() }

// Returns how many ticks have passed.
export fn Study.ticks(self) -> Size { @with_wall.ticks }

// Returns how many seats the scene had.
export fn Study.seat_count(self) -> Size { @with_wall.listeners.size }

// No list of samples can be longer.
const max_ticks = 1 << 56

// Moves both theaters on, and returns how many ticks have now passed. The samples are the same
// however a run is divided into calls, though calls of 16 ticks or more are fastest. It uses a
// second thread, which has ended when it returns.
export fn Study.advance(edit self, ticks: Int) -> Int fails Problem {
  claim succeeds == (0 <= ticks and old @ticks() + ticks <= 1 << 56)
  claim if succeeds { @ticks() == old @ticks() + ticks } else { identical(self, old self) }
  claim @seat_count() == old @seat_count() and @seats() == old @seats()
  claim every staging: Staging { identical(@setup(staging), (old self).setup(staging)) }
  claim @first_playable_tick == old @first_playable_tick and @longest_way == old @longest_way

  if not 0 <= ticks <= max_ticks - @ticks() { fail :bad_tick_count }
  _ = parallel.both_complete(() => @without_wall.advance(ticks), () => @with_wall.advance(ticks))
  @ticks()
}

// Returns the pressure at a seat after each tick so far. A clap's peak is about 1 at a meter, in
// open air. The samples belong to the study, and last until it's next advanced or is dropped.
export fn Study.samples(self, seat: Int, staging: Staging) -> [F32] fails Problem {
  // Every listener has exactly one sample for each tick.
  claim if 0 <= seat < @seat_count() { succeeds and result.size == @ticks() } else { fails }

  // They're the pressures in that seat's own cell, in that theater.
  claim if succeeds { @setup(staging).is_heard_in(@seats()[seat], result) }

  if not 0 <= seat < @seat_count() { fail :no_such_seat }
  @air(staging).listeners[seat].samples
}

// Two seats in the same cell of the same theater hear the same, for as long as both have listened.
// So it doesn't matter who else is listening, or how a run was divided up.
pub proof fn a_seat_hears_what_it_would_alone(
  study: Study,
  seat: Size,
  other: Study,
  other_seat: Size,
  staging: Staging,
) {
  require seat < study.seat_count(), other_seat < other.seat_count()
  require identical(study.setup(staging), other.setup(staging))
  require study.seats()[seat] == other.seats()[other_seat]
  claim every tick in 0..min(study.ticks(), other.ticks()) {
    identical(study.samples(seat, staging)[tick], other.samples(other_seat, staging)[tick])
  }
}

// Says that these cells, in this air, carry a pitch and keep it sharp all the way to every seat.
spec fn Study.can_compare_at(self, pitch: Int) -> Bool {
  carries(@grid.cell_mm, pitch, @speed) and is_sharp(@longest_way, @grid.cell_mm, pitch, @speed)
}

// Returns the highest pitch at which this scene can be compared, on these cells and in this air.
// It doesn't depend on the study's own pitch, and can be asked before the study is run.
export fn Study.highest_pitch_to_compare(self) -> Int fails Problem {
  claim succeeds == @can_compare_at(1)
  claim if succeeds {
    every pitch in 1..18_051 { @can_compare_at(pitch) == (pitch <= result) }
  }

  claim if succeeds { 1 <= result <= 18_050 }
  claim if fails {
    fails :cell_too_wide_to_compare(widest) and is_sharp(@longest_way, widest, 1, @speed)
  }

  blur.highest_pitch(@longest_way, @grid.cell_mm, @speed)
    else fail :cell_too_wide_to_compare(blur.widest_cell_mm(@longest_way, @speed))
}

// Returns what a seat has heard so far, with and without the wall, in a slice. It can be asked at
// any time, and again with other criteria. It's refused if the study's pitch is above
// `highest_pitch_to_compare`.
export fn Study.compare(self, seat: Int, criteria: Criteria) -> Comparison fails Problem {
  // It's just what choosing the slice would be, so all that's claimed of that call holds here too.
  claim if @compare_with_spreading(seat, :slice, criteria) returns comparison {
    succeeds and identical(result, comparison)
  }

  claim if @compare_with_spreading(seat, :slice, criteria) fails problem { fails problem }

  @compare_with_spreading(seat, :slice, criteria)
}

// Compares in the same way, with the spreading that's chosen. On site, each sample is first divided
// by the square root of the meters that sound has traveled since the clap's tick, if that's over 1.
export fn Study.compare_with_spreading(
  self,
  seat: Int,
  spreading: Spreading,
  criteria: Criteria,
) -> Comparison fails Problem {
  spec makes_sense = 0 <= seat < @seat_count() and criteria.is_valid()
  claim succeeds == (makes_sense and @can_compare_at(@pulse.pitch))

  // If it's only the pitch that's refused, the highest that works is named, if there is one.
  claim if makes_sense and fails {
    if @can_compare_at(1) {
      fails :pitch_too_high_to_compare(highest) and highest == @highest_pitch_to_compare()
    } else {
      fails :cell_too_wide_to_compare(_)
    }
  }

  claim if succeeds {
    bare = @spread(@samples(seat, :without_wall), spreading)
    walled = @spread(@samples(seat, :with_wall), spreading)
    rate = @ticks_per_second()
    one_period = rate.ceil_div(@pulse.pitch)
    is_what_was_heard(result.without_wall, bare, rate, one_period, criteria)
      and is_what_was_heard(result.with_wall, walled, rate, one_period, criteria)
      and is_the_change(result.change, result.without_wall.balance, result.with_wall.balance)
  }

  comparison = @hear(seat, spreading, criteria)
  if not blur.stays_sharp(@longest_way, @grid.cell_mm, @pulse.pitch, @speed) {
    fail :pitch_too_high_to_compare(@highest_pitch_to_compare())
  }

  comparison
}

// A pitch that's named works: a study of the same scene, cells and air can be compared at it, or at
// any that's lower.
pub proof fn the_named_pitch_works(scene: Scene, settings: Settings, celsius: Int, pitch_hz: Int) {
  claim if Study.new_with_temperature(scene, settings, celsius) returns refused
      and refused.highest_pitch_to_compare() returns highest
      and pitch_hz <= highest
      and Study.new_with_temperature(
        scene,
        Settings { ..settings, pitch_hz },
        celsius,
      ) returns study {
    study.can_compare_at(study.pulse.pitch)
  }
}

// Returns just the balance of early and late sound in each theater, and the change that the wall
// makes. They're what a comparison with this `early_ms` would have, but no pitch is too high.
export fn Study.balances(self, seat: Int, spreading: Spreading, early_ms: F64) -> Balances
    fails Problem {
  claim succeeds == (0 <= seat < @seat_count() and early_ms.is_finite() and early_ms > 0.0)
  claim if succeeds {
    bare = @spread(@samples(seat, :without_wall), spreading)
    walled = @spread(@samples(seat, :with_wall), spreading)
    rate = @ticks_per_second()
    one_period = rate.ceil_div(@pulse.pitch)
    is_the_balance_of(result.without_wall, bare, rate, one_period, early_ms)
      and is_the_balance_of(result.with_wall, walled, rate, one_period, early_ms)
      and is_the_change(result.change, result.without_wall, result.with_wall)
  }

  criteria = Criteria { echo_strength_db: 0.0, echo_separation_ms: 0.0, early_ms }
  Comparison { without_wall, with_wall, change } = @hear(seat, spreading, criteria)
  Balances { without_wall: without_wall.balance, with_wall: with_wall.balance, change }
}

fn Study.hear(self, seat: Int, spreading: Spreading, criteria: Criteria) -> Comparison
    fails Problem {
  if not criteria.is_valid() { fail :bad_criteria }

  (rate, reach) = (@ticks_per_second(), @pulse.period_ticks)
  bare = @spread(@samples(seat, :without_wall), spreading)
  walled = @spread(@samples(seat, :with_wall), spreading)
  Comparison.new(
    Hearing.new(bare, rate, reach, criteria),
    Hearing.new(walled, rate, reach, criteria),
  )
}

fn Study.spread(self, samples: [F32], spreading: Spreading) -> List<F32> {
  claim if spreading == :slice {
    identical(result[..], samples)
  } else {
    is_on_site(result, samples, @clap_tick(), @ticks_per_second(), @speed)
  }

  match spreading {
    :slice => copy samples
    :on_site => on_site(samples, @clap_tick(), @ticks_per_second(), @speed)
  }
}

// Returns the band, from an eighth of the pitch to twice the pitch. There, what's played has its
// true level to 1 dB, at seats at least two meters and one wavelength from the source. Outside it,
// sound fades away.
export fn Study.band(self) -> Band {
  pitch = F64(@pulse.pitch)
  Band { lowest_hz: pitch / 8.0, highest_hz: pitch * 2.0 }
}

// Returns what a seat hears of a recording whose first sample leaves the source at the clap's tick.
// The result has the recording's rate and starts at tick 0. It isn't normalized or clipped, and it
// outlives the study. The seat is checked first, then the recording, and then whether the study has
// listened for long enough to have the wall's echo.
export fn Study.play(
  self,
  seat: Int,
  staging: Staging,
  spreading: Spreading,
  recording: Recording,
) -> List<F32> fails Problem {
  spec makes_sense = 0 <= seat < @seat_count() and recording.is_valid(@pulse.pitch)
  claim succeeds == (makes_sense and @ticks() >= @first_playable_tick)

  // Each refusal is true, and names what it should.
  claim (fails :no_such_seat) == not 0 <= seat < @seat_count()
  claim if fails :rate_too_low(lowest) { recording.rate < lowest and lowest == 6 * @pulse.pitch }
  claim if fails :rate_too_high { recording.rate > 192_000 }
  claim if fails :bad_sample(index) { recording.is_first_bad_sample(index) }
  claim if fails :too_early(tick) {
    makes_sense and @ticks() < tick and tick == @first_playable_tick
  }

  claim succeeds
    or fails :no_such_seat | :rate_too_low(_) | :rate_too_high | :bad_sample(_) | :too_early(_)

  // Its length is the recording's plus the time listened so far, rounded up to whole samples.
  claim if succeeds {
    added = result.size - recording.samples.size
    (added - 1) * @ticks_per_second() < @ticks() * recording.rate <= added * @ticks_per_second()
  }

  samples = @samples(seat, staging)
  recording.validate(@pulse.pitch)
  if @ticks() < @first_playable_tick { fail :too_early(@first_playable_tick) }

  air = @air(staging)
  meters = @grid.meters_between(air.source, air.listeners[seat].cell)
  heard = Heard { samples, rate: @ticks_per_second(), speed: @speed, pulse: @pulse, meters }
  listened = samples.size.mul_div(recording.rate, heard.rate, :ceiling) else never
  convolve(recording.samples, impulse_response(heard, spreading, recording.rate, listened + 1))
}

// Returns what's at a point now, so that the caller can draw the wave.
export fn Study.spot(self, point: Point, staging: Staging) -> Spot {
  // The picture is of the same stone and the same sound that the seats have.
  claim if @grid.cell_at(point) is some(cell) {
    setup = @setup(staging)
    if cell.row < setup.terrain.stacks[cell.column].floor {
      result == :stone
    } else {
      identical(result, :air(setup.column_after(@ticks(), cell.column).pressure[cell.row]))
    }
  }

  if @grid.is_beneath(point) { return :stone }
  cell = @grid.cell_at(point) else return :outside
  :air(@air(staging).pressure_in(cell) else return :stone)
}

fn Study.air(self, staging: Staging) -> read Air {
  match staging {
    :without_wall => @without_wall
    :with_wall => @with_wall
  }
}

// Says in English why a call was refused.
export fn explain(problem: Problem) -> Text { "{problem}" }
