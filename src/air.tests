// Compares the grid with exact solutions of the wave equation. Unless a test says otherwise, the
// cells are 100 mm, so there are 4,900 ticks in a second, and the pitch is the highest they allow.

import math { pi }
import ./exact_solution { exact_at }
import ./resolution { CellSize, Pitch }
import ./scene { Corner, Point, Scene, Wall }
import ./shared_scenes { at, corner }
import ./speed { usual_speed }

const usual_pitch = 171

// Returns the highest pitch and the speed, in air from the coldest to the warmest.
fn each_air() -> (Pitch, Speed) {
  each((159, 319_000), (165, 331_000), (usual_pitch, usual_speed), (173, 346_600), (180, 361_000))
}

fn still_air(
  profile: [Corner],
  source: Point,
  seats: [Point],
  cell_mm: CellSize,
  pitch: Pitch = usual_pitch,
  speed: Speed = usual_speed,
) -> Air {
  wall = Wall {
    left_x_mm: 0,
    right_x_mm: 0,
    top_y_mm: i32(min(4000, 200 * cell_mm)),
    absorption: 0.0,
  }

  grid = Grid.new(Scene { profile, wall, source, seats }, cell_mm, 1_000_000)
  cells = ([source] + seats).map(point => grid.cell_at(point) else panic("on the grid"))
  pulse = Pulse.new(pitch, cell_mm, speed)
  Air.new(grid, Terrain.new(profile, grid), speed, pulse, cells[0], cells[1..])
}

// Returns what each seat receives over a bare profile.
fn listen(
  profile: [Corner],
  source: Point,
  seats: [Point],
  ticks: Size,
  cell_mm: CellSize = 100,
  pitch: Pitch = usual_pitch,
  speed: Speed = usual_speed,
) -> List<List<F32>> {
  var air = still_air(profile, source, seats, cell_mm, pitch, speed)
  air.advance(ticks)
  air.listeners.map(listener => listener.samples)
}

fn distance(a: Point, b: Point) -> F64 { F64(a.x_mm - b.x_mm).hypot(F64(a.y_mm - b.y_mm)) / 1000.0 }

// Returns the exact pressure in the shadow of a rigid step, by Macdonald's integral for a wedge.
// The step's edge is at the origin, with its tread to the right and its riser below.
fn exact_in_shadow(source: Point, seat: Point, ticks: Size) -> List<F64> {
  (near, far) = (distance(source, at(0, 0)), distance(seat, at(0, 0)))
  (a, b) = (bearing(source), bearing(seat))
  order = 2.0 / 3.0
  angles = [pi + a + b, pi + a - b, pi - a + b, pi - a - b].map(angle => order * angle)
  var total = List.filled(ticks, 0.0)
  for i in 0..80 {
    detour = (F64(i) + 0.5) * 0.05
    weight = angles.sum(angle => angle.sin() / ((order * detour).cosh() - angle.cos()))
    meters = (near * near + far * far + 2.0 * near * far * detour.cosh()).sqrt()
    for tick, pressure in exact_at(meters, ticks) {
      total[tick] -= pressure * weight * 0.05 * order / (2.0 * pi)
    }
  }

  total
}

fn bearing(point: Point) -> F64 { F64(point.y_mm).atan2(F64(point.x_mm)).floor_mod(2.0 * pi) }

fn peak(samples: [F64]) -> F64 { samples.map(sample => sample.abs()).max() else 0.0 }

fn widened(samples: [F32]) -> List<F64> { samples.map(sample => F64(sample)) }

// Returns the samples from 20 mm cells that fall at the same times as those from 100 mm cells.
fn every_fifth(samples: [F32]) -> List<F32> {
  List.filled_by(samples.size / 5, tick => samples[5 * tick + 4])
}

// Returns the worst difference, as a share of the expected peak.
fn error(samples: [F32], expected: [F64]) -> F64 {
  peak(List.filled_by(expected.size, tick => F64(samples[tick]) - expected[tick])) / peak(expected)
}

// ---- Open air ----

test "in any air, a clap spreads as the wave equation says, and is about 1 at a meter" {
  (pitch, speed) = each_air()
  source = at(2050, 5050)
  seats = [at(3050, 5050), at(2050, 6050), at(3550, 6550)]
  heard = listen([corner(0, 0), corner(4000, 0)], source, seats, 115, 100, pitch, speed)
  for index, seat in seats {
    expect error(heard[index], exact_at(distance(source, seat), 115, pitch, speed: speed)) < 0.03
  }

  expect peak(widened(heard[0])).is_near(1.0, 0.05)
}

// The seat is 20 cells from the source, and the ground is too far below to be heard in time.
test "a clap is as prompt and as loud on the smallest and largest cells, and at lower pitches" {
  (cell_mm, pitch, rate, ticks) = each(
    (1, 17_150, 490_000.0, 120),
    (7, 2450, 70_000.0, 120),
    (30, 571, 16_334.0, 120),
    (100, 60, 4900.0, 260),
    (1000, 10, 490.0, 180),
    (17_150, 1, 29.0, 120),
  )

  (width, height) = (i32(20 * cell_mm), i32(ticks * cell_mm * 2 / 5))
  profile = [corner(0, 0), corner(width, 0)]
  heard = listen(profile, at(0, height), [at(width, height)], ticks, cell_mm, pitch)
  expect error(heard[0], exact_at(F64(width) / 1000.0, ticks, pitch, rate)) < 0.03
}

// The grid makes the highest pitches a little too loud. That's the error that the other tests allow
// for, which is about 1%.
test "cells a fifth as wide leave about a twenty-fifth of the error" {
  profile = [corner(0, 0), corner(3100, 0)]
  (source, seat) = (at(50, 3050), at(3050, 3050))
  expected = exact_at(distance(source, seat), 110)
  coarse = listen(profile, source, [seat], 110)[0]
  fine = listen(profile, source, [seat], 550, cell_mm: 20)[0]
  expect error(every_fifth(fine), expected) < error(coarse, expected) / 20.0
}

// ---- Stone ----

// Returns the error in what a seat hears in each air, beside a plane that reflects this share. The
// plane acts as a second source, at `image`.
fn error_beside_plane(
  profile: [Corner],
  source: Point,
  image: Point,
  share: F64,
  seat: Point,
) -> F64 {
  (pitch, speed) = each_air()
  direct = exact_at(distance(source, seat), 135, pitch, speed: speed)
  reflected = exact_at(distance(image, seat), 135, pitch, speed: speed)
  heard = listen(profile, source, [seat], 135, 100, pitch, speed)
  error(heard[0], List.filled_by(135, tick => direct[tick] + share * reflected[tick]))
}

test "in any air, the ground reflects what it doesn't absorb" {
  (absorption, share) = each((0.0, 1.0), (0.75, 0.5), (1.0, 0.0))
  ground = [corner(0, 0, absorption), corner(6000, 0, absorption)]
  expect error_beside_plane(ground, at(3050, 2550), at(3050, -2550), share, at(3050, 1050)) < 0.05
}

test "in any air, a cliff on either side reflects what it doesn't absorb" {
  (absorption, share) = each((0.0, 1.0), (0.75, 0.5), (1.0, 0.0))
  side: i32 = each(-1, 1)
  (low, high) = (i32(-6000), i32(6000))
  profile = if side > 0 {
    [corner(-4000, low), corner(0, low, absorption), corner(0, high)]
  } else {
    [corner(0, high, absorption), corner(0, low), corner(4000, low)]
  }

  (source, image, seat) = (at(side * -2550, 50), at(side * 2550, 50), at(side * -1050, 50))
  expect error_beside_plane(profile, source, image, share, seat) < 0.05
}

test "sound bends around a step, to a seat that can't see the source" {
  profile = [corner(-1000, -5000), corner(0, -5000), corner(0, 0), corner(2000, 0)]
  (source, seat) = (at(-550, -1550), at(1550, 350))
  expected = exact_in_shadow(source, seat, 130)
  expect peak(expected) > 0.1

  // The pressure isn't smooth at a sharp edge, so the error is larger here, and falls only as the
  // 4/3 power of a cell's size.
  fine = listen(profile, source, [seat], 650, cell_mm: 20)[0]
  expect error(listen(profile, source, [seat], 130)[0], expected) < 0.08
  expect error(every_fifth(fine), expected) < 0.01
}

test "a source and a listener can change places" {
  profile = [corner(0, 0, 0.1), corner(1500, 0, 0.9), corner(1500, 700, 0.4), corner(3000, 1600)]
  (here, there) = (at(350, 250), at(2750, 1950))
  back = listen(profile, there, [here], 150)
  expect error(listen(profile, here, [there], 150)[0], widened(back[0])) < 1e-4
}

// ---- The sky ----

test "the sky gives no echo" {
  // There's time to reach the back of each border and return, but not to reach the roomy grid's.
  source = at(1050, 2050)
  seats = [at(50, 3950), at(1050, 3950), at(1950, 50)]
  absorption = each(0.0, 0.5)
  heard = listen([corner(0, 0, absorption), corner(2000, 0, absorption)], source, seats, 260)
  wide = [corner(-9000, 0, absorption), corner(11_000, 0, absorption)]
  roomy = listen(wide, source, seats + [at(0, 13_000)], 260)
  for index, samples in heard { expect error(samples, widened(roomy[index])) < 1e-4 }
}

test "the sky gives no echo of a clap whose waves are far longer than the border is thick" {
  // At 10 Hz a wave is 343 cells long. The roomy grid's echo would be weaker, and come later.
  (source, seat) = (at(350, 1050), at(1950, 3950))
  heard = listen([corner(0, 0), corner(2000, 0)], source, [seat], 2400, pitch: 10)
  wide = [corner(-6000, 0), corner(8000, 0)]
  roomy = listen(wide, source, [seat, at(0, 10_000)], 2400, pitch: 10)
  expect error(heard[0], widened(roomy[0])) < 1e-4
}

test "sound that grazes the sky is heard as it would be under a much higher one" {
  profile = [corner(0, 0), corner(24_000, 0)]
  (source, seat) = (at(50, 3950), at(23_950, 3950))
  roomy = listen(profile, source, [seat, at(50, 15_000)], 450)
  expect error(listen(profile, source, [seat], 450)[0], widened(roomy[0])) < 1e-4
}

// ---- Dying away ----

test "sound dies away and stays away, whatever the stone" {
  absorption = each(0.0, 0.02, 1.0)
  profile = [
    corner(0, 0, absorption),
    corner(500, 0),
    corner(500, 500, absorption),
    corner(900, 700, absorption),
  ]
  heard = widened(listen(profile, at(250, 250), [at(450, 50)], 5000)[0])
  expect peak(heard) > 1.0 and peak(heard[4000..]) < 1e-6
}

// Warm air is the nearest to letting waves grow, and they'd start in a slot that's one cell wide.
test "in warm air, sound dies away and stays away, whatever the stone" {
  (speed, absorption) = (each(346_600, 361_000), each(0.0, 0.02, 1.0))
  outline: List<(i32, i32)> = [(0, 0), (400, 0), (400, -300), (500, -300), (500, 500), (900, 700)]
  profile = outline.map(((x_mm, y_mm)) => corner(x_mm, y_mm, absorption))
  heard = widened(listen(profile, at(450, -250), [at(450, 50)], 3000, speed: speed)[0])
  expect peak(heard) > 1.0 and peak(heard[2500..]) < 1e-5
}

// ---- Sweeping ----

// The plain way to take a tick: every column, then the source, and then the listeners.
fn Air.plain_tick(edit self) {
  for x in 1..@columns.size - 2 {
    @columns[x].step(@columns[x - 1], @columns[x + 1], @columns[x + 2])
  }

  @columns[@source.column].add_pressure(@source.row, @pulse.at(@ticks))
  for edit listener in @listeners {
    listener.samples.push(@columns[listener.cell.column].pressure[listener.cell.row])
  }

  @ticks += 1
}

test "sweeping several ticks at once gives exactly what a pass for each tick would" {
  profile = [corner(0, 0, 0.1), corner(900, 0, 0.9), corner(900, 700, 0.4), corner(2000, 300)]
  seats = [at(1950, 950), at(350, 250), at(450, 250), at(250, 250), at(1950, 950), at(0, 0)]
  var swept = still_air(profile, at(350, 250), seats, 100)
  var plain = copy swept
  for ticks in [0, 1, 15, 16, 17, 2, 32, 67] {
    swept.advance(ticks)
    for _ in 0..ticks { plain.plain_tick() }
    expect swept.listeners == plain.listeners
    expect swept.columns.map(one => one.pressure) == plain.columns.map(one => one.pressure)
  }
}
