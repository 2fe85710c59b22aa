// Steps one column of air by one tick. Pressure is kept at the middle of each cell, and the flow
// through each face is kept half a tick earlier (Yee's staggered grid). A flow's unit is the
// pressure that it moves in a tick.

import cpu/simd512
import ./floats { flushed }
import ./grid { Count, Grid, border_cells }
import ./pulse { Pulse }
import ./resolution
import ./sky { Border }
import ./speed { Speed }
import ./stencil { Stencil }
import ./terrain { Admittance, Stack }

pub type Column {
  // The lowest row of air. The pressure below it stays 0.
  pub readonly floor: Size,
  pub readonly pressure: List<F32>,
  // The flow through each cell's right face.
  pub readonly rightward: List<F32>,
  // The flow through each cell's lower face, and then through the grid's top, which stays 0.
  upward: List<F32>,
  // The fall in pressure across each cell's right face, as the last tick began. The next column
  // needs it once this one's pressure has moved on. It's 0 where there's stone on either side.
  falls: List<F32>,
  stencil: Stencil,
  tread: Surface,
  riser: List<Surface>,
  top: Border,
  side: Border?,
}
  claim @rightward.size == @pressure.size and @upward.size == @pressure.size + 1
  claim @falls.size == @pressure.size
  claim 1 <= @floor < @pressure.size - border_cells and @top.has_rows(border_cells)
  claim if @side is some(side) { side.has_rows(@pressure.size - @floor) }
  claim @tread.is_passive(@stencil.gain) and every face in @riser { face.is_passive(@stencil.gain) }

// What stepping leaves alone, and what decides whether two columns can stand side by side.
pub spec data Shape { rows: Int, floor: Int, riser_faces: Int, is_border: Bool }

pub spec fn Column.shape(self) -> Shape {
  Shape {
    rows: @pressure.size,
    floor: @floor,
    riser_faces: @riser.size,
    is_border: @side is not none,
  }
}

pub spec fn Shape.adjoins(self, right: Shape) -> Bool {
  @rows == right.rows
    and @riser_faces == (@floor - right.floor).abs()
    and (not @is_border or @floor == right.floor)
}

// A face between air and stone. Its flow is that of the half cell of air in front of it, which the
// stone resists. That can only take energy away, whatever the admittance.
type Surface { keep: F32, gain: F32 }

// Says that a surface doesn't amplify its own flow, and that the push moves it as it would half a
// cell of the air, to within rounding. A greater push would make waves grow, as in the air itself.
spec fn Surface.is_passive(self, air_gain: F32) -> Bool {
  -1.0 <= @keep <= 1.0
    and @gain >= 0.0
    and (F64(@gain) - F64(air_gain) * (1.0 + F64(@keep))).abs() <= 1e-6
}

// Says that a surface is the one for this admittance, to within rounding.
spec fn Surface.yields(self, admittance: Admittance, courant: F64) -> Bool {
  (F64(@keep) * (admittance + courant) - (admittance - courant)).abs() <= 1e-6
}

fn Surface.new(admittance: Admittance, courant: F64) -> Surface {
  proved require 0.62 <= courant <= 0.737
  claim result.is_passive(F32(courant * courant)) and result.yields(admittance, courant)

  Surface {
    keep: F32((admittance - courant) / (admittance + courant)),
    gain: F32(2.0 * courant * courant * admittance / (admittance + courant)),
  }
}

fn Surface.next_flow(self, flow: F32, push: F32) -> F32 {
  claim identical(result, flushed(@keep * flow + @gain * push))

  flushed(@keep * flow + @gain * push)
}

// Returns the grid's column number `x`, with still air in it.
pub fn Column.new(grid: Grid, x: Count, stack: Stack, pulse: Pulse, speed: Speed) -> Column {
  proved require x < grid.columns and 1 <= stack.floor < grid.rows - border_cells
  proved require resolution.carries(grid.cell_mm, pulse.pitch, speed)
  claim result.shape() == Shape {
    rows: grid.rows,
    floor: stack.floor,
    riser_faces: stack.riser.size,
    is_border: not border_cells <= x < grid.columns - border_cells,
  }

  // Waves go at that speed, at the tick rate that the caller is told.
  spec crossed = F64(speed) / F64(resolution.ticks_per_second(grid.cell_mm) * grid.cell_mm)
  claim (F64(result.stencil.gain) - crossed * crossed).abs() <= 1e-7

  // Each face has its own stone's admittance.
  claim result.tread.yields(stack.tread, crossed)
  claim every height, face in result.riser { face.yields(stack.riser[height], crossed) }

  courant = resolution.courant(grid.cell_mm, speed)
  Column {
    floor: stack.floor,
    pressure: List.filled(grid.rows, F32(0)),
    rightward: List.filled(grid.rows, F32(0)),
    upward: List.filled(grid.rows + 1, F32(0)),
    falls: List.filled(grid.rows, F32(0)),
    stencil: Stencil.new(grid.cell_mm, pulse.pitch, speed),
    tread: Surface.new(stack.tread, courant),
    riser: stack.riser.map(admittance => Surface.new(admittance, courant)),
    top: Border.top(courant, pulse.cycles_per_tick),
    side: Border.side(grid, x, stack.floor, courant, pulse.cycles_per_tick),
  }
}

// Returns the fall in pressure across a cell's right face, or 0 if there's stone on either side.
spec fn Column.fall_right(self, right: Column, row: Int) -> F32 {
  require right.pressure.size == @pressure.size, 0 <= row < @pressure.size

  if row < max(@floor, right.floor) { 0.0 } else { @pressure[row] - right.pressure[row] }
}

// Returns the same across its lower face.
spec fn Column.fall_up(self, row: Int) -> F32 {
  require 0 <= row < @pressure.size

  if row <= @floor { 0.0 } else { @pressure[row - 1] - @pressure[row] }
}

// Says that outside the borders, each flow to the right has gained from the fall in pressure across
// its face: by the column's stencil in the air, and by its surface's gain at a riser.
spec fn Column.has_flowed_right(
  self,
  before: Column,
  left: Column,
  right: Column,
  beyond: Column,
) -> Bool {
  (foot, open) = (min(@floor, right.floor), max(@floor, right.floor))
  @shape() == before.shape()
    and @shape().adjoins(right.shape())
    and left.pressure.size == @pressure.size
    and beyond.pressure.size == @pressure.size
    and every row in foot..@pressure.size {
      (flow, fall) = (before.rightward[row], before.pressure[row] - right.pressure[row])
      if row < open {
        identical(@rightward[row], before.riser[row - foot].next_flow(flow, fall))
      } else {
        push = before.stencil.push_right(left.falls[row], fall, right.fall_right(beyond, row))
        identical(@falls[row], fall)
          and (@side is not none or identical(@rightward[row], flow + push))
      }
    }
}

// Says the same of each flow upward, and of the tread.
spec fn Column.has_flowed_up(self, before: Column) -> Bool {
  @shape() == before.shape()
    and identical(
      @upward[@floor],
      before.tread.next_flow(before.upward[@floor], -before.pressure[@floor]),
    )
    and every row in @floor + 1..@pressure.size - border_cells {
      (below, own, above) = (before.fall_up(row - 1), before.fall_up(row), before.fall_up(row + 1))
      identical(@upward[row], before.upward[row] + before.stencil.push_up(below, own, above))
    }
}

spec fn Column.inflow(self, left: Column, row: Int) -> F32 {
  require left.pressure.size == @pressure.size, 0 <= row < @pressure.size

  (left.rightward[row] - @rightward[row]) + (@upward[row] - @upward[row + 1])
}

// Says that outside the borders, each cell has gained what has now flowed into it, but for the
// share that it has traded with the air above and below.
spec fn Column.has_filled(self, before: Column, left: Column) -> Bool {
  @shape() == before.shape()
    and left.pressure.size == @pressure.size
    and every row in @floor..@pressure.size - border_cells - 1 {
      below = @inflow(left, max(row - 1, @floor))
      gained = before.stencil.blended(below, @inflow(left, row), @inflow(left, row + 1))
      @side is not none or identical(@pressure[row], flushed(before.pressure[row] + gained))
    }
}

// Moves on by a tick. `left` has to have taken this tick already, and the next two columns not yet.
pub fn Column.step(edit self, left: Column, right: Column, beyond: Column) {
  proved require left.shape().adjoins(@shape()) and @shape().adjoins(right.shape())
  proved require right.shape().adjoins(beyond.shape())
  claim @shape() == old @shape() and identical(@stencil, old @stencil)
  claim identical(@tread, old @tread) and identical(@riser, old @riser)
  claim @has_flowed_right(old self, left, right, beyond) and @has_flowed_up(old self)
  claim @has_filled(old self, left)

  @step_riser(right)
  @step_rightward(left, right, beyond)
  @step_upward()
  @step_pressure(left)
}

// Lets air into a cell. It's shared out as any inflow is, so a source and a seat can change places.
pub fn Column.add_pressure(edit self, row: Size, pressure: F32) {
  proved require row < @pressure.size - 1
  claim identical(self, Column { ..old self, pressure: @pressure })
  spec passed = (old @stencil).blend * pressure
  claim every at, now in @pressure {
    was = (old @pressure)[at]
    if at == row {
      identical(now, was + (pressure - if row > @floor { passed + passed } else { passed }))
    } else {
      identical(now, if at == row + 1 or @floor <= at == row - 1 { was + passed } else { was })
    }
  }

  share = @stencil.blend * pressure
  @pressure[row] += pressure - if row > @floor { share + share } else { share }
  @pressure[row + 1] += share
  if row > @floor { @pressure[row - 1] += share }
}

// Steps the faces to the right that have stone on one side.
fn Column.step_riser(edit self, right: Column) {
  proved require @shape().adjoins(right.shape())

  foot = min(@floor, right.floor)
  for height, surface in @riser {
    row = foot + height
    @rightward[row] = surface.next_flow(@rightward[row], @pressure[row] - right.pressure[row])
  }
}

// Steps the faces to the right that have air on both sides.
fn Column.step_rightward(edit self, left: Column, right: Column, beyond: Column) {
  proved require @shape().adjoins(right.shape())
  proved require left.pressure.size == @pressure.size and beyond.pressure.size == @pressure.size

  open = max(@floor, right.floor)
  faces = RightFaces {
    behind: left.falls[open..],
    own: @pressure[open..],
    right: right.pressure[open..],
    beyond: beyond.pressure[open..],
    blocked: max(beyond.floor - open, 0),
    stencil: @stencil,
  }

  accelerate_right(edit @rightward[open..], edit @falls[open..], faces)
  if edit @side is some(side) {
    side.faces.correct(edit @rightward[open..], i => faces.push(i))
  }
}

// Steps the tread, and the faces between this column's own cells.
fn Column.step_upward(edit self) {
  claim @has_flowed_up(old self)

  (floor, rows) = (@floor, @pressure.size)
  @upward[floor] = @tread.next_flow(@upward[floor], -@pressure[floor])
  accelerate_up(edit @upward[floor + 1..rows], @pressure[floor..], @stencil)

  pushes = sky_pushes(@pressure, @stencil)
  @top.faces.correct(edit @upward[rows - border_cells..rows], i => pushes[i])
}

fn Column.step_pressure(edit self, left: Column) {
  proved require left.pressure.size == @pressure.size
  claim @has_filled(old self, left)

  // The borders' corrections have to be blended too, or the sky would no longer match the air.
  (floor, sky) = (@floor, @pressure.size - border_cells)
  var inflow = inflows(left.rightward[floor..], @rightward[floor..], @upward[floor..])
  @top.cells.correct(edit inflow[sky - floor..], i => @upward[sky + i] - @upward[sky + i + 1])
  if edit @side is some(side) {
    side.cells.correct(edit inflow[..], i => left.rightward[floor + i] - @rightward[floor + i])
  }

  compress(edit @pressure[floor..], inflow, @stencil)
}

// The faces between a column's air and the next one's, from the lowest up, and what pushes on them.
type RightFaces {
  // The fall in pressure into each of this column's cells, from the left.
  behind: [F32],
  // The pressure in this column, the next and the one after it.
  own: [F32],
  right: [F32],
  beyond: [F32],
  // How many of the lowest faces have stone beyond the next column, and so no fall ahead.
  blocked: Size,
  stencil: Stencil,
} where behind.size == own.size and right.size == own.size and beyond.size == own.size

inline fn RightFaces.fall(self, i: Size) -> F32 {
  require i < @own.size

  @own[i] - @right[i]
}

// Returns what the flow through a face gains in this tick.
inline fn RightFaces.push(self, i: Size) -> F32 {
  require i < @own.size

  ahead = if i >= @blocked { @right[i] - @beyond[i] } else { 0.0 }
  @stencil.push_right(@behind[i], @fall(i), ahead)
}

// Speeds up the flow through each face, and keeps the fall across it for the next column.
simd fn accelerate_right(edit flows: [F32], edit falls: [F32], faces: RightFaces) {
  require falls.size == flows.size, faces.own.size == flows.size, faces.blocked <= flows.size

  simd512.enable()

  // There are two loops so that the long one needn't ask whether each face is blocked.
  for i in 0..faces.blocked { faces.accelerate(i, edit flows, edit falls) }
  for i in faces.blocked..flows.size { faces.accelerate(i, edit flows, edit falls) }
}

inline fn RightFaces.accelerate(self, i: Size, edit flows: [F32], edit falls: [F32]) {
  require i < @own.size, i < flows.size, i < falls.size

  (fall, push) = (@fall(i), @push(i))
  flows[i] += push
  falls[i] = fall
}

// Speeds up the flow between each cell and the next. There's no fall through either end.
simd fn accelerate_up(edit flows: [F32], pressure: [F32], stencil: Stencil) {
  require pressure.size == flows.size + 1, flows.size >= 2

  simd512.enable()
  last = flows.size - 1
  flows[0] += stencil.push_up(0.0, fall(pressure, 0), fall(pressure, 1))
  for i in 1..last {
    flows[i] += stencil.push_up(fall(pressure, i - 1), fall(pressure, i), fall(pressure, i + 1))
  }

  flows[last] += stencil.push_up(fall(pressure, last - 1), fall(pressure, last), 0.0)
}

// Returns what `accelerate_up` adds to the flow beneath each cell of the top border. A grid leaves
// open air under its border, so none of these falls meets stone. Working them out again in one loop
// is faster than having the border ask for each.
simd fn sky_pushes(pressure: [F32], stencil: Stencil) -> [F32; border_cells] {
  require pressure.size >= border_cells + 2

  simd512.enable()
  sky = pressure.size - border_cells
  var pushes = [F32(0); border_cells]
  for i in 0..border_cells {
    row = sky + i
    above = if i == border_cells - 1 { 0.0 } else { fall(pressure, row) }
    pushes[i] = stencil.push_up(fall(pressure, row - 2), fall(pressure, row - 1), above)
  }

  pushes
}

inline fn fall(pressure: [F32], i: Size) -> F32 {
  proved require i + 1 < pressure.size

  pressure[i] - pressure[i + 1]
}

// Returns what flows into each cell, less what flows out.
simd fn inflows(left: [F32], right: [F32], upward: [F32]) -> List<F32> {
  require left.size == right.size, upward.size == right.size + 1

  simd512.enable()
  List.filled_by(right.size, i => (left[i] - right[i]) + (upward[i] - upward[i + 1]))
}

// Adds each cell's inflow, less what it trades with its neighbors. None is traded through the ends.
simd fn compress(edit pressure: [F32], inflow: [F32], stencil: Stencil) {
  require inflow.size == pressure.size, pressure.size >= 2

  simd512.enable()
  last = pressure.size - 1
  pressure[0] = flushed(pressure[0] + stencil.blended(inflow[0], inflow[0], inflow[1]))
  for i in 1..last {
    pressure[i] = flushed(pressure[i] + stencil.blended(inflow[i - 1], inflow[i], inflow[i + 1]))
  }

  top = stencil.blended(inflow[last - 1], inflow[last], inflow[last])
  pressure[last] = flushed(pressure[last] + top)
}
