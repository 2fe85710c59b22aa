// Steps one column of air by one tick. Pressure is kept at the middle of each cell, and the flow
// through each face is kept half a tick earlier (Yee's staggered grid). A flow's unit is the
// pressure that it moves in a tick.
//
// In warm air, sound crosses more of a cell in a tick than that grid can bear, and the tick can't
// be shortened. The only waves that would grow are about two cells long both ways. So there, each
// cell passes a little of its inflow to the cells above and below it, which slows just such waves.

import ./floats { flushed }
import ./grid { Count, Grid, border_cells }
import ./resolution
import ./sky { Border }
import ./speed { Speed }
import ./terrain { Admittance, Stack }

pub type Column {
  // The lowest row of air. The pressure below it stays 0.
  pub readonly floor: Size,
  pub readonly pressure: List<F32>,
  // The flow through each cell's right face.
  pub readonly rightward: List<F32>,
  // The flow through each cell's lower face, and then through the grid's top, which stays 0.
  upward: List<F32>,
  // How much a difference in pressure adds to a flow between two cells of air.
  gain: F32,
  // The share of a cell's inflow that goes to the air above it, and again to the air below it.
  blend: F32,
  tread: Surface,
  riser: List<Surface>,
  top: Border,
  side: Border?,
}
  claim @rightward.size == @pressure.size and @upward.size == @pressure.size + 1
  claim @floor < @pressure.size - border_cells and @top.has_rows(border_cells)
  claim if @side is some(side) { side.has_rows(@pressure.size - @floor) }
  // The gain is the square of the share of a cell that sound crosses in a tick. Above a half, waves
  // would grow without end, but for the blend. It's kept small, since it blurs sound that goes up.
  claim 0.0 <= @blend <= 0.0275 and 0.0 < F64(@gain) < 0.495 + 1.8 * F64(@blend)
  claim is_stable(F64(@gain), F64(@blend))
  claim @tread.is_passive(@gain) and every face in @riser { face.is_passive(@gain) }

// Says that no wave can grow, which takes gain × stiffness < 4 × mass for every pattern of
// pressure. The faces to the sides add at most 4 to its stiffness. Those above and below add some
// s, and the blend makes its mass at least 1 + blend × s. The worst pattern clings to a tread that
// absorbs, which adds stiffness and no mass, and this is the condition for that one.
spec fn is_stable(gain: F64, blend: F64) -> Bool {
  gain * (2.0 * gain - 1.0) < 4.0 * blend * (1.0 - gain)
}

// What stepping leaves alone, and what decides whether two columns can stand side by side.
pub spec data Shape { rows: Int, floor: Int, riser_faces: Int, is_border: Bool }

pub spec fn Column.shape(self) -> Shape {
  Shape {
    rows: @pressure.size,
    floor: @floor,
    riser_faces: @riser.size,
    is_border: @side is not none,
  }
}

pub spec fn Shape.adjoins(self, right: Shape) -> Bool {
  @rows == right.rows
    and @riser_faces == (@floor - right.floor).abs()
    and (not @is_border or @floor == right.floor)
}

// A face between air and stone. Its flow is that of the half cell of air in front of it, which the
// stone resists. That can only take energy away, whatever the admittance.
type Surface { keep: F32, gain: F32 }

// Says that a surface doesn't amplify its own flow, and that the push moves it as it would half a
// cell of the air, to within rounding. A greater push would make waves grow, as in the air itself.
spec fn Surface.is_passive(self, air_gain: F32) -> Bool {
  -1.0 <= @keep <= 1.0
    and @gain >= 0.0
    and (F64(@gain) - F64(air_gain) * (1.0 + F64(@keep))).abs() <= 1e-6
}

// Says that a surface is the one for this admittance, to within rounding.
spec fn Surface.yields(self, admittance: Admittance, courant: F64) -> Bool {
  (F64(@keep) * (admittance + courant) - (admittance - courant)).abs() <= 1e-6
}

fn Surface.new(admittance: Admittance, courant: F64) -> Surface {
  proved require 0.62 <= courant <= 0.737
  claim result.is_passive(F32(courant * courant)) and result.yields(admittance, courant)

  Surface {
    keep: F32((admittance - courant) / (admittance + courant)),
    gain: F32(2.0 * courant * courant * admittance / (admittance + courant)),
  }
}

fn Surface.next_flow(self, flow: F32, push: F32) -> F32 {
  claim identical(result, flushed(@keep * flow + @gain * push))

  flushed(@keep * flow + @gain * push)
}

// Returns the grid's column number `x`, with still air in it.
pub fn Column.new(
  grid: Grid,
  x: Count,
  stack: Stack,
  cycles_per_tick: F64,
  speed: Speed,
) -> Column {
  proved require x < grid.columns and stack.floor < grid.rows - border_cells
  claim result.shape() == Shape {
    rows: grid.rows,
    floor: stack.floor,
    riser_faces: stack.riser.size,
    is_border: not border_cells <= x < grid.columns - border_cells,
  }

  // Waves go at that speed, at the tick rate that the caller is told.
  spec crossed = F64(speed) / F64(resolution.ticks_per_second(grid.cell_mm) * grid.cell_mm)
  claim (F64(result.gain) - crossed * crossed).abs() <= 1e-7

  // Air that's no warmer than 20 °C is stepped on the plain grid.
  claim if speed <= 343_000 { result.blend == 0.0 }

  // Each face has its own stone's admittance.
  claim result.tread.yields(stack.tread, crossed)
  claim every height, face in result.riser { face.yields(stack.riser[height], crossed) }

  courant = resolution.courant(grid.cell_mm, speed)
  Column {
    floor: stack.floor,
    pressure: List.filled(grid.rows, F32(0)),
    rightward: List.filled(grid.rows, F32(0)),
    upward: List.filled(grid.rows + 1, F32(0)),
    gain: F32(courant * courant),
    blend: F32(max(courant * courant - 0.494, 0.0) / 1.8),
    tread: Surface.new(stack.tread, courant),
    riser: stack.riser.map(admittance => Surface.new(admittance, courant)),
    top: Border.top(courant, cycles_per_tick),
    side: Border.side(grid, x, stack.floor, courant, cycles_per_tick),
  }
}

// Says that outside the borders, each flow to the right has gained from the fall in pressure across
// its face: by the column's own gain in the air, and by its surface's at a riser.
spec fn Column.has_flowed_right(self, before: Column, right: Column) -> Bool {
  (foot, open) = (min(@floor, right.floor), max(@floor, right.floor))
  @shape() == before.shape()
    and @shape().adjoins(right.shape())
    and every row in foot..@pressure.size {
      (flow, fall) = (before.rightward[row], before.pressure[row] - right.pressure[row])
      if row < open {
        identical(@rightward[row], before.riser[row - foot].next_flow(flow, fall))
      } else {
        @side is not none or identical(@rightward[row], flow + before.gain * fall)
      }
    }
}

// Says the same of each flow upward, and of the tread.
spec fn Column.has_flowed_up(self, before: Column) -> Bool {
  @shape() == before.shape()
    and identical(
      @upward[@floor],
      before.tread.next_flow(before.upward[@floor], -before.pressure[@floor]),
    )
    and every row in @floor + 1..@pressure.size - border_cells {
      fall = before.pressure[row - 1] - before.pressure[row]
      identical(@upward[row], before.upward[row] + before.gain * fall)
    }
}

spec fn Column.inflow(self, left: Column, row: Int) -> F32 {
  require left.pressure.size == @pressure.size, 0 <= row < @pressure.size

  (left.rightward[row] - @rightward[row]) + (@upward[row] - @upward[row + 1])
}

// Says that outside the borders, each cell has gained just what has now flowed into it.
spec fn Column.has_filled(self, before: Column, left: Column) -> Bool {
  @shape() == before.shape()
    and left.pressure.size == @pressure.size
    and every row in @floor..@pressure.size - border_cells {
      @side is not none
        or identical(@pressure[row], flushed(before.pressure[row] + @inflow(left, row)))
    }
}

// Says the same, but that each cell has traded a share of its inflow with the air above and below.
spec fn Column.has_blended(self, before: Column, left: Column) -> Bool {
  @shape() == before.shape()
    and left.pressure.size == @pressure.size
    and every row in @floor..@pressure.size - border_cells - 1 {
      below = flushed(0.0 + @inflow(left, max(row - 1, @floor)))
      own = flushed(0.0 + @inflow(left, row))
      above = flushed(0.0 + @inflow(left, row + 1))
      @side is not none
        or identical(@pressure[row], blended(before.pressure[row], below, own, above, before.blend))
    }
}

// Moves on by a tick. `left` has to have taken this tick already, and `right` not yet.
pub fn Column.step(edit self, left: Column, right: Column) {
  proved require left.shape().adjoins(@shape()) and @shape().adjoins(right.shape())
  claim @shape() == old @shape() and identical(@gain, old @gain) and identical(@blend, old @blend)
  claim identical(@tread, old @tread) and identical(@riser, old @riser)
  claim @has_flowed_right(old self, right) and @has_flowed_up(old self)
  claim if @blend == 0.0 { @has_filled(old self, left) } else { @has_blended(old self, left) }

  @step_rightward(right)
  @step_upward()
  if @blend == 0.0 { @step_pressure(left) } else { @step_pressure_blended(left) }
}

pub fn Column.add_pressure(edit self, row: Size, pressure: F32) {
  proved require row < @pressure.size
  claim identical(self, Column { ..old self, pressure: @pressure })
  claim identical(@pressure[..], (old @pressure).with_item_at(row, (old @pressure)[row] + pressure))

  @pressure[row] += pressure
}

fn Column.step_rightward(edit self, right: Column) {
  proved require @shape().adjoins(right.shape())
  claim @has_flowed_right(old self, right)

  foot = min(@floor, right.floor)
  for height, surface in @riser {
    row = foot + height
    @rightward[row] = surface.next_flow(@rightward[row], @pressure[row] - right.pressure[row])
  }

  open = max(@floor, right.floor)
  accelerate(edit @rightward[open..], @pressure[open..], right.pressure[open..], @gain)
  if edit @side is some(side) {
    side.faces.correct(edit @rightward[open..], @pressure[open..], right.pressure[open..], @gain)
  }
}

fn Column.step_upward(edit self) {
  claim @has_flowed_up(old self)

  (floor, rows) = (@floor, @pressure.size)
  @upward[floor] = @tread.next_flow(@upward[floor], -@pressure[floor])
  accelerate(
    edit @upward[floor + 1..rows],
    @pressure[floor..rows - 1],
    @pressure[floor + 1..],
    @gain,
  )

  sky = rows - border_cells
  @top.faces.correct(edit @upward[sky..rows], @pressure[sky - 1..rows - 1], @pressure[sky..], @gain)
}

fn Column.step_pressure(edit self, left: Column) {
  proved require left.pressure.size == @pressure.size
  claim @has_filled(old self, left)

  (floor, rows) = (@floor, @pressure.size)
  sky = rows - border_cells
  @top.cells.correct(edit @pressure[sky..], @upward[sky..rows], @upward[sky + 1..], 1.0)
  if edit @side is some(side) {
    side.cells.correct(edit @pressure[floor..], left.rightward[floor..], @rightward[floor..], 1.0)
  }

  compress(edit @pressure[floor..], left.rightward[floor..], @rightward[floor..], @upward[floor..])
}

fn Column.step_pressure_blended(edit self, left: Column) {
  proved require left.pressure.size == @pressure.size
  claim @has_blended(old self, left)

  // Stepping a pressure of 0 gives each cell's inflow. That includes the borders' corrections,
  // which have to be blended too, or the sky would no longer match the air.
  (floor, rows) = (@floor, @pressure.size)
  before = replace(edit @pressure, List.filled(rows, F32(0)))
  @step_pressure(left)
  inflow = replace(edit @pressure, before)
  add_blended(edit @pressure[floor..], inflow[floor..], @blend)
}

// Speeds up each flow by the fall in pressure across its face.
simd fn accelerate(edit flows: [F32], behind: [F32], ahead: [F32], gain: F32) {
  require behind.size == flows.size, ahead.size == flows.size

  for i in 0..flows.size { flows[i] += gain * (behind[i] - ahead[i]) }
}

// Adds what flows into each cell, and takes away what flows out.
simd fn compress(edit pressure: [F32], left: [F32], right: [F32], upward: [F32]) {
  require left.size == pressure.size, right.size == pressure.size, upward.size == pressure.size + 1

  for i in 0..pressure.size {
    pressure[i] = flushed(pressure[i] + ((left[i] - right[i]) + (upward[i] - upward[i + 1])))
  }
}

// Adds each cell's inflow, less what it trades with its neighbors. None is traded through the ends.
simd fn add_blended(edit pressure: [F32], inflow: [F32], blend: F32) {
  require inflow.size == pressure.size, pressure.size >= 2

  last = pressure.size - 1
  pressure[0] = blended(pressure[0], inflow[0], inflow[0], inflow[1], blend)
  for i in 1..last {
    pressure[i] = blended(pressure[i], inflow[i - 1], inflow[i], inflow[i + 1], blend)
  }

  pressure[last] = blended(pressure[last], inflow[last - 1], inflow[last], inflow[last], blend)
}

inline fn blended(pressure: F32, below: F32, own: F32, above: F32, blend: F32) -> F32 {
  flushed(pressure + (own + blend * ((below - own) + (above - own))))
}
