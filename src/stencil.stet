// The numbers by which a tick moves the air on.
//
// A plain grid slows short waves, so a clap that has gone far is drawn out into several swings. Two
// things undo that. Each fall in pressure is sharpened against the falls on either side of it, and
// each cell passes some of its inflow to the cells above and below. The second also slows the waves
// that are about two cells long both ways, which would otherwise grow.

import math { tau }
import ./resolution { CellSize, Pitch }
import ./speed { Speed }

pub type Stencil {
  // How much a fall in pressure adds to a flow between two cells of air. It's the square of the
  // share of a cell that sound crosses in a tick.
  pub readonly gain: F32,
  // How much a fall to the right is sharpened, and a fall upward.
  pub readonly across: F32,
  pub readonly up: F32,
  // The share of a cell's inflow that goes to the air above it, and again to the air below it.
  pub readonly blend: F32,
}
  claim 0.0 < @gain and 0.0 < @across and 0.0 < @up and 0.0 < @blend < 0.25
  claim is_stable(F64(@gain), F64(@across), F64(@up), F64(@blend))

// Says that no wave can grow, which takes gain × stiffness < 4 × mass for every pattern of
// pressure. Let s, from 0 to 4, be how much a pattern changes from row to row. Its mass is
// 1 / (1 - blend × s). The faces to the sides add at most 4 + 16 × across to its stiffness, and
// those above and below add s + up × s². A tread that absorbs adds at most 8/3 - s/2. So
// stiffness / mass is at most `flat` + s × (bend / 4 - blend × `flat`), which is tried at each end.
spec fn is_stable(gain: F64, across: F64, up: F64, blend: F64) -> Bool {
  flat = 20.0 / 3.0 + 16.0 * across
  bend = (up + blend / 2.0) * (up + blend / 2.0) / (up * blend)
  gain * flat < 4.0 and gain * (flat * (1.0 - 4.0 * blend) + bend) < 4.0
}

pub fn Stencil.new(cell_mm: CellSize, pitch: Pitch, speed: Speed) -> Stencil {
  proved require resolution.carries(cell_mm, pitch, speed)
  spec crossed = resolution.courant(cell_mm, speed)
  claim identical(result.gain, F32(crossed * crossed))

  courant = resolution.courant(cell_mm, speed)
  radians = 2.0 * tau * F64(pitch * cell_mm) / F64(speed)
  Stencil.tuned(courant * courant, radians * radians)
}

// In each share, the first term cancels the error in speed that goes as the square of a cell's
// size, in every direction. The second cancels what's left at twice the pitch, on the level,
// straight up and at 45°. `square` is that of the radians that such a wave turns in a cell.
fn Stencil.tuned(gain: F64, square: F64) -> Stencil {
  proved require 0.384 <= gain <= 0.5432 and 0.0 <= square <= 0.4
  claim identical(result.gain, F32(gain))

  Stencil {
    gain: F32(gain),
    across: F32((1.0 - gain) / 12.0 + 0.005 * square),
    up: F32((1.0 + gain) / 12.0 + 0.028 * square),
    blend: F32(gain / 6.0 + 0.013 * square),
  }
}

// Returns what a flow to the right gains, from the fall across its face and those on each side.
pub inline fn Stencil.push_right(self, behind: F32, own: F32, ahead: F32) -> F32 {
  sharpened(behind, own, ahead, @gain, @across)
}

// Returns the same for a flow upward.
pub inline fn Stencil.push_up(self, below: F32, own: F32, above: F32) -> F32 {
  sharpened(below, own, above, @gain, @up)
}

inline fn sharpened(behind: F32, own: F32, ahead: F32, gain: F32, share: F32) -> F32 {
  gain * (1.0 + 2.0 * share) * own - gain * share * (behind + ahead)
}

// Returns what a cell's pressure gains, from its own inflow and those of its neighbors.
pub inline fn Stencil.blended(self, below: F32, own: F32, above: F32) -> F32 {
  (1.0 - 2.0 * @blend) * own + @blend * (below + above)
}
