// The reasons for which a call is refused.

import ./playing { max_rate, max_sample }
import ./resolution
import ./speed { max_celsius, min_celsius }

// The size of a grid, in cells.
pub data GridSize { columns: Int, rows: Int }

// Why a call was refused. A refused call changes nothing. Corners, seats and samples are counted
// from 0.
pub type Problem =
  | bad_cell_size
  // The pitch is too high for the grid. This is the highest that it can carry, in hertz.
  | pitch_too_high(Int)
  | pitch_not_positive
  // The scene needs this grid, which has more than `max_cells`.
  | too_many_cells(GridSize)
  | profile_has_no_width
  // This corner is to the left of the one before it.
  | profile_turns_back(Size)
  // This corner's absorption isn't from 0 to 1.
  | bad_absorption(Size)
  | bad_wall_absorption
  | wall_off_profile
  // The wall's right side isn't at least a cell to the right of its left side.
  | wall_too_thin
  // The wall adds no cell to the stone that's already there.
  | wall_buried
  | source_off_profile
  | seat_off_profile(Size)
  // The source's cell is in the ground or the wall.
  | source_in_stone
  // This seat's cell is in the ground or the wall.
  | seat_in_stone(Size)
  // The number of ticks is negative, or more than any list could hold.
  | bad_tick_count
  | no_such_seat
  // One of the criteria isn't a finite number, the separation is negative, or the early time isn't
  // above 0.
  | bad_criteria
  // The recording's rate is under six times the pitch. This is the lowest that works.
  | rate_too_low(Int)
  // The recording's rate is over 192,000.
  | rate_too_high
  // This is the recording's first sample that isn't a number from -1,000,000 to 1,000,000.
  | bad_sample(Size)
  // The study hasn't listened for long enough to play. This is the first tick that will do.
  | too_early(Int)
  // The temperature isn't from -20 to 50 °C.
  | bad_temperature
  // In air this cold, the cells couldn't carry even 1 Hz. This is the widest that can, in mm.
  | cell_too_wide(Int)
  // At this pitch, the cells would blur the clap before it reached every seat, and give false
  // echoes. This is the highest at which the scene can be compared, in hertz.
  | pitch_too_high_to_compare(Int)
  // They would blur even 1 Hz. This is the widest cell that wouldn't, in mm.
  | cell_too_wide_to_compare(Int)
  // This is the first corner that's more than a cell's width above the surface at the nearest cell
  // middles on both sides. The cells would lose its stone, so it needs smaller ones.
  | corner_too_thin(Size)

pub Problem is Shown {
  fn text(self) -> Text {
    match self {
      :bad_cell_size => "a cell must be from 1 to {resolution.max_cell_mm} mm wide"
      :pitch_too_high(highest) =>
        "the pitch is too high for the grid, which carries up to {highest} Hz"
      :pitch_not_positive => "the pitch must be at least 1 Hz"
      :too_many_cells(size) =>
        "the scene needs {size.columns} by {size.rows} cells, which is more than max_cells"
      :profile_has_no_width => "the profile needs corners at two or more values of x"
      :profile_turns_back(corner) => "corner {corner} is to the left of the one before it"
      :bad_absorption(corner) => "the absorption at corner {corner} isn't from 0 to 1"
      :bad_wall_absorption => "the wall's absorption isn't from 0 to 1"
      :wall_off_profile => "the wall is past the end of the profile"
      :wall_too_thin => "the wall is thinner than a cell"
      :wall_buried => "the wall's top isn't above the ground"
      :source_off_profile => "the source is past the end of the profile"
      :seat_off_profile(seat) => "seat {seat} is past the end of the profile"
      :source_in_stone => "the source is inside the ground or the wall"
      :seat_in_stone(seat) => "seat {seat} is inside the ground or the wall"
      :bad_tick_count => "the number of ticks is negative or impossibly large"
      :no_such_seat => "there's no seat with that number"
      :bad_criteria =>
        "the criteria must be finite, with echo_separation_ms at least 0 and early_ms above 0"
      :rate_too_low(lowest) =>
        "the recording needs at least {lowest} samples a second at this pitch"
      :rate_too_high => "the recording has more than {max_rate} samples a second"
      :bad_sample(index) => "sample {index} isn't a number from -{max_sample} to {max_sample}"
      :too_early(tick) => "it's too early to play, until the study has reached tick {tick}"
      :bad_temperature =>
        "the temperature must be from {min_celsius} to {max_celsius} degrees Celsius"
      :cell_too_wide(widest) => "in air this cold, a cell can be at most {widest} mm wide"
      :pitch_too_high_to_compare(highest) =>
        "these cells would blur the echoes, and can compare this scene at up to {highest} Hz"
      :cell_too_wide_to_compare(widest) =>
        "to compare this scene, even at 1 Hz, a cell can be at most {widest} mm wide"
      :corner_too_thin(corner) =>
        "the stone at corner {corner} is too thin for the grid, and needs smaller cells"
    }
  }
}
