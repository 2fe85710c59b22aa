// The reasons for which a call is refused.

import ./resolution

// Why a call was refused. A refused call changes nothing.
pub type Problem = bad_cell_size

pub Problem is Shown {
  fn text(self) -> Text {
    match self {
      :bad_cell_size => "a cell must be from 1 to {resolution.max_cell_mm} mm wide"
    }
  }
}
