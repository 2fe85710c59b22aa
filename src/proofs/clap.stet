// The terms that a study's claims use, and the claims that are about more than one study.

part of clap

spec fn Study.setup(self, staging: Staging) -> Setup {
  if staging == :with_wall { @with_wall.setup } else { @without_wall.setup }
}

spec fn Study.seats(self) -> [Cell] { @with_wall.seats() }

// Says that both theaters, the source and the seats are this scene's.
spec fn Study.is_of(self, scene: Scene) -> Bool {
  (bare, walled) = (@without_wall.setup.terrain, @with_wall.setup.terrain)
  is_layout_of(scene, @grid, bare, walled, @with_wall.setup.source, @seats())
}

// Says that these cells, in this air, carry a pitch and keep it sharp all the way to every seat.
spec fn Study.can_compare_at(self, pitch: Int) -> Bool {
  carries(@grid.cell_mm, pitch, @speed) and is_sharp(@longest_way, @grid.cell_mm, pitch, @speed)
}

// Two seats in the same cell of the same theater hear the same, for as long as both have listened.
// So it doesn't matter who else is listening, or how a run was divided up.
pub proof fn a_seat_hears_what_it_would_alone(
  study: Study,
  seat: Size,
  other: Study,
  other_seat: Size,
  staging: Staging,
) {
  require seat < study.seat_count(), other_seat < other.seat_count()
  require identical(study.setup(staging), other.setup(staging))
  require study.seats()[seat] == other.seats()[other_seat]
  claim every tick in 0..min(study.ticks(), other.ticks()) {
    identical(study.samples(seat, staging)[tick], other.samples(other_seat, staging)[tick])
  }
}

// A pitch that's named works: a study of the same scene, cells and air can be compared at it, or at
// any that's lower.
pub proof fn the_named_pitch_works(scene: Scene, settings: Settings, celsius: Int, pitch_hz: Int) {
  claim if Study.new_with_temperature(scene, settings, celsius) returns refused
      and refused.highest_pitch_to_compare() returns highest
      and pitch_hz <= highest
      and Study.new_with_temperature(
        scene,
        Settings { ..settings, pitch_hz },
        celsius,
      ) returns study {
    study.can_compare_at(study.pulse.pitch)
  }
}
