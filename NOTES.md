# Notes

## Open questions
SPEC.md is a short brief, so these were decided here. The owner may want them otherwise.

- **What is a clap's pitch?** It's the middle of a short, broad pulse, which still has strength an
  octave higher. That octave needs 10 cells to a wavelength, so the pitch itself needs 20.
- **What is an echo's strength measured against?** The first arrival at the same seat, in decibels.
  Its separation is counted from there too. An echo that only equals a limit isn't listed.
- **Which absorption is meant?** The share of energy that a surface takes from sound that hits it
  head on, at every pitch. Published tables average over all angles, which for stone is about twice
  as much.
- **Should the sound spread as it does in three dimensions?** It doesn't. A side profile is a slice,
  so sound falls 3 dB and not 6 as the distance doubles, and the bowl's curve focuses nothing.
- **Should a pitch be refused for being too low for the grid?** It isn't, since SPEC.md only refuses
  high ones. At thousands of cells to a wavelength, rounding adds noise, as README.md describes.

## Rules that must always hold
1. A pitch that's too high for the grid is refused, and I'm told the highest one that will work.
2. Every listener receives exactly one sample per tick, however I divide up the run.
3. An echo is listed only if it exceeds the strength and the separation that I chose, and no
   distinct echo that does is left out.
4. The wall is the only difference between the two things that I compare.
5. Sound arrives when it should and as loud as it should, straight, reflected or around an edge.
6. The sky gives no echo, and stone never adds sound, however long I listen.
7. Each sample counts once in the balance, as early or as late.

## Other rules
- Sound goes 343 m/s, and the air itself is still and absorbs nothing.
- A profile can have upright risers, but no overhangs.
- A cell is stone if its middle is below the surface, so a feature narrower than a cell may be lost.
  A wall that's thinner than a cell, or adds no stone, is refused.
- The source and each seat are moved to the middle of their cell. One whose cell is in the ground or
  the wall is refused, for both theaters.
- A distinct arrival is the largest sample within one period of the pitch on each side, and the
  earlier wins a tie. It's reported once that period has been recorded, and is never taken back. A
  clap's second swing counts as a sample too, so it can hide a weaker echo that's a little further off.
- A peak that's 100 dB or more below the clap at a meter counts as silence.
- Early sound is everything until `early_ms` after the first arrival's peak. A sample at exactly that
  time is late, so an echo's peak is late if `early_ms` is its own `delay_ms`.
