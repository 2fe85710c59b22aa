# Notes

## Open questions
SPEC.md is a short brief, so these were decided here. The owner may want them otherwise.

- **What is a clap's pitch?** It's the middle of a short, broad pulse, which still has strength an
  octave higher. That octave needs 10 cells to a wavelength, so the pitch itself needs 20.
- **What is an echo's strength measured against?** The first arrival at the same seat, in decibels.
  Its separation is counted from there too. An echo that only equals a limit isn't listed.
- **Which absorption is meant?** The share of energy that a surface takes from sound that hits it
  head on, at every pitch. Published tables average over all angles, which for stone is about twice
  as much.
- **Should the sound spread as it does in three dimensions?** It doesn't. A side profile is a slice,
  so sound falls 3 dB and not 6 as the distance doubles, and the bowl's curve focuses nothing.
- **Should a pitch be refused for being too low for the grid?** It isn't, since SPEC.md only refuses
  high ones. At thousands of cells to a wavelength, rounding adds noise, as README.md describes.
- **Should a slope be smooth?** It's a staircase of whole cells, which scatters. At 343 Hz on cells of
  50 mm, a bare slope of 1 in 20 lists an echo at -26 dB. Cells that are partly stone would lessen
  that, but change every sloping scene's samples, and the conditions for stability.
- **Should the first arrival be where the sound begins?** It's the first distinct peak, so a stronger
  reflection just behind the direct sound takes its place. At 125 Hz, a wall 1 m behind the source
  has made it 7 ms later, and echoes and early time are counted from there.
- **Should two sounds between one and two periods apart be told apart?** They often aren't. An echo
  at -3 dB, 1.45 periods late, has gone unlisted. Taking peaks of the sound's envelope could part
  them, but a peak would no longer be one of the samples.
- **Should a profile be refused if the grid loses part of it?** It isn't, since a survey's every chip
  would count. On cells of 100 mm, a parapet of 80 mm is kept or lost according to where it stands,
  which changed the peak at a seat behind it by 15 dB.

## Rules that must always hold
1. A pitch that's too high for the grid is refused, and I'm told the highest one that will work.
2. Every listener receives exactly one sample per tick, however I divide up the run.
3. An echo is listed only if it exceeds the strength and the separation that I chose, and no
   distinct echo that does is left out.
4. The wall is the only difference between the two things that I compare.
5. Sound arrives when it should and as loud as it should, straight, reflected or around an edge.
6. The sky gives no echo, and stone never adds sound, however long I listen.
7. Each sample counts once in the balance, as early or as late.

## Other rules
- Sound goes 343 m/s, and the air itself is still and absorbs nothing.
- A profile can have upright risers, but no overhangs.
- A cell is stone if its middle is below the surface, so a feature narrower than a cell may be lost.
  A wall that's thinner than a cell, or adds no stone, is refused.
- The source and each seat are moved to the middle of their cell. One whose cell is in the ground or
  the wall is refused, for both theaters.
- A distinct arrival is the largest sample within one period of the pitch on each side, and the
  earlier wins a tie. It's reported once that period has been recorded, and is never taken back. A
  clap's second swing counts as a sample too, so it can hide a weaker echo that's a little further off.
- A peak that's 100 dB or more below the clap at a meter counts as silence.
- Early sound is everything until `early_ms` after the first arrival's peak. A sample at exactly that
  time is late, so an echo's peak is late if `early_ms` is its own `delay_ms`.
