# Notes

## Open questions
- **Is the ground's own reflection a false echo, when it's almost exactly a period behind?** There
  the exact answer turns from one sound into two, so no grid can always agree with it. It's taken as
  right either way, within a twentieth of a period or a decibel of the turn.
- **What does a refused comparison name, if even 1 Hz would blur?** The widest cell at which 1 Hz
  wouldn't, as in cold air. That takes a way of over 100 km.
- **Should a sharp spike be told that it needs smaller cells?** It is, as the rule for thin stone
  says. But a fin with no width is refused on any cells, and so may a point whose sides rise more
  than 2 in 1. Those need a flat top that's a cell wide.

## Rules that must always hold
1. A pitch that's too high for the grid is refused, and I'm told the highest one that will work.
2. Every listener receives exactly one sample per tick, however I divide up the run.
3. An echo is listed only if it exceeds the strength and the separation that I chose, and no
   distinct echo that does is left out.
4. The wall is the only difference between the two things that I compare.
5. Sound arrives when it should and as loud as it should, straight, reflected or around an edge.
6. The sky gives no echo, and stone never adds sound, however long I listen.
7. Each sample counts once in the balance, as early or as late.
8. I never hear what the grid can't carry. At any seat, a steady tone at three times the pitch or
   above comes out at least 60 dB below the band's loudest.
9. A recording sounds the same played whole, or in pieces whose results I add at their places, but
   for rounding.
10. Playing changes nothing in the study.
11. Sound travels at the speed that the study tells me, in both theaters.
12. Giving 20 °C is exactly the same as giving no temperature.
13. Over level ground, a comparison that I'm given has no false echo, and its strengths are right to
    2 dB.
14. A refused comparison names a pitch that works.
15. Stone that stands more than a cell above the ground on both sides is never lost without a word.

## Other rules
- The air's temperature is a whole number of degrees Celsius from -20 to 50, and is 20 if none is
  given. Any other is refused with that range, before any other fault is looked for.
- Sound goes 343 m/s at 20 °C, and 0.6 m/s faster or slower for each degree above or below. That's
  the speed in the waves, in spreading on site, in what's played and in the time to listen. Both
  theaters have the same air, which is still and absorbs nothing.
- The temperature doesn't change the ticks per second, the clap's tick, its pitch in hertz, its
  loudness at a meter, or the share that stone absorbs.
- A clap's pitch is the middle of a short, broad pulse, which still has strength an octave higher.
  That octave needs 10 cells to a wavelength in the study's air, so the pitch itself needs 20. No
  pitch is refused for being too low for the grid.
- So the highest pitch changes with the air, and one that works at 20 °C can be refused in a frost.
  `clap_highest_pitch` takes no temperature, and answers for 20 °C.
- If the air is so cold that a cell can't carry even 1 Hz, there's no pitch to offer. The cell is
  refused instead, naming the widest that will do. That only happens to cells over 15,950 mm.
- Absorption is the share of energy that a surface takes from sound that hits it head on, at every
  pitch. Published tables average over all angles, which for stone is about twice as much.
- A profile can have upright risers, but no overhangs. A slope is a staircase of whole cells.
- A cell is stone if its middle is below the surface. A wall that's thinner than a cell, or adds no
  stone, is refused.
- A profile is refused if a corner is more than a cell's width above the surface at both of the
  nearest cell middles, naming the first. A corner exactly at a middle has that as its right-hand
  one, and a middle exactly at a riser has the level to its right. Every other refusal comes first.
- The source and each seat are moved to the middle of their cell. One whose cell is in the ground or
  the wall is refused, for both theaters.
- A distinct arrival is the largest sample within one period of the pitch on each side, and the
  earlier wins a tie. It's reported once that period has been recorded, and is never taken back. A
  clap's second swing counts as a sample too, so it can hide a weaker echo that's a little further
  off. So two sounds between one and two periods apart often aren't told apart.
- The first arrival is the first distinct one, and not where the sound begins. So a stronger
  reflection just behind the direct sound takes its place.
- An echo's strength, in decibels, and its separation are measured against the first arrival at the
  same seat. An echo that only equals a limit isn't listed.
- A peak that's 100 dB or more below the clap at a meter counts as silence.
- Early sound is everything until `early_ms` after the first arrival's peak. A sample at exactly
  that time is late, so an echo's peak is late if `early_ms` is its own `delay_ms`.
- A comparison is refused at every seat if the clap would blur on its way to any of them. That's
  checked after the seat and the criteria, and holds from tick 0. The balances, samples, picture and
  playing are never refused for it.
- The exact answer, in rule 13, is that for the source, seats and stone as they lie on the cells.
- Sound spreads as in a slice, by 3 dB as the distance doubles, or as on site, by 6. Either can be
  chosen to play or to compare, and a caller that doesn't choose gets the slice. A seat's own
  samples and the picture are always a slice. In neither does the bowl's curve focus anything.
- To compare on site, each sample is first divided by the square root of the meters that sound has
  traveled since the clap's tick. Up to a meter, it's left as it is. The other rules, including that
  for silence, then apply to those samples.
- A recording is the voice at a meter in open air, and its first sample leaves the source at the
  clap's tick. In open air, a seat r meters away hears it as much later as sound takes to go that
  far, √r times weaker in a slice and r times weaker on site. The clap's tone doesn't color it, and
  nothing is normalized or clipped.
- What's played starts at tick 0 and has the recording's rate. Its length is the recording's plus
  the time listened so far, rounded up to whole samples. An empty recording gives silence.
- The band is from an eighth of the pitch to twice the pitch. There, those levels hold to 1 dB, at
  seats at least two meters and one wavelength from the source. That's the wavelength of the tone
  being played, so the band's lowest tone needs eight wavelengths of the pitch.
- Outside the band, sound fades away. Below it that's gentle, so that no tone in the band comes early
  or late: about 3 dB down an octave below, and 16 dB two octaves below. It fades more slowly at a
  seat within a few wavelengths of the source.
- Where the band has died away and higher sound hasn't, silence is played, since rule 8 couldn't hold
  otherwise. That has only been seen far down a shaft with absorbing walls, at seats where the band
  is 100 dB or more below the recording.
- Playing is refused, naming the first tick that will do, until there's been time since tick 0 for
  sound to travel twice the sum of the scene's width and height, plus 30 periods of the pitch. The
  width is the profile's. The height is from its lowest corner to the highest corner, wall top,
  source or seat. Sound that's still ringing when listening stops is faded out.
- Playing is also refused for a seat that doesn't exist, a rate under six times the pitch (naming
  the lowest that works) or over 192,000, and a sample that isn't a number from -1,000,000 to
  1,000,000 (naming the first).
- If a play has several faults, the reason is the first of the seat, the rate, the samples and the
  time. So a recording can be checked before the study is run.
