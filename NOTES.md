# Notes

## Rules that must always hold
1. A pitch that's too high, for the grid or for a comparison, is refused, and I'm told the highest
   one that will work. If even 1 Hz is too high, I'm told the widest cell at which it wouldn't be.
   That takes cells over 15,950 mm in cold air, or for a comparison, a way of over 100 km.
2. Every listener receives exactly one sample per tick, however I divide up the run.
3. An echo is listed only if it exceeds the strength and the separation that I chose, and no
   distinct echo that does is left out. Both are measured against the first arrival at the same
   seat, and to equal a limit isn't enough.
4. The wall is the only difference between the two things that I compare.
5. In both theaters, sound travels at the speed that the study tells me. It arrives when it should
   and as loud as it should, straight, reflected or around an edge.
6. The sky gives no echo, and stone never adds sound, however long I listen.
7. Each sample counts once in the balance, as early or as late.
8. I never hear what the grid can't carry. At any seat, a steady tone at three times the pitch or
   above comes out at least 60 dB below the band's loudest. Where the band has died away and higher
   sound hasn't, that means that silence is played.
9. A recording sounds the same played whole, or in pieces whose results I add at their places, but
   for rounding.
10. Playing changes nothing in the study.
11. Giving 20 °C is exactly the same as giving no temperature.
12. Over level ground, a comparison that I'm given has no false echo, and its strengths are right to
    2 dB. That's against the exact answer for the source, seats and stone as they lie on the cells.
    Where the ground's reflection is almost exactly a period behind, that answer turns from one
    sound into two. Either is right within a twentieth of a period, or a decibel, of the turn.
13. Stone that stands more than a cell above the ground on both sides is never lost without a word.
    I'm told that it needs smaller cells, even if it's a fin with no width or a point whose sides
    rise more than 2 in 1. The fin is refused on any cells, and the point may be, so those need a
    flat top that's a cell wide.

## Other rules
### The scene and its air
- The air is still, and absorbs nothing.
- A clap's pitch is the middle of a short, broad pulse, which still has strength an octave higher.
  It's the same in any air. No pitch is refused for being too low for the grid.
- Absorption is the share of energy that a surface takes from sound that hits it head on, at every
  pitch and temperature. Published tables average over all angles, which for stone is about twice as
  much.
- A profile can have upright risers, but no overhangs.
- A wall that's thinner than a cell, or adds no stone, is refused.
- In finding thin stone, a corner that's exactly at a cell's middle has that as its right-hand one,
  and a middle that's exactly at a riser has the level to its right.
- The source and each seat are moved to the middle of their cell. One whose cell is in the ground or
  the wall is refused, for both theaters.
- If a new study has several faults, a temperature that's out of range comes first, and its refusal
  gives the range. Thin stone comes last.

### Comparing
- Of two equal peaks within a period, the earlier is the distinct one. An arrival that has been
  reported is never taken back.
- A clap's second swing counts as a sample too, so it can hide a weaker echo that's a little more
  than a period from the clap's peak.
- An echo's peak is late sound if `early_ms` is its own `delay_ms`.
- A comparison is refused at every seat, from tick 0, if the clap would blur on its way to any of
  them. That's checked after the criteria and the seat.

### Playing
- In open air, a seat r meters away hears a recording as much later as sound takes to go that far,
  √r times weaker in a slice and r times weaker on site. The clap's tone doesn't color it. An empty
  recording gives silence.
- In the band, those levels hold to 1 dB, at seats at least two meters and one wavelength from the
  source. That's the wavelength of the tone being played, so the band's lowest tone needs eight
  wavelengths of the pitch.
- Outside the band, sound fades away. Below it that's gentle, so that no tone in the band comes
  early or late: about 3 dB down an octave below, and 16 dB two octaves below. It fades more slowly
  at a seat within a few wavelengths of the source.
- The time to listen before playing is counted from tick 0. In it, the scene's width is the
  profile's, and its height is from the lowest corner to the highest corner, wall top, source or
  seat.
- A recording's samples must be numbers from -1,000,000 to 1,000,000.
- If a play has several faults, the reason is the first of the seat, the rate, the samples and the
  time. So a recording can be checked before the study is run.
