# Reviews

## 2027-01-09, after the ticket on temperature
**No bug was found.** The gaps below are all named in README.md or NOTES.md, but the first is much
larger than README.md says.

### For the owner to decide
Lengths are in mm, absorption is 0.02 and the air is at 20 °C, unless a case says otherwise.

1. **A smooth slope gives false echoes and wrong levels, with no warning.** README.md's worst figures
   are an echo of -26 dB and a level 4 dB off. These cases are at 686 Hz, without the wall, and go by
   the first 150 ms. The wall is from x = 0 to 500, with its top at 1,000.
   - Profile (0, 0) to (30,000, 2,100), source (4,880, 1,945), seat (24,860, 2,940). A flat slope
     has no such echo, and cells of 10 or 5 mm list none over -20 dB and 5 ms. Cells of 25 mm list
     three: **-14.2 dB** at 6 ms, -17.8 at 10 ms and -19.3 at 16 ms. Clarity at 50 ms is 29 dB,
     against 91 on 5 mm cells.
   - Profile (0, 0) to (30,000, 15,000), source (4,400, 2,330), seat (22,300, 11,270), both about
     110 from the surface. On 25 mm cells the seat is **9 dB louder** than with the same layout on
     the level. It's still 4 dB too loud on 10 mm cells, and 2 dB on 5 mm.
   - The same slope, with the source at (4,000, 3,600) and the seat at (22,000, 11,800), which are
     heights that people have. It's 3.3 dB quieter on 25 mm cells than on 5 mm.

   This matters where lost rows are drawn as a hillside. Should README.md give these figures, or
   should a slope need finer cells?
2. **A parapet thinner than a cell is kept or lost by its position.** Take level ground, 100 mm cells
   and 171 Hz, with the source at (6,000, 1,600) and the seat at (11,000, 800). With a parapet 80 wide
   and 2,500 high at x = 10,000, the first peak is 0.137. At x = 10,060 it's 0.516, which is 11.5 dB
   more and 8 ms sooner, and nothing is refused.
3. **A close echo is lost, and makes the first arrival late.** Take the ticket's yard on 100 mm cells
   at 125 Hz, with the source at (2,200, 10). The direct sound is due at 37.3 ms and the wall's echo
   7 ms later. The first arrival is given as 39.8 ms, with no echo even at a separation of 0. That's
   half the size of the error that the ticket on temperature set out to cure.
4. **The pitch from `clap_highest_pitch` is refused in any air below 20 °C.** On 25 mm cells, 686 Hz at
   19 °C is refused, naming 684. So the example's pitch can't be used for a frost. The refusal is
   clear, and this is the first open question in NOTES.md.
5. **At the highest pitch, a distant peak is late and low.** After 50 m on 25 mm cells it's 0.8 to
   1.1 ms late at -20, 20 and 50 °C, which is like air 3 or 4 degrees colder. It's 1.9 to 3.7 dB low,
   as README.md says. That matters when times are checked against claps recorded on site.

### What was tried
All of it was through the C header, on a release build.
- 355 random jagged scenes from -20 to 50 °C, for 150,000 ticks each. No sound grew, no seat that
  heard the clap was played as silence, and long listening added no rumble.
- Played levels against the exact answer over rigid ground, level and straight up, in over 800
  studies on cells from 5 mm to 2 m. The worst in the band was 0.48 dB off.
- The 60 dB rule in the example's theater at 50 °C (over 92 dB), and soft shafts, whose only silent
  seats were over 400 dB down. Playing that theater at its first allowed tick lost 0.3 dB at most.
- Head-on absorption on five slopes at three temperatures (within 0.004), and the sky as heard in a
  tall wall's shadow (under 0.002%). 1 Hz on 1 mm cells gave no false echo over -80 dB.
- 200 random scenes and settings against the library from before that ticket. Samples, echoes, played
  sound and refusals were the same to the bit.
- Scenes moved to the ends of the 32-bit range, runs divided in several ways, four threads with a
  study each, and no thread to be had. None changed a bit. Absurd temperatures were refused.
- 10,000 seats over 40 m, timed on a short run. 400 ms would take 9 s in long calls, and 81 s a tick
  at a time. The header does advise calls of 16 ticks or more.
- The example, with WAV files that were cut short, empty, of unknown length, at a rate of 0 or had odd
  chunks, and with its own output. Each was played or refused with a reason. No seat's WAV clipped.

## 2027-01-09, a second look
**One bug was found.** Lengths are in mm, and the air is at 20 °C unless a case says otherwise.

### Bug: over level ground, a far seat gets an echo that isn't there, and the wall's is 8 dB too strong
**Input.** Level ground from (0, 0) to (42,000, 0), and a wall from x = 0 to 1,000 with its top at
6,000. Neither absorbs. The source is at (11,000, 1,600) and the seat at (41,000, 1,200). Cells are
10 mm and the pitch is 1,715 Hz, as README.md advises for speech. Advance 200 ms, and call
`clap_Study_compare` with a strength of -12 dB, an early time of 50 ms, and the separation below.

**The right answer** is the exact solution for the clap in a slice, with its images in the ground and
the wall's face. The ground's reflection is only 0.38 ms behind the direct sound, which is under a
period, so they're one arrival. Without the wall there's nothing else to reflect from. The library
nearly agrees at the same pitch on 5 mm cells.

| | Exact | On 5 mm cells | **On 10 mm cells** |
|-|-|-|-|
| The first arrival's peak | 0.164 | 0.182 | **0.057** |
| Without the wall, separation 0 | no echo | no echo | **an echo of +8.4 dB**, at 1.0 ms |
| With the wall, separation 30 ms | -4.7 dB | -5.8 dB | **+3.4 dB**, and another of -10.8 |
| The same, with the wall's absorption at 0.9 | -14.7 dB, so not listed | not listed | **listed, at -6.6 dB** |

So the wall's echo is said to be louder than the direct sound, and an echo under the chosen strength
is listed. That's against rules 3 and 5 in NOTES.md, and nothing is refused. On site, the rigid wall's
echo is +1.1 dB, against -8.0 on 5 mm cells. Clarity with the wall is the same on both, to 0.1 dB.
README.md does say that the grid blurs a clap, but only that a peak is about 2 dB low and a little
late after 2,000 cells. This one is 9 dB low after 3,000, and it makes the echoes too strong.

**It isn't one unlucky seat.** On rigid ground 61 m long, with the source at (1,000, 1,600), I tried 84
seats without the wall: every 5 m from x = 6,000, at every 400 of height from 800 to 3,200. These had
an echo over -30 dB where the exact solution has none.
- 10 mm at 1,715 Hz: 26 seats. The nearest is (26,000, 800), with +2.6 dB. The worst first peak is
  11.6 dB low, at (61,000, 2,400).
- 25 mm at 686 Hz: 5 seats, such as (31,000, 2,000), with -2.3 dB. At their own highest pitches, it's
  5 seats at -20 °C and 3 at 50 °C.
- 10 mm at 857 Hz: none, and no first peak is more than 1.1 dB low.

No row of the example's theater has so weak a first arrival, on 25 or 10 mm cells.

### For the owner to decide
1. **The example leaves out a real echo, by the blur that README.md names.** `./theater` lists three
   echoes at row 12. `./theater 10 686` lists a fourth, 106 ms later at -10.5 dB, and 5 mm cells give it
   -11.2. Row 23 loses it too. At 1,715 Hz, row 12's first echo is -6.3 dB on 10 mm cells and -3.0 on
   5 mm. Should the example, and the advice on speech, use less than the highest pitch?
2. **Playing in small pieces is slower than the sound itself.** In the example's theater after 400 ms,
   a call at 48,000 samples a second takes about 18 ms, however short the piece. So a minute in
   pieces of 256 would take 209 s, against 0.2 s whole. The pieces do add up, as rule 9 says.
   README.md gives only the time for the whole, which could mislead someone who plays as they go.

### What was tried
All of it was through the C header, on a release build.
- 289 random scenes from -20 to 50 °C, each mirrored, doubled in size, given extra corners along its
  lines, and with the source and seat swapped. The samples agreed to 0.001% of the peak, except that
  swapping in warm air changed them by up to 0.2%.
- 22 rigid or nearly rigid combs and shafts, for 1,500,000 ticks each. No sound grew.
- The sky, for sound that grazes up to 30 m of ground with absorption from 0 to 1. A larger grid
  changed the samples by under 0.004%, and played levels by under 0.01 dB.
- 116 random theaters with a stage and tall risers, with seats at the source and behind the wall. None
  was played as silence, and rates from six times the pitch to 44,100 gave the same levels. Playing
  at the first allowed tick was within 0.5 dB, over the band, of listening eight times as long.
- Comparing on site from 40 to 400 Hz, at seats 1.5 to 8 m away. The first arrival was within 1.2 ms
  of the slice's.
- About 700 allocations made to fail in turn inside `clap_TRY`, at both 20 and 50 °C. Each was reported
  as out of memory, and a later study gave the same answers.
- A caller that flushes subnormals, rounds upward, traps on floats or has a 128 KB stack. None changed
  a bit. Null pointers for empty lists, and playing a study its own samples, were fine too.
- README.md's C code under the sanitizers, the header from C++, linking into a shared library, and
  the time and memory that README.md gives for `./theater 10`.
