# Reviews

## 2027-01-09, after the ticket on temperature
**No bug was found.** The gaps below are all named in README.md or NOTES.md, but the first is much
larger than README.md says.

### For the owner to decide
Lengths are in mm, absorption is 0.02 and the air is at 20 °C, unless a case says otherwise.

1. **A smooth slope gives false echoes and wrong levels, with no warning.** README.md's worst figures
   are an echo of -26 dB and a level 4 dB off. These cases are at 686 Hz, without the wall, and go by
   the first 150 ms. The wall is from x = 0 to 500, with its top at 1,000.
   - Profile (0, 0) to (30,000, 2,100), source (4,880, 1,945), seat (24,860, 2,940). A flat slope
     has no such echo, and cells of 10 or 5 mm list none over -20 dB and 5 ms. Cells of 25 mm list
     three: **-14.2 dB** at 6 ms, -17.8 at 10 ms and -19.3 at 16 ms. Clarity at 50 ms is 29 dB,
     against 91 on 5 mm cells.
   - Profile (0, 0) to (30,000, 15,000), source (4,400, 2,330), seat (22,300, 11,270), both about
     110 from the surface. On 25 mm cells the seat is **9 dB louder** than with the same layout on
     the level. It's still 4 dB too loud on 10 mm cells, and 2 dB on 5 mm.
   - The same slope, with the source at (4,000, 3,600) and the seat at (22,000, 11,800), which are
     heights that people have. It's 3.3 dB quieter on 25 mm cells than on 5 mm.

   This matters where lost rows are drawn as a hillside. Should README.md give these figures, or
   should a slope need finer cells?
2. **A parapet thinner than a cell is kept or lost by its position.** Take level ground, 100 mm cells
   and 171 Hz, with the source at (6,000, 1,600) and the seat at (11,000, 800). With a parapet 80 wide
   and 2,500 high at x = 10,000, the first peak is 0.137. At x = 10,060 it's 0.516, which is 11.5 dB
   more and 8 ms sooner, and nothing is refused.
3. **A close echo is lost, and makes the first arrival late.** Take the ticket's yard on 100 mm cells
   at 125 Hz, with the source at (2,200, 10). The direct sound is due at 37.3 ms and the wall's echo
   7 ms later. The first arrival is given as 39.8 ms, with no echo even at a separation of 0. That's
   half the size of the error that the ticket on temperature set out to cure.
4. **The pitch from `clap_highest_pitch` is refused in any air below 20 °C.** On 25 mm cells, 686 Hz at
   19 °C is refused, naming 684. So the example's pitch can't be used for a frost. The refusal is
   clear, and this is the first open question in NOTES.md.
5. **At the highest pitch, a distant peak is late and low.** After 50 m on 25 mm cells it's 0.8 to
   1.1 ms late at -20, 20 and 50 °C, which is like air 3 or 4 degrees colder. It's 1.9 to 3.7 dB low,
   as README.md says. That matters when times are checked against claps recorded on site.

### What was tried
All of it was through the C header, on a release build.
- 355 random jagged scenes from -20 to 50 °C, for 150,000 ticks each. No sound grew, no seat that
  heard the clap was played as silence, and long listening added no rumble.
- Played levels against the exact answer over rigid ground, level and straight up, in over 800
  studies on cells from 5 mm to 2 m. The worst in the band was 0.48 dB off.
- The 60 dB rule in the example's theater at 50 °C (over 92 dB), and soft shafts, whose only silent
  seats were over 400 dB down. Playing that theater at its first allowed tick lost 0.3 dB at most.
- Head-on absorption on five slopes at three temperatures (within 0.004), and the sky as heard in a
  tall wall's shadow (under 0.002%). 1 Hz on 1 mm cells gave no false echo over -80 dB.
- 200 random scenes and settings against the library from before that ticket. Samples, echoes, played
  sound and refusals were the same to the bit.
- Scenes moved to the ends of the 32-bit range, runs divided in several ways, four threads with a
  study each, and no thread to be had. None changed a bit. Absurd temperatures were refused.
- 10,000 seats over 40 m, timed on a short run. 400 ms would take 9 s in long calls, and 81 s a tick
  at a time. The header does advise calls of 16 ticks or more.
- The example, with WAV files that were cut short, empty, of unknown length, at a rate of 0 or had odd
  chunks, and with its own output. Each was played or refused with a reason. No seat's WAV clipped.
