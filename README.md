# A Clap Among Stone Seats
This is a library for C that shows how a missing stage wall would have changed the sound of an
ancient theater. You give it the theater's side profile, the wall, a place to clap and some seats.
It sends the clap across the theater twice, once with the wall and once without, so that the waves
bend around the steps, reflect from the stone and are lost in the sky.

For each seat it gives you the sound, its echoes and how clear it is, and it works out how a
recorded voice would sound there. Your program does the drawing and the playback.

## Words that it uses
- A **study** is one clap in the two theaters, with the wall and without.
- The side view is divided into square **cells**, whose width you choose. Time moves on in
  **ticks**, and a seat gets one **sample** of the pressure in each.
- The **pitch** is the frequency at which the clap is strongest. Its wavelength has to cover 20
  cells, so each size of cell has a **highest pitch**, which is 686 Hz for cells of 25 mm. Halving
  the cells doubles that, and takes eight times as long. A higher pitch is refused, and you're told
  the highest.
- The **first arrival** is the first distinct peak of sound at a seat. An **echo** is a later one
  that's both stronger and later than limits that you choose, measured against the first arrival.
- **Clarity** is the energy of a seat's early sound against that of its late sound, in decibels. At
  0 dB they're equal, and the higher it is, the less a word is blurred by the one before. You choose
  when late begins, which for speech is usually 50 ms after the first arrival. A **balance** holds
  the two energies and the clarity.
- The cells are a **slice** through the theater, in two dimensions. There, sound falls 3 dB as the
  distance doubles. **On site**, in three dimensions, it falls 6 dB. The library can give echoes,
  clarity and a played voice with either **spreading**.

## Try it
Run these from this folder, with Stet and a C compiler installed. They build the library and the
example, hosts/c/theater.c, and then run that.
```sh
stet release clap.stet --lib c -o out
cc -O2 -iquote out hosts/c/theater.c out/clap_rt.c out/libclap.a -pthread -lm -o out/theater
(cd out && ./theater)
```
The example reports on three seats in a theater of 24 rows, and this is the second of them.
```text
Row 12
  without the wall: first arrival at 51 ms, clarity 31.4 dB
  with the wall: first arrival at 51 ms, clarity 0.4 dB
    echo 58 ms later, at -3.5 dB
    echo 66 ms later, at -8.4 dB
    echo 106 ms later, at -11.5 dB
  the wall changes loudness by +2.8 dB and clarity by -30.9 dB
```
In out/, it also writes a .wav file for each seat with and without the wall, and wave.ppm, which is
a picture of the wave in both theaters.

It takes about 8 s, on cells of 25 mm at 686 Hz. You can give it a cell's width and then a pitch.
`./theater 10` reaches 1,715 Hz, and takes about two minutes and 200 MB.

To hear an actor, give it a 16-bit mono WAV file, as in `./theater 10 actor.wav`. It then also
writes voice-row-12-with-wall.wav and the like, for each seat in both theaters. They're on site, and
all have one gain, so you can compare them by ear.

## Call it
This program makes a study of one seat on a step, runs it for a fifth of a second, and prints what
the seat hears with the wall. Lengths are in millimeters, and y is up. The profile goes from left to
right, and each absorption is the share of energy, from 0 to 1, that the surface takes from there to
the next corner. out/clap.h explains each field, call and refusal.
```c
#include <stdio.h>
#include "clap.h"

static int refuse(const clap_Problem *problem) {
  clap_Text why = clap_explain(problem);
  fprintf(stderr, "%.*s\n", (int)why.size, why.data);
  clap_drop_Text(&why);
  return 1;
}

int main(void) {
  clap_Corner profile[] = {
    {.x_mm = 0, .y_mm = 0, .absorption = 0.1},
    {.x_mm = 15000, .y_mm = 0, .absorption = 0.02},
    {.x_mm = 15000, .y_mm = 400, .absorption = 0.02},
    {.x_mm = 16000, .y_mm = 400, .absorption = 0.02},
  };
  clap_Point seats[] = {{.x_mm = 15400, .y_mm = 1200}};
  clap_Scene scene = {
    .profile = {profile, 4},
    .wall = {.left_x_mm = 0, .right_x_mm = 800, .top_y_mm = 6000, .absorption = 0.02},
    .source = {.x_mm = 9000, .y_mm = 1600},
    .seats = {seats, 1},
  };
  clap_Settings settings = {.cell_mm = 25, .pitch_hz = 500, .max_cells = 10000000};
  clap_StudyOrProblem made = clap_Study_new(&scene, &settings);
  if (made.kind == clap_StudyOrProblem_failed) return refuse(&made.failed);

  clap_Study *study = &made.ok;
  clap_IntOrProblem ran = clap_Study_advance(study, clap_Study_ticks_per_second(study) / 5);
  if (ran.kind == clap_IntOrProblem_failed) return refuse(&ran.failed);

  clap_Criteria criteria = {.echo_strength_db = -10, .echo_separation_ms = 30, .early_ms = 50};
  clap_ComparisonOrProblem heard = clap_Study_compare(study, 0, &criteria);
  if (heard.kind == clap_ComparisonOrProblem_failed) return refuse(&heard.failed);

  clap_Hearing walled = heard.ok.with_wall;
  if (walled.balance.is_some) printf("Clarity is %.1f dB\n", walled.balance.value.clarity_db);
  for (size_t i = 0; i < walled.echoes.size; i++) {
    clap_Echo echo = walled.echoes.data[i];
    printf("An echo comes %.0f ms later, at %.1f dB\n", echo.delay_ms, echo.strength_db);
  }

  clap_drop_Comparison(&heard.ok);
  clap_drop_Study(study);
}
```
Save it as out/call.c, and build and run it after the commands above.
```sh
cc -O2 -iquote out out/call.c out/clap_rt.c out/libclap.a -pthread -lm -o out/call
out/call
```
It prints this. The echo is the wall's, and is just soon enough to count as early sound.
```text
Clarity is 16.3 dB
An echo comes 47 ms later, at -5.2 dB
```
Between calls of `clap_Study_advance`, `clap_Study_samples` lends a seat's samples for playback, and
`clap_Study_spot` gives the pressure at any point for drawing. `clap_Study_balances` gives just the
balance in each theater, and the change that the wall makes.

One thread may use a study at a time. Running out of memory ends the process, unless the call is
inside `clap_TRY`, and then the study is lost.

## Play a recording
Give `clap_Study_play` a seat, a theater, a spreading and one channel of samples. Playing is refused
until the study has listened for long enough to have the wall's echo, and the refusal names the tick
to wait for. Put this in the program above, just before `clap_drop_Study`.
```c
  static float samples[48000] = {1};  // Put a voice here. This is a click.
  clap_Recording voice = {.samples = {samples, 48000}, .rate = 48000};
  clap_F32ListOrProblem played =
    clap_Study_play(study, 0, clap_Staging_with_wall, clap_Spreading_on_site, &voice);
  if (played.kind == clap_F32ListOrProblem_failed && played.failed.kind == clap_Problem_too_early) {
    ran = clap_Study_advance(study, played.failed.too_early - clap_Study_ticks(study));
    if (ran.kind == clap_IntOrProblem_failed) return refuse(&ran.failed);
    played = clap_Study_play(study, 0, clap_Staging_with_wall, clap_Spreading_on_site, &voice);
  }
  if (played.kind == clap_F32ListOrProblem_failed) return refuse(&played.failed);

  printf("%zu samples to play back\n", played.ok.size);  // They're at played.ok.data.
  clap_drop_F32List(&played.ok);
```
It adds this line.
```text
57600 samples to play back
```
The recording is the voice at a meter in open air, and starts at the clap's tick. The result starts
at tick 0, has the same rate, and is longer by the time listened so far. It isn't normalized or
clipped, and it outlives the study. The rate can be from six times the pitch to 192,000.

**Each call takes about 20 ms, however short the piece,** in the example's theater after 400 ms and
at 48,000 samples a second. A whole minute in one call takes about 0.2 s. To play as you go, give
pieces of **a tenth of a second or more** (4,800 samples), and add up the results at their places.
Pieces under about 1,000 samples fall behind the sound, and a minute in pieces of 256 takes over
three minutes. A call's cost grows with the rate and the time listened: it's about 55 ms after a
second, and 75 ms at 192,000 after 400 ms. So time one call, and make each piece last several times
as long.

You hear only the band that `clap_Study_band` gives, from an eighth of the pitch to twice the pitch.
**Speech needs cells of 10 mm,** at their highest pitch, which gives about a telephone's band.

| Cells | Highest pitch | Band | A voice is |
|-|-|-|-|
| 25 mm | 686 Hz | 86 to 1,372 Hz | muffled, though you can hear its echo |
| 10 mm | 1,715 Hz | 214 to 3,430 Hz | clear enough to follow |
| 5 mm | 3,430 Hz | 429 to 6,860 Hz | crisper but thin, and takes eight times as long as on 10 mm |

## Give the air's temperature
`clap_Study_new` has air at 20 °C. For other air, give whole degrees Celsius from -20 to 50. Put
this in the program above, in place of the two lines that make the study and check it.
```c
  clap_StudyOrProblem made = clap_Study_new_with_temperature(&scene, &settings, -5);
  if (made.kind == clap_StudyOrProblem_failed) return refuse(&made.failed);

  printf("Sound goes %.1f m/s\n", clap_Study_speed_of_sound(&made.ok));
```
It adds this line.
```text
Sound goes 328.0 m/s
```
Sound goes 343 m/s at 20 °C, and 0.6 m/s faster for each degree more. The ticks per second and the
clap's tick are the same in any air, so you can lay runs over each other.

**Cold air lowers the highest pitch,** since its waves are shorter. On 25 mm cells it's 638 Hz at
-20 °C, 686 at 20 °C and 722 at 50 °C. `clap_highest_pitch` and the table above are for 20 °C, and a
refusal names the highest for your air. To compare runs, give them all a pitch that the coldest
allows.

## Reading the results
- **A slice makes late echoes too strong.** On site, row 12 above has one echo, at -6.8 dB.
  `clap_Study_play`, `clap_Study_balances` and `clap_Study_compare_with_spreading` let you choose
  the spreading. `clap_Study_compare`, a seat's samples and the picture are always a slice.
- **On site doesn't model the bowl's curve.** It only weakens each sound by how far it has traveled.
  So nothing is focused, nothing comes from the sides, and the wall is as wide as the world.
- **The grid blurs a clap as it travels.** In a comparison that you're given, a peak that has come
  directly or from the wall is within about 1 dB. Sound that has gone back and forth many times can
  be blurred more. To check a result, run the same pitch on smaller cells.
- **A slope becomes a staircase of cells,** whose steps scatter sound and hold it to the surface. No
  comparison is refused for that. At the highest pitch, over 800 cells (20 m on cells of 25 mm),
  smooth slopes have given false echoes as strong as -9 dB, held clarity down to 6 dB, and made a
  seat 14 dB too loud or 5 dB too weak. Longer ones can be worse. Give a floor that's nearly level
  as level.
- **To keep a slope's levels within 2 dB, use a fifth of the highest pitch,** if sound goes up to
  1,000 cells along it. On 25 mm cells that's 137 Hz, for 25 m. Halve the pitch for eight times the
  distance. In general, the cells to a wavelength, cubed, should be 1,000 times the cells along the
  slope, or more. The level here is the energy of the clap at a seat.
- **Small features may be lost.** The cells only know the surface at their middles. A corner that's
  more than a cell's width above it at the nearest middles on both sides is refused, and needs
  smaller cells. A fin or a steep point may be refused on any cells, and need a flat top instead.
  Stone with a level top that's at least a cell wide is never too thin. A lower bump, or a gutter
  narrower than a cell however deep, may be lost with no warning.
- **Sounds less than two periods apart may count as one,** at the stronger one's time. That can hide
  an echo, or make the first arrival later than the direct sound. A higher pitch parts them. Where
  they nearly cancel, the time can be that of either of two swings, which are under a period apart.
- **A pitch far below the grid's highest picks up noise,** since pressures are 32-bit floats. Near
  the source it's about 0.01% of the peak at 3,400 cells to a wavelength, and 0.7% at 1 Hz on cells
  of 1 mm, where it could pass for a faint echo. Larger cells cure it, and are faster.
- **A peak that's 100 dB or more below the clap at a meter counts as silence.**
- **Late sound only counts once it's recorded,** so advance until the seats are quiet. Playing
  fades out whatever is still ringing, over about the last 19 periods of the pitch.
- **A played click has a faint swell before and after it,** which is the band's lower edge.

## If a comparison is refused for its pitch
You'll only meet this in a scene that's thousands of cells long or high. The grid's blur would give
a far seat false echoes there, so the comparison is refused, and the refusal names the highest pitch
that works in that air. You can ask for that as soon as the study is made. Put this in the program
above, just before `clap_IntOrProblem ran`.
```c
  clap_IntOrProblem highest = clap_Study_highest_pitch_to_compare(study);
  if (highest.kind == clap_IntOrProblem_failed) return refuse(&highest.failed);

  printf("Echoes can be listed up to %d Hz\n", (int)highest.ok);
```
It adds this line.
```text
Echoes can be listed up to 686 Hz
```
The cells' highest pitch will do if the longest way to a seat is up to 6,400 cells, which is 160 m
on 25 mm cells and 64 m on 10 mm. Twice as far takes a pitch 13% lower. The way may be direct or
over the wall's top, with a bounce off the lowest ground, and where it climbs more than it goes
across, the excess counts three times.

The samples, the picture, playing and `clap_Study_balances` are never refused for this. On cells
under 8 mm, the example lowers its pitch to the highest that can be compared. If you give it a
higher one, as in `./theater 5 3430`, it does all but report the arrivals.

## Run the tests
Run these from this folder. The scripts need a C compiler and Python 3.
```sh
stet prove --thorough           # This proves the claims, in about a minute.
stet test --thorough --scripts  # This runs the tests and the scripts in test/, in 4 to 8 minutes.
sh slow/all.sh                  # This runs the largest scenes, in up to 25 minutes.
```
While you work, `stet test` runs just the tests that are written in Stet, which are in the .tests
file beside each module. The calls that C makes are in clap.stet, and the rest of the library is in
src/. The tests that need scenes of real size are in hosts/c. NOTES.md has the rules that a change
has to keep.

## What's proved
Stet's prover checks that these hold for every scene, setting, temperature and sequence of calls.
None says that the sound is what a real theater would give. It's only tested that sound arrives on
time, is as loud as it should be and dies away, both in a seat's samples and in what's played.
- **Temperature.** It's refused exactly when it isn't from -20 to 50. The speed that you're told is
  343 m/s at 20 °C, and 0.6 more or less for each degree above or below. That same speed goes into
  the waves in both theaters, the comparison on site and the time to listen before playing. Giving
  no temperature is just the same as giving 20.
- **Pitch.** It's refused as too high exactly when its wavelength in the study's air covers fewer
  than 20 cells, and the refusal names the highest pitch that isn't. If cold air leaves no such
  pitch, the cell is refused instead, naming the widest that has one.
- **Other refusals.** A valid scene at a usable temperature, cell size and pitch is refused only if
  its grid has more than `max_cells`, its wall is less than a cell thick or somewhere less than a
  cell high, the middle of the source's cell or a seat's is in stone, or it has thin stone. Nothing
  proves that the grid is no larger than it needs to be.
- **Thin stone.** No study is made with a corner that's more than a cell's width above the surface
  at both of the nearest middles, and that refusal names the first that is, both to within half a
  millimeter. So without the wall, the stone in one of the two columns beside each corner comes to
  within a cell and a half of its height, or higher.
- **Samples.** Each seat has exactly one for each tick that has passed, in both theaters. It's the
  pressure in the cell that holds that seat, and the picture shows the same pressures. How you
  divide a run into calls doesn't change a bit of it. Nor do the other seats, so long as the grid
  stays the same. A high seat can make it larger.
- **Echoes.** A distinct peak is the largest sample, ignoring its sign, within one period of the
  pitch on each side. It counts if it's above 0.00001, and once the period after it has been
  recorded. The first arrival is the earliest one. The echoes are exactly the later ones that exceed
  both the chosen strength and the chosen separation, once each and in order, with the delay and
  strength that the samples show.
- **When a comparison is refused.** For a seat and criteria that make sense, it's refused exactly
  when the fifth power of the cells to a wavelength is less than 500 times the cells on the longest
  way. It names the highest pitch for which that isn't so, and a study of that scene at that pitch
  or lower isn't refused a comparison. If there's no such pitch, its cells are refused instead. The
  balances are never refused for their pitch. Measuring the way is only tested, and so is that this
  rule keeps the echoes right.
- **Balance.** Each sample counts once: as late if it's `early_ms` or more after the first arrival,
  and otherwise as early. There's a balance as soon as there's a first arrival and a late sample.
  The clarity, and the change that the wall makes, are worked out from those energies.
  `clap_Study_balances` gives these by the same rules, without the echoes.
- **Spreading.** To compare on site, each sample is divided by the square root of the meters that
  sound has traveled since the clap's tick, if that's over 1. All that's said above of echoes and
  balance then holds of those samples. Choosing the slice gives just what `clap_Study_compare` does.
- **When a recording is played.** It's refused exactly when the seat doesn't exist, the rate or a
  sample is out of range, or there hasn't been time for sound to travel twice the sum of the scene's
  width and height, plus 30 periods. The reason is true, and names the lowest rate, the first bad
  sample or the first tick that will do. Otherwise the result is as long as the recording plus the
  time listened, rounded up. Playing can't change the study, which it only reads.
- **The wall.** Without it, a cell is stone exactly when its middle is below the profile. The other
  theater differs only in the wall's cells and their faces, which have the wall's absorption.
- **The conditions for stability.** At every temperature, the numbers that move the air and the
  faces of stone on by a tick are within limits meant to keep waves from growing, to a millionth.
  Those limits were worked out by hand, and leave out the sky and the rounding in each tick. So it
  isn't proved that sound never grows.
- **No call panics.** No index, sum or conversion can fail. The process can still end if memory runs
  out, or if C passes what the header rules out, such as a staging that isn't one of the two.

## What's only tested
- The samples' values are compared with exact solutions for open air, absorbing ground, a cliff and
  the shadow of a step. Over a few meters they agree to 5% at the highest pitch, or 8% in the
  shadow, and to 1% on cells a fifth as wide. Open air is also tried on cells from 1 mm to 17 m, and
  at lower pitches.
- Over level ground, no echo is false or left out, and each strength is right to 2 dB. That's tried
  against the exact solution at hundreds of seats, over rigid and soft ground, at the highest pitch
  that can be compared. The longest of those, 10,000 cells, are in slow/all.sh.
- The rule for a slope is tried at its limit, on gradients from 1 in 50 to 2 in 1 and up to 3,375
  cells long.
- Sound arrives at the speed that you're told, to a tick over 10 m at each degree. The exact
  solutions for open air, ground and a cliff are also tried in cold and warm air, and the sky, the
  played levels and the 60 dB rule below at -20 and 50 °C.
- The temperature leaves the clap's tick and loudness alone.
- The sky sends back less than 0.01% of a seat's peak, with 20 to 2,600 cells to a wavelength. So a
  high seat or wall, which makes the grid larger, changes other samples by no more than that.
- Sound dies away, in warm air too, and in the narrow slots where it would first grow.
- What's played is from the right seat and theater, on time, and within 1 dB of its level across the
  band, with either spreading. Over rigid ground, on cells from 10 mm to 17 m, the worst that was
  found is 0.6 dB. The band's two edges are only tested too.
- A tone at three times the pitch or above is 60 dB below the band's loudest. The filters are made
  for that, and each call also checks it on closely spaced tones. A seat that fails is played as
  silence, which has only been seen far down a shaft with soft walls, 100 dB or more below the
  voice.
- A recording's pieces add up to the whole, and the last fade has no click or boom. Pieces of a
  tenth of a second are also timed, to see that they keep ahead of the sound.
- Each face of stone gets the right one of the profile's absorptions, and a slope's is shared out
  among its steps.
- The clap has the right shape, pitch and loudness, and peaks at `clap_Study_clap_tick`.
- A scene that isn't valid, or has several faults, is refused with the right reason, and so are
  criteria that make no sense.
- The example works as it's described above, and the C code on this page prints what's shown.
