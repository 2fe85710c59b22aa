# A Clap Among Stone Seats
A library for C that sends a clap across an ancient theater's side profile, once with a proposed
stage wall and once without. It steps sound pressure on a fine grid, so waves bend around the steps,
reflect from the stone and are lost in the sky. For each seat it returns the samples, the distinct
echoes, and the balance of early and late sound. Your program does the drawing and the playback.

## Try it
```sh
stet release clap.stet --lib c -o out
cc -O2 -iquote out hosts/c/theater.c out/clap_rt.c out/libclap.a -pthread -lm -o out/theater
cd out && ./theater
```
That reports on three seats in a theater of 24 rows, as below. It also writes a .wav file for each
seat with and without the wall, and wave.ppm, a picture of the wave in both theaters.
```text
Row 12
  without the wall: first arrival at 52 ms, clarity 31.2 dB
  with the wall: first arrival at 52 ms, clarity 0.3 dB
    echo 59 ms later, at -2.7 dB
    echo 66 ms later, at -8.0 dB
    echo 71 ms later, at -11.8 dB
  the wall changes loudness by +2.8 dB and clarity by -30.9 dB
```
It takes about 4 s, on cells of 25 mm at 686 Hz. `./theater 10` reaches 1,715 Hz, and takes about a
minute and 150 MB.

## Call it
Lengths are in millimeters, and y is up. out/clap.h explains each field, call and refusal. Build this
as theater.c is built above.
```c
#include <stdio.h>
#include "clap.h"

static int refuse(const clap_Problem *problem) {
  clap_Text why = clap_explain(problem);
  fprintf(stderr, "%.*s\n", (int)why.size, why.data);
  clap_drop_Text(&why);
  return 1;
}

int main(void) {
  clap_Corner profile[] = {
    {.x_mm = 0, .y_mm = 0, .absorption = 0.1},
    {.x_mm = 15000, .y_mm = 0, .absorption = 0.02},
    {.x_mm = 15000, .y_mm = 400, .absorption = 0.02},
    {.x_mm = 16000, .y_mm = 400, .absorption = 0.02},
  };
  clap_Point seats[] = {{.x_mm = 15400, .y_mm = 1200}};
  clap_Scene scene = {
    .profile = {profile, 4},
    .wall = {.left_x_mm = 0, .right_x_mm = 800, .top_y_mm = 6000, .absorption = 0.02},
    .source = {.x_mm = 9000, .y_mm = 1600},
    .seats = {seats, 1},
  };
  clap_Settings settings = {.cell_mm = 25, .pitch_hz = 500, .max_cells = 10000000};
  clap_StudyOrProblem made = clap_Study_new(&scene, &settings);
  if (made.kind == clap_StudyOrProblem_failed) return refuse(&made.failed);

  clap_Study *study = &made.ok;
  clap_IntOrProblem ran = clap_Study_advance(study, clap_Study_ticks_per_second(study) / 5);
  if (ran.kind == clap_IntOrProblem_failed) return refuse(&ran.failed);

  clap_Criteria criteria = {.echo_strength_db = -10, .echo_separation_ms = 30, .early_ms = 50};
  clap_ComparisonOrProblem heard = clap_Study_compare(study, 0, &criteria);
  if (heard.kind == clap_ComparisonOrProblem_failed) return refuse(&heard.failed);

  clap_EchoList echoes = heard.ok.with_wall.echoes;
  for (size_t i = 0; i < echoes.size; i++) {
    printf("%.0f ms later, at %.1f dB\n", echoes.data[i].delay_ms, echoes.data[i].strength_db);
  }

  clap_drop_Comparison(&heard.ok);
  clap_drop_Study(study);
}
```
Between calls of `clap_Study_advance`, `clap_Study_samples` lends a seat's samples for playback, and
`clap_Study_spot` gives the pressure at any point for drawing. One thread may use a study at a time.
Running out of memory ends the process, unless the call is inside `clap_TRY`, and then the study is
lost.

## Reading the results
- **It's a slice, in two dimensions.** Sound falls 3 dB as the distance doubles, where a real clap
  falls 6. So late echoes are stronger than they'd be on site, and the bowl's curve plays no part.
- **The grid blurs a clap as it travels.** At the highest pitch, a peak that has gone 2,000 cells on
  the level is about 2 dB low and two thirds of a period late. At half that pitch, it's 0.7 dB low.
  To check a result, run the same pitch on smaller cells.
- **A slope becomes a staircase of cells,** whose steps scatter sound. At the highest pitch, a smooth
  slope has given echoes as strong as -26 dB, held clarity down to 19 dB, and made sound that ran
  20 m along it 4 dB too loud. Smaller cells help. Give a floor that's nearly level as level.
- **A feature narrower than a cell may be lost,** with no warning. Choose cells no wider than the
  thinnest parapet.
- **Sounds less than two periods apart may count as one,** at the stronger one's time. That can hide
  an echo, or make the first arrival later than the direct sound. A higher pitch parts them.
- **A pitch far below the grid's highest picks up noise,** since pressures are 32-bit floats. Near
  the source it's about 0.01% of the peak at 3,400 cells to a wavelength, and 0.4% at 1 Hz on cells
  of 1 mm, where it could pass for a faint echo. Larger cells cure it, and are faster.
- **Late sound only counts once it's recorded,** so advance until the seats are quiet.

## What's proved
These hold for every scene, setting and sequence of calls. None says that the samples are what a real
theater would give, which is only tested.
- **Pitch.** It's refused as too high exactly when its wavelength covers fewer than 20 cells, and the
  refusal names the highest pitch that isn't.
- **Other refusals.** A valid scene at a usable pitch is refused only if its grid has more than
  `max_cells`, its wall is less than a cell thick or somewhere less than a cell high, or the middle
  of the source's cell or a seat's is in stone. Nothing proves that the grid is no larger than it
  needs to be.
- **Samples.** Each seat has exactly one for each tick that has passed, in both theaters. It's the
  pressure in the cell that holds that seat, as one plain recurrence (src/model.stet) gives it. So on
  the same grid, neither the other seats nor the way that a run is divided changes a bit of it. The
  picture shows the same pressures.
- **Echoes.** A distinct peak is the largest sample within one period of the pitch on each side. It
  counts if it's above 0.00001, and once the period after it has been recorded. The first arrival is
  the earliest one. The echoes are exactly the later ones that exceed both the chosen strength and
  the chosen separation, once each and in order, with the delay and strength that the samples show.
- **Balance.** Each sample counts once: as late if it's `early_ms` or more after the first arrival,
  and otherwise as early. There's a balance as soon as there's a first arrival and a late sample. The
  clarity, and the change that the wall makes, are worked out from those energies.
- **The wall.** Without it, a cell is stone exactly when its middle is below the profile. The other
  theater differs only in the wall's cells and their faces, which have the wall's absorption.
- **The conditions for stability.** Outside the absorbing border, each column is stepped with a gain
  that matches 343 m/s at the tick rate, and is below the limit past which waves grow. Each face of
  stone is stepped with factors that can only take energy, to within a millionth. That the sound
  then stays bounded, with its rounding and the border, is only tested.
- **No call panics.** No index, sum or conversion can fail. The process can still end if memory runs
  out, or if C passes what the header rules out, such as a staging that isn't one of the two.

## What's only tested
- The samples' values, against exact solutions for open air, absorbing ground, a cliff and the shadow
  of a step. Over a few meters they agree to 5% at the highest pitch, or 8% in the shadow, and to 1%
  on cells a fifth as wide. Open air is also tried on cells from 1 mm to 17 m, and at lower pitches.
- That the sky sends back less than 0.01% of a seat's peak, with 20 to 2,600 cells to a wavelength.
  So a high seat or wall, which makes the grid larger, changes other samples by no more than that.
- That sound dies away.
- Which of the profile's absorptions each face of stone gets, and how a slope's is shared out.
- The clap's shape, pitch and loudness, and `clap_Study_clap_tick`.
- Which reason is given for a scene that isn't valid, and which criteria are refused.
- The C programs. test/hosts.sh runs each one in hosts/c against the built library.
