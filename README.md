# A Clap Among Stone Seats
A library for C that sends a clap across an ancient theater's side profile, once with a proposed
stage wall and once without. It steps sound pressure on a fine grid, so waves bend around the steps,
reflect from the stone and are lost in the sky. For each seat it returns the samples, the distinct
echoes, and the balance of early and late sound. Your program does the drawing and the playback.

## Try it
```sh
stet release clap.stet --lib c -o out
cc -O2 -iquote out hosts/c/theater.c out/clap_rt.c out/libclap.a -pthread -lm -o out/theater
cd out && ./theater
```
That reports on three seats in a theater of 24 rows, as below. It also writes a .wav file for each
seat with and without the wall, and wave.ppm, a picture of the wave in both theaters.
```text
Row 12
  without the wall: first arrival at 52 ms, clarity 31.2 dB
  with the wall: first arrival at 52 ms, clarity 0.3 dB
    echo 59 ms later, at -2.7 dB
    echo 66 ms later, at -8.0 dB
    echo 71 ms later, at -11.8 dB
  the wall changes loudness by +2.8 dB and clarity by -30.9 dB
```
It takes about 4 s, on cells of 25 mm at 686 Hz. `./theater 10` reaches 1,715 Hz, and takes about a
minute and 150 MB.

## Call it
Lengths are in millimeters, and y is up. out/clap.h explains each field, call and refusal. Build this
as theater.c is built above.
```c
#include <stdio.h>
#include "clap.h"

static int refuse(const clap_Problem *problem) {
  clap_Text why = clap_explain(problem);
  fprintf(stderr, "%.*s\n", (int)why.size, why.data);
  clap_drop_Text(&why);
  return 1;
}

int main(void) {
  clap_Corner profile[] = {
    {.x_mm = 0, .y_mm = 0, .absorption = 0.1},
    {.x_mm = 15000, .y_mm = 0, .absorption = 0.02},
    {.x_mm = 15000, .y_mm = 400, .absorption = 0.02},
    {.x_mm = 16000, .y_mm = 400, .absorption = 0.02},
  };
  clap_Point seats[] = {{.x_mm = 15400, .y_mm = 1200}};
  clap_Scene scene = {
    .profile = {profile, 4},
    .wall = {.left_x_mm = 0, .right_x_mm = 800, .top_y_mm = 6000, .absorption = 0.02},
    .source = {.x_mm = 9000, .y_mm = 1600},
    .seats = {seats, 1},
  };
  clap_Settings settings = {.cell_mm = 25, .pitch_hz = 500, .max_cells = 10000000};
  clap_StudyOrProblem made = clap_Study_new(&scene, &settings);
  if (made.kind == clap_StudyOrProblem_failed) return refuse(&made.failed);

  clap_Study *study = &made.ok;
  clap_IntOrProblem ran = clap_Study_advance(study, clap_Study_ticks_per_second(study) / 5);
  if (ran.kind == clap_IntOrProblem_failed) return refuse(&ran.failed);

  clap_Criteria criteria = {.echo_strength_db = -10, .echo_separation_ms = 30, .early_ms = 50};
  clap_ComparisonOrProblem heard = clap_Study_compare(study, 0, &criteria);
  if (heard.kind == clap_ComparisonOrProblem_failed) return refuse(&heard.failed);

  clap_EchoList echoes = heard.ok.with_wall.echoes;
  for (size_t i = 0; i < echoes.size; i++) {
    printf("%.0f ms later, at %.1f dB\n", echoes.data[i].delay_ms, echoes.data[i].strength_db);
  }

  clap_drop_Comparison(&heard.ok);
  clap_drop_Study(study);
}
```
Between calls of `clap_Study_advance`, `clap_Study_samples` lends a seat's samples for playback, and
`clap_Study_spot` gives the pressure at any point for drawing. One thread may use a study at a time.
Running out of memory ends the process, unless the call is inside `clap_TRY`.

## Reading the results
- **It's a slice, in two dimensions.** Sound falls 3 dB as the distance doubles, where a real clap
  falls 6. So late echoes are stronger than they'd be on site, and the bowl's curve plays no part.
- **The grid blurs a clap as it travels.** At the highest pitch, a peak that has gone 2,000 cells on
  the level is about 2 dB low and two thirds of a period late. At half that pitch, it's 0.7 dB low.
  To check a result, run the same pitch on smaller cells.
- **Late sound only counts once it's recorded,** so advance until the seats are quiet.

## What's proved
- A pitch is refused as too high exactly when its wavelength covers fewer than 20 cells, and the
  refusal names the highest pitch that isn't.
- Each seat has exactly one sample for each tick that has passed, in both theaters.
- The first arrival is the earliest distinct peak in a seat's samples. The echoes are exactly the
  later ones that exceed both the chosen strength and the chosen separation, and each has the delay
  and strength that the samples show. That peaks are told apart by one period is only tested.
- The tick rate is high enough that sound crosses less than 1/√2 of a cell in a tick, which the grid
  needs in order to be stable.

## What's only tested
- The samples' values, against exact solutions for open air, absorbing ground, a cliff and the shadow
  of a step. Over a few meters they agree to 5% at the highest pitch, or 8% in the shadow, and to 1%
  on cells a fifth as wide.
- That the sky sends back less than 0.01% of the peak pressure, and that sound dies away.
- That the wall is the only difference between the theaters, and that dividing up a run changes
  nothing.
- The balance of early and late sound, the other refusals, and the C programs.

Indexes into the grid are checked at run time. test/hosts.sh runs hosts/c/tests.c and the example
theater against the built library.
