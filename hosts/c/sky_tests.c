// A real sky has no edge, so what a seat hears mustn't depend on where the grid ends. This runs
// each scene on its own grid and on a roomier one. It's in C so that it runs on optimized code.
//
// Usage: sky_tests [CELSIUS]
#include "helpers.h"

enum { CELL_MM = 10, SEATS = 4, MORE_ROOM_MM = 40 * CELL_MM };

static int celsius = 20;

// Ground with a low wall and a step in its middle. The source is the highest thing, and there's a
// seat in each corner, so all of them are as near the grid's edge as they can be.
typedef struct {
  int pitch_hz, width_mm, height_mm, step_mm, source_x_mm;
  double absorption;
} Terrace;

static clap_Study run_with_room(Terrace terrace, int room_mm) {
  int width = terrace.width_mm, height = terrace.height_mm, middle = width / 2;
  clap_Corner profile[] = {
    {-room_mm, 0, terrace.absorption},
    {middle, 0, terrace.absorption},
    {middle, terrace.step_mm, terrace.absorption},
    {width + room_mm, terrace.step_mm, terrace.absorption},
  };

  // The last one only raises the sky.
  clap_Point seats[SEATS + 1] = {
    {0, 0}, {width, terrace.step_mm}, {0, height}, {width, height}, {0, height + room_mm},
  };
  clap_Scene scene = {
    .profile = {profile, 4},
    .wall = {.left_x_mm = middle - CELL_MM, .right_x_mm = middle, .top_y_mm = CELL_MM},
    .source = {.x_mm = terrace.source_x_mm, .y_mm = height},
    .seats = {seats, SEATS + 1},
  };
  clap_Study study = begin(&scene, CELL_MM, terrace.pitch_hz, celsius);

  // There's time for the clap to cross the scene and return, and to ring for a while.
  double seconds = 2.0 * (width + height) / mm_per_second(celsius) + 6.0 / terrace.pitch_hz;
  advance_to(&study, seconds * clap_Study_ticks_per_second(&study));
  return study;
}

// Says whether each seat's samples are the same on both grids, to within this share of their peak.
static bool has_open_sky(Terrace terrace, double share) {
  clap_Study tight = run_with_room(terrace, 0), roomy = run_with_room(terrace, MORE_ROOM_MM);
  bool is_open = true;
  for (int seat = 0; seat < SEATS && is_open; seat++) {
    clap_F32Slice heard = samples_at(&tight, seat, WITH_WALL);
    clap_F32Slice expected = samples_at(&roomy, seat, WITH_WALL);
    double peak = 0, error = 0;
    for (size_t tick = 0; tick < heard.size; tick++) {
      double difference = fabs(heard.data[tick] - expected.data[tick]);
      peak = fmax(peak, fabs(expected.data[tick]));
      error = isnan(difference) ? INFINITY : fmax(error, difference);
    }

    is_open = error < share * peak;
    if (!is_open) {
      fprintf(stderr, "%d Hz, %d by %d mm, step %d, source at %d, absorption %.2f: ",
              terrace.pitch_hz, terrace.width_mm, terrace.height_mm, terrace.step_mm,
              terrace.source_x_mm, terrace.absorption);
      fprintf(stderr, "seat %d is off by %.4f%%\n", seat, 100 * error / peak);
    }
  }

  clap_drop_Study(&tight);
  clap_drop_Study(&roomy);
  return is_open;
}

// It draws the same numbers in every run.
static int draw_below(int limit) {
  static uint64_t state = 1;
  state = state * 6364136223846793005u + 1442695040888963407u;
  return (state >> 33) % limit;
}

static Terrace draw_terrace(int pitch_hz) {
  int columns = 4 + draw_below(150);
  int rows = 2 + draw_below(150);
  Terrace terrace = {
    .pitch_hz = pitch_hz, .width_mm = columns * CELL_MM, .height_mm = rows * CELL_MM,
  };
  terrace.step_mm = (draw_below(rows) - rows / 2) * CELL_MM;
  terrace.source_x_mm = terrace.width_mm * draw_below(3) / 2;
  terrace.absorption = draw_below(5) / 4.0;
  return terrace;
}

int main(int argc, char **argv) {
  if (argc > 1) celsius = atoi(argv[1]);
  int highest_hz = highest_carried_hz(CELL_MM, celsius);
  int failures = 0;

  // These go from 20 to 2,600 cells to a wavelength. Past that, rounding alone nears the limit.
  for (int octave = 0; octave < 8; octave++) {
    for (int i = 0; i < 5; i++) failures += !has_open_sky(draw_terrace(highest_hz >> octave), 1e-4);
  }

  // What helps the border with deep sound can weaken it for sound that has grazed it a long way.
  Terrace wide = {.pitch_hz = highest_hz, .width_mm = 16000, .height_mm = 640};
  Terrace tall = {.pitch_hz = highest_hz, .width_mm = 200, .height_mm = 12000};
  failures += !has_open_sky(wide, 1e-5) + !has_open_sky(tall, 1e-5);

  if (failures > 0) return 1;
  puts("The sky's tests passed.");
}
