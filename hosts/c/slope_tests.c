// Tests what README.md says of smooth slopes, against the exact solution for a tilted plane.
//
// Usage: slope_tests [slow]
#include "exact.h"

enum { CELL_MM = 25 };

// It rises from the origin to `top`.
typedef struct {
  clap_Point top;
  double absorption;
  int pitch_hz, celsius;
} Slope;

static clap_Study begin_slope(Slope slope, clap_Wall wall, clap_Point source,
                              clap_PointSlice seats) {
  clap_Corner profile[] = {
    {0, 0, slope.absorption}, {slope.top.x_mm, slope.top.y_mm, slope.absorption},
  };
  clap_Scene scene = {{profile, 2}, wall, source, seats};
  return begin(&scene, CELL_MM, slope.pitch_hz, slope.celsius);
}

// Returns the middle of a point's cell, in meters along the slope and out from it.
static double complex tilted(Slope slope, clap_Point point) {
  double complex middle = point.x_mm / CELL_MM + 0.5 + I * (point.y_mm / CELL_MM + 0.5);
  return middle * CELL_MM / 1000 * cexp(-I * atan2(slope.top.y_mm, slope.top.x_mm));
}

// Returns how many decibels too much energy a seat has had in its first ticks.
static double excess_db(Ear ear, Slope slope, clap_Point source, clap_Point seat, int ticks) {
  Air air = air_of(ear.study, slope.pitch_hz, slope.celsius, slope.absorption);
  double complex from = tilted(slope, source), to = tilted(slope, seat);
  double *exact = calloc(ticks, sizeof(double));
  EXPECT(exact != NULL && ticks <= clap_Study_ticks(ear.study));
  add_clap(exact, ticks, air, creal(to - from), cimag(to - from), false);
  add_clap(exact, ticks, air, creal(to - from), cimag(to + from), true);

  clap_F32Slice heard = samples_at(ear.study, ear.seat, WITHOUT_WALL);
  double energy = 0, expected = 0;
  for (int tick = 0; tick < ticks; tick++) {
    energy += pow(heard.data[tick], 2);
    expected += pow(exact[tick], 2);
  }
  free(exact);
  return 10 * log10(energy / expected);
}

// ---- Three hillsides ----

typedef struct {
  double weakest_db, loudest_db, echo_db, separation_ms;
} Limits;

static void test_hillside(int top_mm, clap_Point source, clap_Point seat, int pitch_hz,
                          Limits limits) {
  Slope slope = {{30000, top_mm}, 0, pitch_hz, 20};
  clap_Wall wall = {.right_x_mm = 500, .top_y_mm = 1000};
  clap_Study study = begin_slope(slope, wall, source, (clap_PointSlice){&seat, 1});
  advance_to_ms(&study, 150);

  double excess = excess_db((Ear){.study = &study}, slope, source, seat, clap_Study_ticks(&study));
  EXPECT(limits.weakest_db <= excess && excess <= limits.loudest_db);
  clap_Comparison compared =
    compare(&study, 0, SLICE, (clap_Criteria){limits.echo_db, limits.separation_ms, 50});
  EXPECT(compared.without_wall.first_arrival.is_some && compared.without_wall.echoes.size == 0);
  clap_drop_Comparison(&compared);
  clap_drop_Study(&study);
}

static void test_hillsides(int pitch_hz, Limits limits) {
  test_hillside(2100, (clap_Point){4880, 1945}, (clap_Point){24860, 2940}, pitch_hz, limits);
  test_hillside(15000, (clap_Point){4400, 2330}, (clap_Point){22300, 11270}, pitch_hz, limits);
  test_hillside(15000, (clap_Point){4000, 3600}, (clap_Point){22000, 11800}, pitch_hz, limits);
}

// ---- The rule ----

static clap_Point place(double gradient, double along_cells, double out_cells) {
  double complex mm = (along_cells + I * out_cells) * CELL_MM * cexp(I * atan(gradient));
  return (clap_Point){creal(mm), cimag(mm)};
}

// The furthest seats are as far as the rule allows, and the first of them is at the surface, where
// the staircase matters most. The slope runs on at each end, so that its corners aren't heard.
static void test_rule(int wavelength, double gradient, double source_out, double absorption,
                      int celsius) {
  enum { SEATS = 60 };
  double length = pow(wavelength, 3) / 1000, margin = 2.5 * wavelength, along[SEATS];
  clap_Point source = place(gradient, margin, source_out), seats[SEATS];
  for (int seat = 0; seat < SEATS; seat++) {
    along[seat] = length * (seat < SEATS / 2 ? 1 : drand48());
    seats[seat] = place(gradient, margin + along[seat], 1.5 + pow(seat % 30, 2) * wavelength / 800);
  }

  int pitch_hz = mm_per_second(celsius) / (wavelength * CELL_MM);
  Slope slope = {place(gradient, length + 2 * margin, 0), absorption, pitch_hz, celsius};
  clap_Wall wall = {.right_x_mm = CELL_MM, .top_y_mm = 10 * CELL_MM};
  clap_Study study = begin_slope(slope, wall, source, (clap_PointSlice){seats, SEATS});
  double ticks_per_cell =
    (double)clap_Study_ticks_per_second(&study) * CELL_MM / mm_per_second(celsius);
  advance_to(&study, (length + 6 * wavelength) * ticks_per_cell);
  for (int seat = 0; seat < SEATS; seat++) {
    int ticks = (along[seat] + 6 * wavelength) * ticks_per_cell;
    Ear ear = {.study = &study, .seat = seat};
    EXPECT(is_near(excess_db(ear, slope, source, seats[seat], ticks), 0, 2));
  }
  clap_drop_Study(&study);
}

int main(int count, char **words) {
  srand48(1);
  if (count > 1 && strcmp(words[1], "slow") == 0) {
    test_rule(150, 0.75, 1.5, 0, 20);
  } else {
    test_hillsides(686, (Limits){.weakest_db = -5, .loudest_db = 14, .echo_db = -9});
    test_hillsides(137, (Limits){-2, 2, .echo_db = -20, .separation_ms = 5});

    test_rule(100, 0.75, 1.5, 0, 50);
    test_rule(100, 0.5, 64, 0.02, -20);
    test_rule(100, 0.07, 15, 0, 20);
    for (int i = 0; i < 24; i++) {
      double gradient = (double[]){0.02, 0.1, 0.25, 0.5, 1, 2}[i % 6];
      double source_out = 1.5 + i / 12 * 30 * drand48(), absorption = i / 6 % 2 * drand48();
      test_rule(40 + 30 * drand48(), gradient, source_out, absorption, -20 + 71 * drand48());
    }
  }
  puts("The slopes' tests passed.");
}
