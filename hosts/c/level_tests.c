// Compares what seats are told over level ground with the exact solution, which is the clap and its
// images in the ground and the wall. The seats are drawn, and the pitch is as high as it may be.
//
// Usage: level_tests [slow]
#include "exact.h"

enum { CELL_MM = 10, SEATS = 60 };

// Lengths are in cells. The wall is rigid, with its face at x = 0, and as high as the field.
typedef struct {
  int width, height, source_x, source_y, celsius;
  double absorption;
} Field;

// ---- The exact solution ----

static double meters_of(double cells) { return cells * CELL_MM / 1000; }

// Returns the size of each sample that a seat should have. The caller frees them.
static double *exact_sizes(Ear ear, Field field, int pitch_hz, clap_Point seat) {
  const clap_Study *study = ear.study;
  Air air = air_of(study, pitch_hz, field.celsius, field.absorption);
  int size = clap_Study_ticks(study), x = seat.x_mm / CELL_MM, y = seat.y_mm / CELL_MM;
  double *samples = calloc(size, sizeof(double));
  EXPECT(samples != NULL);
  for (int path = 0; path < (ear.staging == WITH_WALL ? 4 : 2); path++) {
    int across = path / 2 ? x + field.source_x + 1 : x - field.source_x;
    int up = path % 2 ? y + field.source_y + 1 : y - field.source_y;
    add_clap(samples, size, air, meters_of(across), meters_of(up), path % 2);
  }

  for (int tick = 0; tick < size; tick++) {
    double meters = (tick - clap_Study_clap_tick(study)) * air.speed / air.rate;
    samples[tick] = fabs(samples[tick]) / (ear.spreading == ON_SITE ? sqrt(fmax(meters, 1)) : 1);
  }
  return samples;
}

// ---- Judging a hearing ----

// The size of each of a seat's exact samples, and the ticks in a period of the pitch.
typedef struct {
  const double *sizes;
  int period;
} Solution;

static int largest_near(Solution exact, int tick, int reach) {
  int place = tick;
  for (int i = fmax(tick - reach, 0); i <= tick + reach; i++) {
    if (exact.sizes[i] > exact.sizes[place]) place = i;
  }
  return place;
}

// Two sounds about a period apart count as one or as two by a hair, so either is allowed if a
// twentieth of a period, or a decibel, would decide it. These two say what's left.
static bool may_be_distinct(Solution exact, int tick) {
  double rival = exact.sizes[largest_near(exact, tick, exact.period * 19 / 20)];
  return exact.sizes[tick] > 0 && decibels(rival / exact.sizes[tick]) < 1;
}

static bool must_be_distinct(Solution exact, int tick) {
  for (int gap = -exact.period * 21 / 20; gap <= exact.period * 21 / 20; gap++) {
    double lead = abs(gap) < exact.period / 4 ? 1 : pow(10, 1 / 20.0);
    if (tick + gap >= 0 && exact.sizes[tick + gap] * lead > exact.sizes[tick]) return false;
  }
  return true;
}

// Returns the exact peak that a listed sound stands for. Where the ground's reflection nearly
// cancels a clap, its two swings are almost as large, so either may be the one that's listed.
static int peak_for(Solution exact, int tick) {
  int swing = largest_near(exact, tick, exact.period / 4);
  return may_be_distinct(exact, swing) ? swing : largest_near(exact, tick, exact.period);
}

// Returns what's wrong with the sounds that are listed before `until`, or NULL.
static const char *fault_in(clap_Hearing heard, Solution exact, int until) {
  if (!heard.first_arrival.is_some) return "nothing is heard";
  if (heard.first_arrival.value.tick >= until) return NULL;

  int first = peak_for(exact, heard.first_arrival.value.tick), previous = first;
  double peak = exact.sizes[first];
  if (!may_be_distinct(exact, first)) return "the first arrival is at the wrong time";
  if (!is_near(decibels(heard.first_arrival.value.peak / peak), 0, 2)) return "the peak is wrong";

  for (size_t i = 0; i < heard.echoes.size && heard.echoes.data[i].tick < until; i++) {
    int tick = peak_for(exact, heard.echoes.data[i].tick);
    if (tick <= previous || !may_be_distinct(exact, tick)) return "an echo is false";
    if (!is_near(heard.echoes.data[i].strength_db, decibels(exact.sizes[tick] / peak), 2)) {
      return "an echo's strength is wrong";
    }
    previous = tick;
  }

  for (int tick = 0; tick < until; tick++) {
    if (exact.sizes[tick] < peak / 100 || !must_be_distinct(exact, tick)) continue;
    bool is_listed = tick == first;
    for (size_t i = 0; i < heard.echoes.size; i++) {
      int listed = heard.echoes.data[i].tick;
      is_listed |= is_near(listed, tick, exact.period) && peak_for(exact, listed) == tick;
    }
    if (!is_listed) return "a sound is left out";
  }
  return NULL;
}

// ---- The fields ----

static const clap_Criteria faint = {.echo_strength_db = -60, .early_ms = 50};

static clap_Study begin_field(Field field, const clap_Point *seats, int pitch_hz) {
  clap_Corner ground[] = {
    {-4 * CELL_MM, 0, field.absorption}, {field.width * CELL_MM, 0, field.absorption},
  };
  clap_Scene scene = {
    .profile = {ground, 2},
    .wall = {.left_x_mm = -4 * CELL_MM, .top_y_mm = field.height * CELL_MM},
    .source = {field.source_x * CELL_MM, field.source_y * CELL_MM},
    .seats = {seats, SEATS},
  };
  return begin(&scene, CELL_MM, pitch_hz, field.celsius);
}

// Returns the highest pitch that the cells carry, or else the one that its refusal names.
static int highest_pitch_to_compare(Field field, const clap_Point *seats) {
  int pitch_hz = highest_carried_hz(CELL_MM, field.celsius);
  clap_Study study = begin_field(field, seats, pitch_hz);
  clap_ComparisonOrProblem made = clap_Study_compare(&study, 0, &faint);
  if (made.kind == clap_ComparisonOrProblem_ok) {
    clap_drop_Comparison(&made.ok);
  } else {
    EXPECT(made.failed.kind == clap_Problem_pitch_too_high_to_compare);
    pitch_hz = made.failed.pitch_too_high_to_compare;
  }

  EXPECT(clap_Study_highest_pitch_to_compare(&study).ok == pitch_hz);
  clap_drop_Study(&study);
  return pitch_hz;
}

// Returns how many hearings are wrong.
static int test_field(Field field) {
  // Most of the seats are in the far half.
  clap_Point seats[SEATS];
  for (int seat = 0; seat < SEATS; seat++) {
    seats[seat].x_mm = CELL_MM * (int)(field.width * sqrt(drand48()));
    seats[seat].y_mm = CELL_MM * (int)(field.height * drand48());
  }

  int pitch_hz = highest_pitch_to_compare(field, seats);
  clap_Study study = begin_field(field, seats, pitch_hz);
  double rate = clap_Study_ticks_per_second(&study);
  double ticks_per_cell = rate * CELL_MM / mm_per_second(field.celsius);
  int period = ceil(rate / pitch_hz), faults = 0;
  double longest = hypot(field.width + field.source_x, field.height + field.source_y);
  advance_to(&study, longest * ticks_per_cell + 12 * period);

  for (int choice = 0; choice < 4 * SEATS; choice++) {
    Ear ear = {&study, choice / 4, choice / 2 % 2, choice % 2};
    clap_Point seat = seats[ear.seat];

    // The images leave out what the wall's top scatters, so that's where judging stops.
    int until = clap_Study_ticks(&study) - 2 * period;
    if (ear.staging == WITH_WALL) {
      double over = hypot(field.source_x, field.height - field.source_y) +
                    hypot(seat.x_mm / CELL_MM, field.height - seat.y_mm / CELL_MM);
      until = fmin(until, over * ticks_per_cell - period);
    }

    clap_Comparison compared = compare(&study, ear.seat, ear.spreading, faint);
    double *sizes = exact_sizes(ear, field, pitch_hz, seat);
    clap_Hearing heard = ear.staging == WITH_WALL ? compared.with_wall : compared.without_wall;
    const char *fault = fault_in(heard, (Solution){sizes, period}, until);
    if (fault && faults++ == 0) {
      fprintf(stderr, "%d by %d cells, %d °C, %d Hz: at (%d, %d) mm, %s\n", field.width,
              field.height, field.celsius, pitch_hz, seat.x_mm, seat.y_mm, fault);
    }
    free(sizes);
    clap_drop_Comparison(&compared);
  }

  clap_drop_Study(&study);
  return faults;
}

int main(int count, char **words) {
  int faults = 0;
  srand48(1);
  if (count > 1 && strcmp(words[1], "slow") == 0) {
    faults += test_field((Field){6000, 500, 200, 160, -20, 0});
    faults += test_field((Field){10000, 700, 300, 350, 20, 1});
  } else {
    faults += test_field((Field){2400, 350, 60, 70, -20, 0});
    faults += test_field((Field){1600, 400, 90, 160, 20, 1});
    faults += test_field((Field){1000, 1000, 200, 15, 20, 0.3});
    faults += test_field((Field){200, 1900, 40, 6, 50, 0});
  }

  if (faults > 0) {
    fprintf(stderr, "%d hearings are wrong\n", faults);
    return 1;
  }
  puts("The tests of level ground passed.");
}
