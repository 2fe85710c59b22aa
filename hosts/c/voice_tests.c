// Tests spreading and playing on scenes of real size. It's in C so that it runs on optimized code.
#include <math.h>
#include <stdio.h>
#include <stdlib.h>
#include <string.h>

#include "clap.h"

#define EXPECT(condition)                                              \
  do {                                                                 \
    if (!(condition)) {                                                \
      fprintf(stderr, "%s:%d: %s\n", __FILE__, __LINE__, #condition);  \
      exit(1);                                                         \
    }                                                                  \
  } while (0)

enum { WITHOUT_WALL = clap_Staging_without_wall, WITH_WALL = clap_Staging_with_wall };
enum { SLICE = clap_Spreading_slice, ON_SITE = clap_Spreading_on_site };

static bool is_near(double found, double expected, double tolerance) {
  return fabs(found - expected) <= tolerance;
}

static clap_Study begin(const clap_Scene *scene, int cell_mm, int pitch_hz) {
  clap_Settings settings = {.cell_mm = cell_mm, .pitch_hz = pitch_hz, .max_cells = 10000000};
  clap_StudyOrProblem made = clap_Study_new(scene, &settings);
  EXPECT(made.kind == clap_StudyOrProblem_ok);
  return made.ok;
}

static void advance_to(clap_Study *study, int64_t tick) {
  EXPECT(clap_Study_advance(study, tick - clap_Study_ticks(study)).kind == clap_IntOrProblem_ok);
}

static clap_Comparison compare(const clap_Study *study, clap_Spreading spreading,
                               clap_Criteria criteria) {
  clap_ComparisonOrProblem made = clap_Study_compare_with_spreading(study, 0, spreading, &criteria);
  EXPECT(made.kind == clap_ComparisonOrProblem_ok);
  return made.ok;
}

// ---- Level, rigid ground, with a wall 6 m behind the source and seat 0 8 m in front of it ----

// There are 19,600 ticks in a second. Seat 1 is at the source.
static clap_Study begin_yard(void) {
  clap_Corner ground[] = {{.x_mm = 0}, {.x_mm = 20000}};
  clap_Point seats[] = {{.x_mm = 15000, .y_mm = 10}, {.x_mm = 7000, .y_mm = 10}};
  clap_Scene scene = {
    .profile = {ground, 2},
    .wall = {.left_x_mm = 0, .right_x_mm = 1000, .top_y_mm = 12000},
    .source = seats[1],
    .seats = {seats, 2},
  };
  return begin(&scene, 25, 400);
}

static void test_yard_comparison(const clap_Study *yard, clap_Spreading spreading) {
  bool is_slice = spreading == SLICE;
  clap_Criteria criteria = {.echo_strength_db = -15, .echo_separation_ms = 30, .early_ms = 30};
  clap_Comparison compared = compare(yard, spreading, criteria);
  clap_Hearing heard = compared.with_wall;
  EXPECT(heard.first_arrival.is_some && heard.first_arrival.value.tick == 534);
  EXPECT(heard.echoes.size == 1 && heard.echoes.data[0].tick == 1222);
  EXPECT(is_near(heard.first_arrival.value.peak, is_slice ? 0.696 : 0.248, 0.0005));
  EXPECT(is_near(heard.echoes.data[0].strength_db, is_slice ? -4.26 : -8.28, 0.005));
  EXPECT(heard.balance.is_some);
  EXPECT(is_near(heard.balance.value.clarity_db, is_slice ? 3.96 : 7.96, 0.005));
  clap_drop_Comparison(&compared);

  criteria.echo_strength_db = -6;
  compared = compare(yard, spreading, criteria);
  EXPECT(compared.with_wall.echoes.size == (is_slice ? 1 : 0));
  clap_drop_Comparison(&compared);
}

static void test_yard(void) {
  clap_Study yard = begin_yard();
  advance_to(&yard, 5880);
  for (clap_Spreading spreading = 0; spreading < 2; spreading++) {
    test_yard_comparison(&yard, spreading);
  }
  clap_drop_Study(&yard);
}

// ---- The example's theater ----

// Seat 0 is in row 12. The seat in row 23 is the highest thing.
static clap_Study begin_theater(void) {
  clap_Corner profile[50] = {{.absorption = 0.1}};
  for (int i = 1; i < 50; i++) {
    profile[i] = (clap_Corner){20000 + (i - 1) / 2 * 800, i / 2 * 400, 0.02};
  }

  clap_Point seats[] = {{.x_mm = 29100, .y_mm = 5600}, {.x_mm = 37900, .y_mm = 10000}};
  clap_Scene scene = {
    .profile = {profile, 50},
    .wall = {.left_x_mm = 1000, .right_x_mm = 2000, .top_y_mm = 8000, .absorption = 0.02},
    .source = {.x_mm = 12000, .y_mm = 1600},
    .seats = {seats, 2},
  };
  return begin(&scene, 25, 686);
}

static bool is_echo(clap_Echo echo, double delay_ms, double strength_db) {
  return is_near(echo.delay_ms, delay_ms, 0.5) && is_near(echo.strength_db, strength_db, 0.1);
}

static void test_theater_comparison(const clap_Study *theater) {
  clap_Criteria speech = {.echo_strength_db = -12, .echo_separation_ms = 30, .early_ms = 50};
  clap_Comparison site = compare(theater, ON_SITE, speech);
  EXPECT(is_near(site.without_wall.balance.value.clarity_db, 34.2, 0.1));
  EXPECT(is_near(site.with_wall.balance.value.clarity_db, 4.5, 0.1));
  clap_EchoList echoes = site.with_wall.echoes;
  EXPECT(echoes.size == 2 && is_echo(echoes.data[0], 59, -6) && is_echo(echoes.data[1], 66, -11.6));
  clap_drop_Comparison(&site);

  clap_Comparison slice = compare(theater, SLICE, speech);
  EXPECT(is_near(slice.without_wall.balance.value.clarity_db, 31.2, 0.05));
  EXPECT(is_near(slice.with_wall.balance.value.clarity_db, 0.3, 0.05));
  echoes = slice.with_wall.echoes;
  EXPECT(echoes.size == 3 && is_echo(echoes.data[0], 59, -2.7) && is_echo(echoes.data[1], 66, -8));
  EXPECT(is_echo(echoes.data[2], 71, -11.8));
  clap_drop_Comparison(&slice);
}

static void test_theater(void) {
  clap_Study theater = begin_theater();
  advance_to(&theater, 7840);
  test_theater_comparison(&theater);
  clap_drop_Study(&theater);
}

int main(void) {
  test_yard();
  test_theater();
  puts("The voice tests passed.");
}
