// Tests far seats over level, rigid ground, against figures from the exact solution.
//
// Usage: far_seat_tests [slow]
#include "scenes.h"

static const clap_Criteria any_echo = {.echo_strength_db = -30, .early_ms = 50};

// Level ground from x = 0, with all of a scene but its seats.
typedef struct {
  int width_mm;
  clap_Wall wall;
  clap_Point source;
} Stage;

static clap_Study run_for_200_ms(Stage stage, clap_PointSlice seats, int cell_mm, int pitch_hz,
                                 int celsius) {
  clap_Corner ground[] = {{.x_mm = 0}, {.x_mm = stage.width_mm}};
  clap_Scene scene = {{ground, 2}, stage.wall, stage.source, seats};
  clap_Study study = begin(&scene, cell_mm, pitch_hz, celsius);
  advance_to_ms(&study, 200);
  return study;
}

static void expect_lone_peak(const clap_Study *study, int seat, double peak) {
  clap_Comparison compared = compare(study, seat, SLICE, any_echo);
  clap_Hearing bare = compared.without_wall;
  EXPECT(bare.first_arrival.is_some && bare.echoes.size == 0);
  EXPECT(is_near(decibels(bare.first_arrival.value.peak / peak), 0, 2));
  clap_drop_Comparison(&compared);
}

// ---- A wall 10 m behind the source ----

// The exact solution's first peak, and its echo from the wall.
typedef struct {
  double peak, delay_ms, strength_db;
} Figures;

static void test_wall(int top_mm, clap_Point seat, int cell_mm, int pitch_hz, Figures exact) {
  Stage stage = {42000, {.right_x_mm = 1000, .top_y_mm = top_mm}, {11000, 1600}};
  clap_Study study = run_for_200_ms(stage, (clap_PointSlice){&seat, 1}, cell_mm, pitch_hz, 20);
  expect_lone_peak(&study, 0, exact.peak);

  clap_Comparison compared = compare(&study, 0, SLICE, speech);
  clap_EchoList echoes = compared.with_wall.echoes;
  EXPECT(echoes.size == 1 && is_near(echoes.data[0].strength_db, exact.strength_db, 2));
  EXPECT(is_near(echoes.data[0].delay_ms, exact.delay_ms, 1000.0 / pitch_hz));
  clap_drop_Comparison(&compared);
  clap_drop_Study(&study);
}

// ---- Bare ground ----

static const Stage long_stage = {61000, {.right_x_mm = 500, .top_y_mm = 1000}, {1000, 1600}};

static void test_bare_ground(clap_Point seat, int pitch_hz, int celsius, double peak) {
  clap_Study study = run_for_200_ms(long_stage, (clap_PointSlice){&seat, 1}, 25, pitch_hz, celsius);
  expect_lone_peak(&study, 0, peak);
  clap_drop_Study(&study);
}

// Only the near, high seats hear the ground's reflection apart from the direct sound.
static void test_84_seats(void) {
  enum { HEIGHTS = 7, SEATS = 12 * HEIGHTS };
  clap_Point seats[SEATS];
  for (int seat = 0; seat < SEATS; seat++) {
    seats[seat] = (clap_Point){6000 + seat / HEIGHTS * 5000, 800 + seat % HEIGHTS * 400};
  }

  clap_Study study = run_for_200_ms(long_stage, (clap_PointSlice){seats, SEATS}, 25, 343, 20);
  for (int seat = 0; seat < SEATS; seat++) {
    clap_Comparison compared = compare(&study, seat, SLICE, any_echo);
    clap_EchoList echoes = compared.without_wall.echoes;
    EXPECT(echoes.size == (seats[seat].x_mm == 6000 && seats[seat].y_mm >= 2000));
    if (echoes.size == 1) {
      EXPECT(is_near(echoes.data[0].delay_ms, 4, 1.5));
      EXPECT(is_near(echoes.data[0].strength_db, -1, 2));
    }
    clap_drop_Comparison(&compared);
  }

  expect_lone_peak(&study, 5 * HEIGHTS + 3, 0.258);
  expect_lone_peak(&study, 7 * HEIGHTS + 6, 0.189);
  clap_drop_Study(&study);
}

// ---- A scene that's too long for its pitch ----

// The far seat is 7,000 cells away, and isn't waited for. The near one is 2 m away on the ground.
static void test_refused_comparison(void) {
  clap_Corner ground[] = {{.x_mm = 0}, {.x_mm = 175000}};
  clap_Point seats[] = {{.x_mm = 3000}, {.x_mm = 175000}};
  clap_Scene scene = {{ground, 2}, {.right_x_mm = 25, .top_y_mm = 25}, {.x_mm = 1000}, {seats, 2}};
  clap_Study study = begin(&scene, 25, 686, 20);
  clap_IntOrProblem highest = clap_Study_highest_pitch_to_compare(&study);
  EXPECT(highest.kind == clap_IntOrProblem_ok && highest.ok == 673);

  advance_to(&study, 250);
  clap_ComparisonOrProblem compared = clap_Study_compare(&study, 0, &speech);
  EXPECT(compared.kind == clap_ComparisonOrProblem_failed);
  expect_reason(compared.failed, clap_Problem_pitch_too_high_to_compare,
                "these cells would blur the echoes, and can compare this scene at up to 673 Hz");

  clap_BalancesOrProblem weighed = clap_Study_balances(&study, 0, SLICE, 1);
  EXPECT(weighed.kind == clap_BalancesOrProblem_ok && weighed.ok.change.is_some);
  EXPECT(weighed.ok.without_wall.value.clarity_db > 10);
  EXPECT(samples_at(&study, 0, WITH_WALL).size == 250);
  EXPECT(clap_Study_spot(&study, &seats[0], WITH_WALL).kind == clap_Spot_air);
  clap_drop_Study(&study);
}

int main(int count, char **words) {
  if (count > 1 && strcmp(words[1], "slow") == 0) {
    test_wall(6000, (clap_Point){41000, 1200}, 10, 1715, (Figures){0.164, 58, -4.7});
    test_wall(6000, (clap_Point){41000, 1200}, 10, 686, (Figures){0.219, 58, 0.7});
  } else {
    test_bare_ground((clap_Point){41000, 3200}, 686, 20, 0.117);
    test_bare_ground((clap_Point){41000, 3200}, 638, -20, 0.117);
    test_bare_ground((clap_Point){36000, 2400}, 722, 50, 0.113);
    test_wall(14000, (clap_Point){36000, 3200}, 25, 686, (Figures){0.214, 57, -6.5});
    test_wall(14000, (clap_Point){36000, 3200}, 25, 343, (Figures){0.132, 59, 3.6});
    test_84_seats();
    test_refused_comparison();
  }
  puts("The far seats' tests passed.");
}
