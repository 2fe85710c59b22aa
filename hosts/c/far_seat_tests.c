// Tests far seats over level, rigid ground, against figures from the exact solution.
//
// Usage: far_seat_tests [slow]
#include "scenes.h"

static const clap_Criteria any_echo = {.echo_strength_db = -30, .early_ms = 50};

// Level ground from x = 0, with all of a scene but its seats.
typedef struct {
  int width_mm;
  clap_Wall wall;
  clap_Point source;
} Stage;

static clap_Study run_for_200_ms(Stage stage, clap_PointSlice seats, int cell_mm, int pitch_hz,
                                 int celsius) {
  clap_Corner ground[] = {{.x_mm = 0}, {.x_mm = stage.width_mm}};
  clap_Scene scene = {{ground, 2}, stage.wall, stage.source, seats};
  clap_Study study = begin(&scene, cell_mm, pitch_hz, celsius);
  advance_to_ms(&study, 200);
  return study;
}

static void expect_lone_peak(const clap_Study *study, int seat, double peak) {
  clap_Comparison compared = compare(study, seat, SLICE, any_echo);
  clap_Hearing bare = compared.without_wall;
  EXPECT(bare.first_arrival.is_some && bare.echoes.size == 0);
  EXPECT(is_near(decibels(bare.first_arrival.value.peak / peak), 0, 2));
  clap_drop_Comparison(&compared);
}

// ---- A wall 10 m behind the source ----

// The exact solution's first peak, and its echo from the wall.
typedef struct {
  double peak, delay_ms, strength_db;
} Figures;

static void test_wall(int top_mm, clap_Point seat, int cell_mm, int pitch_hz, Figures exact) {
  Stage stage = {42000, {.right_x_mm = 1000, .top_y_mm = top_mm}, {11000, 1600}};
  clap_Study study = run_for_200_ms(stage, (clap_PointSlice){&seat, 1}, cell_mm, pitch_hz, 20);
  expect_lone_peak(&study, 0, exact.peak);

  clap_Comparison compared = compare(&study, 0, SLICE, speech);
  clap_EchoList echoes = compared.with_wall.echoes;
  EXPECT(echoes.size == 1 && is_near(echoes.data[0].strength_db, exact.strength_db, 2));
  EXPECT(is_near(echoes.data[0].delay_ms, exact.delay_ms, 1000.0 / pitch_hz));
  clap_drop_Comparison(&compared);
  clap_drop_Study(&study);
}

// ---- Bare ground ----

static const Stage long_stage = {61000, {.right_x_mm = 500, .top_y_mm = 1000}, {1000, 1600}};

static void test_bare_ground(clap_Point seat, int pitch_hz, int celsius, double peak) {
  clap_Study study = run_for_200_ms(long_stage, (clap_PointSlice){&seat, 1}, 25, pitch_hz, celsius);
  expect_lone_peak(&study, 0, peak);
  clap_drop_Study(&study);
}

// Only the near, high seats hear the ground's reflection apart from the direct sound.
static void test_84_seats(void) {
  enum { HEIGHTS = 7, SEATS = 12 * HEIGHTS };
  clap_Point seats[SEATS];
  for (int seat = 0; seat < SEATS; seat++) {
    seats[seat] = (clap_Point){6000 + seat / HEIGHTS * 5000, 800 + seat % HEIGHTS * 400};
  }

  clap_Study study = run_for_200_ms(long_stage, (clap_PointSlice){seats, SEATS}, 25, 343, 20);
  for (int seat = 0; seat < SEATS; seat++) {
    clap_Comparison compared = compare(&study, seat, SLICE, any_echo);
    clap_EchoList echoes = compared.without_wall.echoes;
    EXPECT(echoes.size == (seats[seat].x_mm == 6000 && seats[seat].y_mm >= 2000));
    if (echoes.size == 1) {
      EXPECT(is_near(echoes.data[0].delay_ms, 4, 1.5));
      EXPECT(is_near(echoes.data[0].strength_db, -1, 2));
    }
    clap_drop_Comparison(&compared);
  }

  expect_lone_peak(&study, 5 * HEIGHTS + 3, 0.258);
  expect_lone_peak(&study, 7 * HEIGHTS + 6, 0.189);
  clap_drop_Study(&study);
}

// ---- A scene that's too long for its pitch ----

static void expect_blurred(const clap_Study *study, int highest_hz) {
  char reason[100];
  sprintf(reason, "these cells would blur the echoes, and can compare this scene at up to %d Hz",
          highest_hz);
  clap_ComparisonOrProblem compared = clap_Study_compare(study, 0, &speech);
  EXPECT(compared.kind == clap_ComparisonOrProblem_failed);
  expect_reason(compared.failed, clap_Problem_pitch_too_high_to_compare, reason);
}

static clap_Balances weigh(const clap_Study *study, clap_Spreading spreading, double early_ms) {
  clap_BalancesOrProblem weighed = clap_Study_balances(study, 0, spreading, early_ms);
  EXPECT(weighed.kind == clap_BalancesOrProblem_ok && weighed.ok.change.is_some);
  return weighed.ok;
}

// The far seat is 7,000 cells away, and isn't waited for. The near one is 2 m away on the ground.
static void test_refused_comparison(void) {
  clap_Corner ground[] = {{.x_mm = 0}, {.x_mm = 175000}};
  clap_Point seats[] = {{.x_mm = 3000}, {.x_mm = 175000}};
  clap_Scene scene = {{ground, 2}, {.right_x_mm = 25, .top_y_mm = 25}, {.x_mm = 1000}, {seats, 2}};
  clap_Study study = begin(&scene, 25, 686, 20);
  clap_IntOrProblem highest = clap_Study_highest_pitch_to_compare(&study);
  EXPECT(highest.kind == clap_IntOrProblem_ok && highest.ok == 673);

  advance_to(&study, 250);
  expect_blurred(&study, 673);
  EXPECT(weigh(&study, SLICE, 1).without_wall.value.clarity_db > 10);
  EXPECT(samples_at(&study, 0, WITH_WALL).size == 250);
  EXPECT(clap_Study_spot(&study, &seats[0], WITH_WALL).kind == clap_Spot_air);
  clap_drop_Study(&study);
}

// The seat is 2 m from the source, and it's only the way over the wall's top that's too long.
static void test_refused_but_played_and_weighed(void) {
  clap_Corner ground[] = {{.x_mm = 0}, {.x_mm = 6000}};
  clap_Point seat = {5050, 50};
  clap_Scene scene = {{ground, 2}, {.right_x_mm = 500, .top_y_mm = 150000}, {3050, 50}, {&seat, 1}};
  clap_Study study = begin(&scene, 100, 171, NO_TEMPERATURE);
  expect_blurred(&study, 160);

  advance_to(&study, 5316);
  expect_refusal(try_to_play(&study, 0, &(float){1}, 1, 4900), clap_Problem_too_early,
                 "it's too early to play, until the study has reached tick 5317");
  advance_to(&study, 5317);
  for (clap_Staging staging = 0; staging < 2; staging++) {
    clap_F32List click = play_click((Ear){&study, 0, staging, SLICE}, 4900);
    EXPECT(click.size == 5318 && place_of_largest(click, 0, click.size) == 77);
    EXPECT(is_near(click.data[77], 0.22, 0.01));
    size_t echo = place_of_largest(click, 120, click.size);
    EXPECT(staging == WITH_WALL ? echo == 149 && is_near(click.data[echo], 0.11, 0.01)
                                : is_near(click.data[echo], 0, 0.02));
    clap_drop_F32List(&click);
  }
  expect_blurred(&study, 160);

  clap_Balances slice = weigh(&study, SLICE, 10), site = weigh(&study, ON_SITE, 10);
  EXPECT(is_near(slice.with_wall.value.clarity_db, 5.5, 0.1));
  EXPECT(is_near(site.with_wall.value.clarity_db, 11.3, 0.1));
  EXPECT(slice.without_wall.value.clarity_db > 40 && site.without_wall.value.clarity_db > 40);
  clap_drop_Study(&study);
}

int main(int count, char **words) {
  if (count > 1 && strcmp(words[1], "slow") == 0) {
    test_wall(6000, (clap_Point){41000, 1200}, 10, 1715, (Figures){0.164, 58, -4.7});
    test_wall(6000, (clap_Point){41000, 1200}, 10, 686, (Figures){0.219, 58, 0.7});
  } else {
    test_bare_ground((clap_Point){41000, 3200}, 686, 20, 0.117);
    test_bare_ground((clap_Point){41000, 3200}, 638, -20, 0.117);
    test_bare_ground((clap_Point){36000, 2400}, 722, 50, 0.113);
    test_wall(14000, (clap_Point){36000, 3200}, 25, 686, (Figures){0.214, 57, -6.5});
    test_wall(14000, (clap_Point){36000, 3200}, 25, 343, (Figures){0.132, 59, 3.6});
    test_84_seats();
    test_refused_comparison();
    test_refused_but_played_and_weighed();
  }
  puts("The far seats' tests passed.");
}
