// Tests cold and warm air on scenes of real size. It's in C so that it runs on optimized code.
#include "scenes.h"

// ---- The yard ----

// What seat 0 hears with the wall.
typedef struct {
  int64_t first_tick, echo_tick;
  double peak, echo_db;
} Heard;

static Heard hear(const clap_Study *yard, clap_Spreading spreading) {
  clap_Comparison compared = compare(yard, 0, spreading, yard_criteria);
  clap_Hearing bare = compared.without_wall, walled = compared.with_wall;
  EXPECT(walled.first_arrival.is_some && walled.echoes.size == 1);
  EXPECT(bare.first_arrival.is_some && bare.echoes.size == 0);
  EXPECT(bare.first_arrival.value.tick == walled.first_arrival.value.tick);
  Heard heard = {
    .first_tick = walled.first_arrival.value.tick,
    .echo_tick = walled.echoes.data[0].tick,
    .peak = walled.first_arrival.value.peak,
    .echo_db = walled.echoes.data[0].strength_db,
  };
  clap_drop_Comparison(&compared);
  return heard;
}

static void expect_ticks(const clap_Study *yard, int first_tick, int echo_tick, int tolerance) {
  Heard heard = hear(yard, SLICE);
  EXPECT(is_near(heard.first_tick, first_tick, tolerance));
  EXPECT(is_near(heard.echo_tick, echo_tick, tolerance));
}

static void expect_levels(Heard heard, double peak, double echo_db) {
  EXPECT(is_near(heard.peak, peak, peak / 100) && is_near(heard.echo_db, echo_db, 0.2));
}

static size_t count_echoes_after_36_ms(const clap_Study *yard) {
  clap_Criteria criteria = yard_criteria;
  criteria.echo_separation_ms = 36;
  clap_Comparison compared = compare(yard, 0, SLICE, criteria);
  size_t count = compared.with_wall.echoes.size;
  clap_drop_Comparison(&compared);
  return count;
}

// Returns the yard at tick 5,880, having checked on the way when it can first be played.
static clap_Study run_yard(int celsius, double speed, int first_playable) {
  clap_Study yard = begin_yard(celsius, 0);
  EXPECT(clap_Study_speed_of_sound(&yard) == speed);

  char reason[100];
  sprintf(reason, "it's too early to play, until the study has reached tick %d", first_playable);
  advance_to(&yard, first_playable - 1);
  expect_refusal(try_to_play(&yard, 0, NULL, 0, 48000), clap_Problem_too_early, reason);
  advance_to(&yard, first_playable);
  clap_F32List click = play_click((Ear){&yard, 0, WITH_WALL, SLICE}, 48000);
  clap_drop_F32List(&click);

  advance_to(&yard, 5880);
  return yard;
}

static void test_soft_wall(const clap_Study *rigid, int celsius) {
  clap_Study soft = begin_yard(celsius, 0.75);
  advance_to(&soft, 5880);
  EXPECT(is_near(hear(rigid, SLICE).echo_db - hear(&soft, SLICE).echo_db, 6.0, 0.2));
  clap_drop_Study(&soft);
}

static void test_playing(const clap_Study *yard, double direct_ms, double echo_ms) {
  for (clap_Spreading spreading = 0; spreading < 2; spreading++) {
    clap_F32List heard = play_click((Ear){yard, 0, WITH_WALL, spreading}, 48000);
    EXPECT(heard.size == 14401);
    EXPECT(is_near(place_of_largest(heard, 0, heard.size) / 48.0, direct_ms, 0.5));
    EXPECT(is_near(place_of_largest(heard, 45 * 48, heard.size) / 48.0, echo_ms, 0.5));
    clap_drop_F32List(&heard);
  }

  for (int hz = 50; hz <= 800; hz *= 4) {
    double slice = height_of_tone((Ear){yard, 0, WITHOUT_WALL, SLICE}, hz, 48000);
    double site = height_of_tone((Ear){yard, 0, WITHOUT_WALL, ON_SITE}, hz, 48000);
    EXPECT(is_near(decibels(slice / 0.707), 0, 1) && is_near(decibels(site / 0.25), 0, 1));

    // Spreading at 343 m/s would still be within 1 dB, but it would be 0.2 dB or more off here.
    EXPECT(is_near(decibels(site / slice * sqrt(8)), 0, 0.1));
  }
}

static void test_mild_air(void) {
  clap_Study yard = run_yard(20, 343, 5128);
  expect_ticks(&yard, 533, 1221, 0);
  EXPECT(count_echoes_after_36_ms(&yard) == 0);
  test_soft_wall(&yard, 20);
  clap_drop_Study(&yard);
}

static void test_freezing_air(void) {
  clap_Study yard = run_yard(0, 331, 5260);
  expect_ticks(&yard, 550, 1262, 1);
  EXPECT(count_echoes_after_36_ms(&yard) == 1);
  clap_drop_Study(&yard);
}

static void test_coldest_air(void) {
  clap_Study yard = run_yard(-20, 319, 5403);
  expect_ticks(&yard, 568, 1307, 1);
  expect_levels(hear(&yard, SLICE), 0.707, -3.99);
  expect_levels(hear(&yard, ON_SITE), 0.251, -8.0);
  test_soft_wall(&yard, -20);
  test_playing(&yard, 29.3, 67.0);
  clap_drop_Study(&yard);
}

// The sound goes 8 m and 20.025 m. So it's 22.8 and 57.1 ticks sooner than at 20 °C, and as loud.
static void test_warmest_air(void) {
  clap_Study yard = run_yard(50, 361, 4945);
  expect_ticks(&yard, 511, 1164, 1);
  expect_levels(hear(&yard, SLICE), 0.706, -3.99);
  expect_levels(hear(&yard, ON_SITE), 0.251, -8.0);
  test_soft_wall(&yard, 50);
  test_playing(&yard, 26.3, 59.7);
  clap_drop_Study(&yard);
}

// ---- Every temperature ----

// Seat 0 is 10 m along the ground, so a degree moves its sound by about a tick.
static void test_each_degree(void) {
  clap_Corner ground[] = {{.x_mm = 0}, {.x_mm = 11000}};
  clap_Scene scene = {
    .profile = {ground, 2},
    .wall = {.left_x_mm = 0, .right_x_mm = 25, .top_y_mm = 25},
    .source = {.x_mm = 1000},
    .seats = {&(clap_Point){.x_mm = 11000}, 1},
  };
  for (int celsius = -20; celsius <= 50; celsius++) {
    clap_Study study = begin(&scene, 25, 400, celsius);
    advance_to(&study, 1500);

    // A peak that has spread is 5.8 ticks ahead of the wavelet's middle.
    double tick = clap_Study_clap_tick(&study) + 19600 * 10000.0 / mm_per_second(celsius) - 5.8;
    clap_Comparison compared = compare(&study, 0, SLICE, yard_criteria);
    clap_Hearing both[] = {compared.without_wall, compared.with_wall};
    for (int i = 0; i < 2; i++) {
      EXPECT(both[i].first_arrival.is_some && both[i].echoes.size == 0);
      EXPECT(is_near(both[i].first_arrival.value.tick, tick, 1));
    }
    clap_drop_Comparison(&compared);
    clap_drop_Study(&study);
  }
}

// Slots one cell wide, in stone that absorbs, are where waves would first grow in warm air. Growth
// could be slow, so this listens for 40,000 ticks. A rigid slot may still ring faintly by then.
static void test_sound_never_grows(int celsius) {
  enum { TREADS = 24, CELL_MM = 100, TICKS = 40000 };
  clap_Corner profile[2 * TREADS];
  clap_Point seats[TREADS];
  for (int tread = 0, x = 0; tread < TREADS; tread++) {
    int y = tread == 0 ? 0 : CELL_MM * (rand() % 20) * (tread % 2 ? -1 : 1);
    seats[tread] = (clap_Point){x, y};
    profile[2 * tread] = (clap_Corner){x, y, (double[]){0, 0.02, 0.5, 1}[rand() % 4]};
    x += CELL_MM * (1 + rand() % 4 / 3);
    profile[2 * tread + 1] = (clap_Corner){x, y, (double[]){0, 0.02, 0.5, 1}[rand() % 4]};
  }

  seats[0] = seats[1];
  clap_Scene scene = {
    .profile = {profile, 2 * TREADS},
    .wall = {.left_x_mm = 0, .right_x_mm = CELL_MM, .top_y_mm = 10 * CELL_MM, .absorption = 1},
    .source = seats[0],
    .seats = {seats, TREADS},
  };
  clap_Study study = begin(&scene, CELL_MM, 159 >> rand() % 3, celsius);
  advance_to(&study, TICKS);
  for (int choice = 0; choice < 2 * TREADS; choice++) {
    clap_F32Slice samples = samples_at(&study, choice / 2, choice % 2);
    double loudest = 0;
    for (int i = 0; i < TICKS / 10; i++) loudest = fmax(loudest, fabsf(samples.data[i]));
    EXPECT(0 < loudest && loudest < 100);
    for (int i = TICKS / 2; i < TICKS; i++) EXPECT(fabsf(samples.data[i]) < loudest / 2);
  }
  clap_drop_Study(&study);
}

// ---- The example's theater ----

static void expect_same_hearing(clap_Hearing a, clap_Hearing b) {
  EXPECT(a.first_arrival.is_some && b.first_arrival.is_some);
  EXPECT(a.first_arrival.value.tick == b.first_arrival.value.tick);
  EXPECT(a.first_arrival.value.peak == b.first_arrival.value.peak);
  EXPECT(a.balance.is_some && b.balance.is_some);
  EXPECT(a.balance.value.clarity_db == b.balance.value.clarity_db);
  EXPECT(a.echoes.size == b.echoes.size);
  for (size_t i = 0; i < a.echoes.size; i++) {
    EXPECT(a.echoes.data[i].tick == b.echoes.data[i].tick);
    EXPECT(a.echoes.data[i].delay_ms == b.echoes.data[i].delay_ms);
    EXPECT(a.echoes.data[i].strength_db == b.echoes.data[i].strength_db);
  }
}

static void expect_same_comparisons(const clap_Study *a, const clap_Study *b, int seat,
                                    clap_Criteria criteria) {
  for (clap_Spreading spreading = 0; spreading < 2; spreading++) {
    clap_Comparison first = compare(a, seat, spreading, criteria);
    clap_Comparison second = compare(b, seat, spreading, criteria);
    expect_same_hearing(first.without_wall, second.without_wall);
    expect_same_hearing(first.with_wall, second.with_wall);
    clap_drop_Comparison(&first);
    clap_drop_Comparison(&second);
  }
}

static void expect_same_at_seat(const clap_Study *a, const clap_Study *b, int seat) {
  expect_same_comparisons(a, b, seat, speech);
  expect_same_comparisons(a, b, seat, yard_criteria);
  for (clap_Staging staging = 0; staging < 2; staging++) {
    clap_F32Slice first = samples_at(a, seat, staging), second = samples_at(b, seat, staging);
    EXPECT(first.size == 7840 && is_same_sound(first, second));
    for (clap_Spreading spreading = 0; spreading < 2; spreading++) {
      clap_F32List one = play_click((Ear){a, seat, staging, spreading}, 48000);
      clap_F32List other = play_click((Ear){b, seat, staging, spreading}, 48000);
      EXPECT(is_same_sound(slice_of(one), slice_of(other)));
      clap_drop_F32List(&one);
      clap_drop_F32List(&other);
    }
  }
}

static void test_20_given_or_not(void) {
  clap_Study given = begin_theater(20), not_given = begin_theater(NO_TEMPERATURE);
  advance_to(&given, 7840);
  advance_to(&not_given, 7840);
  for (int seat = 0; seat < 3; seat++) expect_same_at_seat(&given, &not_given, seat);
  clap_drop_Study(&given);
  clap_drop_Study(&not_given);
}

int main(void) {
  test_mild_air();
  test_freezing_air();
  test_coldest_air();
  test_warmest_air();
  test_each_degree();
  for (int celsius = 50; celsius > 20; celsius -= 3) test_sound_never_grows(celsius);
  test_sound_never_grows(-20);
  test_20_given_or_not();
  puts("The temperature tests passed.");
}
