// Tests the built library through its C header.
#include "helpers.h"

static void test_highest_pitch(void) {
  clap_IntOrProblem pitch = clap_highest_pitch(25);
  EXPECT(pitch.kind == clap_IntOrProblem_ok && pitch.ok == 686);

  pitch = clap_highest_pitch(0);
  EXPECT(pitch.kind == clap_IntOrProblem_failed);
  expect_reason(pitch.failed, clap_Problem_bad_cell_size, "a cell must be from 1 to 17150 mm wide");
}

// Level, rigid ground with a wall whose face is at x = 0. The source is 5 m from it.
static const clap_Corner ground[] = {{.x_mm = -1000}, {.x_mm = 12000}};
static const clap_Point seats[] = {{.x_mm = 9025, .y_mm = 25}, {.x_mm = 11025, .y_mm = 25}};
static const clap_Scene before_wall = {
  .profile = {ground, 2},
  .wall = {.left_x_mm = -500, .right_x_mm = 0, .top_y_mm = 6000},
  .source = {.x_mm = 5025, .y_mm = 25},
  .seats = {seats, 2},
};

static clap_Study begin_on_50_mm(const clap_Scene *scene) {
  return begin(scene, 50, 343, NO_TEMPERATURE);
}

static void test_refusals(void) {
  clap_StudyOrProblem made = try_to_begin(&before_wall, 50, 344, NO_TEMPERATURE);
  EXPECT(made.kind == clap_StudyOrProblem_failed);
  expect_reason(made.failed, clap_Problem_pitch_too_high,
                "the pitch is too high for the grid, which carries up to 343 Hz");
  EXPECT(made.failed.pitch_too_high == 343);

  made = try_to_begin(&(clap_Scene){0}, 50, 343, NO_TEMPERATURE);
  EXPECT(made.kind == clap_StudyOrProblem_failed);
  EXPECT(made.failed.kind == clap_Problem_profile_has_no_width);
}

static clap_StudyOrProblem make_parapet(int cell_mm) {
  clap_Corner profile[] = {
    {0, 0, 0.02},        {10060, 0, 0.02}, {10060, 2500, 0.02},
    {10140, 2500, 0.02}, {10140, 0, 0.02}, {20000, 0, 0.02},
  };
  clap_Scene scene = {
    .profile = {profile, 6},
    .wall = {.left_x_mm = 0, .right_x_mm = 500, .top_y_mm = 1000, .absorption = 0.02},
    .source = {.x_mm = 6000, .y_mm = 1600},
    .seats = {&(clap_Point){.x_mm = 11000, .y_mm = 800}, 1},
  };
  return try_to_begin(&scene, cell_mm, 171, NO_TEMPERATURE);
}

static void test_thin_parapet(void) {
  clap_StudyOrProblem made = make_parapet(100);
  EXPECT(made.kind == clap_StudyOrProblem_failed);
  expect_reason(made.failed, clap_Problem_corner_too_thin,
                "the stone at corner 2 is too thin for the grid, and needs smaller cells");
  EXPECT(made.failed.corner_too_thin == 2);

  made = make_parapet(20);
  EXPECT(made.kind == clap_StudyOrProblem_ok);
  advance_to_ms(&made.ok, 150);
  clap_Comparison compared = compare(&made.ok, 0, SLICE, (clap_Criteria){0, 0, 50});
  EXPECT(fabs(decibels(compared.without_wall.first_arrival.value.peak / 0.133)) < 1);
  clap_drop_Comparison(&compared);
  clap_drop_Study(&made.ok);
}

static void test_one_sample_per_tick(void) {
  clap_Study whole = begin_on_50_mm(&before_wall), stepped = begin_on_50_mm(&before_wall);
  advance_to(&whole, 600);
  for (size_t tick = 1; tick <= 600; tick++) {
    advance_to(&stepped, tick);
    EXPECT(samples_at(&stepped, 1, WITH_WALL).size == tick);
  }

  for (clap_Staging staging = 0; staging < 2; staging++) {
    clap_F32Slice a = samples_at(&whole, 1, staging), b = samples_at(&stepped, 1, staging);
    EXPECT(a.size == 600 && is_same_sound(a, b));
  }

  EXPECT(clap_Study_samples(&whole, 2, WITH_WALL).kind == clap_F32SliceOrProblem_failed);
  clap_drop_Study(&whole);
  clap_drop_Study(&stepped);
}

static void test_echo(void) {
  clap_Study study = begin_on_50_mm(&before_wall);
  advance_to_ms(&study, 100);

  clap_Criteria criteria = {.echo_strength_db = -10, .echo_separation_ms = 10, .early_ms = 20};
  clap_ComparisonOrProblem compared = clap_Study_compare(&study, 0, &criteria);
  EXPECT(compared.kind == clap_ComparisonOrProblem_ok);
  clap_drop_Study(&study);  // The comparison outlives it.

  // By way of the wall, the sound goes 10.05 m further.
  clap_Hearing *walled = &compared.ok.with_wall;
  EXPECT(compared.ok.without_wall.echoes.size == 0 && walled->echoes.size == 1);
  EXPECT(fabs(walled->echoes.data[0].delay_ms - 10.05 / 0.343) < 0.5);
  EXPECT(walled->balance.is_some && fabs(walled->balance.value.clarity_db - 5.5) < 0.5);
  EXPECT(compared.ok.change.is_some && compared.ok.change.value.loudness_db > 0);
  clap_drop_Comparison(&compared.ok);
}

// A fault in the sky's border could take far longer to grow than the other tests run.
static void test_long_silence(void) {
  clap_Corner step[] = {{0, 0, 0}, {400, 0, 1}, {400, 200, 0.02}, {600, 300, 0.02}};
  clap_Point seat = {.x_mm = 550, .y_mm = 400};
  clap_Scene scene = {
    .profile = {step, 4},
    .wall = {.left_x_mm = 0, .right_x_mm = 50, .top_y_mm = 400},
    .source = {.x_mm = 200, .y_mm = 100},
    .seats = {&seat, 1},
  };
  clap_Study study = begin_on_50_mm(&scene);
  advance_to_ms(&study, 30000);
  for (clap_Staging staging = 0; staging < 2; staging++) {
    clap_F32Slice samples = samples_at(&study, 0, staging);
    for (size_t tick = samples.size / 30; tick < samples.size; tick++) {
      EXPECT(fabsf(samples.data[tick]) < 1e-6f);
    }
  }
  clap_drop_Study(&study);
}

int main(void) {
  test_highest_pitch();
  test_refusals();
  test_thin_parapet();
  test_one_sample_per_tick();
  test_echo();
  test_long_silence();
  puts("The C tests passed.");
}
