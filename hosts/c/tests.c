// Tests the built library through its C header.
#include <math.h>
#include <stdio.h>
#include <stdlib.h>
#include <string.h>

#include "clap.h"

#define EXPECT(condition)                                              \
  do {                                                                 \
    if (!(condition)) {                                                \
      fprintf(stderr, "%s:%d: %s\n", __FILE__, __LINE__, #condition);  \
      exit(1);                                                         \
    }                                                                  \
  } while (0)

static bool is_explained_as(const clap_Problem *problem, const char *expected) {
  clap_Text text = clap_explain(problem);
  bool is_same = text.size == strlen(expected) && memcmp(text.data, expected, text.size) == 0;
  clap_drop_Text(&text);
  return is_same;
}

static void test_highest_pitch(void) {
  clap_IntOrProblem pitch = clap_highest_pitch(25);
  EXPECT(pitch.kind == clap_IntOrProblem_ok && pitch.ok == 686);

  pitch = clap_highest_pitch(0);
  EXPECT(pitch.kind == clap_IntOrProblem_failed);
  EXPECT(is_explained_as(&pitch.failed, "a cell must be from 1 to 17150 mm wide"));
}

// Level, rigid ground with a wall whose face is at x = 0. The source is 5 m from it.
static const clap_Corner ground[] = {{.x_mm = -1000}, {.x_mm = 12000}};
static const clap_Point seats[] = {{.x_mm = 9025, .y_mm = 25}, {.x_mm = 11025, .y_mm = 25}};
static const clap_Scene yard = {
  .profile = {ground, 2},
  .wall = {.left_x_mm = -500, .right_x_mm = 0, .top_y_mm = 6000},
  .source = {.x_mm = 5025, .y_mm = 25},
  .seats = {seats, 2},
};
static const clap_Settings settings = {.cell_mm = 50, .pitch_hz = 343, .max_cells = 1000000};

static clap_Study begin(const clap_Scene *scene) {
  clap_StudyOrProblem made = clap_Study_new(scene, &settings);
  EXPECT(made.kind == clap_StudyOrProblem_ok);
  return made.ok;
}

static void advance(clap_Study *study, int64_t ticks) {
  EXPECT(clap_Study_advance(study, ticks).kind == clap_IntOrProblem_ok);
}

static clap_F32Slice samples_at(const clap_Study *study, int64_t seat, clap_Staging staging) {
  clap_F32SliceOrProblem samples = clap_Study_samples(study, seat, staging);
  EXPECT(samples.kind == clap_F32SliceOrProblem_ok);
  return samples.ok;
}

static void test_refusals(void) {
  clap_Settings shrill = settings;
  shrill.pitch_hz = 344;
  clap_StudyOrProblem made = clap_Study_new(&yard, &shrill);
  EXPECT(made.kind == clap_StudyOrProblem_failed);
  EXPECT(made.failed.kind == clap_Problem_pitch_too_high && made.failed.pitch_too_high == 343);
  EXPECT(is_explained_as(&made.failed,
                         "the pitch is too high for the grid, which carries up to 343 Hz"));

  made = clap_Study_new(&(clap_Scene){0}, &settings);
  EXPECT(made.kind == clap_StudyOrProblem_failed);
  EXPECT(made.failed.kind == clap_Problem_profile_has_no_width);
}

static clap_StudyOrProblem make_parapet(int cell_mm) {
  clap_Corner profile[] = {
    {0, 0, 0.02},        {10060, 0, 0.02}, {10060, 2500, 0.02},
    {10140, 2500, 0.02}, {10140, 0, 0.02}, {20000, 0, 0.02},
  };
  clap_Scene scene = {
    .profile = {profile, 6},
    .wall = {.left_x_mm = 0, .right_x_mm = 500, .top_y_mm = 1000, .absorption = 0.02},
    .source = {.x_mm = 6000, .y_mm = 1600},
    .seats = {&(clap_Point){.x_mm = 11000, .y_mm = 800}, 1},
  };
  return clap_Study_new(&scene, &(clap_Settings){cell_mm, 171, 1000000});
}

static void test_thin_parapet(void) {
  clap_StudyOrProblem made = make_parapet(100);
  EXPECT(made.kind == clap_StudyOrProblem_failed);
  EXPECT(made.failed.kind == clap_Problem_corner_too_thin && made.failed.corner_too_thin == 2);
  EXPECT(is_explained_as(
    &made.failed, "the stone at corner 2 is too thin for the grid, and needs smaller cells"));

  made = make_parapet(20);
  EXPECT(made.kind == clap_StudyOrProblem_ok);
  advance(&made.ok, clap_Study_ticks_per_second(&made.ok) * 150 / 1000);
  clap_ComparisonOrProblem compared = clap_Study_compare(&made.ok, 0, &(clap_Criteria){0, 0, 50});
  EXPECT(compared.kind == clap_ComparisonOrProblem_ok);
  EXPECT(fabs(20 * log10(compared.ok.without_wall.first_arrival.value.peak / 0.133)) < 1);
  clap_drop_Comparison(&compared.ok);
  clap_drop_Study(&made.ok);
}

static void test_one_sample_per_tick(void) {
  clap_Study whole = begin(&yard), stepped = begin(&yard);
  advance(&whole, 600);
  for (size_t tick = 1; tick <= 600; tick++) {
    advance(&stepped, 1);
    EXPECT(samples_at(&stepped, 1, clap_Staging_with_wall).size == tick);
  }

  for (clap_Staging staging = 0; staging < 2; staging++) {
    clap_F32Slice a = samples_at(&whole, 1, staging), b = samples_at(&stepped, 1, staging);
    EXPECT(a.size == 600 && memcmp(a.data, b.data, 600 * sizeof(float)) == 0);
  }

  EXPECT(clap_Study_samples(&whole, 2, clap_Staging_with_wall).kind ==
         clap_F32SliceOrProblem_failed);
  clap_drop_Study(&whole);
  clap_drop_Study(&stepped);
}

static void test_echo(void) {
  clap_Study study = begin(&yard);
  advance(&study, clap_Study_ticks_per_second(&study) / 10);

  clap_Criteria criteria = {.echo_strength_db = -10, .echo_separation_ms = 10, .early_ms = 20};
  clap_ComparisonOrProblem compared = clap_Study_compare(&study, 0, &criteria);
  EXPECT(compared.kind == clap_ComparisonOrProblem_ok);
  clap_drop_Study(&study);  // The comparison outlives it.

  // By way of the wall, the sound goes 10.05 m further.
  clap_Hearing *walled = &compared.ok.with_wall;
  EXPECT(compared.ok.without_wall.echoes.size == 0 && walled->echoes.size == 1);
  EXPECT(fabs(walled->echoes.data[0].delay_ms - 10.05 / 0.343) < 0.5);
  EXPECT(walled->balance.is_some && fabs(walled->balance.value.clarity_db - 5.5) < 0.5);
  EXPECT(compared.ok.change.is_some && compared.ok.change.value.loudness_db > 0);
  clap_drop_Comparison(&compared.ok);
}

// A fault in the sky's border could take far longer to grow than the other tests run.
static void test_long_silence(void) {
  clap_Corner step[] = {{0, 0, 0}, {400, 0, 1}, {400, 200, 0.02}, {600, 300, 0.02}};
  clap_Point seat = {.x_mm = 550, .y_mm = 400};
  clap_Scene scene = {
    .profile = {step, 4},
    .wall = {.left_x_mm = 0, .right_x_mm = 50, .top_y_mm = 400},
    .source = {.x_mm = 200, .y_mm = 100},
    .seats = {&seat, 1},
  };
  clap_Study study = begin(&scene);
  advance(&study, 30 * clap_Study_ticks_per_second(&study));
  for (clap_Staging staging = 0; staging < 2; staging++) {
    clap_F32Slice samples = samples_at(&study, 0, staging);
    for (size_t tick = samples.size / 30; tick < samples.size; tick++) {
      EXPECT(fabsf(samples.data[tick]) < 1e-6f);
    }
  }
  clap_drop_Study(&study);
}

int main(void) {
  test_highest_pitch();
  test_refusals();
  test_thin_parapet();
  test_one_sample_per_tick();
  test_echo();
  test_long_silence();
  puts("The C tests passed.");
}
