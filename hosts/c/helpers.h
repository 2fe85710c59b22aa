// Calls, measures and scenes that several of the C tests share.
#pragma once

#include <math.h>
#include <stdio.h>
#include <stdlib.h>
#include <string.h>

#include "clap.h"

#define EXPECT(condition)                                              \
  do {                                                                 \
    if (!(condition)) {                                                \
      fprintf(stderr, "%s:%d: %s\n", __FILE__, __LINE__, #condition);  \
      exit(1);                                                         \
    }                                                                  \
  } while (0)

enum { WITHOUT_WALL = clap_Staging_without_wall, WITH_WALL = clap_Staging_with_wall };
enum { SLICE = clap_Spreading_slice, ON_SITE = clap_Spreading_on_site };
enum { NO_TEMPERATURE = -1000 };

static inline bool is_near(double found, double expected, double tolerance) {
  return fabs(found - expected) <= tolerance;
}

static inline int mm_per_second(int celsius) { return 331000 + 600 * celsius; }

// Returns the highest pitch whose wavelength covers 20 cells. It doesn't ask the library.
static inline int highest_carried_hz(int cell_mm, int celsius) {
  return mm_per_second(celsius) / (20 * cell_mm);
}

static inline clap_StudyOrProblem try_to_begin(const clap_Scene *scene, int cell_mm, int pitch_hz,
                                               int celsius) {
  clap_Settings settings = {.cell_mm = cell_mm, .pitch_hz = pitch_hz, .max_cells = 20000000};
  if (celsius == NO_TEMPERATURE) return clap_Study_new(scene, &settings);
  return clap_Study_new_with_temperature(scene, &settings, celsius);
}

static inline clap_Study begin(const clap_Scene *scene, int cell_mm, int pitch_hz, int celsius) {
  clap_StudyOrProblem made = try_to_begin(scene, cell_mm, pitch_hz, celsius);
  EXPECT(made.kind == clap_StudyOrProblem_ok);
  return made.ok;
}

static inline void advance_to(clap_Study *study, int64_t tick) {
  EXPECT(clap_Study_advance(study, tick - clap_Study_ticks(study)).kind == clap_IntOrProblem_ok);
}

static inline void advance_to_ms(clap_Study *study, int64_t ms) {
  advance_to(study, clap_Study_ticks_per_second(study) * ms / 1000);
}

static inline clap_F32Slice samples_at(const clap_Study *study, int seat, clap_Staging staging) {
  clap_F32SliceOrProblem samples = clap_Study_samples(study, seat, staging);
  EXPECT(samples.kind == clap_F32SliceOrProblem_ok);
  return samples.ok;
}

static inline clap_F32Slice slice_of(clap_F32List sound) {
  return (clap_F32Slice){sound.data, sound.size};
}

static inline bool is_same_sound(clap_F32Slice a, clap_F32Slice b) {
  return a.size == b.size && memcmp(a.data, b.data, a.size * sizeof(float)) == 0;
}

static inline clap_Comparison compare(const clap_Study *study, int seat, clap_Spreading spreading,
                                      clap_Criteria criteria) {
  clap_ComparisonOrProblem made =
    clap_Study_compare_with_spreading(study, seat, spreading, &criteria);
  EXPECT(made.kind == clap_ComparisonOrProblem_ok);
  return made.ok;
}

static inline clap_F32ListOrProblem try_to_play(const clap_Study *study, int seat,
                                                const float *samples, size_t size, int rate) {
  return clap_Study_play(study, seat, WITH_WALL, SLICE, &(clap_Recording){{samples, size}, rate});
}

// Who listens, and how.
typedef struct {
  const clap_Study *study;
  int seat;
  clap_Staging staging;
  clap_Spreading spreading;
} Ear;

static inline clap_F32List play(Ear ear, const float *samples, size_t size, int rate) {
  clap_Recording recording = {.samples = {samples, size}, .rate = rate};
  clap_F32ListOrProblem played =
    clap_Study_play(ear.study, ear.seat, ear.staging, ear.spreading, &recording);
  EXPECT(played.kind == clap_F32ListOrProblem_ok);
  return played.ok;
}

static inline clap_F32List play_click(Ear ear, int rate) {
  return play(ear, &(float){1}, 1, rate);
}

static inline size_t place_of_largest(clap_F32List sound, size_t from, size_t to) {
  size_t place = from;
  for (size_t i = from; i < to; i++) {
    if (fabsf(sound.data[i]) > fabsf(sound.data[place])) place = i;
  }
  return place;
}

static inline double largest(clap_F32List sound, size_t from, size_t to) {
  return fabsf(sound.data[place_of_largest(sound, from, to)]);
}

static inline double decibels(double ratio) { return 20 * log10(ratio); }

// Plays a second of a tone of height 1, and returns its height from 400 to 900 ms.
static inline double height_of_tone(Ear ear, double hz, int rate) {
  static float tone[48000];
  for (int i = 0; i < rate; i++) tone[i] = sin(2 * M_PI * hz * i / rate);
  clap_F32List heard = play(ear, tone, rate, rate);
  EXPECT(heard.size == (size_t)rate * 13 / 10);

  // No sample need fall on a crest, so this goes by the energy.
  double energy = 0;
  for (int i = rate * 4 / 10; i < rate * 9 / 10; i++) energy += pow(heard.data[i], 2);
  clap_drop_F32List(&heard);
  return sqrt(2 * energy / (rate / 2));
}

static inline void expect_reason(clap_Problem problem, int kind, const char *reason) {
  clap_Text text = clap_explain(&problem);
  EXPECT(problem.kind == kind);
  EXPECT(text.size == strlen(reason) && memcmp(text.data, reason, text.size) == 0);
  clap_drop_Text(&text);
}

static inline void expect_refusal(clap_F32ListOrProblem played, int kind, const char *reason) {
  EXPECT(played.kind == clap_F32ListOrProblem_failed);
  expect_reason(played.failed, kind, reason);
}

// ---- Scenes ----

// Level, rigid ground, with a wall 6 m behind the source and seat 0 8 m in front of it. There are
// 19,600 ticks in a second. Seat 1 is at the source.
static inline clap_Study begin_yard(int celsius, double wall_absorption) {
  clap_Corner ground[] = {{.x_mm = 0}, {.x_mm = 20000}};
  clap_Point seats[] = {{.x_mm = 15000, .y_mm = 10}, {.x_mm = 7000, .y_mm = 10}};
  clap_Scene scene = {
    .profile = {ground, 2},
    .wall = {.left_x_mm = 0, .right_x_mm = 1000, .top_y_mm = 12000, .absorption = wall_absorption},
    .source = seats[1],
    .seats = {seats, 2},
  };
  return begin(&scene, 25, 400, celsius);
}

// The example's theater. The seats are in rows 12, 23 and 1, and the second is the highest thing.
static inline clap_Study begin_theater(int celsius) {
  clap_Corner profile[50] = {{.absorption = 0.1}};
  for (int i = 1; i < 50; i++) {
    profile[i] = (clap_Corner){20000 + (i - 1) / 2 * 800, i / 2 * 400, 0.02};
  }

  clap_Point seats[] = {{29100, 5600}, {37900, 10000}, {20300, 1200}};
  clap_Scene scene = {
    .profile = {profile, 50},
    .wall = {.left_x_mm = 1000, .right_x_mm = 2000, .top_y_mm = 8000, .absorption = 0.02},
    .source = {.x_mm = 12000, .y_mm = 1600},
    .seats = {seats, 3},
  };
  return begin(&scene, 25, 686, celsius);
}

static inline bool is_echo(clap_Echo echo, double delay_ms, double strength_db) {
  return is_near(echo.delay_ms, delay_ms, 0.5) && is_near(echo.strength_db, strength_db, 0.1);
}

// Row 12 has to read as README.md says, after 400 ms.
static inline void test_theater_comparison(const clap_Study *theater) {
  clap_Criteria speech = {.echo_strength_db = -12, .echo_separation_ms = 30, .early_ms = 50};
  clap_Comparison site = compare(theater, 0, ON_SITE, speech);
  EXPECT(is_near(site.without_wall.balance.value.clarity_db, 34.4, 0.1));
  EXPECT(is_near(site.with_wall.balance.value.clarity_db, 4.6, 0.1));
  clap_EchoList echoes = site.with_wall.echoes;
  EXPECT(echoes.size == 1 && is_echo(echoes.data[0], 58, -6.8));
  clap_drop_Comparison(&site);

  clap_Comparison slice = compare(theater, 0, SLICE, speech);
  EXPECT(is_near(slice.without_wall.balance.value.clarity_db, 31.4, 0.05));
  EXPECT(is_near(slice.with_wall.balance.value.clarity_db, 0.45, 0.05));
  echoes = slice.with_wall.echoes;
  EXPECT(echoes.size == 3 && is_echo(echoes.data[0], 58, -3.5));
  EXPECT(is_echo(echoes.data[1], 66, -8.4) && is_echo(echoes.data[2], 105.5, -11.5));
  clap_drop_Comparison(&slice);
}
