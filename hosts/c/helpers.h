// Calls and measures that the C tests share.
#pragma once

#include <math.h>
#include <stdio.h>
#include <stdlib.h>
#include <string.h>

#include "clap.h"

#define EXPECT(condition)                                              \
  do {                                                                 \
    if (!(condition)) {                                                \
      fprintf(stderr, "%s:%d: %s\n", __FILE__, __LINE__, #condition);  \
      exit(1);                                                         \
    }                                                                  \
  } while (0)

enum { WITHOUT_WALL = clap_Staging_without_wall, WITH_WALL = clap_Staging_with_wall };
enum { SLICE = clap_Spreading_slice, ON_SITE = clap_Spreading_on_site };
enum { NO_TEMPERATURE = -1000 };

static inline bool is_near(double found, double expected, double tolerance) {
  return fabs(found - expected) <= tolerance;
}

static inline int mm_per_second(int celsius) { return 331000 + 600 * celsius; }

// Returns the highest pitch whose wavelength covers 20 cells. It doesn't ask the library.
static inline int highest_carried_hz(int cell_mm, int celsius) {
  return mm_per_second(celsius) / (20 * cell_mm);
}

static inline clap_StudyOrProblem try_to_begin(const clap_Scene *scene, int cell_mm, int pitch_hz,
                                               int celsius) {
  clap_Settings settings = {.cell_mm = cell_mm, .pitch_hz = pitch_hz, .max_cells = 20000000};
  if (celsius == NO_TEMPERATURE) return clap_Study_new(scene, &settings);
  return clap_Study_new_with_temperature(scene, &settings, celsius);
}

static inline clap_Study begin(const clap_Scene *scene, int cell_mm, int pitch_hz, int celsius) {
  clap_StudyOrProblem made = try_to_begin(scene, cell_mm, pitch_hz, celsius);
  EXPECT(made.kind == clap_StudyOrProblem_ok);
  return made.ok;
}

static inline void advance_to(clap_Study *study, int64_t tick) {
  EXPECT(clap_Study_advance(study, tick - clap_Study_ticks(study)).kind == clap_IntOrProblem_ok);
}

static inline void advance_to_ms(clap_Study *study, int64_t ms) {
  advance_to(study, clap_Study_ticks_per_second(study) * ms / 1000);
}

static inline clap_F32Slice samples_at(const clap_Study *study, int seat, clap_Staging staging) {
  clap_F32SliceOrProblem samples = clap_Study_samples(study, seat, staging);
  EXPECT(samples.kind == clap_F32SliceOrProblem_ok);
  return samples.ok;
}

static inline clap_F32Slice slice_of(clap_F32List sound) {
  return (clap_F32Slice){sound.data, sound.size};
}

static inline bool is_same_sound(clap_F32Slice a, clap_F32Slice b) {
  return a.size == b.size && memcmp(a.data, b.data, a.size * sizeof(float)) == 0;
}

static inline clap_Comparison compare(const clap_Study *study, int seat, clap_Spreading spreading,
                                      clap_Criteria criteria) {
  clap_ComparisonOrProblem made =
    clap_Study_compare_with_spreading(study, seat, spreading, &criteria);
  EXPECT(made.kind == clap_ComparisonOrProblem_ok);
  return made.ok;
}

static inline clap_F32ListOrProblem try_to_play(const clap_Study *study, int seat,
                                                const float *samples, size_t size, int rate) {
  return clap_Study_play(study, seat, WITH_WALL, SLICE, &(clap_Recording){{samples, size}, rate});
}

// Who listens, and how.
typedef struct {
  const clap_Study *study;
  int seat;
  clap_Staging staging;
  clap_Spreading spreading;
} Ear;

static inline clap_F32List play(Ear ear, const float *samples, size_t size, int rate) {
  clap_Recording recording = {.samples = {samples, size}, .rate = rate};
  clap_F32ListOrProblem played =
    clap_Study_play(ear.study, ear.seat, ear.staging, ear.spreading, &recording);
  EXPECT(played.kind == clap_F32ListOrProblem_ok);
  return played.ok;
}

static inline clap_F32List play_click(Ear ear, int rate) {
  return play(ear, &(float){1}, 1, rate);
}

static inline size_t place_of_largest(clap_F32List sound, size_t from, size_t to) {
  size_t place = from;
  for (size_t i = from; i < to; i++) {
    if (fabsf(sound.data[i]) > fabsf(sound.data[place])) place = i;
  }
  return place;
}

static inline double largest(clap_F32List sound, size_t from, size_t to) {
  return fabsf(sound.data[place_of_largest(sound, from, to)]);
}

static inline double decibels(double ratio) { return 20 * log10(ratio); }

// Plays a second of a tone of height 1, and returns its height from 400 to 900 ms.
static inline double height_of_tone(Ear ear, double hz, int rate) {
  // A tone is only steady once it has played for as long as the study has listened.
  int64_t ticks = clap_Study_ticks(ear.study), tick_rate = clap_Study_ticks_per_second(ear.study);
  EXPECT(1000 * ticks <= 400 * tick_rate);

  float *tone = malloc(rate * sizeof(float));
  EXPECT(tone != NULL);
  for (int i = 0; i < rate; i++) tone[i] = sin(2 * M_PI * hz * i / rate);
  clap_F32List heard = play(ear, tone, rate, rate);
  free(tone);
  EXPECT(heard.size == rate + ceil((double)ticks * rate / tick_rate));

  // No sample need fall on a crest, so this goes by the energy.
  double energy = 0;
  for (int i = rate * 4 / 10; i < rate * 9 / 10; i++) energy += pow(heard.data[i], 2);
  clap_drop_F32List(&heard);
  return sqrt(2 * energy / (rate / 2));
}

static inline void expect_reason(clap_Problem problem, int kind, const char *reason) {
  clap_Text text = clap_explain(&problem);
  EXPECT(problem.kind == kind);
  EXPECT(text.size == strlen(reason) && memcmp(text.data, reason, text.size) == 0);
  clap_drop_Text(&text);
}

static inline void expect_refusal(clap_F32ListOrProblem played, int kind, const char *reason) {
  EXPECT(played.kind == clap_F32ListOrProblem_failed);
  expect_reason(played.failed, kind, reason);
}
