// The exact solution for a clap over flat ground.
#pragma once

#include <complex.h>

#include "helpers.h"

typedef struct {
  double speed, rate, frequency, admittance;
} Air;

static inline Air air_of(const clap_Study *study, int pitch_hz, int celsius, double absorption) {
  double reflection = sqrt(1 - absorption);
  return (Air){
    .speed = mm_per_second(celsius) / 1000.0,
    .rate = clap_Study_ticks_per_second(study),
    .frequency = pitch_hz / sqrt(1.25),
    .admittance = (1 - reflection) / (1 + reflection),
  };
}

// Adds the clap from a source that's `across` and `up` meters away, by summing its past over the
// Green's function. An image in the ground is weakened as Cagniard and de Hoop's method gives.
static inline void add_clap(double *samples, int size, Air air, double across, double up,
                            bool is_image) {
  enum { STEPS = 60 };
  double meters = hypot(across, up), travel = meters / air.speed, length = 3 / air.frequency;
  double scale = sqrt(air.frequency / air.speed) / 0.4978;
  for (int tick = travel * air.rate; tick < fmin(size, (travel + 4 * length) * air.rate); tick++) {
    double since = (tick + 1) / air.rate - travel;
    double from = sqrt(fmax(since - length, 0)), step = (sqrt(since) - from) / STEPS;
    for (int i = 0; i < STEPS; i++) {
      double lag = pow(from + (i + 0.5) * step, 2), spread = sqrt(lag + 2 * travel);
      double complex sine = up * (lag + travel) + I * across * sqrt(lag) * spread;
      sine /= travel * meters;
      double share = is_image ? creal((sine - air.admittance) / (sine + air.admittance)) : 1;
      double phase = M_PI * ((since - lag) * air.frequency - 1.5);
      double push = (4 * pow(phase, 3) - 6 * phase) * exp(-phase * phase);
      samples[tick] += scale * share * push * step / spread;
    }
  }
}
