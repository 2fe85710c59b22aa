// Scenes and criteria that several of the C tests share.
#pragma once

#include "helpers.h"

// The criteria that the example uses.
static const clap_Criteria speech = {
  .echo_strength_db = -12, .echo_separation_ms = 30, .early_ms = 50,
};

// These list the yard's one echo, and count it as late sound.
static const clap_Criteria yard_criteria = {
  .echo_strength_db = -15, .echo_separation_ms = 30, .early_ms = 30,
};

// Level, rigid ground, with a wall 6 m behind the source and seat 0 8 m in front of it. There are
// 19,600 ticks in a second. Seat 1 is at the source.
static inline clap_Study begin_yard(int celsius, double wall_absorption) {
  clap_Corner ground[] = {{.x_mm = 0}, {.x_mm = 20000}};
  clap_Point seats[] = {{.x_mm = 15000, .y_mm = 10}, {.x_mm = 7000, .y_mm = 10}};
  clap_Scene scene = {
    .profile = {ground, 2},
    .wall = {.left_x_mm = 0, .right_x_mm = 1000, .top_y_mm = 12000, .absorption = wall_absorption},
    .source = seats[1],
    .seats = {seats, 2},
  };
  return begin(&scene, 25, 400, celsius);
}

// The example's theater. The seats are in rows 12, 23 and 1, and the second is the highest thing.
static inline clap_Study begin_theater(int celsius) {
  clap_Corner profile[50] = {{.absorption = 0.1}};
  for (int i = 1; i < 50; i++) {
    profile[i] = (clap_Corner){20000 + (i - 1) / 2 * 800, i / 2 * 400, 0.02};
  }

  clap_Point seats[] = {{29100, 5600}, {37900, 10000}, {20300, 1200}};
  clap_Scene scene = {
    .profile = {profile, 50},
    .wall = {.left_x_mm = 1000, .right_x_mm = 2000, .top_y_mm = 8000, .absorption = 0.02},
    .source = {.x_mm = 12000, .y_mm = 1600},
    .seats = {seats, 3},
  };
  return begin(&scene, 25, 686, celsius);
}
