// Tests spreading and playing on scenes of real size. It's in C so that it runs on optimized code.
//
// Usage: voice_tests [CELSIUS]
#include <complex.h>
#include <time.h>

#include "scenes.h"

// ---- The yard ----

static void test_yard_comparison(const clap_Study *yard, clap_Spreading spreading) {
  bool is_slice = spreading == SLICE;
  clap_Criteria criteria = yard_criteria;
  clap_Comparison compared = compare(yard, 0, spreading, criteria);
  clap_Hearing heard = compared.with_wall;
  EXPECT(heard.first_arrival.is_some && heard.first_arrival.value.tick == 533);
  EXPECT(heard.echoes.size == 1 && heard.echoes.data[0].tick == 1221);
  EXPECT(is_near(heard.first_arrival.value.peak, is_slice ? 0.707 : 0.252, 0.0005));
  EXPECT(is_near(heard.echoes.data[0].strength_db, is_slice ? -3.97 : -8.00, 0.005));
  EXPECT(heard.balance.is_some);
  EXPECT(is_near(heard.balance.value.clarity_db, is_slice ? 3.96 : 7.96, 0.005));
  clap_drop_Comparison(&compared);

  criteria.echo_strength_db = -6;
  compared = compare(yard, 0, spreading, criteria);
  EXPECT(compared.with_wall.echoes.size == (is_slice ? 1 : 0));
  clap_drop_Comparison(&compared);
}

static void test_levels(const clap_Study *yard, clap_Spreading spreading) {
  clap_Band band = clap_Study_band(yard);
  EXPECT(band.lowest_hz == 50 && band.highest_hz == 800);

  Ear ear = {yard, 0, WITHOUT_WALL, spreading};
  for (int hz = 50; hz <= 800; hz *= 2) {
    double height = height_of_tone(ear, hz, 48000);
    EXPECT(is_near(decibels(height / (spreading == SLICE ? 0.707 : 0.25)), 0, 1));
    EXPECT(is_near(decibels(height_of_tone(ear, hz, 44100) / height), 0, 0.01));
    EXPECT(is_near(decibels(height_of_tone(ear, hz, 8000) / height), 0, 0.01));
    EXPECT(is_near(decibels(height_of_tone(ear, hz, 2400) / height), 0, 0.01));
  }
}

static void test_click(const clap_Study *yard, clap_Spreading spreading) {
  clap_F32List heard = play_click((Ear){yard, 0, WITH_WALL, spreading}, 48000);
  EXPECT(heard.size == 14401);
  size_t direct = place_of_largest(heard, 0, heard.size);
  size_t echo = place_of_largest(heard, 45 * 48, heard.size);
  EXPECT(is_near(direct / 48.0, 27.5, 0.5) && is_near(echo / 48.0, 62.6, 0.5));
  EXPECT(heard.data[direct] > 0);
  EXPECT(is_near(decibels(heard.data[echo] / heard.data[direct]), spreading == SLICE ? -4 : -8, 1));
  clap_drop_F32List(&heard);

  heard = play_click((Ear){yard, 0, WITHOUT_WALL, spreading}, 48000);
  EXPECT(largest(heard, 55 * 48, heard.size) < largest(heard, 0, heard.size) / 50);
  clap_drop_F32List(&heard);
}

static void test_shrill_tones(Ear ear) {
  double loudest = 0, shrill_hz[] = {1200, 5000, 19400, 23000};
  for (int hz = 50; hz <= 800; hz *= 2) loudest = fmax(loudest, height_of_tone(ear, hz, 48000));
  for (int i = 0; i < 4; i++) EXPECT(height_of_tone(ear, shrill_hz[i], 48000) < loudest / 1000);
}

static void expect_silence(clap_F32ListOrProblem played, size_t size) {
  EXPECT(played.kind == clap_F32ListOrProblem_ok && played.ok.size == size);
  for (size_t i = 0; i < size; i++) EXPECT(played.ok.data[i] == 0);
  clap_drop_F32List(&played.ok);
}

static void test_refusals(clap_Study *yard) {
  static const float zeros[1000], faulty[] = {0, 1, NAN, INFINITY};
  advance_to(yard, 5127);
  expect_refusal(try_to_play(yard, 0, zeros, 1000, 48000), clap_Problem_too_early,
                 "it's too early to play, until the study has reached tick 5128");

  advance_to(yard, 5128);
  expect_silence(try_to_play(yard, 0, zeros, 1000, 48000), 13559);
  expect_silence(try_to_play(yard, 0, NULL, 0, 48000), 12559);
  expect_silence(try_to_play(yard, 0, zeros, 1, 2400), 1 + 628);
  expect_silence(try_to_play(yard, 0, zeros, 1, 192000), 1 + 50234);
  expect_refusal(try_to_play(yard, 0, zeros, 1, 2399), clap_Problem_rate_too_low,
                 "the recording needs at least 2400 samples a second at this pitch");
  expect_refusal(try_to_play(yard, 0, zeros, 1, 192001), clap_Problem_rate_too_high,
                 "the recording has more than 192000 samples a second");
  expect_refusal(try_to_play(yard, 2, zeros, 1, 48000), clap_Problem_no_such_seat,
                 "there's no seat with that number");
  expect_refusal(try_to_play(yard, 0, faulty, 4, 48000), clap_Problem_bad_sample,
                 "sample 2 isn't a number from -1000000 to 1000000");
}

static float *make_noise(size_t size, float height) {
  float *noise = malloc(size * sizeof(float));
  EXPECT(noise != NULL);
  for (size_t i = 0; i < size; i++) noise[i] = height * (2.0 * rand() / RAND_MAX - 1);
  return noise;
}

static void test_pieces(Ear ear, float height) {
  float *noise = make_noise(48000, height);
  clap_F32List rest = play(ear, noise, 48000, 48000);
  double loudest = largest(rest, 0, rest.size);
  size_t starts[] = {0, 1, 10007, 48000};
  for (int i = 0; i < 3; i++) {
    clap_F32List piece = play(ear, noise + starts[i], starts[i + 1] - starts[i], 48000);
    for (size_t j = 0; j < piece.size; j++) rest.data[starts[i] + j] -= piece.data[j];
    clap_drop_F32List(&piece);
  }
  EXPECT(loudest > height / 100 && largest(rest, 0, rest.size) < loudest * 1e-6);
  clap_drop_F32List(&rest);
  free(noise);
}

static void test_a_minute_takes_seconds(Ear ear) {
  float *noise = make_noise(60 * 48000, 1);
  clock_t start = clock();
  clap_F32List heard = play(ear, noise, 60 * 48000, 48000);
  EXPECT(clock() - start < 5 * CLOCKS_PER_SEC && heard.size == 60 * 48000 + 14400);
  clap_drop_F32List(&heard);
  free(noise);
}

static void test_playing_changed_nothing(clap_Study *yard) {
  clap_Study unplayed = begin_yard(NO_TEMPERATURE, 0);
  advance_to(&unplayed, 6880);
  advance_to(yard, 6880);
  for (int seat = 0; seat < 2; seat++) {
    for (clap_Staging staging = 0; staging < 2; staging++) {
      clap_F32Slice a = samples_at(yard, seat, staging), b = samples_at(&unplayed, seat, staging);
      EXPECT(a.size == 6880 && is_same_sound(a, b));
    }
  }
  clap_drop_Study(&unplayed);
}

static void test_yard(void) {
  clap_Study yard = begin_yard(NO_TEMPERATURE, 0);
  test_refusals(&yard);
  advance_to(&yard, 5880);
  for (clap_Spreading spreading = 0; spreading < 2; spreading++) {
    test_yard_comparison(&yard, spreading);
    test_levels(&yard, spreading);
    test_click(&yard, spreading);
    for (int seat = 0; seat < 2; seat++) {
      test_shrill_tones((Ear){&yard, seat, WITHOUT_WALL, spreading});
      test_shrill_tones((Ear){&yard, seat, WITH_WALL, spreading});
    }
    test_pieces((Ear){&yard, 0, WITH_WALL, spreading}, 1);
    test_pieces((Ear){&yard, 1, WITH_WALL, spreading}, 1e6);
  }
  test_a_minute_takes_seconds((Ear){&yard, 0, WITH_WALL, ON_SITE});
  test_playing_changed_nothing(&yard);
  clap_drop_Study(&yard);
}

// ---- The example's theater ----

static bool is_echo(clap_Echo echo, double delay_ms, double strength_db) {
  return is_near(echo.delay_ms, delay_ms, 0.5) && is_near(echo.strength_db, strength_db, 0.1);
}

// Row 12 has to read as README.md says, after 400 ms.
static void test_theater_comparison(const clap_Study *theater) {
  clap_Comparison site = compare(theater, 0, ON_SITE, speech);
  EXPECT(is_near(site.without_wall.balance.value.clarity_db, 34.4, 0.1));
  EXPECT(is_near(site.with_wall.balance.value.clarity_db, 4.6, 0.1));
  clap_EchoList echoes = site.with_wall.echoes;
  EXPECT(echoes.size == 1 && is_echo(echoes.data[0], 58, -6.8));
  clap_drop_Comparison(&site);

  clap_Comparison slice = compare(theater, 0, SLICE, speech);
  EXPECT(is_near(slice.without_wall.balance.value.clarity_db, 31.4, 0.05));
  EXPECT(is_near(slice.with_wall.balance.value.clarity_db, 0.45, 0.05));
  echoes = slice.with_wall.echoes;
  EXPECT(echoes.size == 3 && is_echo(echoes.data[0], 58, -3.5));
  EXPECT(is_echo(echoes.data[1], 66, -8.4) && is_echo(echoes.data[2], 105.5, -11.5));
  clap_drop_Comparison(&slice);
}

// README.md advises pieces of this length, for playing as you go.
static void test_tenths_keep_ahead(Ear ear) {
  float *noise = make_noise(48000, 1);
  clock_t start = clock();
  for (int at = 0; at < 48000; at += 4800) {
    clap_F32List piece = play(ear, noise + at, 4800, 48000);
    clap_drop_F32List(&piece);
  }
  EXPECT(clock() - start < CLOCKS_PER_SEC);
  free(noise);
}

static void test_theater(void) {
  clap_Study theater = begin_theater(NO_TEMPERATURE);
  clap_F32ListOrProblem refused = try_to_play(&theater, 0, NULL, 0, 48000);
  EXPECT(refused.kind == clap_F32ListOrProblem_failed);
  EXPECT(refused.failed.kind == clap_Problem_too_early && refused.failed.too_early == 6480);

  Ear ear = {&theater, 0, WITH_WALL, ON_SITE};
  advance_to(&theater, 6480);
  clap_F32List soonest = play_click(ear, 48000);
  advance_to(&theater, 7840);
  test_theater_comparison(&theater);
  test_tenths_keep_ahead(ear);
  advance_to(&theater, 19600);
  clap_F32List later = play_click(ear, 48000);
  clap_drop_Study(&theater);  // What was played outlives it.

  double loudest = largest(later, 0, later.size);
  for (size_t i = 0; i < soonest.size; i++) later.data[i] -= soonest.data[i];
  EXPECT(largest(later, 0, later.size) < 0.05 * loudest);
  clap_drop_F32List(&soonest);
  clap_drop_F32List(&later);
}

// ---- Other cells, pitches and scenes. Frequencies are in multiples of the pitch. ----

enum { SAMPLES_PER_PERIOD = 10 };

static int celsius = 20;

static int widest_usable_cell_mm(void) { return fmin(mm_per_second(celsius) / 20, 17150); }

// Runs a study until it can be played, and then for this many more periods.
static void listen(clap_Study *study, int pitch_hz, int periods) {
  clap_F32ListOrProblem refused = try_to_play(study, 0, NULL, 0, 192000);
  EXPECT(refused.kind == clap_F32ListOrProblem_failed);
  EXPECT(refused.failed.kind == clap_Problem_too_early);
  int64_t more = periods * clap_Study_ticks_per_second(study) / pitch_hz;
  advance_to(study, refused.failed.too_early + more);
}

// Returns the height at which a steady tone comes out, given what's heard of one sample.
static double gain_at(clap_F32List click, double frequency) {
  double complex sum = 0, turn = cexp(2 * M_PI * I * frequency / SAMPLES_PER_PERIOD);
  for (size_t i = 0; i < click.size; i++) sum = sum * turn + click.data[i];
  return cabs(sum);
}

// The source is in the lowest cell over rigid ground, so it has a twin one cell below. The seats
// are at four bearings, from the least distance at which levels have to hold.
static void test_open_air(int cell_mm, int pitch_hz, double furthest_m, int more_periods) {
  enum { SEATS = 32 };
  double cell = cell_mm / 1000.0, wavelength = mm_per_second(celsius) / 1000.0 / pitch_hz;
  double nearest = fmax(2, wavelength / 2) + cell;
  clap_Point seats[SEATS];
  for (int seat = 0; seat < SEATS; seat++) {
    double cells = nearest * pow(furthest_m / nearest, seat / 4 / 7.0) / cell;
    double bearing = (double[]){0, M_PI / 8, M_PI / 4, M_PI / 2}[seat % 4];
    seats[seat].x_mm = cell_mm * lround(cells * cos(bearing));
    seats[seat].y_mm = cell_mm * lround(cells * sin(bearing));
  }

  clap_Corner ground[] = {{.x_mm = -2 * cell_mm}, {.x_mm = seats[SEATS - 4].x_mm}};
  clap_Scene scene = {
    .profile = {ground, 2},
    .wall = {.left_x_mm = -2 * cell_mm, .right_x_mm = -cell_mm, .top_y_mm = cell_mm},
    .seats = {seats, SEATS},
  };
  clap_Study study = begin(&scene, cell_mm, pitch_hz, celsius);
  listen(&study, pitch_hz, more_periods);
  for (int seat = 0; seat < SEATS; seat++) {
    double x = seats[seat].x_mm / 1000.0, y = seats[seat].y_mm / 1000.0;
    double direct = hypot(x, y), reflected = hypot(x, y + cell);
    for (clap_Spreading spreading = 0; spreading < 2; spreading++) {
      Ear ear = {&study, seat, WITHOUT_WALL, spreading};
      clap_F32List click = play_click(ear, SAMPLES_PER_PERIOD * pitch_hz);
      double power = spreading == SLICE ? -0.5 : -1;
      for (int step = 0; step <= 64; step++) {
        double frequency = 2 * exp2(-step / 16.0);
        if (direct < wavelength / frequency) break;
        double complex lag = cexp(2 * M_PI * I * (reflected - direct) * frequency / wavelength);
        double expected = cabs(pow(direct, power) + lag * pow(reflected, power));
        EXPECT(is_near(decibels(gain_at(click, frequency) / expected), 0, 1));
      }
      clap_drop_F32List(&click);
    }
  }
  clap_drop_Study(&study);
}

// The first seats have to hear something, and the rest may be silent.
static void expect_nothing_shrill(const clap_Study *study, int pitch_hz, int audible_seats) {
  for (int choice = 0; choice < 4 * clap_Study_seat_count(study); choice++) {
    Ear ear = {study, choice / 4, choice / 2 % 2, choice % 2};
    clap_F32List click = play_click(ear, SAMPLES_PER_PERIOD * pitch_hz);

    // A long response has narrow resonances, so the tones that are tried are closer together.
    double loudest = 0, shrillest = 0, spacing = 0.5 * SAMPLES_PER_PERIOD / click.size;
    for (double tone = 0.125; tone <= 2; tone += 0.01) {
      loudest = fmax(loudest, gain_at(click, tone));
    }
    for (double tone = 3; tone <= 5; tone += tone < 3.3 ? spacing : 0.01) {
      shrillest = fmax(shrillest, gain_at(click, tone));
    }
    EXPECT(shrillest <= loudest / 1000 && (loudest > 0 || ear.seat >= audible_seats));
    clap_drop_F32List(&click);
  }
}

// A deep pit 4 cells wide has resonances across it from three times this pitch, which hardly fade.
// Its floor takes the band's sound.
static void test_pit(void) {
  clap_Corner pit[] = {
    {0, 0, 0}, {200, 0, 0}, {200, -20000, 1}, {600, -20000, 0}, {600, 0, 0}, {800, 0, 0},
  };
  clap_Point seats[] = {{200, -10000}, {500, -19950}, {700, 0}};
  clap_Scene scene = {
    .profile = {pit, 6},
    .wall = {.left_x_mm = 0, .right_x_mm = 100, .top_y_mm = 100},
    .source = seats[0],
    .seats = {seats, 3},
  };
  clap_Study study = begin(&scene, 100, 140, celsius);
  listen(&study, 140, 1000);
  expect_nothing_shrill(&study, 140, 3);
  clap_drop_Study(&study);
}

// Soft walls take the band's sound much faster than higher sound. The first three seats are up to
// 85 dB down. At the others, the filters alone would leave shrill tones too loud against the band.
static void test_soft_shaft(void) {
  clap_Corner shaft[] = {
    {0, 0, 0}, {200, 0, 1}, {200, -80000, 1}, {1400, -80000, 1}, {1400, 0, 0}, {1600, 0, 0},
  };
  clap_Point seats[] = {{800, -9000}, {800, -18000}, {800, -36000}, {800, -54000}, {800, -72000}};
  clap_Scene scene = {
    .profile = {shaft, 6},
    .wall = {.left_x_mm = 0, .right_x_mm = 100, .top_y_mm = 100},
    .source = {800, 0},
    .seats = {seats, 5},
  };
  int pitch_hz = highest_carried_hz(100, celsius);
  clap_Study study = begin(&scene, 100, pitch_hz, celsius);
  listen(&study, pitch_hz, 0);
  expect_nothing_shrill(&study, pitch_hz, 3);
  clap_drop_Study(&study);
}

// Each scene has slots and pillars a few cells wide. One seat is at the source, and the others are
// on the ground, often in deep shadow.
static void test_drawn_scene(void) {
  enum { TREADS = 8 };
  int cell_mm = (int[]){1, 10, 100, 1000, widest_usable_cell_mm()}[rand() % 5];
  int pitch_hz = ceil(highest_carried_hz(cell_mm, celsius) * exp2(-(rand() % 12) / 4.0));
  clap_Corner profile[2 * TREADS];
  clap_Point seats[TREADS];
  for (int tread = 0, x = 0; tread < TREADS; tread++) {
    int y = tread == 0 ? 0 : cell_mm * (rand() % 60 - 30);
    seats[tread] = (clap_Point){x, y};
    profile[2 * tread] = (clap_Corner){x, y, rand() % 3 / 2.0};
    x += cell_mm * (1 + rand() % 8);
    profile[2 * tread + 1] = (clap_Corner){x, y, rand() % 3 / 2.0};
  }

  seats[0] = seats[1 + rand() % (TREADS - 1)];
  seats[0].y_mm += cell_mm * (rand() % 40);
  clap_Scene scene = {
    .profile = {profile, 2 * TREADS},
    .wall = {.left_x_mm = 0, .right_x_mm = cell_mm, .top_y_mm = 40 * cell_mm},
    .source = seats[0],
    .seats = {seats, TREADS},
  };
  clap_Study study = begin(&scene, cell_mm, pitch_hz, celsius);
  listen(&study, pitch_hz, rand() % 20);
  expect_nothing_shrill(&study, pitch_hz, TREADS);
  clap_drop_Study(&study);
}

int main(int argc, char **argv) {
  if (argc > 1) {
    celsius = atoi(argv[1]);
  } else {
    test_yard();
    test_theater();
  }

  test_open_air(10, highest_carried_hz(10, celsius), 3, 0);
  test_open_air(100, highest_carried_hz(100, celsius), 20, 0);
  test_open_air(200, highest_carried_hz(200, celsius), 8, 3000);
  test_open_air(200, 20, 30, 0);
  test_open_air(widest_usable_cell_mm(), 1, 3500, 0);
  test_pit();
  test_soft_shaft();
  for (int scene = 0; scene < 30; scene++) test_drawn_scene();
  puts("The voice tests passed.");
}
