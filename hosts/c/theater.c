// Asks what a stage wall would change in a theater of 24 rows. It prints what three seats hear, and
// writes their sound and a picture of the wave to the current folder. Given a 16-bit mono
// recording, it also writes that as each seat would hear it on site.
//
// Usage: theater [CELL_MM [PITCH_HZ]] [VOICE.wav]
#include <math.h>
#include <stdio.h>
#include <stdlib.h>
#include <string.h>
#include <strings.h>

#include "clap.h"

enum { ROWS = 24, ROW_DEPTH_MM = 800, ROW_RISE_MM = 400, FIRST_ROW_X_MM = 20000 };
enum { CORNERS = 2 * ROWS + 2, SEATS = 3, EAR_HEIGHT_MM = 800 };
enum { PICTURE_AT_MS = 72, LISTEN_MS = 400 };

static const double PACKED_EARTH = 0.1, LIMESTONE = 0.02;
static const int seat_rows[SEATS] = {1, 12, 23};
static const char *const staging_names[] = {
  [clap_Staging_without_wall] = "without",
  [clap_Staging_with_wall] = "with",
};

static _Noreturn void refuse(const clap_Problem *problem) {
  clap_Text text = clap_explain(problem);
  fprintf(stderr, "theater: %.*s\n", (int)text.size, text.data);
  clap_drop_Text(&text);
  exit(1);
}

// ---- The theater ----

static clap_Study begin(const clap_Settings *settings) {
  clap_Corner profile[CORNERS] = {{.x_mm = 0, .y_mm = 0, .absorption = PACKED_EARTH}};
  for (int row = 0; row <= ROWS; row++) {
    clap_Corner foot = {
      .x_mm = FIRST_ROW_X_MM + row * ROW_DEPTH_MM,
      .y_mm = row * ROW_RISE_MM,
      .absorption = LIMESTONE,
    };
    profile[2 * row + 1] = foot;
    foot.y_mm += ROW_RISE_MM;
    if (row < ROWS) profile[2 * row + 2] = foot;
  }

  clap_Point seats[SEATS];
  for (int seat = 0; seat < SEATS; seat++) {
    clap_Corner edge = profile[2 * seat_rows[seat]];
    seats[seat] = (clap_Point){.x_mm = edge.x_mm + 300, .y_mm = edge.y_mm + EAR_HEIGHT_MM};
  }

  clap_Scene scene = {
    .profile = {profile, CORNERS},
    .wall = {.left_x_mm = 1000, .right_x_mm = 2000, .top_y_mm = 8000, .absorption = LIMESTONE},
    .source = {.x_mm = 12000, .y_mm = 1600},
    .seats = {seats, SEATS},
  };
  clap_StudyOrProblem made = clap_Study_new(&scene, settings);
  if (made.kind == clap_StudyOrProblem_failed) refuse(&made.failed);
  return made.ok;
}

static void advance_to_tick(clap_Study *study, int64_t tick) {
  clap_IntOrProblem advanced = clap_Study_advance(study, tick - clap_Study_ticks(study));
  if (advanced.kind == clap_IntOrProblem_failed) refuse(&advanced.failed);
}

static void advance_to(clap_Study *study, int64_t ms) {
  advance_to_tick(study, clap_Study_ticks_per_second(study) * ms / 1000);
}

// ---- The report ----

static void print_hearing(const clap_Study *study, const char *name, const clap_Hearing *hearing) {
  printf("  %s the wall: ", name);
  if (!hearing->first_arrival.is_some) {
    puts("nothing heard");
    return;
  }

  int64_t travel = hearing->first_arrival.value.tick - clap_Study_clap_tick(study);
  printf("first arrival at %.0f ms", 1000.0 * travel / clap_Study_ticks_per_second(study));
  if (hearing->balance.is_some) printf(", clarity %.1f dB", hearing->balance.value.clarity_db);
  putchar('\n');
  for (size_t i = 0; i < hearing->echoes.size; i++) {
    clap_Echo echo = hearing->echoes.data[i];
    printf("    echo %.0f ms later, at %.1f dB\n", echo.delay_ms, echo.strength_db);
  }
}

static const clap_Criteria speech = {
  .echo_strength_db = -12, .echo_separation_ms = 30, .early_ms = 50,
};

static void print_echoes(const clap_Study *study, int seat) {
  clap_ComparisonOrProblem compared = clap_Study_compare(study, seat, &speech);
  if (compared.kind == clap_ComparisonOrProblem_failed) refuse(&compared.failed);

  print_hearing(study, "without", &compared.ok.without_wall);
  print_hearing(study, "with", &compared.ok.with_wall);
  clap_drop_Comparison(&compared.ok);
}

static void print_change(const clap_Study *study, int seat) {
  clap_BalancesOrProblem weighed =
    clap_Study_balances(study, seat, clap_Spreading_slice, speech.early_ms);
  if (weighed.kind == clap_BalancesOrProblem_failed) refuse(&weighed.failed);
  if (!weighed.ok.change.is_some) return;

  clap_Change change = weighed.ok.change.value;
  printf("  the wall changes loudness by %+.1f dB and clarity by %+.1f dB\n", change.loudness_db,
         change.clarity_db);
}

// ---- Sound and picture ----

static _Noreturn void fail_on(const char *path) {
  perror(path);
  exit(1);
}

static FILE *create(const char *path) {
  FILE *file = fopen(path, "wb");
  if (!file) fail_on(path);
  return file;
}

static void finish(FILE *file, const char *path) {
  if (ferror(file) || fclose(file) != 0) fail_on(path);
}

static void put_little_endian(FILE *file, uint32_t number, int bytes) {
  for (int i = 0; i < bytes; i++) fputc(number >> 8 * i & 255, file);
}

static void save_wav(const char *prefix, int seat, clap_Staging staging, clap_F32Slice samples,
                     uint32_t rate, float gain) {
  char path[64];
  snprintf(path, sizeof path, "%srow-%d-%s-wall.wav", prefix, seat_rows[seat],
           staging_names[staging]);
  FILE *file = create(path);
  uint32_t size = 2 * samples.size;
  fputs("RIFF", file);
  put_little_endian(file, 36 + size, 4);
  fputs("WAVEfmt ", file);
  put_little_endian(file, 16, 4);  // The size of this part of the header
  put_little_endian(file, 1, 2);   // Plain samples
  put_little_endian(file, 1, 2);   // One channel
  put_little_endian(file, rate, 4);
  put_little_endian(file, 2 * rate, 4);  // Bytes in a second
  put_little_endian(file, 2, 2);         // Bytes in a sample
  put_little_endian(file, 16, 2);        // Bits in a sample
  fputs("data", file);
  put_little_endian(file, size, 4);
  for (size_t i = 0; i < samples.size; i++) {
    put_little_endian(file, lrintf(32767 * fmaxf(-1, fminf(1, gain * samples.data[i]))), 2);
  }
  finish(file, path);
}

// Every file has the same gain, so that their loudness can be compared by ear.
static void save_sound(const clap_Study *study, int seat, clap_Staging staging) {
  clap_F32SliceOrProblem samples = clap_Study_samples(study, seat, staging);
  if (samples.kind == clap_F32SliceOrProblem_failed) refuse(&samples.failed);
  save_wav("", seat, staging, samples.ok, clap_Study_ticks_per_second(study), 1);
}

// High pressure is red and low pressure is blue.
static void put_pixel(FILE *file, clap_Spot spot) {
  static const float stone[3] = {120, 108, 92}, still[3] = {250, 248, 242};
  static const float high[3] = {200, 40, 20}, low[3] = {20, 70, 170};
  float pressure = spot.kind == clap_Spot_air ? spot.air : 0;
  float share = tanhf(12 * fabsf(pressure));
  for (int color = 0; color < 3; color++) {
    float air = still[color] + share * ((pressure > 0 ? high : low)[color] - still[color]);
    fputc(spot.kind == clap_Spot_stone ? stone[color] : air, file);
  }
}

// Draws the theater without the wall, above the one with it.
static void save_picture(const clap_Study *study, const char *path) {
  enum { PIXEL_MM = 33, WIDTH = 1200, HEIGHT = 420, TOP_MM = 13000 };
  FILE *file = create(path);
  fprintf(file, "P6\n%d %d\n255\n", WIDTH, 2 * HEIGHT);
  for (clap_Staging staging = 0; staging < 2; staging++) {
    for (int y = 0; y < HEIGHT; y++) {
      for (int x = 0; x < WIDTH; x++) {
        clap_Point point = {.x_mm = x * PIXEL_MM, .y_mm = TOP_MM - y * PIXEL_MM};
        put_pixel(file, clap_Study_spot(study, &point, staging));
      }
    }
  }
  finish(file, path);
}

// ---- The voice ----

static _Noreturn void reject(const char *path, const char *reason) {
  fprintf(stderr, "theater: %s %s\n", path, reason);
  exit(1);
}

static void read_exactly(FILE *file, const char *path, void *bytes, size_t size) {
  if (fread(bytes, 1, size, file) == size) return;
  if (ferror(file)) fail_on(path);
  reject(path, "ends too soon");
}

static uint32_t little_endian(const uint8_t *bytes, int size) {
  uint32_t number = 0;
  for (int i = 0; i < size; i++) number |= (uint32_t)bytes[i] << 8 * i;
  return number;
}

// Returns a recording whose samples are from -1 to 1. The caller frees them.
static clap_Recording load_wav(const char *path) {
  enum { PLAIN = 1, EXTENDED = 0xFFFE };
  FILE *file = fopen(path, "rb");
  if (!file) fail_on(path);

  uint8_t head[12], format[26] = {0};
  read_exactly(file, path, head, 12);
  if (memcmp(head, "RIFF", 4) || memcmp(head + 8, "WAVE", 4)) reject(path, "isn't a WAV file");

  // Any chunks may come before the samples. Each has a name and a size, and is padded to be even.
  uint64_t size;
  for (;;) {
    read_exactly(file, path, head, 8);
    size = little_endian(head + 4, 4);
    if (memcmp(head, "data", 4) == 0) break;

    size_t kept = memcmp(head, "fmt ", 4) ? 0 : size < sizeof format ? size : sizeof format;
    read_exactly(file, path, format, kept);
    if (fseek(file, size + size % 2 - kept, SEEK_CUR) != 0) fail_on(path);
  }

  uint32_t encoding = little_endian(format + (little_endian(format, 2) == EXTENDED ? 24 : 0), 2);
  uint32_t channels = little_endian(format + 2, 2), bits = little_endian(format + 14, 2);
  if (encoding != PLAIN || channels != 1 || bits != 16) reject(path, "isn't 16-bit mono");

  size_t count = size / 2;
  float *samples = calloc(count, sizeof(float));
  if (!samples && count > 0) fail_on(path);
  for (size_t i = 0; i < count; i++) {
    read_exactly(file, path, head, 2);
    samples[i] = (int16_t)little_endian(head, 2) / 32768.0f;
  }
  fclose(file);
  return (clap_Recording){.samples = {samples, count}, .rate = little_endian(format + 4, 4)};
}

// A study that hasn't been run refuses any recording. If that's only because it's too early, the
// refusal names the tick to wait for.
static int64_t first_tick_to_play(const clap_Study *study, const clap_Recording *voice) {
  clap_F32ListOrProblem played =
    clap_Study_play(study, 0, clap_Staging_with_wall, clap_Spreading_on_site, voice);
  if (played.failed.kind != clap_Problem_too_early) refuse(&played.failed);
  return played.failed.too_early;
}

// All of the files have one gain, which is set by the loudest sample in any of them.
static void save_voices(const clap_Study *study, const clap_Recording *voice) {
  clap_F32List heard[SEATS][2];
  float loudest = 0;
  for (int seat = 0; seat < SEATS; seat++) {
    for (clap_Staging staging = 0; staging < 2; staging++) {
      clap_F32ListOrProblem played =
        clap_Study_play(study, seat, staging, clap_Spreading_on_site, voice);
      if (played.kind == clap_F32ListOrProblem_failed) refuse(&played.failed);
      clap_F32List sound = heard[seat][staging] = played.ok;
      for (size_t i = 0; i < sound.size; i++) loudest = fmaxf(loudest, fabsf(sound.data[i]));
    }
  }

  float gain = loudest > 0 ? 0.9f / loudest : 1;
  for (int seat = 0; seat < SEATS; seat++) {
    for (clap_Staging staging = 0; staging < 2; staging++) {
      clap_F32List *sound = &heard[seat][staging];
      clap_F32Slice samples = {sound->data, sound->size};
      save_wav("voice-", seat, staging, samples, voice->rate, gain);
      clap_drop_F32List(sound);
    }
  }

  clap_Band band = clap_Study_band(study);
  printf("The voice is played on site, from %.0f to %.0f Hz, with a gain of %+.1f dB\n",
         band.lowest_hz, band.highest_hz, 20 * log10(gain));
}

// ---- The command ----

static bool is_wav_name(const char *word) {
  const char *extension = strrchr(word, '.');
  return extension && strcasecmp(extension, ".wav") == 0;
}

static int64_t number_from(const char *word) {
  char *end;
  int64_t number = strtoll(word, &end, 10);
  if (end != word && *end == '\0') return number;
  fputs("Usage: theater [CELL_MM [PITCH_HZ]] [VOICE.wav]\n", stderr);
  exit(2);
}

int main(int count, char **words) {
  bool has_voice = count > 3 || (count > 1 && is_wav_name(words[count - 1]));
  clap_Recording voice = has_voice ? load_wav(words[--count]) : (clap_Recording){0};

  clap_Settings settings = {.cell_mm = 25, .max_cells = 100000000};
  if (count > 1) settings.cell_mm = number_from(words[1]);

  clap_IntOrProblem highest = clap_highest_pitch(settings.cell_mm);
  if (highest.kind == clap_IntOrProblem_failed) refuse(&highest.failed);
  settings.pitch_hz = count > 2 ? number_from(words[2]) : highest.ok;

  // Cells under 8 mm would blur the echoes at their highest pitch, so it's lowered unless it was
  // asked for.
  clap_Study study = begin(&settings);
  highest = clap_Study_highest_pitch_to_compare(&study);
  if (highest.kind == clap_IntOrProblem_failed) refuse(&highest.failed);
  if (count <= 2 && settings.pitch_hz > highest.ok) {
    settings.pitch_hz = highest.ok;
    clap_drop_Study(&study);
    study = begin(&settings);
  }

  bool has_echoes = settings.pitch_hz <= highest.ok;
  if (!has_echoes) fprintf(stderr, "theater: echoes need %d Hz or less\n", (int)highest.ok);

  int64_t voice_tick = has_voice ? first_tick_to_play(&study, &voice) : 0;
  advance_to(&study, PICTURE_AT_MS);
  save_picture(&study, "wave.ppm");
  advance_to(&study, LISTEN_MS);

  printf("A clap at %d Hz, on cells of %d mm\n", (int)settings.pitch_hz, (int)settings.cell_mm);
  for (int seat = 0; seat < SEATS; seat++) {
    printf("Row %d\n", seat_rows[seat]);
    if (has_echoes) print_echoes(&study, seat);
    print_change(&study, seat);
    save_sound(&study, seat, clap_Staging_without_wall);
    save_sound(&study, seat, clap_Staging_with_wall);
  }

  if (has_voice) {
    if (clap_Study_ticks(&study) < voice_tick) advance_to_tick(&study, voice_tick);
    save_voices(&study, &voice);
    free((void *)voice.samples.data);
  }
  clap_drop_Study(&study);
}
