// Tests the built library through its C header.
#include <stdio.h>
#include <stdlib.h>
#include <string.h>

#include "clap.h"

#define EXPECT(condition)                                              \
  do {                                                                 \
    if (!(condition)) {                                                \
      fprintf(stderr, "%s:%d: %s\n", __FILE__, __LINE__, #condition);  \
      exit(1);                                                         \
    }                                                                  \
  } while (0)

static bool is_explained_as(const clap_Problem *problem, const char *expected) {
  clap_Text text = clap_explain(problem);
  bool is_same = text.size == strlen(expected) && memcmp(text.data, expected, text.size) == 0;
  clap_drop_Text(&text);
  return is_same;
}

static void test_highest_pitch(void) {
  clap_IntOrProblem pitch = clap_highest_pitch(25);
  EXPECT(pitch.kind == clap_IntOrProblem_ok && pitch.ok == 686);

  pitch = clap_highest_pitch(0);
  EXPECT(pitch.kind == clap_IntOrProblem_failed);
  EXPECT(is_explained_as(&pitch.failed, "a cell must be from 1 to 17150 mm wide"));
}

int main(void) {
  test_highest_pitch();
  puts("The C tests passed.");
}
