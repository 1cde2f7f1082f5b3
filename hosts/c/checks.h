// What the programs that check a full screen have in common.
#include <math.h>
#include <stdio.h>
#include <stdlib.h>
#include <time.h>
#include "jelly.h"

static inline void check(bool is_true, const char *problem) {
  if (is_true) return;
  fprintf(stderr, "Failed: %s.\n", problem);
  exit(1);
}

// How far a point is inside an outline, which is 0 if it's outside.
static inline double depth_in(jelly_Vec2F64List ring, jelly_Vec2F64 p) {
  bool is_inside = false;
  for (size_t i = 0, j = ring.size - 1; i < ring.size; j = i++) {
    jelly_Vec2F64 a = ring.data[i], b = ring.data[j];
    if ((a.y < p.y) != (b.y < p.y)) is_inside ^= p.x < a.x + (b.x - a.x) * (p.y - a.y) / (b.y - a.y);
  }
  if (!is_inside) return 0;

  double depth = INFINITY;
  for (size_t i = 0; i < ring.size; i++) {
    depth = fmin(depth, hypot(ring.data[i].x - p.x, ring.data[i].y - p.y));
  }
  return depth;
}

// Goes to a beat, and returns how many milliseconds that took.
static inline double timed_seek(jelly_Show *show, double beat) {
  clock_t start = clock();
  check(jelly_Show_seek(show, beat).kind == jelly_NothingOrBadBeat_ok, "a beat was refused");
  return 1000.0 * (clock() - start) / CLOCKS_PER_SEC;
}
