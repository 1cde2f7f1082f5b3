// Plays shows and measures their outlines, for the programs that test the library.
#include <math.h>
#include <stdio.h>
#include <stdlib.h>
#include <string.h>
#include <time.h>
#include "jelly.h"

static inline void check(bool is_true, const char *problem) {
  if (is_true) return;
  fprintf(stderr, "Failed: %s.\n", problem);
  exit(1);
}

static inline jelly_Show begin(jelly_Score score, int64_t save_every) {
  jelly_ShowOrBadScore made = jelly_Show_new(&score, save_every);
  check(made.kind == jelly_ShowOrBadScore_ok, "the score was refused");
  return made.ok;
}

// Goes to a beat, and returns how many milliseconds that took.
static inline double timed_seek(jelly_Show *show, double beat) {
  clock_t start = clock();
  check(jelly_Show_seek(show, beat).kind == jelly_NothingOrBadBeat_ok, "a beat was refused");
  return 1000.0 * (clock() - start) / CLOCKS_PER_SEC;
}

// Whether a show has these outlines, bit for bit.
static inline bool shows_exactly(const jelly_Show *show, jelly_BlobList expected) {
  jelly_BlobList blobs = jelly_Show_blobs(show);
  bool is_same = blobs.size == expected.size;
  for (size_t b = 0; is_same && b < blobs.size; b++) {
    jelly_Vec2F64List p = blobs.data[b].points, q = expected.data[b].points;
    is_same = p.size == q.size && memcmp(p.data, q.data, p.size * sizeof *p.data) == 0;
  }
  jelly_drop_BlobList(&blobs);
  return is_same;
}

static inline double area_of(jelly_Vec2F64List ring) {
  double twice = 0;
  for (size_t i = 0, j = ring.size - 1; i < ring.size; j = i++) {
    twice += ring.data[j].x * ring.data[i].y - ring.data[i].x * ring.data[j].y;
  }
  return twice / 2;
}

static inline jelly_Vec2F64 center_of(jelly_Vec2F64List ring) {
  double twice = 0, x = 0, y = 0;
  for (size_t i = 0, j = ring.size - 1; i < ring.size; j = i++) {
    jelly_Vec2F64 a = ring.data[j], b = ring.data[i];
    double cross = a.x * b.y - b.x * a.y;
    twice += cross;
    x += (a.x + b.x) * cross;
    y += (a.y + b.y) * cross;
  }
  return (jelly_Vec2F64){x / (3 * twice), y / (3 * twice)};
}

// How far a point is inside an outline, which is 0 if it's outside.
static inline double depth_in(jelly_Vec2F64List ring, jelly_Vec2F64 p) {
  bool is_inside = false;
  for (size_t i = 0, j = ring.size - 1; i < ring.size; j = i++) {
    jelly_Vec2F64 a = ring.data[i], b = ring.data[j];
    if ((a.y < p.y) != (b.y < p.y)) is_inside ^= p.x < a.x + (b.x - a.x) * (p.y - a.y) / (b.y - a.y);
  }
  if (!is_inside) return 0;

  double depth = INFINITY;
  for (size_t i = 0; i < ring.size; i++) {
    depth = fmin(depth, hypot(ring.data[i].x - p.x, ring.data[i].y - p.y));
  }
  return depth;
}

// Marks each body that has a point over a spacing deep in another, and returns whether any has.
static inline bool find_sunk(jelly_BlobList blobs, double spacing, bool *is_sunk) {
  bool is_any_sunk = false;
  memset(is_sunk, 0, blobs.size * sizeof *is_sunk);
  for (size_t other = 0; other < blobs.size; other++) {
    jelly_Vec2F64List around = blobs.data[other].points;
    jelly_Vec2F64 low = around.data[0], high = low;
    for (size_t i = 0; i < around.size; i++) {
      low = (jelly_Vec2F64){fmin(low.x, around.data[i].x), fmin(low.y, around.data[i].y)};
      high = (jelly_Vec2F64){fmax(high.x, around.data[i].x), fmax(high.y, around.data[i].y)};
    }

    for (size_t b = 0; b < blobs.size; b++) {
      for (size_t i = 0; b != other && i < blobs.data[b].points.size; i++) {
        jelly_Vec2F64 p = blobs.data[b].points.data[i];
        if (p.x < low.x || p.x > high.x || p.y < low.y || p.y > high.y) continue;
        if (depth_in(around, p) > spacing) is_any_sunk = is_sunk[b] = true;
      }
    }
  }
  return is_any_sunk;
}
