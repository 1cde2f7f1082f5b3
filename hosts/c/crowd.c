// Plays a full screen of letters through every kind of cue, checks each beat, and times it.
//
//   crowd           lets them fall into a pile
//   crowd held      holds each one in its place until they melt
//   crowd snapped   snaps the letters home from the pile, and later their pieces and their lump
#include <math.h>
#include <stdio.h>
#include "checks.h"
#include "letters.h"

enum { WIDTH = 1920, HEIGHT = 1080, COLUMNS = 20, ROWS = 8, LETTERS = COLUMNS * ROWS, BEATS = 40 };
enum { FIRM, BRITTLE, MELTED };

static bool is_snap_beat(int beat) { return beat == 2 || beat == 19 || beat == 32; }

static jelly_Show make_show(bool is_held, bool is_snapped) {
  static jelly_Vec2F64 corners[LETTERS][MAX_CORNERS];
  static jelly_Outline outlines[LETTERS];
  static jelly_Cue cues[2 * LETTERS + BEATS];
  size_t count = 0;
  for (int i = 0; i < LETTERS; i++) {
    double x = 10 + i % COLUMNS * 95 + i * 7 % 13, y = 100 + i / COLUMNS * 122;
    outlines[i] = letter("JELLYBEAT"[i % 9], x, y, 110, corners[i]);
    jelly_Action inflate = {.kind = jelly_Action_inflate, .inflate = 1.5};
    cues[count++] = (jelly_Cue){8 + i * 0.025, 1, {true, i}, inflate};
    if (is_held) cues[count++] = (jelly_Cue){0, 20, {true, i}, {.kind = jelly_Action_hold}};
  }

  jelly_Action squash = {.kind = jelly_Action_squash, .squash = {{0, 1}, 0.8}};
  for (int beat = 4; beat < 8; beat++) cues[count++] = (jelly_Cue){beat, 1, .action = squash};
  cues[count++] = (jelly_Cue){16, 0, .action = {jelly_Action_become, .become = BRITTLE}};
  cues[count++] = (jelly_Cue){16, 1, .action = {jelly_Action_pinch, .pinch = {1, 0}}};
  cues[count++] = (jelly_Cue){20, 0, .action = {jelly_Action_become, .become = MELTED}};
  cues[count++] = (jelly_Cue){34, 0, .action = {jelly_Action_become, .become = BRITTLE}};
  cues[count++] = (jelly_Cue){34, 2, .action = {jelly_Action_pinch, .pinch = {0, 1}}};

  jelly_Action snap = {.kind = jelly_Action_hold, .hold = {.snap = true}};
  for (int beat = 0; is_snapped && beat < BEATS; beat++) {
    if (is_snap_beat(beat)) cues[count++] = (jelly_Cue){beat, 2, .action = snap};
  }

  int64_t melted = MELTED;
  jelly_Material materials[] = {
    [FIRM] = {.stiffness = 0.6, .damping = 0.2, .friction = 0.3},
    [BRITTLE] = {.stiffness = 0.6, .damping = 0.2, .friction = 0.3, .neck_width = 6},
    [MELTED] = {.stiffness = 0.3, .damping = 0.2, .fuses_with = {&melted, 1, 0}, .fuse_ticks = 30},
  };
  jelly_Score score = {
    .stage = {.width = WIDTH, .height = HEIGHT, .spacing = 6, .gravity = {0, 500}},
    .beats_per_minute = 120,
    .beats = BEATS,
    .materials = {materials, 3, 0},
    .outlines = {outlines, LETTERS, 0},
    .cues = {cues, count, 0},
  };
  jelly_ShowOrBadScore made = jelly_Show_new(&score, jelly_ticks_per_second / 2);
  check(made.kind == jelly_ShowOrBadScore_ok, "the score was refused");
  return made.ok;
}

typedef struct {
  size_t bodies, points, off_stage, sunk;
  int64_t rest_area;
  double area;
  double least, most;  // Of each body's enclosed area, as a share of its resting area.
} Survey;

static Survey survey(const jelly_Show *show) {
  jelly_BlobList blobs = jelly_Show_blobs(show);
  Survey found = {.bodies = blobs.size, .least = INFINITY};
  for (size_t b = 0; b < blobs.size; b++) {
    jelly_Vec2F64List ring = blobs.data[b].points;
    found.rest_area += blobs.data[b].rest_area;
    found.points += ring.size;
    double area = 0;
    for (size_t i = 0, j = ring.size - 1; i < ring.size; j = i++) {
      jelly_Vec2F64 p = ring.data[i];
      area += (ring.data[j].x * p.y - p.x * ring.data[j].y) / 2;
      found.off_stage += !(p.x >= 0 && p.x <= WIDTH && p.y >= 0 && p.y <= HEIGHT);
      for (size_t other = 0; other < blobs.size; other++) {
        found.sunk += other != b && depth_in(blobs.data[other].points, p) > 6;
      }
    }
    found.area += area;
    found.least = fmin(found.least, area / blobs.data[b].rest_area);
    found.most = fmax(found.most, area / blobs.data[b].rest_area);
  }
  jelly_drop_BlobList(&blobs);
  return found;
}

// The furthest that any point is from where it was drawn. No body may have split or fused.
static double furthest_from(jelly_BlobList drawn, const jelly_Show *show) {
  jelly_BlobList blobs = jelly_Show_blobs(show);
  double furthest = 0;
  for (size_t b = 0; b < blobs.size; b++) {
    for (size_t i = 0; i < blobs.data[b].points.size; i++) {
      jelly_Vec2F64 p = blobs.data[b].points.data[i], q = drawn.data[b].points.data[i];
      furthest = fmax(furthest, hypot(p.x - q.x, p.y - q.y));
    }
  }
  jelly_drop_BlobList(&blobs);
  return furthest;
}

int main(int argc, char **argv) {
  bool is_held = argc > 1 && strcmp(argv[1], "held") == 0;
  bool is_snapped = argc > 1 && strcmp(argv[1], "snapped") == 0;
  jelly_Show show = make_show(is_held, is_snapped);
  jelly_BlobList drawn = jelly_Show_blobs(&show);
  int64_t rest_area = survey(&show).rest_area;
  for (int beat = 1; beat <= BEATS; beat++) {
    double ms = timed_seek(&show, beat) / 30;
    Survey now = survey(&show);
    printf("beat %2d: %3zu bodies, %5zu points, area %.3f (%.2f to %.2f), %.1f ms a frame at 60 Hz\n",
           beat, now.bodies, now.points, now.area / rest_area, now.least, now.most, ms);

    bool is_inflated = beat > 8 && beat <= 13;
    check(now.rest_area == rest_area, "the total resting area has changed");
    check(is_inflated || fabs(now.area / rest_area - 1) < 0.03, "the enclosed area is 3% off");

    // The smallest pieces give way under the pile, until they've fused.
    bool is_in_pieces = beat >= 19 && beat <= 21;
    check(now.least > (is_in_pieces ? 0.65 : 0.9), "a body has been crushed");
    check(now.most < (is_inflated ? 1.55 : 1.1), "a body has swollen");
    check(now.off_stage == 0, "a point has left the stage");
    check(now.sunk == 0, "a point is over a spacing deep in another body");
    check(beat > 16 || now.bodies == LETTERS, "a firm letter has split or fused");
    bool is_home = (is_held && beat == 16) || (is_snapped && beat == 4);
    check(!is_home || furthest_from(drawn, &show) < 6, "a held letter isn't home");
    check(beat != 20 || now.bodies > LETTERS * 19 / 10, "too few letters were pinched in two");
    check(beat != 34 || now.bodies == 1, "the melted pieces haven't all fused");

    if (is_snapped && is_snap_beat(beat)) {
      double next_tick = beat + 2.0 / jelly_ticks_per_second;
      printf("The tick of the snap: %.0f ms\n", timed_seek(&show, next_tick));
      check(survey(&show).sunk == 0, "a body has snapped into another");
      check(beat != 2 || furthest_from(drawn, &show) < 18, "a letter hasn't snapped home");
    }
  }

  printf("Seeking back to just before a saved moment: %.0f ms\n", timed_seek(&show, 14.98));
  jelly_drop_BlobList(&drawn);
  jelly_drop_Show(&show);
}
