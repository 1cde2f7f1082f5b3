// Plays a full screen of letters through every kind of cue, checks each beat, and times it.
//
//   full_show           lets them fall into a pile
//   full_show held      holds each one in its place until they melt
//   full_show snapped   snaps the letters home from the pile, and later their pieces and their lump
#include "checks.h"
#include "scores.h"

enum { BEATS = 40 };
enum { FIRM, BRITTLE, MELTED };

static bool is_snap_beat(int beat) { return beat == 2 || beat == 19 || beat == 32; }

static void write_score(bool is_held, bool is_snapped) {
  fill_screen();
  score.beats_per_minute = 120;
  score.beats = BEATS;

  static int64_t melted = MELTED;
  materials[BRITTLE] = materials[FIRM];
  materials[BRITTLE].neck_width = 6;
  materials[MELTED] = (jelly_Material){
    .stiffness = 0.3, .damping = 0.2, .fuses_with = {&melted, 1, 0}, .fuse_ticks = 30,
  };
  score.materials.size = 3;

  for (int i = 0; i < SCREEN_LETTERS; i++) {
    add_cue((jelly_Cue){8 + i * 0.025, 1, {true, i}, {jelly_Action_inflate, .inflate = 1.5}});
    if (is_held) add_cue((jelly_Cue){0, 20, {true, i}, {.kind = jelly_Action_hold}});
  }

  jelly_Action squash = {.kind = jelly_Action_squash, .squash = {{0, 1}, 0.8}};
  for (int beat = 4; beat < 8; beat++) add_cue((jelly_Cue){beat, 1, .action = squash});
  add_cue((jelly_Cue){16, 0, .action = {jelly_Action_become, .become = BRITTLE}});
  add_cue((jelly_Cue){16, 1, .action = {jelly_Action_pinch, .pinch = {1, 0}}});
  add_cue((jelly_Cue){20, 0, .action = {jelly_Action_become, .become = MELTED}});
  add_cue((jelly_Cue){34, 0, .action = {jelly_Action_become, .become = BRITTLE}});
  add_cue((jelly_Cue){34, 2, .action = {jelly_Action_pinch, .pinch = {0, 1}}});

  jelly_Action snap = {.kind = jelly_Action_hold, .hold = {.snap = true}};
  for (int beat = 0; is_snapped && beat < BEATS; beat++) {
    if (is_snap_beat(beat)) add_cue((jelly_Cue){beat, 2, .action = snap});
  }
}

typedef struct {
  size_t bodies, points, off_stage;
  bool is_any_sunk;
  int64_t rest_area;
  double area;
  double least, most;  // Of each body's enclosed area, as a share of its resting area.
} Survey;

static Survey survey(const jelly_Show *show) {
  jelly_BlobList blobs = jelly_Show_blobs(show);
  jelly_Stage stage = score.stage;
  Survey found = {.bodies = blobs.size, .least = INFINITY};
  bool is_sunk[blobs.size];
  found.is_any_sunk = find_sunk(blobs, stage.spacing, is_sunk);
  for (size_t b = 0; b < blobs.size; b++) {
    jelly_Vec2F64List ring = blobs.data[b].points;
    found.rest_area += blobs.data[b].rest_area;
    found.points += ring.size;
    for (size_t i = 0; i < ring.size; i++) {
      jelly_Vec2F64 p = ring.data[i];
      found.off_stage += !(p.x >= 0 && p.x <= stage.width && p.y >= 0 && p.y <= stage.height);
    }
    double area = area_of(ring);
    found.area += area;
    found.least = fmin(found.least, area / blobs.data[b].rest_area);
    found.most = fmax(found.most, area / blobs.data[b].rest_area);
  }
  jelly_drop_BlobList(&blobs);
  return found;
}

// The furthest that any point is from where it was drawn. No body may have split or fused.
static double furthest_from(jelly_BlobList drawn, const jelly_Show *show) {
  jelly_BlobList blobs = jelly_Show_blobs(show);
  double furthest = 0;
  for (size_t b = 0; b < blobs.size; b++) {
    for (size_t i = 0; i < blobs.data[b].points.size; i++) {
      jelly_Vec2F64 p = blobs.data[b].points.data[i], q = drawn.data[b].points.data[i];
      furthest = fmax(furthest, hypot(p.x - q.x, p.y - q.y));
    }
  }
  jelly_drop_BlobList(&blobs);
  return furthest;
}

int main(int argc, char **argv) {
  bool is_held = argc > 1 && strcmp(argv[1], "held") == 0;
  bool is_snapped = argc > 1 && strcmp(argv[1], "snapped") == 0;
  write_score(is_held, is_snapped);
  jelly_Show show = begin(score, SAVE_EVERY);
  jelly_BlobList drawn = jelly_Show_blobs(&show);
  int64_t rest_area = survey(&show).rest_area;
  for (int beat = 1; beat <= BEATS; beat++) {
    double ms = timed_seek(&show, beat) / 30;
    Survey now = survey(&show);
    printf("beat %2d: %3zu bodies, %5zu points, area %.3f (%.2f to %.2f), %.1f ms a frame at 60 Hz\n",
           beat, now.bodies, now.points, now.area / rest_area, now.least, now.most, ms);

    bool is_inflated = beat > 8 && beat <= 13;
    check(now.rest_area == rest_area, "the total resting area has changed");
    check(is_inflated || fabs(now.area / rest_area - 1) < 0.03, "the enclosed area is 3% off");

    // The smallest pieces give way under the pile, until they've fused.
    bool is_in_pieces = beat >= 19 && beat <= 21;
    check(now.least > (is_in_pieces ? 0.65 : 0.9), "a body has been crushed");
    check(now.most < (is_inflated ? 1.55 : 1.1), "a body has swollen");
    check(now.off_stage == 0, "a point has left the stage");
    check(!now.is_any_sunk, "a point is over a spacing deep in another body");
    check(beat > 16 || now.bodies == SCREEN_LETTERS, "a firm letter has split or fused");
    bool is_home = (is_held && beat == 16) || (is_snapped && beat == 4);
    check(!is_home || furthest_from(drawn, &show) < 6, "a held letter isn't home");
    check(beat != 20 || now.bodies > SCREEN_LETTERS * 19 / 10, "too few letters were pinched in two");
    check(beat != 34 || now.bodies == 1, "the melted pieces haven't all fused");

    if (is_snapped && is_snap_beat(beat)) {
      double next_tick = beat + 2.0 / jelly_ticks_per_second;
      printf("The tick of the snap: %.0f ms\n", timed_seek(&show, next_tick));
      check(!survey(&show).is_any_sunk, "a body has snapped into another");
      check(beat != 2 || furthest_from(drawn, &show) < 18, "a letter hasn't snapped home");
    }
  }

  printf("Seeking back to just before a saved moment: %.0f ms\n", timed_seek(&show, 14.98));
  jelly_drop_BlobList(&drawn);
  jelly_drop_Show(&show);
}
