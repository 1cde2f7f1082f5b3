// Tests scores that are too large to play without optimizing. A beat is a second.
#include "checks.h"
#include "scores.h"

static double tick_after(double beat) { return beat + 1.0 / jelly_ticks_per_second; }

// The furthest that a body's center is from where it was drawn. None may have split or fused.
static double furthest_from_home(const jelly_Show *show) {
  jelly_BlobList blobs = jelly_Show_blobs(show);
  double furthest = 0;
  for (size_t b = 0; b < blobs.size; b++) {
    jelly_Vec2F64 now = center_of(blobs.data[b].points), home = center_of(outlines[b].corners);
    furthest = fmax(furthest, hypot(now.x - home.x, now.y - home.y));
  }
  jelly_drop_BlobList(&blobs);
  return furthest;
}

// Checks that jelly is solid from beat 2 to beat 5, on every fourth tick. A body that's amiss twice
// running counts as having been so in between, and for the three ticks on each side.
static void check_heap(void) {
  enum { STRIDE = 4 };
  int ticks_off_size[MAX_OUTLINES] = {0}, ticks_sunk[MAX_OUTLINES] = {0};
  jelly_Show show = begin(score, SAVE_EVERY);
  for (int tick = 2 * jelly_ticks_per_second; tick <= 5 * jelly_ticks_per_second; tick += STRIDE) {
    timed_seek(&show, (double)tick / jelly_ticks_per_second);
    jelly_BlobList blobs = jelly_Show_blobs(&show);
    bool is_sunk[blobs.size];
    find_sunk(blobs, score.stage.spacing, is_sunk);
    for (size_t b = 0; b < blobs.size; b++) {
      double error = fabs(area_of(blobs.data[b].points) / blobs.data[b].rest_area - 1);
      ticks_off_size[b] = error > 0.1 ? ticks_off_size[b] + STRIDE : 0;
      ticks_sunk[b] = is_sunk[b] ? ticks_sunk[b] + STRIDE : 0;
      check(ticks_off_size[b] + STRIDE <= jelly_ticks_per_second / 3, "a heap has crushed a body");
      check(ticks_sunk[b] + STRIDE <= jelly_ticks_per_second / 4, "a body has sunk in a heap");
    }
    jelly_drop_BlobList(&blobs);
  }
  jelly_drop_Show(&show);
}

static void test_a_stack_of_squares_stays_solid(void) {
  clear_score(262, 1080, 6, 700);
  for (int i = 0; i < 400; i++) add_square(2 + i % 10 * 26, 1055 - i / 10 * 26, 24);
  check_heap();
}

static void test_a_heap_of_small_letters_stays_solid(void) {
  clear_score(332, 1080, 3, 500);
  for (int i = 0; i < 144; i++) add_letter(10 + i % 8 * 39, 10 + i / 8 * 59, 52);
  check_heap();
}

static void test_a_stretched_screen_snaps_home(void) {
  fill_screen();
  add_cue((jelly_Cue){2.8, 1, .action = {jelly_Action_squash, .squash = {{0, 1}, 1.3}}});
  add_cue((jelly_Cue){3, 20, .action = {jelly_Action_hold, .hold = {.snap = true}}});
  jelly_Show show = begin(score, SAVE_EVERY);
  timed_seek(&show, tick_after(3));
  check(furthest_from_home(&show) <= 30, "a stretched letter has landed out of order");
  timed_seek(&show, 6);
  check(furthest_from_home(&show) <= 6, "a letter isn't home after its stretch");
  jelly_drop_Show(&show);
}

// Snaps each outline's center to the next of some spots, in turn.
static void snap_to(const jelly_Vec2F64 *spots, size_t count, double beat) {
  for (size_t i = 0; i < score.outlines.size; i++) {
    jelly_Vec2F64 from = center_of(outlines[i].corners), to = spots[i % count];
    jelly_Hold snap = {.shift = {to.x - from.x, to.y - from.y}, .snap = true};
    add_cue((jelly_Cue){beat, 2, {true, i}, {jelly_Action_hold, .hold = snap}});
  }
}

static void pinch_in_two(void) {
  materials[0].neck_width = 6;
  add_cue((jelly_Cue){0, 1, .action = {jelly_Action_pinch, .pinch = {1, 0}}});
}

// Plays the first tick of a snap, and then seeks back to it. It returns the least time that it took.
static double time_snap(double beat) {
  jelly_Show show = begin(score, SAVE_EVERY);
  timed_seek(&show, beat);
  double least = timed_seek(&show, tick_after(beat));
  jelly_BlobList played = jelly_Show_blobs(&show);
  for (int again = 0; again < 2; again++) {
    timed_seek(&show, beat + 0.1);
    timed_seek(&show, beat);
    least = fmin(least, timed_seek(&show, tick_after(beat)));
  }

  check(shows_exactly(&show, played), "seeking to a snap gives other outlines");
  jelly_drop_BlobList(&played);
  jelly_drop_Show(&show);
  return least;
}

// That's a tenth of a second, on a machine where snapping the full screen home takes 6 ms.
static double longest_snap_allowed(void) {
  fill_screen();
  add_cue((jelly_Cue){3, 2, .action = {jelly_Action_hold, .hold = {.snap = true}}});
  return time_snap(3) * 100 / 6;
}

static const jelly_Vec2F64 middle = {960, 540};

static void test_a_screen_snaps_to_one_spot_quickly(double limit) {
  for (int is_pinched = 0; is_pinched <= 1; is_pinched++) {
    fill_screen();
    if (is_pinched) pinch_in_two();
    snap_to(&middle, 1, 3);
    double ms = time_snap(3);
    printf("Snapping the screen to one spot: %.0f ms, of %.0f allowed\n", ms, limit);
    check(ms < limit, "a snap to one spot has stalled the show");
  }
}

// The same numbers on every run, from 0 to 1.
static double draw(void) {
  static uint64_t state = 1;
  state = state * 6364136223846793005u + 1442695040888963407u;
  return (state >> 11) * 0x1p-53;
}

// The spots are anywhere on the stage, and the letters may be in pieces, or swollen.
static void test_any_crowds_snap_quickly(double limit) {
  for (size_t count = 1; count <= 32; count *= 2) {
    for (int kind = 0; kind < 3; kind++) {
      jelly_Vec2F64 spots[32];
      for (size_t i = 0; i < count; i++) spots[i] = (jelly_Vec2F64){1920 * draw(), 1080 * draw()};
      fill_screen();
      if (kind == 1) pinch_in_two();
      if (kind == 2) add_cue((jelly_Cue){0.8, 1, .action = {jelly_Action_inflate, .inflate = 2}});
      snap_to(spots, count, 1);
      double ms = time_snap(1);
      if (ms >= limit) fprintf(stderr, "%zu crowds of kind %d took %.0f ms\n", count, kind, ms);
      check(ms < limit, "a snap into crowds has stalled the show");
    }
  }
}

static void test_a_word_snaps_to_one_spot_whole(void) {
  clear_score(1920, 1080, 6, 0);
  for (int i = 0; i < 5; i++) add_letter(110 + 84 * i, 120, 120);
  snap_to(&middle, 1, 3);
  jelly_Show show = begin(score, SAVE_EVERY);
  timed_seek(&show, tick_after(3));
  jelly_BlobList blobs = jelly_Show_blobs(&show);
  for (size_t b = 0; b < blobs.size; b++) {
    jelly_Vec2F64 center = center_of(blobs.data[b].points);
    check(hypot(center.x - middle.x, center.y - middle.y) <= 200, "a letter of a word hasn't landed");
  }
  jelly_drop_BlobList(&blobs);
  jelly_drop_Show(&show);
}

int main(void) {
  double limit = longest_snap_allowed();
  test_a_word_snaps_to_one_spot_whole();
  test_any_crowds_snap_quickly(limit);
  test_a_screen_snaps_to_one_spot_quickly(limit);
  test_a_stack_of_squares_stays_solid();
  test_a_heap_of_small_letters_stays_solid();
  test_a_stretched_screen_snaps_home();
}
