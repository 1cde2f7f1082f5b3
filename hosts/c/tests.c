// Tests the library as a C program sees it.
#include "checks.h"

#define LIST(array) {array, sizeof array / sizeof *array, 0}
#define BOX(x, y, w, h) {{x, y}, {x + w, y}, {x + w, y + h}, {x, y + h}}
#define EXPECT(condition) expect(condition, #condition, __LINE__)

enum { SAVE_EVERY = jelly_ticks_per_second };

static void expect(bool is_true, const char *condition, int line) {
  if (is_true) return;
  fprintf(stderr, "tests.c:%d: failed: %s\n", line, condition);
  exit(1);
}

static jelly_Vec2F64 lower_box[] = BOX(140, 230, 120, 60), upper_box[] = BOX(160, 100, 80, 50);
static jelly_Outline boxes[] = {{.corners = LIST(lower_box)}, {.corners = LIST(upper_box)}};
static jelly_Material plain[] = {{.stiffness = 0.5, .damping = 0.1, .friction = 0.5}};

// Two boxes, one above the other, which fall to the floor.
static jelly_Score falling_boxes(void) {
  return (jelly_Score){
    .stage = {.width = 400, .height = 300, .spacing = 6, .gravity = {0, 800}},
    .beats_per_minute = 120,
    .beats = 16,
    .materials = LIST(plain),
    .outlines = LIST(boxes),
  };
}

static void test_a_show_plays_to_its_end(void) {
  jelly_Show show = begin(falling_boxes(), SAVE_EVERY);
  while (jelly_Show_step(&show)) {}
  EXPECT(jelly_Show_tick(&show) == 8 * jelly_ticks_per_second);

  jelly_BlobList blobs = jelly_Show_blobs(&show);
  EXPECT(blobs.size == 2 && blobs.data[0].rest_area == 7200 && blobs.data[1].rest_area == 4000);
  double bottom = 0;
  for (size_t i = 0; i < blobs.data[0].points.size; i++) {
    bottom = fmax(bottom, blobs.data[0].points.data[i].y);
  }
  EXPECT(bottom == 300);

  jelly_drop_BlobList(&blobs);
  jelly_drop_Show(&show);
}

static void test_a_bad_score_is_refused(void) {
  jelly_Score score = falling_boxes();
  score.stage.height = 200;
  jelly_ShowOrBadScore made = jelly_Show_new(&score, SAVE_EVERY);
  EXPECT(made.kind == jelly_ShowOrBadScore_failed);
  EXPECT(made.failed.kind == jelly_BadScore_off_stage && made.failed.off_stage == 0);
}

static void test_seeking_gives_the_same_bits_as_playing(void) {
  jelly_Show played = begin(falling_boxes(), SAVE_EVERY), scrubbed = begin(falling_boxes(), SAVE_EVERY);
  for (int beat = 1; beat <= 16; beat++) {
    for (int tick = 0; tick < jelly_ticks_per_second / 2; tick++) jelly_Show_step(&played);
    jelly_BlobList blobs = jelly_Show_blobs(&played);
    timed_seek(&scrubbed, beat * 7 % 16 + 0.3);
    EXPECT(!shows_exactly(&scrubbed, blobs));
    timed_seek(&scrubbed, beat);
    EXPECT(shows_exactly(&scrubbed, blobs));
    jelly_drop_BlobList(&blobs);
  }
  jelly_drop_Show(&played);
  jelly_drop_Show(&scrubbed);
}

static void test_a_beat_outside_the_show_is_refused(void) {
  jelly_Show show = begin(falling_boxes(), SAVE_EVERY);
  double beats[] = {-1, 16.1, NAN, INFINITY};
  for (int i = 0; i < 4; i++) {
    EXPECT(jelly_Show_seek(&show, beats[i]).kind == jelly_NothingOrBadBeat_failed);
  }
  EXPECT(jelly_Show_tick(&show) == 0);
  jelly_drop_Show(&show);
}

static void test_the_boxes_hit_the_floor_and_then_each_other(void) {
  jelly_Show show = begin(falling_boxes(), SAVE_EVERY);
  timed_seek(&show, 1.2);
  jelly_ImpactList hits = jelly_Show_impacts(&show, 0);
  EXPECT(hits.size >= 2);

  jelly_Impact first = hits.data[0], last = hits.data[hits.size - 1];
  EXPECT(first.against.kind == jelly_Surface_wall && first.against.wall == jelly_Wall_bottom);
  EXPECT(last.body == 0 && last.against.kind == jelly_Surface_body && last.against.body == 1);
  EXPECT(first.tick < last.tick && first.strength > 0 && last.strength > 0);
  jelly_drop_ImpactList(&hits);
  jelly_drop_Show(&show);
}

static void test_a_hold_lifts_and_tilts_a_box_or_is_refused(void) {
  jelly_Action hold = {.kind = jelly_Action_hold, .hold = {.shift = {130, 0}, .tilt = 90}};
  jelly_Cue cues[] = {{.beat = 0, .beats = 16, .outline = {true, 1}, .action = hold}};
  jelly_Score score = falling_boxes();
  score.cues = (jelly_CueList)LIST(cues);
  jelly_Show show = begin(score, SAVE_EVERY);
  timed_seek(&show, 8);

  // The box's top left corner has gone around to the top right.
  jelly_BlobList blobs = jelly_Show_blobs(&show);
  jelly_Vec2F64 corner = blobs.data[1].points.data[0];
  EXPECT(hypot(corner.x - 355, corner.y - 85) < 1);
  jelly_drop_BlobList(&blobs);
  jelly_drop_Show(&show);

  cues[0].action.hold.shift.x = 201;
  jelly_ShowOrBadScore made = jelly_Show_new(&score, SAVE_EVERY);
  EXPECT(made.kind == jelly_ShowOrBadScore_failed);
  EXPECT(made.failed.kind == jelly_BadScore_cue && made.failed.cue == 0);
}

static double first_x_on_the_tick_after(jelly_Cue cue) {
  jelly_Score score = falling_boxes();
  score.cues = (jelly_CueList){&cue, 1, 0};
  jelly_Show show = begin(score, SAVE_EVERY);
  timed_seek(&show, cue.beat);
  EXPECT(jelly_Show_step(&show));

  jelly_BlobList blobs = jelly_Show_blobs(&show);
  double x = blobs.data[1].points.data[0].x;
  jelly_drop_BlobList(&blobs);
  jelly_drop_Show(&show);
  return x;
}

// The hold is written as it was before there was a switch, with its fields in order.
static void test_a_hold_only_snaps_if_that_is_set(void) {
  jelly_Cue cue = {8, 1, {true, 1}, {jelly_Action_hold, .hold = {{130, 0}, 90}}};
  EXPECT(first_x_on_the_tick_after(cue) < 200);

  cue.action.hold.snap = true;
  EXPECT(fabs(first_x_on_the_tick_after(cue) - 355) < 3);
}

int main(void) {
  test_a_show_plays_to_its_end();
  test_a_bad_score_is_refused();
  test_seeking_gives_the_same_bits_as_playing();
  test_a_beat_outside_the_show_is_refused();
  test_the_boxes_hit_the_floor_and_then_each_other();
  test_a_hold_lifts_and_tilts_a_box_or_is_refused();
  test_a_hold_only_snaps_if_that_is_set();
  puts("The C tests passed.");
}
