// Builds large scores, one at a time.
#include "letters.h"

enum { MAX_OUTLINES = 400, MAX_CUES = 400, MAX_MATERIALS = 3, SCREEN_LETTERS = 160 };
enum { SAVE_EVERY = jelly_ticks_per_second / 2 };

// The score that the next show is made from, and the lists that it borrows.
static jelly_Score score;
static jelly_Material materials[MAX_MATERIALS];
static jelly_Vec2F64 corners[MAX_OUTLINES][MAX_CORNERS];
static jelly_Outline outlines[MAX_OUTLINES];
static jelly_Cue cues[MAX_CUES];

// Starts an empty score, in which a beat is a second.
static inline void clear_score(double width, double height, double spacing, double gravity) {
  materials[0] = (jelly_Material){.stiffness = 0.5, .damping = 0.1, .friction = 0.5};
  score = (jelly_Score){
    .stage = {.width = width, .height = height, .spacing = spacing, .gravity = {0, gravity}},
    .beats_per_minute = 60,
    .beats = 24,
    .materials = {materials, 1, 0},
    .outlines = {outlines, 0, 0},
    .cues = {cues, 0, 0},
  };
}

static inline void add_letter(double x, double y, double height) {
  size_t i = score.outlines.size++;
  outlines[i] = letter("JELLYBEAT"[i % 9], x, y, height, corners[i]);
}

static inline void add_square(double x, double y, double side) {
  size_t i = score.outlines.size++;
  jelly_Vec2F64 square[] = {{x, y}, {x + side, y}, {x + side, y + side}, {x, y + side}};
  memcpy(corners[i], square, sizeof square);
  outlines[i] = (jelly_Outline){.corners = {corners[i], 4, 0}};
}

static inline void add_cue(jelly_Cue cue) { cues[score.cues.size++] = cue; }

// Starts a score with a full screen of firm letters, which have 12,000 points in all.
static inline void fill_screen(void) {
  clear_score(1920, 1080, 6, 500);
  materials[0] = (jelly_Material){.stiffness = 0.6, .damping = 0.2, .friction = 0.3};
  for (int i = 0; i < SCREEN_LETTERS; i++) {
    add_letter(10 + i % 20 * 95 + i * 7 % 13, 100 + i / 20 * 122, 110);
  }
}
