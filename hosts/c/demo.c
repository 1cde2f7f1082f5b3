// A short demo, which writes PPM pictures to standard output.
//
//   demo         plays the whole show, at 30 frames a second
//   demo BEAT    seeks to a beat, and draws just that frame
#include <math.h>
#include <stdio.h>
#include <stdlib.h>
#include "letters.h"

enum { WIDTH = 640, HEIGHT = 360, BPM = 120, BEATS = 32, FRAMES_PER_BEAT = 15, LETTERS = 5 };
enum { FIRM, MELTED };

static jelly_Cue cues[128];
static size_t cue_count;

// An outline of -1 means every body.
static void cue(double beat, double beats, int outline, jelly_Action action) {
  cues[cue_count++] = (jelly_Cue){beat, beats, {outline >= 0, outline}, action};
}

static jelly_Action squash(double factor) {
  return (jelly_Action){.kind = jelly_Action_squash, .squash = {.axis = {0, 1}, .factor = factor}};
}

static jelly_Action pull(double acceleration) {
  jelly_Pull middle = {.toward = {WIDTH / 2, HEIGHT - 60}, .acceleration = acceleration};
  return (jelly_Action){.kind = jelly_Action_pull, .pull = middle};
}

static void write_cues(void) {
  // The word is held until it melts. It bounces on the kick drum, and then a swell runs along it.
  cue(0, 15, -1, (jelly_Action){.kind = jelly_Action_hold});
  for (int beat = 2; beat < 8; beat++) cue(beat, 1, -1, squash(0.75));
  for (int i = 0; i < LETTERS; i++) {
    cue(8 + i * 0.75, 1.5, i, (jelly_Action){.kind = jelly_Action_inflate, .inflate = 1.6});
  }

  // The letters melt, huddle together and fuse.
  cue(13, 4, -1, pull(1100));
  cue(15, 0, -1, (jelly_Action){.kind = jelly_Action_become, .become = MELTED});
  for (int beat = 18; beat < 20; beat++) cue(beat, 0.9, -1, squash(0.75));

  // The lump sets, and is pinched into drops that dance.
  cue(20, 0, -1, (jelly_Action){.kind = jelly_Action_become, .become = FIRM});
  for (int i = 0; i < 4; i++) {
    cue(20 + 2 * i, 1, -1, (jelly_Action){.kind = jelly_Action_pinch, .pinch = {i % 2, 1 - i % 2}});
    cue(21 + 2 * i, 0.4, -1, pull(-2200));
  }
  for (int beat = 28; beat < BEATS; beat++) cue(beat, 0.8, -1, squash(0.7));
}

static jelly_ShowOrBadScore make_show(void) {
  jelly_Vec2F64 corners[LETTERS][MAX_CORNERS];
  jelly_Outline outlines[LETTERS];
  for (int i = 0; i < LETTERS; i++) {
    outlines[i] = letter("JELLY"[i], 45 + 118 * i, 220 - 12 * i, 120, corners[i]);
  }

  int64_t melted = MELTED;
  jelly_Material materials[] = {
    [FIRM] = {.stiffness = 0.45, .damping = 0.15, .friction = 0.6, .neck_width = 7},
    [MELTED] = {.stiffness = 0.15, .damping = 0.2, .friction = 0.1,
                .fuses_with = {&melted, 1, 0}, .fuse_ticks = 15},
  };

  write_cues();
  jelly_Score score = {
    .stage = {.width = WIDTH, .height = HEIGHT, .spacing = 6, .gravity = {0, 700}},
    .beats_per_minute = BPM,
    .beats = BEATS,
    .materials = {materials, 2, 0},
    .outlines = {outlines, LETTERS, 0},
    .cues = {cues, cue_count, 0},
  };
  return jelly_Show_new(&score, jelly_ticks_per_second / 2);
}

static unsigned char picture[HEIGHT][WIDTH][3];

static const double flavors[LETTERS][3] = {
  {255, 70, 110}, {255, 160, 40}, {250, 230, 70}, {80, 225, 120}, {90, 160, 255},
};

// Blends the flavors of the nearby points, so a fused body shows what it was made from.
static void shade(const jelly_Blob *blob, int x, int y, double flash) {
  double color[3] = {0}, total = 0, nearest = INFINITY;
  for (size_t i = 0; i < blob->points.size; i++) {
    double dx = blob->points.data[i].x - x, dy = blob->points.data[i].y - y;
    double squared = dx * dx + dy * dy, weight = 1 / ((squared + 200) * (squared + 200));
    for (int c = 0; c < 3; c++) color[c] += weight * flavors[blob->sources.data[i]][c];
    total += weight;
    nearest = fmin(nearest, squared);
  }

  double light = 0.72 + 0.28 * exp(-nearest / 120);
  for (int c = 0; c < 3; c++) picture[y][x][c] = color[c] / total * light * (1 - flash) + 255 * flash;
}

static void fill(const jelly_Blob *blob, double flash) {
  const jelly_Vec2F64 *points = blob->points.data;
  for (int y = 0; y < HEIGHT; y++) {
    bool flips[WIDTH + 1] = {0}, is_inside = false;
    for (size_t i = 0, j = blob->points.size - 1; i < blob->points.size; j = i++) {
      jelly_Vec2F64 a = points[i], b = points[j];
      if ((a.y < y + 0.5) == (b.y < y + 0.5)) continue;
      flips[lround(a.x + (b.x - a.x) * (y + 0.5 - a.y) / (b.y - a.y))] ^= 1;
    }
    for (int x = 0; x < WIDTH; x++) {
      is_inside ^= flips[x];
      if (is_inside) shade(blob, x, y, flash);
    }
  }
}

// A body flashes when it's hit, by how hard that was for its size.
static double flash_of(const jelly_Blob *blob, jelly_ImpactList impacts, int64_t now) {
  double flash = 0;
  for (size_t i = 0; i < impacts.size; i++) {
    jelly_Impact hit = impacts.data[i];
    bool is_other = hit.against.kind == jelly_Surface_body && hit.against.body == blob->id;
    if (hit.body != blob->id && !is_other) continue;
    flash += hit.strength / blob->rest_area / 700 * exp((hit.tick - now) / 8.0);
  }
  return fmin(flash, 0.7);
}

static bool draw(jelly_Show *show, double beat) {
  if (jelly_Show_seek(show, beat).kind != jelly_NothingOrBadBeat_ok) return false;

  int64_t now = jelly_Show_tick(show);
  jelly_BlobList blobs = jelly_Show_blobs(show);
  jelly_ImpactList impacts = jelly_Show_impacts(show, now - 40);
  memset(picture, 20, sizeof picture);
  for (size_t i = 0; i < blobs.size; i++) fill(&blobs.data[i], flash_of(&blobs.data[i], impacts, now));
  jelly_drop_BlobList(&blobs);
  jelly_drop_ImpactList(&impacts);

  printf("P6\n%d %d\n255\n", WIDTH, HEIGHT);
  fwrite(picture, sizeof picture, 1, stdout);
  return true;
}

int main(int argc, char **argv) {
  jelly_ShowOrBadScore made = make_show();
  if (made.kind != jelly_ShowOrBadScore_ok) {
    fprintf(stderr, "The score was refused, with reason %d.\n", made.failed.kind);
    return 1;
  }

  bool is_drawn = true;
  if (argc == 1) {
    for (int frame = 0; is_drawn && frame <= BEATS * FRAMES_PER_BEAT; frame++) {
      is_drawn = draw(&made.ok, (double)frame / FRAMES_PER_BEAT);
    }
  } else {
    char *end;
    double beat = strtod(argv[1], &end);
    is_drawn = argc == 2 && end != argv[1] && !*end && draw(&made.ok, beat);
  }

  jelly_drop_Show(&made.ok);
  if (!is_drawn) fprintf(stderr, "Usage: demo [BEAT], where BEAT is from 0 to %d\n", BEATS);
  return !is_drawn;
}
