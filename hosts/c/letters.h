// A few block letters, each 6.5 wide and 10 high. A and B are stencils, with slits to their holes.
#include <stddef.h>
#include <string.h>
#include "jelly.h"

enum { MAX_CORNERS = 28 };

typedef struct {
  size_t count;
  jelly_Vec2F64 corners[MAX_CORNERS];
} Glyph;

static const char glyph_names[] = "JELYBAT";

static const Glyph glyphs[] = {
  {12, {{4, 0}, {6.5, 0}, {6.5, 8.5}, {5, 10}, {1.5, 10}, {0, 8.5}, {0, 6}, {2.2, 6}, {2.2, 7.4},
        {2.6, 7.8}, {3.6, 7.8}, {4, 7.4}}},
  {12, {{0, 0}, {6.5, 0}, {6.5, 2.2}, {2.4, 2.2}, {2.4, 3.9}, {5.5, 3.9}, {5.5, 6.1}, {2.4, 6.1},
        {2.4, 7.8}, {6.5, 7.8}, {6.5, 10}, {0, 10}}},
  {6, {{0, 0}, {2.5, 0}, {2.5, 7.6}, {6.5, 7.6}, {6.5, 10}, {0, 10}}},
  {9, {{0, 0}, {2.4, 0}, {3.25, 3}, {4.1, 0}, {6.5, 0}, {4.6, 5.8}, {4.9, 10}, {1.6, 10}, {1.9, 5.8}}},
  {25, {{0, 0}, {5, 0}, {6.3, 1.2}, {6.3, 3.8}, {5.5, 4.9}, {6.5, 6}, {6.5, 8.7}, {5.2, 10}, {0, 10},
        {0, 7.2}, {2.2, 7.2}, {2.2, 8}, {4.3, 8}, {4.3, 6}, {2.2, 6}, {2.2, 6.8}, {0, 6.8}, {0, 3.2},
        {2.2, 3.2}, {2.2, 4}, {4.1, 4}, {4.1, 2}, {2.2, 2}, {2.2, 2.8}, {0, 2.8}}},
  {18, {{1.5, 0}, {5, 0}, {6.5, 1.5}, {6.5, 10}, {4.3, 10}, {4.3, 7.2}, {3.45, 7.2}, {3.45, 5},
        {4.3, 5}, {4.3, 2.3}, {2.2, 2.3}, {2.2, 5}, {3.05, 5}, {3.05, 7.2}, {2.2, 7.2}, {2.2, 10},
        {0, 10}, {0, 1.5}}},
  {8, {{0, 0}, {6.5, 0}, {6.5, 2.4}, {4.6, 2.4}, {4.6, 10}, {1.9, 10}, {1.9, 2.4}, {0, 2.4}}},
};

// Places a letter with its top left at (x, y). The outline borrows `corners`.
static jelly_Outline letter(char name, double x, double y, double height, jelly_Vec2F64 *corners) {
  const Glyph *glyph = &glyphs[strchr(glyph_names, name) - glyph_names];
  for (size_t i = 0; i < glyph->count; i++) {
    jelly_Vec2F64 corner = glyph->corners[i];
    corners[i] = (jelly_Vec2F64){x + corner.x * height / 10, y + corner.y * height / 10};
  }
  return (jelly_Outline){.corners = {corners, glyph->count, 0}};
}
