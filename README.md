# Jelly on the Beat
A library for C programs that makes soft outlines wobble in time with music. You give it a *score* of outlines, materials and cues. The outlines squash, inflate, press on each other, pinch in two and fuse. For any beat, it gives you back the outlines to draw and the impacts to flash or play. Your program keeps the soundtrack and the rendering.

## Using it
This drops a slab, squashes it on beat 2, and has it pinched in two by beat 5. Save it as example.c.
```c
#include <stdio.h>
#include "jelly.h"

int main(void) {
  jelly_Vec2F64 corners[] = {{240, 200}, {400, 200}, {400, 280}, {240, 280}};
  jelly_Outline slab = {.corners = {corners, 4, 0}, .material = 0};
  jelly_Material lime = {.stiffness = 0.5, .damping = 0.1, .friction = 0.5, .neck_width = 8};
  jelly_Cue cues[] = {
    {.beat = 2, .beats = 1, .action = {jelly_Action_squash, .squash = {{0, 1}, 0.7}}},
    {.beat = 4, .beats = 1, .action = {jelly_Action_pinch, .pinch = {0, 1}}},
  };
  jelly_Score score = {
    .stage = {.width = 640, .height = 360, .spacing = 6, .gravity = {0, 700}},
    .beats_per_minute = 120, .beats = 6,
    .materials = {&lime, 1, 0}, .outlines = {&slab, 1, 0}, .cues = {cues, 2, 0},
  };

  jelly_ShowOrBadScore made = jelly_Show_new(&score, jelly_ticks_per_second / 2);
  if (made.kind != jelly_ShowOrBadScore_ok) return 1;  // made.failed says why.
  jelly_Show *show = &made.ok;

  // A real program would take the beat from its soundtrack, once a frame.
  for (int beat = 1; beat <= 6; beat++) {
    int64_t last_frame = jelly_Show_tick(show);
    if (jelly_Show_seek(show, beat).kind != jelly_NothingOrBadBeat_ok) break;

    jelly_BlobList blobs = jelly_Show_blobs(show);  // Draw each blobs.data[i].points.
    jelly_ImpactList impacts = jelly_Show_impacts(show, last_frame);
    printf("beat %d: %zu bodies, %zu impacts\n", beat, blobs.size, impacts.size);
    jelly_drop_BlobList(&blobs);
    jelly_drop_ImpactList(&impacts);
  }

  jelly_drop_Show(show);
}
```
```sh
stet release --lib c jelly.stet -o out
cc -O2 -iquote out example.c out/libjelly.a -pthread -lm -o out/example && out/example
```
out/jelly.h describes every field and its range. Leave each list's `capacity` 0, and use a show from one thread at a time.

| Cue | What it does |
|-|-|
| `squash` | Flattens or stretches a body along an axis, and keeps its area |
| `inflate` | Swells a body, and lets it back down |
| `push`, `pull` | Accelerates a body in a direction, or toward a point |
| `pinch` | Squeezes a waist into a body, and moves the jelly aside. The body splits once the waist is under its material's `neck_width`, or can close no further. If `neck_width` is 0, it springs back |
| `become` | Changes a body's material, such as to one that fuses |

Units are yours, and pixels suit it. Set `spacing` to about a quarter of a letter's stroke, since bodies much thinner than that can pass through each other. NOTES.md has the finer rules.

## The demo
hosts/c/demo.c bounces the word JELLY, melts it into a lump and pinches that into drops. It writes PPM pictures: one for the beat that you name, or else a stream of 30 a second for a video player.
```sh
cc -O2 -iquote out hosts/c/demo.c out/libjelly.a -pthread -lm -o out/demo
out/demo 16 > out/beat16.ppm
```

## Speed and memory
hosts/c/crowd.c piles up 160 letters, with 12,000 points, on a 1920 by 1080 stage. On one core of the machine that it was written on, that takes about 7 ms for each frame at 60 Hz. Bodies that have been pinched are checked for tangles on every tick from then on, which adds a fifth to a half to their time. A saved moment takes about 50 bytes a point, so saving that pile twice a second takes 70 MB for each minute played, and a seek back takes up to 0.2 s. A seek past what has been played has to play up to there, so seek to the end while loading if you need to jump around. Running out of memory ends the process, unless the call is inside `jelly_TRY`.

## What's proved
These hold for every call that returns.
- **No jelly is made or lost.** At every tick, the resting areas of the bodies add up to exactly those of the score's outlines. Measuring and rounding an outline's area is only tested.
- **Bodies fuse only when they may.** Each one's material lists the other's, and they've been recorded as touching, on every tick, for the longer of their two times. Detecting a touch is only tested, and so is that bodies do then fuse.
- **Seeking is the same as playing.** Two shows of one score have exactly the same outlines and impacts at a tick, whatever steps and seeks took them there, and however often they save. A seek to a beat within the show ends on that beat's tick, and any other is refused and changes nothing. Turning a beat into a tick is only tested.

One more rule is checked on every tick, and it's proved that the check's repairs meet it: if a body that has been pinched had an untangled outline, mending leaves it with one, unless other bodies have crushed it. Detecting a crossing is only tested, and so is that the right bodies are mended.

## What's only tested
The motion itself: that bodies keep their enclosed area (the full pile is within 3% on each beat), stay on the stage and out of each other, follow their cues, split at necks, and report the right impacts. Jelly is soft, so forces far beyond a pile's weight can crush bodies or push them into each other.

That a pinch leaves a lone body and its pieces within 10% of their resting areas and never crossing themselves is tested on every tick, with generated shapes, materials and cues. That it makes a waist and springs back, or splits on time, is tested with four letters in twelve directions.

That a bad score is refused, and that no accepted one crashes, is tested with extreme and generated scores. Indexes and arithmetic are checked at run time, and a failed check would end the process. So would an action whose `kind` isn't one of the header's.
