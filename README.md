# Jelly on the Beat
This is a library for C programs that makes soft outlines, such as letters, wobble in time with music. The outlines squash, inflate, press on each other, pinch in two and fuse. For any beat, the library gives you the outlines to draw, and the impacts to flash or play. Your program keeps the soundtrack and the rendering.

This page uses a few words in a special way.
- A **score** is what you supply. It has a walled **stage**, some outlines, their materials, and **cues** that say what happens on which beat. A **show** is a score that's being played.
- A **tick** is 1/120 of a second. A show moves in whole ticks, whatever your frame rate.
- A **body** is one blob of jelly, which is a ring of points. Each outline starts as one body, and the area that it's drawn with is that body's **resting area**.
- A **spacing** is the distance between a body's points, which you choose. Units are yours, and pixels suit it.
- A **piece** is a body that was made by splitting another in two.
- A **lump** is a body that has jelly from several outlines, because they fused.

## Playing a show
This program drops a slab, squashes it on beat 2, and has it pinched in two by beat 5. Save it as example.c in this folder.
```c
#include <stdio.h>
#include "jelly.h"

int main(void) {
  jelly_Vec2F64 corners[] = {{240, 200}, {400, 200}, {400, 280}, {240, 280}};
  jelly_Outline slab = {.corners = {corners, 4, 0}, .material = 0};
  jelly_Material lime = {.stiffness = 0.5, .damping = 0.1, .friction = 0.5, .neck_width = 8};
  jelly_Cue cues[] = {
    {.beat = 2, .beats = 1, .action = {jelly_Action_squash, .squash = {{0, 1}, 0.7}}},
    {.beat = 4, .beats = 1, .action = {jelly_Action_pinch, .pinch = {0, 1}}},
  };
  jelly_Score score = {
    .stage = {.width = 640, .height = 360, .spacing = 6, .gravity = {0, 700}},
    .beats_per_minute = 120, .beats = 6,
    .materials = {&lime, 1, 0}, .outlines = {&slab, 1, 0}, .cues = {cues, 2, 0},
  };

  jelly_ShowOrBadScore made = jelly_Show_new(&score, jelly_ticks_per_second / 2);
  if (made.kind != jelly_ShowOrBadScore_ok) return 1;  // made.failed says why.
  jelly_Show *show = &made.ok;

  // A real program would take the beat from its soundtrack, once a frame.
  for (int beat = 1; beat <= 6; beat++) {
    int64_t last_frame = jelly_Show_tick(show);
    if (jelly_Show_seek(show, beat).kind != jelly_NothingOrBadBeat_ok) break;

    jelly_BlobList blobs = jelly_Show_blobs(show);  // Draw each blobs.data[i].points.
    jelly_ImpactList impacts = jelly_Show_impacts(show, last_frame);
    printf("beat %d: %zu bodies, %zu impacts\n", beat, blobs.size, impacts.size);
    jelly_drop_BlobList(&blobs);
    jelly_drop_ImpactList(&impacts);
  }

  jelly_drop_Show(show);
}
```
Build the library, and then compile and run the program.
```sh
stet release --lib c jelly.stet -o out
cc -O2 -iquote out example.c out/libjelly.a -pthread -lm -o out/example && out/example
```
The program prints this.
```text
beat 1: 1 bodies, 1 impacts
beat 2: 1 bodies, 1 impacts
beat 3: 1 bodies, 1 impacts
beat 4: 1 bodies, 0 impacts
beat 5: 2 bodies, 0 impacts
beat 6: 2 bodies, 0 impacts
```
out/jelly.h describes every field and its range. Leave each list's `capacity` 0, and use a show from one thread at a time. Two things end the process, unless the call is inside `jelly_TRY`: running out of memory, and an action whose `kind` isn't in the header.

Set the spacing to about a quarter of a letter's stroke, since bodies much thinner than that can pass through each other. Halving the spacing is like doubling gravity and every push and pull. A letter with a hole has to be a stencil, with a slit at least half a spacing wide that joins the hole to the outside.

For a larger example, hosts/c/demo.c bounces the word JELLY, melts it into a lump and pinches that into drops. It writes a PPM picture of the beat that you name, or else a stream of 30 pictures a second.
```sh
cc -O2 -iquote out hosts/c/demo.c out/libjelly.a -pthread -lm -o out/demo
out/demo 16 > out/beat16.ppm
```

## Cues
| Cue | What it does |
|-|-|
| `squash` | It flattens or stretches a body along an axis, and keeps its area. |
| `inflate` | It swells a body, and lets it back down. The resting area doesn't change. |
| `push`, `pull` | They accelerate a body in a direction, or toward a point. |
| `pinch` | It squeezes a waist into a body, which splits once that's under its material's `neck_width`. If `neck_width` is 0, the body springs back. |
| `become` | It changes a body's material, such as to one that fuses. |
| `hold` | It carries a body to its **place**, and keeps it there, even in mid-air. The place is the outline as drawn, turned clockwise about the center of its area by `tilt` degrees, and then moved by `shift`. |

A squash, a pinch or a hold gives way where it has no room, so that the jelly stays solid.

To keep a word readable, hold it with `{.beat = 0, .beats = 16, .action = {.kind = jelly_Action_hold}}`. Its letters still wobble and follow their other cues. The pieces of a held letter go to their own parts of its place, and touch. If they fuse, the letter takes its shape back. Its number of points can change as that starts, so read that on each frame.

For a hard cut, add `.hold = {.snap = true}`, which makes the hold a **snap**. On its first tick, each letter, piece or lump is already in its place, and it hits nothing on the way. If other jelly is in that place, it lands beside it. `snap` is off in a hold whose initializer leaves it out, but if you fill in a hold field by field, set this one too.

**A large crowd doesn't snap.** A body is in a crowd if its place shares a spot with those of three or more others that snap on that tick. Two places share a spot if the middle of the box around each is in the other's box. If over 32 bodies are in crowds, they all travel as under a plain hold, and so does any other whose place is taken.

NOTES.md has the finer rules.

## What's proved
`stet prove` shows that these hold for every score, in every call that returns. It isn't proved that every call does return.
- **No jelly is made or lost.** The resting areas of the bodies always add up to exactly those of the score's outlines. Measuring and rounding an outline's area is only tested.
- **Bodies fuse only when they may.** Each one's material lists the other's, and they've been recorded as touching, on every tick, for the longer of their two times. That the record matches the outlines is only tested, and so is that bodies do then fuse.
- **Seeking is the same as playing.** Two shows of one score have exactly the same outlines and impacts at a tick, however they got there. A seek to a beat within the show ends on that beat's tick, and any other is refused and changes nothing. Turning a beat into a tick is only tested.
- **No cue is lost.** Each outline always has a body for its cues to act on, and a fused body takes the cues of both its parts, and no others. Which pieces of a split take them is only tested, and so is how long a cue lasts.
- **A body follows the right hold.** Of the holds that act on it, it follows one that started last. Breaking a tie is only tested, and so is that the body goes to the place.
- **A snap only moves a body.** The move keeps its id, its resting area and its number of points, though a split or a fusion can still happen on that tick. A body is only moved if the hold that it follows is a snap on its first tick. That it does snap, and where it lands, are only tested.
- **Only a letter's own jelly takes its shape.** A body only starts to take an outline's shape back if it has exactly the outline's resting area, and is recorded as having all of that outline's jelly and no other. Which pieces get that record is only tested, and so is that the body does take the shape.
- **No two bodies have the same id** at any tick.
- **Every index is in range, and no sum overflows,** apart from the count of ids. That rests on seven checks at run time, which would end the process. Four are that a position or a length is finite, which is only tested. The others are that the ids, the number of points and a fused body's area fit their integers.

**A pinched body stays whole.** This is checked and repaired on every tick, and it's proved that the check and its repairs cover the outlines that you get. Once a pinch has reached a body, an outline that doesn't touch or cross itself stays that way. If it's also within 10% of its resting area, it stays so unless it's being inflated or crushed. It only counts as crushed after its pinch, once another body is recorded as having touched it, or the body that it came from, for a quarter of a second, and only while some body still does. Its pieces are covered from birth in the same way, and so is a fused body of which it was the larger part. Finding a crossing, measuring an area, and that only an `inflate` cue inflates a body are only tested. So is repairing a body that was already tangled or the wrong size.

## What's only tested
The motion itself isn't proved. `stet test --scripts` plays fixed and generated scores, up to a full screen of 160 letters, and measures the outlines with its own geometry. Apart from the limits and faults below, you can count on these.
- **Jelly is solid.** It stays on the stage. No body is over a spacing deep in another for more than a quarter of a second, or over 10% off its size for more than a third of a second, or ever 60% off. That's tested in piles and heaps, under a body of 250 times the area, on a nearly full stage, and with holds and snaps into walls and other bodies. The small pieces in a heap may be 35% under for longer.
- **Cues do what they say.** A letter with room stays within 3% of its area through any squashes. A pinch cuts on time or springs back, and doesn't set weightless jelly traveling.
- **Bodies fuse on time.** Those that may fuse and stay within 0.3 spacings do so at most two ticks late, and not on top of a third body.
- **A lone body settles** within a minute, held or not, if its damping is 0.1 or more and it isn't weightless or on ice.
- **A held letter gets home.** With a clear way, it's within a spacing and 3 degrees of its place in two seconds.
- **A snap lands in its place,** within 12 units and 3 degrees at a spacing of 6, and it's within a spacing after a quarter of a second. A text that snaps during a squash or an inflation stays in order, and is home once that's over. If only some of a held text snaps, that takes it at most 20 units further from home.
- **Impacts are reported once each,** with the momentum of the hit.
- **A bad score is refused, with the reason,** and extreme settings and forces don't crash.

## How deep a heap can be
The table gives the most gravity at which three heaps of each depth all stayed solid for seven seconds. Gravity was doubled from 700 to 11,200, at a spacing of 6, and only gravity divided by the spacing counts.

| Heap | Rows | At a spacing of 6 | At 3 | With twice that gravity |
|-|-:|-:|-:|-|
| Squares, 4 spacings across | 40 | 5,600 | 2,800 | Some stay too small. |
| | 80 | 2,800 | 1,400 | Some stay too small. |
| | 160 | 700 | 350 | Some stay too small. |
| Letters, 17 spacings high | 18 or 36 | 11,200 | 5,600 | It wasn't tried. |
| | 72 | 5,600 | 2,800 | One heap left a letter in another. |

A screen of 864 letters in 18 rows, at a spacing of 3 and gravity of 700, stayed solid for 20 seconds. It plays at about a quarter of its real speed.

## Known limits
- Forces far beyond a pile's weight often crush bodies, or push them into each other. A small square on the floor holds up 4,000 times its area, but usually stays too small under 16,000 times.
- A body that stands on other jelly can be driven into it by a heavy load, and stay there. Under 100 to 250 times their area, 15 of 400 letters and posts on a slab sank in.
- Bodies that lean on each other may go on trembling.
- Fusing at once in a fast collision can add speed. With a `fuse_ticks` of 0, a 24-unit square that hits a 240-unit one at 500 units a second sends the lump off at 35, where the two together had 5.
- A pinch along a thin bar can take off just a crumb, and leave the rest uncut.
- A long body whose place is on the floor can take over two seconds to get home if it has to lever itself over.
- Held pieces can block each other, fail to touch, or catch a few degrees askew. Fallen pieces that snap land a little way from where they then settle.
- A very soft letter that's still bent from a bounce can land 14 units from its place when it snaps, where others land within 12. Letters that snap to places a spacing apart can then wobble into each other.
- Letters of a tight text can catch on each other when a strong squash or inflation starts while they're held. That isn't so for one that's under way when they snap together.

## Known faults
- On a nearly full stage, a pinch still splits a body whose pieces have no room, though solid jelly should come first. About 1 such stage in 900 leaves a piece wedged and too small, or inside another.
- Small, slippery pieces that a pull heaps up can stay over 10% under their size.

## Speed and memory
hosts/c/full_show.c plays 160 letters, with 12,000 points, on a 1920 by 1080 stage. On one core of the machine that it was written on, the pile takes about 8 ms for each frame at 60 Hz, and up to 12 once it's been pinched. With every letter held it takes about 4, since less of it touches.

The tick on which they all snap takes about 5 ms, or 15 to 30 if they're in pieces, swollen, or their places overlap a little. Snapping them all to one spot takes no longer, since a large crowd travels. The slowest snaps are to places that overlap a lot without making crowds, and take up to about 0.2 s.

A show saves a moment as often as you ask, so that it can seek back. Saving that pile twice a second takes about 70 MB for each minute played, and a seek back then takes up to about 0.2 s. A seek past what has been played has to play up to there, so seek to the end while loading if you need to jump around.
