# Jelly on the Beat
A library for C programs that makes soft outlines wobble in time with music. You give it a *score* of outlines, materials and cues. The outlines squash, inflate, press on each other, pinch in two and fuse. For any beat, it gives you back the outlines to draw and the impacts to flash or play. Your program keeps the soundtrack and the rendering.

## Using it
This drops a slab, squashes it on beat 2, and has it pinched in two by beat 5. Save it as example.c.
```c
#include <stdio.h>
#include "jelly.h"

int main(void) {
  jelly_Vec2F64 corners[] = {{240, 200}, {400, 200}, {400, 280}, {240, 280}};
  jelly_Outline slab = {.corners = {corners, 4, 0}, .material = 0};
  jelly_Material lime = {.stiffness = 0.5, .damping = 0.1, .friction = 0.5, .neck_width = 8};
  jelly_Cue cues[] = {
    {.beat = 2, .beats = 1, .action = {jelly_Action_squash, .squash = {{0, 1}, 0.7}}},
    {.beat = 4, .beats = 1, .action = {jelly_Action_pinch, .pinch = {0, 1}}},
  };
  jelly_Score score = {
    .stage = {.width = 640, .height = 360, .spacing = 6, .gravity = {0, 700}},
    .beats_per_minute = 120, .beats = 6,
    .materials = {&lime, 1, 0}, .outlines = {&slab, 1, 0}, .cues = {cues, 2, 0},
  };

  jelly_ShowOrBadScore made = jelly_Show_new(&score, jelly_ticks_per_second / 2);
  if (made.kind != jelly_ShowOrBadScore_ok) return 1;  // made.failed says why.
  jelly_Show *show = &made.ok;

  // A real program would take the beat from its soundtrack, once a frame.
  for (int beat = 1; beat <= 6; beat++) {
    int64_t last_frame = jelly_Show_tick(show);
    if (jelly_Show_seek(show, beat).kind != jelly_NothingOrBadBeat_ok) break;

    jelly_BlobList blobs = jelly_Show_blobs(show);  // Draw each blobs.data[i].points.
    jelly_ImpactList impacts = jelly_Show_impacts(show, last_frame);
    printf("beat %d: %zu bodies, %zu impacts\n", beat, blobs.size, impacts.size);
    jelly_drop_BlobList(&blobs);
    jelly_drop_ImpactList(&impacts);
  }

  jelly_drop_Show(show);
}
```
```sh
stet release --lib c jelly.stet -o out
cc -O2 -iquote out example.c out/libjelly.a -pthread -lm -o out/example && out/example
```
out/jelly.h describes every field and its range. Leave each list's `capacity` 0, and use a show from one thread at a time.

| Cue | What it does |
|-|-|
| `squash` | Flattens or stretches a body along an axis, and keeps its area |
| `inflate` | Swells a body, and lets it back down |
| `push`, `pull` | Accelerates a body in a direction, or toward a point |
| `pinch` | Squeezes a waist into a body, and moves the jelly aside. The body splits once the waist is under its material's `neck_width`, or can close no further. If `neck_width` is 0, it springs back |
| `become` | Changes a body's material, such as to one that fuses |
| `hold` | Carries a body to its *place*, and keeps it there, even in mid-air. That's its outline as drawn, turned clockwise about its center by `tilt` degrees, and then moved by `shift`. With `snap` set, the body skips the trip |

A squash, a pinch or a hold gives way where it has no room, so that the jelly stays solid.

To keep a word readable, hold it with `{.beat = 0, .beats = 16, .action = {.kind = jelly_Action_hold}}`. With a clear way, each letter is home within two seconds, and it still wobbles and follows its other cues. The pieces of a held letter go to their own parts of its place, and touch. If they fuse, the letter takes its shape back. The body's number of points can change as that starts, so read it on each frame.

For a hard cut, add `.hold = {.snap = true}`. On the hold's first tick, each letter, piece or lump is already in its place, still wobbling, and it hits nothing on the way. If other jelly is in that place, it lands beside it. A text stays in order during a squash or an inflation, which gives way where letters would meet, and goes on as there's room. `snap` is off in any hold that has an initializer and doesn't set it. If you fill in a hold field by field, set this one too.

**A large crowd doesn't snap.** A body is in a crowd if its place shares a spot with those of three or more others that snap on that tick. If over 32 bodies are in crowds, they all travel as under a plain hold, and so does any other whose place is taken.

Units are yours, and pixels suit it. Set `spacing` to about a quarter of a letter's stroke, since bodies much thinner than that can pass through each other. The same force counts for more at a finer spacing: halving the spacing is like doubling gravity and every push and pull. Make a stencil's slits at least half a spacing wide. NOTES.md has the finer rules.

## The demo
hosts/c/demo.c holds the word JELLY while it bounces, melts it into a lump and pinches that into drops. It writes PPM pictures: one for the beat that you name, or else a stream of 30 a second for a video player.
```sh
cc -O2 -iquote out hosts/c/demo.c out/libjelly.a -pthread -lm -o out/demo
out/demo 16 > out/beat16.ppm
```

## Speed and memory
hosts/c/full_show.c piles up 160 letters, with 12,000 points, on a 1920 by 1080 stage. On one core of the machine that it was written on, that takes about 7 ms for each frame at 60 Hz. Bodies that have been pinched are checked for tangles on every tick from then on, which adds a fifth to a half to their time. Holding every letter adds up to about a fifth, but a held screen is usually quicker than a pile, since less of it touches. The tick on which they all snap takes about 5 ms, or 15 to 60 if they're in pieces, swollen, or their places overlap a little. Snapping them all to one spot takes no longer, since a large crowd travels. The slowest snaps are to places that overlap a lot without making crowds: about 0.2 s for the screen drawn in to 70% of its size. A saved moment takes about 50 bytes a point, so saving that pile twice a second takes 70 MB for each minute played, and a seek back takes up to 0.2 s. A seek past what has been played has to play up to there, so seek to the end while loading if you need to jump around. Running out of memory ends the process, unless the call is inside `jelly_TRY`.

## What's proved
These hold for every call that returns. How long a cue lasts and how it moves a body are only tested.
- **No jelly is made or lost.** At every tick, the resting areas of the bodies add up to exactly those of the score's outlines. Measuring and rounding an outline's area is only tested.
- **Bodies fuse only when they may.** Each one's material lists the other's, and they've been recorded as touching, on every tick, for the longer of their two times. That the record matches the outlines is only tested, and so is that bodies do then fuse.
- **Seeking is the same as playing.** Two shows of one score have exactly the same outlines and impacts at a tick, whatever steps and seeks took them there, and however often they save. A seek to a beat within the show ends on that beat's tick, and any other is refused and changes nothing. Turning a beat into a tick is only tested.
- **No cue is lost.** At every tick, each outline has a body for its cues to act on. A fused body takes the cues of both its parts, and no others. Which pieces of a split take them is only tested.
- **A body follows the right hold.** Of the holds that act on it, it follows one that started last. That a tie goes to the later one in the score is only tested, and so is that the body goes to the place.
- **A snap only moves a body.** The move keeps its id, its resting area and its number of points, even where its squash gives way. Taking a shape back doesn't change them on that tick either, but a split or a fusion can. A body is only moved if the hold that it follows has `snap` set, and is on its first tick. That it does snap, where it lands, and that other impacts are still reported, are only tested.
- **Only a letter's own jelly takes its shape.** A body only starts to take an outline's shape back when its resting area is exactly the outline's, it's recorded as having jelly from that outline alone, and no other body is recorded as having any. Which pieces of a split get that record is only tested, and so is that the body does take the shape.
- **No two bodies have the same id** at any tick.
- **Every index is in range, and no sum overflows,** apart from the count of ids. That rests on seven checks that are made at run time, and would end the process. Four are that a position or a length is finite, which is only tested. The others are that the ids, the number of points and a fused body's area fit their integers, which they do in any show that fits in memory and time. It isn't proved that every call finishes.

**A pinch moves jelly aside.** This is checked on every tick, and it's proved that the check and its repairs cover the outlines that you get. From the tick on which a pinch reaches a body:
- If its outline was untangled before a tick, meaning that it didn't touch or cross itself, it is afterward. So once a cue has pinched every body, outlines that are all untangled stay that way to the end.
- If it was also within 10% of its resting area, it still is, unless it's swollen or shrunk by an inflation, or another body is recorded as touching it. A touch only excuses it if it, or the body that it came from, was crushed: its pinch was over, and another body had been touching it for a quarter of a second.
- Its pieces are covered in the same way, and so is a fused body of which it was the larger part. They're born untangled, and within 10% unless they're being inflated.

The proof stops at finding a crossing, measuring an area, which pieces have a part of a cue's outline, and that a body is only inflated by an `inflate` cue, and goes back down. Those are only tested. So is repairing a body that was tangled or the wrong size before the tick, and that a mended body goes on moving.

## What's only tested
The motion itself: that bodies keep their enclosed area, stay on the stage and out of each other, follow their cues, split at necks, and report the right impacts. These tests measure outlines with their own geometry, on every tick of generated scores:

| Score | What's expected |
|-|-|
| A letter with room, under any squashes | It's within 3% of its resting area |
| A pile of up to nine bodies, with pushes, pulls, squashes, pinches and fusions | No body is 60% off its size, over 10% off for more than a third of a second, or over a spacing deep in another for more than a quarter of a second |
| Up to nine bodies that nearly fill the stage, and are all squashed and pinched | The same |
| Up to three small bodies, or their pinched drops, under one of up to 250 times the area that falls up to 100 units | The same |
| A shaft with up to 40 small squares or discs, or up to 12 letters, on top of each other | The same |
| A pile that fuses | Bodies that fuse were allowed to, and were seen within a spacing of each other for their whole time. Under pushes and pulls, bodies that are seen within 0.3 spacings do fuse, at most two ticks late |
| A heap of letters that melts, with necks of up to three spacings | Those that touch fuse on time, and no fused body is born over a spacing deeper in another than its parts were |
| Two bodies that collide head on | Each stops crossing itself within a quarter of a second of their parting |
| A lone, weightless body of any shape and material, pinched once or twice | It and its pieces are within 10% of their resting areas, and never cross themselves |
| The same under gravity, against walls and through squashes | The same, except for the size of a body that's beside another or reaches across the stage, and for one that touched itself before its pinch |
| A lone, weightless body that's pinched far from any wall, and may split and fuse again | Once the pinches are over, the common center moves under a spacing in a second |
| A lone body with a damping of 0.1 or more, under gravity and not on ice | Within a minute, no point moves faster than a spacing a second |
| A body of any material, up to 50 spacings across, that's held up to 100 away while it falls, bounces or rests | From two seconds on, it's within a spacing and 3 degrees of its place. Its center never moves over 10 units in a tick |
| A pile with any of those cues, whose bodies are held in the walls or all in one spot | The same limits as for any pile |
| A lone body with a damping of 0.1 or more, held against a wall | Within a minute, no point moves faster than a spacing a second |
| A held body that's pinched in two | Three seconds later, its pieces touch |
| The pieces of a box that are held against a wall, and then snap to another place | A second later, they're within a spacing of where they'd be without the wall |
| A body that has been pinched, heaped up and fused, and is then held | Two seconds later, it's within a spacing of its drawn outline. If it's squeezed between two slabs, it stays solid, and has its shape after they leave |
| A body of any shape and material that snaps while it falls, bounces or rests | From the first tick, it's within 12 units (but see the known limits) and 3 degrees of its place, and makes no impact. After a quarter of a second, it's within a spacing |
| A text of up to 12 letters that snaps during a squash or an inflation | Each letter lands nearer its own place than any other, and is home once the cue is over. If only some of a held text snaps, that takes it no more than 20 units further from home |
| A pile or a nearly full stage, whose bodies snap into the walls, each other or one spot | The same limits as for any pile |
| Extreme settings, forces, holds and snaps | Nothing crashes or leaves the stage |

### Measured limits
These searches were run once, at a spacing of 6. A score fails if it breaks the pile's limits above. Those marked *, and the other figures in this section, were measured on a version in which bodies didn't brace themselves under a heap.

| Search | Failed |
|-|-|
| Generated piles, from the seeds 0 to 3,999 | None of 4,000 |
| Small bodies on the floor, under up to 250 times their area, which falls up to 100 units with gravity up to 1000 | None of 2,000 |
| 500, 1,000, 2,000 and 4,000 times their area * | None of about 300 each |
| 8,000 times * | 4 of 176, mostly by staying too small |
| 16,000 times * | 13 of 123, in the same way |
| 250 times, falling 200, 400 and 800 units * | None of 300 each |
| 250 times, with gravity of 2000, 4000 and 8000 * | 1 of 900 |
| Drops that stand on a slab of jelly 60 thick, under up to 250 times their area * | 1 of 800. The drop is driven into the slab, and stays there |
| Letters and posts on that slab * | 12 of 200, in the same way |
| Bodies that nearly fill the stage, and are all squashed and pinched | 9 of 8,000. Six leave a body wedged and too small, and three leave one in another |
| Piles with holds that send bodies into walls and each other | None of 2,000 |
| Letters that are cut, fused and held on a stage with little room for them * | None of 2,000 |
| Piles whose bodies snap into the walls, each other or one spot | None of 4,000 |
| The same on a nearly full stage | None of 4,000 |

So a small body holds up about **4,000 times its area**, if it stands on the floor. Forces far beyond a pile's weight often crush bodies or push them into each other.

Of 2,755 lone bodies under gravity and not on ice, half settled within 8 seconds, 99% within 25, and all within 42. Bodies that lean on each other may go on trembling: after a minute, 9 of 400 piles had a point that moved at 7 to 50 units a second.

Of 4,000 held bodies with a clear way, all were home within two seconds. A long one whose place is on the floor has to lever itself over if it's upside down, which can take four. Of 2,400 held bodies that were pinched up to three times, 24 had pieces that weren't all touching about three seconds later. All of 2,000 whose pieces could then fuse took their shapes back within two seconds of becoming one body, and so did 2,000 that had melted on the floor. Pieces that fall and are called home can block each other, or catch a few degrees askew.

Of 100 words that snapped home from a heap, all were within 12 units and 3 degrees on the next tick, and home two beats later. So were 100 whose letters were a spacing apart, though a third of those then wobbled into each other. Fallen pieces land a little way from where they settle. In 9 of 10 letters, that was at most 5 units after one pinch, 10 after two and 16 after three, and the worst was about 70.

### How deep a heap can be
This is the most gravity at which three heaps of each depth all kept the pile's limits for seven seconds, as they fell and settled. It was doubled from 700 at a spacing of 6, up to 11,200. Only gravity divided by the spacing counts, so the squares were measured at a spacing of 6, and the letters at 3.

| Heap | Rows | At a spacing of 6 | At 3 | With twice that |
|-|-:|-:|-:|-|
| Squares, 4 spacings across | 40 | 5,600 | 2,800 | Some stay too small |
| | 80 | 2,800 | 1,400 | The same |
| | 160 | 700 | 350 | The same |
| Letters, 17 spacings high | 18 or 36 | 11,200 | 5,600 | Not tried |
| | 72 | 5,600 | 2,800 | One heap of the three left a letter in another |

A screen of 864 letters, 52 high and in 18 rows, at a spacing of 3 and gravity of 700, kept those limits for 20 seconds. No letter was ever 7% off its size, or a spacing deep in another. It plays at about a quarter of its real speed.

### Known limits
- Fusing at once in a fast collision can add speed. With a `fuse_ticks` of 0, a 24-unit square that hits a 240-unit one at 500 units a second sends the lump off at 35, where the two together had 5.
- A pinch along a thin bar can take off just a crumb, and leave the rest uncut.
- A very soft letter that's still bent from a bounce can land 14 units from its place when it snaps, where others land within 12.
- Letters of a tight text can catch on each other when a strong squash or inflation starts while they're held. That isn't so for one that's under way when they snap together.

### Known faults
- On a nearly full stage, a pinch still splits a body whose pieces have no room, though solid jelly should come first. About 1 such stage in 900 leaves a piece wedged and too small, or rarely inside another, as the table shows.
- Small, slippery pieces that a pull heaps up can stay over 10% under their size. That happened in 5 of those 2,000 melts, before any hold.

### Other checks
The full screen in hosts/c/full_show.c is checked on each beat, as a pile, with every letter held, and with the letters, their pieces and their lump snapped home. Apart from inflations, its total area is within 3% and each body's is within 10%, or 35% on the three beats when it's a heap of small pieces. hosts/c/screens.c checks a stack of 400 squares, a heap of 144 small letters, and the full screen's snap during a stretch. It also times its snaps to from 1 to 32 spots, which may take a tenth of a second on a machine where a snap home takes 6 ms.

That a pinch makes a waist and springs back, or splits on time, is tested with four letters in twelve directions.

That a bad score is refused, with the right reason, is tested with examples. An action whose `kind` isn't one of the header's would end the process, unless the call is inside `jelly_TRY`.
