# Reviews

## 2027-01-09, at f207f27
I called the built C library, and measured its outlines with my own geometry. I tried:
- 800 lone bodies that snap while they fall, squash, inflate or are pinched, and 300 in pieces.
- Words, tiles, a disc in a ring, the demo's lump and the full screen, snapped from a heap and from home, and compared with a plain hold.
- 1,200 scores that mix cues at spacings of 3 to 10. All stayed solid, kept their area, and sought exactly as they played.
- Empty, repeated, nested and non-finite input, 100,000 corners, the largest stage, a snap on every tick, and the gaps that README.md names.

Two bugs turned up. Both inputs use TICKET.md's defaults: a 640 by 360 stage, a spacing of 6, gravity of (0, 700), a tempo of 60, stiffness 0.5, damping 0.1 and friction 0.5. `letter` is from hosts/c/letters.h, and a distance is from a body's center to its place's.

### Bug 1. A snap during an inflation or a squash scrambles text, even text that's already home
**Input.** Three rows of five letters: outline `i`, from 0 to 14, is `letter("JELLYBEATJELLYB"[i], 100 + i % 5 * 90, 10 + i / 5 * 116, 104, …)`. All have a plain hold from beat 0 to 3, an inflation by 2 from beat 2.8 for one beat, and a snap from beat 3 to 23. No hold has a shift or a tilt.

**Right answer.** The letters stay about where they are, and are home once the inflation ends. At tick 360 all 15 are within 9 units, so there's room for each of them there. The ticket puts a body "where the hold would have carried it", and NOTES.md says that crowded ones are eased apart, or land "about as near as there's room". With `snap` off, all are within 9 at tick 361, and within 1 at beat 15.

**What it did.** At tick 361, outline 10 is 457 units away, at the other end of its row. Outlines 2, 8 and 11 are 213, 188 and 180 away. At beat 22.5, outlines 10, 2 and 8 are still 404, 167 and 132 away, so the text stays misspelled for the whole hold.

It also happens with milder cues:
- The same rows with no first hold, and an inflation by 1.5. Outlines 7 and 10 land 268 and 240 away, and are 179 and 195 away at beat 15.
- The 160 letters of hosts/c/crowd.c, with its stage and firm material, at a tempo of 60. They fall, are stretched along (0, 1) by 1.3 from beat 2.8 for one beat, and snap at beat 3. At beat 12, three aren't home, and the worst is 145 away. Without the stretch, all get home.
- One word, `letter("JELLY"[i], 110 + 84 * i, 120, 120, …)`, with the same two holds, and a squash along (0, 1) by 0.5 in place of the inflation. The snap hooks one L under the other, and they're still 9 and 11 away at beat 22.5. With `snap` off, all get home.

### Bug 2. Pieces that were once held against a wall miss their next place, by 40 units
**Input.** A box from (240, 140) to (400, 220), with a neck width of 8. It has a plain hold from beat 0 to 4, and is pinched along (0, 1) from beat 0 for one beat. It has a hold with a shift of (0, 170) from beat 4 to 7, which presses the pieces on the floor. It's then let go, and has a snap with no shift from beat 12 to 52.

**Right answer.** At tick 1441 the two centers are near (370, 180) and (270, 180), since the place is in mid-air and nothing is in the way. NOTES.md says that each piece goes to its own part of the place, and only moves away from a wall "as far as that takes". They do land within 3 of there if the earlier shift is (0, 100). So does the whole box, at (320, 180), if it isn't pinched.

**What it did.** They land at (369, 138) and (271, 138), which is 42 too high. They're 33 too high two seconds later, and 12 after ten. A plain hold is as far off as a snap, with the last hold at beat 7. If the earlier shift is (-310, 0), a snap at beat 7 lands them 30 and 44 too far right.

### For the owner to decide
README.md or NOTES.md names each of these, so they aren't counted as bugs.
- **A stray drop can spoil a hard cut.** A 240-unit square whose place had a 24-unit one in its middle landed 131 units away. That's the first open question in NOTES.md.
- **A pinch on a nearly full stage still breaks rules 4 and 5.** 25 of 2,000 stages of boxes did, with squashes of 0.4 to 0.9, where README.md's own search found 1 in 700. One piece was over 10% off its size for more than three seconds, and one body was three spacings deep in another.
- **A post that stands on jelly can be driven into it.** Under 50 to 240 times their area, 3 of 54 were over a spacing deep, for up to 0.6 s.
- **Snapping a full screen to one spot stalls the show.** That tick took 1 s for 160 letters, 4 s for their 320 pieces, and 6 s for 637. README.md only gives the first case.
- **A body's id can change on the tick of its snap.** With `fuse_ticks` of 0, a box that snaps beside another has fused on that tick, so the caller never sees it land.
- **An action with an unknown `kind` aborts the process,** as rule 6 allows.

## 2027-01-09, at a795113
The first review was mostly of snaps and holds, so I looked elsewhere. I called the built C library, and measured its outlines with my own geometry. I tried:
- Known answers for impacts, friction, squashes, inflations, necks and pinches.
- 1,800 melts of letters, tiles, discs and stars, some with two materials, 600 lumps left to settle, and ten minutes of pinching and fusing.
- 4,000 scores that pinch boxes and discs, which all split, and 3,000 lone bodies that all got their shapes back after their cues.
- Spirals, gears, pixel outlines, letters up to 700 high, spacings of 1 to 12, deep heaps, 12,800 bodies and 96,000 cues.
- Freeing the score, writing over the blobs, and passing a show between threads, all under valgrind.

One bug turned up. The inputs use the first review's defaults unless they say otherwise. I didn't retry its two bugs, and the code hasn't changed since.

### Bug 3. A deep heap crushes its own bodies, and drives letters through each other
**Input.** A screen of text at half the size of hosts/c/crowd.c's, with no cues. The stage is 1920 by 1080, and the spacing is 3, which is a quarter of a stroke, as README.md advises. Outline `i`, from 0 to 863, is `letter("JELLYBEAT"[i % 9], 10 + i % 48 * 39, 10 + i / 48 * 59, 52, …)`.

**Right answer.** The letters fall into a heap. None stays over 10% off its size (rule 4), or over a spacing deep in another (rule 5). Rule 4 only excuses the small pieces of a split under a heap, and nothing here has split. Rule 5's stated load is one body and not a heap, but README.md says that it takes "forces far beyond a pile's weight" to do this, and lists no such fault.

**What it did.** At beat 20, 118 letters are over 10% under their size, and 50 of them have been for over five seconds. Outline 772 encloses 1,127 of its 1,361 units. 16 pairs are over a spacing deep in each other, and 10 of them have been for over ten seconds, such as 437 and 485, or 671 and 719. Drawn, a stroke of one letter runs right through the other. 39 outlines cross themselves.

It also happens within the rules' own spacing and gravity, and in smaller scores:
- The same score with every length doubled, so that the spacing is 6, and gravity of (0, 1000). At beat 20, outlines 725 and 773 are 8.8 deep in each other, and have been over a spacing deep for 18 s. Four letters are over 10% under. With gravity of 700, neither fault shows at beat 20.
- 144 of the small letters, with 8 in place of each 48, a stage 332 wide, and gravity of (0, 500). At beat 20, outlines 94 and 95 are 5.3 deep in each other, and have been over a spacing deep for 18 s.
- 400 squares of side 24 on a 262 by 1080 stage, at the default spacing and gravity. Square `i` has its top left at `(2 + i % 10 * 26, 1055 - i / 10 * 26)`. At beat 20, 185 are over 10% under, and outline 3, on the floor, encloses 482 of its 576 units. It's no better at beat 60. Each square on the floor bears only 39 times its area. Under one slab of about that weight, from (2, 153) to (260, 1053), the bottom ten are within 3%.

### For the owner to decide
These aren't counted as bugs, since no rule forbids them, or README.md or NOTES.md names them.
- **A pinch can launch a weightless letter.** With no gravity, `letter('Y', 280, 120, 120, …)` is pinched along (0, 1) from beat 1 for one beat. It springs back, and flies off to hit the floor at about 195 units a second. Of 168 such pinches, with and without a split, 16 left the jelly moving at over 50. A squash or an inflation left under 1. Rule 9 lets a weightless body coast, and a hold keeps it home.
- **Fusing can add momentum.** With no gravity and `fuse_ticks` of 0, a 24-unit square hits a 240-unit one at 500 units a second. The lump leaves at 35, where the two together had 5.
- **A pinch can take off a crumb, and leave the rest uncut.** A box from (170, 165) to (470, 195), with a neck width of 8, falls, and is pinched along (1, 0) from beat 3 for one beat. One piece gets 91% of it. NOTES.md lets a pinch end early if the body splits elsewhere.
- **A fine spacing makes jelly less solid.** Five letters went through the demo's melt, pinches and pulls, 50 times at each of six spacings. One body stayed inside another in 7 of those at a spacing of 1, for up to 3.6 s, in 2 at 1.5, and in none from 2 up. The demo's own score stayed solid. README.md warns of strong forces, but doesn't say that the same force counts for more at a finer spacing.
