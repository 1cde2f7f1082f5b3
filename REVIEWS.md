# Reviews

## 2027-01-09, at f207f27
I called the built C library, and measured its outlines with my own geometry. I tried:
- 800 lone bodies that snap while they fall, squash, inflate or are pinched, and 300 in pieces.
- Words, tiles, a disc in a ring, the demo's lump and the full screen, snapped from a heap and from home, and compared with a plain hold.
- 1,200 scores that mix cues at spacings of 3 to 10. All stayed solid, kept their area, and sought exactly as they played.
- Empty, repeated, nested and non-finite input, 100,000 corners, the largest stage, a snap on every tick, and the gaps that README.md names.

Two bugs turned up. Both inputs use TICKET.md's defaults: a 640 by 360 stage, a spacing of 6, gravity of (0, 700), a tempo of 60, stiffness 0.5, damping 0.1 and friction 0.5. `letter` is from hosts/c/letters.h, and a distance is from a body's center to its place's.

### Bug 1. A snap during an inflation or a squash scrambles text, even text that's already home
**Input.** Three rows of five letters: outline `i`, from 0 to 14, is `letter("JELLYBEATJELLYB"[i], 100 + i % 5 * 90, 10 + i / 5 * 116, 104, …)`. All have a plain hold from beat 0 to 3, an inflation by 2 from beat 2.8 for one beat, and a snap from beat 3 to 23. No hold has a shift or a tilt.

**Right answer.** The letters stay about where they are, and are home once the inflation ends. At tick 360 all 15 are within 9 units, so there's room for each of them there. The ticket puts a body "where the hold would have carried it", and NOTES.md says that crowded ones are eased apart, or land "about as near as there's room". With `snap` off, all are within 9 at tick 361, and within 1 at beat 15.

**What it did.** At tick 361, outline 10 is 457 units away, at the other end of its row. Outlines 2, 8 and 11 are 213, 188 and 180 away. At beat 22.5, outlines 10, 2 and 8 are still 404, 167 and 132 away, so the text stays misspelled for the whole hold.

It also happens with milder cues:
- The same rows with no first hold, and an inflation by 1.5. Outlines 7 and 10 land 268 and 240 away, and are 179 and 195 away at beat 15.
- The 160 letters of hosts/c/crowd.c, with its stage and firm material, at a tempo of 60. They fall, are stretched along (0, 1) by 1.3 from beat 2.8 for one beat, and snap at beat 3. At beat 12, three aren't home, and the worst is 145 away. Without the stretch, all get home.
- One word, `letter("JELLY"[i], 110 + 84 * i, 120, 120, …)`, with the same two holds, and a squash along (0, 1) by 0.5 in place of the inflation. The snap hooks one L under the other, and they're still 9 and 11 away at beat 22.5. With `snap` off, all get home.

### Bug 2. Pieces that were once held against a wall miss their next place, by 40 units
**Input.** A box from (240, 140) to (400, 220), with a neck width of 8. It has a plain hold from beat 0 to 4, and is pinched along (0, 1) from beat 0 for one beat. It has a hold with a shift of (0, 170) from beat 4 to 7, which presses the pieces on the floor. It's then let go, and has a snap with no shift from beat 12 to 52.

**Right answer.** At tick 1441 the two centers are near (370, 180) and (270, 180), since the place is in mid-air and nothing is in the way. NOTES.md says that each piece goes to its own part of the place, and only moves away from a wall "as far as that takes". They do land within 3 of there if the earlier shift is (0, 100). So does the whole box, at (320, 180), if it isn't pinched.

**What it did.** They land at (369, 138) and (271, 138), which is 42 too high. They're 33 too high two seconds later, and 12 after ten. A plain hold is as far off as a snap, with the last hold at beat 7. If the earlier shift is (-310, 0), a snap at beat 7 lands them 30 and 44 too far right.

### For the owner to decide
README.md or NOTES.md names each of these, so they aren't counted as bugs.
- **A stray drop can spoil a hard cut.** A 240-unit square whose place had a 24-unit one in its middle landed 131 units away. That's the first open question in NOTES.md.
- **A pinch on a nearly full stage still breaks rules 4 and 5.** 25 of 2,000 stages of boxes did, with squashes of 0.4 to 0.9, where README.md's own search found 1 in 700. One piece was over 10% off its size for more than three seconds, and one body was three spacings deep in another.
- **A post that stands on jelly can be driven into it.** Under 50 to 240 times their area, 3 of 54 were over a spacing deep, for up to 0.6 s.
- **Snapping a full screen to one spot stalls the show.** That tick took 1 s for 160 letters, 4 s for their 320 pieces, and 6 s for 637. README.md only gives the first case.
- **A body's id can change on the tick of its snap.** With `fuse_ticks` of 0, a box that snaps beside another has fused on that tick, so the caller never sees it land.
- **An action with an unknown `kind` aborts the process,** as rule 6 allows.
