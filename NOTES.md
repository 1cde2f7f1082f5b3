# Notes
README.md explains the words that are used here, and has the known limits and faults.

## Rules that must always hold
1. **No jelly is made or lost.** Splitting and fusing keep the total resting area exactly, in whole units.
2. **Bodies fuse only when they may.** Both materials have to allow it, and the two have to have touched for long enough, without a break.
3. **Seeking is the same as playing.** A beat has exactly the same outlines however it was reached.
4. **Jelly is solid,** however it's squashed, and wherever a hold sends or snaps it. On a nearly full stage, this outranks a split. Bodies don't pass through each other or the stage's four walls, and none is over a spacing deep in another for more than a quarter of a second. None is over 10% off its resting area for more than a third of a second, unless a cue is inflating it, though under a heap the small pieces of a split may be up to 35% under for longer. That has to hold under these loads:
   - A body that's at least four spacings across is on the floor, under one of up to 250 times its area that falls up to 100 units, with gravity up to 1000 at a spacing of 6.
   - 400 squares of four spacings are heaped 40 deep, with gravity of 700 at a spacing of 6.
   - 144 letters are heaped 18 deep, with gravity of 500 at a spacing of 3.
5. **Bad input never crashes the demo.** A score or a beat that makes no sense is refused, with the reason. The one exception is an action whose `kind` isn't in the header, which is the caller's mistake, as a bad pointer is.
6. **A pinch moves jelly aside.** It doesn't shrink a body or turn any of it inside out. On every tick of a pinch and after it, a body that nothing else is pressing on or inflating encloses within 10% of its resting area, and its outline doesn't cross itself. That goes for each of its pieces too, from the tick on which it's born.
7. **No cue is lost.** However bodies split and fuse, each outline has a body for its cues to act on.
8. **Jelly makes no motion of its own.** A lone body with a damping of 0.1 or more, held or not, settles once its other cues are over. It may still topple, glide on ice, or coast and spin when it's weightless. A held body with less damping has to stay home, but may go on wobbling. The pieces of a weightless, pinched body may drift apart and spin, but with nothing else near, the jelly's common center stays still, to within a spacing a second. A cut or a fusion may shift that once, as the new outlines are tidied.
9. **A held letter gets home.** With a clear way, its center is within a spacing of its place's in two seconds, and it's turned within 3 degrees of it. It stays there until something disturbs it or it's let go. That goes for any material, any starting angle, a body up to 50 spacings across and 100 away, and gravity up to 1000 at a spacing of 6. The floor counts as in the way of a bar that has to lever itself over. Apart from a snap's one move, it travels within the speed limit, and never jumps. A piece's place doesn't depend on the walls that it was held against before.
10. **Only a letter's own jelly takes its shape.** A body only takes back an outline's shape when it has all of that outline's jelly, and no other.
11. **A snap only moves a body,** and takes away what distortion it has no room for. It never changes its id, its resting area or its number of points.
12. **A snap keeps text in order,** also during a squash or an inflation. Letters that snap together, and whose places are clear at rest, each land at their own place, and are home once the cue is over.

## Other rules
**Time and cues**
- A beat goes to its nearest tick, and a cue first shows on the tick after that. One that starts after the end is ignored, but a bad one is still refused.
- A score has one tempo, and is fixed when the show is made. For music whose tempo changes, set it to 60 and give times in seconds.
- A cue for an outline follows that outline's points through splits and fusions, and acts on the whole of each body that has any. If a fusion buries them all, it acts on the fused body, and after a split on the larger piece.
- Squashes and inflations that overlap multiply, up to a factor of 4. A body takes at least 1/6 of a second to halve a length, so a very short cue doesn't reach its full factor.
- While a body is jammed into another, its squash eases off and its pinch stops closing. A squash also eases off while the body is squeezed from opposite sides to 5% under its size. Each goes on when there's room again.

**Outlines**
- A corner that's within 0.001 of the one before it counts as a repeat, and is ignored.
- An outline's points are spread evenly, so they may cut its corners slightly. Around a bend in a very narrow slit, that can make it cross itself as the show begins. If a stencil's slit is under a quarter of a spacing wide, the letter needn't hold still.
- A hard knock can make an outline cross itself, unless it has been pinched. It comes untangled within a quarter of a second of being free.

**Motion and impacts**
- Bodies coast at no more than 180 spacings a second.
- Surfaces rest a quarter of a spacing apart, and count as touching within 0.4. Between two bodies, the lower friction counts.
- A body that's squeezed from opposite sides firms up, until it pushes back as hard as the heaviest body that touches it. So a small one holds up or dents a large one, whatever its stiffness. Weightless pieces that touch only each other don't.
- Once such a body is 1% under its size, it also braces itself, unless it's being pinched or nothing gives jelly weight. That adds nothing to its weight or its momentum, so a deep heap holds itself up, and a body that's squeezed on its way slows down.
- A body's spin dies away in a second or two while it touches anything, whatever its material. So a round one stops rolling.
- An impact is reported when a body starts to touch another or a wall, at 5 spacings a second or more. Pressing harder on something that it already touches isn't one, and nor is anything that a body touches on its first tick after a split or a fusion, or on the tick that it snaps.

**Pinches**
- A pinch cuts one stroke: of those on its line, the one that divides the area most evenly. It closes by at most 90 spacings a second, so it may outlast a short cue. It ends early if the body splits elsewhere or is pinched again.
- Jelly that splits is cut when the pinch ends, even if a fold has kept the waist wider than `neck_width`, and sooner if the pinch runs into a tangle of more than 12 points. In jelly that never splits, a pinch stops short where closing further would make the outline cross itself, and holds that waist until it ends.
- A body that has been pinched is kept untangled and within 9% of its size from then on, and so are its pieces, and a fused body of which it was the larger part. Where there's no room to scale it back, it keeps its last shape until there is, and may be up to 10% off.
- It isn't held to its size while it's crushed. That starts when, after the pinch and under gravity, a push, a pull or a hold, its area is over 9% off while another body has been touching it for a quarter of a second. It ends when no body touches it.
- A body that already touches or crosses itself when its pinch starts has its dents smoothed out, if that untangles it. If not, it's left to work itself free.

**Splitting and fusing**
- Any neck splits, whether it came from a pinch, from a crush or from the outline itself. A neck is measured between points, so a short one that's less than a spacing under `neck_width` may hold. Each side of any cut has to enclose at least 6 square spacings, and twice the square of `neck_width`.
- A split or a fusion waits while a body is badly tangled, or if it would make a body at under half its size, or a pinched one over 10% off. A fusion also waits while either body is being pinched.
- Time in contact counts from before a `become`, so bodies that are already together fuse on that cue. It starts again for a body that has just split or fused.
- A fused body has the material of the larger one, or in a tie, of the one with the lower id. If both have been pinched, they keep their momentum.
- Bodies fuse along one seam. Where else they touched is left as a crack, since a body doesn't fuse with itself.
- A joint is widened to two spacings more than 1.5 times `neck_width`, so that it holds. Where another body or a part of these two is in the way, it's left narrower, and may split again. Bodies that touch just at the mouth of a slit may fuse a few ticks late.
- A body made by a split or a fusion has a new id. It rests in the shape that it was born with, a little rounded, unless a hold gives it a letter's shape back. It doesn't keep a squash that's acting then, unless it wouldn't fit on the stage without it.

**Holds**
- A hold that names no outline holds each one in its own place. It's a bad cue if its shift or tilt isn't finite, or if it puts a place's center off the stage. A place may otherwise reach past a wall, or overlap another.
- Of holds that start on the same tick, a body follows the later in the list. When the hold that it follows ends, an earlier one that's still going takes over, or else the body is let go, moving as it was.
- A held body feels no gravity. A push, a pull or a knock moves it, and it comes back. A steady push of 1000 moves it about 18 units.
- A hold carries a body at up to 90 spacings a second, and presses it on whatever is in its way as a gravity of 200 spacings a second squared would. It turns it by the shorter way, and needn't find a way around a wall or another body.
- A held body's wobble is damped while it swings the body's center by over half a spacing, and while the body takes a letter's shape back.
- A held piece is turned as it was in the place. Pieces that were cut apart move toward each other, and away from a wall, as far as it takes to touch. If either is a lump, they only close a gap of up to four spacings.
- A lump keeps its own shape. It's carried whole, to where the jelly that its hold names best fits its places, judged by the points of its outline. A hold for an outline that's buried, or nearly, goes by where that was buried.

**Taking a shape back**
- A held body starts to take its outline's shape back once any pinch of it is over, but not on the tick of a snap, so a snap of no length only moves it. It keeps its id, but gets as many points as the outline began with.
- It takes up to two seconds, and waits while it has no room, as a squash does. Meanwhile only a pinch splits it. It finishes even if it's let go, and keeps that shape.
- The pieces of a lump only count as one outline's jelly if their resting area is exactly the outline's. So letters that have fused with each other seldom get their shapes back.

**Snaps**
- A hold only snaps as it starts, so not when it takes over again from a later one, or if it loses a tie. After that tick, it's an ordinary hold. Bodies that snap on the same tick go together, so they can trade places.
- A body lands where the hold would have carried it, turned as it would be there, or else about as near as there's room. Those that snap to overlapping places are eased apart, and the smaller moves further. Jelly that isn't snapping isn't moved, and a gap that a body only just fits may be missed. A body lands up against a wall that its place, its squash or its inflation reaches past. If it's too long for the stage, it's only turned as far as it fits.
- A body travels as under a plain hold instead if no room is found for it, or if the walls would tangle it. So it does while a body that isn't snapping is squashed or inflated, if it's already over a spacing nearer its place than the room that's found.
- A body snaps as a whole, and loses its drift and its spin. It keeps its wobble, and any squash, inflation or pinch goes on. A squash keeps its axis on the stage, however the body is turned. A pinch that starts on the same tick acts on the body in its place, as does a split or a fusion that's due.
- Where a body would land in another, and wouldn't if it were at rest, it gives up as much of its squash, inflation, pinch and wobble as that takes, in eighths. If both are snapping, both do. It gives up none for a wall.
- A squash or an inflation that's under way at a snap only grows from then on while the body touches no other. That lasts until the cue has waned to what the body has, or the body is let go.
