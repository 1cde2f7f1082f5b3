# Notes

## Rules that must always hold
1. **No jelly is made or lost.** Splitting and fusing keep the total resting area exactly, in whole units.
2. **Bodies fuse only when they may.** Both materials have to allow it, and the two have to have touched for long enough, without a break.
3. **Seeking is the same as playing.** A beat has exactly the same outlines however it was reached.
4. **A body keeps its size.** However it's squashed, it's never over 10% off its resting area for more than a third of a second, unless a cue is inflating it. Under a heap, the small pieces of a split may be up to 35% under for longer, as hosts/c/full_show.c allows.
5. **Jelly is solid.** Bodies don't pass through each other, or leave the stage. None is over a spacing deep in another for more than a quarter of a second. This rule and rule 4 hold for a body that's at least four spacings across, on the floor, under one of up to 250 times its area that falls up to 100 units, with gravity up to 1000 at a spacing of 6. They also hold in a heap of 400 squares of four spacings that's 40 deep, with gravity of 700 at a spacing of 6, and in one of 144 letters that's 18 deep, with gravity of 500 at a spacing of 3. In other heaps, and on other jelly, README.md's measured limits stand. On a nearly full stage, solid jelly outranks a split, and README.md lists today's failures there as a known fault.
6. **Bad input never crashes the demo.** A score or a beat that makes no sense is refused, with the reason. The one exception is an action whose `kind` isn't in the header, which is the caller's mistake, as a bad pointer is.
7. **A pinch moves jelly aside.** It doesn't shrink a body or turn any of it inside out. On every tick of a pinch and after it, a body that nothing else is pressing on or inflating encloses within 10% of its resting area, and its outline doesn't cross itself. That goes for each of its pieces too, from the tick on which it's born.
8. **No cue is lost.** However bodies split and fuse, each outline has a body for its cues to act on.
9. **Jelly that's left alone makes no motion of its own.** A lone body with a damping of 0.1 or more, held or not, settles once its other cues are over. It may still topple, glide on ice, or coast and spin when it's weightless. A held body with less damping has to stay home, but may go on wobbling. A pile may tremble, as README.md says.
10. **A held letter gets home.** With a clear way, its center is within a spacing of its place's in two seconds, and it's turned within 3 degrees of it. It stays there until something disturbs it or it's let go. That goes for any material, any starting angle, a body up to 50 spacings across and 100 away, and gravity up to 1000 at a spacing of 6. The floor counts as in the way of a bar that has to lever itself over. Apart from a snap's one move, it travels within the speed limit, and never jumps.
11. **A hold gives way.** Wherever it sends or snaps jelly, rules 4 and 5 still hold.
12. **Only a letter's own jelly takes its shape.** A body only takes back an outline's shape when it has all of that outline's jelly, and no other. A piece keeps its rounded shape.
13. **A snap only moves a body,** and takes away what distortion it has no room for. It never changes its id, its resting area or its number of points. A score without a snap has exactly the outlines and impacts that it would if there were no such switch.
14. **A snap keeps text in order,** also during a squash or an inflation. Letters that snap together, and whose places are clear at rest, each land at their own place, and are home once the cue is over.
15. **A pinch doesn't set weightless jelly traveling as a whole.** Its pieces may drift apart and spin, but with nothing else near, their common center stays still, to within a spacing a second. A cut or a fusion may shift it once, as the new outlines are tidied.
16. **Where a piece's place is doesn't depend on the walls that it was held against before.**

## Other rules
**Time and cues**
- A tick is 1/120 of a second, and a beat goes to its nearest tick. A score has one tempo. For music whose tempo changes, set it to 60 and give times in seconds.
- The score is fixed when the show is made, so cues can't be added as it plays.
- A cue first shows on the tick after its beat. One that starts after the end is ignored.
- A cue for an outline follows that outline's points through splits and fusions, and acts on the whole of each body that has any. If a fusion buries them all, it acts on the fused body, and after a split on the larger piece.
- An inflation swells a body while its cue lasts, and never changes its resting area.
- Squashes and inflations that overlap multiply, up to a factor of 4. A body takes at least 1/6 of a second to halve a length, so a very short cue doesn't reach its full factor.
- A squash or a pinch gives way where it has no room. While a body is jammed into another, its squash eases off and its pinch stops closing. A squash also eases off while the body is squeezed from opposite sides to 5% under its size. Each goes on when there's room again.

**Motion**
- A body is one ring, so a letter with a hole has to be a stencil, with a slit that joins the hole to the outside. If that's under a quarter of a spacing wide, the letter needn't hold still.
- The stage's four walls are always solid.
- Bodies coast at no more than 180 spacings a second.
- Surfaces rest a quarter of a spacing apart, and count as touching within 0.4.
- A corner that's within 0.001 of the one before it counts as a repeat, and is ignored.
- An outline's points are spread evenly, so they may cut its corners slightly. Around a bend in a very narrow slit, that can make it cross itself as the show begins.
- A hard knock can make an outline cross itself, unless it has been pinched. It comes untangled within a quarter of a second of being free.
- A body that's squeezed from opposite sides firms up, until it pushes back as hard as the heaviest body that touches it. So a small one holds up or dents a large one, whatever its stiffness. Weightless pieces that touch only each other don't. Once it's 1% under its size, it firms up further, unless it's being pinched or nothing gives jelly weight. That adds nothing to its weight or its momentum, so a deep heap holds itself up, and a body that's squeezed on its way slows down.
- A body's spin dies away in a second or two while it touches anything, whatever its material. So a round one stops rolling.
- Between two bodies, the lower friction counts.

**Splitting and fusing**
- Any neck splits, whether it came from a pinch, from a crush or from the outline itself. But each side has to enclose at least 6 square spacings, and twice the square of `neck_width`.
- A neck is measured between points, so a short one that's less than a spacing under `neck_width` may hold.
- A pinch cuts one stroke: of those on its line, the one that divides the area most evenly. It closes by at most 90 spacings a second, so it may outlast a short cue. It ends early if the body splits elsewhere or is pinched again.
- In jelly that never splits, a pinch stops short where closing further would make the outline cross itself. It holds that waist until it ends, and the body springs back.
- Jelly that splits is cut when the pinch ends, even if a fold has kept the waist wider than `neck_width`. It's cut sooner if the pinch runs into a tangle of more than 12 points. Each side still has to be large enough.
- A body that has been pinched is kept untangled and within 9% of its size from then on, and so are its pieces, and a fused body of which it was the larger part. It isn't held to its size while it's crushed. That starts when, after the pinch and under gravity, a push, a pull or a hold, its area is over 9% off while another body has been touching it for a quarter of a second. It ends when no body touches it.
- Where there's no room to scale a pinched body back to its size, it keeps its last shape until there is, and may be up to 10% off. A split or a fusion that would make one further off than that waits.
- A body that already touches or crosses itself when its pinch starts has its dents smoothed out, if that untangles it. If not, it's left to work itself free.
- A body doesn't fuse while it's being pinched. A body that's badly tangled waits to split or fuse until it isn't. A split or a fusion also waits if it would make a body at under half its size.
- Time in contact counts from before a `become`, so bodies that are already together fuse on that cue. It starts again for a body that has just split or fused.
- When two bodies that have both been pinched fuse, they keep their momentum.
- A fused body has the material of the larger one, or in a tie, of the one with the lower id.
- Bodies fuse along one seam. Where else they touched is left as a crack, since a body doesn't fuse with itself.
- A joint is widened to two spacings more than 1.5 times `neck_width`, so that it holds. Where another body or a part of these two is in the way, it's left narrower, and may split again. Bodies that touch just at the mouth of a slit may fuse a few ticks late.
- A body made by a split or a fusion has a new id. It rests in the shape that it was born with, a little rounded, unless a hold gives it a letter's shape back. It doesn't keep a squash that's acting then, unless it wouldn't fit on the stage without it.

**Holds**
- An outline's place is the outline as drawn, tilted about the center of its area and then shifted. A hold that names no outline holds each one in that way.
- A hold is a bad cue if its shift or tilt isn't finite, or if it puts a place's center off the stage. A place may otherwise reach past a wall, or overlap another.
- A body follows one hold at a time: of those that are acting on it, the one that started last, or in a tie, the later in the list. When that ends, an earlier one that's still going takes over, or else the body is let go, moving as it was.
- Holds that start on the same tick count as a tie.
- A held body feels no gravity. A push, a pull or a knock moves it, and it comes back. A steady push of 1000 moves it about 18 units.
- A hold carries a body at up to 90 spacings a second, and presses it on whatever is in its way as a gravity of 200 spacings a second squared would. It turns it by the shorter way, and needn't find a way around a wall or another body.
- A held body's wobble is damped while it swings the body's center by over half a spacing, and while the body takes a letter's shape back.
- Each piece of a split goes to its own part of the place, turned as it was there. Pieces that were cut apart touch when they get there, and move toward each other and away from a wall as far as that takes. If either is a lump, they only close a gap of up to four spacings.
- A held body that has all of one outline's jelly, and no other, takes that outline's shape back within two seconds, if it has room. It keeps that shape once it's let go.
- A body starts to take a shape back once any pinch of it is over, but not on the tick of a snap, so a snap of no length only moves it. It finishes even if it's let go meanwhile. It keeps its id, but gets as many points as the outline began with. It waits while it has no room, as a squash does. While it's changing, only a pinch splits it.
- The pieces of a lump only count as one outline's jelly if their resting area is exactly the outline's. So letters that have fused with each other seldom get their shapes back.
- A body with jelly from several outlines keeps its own shape. It's carried whole, to where the jelly that its hold names best fits its places. That's judged by the points of its outline. A hold for an outline that's buried, or nearly, goes by where that was buried.

**Snaps**
- On the first tick that a snapping hold shows, each body that follows it is where the hold would have carried it, and turned as it would be there. That goes for pieces and lumps too. From then on, it's an ordinary hold.
- A hold only snaps as it starts, so not when it takes over again from a later one, or if it loses a tie.
- A body snaps as a whole, and loses its drift and its spin. Where there's room, it keeps its wobble, and any squash, inflation or pinch goes on. A squash keeps its axis on the stage, however the body is turned. A pinch that starts on the same tick grips the body as it is in its place.
- Where a snapping body would land in another, and wouldn't if it were at rest, it gives up as much of its squash, inflation, pinch and wobble as that takes, in eighths. If both are snapping, both do.
- A squash or an inflation that's under way at a snap only grows from then on while the body touches no other. That lasts until the cue has waned to what the body has, or the body is let go.
- It touches nothing along the way, and the trip makes no impact. Bodies that snap on the same tick go together, so they can trade places.
- Bodies that snap to overlapping places are eased apart, and the smaller moves further. One whose place has other jelly in it lands about as near as there's room, on any side, and doesn't move that jelly. A gap that it only just fits may be missed.
- A body snaps up against a wall that its place reaches past, or that its squash or inflation would. It doesn't give those up for a wall. If it's too long for the stage, it's only turned as far as it fits.
- A body doesn't snap if no room is found for it, or if the walls would tangle it. Nor does it while a body that isn't snapping is squashed or inflated, if it's already over a spacing nearer its place than the room that's found. Its hold is then an ordinary one from the start.
- Two places share a spot if the middle of the box around each is in the other's box. README.md has the rule for crowds of those.
- A split or a fusion that's due on the tick of a snap still happens, in the place.

**Impacts**
- An impact is reported when a body starts to touch another or a wall, at 5 spacings a second or more. Pressing harder on something that it already touches isn't one, and nor is anything that a body touches on its first tick after a split or a fusion, or on the tick that it snaps.
