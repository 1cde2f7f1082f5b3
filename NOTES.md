# Notes

## Open questions
- **Does inflating change the enclosed area?** SPEC.md says that outlines inflate "while keeping their enclosed area", and they can't do both at once. Here a body swells while the cue lasts, and then returns to its resting area, which the cue never changes.
- **Can a letter have a hole?** SPEC.md speaks of rings of points, so a body is one ring. An O or an A has to be given as a stencil, with a slit that joins its hole to the outside.

## Rules that must always hold
1. **No jelly is made or lost.** Splitting and fusing keep the total resting area exactly, in whole units.
2. **Bodies fuse only when they may.** Both materials have to allow it, and the two have to have touched for long enough, without a break.
3. **Seeking is the same as playing.** A beat has exactly the same outlines however it was reached.
4. **A body keeps its size.** However it's squashed, it encloses about its resting area, unless a cue is inflating it.
5. **Jelly is solid.** Bodies don't pass through each other, or leave the stage.
6. **Bad input never crashes the demo.** A score or a beat that makes no sense is refused, with the reason.

## Other rules
**Time and cues**
- A tick is 1/120 of a second, and a beat goes to its nearest tick. A score has one tempo. For music whose tempo changes, set it to 60 and give times in seconds.
- The score is fixed when the show is made, so cues can't be added as it plays.
- A cue first shows on the tick after its beat. One that starts after the end is ignored.
- A cue for an outline follows that outline's points through splits and fusions, and acts on the whole of each body that has any.
- Squashes and inflations that overlap multiply, up to a factor of 4. A body takes at least 1/6 of a second to halve a length, so a very short cue doesn't reach its full factor. Nor does a body that has no room.

**Motion**
- The stage's four walls are always solid.
- Bodies coast at no more than 180 spacings a second.
- Surfaces rest a quarter of a spacing apart, and count as touching within 0.4.
- An outline's points are spread evenly, so they may cut its corners slightly.
- Between two bodies, the lower friction counts.

**Splitting and fusing**
- Any neck splits, whether it came from a pinch, from a crush or from the outline itself. But each side has to enclose at least 6 square spacings, and twice the square of `neck_width`.
- A pinch cuts one stroke: of those on its line, the one that divides the area most evenly. It closes by at most 90 spacings a second, so it may outlast a short cue. It ends early if the body splits elsewhere or is pinched again.
- A body doesn't fuse while it's being pinched. A body that's badly tangled waits to split or fuse until it isn't.
- Time in contact counts from before a `become`, so bodies that are already together fuse on that cue. It starts again for a body that has just split or fused.
- A fused body has the material of the larger one, or in a tie, of the one with the lower id.
- Bodies fuse along one seam. Where else they touched is left as a crack, since a body doesn't fuse with itself.
- A body made by a split or a fusion has a new id. It rests in the shape that it was born with, a little rounded, and never returns to being a letter.

**Impacts**
- An impact is reported when a body starts to touch another or a wall, at 5 spacings a second or more. Pressing harder on something that it already touches isn't one, and nor is anything that a body touches on its first tick after a split or a fusion.
