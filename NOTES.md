# Notes

## Open questions
- **Does inflating change the enclosed area?** SPEC.md says that outlines inflate "while keeping their enclosed area", and they can't do both at once. Here a body swells while the cue lasts, and then returns to its resting area, which the cue never changes.
- **Can a letter have a hole?** SPEC.md speaks of rings of points, so a body is one ring. An O or an A has to be given as a stencil, with a slit that joins its hole to the outside.

## Rules that must always hold
1. **No jelly is made or lost.** Splitting and fusing keep the total resting area exactly, in whole units.
2. **Bodies fuse only when they may.** Both materials have to allow it, and the two have to have touched for long enough, without a break.
3. **Seeking is the same as playing.** A beat has exactly the same outlines however it was reached.
4. **A body keeps its size.** However it's squashed, it encloses about its resting area, unless a cue is inflating it.
5. **Jelly is solid.** Bodies don't pass through each other, or leave the stage.
6. **Bad input never crashes the demo.** A score or a beat that makes no sense is refused, with the reason.
