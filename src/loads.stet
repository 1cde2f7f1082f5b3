// What presses on a body during a tick, and how it bears that on the next.

import ./body { Body }
import ./cues { Playing }
import ./polygon { Point, zero }
import ./stage { Stage }

// A body starts to firm up against a heavier one once it has lost this share of its area, and to
// brace itself against any once it has lost the second.
const slack = 0.0025
const heap_slack = 0.01

// A trapped body that has lost this share has no room to spare.
const cramped_loss = 0.05

pub data Load {
  // The sum of the directions that it's pushed in.
  pushes: Point = zero,
  // Whether it's pushed from opposite sides. If not, it can move out of the way.
  is_trapping: Bool = false,
  // The greatest mass of any body that touches it.
  heaviest: F64 = 0.0,
  // Whether it touches a wall, or a body that no pinch has reached.
  is_backed: Bool = false,
  // Whether it has been forced into another body, or another into it.
  is_jammed: Bool = false,
}

// Notes that something touches the body, and would push it in this direction.
inline fn Load.add(edit self, direction: Point) {
  if direction.dot(@pushes) < 0.0 { @is_trapping = true }
  @pushes += direction
}

pub inline fn Load.add_wall(edit self, direction: Point) {
  @add(direction)
  @is_backed = true
}

pub inline fn Load.add_body(
  edit self,
  direction: Point,
  mass: F64,
  has_been_pinched: Bool,
  is_jammed: Bool,
) {
  @add(direction)
  @heaviest = max(@heaviest, mass)
  if not has_been_pinched { @is_backed = true }
  if is_jammed { @is_jammed = true }
}

pub fn Load.is_touching(self) -> Bool { @pushes != zero or @is_trapping }

pub fn Load.is_touching_a_body(self) -> Bool { @heaviest > 0.0 }

// Whether anything gives jelly weight, while these cues are playing.
pub fn gives_weight(stage: Stage, playing: [Playing]) -> Bool {
  stage.gravity != zero or playing.any(one => one.cue.action is :push(_) | :pull(_) | :hold(_))
}

// Sets how hard a body pushes back, for one step. Pressure and shape memory are only as strong as
// its points are heavy, so a far heavier body would otherwise crush it, and so would a heap of its
// equals. Firmness mustn't lag behind the squeeze, or the body would give back more of a bounce
// than it took. That's why it never matches another's bracing, which it would learn of a tick late.
pub fn Load.resist(self, edit body: Body, has_weight: Bool) {
  claim body.is_same(old body)

  // Floating pieces that are only caught on each other have nothing to push against, so firming up
  // would set them traveling. Mending keeps their size.
  is_floating = body.has_been_pinched and not has_weight and not @is_backed
  is_squeezed = @is_trapping and @is_touching_a_body() and not is_floating
  lost = if is_squeezed { body.lost_share() } else { 0.0 }
  body.firmness = max(min(firming(lost, slack), @heaviest / F64(body.rest_area)), 1.0)

  // There are no heaps without weight. And a pinch takes some area by itself, so bracing for that
  // would force the body into others.
  may_brace = has_weight and body.pinch is none
  needed = if may_brace { firming(lost, heap_slack) / body.firmness } else { 1.0 }

  // Going all the way at once would set a stack rattling, as each body outdid the next in turn.
  bracing = (body.bracing + max(needed, 1.0)) / 2.0

  // Bracing mustn't add momentum either, or a heap that was still falling would crush itself.
  if bracing > body.bracing {
    body.ring.push(body.ring.drift() * (body.bracing / bracing - 1.0))
  }

  body.bracing = bracing
}

fn firming(lost: F64, allowed: F64) -> F64 {
  squeeze = max(lost / allowed, 1.0)
  squeeze * squeeze
}

// Whether a cue would have to force its way. A pinch takes some area by itself, so during one, the
// area can't tell.
pub fn Load.leaves_no_room(self, body: Body) -> Bool {
  @is_jammed or (@is_trapping and body.pinch is none and body.lost_share() > cramped_loss)
}
