// What presses on a body during a tick.

import ./body { Body }
import ./cues { Playing }
import ./polygon { Point, zero }
import ./stage { Stage }

// A trapped body that has lost this share has no room to spare.
const cramped_loss = 0.05

pub data Load {
  // The sum of the directions that it's pushed in.
  pushes: Point = zero,
  // Whether it's pushed from opposite sides. If not, it can move out of the way.
  is_trapping: Bool = false,
  // The greatest mass of any body that touches it.
  heaviest: F64 = 0.0,
  // Whether it touches a wall, or a body that no pinch has reached.
  is_backed: Bool = false,
  // Whether it has been forced into another body, or another into it.
  is_jammed: Bool = false,
}

// Notes that something touches the body, and would push it in this direction.
inline fn Load.add(edit self, direction: Point) {
  if direction.dot(@pushes) < 0.0 { @is_trapping = true }
  @pushes += direction
}

pub inline fn Load.add_wall(edit self, direction: Point) {
  @add(direction)
  @is_backed = true
}

pub inline fn Load.add_body(
  edit self,
  direction: Point,
  mass: F64,
  has_been_pinched: Bool,
  is_jammed: Bool,
) {
  @add(direction)
  @heaviest = max(@heaviest, mass)
  if not has_been_pinched { @is_backed = true }
  if is_jammed { @is_jammed = true }
}

pub fn Load.is_touching(self) -> Bool { @pushes != zero or @is_trapping }

pub fn Load.is_touching_a_body(self) -> Bool { @heaviest > 0.0 }

// Whether anything gives jelly weight, while these cues are playing.
pub fn gives_weight(stage: Stage, playing: [Playing]) -> Bool {
  stage.gravity != zero or playing.any(one => one.cue.action is :push(_) | :pull(_) | :hold(_))
}

// Whether a cue would have to force its way. A pinch takes some area by itself, so during one, the
// area can't tell.
pub fn Load.leaves_no_room(self, body: Body) -> Bool {
  @is_jammed or (@is_trapping and body.pinch is none and body.lost_share() > cramped_loss)
}
