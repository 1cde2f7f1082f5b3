// What presses on a body during a tick, and how it bears that on the next.

import ./body { Body }
import ./polygon { Point, zero }

// A body starts to firm up once it has lost this share of its area.
const slack = 0.0025

// A trapped body that has lost this share has no room to spare.
const cramped_loss = 0.05

pub data Load {
  // The sum of the directions that it's pushed in.
  pushes: Point = zero,
  // Whether it's pushed from opposite sides. If not, it can move out of the way.
  is_trapping: Bool = false,
  // The greatest mass of any body that touches it.
  heaviest: F64 = 0.0,
  // Whether it has been forced into another body, or another into it.
  is_jammed: Bool = false,
}

// Notes that something touches the body, and would push it in this direction.
pub inline fn Load.add(edit self, direction: Point) {
  if direction.dot(@pushes) < 0.0 { @is_trapping = true }
  @pushes += direction
}

pub inline fn Load.add_body(edit self, direction: Point, mass: F64, is_jammed: Bool) {
  @add(direction)
  @heaviest = max(@heaviest, mass)
  if is_jammed { @is_jammed = true }
}

pub fn Load.is_touching(self) -> Bool { @pushes != zero or @is_trapping }

pub fn Load.is_touching_a_body(self) -> Bool { @heaviest > 0.0 }

// How many times its own mass a body pushes back with. Pressure and shape memory are only as strong
// as its points are heavy, so a far heavier body would otherwise crush it. This mustn't lag behind
// the squeeze, or the body would give back more of a bounce than it took.
pub fn Load.firmness(self, body: Body) -> F64 {
  most = @heaviest / F64(body.rest_area)
  if most <= 1.0 or not @is_trapping { return 1.0 }
  squeeze = max(body.lost_share() / slack, 1.0)
  min(squeeze * squeeze, most)
}

// Whether a cue would have to force its way. A pinch takes some area by itself, so during one, the
// area can't tell.
pub fn Load.leaves_no_room(self, body: Body) -> Bool {
  @is_jammed or (@is_trapping and body.pinch is none and body.lost_share() > cramped_loss)
}
