// Squeezes a waist into a body, as a finger and thumb would. If that makes a neck, it then splits.

import ./polygon { Point, after }
import ./ring { Ring }
import ./score { Tick }
import ./splitting { Neck }

// The most that a waist narrows by in a tick, in spacings.
const max_closing = 0.75

pub type Pinch {
  pub readonly grip: Neck,
  // How wide the waist was at first, how wide it may be now, and how much it narrows each tick.
  full_width: F64,
  width: F64,
  closing: F64,
  ticks_left: Size,
  // Whether it has run into a tangle that keeps its waist from closing.
  is_blocked: Bool = false,
}

// Grips a ring on the line through its middle along `axis`, to narrow it to just under `neck_width`
// over some ticks. It returns none if the ring has collapsed so that the line misses it.
pub fn Pinch.new(ring: [Point], axis: Point, ticks: Tick, neck_width: F64, spacing: F64) -> Pinch? {
  claim if result is some(pinch) { pinch.grip.is_on(ring) }

  grip = try find_grip(ring, axis.normalize_or_zero())
  width = (ring[grip.first] - ring[grip.second]).length()
  distance = max(width - if neck_width > 0.0 { 0.9 * neck_width } else { spacing }, 0.0)
  needed = (distance / (max_closing * spacing)).to_int(0, 1 << 48)
    else panic("a ring is on the stage, so its width is finite")
  ticks_left = max(ticks, needed + 1)
  Pinch { grip, full_width: width, width, closing: distance / F64(ticks_left), ticks_left }
}

// The line may cross several strokes. This picks the one that divides the area most evenly.
fn find_grip(ring: [Point], axis: Point) -> Neck? {
  claim if result is some(neck) { neck.is_on(ring) }

  center = polygon.mean(ring)
  var crossings = List<(F64, Size)>()
  for at, from in ring {
    invariant every crossing in crossings { crossing.1 < ring.size }

    next = after(at, ring.size)
    (side, next_side) = (axis.cross(from - center), axis.cross(ring[next] - center))
    if (side < 0.0) == (next_side < 0.0) { continue }
    along = side / (side - next_side)
    crossings.push((axis.dot(from.mix(ring[next], along)), if along < 0.5 { at } else { next }))
  }

  crossings.sort_by(crossing => crossing.0)
  strokes = List.filled_by(crossings.size / 2, at => {
    Neck { first: crossings[2 * at].1, second: crossings[2 * at + 1].1 }
  })

  strokes.max_by(stroke => {
    (one, other) = stroke.areas(ring)
    min(one, other)
  })
}

// The pinch as it is on the next tick, or none if it lets go.
pub fn Pinch.next(self) -> Pinch? {
  if @ticks_left == 0 { return none }
  Pinch { ..self, width: @width - @closing, ticks_left: @ticks_left - 1 }
}

// The pinch without this tick's closing, for when that went too far.
pub fn Pinch.stalled(self) -> Pinch { Pinch { ..self, width: @width + @closing } }

// The pinch as it is once its waist has been let out to the width that it has in this ring.
pub fn Pinch.reopened(self, ring: [Point]) -> Pinch {
  proved require @grip.is_on(ring)

  Pinch { ..self, width: max(@width, @grip.width(ring)) }
}

pub fn Pinch.blocked(self) -> Pinch { Pinch { ..self, is_blocked: true } }

// Whether it has used up its time, or has found that it can close no further.
pub fn Pinch.has_closed(self) -> Bool { @ticks_left == 0 or @is_blocked }

// Squeezes a ring for one step. The jelly that's pressed out of the waist swells the rest, and the
// little of it that comes back to the waist is pressed out again.
pub fn Pinch.squeeze(self, edit ring: Ring, spacing: F64) {
  area = polygon.signed_area(ring.positions)
  @narrow(edit ring, spacing)
  ring.swell(area - polygon.signed_area(ring.positions))
  @narrow(edit ring, spacing)
}

// Draws facing points together. They may be wider apart the further they are from the grip, which
// gives the waist its curve.
fn Pinch.narrow(self, edit ring: Ring, spacing: F64) {
  size = ring.size()
  finger = min((0.7 * @full_width / spacing).to_int_clamped(0, size) + 2, size / 4)
  for offset in -finger..=finger {
    (a, b) = ((@grip.first + offset).floor_mod(size), (@grip.second - offset).floor_mod(size))
    slope = F64(offset) / F64(finger)
    allowed = @width + 2.0 * @full_width * slope * slope
    across = ring.positions[b] - ring.positions[a]
    if across.length() <= allowed { continue }

    pull = across.normalize_or_zero() * ((across.length() - allowed) / 2.0)
    ring.nudge(a, pull)
    ring.nudge(b, -pull)
  }
}
