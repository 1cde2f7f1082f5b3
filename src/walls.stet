// Keeps rings on the stage.

import ./polygon { Point, zero }
import ./ring { Ring }
import ./score { Stage }

pub fn confine(edit ring: Ring, stage: Stage, friction: F64) {
  corner = Point { x: stage.width, y: stage.height }
  for at in 0..ring.size() {
    position = ring.positions[at]
    if stage.has(position) { continue }

    push = position.max(zero).min(corner) - position
    normal = push.normalize_or_zero()
    ring.nudge(at, push + drag(ring.motions[at], normal, push.length() * friction))

    // Friction, or just rounding, may have left it outside.
    ring.positions[at] = ring.positions[at].max(zero).min(corner)
  }
}

// What friction takes from a motion along a surface. That's all of it, if it's within `grip`.
pub fn drag(motion: Point, normal: Point, grip: F64) -> Point {
  along = normal.perpendicular()
  along * -motion.dot(along).clamp(-grip, grip)
}
