// Keeps bodies on the stage.

import ./body { Body }
import ./polygon { Point, zero }
import ./stage { Stage }
import ./ticks { step_seconds }
import ./touches { Pair, Press, Wall, touch_distance }

// Moves a body's points back inside the walls, and notes where they touch.
pub fn confine(edit body: Body, stage: Stage, friction: F64, edit presses: List<Press>) {
  corner = Point { x: stage.width, y: stage.height }
  margin = touch_distance * stage.spacing
  for at in 0..body.ring.size() {
    position = body.ring.positions[at]
    if margin < position.x < corner.x - margin and margin < position.y < corner.y - margin {
      continue
    }

    motion = body.ring.motions[at]
    inside = position.max(zero).min(corner)
    for wall in Wall.all {
      (gap, inward) = match wall {
        :left => (position.x, Point { x: 1.0, y: 0.0 })
        :right => (corner.x - position.x, Point { x: -1.0, y: 0.0 })
        :top => (position.y, Point { x: 0.0, y: 1.0 })
        :bottom => (corner.y - position.y, Point { x: 0.0, y: -1.0 })
      }

      if gap <= margin {
        body.load.add_wall(inward)
        pair = Pair { body: body.id, against: :wall(wall) }
        (speed, mass) = (-motion.dot(inward) / step_seconds, F64(body.rest_area))
        presses.push(Press { pair, position: inside, speed, mass })
      }
    }

    push = inside - position
    body.ring.nudge(at, push + drag(motion, push.normalize_or_zero(), push.length() * friction))

    // Friction, or just rounding, may have left it outside.
    body.ring.positions[at] = body.ring.positions[at].max(zero).min(corner)
  }
}

// What friction takes from a motion along a surface. That's all of it, if it's within `grip`.
pub fn drag(motion: Point, normal: Point, grip: F64) -> Point {
  along = normal.perpendicular()
  along * -motion.dot(along).clamp(-grip, grip)
}
