// The box that a show plays in, and what fits inside it.

import ./limits { max_acceleration, max_side }
import ./polygon { Point, zero }

// A box with solid walls. Its top left corner is (0, 0), and y points down.
pub data Stage {
  width: F64,
  height: F64,
  // The distance between a body's points, at least 1. Aim for a quarter of a letter's stroke.
  spacing: F64,
  // In units a second squared.
  gravity: Point = zero,
}

pub fn Stage.is_valid(self) -> Bool {
  1.0 <= @spacing <= @width <= max_side
    and @spacing <= @height <= max_side
    and @gravity.length() <= max_acceleration
}

pub fn Stage.has(self, point: Point) -> Bool {
  0.0 <= point.x <= @width and 0.0 <= point.y <= @height
}

// Whether these points could be moved onto the stage, without turning them.
pub fn Stage.has_room_for(self, points: [Point]) -> Bool {
  var low = points.first() else return true
  for point in points { low = low.min(point) }
  points.all(point => @has(point - low))
}

// Moves points together, by as near to `wanted` as leaves them on the stage. If they span more than
// the stage, its walls flatten them.
pub fn moved_on_stage(points: [Point], wanted: Point, stage: Stage) -> List<Point> {
  corner = Point { x: stage.width, y: stage.height }
  var shift = wanted
  for point in points { shift = shift.max(-point).min(corner - point) }
  points.map(point => (point + shift).max(zero).min(corner))
}
