// Ways to turn and move a shape without bending it.

import ./polygon { Point, zero }

// Turns points about the origin, and then shifts them. The turn is a cosine and a sine.
pub data Placement { turn: Point, shift: Point }

pub fn Placement.apply(self, point: Point) -> Point { point.rotate(@turn) + @shift }

pub fn Placement.apply_to(self, points: [Point]) -> List<Point> {
  claim result.size == points.size

  points.map(point => @apply(point))
}

// The placement that moves a shape first, and then does what this one does.
pub fn Placement.moved(self, by: Point) -> Placement { Placement { ..self, shift: @apply(by) } }

// This placement, followed by another.
pub fn Placement.then(self, next: Placement) -> Placement {
  Placement { turn: @turn.rotate(next.turn), shift: next.apply(@shift) }
}

// The turn that undoes another.
pub fn reversed(turn: Point) -> Point { Point { x: turn.x, y: -turn.y } }

// The placement that takes some points nearest to others. If any turn would do, it makes none.
pub fn fit(from: [Point], to: [Point]) -> Placement {
  require from.size == to.size

  (from_middle, to_middle) = (polygon.mean(from), polygon.mean(to))
  var agreement = zero
  for at, point in from {
    agreement += (to[at] - to_middle).rotate(reversed(point - from_middle))
  }

  turn = agreement.normalize() else Point { x: 1.0, y: 0.0 }
  Placement { turn, shift: to_middle - from_middle.rotate(turn) }
}
