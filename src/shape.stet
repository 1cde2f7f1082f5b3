// Shape memory: what a body looks like at rest, and how far a ring of points has strayed from that.
//
// A shape has six modes, which are the smoothest ways for it to move: it can slide, stretch and
// bend. Jelly gives way easily in those, and hardly at all in any other way. That's why a letter
// wobbles as a whole, and its strokes keep their thickness.

import ./polygon { Point, zero }
import ./pose { Stretch }

const mode_count = 6

type Mode = Int where 0 <= it < mode_count

// How far one point moves with each mode.
pub type Weights = [F64; mode_count]

// How much there is of each mode in a ring. The first is its position, and the next two its
// stretch.
pub type Modes = [Point; mode_count]

pub type Shape {
  // Where the points are at rest, around the origin.
  pub readonly points: List<Point>,
  // There's an item for each point. Over all the points, the modes are orthonormal.
  pub readonly weights: List<Weights>,
  at_rest: Modes,
  // The square of the most that a unit of a mode strains any edge, averaged over the modes that
  // deform it. They all stiffen alike, so they have to count alike toward the strain. Otherwise a
  // round of bends could give back more than it took, and a wobble would never die away.
  steepness: F64,
} where weights.size == points.size

// The shape of these points, scaled to enclose `area`. Their own area has to be positive.
pub fn Shape.new(points: [Point], area: F64) -> Shape {
  claim result.weights.size == points.size

  (center, scale) = (polygon.mean(points), (area / polygon.signed_area(points)).sqrt())
  centered = points.map(point => (point - center) * scale)
  var weights: List<Weights> = centered.map(p => [1.0, p.x, p.y, p.x * p.x, p.x * p.y, p.y * p.y])
  for mode in 0..mode_count { make_orthonormal(edit weights, mode) }

  var steepest = [0.0; mode_count]
  for at, point in centered {
    next = polygon.after(at, centered.size)
    length_squared = (centered[next] - point).length_squared()
    if length_squared == 0.0 { continue }
    for mode in 0..mode_count {
      rise = weights[next][mode] - weights[at][mode]
      steepest[mode] = max(steepest[mode], rise * rise / length_squared)
    }
  }

  steepness = steepest[1..].sum() / F64(mode_count - 1)
  Shape { at_rest: project(weights, centered), steepness, weights, points: centered }
}

// One step of the Gram-Schmidt process.
fn make_orthonormal(edit weights: [Weights], mode: Mode) {
  whole = product(weights, mode, mode)
  for earlier in 0..mode {
    shared = product(weights, mode, earlier)
    for edit weight in weights { weight[mode] -= shared * weight[earlier] }
  }

  // On an ellipse, one mode is a mix of the others. Only rounding is left of it, so it's dropped.
  left = product(weights, mode, mode)
  scale = if left > whole * 1e-14 { 1.0 / left.sqrt() } else { 0.0 }
  for edit weight in weights { weight[mode] *= scale }
}

fn product(weights: [Weights], a: Mode, b: Mode) -> F64 {
  var sum = 0.0
  for weight in weights { sum += weight[a] * weight[b] }
  sum
}

fn project(weights: [Weights], points: [Point]) -> Modes {
  require points.size == weights.size

  var modes = [zero; mode_count]
  for at, point in points {
    for mode in 0..mode_count { modes[mode] += point * weights[at][mode] }
  }

  modes
}

// The modes that come closest to these points.
pub fn Shape.fit(self, points: [Point]) -> Modes {
  require points.size == @weights.size

  project(@weights, points)
}

// Where these modes put one point.
pub inline fn Shape.point(self, modes: Modes, at: Int) -> Point {
  var point = zero
  for mode in 0..mode_count { point += modes[mode] * @weights[at][mode] }
  point
}

// Moves modes a `fraction` of the way to the resting shape, turned to match them and then
// stretched. If they're badly bent it moves them further, up to `most` of the way.
pub fn Shape.relax(self, modes: Modes, stretch: Stretch, fraction: F64, most: F64 = 1.0) -> Modes {
  // This is the turn at which the pull has no torque. With any other, a squash would spin the body.
  var turn = zero
  for mode in 1..=2 {
    turn.x += modes[mode].cross(stretch.apply(@at_rest[mode].perpendicular()))
    turn.y -= modes[mode].cross(stretch.apply(@at_rest[mode]))
  }

  turn = turn.normalize() else Point { x: 1.0, y: 0.0 }
  var errors = [zero; mode_count], posing = [zero; mode_count]
  for mode in 1..mode_count {
    plain = @at_rest[mode].rotate(turn)
    posed = stretch.apply(plain)
    (errors[mode], posing[mode]) = (posed - modes[mode], posed - plain)
  }

  // Like rubber, it stiffens the further it's bent, so that a heavy pile can't fold it over. It
  // doesn't for the share of a pose that it has no room to take, or it would force its way through
  // its neighbors.
  whole_pose = dot(posing, posing)
  untaken = if whole_pose > 0.0 { (dot(errors, posing) / whole_pose).clamp(0.0, 1.0) } else { 0.0 }
  var bends = copy errors
  for mode in 1..mode_count { bends[mode] -= posing[mode] * untaken }

  strain = dot(bends, bends) * @steepness
  stiffened = min(fraction * (1.0 + 10.0 * strain) + strain * strain * strain, most)
  var relaxed = modes
  for mode in 1..mode_count { relaxed[mode] += errors[mode] * stiffened }
  relaxed
}

fn dot(a: Modes, b: Modes) -> F64 {
  var sum = 0.0
  for mode in 0..mode_count { sum += a[mode].dot(b[mode]) }
  sum
}
