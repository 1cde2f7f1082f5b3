// How cues distort the shape that a body is trying to return to.

import ./polygon { Point, zero }

// Both fields are logarithms, so the poses of cues that overlap can just be added.
pub data Pose {
  // Its length is how far the shape is flattened, and its angle is twice that of the squashed axis.
  squash: Point = zero,
  // How much the shape's area grows.
  swell: F64 = 0.0,
}

pub Pose is vector

// However many cues overlap, no length and no area changes by more than this factor.
pub const max_distortion = 4.0

// Scales lengths along a unit `axis` by `factor`, and those across it so as to keep the area.
pub fn Pose.squashed(axis: Point, factor: F64) -> Pose {
  Pose { squash: axis.rotate(axis) * factor.ln() }
}

pub fn Pose.inflated(factor: F64) -> Pose { Pose { swell: factor.ln() } }

pub fn Pose.limited(self) -> Pose {
  limit = max_distortion.ln()
  Pose {
    squash: @squash * (limit / max(@squash.length(), limit)),
    swell: @swell.clamp(-limit, limit),
  }
}

// The pose that's as close to `goal` as can be reached by changing the logarithm of any length by
// about `limit`.
pub fn Pose.toward(self, goal: Pose, limit: F64) -> Pose {
  (squash, swell) = (goal.squash - @squash, goal.swell - @swell)
  Pose {
    squash: @squash + squash * (limit / max(squash.length(), limit)),
    swell: @swell + swell.clamp(-2.0 * limit, 2.0 * limit),
  }
}

// A linear map, given by where it takes the two axes.
pub data Stretch { x: Point, y: Point }

pub fn Stretch.apply(self, point: Point) -> Point { @x * point.x + @y * point.y }

pub fn Stretch.area_factor(self) -> F64 { @x.cross(@y) }

// The map that a pose stands for. The negated pose gives its inverse.
pub fn Pose.stretch(self) -> Stretch {
  (amount, scale) = (@squash.length(), (@swell / 2.0).exp())
  even = amount.cosh() * scale
  uneven = @squash.normalize_or_zero() * (amount.sinh() * scale)
  Stretch {
    x: Point { x: even + uneven.x, y: uneven.y },
    y: Point { x: uneven.y, y: even - uneven.x },
  }
}
