// Points and outlines to build scores from.

import math { tau }
import random { Rng }
import ../polygon { Point }
import ./measures { bounds }

pub fn point(x: F64, y: F64) -> Point { Point { x, y } }

pub fn direction(turns: F64) -> Point { point((turns * tau).cos(), (turns * tau).sin()) }

pub fn pick(edit rng: Rng, choices: [F64]) -> F64 { choices[rng.below(choices.size)] }

pub fn box(left: F64, top: F64, width: F64, height: F64) -> List<Point> {
  (right, bottom) = (left + width, top + height)
  [point(left, top), point(right, top), point(right, bottom), point(left, bottom)]
}

// A disc around the origin.
pub fn disc(radius: F64) -> List<Point> {
  List.filled_by(24, at => direction(F64(at) / 24.0) * radius)
}

// Moves an outline so that the middle of its bounds' bottom edge is at `foot`.
pub fn standing(corners: [Point], foot: Point) -> List<Point> {
  (low, high) = bounds(corners)
  corners.map(corner => corner - point((low.x + high.x) / 2.0, high.y) + foot)
}

// A letter C with a thick back and long arms, which are `gap` apart.
pub fn clamp_shape(left: F64, top: F64, gap: F64) -> List<Point> {
  (inner, bottom) = (24.0 + gap, 48.0 + gap)
  xs = [0.0, 120.0, 120.0, 30.0, 30.0, 120.0, 120.0, 0.0]
  ys = [0.0, 0.0, 24.0, 24.0, inner, inner, bottom, bottom]
  List.filled_by(8, at => point(left + xs[at], top + ys[at]))
}

// A letter O that's 120 across, with a stroke of 26 and a slit on its right.
pub fn stencil(center: Point) -> List<Point> {
  around = List.filled_by(24, at => direction(0.005 + 0.99 * F64(at) / 23.0))
  around.map(way => center + way * 60.0) + around.reversed().map(way => center + way * 34.0)
}

// A square of side 60 and one of side 40, which are joined by a bar that's 20 long.
pub fn dumbbell(thickness: F64) -> List<Point> {
  (above, below) = (150.0 - thickness / 2.0, 150.0 + thickness / 2.0)
  xs = [100.0, 160.0, 160.0, 180.0, 180.0, 220.0, 220.0, 180.0, 180.0, 160.0, 160.0, 100.0]
  ys = [120.0, 120.0, above, above, 130.0, 130.0, 170.0, 170.0, below, below, 180.0, 180.0]
  List.filled_by(12, at => point(xs[at], ys[at]))
}

// Block letters that are 120 high, in the middle of a stage of 640 by 360.
pub type Letter = t | l | i | f

pub fn Letter.corners(self) -> List<Point> {
  match self {
    :t => zipped([280, 364, 364, 336, 336, 308, 308, 280], [120, 120, 149, 149, 240, 240, 149, 149])
    :l => zipped([280, 310, 310, 358, 358, 280], [120, 120, 210, 210, 240, 240])
    :i => box(304.0, 120.0, 30.0, 120.0)
    :f => zipped(
      [280, 358, 358, 309, 309, 346, 346, 309, 309, 280],
      [120, 120, 146, 146, 167, 167, 193, 193, 240, 240],
    )
  }
}

pub fn zipped(xs: [Int], ys: [Int]) -> List<Point> {
  List.filled_by(xs.size, at => point(F64(xs[at]), F64(ys[at])))
}
