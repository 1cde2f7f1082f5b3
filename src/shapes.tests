// Shapes that several modules' tests use.

import ./polygon { Point }

pub fn point(x: F64, y: F64) -> Point { Point { x, y } }

pub fn box(left: F64, top: F64, width: F64, height: F64) -> List<Point> {
  (right, bottom) = (left + width, top + height)
  [point(left, top), point(right, top), point(right, bottom), point(left, bottom)]
}
