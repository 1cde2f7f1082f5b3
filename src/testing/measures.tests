// Measures outlines as a caller would, in the plainest way, and shares nothing with the library.

import ../polygon { Point }
import ./shapes { box }

fn edge(ring: [Point], at: Int) -> (Point, Point) { (ring[at], ring[(at + 1) % ring.size]) }

// It's negative if the outline is inside out.
pub fn enclosed_area(ring: [Point]) -> F64 {
  var twice = 0.0
  for at in 0..ring.size {
    (a, b) = edge(ring, at)
    twice += (a.x - b.x) * (a.y + b.y)
  }

  twice / 2.0
}

// The center of the area that an outline encloses.
pub fn center_of(ring: [Point]) -> Point {
  var sum = Point { x: 0.0, y: 0.0 }
  for at in 0..ring.size {
    (a, b) = edge(ring, at)
    sum += (a + b) * (a.x * b.y - b.x * a.y)
  }

  sum / (6.0 * enclosed_area(ring))
}

// How many degrees an outline is from `tilt`, by the clockwise turn that best fits the points that
// were `drawn` to its own.
pub fn degrees_off(ring: [Point], drawn: [Point], tilt: F64) -> F64 {
  (center, drawn_center) = (center_of(ring), center_of(drawn))
  var along = 0.0, across = 0.0
  for at, point in ring {
    (from, to) = (drawn[at] - drawn_center, point - center)
    along += from.x * to.x + from.y * to.y
    across += from.x * to.y - from.y * to.x
  }

  ((across.atan2(along).to_degrees() - tilt + 180.0).floor_mod(360.0) - 180.0).abs()
}

// Whether a body that has never split or fused is within a spacing and 3 degrees of its place.
pub fn is_home(ring: [Point], drawn: [Point], center: Point, tilt: F64 = 0.0) -> Bool {
  (center_of(ring) - center).length() <= 6.0 and degrees_off(ring, drawn, tilt) <= 3.0
}

// The width and the height of the box around an outline.
pub fn extent(ring: [Point]) -> Point {
  (low, high) = bounds(ring)
  high - low
}

pub fn crosses_itself(ring: [Point]) -> Bool {
  for first in 2..ring.size {
    (a, b) = edge(ring, first)
    for second in 0..first - 1 {
      (c, d) = (ring[second], ring[second + 1])
      if (b - a).cross(c - a) * (b - a).cross(d - a) >= -1e-9 { continue }
      if (d - c).cross(a - c) * (d - c).cross(b - c) < -1e-9 { return true }
    }
  }

  false
}

fn is_inside(point: Point, ring: [Point]) -> Bool {
  var is_in = false
  for at in 0..ring.size {
    (a, b) = edge(ring, at)
    if (a.y < point.y) == (b.y < point.y) { continue }
    if point.x < a.x + (b.x - a.x) * (point.y - a.y) / (b.y - a.y) { is_in = not is_in }
  }

  is_in
}

// How far a point is from an outline. It's negative if the point is inside.
fn clearance(point: Point, ring: [Point]) -> F64 {
  var least = F64.infinity()
  for at in 0..ring.size {
    (a, b) = edge(ring, at)
    along = if a == b { 0.0 } else { (point - a).dot(b - a) / (b - a).length_squared() }
    least = min(least, (a.mix(b, along.clamp(0.0, 1.0)) - point).length_squared())
  }

  if is_inside(point, ring) { -least.sqrt() } else { least.sqrt() }
}

// Whether an outline crosses itself, or has a point on an edge that isn't one of its own two.
pub fn touches_itself(ring: [Point]) -> Bool {
  for at, point in ring {
    for other in at + 1..at + ring.size - 1 {
      (a, b) = edge(ring, other % ring.size)
      if clearance(point, [a, b]).abs() < 1e-9 { return true }
    }
  }

  crosses_itself(ring)
}

// The top left and bottom right corners of the box around an outline.
pub fn bounds(ring: [Point]) -> (Point, Point) {
  var low = ring[0], high = ring[0]
  for point in ring { (low, high) = (low.min(point), high.max(point)) }
  (low, high)
}

// The distance between two outlines, or `most` if that's less. If they overlap, it's minus the
// depth of the deepest point.
pub fn gap(one: [Point], other: [Point], most: F64) -> F64 {
  min(least_clearance(one, other, most), least_clearance(other, one, most))
}

// The furthest that a point of either outline is from the other.
pub fn mismatch(one: [Point], other: [Point]) -> F64 {
  var most = 0.0
  for point in one { most = max(most, clearance(point, other).abs()) }
  for point in other { most = max(most, clearance(point, one).abs()) }
  most
}

fn least_clearance(points: [Point], ring: [Point], most: F64) -> F64 {
  (low, high) = bounds(ring)
  var least = most
  for point in points {
    if low.x - most < point.x < high.x + most and low.y - most < point.y < high.y + most {
      least = min(least, clearance(point, ring))
    }
  }

  least
}

test "a bow tie crosses itself, and a box doesn't" {
  var corners = box(10.0, 10.0, 30.0, 20.0)
  expect enclosed_area(corners) == 600.0 and not touches_itself(corners)
  expect enclosed_area(corners.reversed()) == -600.0

  at = each(0..4)
  corners.swap(at, (at + 1) % 4)
  expect crosses_itself(corners)
}

test "the gap between two boxes is negative once they overlap" {
  (left, expected) = each((60.0, 9.0), (47.0, 7.0), (40.0, 0.0), (36.0, -4.0))
  (large, small) = (box(10.0, 10.0, 30.0, 30.0), box(left, 20.0, 10.0, 10.0))
  expect gap(large, small, 9.0).is_near(expected, 1e-9)
    and gap(small, large, 9.0).is_near(expected, 1e-9)
}
