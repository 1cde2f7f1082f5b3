// Measures outlines as a caller would, in the plainest way, and shares nothing with the library.

import ./polygon { Point }
import ./shapes { box }

fn edge(ring: [Point], at: Int) -> (Point, Point) { (ring[at], ring[(at + 1) % ring.size]) }

// It's negative if the outline is inside out.
pub fn enclosed_area(ring: [Point]) -> F64 {
  var twice = 0.0
  for at in 0..ring.size {
    (a, b) = edge(ring, at)
    twice += (a.x - b.x) * (a.y + b.y)
  }

  twice / 2.0
}

pub fn crosses_itself(ring: [Point]) -> Bool {
  for first in 2..ring.size {
    (a, b) = edge(ring, first)
    for second in 0..first - 1 {
      (c, d) = (ring[second], ring[second + 1])
      if (b - a).cross(c - a) * (b - a).cross(d - a) >= -1e-9 { continue }
      if (d - c).cross(a - c) * (d - c).cross(b - c) < -1e-9 { return true }
    }
  }

  false
}

test "a bow tie crosses itself, and a box doesn't" {
  var corners = box(10.0, 10.0, 30.0, 20.0)
  expect enclosed_area(corners) == 600.0 and not crosses_itself(corners)
  expect enclosed_area(corners.reversed()) == -600.0

  at = each(0..4)
  corners.swap(at, (at + 1) % 4)
  expect crosses_itself(corners)
}
