// The loose outline that a ring is made from.

import ./polygon { EdgePoint, Point, after, before, zero }

// The fewest points that a ring is given, however small it is.
const min_points = 8

// A loop of at most this many points is a twist in a tip. A longer one may have a body inside it.
pub const max_twist = 12

// A point is on a whisker if those on each side of it are within this many edges of each other. At
// a square corner, they're 1.41 apart.
const whisker_span = 1.25

// Where a point's jelly was drawn: the center of its outline, and the way from there.
pub data Origin { center: Point, offset: Point }

// The points are in clockwise order.
pub data Trace {
  positions: List<Point> = [],
  // How far each point moves in a step.
  motions: List<Point> = [],
  // Which of the score's outlines each point came from.
  sources: List<Size> = [],
  origins: List<Origin> = [],
}
  where motions.size == positions.size,
    sources.size == positions.size,
    origins.size == positions.size

// The trace of a clockwise polygon that's at rest where it was drawn.
pub fn Trace.drawn(corners: List<Point>, source: Size) -> Trace {
  center = polygon.center(corners)
  Trace {
    positions: corners,
    motions: List.filled(corners.size, zero),
    sources: List.filled(corners.size, source),
    origins: corners.map(corner => Origin { center, offset: corner - center }),
  }
}

// Spreads points evenly along a trace, about `spacing` apart.
pub fn Trace.resampled(self, spacing: F64) -> Trace {
  count = (polygon.perimeter(@positions) / spacing).round().to_int(0, 1 << 48)
    else panic("a trace lies on the stage, so its length is finite")

  @spread(max(count, min_points))
}

// Spreads this many points evenly along a trace.
pub fn Trace.spread(self, count: Size) -> Trace {
  edge_points = polygon.even_edge_points(@positions, count)
  Trace {
    positions: edge_points.map(at => at.between(@positions)),
    motions: edge_points.map(at => at.between(@motions)),
    sources: edge_points.map(at => @sources[at.edge]),
    origins: edge_points.map(at => @origin_at(at)),
  }
}

// An edge that joins two outlines' jelly counts as the first one's.
fn Trace.origin_at(self, at: EdgePoint) -> Origin {
  require at.edge < @positions.size

  (origin, next) = (@origins[at.edge], after(at.edge, @positions.size))
  if @sources[next] != @sources[at.edge] { return origin }
  Origin { ..origin, offset: origin.offset.mix(@origins[next].offset, at.along) }
}

// Spreads the points evenly, without the whiskers, cracks and twists that surgery leaves, since a
// new body would keep those for good. It returns none if the trace is too tangled or crushed for
// that.
pub fn Trace.tidied(self, spacing: F64) -> Trace? {
  if not polygon.signed_area(@positions) > 0.0 { return none }
  var trace = @resampled(spacing)
  trace.trim_whiskers()
  while polygon.find_crossing(trace.positions) is some((first, second)) {
    (inside, outside) = (second - first, trace.positions.size - (second - first))
    if min(inside, outside) > max_twist { return none }
    if inside <= outside {
      trace.remove_range(first + 1, second + 1)
    } else {
      trace.remove_range(second + 1, trace.positions.size)
      trace.remove_range(0, first + 1)
    }
  }

  if polygon.signed_area(trace.positions) > 0.0 { trace.resampled(spacing) } else { none }
}

// Removing a whisker's tip makes a tip of the next point, until it's wide enough to stay. A crack
// is a whisker that points inward.
fn Trace.trim_whiskers(edit self) {
  limit = whisker_span * polygon.perimeter(@positions) / F64(@positions.size)
  var at = 0, passed = 0
  while passed < @positions.size and @positions.size > min_points {
    size = @positions.size
    if (@positions[after(at, size)] - @positions[before(at, size)]).length() < limit {
      @remove_range(at, at + 1)
      (at, passed) = (before(at, size - 1), 0)
    } else {
      (at, passed) = (after(at, size), passed + 1)
    }
  }
}

fn Trace.remove_range(edit self, from: Int, to: Int) {
  require 0 <= from <= to <= @positions.size

  @positions.remove_range(from, to)
  @motions.remove_range(from, to)
  @sources.remove_range(from, to)
  @origins.remove_range(from, to)
}
