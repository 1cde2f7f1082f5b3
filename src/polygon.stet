// Geometry of closed polygons, whose last corner joins their first.
//
// The y axis points down, as on a screen, so a polygon that runs clockwise has a positive area.

import vectors { Vec2 }

pub type Point = Vec2<F64>

pub const zero = Point { x: 0.0, y: 0.0 }

// The index that follows `at` in a ring of `size` items.
pub fn after(at: Size, size: Size) -> Int {
  if at + 1 == size { 0 } else { at + 1 }
}

// The index that comes before `at` in a ring of `size` items.
pub fn before(at: Size, size: Size) -> Int {
  if at == 0 { size - 1 } else { at - 1 }
}

// Turns the direction of a clockwise polygon's edge so that it points outside. It keeps its length.
pub fn outward(along: Point) -> Point { Point { x: along.y, y: -along.x } }

pub fn signed_area(corners: [Point]) -> F64 {
  // Measuring from a corner keeps a small polygon's area accurate far from the origin.
  origin = corners.first() else return 0.0
  var twice = 0.0
  for at in 2..corners.size {
    twice += (corners[at - 1] - origin).cross(corners[at] - origin)
  }

  twice / 2.0
}

// The center of the area that a polygon encloses. It isn't a number if there's no area.
pub fn center(corners: [Point]) -> Point {
  origin = corners.first() else zero
  var moment = zero, twice = 0.0
  for at in 2..corners.size {
    (a, b) = (corners[at - 1] - origin, corners[at] - origin)
    moment += (a + b) * a.cross(b)
    twice += a.cross(b)
  }

  origin + moment / (3.0 * twice)
}

pub fn perimeter(corners: [Point]) -> F64 {
  var length = 0.0
  for at, corner in corners {
    length += (corners[after(at, corners.size)] - corner).length()
  }

  length
}

pub fn mean(points: [Point]) -> Point {
  var sum = zero
  for point in points { sum += point }
  sum / F64(points.size)
}

// The index of the corner that's nearest to a point.
pub fn nearest(corners: [Point], to: Point) -> Size {
  require corners.size >= 1
  claim result < corners.size

  corners.find_min_by(corner => (corner - to).length_squared()) else never
}

// Counts how many times the polygon goes clockwise around the point, which is 0 if it's outside.
pub fn winding(corners: [Point], point: Point) -> Int {
  var turns = 0
  for at, from in corners {
    to = corners[after(at, corners.size)]
    if (from.y <= point.y) == (to.y <= point.y) { continue }
    side = (to - from).cross(point - from)
    if from.y < to.y and side > 0.0 { turns += 1 }
    if from.y > to.y and side < 0.0 { turns -= 1 }
  }

  turns
}

// Rounds off a polygon's corners a little.
pub fn smoothed(corners: [Point]) -> List<Point> {
  claim result.size == corners.size

  List.filled_by(corners.size, at => {
    between = corners[before(at, corners.size)].mix(corners[after(at, corners.size)], 0.5)
    corners[at].mix(between, 0.5)
  })
}

// A point on the edge from corner `edge` to the next, by the fraction of the way along that it is.
pub data EdgePoint { edge: Size, along: F64 }

// Reads a value at this point, from a list that has one for each corner.
pub fn EdgePoint.between(self, values: [Point]) -> Point {
  require @edge < values.size

  values[@edge].mix(values[after(@edge, values.size)], @along)
}

// Returns `count` points at equal distances around a polygon, starting at its first corner.
pub fn even_edge_points(corners: [Point], count: Size) -> List<EdgePoint> {
  claim result.all(at => at.edge < corners.size)

  stride = perimeter(corners) / F64(count)
  var found = List<EdgePoint>(), covered = 0.0
  for edge, corner in corners {
    length = (corners[after(edge, corners.size)] - corner).length()
    while found.size < count and F64(found.size) * stride < covered + length {
      found.push(EdgePoint { edge, along: (F64(found.size) * stride - covered) / length })
    }

    covered += length
  }

  found
}

data Edge { polygon: Size, index: Size, from: Point, to: Point }

fn Edge.left(self) -> F64 { min(@from.x, @to.x) }
fn Edge.right(self) -> F64 { max(@from.x, @to.x) }
fn Edge.top(self) -> F64 { min(@from.y, @to.y) }
fn Edge.bottom(self) -> F64 { max(@from.y, @to.y) }

// Whether the other edge touches or crosses the line through this one.
fn Edge.divides(self, other: Edge) -> Bool {
  along = @to - @from
  along.cross(other.from - @from) * along.cross(other.to - @from) <= 0.0
}

fn Edge.meets(self, other: Edge) -> Bool {
  @left() <= other.right()
    and other.left() <= @right()
    and @top() <= other.bottom()
    and other.top() <= @bottom()
    and @divides(other)
    and other.divides(self)
}

spec fn Edge.is_in(self, polygons: [List<Point>]) -> Bool {
  @polygon < polygons.size and @index < polygons[@polygon].size
}

// Finds two edges that meet, other than those that share a corner.
fn find_meeting(polygons: [List<Point>]) -> (Edge, Edge)? {
  claim if result is some((a, b)) { a.is_in(polygons) and b.is_in(polygons) }

  var edges = List<Edge>()
  for polygon, corners in polygons {
    invariant every edge in edges { edge.is_in(polygons) }

    for index, from in corners {
      edges.push(Edge { polygon, index, from, to: corners[after(index, corners.size)] })
    }
  }

  edges.sort_by(edge => edge.left())
  for at, edge in edges {
    size = polygons[edge.polygon].size
    for other in edges[at + 1..] {
      if other.left() > edge.right() { break }
      is_next_door = other.polygon == edge.polygon
        and (other.index == after(edge.index, size) or other.index == before(edge.index, size))

      if not is_next_door and edge.meets(other) { return (edge, other) }
    }
  }

  none
}

// Finds two edges at which a polygon touches or crosses itself, the earlier one first.
pub fn find_crossing(corners: List<Point>) -> (Size, Size)? {
  claim if result is some((first, second)) { first <= second < corners.size }

  (a, b) = try find_meeting([corners])
  (min(a.index, b.index), max(a.index, b.index))
}

// Finds two polygons that touch or overlap, the earlier one first. They're the same one if a
// polygon touches itself. No polygon may have the same corner twice in a row.
pub fn find_overlap(polygons: [List<Point>]) -> (Size, Size)? {
  if find_meeting(polygons) is some((a, b)) {
    return (min(a.polygon, b.polygon), max(a.polygon, b.polygon))
  }

  // No edges meet, so a polygon is inside another if any of its corners is.
  for inner, corners in polygons {
    corner = corners.first() else continue
    for outer, around in polygons {
      if outer != inner and winding(around, corner) != 0 {
        return (min(inner, outer), max(inner, outer))
      }
    }
  }

  none
}
