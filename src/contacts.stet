// Keeps bodies out of each other, and each part of a body out of the rest of it.

import ./body { Body, are_same, has_point, have_own_ids }
import ./material { Material }
import ./neighbors { Neighbor, edges_between }
import ./polygon { EdgePoint, Point, after, before, outward }
import ./resistance { point_mass }
import ./ring { Ring }
import ./ticks { step_seconds }
import ./touches { Pair, Press, touch_distance }
import ./walls { drag }

// These are in spacings. Surfaces are held a skin apart, so that a hard push doesn't tangle them.
const skin = 0.25
const max_push = 0.5

// Bodies are jammed together if a step takes a point this many spacings past the other's surface.
const jam_depth = 0.1

// Surfaces face the same way if the cosine of the angle between them is over this.
const same_way = 0.5

// How far away, in spacings, a point starts to be watched.
pub const reach = 2.0

// A point that may run into an edge during this tick. Bodies are given by their indexes.
pub data Contact {
  body: Size,
  point: Size,
  other: Size,
  edge: Size,
  // If they've touched, the most that they were closing by in a step.
  closing: F64? = none,
}

pub spec fn are_in(contacts: [Contact], bodies: [Body]) -> Bool {
  every contact in contacts {
    has_point(bodies, contact.body, contact.point)
      and has_point(bodies, contact.other, contact.edge)
  }
}

// Where a point is in relation to a ring. The gap is negative if it's inside.
data Approach { nearest: EdgePoint, normal: Point, gap: F64 }

// How far along an edge's line a point is, where the edge runs from 0 to 1.
inline fn fraction_along(ring: [Point], edge: Int, point: Point) -> F64 {
  along = ring[after(edge, ring.size)] - ring[edge]
  length_squared = along.length_squared()
  if length_squared > 0.0 { (point - ring[edge]).dot(along) / length_squared } else { 0.0 }
}

// Slides along a ring from an edge for as long as that comes nearer to the point.
inline fn nearest_edge_point(ring: [Point], start: Size, point: Point) -> EdgePoint {
  require start < ring.size
  claim result.edge < ring.size

  var edge = start, along = fraction_along(ring, edge, point)
  for _ in 0..3 {
    if 0.0 <= along <= 1.0 { break }
    next = if along < 0.0 { before(edge, ring.size) } else { after(edge, ring.size) }
    next_along = fraction_along(ring, next, point)
    if along < 0.0 and next_along >= 1.0 { break }
    if along > 1.0 and next_along <= 0.0 { break }
    (edge, along) = (next, next_along)
  }

  if along >= 1.0 {
    return EdgePoint { edge: after(edge, ring.size), along: 0.0 }
  }

  EdgePoint { edge, along: max(along, 0.0) }
}

inline fn approach(ring: [Point], nearest: EdgePoint, point: Point) -> Approach {
  corner = ring[nearest.edge]
  ahead = unit(ring[after(nearest.edge, ring.size)] - corner)
  if nearest.along > 0.0 {
    return Approach { nearest, normal: outward(ahead), gap: (point - corner).dot(outward(ahead)) }
  }

  // At a sharp corner, neither edge alone can tell inside from outside.
  outside = outward(ahead + unit(corner - ring[before(nearest.edge, ring.size)]))
  offset = point - corner
  side = if offset.dot(outside) < 0.0 { -1.0 } else { 1.0 }
  Approach { nearest, normal: unit(offset) * side, gap: offset.length() * side }
}

// Like normalize_or_zero, but without its care for lengths that no stage has.
inline fn unit(vector: Point) -> Point {
  length = vector.length()
  if length > 0.0 { vector * (1.0 / length) } else { vector }
}

// The direction in which a ring's surface faces at one of its points.
pub fn facing(ring: [Point], at: Size) -> Point {
  require at < ring.size

  unit(outward(ring[after(at, ring.size)] - ring[before(at, ring.size)]))
}

// Measures from a point to the nearer of the two edges that meet at its neighbor.
fn measure(bodies: [Body], neighbor: Neighbor) -> Approach {
  proved require neighbor.is_in(bodies)
  claim has_point(bodies, neighbor.other, result.nearest.edge)

  point = bodies[neighbor.body].ring.positions[neighbor.point]
  ring = bodies[neighbor.other].ring.positions[..]
  ahead = nearest_edge_point(ring, neighbor.other_point, point)
  behind = nearest_edge_point(ring, before(neighbor.other_point, ring.size), point)
  is_ahead = (ahead.between(ring) - point).length_squared()
    <= (behind.between(ring) - point).length_squared()

  approach(ring, if is_ahead { ahead } else { behind }, point)
}

// How far a point has to move to be a skin outside a ring, which is zero if it's that far already.
pub fn way_out(ring: [Point], point: Point, spacing: F64) -> Point {
  require ring.size >= 1

  found = approach(ring, nearest_edge_point(ring, polygon.nearest(ring, point), point), point)
  found.normal * max(skin * spacing - found.gap, 0.0)
}

// Whether a point is on the inner side of an edge of its own ring, in the shape that it remembers.
fn is_behind_at_rest(ring: Ring, point: Size, nearest: EdgePoint) -> Bool {
  proved require point < ring.size() and nearest.edge < ring.size()

  resting = ring.resting_points()
  approach(resting, nearest, resting[point]).gap < 0.0
}

pub fn find(bodies: [Body], neighbors: [Neighbor]) -> List<Contact> {
  proved require every neighbor in neighbors { neighbor.is_in(bodies) }
  claim are_in(result, bodies)

  var contacts = List<Contact>(), is_tangled = Map<Size, Bool>()
  for neighbor in neighbors {
    Approach { nearest, normal, gap } = measure(bodies, neighbor)

    Neighbor { body, point, other, .. } = neighbor

    // Surfaces that meet face each other. If they face the same way, one has been forced past the
    // other's near side, and a contact with the far side would hook it there.
    if body != other and facing(bodies[body].ring.positions, point).dot(normal) > same_way {
      continue
    }

    // A point can be behind an edge without having run into it. It may be across a thin stroke of
    // its own body, or beside a tip that has been bent inside out. A contact would glue it there.
    if gap <= 0.0 {
      position = bodies[body].ring.positions[point]
      if body == other or polygon.winding(bodies[other].ring.positions, position) <= 0 { continue }
    }

    // Where a stroke or a tip has been turned inside out, its two sides face each other, and a
    // contact would keep them so for good. So a tangled ring is free to go back to its shape.
    if body == other and is_behind_at_rest(bodies[body].ring, point, nearest) {
      outline = bodies[body].ring.positions
      if is_tangled.get_or_insert_by(body, () => polygon.find_crossing(outline) is not none) {
        continue
      }
    }

    contacts.push(Contact { body, point, other, edge: nearest.edge })
  }

  contacts
}

// Pushes apart the points and edges that are too close, for one step.
pub fn resolve(edit bodies: [Body], edit contacts: [Contact], materials: [Material], spacing: F64) {
  proved require are_in(contacts, bodies)
  proved require every body in bodies { 0 <= body.material < materials.size }
  claim are_in(contacts, bodies) and are_same(bodies, old bodies)

  for edit contact in contacts {
    Contact { body, point, other, .. } = contact
    position = bodies[body].ring.positions[point]
    size = bodies[other].ring.size()
    nearest = nearest_edge_point(bodies[other].ring.positions, contact.edge, position)
    if body == other and edges_between(point, nearest.edge, size) <= 1 { continue }
    contact.edge = nearest.edge

    Approach { normal, gap, .. } = approach(bodies[other].ring.positions, nearest, position)
    if gap > touch_distance * spacing { continue }

    motion = bodies[body].ring.motions[point] - nearest.between(bodies[other].ring.motions)
    contact.closing = max(contact.closing else 0.0, -motion.dot(normal))
    if body != other {
      (mass, other_mass) = (resistance.mass(bodies[body]), resistance.mass(bodies[other]))
      is_jammed = gap < -jam_depth * spacing
      bodies[body].load.add_body(normal, other_mass, bodies[other].has_been_pinched, is_jammed)
      bodies[other].load.add_body(-normal, mass, bodies[body].has_been_pinched, is_jammed)
    }

    if gap >= skin * spacing { continue }

    depth = min(skin * spacing - gap, max_push * spacing)
    friction =
      min(materials[bodies[body].material].friction, materials[bodies[other].material].friction)
    push = normal * depth + drag(motion, normal, depth * friction)

    // Each side moves in proportion to the other's mass, so momentum is kept.
    (mass, other_mass) = (point_mass(bodies[body]), point_mass(bodies[other]))
    (near, far) = (1.0 - nearest.along, nearest.along)
    share = push / (other_mass + mass * (near * near + far * far))
    bodies[body].ring.nudge(point, share * other_mass)
    bodies[other].ring.nudge(nearest.edge, share * (-mass * near))
    bodies[other].ring.nudge(after(nearest.edge, size), share * (-mass * far))
  }
}

// Where two different bodies have touched.
pub fn presses(bodies: [Body], contacts: [Contact]) -> List<Press> {
  proved require are_in(contacts, bodies) and have_own_ids(bodies)

  contacts.filter_map(contact => {
    closing = try contact.closing
    if contact.body == contact.other { return none }
    body = bodies[contact.body]
    other = bodies[contact.other]
    Press {
      pair: Pair.of_bodies(body.id, other.id),
      position: body.ring.positions[contact.point],
      speed: closing / step_seconds,
      mass: 1.0 / (1.0 / F64(body.rest_area) + 1.0 / F64(other.rest_area)),
    }
  })
}
