// Joins two bodies that have been pressed together.

import ./body { Body, Id }
import ./burials
import ./cuts
import ./material { Material }
import ./polygon { Point }
import ./score { Tick }
import ./splitting { span }
import ./stage { Stage }
import ./touches { Pair, Touches }
import ./trace { Trace }

// Two surfaces are one seam for as far as they're within this many spacings of each other.
const seam_gap = 1.5

// Whether bodies of two materials may fuse, when they've been touching for some ticks.
pub fn may_fuse(materials: [Material], a: Int, b: Int, ticks: Int) -> Bool {
  require 0 <= a < materials.size, 0 <= b < materials.size

  materials[a].fuses_with.has(b)
    and materials[b].fuses_with.has(a)
    and ticks >= max(materials[a].fuse_ticks, materials[b].fuse_ticks)
}

// The same rule as SPEC.md gives it, for the bodies themselves.
pub spec fn is_allowed(
  a: Body,
  b: Body,
  materials: [Material],
  touches: Touches,
  now: Tick,
) -> Bool {
  a.id != b.id
    and consents(a, b, materials, touches, now)
    and consents(b, a, materials, touches, now)
}

spec fn consents(
  body: Body,
  other: Body,
  materials: [Material],
  touches: Touches,
  now: Tick,
) -> Bool {
  require body.id != other.id

  material = materials.get(body.material) else return false
  since = touches.get(Pair.of_bodies(body.id, other.id)) else return false
  material.fuses_with.has(other.material) and now - since >= material.fuse_ticks
}

// A point on each ring, at one end of their seam. The indexes may run past either end of the ring.
data End { a: Int, b: Int }

fn point_at(ring: [Point], at: Int) -> Point {
  require ring.size >= 1

  ring[at.floor_mod(ring.size)]
}

fn End.gap(self, a: [Point], b: [Point]) -> F64 {
  require a.size >= 1, b.size >= 1

  (point_at(a, @a) - point_at(b, @b)).length()
}

// Whether it's at most this many laps past the ends of its rings.
spec fn End.is_within(self, laps: Int, a: [Point], b: [Point]) -> Bool {
  -laps * a.size <= @a < (laps + 1) * a.size and -laps * b.size <= @b < (laps + 1) * b.size
}

// A seam takes at most 3/8 of a ring in each direction, so some of each ring is always left.
fn End.is_in_reach(self, start: End, a: [Point], b: [Point]) -> Bool {
  proved require @is_within(4, a, b) and start.is_within(0, a, b)

  (@a - start.a).abs() <= a.size * 3 / 8 and (@b - start.b).abs() <= b.size * 3 / 8
}

// Follows a seam like a zipper. Both rings are clockwise, so they run opposite ways along it.
fn seam_end(a: [Point], b: [Point], start: End, direction: Int, max_gap: F64) -> End {
  proved require start.is_within(0, a, b) and -1 <= direction <= 1
  claim result.is_within(1, a, b)

  var end = End { a: start.a + direction, b: start.b - direction }
  loop {
    on_a = End { ..end, a: end.a + direction }
    on_b = End { ..end, b: end.b - direction }
    next = if on_a.gap(a, b) <= on_b.gap(a, b) { on_a } else { on_b }
    if next.gap(a, b) > max_gap or not next.is_in_reach(start, a, b) { return end }
    end = next
  }
}

// Whether an end can move out to `next` without covering a point of a third body.
fn End.has_room(self, next: End, first: Body, second: Body, bodies: [Body]) -> Bool {
  (a, b) = (first.ring.positions[..], second.ring.positions[..])
  covered = [point_at(a, @a), point_at(a, next.a), point_at(b, next.b), point_at(b, @b)]
  bodies.all(body => {
    body.id == first.id
      or body.id == second.id
      or body.ring.positions.all(position => polygon.winding(covered, position) == 0)
  })
}

// Which ends of a seam may move out to widen its joint.
table Widening | moves_ahead: Bool | moves_behind: Bool {
  both_ways    | true              | true
  ahead_only   | true              | false
  behind_only  | false             | true
  neither      | false             | false
}

// The outline around two of the bodies, without their seam at `site`.
fn joined_trace(
  first: Body,
  second: Body,
  bodies: [Body],
  site: Point,
  min_width: F64,
  widening: Widening,
  spacing: F64,
) -> Trace {
  (a, b) = (first.ring.positions[..], second.ring.positions[..])
  start = End { a: polygon.nearest(a, site), b: polygon.nearest(b, site) }
  var ahead = seam_end(a, b, start, 1, seam_gap * spacing)
  var behind = seam_end(a, b, start, -1, seam_gap * spacing)

  // A joint that was a neck would split again at once, so it's widened where there's room.
  var moves_ahead = widening.moves_ahead, moves_behind = widening.moves_behind
  while moves_ahead or moves_behind {
    width = min(
      (point_at(a, ahead.a) - point_at(a, behind.a)).length(),
      (point_at(b, ahead.b) - point_at(b, behind.b)).length(),
    )

    wider = (End { a: ahead.a + 1, b: ahead.b - 1 }, End { a: behind.a - 1, b: behind.b + 1 })
    is_in_reach = wider.0.is_in_reach(start, a, b) and wider.1.is_in_reach(start, a, b)
    if width >= min_width or not is_in_reach { break }

    moves_ahead = moves_ahead and ahead.has_room(wider.0, first, second, bodies)
    moves_behind = moves_behind and behind.has_room(wider.1, first, second, bodies)
    if moves_ahead { ahead = wider.0 }
    if moves_behind { behind = wider.1 }
  }

  one = first.ring.trace(span(ahead.a - 1, behind.a + 1, a.size))
  other = second.ring.trace(span(behind.b - 1, ahead.b + 1, b.size))
  Trace {
    positions: one.positions + other.positions,
    motions: one.motions + other.motions,
    sources: one.sources + other.sources,
    origins: one.origins + other.origins,
  }
}

// Makes one of two bodies that touch at `site`, clear of the other `bodies`. It has the material of
// the larger, or in a tie of the first. It returns none if they're too tangled or crushed for one
// ring to go around them.
pub fn fuse(
  a: Body,
  b: Body,
  bodies: [Body],
  site: Point,
  id: Id,
  materials: [Material],
  stage: Stage,
) -> Body? {
  require 0 <= a.material < materials.size, 0 <= b.material < materials.size
  claim if result is some(fused) { fused.rest_area == a.rest_area + b.rest_area }
  claim if result is some(fused) {
    fused.id == id and fused.is_heir_of(if a.rest_area >= b.rest_area { a } else { b })
  }

  claim if result is some(fused) {
    every outline: Int {
      fused.has_part_of(outline) == (a.has_part_of(outline) or b.has_part_of(outline))
    }
  }

  larger = if a.rest_area >= b.rest_area { a } else { b }
  smaller = if a.rest_area >= b.rest_area { b } else { a }
  min_width = 1.5 * materials[larger.material].neck_width + 2.0 * stage.spacing
  rest_area = a.rest_area.checked_add(b.rest_area)
    else panic("outlines don't overlap, so their areas add up to about the stage's at most")
  outlines = a.outlines + b.outlines.filter(outline => not a.has_part_of(outline))

  // A wide joint can also run into these two, as it does into a letter's other foot.
  for widening in Widening.all {
    trace = joined_trace(a, b, bodies, site, min_width, widening, stage.spacing)
    var fused = larger.remade(id, trace, rest_area, outlines, site, stage) else continue

    // Pieces that a pinch has flung about mustn't fly off together when they meet again.
    if a.has_been_pinched and b.has_been_pinched {
      drift = a.ring.drift().mix(b.ring.drift(), F64(b.rest_area) / F64(rest_area))
      fused.ring.push(drift - fused.ring.drift())
    }

    fused.cuts.lips = cuts.after_fusion(a.cuts.lips, b.cuts.lips)
    fused.burials.append(burials.inherited(smaller, fused))
    return fused
  }

  none
}
