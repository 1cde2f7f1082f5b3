// Splits a body in two where it has a thin neck.

import ./body { Body, Id }
import ./cuts
import ./neighbors { Neighbor }
import ./polygon { Point, after, before, outward }
import ./stage { Stage }
import ./ticks { step_seconds }

// The least speed at which the pieces spring apart, in spacings a second.
const recoil = 10.0

// Two points of a ring that face each other across its inside.
pub data Neck { first: Size, second: Size }

pub spec fn Neck.is_on(self, ring: [Point]) -> Bool { @first < ring.size and @second < ring.size }

// The points that lie strictly between two others, going clockwise.
pub fn span(from: Int, to: Int, size: Size) -> List<Int> {
  require size >= 1, -4 * size <= from <= 4 * size, -4 * size <= to <= 4 * size
  claim every at in result { 0 <= at < size }

  List.filled_by((to - from - 1).floor_mod(size), offset => (from + 1 + offset).floor_mod(size))
}

// The areas on the two sides of a neck.
pub fn Neck.areas(self, ring: [Point]) -> (F64, F64) {
  proved require @is_on(ring)

  (low, high) = (min(@first, @second), max(@first, @second))
  inner = polygon.signed_area(ring[low..=high])
  outer = polygon.signed_area(ring) - inner
  if @first < @second { (inner, outer) } else { (outer, inner) }
}

pub fn Neck.width(self, ring: [Point]) -> F64 {
  proved require @is_on(ring)

  (ring[@first] - ring[@second]).length()
}

fn has_behind(ring: [Point], at: Size, point: Point) -> Bool {
  require at < ring.size

  facing = outward(ring[after(at, ring.size)] - ring[before(at, ring.size)])
  facing.dot(point - ring[at]) < 0.0
}

// A tapering tip is thin but isn't a neck, so each side has to be sizable.
fn Neck.has_sizable_sides(self, ring: [Point], max_width: F64, spacing: F64) -> Bool {
  proved require @is_on(ring)

  (one, other) = @areas(ring)
  min(one, other) >= max(2.0 * max_width * max_width, 6.0 * spacing * spacing)
}

// Where a body should split. That's where it's being pinched, or else its thinnest neck that's
// under `max_width`, among its neighbors on its own ring.
pub fn find_neck(body: Body, neighbors: [Neighbor], max_width: F64, spacing: F64) -> Neck? {
  proved require body.has_its_grip()
  proved require every neighbor in neighbors {
    if neighbor.other == neighbor.body {
      neighbor.point < body.ring.size() and neighbor.other_point < body.ring.size()
    }
  }

  claim if result is some(neck) { neck.is_on(body.ring.positions) }

  ring = body.ring.positions[..]
  if body.pinch is some(pinch) and max_width > 0.0 {
    // A tangle can hold the waist open, so a pinch that has closed cuts whatever is left.
    is_due = pinch.grip.width(ring) < max_width or pinch.has_closed()
    if is_due and pinch.grip.has_sizable_sides(ring, max_width, spacing) { return pinch.grip }
  }

  var thinnest: Neck? = none, width = max_width
  for neighbor in neighbors {
    if neighbor.other != neighbor.body { continue }
    neck = Neck { first: neighbor.point, second: neighbor.other_point }
    (a, b) = (ring[neck.first], ring[neck.second])
    if neck.width(ring) >= width { continue }
    if not has_behind(ring, neck.first, b) or not has_behind(ring, neck.second, a) { continue }

    // Two arms that have been forced through each other look like a neck, but wind around it twice.
    if neck.has_sizable_sides(ring, max_width, spacing)
        and polygon.winding(ring, a.mix(b, 0.5)) == 1 {
      (thinnest, width) = (neck, neck.width(ring))
    }
  }

  thinnest
}

// Cuts a body at a neck, and shares its resting area in proportion to the sizes of the pieces. They
// get `id` and the one after. It returns none if a piece would be too small to hold together.
pub fn split(body: Body, neck: Neck, id: Id, stage: Stage) -> (Body, Body)? {
  proved require neck.is_on(body.ring.positions) and id < Int.max_value()
  claim if result is some((a, b)) { a.rest_area + b.rest_area == body.rest_area }
  claim if result is some((a, b)) { a.rest_area >= 1 and b.rest_area >= 1 }
  claim if result is some((a, b)) { a.id == id and b.id == id + 1 }
  claim if result is some((a, b)) { a.is_heir_of(body) and b.is_heir_of(body) }
  claim if result is some((a, b)) {
    every outline: Int {
      body.has_part_of(outline) == (a.has_part_of(outline) or b.has_part_of(outline))
    }
  }

  (one, other) = neck.areas(body.ring.positions)
  first_share = one / (one + other)
  first_area = try (F64(body.rest_area) * first_share).round().to_int()
  if not 0 < first_area < body.rest_area { return none }

  // Neither piece gets the neck's own points, so they start clear of each other.
  size = body.ring.size()
  var first = body.ring.trace(span(neck.first, neck.second, size))
  var second = body.ring.trace(span(neck.second, neck.first, size))

  across = body.ring.positions[neck.second] - body.ring.positions[neck.first]
  apart = outward(across).normalize_or_zero()
  parting = (polygon.mean(first.motions) - polygon.mean(second.motions)).dot(apart)
  kick = apart * max(recoil * stage.spacing * step_seconds - parting, 0.0)
  for edit motion in first.motions { motion += kick * (1.0 - first_share) }
  for edit motion in second.motions { motion -= kick * first_share }

  // An outline goes with each piece that has its points. If neither has, it goes with the larger.
  is_first_larger = first_share >= 0.5
  first_outlines = body.outlines.filter(outline => {
    first.sources.has(outline) or (is_first_larger and not second.sources.has(outline))
  })

  second_outlines = body.outlines.filter(outline => {
    second.sources.has(outline) or (not is_first_larger and not first.sources.has(outline))
  })

  middle = body.ring.positions[neck.first] + across / 2.0
  var a = try body.remade(id, first, first_area, first_outlines, middle, stage)
  var b =
    try body.remade(id + 1, second, body.rest_area - first_area, second_outlines, middle, stage)

  // The pieces share the jelly by their areas, and not by their points, so their momentum would be
  // off if they each kept the drift that their own points have.
  missing = body.ring.drift() - b.ring.drift().mix(a.ring.drift(), first_share)
  a.ring.push(missing)
  b.ring.push(missing)

  (a.cuts.lips, b.cuts.lips) = cuts.after_split(body, [neck.first, neck.second], a, b)
  (a, b)
}
