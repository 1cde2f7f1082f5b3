// Says whether a body is whole, which is untangled and near its resting area. Mending keeps a
// pinched body so, and a snap or a new set of points mustn't spoil that.

import ./body { Body }
import ./polygon { Point }

// **A pinch moves jelly aside.** This is what a tick may do to a body whose outline was `earlier`.
pub spec fn stays_whole(earlier: List<Point>, body: Body) -> Bool {
  (if is_untangled(earlier) { is_untangled(body.ring.positions) })
    and (if is_whole(earlier, body.rest_area) and not body.is_crushed { has_its_size(body) })
}

// A piece has no earlier outline, so it has to be whole from the start.
pub spec fn is_born_whole(body: Body) -> Bool {
  is_untangled(body.ring.positions) and has_its_size(body)
}

// It's within 10% of its resting area, unless it's being inflated.
spec fn has_its_size(body: Body) -> Bool {
  (area, rest_area) = (polygon.signed_area(body.ring.positions), F64(body.rest_area))
  body.pose.swell != 0.0 or 0.9 * rest_area <= area <= 1.1 * rest_area
}

// Whether an outline runs clockwise without meeting itself.
pub fn is_untangled(outline: List<Point>) -> Bool {
  polygon.signed_area(outline) > 0.0 and polygon.find_crossing(outline) is none
}

// Whether an outline encloses what a caller is promised.
pub fn is_sized(outline: List<Point>, rest_area: Int) -> Bool {
  0.9 * F64(rest_area) <= polygon.signed_area(outline) <= 1.1 * F64(rest_area)
}

pub fn is_whole(outline: List<Point>, rest_area: Int) -> Bool {
  is_sized(outline, rest_area) and is_untangled(outline)
}

// Whether a body would be no less whole with this outline.
pub fn is_as_whole(outline: List<Point>, body: Body) -> Bool {
  if not is_untangled(body.ring.positions) { return true }
  is_untangled(outline)
    and (is_sized(outline, body.rest_area) or not is_sized(body.ring.positions, body.rest_area))
}

// Whether a body is too large or too small, with no inflation to account for that.
pub fn is_wrong_size(body: Body) -> Bool {
  body.pose.swell == 0.0 and not is_sized(body.ring.positions, body.rest_area)
}
