// Keeps a pinched body on course while it touches nothing. A ring bends and spins about the mean of
// its points. A pinch can take that far from the center of its area, which would then swing in
// circles. So the center is moved as the mean would have moved.

import ./body { Body }
import ./polygon { Point }
import ./stage { Stage, moved_on_stage }
import ./wholeness { is_as_whole }

// Puts a body back on course after a tick that began with the outline `earlier`, and has it
// mended there. Mending has the last word, so a body is only put back again if it stays as whole.
pub fn keep(edit body: Body, earlier: [Point], stage: Stage, mend: fn(edit Body)) {
  if body.load.is_touching() or not has_a_center(earlier, body) {
    mend(edit body)
    return
  }

  center = polygon.center(earlier) + polygon.mean(body.ring.positions) - polygon.mean(earlier)
  on_course = centered(body, center, stage)
  body.ring.positions = on_course
  mend(edit body)
  if body.ring.positions == on_course { return }

  outline = centered(body, center, stage)
  if is_as_whole(outline, body) { body.ring.positions = outline }
}

// An outline that has collapsed has none to speak of.
fn has_a_center(outline: [Point], body: Body) -> Bool {
  polygon.signed_area(outline) > F64(body.rest_area) / 8.0
}

// A body's outline, with the center of its area moved to a point.
fn centered(body: Body, center: Point, stage: Stage) -> List<Point> {
  claim result.size == body.ring.size()

  outline = body.ring.positions
  if not has_a_center(outline, body) { return outline }
  moved_on_stage(outline, center - polygon.center(outline), stage)
}
