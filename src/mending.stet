// Keeps a body whole once it has been pinched. A pinch bends jelly much further than pressure and
// shape memory can be trusted with, and so does springing back, so each tick's outline is checked
// and mended before it's shown.

import ./body { Body }
import ./loads { gives_weight }
import ./polygon { Point, after, zero }
import ./ring { Ring }
import ./score { Score, Tick }
import ./stage { Stage, moved_on_stage }
import ./ticks { ticks_per_second }
import ./touches { Touches }
import ./trace { max_twist }
import ./wholeness { is_untangled, is_whole, is_wrong_size, stays_whole }

// How far a body's area may be from its resting area. A caller is promised 10%.
const area_tolerance = 0.09

// How many times a ring's dents are halved before ironing gives up.
const ironing_passes = 5

// Bodies that touch for this long are leaning on each other, and haven't just bumped.
const leaning_ticks = ticks_per_second / 4

// A crush lasts until the body is free, since it would otherwise spring back into its neighbors.
pub fn is_being_crushed(body: Body, score: Score, touching: Touches, now: Tick) -> Bool {
  proved require score.is_playable()

  if body.is_crushed { return touches.is_leaned_on(touching, body.id, now) }

  // Without weight, pieces that touch are only caught on each other.
  body.pinch is none
    and wanted_scale(body) is not none
    and gives_weight(score.stage, score.playing_at(now))
    and touches.is_leaned_on(touching, body.id, now - leaning_ticks)
}

// Mends what a tick has done to a body, whose outline was `earlier`.
pub fn mend(edit body: Body, earlier: List<Point>, score: Score) {
  proved require body.fits(score) and earlier.size == body.ring.size()
  claim body.is_same(old body) and stays_whole(earlier, body)

  if not is_untangled(body.ring.positions) {
    if is_untangled(earlier) {
      untangle(edit body, earlier, score)
    } else if ironed(body.ring, score.stage) is some(outline) {
      // It was tangled before its pinch, so it has no shape to go back to.
      body.ring.positions = outline
    }
  }

  // A body that others are crushing has to give way like any other, or they'd be forced into it.
  if body.is_crushed { return }
  resize(edit body, polygon.mean(body.ring.positions), score.stage)

  // Scaling can't help a body that reaches across the stage, or that has closed to a sliver.
  if is_wrong_size(body) and is_whole(earlier, body.rest_area) {
    hold_whole(edit body.ring, earlier, body.rest_area, score.stage)
  }
}

fn untangle(edit body: Body, earlier: List<Point>, score: Score) {
  proved require body.fits(score) and earlier.size == body.ring.size()
  claim if is_untangled(earlier) { is_untangled(body.ring.positions) }

  // Holding alone would keep a fold hooked for good, but ironing would open a pinch's waist, or
  // push a crushed body into its neighbors.
  if body.pinch is none
      and not body.is_crushed
      and ironed(body.ring, score.stage) is some(outline) {
    body.ring.positions = outline
    return
  }

  held = hold_tangles(edit body.ring, earlier, score.stage)
  if score.materials[body.material].neck_width == 0.0 {
    body.pinch = body.pinch?.stalled()
  } else if held > max_twist {
    // It's cut now. A small twist doesn't count, so that most jelly still splits on the beat.
    body.pinch = body.pinch?.blocked()
  }
}

// A ring's outline with just enough of its dents taken out to untangle it, if that does.
fn ironed(ring: Ring, stage: Stage) -> List<Point>? {
  claim if result is some(outline) { is_untangled(outline) and outline.size == ring.size() }

  smooth = ring.without_dents()
  var outline = copy ring.positions
  for _ in 0..ironing_passes {
    for at, edit point in outline { point = point.mix(smooth[at], 0.5) }
    outline = moved_on_stage(outline, zero, stage)
    if is_untangled(outline) { return outline }
  }

  none
}

// Where two edges cross, their points move as one clump for this tick, in the shape that they had
// `earlier`. Clumps that then cross are joined, so at worst the whole ring keeps its shape. It
// returns how many points it held.
fn hold_tangles(edit ring: Ring, earlier: List<Point>, stage: Stage) -> Int {
  proved require earlier.size == ring.size()
  claim if is_untangled(earlier) { is_untangled(ring.positions) }

  size = ring.size()
  all_points = List.filled_by(size, at => at)
  var clumps = copy all_points, held = Set<Int>()
  while polygon.find_crossing(ring.positions) is some((a, b)) {
    joined = [a, after(a, size), b, after(b, size)].map(at => clumps[at])
    if joined.all(clump => clump == joined[0]) { break }

    points = all_points.filter(at => joined.has(clumps[at]))
    for at in points { clumps[at] = joined[0] }
    move_as_one(edit ring, points, earlier, stage)
    held.extend(points)
  }

  if is_untangled(ring.positions) { return held.size }

  // The ring has flipped right over, or rounding has made a clump meet itself.
  ring.positions = earlier
  size
}

// The ring moves on for this tick, in the shape that it had `earlier`.
fn hold_whole(edit ring: Ring, earlier: List<Point>, rest_area: Int, stage: Stage) {
  proved require earlier.size == ring.size()

  move_as_one(edit ring, List.filled_by(ring.size(), at => at), earlier, stage)
  if not is_whole(ring.positions, rest_area) { ring.positions = earlier }
}

// Gives some points the shape that they had `earlier`. They keep their middle and their momentum.
fn move_as_one(edit ring: Ring, points: [Int], earlier: [Point], stage: Stage) {
  proved require earlier.size == ring.size() and every at in points { 0 <= at < ring.size() }

  (trace, shape) = (ring.trace(points), points.map(at => earlier[at]))
  moved = moved_on_stage(shape, polygon.mean(trace.positions) - polygon.mean(shape), stage)
  motion = polygon.mean(trace.motions)
  for index, at in points {
    (ring.positions[at], ring.motions[at]) = (moved[index], motion)
  }
}

// Scales a body around `anchor`, if it encloses too much or too little.
pub fn resize(edit body: Body, anchor: Point, stage: Stage) {
  claim if is_untangled(old body.ring.positions) { is_untangled(body.ring.positions) }

  scale = wanted_scale(body) else return
  outline = moved_on_stage(body.ring.positions.map(point => anchor.mix(point, scale)), zero, stage)
  if is_untangled(outline) { body.ring.positions = outline }
}

// The scale that would bring a body's area just within the tolerance, if it's outside that. An
// inflation allows anything from the resting area to the inflated one.
fn wanted_scale(body: Body) -> F64? {
  (area, inflation) = (polygon.signed_area(body.ring.positions), body.pose.swell.exp())
  least = F64(body.rest_area) * min(inflation, 1.0) * (1.0 - area_tolerance)
  most = F64(body.rest_area) * max(inflation, 1.0) * (1.0 + area_tolerance)
  if least <= area <= most or area <= 0.0 { return none }
  (area.clamp(least, most) / area).sqrt()
}
