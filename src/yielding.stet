// Fits snapping bodies into places that only have room for them at rest. Moving them aside instead
// would put a text out of order, and a hold can't always sort it again.

import ./arrivals { Arrival }
import ./body { Body }
import ./polygon { Point, zero }
import ./pose { Pose }
import ./room { Spot }
import ./stage { Stage, moved_on_stage }
import ./wholeness

// A body gives up its distortion in this many equal steps, and takes no more of them than it must.
const steps = 8

type Steps = Int where 0 <= it <= steps

// Takes arriving bodies toward the outlines that they'd have at rest in their places, for as far as
// that gets them out of each other, and out of those that are `staying`. It returns the spots that
// they then take up.
pub fn give_way(edit arrivals: [Arrival], staying: [Spot], stage: Stage) -> List<Spot> {
  proved require every arrival in arrivals { arrival.is_sound() }
  claim result.size == arrivals.size == old arrivals.size
  claim every at, arrival in arrivals { arrival.is_same((old arrivals)[at]) }

  var spots = arrivals.map(arrival => Spot.new(arrival.body.ring.positions))
  var left = List<Steps>.filled(spots.size, steps), has_changed = List.filled(spots.size, true)
  while has_changed.has(true) {
    var is_cramped = List.filled(spots.size, false)
    for at, arrival in arrivals {
      if not has_changed[at] { continue }
      for other_at, other in arrivals {
        if other_at == at { continue }
        if is_cramping(spots[at], spots[other_at], arrival.place, other.place, stage.spacing) {
          (is_cramped[at], is_cramped[other_at]) = (true, true)
        }
      }

      if staying.any(other => is_cramping(spots[at], other, arrival.place, other, stage.spacing)) {
        is_cramped[at] = true
      }
    }

    for at, edit arrival in arrivals {
      has_changed[at] = is_cramped[at] and left[at] > 0
      if not has_changed[at] { continue }
      left[at] = take_step(edit arrival.body, arrival.place.points, left[at], stage)
      spots[at] = Spot.new(arrival.body.ring.positions)
    }
  }

  spots
}

// Whether two outlines are in each other's way, and wouldn't be at rest. Pieces that were cut apart
// overlap a little even then, so for them it takes more.
fn is_cramping(
  one: Spot,
  other: Spot,
  one_at_rest: Spot,
  other_at_rest: Spot,
  spacing: F64,
) -> Bool {
  if not one.overlaps(other, 0.0) { return false }
  if not one_at_rest.overlaps(other_at_rest, 0.0) { return true }
  one.clashes_with(other, spacing) and not one_at_rest.clashes_with(other_at_rest, spacing)
}

// Takes a body a step toward its place, or more if it would be tangled there, as a stencil can be.
// It returns how many steps are left.
fn take_step(edit body: Body, place: [Point], steps_left: Steps, stage: Stage) -> Steps {
  proved require place.size == body.ring.size() and body.has_its_grip()
  claim body.is_same(old body)

  for left in reverse 0..steps_left {
    relax(edit body, place, F64(left) / F64(left + 1), stage)
    if wholeness.is_untangled(body.ring.positions) { return left }
  }

  0
}

// Leaves a body this share of its squash, its inflation, its pinch and its wobble.
fn relax(edit body: Body, place: [Point], share: F64, stage: Stage) {
  proved require place.size == body.ring.size() and body.has_its_grip()
  claim body.is_same(old body)

  now = body.ring.positions
  mixed = List.filled_by(now.size, at => place[at].mix(now[at], share))

  // A mix of two shapes doesn't have a mix of their areas, and a squash has to keep its own.
  area = polygon.signed_area(place) * (1.0 - share) + polygon.signed_area(now) * share
  (middle, scale) = (polygon.mean(mixed), (area / polygon.signed_area(mixed)).sqrt())
  sized = if scale.is_finite() { mixed.map(point => middle.mix(point, scale)) } else { mixed }
  body.ring.positions = moved_on_stage(sized, zero, stage)

  for edit motion in body.ring.motions { motion *= share }
  body.pose *= share
  body.pinch = body.pinch?.reopened(body.ring.positions)
}

// After a snap, a squash or an inflation only grows while the body touches no other. It would
// otherwise push letters out of their places again, where they could catch on each other. That
// ends once the cues ask for no more than the body has, or it's let go.
pub fn allowed_pose(edit body: Body, wanted: Pose, is_held: Bool) -> Pose {
  claim body.is_same(old body)

  var no_larger = Pose { ..wanted, swell: min(wanted.swell, max(body.pose.swell, 0.0)) }
  if wanted.squash.length() > body.pose.squash.length() { no_larger.squash = body.pose.squash }

  body.is_yielding = is_held and no_larger != wanted
  if body.is_yielding and body.load.is_touching_a_body() { no_larger } else { wanted }
}
