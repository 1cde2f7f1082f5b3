// Works out how each snapping body would arrive in its place, if it had the stage to itself.

import ./body { Body, have_own_ids, unposed }
import ./closing
import ./cues { Playing }
import ./holding
import ./loads { Load }
import ./placement { Placement, reversed }
import ./polygon { Point, zero }
import ./pose { Pose }
import ./room { Spot }
import ./stage { Stage, moved_on_stage }
import ./touches { Touches }

// How many smaller turns are tried for a body that doesn't fit between the walls.
const turning_steps = 32

pub data Arrival {
  // Which body it is, and that body as it's going to be.
  index: Size,
  body: Body,
  // Where its resting shape goes, and its outline at rest there.
  goal: Placement,
  place: Spot,
}

// Whether its place can be matched with its body, point for point.
pub spec fn Arrival.is_sound(self) -> Bool {
  @place.points.size == @body.ring.size() and @body.has_its_grip()
}

pub spec fn Arrival.is_from(self, bodies: [Body], playing: [Playing]) -> Bool {
  @index < bodies.size
    and @body.is_same(bodies[@index])
    and holding.is_snapping(bodies[@index], playing)
    and @is_sound()
}

// Whether it's the same arrival as `before`, however its body has moved.
pub spec fn Arrival.is_same(self, before: Arrival) -> Bool {
  @index == before.index and @body.is_same(before.body) and @is_sound()
}

// Each body that snaps, as it would be in its place if it had the stage to itself.
pub fn plan(bodies: [Body], playing: [Playing], touching: Touches, stage: Stage) -> List<Arrival> {
  proved require have_own_ids(bodies) and every body in bodies { body.has_its_grip() }
  claim every arrival in result { arrival.is_from(bodies, playing) }

  aims = holding.aims(bodies, playing)
  var planned = copy bodies
  closing.close_up_at_once(edit planned, aims, touching, stage)

  var arrivals = List<Arrival>()
  for index, body in planned {
    if not holding.is_snapping(body, playing) { continue }
    aim = aims[index] else continue
    (moved, goal) = put_within_walls(body, body.cuts.leaned(aim.goal), stage) else continue
    place = Spot.new(moved_on_stage(goal.apply_to(moved.ring.resting_points()), zero, stage))
    arrivals.push(Arrival { index, body: moved, goal, place })
  }

  arrivals
}

// A body that's too long for the stage only turns as far as it fits, as a hold would leave it.
fn put_within_walls(body: Body, goal: Placement, stage: Stage) -> (Body, Placement)? {
  claim if result is some((moved, _)) { moved.is_same(body) }

  // The walls may flatten it by a spacing, so that one that reaches across the stage can turn over.
  roomier = Stage {
    ..stage,
    width: stage.width + stage.spacing,
    height: stage.height + stage.spacing,
  }

  back =
    placement.fit(body.ring.resting_points(), body.ring.positions).turn.rotate(reversed(goal.turn))
  for step in 0..=turning_steps {
    radians = back.y.atan2(back.x) * F64(step) / F64(turning_steps)
    turn = goal.turn.rotate(Point { x: radians.cos(), y: radians.sin() })
    turned = Placement { ..goal, turn }
    var moved = put_at(body, turned)
    if not roomier.has_room_for(moved.ring.positions) { continue }
    moved.ring.positions = moved_on_stage(moved.ring.positions, zero, stage)
    return (moved, turned)
  }

  none
}

// A body as it would be if it had been carried to `goal`, with only its wobble left of its motion.
fn put_at(take body: Body, goal: Placement) -> Body {
  claim result.is_same(old body)

  // A squash's axis is fixed to the stage, so the squash is taken off for the turn, and put back.
  (squash, unsquash) = (body.pose.stretch(), (-body.pose).stretch())
  wanted = goal.apply_to(body.ring.resting_points())
  turn = placement.fit(unposed(body.ring.positions, body.pose), unposed(wanted, body.pose)).turn

  whole = body.ring.movement()
  for at in 0..body.ring.size() {
    offset = body.ring.positions[at] - whole.center
    wobble = whole.wobble(offset, body.ring.motions[at])
    body.ring.positions[at] = goal.shift + squash.apply(unsquash.apply(offset).rotate(turn))
    body.ring.motions[at] = squash.apply(unsquash.apply(wobble).rotate(turn))
  }

  // What pressed on it has been left behind.
  body.load = Load {}
  body.is_yielding = body.pose != Pose {}
  body
}
