// Puts bodies straight in their places, on the first tick of a hold that snaps.

import ./body { Body, Id, unposed }
import ./cues { Playing }
import ./holding
import ./loads { Load }
import ./mending { moved_on_stage }
import ./placement { Placement }
import ./polygon { Point, zero }
import ./score { Stage }
import ./touches { Touches }

// Moves each body whose hold snaps on this tick, and returns the ids of those that it moved.
pub fn land(edit bodies: [Body], playing: [Playing], touching: Touches, stage: Stage) -> Set<Id> {
  var landed = Set<Id>()
  if not playing.any(one => one.starts_snap()) { return landed }

  var planned = copy bodies
  goals = holding.goals(edit planned, playing, touching, stage)
  for at, edit body in bodies {
    if not holding.is_snapping(body, playing) { continue }
    goal = goals[at] else continue
    body = put_at(planned[at], goal)
    body.ring.positions = moved_on_stage(body.ring.positions, zero, stage)
    landed.add(body.id)
  }

  landed
}

// A body as it would be if it had been carried to `goal`, with only its wobble left of its motion.
fn put_at(take body: Body, goal: Placement) -> Body {
  // A squash's axis is fixed to the stage, so the squash is taken off for the turn, and put back.
  (squash, unsquash) = (body.pose.stretch(), (-body.pose).stretch())
  wanted = goal.apply_to(body.ring.resting_points())
  turn = placement.fit(unposed(body.ring.positions, body.pose), unposed(wanted, body.pose)).turn

  (center, drift) = (polygon.mean(body.ring.positions), polygon.mean(body.ring.motions))
  spin = body.ring.spin(center)
  for at in 0..body.ring.size() {
    offset = body.ring.positions[at] - center
    wobble = body.ring.motions[at] - drift - offset.perpendicular() * spin
    body.ring.positions[at] = goal.shift + squash.apply(unsquash.apply(offset).rotate(turn))
    body.ring.motions[at] = squash.apply(unsquash.apply(wobble).rotate(turn))
  }

  // What pressed on it has been left behind.
  body.load = Load {}
  body
}
