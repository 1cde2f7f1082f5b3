// Puts bodies straight in their places, on the first tick of a hold that snaps.

import ./body { Body }
import ./cues { Playing }
import ./holding
import ./loads { Load }
import ./mending { moved_on_stage }
import ./placement { Placement }
import ./polygon { Point, zero }
import ./score { Stage }
import ./touches { Touches }

// Moves each body whose hold snaps on this tick.
pub fn land(edit bodies: [Body], playing: [Playing], touching: Touches, stage: Stage) {
  if not playing.any(one => one.starts_snap()) { return }

  var planned = copy bodies
  goals = holding.goals(edit planned, playing, touching, stage)
  for at, edit body in bodies {
    if not holding.is_snapping(body, playing) { continue }
    goal = goals[at] else continue
    body = put_at(planned[at], goal)
    body.ring.positions = moved_on_stage(body.ring.positions, zero, stage)
  }
}

// A body as it would be if it had been carried to `goal`, with only its wobble left of its motion.
fn put_at(take body: Body, goal: Placement) -> Body {
  trip = placement.fit(body.ring.positions, goal.apply_to(body.ring.resting_points()))
  (center, drift) = (polygon.mean(body.ring.positions), polygon.mean(body.ring.motions))
  spin = body.ring.spin(center)
  for at in 0..body.ring.size() {
    offset = body.ring.positions[at] - center
    wobble = body.ring.motions[at] - drift - offset.perpendicular() * spin
    body.ring.positions[at] = goal.shift + offset.rotate(trip.turn)
    body.ring.motions[at] = wobble.rotate(trip.turn)
  }

  // What pressed on it has been left behind.
  body.load = Load {}
  body
}
