// Puts bodies straight in their places, on the first tick of a hold that snaps.

import ./arrivals { Arrival, plan }
import ./body { Body, Id, are_same, have_own_ids }
import ./cues { Playing }
import ./holding
import ./placement { Placement }
import ./polygon { Point }
import ./pose { Pose }
import ./room { Spot }
import ./stage { Stage, moved_on_stage }
import ./touches { Touches }
import ./wholeness
import ./yielding

// By this many spacings, so that a body that's only eased aside still snaps.
const clearly_nearer = 1.0

// Moves each body whose hold snaps on this tick, and returns the ids of those that it moved.
pub fn land(edit bodies: [Body], playing: [Playing], touching: Touches, stage: Stage) -> Set<Id> {
  proved require have_own_ids(bodies) and every body in bodies { body.has_its_grip() }

  // **A snap only moves a body.** It keeps its id, its resting area and its number of points.
  claim are_same(bodies, old bodies)
  claim every at, body in bodies { wholeness.is_as_whole(body.ring.positions, (old bodies)[at]) }

  // No other body jumps, and with no snap, no impact is kept back.
  claim every at, before in old bodies {
    holding.is_snapping(before, playing) or identical(bodies[at], before)
  }

  claim if every one in playing { not (one.cue.action is :hold(hold) and hold.snap) } {
    identical(bodies, old bodies) and result.is_empty()
  }

  if not playing.any(one => one.starts_snap()) { return Set() }

  // A crowd that stays behind takes up the room that the rest would be searching for.
  wanted = plan(bodies, playing, touching, stage)
  var planned = uncrowded(wanted)
  may_search = planned.size == wanted.size

  // One that finds no room stays where it is, and then the others have to keep clear of that.
  var arrivals = fit_in(planned, bodies, stage, may_search)
  while arrivals.size < planned.size {
    invariant every one in planned { one.is_from(bodies, playing) }
    invariant every arrival in arrivals {
      arrival.is_from(bodies, playing)
        and wholeness.is_as_whole(arrival.body.ring.positions, bodies[arrival.index])
    }

    planned.retain(one => arrivals.any(arrival => arrival.index == one.index))
    arrivals = fit_in(planned, bodies, stage, may_search)
  }

  for arrival in arrivals {
    invariant are_same(bodies, old bodies) and every at, before in old bodies {
      wholeness.is_as_whole(bodies[at].ring.positions, before)
        and (holding.is_snapping(before, playing) or identical(bodies[at], before))
    }

    bodies[arrival.index] = arrival.body
  }

  ids_of(arrivals)
}

fn ids_of(arrivals: [Arrival]) -> Set<Id> { Set.of(arrivals.map(arrival => arrival.body.id)) }

// Leaves out those that are in too large a crowd, since the show can't wait for them.
fn uncrowded(planned: [Arrival]) -> List<Arrival> {
  claim every arrival in result {
    any one in planned { identical(arrival, one) }
  }

  are_overcrowded = room.find_overcrowded(planned.map(arrival => arrival.place))
  var kept = List<Arrival>()
  for at, arrival in planned {
    if not are_overcrowded[at] { kept.push(arrival) }
  }

  kept
}

// Moves arrivals clear of each other and of the other bodies, and leaves out those with no room.
fn fit_in(planned: [Arrival], bodies: [Body], stage: Stage, may_search: Bool) -> List<Arrival> {
  proved require every one in planned { one.index < bodies.size and one.is_sound() }
  claim every arrival in result {
    arrival.index < bodies.size
      and wholeness.is_as_whole(arrival.body.ring.positions, bodies[arrival.index])
      and any one in planned { arrival.is_same(one) }
  }

  moving = ids_of(planned)
  staying =
    bodies.filter(body => not moving.has(body.id)).map(body => Spot.new(body.ring.positions))
  is_among_distorted = bodies.any(body => not moving.has(body.id) and body.pose != Pose {})
  var landing = copy planned
  spots = yielding.give_way(edit landing, staying, stage)
  shifts = room.find(spots, staying, stage, may_search)

  var arrivals = List<Arrival>()
  for at, one in landing {
    shift = shifts[at] else continue

    // Distorted neighbors that don't snap can't give way, and the nearest gap may be rows away.
    if is_among_distorted and is_nearer_already(bodies[one.index], one.goal, shift, stage) {
      continue
    }

    var arrival = copy one
    arrival.body.ring.positions = moved_on_stage(one.body.ring.positions, shift, stage)

    // The walls can fold a tip over, and even rounding could close a slit.
    if wholeness.is_as_whole(arrival.body.ring.positions, bodies[one.index]) {
      arrivals.push(arrival)
    }
  }

  arrivals
}

// Whether all of a body is clearly nearer its place than the room that was found `shift` away.
fn is_nearer_already(body: Body, goal: Placement, shift: Point, stage: Stage) -> Bool {
  resting = body.ring.resting_points()
  now = placement.fit(resting, body.ring.positions)
  limit = shift.length() - clearly_nearer * stage.spacing
  resting.all(point => (now.apply(point) - goal.apply(point)).length() < limit)
}
