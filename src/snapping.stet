// Puts bodies straight in their places, on the first tick of a hold that snaps.

import ./body { Body, Id, are_same, have_own_ids, unposed }
import ./cues { Playing }
import ./holding
import ./loads { Load }
import ./placement { Placement, reversed }
import ./polygon { Point, zero }
import ./pose { Pose }
import ./room
import ./stage { Stage, moved_on_stage }
import ./touches { Touches }
import ./wholeness
import ./yielding

// A hold closes up a row of pieces over several ticks. A snap does that at once, for at most this
// many, or until no piece's goal moves over `closed` spacings.
const closing_ticks = 32
const closed = 0.1

// How many smaller turns are tried for a body that doesn't fit between the walls.
const turning_steps = 32

// By this many spacings, so that a body that's only eased aside still snaps.
const clearly_nearer = 1.0

// A body as it's going to be, its index, and where its resting shape goes.
data Arrival { index: Size, body: Body, goal: Placement }

// Its outline at rest there.
fn Arrival.place(self, stage: Stage) -> List<Point> {
  claim result.size == @body.ring.size()

  moved_on_stage(@goal.apply_to(@body.ring.resting_points()), zero, stage)
}

spec fn Arrival.is_from(self, bodies: [Body], playing: [Playing]) -> Bool {
  @index < bodies.size
    and @body.is_same(bodies[@index])
    and holding.is_snapping(bodies[@index], playing)
}

// Moves each body whose hold snaps on this tick, and returns the ids of those that it moved.
pub fn land(edit bodies: [Body], playing: [Playing], touching: Touches, stage: Stage) -> Set<Id> {
  proved require have_own_ids(bodies) and every body in bodies { body.has_its_grip() }

  // **A snap only moves a body.** It keeps its id, its resting area and its number of points.
  claim are_same(bodies, old bodies)
  claim every at, body in bodies { wholeness.is_as_whole(body.ring.positions, (old bodies)[at]) }

  // No other body jumps, and with no snap, no impact is kept back.
  claim every at, before in old bodies {
    holding.is_snapping(before, playing) or identical(bodies[at], before)
  }

  claim if every one in playing { not (one.cue.action is :hold(hold) and hold.snap) } {
    identical(bodies, old bodies) and result.is_empty()
  }

  if not playing.any(one => one.starts_snap()) { return Set() }

  // A crowd that stays behind takes up the room that the rest would be searching for.
  wanted = plan(bodies, playing, touching, stage)
  var planned = uncrowded(wanted, stage)
  may_search = planned.size == wanted.size

  // One that finds no room stays where it is, and then the others have to keep clear of that.
  var arrivals = fit_in(planned, bodies, stage, may_search)
  while arrivals.size < planned.size {
    invariant every one in planned { one.is_from(bodies, playing) }
    invariant every arrival in arrivals {
      arrival.is_from(bodies, playing)
        and wholeness.is_as_whole(arrival.body.ring.positions, bodies[arrival.index])
    }

    planned.retain(one => arrivals.any(arrival => arrival.index == one.index))
    arrivals = fit_in(planned, bodies, stage, may_search)
  }

  for arrival in arrivals {
    invariant are_same(bodies, old bodies) and every at, before in old bodies {
      wholeness.is_as_whole(bodies[at].ring.positions, before)
        and (holding.is_snapping(before, playing) or identical(bodies[at], before))
    }

    bodies[arrival.index] = arrival.body
  }

  ids_of(arrivals)
}

fn ids_of(arrivals: [Arrival]) -> Set<Id> { Set.of(arrivals.map(arrival => arrival.body.id)) }

// Leaves out those that are in too large a crowd, since the show can't wait for them.
fn uncrowded(planned: [Arrival], stage: Stage) -> List<Arrival> {
  claim every arrival in result {
    any one in planned { identical(arrival, one) }
  }

  are_overcrowded = room.find_overcrowded(planned.map(arrival => arrival.place(stage)))
  var kept = List<Arrival>()
  for at, arrival in planned {
    if not are_overcrowded[at] { kept.push(arrival) }
  }

  kept
}

// Moves arrivals clear of each other and of the other bodies, and leaves out those with no room.
fn fit_in(planned: [Arrival], bodies: [Body], stage: Stage, may_search: Bool) -> List<Arrival> {
  proved require every one in planned { one.index < bodies.size and one.body.has_its_grip() }
  claim every arrival in result {
    arrival.index < bodies.size
      and wholeness.is_as_whole(arrival.body.ring.positions, bodies[arrival.index])
      and any one in planned {
        arrival.index == one.index and arrival.body.is_same(one.body)
      }
  }

  moving = ids_of(planned)
  staying = bodies.filter(body => not moving.has(body.id)).map(body => body.ring.positions)
  is_among_distorted = bodies.any(body => not moving.has(body.id) and body.pose != Pose {})
  var landing = planned.map(arrival => arrival.body)
  yielding.give_way(edit landing, planned.map(arrival => arrival.place(stage)), staying, stage)
  shifts = room.find(landing.map(body => body.ring.positions), staying, stage, may_search)

  var arrivals = List<Arrival>()
  for at, one in planned {
    shift = shifts[at] else continue

    // Distorted neighbors that don't snap can't give way, and the nearest gap may be rows away.
    if is_among_distorted and one.is_nearer_already(bodies[one.index], shift, stage) { continue }

    var arrival = Arrival { ..one, body: landing[at] }
    arrival.body.ring.positions = moved_on_stage(landing[at].ring.positions, shift, stage)

    // The walls can fold a tip over, and even rounding could close a slit.
    if wholeness.is_as_whole(arrival.body.ring.positions, bodies[one.index]) {
      arrivals.push(arrival)
    }
  }

  arrivals
}

// Whether all of a body is clearly nearer its place than the room that was found `shift` away.
fn Arrival.is_nearer_already(self, body: Body, shift: Point, stage: Stage) -> Bool {
  resting = body.ring.resting_points()
  now = placement.fit(resting, body.ring.positions)
  limit = shift.length() - clearly_nearer * stage.spacing
  resting.all(point => (now.apply(point) - @goal.apply(point)).length() < limit)
}

// Each body that snaps, as it would be in its place if it had the stage to itself.
fn plan(bodies: [Body], playing: [Playing], touching: Touches, stage: Stage) -> List<Arrival> {
  proved require have_own_ids(bodies)
  claim every arrival in result { arrival.is_from(bodies, playing) }

  var planned = copy bodies, goals = List<Placement?>()
  for _ in 0..closing_ticks {
    leans = planned.map(body => body.lean)
    goals = holding.goals(edit planned, playing, touching, stage)
    moves = List.filled_by(leans.size, at => (planned[at].lean - leans[at]).length())
    if moves.all(move => move <= closed * stage.spacing) { break }
  }

  var arrivals = List<Arrival>()
  for index, body in planned {
    if not holding.is_snapping(body, playing) { continue }
    if goals[index] is some(wanted)
        and put_within_walls(body, wanted, stage) is some((moved, goal)) {
      arrivals.push(Arrival { index, body: moved, goal })
    }
  }

  arrivals
}

// A body that's too long for the stage only turns as far as it fits, as a hold would leave it.
fn put_within_walls(body: Body, goal: Placement, stage: Stage) -> (Body, Placement)? {
  claim if result is some((moved, _)) { moved.is_same(body) }

  // The walls may flatten it by a spacing, so that one that reaches across the stage can turn over.
  roomier = Stage {
    ..stage,
    width: stage.width + stage.spacing,
    height: stage.height + stage.spacing,
  }

  back =
    placement.fit(body.ring.resting_points(), body.ring.positions).turn.rotate(reversed(goal.turn))
  for step in 0..=turning_steps {
    radians = back.y.atan2(back.x) * F64(step) / F64(turning_steps)
    turn = goal.turn.rotate(Point { x: radians.cos(), y: radians.sin() })
    turned = Placement { ..goal, turn }
    var moved = put_at(body, turned)
    if not roomier.has_room_for(moved.ring.positions) { continue }
    moved.ring.positions = moved_on_stage(moved.ring.positions, zero, stage)
    return (moved, turned)
  }

  none
}

// A body as it would be if it had been carried to `goal`, with only its wobble left of its motion.
fn put_at(take body: Body, goal: Placement) -> Body {
  claim result.is_same(old body)

  // A squash's axis is fixed to the stage, so the squash is taken off for the turn, and put back.
  (squash, unsquash) = (body.pose.stretch(), (-body.pose).stretch())
  wanted = goal.apply_to(body.ring.resting_points())
  turn = placement.fit(unposed(body.ring.positions, body.pose), unposed(wanted, body.pose)).turn

  (center, drift) = (polygon.mean(body.ring.positions), polygon.mean(body.ring.motions))
  spin = body.ring.spin(center)
  for at in 0..body.ring.size() {
    offset = body.ring.positions[at] - center
    wobble = body.ring.motions[at] - drift - offset.perpendicular() * spin
    body.ring.positions[at] = goal.shift + squash.apply(unsquash.apply(offset).rotate(turn))
    body.ring.motions[at] = squash.apply(unsquash.apply(wobble).rotate(turn))
  }

  // What pressed on it has been left behind.
  body.load = Load {}
  body.is_yielding = body.pose != Pose {}
  body
}
