// Puts bodies straight in their places, on the first tick of a hold that snaps.
//
// Each body's arrival is planned as if it were alone, and a large crowd is left out. The rest give
// way to each other, and look for room. One that can't use the room that's found stays where it is,
// and the others try again.

import ./arrivals { Arrival, plan }
import ./body { Body, Id, are_same, have_own_ids }
import ./cues { Playing }
import ./holding
import ./placement { Placement }
import ./polygon { Point }
import ./pose { Pose }
import ./room { Spot }
import ./stage { Stage, moved_on_stage }
import ./touches { Touches }
import ./wholeness
import ./yielding

// By this many spacings, so that a body that's only eased aside still snaps.
const clearly_nearer = 1.0

// Moves each body whose hold snaps on this tick, and returns the ids of those that it moved.
pub fn land(edit bodies: [Body], playing: [Playing], touching: Touches, stage: Stage) -> Set<Id> {
  proved require have_own_ids(bodies) and every body in bodies { body.has_its_grip() }

  // **A snap only moves a body.** It keeps its id, its resting area and its number of points.
  claim are_same(bodies, old bodies)
  claim every at, body in bodies { wholeness.is_as_whole(body.ring.positions, (old bodies)[at]) }

  // No other body jumps, and with no snap, no impact is kept back.
  claim every at, before in old bodies {
    holding.is_snapping(before, playing) or identical(bodies[at], before)
  }

  claim if every one in playing { not (one.cue.action is :hold(hold) and hold.snap) } {
    identical(bodies, old bodies) and result.is_empty()
  }

  if not playing.any(one => one.starts_snap()) { return Set() }

  var planned = plan(bodies, playing, touching, stage)
  crowd = find_large_crowd(planned)
  planned.retain(one => not crowd.has(one.body.id))

  // One that finds no room stays where it is, and then the others have to keep clear of that.
  var arrivals = try_landing(planned, bodies, crowd, stage)
  while arrivals.size < planned.size {
    invariant every one in planned { one.is_from(bodies, playing) }
    invariant every arrival in arrivals {
      arrival.is_from(bodies, playing)
        and wholeness.is_as_whole(arrival.body.ring.positions, bodies[arrival.index])
    }

    planned.retain(one => arrivals.any(arrival => arrival.index == one.index))
    arrivals = try_landing(planned, bodies, crowd, stage)
  }

  for arrival in arrivals {
    invariant are_same(bodies, old bodies) and every at, before in old bodies {
      wholeness.is_as_whole(bodies[at].ring.positions, before)
        and (holding.is_snapping(before, playing) or identical(bodies[at], before))
    }

    bodies[arrival.index] = arrival.body
  }

  ids_of(arrivals)
}

fn ids_of(arrivals: [Arrival]) -> Set<Id> { Set.of(arrivals.map(arrival => arrival.body.id)) }

// The bodies that are in too large a crowd to snap, since the show can't wait for them.
fn find_large_crowd(planned: [Arrival]) -> Set<Id> {
  crowded = room.find_overcrowded(planned.map(arrival => arrival.place))
  Set.of(crowded.map(at => planned[at].body.id))
}

// The bodies that don't snap, as far as those that do are concerned.
data Bystanders { spots: List<Spot>, has_distorted: Bool, has_crowd: Bool }

fn Bystanders.new(bodies: [Body], snapping: Set<Id>, crowd: Set<Id>) -> Bystanders {
  staying = bodies.filter(body => not snapping.has(body.id))
  Bystanders {
    spots: staying.map(body => Spot.new(body.ring.positions)),
    has_distorted: staying.any(body => body.pose != Pose {}),
    has_crowd: not crowd.is_empty(),
  }
}

// The arrivals that can land, if all of these try to. They're clear of each other and of the rest.
fn try_landing(planned: [Arrival], bodies: [Body], crowd: Set<Id>, stage: Stage) -> List<Arrival> {
  proved require every one in planned { one.index < bodies.size and one.is_sound() }
  claim every arrival in result {
    arrival.index < bodies.size
      and wholeness.is_as_whole(arrival.body.ring.positions, bodies[arrival.index])
      and any one in planned { arrival.is_same(one) }
  }

  bystanders = Bystanders.new(bodies, ids_of(planned), crowd)
  var yielded = copy planned
  spots = yielding.give_way(edit yielded, bystanders.spots, stage)
  shifts = find_room(spots, bystanders, stage)

  var arrivals = List<Arrival>()
  for at, one in yielded {
    shift = shifts[at] else continue
    arrival = try_room(one, shift, bodies[one.index], bystanders, stage) else continue
    arrivals.push(arrival)
  }

  arrivals
}

// How far each spot has to move to be clear of the others, or none if no room is found for it.
fn find_room(wanted: [Spot], bystanders: Bystanders, stage: Stage) -> List<Point?> {
  claim result.size == wanted.size

  var found = room.settle(wanted, bystanders.spots, stage)

  // A crowd that stays behind takes up the room that the rest would be searching for.
  if not bystanders.has_crowd { room.search(edit found, wanted, bystanders.spots, stage) }
  List.filled_by(wanted.size, at => found[at].map(spot => wanted[at].way_to(spot)))
}

// Moves an arrival into the room that's `shift` away, unless it's better off as it was `before`.
fn try_room(
  take arrival: Arrival,
  shift: Point,
  before: Body,
  bystanders: Bystanders,
  stage: Stage,
) -> Arrival? {
  proved require arrival.is_sound()
  claim if result is some(moved) {
    moved.is_same(old arrival) and wholeness.is_as_whole(moved.body.ring.positions, before)
  }

  // Distorted neighbors that don't snap can't give way, and the nearest gap may be rows away.
  if bystanders.has_distorted and is_nearer_already(before, arrival.goal, shift, stage) {
    return none
  }

  // The walls can fold a tip over, and even rounding could close a slit.
  arrival.body.ring.positions = moved_on_stage(arrival.body.ring.positions, shift, stage)
  if wholeness.is_as_whole(arrival.body.ring.positions, before) { arrival } else { none }
}

// Whether all of a body is clearly nearer its place than the room that was found `shift` away.
fn is_nearer_already(body: Body, goal: Placement, shift: Point, stage: Stage) -> Bool {
  resting = body.ring.resting_points()
  now = placement.fit(resting, body.ring.positions)
  limit = shift.length() - clearly_nearer * stage.spacing
  resting.all(point => (now.apply(point) - goal.apply(point)).length() < limit)
}
