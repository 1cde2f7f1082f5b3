// Closes up the cuts between held pieces, by leaning each from its goal until it meets the others.

import ./body { Body, Id, are_same, have_own_ids }
import ./cuts { Lip }
import ./holding { Aim }
import ./placement { Placement }
import ./polygon { zero }
import ./stage { Stage, moved_on_stage }
import ./touches { Pair, Touches }

// A row of pieces takes several ticks to close up. Doing that at once takes at most this many
// rounds, and ends when no lean changes by over `closed` spacings.
const max_rounds = 32
const closed = 0.1

// Changes the bodies' leans, as one tick of their holds does.
pub fn close_up(edit bodies: [Body], aims: [Aim?], touching: Touches, stage: Stage) {
  proved require have_own_ids(bodies) and aims.size == bodies.size
  claim are_same(bodies, old bodies)

  for at, edit body in bodies { body.cuts.forget_other_walls(aims[at]?.goal) }

  var does_meet = List.filled(bodies.size, false)
  for meeting in find_meetings(bodies, aims) {
    lean_together(edit bodies, meeting, touching, stage.spacing)
    (does_meet[meeting.one], does_meet[meeting.other]) = (true, true)
  }

  for at, edit body in bodies {
    aim = aims[at] else continue
    if does_meet[at] { lean_from_walls(edit body, aim.goal, stage) } else { body.cuts.drop_lean() }
  }
}

// Gives the bodies the leans that their holds would come to in time, as a snap needs.
pub fn close_up_at_once(edit bodies: [Body], aims: [Aim?], touching: Touches, stage: Stage) {
  proved require have_own_ids(bodies) and aims.size == bodies.size
  claim are_same(bodies, old bodies)

  for _ in 0..max_rounds {
    leans = bodies.map(body => body.cuts.lean)
    close_up(edit bodies, aims, touching, stage)
    moves = List.filled_by(leans.size, at => (bodies[at].cuts.lean - leans[at]).length())
    if moves.all(move => move <= closed * stage.spacing) { return }
  }
}

// Two bodies that were cut apart at a lip, by their indexes, and their goals.
data Meeting { lip: Lip, one: Size, other: Size, one_goal: Placement, other_goal: Placement }

// Finds the lips that are held in the same place from both sides.
fn find_meetings(bodies: [Body], aims: [Aim?]) -> List<Meeting> {
  proved require aims.size == bodies.size
  claim every meeting in result { meeting.one < meeting.other < bodies.size }

  var meetings = List<Meeting>(), seen = Map<Id, (Size, Aim)>()
  for at, body in bodies {
    aim = aims[at] else continue
    for lip in body.cuts.lips {
      if aim.outline is some(named) and named != lip.source { continue }
      (one, first) = seen.get_or_insert(lip.id, (at, aim))
      if one < at and first.hold == aim.hold {
        meetings.push(Meeting { lip, one, other: at, one_goal: first.goal, other_goal: aim.goal })
      }
    }
  }

  meetings
}

// Leans two bodies toward each other. The smaller leans further.
fn lean_together(edit bodies: [Body], meeting: Meeting, touching: Touches, spacing: F64) {
  proved require have_own_ids(bodies) and meeting.one < meeting.other < bodies.size
  claim are_same(bodies, old bodies)

  Meeting { lip, one, other, one_goal, other_goal } = meeting
  (a, b) = (bodies[one], bodies[other])
  are_touching = touching.has(Pair.of_bodies(a.id, b.id))
  way = lip.closing(a, a.cuts.leaned(one_goal), b, b.cuts.leaned(other_goal), are_touching, spacing)
  share = F64(b.rest_area) / (F64(a.rest_area) + F64(b.rest_area))

  // A piece that follows another away from a wall has that wall in its lean too.
  is_for_wall = a.cuts.is_walled() or b.cuts.is_walled()
  bodies[one].cuts.lean_by(way * share, one_goal, is_for_wall)
  bodies[other].cuts.lean_by(-way * (1.0 - share), other_goal, is_for_wall)
}

// A piece also leans away from a wall, whose friction would keep it from the others.
fn lean_from_walls(edit body: Body, goal: Placement, stage: Stage) {
  claim body.is_same(old body)

  points = body.cuts.leaned(goal).apply_to(body.ring.resting_points())
  inward = polygon.mean(moved_on_stage(points, zero, stage)) - polygon.mean(points)
  body.cuts.fade_lean()
  body.cuts.lean_by(inward, goal, inward != zero)
}
