// Carries bodies to their places. A hold moves and turns a body as a whole, so it's still free to
// wobble and squash.

import ./body { Body }
import ./cues { Hold, Playing }
import ./placement { Placement, reversed }
import ./polygon { Point }
import ./ticks { step_seconds, steps_per_tick }

// How a hold closes a distance, in spacings and seconds.
data Pace {
  // It aims for a speed of this many times the distance, and makes up `response` times the speed
  // that it lacks. That's a spring which comes home without swinging past.
  eagerness: F64,
  response: F64,
  top_speed: F64,
  // The most that it speeds up by, which is how hard it presses on anything in its way.
  thrust: F64,
}

// These are for a body's middle, and for its furthest point as it turns. Their top speeds add up to
// just under the speed limit, which would otherwise bend the body. Turning is the stronger, so that
// a bar can lever itself over on the floor.
const travel = Pace { eagerness: 4.0, response: 14.0, top_speed: 90.0, thrust: 200.0 }
const turning = Pace { eagerness: 10.0, response: 36.0, top_speed: 88.0, thrust: 900.0 }

// In radians a second. Any faster, and a small, soft body would be flung out of shape.
const max_spin = 4.0

// A large body with no damping can wobble so widely that it's never home. While its center is
// swung over this many spacings, it loses a share of its wobble on each tick. So does one that's
// taking a letter's shape back.
const max_sway = 0.5
const sway_damping = 0.1

// The hold that a body follows, the outline that it names, and whether it snaps on this tick.
data Order { hold: Hold, outline: Int?, is_snapping: Bool }

spec fn is_holding(one: Playing, body: Body) -> Bool {
  one.cue.action is :hold(_) and body.obeys(one.cue)
}

fn order_for(body: Body, playing: [Playing]) -> Order? {
  // Of the holds that act on a body, it follows the one that started last, and then the last
  // listed. It only snaps if that one does, and is just starting.
  claim (result is none) == every one in playing { not is_holding(one, body) }
  claim if result is some(order) {
    any at, one in playing {
      is_holding(one, body)
        and identical(one.cue.action, :hold(order.hold))
        and one.cue.outline == order.outline
        and order.is_snapping == (order.hold.snap and one.elapsed == 0)
        and every other_at, other in playing {
          not is_holding(other, body)
            or other.elapsed > one.elapsed
            or (other.elapsed == one.elapsed and other_at <= at)
        }
    }
  }

  var followed: Size? = none
  for at, one in playing {
    invariant if followed is some(best) {
      best < at and is_holding(playing[best], body) and every done in 0..at {
        not is_holding(playing[done], body)
          or playing[done].elapsed > playing[best].elapsed
          or (playing[done].elapsed == playing[best].elapsed and done <= best)
      }
    }

    if one.cue.action is not :hold(_) or not body.obeys(one.cue) { continue }
    if followed is some(best) and playing[best].elapsed < one.elapsed { continue }
    followed = at
  }

  chosen = playing[try followed]
  :hold(hold) = chosen.cue.action else never
  Order { hold, outline: chosen.cue.outline, is_snapping: chosen.starts_snap() }
}

pub fn is_held(body: Body, playing: [Playing]) -> Bool { order_for(body, playing) is not none }

pub fn is_snapping(body: Body, playing: [Playing]) -> Bool {
  order_for(body, playing) is some(order) and order.is_snapping
}

// Where a body's resting shape goes, for the jelly that's named to best fit its places.
fn Order.goal(self, body: Body) -> Placement {
  radians = @hold.tilt.floor_mod(360.0).to_radians()
  turn = Point { x: radians.cos(), y: radians.sin() }
  if body.burials.first_where(burial => @outline == burial.outline) is some(burial) {
    return burial.placement.then(Placement { turn, shift: burial.center + @hold.shift })
  }

  (named, resting) = (body.ring.points_from(@outline), body.ring.resting_points())
  origins = named.map(at => body.ring.origins[at])
  places = origins.map(origin => origin.center + @hold.shift + origin.offset.rotate(turn))
  placement.fit(named.map(at => resting[at]), places)
}

// What a hold asks of a body: the hold, the outline that it names, and where the body's resting
// shape is to go.
pub data Aim { hold: Hold, outline: Int?, goal: Placement }

// The aim of each body, if it's held.
pub fn aims(bodies: [Body], playing: [Playing]) -> List<Aim?> {
  claim result.size == bodies.size

  bodies.map(body => {
    order = try order_for(body, playing)
    Aim { hold: order.hold, outline: order.outline, goal: order.goal(body) }
  })
}

// Changes how a body moves for a tick, to bring its resting shape to `goal`.
pub fn carry(edit body: Body, goal: Placement, spacing: F64) {
  claim body.is_same(old body)

  var whole = body.ring.movement()
  way = (goal.shift - whole.center) / spacing
  acceleration = travel.acceleration(way, whole.drift / (spacing * step_seconds)) * spacing

  // A hold works in seconds. The wobble is measured from the spin as that rounds it, and leaving
  // this out would change how existing shows play.
  spin = whole.spin / step_seconds
  whole.spin = spin * step_seconds

  now = placement.fit(body.ring.resting_points(), body.ring.positions)
  radius = body.ring.positions.map(at => (at - whole.center).length_squared()).max() else never
  twist = twist_for(goal.turn.rotate(reversed(now.turn)), spin, max(radius.sqrt() / spacing, 1.0))
  is_wild = body.form is :returning(_) or sway(body, now) > max_sway * spacing
  calming = if is_wild { sway_damping } else { 0.0 }

  per_tick = step_seconds * step_seconds * F64(steps_per_tick)
  for at, position in body.ring.positions {
    // Each point is drawn around its circle too, or a soft body would arrive wobbling.
    offset = position - whole.center
    circling = offset.perpendicular() * twist - offset * (spin * spin)
    wobble = whole.wobble(offset, body.ring.motions[at])
    body.ring.motions[at] += (acceleration + circling) * per_tick - wobble * calming
  }
}

// The angular acceleration that makes a turn, for a body that reaches this many spacings.
fn twist_for(turn: Point, spin: F64, radius: F64) -> F64 {
  pace = Pace { ..turning, top_speed: min(turning.top_speed, max_spin * radius) }
  rim = Point { x: radius, y: 0.0 }
  pace.acceleration(rim * turn.y.atan2(turn.x), rim * spin).x / radius
}

// How far a wobble has taken the center of a body's area from where its placement has that.
fn sway(body: Body, now: Placement) -> F64 {
  posed = body.pose.stretch().apply(polygon.center(body.ring.resting_points()).rotate(now.turn))
  (polygon.center(body.ring.positions) - now.shift - posed).length()
}

// Only speeding up is limited, so a body can always stop in time.
fn Pace.acceleration(self, way: Point, velocity: Point) -> Point {
  heading = way.normalize_or_zero()
  within_reach = max(velocity.dot(heading), 0.0) + @thrust / @response
  speed = min(min(way.length() * @eagerness, @top_speed), within_reach)
  (heading * speed - velocity) * @response
}
