// What is touching what, since when, and how hard it hit.

import ./body { Id }
import ./polygon { Point }
import ./score { Tick }

// Surfaces touch when they're within this many spacings.
pub const touch_distance = 0.4

// In spacings a second. Anything slower is just jelly settling, and isn't an impact.
const slowest_impact = 5.0

pub type Wall = left | right | top | bottom
pub type Surface = body(Id) | wall(Wall)

// Of two bodies, the one with the lower id is `body`.
pub data Pair { body: Id, against: Surface } where not (against is :body(other) and other <= body)

pub fn Pair.of_bodies(a: Id, b: Id) -> Pair {
  require a != b

  Pair { body: min(a, b), against: :body(max(a, b)) }
}

// The id of the pair's younger body.
pub fn Pair.youngest(self) -> Id {
  if @against is :body(other) { other } else { @body }
}

pub fn Pair.has_any(self, ids: Set<Id>) -> Bool { ids.has(@body) or ids.has(@youngest()) }

// One point at which a pair touched during a tick.
pub data Press {
  pair: Pair,
  position: Point,
  // How fast the surfaces were closing, in units a second.
  speed: F64,
  // The pair's reduced mass, which against a wall is the body's own.
  mass: F64,
}

// The moment when a body ran into a wall, or into a body that it wasn't touching.
pub data Impact {
  // The first tick at which they touch.
  tick: Int,
  body: Id,
  against: Surface,
  position: Point,
  // The momentum of the hit, which is a resting area times a speed in units a second.
  strength: F64,
}

// The impact that a pair's first press makes, if it's fast enough to be one.
pub fn Press.impact(self, tick: Tick, spacing: F64) -> Impact? {
  if @speed < slowest_impact * spacing { return none }
  Pair { body, against } = @pair
  Impact { tick, body, against, position: @position, strength: @mass * @speed }
}

// Keeps the fastest press of each pair.
pub fn fastest(presses: [Press]) -> Map<Pair, Press> {
  var found = Map<Pair, Press>()
  for press in presses {
    edit held = found.get_or_insert(press.pair, press)
    if press.speed > held.speed { held = press }
  }

  found
}

// For each pair that's touching, the tick since which it has done so without a break.
pub type Touches = Map<Pair, Tick>

pub fn continued(earlier: Touches, pressing: Map<Pair, Press>, now: Tick) -> Touches {
  // A pair that parts for even one tick starts again.
  claim every pair: Pair {
    result.get(pair) == if pressing.has(pair) { some(earlier.get(pair) else now) } else { none }
  }

  var touches = Map<Pair, Tick>()
  for pair, _ in pressing { touches[pair] = earlier.get(pair) else now }
  touches
}

// Whether another body has been touching this one since a tick, or for longer.
pub fn is_leaned_on(touches: Touches, id: Id, tick: Int) -> Bool {
  claim result == has_touched_a_body(touches, id, tick)

  touches.any((pair, since) => {
    since <= tick and pair.against is :body(other) and (pair.body == id or other == id)
  })
}

pub spec fn has_touched_a_body(touches: Touches, id: Id, tick: Int) -> Bool {
  any pair, since in touches {
    since <= tick and pair.against is :body(_) and (pair.body == id or pair.against == :body(id))
  }
}
