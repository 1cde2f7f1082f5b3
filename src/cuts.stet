// Remembers where bodies were cut apart, so that a hold can bring them back together. A pinch draws
// jelly away from its cut, so pieces that each went to just their own part of a place wouldn't
// meet.

import ./body { Body, Id }
import ./placement { Placement, reversed }
import ./polygon { Point, after, before, zero }
import ./ring { Ring }
import ./ticks { step_seconds }

// Bodies within this many spacings have all but met.
const near = 4.0

// If they move at under `still` spacings a second and don't touch, their goals close by `urging`
// spacings on each tick.
const still = 2.0
const urging = 0.02

// The share of its lean that a body gives up on each tick, so that it keeps only what it needs.
const lean_fading = 0.001

// One end of a cut, by where its jelly was drawn. The two bodies that meet there each have a copy.
// A cut has two, since a later one may run between them.
pub data Lip { id: Id, source: Size, offset: Point }

// Where a body was cut from others, and how a hold leans it to meet them.
pub type Cuts {
  pub lips: List<Lip> = [],
  // How far from its goal it's held. That's measured in its resting shape, so that it turns with
  // the goal.
  pub readonly lean: Point = zero,
  // If a wall has added to that lean, the goal that it was in the way of.
  walled_goal: Placement? = none,
}

pub const uncut = Cuts {}

// Where a body is really carried, when a hold gives it this goal.
pub fn Cuts.leaned(self, goal: Placement) -> Placement { goal.moved(@lean) }

pub fn Cuts.is_walled(self) -> Bool { @walled_goal is not none }

// Adds to the lean from a goal, by a way on the stage that may be a wall's doing.
pub fn Cuts.lean_by(edit self, way: Point, goal: Placement, is_for_wall: Bool) {
  @lean += way.rotate(reversed(goal.turn))
  if is_for_wall { @walled_goal = goal }
}

// The walls that were in the way of one goal have nothing to do with the next.
pub fn Cuts.forget_other_walls(edit self, goal: Placement?) {
  if @is_walled() and @walled_goal != goal { (@lean, @walled_goal) = (zero, none) }
}

pub fn Cuts.fade_lean(edit self) { @lean *= 1.0 - lean_fading }

pub fn Cuts.drop_lean(edit self) { @lean = zero }

// The point of a ring that was drawn nearest to a lip, and the square of how near. That's infinite
// if the ring has none of the lip's outline.
fn Lip.find_on(self, ring: Ring) -> (Size, F64) {
  claim result.0 < ring.size()

  var nearest: Size = 0, least = F64.infinity()
  for at, source in ring.sources {
    distance = (ring.origins[at].offset - @offset).length_squared()
    if source == @source and distance < least { (nearest, least) = (at, distance) }
  }

  (nearest, least)
}

// The lips of the two pieces that a body is cut into at two of its points.
pub fn after_split(
  body: Body,
  ends: [Size; 2],
  first: Body,
  second: Body,
) -> (List<Lip>, List<Lip>) {
  proved require ends[0] < body.ring.size() and ends[1] < body.ring.size()

  var made = List<Lip>()
  for (at, id) in [(ends[0], first.id), (ends[1], second.id)] {
    source = body.ring.sources[at]
    if first.ring.sources.has(source) and second.ring.sources.has(source) {
      made.push(Lip { id, source, offset: body.ring.origins[at].offset })
    }
  }

  var firsts = copy made, seconds = made
  for lip in body.cuts.lips {
    if lip.find_on(first.ring).1 <= lip.find_on(second.ring).1 {
      firsts.push(lip)
    } else {
      seconds.push(lip)
    }
  }

  (firsts, seconds)
}

// Fusing heals the cuts between two bodies.
pub fn after_fusion(a: [Lip], b: [Lip]) -> List<Lip> {
  a.filter(lip => not b.has(lip)) + b.filter(lip => not a.has(lip))
}

// How far the goal of one body has to move toward another's, for them to meet at a lip. Asking on
// every tick closes up a row of pieces, though each answer may open the gap beside it.
pub fn Lip.closing(
  self,
  one: Body,
  one_goal: Placement,
  other: Body,
  other_goal: Placement,
  are_touching: Bool,
  spacing: F64,
) -> Point {
  start = @find_on(one.ring).0
  planned = gap(
    one_goal.apply_to(one.ring.resting_points()),
    other_goal.apply_to(other.ring.resting_points()),
    start,
  )

  // A lump's pieces may belong to letters that are far apart.
  is_lump = max(one.outlines.size, other.outlines.size) > 1
  if is_lump and planned.length() > near * spacing { return zero }

  if are_touching { return planned }

  // A third piece may keep them from their goals.
  actual = gap(one.ring.positions, other.ring.positions, start)
  parting = (one.ring.drift() - other.ring.drift()) / step_seconds
  if actual.length() > near * spacing or parting.length() > still * spacing { return planned }
  planned + actual.normalize_or_zero() * (urging * spacing)
}

// The shortest way from one outline to another, in the neighborhood of the first one's point
// `start`. It's zero if they overlap there.
fn gap(one: [Point], other: [Point], start: Size) -> Point {
  require start < one.size, other.size >= 1

  var a = start, b = polygon.nearest(other, one[a])
  for _ in 0..3 {
    a = polygon.nearest(one, other[b])
    b = polygon.nearest(other, one[a])
  }

  if pokes_into(one, a, other) or pokes_into(other, b, one) { zero } else { other[b] - one[a] }
}

fn pokes_into(ring: [Point], at: Size, other: [Point]) -> Bool {
  require at < ring.size

  around = [before(at, ring.size), at, after(at, ring.size)]
  around.any(point => polygon.winding(other, ring[point]) != 0)
}
