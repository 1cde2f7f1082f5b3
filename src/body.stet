// One piece of jelly.

import ./burials { Burial }
import ./cues { Cue }
import ./cuts { Cuts, uncut }
import ./loads { Load }
import ./mending
import ./pinching { Pinch }
import ./polygon { Point, zero }
import ./pose { Pose }
import ./reforming { Form }
import ./resistance { Resistance, relaxed }
import ./ring { Ring }
import ./score { Outline, Score }
import ./stage { Stage }
import ./trace { Trace }
import ./wholeness

const rounding_passes = 4

// Each body has its own id, which is never used again.
pub type Id = Int

pub type Body {
  pub readonly id: Id,
  // The area that pressure holds it to, in whole units.
  pub readonly rest_area: Int,
  // An index into the score's materials.
  pub material: Int,
  pub ring: Ring,
  pub form: Form = :drawn,
  pub pose: Pose = Pose {},
  // Whether it snapped in the middle of a squash or an inflation, which has yet to wane.
  pub is_yielding: Bool = false,
  pub pinch: Pinch? = none,
  // What has pressed on it since the last tick began.
  pub load: Load = Load {},
  // How hard it pushes back against that.
  pub resistance: Resistance = relaxed,
  // Whether a pinch has ever reached it, or the body that it was made from. It's mended from then
  // on, and that also changes how it firms up and fuses. `pinch` is only set while one lasts.
  pub has_been_pinched: Bool = false,
  // While this is set, mending keeps the body untangled, but doesn't hold it to its size.
  pub is_crushed: Bool = false,
  // The outlines that its jelly came from, each listed once. A buried one has no points left.
  pub readonly outlines: List<Size>,
  // Where those are that have few points left, or none.
  pub burials: List<Burial> = [],
  pub cuts: Cuts = uncut,
}

// The body that an outline starts as. Its id is the outline's index.
pub fn Body.of_outline(outline: Outline, index: Size, spacing: F64) -> Body {
  proved require outline.has_points(index, spacing)
  claim result.outlines == [index]

  (trace, rest_area) = (outline.trace(index, spacing), outline.area())
  ring = Ring.new(trace, trace.positions, rest_area)
  Body { id: index, rest_area, material: outline.material, ring, outlines: [index] }
}

// Makes a body of the same jelly that follows a trace, or none if that's tangled or crushed. It
// rests in the shape that it's born with, a little rounded, and without what a cue is doing to it
// just now. If it has to grow to its resting area, it grows away from `site`.
pub fn Body.remade(
  self,
  id: Id,
  trace: Trace,
  rest_area: Int,
  outlines: List<Size>,
  site: Point,
  stage: Stage,
) -> Body? {
  claim if result is some(made) { made.rest_area == rest_area and made.outlines == outlines }
  claim if result is some(made) { made.id == id and made.is_heir_of(self) }

  even = try trace.tidied(stage.spacing)
  if @has_been_pinched and not wholeness.is_untangled(even.positions) { return none }

  // One part of a fused body may never have been squashed. If undoing the squash would leave the
  // body no room on the stage, it keeps that for good.
  var pose = @pose, memory = unposed(even.positions, pose)
  if not stage.has_room_for(memory) {
    pose.squash = zero
    memory = unposed(even.positions, pose)
  }

  for _ in 0..rounding_passes { memory = polygon.smoothed(memory) }
  if not polygon.signed_area(memory) >= 1.0 { return none }

  ring = Ring.new(even, memory, rest_area)
  var made = Body {
    ..self,
    id,
    rest_area,
    ring,
    form: :remade,
    pose,
    pinch: none,
    resistance: relaxed,
    outlines,
  }

  made.cuts.drop_lean()
  if @has_been_pinched {
    mending.resize(edit made, site, stage)
    if wholeness.is_wrong_size(made) { return none }
  }

  // A cut can take most of a sliver with it.
  if made.lost_share() > 0.5 { return none }
  made.burials = burials.inherited(self, made)
  made
}

pub fn unposed(points: [Point], pose: Pose) -> List<Point> {
  claim result.size == points.size

  undo = (-pose).stretch()
  points.map(point => undo.apply(point))
}

// A body that's made from a pinched one is whole, and is mended in its turn.
pub spec fn Body.is_heir_of(self, parent: Body) -> Bool {
  @material == parent.material
    and @pinch is none
    and @has_been_pinched == parent.has_been_pinched
    and (if @has_been_pinched { wholeness.is_born_whole(self) })
}

pub fn Body.obeys(self, cue: Cue) -> Bool {
  wanted = cue.outline else return true
  @has_part_of(wanted)
}

pub fn Body.has_part_of(self, outline: Int) -> Bool { @outlines.any(held => held == outline) }

// The share of its area that it has lost, other than to a cue that deflates it.
pub fn Body.lost_share(self) -> F64 {
  full = F64(@rest_area) * min(@pose.swell, 0.0).exp()
  1.0 - polygon.signed_area(@ring.positions) / full
}

// Whether the indexes that it keeps can be used with a score.
pub spec fn Body.fits(self, score: Score) -> Bool {
  0 <= @material < score.materials.size and @has_its_grip() and every outline: Int {
    if @has_part_of(outline) { outline < score.outlines.size }
  }
}

pub spec fn Body.has_its_grip(self) -> Bool {
  if @pinch is some(pinch) { pinch.grip.is_on(@ring.positions) }
}

// Whether it's the same body as `before`, however it has moved.
pub spec fn Body.is_same(self, before: Body) -> Bool {
  @id == before.id
    and @rest_area == before.rest_area
    and @material == before.material
    and @has_been_pinched == before.has_been_pinched
    and @outlines == before.outlines
    and @ring.size() == before.ring.size()
    and (if before.has_its_grip() { @has_its_grip() })
}

pub spec fn are_same(bodies: [Body], earlier: [Body]) -> Bool {
  bodies.size == earlier.size and every at, body in bodies { body.is_same(earlier[at]) }
}

pub spec fn has_point(bodies: [Body], index: Int, point: Int) -> Bool {
  0 <= index < bodies.size and 0 <= point < bodies[index].ring.size()
}

pub spec fn all_fit(bodies: [Body], score: Score) -> Bool {
  every body in bodies { body.fits(score) }
}

pub spec fn have_own_ids(bodies: [Body]) -> Bool {
  every a in 0..bodies.size {
    every b in 0..a { bodies[a].id != bodies[b].id }
  }
}

// Whether a cue for any of a score's outlines has a body to act on.
pub spec fn have_every_outline(bodies: [Body], score: Score) -> Bool {
  every outline in 0..score.outlines.size {
    any body in bodies { body.has_part_of(outline) }
  }
}

pub spec fn total_area(bodies: [Body]) -> Int { bodies.sum(body => body.rest_area) }
