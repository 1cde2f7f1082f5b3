// A ring of points that moves under pressure and shape memory.

import math { tau }
import ./loads { Load }
import ./material { Material }
import ./polygon { Point, after, before, outward }
import ./pose { Pose, Stretch }
import ./shape { Shape }
import ./ticks { step_seconds, steps_per_tick }
import ./trace { Origin, Trace }

// Contacts are found once a tick, so a point that went further could pass through a body unseen.
const max_spacings_per_tick = 1.5

// In a step, shape memory moves a point by at most this many times as far as it may coast. A body
// that a pinch lets go of would otherwise spring right into its neighbors within a tick. Any less,
// and a dent would be too weak to hold up a heavy body.
const max_spring = 2.0

// How many times a second the softest and the stiffest jelly wobble.
const slowest_wobble = 1.5
const fastest_wobble = 9.0

// Each step mends these fractions of a dent, of a kink in a dent, and of an error in the area.
const dent_recovery = 0.08
const kink_recovery = 0.4
const area_recovery = 0.5

// However badly a trapped body is bent, a step mends at most this fraction of that. It's far less
// than of its area, so a body that's wedged gives up its shape and keeps its size.
const max_trapped_recovery = 0.06

// How fast a body loses its spin while it touches anything, as a share for each second. Without
// this a round one would roll for good, since each step adds a little to the spin of a body that
// bears weight.
const rolling_resistance = 1.0

// This much of a change of pose is made directly. Left to shape memory, it would come late and then
// overshoot. The rest makes the body wobble.
const direct_share = 0.85

// The most that inflating pushes a point in a step, in spacings. A body that's hemmed in stays
// small, and doesn't burst through its neighbors.
const max_swelling_push = 0.02

pub type Ring {
  pub positions: List<Point>,
  pub motions: List<Point>,
  pub readonly sources: List<Size>,
  // These never change, so all the saved copies of a ring share them.
  pub readonly origins: Frozen<List<Origin>>,
  shape: Frozen<Shape>,
}
  where positions.size >= 1,
    motions.size == positions.size,
    sources.size == positions.size,
    origins.size == positions.size,
    shape.weights.size == positions.size

// Makes a ring that follows a trace, and remembers `memory` as its shape. That has to have a
// positive area.
pub fn Ring.new(take trace: Trace, memory: [Point], rest_area: Int) -> Ring {
  proved require memory.size == trace.positions.size >= 1

  Trace { positions, motions, sources, origins } = take trace
  shape = Frozen.of(Shape.new(memory, F64(rest_area)))
  Ring { positions, motions, sources, origins: Frozen.of(origins), shape }
}

pub fn Ring.size(self) -> Size { @positions.size }

// The shape that it remembers, around the origin.
pub fn Ring.resting_points(self) -> [Point] {
  claim result.size == @size()

  @shape.points
}

// Changes the shape that it remembers. That has to have a positive area.
pub fn Ring.remember(edit self, memory: [Point], rest_area: Int) {
  require memory.size == @size()

  @shape = Frozen.of(Shape.new(memory, F64(rest_area)))
}

// The indexes of the points that came from an outline, or from any if there's none.
pub fn Ring.points_from(self, outline: Int?) -> List<Int> {
  claim every at in result { 0 <= at < @size() }

  List.filled_by(@size(), at => at).filter(at => outline is none or outline == @sources[at])
}

// The trace of some of its points.
pub fn Ring.trace(self, points: [Int]) -> Trace {
  proved require every at in points { 0 <= at < @size() }
  claim result.positions.size == points.size

  Trace {
    positions: points.map(at => @positions[at]),
    motions: points.map(at => @motions[at]),
    sources: points.map(at => @sources[at]),
    origins: points.map(at => @origins[at]),
  }
}

// Moves a point, and changes its speed to match.
pub inline fn Ring.nudge(edit self, at: Int, by: Point) {
  @positions[at] += by
  @motions[at] += by
}

// How far it travels in a step, as a whole.
pub fn Ring.drift(self) -> Point { polygon.mean(@motions) }

// How far it turns about its middle in a step, in radians.
inline fn Ring.spin(self, center: Point) -> F64 {
  var momentum = 0.0, inertia = 0.0
  for at, position in @positions {
    momentum += (position - center).cross(@motions[at])
    inertia += (position - center).length_squared()
  }

  if inertia > 0.0 { momentum / inertia } else { 0.0 }
}

// How a ring moves as a whole in a step: it drifts, and spins about the mean of its points.
pub data Movement { center: Point, drift: Point, spin: F64 }

pub inline fn Ring.movement(self) -> Movement {
  center = polygon.mean(@positions)
  Movement { center, drift: @drift(), spin: @spin(center) }
}

// The motion that the spin gives a point at this offset from the center.
inline fn Movement.turning(self, offset: Point) -> Point { offset.perpendicular() * @spin }

// What's left of that point's motion without the drift and the spin.
pub inline fn Movement.wobble(self, offset: Point, motion: Point) -> Point {
  motion - @drift - @turning(offset)
}

// Changes the motion of all its points alike.
pub fn Ring.push(edit self, by: Point) {
  for edit motion in @motions { motion += by }
}

// What acts on a ring throughout a tick, as amounts for each step.
pub type Drive {
  pull: Point,
  max_motion: F64,
  damping: F64,
  spin_damping: F64,
  shape_recovery: F64,
  max_shape_recovery: F64,
  flow: Stretch,
  stretch: Stretch,
  rest_area: F64,
  max_swelling_push: F64,
}

pub fn Drive.new(
  material: Material,
  rest_area: Int,
  last_pose: Pose,
  pose: Pose,
  acceleration: Point,
  load: Load,
  spacing: F64,
) -> Drive {
  wobble = slowest_wobble + (fastest_wobble - slowest_wobble) * material.stiffness
  radians = tau * wobble * step_seconds
  Drive {
    pull: acceleration * (step_seconds * step_seconds),
    max_motion: max_spacings_per_tick * spacing / F64(steps_per_tick),
    damping: material.damping * radians,
    spin_damping: if load.is_touching() { rolling_resistance * step_seconds } else { 0.0 },
    shape_recovery: radians * radians,
    max_shape_recovery: if load.is_trapping { max_trapped_recovery } else { 1.0 },
    flow: ((pose - last_pose) * (direct_share / F64(steps_per_tick))).stretch(),
    stretch: pose.stretch(),
    rest_area: F64(rest_area),
    max_swelling_push: max_swelling_push * spacing,
  }
}

pub fn Ring.step(edit self, drive: Drive) {
  @coast(drive)
  @remember_shape(drive)
  @keep_area(drive)
}

// Damping only slows the wobble, so a body that touches nothing still flies and spins freely.
fn Ring.coast(edit self, drive: Drive) {
  whole = @movement()
  var is_speeding = false
  for at in 0..@size() {
    offset = @positions[at] - whole.center
    (turning, wobble) = (whole.turning(offset), whole.wobble(offset, @motions[at]))
    motion = @motions[at] - wobble * drive.damping - turning * drive.spin_damping + drive.pull
    if motion.length_squared() > drive.max_motion * drive.max_motion { is_speeding = true }
    @motions[at] = shortened(motion, drive.max_motion)
    @positions[at] += shortened(@motions[at] + drive.flow.apply(offset) - offset, drive.max_motion)
  }

  // Slowing just its fastest points, as when a pinch lets go, would send the body the other way.
  if is_speeding {
    course = shortened(whole.drift + drive.pull, drive.max_motion)
    @push(course - @drift())
    missed = whole.center + course - polygon.mean(@positions)
    for edit position in @positions { position += missed }
  }
}

inline fn shortened(motion: Point, limit: F64) -> Point {
  if motion.length_squared() > limit * limit { motion * (limit / motion.length()) } else { motion }
}

// A dent is how far a point is from where the shape's modes would put it.
fn Ring.remember_shape(edit self, drive: Drive) {
  fitted = @shape.fit(@positions)
  dents = List.filled_by(@size(), at => @positions[at] - @shape.point(fitted, at))
  var pulls = List.filled_by(@size(), at => {
    kink = dents[at] - (dents[before(at, dents.size)] + dents[after(at, dents.size)]) * 0.5
    -dents[at] * dent_recovery - kink * kink_recovery
  })

  // Smoothing a kink would move the modes too. Moving them does nothing to a kink, so that would be
  // work for nothing, which turns a body or keeps it shaking.
  stray = @shape.fit(pulls)
  var change = @shape.relax(fitted, drive.stretch, drive.shape_recovery, drive.max_shape_recovery)
  for mode, edit amount in change { amount -= fitted[mode] + stray[mode] }

  var longest_squared = 0.0
  for at, edit pull in pulls {
    pull += @shape.point(change, at)
    longest_squared = max(longest_squared, pull.length_squared())
  }

  // The pulls are all weakened alike, so that they still cancel out.
  limit = max_spring * drive.max_motion
  share = limit / max(longest_squared.sqrt(), limit)
  for at, pull in pulls { @nudge(at, pull * share) }
}

// Where the shape's modes would put each point.
pub fn Ring.without_dents(self) -> List<Point> {
  claim result.size == @size()

  fitted = @shape.fit(@positions)
  List.filled_by(@size(), at => @shape.point(fitted, at))
}

// Pressure pushes all the points out, or draws them in, by as much as the area is off.
fn Ring.keep_area(edit self, drive: Drive) {
  reach = @reach()
  if reach == 0.0 { return }
  area = polygon.signed_area(@positions)
  (per_area, span) = (2.0 * area_recovery / reach, (reach / F64(@size())).sqrt())
  wanted = (drive.rest_area * drive.stretch.area_factor() - area) * per_area
  most = max((drive.rest_area - area) * per_area, drive.max_swelling_push / span)
  @push_out(min(wanted, most).clamp(-drive.max_motion / span, drive.max_motion / span))
}

// Adds about this much to the area that a ring encloses, all at once.
pub fn Ring.swell(edit self, area: F64) {
  reach = @reach()
  if reach > 0.0 { @push_out(2.0 * area / reach) }
}

// Twice the area that a ring gains for each unit of `push_out`.
inline fn Ring.reach(self) -> F64 {
  var reach = 0.0, previous = @positions[@size() - 1]
  for at, position in @positions {
    reach += (@positions[after(at, @size())] - previous).length_squared()
    previous = position
  }

  reach
}

// Pushes each point out by a multiple of the distance between those on each side of it.
inline fn Ring.push_out(edit self, push: F64) {
  (first, last) = (@positions[0], @size() - 1)
  var previous = @positions[last]
  for at in 0..@size() {
    (position, next) = (@positions[at], if at == last { first } else { @positions[at + 1] })
    @nudge(at, outward(next - previous) * push)
    previous = position
  }
}
