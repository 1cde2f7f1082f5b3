// What the caller supplies, and the tests that it has to pass.

import ./cues { Cue, Hold, Playing }
import ./limits { max_acceleration }
import ./material { Material }
import ./polygon { Point }
import ./pose { max_distortion }
import ./stage { Stage }
import ./ticks { ticks_per_second }
import ./trace { Trace }

// A body, as it is when the show begins and when it's at rest.
pub data Outline {
  // A closed polygon, in either direction.
  corners: List<Point>,
  // An index into the score's materials.
  material: Int = 0,
}

pub data Score {
  stage: Stage,
  beats_per_minute: F64,
  // How long the show is. It runs from beat 0 to this one.
  beats: F64,
  materials: List<Material>,
  outlines: List<Outline>,
  // They may be in any order. Those that start on one tick act in the order that they're listed.
  cues: List<Cue> = [],
}

// Why a score is refused. Each number is an index into one of its lists.
pub type BadScore =
  // A side isn't from the spacing to max_side, the spacing is under 1, or gravity is too strong.
  | stage
  // The tempo or the time between saves isn't positive, or the length is negative or uncountable.
  | timing
  // One of a material's fields is out of its range.
  | material(Size)
  // An outline names a material that doesn't exist.
  | unknown_material(Size)
  // An outline has a corner outside the stage.
  | off_stage(Size)
  // An outline is too small or too thin for points at the stage's spacing to follow it.
  | too_small(Size)
  // An outline touches or crosses itself.
  | tangled(Size)
  // Two outlines touch or overlap.
  | overlap(Size, Size)
  // A cue has a number out of range, or names an outline or a material that doesn't exist. Or it's
  // a hold that puts the center of a place off the stage.
  | cue(Size)

pub type Tick = Int where 0 <= it <= 1 << 48

// The tick that's nearest to a beat, or none if that isn't a time.
pub fn Score.tick_at(self, beat: F64) -> Tick? {
  if not beat >= 0.0 { return none }
  ticks = beat * 60.0 / @beats_per_minute * F64(ticks_per_second)
  Tick.of(try ticks.round().to_int())
}

// The cues that act on the step from this tick to the next.
pub fn Score.playing_at(self, tick: Tick) -> List<Playing> {
  proved require @is_playable()

  // Each cue starts on its own beat.
  claim every cue in @cues {
    if @tick_at(cue.beat) == tick {
      any one in result { identical(one.cue, cue) and one.elapsed == 0 }
    }
  }

  claim every one in result {
    (any cue in @cues { identical(one.cue, cue) })
      and one.elapsed >= 0
      and @tick_at(one.cue.beat) is some(start)
      and start + one.elapsed == tick
  }

  var playing = List<Playing>()
  for cue in @cues {
    (start, ticks) = @span(cue) else never
    if start <= tick < start + ticks { playing.push(Playing { cue, elapsed: tick - start, ticks }) }
  }

  playing
}

// A cue's first tick, and how many it lasts.
fn Score.span(self, cue: Cue) -> (Int, Int)? {
  (start, end) = (try @tick_at(cue.beat), try @tick_at(cue.beat + cue.beats))
  if cue.beats >= 0.0 { (start, max(end - start, 1)) } else { none }
}

// Corners this close are one corner and a rounding error, which may point in any direction.
fn is_repeat(a: Point, b: Point) -> Bool { (a - b).length() < 0.001 }

// An outline's corners, clockwise and without repeats. Fonts often repeat their first corner last.
fn Outline.clockwise(self) -> List<Point> {
  var corners = List<Point>()
  for corner in @corners {
    if not (corners.last() is some(last) and is_repeat(last, corner)) { corners.push(corner) }
  }

  while corners.size > 1 and is_repeat(corners[0], corners[corners.size - 1]) { _ = corners.pop() }
  if polygon.signed_area(corners) < 0.0 { corners.reverse() }
  corners
}

// The area that an outline encloses, to the nearest whole unit.
pub fn Outline.area(self) -> Int {
  polygon.signed_area(@corners).abs().round().to_int() else panic("an outline is on the stage")
}

// The points that an outline's body starts with.
pub fn Outline.trace(self, source: Size, spacing: F64) -> Trace {
  Trace.drawn(@clockwise(), source).resampled(spacing)
}

pub spec fn Outline.has_points(self, source: Size, spacing: F64) -> Bool {
  if @trace(source, spacing) returns trace { trace.positions.size >= 1 }
}

// What playing relies on, of all that `check` tests.
pub spec fn Score.is_playable(self) -> Bool {
  (every cue in @cues {
    @span(cue) is not none
      and (if cue.action is :become(material) { 0 <= material < @materials.size })
  })
    and every at, outline in @outlines {
      0 <= outline.material < @materials.size and outline.has_points(at, @stage.spacing)
    }
}

// Each test is written so that a NaN fails it.
pub fn Score.check(self) fails BadScore {
  claim if succeeds { @is_playable() }

  if not @stage.is_valid() { fail :stage }
  if not 0.0 < @beats_per_minute < F64.infinity() or @tick_at(@beats) is none { fail :timing }
  if @materials.find_where(material => not material.is_valid(@materials.size)) is some(at) {
    fail :material(at)
  }

  if @cues.find_where(cue => not @allows(cue)) is some(at) { fail :cue(at) }

  for at, outline in @outlines {
    if not 0 <= outline.material < @materials.size { fail :unknown_material(at) }
    if not outline.corners.all(corner => @stage.has(corner)) { fail :off_stage(at) }
  }

  if polygon.find_overlap(@outlines.map(outline => outline.clockwise())) is some((a, b)) {
    fail if a == b { :tangled(a) } else { :overlap(a, b) }
  }

  for at, outline in @outlines {
    invariant every done in 0..at { @outlines[done].has_points(done, @stage.spacing) }

    area = F64(outline.area())
    if area < @stage.spacing * @stage.spacing { fail :too_small(at) }
    followed = polygon.signed_area(outline.trace(at, @stage.spacing).positions)
    if followed < area / 2.0 { fail :too_small(at) }
  }
}

fn Score.allows(self, cue: Cue) -> Bool {
  if @span(cue) is none { return false }
  if cue.outline is some(outline) and not 0 <= outline < @outlines.size { return false }
  match cue.action {
    :squash(squash) => squash.axis.normalize() is not none and is_factor(squash.factor)
    :inflate(factor) => is_factor(factor)
    :push(acceleration) => acceleration.length() <= max_acceleration
    :pull(pull) => @stage.has(pull.toward) and pull.acceleration.abs() <= max_acceleration
    :pinch(axis) => axis.normalize() is not none
    :become(material) => 0 <= material < @materials.size
    :hold(hold) => @allows_hold(hold, cue.outline)
  }
}

fn Score.allows_hold(self, hold: Hold, named: Int?) -> Bool {
  for at, outline in @outlines {
    if named is some(wanted) and wanted != at { continue }

    // An outline whose own center isn't on the stage is refused later, with a better reason.
    center = polygon.center(outline.corners)
    if @stage.has(center) and not @stage.has(center + hold.shift) { return false }
  }

  hold.shift.is_finite() and hold.tilt.is_finite()
}

fn is_factor(factor: F64) -> Bool { 1.0 / max_distortion <= factor <= max_distortion }
