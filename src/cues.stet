// What the music does to the bodies.

import ./polygon { Point, zero }
import ./pose { Pose }
import ./score { Tick }

pub data Squash {
  // The direction to squash along. Only its direction matters.
  axis: Point,
  // What lengths along it are multiplied by, from 1/4 to 4. Over 1, it's a stretch.
  factor: F64,
}

pub data Pull {
  toward: Point,
  // In units a second squared. A negative one blows bodies away.
  acceleration: F64,
}

// Where a hold puts an outline. Its place is the outline as drawn, tilted about its own center and
// then shifted. That center has to stay on the stage.
pub data Hold {
  shift: Point = zero,
  // In degrees, clockwise on a screen.
  tilt: F64 = 0.0,
  // Whether a body skips the trip, and is in its place on the hold's first tick.
  snap: Bool = false,
}

// A C program knows these by their numbers, so a new one goes last.
pub type Action =
  // Flattens a body, and keeps its area. It peaks a fifth of the way through, and then eases off.
  | squash(Squash)
  // Multiplies a body's area by a factor from 1/4 to 4. It peaks and eases off as a squash does.
  | inflate(F64)
  // Accelerates a body, in units a second squared.
  | push(Point)
  // Accelerates a body toward a point on the stage.
  | pull(Pull)
  // Squeezes a body along a line through its middle, in this direction. It splits by the end of the
  // cue, or a little after a very short one, unless its material never splits or a piece would be
  // too small. Either way, it keeps its size and doesn't tangle.
  | pinch(Point)
  // Changes a body's material for good, as the cue starts.
  | become(Int)
  // Carries a body to its place, and keeps it there while the cue lasts, even in mid-air.
  | hold(Hold)

pub data Cue {
  beat: F64,
  // How long it lasts. Every cue gets at least one tick.
  beats: F64,
  // It acts on each body that has a part of this outline, or on all of them if there's none.
  outline: Int? = none,
  action: Action,
}

// A cue that acts on this tick, which is number `elapsed` of its `ticks`, counting from 0.
pub data Playing { cue: Cue, elapsed: Tick, ticks: Tick }

pub fn Playing.starts_snap(self) -> Bool {
  @elapsed == 0 and @cue.action is :hold(hold) and hold.snap
}

// The fraction of a squash or an inflation that it spends rising.
const attack = 0.2

// How much of a squash or an inflation applies, from 0 to 1.
fn Playing.level(self) -> F64 {
  progress = (F64(@elapsed) + 0.5) / F64(@ticks)
  linear = min(progress / attack, (1.0 - progress) / (1.0 - attack))
  linear * linear * (3.0 - 2.0 * linear)
}

// The combined effect of cues on one body.
pub data Influence { pose: Pose = Pose {}, acceleration: Point = zero }

pub fn Influence.add(edit self, playing: Playing, center: Point) {
  match playing.cue.action {
    :squash(squash) => {
      @pose += Pose.squashed(squash.axis.normalize_or_zero(), squash.factor) * playing.level()
    }
    :inflate(factor) => @pose += Pose.inflated(factor) * playing.level()
    :push(acceleration) => @acceleration += acceleration
    :pull(pull) => @acceleration += (pull.toward - center).normalize_or_zero() * pull.acceleration
    :pinch(_) | :become(_) | :hold(_) => {}
  }
}
