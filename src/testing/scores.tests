// Scores and cues that several modules' tests start from.

import ../cues { Cue, Hold, Squash }
import ../material { Material }
import ../polygon { Point, zero }
import ../score { Outline, Score }
import ../stage { Stage }
import ./shapes { box, point }

// A score with no gravity, in which a beat is a second.
pub fn score_of(polygons: [List<Point>]) -> Score {
  Score {
    stage: Stage { width: 400.0, height: 300.0, spacing: 6.0 },
    beats_per_minute: 60.0,
    beats: 100.0,
    materials: [Material {}],
    outlines: polygons.map(corners => Outline { corners }),
  }
}

// The same on a stage of 640 by 360, with gravity.
pub fn staged(polygons: [List<Point>], take cues: List<Cue>) -> Score {
  stage = Stage { width: 640.0, height: 360.0, spacing: 6.0, gravity: point(0.0, 700.0) }
  Score { ..score_of(polygons), stage, cues }
}

// The same stage without gravity.
pub fn weightless(polygons: [List<Point>], take cues: List<Cue>) -> Score {
  var score = staged(polygons, cues)
  score.stage.gravity = zero
  score
}

// The same stage with gravity, and jelly that splits.
pub fn brittle(polygons: [List<Point>], take cues: List<Cue>) -> Score {
  Score { ..staged(polygons, cues), materials: [Material { neck_width: 8.0 }] }
}

// The same, with jelly that fuses instead.
pub fn sticky(polygons: [List<Point>], take cues: List<Cue>) -> Score {
  Score { ..staged(polygons, cues), materials: [Material { fuses_with: [0], fuse_ticks: 12 }] }
}

// A small box of material 1, which just touches the top of a large one of material 0.
pub fn stacked(lower: Material, upper: Material) -> Score {
  var score = score_of([box(140.0, 252.0, 120.0, 48.0), box(170.0, 214.0, 60.0, 36.0)])
  score.stage.gravity = point(0.0, 300.0)
  score.materials = [lower, upper]
  score.outlines[1].material = 1
  score
}

// A material for either of those boxes.
pub fn fusing_after(fuse_ticks: Int) -> Material {
  Material { fuses_with: [0, 1], fuse_ticks, neck_width: 8.0 }
}

// A crumb, which is outline 2, gets buried between the two boxes.
pub fn sandwich() -> Score {
  var score = stacked(fusing_after(20), fusing_after(20))
  score.outlines[1].corners = box(170.0, 200.0, 60.0, 36.0)
  score.outlines.push(Outline { corners: box(194.0, 238.0, 12.0, 12.0) })
  score
}

// A hold from one beat to another.
pub fn hold(from: F64, to: F64, shift: Point = zero, tilt: F64 = 0.0, outline: Int? = none) -> Cue {
  Cue { beat: from, beats: to - from, outline, action: :hold(Hold { shift, tilt }) }
}

pub fn snap(from: F64, to: F64, shift: Point = zero, tilt: F64 = 0.0, outline: Int? = none) -> Cue {
  Cue { ..hold(from, to, outline: outline), action: :hold(Hold { shift, tilt, snap: true }) }
}

pub fn squash(beat: F64, beats: F64, factor: F64, axis: Point = Point { x: 0.0, y: 1.0 }) -> Cue {
  Cue { beat, beats, action: :squash(Squash { axis, factor }) }
}

pub fn inflate(beat: F64, beats: F64, factor: F64) -> Cue {
  Cue { beat, beats, action: :inflate(factor) }
}

pub fn pinch(beat: F64, axis: Point) -> Cue { Cue { beat, beats: 1.0, action: :pinch(axis) } }

pub fn become(beat: F64, material: Int) -> Cue {
  Cue { beat, beats: 0.0, action: :become(material) }
}
