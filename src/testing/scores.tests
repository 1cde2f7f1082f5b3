// Scores and cues that several modules' tests start from.

import ../cues { Cue, Hold }
import ../material { Material }
import ../polygon { Point, zero }
import ../score { Outline, Score, Stage }
import ./shapes { point }

// A score with no gravity, in which a beat is a second.
pub fn score_of(polygons: [List<Point>]) -> Score {
  Score {
    stage: Stage { width: 400.0, height: 300.0, spacing: 6.0 },
    beats_per_minute: 60.0,
    beats: 100.0,
    materials: [Material {}],
    outlines: polygons.map(corners => Outline { corners }),
  }
}

// The same on a stage of 640 by 360, with gravity.
pub fn staged(polygons: [List<Point>], take cues: List<Cue>) -> Score {
  stage = Stage { width: 640.0, height: 360.0, spacing: 6.0, gravity: point(0.0, 700.0) }
  Score { ..score_of(polygons), stage, cues }
}

// A hold from one beat to another.
pub fn hold(from: F64, to: F64, shift: Point = zero, tilt: F64 = 0.0, outline: Int? = none) -> Cue {
  Cue { beat: from, beats: to - from, outline, action: :hold(Hold { shift, tilt }) }
}

pub fn snap(from: F64, to: F64, shift: Point = zero, tilt: F64 = 0.0, outline: Int? = none) -> Cue {
  Cue { ..hold(from, to, outline: outline), action: :hold(Hold { shift, tilt, snap: true }) }
}

pub fn pinch(beat: F64, axis: Point) -> Cue { Cue { beat, beats: 1.0, action: :pinch(axis) } }

pub fn become(beat: F64, material: Int) -> Cue {
  Cue { beat, beats: 0.0, action: :become(material) }
}
