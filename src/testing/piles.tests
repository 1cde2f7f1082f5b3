// Generates scores in which several bodies fall into a pile, with forces that a demo might use.

import random { Rng }
import ../cues { Action, Cue, Pull, Squash }
import ../material { Material }
import ../polygon { Point, zero }
import ../score { Outline, Score }
import ../stage { Stage }
import ./measures { center_of }
import ./scores { hold, score_of }
import ./shapes { Letter, box, direction, disc, pick, point }

// Each body starts in its own square with sides this long.
const cell = 150.0

// A letter, a block or a lump, around the origin. README.md asks for strokes of four spacings.
pub fn any_shape(edit rng: Rng) -> List<Point> {
  match rng.below(3) {
    0 => Letter.all[rng.below(Letter.all.size)].corners().map(at => at - point(320.0, 180.0))
    1 => {
      (width, height) = (24.0 + 70.0 * rng.float(), 24.0 + 70.0 * rng.float())
      box(-width / 2.0, -height / 2.0, width, height)
    }
    else => {
      count = 5 + rng.below(6)
      List.filled_by(count, at => direction(F64(at) / F64(count)) * (30.0 + 30.0 * rng.float()))
    }
  }
}

pub fn any_material(edit rng: Rng) -> Material {
  Material {
    stiffness: pick(edit rng, [0.0, 0.5, 1.0]),
    damping: pick(edit rng, [0.0, 0.15, 1.0]),
    friction: pick(edit rng, [0.0, 0.5, 1.0]),
  }
}

// From two to nine bodies of two materials, which last two seconds and neither split nor fuse.
pub fn pile(edit rng: Rng) -> Score {
  (columns, rows) = (1 + rng.below(3), 2 + rng.below(2))
  gravity = direction(pick(edit rng, [0.25, rng.float()])) * pick(edit rng, [300.0, 700.0, 1000.0])
  var score = Score { ..score_of([]), beats: 2.0, materials: [] }
  score.stage = Stage {
    width: cell * F64(columns),
    height: cell * F64(rows),
    spacing: 6.0,
    gravity,
  }

  for _ in 0..2 { score.materials.push(any_material(edit rng)) }

  for at in 0..columns * rows {
    center = point(F64(at % columns) + 0.5, F64(at / columns) + 0.5) * cell
    turn = direction(pick(edit rng, [0.0, rng.float()]))
    corners = any_shape(edit rng).map(corner => center + corner.rotate(turn))
    score.outlines.push(Outline { corners, material: rng.below(2) })
  }

  score
}

// From two to nine blocks and ovals, on a stage that they nearly fill.
pub fn packed(edit rng: Rng) -> Score {
  (columns, rows) = (1 + rng.below(3), 2 + rng.below(2))
  half = point(20.0 + 30.0 * rng.float(), 20.0 + 30.0 * rng.float())
  room = half * 2.0 + point(1.0, 1.0) * pick(edit rng, [2.0, 6.0, 20.0])
  var score = Score { ..score_of([]), beats: 2.0 }
  (score.stage.width, score.stage.height) = (room.x * F64(columns), room.y * F64(rows))
  score.stage.gravity = point(0.0, pick(edit rng, [0.0, 700.0]))
  score.materials = [any_material(edit rng), any_material(edit rng)]

  shapes = [box(-1.0, -1.0, 2.0, 2.0), disc(1.0)]
  for at in 0..columns * rows {
    center = point((F64(at % columns) + 0.5) * room.x, (F64(at / columns) + 0.5) * room.y)
    corners = shapes[rng.below(2)].map(way => center + point(way.x * half.x, way.y * half.y))
    score.outlines.push(Outline { corners, material: rng.below(2) })
  }

  score
}

// Each material may split at this width, and may fuse with either after this many ticks.
pub fn add_splitting_and_fusing(
  edit rng: Rng,
  edit score: Score,
  neck_width: F64,
  fuse_ticks: Int,
) {
  for edit material in score.materials {
    material.neck_width = pick(edit rng, [0.0, neck_width])
    material.fuses_with = [0, 1].filter(_ => rng.below(2) == 0)
    material.fuse_ticks = fuse_ticks
  }
}

pub type Kind = push | pull | squash | pinch | become

// Adds up to four cues of these kinds, each for one body or for all of them.
pub fn add_cues(edit rng: Rng, edit score: Score, kinds: [Kind]) {
  for _ in 0..rng.below(5) {
    axis = direction(pick(edit rng, [0.0, 0.25, rng.float()]))
    toward = point(score.stage.width, score.stage.height) * rng.float()
    action: Action = match kinds[rng.below(kinds.size)] {
      :push => :push(axis * 1000.0)
      :pull => :pull(Pull { toward, acceleration: 1000.0 })
      :squash => :squash(Squash { axis, factor: pick(edit rng, [0.5, 0.75, 1.5]) })
      :pinch => :pinch(axis)
      :become => :become(rng.below(2))
    }

    outline: Int? = if rng.below(2) == 0 { rng.below(score.outlines.size) } else { none }
    (beat, beats) = (1.5 * rng.float(), pick(edit rng, [0.25, 0.5]))
    score.cues.push(Cue { beat, beats, outline, action })
  }
}

// Holds most of the outlines. They may be sent into a wall, or all to one spot.
fn add_holds(edit rng: Rng, edit score: Score) {
  (meeting, do_meet) = (point(rng.float(), rng.float()), rng.below(2) == 0)
  for at, outline in score.outlines {
    if rng.below(4) == 0 { continue }
    own = point(pick(edit rng, [0.001, 0.999, rng.float()]), pick(edit rng, [0.999, rng.float()]))
    place = point(score.stage.width, score.stage.height).times(if do_meet { meeting } else { own })
    (beat, tilt) = (pick(edit rng, [0.0, rng.float()]), pick(edit rng, [0.0, 360.0 * rng.float()]))
    end = beat + pick(edit rng, [1.0, 9.0, 9.0])
    score.cues.push(hold(beat, end, place - center_of(outline.corners), tilt, at))
  }
}

// Adds holds and cues of every kind above, to a pile that may be weightless, split and fuse.
pub fn add_holds_and_cues(edit rng: Rng, edit score: Score) {
  if rng.below(3) == 0 { score.stage.gravity = zero }
  add_splitting_and_fusing(edit rng, edit score, 8.0, 30)
  add_cues(edit rng, edit score, [:push, :pull, :squash, :pinch, :become])
  add_holds(edit rng, edit score)
}
