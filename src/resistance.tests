// Drops large bodies on small ones.

import random { Rng }
import ../jelly { Show }
import ./cues { Cue }
import ./polygon { Point }
import ./score { Outline, Score }
import ./stage { Stage }
import ./testing/letters { text }
import ./testing/measures { bounds, center_of, enclosed_area }
import ./testing/piles { any_material, any_shape }
import ./testing/scores { score_of }
import ./testing/shapes { box, direction, disc, pick, point, standing }
import ./testing/solidity { expect_solid }

fn dropped(large: List<Point>, small: List<Point>) -> Score {
  stage = Stage { width: 800.0, height: 720.0, spacing: 6.0, gravity: point(0.0, 700.0) }
  Score { ..score_of([large, small]), stage, beats: 10.0 }
}

fn logo_on_a_drop() -> Score {
  dropped(box(160.0, 120.0, 480.0, 480.0), box(384.0, 688.0, 32.0, 32.0))
}

test "a large square doesn't swallow a small one" {
  expect_solid(logo_on_a_drop())

  var show = Show.new(logo_on_a_drop(), 1000)
  show.seek(10.0)
  expect show.blobs().map(blob => blob.rest_area) == [230_400, 1024]
}

test "a large square doesn't crush a small one" {
  expect_solid(dropped(box(280.0, 452.0, 240.0, 240.0), box(388.0, 696.0, 24.0, 24.0)))
}

test "seeking back to a body under a load gives what playing did" {
  var sought = Show.new(logo_on_a_drop(), each(35, 1000)), played = Show.new(logo_on_a_drop(), 60)
  sought.seek(10.0)
  sought.seek(1.5)
  for _ in 0..180 { _ = played.step() }
  expect sought.blobs() == played.blobs() and sought.impacts(0) == played.impacts(0)
}

// A square, a drop or a letter, which is at least four spacings across.
fn small_shape(edit rng: Rng) -> List<Point> {
  side = pick(edit rng, [24.0, 24.0 + 16.0 * rng.float()])
  match rng.below(5) {
    0 | 1 => box(0.0, 0.0, side, side)
    2 | 3 => disc(side / 2.0)
    else => any_shape(edit rng)
  }
}

// A body falls up to 100 units onto a row of small ones, each of which has at least 1/250 of its
// area. They may be the drops that a pinch has just left.
fn heavy_fall(edit rng: Rng) -> Score {
  gravity = point(0.0, pick(edit rng, [300.0, 700.0, 1000.0]))
  var score = Score { ..score_of([]), beats: 2.0 }
  score.stage = Stage { width: 4000.0, height: 4000.0, spacing: 6.0, gravity }
  score.materials = [any_material(edit rng), any_material(edit rng)]

  is_pinched = rng.below(5) == 0
  small = if is_pinched { box(0.0, 0.0, 60.0, 28.0) } else { small_shape(edit rng) }
  (low, high) = bounds(small)
  for outline in 0..=rng.below(3) {
    foot = point(2000.0 + F64(outline) * (high.x - low.x + 10.0), 4000.0)
    score.outlines.push(Outline { corners: standing(small, foot), material: 1 })
    if is_pinched {
      score.materials[1].neck_width = 6.0
      score.cues.push(Cue { beat: 0.0, beats: 0.2, outline, action: :pinch(point(0.0, 1.0)) })
    }
  }

  small_area = enclosed_area(small) / if is_pinched { 2.0 } else { 1.0 }
  (shape, ratio) = (any_shape(edit rng), pick(edit rng, [250.0, 10.0 + 240.0 * rng.float()]))
  scale = (ratio * small_area / enclosed_area(shape)).sqrt()
  turn = direction(pick(edit rng, [0.0, rng.float()]))
  fall = if is_pinched { 100.0 } else { pick(edit rng, [100.0, 2.0 + 98.0 * rng.float()]) }
  foot = point(2000.0 + scale * 20.0 * (rng.float() - 0.5), 4000.0 - (high.y - low.y) - fall)
  score.outlines.push(Outline { corners: standing(shape.map(at => at.rotate(turn) * scale), foot) })
  score
}

test "small bodies stay solid under one of up to 250 times their area" (seed: u32) {
  set_time_limit(120s)
  var rng = random.new(seed)
  expect_solid(heavy_fall(edit rng))
}

// A narrow shaft with up to 40 rows of squares or discs that are four spacings across, or up to 12
// rows of letters whose strokes are. Gravity is up to 233 spacings a second squared.
fn deep_heap(edit rng: Rng) -> Score {
  (spacing, kind) = (pick(edit rng, [3.0, 6.0]), rng.below(3))
  rows = if kind == 0 { 6 + rng.below(7) } else { 20 + rng.below(21) }
  pitch = (if kind == 0 { point(13.0, 19.0) } else { point(4.5, 4.5) }) * spacing
  ball = disc(2.0).map(way => point(2.0, 2.0) + way)
  (shape, corner) = (if kind == 1 { ball } else { box(0.0, 0.0, 4.0, 4.0) }, point(1.0, 1.0))
  blocks = List.filled_by(rows, at => {
    offset = corner + point(0.0, F64(at) * pitch.y)
    shape.map(way => offset + way * spacing)
  })

  letters = text(rows, 1, corner, pitch, 17.0 * spacing)
  var score = Score { ..score_of(if kind == 0 { letters } else { blocks }), beats: 2.0 }
  (width, height) = (pitch.x + 2.0, pitch.y * F64(rows) + 2.0)
  score.stage = Stage {
    width,
    height,
    spacing,
    gravity: point(0.0, pick(edit rng, [500.0, 700.0])),
  }

  score.materials = [any_material(edit rng)]
  score
}

test "a deep heap stays solid, whatever it's made of" (seed: u32) {
  set_time_limit(120s)
  var rng = random.new(seed)
  expect_solid(deep_heap(edit rng))
}

test "weightless bodies keep their momentum, though one is squeezed between the others" {
  var score = score_of([100.0, 500.0, 562.0].map(left => box(left, 100.0, 60.0, 60.0)))
  score.stage.width = 4000.0
  score.cues.push(Cue { beat: 0.0, beats: 0.25, outline: 0, action: :push(point(3000.0, 0.0)) })
  var show = Show.new(score, 1000)
  [before, after] = [2.0, 3.0].map(beat => {
    show.seek(beat)
    polygon.mean(show.blobs().map(blob => center_of(blob.points)))
  }) else panic("there are two")

  expect (after - before).x.is_near(250.0, 1.0)
}
