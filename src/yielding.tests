// Snaps text while it's squashed or inflated.

import random { Rng }
import ../jelly { Show }
import ./cues { Action, Cue, Squash }
import ./polygon { Point }
import ./score { Score }
import ./testing/letters { text }
import ./testing/measures { center_of, enclosed_area, extent }
import ./testing/piles { any_material }
import ./testing/scores { hold, inflate, pinch, snap, squash, staged, weightless }
import ./testing/shapes { box, direction, pick, point }

// The furthest that a body's center is from where it was drawn, at a tick.
fn Show.furthest_at(edit self, tick: Int, score: Score) -> F64 {
  @seek(F64(tick) / 120.0)
  var furthest = 0.0
  for at, blob in @blobs() {
    furthest =
      max(furthest, (center_of(blob.points) - center_of(score.outlines[at].corners)).length())
  }

  furthest
}

fn kick(action: Action) -> Cue { Cue { beat: 2.8, beats: 1.0, action } }

fn three_rows() -> List<List<Point>> { text(15, 5, point(100.0, 10.0), point(90.0, 116.0), 104.0) }

test "a text that snaps while it's inflated lands in order, and is home afterward" {
  (is_held, factor, limit) = each((true, 2.0, 20.0), (false, 1.5, 30.0))
  var score = staged(three_rows(), [kick(:inflate(factor)), snap(3.0, 23.0)])
  if is_held { score.cues.push(hold(0.0, 3.0)) }
  var show = Show.new(score, 1000)
  expect show.furthest_at(361, score) <= limit and show.furthest_at(720, score) <= 6.0
}

test "a word that snaps while it's squashed is home afterward" {
  word = text(5, 5, point(110.0, 120.0), point(84.0, 0.0), 120.0)
  flatten = kick(:squash(Squash { axis: point(0.0, 1.0), factor: 0.5 }))
  score = staged(word, [hold(0.0, 3.0), flatten, snap(3.0, 23.0)])
  var show = Show.new(score, 1000)
  expect show.furthest_at(720, score) <= 6.0
}

test "letters that snap one by one stay in order, though swollen ones are in their places" {
  set_time_limit(120s)
  rows = text(27, 9, point(150.0, 150.0), point(74.0, 116.0), 104.0)
  snaps = List.filled_by(27, at => snap(1.0 + 0.01 * F64(at), 9.0, outline: at))
  swell = inflate(0.5, 2.0, 3.0)
  var score = staged(rows, snaps + [hold(0.0, 9.0), swell])
  (score.stage.width, score.stage.height) = (966.0, 648.0)
  var show = Show.new(score, 1000)
  expect show.furthest_at(480, score) <= 6.0
}

// Two boxes that are 60 by 100, which are stretched to 100 wide by beat 1.
fn flattened_pair(gap: F64) -> Score {
  boxes = [box(200.0, 100.0, 60.0, 100.0), box(260.0 + gap, 100.0, 60.0, 100.0)]
  weightless(boxes, [squash(0.0, 5.0, 0.6), snap(1.0, 9.0)])
}

test "a squash only gives way as far as it has to, and keeps its area" {
  (gap, width) = each((60.0, 100.0), (22.0, 80.0), (3.0, 60.0))
  var show = Show.new(flattened_pair(gap), 1000)
  expect show.furthest_at(121, flattened_pair(gap)) <= 1.0
  for blob in show.blobs() {
    expect extent(blob.points).x.is_near(width, 4.0)
    expect enclosed_area(blob.points).is_near(6000.0, 120.0)
  }
}

test "a squash that has given way goes on when there's room" {
  var score = flattened_pair(3.0)
  score.cues.push(hold(1.1, 9.0, point(200.0, 0.0), outline: 1))
  var show = Show.new(score, 1000)
  expect show.furthest_at(132, score) <= 2.0
  show.seek(1.75)
  expect show.blobs().all(blob => extent(blob.points).x > 90.0)
}

test "the next squash after one that has given way has its full strength" {
  var score = flattened_pair(3.0)
  score.cues.push(Cue { ..score.cues[0], beat: 5.0 })
  var show = Show.new(score, 1000)
  show.seek(6.0)
  expect show.blobs().all(blob => extent(blob.points).x > 90.0)
}

test "a pinch that gives way to a snap still cuts on the beat" {
  var score = flattened_pair(3.0)
  score.materials[0].neck_width = 8.0
  score.cues.push(pinch(0.5, point(1.0, 0.0)))
  var show = Show.new(score, 1000)
  expect show.furthest_at(121, score) <= 6.0
  show.seek(1.5)
  expect show.blobs().size == 4
}

// Up to twelve letters, which may be close to each other and to the walls. At beat 1, a squash or
// an inflation or both are under way, and they're over by beat 2.
fn distorted_text(edit rng: Rng) -> Score {
  (columns, rows, margin) = (2 + rng.below(3), 1 + rng.below(3), pick(edit rng, [10.0, 100.0]))
  pitch = point(52.0 + pick(edit rng, [2.0, 6.0, 22.0]), 80.0 + pick(edit rng, [2.0, 12.0]))
  var score = staged(text(columns * rows, columns, point(margin, margin), pitch, 80.0), [])
  score.stage.width = 2.0 * margin + F64(columns) * pitch.x
  score.stage.height = 2.0 * margin + F64(rows) * pitch.y
  score.materials[0] = any_material(edit rng)

  axis = direction(pick(edit rng, [0.0, 0.25, rng.float()]))
  flatten = Action.squash(Squash { axis, factor: pick(edit rng, [0.5, 0.75, 1.3, 2.0]) })
  swell = Action.inflate(pick(edit rng, [1.3, 2.0, 3.0]))
  (beat, kind) = (pick(edit rng, [0.8, 0.5 + 0.45 * rng.float()]), rng.below(3))
  if kind != 0 { score.cues.push(Cue { beat, beats: 1.0, action: flatten }) }
  if kind != 1 { score.cues.push(Cue { beat, beats: 1.0, action: swell }) }
  score
}

test "any text snaps in order, however it's distorted, and is home afterward" (seed: u32) {
  set_time_limit(120s)
  var rng = random.new(seed)
  var score = distorted_text(edit rng)
  score.cues.push(snap(1.0, 9.0))
  if rng.below(2) == 0 { score.cues.push(hold(0.0, 1.0)) }

  var show = Show.new(score, 1000)
  show.seek(121.0 / 120.0)
  places = score.outlines.map(outline => center_of(outline.corners))
  for at, blob in show.blobs() {
    expect places.find_min_by(place => (center_of(blob.points) - place).length()) == at
  }

  expect show.furthest_at(420, score) <= 6.0
}

test "letters that snap between distorted neighbors aren't thrown out of their text" (seed: u32) {
  set_time_limit(120s)
  var rng = random.new(seed)
  var score = distorted_text(edit rng)
  score.cues.push(hold(0.0, 9.0))
  for outline in 0..score.outlines.size {
    if rng.below(2) == 0 { score.cues.push(snap(1.0, 9.0, outline: outline)) }
  }

  var show = Show.new(score, 1000)
  before = show.furthest_at(120, score)
  expect show.furthest_at(121, score) <= before + 20.0
}
