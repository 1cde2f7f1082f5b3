import random { Rng }
import ./src/cues { Action, Cue, Hold, Pull, Squash }
import ./src/limits { max_acceleration, max_side }
import ./src/material { Material }
import ./src/score { Outline }
import ./src/stage { Stage }
import ./src/testing/measures { center_of }
import ./src/testing/scores { inflate, score_of, staged }
import ./src/testing/shapes { Letter, box, direction, pick, point }
import ./src/testing/shows { show_at }

test "a show starts with a body for each outline" {
  show = Show.new(score_of([box(10.0, 10.0, 60.0, 30.0), box(100.0, 10.0, 30.0, 30.02)]), 120)
  expect show.blobs().map(blob => (blob.id, blob.rest_area, blob.points.size))
    == [(0, 1800, 30), (1, 901, 20)]
  expect show.blobs()[1].sources == List.filled(20, 1)
}

test "a show stops at its last beat" {
  var show = Show.new(Score { ..score_of([]), beats: 0.5 }, 120)
  for _ in 0..60 { expect show.step() }
  expect not show.step() and show.tick() == 60
}

test "a bad score makes no show" {
  expect Show.new(score_of([box(390.0, 10.0, 60.0, 30.0)]), 120) fails :off_stage(0)
  expect Show.new(score_of([]), 0) fails :timing
}

fn short_show_of_t(take cues: List<Cue>) -> Score {
  Score { ..staged([Letter.t.corners()], cues), beats: 2.0 }
}

test "a cue that starts after the end is ignored, but it still has to make sense" {
  plain = show_at(short_show_of_t([]), 240)
  cued = show_at(short_show_of_t([inflate(3.0, 1.0, 2.0)]), 240)
  expect cued.blobs() == plain.blobs() and cued.impacts(0) == plain.impacts(0)
  expect Show.new(short_show_of_t([inflate(3.0, 1.0, 5.0)]), 120) fails :cue(0)
}

fn busy_score() -> Score {
  var score = score_of([box(100.0, 260.0, 60.0, 30.0), box(110.0, 220.0, 30.0, 30.0)])
  score.stage.gravity = point(100.0, 900.0)
  score.beats = 1.0
  score
}

type Hundredths = Int where 0 <= it <= 100
type Seeks = List<Hundredths> where it.size <= 6
type Interval = Int where 1 <= it <= 150

test "seeking in any order gives what playing did" (seeks: Seeks, save_every: Interval) {
  var plain = Show.new(busy_score(), 1000), frames = [plain.blobs()] + List<List<Blob>>()
  while plain.step() { frames.push(plain.blobs()) }

  var show = Show.new(busy_score(), save_every)
  for hundredths in seeks {
    show.seek(F64(hundredths) / 100.0)
    expect show.tick() == (hundredths * 120 + 50) / 100
    expect show.blobs() == frames[show.tick()]
  }
}

test "each moment is saved once, however often it's played" {
  var show = Show.new(busy_score(), 50)
  for beat in [1.0, 0.0, 0.9, 0.1, 1.0] { show.seek(beat) }
  expect show.saved.size == 3
}

test "a beat outside the show is refused, and the show stays where it was" {
  var show = Show.new(busy_score(), 50)
  show.seek(0.5)
  expect show.seek(each(-0.1, 1.005, F64.nan(), F64.infinity())) fails :outside_show
  expect show.tick() == 60
}

test "a caller gets each impact once, at any frame rate" {
  var show = Show.new(busy_score(), 50), seen = List<Impact>()
  stride = each(1, 2, 7, 120)
  while show.tick() < 120 {
    previous = show.tick()
    for _ in 0..stride { _ = show.step() }
    seen.append(show.impacts(previous))
  }

  expect seen.size >= 2 and seen == show.impacts(0)
}

fn wild_action(edit rng: Rng, stage: Stage) -> Action {
  axis = direction(rng.float())
  factor = pick(edit rng, [0.25, 0.7, 1.5, 4.0])
  acceleration = pick(edit rng, [-3000.0, 500.0, 3000.0, max_acceleration * 0.99])
  match rng.below(6) {
    0 => :squash(Squash { axis, factor })
    1 => :inflate(factor)
    2 => :push(axis * acceleration)
    3 => :pull(Pull { toward: point(stage.width, stage.height) * rng.float(), acceleration })
    4 => :pinch(axis)
    else => :become(rng.below(2))
  }
}

// Jagged bodies on a cramped stage, with settings from the ends of their ranges.
fn wild_score(seed: u32) -> Score {
  var rng = random.new(seed), score = Score { ..score_of([]), beats: 1.0, materials: [] }
  (spacing, count) = (pick(edit rng, [1.0, 6.0, 10_000.0]), 1 + rng.below(4))
  cell = spacing * pick(edit rng, [5.0, 12.0, 20.0])
  gravity = direction(rng.float()) * pick(edit rng, [0.0, 200.0, 1e5]) * spacing
  score.stage = Stage { width: cell * F64(count), height: cell, spacing, gravity }

  for _ in 0..2 {
    score.materials.push(Material {
      stiffness: pick(edit rng, [0.0, 0.5, 1.0]),
      damping: pick(edit rng, [0.0, 0.2, 1.0]),
      friction: pick(edit rng, [0.0, 1.0]),
      neck_width: pick(edit rng, [0.0, 0.1, 1.0, 2.0, 1e300]) * spacing,
      fuses_with: [0, 1].filter(_ => rng.below(4) > 0),
      fuse_ticks: [0, 3, 20, Int.max_value()][rng.below(4)],
    })
  }

  for at in 0..count {
    (center, corner_count) = (point(F64(at) + 0.5, 0.5) * cell, 4 + rng.below(8))
    corners = List.filled_by(corner_count, corner => {
      center + direction(F64(corner) / F64(corner_count)) * (cell * (0.2 + 0.29 * rng.float()))
    })

    score.outlines.push(Outline { corners, material: rng.below(2) })
  }

  for _ in 0..rng.below(12) {
    (beat, beats) = (rng.float() * 0.8, pick(edit rng, [0.0, 0.1, 0.5]))
    outline: Int? = if rng.below(2) == 0 { rng.below(count) } else { none }
    score.cues.push(Cue { beat, beats, outline, action: wild_action(edit rng, score.stage) })
  }

  score
}

// Adds holds that send outlines to a corner, or anywhere else, at any angle.
fn with_holds(take score: Score, seed: u32, snap: Bool) -> Score {
  var rng = random.new(seed), held = score
  for _ in 0..=rng.below(4) {
    outline = rng.below(held.outlines.size)
    place = point(held.stage.width, held.stage.height) * pick(edit rng, [0.001, 0.999, rng.float()])
    shift = place - center_of(held.outlines[outline].corners)
    hold = Hold { shift, tilt: pick(edit rng, [0.0, 180.0, -1e300]), snap }
    (beat, beats) = (rng.float() * 0.6, pick(edit rng, [0.0, 0.2, 1e12]))
    held.cues.push(Cue { beat, beats, outline, action: :hold(hold) })
  }

  held
}

fn expect_to_survive(score: Score) {
  var show = Show.new(score, 25), halfway = List<Blob>()
  total = show.blobs().sum(blob => blob.rest_area)
  while show.step() {
    blobs = show.blobs()
    expect blobs.sum(blob => blob.rest_area) == total
    expect Set.of(blobs.map(blob => blob.id)).size == blobs.size
    expect blobs.all(blob => blob.points.all(position => score.stage.has(position)))
    expect show.impacts(show.tick() - 1).all(impact => 0.0 < impact.strength < F64.infinity())
    if show.tick() == 60 { halfway = blobs }
  }

  show.seek(0.5)
  expect show.blobs() == halfway
}

test "a wild score keeps its jelly on the stage, and can be replayed" (seed: u32) {
  expect_to_survive(wild_score(seed))
}

// The proofs assume that positions stay finite, so this looks for a division by almost nothing.
// A scrap of jelly, on a stage that it may fill, is driven into a corner under a heap of cues.
fn crushing_score(seed: u32) -> Score {
  var rng = random.new(seed), score = wild_score(seed)
  spacing = pick(edit rng, [1.0, 6.0, max_side / 40.0])
  (width, height) = (pick(edit rng, [1.5, 3.0, 12.0]), pick(edit rng, [1.5, 3.0, 40.0]))
  gravity = direction(pick(edit rng, [0.625, 0.125, 0.5, rng.float()])) * (max_acceleration * 0.99)
  score.stage = Stage { width: width * spacing, height: height * spacing, spacing, gravity }
  for edit material in score.materials {
    material.neck_width = pick(edit rng, [0.0, 1e-300, spacing, F64.max_value()])
  }

  far = point(score.stage.width, score.stage.height)
  (wide, tall) = (pick(edit rng, [1.5 * spacing, far.x]), pick(edit rng, [1.5 * spacing, far.y]))
  score.outlines = [Outline { corners: box(0.0, 0.0, wide, tall).first_items(3 + rng.below(2)) }]
  score.cues = List.filled_by(rng.below(30), _ => {
    (beat, beats) = (rng.float() * 0.8, pick(edit rng, [0.0, 0.1, 0.5, 1e12]))
    Cue { beat, beats, action: wild_action(edit rng, score.stage) }
  })

  score
}

test "jelly that's crushed into a corner stays on the stage" (seed: u32) {
  expect_to_survive(crushing_score(seed))
}

test "held jelly stays on the stage, and can be replayed, however wild its score" (seed: u32) {
  expect_to_survive(
    with_holds(each(wild_score(seed), crushing_score(seed)), seed, each(false, true))
  )
}

test "a material that nothing is made of makes no difference" (seed: u32) {
  var score = wild_score(seed)
  for edit material in score.materials {
    material.neck_width = min(material.neck_width, 2.0 * score.stage.spacing)
  }

  var plain = Show.new(score, 1000)
  score.materials.push(Material { neck_width: 10.0 * score.stage.spacing })
  var extended = Show.new(score, 1000)
  while plain.step() and extended.step() { expect plain.blobs() == extended.blobs() }
}
