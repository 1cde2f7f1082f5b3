import random
import ./cues { Action, Pull, Squash }
import ./polygon { zero }
import ./testing/piles { any_shape }
import ./testing/scores { score_of, squash, weightless }
import ./testing/shapes { Letter, box, direction, pick, point }

fn two_boxes() -> Score {
  score_of([box(0.0, 0.0, 50.0, 50.0), box(350.0, 250.0, 50.0, 50.0)])
}

test "an outline may run either way, and repeat a corner" {
  corners = box(10.0, 10.0, 50.0, 20.5)
  score = score_of([each(corners.reversed(), corners + [corners[0]], [corners[0]] + corners)])
  expect score.check() succeeds
  expect score.outlines[0].area() == 1025
  expect polygon.signed_area(score.outlines[0].trace(0, 6.0).positions) > 1000.0
}

test "a circle may end where it began, as nearly as sines and cosines get there" {
  corners = List.filled_by(33, at => point(100.0, 100.0) + direction(0.24 + F64(at) / 32.0) * 60.0)
  expect score_of([corners]).check() succeeds
}

test "a corner may be repeated anywhere, as nearly as a 32-bit float would" (seed: u32) {
  var rng = random.new(seed), corners = List<Point>()
  plain = any_shape(edit rng).map(corner => corner + point(200.0, 150.0))
  for corner in plain + [plain[0]] {
    for _ in 0..=rng.below(3) {
      corners.push(corner + direction(rng.float()) * pick(edit rng, [0.0, 1e-13, 2e-4]))
    }
  }

  score = score_of([corners])
  expect score.check() succeeds
  expect (score.outlines[0].area() - Outline { corners: plain }.area()).abs() <= 1
  expect score.outlines[0].clockwise().size == plain.size
}

test "a beat goes to its nearest tick" {
  score = Score { ..two_boxes(), beats_per_minute: 140.0 }
  expect score.tick_at(0.0) == 0 and score.tick_at(1.0) == 51 and score.tick_at(2.0) == 103
  expect score.tick_at(each(-0.001, F64.nan(), 1e300)) is none
}

test "a number that's out of range is refused, wherever it is" {
  var score = two_boxes()
  expect score.check() succeeds

  bad = each(F64.nan(), F64.infinity(), -1e300)
  var problem = BadScore.stage
  match each(0..11) {
    0 => score.stage.width = bad
    1 => score.stage.height = bad
    2 => score.stage.spacing = bad
    3 => score.stage.gravity.y = bad
    4 => (score.beats_per_minute, problem) = (bad, :timing)
    5 => (score.beats, problem) = (bad, :timing)
    6 => (score.materials[0].stiffness, problem) = (bad, :material(0))
    7 => (score.materials[0].damping, problem) = (bad, :material(0))
    8 => (score.materials[0].friction, problem) = (bad, :material(0))
    9 => (score.materials[0].neck_width, problem) = (bad, :material(0))
    else => (score.outlines[1].corners[2].x, problem) = (bad, :off_stage(1))
  }

  expect problem_with(score) == problem
}

fn problem_with(score: Score) -> BadScore? {
  score.check() catch problem { return problem }
  none
}

test "an outline's material has to exist" {
  var score = two_boxes()
  score.outlines[1].material = each(-1, 1)
  expect score.check() fails :unknown_material(1)
}

test "an outline that the points can't follow is refused" {
  dot = [point(9.0, 9.0)]
  expect score_of([each([], dot, dot + [point(90.0, 9.0)], box(9.0, 9.0, 5.0, 5.0))])
    .check() fails :too_small(0)
}

test "outlines may not cross" {
  var bow_tie = box(10.0, 10.0, 50.0, 50.0)
  expect score_of([bow_tie, box(40.0, 40.0, 50.0, 50.0)]).check() fails :overlap(0, 1)
  bow_tie.swap(0, 1)
  expect score_of([bow_tie]).check() fails :tangled(0)
}

test "a cue that makes no sense is refused" {
  (good, nan) = (Cue { beat: 1.0, beats: 1.0, outline: 1, action: :inflate(4.0) }, F64.nan())
  action = each(
    Action.inflate(0.0),
    :inflate(nan),
    :squash(Squash { axis: zero, factor: 0.5 }),
    :squash(Squash { axis: point(nan, 1.0), factor: 0.5 }),
    :squash(Squash { axis: point(0.0, 1.0), factor: 4.1 }),
    :push(point(nan, 0.0)),
    :pull(Pull { toward: point(nan, 0.0), acceleration: 1.0 }),
    :pull(Pull { toward: zero, acceleration: nan }),
    :pinch(zero),
    :become(1),
  )

  bad = each(
    Cue { ..good, action },
    Cue { ..good, beat: -1.0 },
    Cue { ..good, beats: -0.5 },
    Cue { ..good, beats: F64.infinity() },
    Cue { ..good, outline: 2 },
  )

  expect Score { ..two_boxes(), cues: [good, bad] }.check() fails :cue(1)
}

test "a material can only fuse with ones that exist, after a time that isn't negative" {
  material = each(Material { fuses_with: [0, each(-1, 1)] }, Material { fuse_ticks: -1 })
  expect Score { ..two_boxes(), materials: [material] }.check() fails :material(0)
}

fn holding_the_t(hold: Hold) -> Score {
  held = Cue { beat: 0.0, beats: 4.0, action: :hold(hold) }
  weightless([Letter.t.corners()], [squash(0.0, 4.0, 0.6), held])
}

test "a hold's shift and tilt have to be finite, even with nothing to hold" {
  bad = each(F64.nan(), F64.infinity(), -F64.infinity())
  var score = holding_the_t(
    each(Hold { tilt: bad }, Hold { shift: point(bad, 0.0) }, Hold { shift: point(0.0, bad) })
  )

  if each(false, true) { score.outlines.clear() }
  expect score.check() fails :cue(1)
}

// The T's center is (322, 165.2), and the middle of its bounds is (322, 180).
test "a place may reach past a wall, but its center has to be on the stage" {
  tilt = each(0.0, -720.0, 90.0, 1e300)
  inside = each(point(317.0, 0.0), point(318.0, 194.0), point(-322.0, -165.0))
  expect holding_the_t(Hold { shift: inside, tilt }).check() succeeds

  outside = each(point(319.0, 0.0), point(-323.0, 0.0), point(0.0, 195.0), point(0.0, -166.0))
  expect holding_the_t(Hold { shift: outside, tilt }).check() fails :cue(1)
}

test "only the places of the outlines that a hold names have to be on the stage" {
  (outline, problem) = each((some(0), none), (some(1), some(BadScore.cue(0))), (none, :cue(0)))
  cue = Cue { beat: 0.0, beats: 1.0, outline, action: :hold(Hold { shift: point(30.0, 0.0) }) }
  expect problem_with(Score { ..two_boxes(), cues: [cue] }) == problem
}

test "a hold isn't blamed for an outline that has no center" {
  var score = holding_the_t(Hold {})
  score.outlines[0].corners = each([], [point(9.0, 9.0), point(90.0, 9.0)])
  expect score.check() fails :too_small(0)
}
