import random
import ../jelly { Blob, Show }
import ./cues { Cue, Pull }
import ./material { Material }
import ./score { Score }
import ./testing/measures { bounds, center_of, extent }
import ./testing/piles { any_material, any_shape }
import ./testing/scores { brittle, hold, pinch, snap, weightless }
import ./testing/shapes { Letter, box, direction, pick, point }
import ./testing/shows { top_speed }

// The bodies at a beat, from left to right.
fn blobs_at(score: Score, beat: F64) -> List<Blob> {
  var show = Show.new(score, 1000)
  show.seek(beat)
  show.blobs().sorted_by(blob => center_of(blob.points).x)
}

fn touch(one: Blob, other: Blob) -> Bool { measures.gap(one.points, other.points, 9.0) <= 2.4 }

test "fallen pieces go to their own halves of the place, and touch there" {
  cues = [pinch(0.0, point(0.0, 1.0)), hold(4.0, 10.0)]
  score = brittle([box(240.0, 140.0, 160.0, 80.0)], cues)
  [left, right] = blobs_at(score, 8.0) else panic("it should be in two pieces")
  expect left.rest_area == 6400 and right.rest_area == 6400 and touch(left, right)
  expect (center_of(left.points) - point(280.0, 180.0)).length() <= 15.0
  expect (center_of(right.points) - point(360.0, 180.0)).length() <= 15.0

  var show = Show.new(score, 1000)
  show.seek(8.0)
  expect top_speed(edit show) <= 6.0
}

test "each piece is turned as it was in the place" {
  cues = [pinch(0.0, point(1.0, 0.0)), hold(0.0, 4.0), hold(4.0, 9.0, point(100.0, 0.0), 90.0)]
  score = brittle([Letter.t.corners()], cues)
  upright = blobs_at(score, 4.0).sorted_by(blob => blob.rest_area)
  [stem, bar] = blobs_at(score, 7.0) else panic("it should be in two pieces")
  for at, piece in [stem, bar] {
    (before, after) = (extent(upright[at].points), extent(piece.points))
    expect after.x.is_near(before.y, 3.0) and after.y.is_near(before.x, 3.0)
    expect center_of(piece.points).y.is_near(165.2, 6.0)
  }

  expect touch(stem, bar)
}

test "the two pieces of any body come to touch, even if they stand on the floor" (seed: u32) {
  set_time_limit(120s)
  var rng = random.new(seed)
  corners = any_shape(edit rng).map(corner => corner + point(320.0, 180.0))
  drop = point(0.0, pick(edit rng, [0.0, 360.0 - bounds(corners).1.y]))
  axis = direction(pick(edit rng, [0.0, 0.25, rng.float()]))
  var score = brittle([corners], [hold(0.0, 9.0, drop), pinch(1.0, axis)])
  score.materials[0] = Material { ..any_material(edit rng), neck_width: 8.0 }
  if blobs_at(score, 5.0) is [one, other] { expect touch(one, other) }
}

test "pieces that are cut again all touch" {
  cues = [
    hold(0.0, 9.0),
    pinch(0.0, point(0.0, 1.0)),
    pinch(2.0, each(point(0.0, 1.0), point(1.0, 0.0))),
  ]
  pieces = blobs_at(brittle([box(200.0, 140.0, 240.0, 80.0)], cues), 6.0)
  var reached = [pieces[0]] + List<Blob>()
  for _ in 0..3 {
    reached = pieces.filter(piece => reached.any(one => one == piece or touch(one, piece)))
  }

  expect pieces.size == 4 and reached.size == 4
}

test "letters that fused and were cut apart go to their own places, and not to each other" {
  pull = Cue {
    beat: 0.0,
    beats: 2.0,
    action: :pull(Pull { toward: point(320.0, 180.0), acceleration: 200.0 }),
  }

  cues = [
    pull,
    Cue { beat: 2.0, beats: 0.0, action: :become(1) },
    pinch(2.0, point(0.0, 1.0)),
    hold(3.5, 9.0),
  ]
  var score = weightless([box(140.0, 150.0, 80.0, 60.0), box(420.0, 150.0, 80.0, 60.0)], cues)
  score.materials = [Material { fuses_with: [0] }, Material { neck_width: 8.0 }]
  expect blobs_at(score, 2.0).size == 1

  [left, right] = blobs_at(score, 7.0) else panic("it should be in two pieces")
  expect (center_of(left.points) - point(180.0, 180.0)).length() <= 30.0
  expect (center_of(right.points) - point(460.0, 180.0)).length() <= 30.0
}

test "pieces that were held against a wall get to their next place" {
  (shift, last, ticks) = each(
    (point(0.0, 170.0), snap(12.0, 52.0), (1441, 1680)),
    (point(0.0, 170.0), hold(7.0, 52.0), (1080, 1080)),
    (point(-310.0, 0.0), snap(7.0, 52.0), (841, 841)),
  )

  cues = [hold(0.0, 4.0), pinch(0.0, point(0.0, 1.0)), hold(4.0, 7.0, shift), last]
  var show = Show.new(brittle([box(240.0, 140.0, 160.0, 80.0)], cues), 1000)
  for tick in ticks.0..=ticks.1 {
    show.seek(F64(tick) / 120.0)
    [right, left] = show.blobs() else panic("it should be in two pieces")
    expect (center_of(right.points) - point(370.0, 180.0)).length() <= 6.0
    expect (center_of(left.points) - point(270.0, 180.0)).length() <= 6.0
  }
}

// The pieces are cut in mid-air, and sent into a wall or a corner, where they may be let go. The
// same pieces, sent nowhere, say where their last place is.
test "a piece's place doesn't depend on the walls that it was held against" (seed: u32) {
  set_time_limit(120s)
  var rng = random.new(seed)
  corners = box(240.0, 140.0, 120.0 + 80.0 * rng.float(), 50.0 + 30.0 * rng.float())
  var cues: List<Cue> = [
    hold(0.0, 3.0),
    pinch(0.0, direction(pick(edit rng, [0.25, 0.2 + 0.1 * rng.float()]))),
  ]
  if rng.below(2) == 0 { cues.push(pinch(1.5, point(0.0, 1.0))) }
  cues.push(snap(5.0, 9.0, tilt: pick(edit rng, [0.0, 360.0 * rng.float()])))

  (x, y) = (pick(edit rng, [1.0, 320.0, 639.0]), pick(edit rng, [1.0, 359.0]))
  against = hold(3.0, pick(edit rng, [4.5, 5.0]), point(x, y) - center_of(corners))
  var walled = Show.new(brittle([corners], cues + [against]), 1000)
  var clear = Show.new(brittle([corners], cues + [hold(3.0, 5.0)]), 1000)
  walled.seek(6.0)
  clear.seek(6.0)

  expect walled.blobs().size == clear.blobs().size
  for at, blob in walled.blobs() {
    expect (center_of(blob.points) - center_of(clear.blobs()[at].points)).length() <= 6.0
  }
}
