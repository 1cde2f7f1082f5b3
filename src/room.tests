import random
import ../jelly { Show }
import ./cues { Hold }
import ./score { Outline, Score }
import ./testing/letters { demo_word }
import ./testing/measures { center_of, degrees_off, gap, is_home }
import ./testing/piles { add_holds_and_cues, packed, pile }
import ./testing/scores { brittle, hold, pinch, snap, squash, staged, weightless }
import ./testing/shapes { box, pick, point }
import ./testing/shows { show_at }
import ./testing/solidity { area_error, depth, expect_solid }

fn centers(show: Show) -> List<Point> { show.blobs().map(blob => center_of(blob.points)) }

// Expects no body to be a spacing deep in another at this tick, and all to be solid for a while.
fn expect_room(score: Score, tick: Int) -> Show {
  expect_solid(Score { ..score, beats: F64(tick) / 120.0 + 1.0 })
  show = show_at(score, tick)
  blobs = show.blobs()
  expect blobs.all(blob => depth(blob, blobs, score) < 1.0)
  show
}

test "a row of pieces snaps to where a plain hold would have closed it up" {
  cues = [hold(0.0, 4.0), pinch(0.0, point(0.0, 1.0)), pinch(2.0, point(0.0, 1.0))]
  var score = brittle([box(160.0, 140.0, 320.0, 60.0)], cues)
  held = show_at(Score { ..score, cues: cues + [hold(4.0, 9.0, point(0.0, -80.0))] }, 960)

  // The pieces are let go first, so that they lose their places.
  score.cues[0].beats = 2.0
  score.cues.push(snap(5.0, 9.0, point(0.0, -80.0)))
  show = expect_room(score, 601)
  (snapped, wanted) = (centers(show).sorted_by(at => at.x), centers(held).sorted_by(at => at.x))
  expect snapped.size == 4
  for at, center in snapped { expect (center - wanted[at]).length() <= 6.0 }

  pieces = show.blobs().sorted_by(blob => center_of(blob.points).x)
  for at in 1..4 {
    expect gap(pieces[at - 1].points, pieces[at].points, 9.0) <= 6.0
  }
}

test "bodies that snap to one place land side by side, and make no impact" {
  boxes = [box(100.0, 140.0, 80.0, 80.0), box(460.0, 140.0, 80.0, 80.0)]
  snaps = [
    snap(1.0, 9.0, point(180.0, 0.0), outline: 0),
    snap(1.0, 9.0, point(-180.0, 0.0), outline: 1),
  ]
  show = expect_room(weightless(boxes, snaps), 121)
  expect centers(show).all(center => (center - point(320.0, 180.0)).length().is_near(41.0, 2.0))
  expect show.impacts(0).is_empty()
}

test "a word that's squashed too wide for its places lands in them all the same" {
  word = List.filled_by(5, at => box(150.0 + 70.0 * F64(at), 100.0, 60.0, 100.0))
  show = expect_room(staged(word, [squash(2.0, 2.5, 0.6), snap(2.5, 9.0)]), 301)
  for at, center in centers(show) {
    expect center.y.is_near(150.0, 6.0) and center.x.is_near(320.0 + 70.0 * F64(at - 2), 6.0)
  }
}

test "a body snaps beside one that reaches into its place, and doesn't move it" {
  boxes = [box(100.0, 140.0, 80.0, 80.0), box(400.0, 120.0, 80.0, 120.0)]
  shift = point(each(219.0, 222.0, 240.0, 290.0), 0.0)
  show = expect_room(weightless(boxes, [snap(1.0, 9.0, shift, outline: 0)]), 121)
  expect (centers(show)[0] - point(358.5, 180.0)).length() <= 2.0
  expect (centers(show)[1] - point(440.0, 180.0)).length() <= 0.1
}

test "a letter whose place is taken lands nearby, and the rest of its word is home" {
  (word, lodger) =
    (demo_word(), each(box(150.0, 270.0, 60.0, 90.0), box(140.0, 330.0, 110.0, 30.0)))
  var score = staged([word[0], word[2], word[3], lodger], [])
  for outline in 0..3 {
    score.cues.push(snap(2.0, 9.0, point(118.0, 15.0), outline: outline))
  }

  places = score.outlines.map(outline => center_of(outline.corners) + point(118.0, 15.0))
  landed = centers(expect_room(score, 241))
  expect 12.0 < (landed[0] - places[0]).length() < 60.0
  expect (landed[1] - places[1]).length() <= 6.0 and (landed[2] - places[2]).length() <= 6.0
}

test "a body doesn't snap inside a larger one, or around a smaller one" {
  boxes = [box(40.0, 160.0, 40.0, 40.0), box(300.0, 100.0, 240.0, 160.0)]
  (outline, shift) = each((0, 360.0), (1, -360.0))
  score = weightless(boxes, [snap(1.0, 9.0, point(shift, 0.0), outline: outline)])
  landed = centers(expect_room(score, 121))
  expect (landed[0] - landed[1]).length() < 150.0
}

test "a body that has no room anywhere is carried as by a plain hold" {
  boxes = [box(2.0, 2.0, 200.0, 60.0), box(2.0, 64.0, 200.0, 140.0)]
  var held = weightless(boxes, [hold(1.0, 9.0, tilt: 90.0, outline: 0)])
  (held.stage.width, held.stage.height) = (204.0, 206.0)
  snapped = Score { ..held, cues: [snap(1.0, 9.0, tilt: 90.0, outline: 0)] }
  expect expect_room(snapped, 150).blobs() == show_at(held, 150).blobs()
}

test "no body lands where one that couldn't snap has stayed" {
  boxes = [box(2.0, 2.0, 200.0, 60.0), box(2.0, 64.0, 150.0, 140.0), box(160.0, 160.0, 40.0, 40.0)]
  snaps = [snap(1.0, 9.0, tilt: 90.0, outline: 0), snap(1.0, 9.0, point(-80.0, -148.0), outline: 2)]
  var score = weightless(boxes, snaps)
  (score.stage.width, score.stage.height) = (204.0, 206.0)
  expect (centers(expect_room(score, 121))[0] - point(102.0, 32.0)).length() <= 1.0
}

test "a body whose place reaches past a wall snaps up against that wall" {
  (shift, center) =
    each((point(0.0, 229.0), point(140.0, 330.0)), (point(499.0, -129.0), point(600.0, 30.0)))
  show = expect_room(staged([box(100.0, 100.0, 80.0, 60.0)], [snap(0.2, 9.0, shift)]), 25)
  expect (centers(show)[0] - center).length() <= 1.0 and show.impacts(0).is_empty()
}

test "a bar that's too long to stand up snaps to its place, turned as far as it fits" {
  score = staged([box(20.0, 320.0, 420.0, 36.0)], [snap(1.0, 9.0, point(100.0, -158.0), 90.0)])
  (drawn, bar) = (show_at(score, 0).blobs()[0], expect_room(score, 121).blobs()[0])
  expect (center_of(bar.points) - point(330.0, 180.0)).length() <= 6.0 and area_error(bar) < 0.01
  expect degrees_off(bar.points, drawn.points, 54.0) <= 3.0
}

test "a slab that reaches across the stage snaps, and can be turned over" {
  tilt = each(0.0, 180.0)
  score = staged([box(0.0, 100.0, 640.0, 60.0)], [snap(2.0, 9.0, tilt: tilt)])
  (drawn, slab) = (show_at(score, 0).blobs()[0], expect_room(score, 241).blobs()[0])
  expect is_home(slab.points, drawn.points, point(320.0, 130.0), tilt)
}

// Small squares along the top of the stage, which snap to these spots in turn.
fn squares_snapping_to(spots: [Point]) -> Score {
  squares = List.filled_by(spots.size, at => {
    box(5.0 + 30.0 * F64(at % 20), 5.0 + 30.0 * F64(at / 20), 24.0, 24.0)
  })

  snaps = List.filled_by(spots.size, at => {
    snap(0.0, 9.0, spots[at] - center_of(squares[at]), outline: at)
  })

  weightless(squares, snaps)
}

// Some squares that all snap to one spot, and one more whose place is clear.
fn crowd(size: Int) -> Score {
  var score = squares_snapping_to(List.filled(size, point(200.0, 240.0)))
  score.outlines.push(Outline { corners: box(600.0, 100.0, 24.0, 24.0) })
  score.cues.push(snap(0.0, 9.0, point(0.0, 200.0), outline: size))
  score
}

test "a crowd of 32 lands, and one of 33 travels as under a plain hold" {
  (size, landing) = each((32, 32), (33, 0))
  landed = centers(show_at(crowd(size), 1))
  expect landed[..size].count(center => center.y > 100.0) == landing
  expect (landed[size] - point(612.0, 312.0)).length() <= 1.0
  expect centers(show_at(crowd(size), 240)).all(center => center.y > 100.0)
}

test "three bodies to a spot are no crowd, and four are" {
  per_spot = each(3, 4)
  spots = List.filled_by(36, at => point(40.0 + 50.0 * F64(at / per_spot), 240.0))
  for center in centers(show_at(squares_snapping_to(spots), 1)) {
    expect if per_spot == 3 { center.y > 200.0 } else { center.y < 60.0 }
  }
}

test "jelly stays solid, wherever snaps send it" (seed: u32) {
  set_time_limit(120s)
  var rng = random.new(seed)
  var score = if rng.below(4) == 0 { packed(edit rng) } else { pile(edit rng) }
  add_holds_and_cues(edit rng, edit score)
  together = rng.float()
  for edit cue in score.cues {
    :hold(plain) = cue.action else continue
    cue.action = :hold(Hold { ..plain, snap: rng.below(4) > 0 })
    cue.beat = pick(edit rng, [cue.beat, together])
  }

  expect_solid(score)
}
