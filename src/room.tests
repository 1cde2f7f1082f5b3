import ../jelly { Show }
import ./cues { Cue }
import ./measures { center_of, gap }
import ./score { Score }
import ./shapes { box, demo_word, hold, pinch, point, snap, staged }
import ./snapping { show_at, squash, weightless }
import ./solidity { depth, expect_solid }

fn centers(show: Show) -> List<Point> { show.blobs().map(blob => center_of(blob.points)) }

// Expects no body to be a spacing deep in another at this tick, and all to be solid for a while.
fn expect_room(score: Score, tick: Int) -> Show {
  expect_solid(Score { ..score, beats: F64(tick) / 120.0 + 1.0 })
  show = show_at(score, tick)
  blobs = show.blobs()
  expect blobs.all(blob => depth(blob, blobs, score) < 1.0)
  show
}

test "a row of pieces snaps to where a plain hold would have closed it up" {
  cues = [hold(0.0, 4.0), pinch(0.0, point(0.0, 1.0)), pinch(2.0, point(0.0, 1.0))]
  var score = staged([box(160.0, 140.0, 320.0, 60.0)], cues)
  score.materials[0].neck_width = 8.0
  held = show_at(Score { ..score, cues: cues + [hold(4.0, 9.0, point(0.0, -80.0))] }, 960)

  // The pieces are let go first, so that they lose their places.
  score.cues[0].beats = 2.0
  score.cues.push(snap(5.0, 9.0, point(0.0, -80.0)))
  show = expect_room(score, 601)
  (snapped, wanted) = (centers(show).sorted_by(at => at.x), centers(held).sorted_by(at => at.x))
  expect snapped.size == 4
  for at, center in snapped { expect (center - wanted[at]).length() <= 6.0 }

  pieces = show.blobs().sorted_by(blob => center_of(blob.points).x)
  for at in 1..4 {
    expect gap(pieces[at - 1].points, pieces[at].points, 9.0) <= 6.0
  }
}

test "bodies that snap to one place land side by side, and make no impact" {
  boxes = [box(100.0, 140.0, 80.0, 80.0), box(460.0, 140.0, 80.0, 80.0)]
  snaps = [
    snap(1.0, 9.0, point(180.0, 0.0), outline: 0),
    snap(1.0, 9.0, point(-180.0, 0.0), outline: 1),
  ]
  show = expect_room(weightless(boxes, snaps), 121)
  expect centers(show).all(center => (center - point(320.0, 180.0)).length().is_near(41.0, 2.0))
  expect show.impacts(0).is_empty()
}

test "a word that's squashed too wide for its places spreads out, in order" {
  word = List.filled_by(5, at => box(150.0 + 70.0 * F64(at), 100.0, 60.0, 100.0))
  show = expect_room(staged(word, [squash(2.0, 2.5), snap(2.5, 9.0)]), 301)
  for at, center in centers(show) {
    expect center.y.is_near(150.0, 6.0) and center.x.is_near(320.0 + 95.0 * F64(at - 2), 20.0)
  }
}

test "a body snaps beside one that reaches into its place, and doesn't move it" {
  boxes = [box(100.0, 140.0, 80.0, 80.0), box(400.0, 120.0, 80.0, 120.0)]
  shift = point(each(219.0, 222.0, 240.0, 290.0), 0.0)
  show = expect_room(weightless(boxes, [snap(1.0, 9.0, shift, outline: 0)]), 121)
  expect (centers(show)[0] - point(358.5, 180.0)).length() <= 2.0
  expect (centers(show)[1] - point(440.0, 180.0)).length() <= 0.1
}
