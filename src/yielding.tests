// Snaps text while it's squashed or inflated.

import ../jelly { Show }
import ./cues { Action, Cue, Squash }
import ./letters { text }
import ./measures { center_of }
import ./polygon { Point }
import ./score { Score }
import ./shapes { hold, point, snap, staged }

// The furthest that a body's center is from where it was drawn, at a tick.
fn Show.furthest_at(edit self, tick: Int, score: Score) -> F64 {
  @seek(F64(tick) / 120.0)
  var furthest = 0.0
  for at, blob in @blobs() {
    furthest =
      max(furthest, (center_of(blob.points) - center_of(score.outlines[at].corners)).length())
  }

  furthest
}

fn kick(action: Action) -> Cue { Cue { beat: 2.8, beats: 1.0, action } }

fn three_rows() -> List<List<Point>> { text(15, 5, point(100.0, 10.0), point(90.0, 116.0), 104.0) }

test "a text that snaps while it's inflated lands in order, and is home afterward" {
  (is_held, factor, limit) = each((true, 2.0, 20.0), (false, 1.5, 30.0))
  var score = staged(three_rows(), [kick(:inflate(factor)), snap(3.0, 23.0)])
  if is_held { score.cues.push(hold(0.0, 3.0)) }
  var show = Show.new(score, 1000)
  expect show.furthest_at(361, score) <= limit and show.furthest_at(720, score) <= 6.0
}

test "a word that snaps while it's squashed is home afterward" {
  word = text(5, 5, point(110.0, 120.0), point(84.0, 0.0), 120.0)
  flatten = kick(:squash(Squash { axis: point(0.0, 1.0), factor: 0.5 }))
  score = staged(word, [hold(0.0, 3.0), flatten, snap(3.0, 23.0)])
  var show = Show.new(score, 1000)
  expect show.furthest_at(720, score) <= 6.0
}
