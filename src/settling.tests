// Watches a lone body come to rest, and checks that it still bounces and wobbles on the way.

import ../jelly { Show }
import ./cues { Cue, Squash }
import ./measures { bounds }
import ./polygon { Point }
import ./score { Score, Stage }
import ./shapes { Letter, box, point, score_of }
import ./ticks { ticks_per_second }

fn alone(corners: List<Point>) -> Score {
  stage = Stage { width: 640.0, height: 360.0, spacing: 6.0, gravity: point(0.0, 700.0) }
  Score { ..score_of([corners]), stage, beats: 120.0 }
}

// Plays a second, and returns the greatest speed of any point.
fn top_speed(edit show: Show) -> F64 {
  var fastest = 0.0
  for _ in 0..ticks_per_second {
    before = show.blobs()[0].points
    expect show.step()
    for at, now in show.blobs()[0].points { fastest = max(fastest, (now - before[at]).length()) }
  }

  fastest * F64(ticks_per_second)
}

test "a soft bar and a soft letter come to rest" {
  var score = alone(each(box(305.0, 100.0, 30.0, 120.0), Letter.t.corners()))
  score.materials[0].stiffness = 0.0
  var show = Show.new(score, 100_000)
  show.seek(119.0)
  expect top_speed(edit show) <= 6.0
}

test "a slab bounces clear of the floor" {
  var show = Show.new(Score { ..alone(box(240.0, 200.0, 160.0, 80.0)), beats: 2.0 }, 1000)
  var has_landed = false, highest = 0.0
  while show.step() {
    clearance = 360.0 - bounds(show.blobs()[0].points).1.y
    if clearance == 0.0 { has_landed = true }
    if has_landed { highest = max(highest, clearance) }
  }

  expect 4.0 <= highest <= 12.0
}

test "a weightless slab is squashed all the way, and springs back" {
  var score = Score { ..alone(box(240.0, 140.0, 160.0, 80.0)), beats: 3.0 }
  score.stage.gravity = point(0.0, 0.0)
  squash = Squash { axis: point(0.0, 1.0), factor: 0.6 }
  score.cues.push(Cue { beat: 0.0, beats: 1.0, action: :squash(squash) })

  var show = Show.new(score, 1000), height = 80.0, least = 80.0
  while show.step() {
    (low, high) = bounds(show.blobs()[0].points)
    height = high.y - low.y
    least = min(least, height)
  }

  expect 45.0 <= least <= 51.0 and height.is_near(80.0, 1.0)
}
