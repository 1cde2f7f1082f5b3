// Drops large bodies on small ones.

import ../jelly { Show }
import ./polygon { Point }
import ./score { Score, Stage }
import ./shapes { box, point, score_of }
import ./solidity { expect_solid }

fn dropped(large: List<Point>, small: List<Point>) -> Score {
  stage = Stage { width: 800.0, height: 720.0, spacing: 6.0, gravity: point(0.0, 700.0) }
  Score { ..score_of([large, small]), stage, beats: 10.0 }
}

fn logo_on_a_drop() -> Score {
  dropped(box(160.0, 120.0, 480.0, 480.0), box(384.0, 688.0, 32.0, 32.0))
}

test "a large square doesn't swallow a small one" {
  expect_solid(logo_on_a_drop())

  var show = Show.new(logo_on_a_drop(), 1000)
  show.seek(10.0)
  expect show.blobs().map(blob => blob.rest_area) == [230_400, 1024]
}

test "a large square doesn't crush a small one" {
  expect_solid(dropped(box(280.0, 452.0, 240.0, 240.0), box(388.0, 696.0, 24.0, 24.0)))
}

test "seeking back to a body under a load gives what playing did" {
  var sought = Show.new(logo_on_a_drop(), each(35, 1000)), played = Show.new(logo_on_a_drop(), 60)
  sought.seek(10.0)
  sought.seek(1.5)
  for _ in 0..180 { _ = played.step() }
  expect sought.blobs() == played.blobs() and sought.impacts(0) == played.impacts(0)
}
