import ./src/shapes { box, score_of }

test "a show starts with a body for each outline" {
  show = Show.new(score_of([box(10.0, 10.0, 60.0, 30.0), box(100.0, 10.0, 30.0, 30.02)]))
  expect show.blobs().map(blob => (blob.id, blob.rest_area, blob.points.size))
    == [(0, 1800, 30), (1, 901, 20)]
  expect show.blobs()[1].sources == List.filled(20, 1)
}

test "a show stops at its last beat" {
  var show = Show.new(Score { ..score_of([]), beats: 0.5 })
  for _ in 0..60 { expect show.step() }
  expect not show.step() and show.tick() == 60
}

test "a bad score makes no show" {
  expect Show.new(score_of([box(390.0, 10.0, 60.0, 30.0)])) fails :off_stage(0)
}
