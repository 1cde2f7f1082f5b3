import ./src/shapes { box, point, score_of }

test "a show starts with a body for each outline" {
  show = Show.new(score_of([box(10.0, 10.0, 60.0, 30.0), box(100.0, 10.0, 30.0, 30.02)]), 120)
  expect show.blobs().map(blob => (blob.id, blob.rest_area, blob.points.size))
    == [(0, 1800, 30), (1, 901, 20)]
  expect show.blobs()[1].sources == List.filled(20, 1)
}

test "a show stops at its last beat" {
  var show = Show.new(Score { ..score_of([]), beats: 0.5 }, 120)
  for _ in 0..60 { expect show.step() }
  expect not show.step() and show.tick() == 60
}

test "a bad score makes no show" {
  expect Show.new(score_of([box(390.0, 10.0, 60.0, 30.0)]), 120) fails :off_stage(0)
  expect Show.new(score_of([]), 0) fails :timing
}

fn busy_score() -> Score {
  var score = score_of([box(100.0, 260.0, 60.0, 30.0), box(110.0, 220.0, 30.0, 30.0)])
  score.stage.gravity = point(100.0, 900.0)
  score.beats = 1.0
  score
}

type Hundredths = Int where 0 <= it <= 100
type Seeks = List<Hundredths> where it.size <= 6
type Interval = Int where 1 <= it <= 150

test "seeking in any order gives what playing did" (seeks: Seeks, save_every: Interval) {
  var plain = Show.new(busy_score(), 1000), frames = [plain.blobs()] + List<List<Blob>>()
  while plain.step() { frames.push(plain.blobs()) }

  var show = Show.new(busy_score(), save_every)
  for hundredths in seeks {
    show.seek(F64(hundredths) / 100.0)
    expect show.tick() == (hundredths * 120 + 50) / 100
    expect show.blobs() == frames[show.tick()]
  }
}

test "each moment is saved once, however often it's played" {
  var show = Show.new(busy_score(), 50)
  for beat in [1.0, 0.0, 0.9, 0.1, 1.0] { show.seek(beat) }
  expect show.saved.size == 3
}

test "a beat outside the show is refused, and the show stays where it was" {
  var show = Show.new(busy_score(), 50)
  show.seek(0.5)
  expect show.seek(each(-0.1, 1.005, F64.nan(), F64.infinity())) fails :outside_show
  expect show.tick() == 60
}

test "a caller gets each impact once, at any frame rate" {
  var show = Show.new(busy_score(), 50), seen = List<Impact>()
  stride = each(1, 2, 7, 120)
  while show.tick() < 120 {
    previous = show.tick()
    for _ in 0..stride { _ = show.step() }
    seen.append(show.impacts(previous))
  }

  expect seen.size >= 2 and seen == show.impacts(0)
}
