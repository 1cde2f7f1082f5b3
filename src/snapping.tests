import random
import ../jelly { Show }
import ./material { Material }
import ./score { Score }
import ./testing/letters { demo_word }
import ./testing/measures {
  bounds, center_of, degrees_off, enclosed_area, extent, is_home, mismatch,
}
import ./testing/piles { any_material, any_shape }
import ./testing/scores { brittle, hold, inflate, pinch, snap, squash, staged, sticky, weightless }
import ./testing/shapes { Letter, box, direction, pick, point }
import ./testing/shows { first_outline, show_at }

fn Show.distance(self, body: Int, place: Point) -> F64 {
  (center_of(@blobs()[body].points) - place).length()
}

fn fallen_t() -> Score {
  score = staged([Letter.t.corners()], [snap(3.0, 10.0, point(200.0, -60.0), 90.0)])
  Score { ..score, beats: 10.0 }
}

test "a fallen letter is in its place on a snap's first tick, and stays there" {
  drawn = first_outline(show_at(fallen_t(), 0))
  var show = show_at(fallen_t(), 360)
  expect bounds(first_outline(show)).1.y > 359.0
  while show.step() {
    expect is_home(first_outline(show), drawn, point(522.0, 105.2), 90.0)
    expect show.impacts(360).is_empty()
  }
}

test "seeking back to either side of a snap gives what playing did" {
  var sought = Show.new(fallen_t(), each(60, 361, 1000))
  sought.seek(10.0)
  for tick in each([360, 361], [361, 360]) {
    sought.seek(F64(tick) / 120.0)
    stepped = show_at(fallen_t(), tick)
    expect sought.blobs() == stepped.blobs() and sought.impacts(0) == stepped.impacts(0)
  }
}

test "a word snaps home from a heap" {
  kicks = List.filled_by(31, at => squash(F64(at + 1), 0.9, 0.6))
  score = Score { ..staged(demo_word(), kicks + [snap(34.0, 36.0)]), beats_per_minute: 128.0 }
  var show = Show.new(score, 1000)
  (drawn, places) = (show.blobs(), demo_word().map(corners => center_of(corners)))
  show.seek(34.0)
  for at, place in places { expect show.distance(at, place) > 24.0 }

  expect show.step()
  for at, blob in show.blobs() {
    expect show.distance(at, places[at]) <= 12.0
    expect degrees_off(blob.points, drawn[at].points, 0.0) <= 3.0
  }

  show.seek(36.0)
  for at, blob in show.blobs() { expect is_home(blob.points, drawn[at].points, places[at]) }
}

test "two bodies trade places, and don't touch what's between them" {
  boxes = [
    box(100.0, 140.0, 80.0, 80.0),
    box(460.0, 140.0, 80.0, 80.0),
    box(300.0, 10.0, 40.0, 340.0),
  ]
  snaps = [
    snap(1.0, 3.0, point(360.0, 0.0), outline: 0),
    snap(1.0, 3.0, point(-360.0, 0.0), outline: 1),
  ]
  var show = show_at(Score { ..weightless(boxes, snaps), beats: 3.0 }, 120)
  while show.step() {
    expect show.distance(0, point(500.0, 180.0)) <= 6.0
    expect show.distance(1, point(140.0, 180.0)) <= 6.0
    expect show.distance(2, point(320.0, 180.0)) <= 0.1 and show.impacts(0).is_empty()
  }
}

test "a body that's let go as it snaps falls again from rest" {
  score = staged([Letter.t.corners()], [snap(0.5, 0.5)])
  expect show_at(score, 61).distance(0, point(322.0, 165.2)) <= 6.0
  expect show_at(score, 90).distance(0, point(322.0, 185.7)) <= 4.0
}

test "a snap takes away a body's drift and its spin" {
  cues = [hold(0.0, 0.25, point(200.0, 0.0), 170.0), snap(0.5, 0.5)]
  score = weightless([box(100.0, 100.0, 80.0, 60.0)], cues)
  (drawn, later) = (first_outline(show_at(score, 0)), first_outline(show_at(score, 300)))
  expect degrees_off(first_outline(show_at(score, 60)), drawn, 0.0) > 45.0
  expect is_home(later, drawn, point(140.0, 130.0))
}

test "a body wobbles after a snap just as it would have, but turned" {
  var score = weightless([box(240.0, 140.0, 162.0, 78.0)], [squash(0.0, 0.2, 0.6)])
  score.materials[0] = Material { stiffness: 0.1, damping: 0.0 }
  var free = show_at(score, 60), heights = List<F64>()
  score.cues.push(snap(0.5, 9.0, point(150.0, 0.0), 90.0))
  var snapped = show_at(score, 60)
  for _ in 0..120 {
    expect free.step() and snapped.step()
    (plain, turned) = (extent(first_outline(free)), extent(first_outline(snapped)))
    expect turned.x.is_near(plain.y, 0.1) and turned.y.is_near(plain.x, 0.1)
    heights.push(plain.y)
  }

  expect heights.any(height => height < 76.0) and heights.any(height => height > 80.0)
}

test "a squash goes on through a snap" {
  cues = [squash(0.0, 2.0, 0.6), snap(0.5, 3.5, point(280.0, 0.0))]
  score = weightless([box(100.0, 140.0, 160.0, 80.0)], cues)
  show = show_at(score, 61)
  expect show.distance(0, point(460.0, 180.0)) <= 6.0
  expect 46.0 <= extent(first_outline(show)).y <= 51.0
  expect 77.0 <= extent(first_outline(show_at(score, 420))).y <= 83.0
}

test "a squashed body that's tilted by a snap is as a plain hold would have it" {
  (axis, tilt) = (direction(each(0.25, 0.1)), each(90.0, 40.0, 180.0))
  flatten = squash(2.0, 5.0, 0.6, axis)
  (letter, shift) = (Letter.l.corners(), point(150.0, 0.0))
  var held = show_at(weightless([letter], [flatten, hold(0.0, 9.0, shift, tilt)]), 360)
  var snapped = show_at(weightless([letter], [flatten, snap(3.0, 9.0, shift, tilt)]), 360)
  for _ in 0..60 {
    expect held.step() and snapped.step()
    expect mismatch(first_outline(held), first_outline(snapped)) <= 2.0
  }
}

test "an inflation goes on through a snap" {
  swell = inflate(0.0, 2.0, 1.5)
  (boxes, turned) = ([box(100.0, 140.0, 160.0, 80.0)], snap(0.5, 9.0, point(280.0, 0.0), 90.0))
  var free = show_at(weightless(boxes, [swell]), 60)
  var snapped = show_at(weightless(boxes, [swell, turned]), 60)
  for _ in 0..200 {
    expect free.step() and snapped.step()
    expect enclosed_area(first_outline(snapped)).is_near(enclosed_area(first_outline(free)), 10.0)
  }
}

test "a pinch goes on through a snap, and its pieces are born in the place" {
  cues = [pinch(0.0, point(0.0, 1.0)), snap(each(0.1, 0.5, 0.8), 9.0, point(280.0, 0.0), 90.0)]
  var score = weightless([box(100.0, 140.0, 160.0, 80.0)], cues)
  score.materials[0].neck_width = 8.0
  var show = show_at(score, 0)
  while show.blobs().size == 1 { expect show.step() and show.tick() <= 121 }
  expect show.tick() > 108
  for blob in show.blobs() {
    expect 6300 < blob.rest_area < 6500 and center_of(blob.points).x.is_near(460.0, 6.0)
  }
}

test "a pinch that starts with a snap grips the body as it's turned in its place" {
  var cues = [pinch(1.0, point(1.0, 0.0)), snap(1.0, 9.0, point(280.0, 0.0), 90.0)]
  if each(false, true) { cues.reverse() }
  var score = weightless([box(100.0, 140.0, 160.0, 80.0)], cues)
  score.materials[0].neck_width = 8.0
  pieces = show_at(score, 300).blobs()
  expect pieces.size == 2 and pieces.all(blob => center_of(blob.points).x.is_near(460.0, 6.0))
}

// Plays up to a tick, and expects the first body never to move over 10 units at once.
fn Show.glide_to(edit self, tick: Int) {
  while @tick() < tick {
    before = center_of(first_outline(self))
    expect @step() and @distance(0, before) <= 10.0
  }
}

test "a hold doesn't snap when it takes over again" {
  cues = [snap(1.0, 10.0, point(300.0, 0.0)), hold(3.0, 6.0)]
  var show = show_at(weightless([box(100.0, 100.0, 80.0, 60.0)], cues), 121)
  for (tick, x) in [(121, 440.0), (660, 140.0), (1020, 440.0), (1200, 440.0)] {
    show.glide_to(tick)
    expect show.distance(0, point(x, 130.0)) <= 6.0
  }
}

test "a hold doesn't snap if it loses a tie, and does if it wins one" {
  var score = weightless(
    [box(100.0, 100.0, 80.0, 60.0)],
    [snap(1.0, 10.0, point(300.0, 0.0)), hold(1.0, 6.0)],
  )
  var show = show_at(score, 0)
  for tick in 1..=720 {
    show.glide_to(tick)
    expect show.distance(0, point(140.0, 130.0)) <= 6.0
  }

  show.glide_to(1200)
  score.cues.reverse()
  expect show_at(score, 121).distance(0, point(440.0, 130.0)) <= 6.0
}

test "a lump snaps whole, by the jelly that its hold names" {
  boxes = [box(200.0, 280.0, 100.0, 80.0), box(302.0, 280.0, 60.0, 80.0)]
  (tilt, outline, center) = each((0.0, 0, point(281.0, 170.0)), (90.0, 1, point(332.0, 119.0)))
  score = sticky(boxes, [snap(2.0, 6.0, point(0.0, -150.0), tilt, outline)])
  expect show_at(score, 120).blobs().size == 1

  show = show_at(score, 241)
  expect show.blobs().map(blob => blob.rest_area) == [12_800] and show.distance(0, center) <= 12.0
}

test "pieces snap to their own parts of the place, and keep their ids" {
  cues = [hold(0.0, 4.0), pinch(0.0, point(0.0, 1.0)), snap(4.0, 8.0, point(-150.0, -60.0))]
  score = brittle([box(240.0, 140.0, 160.0, 80.0)], cues)
  (before, after) = (show_at(score, 480).blobs(), show_at(score, 481).blobs())
  expect after.map(blob => blob.id) == before.map(blob => blob.id)

  [left, right] = after.map(blob => center_of(blob.points)).sorted_by(center => center.x)
    else panic("it should be in two pieces")
  expect (left - point(130.0, 120.0)).length() <= 20.0
  expect (right - point(210.0, 120.0)).length() <= 20.0
}

test "a wobbling body that snaps onto the floor makes no impact as it gets there" {
  cues = [squash(0.0, 0.2, 0.6), snap(F64(each(24..48)) / 120.0, 9.0, point(0.0, 215.0))]
  var score = weightless([box(100.0, 100.0, 80.0, 80.0)], cues)
  score.materials[0] = Material { stiffness: 0.1, damping: 0.0 }
  var show = Show.new(score, 1000)
  show.seek(cues[1].beat)
  expect show.step() and bounds(first_outline(show)).1.y > 357.6
  expect show.impacts(0).is_empty()
}

// It's called while it's falling, bouncing or at rest. A bounce may have bent it, which takes its
// center aside for a moment, so at first it has the 12 units that a letter from a heap has.
test "any body is home on a snap's first tick, and stays there" (seed: u32) {
  var rng = random.new(seed)
  corners = any_shape(edit rng).map(corner => corner + point(320.0, 180.0))
  place = point(100.0, 100.0) + point(440.0 * rng.float(), 160.0 * rng.float())
  (tick, tilt) = (rng.below(150), pick(edit rng, [0.0, 180.0, 720.0 * rng.float()]))
  var score = staged([corners], [snap(F64(tick) / 120.0, 9.0, place - center_of(corners), tilt)])
  score.materials[0] = any_material(edit rng)
  drawn = show_at(score, 0).blobs()[0]
  var show = show_at(score, tick)
  for _ in 0..120 {
    expect show.step() and show.impacts(tick).is_empty()
    [blob] = show.blobs() else panic("it should be in one piece")
    expect blob.id == 0 and blob.rest_area == drawn.rest_area and blob.sources == drawn.sources
    expect show.distance(0, place) <= if show.tick() <= tick + 30 { 12.0 } else { 6.0 }
    expect degrees_off(blob.points, drawn.points, tilt) <= 3.0
  }
}
