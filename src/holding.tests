import random
import ../jelly { Show }
import ./cues { Action, Cue, Pull, Squash }
import ./material { Material }
import ./polygon { zero }
import ./score { Score }
import ./testing/letters { demo_word }
import ./testing/measures { center_of, degrees_off, extent, is_home }
import ./testing/piles { add_holds_and_cues, any_material, any_shape, pile }
import ./testing/scores { hold, squash, staged, sticky, weightless }
import ./testing/shapes { Letter, box, direction, pick, point }
import ./testing/shows { expect_to_settle, first_outline, show_at }
import ./testing/solidity { expect_solid }

fn Show.center_at(edit self, beat: F64) -> Point {
  @seek(beat)
  center_of(first_outline(self))
}

test "a held word can be read while it bounces" {
  kicks = List.filled_by(31, at => squash(F64(at + 1), 0.9, 0.6))
  score = Score {
    ..staged(demo_word(), kicks + [hold(0.0, 36.0)]),
    beats_per_minute: 128.0,
    beats: 36.0,
  }

  var show = Show.new(score, 1000), squashed = Set<(Int, Int)>()
  (drawn, places) = (show.blobs(), demo_word().map(corners => center_of(corners)))
  while show.step() {
    for at, blob in show.blobs() {
      expect degrees_off(blob.points, drawn[at].points, 0.0) <= 15.0
      expect (center_of(blob.points) - places[at]).length() <= 30.0
      if extent(blob.points).y < 102.0 { squashed.add((show.tick() * 128 / (60 * 120), at)) }
    }
  }

  for at, blob in show.blobs() {
    for beat in 1..=31 { expect squashed.has((beat, at)) }
    expect is_home(blob.points, drawn[at].points, places[at])
  }
}

test "a fallen letter is carried to its place, settles there, and falls when it's let go" {
  score = staged([Letter.t.corners()], [hold(3.0, 10.0, point(200.0, -60.0), 90.0)])
  var show = Show.new(Score { ..score, beats: 12.0 }, 1000)
  var before = first_outline(show), has_landed_again = false
  drawn = before
  while show.step() {
    (ring, tick) = (first_outline(show), show.tick())
    expect (center_of(ring) - center_of(before)).length() <= 10.0
    if 600 <= tick <= 1200 {
      expect is_home(ring, drawn, point(522.0, 105.2), 90.0)
      expect extent(ring.filter(at => at.x > 545.0)).y > 80.0
    }

    if 1080 < tick <= 1200 {
      for at, now in ring { expect (now - before[at]).length() * 120.0 <= 6.0 }
    }

    if show.impacts(1200).any(hit => hit.against == :wall(:bottom)) { has_landed_again = true }
    before = ring
  }

  expect has_landed_again
}

test "a hold turns a body by the shorter way" {
  var show = show_at(staged([Letter.t.corners()], [hold(0.0, 9.0, tilt: 270.0)]), 0)
  drawn = first_outline(show)
  for _ in 0..240 {
    // That's from 3 degrees clockwise to 93 counterclockwise.
    expect show.step() and degrees_off(first_outline(show), drawn, -45.0) <= 48.0
  }

  expect degrees_off(first_outline(show), drawn, 270.0) <= 3.0
}

test "a body that's let go on its way keeps its speed" {
  score = weightless([box(20.0, 100.0, 80.0, 60.0)], [hold(0.0, 0.25, point(500.0, 0.0))])
  var show = Show.new(score, 1000)
  speed = (show.center_at(0.25) - show.center_at(0.25 - 1.0 / 120.0)).x * 120.0
  expect speed > 200.0 and (show.center_at(1.25) - show.center_at(0.25)).x.is_near(speed, 0.01)
}

test "a body follows the hold that started last, and then the one before" {
  holds = [hold(2.0, 5.0, point(300.0, 0.0)), hold(2.0, 5.0, point(300.0, 100.0)), hold(0.0, 10.0)]
  var show = Show.new(staged([box(100.0, 100.0, 80.0, 60.0)], holds), 1000)
  expect (show.center_at(2.0) - point(140.0, 130.0)).length() <= 6.0
  expect (show.center_at(4.5) - point(440.0, 230.0)).length() <= 6.0
  expect (show.center_at(7.5) - point(140.0, 130.0)).length() <= 6.0
}

test "a later hold for another outline doesn't take a body over" {
  boxes = [box(100.0, 100.0, 80.0, 60.0), box(300.0, 100.0, 80.0, 60.0)]
  holds = [hold(0.0, 9.0, tilt: 90.0), hold(1.0, 9.0, point(100.0, 0.0), outline: 1)]
  var show = Show.new(staged(boxes, holds), 1000)
  drawn = show.blobs()
  show.seek(3.0)
  expect is_home(show.blobs()[0].points, drawn[0].points, point(140.0, 130.0), 90.0)
  expect is_home(show.blobs()[1].points, drawn[1].points, point(440.0, 130.0))
}

test "a push, a pull or a knock moves a held body, and it comes back" {
  boxes = [box(280.0, 200.0, 80.0, 60.0), box(280.0, 10.0, 80.0, 60.0)]
  var score = staged(boxes, [hold(0.0, 9.0, outline: 0)])
  pull = Pull { toward: point(0.0, 230.0), acceleration: 1000.0 }
  if each(some(Action.push(point(1000.0, 0.0))), :pull(pull), none) is some(action) {
    _ = score.outlines.pop()
    score.cues.push(Cue { beat: 0.0, beats: 0.75, action })
  } else {
    score.cues.push(hold(1.0, 9.0, outline: 1))
  }

  var show = Show.new(score, 1000)
  drawn = first_outline(show)
  expect (show.center_at(0.75) - point(320.0, 230.0)).length() > 12.0
  show.seek(3.0)
  expect is_home(first_outline(show), drawn, point(320.0, 230.0))
}

test "a held body is squashed, inflated and set wobbling just as a weightless one is" {
  action = each(Action.squash(Squash { axis: point(0.0, 1.0), factor: 0.6 }), :inflate(1.5))
  var score = staged([box(240.0, 140.0, 162.0, 78.0)], [Cue { beat: 0.0, beats: 0.3, action }])
  score.materials[0] = Material { stiffness: 0.1, damping: each(0.0, 0.1) }
  var held = Show.new(Score { ..score, cues: score.cues + [hold(0.0, 9.0)] }, 1000)
  score.stage.gravity = zero
  var free = Show.new(score, 1000)
  for _ in 0..240 {
    expect held.step() and free.step()
    expect (extent(first_outline(held)) - extent(first_outline(free))).length() < 0.1
  }
}

// It's called while it's falling, bouncing or at rest, and has room to turn when it gets there.
test "any body is home in two seconds, and stays there" (seed: u32) {
  set_time_limit(120s)
  var rng = random.new(seed)
  shape = any_shape(edit rng)
  scale = pick(edit rng, [1.0, 300.0 / extent(shape).max_abs_component()])
  (turn, start) = (direction(rng.float()), point(1000.0, pick(edit rng, [900.0, 1700.0])))
  corners = shape.map(corner => start + corner.rotate(turn) * scale)
  var score = staged([corners], [])
  (score.stage.width, score.stage.height) = (2000.0, 2000.0)
  score.stage.gravity.y = pick(edit rng, [0.0, 700.0, 1000.0])
  score.materials[0] = any_material(edit rng)

  (beat, tilt) =
    (pick(edit rng, [0.0, 1.2, 1.2 * rng.float()]), pick(edit rng, [180.0, 720.0 * rng.float()]))
  var unheld = Show.new(score, 1000)
  way = direction(-0.1 - 0.3 * rng.float()) * pick(edit rng, [600.0, 600.0 * rng.float()])
  place = (unheld.center_at(beat) + way).min(point(2000.0, 1700.0))
  score.cues.push(hold(beat, 9.0, place - center_of(corners), tilt))

  var show = Show.new(score, 1000)
  drawn = first_outline(show)
  var before = show.center_at(beat)
  for tick in 1..=360 {
    expect show.step()
    ring = first_outline(show)
    expect (center_of(ring) - before).length() <= 10.0
    if tick >= 240 { expect is_home(ring, drawn, place, tilt) }
    before = center_of(ring)
  }
}

test "a large letter with no damping stays home, though it has just hit the floor" {
  corners = demo_word()[1].map(corner => (corner - point(163.0, 208.0)) * 2.5 + point(400.0, 400.0))
  var score = staged([corners], [hold(each(1.0, 1.2, 1.4), 9.0)])
  (score.stage.width, score.stage.height, score.stage.gravity.y) = (1000.0, 1000.0, 1000.0)
  score.materials[0] = Material { stiffness: 0.0, damping: 0.0 }
  var show = Show.new(Score { ..score, beats: 6.0 }, 1000)
  drawn = first_outline(show)
  show.seek(score.cues[0].beat + 2.0)
  while show.step() {
    expect is_home(first_outline(show), drawn, center_of(corners))
  }
}

// The floor is in its way, so it isn't promised two seconds.
test "a long bar that lies on the floor levers itself over" {
  corners = box(170.0, 336.0, 300.0, 24.0)
  var score = staged([corners], [hold(0.0, 9.0, tilt: 180.0)])
  score.materials[0].friction = each(0.0, 0.5, 1.0)
  var show = Show.new(score, 1000)
  drawn = first_outline(show)
  show.seek(5.0)
  expect is_home(first_outline(show), drawn, center_of(corners), 180.0)
}

test "a lone body settles, even if it's held against a wall" (seed: u32) {
  set_time_limit(120s)
  var rng = random.new(seed)
  corners = any_shape(edit rng).map(corner => corner + point(320.0, 180.0))
  place = point(pick(edit rng, [1.0, 320.0, 620.0]), pick(edit rng, [180.0, 340.0, 359.0]))
  var score = staged([corners], [hold(0.0, 99.0, place - center_of(corners), 360.0 * rng.float())])
  score.materials[0] = Material { ..any_material(edit rng), damping: pick(edit rng, [0.1, 1.0]) }
  var show = Show.new(score, 100_000)
  expect_to_settle(edit show, 2)
}

test "a lump is carried whole, by the jelly that its hold names" {
  boxes = [box(200.0, 280.0, 100.0, 80.0), box(302.0, 280.0, 60.0, 80.0)]
  var show = Show.new(sticky(boxes, [hold(2.0, 6.0, point(0.0, -150.0), outline: 0)]), 1000)
  show.seek(1.0)
  expect show.blobs().size == 1

  expect (show.center_at(5.0) - point(281.0, 170.0)).length() <= 12.0
  expect show.blobs().map(blob => blob.rest_area) == [12_800]
  expect 155.0 <= extent(first_outline(show)).x <= 175.0
}

test "a lump is tilted about the center of the outline that's named" {
  boxes = [box(200.0, 280.0, 100.0, 80.0), box(302.0, 280.0, 60.0, 80.0)]
  (outline, center) = each((0, point(250.0, 201.0)), (1, point(332.0, 119.0)))
  var show = Show.new(sticky(boxes, [hold(2.0, 6.0, point(0.0, -150.0), 90.0, outline)]), 1000)
  expect (show.center_at(5.0) - center).length() <= 6.0
  expect 155.0 <= extent(first_outline(show)).y <= 175.0
}

test "bodies with the same place meet, and stay two solid bodies" {
  boxes = [box(100.0, 140.0, 80.0, 80.0), box(460.0, 140.0, 80.0, 80.0)]
  holds = [
    hold(0.0, 10.0, point(180.0, 0.0), outline: 0),
    hold(0.0, 10.0, point(-180.0, 0.0), outline: 1),
  ]
  score = Score { ..staged(boxes, holds), beats: 10.0 }
  expect_solid(score)

  var show = Show.new(score, 1000)
  show.seek(1.0)
  expect show.impacts(0).any(hit => hit.body == 0 and hit.against == :body(1))
  show.seek(10.0)
  expect show.blobs().size == 2
}

test "a large body that's sent into the floor doesn't crush a small one in its way" {
  boxes = [box(280.0, 300.0, 240.0, 240.0), box(388.0, 696.0, 24.0, 24.0)]
  var score = staged(boxes, [hold(0.0, 10.0, point(0.0, 250.0), outline: 0)])
  (score.stage.width, score.stage.height, score.beats) = (800.0, 720.0, 10.0)
  expect_solid(score)
}

test "a pile stays solid, wherever holds send it" (seed: u32) {
  set_time_limit(120s)
  var rng = random.new(seed), score = pile(edit rng)
  add_holds_and_cues(edit rng, edit score)
  expect_solid(score)
}
