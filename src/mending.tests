import ./course
import ./cues { Action, Cue }
import ./testing/scores { score_of }
import ./testing/shapes { box, point }
import ./testing/shows { played }

// A square of side 60 that has been pinched. Its points start at its top left corner, 6 apart.
fn square(left: F64) -> (Body, Score) {
  score = score_of([box(left, 100.0, 60.0, 60.0)])
  var body = Body.of_outline(score.outlines[0], 0, 6.0)
  body.has_been_pinched = true
  (body, score)
}

fn area(body: Body) -> F64 { polygon.signed_area(body.ring.positions) }

// Mends a body as a tick does.
fn mend_on_course(edit body: Body, earlier: List<Point>, score: Score) {
  course.keep(edit body, earlier, score.stage, (edit moved) => mend(edit moved, earlier, score))
}

test "a twist is held where it was, and the rest of the ring moves on" {
  (body, score) = square(100.0)
  var ring = copy body.ring
  for edit position in ring.positions { position.y += 3.0 }
  wanted = copy ring.positions
  (ring.positions[4], ring.positions[5]) =
    (wanted[5] - point(0.0, 2.0), wanted[4] - point(0.0, 2.0))

  expect hold_tangles(edit ring, body.ring.positions, score.stage) == 4
  expect (ring.positions[4] - wanted[4]).length() < 2.0 and ring.positions[7..] == wanted[7..]
}

test "a ring that flips right over is put back" {
  (body, score) = square(100.0)
  var flipped = copy body
  for edit position in flipped.ring.positions { position.x = 260.0 - position.x }
  mend_on_course(edit flipped, body.ring.positions, score)
  expect flipped.ring.positions == body.ring.positions
}

test "a body beside a wall grows away from it" {
  (body, score) = square(0.0)
  var shrunk = copy body
  for edit position in shrunk.ring.positions { position.x /= 2.0 }
  mend_on_course(edit shrunk, body.ring.positions, score)
  expect area(shrunk).is_near(0.91 * 3600.0, 0.01)
  expect shrunk.ring.positions.all(position => score.stage.has(position))
}

test "no piece is born that has no room to reach its size" {
  (body, score) = square(100.0)
  trace = body.ring.trace(List.filled_by(40, at => at))
  expect body.remade(1, trace, 100_000, [0], zero, score.stage) is not none
  expect body.remade(1, trace, 200_000, [0], zero, score.stage) is none
}

// Two slabs on the floor, one on the other. They're pinched at once, and get a cue on tick 120.
fn pinched_and_then(action: Action) -> Score {
  var score = score_of([box(100.0, 260.0, 120.0, 40.0), box(100.0, 218.0, 120.0, 40.0)])
  score.stage.gravity = point(0.0, 500.0)
  score.cues.push(Cue { beat: 0.0, beats: 0.25, action: :pinch(point(0.0, 1.0)) })
  score.cues.push(Cue { beat: 1.0, beats: 1.0, action })
  score
}

test "a body that has been pinched can still be inflated" {
  factor = each(0.5, 1.5)
  world = played(pinched_and_then(:inflate(factor)), 150)
  expect area(world.bodies[1]).is_near(4800.0 * factor, 240.0) and world.bodies[1].has_been_pinched
}

// The upper slab fills most of the stage, and is then pushed down harder than the lower can bear.
fn overloaded() -> Score {
  var score = pinched_and_then(:push(point(0.0, 3e5)))
  score.outlines[1].corners = box(1.0, 58.0, 398.0, 200.0)
  score
}

test "a body keeps its size under a pile's weight, and gives way when it's crushed" {
  score = overloaded()
  expect not played(score, 120).bodies[0].is_crushed

  crushed = played(score, 170).bodies[0]
  expect crushed.is_crushed and area(crushed) < 0.9 * 4800.0
}

test "a crush ends when the load is lifted" {
  var score = overloaded()
  expect played(score, 170).bodies[0].is_crushed

  score.cues.push(Cue { beat: 2.0, beats: 1.0, outline: 1, action: :push(point(0.0, -3000.0)) })
  freed = played(score, 300).bodies[0]
  expect freed.has_been_pinched and not freed.is_crushed
}

test "a body that no pinch has reached isn't mended" {
  var score = pinched_and_then(:push(point(0.0, 0.0)))
  score.cues[0].outline = 1
  expect played(score, 60).bodies.map(body => body.has_been_pinched) == [false, true]
}

test "no piece is born at under half its size, even if it has never been pinched" {
  (pinched, score) = square(100.0)
  var body = copy pinched
  body.has_been_pinched = false
  trace = body.ring.trace(List.filled_by(40, at => at))
  expect body.remade(1, trace, 7000, [0], zero, score.stage) is not none
  expect body.remade(1, trace, 7400, [0], zero, score.stage) is none
}
