import ./cues { Cue }
import ./score { Score }
import ./shapes { box, clamp_shape, played, point, score_of }

// The pinch lasts from tick 30 to tick 90.
fn pinched(corners: List<Point>, axis: Point, neck_width: F64) -> Score {
  var score = score_of([corners])
  score.materials[0].neck_width = neck_width
  score.cues.push(Cue { beat: 0.25, beats: 0.5, action: :pinch(axis) })
  score
}

test "a pinch splits a body into halves, near the end of its cue" {
  axis = each(point(0.0, 1.0), point(-1.0, 0.0), point(1.0, 1.0))
  var score = pinched(box(150.0, 100.0, 90.0, 70.0), axis, each(2.0, 8.0))
  score.materials[0].stiffness = each(0.0, 1.0)
  expect played(score, 80).bodies.size == 1 and played(score, 90).bodies.size == 2

  [one, other] = played(score, 200).bodies else panic("the halves shouldn't split again")
  expect one.rest_area + other.rest_area == 6300 and (one.rest_area - other.rest_area).abs() < 800
  expect polygon.find_overlap([one.ring.positions, other.ring.positions]) is none
}

test "a pinch with no time to spare still splits a body" {
  var score = pinched(box(150.0, 100.0, 90.0, 70.0), point(0.0, 1.0), 8.0)
  score.cues[0].beats = 0.0
  expect played(score, 50).bodies.size == 2
}

test "a pinch across two strokes cuts one of them" {
  score = pinched(clamp_shape(100.0, 100.0, 30.0), point(0.0, 1.0), 8.0)
  [arm, rest] = played(score, 120).bodies.sorted_by(body => body.rest_area) else panic("not two")
  expect arm.rest_area + rest.rest_area == 6660

  // Beyond the line are 60 by 24 units of arm, and the pinch squeezes some of that back.
  expect 1000 < arm.rest_area < 1440
}

test "jelly that never splits gets a waist, and then springs back" {
  score = pinched(box(150.0, 100.0, 90.0, 70.0), point(0.0, 1.0), 0.0)
  squeezed = played(score, 90).bodies[0]
  grip = (squeezed.pinch else panic("it has let go")).grip
  expect (squeezed.ring.positions[grip.first] - squeezed.ring.positions[grip.second]).length() < 7.0

  [body] = played(score, 300).bodies else panic("it has split")
  expect (body.ring.positions[grip.first] - body.ring.positions[grip.second]).length() > 68.0
}
