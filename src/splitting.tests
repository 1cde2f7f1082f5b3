import ./material { Material }
import ./score { Score }
import ./testing/scores { score_of }
import ./testing/shapes { Letter, box, clamp_shape, dumbbell, point }
import ./testing/shows { played }

// A lone, weightless body that splits where it's thinner than `neck_width`.
fn splitting_under(corners: List<Point>, neck_width: F64) -> Score {
  var score = score_of([corners])
  score.materials[0].neck_width = neck_width
  score
}

test "a body splits at a thin neck, and its pieces share its area and drift apart" {
  score = splitting_under(dumbbell(each(7.0, 14.0)), each(16.0, 20.0))
  pieces = played(score, 120).bodies.sorted_by(piece => piece.rest_area)
  expect pieces.size == 2 and pieces.map(piece => piece.id).sorted() == [1, 2]
  expect pieces[0].rest_area + pieces[1].rest_area == score.outlines[0].area()
  expect 1550 <= pieces[0].rest_area <= 1950

  for piece in pieces {
    expect polygon.signed_area(piece.ring.positions).is_near(F64(piece.rest_area), 5.0)
  }

  expect polygon.mean(pieces[0].ring.positions).x > 220.0
  expect polygon.mean(pieces[1].ring.positions).x < 125.0
}

test "a neck that's thick enough for its material holds" {
  expect played(splitting_under(dumbbell(7.0), each(0.0, 6.5)), 10).bodies.size == 1
}

test "a slit, a corner and a sharp tip aren't necks" {
  spike: List<Point> = [point(50.0, 100.0), point(200.0, 120.0), point(50.0, 140.0)]
  corners = each(clamp_shape(50.0, 50.0, 3.0), box(50.0, 50.0, 60.0, 60.0), spike)
  expect played(splitting_under(corners, 8.0), 10).bodies.size == 1
}

test "a thread breaks into drops, and then stops breaking" {
  score = splitting_under(box(20.0, 100.0, 360.0, 7.0), 10.0)
  drops = played(score, 60).bodies
  expect 4 <= drops.size <= 12 and drops.sum(drop => drop.rest_area) == 2520
}

// It takes well under a second, unless each of its 15,000 points is compared with all the others.
test "a wide neck doesn't slow down the bodies of other materials" {
  var score = score_of(List.filled_by(200, at => {
    offset = point(F64(at % 20) * 95.0 - 270.0, F64(at / 20) * 125.0 - 115.0)
    Letter.f.corners().map(corner => corner + offset)
  }))

  (score.stage.width, score.stage.height) = (1920.0, 1260.0)
  score.materials.push(Material { neck_width: 2000.0 })
  score.outlines[0].material = 1
  expect played(score, 10).bodies.size == 200
}
