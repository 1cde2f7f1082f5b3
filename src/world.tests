import ./polygon { Point }
import ./shapes { box, point, score_of }

fn played(score: Score, ticks: Int) -> World {
  var world = World.new(score)
  for _ in 0..ticks { world.step(score) }
  world
}

fn World.center(self, at: Int) -> Point { polygon.mean(@bodies[at].ring.positions) }

test "a body comes to rest against the wall that it falls toward" {
  (direction, rest) = each(
    (point(0.0, 1.0), point(200.0, 280.0)),
    (point(0.0, -1.0), point(200.0, 20.0)),
    (point(1.0, 0.0), point(380.0, 150.0)),
    (point(-1.0, 0.0), point(20.0, 150.0)),
  )

  var score = score_of([box(180.0, 130.0, 40.0, 40.0)])
  score.stage.spacing = 5.0
  score.stage.gravity = direction * 800.0
  world = played(score, 360)
  expect (world.center(0) - rest).length() < 2.0
  expect world.bodies[0].ring.positions.all(position => score.stage.has(position))
  expect polygon.signed_area(world.bodies[0].ring.positions).is_near(1600.0, 16.0)
}

test "friction holds a body on a slope" {
  var score = score_of([box(20.0, 270.0, 60.0, 30.0)])
  score.stage.gravity = point(200.0, 800.0)
  expect played(score, 120).center(0).x.is_near(50.0, 3.0)

  score.materials[0].friction = 0.0
  expect played(score, 120).center(0).x.is_near(150.0, 3.0)
}
