import ./polygon { Point }
import ./shapes { box, clamp_shape, point, score_of }

fn played(score: Score, ticks: Int) -> World {
  var world = World.new(score)
  for _ in 0..ticks { world.step(score) }
  world
}

fn World.center(self, at: Int) -> Point { polygon.mean(@bodies[at].ring.positions) }

test "a body comes to rest against the wall that it falls toward" {
  (direction, rest) = each(
    (point(0.0, 1.0), point(200.0, 280.0)),
    (point(0.0, -1.0), point(200.0, 20.0)),
    (point(1.0, 0.0), point(380.0, 150.0)),
    (point(-1.0, 0.0), point(20.0, 150.0)),
  )

  var score = score_of([box(180.0, 130.0, 40.0, 40.0)])
  score.stage.spacing = 5.0
  score.stage.gravity = direction * 800.0
  world = played(score, 360)
  expect (world.center(0) - rest).length() < 2.0
  expect world.bodies[0].ring.positions.all(position => score.stage.has(position))
  expect polygon.signed_area(world.bodies[0].ring.positions).is_near(1600.0, 16.0)
}

test "friction holds a body on a slope" {
  var score = score_of([box(20.0, 270.0, 60.0, 30.0)])
  score.stage.gravity = point(200.0, 800.0)
  expect played(score, 120).center(0).x.is_near(50.0, 3.0)

  score.materials[0].friction = 0.0
  expect played(score, 120).center(0).x.is_near(150.0, 3.0)
}

fn World.is_untangled(self) -> Bool {
  polygon.find_overlap(@bodies.map(body => body.ring.positions)) is none
}

test "a stack of bodies stands, and each keeps its area" {
  var score = score_of(List.filled_by(4, at => box(150.0, 255.0 - 50.0 * F64(at), 100.0, 40.0)))
  score.stage.gravity = point(0.0, 800.0)
  world = played(score, 300)
  expect world.is_untangled()
  for at, body in world.bodies {
    expect world.center(at).y.is_near(280.0 - 40.0 * F64(at), 12.0)
    expect polygon.signed_area(body.ring.positions).is_near(4000.0, 40.0)
  }
}

test "bodies that meet at top speed bounce, and keep their momentum" {
  score =
    score_of([box(100.0, 100.0, 24.0, 90.0), box(each(200.0, 205.0, 211.0), 110.0, 24.0, 90.0)])
  var world = World.new(score)
  world.bodies[0].ring.motions.fill(point(2.9, 0.0))
  world.bodies[1].ring.motions.fill(point(-2.9, 0.0))
  middle = world.center(0) + world.center(1)
  for _ in 0..20 {
    world.step(score)
    expect world.center(0).x < world.center(1).x
  }

  expect world.is_untangled()
  expect polygon.mean(world.bodies[0].ring.motions).x < 0.0
  expect (world.center(0) + world.center(1) - middle).length() < 5.0
}

test "a load doesn't push one arm of a body through the other" {
  var score = score_of([clamp_shape(100.0, 240.0, each(3.0, 10.0)), box(160.0, 130.0, 70.0, 100.0)])
  score.stage.gravity = point(0.0, 1500.0)
  score.materials[0].stiffness = 0.0
  var world = World.new(score)
  for _ in 0..120 {
    world.step(score)
    expect world.is_untangled()
  }
}
