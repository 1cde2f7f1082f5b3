import random
import ../jelly { Show }
import ./cues { Action, Cue, Pull, Squash }
import ./material { Material }
import ./polygon { Point }
import ./testing/measures { bounds, enclosed_area, extent }
import ./testing/scores { inflate, score_of, squash, weightless }
import ./testing/shapes { Letter, box, clamp_shape, direction, pick, point }
import ./testing/shows { first_outline, played, show_at }

fn World.center(self, at: Int) -> Point { polygon.mean(@bodies[at].ring.positions) }

test "a body comes to rest against the wall that it falls toward" {
  (down, rest) = each(
    (point(0.0, 1.0), point(200.0, 280.0)),
    (point(0.0, -1.0), point(200.0, 20.0)),
    (point(1.0, 0.0), point(380.0, 150.0)),
    (point(-1.0, 0.0), point(20.0, 150.0)),
  )

  var score = score_of([box(180.0, 130.0, 40.0, 40.0)])
  score.stage.spacing = 5.0
  score.stage.gravity = down * 800.0
  world = played(score, 360)
  expect (world.center(0) - rest).length() < 2.0
  expect world.bodies[0].ring.positions.all(position => score.stage.has(position))
  expect polygon.signed_area(world.bodies[0].ring.positions).is_near(1600.0, 16.0)
}

test "friction holds a body on a slope" {
  var score = score_of([box(20.0, 270.0, 60.0, 30.0)])
  score.stage.gravity = point(200.0, 800.0)
  expect played(score, 120).center(0).x.is_near(50.0, 3.0)

  score.materials[0].friction = 0.0
  expect played(score, 120).center(0).x.is_near(150.0, 3.0)
}

fn World.is_untangled(self) -> Bool {
  polygon.find_overlap(@bodies.map(body => body.ring.positions)) is none
}

test "a stack of bodies stands, and each keeps its area" {
  var score = score_of(List.filled_by(4, at => box(150.0, 255.0 - 50.0 * F64(at), 100.0, 40.0)))
  score.stage.gravity = point(0.0, 800.0)
  world = played(score, 300)
  expect world.is_untangled()
  for at, body in world.bodies {
    expect world.center(at).y.is_near(280.0 - 40.0 * F64(at), 12.0)
    expect polygon.signed_area(body.ring.positions).is_near(4000.0, 40.0)
  }
}

test "bodies that meet at top speed bounce, and keep their momentum" {
  score =
    score_of([box(100.0, 100.0, 24.0, 90.0), box(each(200.0, 205.0, 211.0), 110.0, 24.0, 90.0)])
  var world = World.new(score)
  world.bodies[0].ring.motions.fill(point(2.9, 0.0))
  world.bodies[1].ring.motions.fill(point(-2.9, 0.0))
  middle = world.center(0) + world.center(1)
  for tick in 0..20 {
    world.step(score, tick)
    expect world.center(0).x < world.center(1).x
  }

  expect world.is_untangled()
  expect world.bodies[0].ring.drift().x < 0.0
  expect (world.center(0) + world.center(1) - middle).length() < 5.0
}

test "a small body that can get out of the way takes only its share of a hit" {
  score = score_of([box(5.0, 30.0, 240.0, 240.0), box(260.0, 138.0, 24.0, 24.0)])
  var world = World.new(score)
  world.bodies[0].ring.motions.fill(point(1.2, 0.0))
  for tick in 0..16 { world.step(score, tick) }

  speeds = world.bodies.map(body => body.ring.drift().x)
  expect speeds[1] > 1.2
  expect (speeds[0] * 57_600.0 + speeds[1] * 576.0).is_near(1.2 * 57_600.0, 1.0)
}

test "a load doesn't push one arm of a body through the other" {
  var score = score_of([clamp_shape(100.0, 240.0, each(3.0, 10.0)), box(160.0, 130.0, 70.0, 100.0)])
  score.stage.gravity = point(0.0, 1500.0)
  score.materials[0].stiffness = 0.0
  var world = World.new(score)
  for tick in 0..120 {
    world.step(score, tick)
    expect world.is_untangled()
  }
}

// Two squares with sides of 60, of which the first gets a cue from tick 60 to tick 180.
fn cued(action: Action) -> Score {
  var score = score_of([box(70.0, 120.0, 60.0, 60.0), box(300.0, 120.0, 60.0, 60.0)])
  score.materials.push(Material { stiffness: 1.0 })
  score.cues.push(Cue { beat: 0.5, beats: 1.0, outline: 0, action })
  score
}

fn World.area(self, at: Int) -> F64 { polygon.signed_area(@bodies[at].ring.positions) }

fn World.extent(self, at: Int) -> Point { extent(@bodies[at].ring.positions) }

test "a squash flattens just its own outline, on the beat, and keeps the area throughout" {
  score = cued(:squash(Squash { axis: point(0.0, 5.0), factor: 0.5 }))
  var world = World.new(score)
  for tick in 0..360 {
    if tick == 60 or tick == 359 { expect world.extent(0).y.is_near(60.0, 0.5) }
    if tick == 90 { expect world.extent(0).y.is_near(30.0, 5.0) }
    expect world.area(0).is_near(3600.0, 36.0) and world.extent(1).y.is_near(60.0, 0.01)
    world.step(score, tick)
  }
}

test "an inflated body returns to its resting area" {
  score = cued(:inflate(2.0))
  expect played(score, 84).area(0).is_near(7200.0, 72.0)
  expect played(score, 190).area(0).is_near(3600.0, 36.0)
  expect played(score, 84).bodies[0].rest_area == 3600
}

test "inflations that overlap multiply, up to a factor of 4" {
  (one, other, area) = each((1.5, 2.0, 10_800.0), (3.0, 3.0, 14_400.0))
  cues = [inflate(0.0, 5.0, one), inflate(0.0, 5.0, other)]
  score = weightless([box(290.0, 150.0, 60.0, 60.0)], cues)
  for (tick, expected) in [(120, area), (720, 3600.0)] {
    blob = show_at(score, tick).blobs()[0]
    expect enclosed_area(blob.points).is_near(expected, 0.01 * expected) and blob.rest_area == 3600
  }
}

test "a push and a pull accelerate a body for as long as they last" {
  action = each(
    Action.push(point(40.0, 0.0)),
    :pull(Pull { toward: point(400.0, 150.0), acceleration: 40.0 }),
    :pull(Pull { toward: point(0.0, 150.0), acceleration: -40.0 }),
  )

  expect (played(cued(action), 300).center(0) - point(160.0, 150.0)).length() < 0.2
}

test "a body changes material on its cue, and of two at once the later one wins" {
  var score = cued(:become(1))
  expect played(score, 60).bodies.map(body => body.material) == [0, 0]
  expect played(score, 61).bodies.map(body => body.material) == [1, 0]

  score.cues.insert(0, Cue { beat: 0.5, beats: 0.0, action: :become(1) })
  score.cues[1].action = :become(0)
  expect played(score, 61).bodies.map(body => body.material) == [0, 1]
}

test "a landing's strength is the body's momentum, and resting isn't an impact" {
  var score = score_of([box(100.0, 160.0, 60.0, 40.0)])
  score.stage.gravity = point(0.0, 800.0)
  expect played(score, 58).impacts.is_empty()

  // It falls 100 units in half a second.
  [landing] = played(score, 64).impacts else panic("there should be one impact")
  expect landing.body == 0 and landing.against == :wall(:bottom) and 59 <= landing.tick <= 60
  expect landing.strength.is_near(2400.0 * 400.0, 2400.0 * 10.0) and landing.position.y > 297.0
  expect played(score, 600).impacts.is_empty()
}

test "a body that meets a wall too slowly makes no impact" {
  (acceleration, ticks) = each((96.0, List<Int>()), (144.0, [207]))
  push = Cue { beat: 0.0, beats: 0.25, action: :push(point(acceleration, 0.0)) }
  score = Score { ..weightless([box(520.0, 150.0, 60.0, 60.0)], [push]), beats: 4.0 }
  var show = Show.new(score, 1000), hits = List<Impact>(), has_touched = false
  while show.step() {
    hits.append(show.impacts(show.tick() - 1))
    if bounds(first_outline(show)).1.x > 637.6 { has_touched = true }
  }

  expect has_touched and hits.map(hit => hit.tick) == ticks
  expect hits.all(hit => hit.against == :wall(:right) and hit.strength.is_near(129_600.0, 1296.0))
}

test "two bodies that collide make one impact" {
  var score = score_of([box(200.0, 100.0, 60.0, 60.0), box(50.0, 100.0, 60.0, 60.0)])
  score.cues.push(Cue { beat: 0.0, beats: 0.25, outline: 1, action: :push(point(800.0, 0.0)) })
  [hit] = played(score, 90).impacts else panic("there should be one impact")
  expect hit.body == 0 and hit.against == :body(1) and hit.position.x.is_near(200.0, 5.0)
  expect hit.strength.is_near(1800.0 * 200.0, 1800.0 * 5.0)
}

test "a sudden squash doesn't overshoot" {
  var score = cued(:squash(Squash { axis: point(0.0, 1.0), factor: 0.5 }))
  score.cues[0].beats = each(0.0, 0.1, 0.3, 0.5)
  score.materials[0].stiffness = each(0.0, 0.5)
  var world = World.new(score)
  for tick in 0..180 {
    world.step(score, tick)
    expect world.extent(0).y > 27.0
  }
}

test "bodies with no room to inflate don't burst into each other" {
  var score = score_of([box(1.0, 1.0, 60.0, 60.0), box(64.0, 1.0, 60.0, 60.0)])
  (score.stage.width, score.stage.height) = (126.0, 64.0)
  score.cues.push(inflate(0.0, 1.0, 4.0))
  var world = World.new(score)
  for tick in 0..140 {
    world.step(score, tick)
    expect world.center(0).x.is_near(31.0, 5.0) and world.center(1).x.is_near(95.0, 5.0)
  }

  expect world.is_untangled()
}

// How low the first body gets when they're all squashed, and the worst that any is off its size.
fn squashed_flat(take score: Score, factor: F64) -> (F64, F64) {
  score.cues.push(squash(0.0, 1.0, factor))
  var world = World.new(score), least = world.extent(0).y, worst = 0.0
  for tick in 0..120 {
    world.step(score, tick)
    least = min(least, world.extent(0).y)
    for at, body in world.bodies {
      worst = max(worst, (world.area(at) / F64(body.rest_area) - 1.0).abs())
    }
  }

  (least, worst)
}

test "a squash keeps its full strength under one body and beside another" {
  var score = score_of([
    box(100.0, 240.0, 80.0, 60.0),
    box(100.0, 178.0, 80.0, 60.0),
    box(182.0, 240.0, 80.0, 60.0),
  ])

  score.stage.gravity = point(0.0, 700.0)
  expect squashed_flat(score, 0.6).0.is_near(36.0, 2.0)
}

test "a squash gives way in a row that reaches from wall to wall" {
  var score = score_of(List.filled_by(3, at => box(2.0 + 132.0 * F64(at), 100.0, 130.0, 60.0)))
  score.materials[0].stiffness = each(0.5, 1.0)
  expect squashed_flat(score, 0.25).1 < 0.1
}

test "a pinch waits while its body is jammed, and then goes on closing" {
  var score = cued(:pinch(point(0.0, 1.0)))
  score.cues[0].beat = 0.0
  var world = World.new(score)
  for tick in 0..120 {
    world.bodies[0].load.is_jammed = tick < 60
    world.step(score, tick)
    body = world.bodies[0]
    grip = (body.pinch else panic("it has let go")).grip
    waist = (body.ring.positions[grip.first] - body.ring.positions[grip.second]).length()
    if tick == 59 { expect waist.is_near(60.0, 0.5) }
    if tick == 119 { expect waist.is_near(33.0, 1.0) }
  }
}

test "a squash doesn't spin a tall letter that leans a little" {
  leaning =
    box(-15.0, -60.0, 30.0, 120.0).map(p => p.rotate(point(0.995, 0.1)) + point(200.0, 150.0))
  var score = score_of([leaning])
  score.cues.push(squash(0.0, 0.5, 0.7))

  (start, end) =
    (played(score, 0).bodies[0].ring.positions[0], played(score, 120).bodies[0].ring.positions[0])
  expect (end - start).length() < 6.0
}

test "a letter that has room keeps its size, however it's squashed" (seed: u32) {
  var rng = random.new(seed)
  letter = Letter.all[rng.below(Letter.all.size)]
  var score = score_of([letter.corners().map(corner => corner + point(180.0, 320.0))])
  (score.stage.width, score.stage.height) = (1000.0, 1000.0)
  score.materials[0].stiffness = pick(edit rng, [0.0, 0.5, 1.0])
  score.materials[0].damping = pick(edit rng, [0.0, 0.15, 1.0])
  for _ in 0..=rng.below(3) {
    (axis, factor) = (direction(rng.float()), pick(edit rng, [0.25, 0.5, 0.75, 1.5, 4.0]))
    beats = pick(edit rng, [0.0, 0.1, 0.5, 1.0])
    score.cues.push(squash(0.5 * rng.float(), beats, factor, axis))
  }

  var world = World.new(score)
  for tick in 0..200 {
    world.step(score, tick)
    body = world.bodies[0]
    expect (enclosed_area(body.ring.positions) / F64(body.rest_area)).is_near(1.0, 0.03)
  }
}
