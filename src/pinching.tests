import random { Rng }
import ../jelly { Show }
import ./cues { Cue }
import ./material { Material }
import ./polygon { zero }
import ./score { Score }
import ./stage { Stage }
import ./testing/letters { letter }
import ./testing/measures { bounds, center_of, crosses_itself, enclosed_area, gap, touches_itself }
import ./testing/scores { score_of, squash }
import ./testing/shapes { Letter, box, clamp_shape, direction, pick, point, zipped }
import ./testing/shows { played }
import ./world { World }

// The pinch lasts from tick 30 to tick 90.
fn pinched(corners: List<Point>, axis: Point, neck_width: F64) -> Score {
  var score = score_of([corners])
  score.materials[0].neck_width = neck_width
  score.cues.push(Cue { beat: 0.25, beats: 0.5, action: :pinch(axis) })
  score
}

test "a pinch splits a body into halves, near the end of its cue" {
  axis = each(point(0.0, 1.0), point(-1.0, 0.0), point(1.0, 1.0))
  var score = pinched(box(150.0, 100.0, 90.0, 70.0), axis, each(2.0, 8.0))
  score.materials[0].stiffness = each(0.0, 1.0)
  expect played(score, 80).bodies.size == 1 and played(score, 90).bodies.size == 2

  [one, other] = played(score, 200).bodies else panic("the halves shouldn't split again")
  expect one.rest_area + other.rest_area == 6300 and (one.rest_area - other.rest_area).abs() < 800
  expect polygon.find_overlap([one.ring.positions, other.ring.positions]) is none
}

test "a pinch with no time to spare still splits a body" {
  var score = pinched(box(150.0, 100.0, 90.0, 70.0), point(0.0, 1.0), 8.0)
  score.cues[0].beats = 0.0
  expect played(score, 50).bodies.size == 2
}

test "a pinch across two strokes cuts one of them" {
  score = pinched(clamp_shape(100.0, 100.0, 30.0), point(0.0, 1.0), 8.0)
  [arm, rest] = played(score, 120).bodies.sorted_by(body => body.rest_area) else panic("not two")
  expect arm.rest_area + rest.rest_area == 6660

  // Beyond the line are 60 by 24 units of arm, and the pinch squeezes some of that back.
  expect 1000 < arm.rest_area < 1440
}

test "jelly that never splits gets a waist, and then springs back" {
  score = pinched(box(150.0, 100.0, 90.0, 70.0), point(0.0, 1.0), 0.0)
  squeezed = played(score, 90).bodies[0]
  grip = (squeezed.pinch else panic("it has let go")).grip
  expect (squeezed.ring.positions[grip.first] - squeezed.ring.positions[grip.second]).length() < 7.0

  [body] = played(score, 300).bodies else panic("it has split")
  expect (body.ring.positions[grip.first] - body.ring.positions[grip.second]).length() > 68.0
}

// A lone, weightless body, in a show of 240 ticks. The pinch lasts from tick 60 to tick 120.
fn pinched_alone(corners: List<Point>, axis: Point, neck_width: F64) -> Score {
  var score = Score { ..score_of([corners]), beats_per_minute: 120.0, beats: 4.0 }
  score.stage = Stage { width: 640.0, height: 360.0, spacing: 6.0 }
  (score.materials[0].damping, score.materials[0].neck_width) = (0.15, neck_width)
  score.cues.push(Cue { beat: 1.0, beats: 1.0, action: :pinch(axis) })
  score
}

// Plays a score, and returns its world at each tick. From its first cue on, every body has to
// enclose within 10% of its resting area, without crossing itself.
fn played_whole(score: Score) -> List<World> {
  start = score.tick_at(score.cues[0].beat) else panic("the cue has a tick")
  end = score.tick_at(score.beats) else panic("the show has an end")
  var world = World.new(score)
  var worlds: List<World> = [world]
  for tick in 0..end {
    world.step(score, tick)
    worlds.push(world)
    if tick < start { continue }
    for body in world.bodies {
      expect 0.9 <= enclosed_area(body.ring.positions) / F64(body.rest_area) <= 1.1
      expect not crosses_itself(body.ring.positions)
    }
  }

  worlds
}

// The distance between the points that the pinch gripped on tick 61, at some tick.
fn waist(worlds: [World], tick: Int) -> F64 {
  grip = (worlds[61].bodies[0].pinch else panic("it isn't being pinched")).grip
  ring = worlds[tick].bodies[0].ring.positions
  (ring[grip.first] - ring[grip.second]).length()
}

test "a letter that never splits stays whole when it's pinched down its stem" {
  (letter, area) = each((Letter.t, 4984), (Letter.l, 5040))
  worlds = played_whole(pinched_alone(letter.corners(), point(0.0, 1.0), 0.0))
  expect worlds.all(world => world.bodies.map(body => body.rest_area) == [area])
  expect waist(worlds, 120) < 70.0 and waist(worlds, 240).is_near(120.0, 2.0)

  // It stops short, where its sides meet at an inside corner.
  expect waist(worlds, 120) > 40.0
}

test "a letter that splits stays whole, and so do its pieces" {
  (letter, axis, area) = each(
    (Letter.t, point(0.0, 1.0), 4984),
    (Letter.i, point(1.0, 4.0), 3600),
    (Letter.f, point(1.0, 0.0), 5716),
  )

  worlds = played_whole(pinched_alone(letter.corners(), axis, 6.0))
  for pieces in [worlds[120].bodies, worlds[180].bodies] {
    expect pieces.size == 2 and pieces.sum(piece => piece.rest_area) == area
  }
}

test "a slab is pinched into halves on the beat" {
  worlds = played_whole(pinched_alone(box(240.0, 140.0, 160.0, 80.0), point(0.0, 1.0), 6.0))
  [one, other] = worlds[120].bodies else panic("not two")
  expect one.rest_area + other.rest_area == 12_800 and min(one.rest_area, other.rest_area) >= 5800
}

test "a slab that never splits is pinched all the way" {
  worlds = played_whole(pinched_alone(box(240.0, 140.0, 160.0, 80.0), point(0.0, 1.0), 0.0))
  expect waist(worlds, 120) < 8.0 and worlds.all(world => world.bodies.size == 1)
}

test "a letter that never splits gets a waist in any direction, and springs back" {
  set_time_limit(120s)
  axis = direction(F64(each(0..12)) / 24.0)
  worlds = played_whole(pinched_alone(each(Letter.all).corners(), axis, 0.0))
  expect waist(worlds, 120) < 0.6 * waist(worlds, 60)

  // It may have moved and turned, so this compares each point's distance from the middle.
  (before, now) = (worlds[60].bodies[0].ring.positions, worlds[240].bodies[0].ring.positions)
  (middle_before, middle) = (polygon.mean(before), polygon.mean(now))
  for at, position in now {
    expect (position - middle).length().is_near((before[at] - middle_before).length(), 4.0)
  }
}

test "a letter splits by the end of the cue in any direction" {
  set_time_limit(120s)
  axis = direction(F64(each(0..12)) / 24.0)
  worlds = played_whole(pinched_alone(each(Letter.all).corners(), axis, 6.0))
  expect worlds[120].bodies.size == 2 and worlds[240].bodies.size == 2
}

// A stretched letter, a bar, a C with a slit or a jagged star.
fn wild_shape(edit rng: Rng) -> List<Point> {
  middle = point(320.0, 180.0)
  match rng.below(4) {
    0 => {
      (wide, tall) = (pick(edit rng, [0.5, 1.0, 1.5]), pick(edit rng, [0.5, 1.0, 1.5]))
      offsets = Letter.all[rng.below(Letter.all.size)].corners().map(corner => corner - middle)
      offsets.map(offset => middle + point(offset.x * wide, offset.y * tall))
    }
    1 => box(260.0, 100.0, pick(edit rng, [12.0, 30.0, 90.0]), pick(edit rng, [12.0, 40.0, 160.0]))
    2 => clamp_shape(260.0, 140.0, pick(edit rng, [1.0, 4.0, 30.0]))
    else => {
      (count, radius) = (4 + rng.below(12), pick(edit rng, [30.0, 80.0]))
      List.filled_by(count, at => {
        middle + direction(F64(at) / F64(count)) * (radius * (0.3 + 0.7 * rng.float()))
      })
    }
  }
}

// A lone, weightless body of any shape and material, which is pinched at once.
fn wild_pinch(edit rng: Rng) -> Score {
  var score = Score { ..pinched_alone(wild_shape(edit rng), point(0.0, 1.0), 0.0), cues: [] }
  score.stage.spacing = pick(edit rng, [4.0, 6.0, 10.0])
  score.materials[0] = Material {
    stiffness: pick(edit rng, [0.0, 0.5, 1.0]),
    damping: pick(edit rng, [0.0, 0.15, 1.0]),
    friction: pick(edit rng, [0.0, 1.0]),
    neck_width: pick(edit rng, [0.0, 0.0, 0.1, 6.0, 12.0]),
    fuses_with: [0].filter(_ => rng.below(4) == 0),
  }

  // A second pinch may interrupt the first, or find the body springing back or in pieces.
  for beat in [0.0, 1.5 * rng.float()].first_items(1 + rng.below(2)) {
    // Half are level or upright, since a pinch straight down a stroke goes the furthest.
    turns = pick(edit rng, [0.0, 0.25, rng.float(), rng.float()])
    beats = pick(edit rng, [0.0, 0.25, 1.0, 2.0])
    score.cues.push(Cue { beat, beats, action: :pinch(direction(turns)) })
  }

  score
}

test "a body stays whole, whatever its shape and material and however it's pinched" (seed: u32) {
  set_time_limit(120s)
  var rng = random.new(seed)
  score = wild_pinch(edit rng)
  score.check()
  _ = played_whole(score)
}

test "a pinch that can close no further cuts jelly that splits" {
  // At this spacing, the arms' necks close between two points, so they aren't seen as necks.
  var score = Score { ..pinched_alone(Letter.t.corners(), point(0.0, 1.0), 0.1), beats: 2.5 }
  score.stage.spacing = 2.0
  worlds = played_whole(score)
  expect worlds[110].bodies.size == 2 and worlds[110].bodies.all(piece => piece.rest_area > 2000)
}

test "a pinch presses jelly aside, and hardly changes the area" {
  worlds = played_whole(pinched_alone(Letter.t.corners(), point(0.0, 1.0), 0.0))
  expect worlds.all(world => polygon.signed_area(world.bodies[0].ring.positions) > 0.96 * 4984.0)
}

test "a pinch cuts on the beat, even if the waist can't get as thin as a neck" {
  var score = pinched_alone(each(Letter.all).corners(), direction(F64(each(0..12)) / 24.0), 0.001)
  score.beats = 2.0
  expect played_whole(score)[120].bodies.size == 2
}

test "a pinch goes on closing until it can make a clean cut" {
  // A comb with three thin teeth, which is pinched down the middle one.
  xs = [220, 228, 228, 233, 233, 241, 241, 246, 246, 254, 254, 220]
  ys = [120, 120, 210, 210, 120, 120, 210, 210, 120, 120, 218, 218]
  var score = pinched_alone(zipped(xs, ys), point(0.0, 1.0), 1.0)
  (score.stage.spacing, score.materials[0].damping) = (3.0, 0.0)
  (score.cues[0].beat, score.cues[0].beats, score.beats) = (0.0, 0.1, 1.0)
  expect played_whole(score)[44].bodies.size >= 2
}

// Plays a score as a caller would. From its first cue on, no outline may cross itself, and each has
// to enclose within 10% of its resting area, unless something may be pressing on it.
fn expect_whole_when_free(score: Score) {
  near = 2.0 * score.stage.spacing
  var show = Show.new(score, 1000)
  show.seek(score.cues[0].beat)
  while show.step() {
    blobs = show.blobs()
    for blob in blobs {
      expect not crosses_itself(blob.points)
      if 0.9 <= enclosed_area(blob.points) / F64(blob.rest_area) <= 1.1 { continue }
      expect is_wedged(blob.points, score.stage) or blobs.any(other => {
        other.id != blob.id and gap(other.points, blob.points, near) < near
      })
    }
  }
}

// Whether an outline reaches from one wall to the opposite one.
fn is_wedged(ring: [Point], stage: Stage) -> Bool {
  (low, high) = bounds(ring)
  (low.x < 2.0 and high.x > stage.width - 2.0) or (low.y < 2.0 and high.y > stage.height - 2.0)
}

test "a piece that its sibling has crushed doesn't stay tangled or shriveled" {
  var score = pinched_alone(clamp_shape(0.0, 140.0, 30.0), point(0.0, 1.0), 0.1)
  (score.stage.spacing, score.stage.gravity) = (10.0, point(0.0, 300.0))
  (score.materials[0].damping, score.materials[0].friction) = (0.0, 0.0)
  (score.cues[0].beat, score.cues[0].beats) = (0.0, 0.0)
  score.cues.push(squash(0.7, 2.0, 0.25, point(0.3619882462001905, -0.9321826589316657)))
  expect_whole_when_free(score)
}

test "a body that's stretched from floor to ceiling keeps its size" {
  var score = pinched_alone(box(0.0, 200.0, 90.0, 160.0), point(1.0, 0.0), 0.0)
  (score.materials[0].stiffness, score.materials[0].friction) = (0.0, 0.0)
  (score.cues[0].beat, score.beats) = (0.0, 8.0)
  score.cues.push(squash(0.5, 2.0, 4.0))
  worlds = played_whole(score)

  // Holding it there doesn't freeze it.
  expect polygon.perimeter(worlds[480].bodies[0].ring.positions).is_near(500.0, 20.0)
}

test "a small body that's pinched to a sliver keeps its size" {
  (middle, level) = (624.6747473086918, 336.827774034445)
  diamond: List<Point> = [
    point(640.0, level),
    point(middle, 360.0),
    point(608.478121763875, level),
    point(middle, 311.40075700144587),
  ]

  var score = pinched_alone(diamond, point(1.0, 0.0), 0.1)
  score.stage.spacing = 10.0
  score.materials[0] = Material { stiffness: 1.0, damping: 1.0, friction: 1.0, neck_width: 0.1 }
  (score.cues[0].beat, score.cues[0].beats) = (0.75, 0.0)
  axis = point(-0.921798235088497, 0.38766998050884993)
  score.cues.push(Cue { beat: 0.84, beats: 1.0, action: :pinch(axis) })
  _ = played_whole(score)
}

test "a body that a wall has folded flat is untangled as its pinch starts" {
  xs = [601.0, 640.0, 640.0, 615.5, 615.5, 634.0, 634.0, 615.5, 615.5, 601.0]
  ys = [0.0, 0.0, 39.0, 39.0, 70.5, 70.5, 109.5, 109.5, 180.0, 180.0]
  var score = pinched_alone(List.filled_by(10, at => point(xs[at], ys[at])), point(1.0, 0.0), 6.0)
  (score.stage.spacing, score.stage.gravity) = (4.0, point(-173.63592922897647, 1992.4483842952593))
  (score.materials[0].friction, score.cues[0].beat, score.cues[0].beats) = (0.0, 0.9726, 0.25)
  expect_whole_when_free(score)
}

// Slides an outline up against a wall or into a corner, or leaves it where it is.
fn against_walls(edit rng: Rng, corners: [Point], stage: Stage) -> List<Point> {
  (low, high) = bounds(corners)
  far = point(stage.width, stage.height)
  shift = point(
    pick(edit rng, [0.0, -low.x, far.x - high.x]),
    pick(edit rng, [0.0, -low.y, far.y - high.y]),
  )

  corners.map(corner => (corner + shift).min(far))
}

test "a pinched body stays whole under gravity, against walls and through squashes" (seed: u32) {
  set_time_limit(120s)
  var rng = random.new(seed)
  var score = wild_pinch(edit rng)
  score.outlines[0].corners = against_walls(edit rng, score.outlines[0].corners, score.stage)
  down = direction(pick(edit rng, [0.25, rng.float()]))
  score.stage.gravity = down * pick(edit rng, [0.0, 300.0, 700.0, 2000.0])

  // The pinch may find the body landing, or already squashed.
  delay = pick(edit rng, [0.0, rng.float()])
  for edit cue in score.cues { cue.beat += delay }
  for _ in 0..rng.below(3) {
    axis = direction(pick(edit rng, [0.0, 0.25, rng.float()]))
    factor = pick(edit rng, [0.25, 0.5, 0.75, 1.5, 4.0])
    score.cues.push(squash(2.0 * rng.float(), pick(edit rng, [0.25, 1.0, 2.0]), factor, axis))
  }

  // NOTES.md makes no promise for a body that's tangled before it's pinched.
  start = score.tick_at(delay) else panic("the pinch has a tick")
  if played(score, start).bodies.any(body => touches_itself(body.ring.positions)) { return }
  expect_whole_when_free(score)
}

// The mean of the bodies' centers at a beat, weighted by their resting areas.
fn Show.common_center(edit self, beat: F64) -> Point {
  @seek(beat)
  var sum = zero
  for blob in @blobs() { sum += center_of(blob.points) * F64(blob.rest_area) }
  sum / F64(@blobs().sum(blob => blob.rest_area))
}

test "a pinch doesn't launch a weightless letter, or its pieces" {
  (name, axis, neck_width, bodies) =
    each((u8('Y'), point(0.0, 1.0), 0.0, 1), (u8('T'), point(-1.0, 2.0), 8.0, 2))
  var score = score_of([letter(name, point(1280.0, 1120.0), 120.0)])
  (score.stage.width, score.stage.height) = (2640.0, 2360.0)
  score.materials[0].neck_width = neck_width
  score.cues.push(Cue { beat: 1.0, beats: 1.0, action: :pinch(axis) })

  var show = Show.new(score, 1000)
  (start, before, after) =
    (show.common_center(0.0), show.common_center(4.0), show.common_center(5.0))
  expect (after - before).length() < 6.0 and (after - start).length() <= 30.0
  expect show.blobs().size == bodies
}

test "no pinch sets weightless jelly traveling, however it's cut or fuses again" (seed: u32) {
  set_time_limit(120s)
  var rng = random.new(seed)
  var score = Score { ..wild_pinch(edit rng), beats: 8.0 }
  if rng.below(2) == 0 {
    score.outlines[0].corners = letter("JELYBAT".bytes[rng.below(7)], zero, 120.0)
  }

  // No piece gets as far as a wall.
  (score.stage.width, score.stage.height) = (20_000.0, 20_000.0)
  for edit corner in score.outlines[0].corners { corner += point(10_000.0, 10_000.0) }

  // A beat is half a second, and the pinches are over by the fourth.
  var show = Show.new(score, 1000)
  (start, before) = (show.common_center(0.0), show.common_center(6.0))
  expect (show.common_center(8.0) - before).length() <= score.stage.spacing

  // A cut tidies the pieces' outlines, which moves their centers once.
  if show.blobs()[0].id == 0 { expect (before - start).length() <= 30.0 }
}
