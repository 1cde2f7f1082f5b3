import random
import ../jelly { Show }
import ./cues { Cue, Pull }
import ./material { Material }
import ./polygon { zero }
import ./testing/measures { center_of, crosses_itself, mismatch }
import ./testing/piles { any_material, any_shape }
import ./testing/scores { become, hold, pinch, snap, staged }
import ./testing/shapes { Letter, box, direction, pick, point }
import ./testing/shows { played, show_at }
import ./testing/solidity { expect_solid }

// Material 0 splits, and material 1 fuses too.
fn healing(
  polygons: [List<Point>],
  take cues: List<Cue>,
  material: Material = Material {},
) -> Score {
  splitting = Material { ..material, neck_width: 8.0 }
  Score {
    ..staged(polygons, cues),
    materials: [splitting, Material { ..splitting, fuses_with: [1], fuse_ticks: 12 }],
  }
}

fn healed_t() -> Score {
  cues = [hold(0.0, 8.0), pinch(1.0, point(1.0, 0.0)), become(4.0, 1)]
  var score = Score { ..healing([Letter.t.corners()], cues), beats: 10.0 }
  score.stage.gravity = zero
  score
}

test "a held letter whose pieces fuse takes its shape back, and keeps it" {
  expect_solid(healed_t())

  var show = Show.new(healed_t(), 1000)
  while show.step() {
    blobs = show.blobs()
    expect not blobs.any(blob => crosses_itself(blob.points))
    if 360 <= show.tick() <= 480 { expect blobs.size == 2 }
    if show.tick() >= 960 {
      expect blobs.map(blob => blob.rest_area) == [4984]
      expect mismatch(blobs[0].points, Letter.t.corners()) <= 6.0
    }
  }
}

test "seeking back to a letter that's taking its shape gives what playing did" {
  var sought = Show.new(healed_t(), each(35, 1000)), stepped = Show.new(healed_t(), 60)
  sought.seek(10.0)
  sought.seek(4.5)
  for _ in 0..540 { _ = stepped.step() }
  expect sought.blobs() == stepped.blobs() and sought.impacts(0) == stepped.impacts(0)
}

// The pieces are heaped on the floor, and fuse there any way round.
test "any letter that has melted takes its shape back within two seconds of a hold" (seed: u32) {
  set_time_limit(120s)
  var rng = random.new(seed)
  corners = any_shape(edit rng).map(corner => corner + point(320.0, 180.0))
  heap = Pull { toward: point(320.0, 360.0), acceleration: 700.0 }
  var cues = [Cue { beat: 2.0, beats: 1.5, action: :pull(heap) }, become(2.5, 1), hold(4.0, 9.0)]
    + List<Cue>()
  for beat in 0..=rng.below(2) { cues.push(pinch(F64(beat), direction(rng.float()))) }

  var score = healing([corners], cues, any_material(edit rng))
  score.materials[1].neck_width = 0.0
  var show = Show.new(score, 1000)
  show.seek(4.0)
  if show.blobs().size > 1 { return }
  show.seek(6.0)
  expect mismatch(show.blobs()[0].points, corners) <= 6.0
}

test "a fused letter that isn't held keeps the shape that it was born with" {
  var score = healed_t()
  score.cues[0].beats = 4.0
  var show = Show.new(score, 1000)
  show.seek(8.0)
  expect show.blobs().size == 1 and mismatch(show.blobs()[0].points, Letter.t.corners()) > 9.0
}

test "a fused letter keeps its points as it snaps, and then takes its shape back" {
  var score = healed_t()
  score.cues[0].beats = 4.0
  score.cues.push(snap(6.0, 9.0, point(100.0, 0.0)))
  var show = Show.new(score, 1000)
  show.seek(6.0)
  before = show.blobs().map(blob => (blob.id, blob.rest_area, blob.points.size))
  expect show.step() and center_of(show.blobs()[0].points).x.is_near(422.0, 6.0)
  expect show.blobs().map(blob => (blob.id, blob.rest_area, blob.points.size)) == before

  show.seek(8.0)
  [letter] = show.blobs() else panic("it should be in one piece")
  expect letter.points.size != before[0].2
  expect mismatch(letter.points, Letter.t.corners().map(at => at + point(100.0, 0.0))) <= 6.0
}

test "a snap of no length moves a fused letter, and doesn't give it its shape back" {
  (shift, center) = (point(100.0, 0.0), point(422.0, 165.2))
  var score = healed_t()
  score.cues[0].beats = 4.0
  score.cues.push(snap(6.0, 6.0, shift))
  [before] = show_at(score, 720).blobs() else panic("it should be in one piece")

  [after] = show_at(score, each(721, 1200)).blobs() else panic("it should be in one piece")
  expect (center_of(after.points) - center).length() <= 6.0
  expect after.id == before.id and after.points.size == before.points.size
  expect mismatch(after.points, Letter.t.corners().map(corner => corner + shift)) > 9.0
}

test "neither a piece nor a lump takes a letter's shape" {
  boxes = [box(200.0, 280.0, 100.0, 80.0), box(302.0, 280.0, 60.0, 80.0)]
  held = hold(0.0, 9.0, point(0.0, -100.0), outline: each(none, some(0)))
  score = each(
    healing(boxes.first_items(1), [held, pinch(0.0, point(0.0, 1.0))]),
    healing(boxes, [become(0.0, 1), Cue { ..held, beat: 1.0 }]),
  )

  expect played(score, 480).bodies.all(body => body.form is :remade)
}

test "the right area isn't enough, if some of the outline's jelly is elsewhere" {
  score = healing([box(200.0, 280.0, 60.0, 80.0), box(302.0, 280.0, 60.0, 80.0)], [])
  bodies = played(score, 0).bodies
  expect whole_outline(bodies, 1, score) == 1
  expect whole_outline(bodies + [bodies[1]], 1, score) is none
}

// Its two neighbors are sent to its own place, from both sides.
test "a letter that has no room for its shape stays solid, and takes it once it has" (seed: u32) {
  set_time_limit(120s)
  var rng = random.new(seed)
  corners = Letter.all[rng.below(4)].corners()
  slabs = [box(100.0, 100.0, 100.0, 160.0), box(440.0, 100.0, 100.0, 160.0)]
  var score = healing([corners] + slabs, [hold(0.0, 9.0)], any_material(edit rng))
  score.materials.push(any_material(edit rng))
  (score.outlines[1].material, score.outlines[2].material) = (2, 2)
  score.materials[1].neck_width = 0.0
  score.cues.append([
    Cue { ..pinch(0.0, direction(pick(edit rng, [0.0, 0.25, rng.float()]))), outline: 0 },
    Cue { ..become(2.0, 1), outline: 0 },
    hold(1.0, 3.5, point(170.0, 0.0), outline: 1),
    hold(1.0, 3.5, point(-170.0, 0.0), outline: 2),
  ])

  expect_solid(Score { ..score, beats: 4.0 })
  var show = Show.new(score, 1000)
  show.seek(6.5)
  if show.blobs().filter(blob => blob.sources.has(0)) is [letter] {
    expect mismatch(letter.points, corners) <= 6.0
  }
}
