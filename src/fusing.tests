import ./cues { Cue, Pull }
import ./score { Score }
import ./shapes { box, played, point, score_of }

// A small box of material 1, which just touches the top of a large one of material 0.
fn stacked(lower: Material, upper: Material) -> Score {
  var score = score_of([box(140.0, 252.0, 120.0, 48.0), box(170.0, 214.0, 60.0, 36.0)])
  score.stage.gravity = point(0.0, 300.0)
  score.materials = [lower, upper]
  score.outlines[1].material = 1
  score
}

fn sticky(fuse_ticks: Int) -> Material {
  Material { fuses_with: [0, 1], fuse_ticks, neck_width: 8.0 }
}

test "bodies fuse as soon as they've touched for the longer of their times" {
  score = each(stacked(sticky(10), sticky(40)), stacked(sticky(40), sticky(0)))

  // They first touch at tick 1.
  expect played(score, 40).bodies.size == 2 and played(score, 41).bodies.size == 1

  [fused] = played(score, 200).bodies else panic("they've come apart")
  expect (fused.id, fused.rest_area, fused.material) == (2, 5760 + 2160, 0)
  expect polygon.signed_area(fused.ring.positions).is_near(7920.0, 40.0)
  expect polygon.find_overlap([fused.ring.positions]) is none
  expect fused.ring.sources.has(0) and fused.ring.sources.has(1)

  // The seam is gone, which leaves 408 around the two boxes, less about 5 for each rounded corner.
  expect polygon.perimeter(fused.ring.positions).is_near(368.0, 15.0)
}

test "both materials have to allow it" {
  (lower, upper) = (each(0, 1), each(0, 1))
  score = stacked(Material { fuses_with: [lower] }, Material { fuses_with: [upper] })
  expect (played(score, 30).bodies.size == 1) == (lower == 1 and upper == 0)
}

test "a break in contact starts the time again" {
  var score = stacked(sticky(100), sticky(100))
  expect played(score, 101).bodies.size == 1

  score.cues.push(Cue { beat: 0.5, beats: 0.1, outline: 1, action: :push(point(0.0, -900.0)) })
  expect played(score, 180).bodies.size == 2 and played(score, 400).bodies.size == 1
}

test "bodies that are already touching fuse on the cue that melts them" {
  var score = stacked(sticky(30), Material {})
  score.cues.push(Cue { beat: 1.0, beats: 0.0, outline: 1, action: :become(0) })
  expect played(score, 120).bodies.size == 2 and played(score, 121).bodies.size == 1
}

test "a cue for either outline acts on the fused body" {
  var score = stacked(sticky(0), sticky(0))
  score.cues.push(Cue { beat: 0.5, beats: 0.0, outline: each(0, 1), action: :become(1) })
  expect played(score, 61).bodies.map(body => body.material) == [1]
}

test "a joint at two corners is wide enough to hold" {
  var score = score_of([box(130.0, 80.0, 60.0, 60.0), box(200.0, 150.0, 60.0, 60.0)])
  score.materials = [Material { fuses_with: [0], neck_width: 12.0 }]
  pull = Pull { toward: point(195.0, 145.0), acceleration: 50.0 }
  score.cues.push(Cue { beat: 0.0, beats: 0.5, action: :pull(pull) })
  expect played(score, 240).bodies.map(body => body.id) == [2]
}

test "a body that's being pinched waits to fuse" {
  var score = stacked(Material { fuses_with: [1] }, sticky(0))
  axis = each(point(0.0, 1.0), point(1.0, 0.0))
  score.cues.push(Cue { beat: 0.0, beats: 0.5, outline: 0, action: :pinch(axis) })

  // A level pinch tosses the upper box, so it needs time to land.
  expect played(score, 60).bodies.size == 2 and played(score, 240).bodies.size == 1
}

test "a fused body doesn't hit the floor that its parent was on" {
  var score = stacked(sticky(130), sticky(130))
  score.cues.push(Cue { beat: 1.05, beats: 0.1, action: :push(point(0.0, 3000.0)) })
  world = played(score, 135)
  expect world.bodies.size == 1 and world.impacts.is_empty()
}
