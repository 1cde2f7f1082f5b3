// Watches each body in generated piles, on every tick, as a caller sees it.

import random
import ../jelly { Show }
import ./cues { Cue }
import ./score { Score }
import ./testing/measures { center_of, crosses_itself, gap }
import ./testing/piles { add_cues, add_splitting_and_fusing, any_shape, packed, pile }
import ./testing/scores { score_of, staged }
import ./testing/shapes { box, direction, pick, point, stencil }
import ./testing/shows { show_at }
import ./testing/solidity { area_error, depth, expect_solid }
import ./ticks { ticks_per_second }

fn cued_pile(seed: u32) -> Score {
  var rng = random.new(seed)
  var score = pile(edit rng)
  add_splitting_and_fusing(edit rng, edit score, 6.0, 20)
  add_cues(edit rng, edit score, [:push, :pull, :squash, :pinch])
  score
}

test "in a pile, no body stays crushed, and none stays inside another" (seed: u32) {
  set_time_limit(120s)
  expect_solid(cued_pile(seed))
}

// A pile that a long search found. Its area and its count of cues show that it's still that one.
fn found_pile(seed: u32, area: Int, cues: Int) -> Score {
  score = cued_pile(seed)
  expect (score.outlines.sum(outline => outline.area()), score.cues.size) == (area, cues)
  score
}

test "a drop that a pinch left in a pile keeps its size" {
  expect_solid(found_pile(1155370924, 36_502, 2))
}

test "a squash doesn't leave one body of a pile inside another" {
  expect_solid(found_pile(6241, 15_883, 3))
}

test "a squash doesn't leave a sliver caught in a neighbor" {
  expect_solid(found_pile(16702, 24_548, 3))
}

test "a body that fuses while it's stretched isn't left too wide for the stage" {
  expect_solid(found_pile(12846, 14_423, 4))
}

// Those limits allow for the worst pile in thousands, so this would notice a milder change.
test "in most piles, every body stays near its size and clear of the others" {
  set_time_limit(120s)
  var errors = List<F64>(), depths = List<F64>()
  for seed in 0..30 {
    var rng = random.new(u32(seed))
    var score = pile(edit rng)
    add_cues(edit rng, edit score, [:push, :pull, :squash])

    var show = Show.new(score, 1000), worst_error = 0.0, worst_depth = 0.0
    while show.step() {
      blobs = show.blobs()
      for blob in blobs {
        worst_error = max(worst_error, area_error(blob))
        worst_depth = max(worst_depth, depth(blob, blobs, score))
      }
    }

    errors.push(worst_error)
    depths.push(worst_depth)
  }

  expect errors.count(error => error < 0.05) >= 18 and errors.count(error => error < 0.15) >= 27
  expect depths.count(deepest => deepest == 0.0) >= 26 and depths.all(deepest => deepest < 1.0)
}

test "bodies that are packed tight stay solid, however they're squashed and pinched" (seed: u32) {
  set_time_limit(120s)
  var rng = random.new(seed)
  var score = packed(edit rng)
  for edit material in score.materials { material.neck_width = pick(edit rng, [0.0, 6.0]) }
  add_cues(edit rng, edit score, [:squash, :pinch])
  for edit cue in score.cues { cue.outline = none }
  expect_solid(score)
}

test "between two bodies, the lower friction counts" {
  (lower, upper, x) = each((1.0, 1.0, 130.0), (0.0, 1.0, 242.5), (1.0, 0.0, 242.5))
  var score = staged([box(0.0, 300.0, 640.0, 60.0), box(100.0, 268.0, 60.0, 30.0)], [])
  score.stage.gravity.x = 100.0
  score.materials = [Material { friction: lower }, Material { friction: upper }]
  score.outlines[1].material = 1
  expect center_of(show_at(score, 180).blobs()[1].points).x.is_near(x, 3.0)
}

// Two weightless bodies on a large stage, which are pushed at each other for half a second.
fn head_on(left: List<Point>, right: List<Point>, acceleration: F64) -> Score {
  var score = Score { ..score_of([left, right]), beats: 2.5 }
  (score.stage.width, score.stage.height) = (4000.0, 4000.0)
  for outline, way in [1.0, -1.0] {
    push = point(way * acceleration, 0.0)
    score.cues.push(Cue { beat: 0.0, beats: 0.5, outline, action: :push(push) })
  }

  score
}

test "a letter O that's hit hard doesn't stay inside out" {
  score = head_on(box(1700.0, 2000.0, 80.0, 80.0), stencil(point(2300.0, 2000.0)), 2000.0)
  var show = Show.new(score, 1000)
  show.seek(score.beats)
  expect not crosses_itself(show.blobs()[1].points)
}

test "a body that's free again gets untangled, however it was hit" (seed: u32) {
  set_time_limit(120s)
  var rng = random.new(seed)
  [left, right] = [1660.0, 2340.0].map(x => {
    corners = if rng.below(2) == 0 { stencil(point(0.0, 0.0)) } else { any_shape(edit rng) }
    (center, turn) = (point(x, 2000.0 + 60.0 * rng.float()), direction(rng.float()))
    corners.map(corner => center + corner.rotate(turn))
  }) else panic("there are two")

  var score = head_on(left, right, pick(edit rng, [1000.0, 3000.0, 10_000.0]))
  score.materials[0].stiffness = pick(edit rng, [0.0, 0.2, 0.5, 1.0])
  score.materials[0].friction = pick(edit rng, [0.0, 0.5, 1.0])

  // The last tick on which each body was untangled, or had the other within reach of it.
  var show = Show.new(score, 1000), last_excused = [0, 0]
  while show.step() {
    blobs = show.blobs()
    is_near = gap(blobs[0].points, blobs[1].points, 12.0) < 12.0
    for at, blob in blobs {
      if is_near or not crosses_itself(blob.points) { last_excused[at] = show.tick() }
      expect show.tick() - last_excused[at] <= ticks_per_second / 4
    }
  }
}

test "a tip that has been forced through a body isn't hooked on its far side" {
  // The bar's points 21 to 23 are across its tip, which is just short of that side or just past it.
  bar = box(100.0 + each(29.0, 32.0), 140.0, 120.0, 24.0)
  score = score_of([bar, box(220.0, 100.0, 30.0, 102.0)])
  bodies = List.filled_by(2, at => Body.of_outline(score.outlines[at], at, 6.0))
  found = find(bodies, neighbors.find(bodies, 400.0, 6.0, 12.0))
  expect found.any(contact => contact.body == 0)
  expect not found.any(contact => contact.body == 0 and 21 <= contact.point <= 23)
}
