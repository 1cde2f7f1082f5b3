// Watches a lone body come to rest, and checks that it still bounces and wobbles on the way.

import random
import ../jelly { Show }
import ./material { Material }
import ./score { Score }
import ./testing/measures { bounds, extent }
import ./testing/piles { add_cues, any_shape }
import ./testing/scores { squash, staged, weightless }
import ./testing/shapes { Letter, box, direction, disc, pick, point, standing }
import ./testing/shows { expect_to_settle, first_outline, top_speed }

test "a soft bar and a soft letter come to rest" {
  corners = each(box(305.0, 100.0, 30.0, 120.0), Letter.t.corners())
  var score = Score { ..staged([corners], []), beats: 120.0 }
  score.materials[0].stiffness = 0.0
  var show = Show.new(score, 100_000)
  show.seek(119.0)
  expect top_speed(edit show) <= 6.0
}

// On ice it may glide for good, so this one has some grip.
test "a lone body comes to rest, whatever its shape and its cues" (seed: u32) {
  set_time_limit(120s)
  var rng = random.new(seed)
  shape = if rng.below(4) == 0 { disc(40.0) } else { any_shape(edit rng) }
  turn = direction(pick(edit rng, [0.0, rng.float()]))
  foot = point(320.0, 359.0 - 100.0 * rng.float())
  var score = staged([standing(shape.map(corner => corner.rotate(turn)), foot)], [])
  down = direction(pick(edit rng, [0.25, rng.float()]))
  score.stage.gravity = down * pick(edit rng, [300.0, 700.0, 1000.0])
  score.materials[0] = Material {
    stiffness: pick(edit rng, [0.0, 0.0, 1.0, rng.float()]),
    damping: pick(edit rng, [0.1, 0.1, 1.0]),
    friction: pick(edit rng, [0.1, 0.5, 1.0]),
  }

  add_cues(edit rng, edit score, [:push, :pull, :squash, :pinch])
  var show = Show.new(score, 100_000)
  show.seek(2.0)
  expect_to_settle(edit show, 3)
}

test "a slab bounces clear of the floor" {
  var show = Show.new(Score { ..staged([box(240.0, 200.0, 160.0, 80.0)], []), beats: 2.0 }, 1000)
  var has_landed = false, highest = 0.0
  while show.step() {
    clearance = 360.0 - bounds(first_outline(show)).1.y
    if clearance == 0.0 { has_landed = true }
    if has_landed { highest = max(highest, clearance) }
  }

  expect 4.0 <= highest <= 12.0
}

test "a weightless slab is squashed all the way, and springs back" {
  score = weightless([box(240.0, 140.0, 160.0, 80.0)], [squash(0.0, 1.0, 0.6)])
  var show = Show.new(Score { ..score, beats: 3.0 }, 1000), height = 80.0, least = 80.0
  while show.step() {
    height = extent(first_outline(show)).y
    least = min(least, height)
  }

  expect 45.0 <= least <= 51.0 and height.is_near(80.0, 1.0)
}
