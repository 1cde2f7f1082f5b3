import random
import ./testing/piles { any_shape }
import ./testing/shapes { box, direction, point }

test "a fit finds how a shape was turned and moved, even if it has swollen" (seed: u32) {
  var rng = random.new(seed)
  shape = any_shape(edit rng)
  made = Placement { turn: direction(rng.float()), shift: direction(rng.float()) * 300.0 }
  middle = polygon.mean(shape)
  found = fit(shape, shape.map(corner => made.apply(middle.mix(corner, 1.3))))
  expect (found.turn - made.turn).length() < 1e-9 and (found.shift - made.shift).length() < 1e-9
}

test "points that are all in one spot aren't turned" {
  found = fit([point(5.0, 5.0); 4], box(10.0, 20.0, 10.0, 10.0))
  expect found == Placement { turn: point(1.0, 0.0), shift: point(10.0, 20.0) }
}
