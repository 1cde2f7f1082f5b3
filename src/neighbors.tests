import random
import ./score { Outline }
import ./testing/shapes { box, point }

// Compares every point with every other.
fn plain_find(bodies: [Body], spacing: F64, reach: F64) -> List<Neighbor> {
  var found = List<Neighbor>()
  for body in 0..bodies.size {
    for at, position in bodies[body].ring.positions {
      for other in 0..bodies.size {
        others = bodies[other].ring.positions
        var best: Int? = none, shortest = reach
        for other_at, other_position in others {
          distance = (other_position - position).length()
          edges =
            min((at - other_at).floor_mod(others.size), (other_at - at).floor_mod(others.size))
          if body == other and (edges < 3 or F64(edges) * spacing <= 2.0 * distance) { continue }
          if distance < shortest { (best, shortest) = (other_at, distance) }
        }

        if best is some(other_point) {
          found.push(Neighbor { body, point: at, other, other_point })
        }
      }
    }
  }

  found
}

test "the grid finds what comparing every pair does" (seed: u32, is_wide: Bool) {
  var rng = random.new(seed), bodies = List<Body>()
  for index in 0..rng.below(6) {
    var body = Body.of_outline(Outline { corners: box(0.0, 0.0, 60.0, 10.0) }, index, 6.0)
    offset = point(rng.float(), rng.float()) * 50.0
    for edit position in body.ring.positions {
      position += offset + point(rng.float(), rng.float()) * 4.0
    }

    bodies.push(body)
  }

  found = find(bodies, if is_wide { 1e6 } else { 120.0 }, 6.0, 12.0)
  expect found.sorted_by(one => (one.body, one.point, one.other)) == plain_find(bodies, 6.0, 12.0)
}
