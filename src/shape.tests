import ./pose { Pose }
import ./testing/shapes { box, point }

fn spaced_box() -> List<Point> {
  corners = box(10.0, 10.0, 60.0, 20.0)
  polygon.even_edge_points(corners, 16).map(at => at.between(corners))
}

fn largest_error(shape: Shape, modes: Modes, points: [Point]) -> F64 {
  var largest = 0.0
  for at, p in points {
    largest = max(largest, (shape.point(modes, at) - p).length())
  }

  largest
}

test "a shape that's only moved and turned is already at rest" {
  shape = Shape.new(spaced_box(), 1200.0)
  moved = spaced_box().map(p => p.rotate(point(0.6, -0.8)) + point(300.0, 40.0))
  expect largest_error(shape, shape.relax(shape.fit(moved), Pose {}.stretch(), 1.0), moved) < 1e-9
}

test "a bend is one of the modes, and relaxing undoes it" {
  shape = Shape.new(spaced_box(), 1200.0)
  bent = spaced_box().map(p => p + point(0.0, (p.x - 40.0) * (p.x - 40.0) / 100.0))
  expect largest_error(shape, shape.fit(bent), bent) < 1e-9

  straight = spaced_box().map(p => p + polygon.mean(bent) - point(40.0, 20.0))
  expect largest_error(shape, shape.relax(shape.fit(bent), Pose {}.stretch(), 1.0), straight) < 1e-9
}

test "a circle keeps its shape, though it has a mode too few" {
  circle = List.filled_by(12, at => {
    angle = (F64(at) * 30.0).to_radians()
    point(angle.cos(), angle.sin()) * 10.0
  })

  shape = Shape.new(circle, 300.0)
  expect largest_error(shape, shape.relax(shape.fit(circle), Pose {}.stretch(), 1.0), circle) < 1e-9
}
