import random
import ./testing/measures
import ./testing/shapes { box, direction, point }

test "a clockwise polygon has a positive area" {
  expect signed_area(box(5.0, 7.0, 30.0, 20.0)) == 600.0
  expect signed_area(box(5.0, 7.0, 30.0, 20.0).reversed()) == -600.0
  expect signed_area([]) == 0.0
}

test "the notch in a polygon is outside it" {
  notched = box(0.0, 0.0, 10.0, 10.0) + [point(5.0, 5.0)]
  expect winding(notched, point(7.0, 5.0)) == 1
  expect winding(notched, point(2.0, 5.0)) == 0
  expect winding(notched, point(12.0, 5.0)) == 0
  expect winding(notched.reversed(), point(7.0, 5.0)) == -1
}

test "points are spread evenly, whatever the edges' lengths" {
  corners = box(0.0, 0.0, 4.0, 2.0)
  expect even_edge_points(corners, 4).map(at => at.between(corners))
    == [point(0.0, 0.0), point(3.0, 0.0), point(4.0, 2.0), point(1.0, 2.0)]
}

test "a polygon that crosses itself overlaps itself" {
  var bow_tie = box(20.0, 0.0, 10.0, 10.0)
  bow_tie.swap(0, 1)
  expect find_overlap([box(0.0, 0.0, 10.0, 10.0), bow_tie]) == (1, 1)
}

test "two boxes overlap just when they share a point" {
  (x, y, side) = (F64(each(0..10)), F64(each(0..10)), each(1.0, 9.0))
  overlap = find_overlap([box(3.0, 3.0, 4.0, 4.0), box(x, y, side, side)])
  expect overlap
    == if x <= 7.0 and x + side >= 3.0 and y <= 7.0 and y + side >= 3.0 {
      some((0, 1))
    } else {
      none
    }
}

// The claims on mending and on area trust these two functions.
test "crossings and areas are what the plainest measures give" (seed: u32) {
  var rng = random.new(seed)
  for _ in 0..20 {
    // Each corner strays from its place on a circle, by enough that about half of these cross.
    count = 3 + rng.below(12)
    corners = List.filled_by(count, at => {
      turns = (F64(at) + 1.8 * rng.float()) / F64(count)
      point(500.0, 300.0) + direction(turns) * (10.0 + 90.0 * rng.float())
    })

    expect (find_crossing(corners) is not none) == measures.crosses_itself(corners)
    expect signed_area(corners).is_near(measures.enclosed_area(corners), 1e-6)
  }
}

test "a polygon's center is that of its area, whichever way it runs" {
  corners = box(10.0, 20.0, 60.0, 30.0).first_items(3) + [point(40.0, 35.0)]
  expect center(each(corners, corners.reversed())) == point(50.0, 30.0)
}
