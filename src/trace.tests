import ./testing/shapes { box, point }

// A square of side 60, with more corners in the middle of its left side.
fn square_with(detour: [Point]) -> Trace { Trace.drawn(box(100.0, 100.0, 60.0, 60.0) + detour, 0) }

test "tidying leaves a square as it is" {
  tidy = square_with([]).tidied(6.0) else panic("it's not tangled")
  expect tidy.positions == square_with([]).resampled(6.0).positions
}

test "tidying removes a whisker, a crack or a twist" {
  (low, high) = (point(100.0, 131.0), point(100.0, 129.0))
  trace = each(
    square_with([low, point(60.0, 130.0), high]),
    square_with([low, point(140.0, 130.0), high]),
    square_with([point(100.0, 135.0), point(85.0, 120.0), point(85.0, 140.0), point(100.0, 125.0)]),
  )

  tidy = trace.tidied(6.0) else panic("it's only a little tangled")
  expect polygon.find_crossing(tidy.positions) is none
  expect polygon.perimeter(tidy.positions) < 250.0
  expect polygon.signed_area(tidy.positions).is_near(3600.0, 80.0)
}

test "tidying removes a twist that the trace starts in" {
  twist = [point(100.0, 135.0), point(85.0, 120.0), point(85.0, 140.0), point(100.0, 125.0)]
  var trace = square_with(twist)
  trace.positions = trace.positions[6..] + trace.positions[..6]
  tidy = trace.tidied(6.0) else panic("it's only a little tangled")
  expect polygon.signed_area(tidy.positions).is_near(3600.0, 80.0)
  expect tidy.positions.all(position => position.x > 94.0)
}

test "a large loop or an outline that's inside out can't be tidied" {
  var trace = square_with([])
  trace.positions.reverse()
  expect trace.tidied(6.0) is none

  loop_back = [point(100.0, 135.0), point(60.0, 100.0), point(60.0, 160.0), point(100.0, 125.0)]
  expect square_with(loop_back).tidied(6.0) is none
}

test "each point knows where it was drawn, however it's moved and respread" {
  var trace = square_with([]).resampled(6.0)
  for edit position in trace.positions { position += point(50.0, 7.0) }
  tidy = trace.tidied(5.0) else panic("it's not tangled")
  for at, origin in tidy.origins {
    expect origin.center == point(130.0, 130.0)
    expect (point(180.0, 137.0) + origin.offset - tidy.positions[at]).length() < 1e-9
  }
}

test "a point between two outlines' jelly comes from just one of them" {
  var trace = square_with([])
  (trace.sources[1], trace.origins[1]) = (1, Origin { center: zero, offset: zero })
  even = trace.resampled(6.0)
  expect even.origins[..10] == [trace.origins[0]; 10]
  expect even.origins[10..20] == [trace.origins[1]; 10] and even.sources[10..20] == [1; 10]
}
