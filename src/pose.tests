import ./testing/shapes { point }

test "a squash shortens its axis and keeps the area" {
  axis = each(point(1.0, 0.0), point(0.0, -1.0), point(0.6, 0.8))
  stretch = Pose.squashed(axis, 0.5).stretch()
  expect (stretch.apply(axis) - axis * 0.5).length() < 1e-12
  expect (stretch.area_factor() - 1.0).abs() < 1e-12
}

test "the negated pose undoes a pose" {
  pose = Pose.squashed(point(0.6, 0.8), 0.4) + Pose.inflated(1.5)
  moved = pose.stretch().apply(point(3.0, 7.0))
  expect ((-pose).stretch().apply(moved) - point(3.0, 7.0)).length() < 1e-12
}

test "cues that pile up stop at the limit" {
  pose = (Pose.squashed(point(1.0, 0.0), 0.5) + Pose.inflated(2.0)) * 100.0
  stretch = pose.limited().stretch()
  expect (stretch.area_factor() - 4.0).abs() < 1e-9
  expect (stretch.x.x - 0.5).abs() < 1e-9
}
