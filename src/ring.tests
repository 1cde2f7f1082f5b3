import ./polygon { zero }
import ./shapes { box, point }

fn bar() -> Ring {
  trace = Trace { positions: box(0.0, 0.0, 120.0, 30.0), motions: [zero; 4], sources: [0; 4] }
  even = trace.resampled(6.0)
  Ring.new(even, even.positions, 3600)
}

fn Ring.run(edit self, seconds: F64, pose: Pose = Pose {}, acceleration: Point = zero) {
  drive = Drive.new(Material {}, 3600, pose, pose, acceleration, Load {}, 6.0)
  for _ in 0..Int((seconds / step_seconds).round()) { @step(drive) }
}

fn Ring.height(self) -> F64 {
  heights = @positions.map(position => position.y).sorted()
  heights[heights.size - 1] - heights[0]
}

fn Ring.area(self) -> F64 { polygon.signed_area(@positions) }

test "a ring that's left alone stays still" {
  var ring = bar()
  ring.run(1.0)
  expect ring.size() == 50
  for at, position in bar().positions { expect (ring.positions[at] - position).length() < 1e-6 }
}

test "a ring falls as a stone would" {
  var ring = bar()
  ring.run(1.0, acceleration: point(0.0, 200.0))
  expect (polygon.mean(ring.positions) - point(60.0, 115.0)).length() < 0.5
}

test "a falling ring reaches a top speed" {
  var ring = bar()
  ring.run(1.0, acceleration: point(0.0, 1e6))
  expect polygon.mean(ring.positions).y.is_near(15.0 + 180.0 * 6.0, 0.01)
}

test "a squashed ring keeps its area, and then springs back" {
  var ring = bar()
  ring.run(1.0, Pose.squashed(point(0.0, 1.0), 0.5))
  expect ring.height().is_near(15.0, 0.5) and ring.area().is_near(3600.0, 10.0)

  ring.run(2.0)
  expect ring.height().is_near(30.0, 0.5) and ring.area().is_near(3600.0, 10.0)
}

test "an inflated ring grows by the factor given" {
  var ring = bar()
  ring.run(1.0, Pose.inflated(1.5))
  expect ring.area().is_near(5400.0, 10.0)
}

test "a dent heals" {
  var ring = bar()
  ring.positions[10].y += 12.0
  ring.run(2.0)  // It's still wobbling after one.
  expect ring.height().is_near(30.0, 0.02)
}

test "a ring springs back from a deep dent by at most a spacing in a step" {
  var ring = bar()
  for at in 8..=12 { ring.positions[at].y += 60.0 }
  ring.remember_shape(Drive.new(Material {}, 3600, Pose {}, Pose {}, zero, Load {}, 6.0))
  expect ring.motions.map(motion => motion.length()).max() is some(most) and most.is_near(6.0, 1e-9)
  expect polygon.mean(ring.motions).length() < 1e-9
}
