import random
import ./polygon { zero }
import ./score { Outline }
import ./testing/measures { extent }
import ./testing/piles { any_material, any_shape }
import ./testing/shapes { box, direction, point }

fn bar() -> Ring {
  even = Trace.drawn(box(0.0, 0.0, 120.0, 30.0), 0).resampled(6.0)
  Ring.new(even, even.positions, 3600)
}

fn Ring.run(edit self, seconds: F64, pose: Pose = Pose {}, acceleration: Point = zero) {
  drive = Drive.new(Material {}, 3600, pose, pose, acceleration, Load {}, 6.0)
  for _ in 0..Int((seconds / step_seconds).round()) { @step(drive) }
}

fn Ring.area(self) -> F64 { polygon.signed_area(@positions) }

test "a ring that's left alone stays still" {
  var ring = bar()
  ring.run(1.0)
  expect ring.size() == 50
  for at, position in bar().positions { expect (ring.positions[at] - position).length() < 1e-6 }
}

test "a ring falls as a stone would" {
  var ring = bar()
  ring.run(1.0, acceleration: point(0.0, 200.0))
  expect (polygon.mean(ring.positions) - point(60.0, 115.0)).length() < 0.5
}

test "a falling ring reaches a top speed" {
  var ring = bar()
  ring.run(1.0, acceleration: point(0.0, 1e6))
  expect polygon.mean(ring.positions).y.is_near(15.0 + 180.0 * 6.0, 0.01)
}

test "a squashed ring keeps its area, and then springs back" {
  var ring = bar()
  ring.run(1.0, Pose.squashed(point(0.0, 1.0), 0.5))
  expect extent(ring.positions).y.is_near(15.0, 0.5) and ring.area().is_near(3600.0, 10.0)

  ring.run(2.0)
  expect extent(ring.positions).y.is_near(30.0, 0.5) and ring.area().is_near(3600.0, 10.0)
}

test "an inflated ring grows by the factor given" {
  var ring = bar()
  ring.run(1.0, Pose.inflated(1.5))
  expect ring.area().is_near(5400.0, 10.0)
}

test "a dent heals" {
  var ring = bar()
  ring.positions[10].y += 12.0
  ring.run(2.0)  // It's still wobbling after one.
  expect extent(ring.positions).y.is_near(30.0, 0.02)
}

test "a ring springs back from a deep dent by at most a spacing in a step" {
  var ring = bar()
  for at in 8..=12 { ring.positions[at].y += 60.0 }
  ring.remember_shape(Drive.new(Material {}, 3600, Pose {}, Pose {}, zero, Load {}, 6.0))
  expect ring.motions.map(motion => motion.length()).max() is some(most) and most.is_near(6.0, 1e-9)
  expect ring.drift().length() < 1e-9
}

// If it did any, a body that went around that way again and again would feed its own wobble.
test "shape memory does no work on a body that's bent and comes back another way" (seed: u32) {
  var rng = random.new(seed)
  outline = Outline { corners: any_shape(edit rng) }
  (even, area) = (outline.trace(0, 6.0), outline.area())
  var ring = Ring.new(even, even.positions, area)
  drive = Drive.new(any_material(edit rng), area, Pose {}, Pose {}, zero, Load {}, 6.0)

  // Each of two ways to deform it is a shear, a bend and some dents.
  ways = List.filled_by(2, _ => {
    (shear, bend) = (direction(rng.float()) * 0.05, direction(rng.float()) * 0.001)
    even.positions.map(p => shear * p.x + bend * (p.y * p.y) + direction(rng.float()) * 0.1)
  })

  var work = 0.0, effort = 0.0
  for sample in 0..64 {
    phase = direction(F64(sample) / 64.0)
    for at, position in even.positions {
      ring.positions[at] = position + ways[0][at] * (1.0 + phase.x) + ways[1][at] * phase.y
    }

    ring.motions.fill(zero)
    ring.remember_shape(drive)
    var power = 0.0
    for at, pull in ring.motions {
      power += pull.dot(ways[1][at] * phase.x - ways[0][at] * phase.y)
    }

    (work, effort) = (work + power, effort + power.abs())
  }

  expect work.abs() < 1e-6 * effort
}
