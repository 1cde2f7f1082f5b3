// One piece of jelly.

import ./cues { Cue }
import ./ring { Ring }
import ./score { Outline }

// Each body has its own id, which is never used again.
pub type Id = Int

pub type Body {
  pub readonly id: Id,
  // The area that pressure holds it to, in whole units.
  pub readonly rest_area: Int,
  // An index into the score's materials.
  pub material: Int,
  pub ring: Ring,
  // The outlines that its points came from, each listed once.
  outlines: List<Size>,
}

// The body that an outline starts as. Its id is the outline's index.
pub fn Body.of_outline(outline: Outline, index: Size, spacing: F64) -> Body {
  (trace, rest_area) = (outline.trace(index, spacing), outline.area())
  ring = Ring.new(trace, trace.positions, rest_area)
  Body { id: index, rest_area, material: outline.material, ring, outlines: [index] }
}

pub fn Body.obeys(self, cue: Cue) -> Bool {
  wanted = cue.outline else return true
  @outlines.any(outline => outline == wanted)
}

// All jelly is equally dense, and a body's mass is spread evenly over its points.
pub fn Body.point_mass(self) -> F64 { F64(@rest_area) / F64(@ring.size()) }

pub spec fn total_area(bodies: [Body]) -> Int { bodies.sum(body => body.rest_area) }
