// How a squeezed body pushes back. Pressure and shape memory are only as strong as its points are
// heavy, so a far heavier body would otherwise crush it, and so would a heap of its equals.
//
// It firms up against a heavier body, and then its contacts count it as heavier. It braces itself
// against a heap, which makes its points harder to move too, but adds no weight or momentum. That's
// because `point_mass` multiplies by the bracing, `acceleration` divides by it, and `brace` slows
// the body by as much as it grows.

import ./body { Body }
import ./loads { Load }
import ./polygon { Point }

// A body starts to firm up against a heavier one once it has lost this share of its area, and to
// brace itself against any once it has lost the second.
const slack = 0.0025
const heap_slack = 0.01

pub type Resistance {
  // How many times its own mass it pushes back with. That's over 1 under a heavier body.
  firmness: F64 = 1.0,
  // How many times harder still it pushes back, to bear a heap.
  bracing: F64 = 1.0,
}

pub const relaxed = Resistance {}

// The mass that a body pushes back with. All jelly is equally dense, until it firms up.
pub fn mass(body: Body) -> F64 { body.resistance.firmness * F64(body.rest_area) }

// That's spread evenly over its points, and bracing makes each of them harder to move.
pub fn point_mass(body: Body) -> F64 {
  body.resistance.bracing * mass(body) / F64(body.ring.size())
}

// What gravity and the cues do to a body, if they'd give it this acceleration unbraced. If bracing
// made a body heavier, each layer of a heap would have more to bear than the last.
pub fn acceleration(body: Body, unbraced: Point) -> Point { unbraced / body.resistance.bracing }

// Sets how hard a body pushes back against a load, for one step.
pub fn firm_up_and_brace(edit body: Body, load: Load, has_weight: Bool) {
  claim body.is_same(old body)

  lost = if is_squeezed(body, load, has_weight) { body.lost_share() } else { 0.0 }
  firm_up(edit body, lost, load.heaviest)

  // There are no heaps without weight. And a pinch takes some area by itself, so bracing for that
  // would force the body into others.
  may_brace = has_weight and body.pinch is none
  needed = if may_brace { firming(lost, heap_slack) / body.resistance.firmness } else { 1.0 }
  brace(edit body, needed)
}

fn is_squeezed(body: Body, load: Load, has_weight: Bool) -> Bool {
  // Floating pieces that are only caught on each other have nothing to push against, so firming up
  // would set them traveling. Mending keeps their size.
  is_floating = body.has_been_pinched and not has_weight and not load.is_backed
  load.is_trapping and load.is_touching_a_body() and not is_floating
}

// Firmness mustn't lag behind the squeeze, or the body would give back more of a bounce than it
// took. That's why it never matches another's bracing, which it would learn of a tick late.
fn firm_up(edit body: Body, lost: F64, heaviest: F64) {
  body.resistance.firmness = max(min(firming(lost, slack), heaviest / F64(body.rest_area)), 1.0)
}

// Takes a body's bracing toward what's `needed`, and slows the body if that grows.
fn brace(edit body: Body, needed: F64) {
  // Going all the way at once would set a stack rattling, as each body outdid the next in turn.
  before = body.resistance.bracing
  bracing = (before + max(needed, 1.0)) / 2.0
  body.resistance.bracing = bracing

  // If bracing added momentum, a heap that was still falling would crush itself.
  if bracing > before { body.ring.push(body.ring.drift() * (before / bracing - 1.0)) }
}

// How many times harder a body has to push back, when it has lost this share of its area.
fn firming(lost: F64, allowed: F64) -> F64 {
  squeeze = max(lost / allowed, 1.0)
  squeeze * squeeze
}
