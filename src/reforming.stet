// Gives a letter its shape back, once all its pieces have fused and it's held.

import ./body { Body, all_fit, unposed }
import ./cues { Playing }
import ./holding
import ./placement
import ./polygon { Point }
import ./ring { Ring }
import ./score { Score }
import ./ticks { ticks_per_second }
import ./trace { Trace }
import ./wholeness

// How many ticks it takes a resting shape to change, if it has room, and for the body to follow.
const changing_ticks = ticks_per_second * 3 / 4
const reforming_ticks = ticks_per_second * 5 / 4

// How many ways are tried of matching a ring's points with an outline's.
const max_matchings = 128

// How much it counts in a match that jelly goes back to where it was drawn. Without this, a box
// might take its shape upside down, and then have to be turned over.
const origin_weight = 0.25

type Progress = Int where 0 <= it < reforming_ticks

// The shape that a body rests in. One that's returning has had room for this many ticks so far.
pub type Form = drawn | remade | returning(Progress)

// Whether a body is on its way back to a letter, and has room to go on.
pub fn is_under_way(body: Body) -> Bool {
  body.form is :returning(_) and not body.load.leaves_no_room(body)
}

// **Only a letter's own jelly takes its shape.** A body has all of an outline's, and no other.
spec fn has_exactly(bodies: [Body], index: Int, source: Int, score: Score) -> Bool {
  0 <= index < bodies.size
    and 0 <= source < score.outlines.size
    and bodies[index].rest_area == score.outlines[source].area()
    and (every outline: Int { bodies[index].has_part_of(outline) == (outline == source) })
    and every at, other in bodies { at == index or not other.has_part_of(source) }
}

// It's the same body, and if its outline has been respread, that's whole.
pub spec fn is_kept(body: Body, before: Body) -> Bool {
  body.id == before.id
    and body.rest_area == before.rest_area
    and body.outlines == before.outlines
    and body.has_been_pinched == before.has_been_pinched
    and body.is_crushed == before.is_crushed
    and identical(body.pose, before.pose)
    and (identical(body.ring.positions, before.ring.positions) or wholeness.is_born_whole(body))
}

// Starts the bodies that are ready on their way back, and takes the others a tick further.
pub fn reform(edit bodies: [Body], playing: [Playing], score: Score) {
  proved require score.is_playable() and all_fit(bodies, score)
  claim all_fit(bodies, score) and bodies.size == old bodies.size
  claim every at, body in bodies { is_kept(body, (old bodies)[at]) }
  claim every at, before in old bodies {
    if holding.is_snapping(before, playing) { bodies[at].ring.size() == before.ring.size() }
  }

  for at in 0..bodies.size {
    body = bodies[at]
    match body.form {
      :drawn => {}
      :returning(ticks) => if is_under_way(body) { advance(edit bodies[at], ticks) }
      :remade => {
        // A pinch grips points of the ring, so it has to finish first.
        if body.pinch is not none or not holding.is_held(body, playing) { continue }

        // Taking a shape back changes a body's number of points, which a snap mustn't.
        if holding.is_snapping(body, playing) { continue }
        if whole_outline(bodies, at, score) is some(source) {
          begin(edit bodies, at, source, score)
        }
      }
    }
  }
}

// The outline whose jelly a body has, if it has all of that and no other.
fn whole_outline(bodies: [Body], index: Size, score: Score) -> Size? {
  proved require all_fit(bodies, score) and index < bodies.size
  claim if result is some(source) { has_exactly(bodies, index, source, score) }

  body = bodies[index]
  [source] = body.outlines else return none
  if body.rest_area != score.outlines[source].area() { return none }
  for at, other in bodies {
    if at != index and other.has_part_of(source) { return none }
  }

  source
}

// Gives a body the points that its outline began with, spread around the shape that it has now. It
// does nothing if that would be tangled or the wrong size.
fn begin(edit bodies: [Body], index: Size, source: Size, score: Score) {
  // Nothing else starts a body on its way back.
  proved require has_exactly(bodies, index, source, score)
  proved require score.is_playable() and all_fit(bodies, score) and bodies[index].pinch is none
  claim all_fit(bodies, score) and bodies.size == old bodies.size
  claim is_kept(bodies[index], (old bodies)[index])
  claim every at, body in bodies { at == index or identical(body, (old bodies)[at]) }

  edit body = bodies[index]
  drawn = score.outlines[source].trace(source, score.stage.spacing)
  even = respread(body.ring, drawn.positions.size, score.stage.spacing) else return
  memory = unposed(even.positions, body.pose)
  start = best_start(memory, even, drawn)

  (positions, motions) = (starting_at(even.positions, start), starting_at(even.motions, start))
  if not wholeness.is_untangled(positions) { return }
  if body.pose.swell == 0.0 and not wholeness.is_sized(positions, body.rest_area) { return }

  shape = starting_at(memory, start)
  upright = placement.fit(shape, drawn.positions).apply_to(shape)
  body.ring = Ring.new(Trace { ..drawn, positions, motions }, upright, body.rest_area)
  body.form = :returning(0)
}

// Respreading can cross the sides of a crack, and then that's tidied away first.
fn respread(ring: Ring, count: Size, spacing: F64) -> Trace? {
  claim if result is some(even) { even.positions.size == count }

  trace = ring.trace(ring.points_from(none))
  var even = trace.spread(count)
  if not wholeness.is_untangled(even.positions) { even = (try trace.tidied(spacing)).spread(count) }
  if even.positions.size == count { even } else { none }
}

fn starting_at(ring: [Point], start: Size) -> List<Point> {
  require start <= ring.size
  claim result.size == ring.size

  ring[start..] + ring[..start]
}

// Which point of a trace, whose shape is `memory`, should become the first that was drawn.
fn best_start(memory: [Point], even: Trace, drawn: Trace) -> Size {
  proved require memory.size == even.positions.size == drawn.positions.size
  claim result <= memory.size

  offsets = even.origins.map(origin => origin.offset)
  var best: Size = 0, least = F64.infinity()
  for start in 0..memory.size by memory.size / max_matchings + 1 {
    (from, came_from) = (starting_at(memory, start), starting_at(offsets, start))
    upright = placement.fit(from, drawn.positions)
    var error = 0.0
    for at, point in drawn.positions {
      error += (upright.apply(from[at]) - point).length_squared()
      error += (came_from[at] - drawn.origins[at].offset).length_squared() * origin_weight
    }

    if error < least { (best, least) = (start, error) }
  }

  best
}

// Takes a resting shape a tick nearer to where its points were drawn. It starts and ends gently.
fn advance(edit body: Body, ticks: Progress) {
  claim body.is_same(old body) and is_kept(body, old body)

  if ticks < changing_ticks {
    share = 1.0 - share_left(ticks + 1) / share_left(ticks)
    (resting, origins) = (body.ring.resting_points(), body.ring.origins)
    memory = List.filled_by(resting.size, at => resting[at].mix(origins[at].offset, share))

    // Two shapes that are nothing alike may have no area between them, and then it skips that part.
    if polygon.signed_area(memory) > 0.0 { body.ring.remember(memory, body.rest_area) }
  }

  body.form = if ticks + 1 < reforming_ticks { :returning(ticks + 1) } else { :drawn }
}

fn share_left(ticks: Int) -> F64 {
  done = F64(ticks) / F64(changing_ticks)
  1.0 - done * done * (3.0 - 2.0 * done)
}
