// Finds room for bodies that skip their trip. Contacts only keep surfaces apart as they meet, so
// they couldn't free a body that was put deep inside another.

import math { tau }
import ./contacts
import ./polygon { Point, zero }
import ./stage { Stage, moved_on_stage }

// An outline that's over this many spacings deep in another is too deep for contacts to free.
const max_depth = 0.75

// Outlines are eased apart for at most this many rounds, or until none has to move over `at_ease`
// spacings.
const easing_rounds = 32
const at_ease = 0.05

// A search for room tries this many directions on each circle. The next is a spacing wider, or this
// share if that's more, so that a large stage costs little.
const directions = 16
const widening = 1.0 / 16.0

// An outline that shares its spot with this many others is in a crowd. Making room in a crowd takes
// time by the square of its size, so it's only done if no more than `max_crowded` are in one.
const crowding_others = 3
const max_crowded = 32

// The way that outlines part if they have much the same middle.
const sideways = Point { x: 1.0, y: 0.0 }

// An outline, and the corners of the box around it.
pub type Spot { pub readonly points: List<Point>, low: Point, high: Point } where points.size >= 1

pub fn Spot.new(take points: List<Point>) -> Spot {
  require points.size >= 1
  claim result.points.size == old points.size

  var low = points[0], high = points[0]
  for point in points { (low, high) = (low.min(point), high.max(point)) }
  Spot { points, low, high }
}

fn Spot.moved(self, by: Point, stage: Stage) -> Spot {
  Spot.new(moved_on_stage(@points, by, stage))
}

// The way to the same outline in another spot.
pub fn Spot.way_to(self, moved: Spot) -> Point { moved.low - @low }

// Whether its box comes within `margin` of another.
fn Spot.is_near(self, low: Point, high: Point, margin: F64) -> Bool {
  max(max(low.x - @high.x, @low.x - high.x), max(low.y - @high.y, @low.y - high.y)) <= margin
}

// Whether either of two outlines is too deep in the other.
pub fn Spot.clashes_with(self, other: Spot, spacing: F64) -> Bool {
  @overlaps(other, max_depth * spacing)
}

pub fn Spot.overlaps(self, other: Spot, depth: F64) -> Bool {
  @is_near(other.low, other.high, 0.0) and (@is_in(other, depth) or other.is_in(self, depth))
}

// This looks just under the surface, since outlines that coincide have no point inside each other.
fn Spot.is_in(self, other: Spot, depth: F64) -> Bool {
  for at, point in @points {
    if not other.is_near(point, point, 0.0) { continue }
    under = point - contacts.facing(@points, at) * depth
    if polygon.winding(other.points, under) != 0 { return true }
  }

  false
}

// A step that takes it toward resting against another. It's zero if they're that far apart.
fn Spot.way_out_of(self, other: Spot, spacing: F64) -> Point {
  if not @is_near(other.low, other.high, spacing) { return zero }

  // Deep inside, the nearest surface may be on the far side.
  if @clashes_with(other, spacing) {
    away = polygon.mean(@points) - polygon.mean(other.points)
    is_centered = away.length() <= at_ease * spacing
    return (if is_centered { sideways } else { away.normalize_or_zero() }) * spacing
  }

  // This is a mean in which the deepest points count most.
  var sum = zero, weight = 0.0
  for way in @ways_out_of(other, spacing) + other.ways_out_of(self, spacing).map(way => -way) {
    sum += way * way.length_squared()
    weight += way.length_squared()
  }

  if weight > 0.0 { sum / weight } else { zero }
}

fn Spot.ways_out_of(self, other: Spot, spacing: F64) -> List<Point> {
  near = @points.filter(point => other.is_near(point, point, spacing))
  near.map(point => contacts.way_out(other.points, point, spacing))
}

// Moves outlines off each other, and off those that stay. As when they're pressed together, the
// smaller of two moves further.
fn ease_apart(edit spots: [Spot], staying: [Spot], stage: Stage) {
  areas = spots.map(spot => max(polygon.signed_area(spot.points), 1.0))
  for _ in 0..easing_rounds {
    var is_done = true
    for at in 0..spots.size {
      for earlier in 0..at {
        way = spots[at].way_out_of(spots[earlier], stage.spacing)
        if way.length() <= at_ease * stage.spacing { continue }
        share = areas[earlier] / (areas[at] + areas[earlier])
        spots[at] = spots[at].moved(way * share, stage)
        spots[earlier] = spots[earlier].moved(way * (share - 1.0), stage)
        is_done = false
      }

      for other in staying {
        way = spots[at].way_out_of(other, stage.spacing)
        if way.length() <= at_ease * stage.spacing { continue }
        spots[at] = spots[at].moved(way, stage)
        is_done = false
      }
    }

    if is_done { return }
  }
}

fn Spot.has_room(self, taken: [Spot], spacing: F64) -> Bool {
  not taken.any(other => @clashes_with(other, spacing))
}

// Looks for room in ever wider circles, and rests it against whatever is nearest there.
fn Spot.find_room(self, taken: [Spot], stage: Stage) -> Spot? {
  var radius = stage.spacing
  while radius < stage.width + stage.height {
    around = List.filled_by(directions, at => {
      radians = tau * F64(at) / F64(directions)
      @moved(Point { x: radians.cos(), y: radians.sin() } * radius, stage)
    })

    roomy = around.filter(spot => spot.has_room(taken, stage.spacing))
    if roomy.min_by(spot => spot.crowding(taken, stage.spacing)) is some(best) {
      var eased = [best]
      ease_apart(edit eased, taken, stage)
      return if eased[0].has_room(taken, stage.spacing) { eased[0] } else { best }
    }

    radius += max(stage.spacing, radius * widening)
  }

  none
}

fn Spot.crowding(self, taken: [Spot], spacing: F64) -> F64 {
  var sum = 0.0
  for other in taken { sum += @way_out_of(other, spacing).length() }
  sum
}

// Gives a spot to each outline that gets room just by being eased off the others. One that doesn't
// is left out from the start, so that it can't crowd the rest out of their places.
pub fn settle(wanted: [Spot], staying: [Spot], stage: Stage) -> List<Spot?> {
  claim result.size == wanted.size

  var settling =
    List.filled_by(wanted.size, at => at).filter(at => wanted[at].has_room(staying, stage.spacing))

  loop {
    var spots = settling.map(at => wanted[at])
    ease_apart(edit spots, staying, stage)

    var settled = List<Spot?>.filled(wanted.size, none), taken = copy staying
    for at, spot in spots {
      if not spot.has_room(taken, stage.spacing) { continue }
      settled[settling[at]] = spot
      taken.push(spot)
    }

    settling.retain(at => settled[at] is not none)
    if settling.size == spots.size { return settled }
  }
}

// Searches further for each of the `wanted` outlines that no spot has been `found` for.
pub fn search(edit found: [Spot?], wanted: [Spot], staying: [Spot], stage: Stage) {
  proved require found.size == wanted.size

  var taken = staying + found.filter_map(spot => spot)
  for at, edit spot in found {
    if spot is not none { continue }
    spot = wanted[at].find_room(taken, stage)
    if spot is some(roomy) { taken.push(roomy) }
  }
}

// The indexes of the places that are in crowds, if it would take too long to make room for them.
// Two share a spot if each one's box has the middle of the other's in it.
pub fn find_overcrowded(places: [Spot]) -> List<Int> {
  claim every at in result { 0 <= at < places.size }

  // Each shares its spot with itself too.
  crowded = List.filled_by(places.size, at => at).filter(at => {
    one = places[at]
    places.count(other => one.has_middle_of(other) and other.has_middle_of(one)) > crowding_others
  })

  if crowded.size > max_crowded { crowded } else { [] }
}

fn Spot.has_middle_of(self, other: Spot) -> Bool {
  middle = other.low.mix(other.high, 0.5)
  @is_near(middle, middle, 0.0)
}
