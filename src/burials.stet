// Keeps track of an outline's jelly once it's inside a lump, where the ring's points can't show it.

import ./body { Body }
import ./placement { Placement }
import ./polygon { Point }

// Any fewer of an outline's points don't say which way it's turned.
const fewest_points = 8

pub data Burial {
  outline: Size,
  // The center of the outline as it was drawn.
  center: Point,
  // Takes the body's resting shape to where the outline's jelly is upright, around the origin.
  placement: Placement,
}

// The burials of a body that has just been made from `parent`, with or without another.
pub fn inherited(parent: Body, made: Body) -> List<Burial> {
  var counts = Map<Size, Int>()
  for source in made.ring.sources {
    counts[source] = min((counts.get(source) else 0) + 1, fewest_points)
  }

  to_stage = placement.fit(made.ring.resting_points(), made.ring.positions)
  to_parent = to_stage.then(placement.fit(parent.ring.positions, parent.ring.resting_points()))
  parent.outlines.filter_map(outline => {
    if counts.get(outline) == fewest_points or not made.has_part_of(outline) { return none }
    if parent.burials.first_where(burial => burial.outline == outline) is some(earlier) {
      return Burial { ..earlier, placement: to_parent.then(earlier.placement) }
    }

    trace = parent.ring.trace(parent.ring.points_from(outline))
    upright = placement.fit(trace.positions, trace.origins.map(origin => origin.offset))
    Burial {
      outline,
      center: (try trace.origins.first()).center,
      placement: to_stage.then(upright),
    }
  })
}
