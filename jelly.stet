// Soft outlines that wobble, split and fuse in time with music.

import ./src/body { Id }
import ./src/polygon { Point }
import ./src/score { BadScore, Score, Tick }
import ./src/world { World }

// A body, as it's drawn.
pub data Blob {
  id: Id,
  // An index into the score's materials.
  material: Int,
  // The area that it encloses at rest, in whole units.
  rest_area: Int,
  // Its outline, clockwise on a screen.
  points: List<Point>,
  // For each point, the index of the score's outline that it came from.
  sources: List<Size>,
}

// A score that's being played.
pub type Show { score: Score, last_tick: Tick, tick: Tick, world: World }

// Begins a show at beat 0. It keeps its own copy of the score.
export fn Show.new(score: Score) -> Show fails BadScore {
  score.check()
  last_tick = score.tick_at(score.beats) else fail :timing
  Show { score, last_tick, tick: 0, world: World.new(score) }
}

// Plays one tick. At the end of the show, it does nothing and returns false.
export fn Show.step(edit self) -> Bool {
  if @tick >= @last_tick { return false }
  @world.step(@score)
  @tick += 1
  true
}

// How many ticks the show is from its start.
export fn Show.tick(self) -> Int { @tick }

// The bodies as they are now.
export fn Show.blobs(self) -> List<Blob> {
  @world.bodies.map(body => Blob {
    id: body.id,
    material: body.material,
    rest_area: body.rest_area,
    points: body.ring.positions,
    sources: body.ring.sources,
  })
}
