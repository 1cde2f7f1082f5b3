// Plays scores, and reads what they show.

import ../score { Score }
import ../world { World }

pub fn played(score: Score, ticks: Int) -> World {
  var world = World.new(score)
  for tick in 0..ticks { world.step(score, tick) }
  world
}
