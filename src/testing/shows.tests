// Plays scores, and reads what they show.

import ../../jelly { Show }
import ../polygon { Point }
import ../score { Score }
import ../ticks { ticks_per_second }
import ../world { World }

// The world after some ticks, for a test that looks inside it.
pub fn played(score: Score, ticks: Int) -> World {
  var world = World.new(score)
  for tick in 0..ticks { world.step(score, tick) }
  world
}

pub fn show_at(score: Score, tick: Int) -> Show {
  var show = Show.new(score, 1000)
  for _ in 0..tick { expect show.step() }
  show
}

pub fn first_outline(show: Show) -> List<Point> { show.blobs()[0].points }

// Plays a second, and returns the greatest speed of any point of the first body.
pub fn top_speed(edit show: Show) -> F64 {
  var fastest = 0.0
  for _ in 0..ticks_per_second {
    before = first_outline(show)
    expect show.step()
    for at, now in first_outline(show) { fastest = max(fastest, (now - before[at]).length()) }
  }

  fastest * F64(ticks_per_second)
}

// Expects the first body to be still for some seconds on end, within the show's first minute.
pub fn expect_to_settle(edit show: Show, seconds: Int) {
  var still_seconds = 0
  while still_seconds < seconds {
    expect show.tick() < 60 * ticks_per_second
    still_seconds = if top_speed(edit show) <= 6.0 { still_seconds + 1 } else { 0 }
  }
}
