// Soft outlines that wobble, split and fuse in time with music.

// A panic would end the demo, so every index and every sum is proved to be in range.
must only panic explicitly

import ./src/body { Id, have_every_outline, total_area }
import ./src/polygon { Point }
import ./src/score { BadScore, Score, Tick }
import ./src/touches { Impact }
import ./src/wholeness
import ./src/world { World }

// A body, as it's drawn.
pub data Blob {
  id: Id,
  // An index into the score's materials.
  material: Int,
  // The area that it encloses at rest, in whole units.
  rest_area: Int,
  // Its outline, clockwise on a screen.
  points: List<Point>,
  // For each point, the index of the score's outline that it came from.
  sources: List<Size>,
}

// Why a show can't go to a beat: it's negative, past the last tick, or not a number.
pub type BadBeat = outside_show

// The world that you get by playing a score from its start, one tick at a time.
spec fn played(score: Score, ticks: Tick) -> World {
  require score.is_playable()

  if ticks <= 0 { return World.new(score) }
  world = played(score, ticks - 1)

  // It's always sound, as Show claims, but a spec has to be defined without knowing that.
  if world.is_sound(score) { world.stepped(score, ticks - 1) } else { world }
}

spec fn supplied_area(score: Score) -> Int { score.outlines.sum(outline => outline.area()) }

// Whether a cue that pinches every body has shown by this tick.
spec fn has_pinched_all(score: Score, tick: Int) -> Bool {
  any cue in score.cues {
    cue.action is :pinch(_)
      and cue.outline is none
      and score.tick_at(cue.beat) is some(start)
      and start < tick
  }
}

spec fn are_all_pinched_if_due(world: World, score: Score, tick: Int) -> Bool {
  if has_pinched_all(score, tick) {
    every body in world.bodies { body.has_been_pinched }
  }
}

spec fn are_untangled(blobs: [Blob]) -> Bool {
  every blob in blobs { wholeness.is_untangled(blob.points) }
}

// A score that's being played.
pub type Show {
  score: Score,
  last_tick: Tick,
  tick: Tick,
  world: World,
  save_every: Int,
  saved: List<World>,
} where save_every >= 1, saved.size >= 1
  // Every index into the score, or into a ring, is in range, and each body has its own id.
  claim @score.is_playable() and @world.is_sound(@score)
  claim every moment in @saved { moment.is_sound(@score) }
  // **Seeking is the same as playing.** Whatever calls led to this tick, the world is the same.
  claim identical(@world, played(@score, @tick))
  claim (@saved.size - 1) * @save_every <= @last_tick
  claim every at, moment in @saved { identical(moment, played(@score, at * @save_every)) }
  claim @score.tick_at(@score.beats) == @last_tick and @tick <= @last_tick
  // **No jelly is made or lost.**
  claim total_area(@world.bodies) == supplied_area(@score)
  claim every moment in @saved { total_area(moment.bodies) == supplied_area(@score) }
  // **No cue is lost.** However bodies split and fuse, each outline has one for its cues to act on.
  claim have_every_outline(@world.bodies, @score)
  claim every moment in @saved { have_every_outline(moment.bodies, @score) }
  claim are_all_pinched_if_due(@world, @score, @tick)
  claim every at, moment in @saved { are_all_pinched_if_due(moment, @score, at * @save_every) }
  claim every method { identical(@score, old @score) }

// Begins a show at beat 0, with its own copy of the score. As it plays, it saves a moment every
// `save_every` ticks. Saving more often makes seeking quicker, and takes more memory.
export fn Show.new(score: Score, save_every: Int) -> Show fails BadScore {
  claim if succeeds { identical(result.score, score) and result.tick == 0 }

  score.check()
  last_tick = score.tick_at(score.beats) else fail :timing
  if save_every < 1 { fail :timing }
  world = World.new(score)
  Show { score, last_tick, tick: 0, world, save_every, saved: [world] }
}

// Plays one tick. At the end of the show, it does nothing and returns false.
export fn Show.step(edit self) -> Bool {
  claim result == (old @tick < @last_tick)
  claim @tick == old @tick + Int(result)

  // **A pinch moves jelly aside.** The first claim is about each pinched body. The second is what
  // follows from it for a pinch of them all, in just the terms that a caller has.
  claim if result { @world.is_mended_from(old @world, @score, old @tick) }
  claim if has_pinched_all(@score, @tick) and are_untangled((old self).blobs()) {
    are_untangled(@blobs())
  }

  if @tick >= @last_tick { return false }
  @world.step(@score, @tick)
  @tick += 1
  if @tick % @save_every == 0 and @tick / @save_every == @saved.size { @saved.push(@world) }
  true
}

// Goes to the tick that's nearest to a beat, forward or back. It replays from the last saved moment
// before that, or from the present if that's closer, so it can be called for every frame.
export fn Show.seek(edit self, beat: F64) fails BadBeat {
  claim succeeds == (@score.tick_at(beat) is some(tick) and tick <= @last_tick)
  claim if succeeds { @score.tick_at(beat) == @tick } else { identical(self, old self) }

  target = @score.tick_at(beat) else fail :outside_show
  if target > @last_tick { fail :outside_show }

  nearest = min(target / @save_every, @saved.size - 1)
  if not nearest * @save_every <= @tick <= target {
    @world = @saved[nearest]
    @tick = nearest * @save_every
  }

  while @tick < target { _ = @step() }
}

// Two shows of one score have exactly the same outlines and impacts at a tick, however each of them
// got there, and however often they save.
pub proof fn seeking_equals_playing(a: Show, b: Show, since: Int) {
  require identical(a.score, b.score), a.tick() == b.tick()

  claim identical(a.blobs(), b.blobs())
  claim identical(a.impacts(since), b.impacts(since))
}

// How many ticks the show is from its start.
export fn Show.tick(self) -> Int { @tick }

// The bodies as they are now.
export fn Show.blobs(self) -> List<Blob> {
  claim result.sum(blob => blob.rest_area) == supplied_area(@score)

  // What's claimed of the bodies is true of what the caller draws.
  claim result.size == @world.bodies.size
  claim every at, body in @world.bodies {
    result[at].id == body.id
      and result[at].material == body.material
      and result[at].rest_area == body.rest_area
      and identical(result[at].points, body.ring.positions)
  }

  @world.bodies.map(body => Blob {
    id: body.id,
    material: body.material,
    rest_area: body.rest_area,
    points: body.ring.positions,
    sources: body.ring.sources,
  })
}

// The impacts after the tick `since`, oldest first, going back at most a second. To get each one
// once, pass the tick of the previous frame.
export fn Show.impacts(self, since: Int) -> List<Impact> {
  @world.impacts.filter(impact => impact.tick > since)
}
