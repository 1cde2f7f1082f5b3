// Everything that changes during a show, and the tick that changes it.

import ./body { Body, Id, all_fit, are_same, have_every_outline, have_own_ids, total_area }
import ./closing
import ./contacts
import ./course
import ./cues { Influence, Playing }
import ./fusing
import ./holding { Aim }
import ./loads { Load }
import ./mending { is_being_crushed, mend }
import ./neighbors { Neighbor }
import ./pinching { Pinch }
import ./polygon { Point, zero }
import ./reforming
import ./resistance
import ./ring { Drive }
import ./score { Score, Tick }
import ./snapping
import ./splitting { Neck }
import ./stage { Stage }
import ./ticks { steps_per_tick, ticks_per_second }
import ./touches { Impact, Pair, Press, Touches }
import ./walls
import ./wholeness
import ./yielding

// A body takes a sixth of a second to halve its height. Any faster, and it shatters its neighbors.
const max_pose_change = 4.0 / F64(ticks_per_second)

// The share of a squash that a body gives up on each tick that it has no room for it.
const squash_easing = 0.05

pub type World {
  pub readonly bodies: List<Body>,
  next_id: Id,
  // Bodies from this id on were made in the last tick.
  first_newborn: Id,
  touches: Touches = Map(),
  // Those of the last second, oldest first, so that a caller that skips ticks doesn't miss any.
  pub readonly impacts: List<Impact> = [],
}

// Whether every index that it keeps is in range, and no id is used twice or will be.
pub spec fn World.is_sound(self, score: Score) -> Bool {
  all_fit(@bodies, score) and have_own_ids(@bodies) and every body in @bodies { body.id < @next_id }
}

// The world at beat 0 of a score that has been checked.
pub fn World.new(score: Score) -> World {
  proved require score.is_playable()
  claim result.is_sound(score) and have_every_outline(result.bodies, score)
  claim total_area(result.bodies) == score.outlines.sum(outline => outline.area())

  var bodies = List<Body>()
  for index, outline in score.outlines {
    bodies.push(Body.of_outline(outline, index, score.stage.spacing))
  }

  World { next_id: bodies.size, first_newborn: bodies.size, bodies }
}

spec fn World.can_play(self, score: Score, tick: Tick) -> Bool {
  score.is_playable() and @is_sound(score) and Tick.of(tick + 1) is not none
}

// Plays from `tick` to the next.
pub fn World.step(edit self, score: Score, tick: Tick) {
  proved require @can_play(score, tick)
  claim @is_sound(score)

  // **No jelly is made or lost.**
  claim total_area(@bodies) == total_area(old @bodies)

  // **No cue is lost.**
  claim if have_every_outline(old @bodies, score) { have_every_outline(@bodies, score) }

  // No contact is backdated: it was there on the last tick too, or it counts from this one.
  claim every pair, since in @touches { since == ((old @touches).get(pair) else tick + 1) }

  // Nothing is swallowed until some contact has lasted as long as some sticky material asks.
  claim if is_too_soon_to_fuse(score, @touches, tick + 1) { @bodies.size >= old @bodies.size }

  // **A pinch moves jelly aside.**
  claim @is_mended_from(old self, score, tick)

  // A snap comes first, so that nothing else in the tick sees where a body came from.
  playing = score.playing_at(tick)
  landed = snapping.land(edit @bodies, playing, @touches, score.stage)
  for edit body in @bodies { start_cues(edit body, playing, score) }

  earlier =
    @bodies.map(body => if body.has_been_pinched { some(body.ring.positions) } else { none })
  near = neighbors.find(@bodies, score.stage.width, score.stage.spacing, reach(score.stage))
  pressing = touches.fastest(move(edit @bodies, near, score, playing, @touches))

  now = tick + 1
  @impacts.retain(impact => impact.tick > now - ticks_per_second)
  for pair, press in pressing {
    // What a new body touches is new to it, but its parents were already leaning on that.
    if @touches.has(pair) or pair.youngest() >= @first_newborn { continue }

    // Nor has a body run into what a snap has put it beside.
    if pair.has_any(landed) { continue }
    if press.impact(now, score.stage.spacing) is some(impact) { @impacts.push(impact) }
  }

  @touches = touches.continued(@touches, pressing, now)
  for at, edit body in @bodies {
    invariant every index in 0..at {
      follows(@bodies[index], (old @bodies)[index], score, @touches, tick)
    }

    if earlier[at] is some(outline) { recover(edit body, outline, score, @touches, now) }
  }

  @first_newborn = @next_id
  @split_and_fuse(near, pressing, score, now)
  prove @is_mended_from(old self, score, tick)

  // This comes last, so that a held letter has its own points from the tick on which it fuses.
  reforming.reform(edit @bodies, playing, score)
}

spec fn is_too_soon_to_fuse(score: Score, touching: Touches, now: Int) -> Bool {
  every material in score.materials {
    material.fuses_with.is_empty()
      or every _, since in touching { now - since < material.fuse_ticks }
  }
}

// What mending promises of a whole tick. A pinch that has reached every body goes on covering them
// all, however they split and fuse.
pub spec fn World.is_mended_from(self, earlier: World, score: Score, tick: Tick) -> Bool {
  (every body in @bodies {
    is_newborn(body, earlier.next_id)
      or any before in earlier.bodies { follows(body, before, score, @touches, tick) }
  })
    and (if every before in earlier.bodies { has_been_pinched_by(before, score, tick) } {
      every body in @bodies { body.has_been_pinched }
    })
}

spec fn is_newborn(body: Body, first_id: Id) -> Bool {
  body.id >= first_id and (if body.has_been_pinched { wholeness.is_born_whole(body) })
}

// A body is mended from its first pinch on, and only another body's touch lets it off its size.
spec fn follows(body: Body, before: Body, score: Score, touching: Touches, tick: Tick) -> Bool {
  body.id == before.id
    and body.rest_area == before.rest_area
    and body.has_been_pinched == has_been_pinched_by(before, score, tick)
    and (if body.has_been_pinched {
      wholeness.stays_whole(before.ring.positions, body)
        and (if body.is_crushed { touches.has_touched_a_body(touching, body.id, tick + 1) })
    })
}

// Whether a pinch has reached a body by the end of this tick.
spec fn has_been_pinched_by(body: Body, score: Score, tick: Tick) -> Bool {
  body.has_been_pinched or any cue in score.cues {
    cue.action is :pinch(_) and score.tick_at(cue.beat) == tick and body.obeys(cue)
  }
}

// `step` as a function of the world, which is how claims refer to it.
pub fn World.stepped(self, score: Score, tick: Tick) -> World {
  proved require @can_play(score, tick)

  var next = self
  next.step(score, tick)
  next
}

// How far apart two points can be, and still make a contact.
fn reach(stage: Stage) -> F64 { contacts.reach * stage.spacing }

// Gives the neck of each body, if it has one.
fn find_necks(bodies: [Body], near: [Neighbor], score: Score) -> List<Neck?> {
  proved require all_fit(bodies, score) and neighbors.are_in(near, bodies)
  claim result.size == bodies.size
  claim every at, body in bodies {
    if result[at] is some(neck) { neck.is_on(body.ring.positions) }
  }

  stage = score.stage
  var necks = List<Neck?>(), end = 0
  for index, body in bodies {
    start = end
    while end < near.size and near[end].body == index { end += 1 }
    max_width = score.materials[body.material].neck_width
    if body.pinch is none and reforming.is_under_way(body) {
      // A shape that's halfway to a letter can have a neck that neither of them has.
      necks.push(none)
    } else if max_width <= reach(stage) {
      necks.push(splitting.find_neck(body, near[start..end], max_width, stage.spacing))
    } else {
      // Searching the whole stage this far would slow every body, so this one is searched alone.
      own = neighbors.find(bodies[index..=index], stage.width, stage.spacing, max_width)
      necks.push(splitting.find_neck(body, own, max_width, stage.spacing))
    }
  }

  necks
}

fn World.split_and_fuse(
  edit self,
  near: [Neighbor],
  pressing: Map<Pair, Press>,
  score: Score,
  now: Tick,
) {
  proved require @is_sound(score) and neighbors.are_in(near, @bodies)
  claim @is_sound(score)
  claim total_area(@bodies) == total_area(old @bodies)
  claim if have_every_outline(old @bodies, score) { have_every_outline(@bodies, score) }
  claim @is_remade_from(old self)
  claim if is_too_soon_to_fuse(score, @touches, now) { @bodies.size >= old @bodies.size }

  necks = find_necks(@bodies, near, score)
  for index, found in necks {
    invariant @bodies.size >= necks.size
      and every at in index..necks.size { identical(@bodies[at], (old @bodies)[at]) }

    if found is some(neck) { @split(index, neck, score) }
  }

  for pair, press in pressing {
    if @find_fusion(pair, score, now) is some((a, b)) { @fuse(a, b, press.position, score, now) }
  }
}

// Each body is either new, or just as it was.
spec fn World.is_remade_from(self, earlier: World) -> Bool {
  @next_id >= earlier.next_id
    and (every body in @bodies {
      is_newborn(body, earlier.next_id) or any before in earlier.bodies { identical(body, before) }
    })
    and (if every before in earlier.bodies { before.has_been_pinched } {
      every body in @bodies { body.has_been_pinched }
    })
}

// The other bodies keep their indexes.
fn World.split(edit self, index: Size, neck: Neck, score: Score) {
  proved require @is_sound(score)
  proved require index < @bodies.size and neck.is_on(@bodies[index].ring.positions)
  claim @is_sound(score)
  claim total_area(@bodies) == total_area(old @bodies)
  claim if have_every_outline(old @bodies, score) { have_every_outline(@bodies, score) }
  claim @is_remade_from(old self)

  next_id = @next_id.checked_add(2) else panic("no show lasts long enough to use up the ids")
  (first, second) = splitting.split(@bodies[index], neck, @next_id, score.stage) else return
  @bodies[index] = first
  @bodies.push(second)
  @next_id = next_id
}

spec fn World.can_fuse(self, a: Size, b: Size, score: Score, now: Tick) -> Bool {
  a != b
    and a < @bodies.size
    and b < @bodies.size
    and fusing.is_allowed(@bodies[a], @bodies[b], score.materials, @touches, now)
}

// The indexes of a pair's bodies, if they're ready to fuse. One may have just split or fused.
fn World.find_fusion(self, pair: Pair, score: Score, now: Tick) -> (Size, Size)? {
  proved require @is_sound(score)
  claim if result is some((a, b)) { @can_fuse(a, b, score, now) }

  :body(other) = pair.against else return none
  a = try @bodies.find_where(body => body.id == pair.body)
  b = try @bodies.find_where(body => body.id == other)
  ticks = now - try @touches.get(pair)

  // A pinch grips points of one ring, so it has to finish first.
  if @bodies[a].pinch is not none or @bodies[b].pinch is not none { return none }
  if not fusing.may_fuse(score.materials, @bodies[a].material, @bodies[b].material, ticks) {
    return none
  }

  (a, b)
}

fn World.fuse(edit self, a: Size, b: Size, site: Point, score: Score, now: Tick) {
  // **Bodies fuse only when they may.** Nothing else joins two bodies.
  proved require @can_fuse(a, b, score, now)
  proved require @is_sound(score)
  claim @is_sound(score)
  claim total_area(@bodies) == total_area(old @bodies)
  claim if have_every_outline(old @bodies, score) { have_every_outline(@bodies, score) }
  claim @is_remade_from(old self)

  (materials, stage) = (score.materials[..], score.stage)
  fused = fusing.fuse(@bodies[a], @bodies[b], @bodies, site, @next_id, materials, stage) else return
  @bodies[a] = fused
  @bodies.remove(b)
  @next_id += 1
}

// Carries out the cues that only act as they start.
fn start_cues(edit body: Body, playing: [Playing], score: Score) {
  proved require body.fits(score)
  proved require every one in playing {
    if one.cue.action is :become(material) { 0 <= material < score.materials.size }
  }

  claim body.fits(score)
  claim body.has_been_pinched
    == (old body.has_been_pinched or any one in playing {
      one.elapsed <= 0 and one.cue.action is :pinch(_) and (old body).obeys(one.cue)
    })

  for one in playing {
    if one.elapsed > 0 or not body.obeys(one.cue) { continue }
    match one.cue.action {
      :become(material) => body.material = material
      :pinch(axis) => {
        (neck_width, spacing) = (score.materials[body.material].neck_width, score.stage.spacing)
        body.pinch = Pinch.new(body.ring.positions, axis, one.ticks, neck_width, spacing)
        body.has_been_pinched = true
      }
      :squash(_) | :inflate(_) | :push(_) | :pull(_) | :hold(_) => {}
    }
  }
}

// Puts a body in the pose that the cues ask for, and works out what acts on it.
fn direct(edit body: Body, score: Score, playing: [Playing], aim: Aim?) -> Drive {
  proved require body.fits(score)
  claim body.is_same(old body)

  center = polygon.mean(body.ring.positions)
  var influence = Influence { acceleration: score.stage.gravity }
  if aim is some(held) {
    // A hold bears all of a body's weight, so it doesn't sag.
    influence.acceleration = zero
    holding.carry(edit body, body.cuts.leaned(held.goal), score.stage.spacing)
  }

  for one in playing {
    if body.obeys(one.cue) { influence.add(one, center) }
  }

  (material, last_pose) = (score.materials[body.material], body.pose)
  var wanted = influence.pose.limited()

  // Solid jelly matters more than a cue's full strength.
  if body.load.leaves_no_room(body) {
    wanted.squash = last_pose.squash * (1.0 - squash_easing)
    body.pinch = body.pinch?.stalled()
  }

  if body.is_yielding {
    wanted = yielding.allowed_pose(edit body, wanted, aim is not none)
  }

  body.pinch = body.pinch?.next()
  body.pose = last_pose.toward(wanted, max_pose_change)

  acceleration = resistance.acceleration(body, influence.acceleration)
  spacing = score.stage.spacing
  Drive.new(material, body.rest_area, last_pose, body.pose, acceleration, body.load, spacing)
}

// Moves the bodies for a tick, and returns where they touched.
fn move(
  edit bodies: [Body],
  near: [Neighbor],
  score: Score,
  playing: [Playing],
  touching: Touches,
) -> List<Press> {
  proved require all_fit(bodies, score) and have_own_ids(bodies) and neighbors.are_in(near, bodies)
  claim are_same(bodies, old bodies)

  (stage, last_loads) = (score.stage, bodies.map(body => body.load))
  aims = holding.aims(bodies, playing)
  closing.close_up(edit bodies, aims, touching, stage)

  var drives = List<Drive>()
  for at, edit body in bodies {
    drives.push(direct(edit body, score, playing, aims[at]))
    body.load = Load {}
  }

  has_weight = loads.gives_weight(stage, playing)
  var watched = contacts.find(bodies, near), presses = List<Press>()
  for _ in 0..steps_per_tick {
    for at, edit body in bodies {
      body.ring.step(drives[at])
      resistance.firm_up_and_brace(edit body, last_loads[at], has_weight)
      if body.pinch is some(pinch) { pinch.squeeze(edit body.ring, stage.spacing) }
    }

    contacts.resolve(edit bodies, edit watched, score.materials, stage.spacing)
    for edit body in bodies {
      walls.confine(edit body, stage, score.materials[body.material].friction, edit presses)
    }
  }

  presses + contacts.presses(bodies, watched)
}

// Looks after a pinched body that has just moved from the outline `earlier`.
fn recover(edit body: Body, earlier: List<Point>, score: Score, touching: Touches, now: Tick) {
  proved require score.is_playable() and body.fits(score) and earlier.size == body.ring.size()
  claim body.is_same(old body)
  claim wholeness.stays_whole(earlier, body)

  // Only a body that another is touching is let off its size. To be crushed in the first place, it
  // has to be past its pinch, have weight, and have been leaned on for a quarter of a second.
  claim if body.is_crushed { touches.has_touched_a_body(touching, body.id, now) }
  claim if body.is_crushed and not old body.is_crushed {
    old body.pinch is none
      and loads.gives_weight(score.stage, score.playing_at(now))
      and touches.has_touched_a_body(touching, body.id, now - 30)
  }

  body.is_crushed = is_being_crushed(body, score, touching, now)
  course.keep(edit body, earlier, score.stage, (edit moved) => mend(edit moved, earlier, score))
}
