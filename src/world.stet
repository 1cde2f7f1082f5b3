// Everything that changes during a show, and the tick that changes it.

import ./body { Body, total_area }
import ./contacts
import ./cues { Influence, Playing }
import ./neighbors
import ./polygon
import ./ring { Drive }
import ./score { Score, Tick }
import ./ticks { steps_per_tick }
import ./walls

pub type World { pub readonly bodies: List<Body> }

// The world at beat 0 of a score that has been checked.
pub fn World.new(score: Score) -> World {
  claim total_area(result.bodies) == score.outlines.sum(outline => outline.area())

  var bodies = List<Body>()
  for index, outline in score.outlines {
    bodies.push(Body.of_outline(outline, index, score.stage.spacing))
  }

  World { bodies }
}

// Plays from `tick` to the next.
pub fn World.step(edit self, score: Score, tick: Tick) {
  claim total_area(@bodies) == total_area(old @bodies)

  playing = score.playing_at(tick)
  for edit body in @bodies { start_cues(edit body, playing) }
  move(edit @bodies, score, playing)
}

// `step` as a function of the world, which is how claims refer to it.
pub fn World.stepped(self, score: Score, tick: Tick) -> World {
  var next = self
  next.step(score, tick)
  next
}

// Carries out the cues that only act as they start.
fn start_cues(edit body: Body, playing: [Playing]) {
  for one in playing {
    if one.elapsed > 0 or not body.obeys(one.cue) { continue }
    if one.cue.action is :become(material) { body.material = material }
  }
}

fn drive_for(body: Body, score: Score, playing: [Playing]) -> Drive {
  center = polygon.mean(body.ring.positions)
  var influence = Influence { acceleration: score.stage.gravity }
  for one in playing {
    if body.obeys(one.cue) { influence.add(one, center) }
  }

  material = score.materials[body.material]
  pose = influence.pose.limited()
  Drive.new(material, body.rest_area, pose, influence.acceleration, score.stage.spacing)
}

fn move(edit bodies: [Body], score: Score, playing: [Playing]) {
  stage = score.stage
  drives = bodies.map(body => drive_for(body, score, playing))
  near = neighbors.find(bodies, stage.width, stage.spacing, contacts.reach * stage.spacing)
  var watched = contacts.find(bodies, near)
  for _ in 0..steps_per_tick {
    for at, edit body in bodies { body.ring.step(drives[at]) }
    contacts.resolve(edit bodies, edit watched, score.materials, stage.spacing)
    for edit body in bodies {
      walls.confine(edit body.ring, stage, score.materials[body.material].friction)
    }
  }
}
