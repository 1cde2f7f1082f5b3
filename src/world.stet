// Everything that changes during a show, and the tick that changes it.

import ./body { Body, total_area }
import ./contacts
import ./neighbors
import ./pose { Pose }
import ./ring { Drive }
import ./score { Score }
import ./ticks { steps_per_tick }
import ./walls

pub type World { pub readonly bodies: List<Body> }

// The world at beat 0 of a score that has been checked.
pub fn World.new(score: Score) -> World {
  claim total_area(result.bodies) == score.outlines.sum(outline => outline.area())

  var bodies = List<Body>()
  for index, outline in score.outlines {
    bodies.push(Body.of_outline(outline, index, score.stage.spacing))
  }

  World { bodies }
}

pub fn World.step(edit self, score: Score) {
  claim total_area(@bodies) == total_area(old @bodies)

  move(edit @bodies, score)
}

// `step` as a function of the world, which is how claims refer to it.
pub fn World.stepped(self, score: Score) -> World {
  var next = self
  next.step(score)
  next
}

fn move(edit bodies: [Body], score: Score) {
  stage = score.stage
  drives = bodies.map(body => {
    Drive.new(score.materials[body.material], body.rest_area, Pose {}, stage.gravity, stage.spacing)
  })

  near = neighbors.find(bodies, stage.width, stage.spacing, contacts.reach * stage.spacing)
  var watched = contacts.find(bodies, near)
  for _ in 0..steps_per_tick {
    for at, edit body in bodies { body.ring.step(drives[at]) }
    contacts.resolve(edit bodies, edit watched, score.materials, stage.spacing)
    for edit body in bodies {
      walls.confine(edit body.ring, stage, score.materials[body.material].friction)
    }
  }
}
