// How the tub is drawn at one moment. Its hip and its planted boots are just where the walk put
// them. Its tilt, its sloshing and the sprawl of its legs after a fall are only for show.
import math { pi }
import ../rules/contacts { Foot }
import ../rules/energy { Body, Tub }
import ../rules/motion
import ../rules/setup { Setup }
import ../rules/street { Street }
import ../rules/vector { Vector }
import ../rules/walk { Walk }
import ./ink { at, ease }

// The angle is counterclockwise, from standing upright.
pub data Boot { sole: Vector, angle: F64 }

// `slosh` is how far the water has fallen behind the tub's changes of speed.
pub data Pose { hip: Vector, tilt: F64, slosh: Vector, left: Boot, right: Boot }

const resting_tilt = -0.05

pub fn waiting(street: Street, setup: Setup) -> Pose { on_legs(street, Tub(setup), Vector {}) }

pub fn during(street: Street, walk: Walk, time: Int) -> Pose {
  tub = walk.tub_at(time)
  slosh = (average_velocity(walk, time - 140) - average_velocity(walk, time)) / 2.0
  if time <= walk.ended { return on_legs(street, tub, slosh) }

  last = during(street, walk, walk.ended)
  seconds = F64(time - walk.ended) / 1000.0
  hip = tub.body.hip
  lurch = if walk.ending == :fell_backward { 0.4 } else { -0.4 }
  tilt = last.tilt
    + (lying_tilt(street, hip.x) - last.tilt) * ease(seconds / 0.5)
    + lurch * (seconds * 2.0 * pi).sin() * (-seconds * 3.0).exp()

  Pose {
    hip,
    tilt,
    slosh,
    left: sprawled(street, walk, :left, last.left, hip, seconds),
    right: sprawled(street, walk, :right, last.right, hip, seconds),
  }
}

fn average_velocity(walk: Walk, time: Int) -> Vector {
  (
    walk.tub_at(time).body.velocity + walk.tub_at(time - 40).body.velocity
      + walk.tub_at(time - 80).body.velocity
  ) / 3.0
}

fn on_legs(street: Street, tub: Tub, slosh: Vector) -> Pose {
  Pose {
    hip: tub.body.hip,
    tilt: resting_tilt - (0.3 * slosh.x + 0.06 * slosh.y).clamp(-0.25, 0.25),
    slosh,
    left: boot_of(street, tub, :left),
    right: boot_of(street, tub, :right),
  }
}

// A boot lies flat on the street, and turns to follow its leg as it rises.
fn boot_of(street: Street, tub: Tub, foot: Foot) -> Boot {
  hip = tub.body.hip
  tip = tub.body.leg(foot).boot(hip, tub.setup.radians())
  ground = street.height_at(tip.x)
  flat = -street.slope.atan()
  along_leg = (tip.x - hip.x).atan2(hip.y - tip.y)
  Boot {
    sole: at(tip.x, max(tip.y, ground)),
    angle: flat + (along_leg - flat) * ease((tip.y - ground) / 0.14),
  }
}

fn lying_tilt(street: Street, x: F64) -> F64 {
  (motion.resting_height(street, x + 0.5) - motion.resting_height(street, x - 0.5)).atan()
}

// A boot that's caught stays behind. The others end up in the air.
fn sprawled(street: Street, walk: Walk, foot: Foot, last: Boot, hip: Vector, seconds: F64) -> Boot {
  share = ease(seconds / 0.45)
  if walk.ending is :caught(hazard, caught, _) and caught == foot {
    depth = if hazard == :drain { 0.45 } else { 0.0 }
    return Boot { sole: last.sole - at(0.0, depth * share), angle: last.angle - 0.9 * share }
  }

  from = last.sole - walk.tub_at(walk.ended).body.hip
  side = if from.x > 0.0 { 1.0 } else { -1.0 }
  twitch = 0.12 * (seconds * 16.0).sin() * (-seconds * 1.6).exp()
  height = (if foot == :left { 0.62 } else { 0.34 }) - 0.2 * side
  sole = hip + from.toward(at(1.3 * side, height + twitch), share)
  Boot {
    sole: at(sole.x, max(sole.y, street.height_at(sole.x))),
    angle: last.angle + (1.6 * side - last.angle) * share,
  }
}
