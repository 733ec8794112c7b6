// A leg is a weightless bedspring with a boot on the end. Since it weighs nothing, swinging it
// neither costs the tub energy nor gives it any.
import math { pi }
import ./vector { Vector, hanging }

pub const full_length = 1.0

// A bedspring creaks away this many newtons for each meter per second that it's squeezed.
const damping = 580.0

// A leg that has swung out falls back as a pendulum does, at this many radians a second.
const pendulum_rate = 3.0

// A boot draws up by this much as it leaves the ground, which takes this long.
const tuck = 0.12
const tuck_seconds = 0.15

pub type Leg =
  // The spring locks at whatever length it lands with, so a landing adds no energy.
  | planted(boot: Vector, length: F64)
  // It has left the ground, and waits behind until it's due to swing.
  | trailing(angle: F64, length: F64, seconds: F64)
  // It's on its way forward from where it trailed, and can't land yet.
  | swinging(angle: F64, length: F64, progress: F64)
  // It has swung out as far as the player's angle, and is falling back.
  | reaching(seconds: F64)
  // The walk is over, and it holds nothing up.
  | slack

// Where the boot is, for a leg that swings out as far as `reach` radians.
pub fn Leg.boot(self, hip: Vector, reach: F64) -> Vector {
  match self {
    :planted(boot, _) => boot
    :trailing(angle, length, seconds) => hip + hanging(angle) * tucked(length, seconds)
    :swinging(angle, length, progress) => {
      share = (1.0 - (pi * progress).cos()) / 2.0
      drawn_up = 1.5 * tuck * (pi * progress).sin()
      hip + hanging(mix(angle, reach, share)) * (mix(length, full_length, share) - drawn_up)
    }
    :reaching(seconds) => {
      hip + hanging(reach * min(pendulum_rate * seconds, pi / 2.0).cos()) * full_length
    }
    :slack => hip
  }
}

fn tucked(length: F64, seconds: F64) -> F64 { length - tuck * min(seconds / tuck_seconds, 1.0) }

fn mix(from: F64, to: F64, share: F64) -> F64 { from + (to - from) * share }

// How much shorter the spring is than when it landed.
pub fn Leg.squeeze(self, hip: Vector) -> F64 {
  :planted(boot, length) = self else return 0.0
  max(length - (hip - boot).length(), 0.0)
}

// The push on the tub. A boot isn't glued down, so a leg never pulls.
pub fn Leg.push(self, hip: Vector, velocity: Vector, stiffness: F64) -> Vector {
  :planted(boot, _) = self else return Vector {}
  along = (hip - boot) / (hip - boot).length()
  along * max(stiffness * @squeeze(hip) - damping * velocity.dot(along), 0.0)
}

// The leg a moment later. `is_due` says that it's this one's turn to swing.
pub fn Leg.later(self, hip: Vector, elapsed: F64, swing_seconds: F64, is_due: Bool) -> Leg {
  match self {
    :planted(boot, length) if (hip - boot).length() > length => {
      :trailing((boot.x - hip.x).atan2(hip.y - boot.y), length, 0.0)
    }
    :trailing(angle, length, seconds) if is_due => :swinging(angle, tucked(length, seconds), 0.0)
    :trailing(angle, length, seconds) => :trailing(angle, length, seconds + elapsed)
    :swinging(_, _, progress) if progress >= 1.0 => :reaching(0.0)
    :swinging(angle, length, progress) => {
      :swinging(angle, length, min(progress + elapsed / swing_seconds, 1.0))
    }
    :reaching(seconds) => :reaching(seconds + elapsed)
    :planted(_, _) | :slack => self
  }
}

// A trailing boot can come down again, which is a hop, but not while it's still leaving the ground.
pub fn Leg.can_land(self) -> Bool {
  match self {
    :reaching(_) => true
    :trailing(_, _, seconds) => seconds >= tuck_seconds
    else => false
  }
}
