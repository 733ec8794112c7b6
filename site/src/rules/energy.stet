// The tub never gains energy beyond its first shove and the height it has lost.
//
// The rest of the program can only propose where the tub goes next. This file decides.
import ./contacts { Foot }
import ./leg { Leg }
import ./setup { Setup }
import ./vector { Vector }

pub const mass = 80.0
pub const gravity = 9.81

// The tub is one mass at its hip, which starts a leg's length above the street. `due` is the
// leg that swings next.
pub data Body { hip: Vector, velocity: Vector, left: Leg, right: Leg, due: Foot }

pub fn Body.leg(self, foot: Foot) -> edit Leg {
  match foot {
    :left => @left
    :right => @right
  }
}

const start = Vector { y: leg.full_length }

// All of these energies are in joules.
pub fn Body.motion_energy(self) -> F64 { mass / 2.0 * @velocity.dot(@velocity) }

pub fn Body.spring_energy(self, setup: Setup) -> F64 {
  (left, right) = (@left.squeeze(@hip), @right.squeeze(@hip))
  setup.newtons_per_meter() / 2.0 * (left * left + right * right)
}

pub fn Body.drop_energy(self) -> F64 { mass * gravity * (start.y - @hip.y) }

// What the tub has that the hill hasn't paid for.
pub fn Body.surplus(self, setup: Setup) -> F64 {
  claim identical(result, unearned(self, setup))

  @motion_energy() + @spring_energy(setup) - @drop_energy()
}

// It stands on its left leg, with its right leg out and neither spring squeezed.
fn shoved(setup: Setup) -> Body {
  Body {
    hip: start,
    velocity: Vector { x: setup.meters_per_second() },
    left: :planted(Vector {}, leg.full_length),
    right: :reaching(0.0),
    due: :right,
  }
}

pub fn shove_energy(setup: Setup) -> F64 {
  claim result == allowance(setup)

  shoved(setup).motion_energy()
}

// The surplus in a textbook's terms, for a tub of 80 kg whose hip starts 1 m up. This and the next
// two call none of the code's formulas, so that a slip in one of those can't change the rule too.
pub spec fn unearned(body: Body, setup: Setup) -> F64 {
  stiffness = F64(setup.stiffness) * 100.0
  (across, up) = (body.velocity.x, body.velocity.y)
  (left, right) = (shortening(body.left, body.hip), shortening(body.right, body.hip))

  moving = 80.0 / 2.0 * (across * across + up * up)
  stored = stiffness / 2.0 * (left * left + right * right)
  dropped = 80.0 * 9.81 * (1.0 - body.hip.y)
  moving + stored - dropped
}

pub spec fn allowance(setup: Setup) -> F64 {
  speed = F64(setup.shove) / 10.0
  80.0 / 2.0 * (speed * speed)
}

spec fn shortening(spring: Leg, hip: Vector) -> F64 {
  :planted(boot, length) = spring else return 0.0
  (across, up) = (hip.x - boot.x, hip.y - boot.y)
  max(length - (across * across + up * up).sqrt(), 0.0)
}

pub type Tub { pub readonly setup: Setup, pub readonly body: Body }
  claim @body.motion_energy() + @body.spring_energy(@setup) - @body.drop_energy()
    <= shove_energy(@setup)

pub fn Tub.new(setup: Setup) -> Tub {
  claim result.setup == setup
  claim is_just_shoved(result.body, setup)

  Tub { setup, body: shoved(setup) }
}

// It's at the top of the street, and moving along it at just the speed that the player set.
pub spec fn is_just_shoved(body: Body, setup: Setup) -> Bool {
  body.hip == Vector { x: 0.0, y: 1.0 }
    and body.velocity == Vector { x: F64(setup.shove) / 10.0, y: 0.0 }
}

// Refuses a move that would gain any energy, even if it's only what was lost earlier.
pub fn Tub.move_to(edit self, next: Body) -> Bool {
  claim result == (next.surplus(@setup) <= old @body.surplus(@setup))
  claim identical(@body, if result { next } else { old @body })
  claim @setup == old @setup
  claim @body.surplus(@setup) <= old @body.surplus(@setup)

  is_paid_for = next.surplus(@setup) <= @body.surplus(@setup)
  if is_paid_for { @body = next }
  is_paid_for
}
