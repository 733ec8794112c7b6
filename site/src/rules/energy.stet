// The tub never gains energy beyond its first shove and the height it has lost.
//
// The rest of the program can only propose where the tub goes next. This file decides.
import ./contacts { Foot }
import ./leg { Leg }
import ./setup { Setup }
import ./vector { Vector }

pub const mass = 80.0
pub const gravity = 9.81

// The tub is one mass at its hip, which starts a leg's length above the street.
pub data Body { hip: Vector, velocity: Vector, left: Leg, right: Leg }

pub fn Body.leg(self, foot: Foot) -> edit Leg {
  match foot {
    :left => @left
    :right => @right
  }
}

const start = Vector { y: leg.full_length }

// All of these energies are in joules.
pub fn Body.motion_energy(self) -> F64 { mass / 2.0 * @velocity.dot(@velocity) }

pub fn Body.spring_energy(self, setup: Setup) -> F64 {
  (left, right) = (@left.squeeze(@hip), @right.squeeze(@hip))
  setup.newtons_per_meter() / 2.0 * (left * left + right * right)
}

pub fn Body.drop_energy(self) -> F64 { mass * gravity * (start.y - @hip.y) }

// What the tub has that the hill hasn't paid for.
pub fn Body.surplus(self, setup: Setup) -> F64 {
  @motion_energy() + @spring_energy(setup) - @drop_energy()
}

// It stands on its left leg, with its right leg out and neither spring squeezed.
fn shoved(setup: Setup) -> Body {
  Body {
    hip: start,
    velocity: Vector { x: setup.meters_per_second() },
    left: :planted(Vector {}, leg.full_length),
    right: :reaching(0.0),
  }
}

pub fn shove_energy(setup: Setup) -> F64 { shoved(setup).motion_energy() }

pub type Tub { pub readonly setup: Setup, pub readonly body: Body }
  claim @body.motion_energy() + @body.spring_energy(@setup) - @body.drop_energy()
    <= shove_energy(@setup)

pub fn Tub.new(setup: Setup) -> Tub { Tub { setup, body: shoved(setup) } }

// Refuses a move that would gain any energy, even if it's only what was lost earlier.
pub fn Tub.move_to(edit self, next: Body) -> Bool {
  claim result == (next.surplus(@setup) <= old @body.surplus(@setup))
  claim identical(@body, if result { next } else { old @body })
  claim @setup == old @setup
  claim @body.surplus(@setup) <= old @body.surplus(@setup)

  is_paid_for = next.surplus(@setup) <= @body.surplus(@setup)
  if is_paid_for { @body = next }
  is_paid_for
}
