// Newton's laws, a tick at a time. There's no motor here and no steering: the legs know the dials,
// and learn about the street only by touching it.
import ./contacts { Foot }
import ./energy { Body, gravity, mass }
import ./leg { Leg }
import ./setup { Setup }
import ./street { Street }
import ./vector { Vector }

pub const tick_ms = 2
const tick = F64(tick_ms) / 1000.0

// How high the hip is when the tub lies on the street, and when it floats.
const lying_height = 0.06
const floating_height = -0.2

// A swing is driven by the bedspring, so it takes about half of one of its bounces.
fn swing_seconds(setup: Setup) -> F64 { 2.9 * (mass / setup.newtons_per_meter()).sqrt() }

// The body a tick later, while it's on its legs.
pub fn walked(body: Body, setup: Setup, street: Street) -> Body {
  stiffness = setup.newtons_per_meter()
  push = body.left.push(body.hip, body.velocity, stiffness)
    + body.right.push(body.hip, body.velocity, stiffness)
  velocity = body.velocity + (push / mass - Vector { y: gravity }) * tick
  hip = body.hip + velocity * tick

  var next = Body { ..body, hip, velocity }
  for foot in Foot.all {
    moved = body.leg(foot).later(hip, tick, swing_seconds(setup), foot == body.due)
    next.leg(foot) = landed(moved, hip, setup, street) else moved
  }

  next.due = due_after(body, next)
  next
}

// A boot that lands alone swings the other leg. After a jump, the one that's further from the sea
// swings, and if they're exactly level, the leg that was due keeps its turn.
fn due_after(before: Body, after: Body) -> Foot {
  match (landing(before.left, after.left), landing(before.right, after.right)) {
    (some(_), none) => :right
    (none, some(_)) => :left
    (some(left), some(right)) if left < right => :left
    (some(left), some(right)) if right < left => :right
    else => before.due
  }
}

// Where this leg's boot came down between two ticks, if it did.
fn landing(before: Leg, after: Leg) -> F64? {
  if before is not :planted(_, _) and after is :planted(boot, _) { boot.x } else { none }
}

// The legs are alike: swapping them before a tick comes to the same as swapping them after it.
pub proof fn legs_are_alike(body: Body, setup: Setup, street: Street) {
  claim identical(walked(mirrored(body), setup, street), mirrored(walked(body, setup, street)))

  // The two pushes add up the same in either order, even in floating point.
  spec left = body.left.push(body.hip, body.velocity, setup.newtons_per_meter())
  spec right = body.right.push(body.hip, body.velocity, setup.newtons_per_meter())
  prove identical(left + right, right + left)
  spec one = walked(body, setup, street)
  spec other = walked(mirrored(body), setup, street)
  prove identical(one.velocity, other.velocity)
  prove identical(one.hip, other.hip)
  prove identical(one.left, other.right)
  prove identical(one.right, other.left)
  prove one.due != other.due
}

spec fn mirrored(body: Body) -> Body {
  Body {
    ..body,
    left: body.right,
    right: body.left,
    due: if body.due == :left { :right } else { :left },
  }
}

// There's no steering round a curb or a drain. All that a tick can learn of the street is its
// height under the two boots, and the claim on `height_at` says that a drain doesn't change that.
pub proof fn feels_only_the_ground(body: Body, setup: Setup, street: Street, other: Street) {
  spec next = walked(body, setup, street)
  spec is_same_underfoot = every foot: Foot {
    x = next.leg(foot).boot(next.hip, setup.radians()).x
    identical(other.height_at(x), street.height_at(x))
  }

  claim if is_same_underfoot { identical(walked(body, setup, other), next) }
}

// A boot that can land does so as soon as it meets the ground, and on that spot, whatever is there.
pub proof fn lands_where_it_touches(body: Body, setup: Setup, street: Street, foot: Foot) {
  spec next = walked(body, setup, street)
  spec unhindered = body.leg(foot).later(next.hip, tick, swing_seconds(setup), foot == body.due)
  spec boot = unhindered.boot(next.hip, setup.radians())
  spec ground = Vector { x: boot.x, y: street.height_at(boot.x) }
  claim if not unhindered.can_land() or boot.y > ground.y {
    identical(next.leg(foot), unhindered)
  } else {
    next.leg(foot) is :planted(spot, _) and identical(spot, ground)
  }
}

// The leg as it's planted, if its boot has come down on the street.
fn landed(leg: Leg, hip: Vector, setup: Setup, street: Street) -> Leg? {
  if not leg.can_land() { return none }
  boot = leg.boot(hip, setup.radians())
  ground = Vector { x: boot.x, y: street.height_at(boot.x) }
  if boot.y > ground.y { none } else { :planted(ground, (hip - ground).length()) }
}

// The body a tick later, once its legs have given way. It falls, and then skids or floats.
pub fn tumbled(body: Body, street: Street, grip: F64) -> Body {
  var velocity = body.velocity - Vector { y: gravity * tick }
  var hip = body.hip + velocity * tick
  if hip.y < resting_height(street, hip.x) {
    velocity = if is_afloat(street, hip.x) {
      Vector { x: velocity.x * (1.0 - 1.5 * tick) }
    } else {
      // It goes by the ground that it's on, since a skid may leave it short of the slipway's lip.
      skidded(velocity, street.slope_at(body.hip.x), grip)
    }

    hip.x = body.hip.x + velocity.x * tick
    hip.y = resting_height(street, hip.x)

    // The face of a curb stops it, since nothing could lift it onto the pavement.
    if street.is_road(body.hip.x) and not street.is_road(hip.x) and hip.y > body.hip.y {
      hip = body.hip
      velocity = Vector {}
    }
  }

  Body { ..body, hip, velocity, left: :slack, right: :slack }
}

// The ground takes the speed that's aimed into it, and friction takes some of the rest.
fn skidded(velocity: Vector, slope: F64, grip: F64) -> Vector {
  downhill = Vector { x: 1.0, y: -slope } / (1.0 + slope * slope).sqrt()
  speed = velocity.dot(downhill)
  impact = (velocity - downhill * speed).length()
  downhill * max(speed.abs() - grip * impact, 0.0).copysign(speed)
}

pub fn is_afloat(street: Street, x: F64) -> Bool {
  street.height_at(x) + lying_height < street.sea_level() + floating_height
}

pub fn resting_height(street: Street, x: F64) -> F64 {
  max(street.height_at(x) + lying_height, street.sea_level() + floating_height)
}
