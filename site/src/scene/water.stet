// The harbor, and the water that gets thrown about. Each drop is placed by the time alone, so a
// replay splashes just as the walk did.
import browser
import ../rules/energy { gravity }
import ../rules/street { Street }
import ../rules/vector { Vector }
import ../rules/walk { Walk }
import ./camera { Camera }
import ./ink { Pen, at, scatter }
import ./light { Light }
import ./pavement

// The near water covers the foot of the slipway, and the bottom of a floating tub.
pub fn draw_harbor(pen: Pen, camera: Camera, street: Street, light: Light, clock: F64) {
  corner = camera.bottom_right()

  // The slipway's near edge is drawn lower than its middle, so the water reaches it sooner.
  slope = street.slope_at(street.shore())
  shore = street.shore() - pavement.half_depth / slope
  if corner.x <= shore { return }

  surface = List.filled_by(81, i => {
    x = shore + (corner.x - shore) * F64(i) / 80.0
    at(x, street.sea_level() + 0.03 * (x * 4.0 - clock * 2.0).sin() * min(x - shore, 1.0))
  })

  seabed = at(corner.x, street.sea_level() - slope * (corner.x - shore))
  ink.polygon(pen, surface + [seabed], "{light.sea}e0")
  ink.line(pen, surface, "#ffffffb0", 0.035)
}

pub fn draw_splashes(pen: Pen, street: Street, walk: Walk, time: Int) {
  for i, contact in walk.contacts_by(time) {
    if i == 0 { continue }
    body = walk.tub_at(contact.landed + 80).body
    spray = Spray {
      from: body.hip + at(0.7, 0.7),
      drift: at(body.velocity.x + 0.5, 0.0),
      speed: 1.3,
      drops: 3,
    }

    draw_spray(pen, street, spray, time - contact.landed - 80, i)
  }

  body = walk.tub_at(walk.crashed).body
  spray = if walk.ending == :arrived {
    Spray {
      from: at(body.hip.x + 0.5, street.sea_level()),
      drift: at(0.8, 0.0),
      speed: 5.2,
      drops: 70,
    }
  } else {
    Spray { from: body.hip + at(0.0, 0.7), drift: at(body.velocity.x, 0.0), speed: 4.2, drops: 45 }
  }

  draw_spray(pen, street, spray, time - walk.crashed, 0)
}

data Spray { from: Vector, drift: Vector, speed: F64, drops: Int }

fn draw_spray(pen: Pen, street: Street, spray: Spray, age_ms: Int, salt: Int) {
  if not (0 < age_ms < 1400) { return }
  age = F64(age_ms) / 1000.0
  for i in 0..spray.drops {
    aim = at(scatter(i, salt) - 0.5, 0.35 + 0.65 * scatter(i, salt + 50))
    drop = spray.from
      + at(aim.x * 0.6, 0.0)
      + (spray.drift + aim * spray.speed) * age
      - at(0.0, gravity / 2.0 * age * age)
    if drop.y < max(street.height_at(drop.x), street.sea_level()) { continue }
    radius = 0.02 + 0.011 * spray.speed * scatter(i, salt + 100)
    ink.trace_oval(pen, drop, radius, radius)
    ink.fill(pen, "#e8f9ff")
    ink.stroke(pen, "#5fb4dc", 0.012)
  }
}
