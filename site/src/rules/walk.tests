import ./setup { Notches }
import ./street { Stretch }
import ./streets { Place }
import ./tumble { dry_grip, wet_grip }
import ./vector { Vector }

const plain = Street { slope: 0.2, length: 16.0 }
const strolling = Setup { angle: 180, stiffness: 120, shove: 12 }

fn on_plain(angle: Int, stiffness: Int, shove: Int) -> Walk {
  Walk(plain, Setup { angle, stiffness, shove })
}

test "the dials alone make a stroll, a limp or a gallop" {
  for (walk, name) in [
    (on_plain(180, 120, 12), Gait.stroll),
    (on_plain(230, 120, 12), Gait.limp),
    (on_plain(130, 180, 12), Gait.gallop),
  ] {
    expect walk.ending == :arrived and walk.gait() == some(name)
  }
}

test "short steps on soft springs fall forward, and long steps fall backward" {
  expect on_plain(100, 60, 12).ending == :fell_forward
  expect on_plain(270, 200, 4).ending == :fell_backward
}

// Three seconds after its eighth step it has crept over the top of its leg, and is doing 1.7 m/s.
test "a tub that teeters on one leg for seconds walks on" {
  walk = Walk(Place.lather.street(), Setup { angle: 250, stiffness: 155, shove: 26 })
  expect walk.ending is :caught(:drain, _, _)
}

test "a gallop with a long teeter in it can still reach the sea" {
  walk = Walk(Place.lather.street(), Setup { angle: 145, stiffness: 215, shove: 14 })
  expect walk.ending == :arrived and walk.gait() == some(:gallop)
  expect contacts.count_steps(walk.contacts) == 21
}

test "after a jump with the left boot in front, the right leg swings" {
  walk = Walk(Place.lather.street(), Setup { angle: 235, stiffness: 130, shove: 20 })
  expect walk.contacts_by(742).size == 2 and walk.contacts_by(744).size == 4
  expect walk.contacts[2..5].map(contact => "{contact.foot.name} {contact.x.to_fixed(2)}")
    == ["left 1.92", "right 1.22", "right 2.76"]
  expect walk.ending == :arrived and walk.ended == 7664
}

// The left boot is the rear one in the first, and the last jumps twice running.
test "other walks with a jump end when they should" {
  for (place, angle, stiffness, shove, ending, ended, steps) in [
    (Place.steam, 140, 150, 26, Ending.arrived, 4770, 11),
    (Place.loofah, 155, 195, 30, Ending.arrived, 4840, 10),
    (Place.lather, 225, 190, 14, Ending.fell_backward, 3836, 4),
  ] {
    walk = Walk(place.street(), Setup { angle, stiffness, shove })
    expect walk.ending == ending and walk.ended == ended
    expect contacts.count_steps(walk.contacts) == steps
  }
}

const flat = Street { slope: 0.0, length: 16.0 }

// No street in town is gentle enough for a tub to sit down on.
test "a tub that has come to rest on both boots sits down, three seconds after its last landing" {
  walk = Walk(flat, Setup { angle: 265, stiffness: 190, shove: 19 })
  expect walk.ending == :stood_still and walk.contacts.last()?.landed == some(walk.ended - 3002)
  expect walk.tub_at(walk.ended).body.velocity.length() < 0.001
}

test "a tub that rocks for longer sits down once it has been at rest for a second" {
  walk = Walk(flat, Setup { angle: 230, stiffness: 160, shove: 5 })
  expect walk.ending == :stood_still and walk.contacts.last()?.landed == some(walk.ended - 11_530)
  for time in walk.ended - 1002..=Int(walk.ended) by tick_ms {
    expect (walk.tub_at(time).body.velocity.length() < 0.01) == (time >= walk.ended - 1000)
  }
}

test "with no hill to pay for it, no shove takes the tub to the end" (notches: Notches) {
  setup = notches.setup()
  expect Walk(flat, setup).ending != :arrived
}

// It starts on a straight leg, so even here it has a few centimeters of height to spend.
test "on the flat the tub coasts in ever shorter steps, until it can't go on" {
  walk = Walk(flat, Setup { angle: 160, stiffness: 100, shove: 4 })
  xs = walk.contacts.map(contact => contact.x)
  expect contacts.count_steps(walk.contacts) == 12
  for at in 6..xs.size { expect xs[at] - xs[at - 1] < xs[at - 1] - xs[at - 2] }
}

test "the tub can't see a drain coming, and its walk ends with the boot that goes in" {
  clear = Walk(plain, strolling)
  fifth = clear.contacts[5]
  drains: List<Stretch> = [Stretch { from: fifth.x - 0.1, to: fifth.x + 0.1 }]
  walk = Walk(Street { ..plain, drains }, strolling)
  expect walk.ending == :caught(:drain, :right, fifth.x) and walk.ended == fifth.landed
  expect walk.contacts.map(contact => contact.x) == clear.contacts[..5].map(contact => contact.x)
}

test "a drain between two footprints changes nothing" {
  clear = Walk(plain, strolling)
  drains: List<Stretch> = [
    Stretch { from: clear.contacts[5].x + 0.01, to: clear.contacts[6].x - 0.01 },
  ]
  expect Walk(Street { ..plain, drains }, strolling).contacts == clear.contacts
}

test "a boot on a curbstone trips the tub" {
  x = Walk(plain, strolling).contacts[4].x
  crossings: List<Stretch> = [Stretch { from: x + 0.02, to: x + 2.0 }]
  expect Walk(Street { ..plain, crossings }, strolling).ending == :caught(:curb, :left, x)
}

test "a boot lands on the last curb in town as it would anywhere else" {
  walk = Walk(Place.last_drop.street(), Setup { angle: 210, stiffness: 90, shove: 16 })
  expect walk.ending is :caught(:curb, :right, x) and x.to_fixed(1) == "14.8"
  expect walk.ended == 9256 and contacts.count_steps(walk.contacts) == 16
}

test "a hard shove doesn't make the back boot chatter along the ground" {
  expect on_plain(190, 130, 30).contacts[..3].map(contact => contact.foot) == [:left, :right, :left]
}

test "a tub that arrives ends up afloat" {
  walk = Walk(plain, strolling)
  expect motion.is_afloat(plain, walk.tub_at(walk.duration()).body.hip.x)
}

const rough = Street {
  slope: 0.2,
  length: 6.0,
  crossings: [Stretch { from: 2.0, to: 4.0 }],
  drains: [Stretch { from: 5.0, to: 5.2 }],
}

// The first time at which the tub didn't do as the laws of motion said. The energy check mustn't be
// what makes a walk look right, on its legs or off them.
fn first_refusal(street: Street, setup: Setup) -> Int? {
  walk = Walk(street, setup)
  grip = if walk.ending == :arrived { wet_grip } else { dry_grip }
  for time in tick_ms..=Int(walk.duration()) by tick_ms {
    before = walk.tub_at(time - tick_ms).body
    proposed = if time <= walk.ended {
      motion.walked(before, setup, street)
    } else {
      motion.tumbled(before, street, grip)
    }

    if walk.tub_at(time).body != proposed { return time }
  }

  none
}

test "the laws of motion never ask for energy that the tub hasn't got" (
  place: Place,
  notches: Notches,
) {
  setup = notches.setup()
  expect first_refusal(place.street(), setup) is none
}

test "the energy check is never needed on a made-up street, rough or flat" (notches: Notches) {
  setup = notches.setup()
  expect first_refusal(rough, setup) is none
  expect first_refusal(flat, setup) is none
}

test "a tub that skids into a curb stops at its foot, with no help from the energy check" {
  (street, setup) = (Place.tepid.street(), Setup { angle: 100, stiffness: 115, shove: 31 })
  expect first_refusal(street, setup) is none

  // The road ends at 6 m, where the pavement is 1.05 m down. The hip lies 6 cm above the road.
  walk = Walk(street, setup)
  last = walk.tub_at(walk.duration()).body
  expect 5.99 < last.hip.x < 6.0 and last.hip.y.is_near(-1.05 - 0.07 + 0.06, 0.002)
  expect last.velocity == Vector {}
}

test "a tub that comes down on the lip of the slipway slides on without stopping" {
  (street, setup) = (Place.lather.street(), Setup { angle: 185, stiffness: 110, shove: 10 })
  expect first_refusal(street, setup) is none

  walk = Walk(street, setup)
  for time in Int(walk.ended)..Int(walk.crashed) by tick_ms {
    expect walk.tub_at(time).body.velocity.x > 1.0
  }
}

test "the record has a boot down just when the film does" (notches: Notches) {
  setup = notches.setup()
  walk = Walk(rough, setup)
  for time in 0..Int(walk.ended) by tick_ms {
    for foot in Foot.all {
      is_recorded = walk.contacts_by(time).any(contact => {
        contact.foot == foot and time < (contact.lifted else walk.ended)
      })

      expect is_recorded == (walk.tub_at(time).body.leg(foot) is :planted(_, _))
    }
  }
}

// The boots that came down in this tick, going by the film and not the record.
fn came_down(walk: Walk, time: Int) -> List<(Foot, F64)> {
  var found = List<(Foot, F64)>()
  for foot in Foot.all {
    if walk.tub_at(time - tick_ms).body.leg(foot) is :planted(_, _) { continue }
    if walk.tub_at(time).body.leg(foot) is :planted(boot, _) { found.push((foot, boot.x)) }
  }

  found
}

// The steps and the footprints that someone watching the legs would count.
fn watched(street: Street, walk: Walk) -> (Int, Int) {
  var steps = 0, prints = 1, last_alone: Foot? = :left
  for time in tick_ms..=Int(walk.ended) by tick_ms {
    boots = came_down(walk, time)
    if boots.is_empty() { continue }
    clear = boots.count(boot => street.hazard_at(boot.1) is none)
    alone: Foot? = if boots.size == 1 { boots[0].0 } else { none }
    if clear == 1 and alone is some(foot) and last_alone is some(last) and foot != last {
      steps += 1
    }

    prints += clear
    last_alone = alone
  }

  (steps, prints)
}

fn recorded(walk: Walk) -> (Int, Int) { (contacts.count_steps(walk.contacts), walk.contacts.size) }

test "the record has the steps and footprints that a watcher sees" (notches: Notches) {
  setup = notches.setup()
  walk = Walk(rough, setup)
  expect recorded(walk) == watched(rough, walk)
}

// Few setups jump, so this looks through those with the stiffest springs for ones that do.
test "a jump is counted as a watcher would, with a drain under neither boot, either or both" {
  var jumps = 0
  for angle in 100..=270 by 5 {
    for shove in 2..=32 by 2 {
      setup = Setup { angle, stiffness: 220, shove }
      clear = Walk(plain, setup)
      for time in tick_ms..=Int(clear.ended) by tick_ms {
        [(_, left), (_, right)] = came_down(clear, time) else continue
        jumps += 1
        spots: List<List<F64>> = [[], [left], [right], [left, right]]
        for under in spots {
          street = Street { ..plain, drains: under.map(x => Stretch { from: x, to: x + 1e-9 }) }
          walk = Walk(street, setup)
          expect under.is_empty() or walk.ended == time
          expect recorded(walk) == watched(street, walk)
        }
      }
    }
  }

  expect jumps >= 10
}

fn swapped(body: Body) -> Body {
  Body { ..body, left: body.right, right: body.left, due: other(body.due) }
}

fn other(foot: Foot) -> Foot {
  if foot == :left { :right } else { :left }
}

// Walks a tub that starts on its right boot, beside the usual one.
fn expect_legs_alike(street: Street, setup: Setup) {
  walk = Walk(street, setup)
  var start = Tub(setup)
  expect start.move_to(swapped(start.body))
  var film = Film(start)
  var record: List<Contact> = [Contact { foot: :right, x: 0.0, landed: 0 }]
  ending = walk_to_ending(edit film, edit record, street)

  expect film.duration() == walk.ended
  for at, tub in film.frames { expect tub.body == swapped(walk.tub_at(at * tick_ms).body) }
  expect record.size == walk.contacts.size
  for contact in record {
    expect walk.contacts.has(Contact { ..contact, foot: other(contact.foot) })
  }

  // If both boots are caught at once, the left is named either way.
  if walk.ending is :caught(hazard, foot, x) {
    are_both_caught =
      came_down(walk, walk.ended).count(boot => street.hazard_at(boot.1) is not none) == 2
    expect are_both_caught or ending == :caught(hazard, other(foot), x)
  } else {
    expect ending == walk.ending
  }
}

test "a tub that starts on its other boot moves just the same" (place: Place, notches: Notches) {
  expect_legs_alike(place.street(), notches.setup())
}

// Few drawn setups jump, so this lists some that do, each with the time of a jump.
fn jumps_on(street: Street) -> List<(Setup, Int)> {
  var found = List<(Setup, Int)>()
  for angle in 100..=270 by 5 {
    for shove in 2..=32 by 2 {
      setup = Setup { angle, stiffness: 190, shove }
      walk = Walk(street, setup)
      for time in tick_ms..Int(walk.ended) by tick_ms {
        if came_down(walk, time).size == 2 { found.push((setup, time)) }
      }
    }
  }

  found
}

test "a tub that jumps moves just the same if it starts on its other boot" {
  jumps = jumps_on(plain)
  expect jumps.size >= 10
  for (setup, _) in jumps { expect_legs_alike(plain, setup) }
}

// The legs that are seen to swing between this moment and the next landing.
fn swung_after(walk: Walk, from: Int) -> List<Foot> {
  until = walk.contacts.first_where(contact => contact.landed > from)?.landed else walk.ended
  Foot.all.filter(foot => {
    for time in from..=Int(until) by tick_ms {
      if walk.tub_at(time).body.leg(foot) is :swinging(_, _, _) { return true }
    }

    false
  })
}

test "after any jump the rear leg swings, and the front one doesn't" {
  var seen = Set<Foot>()
  for (setup, time) in jumps_on(plain) {
    walk = Walk(plain, setup)
    (rear, _) = came_down(walk, time).min_by(boot => boot.1) else panic("it didn't jump")
    expect swung_after(walk, time) == [rear]
    seen.add(rear)
  }

  expect seen.size == 2
}
