// Tries every setup on every street, where the tests only try a sample. Run it after any change to
// the physics or the streets: stet run --release slow/every_walk.stet
import parallel
import ../site/src/rules/motion { tick_ms }
import ../site/src/rules/setup { Dial, Setup }
import ../site/src/rules/streets { Place }
import ../site/src/rules/tumble { dry_grip, wet_grip }
import ../site/src/rules/walk { Walk }

fn fault(place: Place, setup: Setup) -> Text? {
  street = place.street()
  walk = Walk(street, setup)
  if not (walk.ended < 20_000 and walk.ended < walk.crashed < walk.duration()) {
    return "it ends at {walk.ended} ms, and crashes at {walk.crashed} ms"
  }

  has_arrived = walk.ending == :arrived
  if has_arrived and not motion.is_afloat(street, walk.tub_at(walk.duration()).body.hip.x) {
    return "it arrives, but doesn't end up afloat"
  }

  for time in tick_ms..=Int(walk.duration()) by tick_ms {
    before = walk.tub_at(time - tick_ms).body
    proposed = if time <= walk.ended {
      motion.walked(before, setup, street)
    } else {
      motion.tumbled(before, street, if has_arrived { wet_grip } else { dry_grip })
    }

    if walk.tub_at(time).body != proposed { return "the energy check stops it at {time} ms" }
  }

  none
}

fn main() -> u8 {
  var tries = List<(Place, Setup)>()
  for place in Place.all {
    for angle in notches(:angle) {
      for stiffness in notches(:stiffness) {
        for shove in notches(:shove) { tries.push((place, Setup { angle, stiffness, shove })) }
      }
    }
  }

  var faults = 0
  for at, found in parallel.map(tries, ((place, setup)) => fault(place, setup)) {
    what = found else continue
    (place, setup) = tries[at]
    Console.print("{place.name} {setup.angle} {setup.stiffness} {setup.shove}: {what}")
    faults += 1
  }

  Console.print("{faults} of {tries.size} walks went wrong.")
  if faults == 0 { 0 } else { 1 }
}

fn notches(dial: Dial) -> List<Int> {
  List.filled_by((dial.most - dial.least) / dial.notch + 1, at => dial.least + at * dial.notch)
}
