// What the score reads at each moment of a walk.
import ./gait { Gait, gait_at }
import ./street { Street }
import ./walk as walks { Walk }

// The gait that the score gives at this time. At the sea it's the whole walk's, and otherwise it's
// that of the last four landings.
pub fn scored_gait(walk: Walk, time: Int) -> Gait? {
  spec so_far = walk.contacts_by(time)
  claim if walk.ending == :arrived and time >= walk.ended {
    result == some(walk.gait() else :stagger)
  } else if so_far.is_empty() {
    result is none
  } else {
    result == gait_at(so_far, so_far.size - 1)
  }

  if walk.ending == :arrived and time >= walk.ended { return walk.gait() else :stagger }
  gait.gaits(walk.contacts_by(time)).last()
}

// The distance that the score gives at this time. A skid after a fall doesn't count.
pub fn scored_decimeters(walk: Walk, street: Street, time: Int) -> Int {
  meters = walk.tub_at(min(time, walk.ended)).body.hip.x.clamp(0.0, street.length)
  (meters * 10.0).round().to_int() else panic("the tub isn't anywhere")
}
