// The ways in which a walk can end, and when a tub has fallen or sat down.
import ./contacts { Foot, Time }
import ./film as films { Film, longest_walk_ms }
import ./motion { tick_ms }
import ./street { Hazard, Street }
import ./watcher { has_collapsed }

pub type Ending =
  | arrived
  | caught(hazard: Hazard, foot: Foot, x: F64)
  | fell_forward
  | fell_backward
  | stood_still

// With its hip this close to the street, the tub has fallen over.
const lowest_hip = 0.5

// It sits down once it has gone this long without a landing, and has come to rest.
const longest_pause_ms = 3000

// A tub that teeters is still for a moment too, so to be at rest it has to stay slow for a while.
const resting_speed = 0.01
const resting_ticks = 1000 / tick_ms

// How the walk ends, if the tub has fallen over or come to a stop.
pub fn collapse(film: Film, street: Street, last_landed: Time) -> Ending? {
  claim if result is some(ending) { has_collapsed(film.frames, ending, street) }
  claim result is not none or film.duration() <= longest_walk_ms

  (body, time) = (film.latest().body, film.duration())
  if body.hip.y - street.height_at(body.hip.x) < lowest_hip {
    return if body.velocity.x > 0.0 { :fell_forward } else { :fell_backward }
  }

  has_settled = time - last_landed > longest_pause_ms and is_at_rest(film)
  if has_settled or time > longest_walk_ms { :stood_still } else { none }
}

fn is_at_rest(film: Film) -> Bool {
  first = film.frames.size - 1 - resting_ticks
  first >= 0 and film.frames[first..].all(tub => tub.body.velocity.length() < resting_speed)
}
