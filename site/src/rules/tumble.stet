// What comes after a walk's ending, once the legs have given way.
import ./contacts { Time }
import ./film as films { Film, longest_walk_ms, tumble_ms }
import ./motion { tick_ms }
import ./street { Street }

// Enamel grips the pavement, but not the wet quay.
pub const dry_grip = 0.6
pub const wet_grip = 0.03

// Adds the tumble to the film, and returns the time of the crash.
pub fn tumble(edit film: Film, street: Street, has_arrived: Bool) -> Time {
  proved require film.duration() <= longest_walk_ms + tick_ms
  claim film.frames.size >= old film.frames.size
    and identical(film.frames[..old film.frames.size], old film.frames[..])

  var crashed: Time? = none
  for _ in 0..tumble_ms / tick_ms {
    body = motion.tumbled(film.latest().body, street, if has_arrived { wet_grip } else { dry_grip })
    _ = film.add(body)
    floor = if has_arrived { street.sea_level() } else { motion.resting_height(street, body.hip.x) }
    if crashed is none and body.hip.y <= floor { crashed = film.duration() }
  }

  crashed else film.duration()
}
