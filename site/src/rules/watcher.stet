// The record as someone would write it who only watched the tub's legs, a tick at a time. None of
// this is built: a walk is proved to keep the same record, and to end when the watcher says.
import ./contacts { Contact, Foot, Time }
import ./ending { Ending }
import ./energy { Body, Tub }
import ./motion
import ./setup { Setup }
import ./street { Street }

// Where this boot stands, if it's on the ground.
spec fn spot(body: Body, foot: Foot) -> F64? {
  :planted(boot, _) = (if foot == :left { body.left } else { body.right }) else return none
  boot.x
}

pub spec fn is_down(body: Body, foot: Foot) -> Bool { spot(body, foot) is not none }

pub spec fn is_down_ahead(body: Body, foot: Foot) -> Bool {
  spot(body, foot) is some(x) and x > body.hip.x
}

// Where this boot came down between two ticks, if it did.
spec fn touchdown(before: Body, after: Body, foot: Foot) -> F64? {
  if is_down(before, foot) { none } else { spot(after, foot) }
}

spec fn is_caught(before: Body, after: Body, foot: Foot, street: Street) -> Bool {
  touchdown(before, after, foot) is some(x) and street.hazard_at(x) is not none
}

// The contact that this boot begins between two ticks, if it lands clear.
spec fn begun(before: Body, after: Body, foot: Foot, street: Street, time: Time) -> List<Contact> {
  x = touchdown(before, after, foot) else return []
  if is_caught(before, after, foot, street) { return [] }
  other: Foot = if foot == :left { :right } else { :left }
  [Contact { foot, x, landed: time, is_beside_caught: is_caught(before, after, other, street) }]
}

// A contact lasts until the first tick at which its boot is off the ground.
spec fn carried_on(contact: Contact, after: Body, time: Time) -> Contact {
  if contact.lifted is none and not is_down(after, contact.foot) {
    Contact { ..contact, lifted: time }
  } else {
    contact
  }
}

pub spec fn a_tick_later(
  record: [Contact],
  before: Body,
  after: Body,
  street: Street,
  time: Time,
) -> List<Contact> {
  record.map(contact => carried_on(contact, after, time))
    + begun(before, after, :left, street, time)
    + begun(before, after, :right, street, time)
}

// The frames are 2 ms apart, and the tub starts on its left boot.
pub spec fn written_down(frames: [Tub], street: Street) -> List<Contact> {
  // That's the start and an hour of ticks. A Time goes no higher, and a walk is far shorter.
  require frames.size <= 1_800_001

  last = frames.size - 1
  if last <= 0 { return [Contact { foot: :left, x: 0.0, landed: 0 }] }
  a_tick_later(
    written_down(frames[..last], street),
    frames[last - 1].body,
    frames[last].body,
    street,
    2 * last,
  )
}

// No boot was caught in this tick, and the tub is still short of the finish line.
spec fn is_uneventful(before: Body, after: Body, street: Street) -> Bool {
  not (after.hip.x >= street.length)
    and every foot: Foot { not is_caught(before, after, foot, street) }
}

// A walk ends as soon as a boot is caught or the tub is over the line, and says which it was.
// Within its first minute, nothing else ends one while the tub is still up and moving.
pub spec fn is_rightly_ended(frames: [Tub], ending: Ending, street: Street) -> Bool {
  last = frames.size - 1
  if last < 1 { return false }
  (before, after) = (frames[last - 1].body, frames[last].body)
  goes_on(frames[..last], street) and match ending {
    :caught(hazard, foot, x) =>
      identical(touchdown(before, after, foot), some(x)) and street.hazard_at(x) == some(hazard)
    :arrived => after.hip.x >= street.length
      and every foot: Foot { not is_caught(before, after, foot, street) }

    // On a street of no length the tub starts over the line. If the energy check refuses its first
    // tick, it sits down there without having arrived.
    else => (is_uneventful(before, after, street) or street.length <= 0.0)
      and has_collapsed(frames, ending, street)
  }
}

// A tub has fallen once its hip is within half a meter of the street. It falls the way it's moving.
pub spec fn has_collapsed(frames: [Tub], ending: Ending, street: Street) -> Bool {
  opaque

  last = frames.size - 1
  if last < 0 { return false }
  body = frames[last].body
  is_low = body.hip.y - street.height_at(body.hip.x) < 0.5
  match ending {
    :fell_forward => is_low and body.velocity.x > 0.0
    :fell_backward => is_low and not (body.velocity.x > 0.0)
    :stood_still => has_stopped(frames) or 2 * last > 60_000
    else => false
  }
}

// It has been slower than 1 cm/s for the last second, or the energy check has stopped it dead.
spec fn has_stopped(frames: [Tub]) -> Bool {
  last = frames.size - 1
  (last >= 500 and every tub in frames[last - 500..] { tub.body.velocity.length() < 0.01 })
    or (last >= 1 and identical(frames[last].body.hip, frames[last - 1].body.hip))
}

pub spec fn goes_on(frames: [Tub], street: Street) -> Bool {
  every i in 1..frames.size { is_uneventful(frames[i - 1].body, frames[i].body, street) }
}

pub spec fn is_left_alone(frames: [Tub], setup: Setup, street: Street) -> Bool {
  every i in 1..frames.size { is_next(frames[i - 1].body, frames[i].body, setup, street) }
}

// It's what a tick of walking gives, unless that would gain energy.
pub spec fn is_next(before: Body, after: Body, setup: Setup, street: Street) -> Bool {
  opaque

  proposed = motion.walked(before, setup, street)
  if proposed.surplus(setup) <= before.surplus(setup) { identical(after, proposed) }
}
