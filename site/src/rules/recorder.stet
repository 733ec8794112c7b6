// Keeps the record of contacts as a walk is worked out, a tick at a time.
import ./contacts { Contact, Foot, Time, is_in_order }
import ./ending { Ending }
import ./energy { Body }
import ./street { Street }
import ./watcher { a_tick_later, is_down }

// The record is ready for another tick: each boot that's down has one open contact, its latest.
pub spec fn is_current(record: [Contact], body: Body, time: Int) -> Bool {
  record.size > 0
    and is_in_order(record)
    and every contact in record { contact.landed <= time and not contact.is_beside_caught }
    and every foot: Foot {
      if is_down(body, foot) {
        any contact in record { contact.foot == foot }
      }
    }
    and every at, contact in record {
      (contact.lifted is none)
        == (is_down(body, contact.foot)
          and every later in at + 1..record.size { record[later].foot != contact.foot })
    }
}

// Records the boots that landed or lifted in this tick, and returns an ending if one was caught.
pub fn record_boots(
  edit record: List<Contact>,
  before: Body,
  body: Body,
  street: Street,
  time: Time,
) -> Ending? {
  proved require is_current(record, before, time - 1)
  claim identical(record, a_tick_later(old record, before, body, street, time))
  claim if result is none { is_current(record, body, time) }
  claim is_in_order(record) and every contact in record { contact.landed <= time }
  claim never panics

  // A caught boot ends the walk only once both have been looked at, so that the legs are alike.
  var caught: Ending? = none
  for foot in Foot.all {
    match (before.leg(foot), body.leg(foot)) {
      (:planted(_, _), :planted(_, _)) => continue
      (:planted(_, _), _) => lift(edit record, foot, time)
      (_, :planted(boot, _)) => {
        if street.hazard_at(boot.x) is some(hazard) {
          if caught is none { caught = :caught(hazard, foot, boot.x) }
        } else {
          record.push(Contact { foot, x: boot.x, landed: time })
        }
      }
      else => continue
    }
  }

  if caught is not none {
    edit latest = record[record.size - 1]
    latest.is_beside_caught = latest.landed == time
  }

  caught
}

fn lift(edit record: List<Contact>, foot: Foot, time: Time) {
  at = record.find_last_where(contact => contact.foot == foot)
    else panic("it lifted without landing")
  record[at].lifted = time
}
