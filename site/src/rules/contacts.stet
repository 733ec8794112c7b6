// The record of when and where each boot touched the street, and the steps that it adds up to.

pub type Foot = left | right

// Milliseconds since the tub was let go.
pub type Time = Int where 0 <= it <= 3_600_000

pub data Contact {
  foot: Foot,
  x: F64,
  landed: Time,

  // This is none for a boot that was still down when the walk ended.
  lifted: Time? = none,

  // The other boot came down at the same time and was caught, so it has no contact of its own.
  is_beside_caught: Bool = false,
}

pub fn Contact.is_down_at(self, time: Time) -> Bool {
  @landed <= time and time <= (@lifted else time)
}

// No landing is listed after one that came later.
pub spec fn is_in_order(contacts: [Contact]) -> Bool {
  every later in 0..contacts.size {
    every earlier in 0..later { contacts[earlier].landed <= contacts[later].landed }
  }
}

// A landing is a step only if it's by one boot alone, and the one before it was by the other boot
// alone. The first contact is the foot that the tub starts on, so it isn't one.
pub fn is_step(contacts: [Contact], at: Size) -> Bool {
  require at < contacts.size
  claim result
    == (at > 0
      and contacts[at].foot != contacts[at - 1].foot
      and has_its_moment(contacts, at)
      and has_its_moment(contacts, at - 1))

  at > 0
    and contacts[at].foot != contacts[at - 1].foot
    and is_alone(contacts, at)
    and is_alone(contacts, at - 1)
}

pub fn is_alone(contacts: [Contact], at: Size) -> Bool {
  require at < contacts.size

  for other, contact in contacts {
    if other != at and contact.landed == contacts[at].landed { return false }
  }

  not contacts[at].is_beside_caught
}

// No other boot came down at the same time as this one.
pub spec fn has_its_moment(contacts: [Contact], at: Int) -> Bool {
  require 0 <= at < contacts.size

  not contacts[at].is_beside_caught and every other in 0..contacts.size {
    other == at or contacts[other].landed != contacts[at].landed
  }
}

pub fn count_steps(contacts: [Contact]) -> Int {
  claim result == range_list(0, contacts.size).count(at => is_step(contacts, at))

  // A tub that only ever jumps on both boots takes no steps.
  claim if every at in 1..contacts.size { not has_its_moment(contacts, at) } { result == 0 }

  // However much one foot hops, it can't run up the count without the other.
  claim result <= 2 * contacts.count(contact => contact.foot == :left)
  claim result <= 2 * contacts.count(contact => contact.foot == :right)

  var steps = 0
  for at in 0..contacts.size {
    // A contact takes part in two steps at most, and the latest has only had its first.
    invariant every foot: Foot {
      steps + (if at > 0 and contacts[at - 1].foot == foot { 1 } else { 0 })
        <= 2 * contacts[..at].count(contact => contact.foot == foot)
    }

    if is_step(contacts, at) { steps += 1 }
  }

  steps
}

// Whether the tub had no boot on the ground just before this landing.
pub fn follows_flight(contacts: [Contact], at: Size) -> Bool {
  require at < contacts.size
  claim result
    == (at > 0 and every earlier in contacts[..at] {
      earlier.lifted is some(lifted) and lifted < contacts[at].landed
    })

  landed = contacts[at].landed
  at > 0 and contacts[..at].all(earlier => (earlier.lifted else landed) < landed)
}
