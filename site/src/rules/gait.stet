// The gait is named from the recorded contacts. Nothing here can see the dials or the tub.
import json { Json }
import ./contacts { Contact, count_steps, follows_flight, has_its_moment, is_step }

pub table Gait | title: Str | meaning: Str {
  stroll       | "Stroll"   | "Even steps, with a boot always on the ground."
  limp         | "Limp"     | "Slow step, quick step, slow step, quick step."
  gallop       | "Gallop"   | "Both boots leave the ground between landings."
  stagger      | "Stagger"  | "No pattern that anyone has a name for."
}

pub Gait is Json

// These win stamps and have best times. Claims say "not a stagger" instead, so that a slip in this
// list can't change them too.
pub const prized: List<Gait> = [:stroll, :limp, :gallop]

pub fn Gait.is_prized(self) -> Bool { prized.has(self) }

// A gait is read from four landings in a row, which is two by each foot. The very first landing
// ends only half a step, so it's left out, and the fifth is the first to have a gait.
const first_named = 5

// The milliseconds between this landing and the one before.
fn pace(contacts: [Contact], at: Size) -> Int {
  require 0 < at < contacts.size

  (contacts[at].landed - contacts[at - 1].landed).abs()
}

// The gait of the four landings that end at this one, or none if it's too soon to say.
pub fn gait_at(contacts: [Contact], at: Size) -> Gait? {
  require at < contacts.size

  // Claims spell out the 5, so that a slip in `first_named` can't change them too. The contact at 0
  // is the boot that the tub starts on.
  claim (result is none) == (at < 5)
  claim if at >= 5 { result == some(described(contacts, at)) }

  // A tub that hops or jumps is never said to walk, and one that stays down never gallops.
  claim if result is some(gait) and gait != :stagger {
    every i in at - 3..=at {
      contacts[i].foot != contacts[i - 1].foot and has_its_moment(contacts, i)
    }
  }

  claim if result == some(:gallop) {
    any i in at - 3..=at { follows_flight(contacts, i) }
  }

  // Steps that all take as long are never a limp.
  claim if result == some(:limp) { took(contacts, at) != took(contacts, at - 1) }

  if at < first_named { return none }
  recent = [at - 3, at - 2, at - 1, at]
  if not recent.all(i => is_step(contacts, i)) { return :stagger }

  flights = recent.count(i => follows_flight(contacts, i))
  if flights >= 2 { return :gallop }
  if flights == 1 { return :stagger }

  (a, b) = (pace(contacts, at - 3), pace(contacts, at - 2))
  (c, d) = (pace(contacts, at - 1), pace(contacts, at))
  if is_much_slower(min(a, c), max(b, d)) or is_much_slower(min(b, d), max(a, c)) { return :limp }
  if max(max(a, b), max(c, d)) * 2 <= min(min(a, b), min(c, d)) * 3 { :stroll } else { :stagger }
}

fn is_much_slower(pace: Int, other: Int) -> Bool { pace * 100 > other * 115 }

spec fn took(contacts: [Contact], at: Int) -> Int {
  require 0 < at < contacts.size

  (contacts[at].landed - contacts[at - 1].landed).abs()
}

// The names as a watcher would define them, to hold `gait_at` to.
spec fn described(contacts: [Contact], at: Int) -> Gait {
  require 5 <= at < contacts.size

  alternates = every i in at - 3..=at { is_step(contacts, i) }
  flies_twice = any i in at - 3..=at {
    any j in at - 3..i { follows_flight(contacts, i) and follows_flight(contacts, j) }
  }

  stays_down = every i in at - 3..=at { not follows_flight(contacts, i) }

  // Each step by one foot takes over 15% longer than each by the other.
  favors_a_foot = any slow in at - 1..=at {
    every i in at - 3..=at {
      every j in at - 3..=at {
        if contacts[i].foot == contacts[slow].foot and contacts[j].foot != contacts[slow].foot {
          100 * took(contacts, i) > 115 * took(contacts, j)
        }
      }
    }
  }

  // No step takes more than half as long again as another.
  is_even = every i in at - 3..=at {
    every j in at - 3..=at { 2 * took(contacts, i) <= 3 * took(contacts, j) }
  }

  if alternates and flies_twice {
    :gallop
  } else if alternates and stays_down and favors_a_foot {
    :limp
  } else if alternates and stays_down and is_even {
    :stroll
  } else {
    :stagger
  }
}

// Swapping left for right in a record changes neither its count nor its gaits.
pub proof fn swapped_record_reads_the_same(contacts: [Contact], swapped: [Contact]) {
  require swapped.size == contacts.size
  require every at, contact in contacts {
    identical(swapped[at], Contact {
      ..contact,
      foot: if contact.foot == :left { :right } else { :left },
    })
  }

  claim count_steps(swapped) == count_steps(contacts)
  claim every at in 0..contacts.size { gait_at(swapped, at) == gait_at(contacts, at) }

  prove every at in 0..contacts.size { is_step(swapped, at) == is_step(contacts, at) }
  prove every at in 0..contacts.size { follows_flight(swapped, at) == follows_flight(contacts, at) }
}

// The gait at each landing that has one, in the order of the record.
pub fn gaits(contacts: [Contact]) -> List<Gait> {
  claim result.size == max(contacts.size - 5, 0)
  claim every at in 5..contacts.size { gait_at(contacts, at) == some(result[at - 5]) }

  List.filled_by(contacts.size, at => gait_at(contacts, at)).filter_map(gait => gait)
}

// A whole walk is named for the gait that it kept at more than half of its landings.
pub fn prevailing(named: [Gait]) -> Gait? {
  claim (result is none) == named.is_empty()
  claim every gait: Gait {
    if gait != :stagger {
      (result == some(gait)) == (2 * named.count(it => it == gait) > named.size)
    }
  }

  if named.is_empty() { return none }
  Gait.all.first_where(gait => 2 * named.count(it => it == gait) > named.size) else :stagger
}
