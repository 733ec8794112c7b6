// One whole walk. Nobody can touch the tub once it's let go, so the walk is worked out at once, and
// the page plays it back.
import ./contacts { Contact, Foot, Time, is_in_order, is_step }
import ./ending as endings { Ending, collapse }
import ./energy { Body, Tub, allowance, is_just_shoved, unearned }
import ./film as films { Film, longest_walk_ms }
import ./gait { Gait, gait_at }
import ./motion { tick_ms }
import ./recorder { is_current, record_boots }
import ./setup { Setup }
import ./street { Street }
import ./tumble { tumble }
import ./watcher { goes_on, is_left_alone, is_rightly_ended, written_down }

pub type Walk {
  film: Film,
  pub readonly contacts: List<Contact>,
  pub readonly ending: Ending,
  pub readonly ended: Time,

  // When the tub hit the sea or the street, after its legs had given way.
  pub readonly crashed: Time,
}
  claim is_in_order(@contacts)
  claim every contact in @contacts { contact.landed <= @ended }

pub fn Walk.new(street: Street, setup: Setup) -> Walk {
  // The page waits for this, so it has to come back, whatever the street.
  claim terminates
  claim never panics

  // The record has every landing and lift that the legs made until the ending, and nothing else.
  // This file's claims spell out a tick's 2 ms, so that a slip in `tick_ms` can't change them too.
  claim result.ended <= result.duration()
    and identical(result.contacts, written_down(result.film.frames[..result.ended / 2 + 1], street))

  claim is_rightly_ended(result.film.frames[..result.ended / 2 + 1], result.ending, street)

  // Until the ending, nothing moves the tub or its legs but the laws of motion.
  claim is_left_alone(result.film.frames[..result.ended / 2 + 1], setup, street)

  claim result.setup() == setup
  claim is_just_shoved(result.tub_at(0).body, setup)

  // The limit is the shove that the player set, whatever the walk has kept.
  claim every time: Time {
    unearned(result.tub_at(time).body, setup) <= allowance(setup)
  }

  claim every time: Time {
    unearned(result.tub_at(time + 1).body, setup) <= unearned(result.tub_at(time).body, setup)
  }

  var film = Film(Tub(setup))
  var record: List<Contact> = [Contact { foot: :left, x: 0.0, landed: 0 }]
  ending = walk_to_ending(edit film, edit record, street)
  ended = film.duration()
  crashed = tumble(edit film, street, ending == :arrived)
  Walk { film, contacts: record, ending, ended, crashed }
}

spec fn is_faithful(record: [Contact], film: Film, street: Street) -> Bool {
  identical(record, written_down(film.frames, street))
    and is_left_alone(film.frames, film.setup, street)
    and is_in_order(record)
    and every contact in record { contact.landed <= film.duration() }
}

fn walk_to_ending(edit film: Film, edit record: List<Contact>, street: Street) -> Ending {
  proved require film.duration() <= longest_walk_ms
  proved require is_current(record, film.latest().body, film.duration())
  proved require is_faithful(record, film, street)
  proved require goes_on(film.frames, street)
  claim is_rightly_ended(film.frames, result, street)
  claim film.duration() <= longest_walk_ms + tick_ms
  claim is_faithful(record, film, street)

  loop {
    // The record keeps up with the film, a tick at a time.
    invariant is_current(record, film.latest().body, film.duration())
      and is_faithful(record, film, street)

    // No earlier tick should have ended the walk.
    invariant goes_on(film.frames, street)
    decreases longest_walk_ms - film.duration()

    if walk_a_tick(edit film, edit record, street) is some(ending) { return ending }
  }
}

fn walk_a_tick(edit film: Film, edit record: List<Contact>, street: Street) -> Ending? {
  proved require film.duration() <= longest_walk_ms
  proved require is_current(record, film.latest().body, film.duration())
  proved require is_faithful(record, film, street)
  proved require goes_on(film.frames, street)
  claim if result is some(ending) {
    is_rightly_ended(film.frames, ending, street)
  } else {
    goes_on(film.frames, street) and is_current(record, film.latest().body, film.duration())
  }

  claim is_faithful(record, film, street)
  claim never panics

  before = copy film.latest().body
  last_landed = record[record.size - 1].landed
  body = motion.walked(before, film.setup, street)
  if not film.add(body) { return :stood_still }

  time = film.duration()
  if record_boots(edit record, before, body, street, time) is some(caught) {
    // Of all the endings, this one takes the prover longest to find by itself.
    prove is_rightly_ended(film.frames, caught, street)
    return caught
  }

  if body.hip.x >= street.length { return :arrived }
  collapse(film, street, last_landed)
}

pub fn Walk.setup(self) -> Setup { @film.setup }

// The time until the tub has finished tumbling.
pub fn Walk.duration(self) -> Time { @film.duration() }

pub fn Walk.tub_at(self, time: Int) -> read Tub {
  claim result.setup == @setup()
  claim if 0 <= time <= @duration() { identical(result, @film.frames[time / 2]) }

  @film.frames[(time / tick_ms).clamp(0, @film.frames.size - 1)]
}

// The contacts that had begun by then.
pub fn Walk.contacts_by(self, time: Int) -> [Contact] {
  claim result.size <= @contacts.size and identical(result, @contacts[..result.size])
  claim every at, contact in @contacts { (at < result.size) == (contact.landed <= time) }

  // What's shown as a step on the way is one at the end, and what isn't never becomes one.
  claim every at in 0..result.size { is_step(result, at) == is_step(@contacts, at) }

  // From the ending on, the score counts the same record as the card.
  claim if time >= @ended { identical(result, @contacts[..]) }

  @contacts[..@contacts.partition_point(contact => contact.landed <= time)]
}

// The name that more than half of the named landings have, or else a stagger.
pub fn Walk.gait(self) -> Gait? {
  claim (result is none) == (@contacts.size <= 5)
  claim every name: Gait {
    if name != :stagger and @contacts.size > 5 {
      (result == some(name))
        == (2 * range_list(5, @contacts.size).count(at => gait_at(@contacts, at) == some(name))
          > @contacts.size - 5)
    }
  }

  gait.prevailing(gait.gaits(@contacts))
}
