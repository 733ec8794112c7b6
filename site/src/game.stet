// What the player has chosen, and how far the page has played the walk that came of it.
import storage
import ./logbooks
import ./rules/album as albums { Album, Stamp }
import ./rules/contacts { Contact, Time }
import ./rules/cues
import ./rules/energy { Tub }
import ./rules/setup as setups { Dial, Setup }
import ./rules/streets { Place }
import ./rules/trail as trails { Trail }
import ./rules/walk as walks { Walk }
import ./sound

pub table Speed | label: Str | title: Str     | rate: F64 {
  slow          | "¼×"       | "Slow motion"  | 0.25
  real          | "1×"       | "Real speed"   | 1.0
  fast          | "3×"       | "Fast forward" | 3.0
}

pub var place = Place.lather
pub var setup = setups.opening

// This is none until the tub is let go.
pub var walk: Frozen<Walk>? = none

// What's being played was walked with the dials that the page shows.
tested claim if @walk is some(walk) { walk.setup() == @setup }

var playhead = 0.0
pub var is_playing = false
pub var speed = Speed.real

// Whether this walk has been played as far as its ending.
pub var has_ended = false

// What the card has to announce, until the walk is started again or carried back.
pub data News { has_won_stamp: Bool = false, best_beaten_by: Time? = none }
pub var news = News {}

// The footprints of the try before, on this street, to compare with.
pub var last_trail = Trail {}

live saved_album = storage.slot("album", Album(), from_text: albums.from_text)
pub live album = @saved_album.value

pub live street = @place.street()
pub live time = @playhead.to_int_clamped(0, 3_600_000)
pub live tub: Tub = if @walk is some(walk) { walk.tub_at(@time) } else { Tub(@setup) }
pub live contacts: List<Contact> = if @walk is some(walk) { walk.contacts_by(@time) } else { [] }
pub live trail = if @walk is some(walk) { trails.of(walk, @time) } else { Trail {} }

pub fn turn(dial: Dial, tenths: Int) { turn_to(@setup.turned(dial, tenths)) }

// There's no steering, so turning a dial takes the tub back to the top.
pub fn turn_to(turned: Setup) {
  if turned == @setup { return }
  carry_back()
  @setup = turned
}

pub fn go_to(chosen: Place) {
  if chosen == @place { return }
  carry_back()
  @place = chosen
  @last_trail = Trail {}
}

pub fn watch_again(stamp: Stamp) {
  go_to(stamp.place)
  turn_to(stamp.setup)
  let_go()
}

pub fn carry_back() {
  if @walk is some(walk) {
    @last_trail = trails.of(walk, if @has_ended { walk.ended } else { @time })
  }

  return_to_top()
  @walk = none
  @is_playing = false
}

// Starting a walk again before it has been carried back is no new try, so the last one's trail
// stays.
pub fn let_go() {
  return_to_top()
  if @walk is none { @walk = Frozen.of(Walk(@street, @setup)) }
  @is_playing = true
}

fn return_to_top() {
  @has_ended = false
  @news = News {}
  @playhead = 0.0
}

pub fn set_speed(chosen: Speed) { @speed = chosen }

// Playing a walk that's over replays it.
pub fn pause_or_play() {
  current = @walk else return
  if @time == current.duration() { @playhead = 0.0 }
  @is_playing = not @is_playing
}

pub fn seek(milliseconds: Int) {
  current = @walk else return
  @playhead = F64(min(milliseconds, current.duration()))
  @is_playing = false
}

task play {
  run while @is_playing

  var last_frame = await Window.next_frame()
  loop {
    now = await Window.next_frame()

    // A hidden tab gets no frames, so a long gap counts as a short one.
    advance(min(now - last_frame, 100.0) * @speed.rate)
    last_frame = now
  }
}

fn advance(milliseconds: F64) {
  current = @walk else return
  before = @time
  @playhead = min(@playhead + milliseconds, F64(current.duration()))
  for cue in cues.between(current, before, @time) { sound.play(cue, current.setup()) }
  if @time == current.duration() { @is_playing = false }
  if @time >= current.ended and not @has_ended { finish(current) }
}

fn finish(finished: Walk) {
  @has_ended = true
  where_walked = @place
  if finished.ending == :arrived {
    @news.has_won_stamp = @saved_album.change(it => it.award(where_walked, finished))
  }

  logbooks.enter_played(where_walked, finished.setup())
}

// A logbook may take a moment to enter a walk, and by then the player may have turned to another.
pub fn announce_best(where_walked: Place, dials: Setup, beaten_by: Time) {
  if (where_walked, dials) == (@place, @setup) { @news.best_beaten_by = beaten_by }
}
