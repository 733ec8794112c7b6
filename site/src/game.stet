// What the player has chosen, and how far the page has played the walk that came of it.
import ./rules/contacts { Contact }
import ./rules/energy { Tub }
import ./rules/setup as setups { Dial }
import ./rules/streets { Place }
import ./rules/walk as walks { Walk }

pub var place = Place.lather
pub var setup = setups.opening

// This is none until the tub is let go.
pub var walk: Frozen<Walk>? = none

var playhead = 0.0
pub var is_playing = false

pub live street = @place.street()
pub live time = @playhead.to_int_clamped(0, 3_600_000)
pub live tub: Tub = if @walk is some(walk) { walk.tub_at(@time) } else { Tub(@setup) }
pub live contacts: List<Contact> = if @walk is some(walk) { walk.contacts_by(@time) } else { [] }

// There's no steering, so turning a dial takes the tub back to the top.
pub fn turn(dial: Dial, tenths: Int) {
  turned = @setup.turned(dial, tenths)
  if turned == @setup { return }
  carry_back()
  @setup = turned
}

pub fn carry_back() {
  @walk = none
  @playhead = 0.0
  @is_playing = false
}

pub fn let_go() {
  carry_back()
  @walk = Frozen.of(Walk(@street, @setup))
  @is_playing = true
}

task play {
  run while @is_playing

  var last_frame = await Window.next_frame()
  loop {
    now = await Window.next_frame()

    // A hidden tab gets no frames, so a long gap counts as a short one.
    advance(min(now - last_frame, 100.0))
    last_frame = now
  }
}

fn advance(milliseconds: F64) {
  duration = F64(@walk?.duration() else return)
  @playhead = min(@playhead + milliseconds, duration)
  if @playhead == duration { @is_playing = false }
}
