// The last few seconds of contacts, which are what the gait is named from.
import ../game
import ../rules/contacts { Foot, follows_flight }
import ../rules/gait
import ./colors { gait_class }

const span_ms = 4000

// The chart stops when the walk does, so that its last steps can be studied.
live now: Int = min(game.time, game.walk?.ended else 0)
live start = max(@now - span_ms, 0)

// The caption speaks of the last four landings, even at the sea.
live recent_gait = gait.gaits(game.contacts).last()

pub view Rhythm() {
  <section class="panel rhythm">
    <header>
      <h2>"Contacts"</h2>
      <ul class="key">
        <li class="left">"left down"</li>
        <li class="right">"right down"</li>
        <li class="flight">"in the air"</li>
      </ul>
    </header>
    <div class="lanes drawing" role="img" aria-label="When each boot was down, over four seconds">
      for i, contact in game.contacts key i {
        if follows_flight(game.contacts, i) {
          <Bar kind="flight" from={took_off(i)} to={contact.landed}/>
        }
        <Bar
          kind={lane(contact.foot)}
          from={contact.landed}
          to={min(contact.lifted else @now, @now)}
        />
      }
    </div>
    <p>
      if @recent_gait is some(named) {
        <strong class={gait_class(named)}>"{named.title}. "</strong>
        {named.meaning}
      } else {
        "It takes five landings to name a gait."
      }
    </p>
  </section>
}

table lane(foot: Foot) -> Literal {
  :left  => "left"
  :right => "right"
}

// When the last boot left the ground, before this landing.
fn took_off(at: Size) -> Int {
  game.contacts[..at].filter_map(contact => contact.lifted).max() else 0
}

view Bar(kind: Literal, from: Int, to: Int) {
  if to > @start {
    left = max(from, @start) - @start
    <i class={kind} style.left="{percent(left)}%" style.width="{percent(to - @start - left)}%"></i>
  }
}

fn percent(milliseconds: Int) -> F64 { 100.0 * F64(milliseconds) / F64(span_ms) }
