// The running count of steps, the gait and the distance.
import ../game
import ../rules/contacts

// A skid after a fall doesn't count.
live distance = if game.walk is some(walk) {
  walk.tub_at(min(game.time, walk.ended)).body.hip.x.clamp(0.0, game.street.length)
} else {
  0.0
}

live gait = if game.walk is some(walk) { walk.scored_gait(game.time) } else { none }

pub view Score() {
  <dl class="score">
    <div><dt>"Steps"</dt><dd>{contacts.count_steps(game.contacts)}</dd></div>
    <div>
      <dt>"Gait"</dt>
      <dd class="gait-{@gait?.name else "none"}">{@gait?.title else "—"}</dd>
    </div>
    <div><dt>"Distance"</dt><dd>"{@distance.to_fixed(1)} m"</dd></div>
  </dl>
}
