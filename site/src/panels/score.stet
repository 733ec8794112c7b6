// The running count of steps, the gait and the distance.
import ../game
import ../rules/contacts

// A skid after a fall doesn't count.
live distance = if game.walk is some(walk) {
  walk.tub_at(min(game.time, walk.ended)).body.hip.x.clamp(0.0, game.street.length)
} else {
  0.0
}

pub view Score() {
  <dl class="score">
    <div><dt>"Steps"</dt><dd>{contacts.count_steps(game.contacts)}</dd></div>
    <div>
      <dt>"Gait"</dt>
      <dd class="gait-{game.gait_now?.name else "none"}">{game.gait_now?.title else "—"}</dd>
    </div>
    <div><dt>"Distance"</dt><dd>"{@distance.to_fixed(1)} m"</dd></div>
  </dl>
}
