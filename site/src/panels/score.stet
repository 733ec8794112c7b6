// The running count of steps, the gait and the distance.
import ../game
import ../rules/contacts
import ../rules/gait

live gait_now = gait.gaits(game.contacts).last()
live distance = game.tub.body.hip.x.clamp(0.0, game.street.length)

pub view Score() {
  <dl class="score">
    <div><dt>"Steps"</dt><dd>{contacts.count_steps(game.contacts)}</dd></div>
    <div>
      <dt>"Gait"</dt><dd class="gait-{@gait_now?.name else "none"}">{@gait_now?.title else "—"}</dd>
    </div>
    <div><dt>"Distance"</dt><dd>"{@distance.to_fixed(1)} m"</dd></div>
  </dl>
}
