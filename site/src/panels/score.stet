// The running count of steps, the gait and the distance.
import ../game
import ../rules/contacts
import ../rules/score { scored_decimeters, scored_gait }
import ../rules/units { in_meters }
import ./colors { gait_class }

live decimeters = if game.walk is some(walk) {
  scored_decimeters(walk, game.street, game.time)
} else {
  0
}

live gait = if game.walk is some(walk) { scored_gait(walk, game.time) } else { none }

pub view Score() {
  <dl class="score">
    <div><dt>"Steps"</dt><dd>{contacts.count_steps(game.contacts)}</dd></div>
    <div>
      <dt>"Gait"</dt>
      <dd class={gait_class(@gait)}>{@gait?.title else "—"}</dd>
    </div>
    <div><dt>"Distance"</dt><dd>{in_meters(@decimeters)}</dd></div>
  </dl>
}
