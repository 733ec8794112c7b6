// The running count of steps, the gait and the distance.
import ../game
import ../rules/contacts
import ../rules/units { in_meters }
import ./colors { gait_class }

live decimeters = game.walk?.scored_decimeters(game.street, game.time) else 0
live gait = if game.walk is some(walk) { walk.scored_gait(game.time) } else { none }

pub view Score() {
  <dl class="score">
    <div><dt>"Steps"</dt><dd>{contacts.count_steps(game.contacts)}</dd></div>
    <div>
      <dt>"Gait"</dt>
      <dd class={gait_class(@gait)}>{@gait?.title else "—"}</dd>
    </div>
    <div><dt>"Distance"</dt><dd>{in_meters(@decimeters)}</dd></div>
  </dl>
}
