// The card that says how the walk ended, and what to try next.
import icons { Icon }
import ../game
import ../rules/album
import ../rules/gait { prized }
import ../rules/units { in_seconds }
import ../rules/verdict
import ../rules/walk { Walk }
import ./colors { gait_class }
import ./stamps

// The crash gets this long to itself.
const delay_ms = 700

pub view Card() {
  <div role="status">
    if game.walk is some(walk) and game.time >= walk.ended + delay_ms { <Report walk={walk}/> }
  </div>
}

view Report(walk: Walk) {
  live said = verdict.of(game.street, walk)

  // Stet's look has styles of its own for the class "card".
  <div class="walk-card {gait_class(walk.gait())}">
    <h2>{@said.headline}</h2>
    <p>{@said.account}</p>
    if @said.caveat is some(caveat) { <p>{caveat}</p> }
    if walk.ending == :arrived {
      <Reward walk={walk}/>
    } else {
      <p class="advice">{@said.advice}</p>
    }
  </div>
}

view Reward(walk: Walk) {
  live missing = prized.first_where(gait => game.album.find(game.place, gait) is none)

  if game.news.has_won_stamp {
    <p class="prize">
      <Icon name={icons.stamp}/>
      "New stamp! That's {game.album.stamps.size} of {album.stamps_in_all}."
    </p>
  } else if walk.gait() is some(gait) and not gait.is_prized() {
    <p>"No gait lasted for most of the way, so there's no stamp."</p>
  }
  if game.news.best_beaten_by is some(gain) and walk.gait() is some(gait) {
    <p class="prize"><Icon name={icons.timer}/>"New best {gait.name}, by {in_seconds(gain)}!"</p>
  }
  if @missing is some(gait) {
    <p class="advice">"Can you make it {gait.name}? {stamps.hint(gait)}"</p>
  } else if game.album.stamps.size == album.stamps_in_all {
    <p class="advice">"You have every stamp in town. Go and have a bath."</p>
  }
  if game.place.next() is some(next) {
    <button on.click={game.go_to(next)}>
      "On to {next.title}"<Icon name={icons.arrow_right}/>
    </button>
  }
}
