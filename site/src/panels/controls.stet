// The three dials, and the button that lets go.
import icons { Icon }
import ../game
import ../logbooks
import ../rules/setup { Dial }
import ./slider { Slider }

table ends(dial: Dial) -> (Str, Str) {
  :angle     => ("mincing", "striding")
  :stiffness => ("saggy", "twangy")
  :shove     => ("nudge", "heave")
}

pub view Controls() {
  <form class="panel controls" aria-label="Set up the tub" on.submit={game.let_go()}>
    for dial in Dial.all { <DialRow dial={dial}/> }
    <div class="tried">
      <p aria-live="polite">
        if game.walk is none and logbooks.book is some(book) {
          {book.find(game.setup)?.summary() else "Not tried yet."}
        }
      </p>
    </div>
    <footer>
      <button class="primary go">
        if game.walk is none { "Let go" } else { "Go again" }
      </button>
      <button type="button" disabled={game.walk is none} on.click={game.carry_back()}>
        <Icon name={icons.rotate_ccw}/>
        "Carry it back"
      </button>
    </footer>
  </form>
}

view DialRow(dial: Dial) {
  <div class="dial">
    <label for="dial-{dial.name}">{dial.label}</label>
    <span class="reading">{game.setup.reading(dial)}</span>
    <small>{ends(dial).0}</small>
    <Slider
      id="dial-{dial.name}"
      min={dial.least}
      max={dial.most}
      step={dial.notch}
      aria-valuetext={game.setup.reading(dial)}
      setting={game.setup.tenths(dial)}
      on.slide={game.turn(dial, value)}
    />
    <small>{ends(dial).1}</small>
  </div>
}
