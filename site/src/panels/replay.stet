// Pausing, slowing and rewinding a walk. None of them changes what happens in it.
import icons { Icon }
import ../game { Speed }
import ./slider { Slider }

const notch_ms = 20

// A slider stops only at its notches, so its last one mustn't fall short of the walk's end.
live last_notch = Int(game.walk?.duration() else 0).ceil_div(notch_ms) * notch_ms

pub view Replay() {
  <div class="replay">
    <button
      class="icon small ghost"
      aria-label={if game.is_playing { "Pause" } else { "Play" }}
      disabled={game.walk is none}
      on.click={game.pause_or_play()}
    >
      if game.is_playing { <Icon name={icons.pause}/> } else { <Icon name={icons.play}/> }
    </button>
    // Until the walk has ended, its range or a moving thumb would give away how long it lasts.
    <Slider
      aria-label="Rewind"
      aria-valuetext="{(F64(game.time) / 1000.0).to_fixed(2)} seconds"
      min="0"
      max={if game.has_ended { @last_notch } else { 0 }}
      step={notch_ms}
      disabled={not game.has_ended}
      setting={if game.has_ended { game.time } else { 0 }}
      on.slide={game.seek(value)}
    />
    <div class="segmented" role="group" aria-label="Speed">
      for speed in Speed.all {
        <button
          class="small"
          aria-label={speed.title}
          data-tip={speed.title}
          aria-pressed={game.speed == speed}
          on.click={game.set_speed(speed)}
        >
          {speed.label}
        </button>
      }
    </div>
  </div>
}
