// The chosen street's stamps, won or missing, with its best times.
import icons { Icon }
import ../game
import ../logbooks
import ../rules/gait { Gait, prized }
import ../rules/units { in_seconds }
import ./colors { gait_class }

pub table hint(gait: Gait) -> Str {
  :limp               => "Try long strides."
  :gallop             => "Try short strides on stiff springs."
  :stroll or :stagger => "Try middling strides on softer springs."
}

pub view Stamps() {
  <div class="goal">
    <p><strong>{game.place.blurb}</strong>" Reach the sea in each gait:"</p>
    <ul>
      for gait in prized {
        <li class={gait_class(gait)}>
          if game.album.find(game.place, gait) is some(stamp) {
            <button
              class="plain stamp won"
              aria-label="Watch your {gait.name} again"
              data-tip="Watch it again"
              on.click={game.watch_again(stamp)}
            >
              <Icon name={icons.check}/>
              {gait.title}
            </button>
          } else {
            <span class="stamp" tabindex="0" data-tip={hint(gait)}>{gait.title}</span>
          }
          if logbooks.book?.best_time(gait) is some(time) {
            <small class="best">"best {in_seconds(time)}"</small>
          }
        </li>
      }
    </ul>
  </div>
}
