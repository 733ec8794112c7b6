// The choice of street, and the stamps that have been won on each.
import icons { Icon }
import widgets/tabs
import ../game
import ../logbooks
import ../rules/album
import ../rules/entry { in_seconds }
import ../rules/gait { Gait }
import ../rules/streets { Place }

pub table hint(gait: Gait) -> Str {
  :limp               => "Try long strides."
  :gallop             => "Try short strides on stiff springs."
  :stroll or :stagger => "Try middling strides on softer springs."
}

pub view StreetTabs() {
  // On a phone the row scrolls, and a link or a button may choose a street that's out of sight.
  task show_chosen {
    restart on game.place

    await next_draw()
    Window.scroll_into_view("street-{game.place.name}")
  }

  <tabs.Tabs
    id="streets"
    class="streets"
    aria-label="Streets"
    items={Place.all}
    selected={game.place}
    on.select={game.go_to(value)}
  >
    view label(place) {
      won = album.prized.count(gait => game.album.find(place, gait) is not none)
      <span id="street-{place.name}" class="street-name">{place.title}</span>
      <span class="pips" role="img" aria-label="{won} of 3 stamps">
        for gait in album.prized {
          <i class="gait-{gait.name}" class.won={game.album.find(place, gait) is not none}></i>
        }
      </span>
    }
  </tabs.Tabs>
}

pub view Goal() {
  <div class="goal">
    <p><strong>{game.place.blurb}</strong>" Reach the sea in each gait:"</p>
    <ul>
      for gait in album.prized {
        <li class="gait-{gait.name}">
          if game.album.find(game.place, gait) is some(stamp) {
            <button
              class="plain stamp won"
              aria-label="Watch your {gait.name} again"
              data-tip="Watch it again"
              on.click={game.watch_again(stamp)}
            >
              <Icon name={icons.check}/>
              {gait.title}
            </button>
          } else {
            <span class="stamp" tabindex="0" data-tip={hint(gait)}>{gait.title}</span>
          }
          if logbooks.book?.best_time(gait) is some(time) {
            <small class="best">"best {in_seconds(time)}"</small>
          }
        </li>
      }
    </ul>
  </div>
}
