// The choice of street, with a pip under each for every stamp that can be won there.
import widgets/tabs
import ../game
import ../rules/gait { prized }
import ../rules/streets { Place }
import ./colors { gait_class }

pub view StreetTabs() {
  // On a phone the row scrolls, and a link or a button may choose a street that's out of sight.
  task show_chosen {
    restart on game.place

    await next_draw()
    Window.scroll_into_view("street-{game.place.name}")
  }

  <tabs.Tabs
    id="streets"
    class="streets"
    aria-label="Streets"
    items={Place.all}
    selected={game.place}
    on.select={game.go_to(value)}
  >
    view label(place) {
      won = prized.count(gait => game.album.find(place, gait) is not none)
      <span id="street-{place.name}" class="street-name">{place.title}</span>
      <span class="pips" role="img" aria-label="{won} of {prized.size} stamps">
        for gait in prized {
          <i class={gait_class(gait)} class.won={game.album.find(place, gait) is not none}></i>
        }
      </span>
    }
  </tabs.Tabs>
}
