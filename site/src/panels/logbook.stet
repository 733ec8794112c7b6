// The street's logbook: every setting that has been tried on it, and how each one ended.
import ../game
import ../logbooks
import ../rules/gait { Gait }
import ../rules/listing
import ./chart { Chart }
import ./entries { Entries }
import ./forget { Forget }

pub view Logbook() {
  var only: Gait? = none
  live listed = logbooks.book.map(book => listing.listed(book.entries, @only))

  <section class="panel logbook">
    <header>
      <h2 id="logbook-heading" tabindex="-1">"Logbook"</h2>

      // The button is disabled once it has emptied the list, so it can't keep the focus.
      <Forget listed={@listed else []} on.forget={Window.focus("logbook-heading")}/>
      <div class="segmented" role="group" aria-label="Gaits to list">
        <button class="small" aria-pressed={@only is none} on.click={@only = none}>"All"</button>
        for gait in Gait.all {
          <button class="small" aria-pressed={@only == some(gait)} on.click={@only = gait}>
            {gait.title}
          </button>
        }
      </div>
    </header>
    <Chart listed={@listed else []}/>

    // Another list starts from its top.
    <Entries key={(game.place, @only)} listed={@listed} empty={how_to_fill(@only)}/>
  </section>
}

fn how_to_fill(only: Gait?) -> Text {
  gait =
    only else return "No entries yet. Let go and play a walk to its end, and it's entered here."
  "No {gait.name}s yet. Play a walk that ends in a {gait.name}, at the sea or short of it, and it's listed here."
}
