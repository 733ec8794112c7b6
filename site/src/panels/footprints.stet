// The whole street from above, with the footprints of this walk and the one before.
import ../game
import ../rules/street { Stretch }
import ../rules/trail { Print, Trail }
import ./colors { gait_class }

// The map runs this many meters beyond each end of the street.
const margin = 0.6

live map_length = game.street.length + 2.0 * margin

// Places and widths on the map are percentages.
fn across(x: F64) -> F64 { share(x + margin).clamp(0.0, 100.0) }

fn share(meters: F64) -> F64 { (100.0 * meters / @map_length).round_to(2) }

// The children go in the header.
pub view Footprints(children: view()) {
  <section class="panel footprints">
    <header>
      <h2>"Footprints"</h2>
      children()
      <ul class="key">
        <li class="left">"left"</li>
        <li class="right">"right"</li>
        <li class="hollow">"not a step"</li>
        <li class="faded">"last try"</li>
        <li class="curb">"curb"</li>
        <li class="drain">"drain"</li>
      </ul>
    </header>
    <div class="spells">
      for i, spell in game.trail.spells key i {
        <span
          class="spell {gait_class(spell.gait)}"
          tabindex="0"
          data-tip={spell.gait.title}
          style.left="{across(spell.from)}%"
          style.width="{across(spell.to) - across(spell.from)}%"
        >
          <span>{spell.gait.title}</span>
        </span>
      }
    </div>
    <div
      class="map drawing"
      role="group"
      aria-label="A map of the street with {game.trail.prints.size.with_noun("footprint", "footprints")}"
    >
      for i, road in game.street.crossings key i { <Patch kind="road" stretch={road}/> }
      for i, curb in game.street.curbs() key i { <Patch kind="curb" stretch={curb}/> }
      for i, drain in game.street.drains key i { <Patch kind="drain" stretch={drain}/> }
      <Patch
        kind="sea"
        stretch={Stretch { from: game.street.length, to: game.street.length + margin }}
      />
      <div class="last" role="group" aria-label="Last try"><Marks trail={game.last_trail}/></div>
      <div class="now" role="group" aria-label="This try"><Marks trail={game.trail}/></div>
      <i class="tub" style.left="{across(game.tub.body.hip.x)}%"></i>
    </div>
  </section>
}

view Patch(kind: Literal, stretch: Stretch) {
  <i
    class="patch {kind}"
    style.left="{across(stretch.from)}%"
    style.width="{share(stretch.to - stretch.from)}%"
  ></i>
}

view Marks(trail: Trail) {
  for i, print in trail.prints key i {
    <i
      class="print {print.foot.name}"
      class.misstep={print.misstep is not none}
      role="img"
      aria-label={describe(print)}
      tabindex="0"
      data-tip={describe(print)}
      style.left="{across(print.x)}%"
    ></i>
  }
  if trail.mishap is some(x) {
    tip = "It went wrong at {x.to_fixed(2)} m"
    <b
      class="mishap"
      role="img"
      aria-label={tip}
      tabindex="0"
      data-tip={tip}
      style.left="{across(x)}%"
    >
      "×"
    </b>
  }
}

fn describe(print: Print) -> Text {
  landing = "{print.foot.name} at {print.x.to_fixed(2)} m"
  if print.misstep is some(misstep) { "{landing}, {misstep.words} and not a step" } else { landing }
}
