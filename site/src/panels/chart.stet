// The logbook's chart, with leg angle across and stiffness up. Choosing a mark sets the dials.
import widgets/list_keys
import ../game
import ../rules/entry { Entry }
import ../rules/gait { Gait }
import ../rules/listing { spot }
import ../rules/setup { Dial }
import ./colors { gait_class }

// Each notch of a dial has a strip of the chart to itself, so marks never overlap. This is the
// middle of one, as a percentage.
fn along(dial: Dial, tenths: Int) -> F64 {
  notches = (dial.most - dial.least) / dial.notch + 1
  (100.0 * (F64((tenths - dial.least) / dial.notch) + 0.5) / F64(notches)).round_to(3)
}

fn id_of(mark: Entry) -> HtmlName { "mark-{mark.setup.angle}-{mark.setup.stiffness}" }

pub view Chart(listed: List<Entry>) {
  live marks = listing.marked(listed).sorted_by(spot)

  // The marks are one stop for the Tab key, and the arrows move among them.
  var focused: (Int, Int)? = none
  live stop = @marks.find_where(mark => some(spot(mark)) == @focused) else 0

  fn step(key: KeyEvent) {
    move = list_keys.move_for(key.key, :row) else return
    to = list_keys.item_after(move, @stop, @marks.size, :stop, _ => true) else return
    key.prevent_default()
    Window.focus(id_of(@marks[to]))
  }

  <div class="scatter">
    <span class="up">"Spring stiffness, kN/m"</span>
    <div class="plot drawing" role="toolbar" aria-label="Chart of the entries">
      for tenths in [100, 150, 200, 250] {
        <i class="tick across" style.left="{along(:angle, tenths)}%">
          <span>"{tenths / 10}°"</span>
        </i>
      }
      for tenths in [60, 100, 140, 180, 220] {
        <i class="tick level" style.bottom="{along(:stiffness, tenths)}%">
          <span>{tenths / 10}</span>
        </i>
      }
      <i
        class="here"
        role="img"
        aria-label="The dials are at {game.setup.figures()}"
        style.left="{along(:angle, game.setup.angle)}%"
        style.bottom="{along(:stiffness, game.setup.stiffness)}%"
      ></i>
      for at, mark in @marks key spot(mark) {
        <Mark
          mark={mark}
          is_stop={at == @stop}
          on.focus={@focused = spot(mark)}
          on.keydown={step(event)}
        />
      }
    </div>
    <span class="beneath">"Leg angle"</span>
    <ul class="key">
      for gait in Gait.all { <li class={gait_class(gait)}>{gait.name}</li> }
      <li>"no gait"</li>
    </ul>
    <ul class="key shapes">
      <li class="arrival">"reached the sea"</li>
      <li class="failure">"didn't"</li>
      <li class="ring">"the dials now"</li>
    </ul>
  </div>
}

view Mark(mark: Entry, is_stop: Bool, ...button) {
  <button
    id={id_of(mark)}
    class="plain mark {gait_class(mark.gait)}"
    class.arrival={mark.time() is not none}
    aria-label={mark.in_full()}
    data-tip={mark.in_full()}
    tabindex={if is_stop { 0 } else { -1 }}
    style.left="{along(:angle, mark.setup.angle)}%"
    style.bottom="{along(:stiffness, mark.setup.stiffness)}%"
    on.click={game.turn_to(mark.setup)}
    ...
  ></button>
}
