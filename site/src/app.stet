// A bathtub on bedspring legs, which gravity walks down a street.
import widgets/dialog
import widgets/tabs
import widgets/toasts
import widgets/tooltips
import ./commands
import ./logbooks
import ./panels/budget { Budget }
import ./panels/card { Card }
import ./panels/controls { Controls }
import ./panels/footprints { Footprints }
import ./panels/logbook { Logbook }
import ./panels/replay { Replay }
import ./panels/rhythm { Rhythm }
import ./panels/score { Score }
import ./panels/stamps { Stamps }
import ./panels/street_tabs { StreetTabs }
import ./panels/tools { Tools }
import ./scene/stage { Stage }

// Nothing is forgotten without a yes.
claim before logbooks.forget(_, _) { dialog.confirm returned true }

view Page() {
  <main on.keydown={commands.press(event)}>
    <header class="masthead">
      <hgroup>
        <h1>"The Bathtub Takes a Walk"</h1><p>"No motor, no steering. Just one shove."</p>
      </hgroup>
      <StreetTabs/>
      <Tools/>
    </header>
    <tabs.Panel id="streets" class="stage"><Stage/><Score/><Stamps/><Card/></tabs.Panel>
    <div class="deck"><Controls/><Footprints><Replay/></Footprints><Rhythm/><Budget/></div>
    <Logbook/>
    <dialog.ConfirmDialog/>
    <toasts.ToastList/>
    <tooltips.Tooltips/>
  </main>
}
