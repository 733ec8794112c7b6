// What's saved of the logbooks. It's only which settings were played, and in what order, so that
// nothing saved can be wrong about how a walk ends.
import json { Json }
import ./entry { Entry }
import ./logbook { Logbook }
import ./setup { Setup }
import ./streets { Place }

pub data Try { place: Place, setup: Setup, order: Int }
pub Try is Json

// Each setting is saved under a key of its own, so two tabs never write over each other's.
pub fn key_for(place: Place, setup: Setup) -> Text {
  "{place.name}-{setup.angle}-{setup.stiffness}-{setup.shove}"
}

// The few forgotten tries that still matter are moved to keys like this.
pub fn forgotten_key_for(place: Place, setup: Setup) -> Text { "forgotten-{key_for(place, setup)}" }

pub fn on(place: Place, saved: Map<Text, Try>) -> List<Try> { under(key_for, place, saved) }

pub fn forgotten_on(place: Place, saved: Map<Text, Try>) -> List<Try> {
  under(forgotten_key_for, place, saved)
}

// A street's tries, oldest first. Tabs that save at the same moment can give two the same order.
fn under(key_of: fn(Place, Setup) -> Text, place: Place, saved: Map<Text, Try>) -> List<Try> {
  var found = List<Try>()
  for key, tried in saved {
    // One that disagrees with its key is damaged, and could give away a walk that nobody played.
    if tried.place == place and key == key_of(place, tried.setup) { found.push(tried) }
  }

  found.sorted_by(tried => (tried.order, key_for(place, tried.setup)))
}

// It's at least the time, so a setting that's forgotten and played again is told from its old try.
// Damage can leave an order that has no next, and that mustn't stop later walks from being saved.
pub fn next_order(tries: [Try], now_ms: Int) -> Int {
  latest = tries.map(tried => tried.order).max() else 0
  max(latest.checked_add(1) else latest, now_ms)
}

pub data Changes { to_remove: List<Text>, to_save: Map<Text, Try> }

// What it takes to leave a street with just the tries that its logbook holds, each under the right
// key. Two tabs can leave a try saved that has been pushed out. That goes too, or it would come
// back.
pub fn trimming(place: Place, saved: Map<Text, Try>, book: Logbook) -> Changes {
  (entered, forgotten) = (on(place, saved), forgotten_on(place, saved))
  before = by_key(entered, forgotten)
  after = by_key(behind(book.entries, entered), behind(book.forgotten, entered + forgotten))
  Changes {
    to_remove: before.keys().filter(key => not after.has(key)),
    to_save: after.filter((key, _) => not before.has(key)),
  }
}

// Those of a street's tries that these entries were worked out from.
pub fn behind(entries: [Entry], tries: [Try]) -> List<Try> {
  tries.filter(tried => entries.any(entry => entry.setup == tried.setup))
}

fn by_key(entered: [Try], forgotten: [Try]) -> Map<Text, Try> {
  var keyed = Map<Text, Try>()
  for tried in entered { keyed[key_for(tried.place, tried.setup)] = tried }
  for tried in forgotten { keyed[forgotten_key_for(tried.place, tried.setup)] = tried }

  keyed
}
