// The tries that the browser has saved, which are the same in every tab.
import storage
import ./rules/logbook { Logbook }
import ./rules/setup { Setup }
import ./rules/streets { Place }
import ./rules/tries { Try, forgotten_key_for, key_for }

live saved = storage.records<Try>("logbook")
pub live is_loading = @saved.is_loading

// Each of these gives a street's tries, oldest first.
pub fn entered(place: Place) -> List<Try> { tries.on(place, @saved.all) }

pub fn forgotten(place: Place) -> List<Try> { tries.forgotten_on(place, @saved.all) }

pub fn all(place: Place) -> List<Try> { entered(place) + forgotten(place) }

// What can't be read might say that it was.
pub fn may_be_forgotten(place: Place, setup: Setup) -> Bool {
  key = forgotten_key_for(place, setup)
  @saved.all.has(key) or @saved.unreadable.has(key) or @saved.is_unavailable
}

// Saves a try as its street's newest.
pub fn add(place: Place, setup: Setup) {
  order = tries.next_order(entered(place), Clock.now().ms())
  @saved.set(key_for(place, setup), Try { place, setup, order })
}

// Leaves saved just what it takes to build this logbook again.
pub fn trim_to(place: Place, book: Logbook) {
  changes = tries.trimming(place, @saved.all, book)
  for key in changes.to_remove { @saved.remove(key) }
  for key, tried in changes.to_save { @saved.set(key, tried) }
}
