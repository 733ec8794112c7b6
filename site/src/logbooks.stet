// The streets' logbooks. Each is built from the saved tries, and any change to it is saved at once.
import ./entry_cache { catch_up, entries_for }
import ./game
import ./rules/album { Stamp }
import ./rules/logbook { Logbook }
import ./rules/setup { Setup }
import ./rules/streets { Place }
import ./rules/tries { Try }
import ./saved_tries

// The chosen street's. It's none for a moment, when that's first shown.
pub live book: Logbook? = if entry_cache.opened.has(game.place) { build(game.place) } else { none }

// The chosen street's has been built already.
fn book_of(place: Place) -> Logbook {
  if place == game.place and @book is some(chosen) { chosen } else { build(place) }
}

fn build(place: Place) -> Logbook {
  stamped = game.album.setups_on(place)
  var built = Logbook(forgotten: entries_for(saved_tries.forgotten(place)))
  for entry in entries_for(saved_tries.entered(place)) { built.enter(entry, stamped) }

  built
}

// The player has played this walk to its ending, so it's entered even if it was forgotten.
pub action enter_played(place: Place, setup: Setup) {
  queue if running

  // The stamps' walks are older, so they go in first.
  await until not enter_stamps.running
  await catch_up(place)
  enter(place, setup)
}

// As the page opens, each stamp's walk that's missing is entered, in the order won.
task enter_stamps {
  stamps = game.album.stamps
  await until not saved_tries.is_loading
  for stamp in stamps {
    // Asking first spares the page from working out every street that has a stamp.
    if not is_missing(stamp) { continue }
    await catch_up(stamp.place)

    // Another tab may have forgotten it meanwhile.
    if is_missing(stamp) { enter(stamp.place, stamp.setup) }
  }
}

fn is_missing(stamp: Stamp) -> Bool {
  not saved_tries.entered(stamp.place).any(tried => tried.setup == stamp.setup)
    and not saved_tries.may_be_forgotten(stamp.place, stamp.setup)
}

// The street has to have been caught up with, or trimming would lose the tries that have no entry.
fn enter(place: Place, setup: Setup) {
  var changed = book_of(place)
  if changed.find(setup) is not none { return }
  entry = entry_cache.work_out(place, setup)
  if changed.gain(entry) is some(by) { game.announce_best(place, setup, by) }
  changed.enter(entry, game.album.setups_on(place))
  saved_tries.add(place, setup)
  saved_tries.trim_to(place, changed)
}

// `asked` are the tries that the player was asked about, and has agreed to forget.
pub fn forget(place: Place, asked: [Try]) {
  await catch_up(place)

  // A try that has been entered afresh since the question has another order, so it stays.
  agreed = saved_tries.entered(place).filter(tried => asked.has(tried)).map(tried => tried.setup)
  var changed = book_of(place)
  changed.forget(agreed, game.album.setups_on(place))
  saved_tries.trim_to(place, changed)
}
