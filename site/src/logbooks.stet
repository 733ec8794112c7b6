// The streets' logbooks, which are worked out from the tries that the browser has saved.
import ./entry_cache { catch_up, entries_for }
import ./game
import ./rules/logbook { Logbook }
import ./rules/setup { Setup }
import ./rules/streets { Place }
import ./rules/tries { Try }
import ./saved_tries

// The chosen street's. It's none for a moment, when that's first shown.
pub live book: Logbook? = if entry_cache.opened.has(game.place) {
  book_of(game.place)
} else {
  none
}

fn book_of(place: Place) -> Logbook {
  stamped = game.album.setups_on(place)
  var built = Logbook(forgotten: entries_for(saved_tries.forgotten(place)))
  for entry in entries_for(saved_tries.entered(place)) { built.enter(entry, stamped) }

  built
}

task enter_stamps {
  for stamp in game.album.stamps { enter(stamp.place, stamp.setup, was_just_played: false) }
}

pub action enter(place: Place, setup: Setup, was_just_played: Bool = true) {
  queue if running

  await until not saved_tries.is_loading

  // This spares the page from working out every street that has a stamp, each time that it opens.
  is_saved = saved_tries.entered(place).any(tried => tried.setup == setup)
  if is_saved and game.album.setups_on(place).has(setup) { return }
  if not was_just_played and saved_tries.may_be_forgotten(place, setup) { return }

  await catch_up(place)

  // Another tab may have forgotten it meanwhile.
  if not was_just_played and saved_tries.may_be_forgotten(place, setup) { return }
  var changed = book_of(place)
  if changed.find(setup) is not none { return }
  entry = entry_cache.work_out(place, setup)
  if changed.gain(entry) is some(by) { game.announce_best(place, setup, by) }
  changed.enter(entry, game.album.setups_on(place))
  saved_tries.add(place, setup)
  saved_tries.trim_to(place, changed)
}

// `asked` are the tries that the player was asked about, and has agreed to forget.
pub fn forget(place: Place, asked: [Try]) {
  await catch_up(place)

  // A try that has been entered afresh since the question has another order, so it stays.
  agreed = saved_tries.entered(place).filter(tried => asked.has(tried)).map(tried => tried.setup)
  var changed = book_of(place)
  changed.forget(agreed, game.album.setups_on(place))
  saved_tries.trim_to(place, changed)
}
