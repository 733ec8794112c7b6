// The streets' logbooks, which are worked out from the tries that the browser has saved.
import widgets/dialog
import ./game
import ./rules/entry { Entry }
import ./rules/logbook { Logbook }
import ./rules/setup { Setup }
import ./rules/streets { Place }
import ./rules/tries { Try }
import ./saved_tries

// A walk takes about 2 ms to work out, so this many don't cost a frame.
const walks_at_once = 3

live tries_here = saved_tries.all(game.place)

// The entries that have been worked out so far, and the streets that have been caught up with.
var known = Map<(Place, Setup), Entry>()
var opened = Set<Place>()

// The chosen street's. It's none for a moment, when that's first shown.
pub live book: Logbook? = if @opened.has(game.place) { book_of(game.place) } else { none }

fn book_of(place: Place) -> Logbook {
  stamped = game.album.setups_on(place)
  var built = Logbook(forgotten: entries_for(saved_tries.forgotten(place)))
  for entry in entries_for(saved_tries.entered(place)) { built.enter(entry, stamped) }

  built
}

// One that another tab has just saved comes in once it has been worked out.
fn entries_for(found: [Try]) -> List<Entry> {
  found.filter_map(tried => @known.get((tried.place, tried.setup)))
}

task keep_up {
  restart on game.place, @tries_here

  await catch_up(game.place)
}

fn catch_up(place: Place) {
  await until not saved_tries.is_loading
  loop {
    unknown = saved_tries.all(place).filter(tried => not @known.has((place, tried.setup)))
    if unknown.is_empty() { break }
    for at, tried in unknown {
      if at > 0 and at % walks_at_once == 0 { await sleep(1ms) }
      _ = work_out(place, tried.setup)
    }
  }

  @opened.add(place)
}

fn work_out(place: Place, setup: Setup) -> Entry {
  if @known.get((place, setup)) is some(entry) { return entry }
  entry = Entry(place.street(), setup)
  @known[(place, setup)] = entry
  entry
}

task enter_stamps {
  for stamp in game.album.stamps { enter(stamp.place, stamp.setup, was_just_played: false) }
}

pub action enter(place: Place, setup: Setup, was_just_played: Bool = true) {
  queue if running

  await until not saved_tries.is_loading

  // This spares the page from working out every street that has a stamp, each time that it opens.
  is_saved = saved_tries.entered(place).any(tried => tried.setup == setup)
  if is_saved and game.album.setups_on(place).has(setup) { return }
  if not was_just_played and saved_tries.may_be_forgotten(place, setup) { return }

  await catch_up(place)

  // Another tab may have forgotten it meanwhile.
  if not was_just_played and saved_tries.may_be_forgotten(place, setup) { return }
  var changed = book_of(place)
  if changed.find(setup) is not none { return }
  entry = work_out(place, setup)
  if changed.gain(entry) is some(by) { game.announce_best(place, setup, by) }
  changed.enter(entry, game.album.setups_on(place))
  saved_tries.add(place, setup)
  saved_tries.trim_to(place, changed)
}

// `listed` are entries of the chosen street. Returns true if the player agreed.
pub fn ask_to_forget(listed: [Entry]) -> Bool {
  place = game.place
  asked = tries.behind(listed, saved_tries.entered(place))
  has_agreed = await dialog.confirm(
    "Forget {asked.size.with_noun("entry", "entries")} on {place.title}?",
    detail: "Your stamps and best times stay.",
    accept: "Forget",
    is_destructive: true,
  )
  if has_agreed { await forget(place, asked) }
  has_agreed
}

fn forget(place: Place, asked: [Try]) {
  await catch_up(place)

  // A try that has been entered afresh since the question has another order, so it stays.
  agreed = saved_tries.entered(place).filter(tried => asked.has(tried)).map(tried => tried.setup)
  var changed = book_of(place)
  changed.forget(agreed, game.album.setups_on(place))
  saved_tries.trim_to(place, changed)
}
