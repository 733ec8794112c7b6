// The entries of the saved tries. Each is worked out once, by walking its try again unseen.
import ./game
import ./rules/entry { Entry }
import ./rules/setup { Setup }
import ./rules/streets { Place }
import ./rules/tries { Try }
import ./saved_tries

// A walk takes about 2 ms to work out, so this many don't cost a frame.
const walks_at_once = 3

var known = Map<(Place, Setup), Entry>()

// The streets that have been caught up with at least once.
pub var opened = Set<Place>()

live tries_here = saved_tries.all(game.place)

task keep_up {
  restart on game.place, @tries_here

  await catch_up(game.place)
}

// Waits until every try that's saved for this street has its entry.
pub fn catch_up(place: Place) {
  await until not saved_tries.is_loading
  loop {
    unknown = saved_tries.all(place).filter(tried => not @known.has((place, tried.setup)))
    if unknown.is_empty() { break }
    for at, tried in unknown {
      if at > 0 and at % walks_at_once == 0 { await sleep(1ms) }
      _ = work_out(place, tried.setup)
    }
  }

  @opened.add(place)
}

pub fn work_out(place: Place, setup: Setup) -> Entry {
  if @known.get((place, setup)) is some(entry) { return entry }
  entry = Entry(place.street(), setup)
  @known[(place, setup)] = entry
  entry
}

// One that another tab has just saved comes in once it has been worked out.
pub fn entries_for(found: [Try]) -> List<Entry> {
  found.filter_map(tried => @known.get((tried.place, tried.setup)))
}
