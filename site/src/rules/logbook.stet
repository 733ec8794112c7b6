// One street's entries, their order and its best times.
import ./contacts { Time }
import ./entry { Entry }
import ./gait { Gait }
import ./setup { Setup }

const most_entries = 200

pub type Logbook {
  // The oldest is first.
  pub readonly entries: List<Entry> = [],

  // These are never listed. They keep a best time, or stop a stamp from entering its walk again.
  pub readonly forgotten: List<Entry> = [],
}
  claim @entries.size <= 200
  claim every later in 0..@entries.size {
    every earlier in 0..later { @entries[earlier].setup != @entries[later].setup }
  }

pub fn Logbook.new(take forgotten: List<Entry> = []) -> Logbook { Logbook { forgotten } }

pub fn Logbook.find(self, setup: Setup) -> Entry? {
  claim (result is none) == (every entry in @entries { entry.setup != setup })
  claim if result is some(found) { found.setup == setup and @entries.has(found) }

  @entries.first_where(entry => entry.setup == setup)
}

pub fn Logbook.best_time(self, gait: Gait) -> Time? {
  claim if result is some(time) {
    any entry in @entries + @forgotten { contends(entry, gait) and entry.outcome == :sea(time) }
  }

  claim every entry in @entries + @forgotten {
    if contends(entry, gait) and entry.outcome is :sea(time) {
      result is some(best) and best <= time
    }
  }

  match (quickest(@entries, gait), quickest(@forgotten, gait)) {
    (some(listed), some(unlisted)) => min(listed, unlisted)
    (listed, none) => listed
    (none, unlisted) => unlisted
  }
}

fn quickest(entries: [Entry], gait: Gait) -> Time? {
  entries[try record_holder(entries, gait)].time()
}

// Only an arrival can be a best time, and a stagger has none.
spec fn contends(entry: Entry, gait: Gait) -> Bool {
  entry.outcome is :sea(_) and entry.gait == some(gait) and gait != :stagger
}

// It's the quickest arrival in this gait, and the oldest of any that tie.
spec fn holds_record(entries: [Entry], at: Int, gait: Gait) -> Bool {
  0 <= at < entries.size and contends(entries[at], gait) and every other, rival in entries {
    if contends(rival, gait)
        and rival.outcome is :sea(theirs)
        and entries[at].outcome is :sea(time) {
      time < theirs or (time == theirs and at <= other)
    }
  }
}

fn record_holder(entries: [Entry], gait: Gait) -> Size? {
  claim if result is some(at) {
    holds_record(entries, at, gait)
  } else {
    every entry in entries { not contends(entry, gait) }
  }

  if not gait.is_prized() { return none }
  var holder: Size? = none, best: Time = 0
  for at, entry in entries {
    invariant if holder is some(held) {
      holds_record(entries[..at], held, gait) and entries[held].outcome == :sea(best)
    } else {
      every earlier in entries[..at] { not contends(earlier, gait) }
    }

    time = entry.time() else continue
    if entry.gait == some(gait) and (holder is none or time < best) { (holder, best) = (at, time) }
  }

  holder
}

// The milliseconds by which entering this would beat a best time, if it would.
pub fn Logbook.gain(self, entry: Entry) -> Time? {
  claim if @find(entry.setup) is none
      and entry.gait is some(gait)
      and entry.outcome is :sea(time)
      and @best_time(gait) is some(best)
      and time < best {
    result is some(gain) and gain == best - time
  } else {
    result is none
  }

  if @find(entry.setup) is not none { return none }
  (time, best) = (try entry.time(), try @best_time(try entry.gait))
  if time < best { best - time } else { none }
}

// `stamped` has the settings that won this street's stamps.
pub fn Logbook.enter(edit self, entry: Entry, stamped: [Setup]) {
  spec is_repeat = any other in old @entries { other.setup == entry.setup }
  spec all = old @entries + [entry]
  claim if is_repeat { identical(self, old self) }
  claim if not is_repeat and all.size <= 200 { @entries == all }
  claim if not is_repeat and all.size > 200 {
    any at in 0..all.size {
      is_first_spare(all, at, stamped) and @entries == all[..at] + all[at + 1..]
    }
  }

  // However full it is, a best time never gets slower, and no new arrival is quicker than it.
  claim every gait: Gait {
    if (old self).best_time(gait) is some(before) {
      @best_time(gait) is some(now) and now <= before
    }
  }

  claim every gait: Gait {
    if not is_repeat and contends(entry, gait) and entry.outcome is :sea(time) {
      @best_time(gait) is some(now) and now <= time
    }
  }

  // A stamp's walk is never lost, and nothing is made up.
  claim every other in old @entries {
    if stamped.has(other.setup) { @entries.has(other) }
  }

  claim every other in @entries { all.has(other) }
  claim identical(@forgotten, old @forgotten)

  if @find(entry.setup) is not none { return }
  @entries.push(entry)
  if @entries.size > most_entries { _ = @entries.remove(first_spare(@entries, stamped)) }
}

spec fn is_kept(entries: [Entry], at: Int, stamped: [Setup]) -> Bool {
  stamped.has(entries[at].setup) or any gait: Gait { holds_record(entries, at, gait) }
}

spec fn is_first_spare(entries: [Entry], at: Int, stamped: [Setup]) -> Bool {
  not is_kept(entries, at, stamped) and every older in 0..at { is_kept(entries, older, stamped) }
}

fn first_spare(entries: [Entry], stamped: [Setup]) -> Size {
  claim result < entries.size and is_first_spare(entries, result, stamped)

  for at, entry in entries {
    is_best = entry.gait is some(gait) and record_holder(entries, gait) == some(at)
    if not is_best and not stamped.has(entry.setup) { return at }
  }

  panic("a street has only three stamps and three best times")
}

pub fn Logbook.forget(edit self, agreed: [Setup], stamped: [Setup]) {
  claim @entries == (old @entries).filter(entry => not agreed.has(entry.setup))

  // It costs no best time, and a stamp's walk is never left looking as if it were only missing.
  claim every gait: Gait { @best_time(gait) == (old self).best_time(gait) }
  claim every entry in old @entries + old @forgotten {
    if stamped.has(entry.setup) { @entries.has(entry) or @forgotten.has(entry) }
  }

  gone = @forgotten + @entries.filter(entry => agreed.has(entry.setup))
  @entries.retain(entry => not agreed.has(entry.setup))
  @forgotten = gone.filter(entry => stamped.has(entry.setup) or is_quickest(gone, entry))
}

fn is_quickest(entries: [Entry], entry: Entry) -> Bool {
  entry.gait is some(gait) and record_holder(entries, gait) is some(at) and entries[at] == entry
}
