import random
import ./entry { Outcome }
import ./streets { Place }

fn dials(angle: Int, stiffness: Int, shove: Int) -> Setup { Setup { angle, stiffness, shove } }

// Plays a setting on Lather Lane, where 18.0 / 12.0 / 1.2 has a stamp, and returns any gain.
fn play(edit book: Logbook, angle: Int, stiffness: Int, shove: Int) -> Time? {
  entry = Entry(Place.lather.street(), dials(angle, stiffness, shove))
  gain = book.gain(entry)
  book.enter(entry, [dials(180, 120, 12)])
  gain
}

test "only a quicker arrival in the same gait is a new best" {
  var book = Logbook()
  expect play(edit book, 180, 120, 19) is none and book.best_time(:stroll) is none
  expect play(edit book, 180, 120, 12) is none and book.best_time(:stroll) == some(7480)
  expect play(edit book, 180, 120, 18) == some(214)
  expect play(edit book, 165, 125, 14) is none
  expect play(edit book, 180, 120, 18) is none
  expect play(edit book, 190, 165, 6) is none
  expect play(edit book, 100, 140, 4) is none
  expect Gait.all.map(gait => book.best_time(gait)) == [some(7266), none, none, none]
}

test "a full logbook loses its oldest entry that's neither a best time nor a stamp's walk" {
  var book = Logbook()
  for shove in [12, 15, 18] { _ = play(edit book, 180, 120, shove) }
  for at in 0..197 { _ = play(edit book, 100, 60 + at / 31 * 5, 2 + at % 31) }
  expect book.entries.size == 200 and book.entries[199].setup == dials(100, 90, 12)

  // Walking it again doesn't make it any younger.
  _ = play(edit book, 180, 120, 15)
  _ = play(edit book, 100, 90, 13)
  expect book.find(dials(180, 120, 15)) is none and book.find(dials(100, 60, 2)) is not none
  _ = play(edit book, 100, 90, 14)
  expect book.entries[..3].map(entry => entry.setup)
    == [dials(180, 120, 12), dials(180, 120, 18), dials(100, 60, 3)]
  expect book.entries.size == 200 and book.best_time(:stroll) == some(7266)
}

test "a forgotten best time still has to be beaten" {
  var book = Logbook()
  for shove in [12, 15, 18, 19] { _ = play(edit book, 180, 120, shove) }
  book.forget(book.entries.map(entry => entry.setup), [dials(180, 120, 12)])
  expect book.entries.is_empty() and book.best_time(:stroll) == some(7266)
  expect book.forgotten.map(entry => entry.setup) == [dials(180, 120, 12), dials(180, 120, 18)]
  for shove in [12, 18] { expect play(edit book, 180, 120, shove) is none }

  book = Logbook()
  _ = play(edit book, 180, 120, 12)
  book.forget([dials(180, 120, 12)], [])
  expect play(edit book, 180, 120, 18) == some(214)
}

// A made-up entry for one of 310 settings. There are few times and distances, so many tie.
fn made_up(seed: u64, number: Int) -> Entry {
  var rng = random.new(seed +% u64(number))
  Entry {
    setup: dials(100 + number / 31 * 5, 60, 2 + number % 31),
    outcome: if rng.below(8) == 0 { :sea(7000 + 2 * rng.below(6)) } else { Outcome.drain },
    steps: 9,
    gait: Gait.all.get(rng.below(5)),
    decimeters: rng.below(9),
  }
}

fn arrivals(entries: [Entry], gait: Gait) -> List<Entry> {
  entries
    .filter(entry => entry.gait == some(gait) and entry.outcome is :sea(_))
    .sorted_by(entry => entry.time() else 0)
}

test "a logbook agrees with a plain list, and its best times are the quickest ever entered" (
  seed: u64,
) {
  var rng = random.new(seed), book = Logbook(), model = List<Entry>(), ever = List<Entry>()
  stamped = [0, 1, 2].map(_ => made_up(seed, rng.below(310)).setup)
  prized = [Gait.stroll, :limp, :gallop]
  for _ in 0..500 {
    entry = made_up(seed, rng.below(310))
    book.enter(entry, stamped)
    ever.push(entry)
    if not model.has(entry) { model.push(entry) }
    if model.size == 201 {
      bests = prized.filter_map(gait => arrivals(model, gait).first())
      spare = model.filter(it => not bests.has(it) and not stamped.has(it.setup))[0]
      model.retain(it => it != spare)
    }
  }

  expect book.entries == model and model.size == 200
  for gait in prized {
    expect book.best_time(gait) == arrivals(ever, gait).first()?.time()
  }
}

test "forgetting takes just the agreed entries, and best times stay the quickest ever entered" (
  seed: u64,
) {
  var rng = random.new(seed), book = Logbook(), model = List<Entry>(), ever = List<Entry>()
  stamped = [0, 1, 2].map(_ => made_up(seed, rng.below(60)).setup)
  for _ in 0..150 {
    entry = made_up(seed, rng.below(60))
    book.enter(entry, stamped)
    ever.push(entry)
    if not model.has(entry) { model.push(entry) }
    if rng.below(10) == 0 {
      only = Gait.all.get(rng.below(5))
      agreed = model.filter(it => only is none or it.gait == only)
      book.forget(agreed.map(it => it.setup), stamped)
      model.retain(it => not agreed.has(it))
    }

    expect book.entries == model and Set.of(book.forgotten).size <= 6
    for gait in [Gait.stroll, :limp, :gallop] {
      expect book.best_time(gait) == arrivals(ever, gait).first()?.time()
    }
  }
}
