import ./setup { Setup }
import ./streets { Place }

type Dials = (Int, Int, Int)

fn played(tries: [Dials]) -> List<Entry> {
  tries.map(((angle, stiffness, shove)) => Entry(Place.lather.street(), Setup {
    angle,
    stiffness,
    shove,
  }))
}

fn dials_of(entries: [Entry]) -> List<Dials> {
  entries.map(entry => (Int(entry.setup.angle), Int(entry.setup.stiffness), Int(entry.setup.shove)))
}

test "arrivals are listed quickest first, whatever their gait, and a tie goes to the older" {
  entries = played([(180, 120, 12), (180, 120, 18), (165, 125, 14), (100, 140, 4)])
  expect dials_of(listed(entries, none))
    == [(100, 140, 4), (180, 120, 18), (165, 125, 14), (180, 120, 12)]
  expect dials_of(listed(entries.reversed(), :stroll))
    == [(165, 125, 14), (180, 120, 18), (180, 120, 12)]
}

test "failures that show the same distance tie, though one went a little further" {
  for tries in [[(225, 120, 14), (225, 120, 16)], [(225, 120, 16), (225, 120, 14)]] {
    expect dials_of(listed(played(tries), none)) == tries[..]
  }
}

test "a mark stands for the best entry that's listed at its angle and stiffness" {
  entries = played([(100, 60, 4), (180, 120, 19), (180, 120, 12), (180, 120, 29), (180, 125, 12)])
  expect dials_of(marked(listed(entries[..4], none))) == [(180, 120, 29), (100, 60, 4)]
  expect dials_of(marked(listed(entries[..4], :stroll))) == [(180, 120, 12)]
  expect marked(listed(entries, none)).size == 3 and marked(listed([], none)).is_empty()
}
