import ./setup { Notches }

fn award(edit album: Album, place: Place, angle: Int, stiffness: Int, shove: Int) -> Bool {
  album.award(place, Walk(place.street(), Setup { angle, stiffness, shove }))
}

test "a stamp is won once for each street and gait, and keeps its first setup" {
  var album = Album()
  expect award(edit album, :lather, 180, 120, 12)
  expect not award(edit album, :lather, 230, 65, 17)
  expect award(edit album, :lather, 225, 120, 8)
  expect award(edit album, :plug, 235, 65, 28)
  expect album.stamps.map(stamp => (stamp.place, stamp.gait, Int(stamp.setup.angle)))
    == [(:lather, :stroll, 180), (:lather, :limp, 225), (:plug, :stroll, 235)]
}

test "a stroll into a drain wins nothing, and nor does a stagger to the sea" {
  var album = Album()
  expect not award(edit album, :loofah, 180, 120, 12)
  expect not award(edit album, :lather, 190, 165, 6)
  expect album.stamps.is_empty()
}

const unreadable: List<Text> = [
  `{"place":"atlantis"}`,
  `{"place":"lather","gait":"waltz","setup":{"angle":225,"stiffness":120,"shove":8}}`,
  `{"place":"lather","gait":"limp","setup":{"angle":226,"stiffness":120,"shove":8}}`,
  `{"place":"lather","gait":"limp","setup":{"angle":1e999,"stiffness":120,"shove":8}}`,
  `{"place":"lather","gait":"limp"}`,
  `{"place":"lather","place":"steam"}`,
  `{"place":"}é\ud800"}`,
  "null",
  "7",
  "[".repeat(300) + "]".repeat(300),

  // These spoil the JSON around them too.
  `{"place":lather}`,
  `{"place":"lather","gait":"li`,
  `"shove":8}}`,
  "",
]

type Damage = Int where 0 <= it < unreadable.size
type Entry = stamp(Place, Gait, Notches) | damaged(Damage)

test "an album opens with the first readable stamp for each street and prized gait" (
  entries: List<Entry>,
) {
  var written = List<Text>(), wanted = List<Stamp>()
  for entry in entries {
    match entry {
      :damaged(kind) => written.push(unreadable[kind])
      :stamp(place, gait, notches) => {
        stamp = Stamp { place, gait, setup: notches.setup() }
        written.push(json.encode(stamp))
        is_second = wanted.any(first => (first.place, first.gait) == (place, gait))
        if gait != :stagger and not is_second { wanted.push(stamp) }
      }
    }
  }

  opened = from_text(`{"stamps":[` + written.join(",") + "]}") else Album()
  expect opened.stamps == wanted
}

fn full_album() -> Album {
  var album = Album()
  for place in Place.all {
    for gait in prized {
      album = Album { stamps: album.stamps + [Stamp { place, gait, setup: setup.opening }] }
    }
  }

  album
}

test "a full album opens whole" {
  expect from_text(json.encode(full_album())) == some(full_album())
}

test "an album that's cut short anywhere keeps the stamps before the cut" {
  (album, text) = (full_album(), json.encode(full_album()))
  for size in 0..text.size {
    opened = from_text(text[..size]) else Album()
    expect opened.stamps == album.stamps.filter(stamp => text[..size].contains(json.encode(stamp)))
  }
}

test "a stamp is found in rubbish that's nested very deep" {
  stamp = full_album().stamps[0]
  text = `{"é":`.repeat(100_000) + json.encode(stamp) + "}".repeat(99_999)
  expect (from_text(text) else Album()).stamps == [stamp]
}

test "there's no album if nothing can be read" {
  expect from_text("") is none
  for text in unreadable { expect from_text(`{"stamps":[null,` + text + "]}") is none }
}
