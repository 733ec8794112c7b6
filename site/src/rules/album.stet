// The player's stamps. There's one for reaching the sea down each street in each gait.
import json { Json }
import ./contacts { Time }
import ./gait { Gait, prized }
import ./score { scored_gait }
import ./setup { Setup }
import ./streets { Place }
import ./walk { Walk }

pub const stamps_in_all = Place.all.size * prized.size

// A stamp keeps the setup that won it, so that the walk can be watched again.
pub data Stamp { place: Place, gait: Gait, setup: Setup }
pub Stamp is Json

pub type Album { pub readonly stamps: List<Stamp> = [] }
  claim every stamp in @stamps { stamp.gait != :stagger }
  // allow(slow-guard): there are only 18 stamps to win.
  claim every later in 0..@stamps.size {
    every earlier in 0..later {
      @stamps[earlier].place != @stamps[later].place or @stamps[earlier].gait != @stamps[later].gait
    }
  }

pub Album is Json

pub fn Album.new() -> Album { Album {} }

pub fn Album.find(self, place: Place, gait: Gait) -> Stamp? {
  @stamps.first_where(stamp => stamp.place == place and stamp.gait == gait)
}

// The settings that won a street's stamps.
pub fn Album.setups_on(self, place: Place) -> List<Setup> {
  @stamps.filter(stamp => stamp.place == place).map(stamp => stamp.setup)
}

// Returns true if the walk won a stamp that the album didn't have.
pub fn Album.award(edit self, place: Place, walk: Walk) -> Bool {
  claim result
    == (walk.ending == :arrived
      and walk.gait() is some(gait)
      and gait != :stagger
      and not (any stamp in old @stamps { stamp.place == place and stamp.gait == gait }))

  // Either way, the old stamps all stay.
  claim if result {
    walk.gait() is some(gait)
      and @stamps == old @stamps + [Stamp { place, gait, setup: walk.setup() }]
  } else {
    identical(self, old self)
  }

  // At the sea, a new stamp never contradicts the score.
  claim every time: Time {
    if result and time >= walk.ended { scored_gait(walk, time) == @stamps.last()?.gait }
  }

  if walk.ending != :arrived { return false }
  gait = walk.gait() else return false
  if not gait.is_prized() or @find(place, gait) is not none { return false }
  @stamps.push(Stamp { place, gait, setup: walk.setup() })
  true
}

// Reads a saved album, or as much of it as can be read. It's none if that's nothing.
pub fn from_text(text: Str) -> Album? {
  if json.try_decode<Album>(text) is some(whole) { return whole }
  rest = album_of(entries(text).filter_map(entry => json.try_decode<Stamp>(entry)))
  if rest.stamps.is_empty() { none } else { rest }
}

pub proof fn opens_whole(album: Album) { claim from_text(json.encode(album)) == some(album) }

// Leaves out a stagger's stamp, and a second for the same street and gait.
fn album_of(found: [Stamp]) -> Album {
  claim every stamp in result.stamps { found.has(stamp) }
  claim every at, stamp in found {
    is_first = every earlier in found[..at] {
      earlier.place != stamp.place or earlier.gait != stamp.gait
    }

    if is_first and stamp.gait != :stagger { result.stamps.has(stamp) }
  }

  var album = Album()
  for stamp in found {
    if stamp.gait.is_prized() and album.find(stamp.place, stamp.gait) is none {
      album.stamps.push(stamp)
    }
  }

  album
}

data Unread is Json { stamps: List<json.RawJson> }

// The text of each thing that may be a stamp. If damage has spoiled the JSON itself, that's
// whatever lies between matching braces.
fn entries(text: Str) -> List<Text> {
  if json.try_decode<Unread>(text) is some(unread) { return unread.stamps.map(raw => raw.json()) }

  var found = List<Text>(), opened = List<Int>()
  for at, byte in text.bytes {
    if byte == '{' { opened.push(at) }

    // A stamp is only two braces deep. Trying deeper ones too would take minutes on nested rubbish.
    if opened.size > 2 { _ = opened.remove(0) }
    if byte == '}' and opened.pop() is some(from) { found.push(text[from..at + 1]) }
  }

  found
}
