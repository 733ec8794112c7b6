// The player's stamps. There's one for reaching the sea down each street in each gait.
import json { Json }
import ./contacts { Time }
import ./gait { Gait }
import ./setup { Setup }
import ./streets { Place }
import ./walk { Walk }

pub const prized: List<Gait> = [:stroll, :limp, :gallop]
pub const stamps_in_all = Place.all.size * prized.size

// A stamp keeps the setup that won it, so that the walk can be watched again.
pub data Stamp { place: Place, gait: Gait, setup: Setup }
pub Stamp is Json

pub type Album { pub readonly stamps: List<Stamp> = [] }
  claim every stamp in @stamps { stamp.gait != :stagger }
  // allow(slow-guard): there are only 18 stamps to win.
  claim every later in 0..@stamps.size {
    every earlier in 0..later {
      @stamps[earlier].place != @stamps[later].place or @stamps[earlier].gait != @stamps[later].gait
    }
  }

pub Album is Json

pub fn Album.new() -> Album { Album {} }

pub fn Album.find(self, place: Place, gait: Gait) -> Stamp? {
  @stamps.first_where(stamp => stamp.place == place and stamp.gait == gait)
}

// Returns true if the walk won a stamp that the album didn't have.
pub fn Album.award(edit self, place: Place, walk: Walk) -> Bool {
  claim result
    == (walk.ending == :arrived
      and walk.gait() is some(gait)
      and gait != :stagger
      and not (any stamp in old @stamps { stamp.place == place and stamp.gait == gait }))
  claim if result {
    walk.gait() is some(gait)
      and @stamps == old @stamps + [Stamp { place, gait, setup: walk.setup() }]
  } else {
    identical(self, old self)
  }

  claim every stamp in old @stamps { @stamps.has(stamp) }

  // At the sea, a new stamp never contradicts the score.
  claim every time: Time {
    if result and time >= walk.ended { walk.scored_gait(time) == @stamps.last()?.gait }
  }

  if walk.ending != :arrived { return false }
  gait = walk.gait() else return false
  if gait == :stagger or @find(place, gait) is not none { return false }
  @stamps.push(Stamp { place, gait, setup: walk.setup() })
  true
}

pub fn from_text(text: Str) -> Album? { json.try_decode<Album>(text) }
