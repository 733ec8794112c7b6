// The streets of the town, from the gentlest to the worst.
import json { Json }
import ./street { Street, Stretch }

pub table Place | title: Str         | blurb: Str {
  lather        | "Lather Lane"      | "One open drain, and then the sea."
  loofah        | "Loofah Crossing"  | "Mind the yellow curbs."
  plug          | "Plughole Parade"  | "Who took all the drain covers?"
  steam         | "Steam Hill"       | "So steep that it wants to run."
  tepid         | "Tepid Terrace"    | "So gentle that every joule counts."
  last_drop     | "Last Drop Street" | "Everything at once, in the dark."
}

pub Place is Json

pub fn Place.street(self) -> Street {
  match self {
    :lather => Street { slope: 0.2, length: 12.0, drains: [drain(6.55)] }
    :loofah => Street {
      slope: 0.2,
      length: 14.0,
      crossings: [road(4.35, 7.35)],
      drains: [drain(11.05)],
    }
    :plug => Street {
      slope: 0.2,
      length: 15.0,
      drains: [drain(3.6), drain(6.9), drain(9.6), drain(12.6)],
    }
    :steam => Street {
      slope: 0.25,
      length: 16.0,
      crossings: [road(8.0, 11.0)],
      drains: [drain(4.4), drain(13.6)],
    }
    :tepid => Street {
      slope: 0.175,
      length: 14.0,
      crossings: [road(3.4, 6.0)],
      drains: [drain(8.6), drain(11.4)],
    }
    :last_drop => Street {
      slope: 0.21,
      length: 20.0,
      crossings: [road(3.4, 6.2), road(12.0, 14.8)],
      drains: [drain(8.2), drain(10.4), drain(17.4)],
    }
  }
}

pub fn Place.next(self) -> Place? { Place.all.get(Int(self) + 1) }

fn drain(from: F64) -> Stretch { Stretch { from, to: from + 0.26 } }

fn road(from: F64, to: F64) -> Stretch { Stretch { from, to } }
