// Which entries the logbook's list and chart show, and in what order.
import ./entry { Entry }
import ./gait { Gait }

// `entries` are oldest first. With a gait, it lists only the entries that have it.
pub fn listed(entries: [Entry], only: Gait?) -> List<Entry> {
  spec wanted = entries.filter(entry => only is none or entry.gait == only)
  claim is_permutation(result, wanted)
  claim every later in 0..result.size {
    every earlier in 0..later { not is_better(result[later], result[earlier]) }
  }

  // Ties go to the older entry.
  claim keeps_ties(result, wanted, (a, b) => is_better(a, b))

  entries.filter(entry => only is none or entry.gait == only).sorted_by(rank)
}

fn rank(entry: Entry) -> (Bool, Int) {
  if entry.time() is some(time) { (false, time) } else { (true, -entry.decimeters) }
}

// Arrivals come first, by their time, and then failures, by their distance.
spec fn is_better(one: Entry, other: Entry) -> Bool {
  match (one.outcome, other.outcome) {
    (:sea(time), :sea(theirs)) => time < theirs
    (:sea(_), _) => true
    (_, :sea(_)) => false
    else => one.decimeters > other.decimeters
  }
}

// The first listed entry for each leg angle and stiffness, whatever its shove.
pub fn marked(list: [Entry]) -> List<Entry> {
  claim every mark in result {
    any at in 0..list.size { list[at] == mark and is_first_at_its_spot(list, at) }
  }

  claim every entry in list {
    any mark in result { shares_spot(mark, entry) }
  }

  claim every later in 0..result.size {
    every earlier in 0..later { not shares_spot(result[earlier], result[later]) }
  }

  var marks = List<Entry>()
  for entry in list {
    if not marks.any(mark => spot(mark) == spot(entry)) { marks.push(entry) }
  }

  marks
}

// Where an entry's mark goes: across, and then up.
pub fn spot(entry: Entry) -> (Int, Int) { (entry.setup.angle, entry.setup.stiffness) }

spec fn shares_spot(one: Entry, other: Entry) -> Bool {
  one.setup.angle == other.setup.angle and one.setup.stiffness == other.setup.stiffness
}

spec fn is_first_at_its_spot(list: [Entry], at: Int) -> Bool {
  every earlier in 0..at { not shares_spot(list[earlier], list[at]) }
}
