import ./contacts { Foot, count_steps }

// An opening half step, and then alternate landings that are `paces` apart. Each boot lifts
// `overlap` after the next one lands.
fn rhythm(paces: [Int], overlap: Int) -> List<Contact> {
  var contacts = List<Contact>(), time = 0
  for at, pace in [200] + paces + [500] {
    foot: Foot = if at % 2 == 0 { :left } else { :right }
    contacts.push(Contact { foot, x: 0.0, landed: time, lifted: time + pace + overlap })
    time += pace
  }

  contacts
}

fn named(paces: [Int], overlap: Int) -> Gait? { gait_at(rhythm(paces, overlap), paces.size + 1) }

test "nothing is named before the fourth whole step" {
  expect named([400, 400, 400], 50) is none
  expect gaits([]).is_empty()
}

test "even steps are a stroll on the ground, and a gallop in the air" {
  expect named([400, 400, 400, 400], 50) == some(:stroll)
  expect named([400, 400, 400, 400], 0) == some(:stroll)
  expect named([400, 400, 400, 400], -2) == some(:gallop)
}

test "a limp is one foot's being over 15% slower, whichever foot it is" {
  expect named([460, 400, 460, 400], 50) == some(:stroll)
  expect named([462, 400, 462, 400], 50) == some(:limp)
  expect named([400, 700, 400, 700], 50) == some(:limp)
}

test "one slow step isn't a limp" {
  expect named([400, 400, 400, 600], 50) == some(:stroll)
  expect named([400, 400, 400, 602], 50) == some(:stagger)
}

test "a hop or a single leap is a stagger, until four good steps have followed it" {
  var hopping = rhythm([400, 400, 400, 400, 400, 400], 50)
  hopping[1].foot = :left
  expect gaits(hopping) == [:stagger, :stroll, :stroll]

  var leaping = rhythm([400, 400, 400, 400, 400, 400], 50)
  leaping[2].lifted = 900
  expect gaits(leaping) == [:stagger, :stagger, :stroll]
}

test "a jump is two landings, and a stagger until four steps have followed it" {
  record = rhythm([400, 400, 400, 400, 400, 0, 400, 400, 400, 400, 400], 50)
  expect gaits(record) == [Gait.stroll] + List.filled(6, Gait.stagger) + [Gait.stroll]
}

test "a walk takes the name that most of its landings have" {
  expect prevailing([]) is none
  expect prevailing([:gallop, :limp, :limp]) == some(:limp)
  expect prevailing([:gallop, :gallop, :limp, :limp]) == some(:stagger)
}

// A quarter of the landings come at the same time as the one before.
type Beats = Int where 0 <= it <= 3
data Landing { is_hop: Bool, beats: Beats, stays: Beats }
type Landings = List<Landing> where it.size <= 30

// Boots that land together are listed left first, as a walk lists them.
fn record_of(landings: [Landing], first: Foot) -> List<Contact> {
  var record = List<Contact>(), foot = first, time = 0
  for landing in landings {
    record.push(Contact { foot, x: 0.0, landed: time, lifted: time + 100 + 200 * landing.stays })
    if landing.beats == 0 or not landing.is_hop {
      foot = if foot == :left { :right } else { :left }
    }

    time += [0, 400, 420, 500][landing.beats]
  }

  record.sorted_by(contact => (contact.landed, Int(contact.foot)))
}

test "swapping left for right changes neither the count nor the gaits" (landings: Landings) {
  (record, swapped) = (record_of(landings, :left), record_of(landings, :right))
  expect count_steps(record) == count_steps(swapped)
  expect gaits(record) == gaits(swapped)
}
