import ./contacts { Foot }

// An opening half step, and then alternate landings that are `paces` apart. Each boot lifts
// `overlap` after the next one lands.
fn rhythm(paces: [Int], overlap: Int) -> List<Contact> {
  var contacts = List<Contact>(), time = 0
  for at, pace in [200] + paces + [500] {
    foot: Foot = if at % 2 == 0 { :left } else { :right }
    contacts.push(Contact { foot, x: 0.0, landed: time, lifted: time + pace + overlap })
    time += pace
  }

  contacts
}

fn named(paces: [Int], overlap: Int) -> Gait? { gait_at(rhythm(paces, overlap), paces.size + 1) }

test "nothing is named before the fourth whole step" {
  expect named([400, 400, 400], 50) is none
  expect gaits([]).is_empty()
}

test "even steps are a stroll on the ground, and a gallop in the air" {
  expect named([400, 400, 400, 400], 50) == some(:stroll)
  expect named([400, 400, 400, 400], 0) == some(:stroll)
  expect named([400, 400, 400, 400], -2) == some(:gallop)
}

test "a limp is one foot's being over 15% slower, whichever foot it is" {
  expect named([460, 400, 460, 400], 50) == some(:stroll)
  expect named([462, 400, 462, 400], 50) == some(:limp)
  expect named([400, 700, 400, 700], 50) == some(:limp)
}

test "one slow step isn't a limp" {
  expect named([400, 400, 400, 600], 50) == some(:stroll)
  expect named([400, 400, 400, 602], 50) == some(:stagger)
}

test "a hop or a single leap is a stagger, until four good steps have followed it" {
  var hopping = rhythm([400, 400, 400, 400, 400, 400], 50)
  hopping[1].foot = :left
  expect gaits(hopping) == [:stagger, :stroll, :stroll]

  var leaping = rhythm([400, 400, 400, 400, 400, 400], 50)
  leaping[2].lifted = 900
  expect gaits(leaping) == [:stagger, :stagger, :stroll]
}

test "a walk takes the name that most of its landings have" {
  expect prevailing([]) is none
  expect prevailing([:gallop, :limp, :limp]) == some(:limp)
  expect prevailing([:gallop, :gallop, :limp, :limp]) == some(:stagger)
}
