// Each letter is a landing by the left boot, the right or both, 2 ms after the one before.
fn landings(feet: Str) -> List<Contact> {
  var contacts = List<Contact>()
  for at, letter in feet.bytes {
    if letter != 'R' {
      contacts.push(Contact { foot: :left, x: 0.0, landed: 2 * at })
    }

    if letter != 'L' {
      contacts.push(Contact { foot: :right, x: 0.0, landed: 2 * at })
    }
  }

  contacts
}

test "only a landing on the other foot is a step" {
  expect count_steps(landings("")) == 0
  expect count_steps(landings("L")) == 0
  expect count_steps(landings("LRLRL")) == 4
  expect count_steps(landings("LLLLL")) == 0
  expect count_steps(landings("LRRRLLR")) == 3
}

test "neither boot of a jump is a step, and nor is the next landing" {
  for feet in ["LRBLR", "LRBRL", "RLBLR", "RLBRL"] { expect count_steps(landings(feet)) == 2 }
  expect count_steps(landings("LBBB")) == 0
  expect count_steps(landings("LRB")) == 1
}

test "a boot that stays down through the other's hop keeps the tub on the ground" {
  contacts = [
    Contact { foot: :left, x: 0.0, landed: 0, lifted: 500 },
    Contact { foot: :right, x: 0.7, landed: 200, lifted: 300 },
    Contact { foot: :right, x: 0.8, landed: 400, lifted: 600 },
    Contact { foot: :left, x: 1.5, landed: 600, lifted: 800 },
    Contact { foot: :right, x: 2.2, landed: 802 },
  ]

  expect List.filled_by(5, at => follows_flight(contacts, at)) == [false, false, false, false, true]
}
