// What a walk leaves on the street, as far as it has got.
import ./contacts { Contact, Foot, has_its_moment, is_alone, is_step }
import ./gait { Gait, gait_at }
import ./walk { Walk }

// Why a landing isn't a step.
pub table Misstep | words: Str {
  jump            | "a jump"
  after_jump      | "after a jump"
  hop             | "a hop"
}

// The print that the tub starts on isn't a step, but nor is it a misstep.
pub data Print { foot: Foot, x: F64, misstep: Misstep? }

// A length of street over which the gait kept one name.
pub data Spell { gait: Gait, from: F64, to: F64 }

// `mishap` is where the walk went wrong, once it has.
pub data Trail { prints: List<Print> = [], spells: List<Spell> = [], mishap: F64? = none }

pub fn of(walk: Walk, time: Int) -> Trail {
  // There's a print for each landing so far, and it's solid just if the score counts it.
  spec so_far = walk.contacts_by(time)
  claim result.prints.size == so_far.size
  claim every at, print in result.prints {
    print.foot == so_far[at].foot
      and identical(print.x, so_far[at].x)
      and (print.misstep is none) == (at == 0 or is_step(so_far, at))
  }

  // A hollow print says what happened. It's a hop only if the same boot landed alone twice running.
  claim every at, print in result.prints {
    if print.misstep is some(misstep) {
      at > 0 and match misstep {
        :jump => not has_its_moment(so_far, at)
        :after_jump => has_its_moment(so_far, at) and not has_its_moment(so_far, at - 1)
        :hop => has_its_moment(so_far, at)
          and has_its_moment(so_far, at - 1)
          and print.foot == so_far[at - 1].foot
      }
    }
  }

  // It's marked where the boot was caught or the tub gave way, and not where the skid ended.
  claim identical(result.mishap, match walk.ending {
    _ if time < walk.ended => none
    :arrived => none
    :caught(_, _, x) => some(x)
    else => some(walk.tub_at(walk.ended).body.hip.x)
  })

  contacts = walk.contacts_by(time)
  Trail {
    prints: prints(contacts),
    spells: spells(contacts),
    mishap: if time >= walk.ended { mishap(walk) } else { none },
  }
}

fn prints(contacts: [Contact]) -> List<Print> {
  List.filled_by(contacts.size, at => {
    Print { foot: contacts[at].foot, x: contacts[at].x, misstep: misstep_at(contacts, at) }
  })
}

fn misstep_at(contacts: [Contact], at: Size) -> Misstep? {
  require at < contacts.size

  if at == 0 or is_step(contacts, at) { return none }
  if not is_alone(contacts, at) { return :jump }
  if is_alone(contacts, at - 1) { :hop } else { :after_jump }
}

// A step backward adds no length, so spells never overlap.
fn spells(contacts: [Contact]) -> List<Spell> {
  var found = List<Spell>(), furthest = 0.0
  for at, contact in contacts {
    from = furthest
    furthest = max(furthest, contact.x)
    gait = gait_at(contacts, at) else continue
    if found.last()?.gait == some(gait) {
      found[found.size - 1].to = furthest
    } else {
      found.push(Spell { gait, from, to: furthest })
    }
  }

  found
}

fn mishap(walk: Walk) -> F64? {
  match walk.ending {
    :arrived => none
    :caught(_, _, x) => x
    :fell_forward | :fell_backward | :stood_still => walk.tub_at(walk.ended).body.hip.x
  }
}
