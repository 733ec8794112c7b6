// The moments of a walk that make a noise.
import ./contacts { Foot }
import ./walk { Walk }

pub type Cue = boing(Foot) | yelp | clang | splash

// The cues after `from`, up to and including `to`, so that each falls in just one frame.
pub fn between(walk: Walk, from: Int, to: Int) -> List<Cue> {
  var cues = List<Cue>()
  for contact in walk.contacts {
    if from < contact.landed <= to { cues.push(:boing(contact.foot)) }
  }

  has_arrived = walk.ending == :arrived
  if from < walk.ended <= to and not has_arrived { cues.push(:yelp) }
  if from < walk.crashed <= to {
    cues.push(if has_arrived { :splash } else { :clang })
  }

  cues
}
