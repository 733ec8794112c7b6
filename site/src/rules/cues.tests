import ./setup
import ./streets { Place }

fn heard(place: Place, frame_ms: Int) -> List<Cue> {
  walk = Walk(place.street(), setup.opening)
  var cues = List<Cue>()
  for time in 0..Int(walk.duration()) by frame_ms {
    cues.append(between(walk, time, time + frame_ms))
  }

  cues
}

test "each landing boings once at any frame rate, and the sea splashes" {
  for frame_ms in [2, 16, 300] {
    cues = heard(:lather, frame_ms)
    expect cues.size == 16 and cues[..2] == [:boing(:right), :boing(:left)] and cues[15] == :splash
  }
}

test "a drain gets a yelp and then a clang" { expect heard(:loofah, 16)[13..] == [:yelp, :clang] }
