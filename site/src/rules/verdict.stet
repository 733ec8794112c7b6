// What the page says about a walk that's over.
import ./contacts { Foot, Time, count_steps }
import ./energy { Body }
import ./gait { Gait }
import ./motion
import ./score { scored_gait }
import ./street { Hazard, Street }
import ./walk { Walk }
import ./watcher { is_down_ahead }

pub data Verdict { headline: Text, account: Text, caveat: Text? = none, advice: Text = "" }

pub fn of(street: Street, walk: Walk) -> Verdict {
  // At the sea, the card never contradicts the score.
  claim every time: Time {
    if walk.ending == :arrived and time >= walk.ended {
      scored_gait(walk, time) is some(gait) and result.headline == announced(gait)
    }
  }

  claim if walk.ending != :arrived {
    every gait: Gait { result.headline != announced(gait) }
  }

  // A tub that ends up in the sea has either arrived, or is told that it hasn't.
  spec ends_afloat = motion.is_afloat(street, walk.tub_at(walk.duration()).body.hip.x)
  claim if ends_afloat and walk.ending != :arrived {
    result.caveat == some("Sliding into the sea doesn't count.")
  } else {
    result.caveat is none
  }

  // What the card says of a fall on the nose is true of the legs at that moment.
  spec fallen = walk.tub_at(walk.ended).body
  spec counted = count_steps(walk.contacts).with_noun("step", "steps")
  claim if walk.ending == :fell_forward {
    if any foot: Foot { is_down_ahead(fallen, foot) } {
      result.account == "After {counted}, its front leg couldn't hold it up."
    } else {
      result.account == "After {counted}, no leg got out in front in time."
    }
  }

  steps = count_steps(walk.contacts).with_noun("step", "steps")
  var verdict = match walk.ending {
    :arrived => Verdict {
      headline: "It {verb(walk.gait() else :stagger)} to the sea!",
      account: "That took {steps} and {(F64(walk.ended) / 1000.0).to_fixed(1)} seconds.",
    }
    :caught(hazard, foot, x) => Verdict {
      headline: if hazard == :drain { "Down the drain." } else { "It tripped on the curb." },
      account: near_miss(street, hazard, foot, x),
      advice: "A small turn of any dial moves every footprint.",
    }
    :fell_forward => Verdict {
      headline: "It fell on its nose.",
      account: if has_boot_ahead(walk.tub_at(walk.ended).body) {
        "After {steps}, its front leg couldn't hold it up."
      } else {
        "After {steps}, no leg got out in front in time."
      },
      advice: "Try a wider leg angle, or stiffer springs.",
    }
    :fell_backward => Verdict {
      headline: "It toppled backward.",
      account: "After {steps}, it couldn't get over its own front leg.",
      advice: "Try a narrower leg angle, or softer springs.",
    }
    :stood_still => Verdict {
      headline: "It sat down.",
      account: "After {steps}, it had no speed left.",
      advice: "Try a narrower leg angle, or a harder shove.",
    }
  }

  last = walk.tub_at(walk.duration()).body
  if walk.ending != :arrived and motion.is_afloat(street, last.hip.x) {
    verdict.caveat = "Sliding into the sea doesn't count."
  }

  verdict
}

fn has_boot_ahead(body: Body) -> Bool {
  Foot.all.any(foot => body.leg(foot) is :planted(boot, _) and boot.x > body.hip.x)
}

table verb(gait: Gait) -> Str {
  :stroll  => "strolled"
  :limp    => "limped"
  :gallop  => "galloped"
  :stagger => "staggered"
}

// The headlines written out, so that a slip in `verb` can't change the claim too.
spec fn announced(gait: Gait) -> Str {
  match gait {
    :stroll => "It strolled to the sea!"
    :limp => "It limped to the sea!"
    :gallop => "It galloped to the sea!"
    :stagger => "It staggered to the sea!"
  }
}

// Says which way was the shorter one past the hazard.
fn near_miss(street: Street, hazard: Hazard, foot: Foot, x: F64) -> Text {
  stretches = if hazard == :drain { street.drains } else { street.curbs() }
  stretch = stretches.first_where(it => it.has(x)) else panic("a boot was caught on clear ground")
  (meters, way) = if x < stretch.middle() {
    (x - stretch.from, "sooner")
  } else {
    (stretch.to - x, "further")
  }

  centimeters = (meters * 100.0).floor().to_int_clamped(0, 1000) + 1
  "The {foot.name} boot landed at {x.to_fixed(1)} m. Just {centimeters} cm {way} and it would have been clear."
}
