// What the logbook says about one setting of the dials.
import ./contacts { Time, count_steps }
import ./ending { Ending }
import ./gait { Gait }
import ./score { scored_decimeters, scored_gait }
import ./setup { Setup }
import ./street { Street }
import ./units { in_meters, in_seconds }
import ./walk { Walk }

pub type Outcome = sea(time: Time) | drain | curb | nose | backward | sitting

// The steps, the gait and the distance are the score's, at the moment that the walk ended.
pub data Entry { setup: Setup, outcome: Outcome, steps: Int, gait: Gait?, decimeters: Int }

pub fn Entry.new(street: Street, setup: Setup) -> Entry {
  spec walked = Walk(street, setup)
  claim result.setup == setup
  claim result.steps == count_steps(walked.contacts_by(walked.ended))
  claim result.gait == scored_gait(walked, walked.ended)
  claim result.decimeters == scored_decimeters(walked, street, walked.ended)
  claim match result.outcome {
    :sea(time) => walked.ending == :arrived and time == walked.ended
    :drain => walked.ending is :caught(:drain, _, _)
    :curb => walked.ending is :caught(:curb, _, _)
    :nose => walked.ending == :fell_forward
    :backward => walked.ending == :fell_backward
    :sitting => walked.ending == :stood_still
  }

  walk = Walk(street, setup)
  Entry {
    setup,
    outcome: outcome_of(walk.ending, walk.ended),
    steps: count_steps(walk.contacts),
    gait: scored_gait(walk, walk.ended),
    decimeters: scored_decimeters(walk, street, walk.ended),
  }
}

fn outcome_of(ending: Ending, ended: Time) -> Outcome {
  match ending {
    :arrived => :sea(ended)
    :caught(hazard, _, _) => if hazard == :drain { :drain } else { :curb }
    :fell_forward => :nose
    :fell_backward => :backward
    :stood_still => :sitting
  }
}

// Only an arrival has a time.
pub fn Entry.time(self) -> Time? {
  if @outcome is :sea(time) { time } else { none }
}

pub fn Outcome.word(self) -> Str {
  match self {
    :sea(_) => "sea"
    :drain => "drain"
    :curb => "curb"
    :nose => "nose"
    :backward => "backward"
    :sitting => "sitting"
  }
}

// How it ended, with its time or its distance.
pub fn Entry.summary(self) -> Text {
  distance = in_meters(@decimeters)
  match @outcome {
    :sea(time) => "Reached the sea in {in_seconds(time)}."
    :drain => "Went down a drain after {distance}."
    :curb => "Tripped on a curb after {distance}."
    :nose => "Fell on its nose after {distance}."
    :backward => "Toppled backward after {distance}."
    :sitting => "Ended up sitting after {distance}."
  }
}

// All that the entry says, on one line.
pub fn Entry.in_full(self) -> Text {
  (steps, gait) = (@steps.with_noun("step", "steps"), @gait?.title else "no gait")
  line = "{@setup.figures()}: {@outcome.word()}, {steps}, {gait}, {in_meters(@decimeters)}"
  if @time() is some(time) { "{line}, {in_seconds(time)}" } else { line }
}
