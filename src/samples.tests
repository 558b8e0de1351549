// Questions, and pieces of progress, for other tests to use.
import random
import ./compass { direction }
import ./decisions { Decision }
import ./mix
import ./motion { ActionSecond, Encounter, Vector }
import ./progress { Outcome, Progress, Record, Tally }
import ./questions { Question }
import ./situations { Situation }
import ./vessels { Class, Vessel }

pub fn sample(situation: Situation, seed: Int = 0) -> Question {
  var rng = random.new(seed)
  mix.question_about(situation, Progress {}, edit rng)
}

// The samples from the first few seeds.
pub fn first_samples(situation: Situation, count: Size) -> List<Question> {
  List.filled_by(count, seed => sample(situation, seed))
}

// The first sample that's wanted, which has to be among the first 40.
pub fn sample_where(situation: Situation, is_wanted: fn(Question) -> Bool) -> Question {
  for seed in 0..40 {
    question = sample(situation, seed)
    if is_wanted(question) { return question }
  }

  panic("it never came up")
}

// She shows that she's power-driven at 0:00, and only her stern light by 4:00.
pub fn turning_her_stern() -> Question {
  sample_where(:clear_of_power, pass => pass.lamps(0).size > 1 and pass.lamps(240) == [:stern])
}

pub fn asked(question: Question, at: ActionSecond = 120) -> Decision {
  Decision.of(question, at) else panic("it isn't asked")
}

// The angles here are in whole degrees.
pub fn vessel(heading: Int, knots: u8, class: Class = :motor_boat) -> Vessel {
  Vessel { class, heading: direction(heading * 10), knots }
}

pub fn meet(own: Vessel, bearing: Int, miles: F64, other: Vessel, wind: Int = 0) -> Question {
  start = Vector.toward(direction(bearing * 10), miles)
  Question.of(Encounter { own, other, wind: direction(wind * 10), start }) else panic("it's unfair")
}

// The owner's cases for the avoiding action.
pub fn from_starboard() -> Question { meet(vessel(0, 8), 45, 1.6, vessel(270, 8)) }
pub fn from_ahead() -> Question { meet(vessel(0, 6), 0, 1.6, vessel(180, 6)) }
pub fn from_port() -> Question { meet(vessel(0, 8), 315, 1.6, vessel(90, 8)) }
pub fn yacht_from_port() -> Question { meet(vessel(0, 6), 315, 1.3, vessel(90, 6, :yacht)) }
pub fn fast_on_the_beam() -> Question { meet(vessel(0, 6), 90, 1.5, vessel(300, 12)) }

pub fn sailing_up_astern(wind: Int) -> Question {
  meet(vessel(0, 8, :yacht), 0, 0.9, vessel(0, 4), wind)
}

// The right turn passes a quarter of a mile off at 3:39, and nearer after that.
pub fn close_to_starboard() -> Question { meet(vessel(0, 8), 45, 1.19, vessel(270, 8)) }

// A round with no action, in which both answers were right or both wrong.
pub fn outcome(situation: Situation, class: Class, is_right: Bool) -> Outcome {
  Outcome {
    situation,
    sighting: :class(class),
    is_identity_right: is_right,
    is_verdict_right: is_right,
  }
}

pub fn record(right: Size = 0, missed: Size = 0, owed: Int = 0) -> Record {
  Record { tally: Tally { right, missed }, owed }
}
