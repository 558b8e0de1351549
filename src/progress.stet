// How the trainee has done so far, which decides what they meet next.
import json { Json }
import random { Rng }
import ./questions { Question, Sighting, sightings }
import ./situations { Situation }
import ./vessels { Class }

const max_owed = 4

// The least that a situation weighs while a wrong action is outstanding.
const wrong_action_weight = 3

type Owed = Int where 0 <= it <= max_owed

// `owed` is how many right answers it will take to live down the misses.
pub data Record { right: Size = 0, missed: Size = 0, owed: Owed = 0 }

// A count that has no say in what comes up next.
pub data Tally { right: Size = 0, missed: Size = 0 }

pub data Outcome {
  situation: Situation,
  // The lights that the identification counts for or against, if there are any.
  sighting: Sighting?,
  is_identity_right: Bool,
  is_verdict_right: Bool,
  // This is none if no action was asked for, or the trainee quit without choosing one.
  is_action_right: Bool? = none,
}

pub data Progress {
  situations: Map<Situation, Record> = Map(),
  classes: Map<Class, Record> = Map(),
  lone_stern_light: Record = Record {},
  actions: Tally = Tally {},
  // The situations in which the last action that was chosen was wrong.
  wrong_actions: Set<Situation> = Set(),
}

pub Progress is Json

pub fn Outcome.is_right(self) -> Bool {
  @is_identity_right and @is_verdict_right and @is_action_right != false
}

pub fn Record.asked(self) -> Int { @right + @missed }

// How likely this is to come up, against 1 for something that's mastered. A situation's weight
// depends on its actions too, so it comes from `Progress.weight_of`.
pub fn Record.weight(self) -> Int {
  claim 1 <= result <= 9
  claim if self == Record {} { result == 2 }
  claim if @right > 0 and @owed == 0 { result == 1 }

  if @owed == 0 and @right == 0 { 2 } else { 1 + 2 * @owed }
}

// A count that's read from the file may already be the largest that there is.
fn one_more(count: Size) -> Size { Size.of(count + 1) else count }

fn Record.after(self, is_right: Bool) -> Record {
  if is_right {
    Record { ..self, right: one_more(@right), owed: max(@owed - 1, 0) }
  } else {
    Record { ..self, missed: one_more(@missed), owed: min(@owed + 2, max_owed) }
  }
}

pub proof fn two_right_answers_live_down_a_miss(record: Record) {
  require record.owed == 0

  spec missed = record.after(false)
  claim missed.weight() == 5
  claim missed.after(true).weight() > 1 and missed.after(true).after(true).weight() == 1
}

pub fn Progress.of_situation(self, situation: Situation) -> Record {
  @situations.get(situation) else Record {}
}

pub fn Progress.weight_of(self, situation: Situation) -> Int {
  claim 1 <= result <= 9
  claim if @wrong_actions.has(situation) {
    result == max(@of_situation(situation).weight(), 3)
  } else {
    result == @of_situation(situation).weight()
  }

  weight = @of_situation(situation).weight()
  if @wrong_actions.has(situation) { max(weight, wrong_action_weight) } else { weight }
}

pub fn Progress.is_starred(self, situation: Situation) -> Bool {
  // The logbook's stars are on just the situations that come up more often than a new one.
  claim result == (@weight_of(situation) >= 3)

  @of_situation(situation).owed > 0 or @wrong_actions.has(situation)
}

pub fn Progress.of_class(self, class: Class) -> Record { @classes.get(class) else Record {} }

pub fn Progress.of_sighting(self, sighting: Sighting) -> Record {
  match sighting {
    :class(class) => @of_class(class)
    :lone_stern_light => @lone_stern_light
  }
}

pub fn Progress.add(edit self, outcome: Outcome) {
  // A miss raises the situation's weight to at least 5 and up to 9. It adds no more than two right
  // answers take off.
  spec before = (old self).of_situation(outcome.situation).weight()
  claim if outcome.is_right() {
    @of_situation(outcome.situation).weight() == max(before - 2, 1)
  } else {
    min(max(before + 1, 5), 9) <= @of_situation(outcome.situation).weight() <= before + 4
  }

  claim every other: Situation {
    if other != outcome.situation { @of_situation(other) == (old self).of_situation(other) }
  }

  // Her lights go by the identification alone.
  claim every sighting: Sighting {
    spec earlier = (old self).of_sighting(sighting)
    if outcome.sighting != sighting {
      @of_sighting(sighting) == earlier
    } else if outcome.is_identity_right {
      @of_sighting(sighting).weight() == max(earlier.weight() - 2, 1)
    } else {
      5 <= @of_sighting(sighting).weight() <= earlier.weight() + 4
    }
  }

  // A wrong action is a miss for its situation, and "Actions" counts only those that were answered.
  claim if outcome.is_action_right == false { @of_situation(outcome.situation).weight() >= 5 }
  claim @actions == match outcome.is_action_right {
    some(true) => Tally { ..old @actions, right: one_more(old @actions.right) }
    some(false) => Tally { ..old @actions, missed: one_more(old @actions.missed) }
    none => old @actions
  }

  // A wrong action is outstanding until there's a right one in the same situation.
  claim every situation: Situation {
    @wrong_actions.has(situation)
      == if situation == outcome.situation and outcome.is_action_right is some(is_right) {
        not is_right
      } else {
        (old @wrong_actions).has(situation)
      }
  }

  if outcome.is_action_right == true {
    @actions.right = one_more(@actions.right)
    _ = @wrong_actions.swap_remove(outcome.situation)
  } else if outcome.is_action_right == false {
    @actions.missed = one_more(@actions.missed)
    @wrong_actions.add(outcome.situation)
  }

  @situations[outcome.situation] = @of_situation(outcome.situation).after(outcome.is_right())
  sighting = outcome.sighting else return
  record = @of_sighting(sighting).after(outcome.is_identity_right)
  match sighting {
    :class(class) => @classes[class] = record
    :lone_stern_light => @lone_stern_light = record
  }
}

pub fn Progress.next_question(self, edit rng: Rng) -> Question {
  weights = Situation.all.map(situation => F64(@weight_of(situation)))
  situation = Situation.all[rng.weighted(weights) else panic("the weights are positive")]
  @question_about(situation, edit rng)
}

fn Progress.question_about(self, situation: Situation, edit rng: Rng) -> Question {
  heaviest =
    sightings.map(sighting => @of_sighting(sighting).weight()).max() else panic("there are lights")

  // What she shows isn't known until a question is made, so the lights' weight is its chance of
  // being kept.
  loop {
    question = situations.make_question(situation, edit rng)
    weight = @of_sighting(question.sighting()).weight()
    if weight == heaviest or rng.below(heaviest) < weight { return question }
  }
}
