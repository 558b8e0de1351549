// How the trainee has done so far, which decides what they meet next.
import json { Json }
import random { Rng }
import ./questions { Question, Sighting, sightings }
import ./situations { Situation }
import ./vessels { Class }

const max_owed = 4

// A weight says how likely something is to come up, against 1 for something that's mastered.
const new_weight = 2

// The least that a situation weighs while a wrong action is outstanding.
const wrong_action_weight = 3

type Owed = Int where 0 <= it <= max_owed

pub data Tally { right: Size = 0, missed: Size = 0 }

// A tally that has a say in what comes up next. `owed` is how many right answers it will take to
// live down the misses.
pub data Record { tally: Tally = Tally {}, owed: Owed = 0 }

// What the logbook shows beside a title.
pub data Line { tally: Tally, is_starred: Bool = false }

pub data Outcome {
  situation: Situation,
  // The lights that the identification counts for or against, if there are any.
  sighting: Sighting?,
  is_identity_right: Bool,
  is_verdict_right: Bool,
  // This is none if no action was asked for, or the trainee quit without choosing one.
  is_action_right: Bool? = none,
}

pub data Progress {
  situations: Map<Situation, Record> = Map(),
  classes: Map<Class, Record> = Map(),
  lone_stern_light: Record = Record {},
  actions: Tally = Tally {},
  // The situations in which the last action that was chosen was wrong.
  wrong_actions: Set<Situation> = Set(),
}

pub Progress is Json

// The progress file has a record's three counts side by side.
data SavedRecord { right: Size = 0, missed: Size = 0, owed: Owed = 0 }

pub Record is StandIn {
  fn stand_in(self) -> SavedRecord {
    SavedRecord { right: @tally.right, missed: @tally.missed, owed: @owed }
  }

  fn from_stand_in(take saved: SavedRecord) -> Record? {
    Record { tally: Tally { right: saved.right, missed: saved.missed }, owed: saved.owed }
  }
}

pub fn Outcome.is_right(self) -> Bool {
  @is_identity_right and @is_verdict_right and @is_action_right != false
}

pub fn Tally.asked(self) -> Int { @right + @missed }

// A count that's read from the file may already be the largest that there is.
fn one_more(count: Size) -> Size { Size.of(count + 1) else count }

fn Tally.after(self, is_right: Bool) -> Tally {
  if is_right {
    Tally { ..self, right: one_more(@right) }
  } else {
    Tally { ..self, missed: one_more(@missed) }
  }
}

fn Record.after(self, is_right: Bool) -> Record {
  Record {
    tally: @tally.after(is_right),
    owed: if is_right { max(@owed - 1, 0) } else { min(@owed + 2, max_owed) },
  }
}

// The weight that goes by the right answers and the misses alone.
fn Record.base_weight(self) -> Int {
  claim 1 <= result <= 9
  claim if self == Record {} { result == 2 }
  claim if @tally.right > 0 and @owed == 0 { result == 1 }

  if @owed == 0 and @tally.right == 0 { new_weight } else { 1 + 2 * @owed }
}

pub proof fn two_right_answers_live_down_a_miss(record: Record) {
  require record.owed == 0

  spec missed = record.after(false)
  claim missed.base_weight() == 5
  claim missed.after(true).base_weight() > 1 and missed.after(true).after(true).base_weight() == 1
}

pub fn Progress.of_situation(self, situation: Situation) -> Record {
  @situations.get(situation) else Record {}
}

pub fn Progress.of_sighting(self, sighting: Sighting) -> Record {
  match sighting {
    :class(class) => @classes.get(class) else Record {}
    :lone_stern_light => @lone_stern_light
  }
}

pub fn Progress.situation_weight(self, situation: Situation) -> Int {
  claim 1 <= result <= 9
  claim if @wrong_actions.has(situation) {
    result == max(@of_situation(situation).base_weight(), 3)
  } else {
    result == @of_situation(situation).base_weight()
  }

  weight = @of_situation(situation).base_weight()
  if @wrong_actions.has(situation) { max(weight, wrong_action_weight) } else { weight }
}

pub fn Progress.sighting_weight(self, sighting: Sighting) -> Int {
  @of_sighting(sighting).base_weight()
}

// The stars are on just what comes up more often than something new.
fn Record.line(self, weight: Int) -> Line {
  Line { tally: @tally, is_starred: weight > new_weight }
}

pub fn Progress.situation_line(self, situation: Situation) -> Line {
  claim result.is_starred == (@situation_weight(situation) >= 3)
  claim result.is_starred == (@of_situation(situation).owed > 0 or @wrong_actions.has(situation))

  @of_situation(situation).line(@situation_weight(situation))
}

pub fn Progress.sighting_line(self, sighting: Sighting) -> Line {
  claim result.is_starred == (@of_sighting(sighting).owed > 0)

  @of_sighting(sighting).line(@sighting_weight(sighting))
}

// Actions have no weight of their own, and so no star.
pub fn Progress.actions_line(self) -> Line { Line { tally: @actions } }

pub fn Progress.add(edit self, outcome: Outcome) {
  // A miss raises the situation's weight to at least 5 and up to 9. It adds no more than two right
  // answers take off.
  spec before = (old self).of_situation(outcome.situation).base_weight()
  claim if outcome.is_right() {
    @of_situation(outcome.situation).base_weight() == max(before - 2, 1)
  } else {
    min(max(before + 1, 5), 9) <= @of_situation(outcome.situation).base_weight() <= before + 4
  }

  claim every other: Situation {
    if other != outcome.situation { @of_situation(other) == (old self).of_situation(other) }
  }

  // Her lights go by the identification alone.
  claim every sighting: Sighting {
    spec earlier = (old self).of_sighting(sighting)
    if outcome.sighting != sighting {
      @of_sighting(sighting) == earlier
    } else if outcome.is_identity_right {
      @of_sighting(sighting).base_weight() == max(earlier.base_weight() - 2, 1)
    } else {
      5 <= @of_sighting(sighting).base_weight() <= earlier.base_weight() + 4
    }
  }

  // A wrong action is a miss for its situation, and "Actions" counts only those that were answered.
  claim if outcome.is_action_right == false { @of_situation(outcome.situation).base_weight() >= 5 }
  claim @actions == match outcome.is_action_right {
    some(true) => Tally { ..old @actions, right: one_more(old @actions.right) }
    some(false) => Tally { ..old @actions, missed: one_more(old @actions.missed) }
    none => old @actions
  }

  // A wrong action is outstanding until there's a right one in the same situation.
  claim every situation: Situation {
    @wrong_actions.has(situation)
      == if situation == outcome.situation and outcome.is_action_right is some(is_right) {
        not is_right
      } else {
        (old @wrong_actions).has(situation)
      }
  }

  if outcome.is_action_right == true {
    @actions = @actions.after(true)
    _ = @wrong_actions.swap_remove(outcome.situation)
  } else if outcome.is_action_right == false {
    @actions = @actions.after(false)
    @wrong_actions.add(outcome.situation)
  }

  @situations[outcome.situation] = @of_situation(outcome.situation).after(outcome.is_right())
  sighting = outcome.sighting else return
  record = @of_sighting(sighting).after(outcome.is_identity_right)
  match sighting {
    :class(class) => @classes[class] = record
    :lone_stern_light => @lone_stern_light = record
  }
}

pub fn Progress.next_question(self, edit rng: Rng) -> Question {
  weights = Situation.all.map(situation => F64(@situation_weight(situation)))
  situation = Situation.all[rng.weighted(weights) else panic("the weights are positive")]
  @question_about(situation, edit rng)
}

fn Progress.question_about(self, situation: Situation, edit rng: Rng) -> Question {
  heaviest =
    sightings.map(sighting => @sighting_weight(sighting)).max() else panic("there are lights")

  // What she shows isn't known until a question is made, so the lights' weight is its chance of
  // being kept.
  loop {
    question = situations.make_question(situation, edit rng)
    weight = @sighting_weight(question.sighting())
    if weight == heaviest or rng.below(heaviest) < weight { return question }
  }
}
