// How the trainee has done so far, and the weights that mix.stet draws by.
import json { Json }
import ./questions { Sighting }
import ./situations { Situation }
import ./vessels { Class }

const max_owed = 4

// A weight says how likely something is to come up, against 1 for something that's mastered.
const new_weight = 2

// The least that a situation weighs while a wrong action is outstanding.
const wrong_action_weight = 3

type Owed = Int where 0 <= it <= max_owed

pub data Tally { right: Size = 0, missed: Size = 0 }

// A tally that has a say in what comes up next. `owed` is how many right answers it will take to
// live down the misses.
pub data Record { tally: Tally = Tally {}, owed: Owed = 0 }

// What the logbook shows beside a title.
pub data Line { tally: Tally, is_starred: Bool = false }

pub data Outcome {
  situation: Situation,
  // The lights that the identification counts for or against, if there are any.
  sighting: Sighting?,
  is_identity_right: Bool,
  is_verdict_right: Bool,
  // This is none if no action was asked for, or the trainee quit without choosing one.
  is_action_right: Bool? = none,
}

pub data Progress {
  situations: Map<Situation, Record> = Map(),
  classes: Map<Class, Record> = Map(),
  lone_stern_light: Record = Record {},
  actions: Tally = Tally {},
  // The situations in which the last action that was chosen was wrong.
  wrong_actions: Set<Situation> = Set(),
}

pub Progress is Json

// The progress file has a record's three counts side by side.
data SavedRecord { right: Size = 0, missed: Size = 0, owed: Owed = 0 }

pub Record is StandIn {
  fn stand_in(self) -> SavedRecord {
    SavedRecord { right: @tally.right, missed: @tally.missed, owed: @owed }
  }

  fn from_stand_in(take saved: SavedRecord) -> Record? {
    Record { tally: Tally { right: saved.right, missed: saved.missed }, owed: saved.owed }
  }
}

pub fn Outcome.is_right(self) -> Bool {
  @is_identity_right and @is_verdict_right and @is_action_right != false
}

pub fn Tally.asked(self) -> Int { @right + @missed }

// A count that's read from the file may already be the largest that there is.
fn one_more(count: Size) -> Size { Size.of(count + 1) else count }

fn Tally.after(self, is_right: Bool) -> Tally {
  if is_right {
    Tally { ..self, right: one_more(@right) }
  } else {
    Tally { ..self, missed: one_more(@missed) }
  }
}

fn Record.after(self, is_right: Bool) -> Record {
  Record {
    tally: @tally.after(is_right),
    owed: if is_right { max(@owed - 1, 0) } else { min(@owed + 2, max_owed) },
  }
}

// The weight that goes by the right answers and the misses alone.
fn Record.base_weight(self) -> Int {
  claim 1 <= result <= 9
  claim if self == Record {} { result == 2 }
  claim if @tally.right > 0 and @owed == 0 { result == 1 }

  if @owed == 0 and @tally.right == 0 { new_weight } else { 1 + 2 * @owed }
}

pub proof fn two_right_answers_live_down_a_miss(record: Record) {
  require record.owed == 0

  spec missed = record.after(false)
  claim missed.base_weight() == 5
  claim missed.after(true).base_weight() > 1 and missed.after(true).after(true).base_weight() == 1
}

pub fn Progress.of_situation(self, situation: Situation) -> Record {
  @situations.get(situation) else Record {}
}

pub fn Progress.of_sighting(self, sighting: Sighting) -> Record {
  match sighting {
    :class(class) => @classes.get(class) else Record {}
    :lone_stern_light => @lone_stern_light
  }
}

pub fn Progress.situation_weight(self, situation: Situation) -> Int {
  claim 1 <= result <= 9
  claim if @wrong_actions.has(situation) {
    result == max(@of_situation(situation).base_weight(), 3)
  } else {
    result == @of_situation(situation).base_weight()
  }

  weight = @of_situation(situation).base_weight()
  if @wrong_actions.has(situation) { max(weight, wrong_action_weight) } else { weight }
}

pub fn Progress.sighting_weight(self, sighting: Sighting) -> Int {
  claim 1 <= result <= 9

  @of_sighting(sighting).base_weight()
}

// The stars are on just what comes up more often than something new.
fn Record.line(self, weight: Int) -> Line {
  Line { tally: @tally, is_starred: weight > new_weight }
}

pub fn Progress.situation_line(self, situation: Situation) -> Line {
  claim result.is_starred == (@situation_weight(situation) >= 3)
  claim result.is_starred == (@of_situation(situation).owed > 0 or @wrong_actions.has(situation))

  @of_situation(situation).line(@situation_weight(situation))
}

pub fn Progress.sighting_line(self, sighting: Sighting) -> Line {
  claim result.is_starred == (@of_sighting(sighting).owed > 0)

  @of_sighting(sighting).line(@sighting_weight(sighting))
}

// Actions have no weight of their own, and so no star.
pub fn Progress.actions_line(self) -> Line { Line { tally: @actions } }

pub fn Progress.add(edit self, outcome: Outcome) {
  claim has_marked_situation(old self, self, outcome)
  claim has_marked_lights(old self, self, outcome)
  claim has_marked_action(old self, self, outcome)

  @mark_situation(outcome.situation, outcome.is_right())
  if outcome.sighting is some(sighting) { @mark_lights(sighting, outcome.is_identity_right) }
  if outcome.is_action_right is some(is_right) { @mark_action(outcome.situation, is_right) }
}

fn Progress.mark_situation(edit self, situation: Situation, is_right: Bool) {
  @situations[situation] = @of_situation(situation).after(is_right)
}

// A miss raises the situation's weight to at least 5 and up to 9. It adds no more than two right
// answers take off. A wrong action is a miss too.
spec fn has_marked_situation(before: Progress, after: Progress, outcome: Outcome) -> Bool {
  earlier = before.of_situation(outcome.situation).base_weight()
  later = after.of_situation(outcome.situation).base_weight()
  is_weighed = if outcome.is_right() {
    later == max(earlier - 2, 1)
  } else {
    min(max(earlier + 1, 5), 9) <= later <= earlier + 4
  }

  is_weighed and (outcome.is_action_right != false or later >= 5) and every other: Situation {
    if other != outcome.situation { after.of_situation(other) == before.of_situation(other) }
  }
}

fn Progress.mark_lights(edit self, sighting: Sighting, is_right: Bool) {
  record = @of_sighting(sighting).after(is_right)
  match sighting {
    :class(class) => @classes[class] = record
    :lone_stern_light => @lone_stern_light = record
  }
}

// Her lights go by the identification alone.
spec fn has_marked_lights(before: Progress, after: Progress, outcome: Outcome) -> Bool {
  every sighting: Sighting {
    (earlier, later) = (before.sighting_weight(sighting), after.sighting_weight(sighting))
    if outcome.sighting != sighting {
      after.of_sighting(sighting) == before.of_sighting(sighting)
    } else if outcome.is_identity_right {
      later == max(earlier - 2, 1)
    } else {
      5 <= later <= earlier + 4
    }
  }
}

fn Progress.mark_action(edit self, situation: Situation, is_right: Bool) {
  @actions = @actions.after(is_right)
  if is_right { _ = @wrong_actions.swap_remove(situation) } else { @wrong_actions.add(situation) }
}

// "Actions" counts only those that were answered. A wrong one is outstanding until there's a right
// one in the same situation.
spec fn has_marked_action(before: Progress, after: Progress, outcome: Outcome) -> Bool {
  tally = match outcome.is_action_right {
    some(true) => Tally { ..before.actions, right: one_more(before.actions.right) }
    some(false) => Tally { ..before.actions, missed: one_more(before.actions.missed) }
    none => before.actions
  }

  after.actions == tally and every situation: Situation {
    after.wrong_actions.has(situation)
      == if situation == outcome.situation and outcome.is_action_right is some(is_right) {
        not is_right
      } else {
        before.wrong_actions.has(situation)
      }
  }
}
