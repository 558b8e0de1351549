// One vessel, from when her lights are first seen until the trainee leaves her review.
import ./actions { Action }
import ./decisions { Decision }
import ./passages { Passage }
import ./progress { Outcome }
import ./questions { Identity, Question, Second, Sighting, last_second, settling_time }
import ./rules { Verdict }
import ./situations { Situation }

pub data Identification { answer: Identity, second: Second }

// What the trainee has to do next, on the way to a verdict.
pub type Step = identify | wait | take_bearing | give_verdict

pub data Grade { identification: Identification, verdict: Verdict, outcome: Outcome }

// The choice of action that the trainee had, and what came of the one that they took.
pub data Maneuver { decision: Decision, passage: Passage }

// A round goes through these in order, and skips the middle two if there's no action to ask for.
// `beats` is how much of the run, or of the replay, has been shown.
pub type Stage =
  | watching
  | choosing(verdict: Verdict, decision: Decision)
  | running(grade: Grade, maneuver: Maneuver, beats: Size)
  | reviewing(grade: Grade, ending: Ending, beats: Size)

// What the review has to tell about the action.
pub type Ending =
  | no_action        // There was none to ask for, or the watch ended at the question.
  | too_late_to_act  // One would have been asked for, had the verdict come at 2:00.
  | acted(maneuver: Maneuver, shows_right_action: Bool)

pub spec fn Stage.decision(self) -> Decision? {
  match self {
    :choosing(_, decision) => decision
    :running(_, maneuver, _) | :reviewing(_, :acted(maneuver, _), _) => maneuver.decision
    else => none
  }
}

pub spec fn Stage.grade(self) -> Grade? {
  match self {
    :watching | :choosing(_, _) => none
    :running(grade, _, _) | :reviewing(grade, _, _) => grade
  }
}

pub type Round {
  pub readonly question: Question,
  pub readonly stage: Stage = :watching,
  pub readonly second: Second = 0,
  // When each bearing was taken. The lookout takes the first, so there's always one to compare
  // with.
  pub readonly bearings: List<Second> = [0],
  pub readonly identification: Identification? = none,
}
  claim @stage.decision() is none
    or (@second >= 120 and identical(@stage.decision(), Decision.of(@question, @second)))
  claim @bearings.size > 0 and @bearings[0] == 0
  claim every second in @bearings { second <= @bearings[@bearings.size - 1] <= @second }

pub fn Round.new(take question: Question) -> Round { Round { question } }

// The clock stops while the vessels are still well apart, so nobody runs out of time.
pub fn Round.advance(edit self, seconds: Second) {
  // Thinking about the action costs nothing.
  claim if @stage is not :watching { @second == old @second }

  if @stage is :watching { @second = min(@second + seconds, last_second) }
}

pub fn Round.take_bearing(edit self) {
  if @last_bearing() != @second { @bearings.push(@second) }
}

pub fn Round.last_bearing(self) -> Second { @bearings.last() else panic("there's the lookout's") }

// The latest two, and the first, since that's the one to compare with.
pub fn Round.shown_bearings(self) -> List<Second> {
  claim result.first() == 0 and result.last() == @last_bearing()

  @bearings[..1] + @bearings[1..].last_items(2)
}

pub fn Round.identify(edit self, answer: Identity) {
  claim @identification == Identification { answer, second: @second }

  @identification = Identification { answer, second: @second }
}

pub fn Round.next_step(self) -> Step {
  if @identification is none { return :identify }
  if @bearings.any(second => second >= settling_time) { return :give_verdict }
  if @second < settling_time { :wait } else { :take_bearing }
}

// Returns none if it's too soon for a verdict.
pub fn Round.grade(self, verdict: Verdict) -> Grade? {
  // Nothing is graded before the trainee has a bearing that's late enough to answer from.
  claim (result is not none)
    == (@identification is not none and @bearings.any(second => second >= 120))
  claim if result is some(grade) {
    grade.outcome.is_verdict_right == (verdict == @question.ruling.verdict())
  }

  claim if result is some(grade) and @identification is some(given) {
    grade.outcome.is_identity_right == @question.accepts(given.answer, given.second)
  }

  // The review repeats the answers that were given, and the logbook files them under this vessel.
  claim if result is some(grade) {
    grade.verdict == verdict
      and grade.identification == @identification
      and grade.outcome.situation == Situation.of(@question)
      and if @question.lamps(0) == [:stern] {
        grade.outcome.sighting == Sighting.lone_stern_light
      } else if grade.outcome.is_identity_right and grade.identification.answer is :unknown {
        grade.outcome.sighting is none
      } else {
        grade.outcome.sighting == Sighting.class(@question.encounter.other.class)
      }
  }

  if @next_step() is not :give_verdict { return none }
  identification = try @identification
  is_identity_right = @question.accepts(identification.answer, identification.second)

  // A right "Unknown" once she has turned her stern to us says nothing about her first lights.
  sighting = @question.sighting()
  is_rightly_unknown = is_identity_right and identification.answer is :unknown
  outcome = Outcome {
    situation: Situation.of(@question),
    sighting: if is_rightly_unknown and sighting is :class(_) { none } else { sighting },
    is_identity_right,
    is_verdict_right: verdict == @question.ruling.verdict(),
  }

  Grade { identification, verdict, outcome }
}

// Grades all three answers. Returns none unless this action is on offer now.
pub fn Round.grade_with_action(self, action: Action) -> Grade? {
  // The action is marked by the true verdict, and changes neither of the other marks.
  claim if @stage is :choosing(verdict, decision)
      and @grade(verdict) is some(first_two)
      and decision.passage(action) is not none {
    result == Grade {
      ..first_two,
      outcome: Outcome { ..first_two.outcome, is_action_right: decision.is_right(action) },
    }
  } else {
    result is none
  }

  // The action that's graded is taken at the time on the clock.
  claim if result is not none {
    @stage is :choosing(_, decision) and decision.passage(action)?.tracks.action_second == @second
  }

  // An action that's marked right, taken at the time on the clock, never brings us within a quarter
  // of a mile of her.
  claim if result?.outcome.is_action_right == true {
    @stage is :choosing(_, decision)
      and decision.passage(action) is some(passage)
      and passages.tracks_after(@question.encounter, @second, action, passage.her_action)
          .closest_approach().miles
        >= 0.25
  }

  :choosing(verdict, decision) = @stage else return none
  if decision.passage(action) is none { return none }
  var grade = try @grade(verdict)
  grade.outcome.is_action_right = decision.is_right(action)
  grade
}

// The next three return the grade if they've just settled it, and it then has to be counted. So
// they're called through `App`, which does that and has the claims about them.

pub fn Round.give_verdict(edit self, verdict: Verdict) -> Grade? {
  if @stage is not :watching { return none }
  grade = try @grade(verdict)
  if Decision.of(@question, @second) is some(decision) {
    @stage = :choosing(verdict, decision)
    return none
  }

  is_too_late = Decision.of(@question, settling_time) is not none
  @stage = :reviewing(grade, if is_too_late { :too_late_to_act } else { :no_action }, beats: 0)
  grade
}

pub fn Round.take_action(edit self, action: Action) -> Grade? {
  :choosing(_, decision) = @stage else return none
  maneuver = Maneuver { decision, passage: try decision.passage(action) }
  grade = try @grade_with_action(action)
  @stage = :running(grade, maneuver, beats: 0)
  grade
}

pub fn Round.forgo_action(edit self) -> Grade? {
  :choosing(verdict, _) = @stage else return none
  grade = try @grade(verdict)
  @stage = :reviewing(grade, :no_action, beats: 0)
  grade
}

pub fn Round.next_beat(edit self) {
  if edit @stage is :running(_, _, beats) | :reviewing(_, _, beats) { beats += 1 }
}

pub fn Round.end_run(edit self) {
  :running(grade, maneuver, _) = @stage else return
  @stage = :reviewing(grade, :acted(maneuver, shows_right_action: false), beats: 0)
}

pub fn Round.restart_replay(edit self) {
  if edit @stage is :reviewing(_, _, beats) { beats = 0 }
}

// Replays a right action in place of the trainee's, or theirs again.
pub fn Round.switch_replay(edit self) {
  :reviewing(grade, :acted(maneuver, shows_right_action), _) = @stage else return
  @stage = :reviewing(grade, :acted(maneuver, not shows_right_action), beats: 0)
}
