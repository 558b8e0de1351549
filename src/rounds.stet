// One vessel, from when her lights are first seen until the trainee's last answer.
import ./actions { Action }
import ./decisions { Decision }
import ./passages
import ./progress { Outcome }
import ./questions { Identity, Question, Second, Sighting, last_second, settling_time }
import ./rules { Verdict }
import ./situations { Situation }

pub data Identification { answer: Identity, second: Second }

// What the trainee has to do next.
pub type Step = identify | wait | take_bearing | give_verdict

pub type Round {
  pub readonly question: Question,
  // The choice of action, once a verdict has led to one. The clock is held from then on.
  pub readonly decision: Decision? = none,
  // Whether there's no choice of action just because the verdict came after 2:00.
  pub readonly is_too_late_to_act: Bool = false,
  pub readonly second: Second = 0,
  // When each bearing was taken. The lookout takes the first, so there's always one to compare
  // with.
  pub readonly bearings: List<Second> = [0],
  pub readonly identification: Identification? = none,
}
  claim @decision is none
    or (@second >= 120 and identical(@decision, Decision.of(@question, @second)))
  claim @bearings.size > 0 and @bearings[0] == 0
  claim every second in @bearings { second <= @bearings[@bearings.size - 1] <= @second }

pub data Grade {
  identification: Identification,
  verdict: Verdict,
  action: Action? = none,
  outcome: Outcome,
}

pub fn Round.new(take question: Question) -> Round { Round { question } }

// The clock stops while the vessels are still well apart, so nobody runs out of time.
pub fn Round.advance(edit self, seconds: Second) {
  // Thinking about the action costs nothing.
  claim if @decision is not none { @second == old @second }

  if @decision is none { @second = min(@second + seconds, last_second) }
}

pub fn Round.take_bearing(edit self) {
  if @last_bearing() != @second { @bearings.push(@second) }
}

pub fn Round.last_bearing(self) -> Second { @bearings.last() else panic("there's the lookout's") }

// The latest two, and the first, since that's the one to compare with.
pub fn Round.shown_bearings(self) -> List<Second> {
  claim result.first() == 0 and result.last() == @last_bearing()

  @bearings[..1] + @bearings[1..].last_items(2)
}

pub fn Round.identify(edit self, answer: Identity) {
  claim @identification == Identification { answer, second: @second }

  @identification = Identification { answer, second: @second }
}

pub fn Round.next_step(self) -> Step {
  if @identification is none { return :identify }
  if @bearings.any(second => second >= settling_time) { return :give_verdict }
  if @second < settling_time { :wait } else { :take_bearing }
}

// Returns none if it's too soon for a verdict.
pub fn Round.grade(self, verdict: Verdict) -> Grade? {
  // Nothing is graded before the trainee has a bearing that's late enough to answer from.
  claim (result is not none)
    == (@identification is not none and @bearings.any(second => second >= 120))
  claim if result is some(grade) {
    grade.outcome.is_verdict_right == (verdict == @question.ruling.verdict())
  }

  claim if result is some(grade) and @identification is some(given) {
    grade.outcome.is_identity_right == @question.accepts(given.answer, given.second)
  }

  // The review repeats the answers that were given, and the logbook files them under this vessel.
  claim if result is some(grade) {
    grade.verdict == verdict
      and grade.identification == @identification
      and grade.outcome.situation == Situation.of(@question)
      and if @question.lamps(0) == [:stern] {
        grade.outcome.sighting == Sighting.lone_stern_light
      } else if grade.outcome.is_identity_right and grade.identification.answer is :unknown {
        grade.outcome.sighting is none
      } else {
        grade.outcome.sighting == Sighting.class(@question.encounter.other.class)
      }
  }

  if @next_step() is not :give_verdict { return none }
  identification = try @identification
  is_identity_right = @question.accepts(identification.answer, identification.second)

  // A right "Unknown" once she has turned her stern to us says nothing about her first lights.
  sighting = @question.sighting()
  is_rightly_unknown = is_identity_right and identification.answer is :unknown
  outcome = Outcome {
    situation: Situation.of(@question),
    sighting: if is_rightly_unknown and sighting is :class(_) { none } else { sighting },
    is_identity_right,
    is_verdict_right: verdict == @question.ruling.verdict(),
  }

  Grade { identification, verdict, outcome }
}

// The round once its verdict is given, with any choice of action as it is at the time on the clock.
pub fn Round.after_verdict(take self) -> Round {
  require @second >= settling_time

  claim identical(result.decision, Decision.of(old @question, old @second))
  claim identical(result.question, old @question) and result.second == old @second
  claim result.identification == old @identification and result.bearings == old @bearings

  decision = Decision.of(@question, @second)
  is_too_late_to_act = decision is none and Decision.of(@question, settling_time) is not none
  Round { ..self, decision, is_too_late_to_act }
}

// Grades all three answers. Returns none if it's too soon, or this action isn't on offer.
pub fn Round.grade_with_action(self, verdict: Verdict, action: Action) -> Grade? {
  // The action is marked by the true verdict, and changes neither of the other marks.
  claim if @grade(verdict) is some(first_two)
      and @decision is some(decision)
      and decision.passage(action) is not none {
    result == Grade {
      ..first_two,
      action,
      outcome: Outcome { ..first_two.outcome, is_action_right: decision.is_right(action) },
    }
  } else {
    result is none
  }

  // The action that's graded is taken at the time on the clock.
  claim if result is not none {
    @decision is some(decision) and decision.passage(action)?.tracks.action_second == @second
  }

  // An action that's marked right, taken at the time on the clock, never brings us within a quarter
  // of a mile of her.
  claim if result?.outcome.is_action_right == true {
    @decision is some(decision)
      and decision.passage(action) is some(passage)
      and passages.tracks_after(@question.encounter, @second, action, passage.her_action)
          .closest_approach().miles
        >= 0.25
  }

  decision = try @decision
  if decision.passage(action) is none { return none }
  var grade = try @grade(verdict)
  grade.action = action
  grade.outcome.is_action_right = decision.is_right(action)
  grade
}
