// The program's state, and what the trainee can do to it. There are no ports here.
import random { Rng }
import ./actions { Action }
import ./decisions { Decision }
import ./mix
import ./progress { Progress }
import ./questions { Identity, Question, Sighting }
import ./rounds { Grade, Round }
import ./rules { Verdict }
import ./storage { Change, Saved }
import ./theme { Marks }
import ./vessels { Class }

pub type Page = welcome | on_watch | help | logbook

pub type App {
  pub page: Page = :welcome,
  pub round: Round,
  pub readonly saved: Saved,
  // The changes to `saved` that haven't been written to its file yet.
  pub unsaved: List<Change> = [],
  pub warning: Text? = none,
  // These count the rounds since the program started.
  pub readonly graded_count: Size = 0,
  pub readonly right_count: Size = 0,
  pub has_color: Bool = true,
  rng: Rng,
}

pub fn App.new(take saved: Saved, seed: Int) -> App {
  var rng = random.new(seed)
  round = Round.new(mix.next_question(saved.progress, edit rng))
  App { round, saved, rng }
}

fn App.change(edit self, change: Change) {
  @saved.apply(change)
  @unsaved.push(change)
}

// Dots would all look alike on a terminal with no color.
pub fn App.marks(self) -> Marks {
  claim if not @has_color { result is :letters }

  if @saved.wants_letters or not @has_color { :letters } else { :dots }
}

pub fn App.toggle_letters(edit self) { @change(:wants_letters(not @saved.wants_letters)) }

// The round has counted once, and a miss is both remembered and queued for the file.
spec fn has_counted(before: App, after: App, given: Grade) -> Bool {
  after.round.stage.grade() == given
    and after.graded_count == before.graded_count + 1
    and after.right_count == before.right_count + (if given.outcome.is_right() { 1 } else { 0 })
    and after.unsaved == before.unsaved + [Change.graded(given.outcome)]
    and (given.outcome.is_right()
      or after.saved.progress.situation_weight(given.outcome.situation) >= 5)
    and (given.outcome.is_identity_right
      or after.saved.progress.sighting_weight(after.round.question.sighting()) >= 5)
}

spec fn changes_only_the_stage(before: Round, after: Round) -> Bool {
  identical(after.question, before.question)
    and after.second == before.second
    and after.identification == before.identification
    and after.bearings == before.bearings
}

// A class of lights is only ever put right, or made rarer, by meeting it and naming her type.
spec fn credits_only_what_was_named(before: Progress, after: Progress, round: Round) -> Bool {
  every class: Class {
    lights = Sighting.class(class)
    if after.of_sighting(lights).tally.right > before.of_sighting(lights).tally.right
        or after.sighting_weight(lights) < before.sighting_weight(lights) {
      class == round.question.encounter.other.class
        and round.identification?.answer == Identity.known(class.kind)
    }
  }
}

// The logbook marks the trainee only on lights that they were shown.
spec fn marks_only_what_was_shown(before: Progress, after: Progress, question: Question) -> Bool {
  is_lone_stern_light = question.lamps(0) == [:stern]
  (is_lone_stern_light or after.lone_stern_light == before.lone_stern_light)
    and every class: Class {
      if after.of_sighting(:class(class)) != before.of_sighting(:class(class)) {
        class == question.encounter.other.class and not is_lone_stern_light
      }
    }
}

// Does nothing if it's too soon for a verdict, or there has already been one. If there's an action
// to ask for, the round doesn't count yet.
pub fn App.give_verdict(edit self, verdict: Verdict) {
  claim if (old @round.stage) is :watching and (old @round).grade(verdict) is some(given) {
    changes_only_the_stage(old @round, @round)
      and @round.second >= 120
      and identical(@round.stage.decision(), Decision.of(@round.question, @round.second))
      and if @round.stage.decision() is none {
        has_counted(old self, self, given)
      } else {
        @round.stage is :choosing(held, _)
          and held == verdict
          and identical(self, App { ..old self, round: @round })
      }
  } else {
    identical(self, old self)
  }

  claim credits_only_what_was_named(old @saved.progress, @saved.progress, @round)
  claim marks_only_what_was_shown(old @saved.progress, @saved.progress, @round.question)

  @count(@round.give_verdict(verdict) else return)
}

// Does nothing unless an action is being asked for, and this one is on offer.
pub fn App.take_action(edit self, action: Action) {
  claim if (old @round).grade_with_action(action) is some(given) {
    has_counted(old self, self, given)
      and @round.stage is :running(_, maneuver, _)
      and identical(maneuver.decision.passage(action), some(maneuver.passage))
  } else {
    identical(self, old self)
  }

  claim credits_only_what_was_named(old @saved.progress, @saved.progress, @round)
  claim marks_only_what_was_shown(old @saved.progress, @saved.progress, @round.question)

  @count(@round.take_action(action) else return)
}

// If the trainee quits at the question of what to do, the round counts on the two answers given.
pub fn App.end_watch(edit self) {
  claim if (old @round.stage) is :choosing(verdict, _)
      and (old @round).grade(verdict) is some(given) {
    has_counted(old self, self, given) and @saved.progress.actions == old @saved.progress.actions
  } else {
    identical(self, old self)
  }

  claim credits_only_what_was_named(old @saved.progress, @saved.progress, @round)
  claim marks_only_what_was_shown(old @saved.progress, @saved.progress, @round.question)

  @count(@round.forgo_action() else return)
}

fn App.count(edit self, grade: Grade) {
  @change(:graded(grade.outcome))
  @graded_count += 1
  if grade.outcome.is_right() { @right_count += 1 }
}

pub fn App.next_round(edit self) {
  // Nothing carries over from the last vessel.
  claim @round.stage is :watching and @round.identification is none and @round.bearings == [0]

  @round = Round.new(mix.next_question(@saved.progress, edit @rng))
}
