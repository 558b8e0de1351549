// The program's state, and what the trainee can do to it. There are no ports here.
import random { Rng }
import ./questions { Identity }
import ./rounds { Grade, Round }
import ./rules { Verdict }
import ./storage { Change, Saved }
import ./theme { Marks }
import ./vessels { Class }

pub type Page = welcome | on_watch | help | logbook

pub type App {
  pub page: Page = :welcome,
  pub round: Round,
  // The round's grade, once it has one.
  pub readonly grade: Grade? = none,
  // How many beats of the replay have been shown.
  pub replay_beat: Size = 0,
  pub readonly saved: Saved,
  // The changes to `saved` that haven't been written to its file yet.
  pub unsaved: List<Change> = [],
  pub warning: Text? = none,
  // These count the rounds since the program started.
  pub readonly graded_count: Size = 0,
  pub readonly right_count: Size = 0,
  pub has_color: Bool = true,
  rng: Rng,
}

pub fn App.new(take saved: Saved, seed: Int) -> App {
  var rng = random.new(seed)
  round = Round.new(saved.progress.next_question(edit rng))
  App { round, saved, rng }
}

fn App.change(edit self, change: Change) {
  @saved.apply(change)
  @unsaved.push(change)
}

// Dots would all look alike on a terminal with no color.
pub fn App.marks(self) -> Marks {
  claim if not @has_color { result is :letters }

  if @saved.wants_letters or not @has_color { :letters } else { :dots }
}

pub fn App.toggle_letters(edit self) { @change(:wants_letters(not @saved.wants_letters)) }

// Does nothing if it's too soon for a verdict, or there has already been one.
pub fn App.give_verdict(edit self, verdict: Verdict) {
  // A round counts once, and a miss is both remembered and queued for the file.
  claim if (old @grade) is none and (old @round).grade(verdict) is some(given) {
    @grade == given
      and @graded_count == old @graded_count + 1
      and @right_count == old @right_count + (if given.outcome.is_right() { 1 } else { 0 })
      and @unsaved == old @unsaved + [Change.graded(given.outcome)]
      and (given.outcome.is_right()
        or @saved.progress.of_situation(given.outcome.situation).weight() >= 5)
      and (given.outcome.is_identity_right
        or @saved.progress.of_sighting(@round.question.sighting()).weight() >= 5)
  } else {
    identical(self, old self)
  }

  // A class of lights is only ever put right, or made rarer, by meeting it and naming her type.
  claim every class: Class {
    spec before = (old self).saved.progress.of_class(class)
    spec after = @saved.progress.of_class(class)
    if after.right > before.right or after.weight() < before.weight() {
      class == @round.question.encounter.other.class
        and @round.identification?.answer == Identity.known(class.kind)
    }
  }

  // The logbook marks the trainee only on lights that they were shown.
  claim every class: Class {
    if @saved.progress.of_class(class) != (old self).saved.progress.of_class(class) {
      class == @round.question.encounter.other.class and @round.question.lamps(0) != [:stern]
    }
  }

  claim if @saved.progress.lone_stern_light != (old self).saved.progress.lone_stern_light {
    @round.question.lamps(0) == [:stern]
  }

  if @grade is not none { return }
  grade = @round.grade(verdict) else return
  @change(:graded(grade.outcome))
  @graded_count += 1
  if grade.outcome.is_right() { @right_count += 1 }
  @grade = grade
  @replay_beat = 0
}

pub fn App.next_round(edit self) {
  // Nothing carries over from the last vessel.
  claim @grade is none and @round.identification is none and @round.bearings == [0]

  @round = Round.new(@saved.progress.next_question(edit @rng))
  @grade = none
}
