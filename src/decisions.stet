// Decides whether it's fair to ask for an avoiding action, and what comes of each choice.
import ./actions { Action, Sidelights, offered }
import ./motion { ActionSecond }
import ./passages { Passage }
import ./questions { Question, last_second, settling_time }
import ./rules { Verdict }

// How far off, in miles, a right action has to keep her.
const min_sea_room = 0.25

pub type Decision {
  pub readonly verdict: Verdict,
  pub readonly seen: Sidelights,
  // One for each action on offer, from left to right.
  pub readonly passages: List<Passage>,
}
  claim @passages.size == 3
  // An action that's marked right never brings us within a quarter of a mile of her.
  claim every passage in @passages {
    if actions.is_right(@verdict, @seen, passage.action) { passage.approach.miles >= 0.25 }
  }
  claim @passages.any(passage => actions.is_right(@verdict, @seen, passage.action))

// `second` is when the verdict was given. Returns none if the round is to end there.
pub fn Decision.of(question: Question, second: ActionSecond) -> Decision? {
  // It goes by the true verdict, and by sidelights that show whenever the trainee answers.
  claim if result is some(decision) {
    decision.verdict == question.ruling.verdict() and decision.verdict is not :no_risk
  }

  claim if result is some(decision) {
    every moment in 0..=240 { Sidelights.of(question.meeting(moment)) == decision.seen }
  }

  // Each choice is one that's on offer, sailed from this encounter and taken at this second.
  claim if result is some(decision) {
    every index in 0..3 {
      identical(decision.passages[index].tracks.before, question.encounter)
        and decision.passages[index].tracks.action_second == second
        and decision.passages[index].action
          == offered(question.encounter.own, question.encounter.wind)[index]
    }
  }

  if not are_lights_steady(question) { return none }

  // Waiting can cost the trainee this question, but never earns them one.
  if second != settling_time and weigh_choices(question, settling_time) is none { return none }
  weigh_choices(question, second)
}

pub proof fn waiting_never_brings_a_question(question: Question, second: ActionSecond) {
  claim if Decision.of(question, 120) is none { Decision.of(question, second) is none }
}

// Returns none unless every choice, taken at this second, can be marked fairly.
fn weigh_choices(question: Question, second: ActionSecond) -> Decision? {
  encounter = question.encounter
  hers = try her_action(question, second)
  var choices = List<Passage>()
  for action in offered(encounter.own, encounter.wind) {
    choices.push(try Passage.of(encounter, second, action, hers))
  }

  verdict = question.ruling.verdict()
  seen = Sidelights.of(question.meeting(0))
  if not choices.any(passage => actions.is_right(verdict, seen, passage.action)) { return none }
  if not choices.all(passage => deserves_its_mark(passage, verdict, seen)) { return none }
  Decision { verdict, seen, passages: choices }
}

pub fn Decision.is_right(self, action: Action) -> Bool { actions.is_right(@verdict, @seen, action) }

pub fn Decision.right_actions(self) -> List<Action> {
  @passages.map(passage => passage.action).filter(action => @is_right(action))
}

// Returns none if the action isn't on offer.
pub fn Decision.passage(self, action: Action) -> Passage? {
  @passages.first_where(passage => passage.action == action)
}

// Returns none if there's no risk, or she has no way to keep clear.
fn her_action(question: Question, second: ActionSecond) -> Action? {
  match question.ruling.verdict() {
    :we_give_way => :hold_on
    :both_turn => :starboard
    :she_gives_way => her_way_clear(question, second)
    :no_risk => none
  }
}

fn her_way_clear(question: Question, second: ActionSecond) -> Action? {
  encounter = question.encounter
  she_sees = Sidelights.of(question.meeting(second).from_her_helm())
  [Action.starboard, :port, :stop].first_where(action => {
    offered(encounter.other, encounter.wind).has(action)
      and actions.is_right(:we_give_way, she_sees, action)
      and passages.tracks_after(encounter, second, :hold_on, action).closest_approach().miles
        >= min_sea_room
  })
}

// Her other lights only ever change with her sidelights.
fn are_lights_steady(question: Question) -> Bool {
  claim if result {
    every second in 0..=240 {
      Sidelights.of(question.meeting(second)) == Sidelights.of(question.meeting(0))
    }
  }

  first = Sidelights.of(question.meeting(0))
  for second in 0..last_second + 1 {
    if Sidelights.of(question.meeting(second)) != first { return false }
  }

  true
}

// A right action has to be safe. When we give way, a wrong one has to be seen to go wrong.
fn deserves_its_mark(passage: Passage, verdict: Verdict, seen: Sidelights) -> Bool {
  is_clear = passage.approach.miles >= min_sea_room
  if actions.is_right(verdict, seen, passage.action) { return is_clear }
  verdict is not :we_give_way or not is_clear or passage.crosses_ahead()
}
