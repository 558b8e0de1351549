// A model trainee, who knows only what the screen shows. The program never calls this. It's here to
// prove that every question can be answered, so it has to stay apart from the code that grades.
import ./actions { Action }
import ./compass { Direction, Offset, Reading, reading, turn }
import ./lights { Color }
import ./questions { Identity, Question, Second }
import ./rounds { Round }
import ./rules { Meeting, Ruling, Verdict }
import ./vessels { Class, Kind, Vessel }

// `colors` are her lights from the top down, and then from left to right.
pub data Clues {
  own_kind: Kind,
  own_heading: Reading,
  wind: Reading,
  first_bearing: Reading,
  later_bearing: Reading,
  colors: List<Color>,
}

// Which of her sides is toward us.
type Side = bow | port | starboard | stern | stopped

pub fn identify(colors: [Color]) -> Identity {
  match colors {
    [:white] => :unknown
    [:white, ..] => :known(:power)
    [:red, :red, ..] => :known(:not_under_command)
    [:red | :green, :white, ..] => :known(:fishing)
    else => :known(:sailing)
  }
}

fn side(colors: [Color]) -> Side {
  match colors {
    [:red, :red] | [:red | :green, :white] => :stopped
    [:green, :red] | [:white, :green, :red] | [_, _, :green, :red] => :bow
    [:white] | [_, _, :white] => :stern
    else => if colors.last() == :red { :port } else { :starboard }
  }
}

fn angle_between(from: Reading, to: Reading) -> Int { turn(from * 10, to * 10) / 10 }

pub fn decide(clues: Clues) -> Verdict {
  if angle_between(clues.first_bearing, clues.later_bearing).abs() > 2 { return :no_risk }
  if angle_between(clues.own_heading, clues.later_bearing).abs() > 112 { return :she_gives_way }

  her_side = side(clues.colors)
  if her_side is :stern { return :we_give_way }

  :known(her_kind) = identify(clues.colors) else return :we_give_way
  match (clues.own_kind, her_kind) {
    (:power, :power) => match her_side {
      :bow => :both_turn
      :port => :we_give_way
      else => :she_gives_way
    }
    (:sailing, :sailing) => decide_under_sail(clues, her_side)
    (_, :not_under_command) | (:power, _) | (:sailing, :fishing) => :we_give_way
    else => :she_gives_way
  }
}

// Her bow points to our left if we see her red light. This guesses the middle of that light's arc.
fn guess_heading(bearing: Reading, her_side: Side) -> Reading {
  (bearing + if her_side is :port { 236 } else { 124 }) % 360
}

fn is_on_port_tack(heading: Reading, wind: Reading) -> Bool { angle_between(heading, wind) < 0 }

fn decide_under_sail(clues: Clues, her_side: Side) -> Verdict {
  is_she_on_port = is_on_port_tack(guess_heading(clues.later_bearing, her_side), clues.wind)
  are_we_on_port = is_on_port_tack(clues.own_heading, clues.wind)
  is_she_upwind = angle_between(clues.wind, clues.later_bearing).abs() < 90
  must_she = if is_she_on_port == are_we_on_port { is_she_upwind } else { is_she_on_port }
  if must_she { :she_gives_way } else { :we_give_way }
}

// Whether the trainee would take this action, given the true verdict and the colors of her lights.
pub fn would_take(action: Action, verdict: Verdict, colors: [Color]) -> Bool {
  if verdict is :she_gives_way { return action is :hold_on }
  if verdict is :both_turn { return action is :starboard }
  match action {
    :hold_on => false
    :port => side(colors) is not :port
    :starboard => side(colors) is not :starboard
    :stop => side(colors) is not :bow
  }
}

// What the screen shows when a bearing is taken at this second.
pub fn clues(question: Question, second: Second) -> Clues {
  Clues {
    own_kind: question.encounter.own.kind(),
    own_heading: reading(question.encounter.own.heading),
    wind: reading(question.encounter.wind),
    first_bearing: reading(question.meeting(0).bearing),
    later_bearing: reading(question.meeting(second).bearing),
    colors: question.lamps(second).map(lamp => lamp.color),
  }
}

pub proof fn lights_give_the_identity(question: Question, second: Second) {
  claim question.accepts(identify(clues(question, second).colors), second)

  colors_are_read_rightly(question.encounter.other, question.meeting(second).aspect())
}

// The logbook marks the trainee on what her lights tell at 0:00. They tell the same until 1:00, so
// there's time to read them.
pub proof fn there_is_time_to_read_her_lights(question: Question, second: Second) {
  require second <= 60

  claim identify(clues(question, second).colors) == identify(clues(question, 0).colors)

  colors_are_read_rightly(question.encounter.other, question.meeting(0).aspect())
  colors_are_read_rightly(question.encounter.other, question.meeting(second).aspect())
}

// Nothing is accepted but her true type, if she showed it, and "Unknown" for a lone white light.
pub proof fn wrong_identity_is_refused(question: Question, answer: Identity, second: Second) {
  claim question.accepts(answer, second) == match answer {
    :known(kind) =>
      kind == question.encounter.other.kind() and clues(question, 0).colors != [:white]
    :unknown => clues(question, second).colors == [:white]
  }

  colors_are_read_rightly(question.encounter.other, question.meeting(0).aspect())
  colors_are_read_rightly(question.encounter.other, question.meeting(second).aspect())
}

// Whenever a round is graded, the first and last bearings in its log settle the verdict. The model
// trainee's is marked right, and the other three are marked wrong.
pub proof fn grade_follows_from_the_log(round: Round, verdict: Verdict) {
  claim if round.grade(verdict) is some(grade) {
    round.shown_bearings().last() is some(second)
      and second >= 120
      and grade.outcome.is_verdict_right == (verdict == decide(clues(round.question, second)))
  }

  if round.last_bearing() >= 120 { clues_give_the_verdict(round.question, round.last_bearing()) }
}

pub proof fn clues_give_the_verdict(question: Question, second: Second) {
  require second >= questions.settling_time

  claim decide(clues(question, second)) == question.ruling.verdict()

  spec meeting = question.meeting(second)
  colors_are_read_rightly(meeting.other, meeting.aspect())
  fair_meeting_is_decided(
    meeting,
    question.meeting(0).bearing,
    second,
    question.ruling,
    clues(question, second),
  )
}

// Whenever an action is graded, it's marked right just if the model trainee would take it, from the
// true verdict and the lights that are then on the screen.
pub proof fn lights_give_the_action(round: Round, action: Action) {
  spec colors = clues(round.question, round.second).colors
  claim if round.grade_with_action(action) is some(grade) {
    grade.outcome.is_action_right == would_take(action, round.question.ruling.verdict(), colors)
  }

  spec meeting = round.question.meeting(round.second)
  colors_are_read_rightly(meeting.other, meeting.aspect())
  if round.stage is :choosing(_, decision) {
    prove decision.verdict == round.question.ruling.verdict()
    prove decision.seen == actions.Sidelights.of(meeting)
  }
}

spec fn true_side(vessel: Vessel, aspect: Offset) -> Side {
  if vessel.knots == 0 and vessel.class is :trawler | :longliner | :disabled { return :stopped }
  if aspect.abs() > 1125 { return :stern }
  if aspect.abs() <= 20 { :bow } else if aspect < 0 { :port } else { :starboard }
}

spec fn true_identity(vessel: Vessel, aspect: Offset) -> Identity {
  is_lone_stern_light = aspect.abs() > 1125 and vessel.class is :motor_boat | :ship | :yacht
  if is_lone_stern_light { :unknown } else { :known(vessel.kind()) }
}

// What she should show, written out from Rules 23, 25, 26 and 27.
spec fn picture(class: Class, seen_side: Side) -> [Color] {
  aloft: [Color] = match class {
    :motor_boat => if seen_side is :stern { [] } else { [:white] }
    :ship => if seen_side is :stern { [] } else { [:white, :white] }
    :yacht => []
    :schooner => [:red, :green]
    :trawler => [:green, :white]
    :longliner => [:red, :white]
    :disabled => [:red, :red]
  }

  match seen_side {
    :bow => aloft + [:green, :red]
    :port => aloft + [:red]
    :starboard => aloft + [:green]
    :stern => aloft + [:white]
    :stopped => aloft
  }
}

pub proof fn lights_match_the_rules(vessel: Vessel, aspect: Offset) {
  claim lights.visible(vessel, aspect).map(lamp => lamp.color)
      == picture(vessel.class, true_side(vessel, aspect)) by {
    cases vessel.class
    cases true_side(vessel, aspect)
  }
}

proof fn colors_are_read_rightly(vessel: Vessel, aspect: Offset) {
  spec colors = lights.visible(vessel, aspect).map(lamp => lamp.color)
  claim identify(colors) == true_identity(vessel, aspect)
  claim side(colors) == true_side(vessel, aspect)

  lights_match_the_rules(vessel, aspect)
}

proof fn rounding_is_small(from: Direction, to: Direction) {
  claim (angle_between(reading(from), reading(to)).abs() * 10 - turn(from, to).abs()).abs() <= 10
  claim if 20 <= turn(from, to).abs() <= 1780 {
    (angle_between(reading(from), reading(to)) < 0) == (turn(from, to) < 0)
  }
}

proof fn guess_gives_her_tack(meeting: Meeting) {
  require meeting.other.kind() is :sailing and meeting.aspect().abs() <= 1125
  require questions.can_sail(meeting.other, meeting.wind) and questions.shows_her_tack(meeting)

  spec guess = guess_heading(reading(meeting.bearing), true_side(meeting.other, meeting.aspect()))
  claim is_on_port_tack(guess, reading(meeting.wind))
    == (rules.tack(meeting.other.heading, meeting.wind) is :port)
}

proof fn fair_meeting_is_decided(
  meeting: Meeting,
  first_bearing: Direction,
  second: Second,
  ruling: Ruling,
  seen: Clues,
) {
  require second >= questions.settling_time
    and questions.is_fair(meeting, first_bearing, second, ruling)
  require seen.own_kind == meeting.own.kind() and seen.own_heading == reading(meeting.own.heading)
  require seen.wind == reading(meeting.wind)
  require seen.first_bearing == reading(first_bearing)
    and seen.later_bearing == reading(meeting.bearing)
  require identify(seen.colors) == true_identity(meeting.other, meeting.aspect())
  require side(seen.colors) == true_side(meeting.other, meeting.aspect())

  claim decide(seen) == ruling.verdict() by { cases ruling }

  rounding_is_small(first_bearing, meeting.bearing)
  rounding_is_small(meeting.own.heading, meeting.bearing)
  rounding_is_small(meeting.own.heading, meeting.wind)
  rounding_is_small(meeting.wind, meeting.bearing)
  if ruling is :we_give_way(:port_tack | :windward) | :she_gives_way(:port_tack | :windward) {
    guess_gives_her_tack(meeting)
  }
}
