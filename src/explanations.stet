// Says why an answer is what it is, from what the trainee could see.
import ./compass { direction, three_figures, turn }
import ./decisions { Decision }
import ./lights { Lamp, sidelight_arc }
import ./passages { Passage }
import ./questions { Question, Second }
import ./rules { Meeting, Reason, Tack }
import ./vessels { Class }
import ./words

table signal(class: Class) -> Str {
  :motor_boat => "A masthead light above a sidelight means power-driven (Rule 23)."
  :ship       => "Two masthead lights mean power-driven, probably 50 m or more (Rule 23)."
  :yacht      => "A sidelight with no light above it means sailing (Rule 25)."
  :schooner   => "Red over green, all round, means sailing (Rule 25)."
  :trawler    => "Green over white means fishing with a trawl (Rule 26)."
  :longliner  => "Red over white means fishing, other than trawling (Rule 26)."
  :disabled   => "Red over red means not under command (Rule 27)."
}

// Explains her lights as they were first seen.
pub fn her_lights(question: Question) -> Text {
  if question.identity(0) is :unknown {
    kind = question.encounter.other.kind().title
    return "A lone stern light could be power or sail. She happened to be {kind}."
  }

  "{signal(question.encounter.other.class)} {side_shown(question.lamps(0))}"
}

fn side_shown(lamps: [Lamp]) -> Str {
  match (lamps.has(:port), lamps.has(:starboard)) {
    (true, true) => "Both sidelights: she was heading at us."
    (true, false) => "We saw her red, port side."
    (false, true) => "We saw her green, starboard side."
    _ if lamps.has(:stern) => "The low white was her stern light."
    else => "With no sidelights or stern light, she wasn't making way."
  }
}

// `second` is when the trainee's last bearing was taken.
pub fn risk(question: Question, second: Second) -> Text {
  first = three_figures(question.meeting(0).bearing)
  last = three_figures(question.meeting(second).bearing)
  if question.ruling is not :no_risk {
    return "Her bearing was steady ({first}, {last}) as she closed: a risk of collision (Rule 7)."
  }

  side = if turn(question.meeting(0).bearing, question.meeting(second).bearing) > 0 {
    "right"
  } else {
    "left"
  }

  "Her bearing drew {side}, from {first} to {last}, and she passes {question.approach.miles.to_fixed(1)} miles off (Rule 7)."
}

pub fn duty(question: Question) -> Text {
  meeting = question.meeting(0)
  match question.ruling {
    :no_risk => "Neither has to give way. Keep watching until she's past and clear."
    :both_turn => "Two power-driven vessels meeting head-on each turn to starboard, and pass port to port (Rule 14)."
    :we_give_way(reason) => "{why(meeting, reason, true)} We act early and boldly (Rule 16)."
    :she_gives_way(reason) => "{why(meeting, reason, false)} We hold our course and speed, and act if she doesn't (Rule 17)."
  }
}

fn why(meeting: Meeting, reason: Reason, is_ours: Bool) -> Text {
  (keeps_clear, stands_on) = if is_ours {
    (meeting.own, meeting.other)
  } else {
    (meeting.other, meeting.own)
  }

  match reason {
    :overtaking => {
      clue = if is_ours {
        "Seeing her stern light, we're"
      } else {
        "From over 22.5° abaft our beam, she's"
      }

      even = match keeps_clear.kind() {
        :sailing => ", even under sail"
        :fishing => ", even when fishing"
        :power | :not_under_command => ""
      }

      "{clue} overtaking. An overtaking vessel keeps clear{even} (Rule 13)."
    }
    :less_hampered => {
      limit = if keeps_clear.kind() is :fishing { ", so far as possible," } else { "" }
      "A vessel that's {keeps_clear.kind().title} keeps clear{limit} of one that's {stands_on.kind().title} (Rule 18)."
    }
    :crossing => if is_ours {
      "Both are power-driven, and she's crossing from our starboard side, so we keep clear and avoid crossing ahead (Rule 15)."
    } else {
      "Both are power-driven, and she has us on her starboard side, so she keeps clear (Rule 15)."
    }
    :port_tack => "{her_tack(meeting)} Port tack keeps clear of starboard tack (Rule 12)."
    :windward => {
      who = if is_ours { "we are" } else { "she is" }
      "{her_tack(meeting)} On the same tack, the one to windward keeps clear, and {who} to windward (Rule 12)."
    }
  }
}

fn her_tack(meeting: Meeting) -> Text {
  to_us = compass.reciprocal(meeting.bearing)
  from = if meeting.aspect() < 0 { to_us } else { direction(to_us - sidelight_arc) }
  range = "{three_figures(from)} and {three_figures(direction(from + sidelight_arc))}"
  tack: Tack = rules.tack(meeting.other.heading, meeting.wind)
  "That sidelight puts her heading between {range}, which in this wind can only be {tack} tack."
}

// Says why a verdict at this second led to no choice of action.
pub fn too_late_to_act(second: Second) -> Text {
  "By {words.minutes_and_seconds(second)}, too little sea room was left to ask for an action. That isn't a miss."
}

// Names the right actions that were on offer.
pub fn right_actions(decision: Decision) -> Text {
  names = decision.right_actions().map(action => action.title).join(", or ")
  names[..1].upper_ascii() + names[1..]
}

// Says why they're right.
pub fn reason_to_act(decision: Decision) -> Text {
  if decision.verdict is :she_gives_way { return "She gives way, so we stand on (Rule 17)." }
  if decision.verdict is :both_turn { return "Head-on, each turns to starboard (Rule 14)." }

  match decision.seen {
    :red | :green => {
      side = if decision.seen is :red { "starboard" } else { "port" }
      stopping = match decision.right_actions() {
        [:stop] => " The wind bars that turn, so we let her pass."
        [_, _] => " A stop lets her pass too."
        else => ""
      }

      "We saw her {decision.seen}, so {side} is toward her stern.{stopping}"
    }
    :both => "We saw both sidelights, so only a turn gets us out of her path."
    :neither => "We saw no sidelight, so she wasn't coming our way, and either keeps us clear."
  }
}

// Says what came of the trainee's action.
pub fn what_came_of(decision: Decision, passage: Passage) -> Text {
  hers: Text = match passage.her_action {
    :port | :starboard => "She turned to {three_figures(passage.tracks.other.heading)}. "
    :stop => "She stopped. "
    :hold_on => ""
  }

  time = words.minutes_and_seconds(passage.tracks.action_second)
  text = "{hers}With your action at {time}, {words.how_near(passage)}"
  is_wrong_turn = passage.action is :port | :starboard and not decision.is_right(passage.action)
  if decision.verdict is not :we_give_way or not is_wrong_turn or not passage.crosses_ahead() {
    return text
  }

  if passage.tracks.own.kind() is :power and passage.tracks.other.kind() is :power {
    "{text} We crossed ahead of her, against Rule 15."
  } else {
    "{text} We crossed ahead of her, against good seamanship (Rule 8)."
  }
}
