import ./reckoning { degrees, her_to_us, us_to_her }
import ./samples { asked, first_samples, meet, sample, sample_where, vessel }
import ./situations { Situation }
import ./motion { ActionSecond }

table expected_words(situation: Situation) -> Str {
  :head_on                                => "starboard, and pass port to port (Rule 14)"
  :crossing_to_starboard                  => "crossing ahead (Rule 15). We act"
  :crossing_to_port                       => "she keeps clear (Rule 15). We hold"
  :overtaking                             => "(Rule 13). We act"
  :overtaking_under_sail                  => "even under sail (Rule 13). We act"
  :overtaken                              => "(Rule 13). We hold"
  :overtaken_by_sail                      => "even under sail (Rule 13). We hold"
  :power_meets_sail                       => "power-driven keeps clear of one that's sailing (Rule 18). We act"
  :sail_meets_power                       => "power-driven keeps clear of one that's sailing (Rule 18). We hold"
  :meeting_fishing                        => "fishing (Rule 18). We act"
  :while_fishing                          => "fishing (Rule 18). We hold"
  :meeting_disabled                       => "not under command (Rule 18). We act"
  :opposite_tacks                         => "Port tack keeps clear"
  :same_tack                              => "to windward (Rule 12)"
  :clear_of_power or :clear_of_sail       => "Neither"
  :clear_of_fishing or :clear_of_disabled => "Neither"
}

test "each situation is explained by its own rule" {
  situation = each(Situation.all)
  question = sample(situation, each(0..3))
  expect duty(question).contains(expected_words(situation))
  expect risk(question, 120).contains("steady") == (question.ruling is not :no_risk)
}

test "the vessel that stands on is told to act if the other doesn't" {
  expect duty(sample(:crossing_to_port))
    .ends_with("We hold our course and speed, and act if she doesn't (Rule 17).")
}

test "her tack is worked out from her sidelight" {
  meeting = Meeting {
    own: vessels.Vessel { class: :yacht, heading: 450, knots: 5 },
    other: vessels.Vessel { class: :yacht, heading: 3150, knots: 5 },
    wind: 0,
    bearing: 900,
  }

  expect her_tack(meeting).contains("270° and 023°, which in this wind can only be starboard")
  expect her_tack(meeting.from_her_helm())
    .contains("338° and 090°, which in this wind can only be port")
}

test "a lone stern light, and a vessel that's stopped, are explained" {
  overtaken = first_samples(:overtaking, 12).map(question => her_lights(question))
  expect overtaken.any(text => text.starts_with("A lone stern light could be power or sail."))
  disabled = first_samples(:meeting_disabled, 12).map(question => her_lights(question))
  expect disabled.all(text => text.starts_with("Red over red"))
  expect disabled.any(text => text.ends_with("she wasn't making way."))
}

// The tests below check each thing that an explanation says against dead reckoning.

fn numbers_in(text: Str) -> List<F64> {
  text.words().filter_map(word => word.trim_chars(ascii_set("(),")).trim_suffix("°").to_float())
}

test "her bearings, which way they drew and how far off she passes are as they were" {
  question = sample(each(Situation.all), each(0..8))
  second: Second = each(120, 240)
  text = risk(question, second)
  (first, last) = (us_to_her(question.encounter, 0), us_to_her(question.encounter, second))
  numbers = numbers_in(text)
  expect first.points_at(numbers[0], 0.551) and last.points_at(numbers[1], 0.551)
  if question.ruling is not :no_risk { return }

  side = if last.right_of(first.right_of(0.0)) > 0.0 { "right" } else { "left" }
  expect text.starts_with("Her bearing drew {side},")
  expect numbers[2].is_near(reckoning.nearest_pass(question.encounter).0, 0.051)
}

test "the side that she's said to have shown is the one that we were on" {
  question = sample(each(Situation.all), each(0..8))
  other = question.encounter.other
  aspect = her_to_us(question.encounter, 0).off_the_bow(other)
  if aspect.abs().is_near(2.0, 0.06) or aspect.abs().is_near(112.5, 0.06) { return }

  expected = match other.class {
    _ if other.knots == 0 => "she wasn't making way."
    :motor_boat | :ship if aspect.abs() > 112.5 => "She happened to be power-driven."
    :yacht if aspect.abs() > 112.5 => "She happened to be sailing."
    _ if aspect.abs() > 112.5 => "The low white was her stern light."
    _ if aspect > 2.0 => "We saw her green, starboard side."
    _ if aspect < -2.0 => "We saw her red, port side."
    else => "Both sidelights: she was heading at us."
  }

  expect her_lights(question).ends_with(expected)
}

test "the lights that are explained are the ones that she showed" {
  question = sample(each(Situation.all), each(0..8))
  (seen, meaning) = match question.lamps(0).map(lamp => lamp.color) {
    [:white] => ("A lone stern light", "could be power or sail.")
    [:white, :white, ..] => ("Two masthead lights", "power-driven, probably 50 m or more (Rule 23)")
    [:white, ..] => ("A masthead light", "means power-driven (Rule 23)")
    [:red, :green, ..] => ("Red over green", "means sailing (Rule 25)")
    [:green, :white, ..] => ("Green over white", "means fishing with a trawl (Rule 26)")
    [:red, :white, ..] => ("Red over white", "means fishing, other than trawling (Rule 26)")
    [:red, :red, ..] => ("Red over red", "means not under command (Rule 27)")
    else => ("A sidelight with no light above it", "means sailing (Rule 25)")
  }

  expect her_lights(question).starts_with(seen) and her_lights(question).contains(meaning)
}

test "under sail, her heading and tack are as they're said to be, and so is who's to windward" {
  situation: Situation = each(:opposite_tacks, :same_tack)
  question = sample(situation, each(0..20))
  encounter = question.encounter
  text = duty(question)
  [from, to, ..] = numbers_in(text) else panic("it gives a range of headings")
  expect reckoning.toward(to).points_at(from + 112.5, 1.0)
  expect reckoning.toward(degrees(encounter.other.heading)).points_at(from + 56.25, 56.8)
  expect text.contains("can only be {reckoning.tack(encounter.other, encounter.wind)} tack.")

  if situation is :opposite_tacks {
    expect text.contains("Port tack keeps clear of starboard tack (Rule 12).")
    expect text.contains("We act") == (reckoning.tack(encounter.own, encounter.wind) == "port")
  } else {
    is_she_upwind = us_to_her(encounter, 0).points_at(degrees(encounter.wind), 90.0)
    ending = if is_she_upwind {
      "she is to windward (Rule 12). We hold"
    } else {
      "we are to windward (Rule 12). We act"
    }

    expect text.contains("the one to windward keeps clear, and {ending}")
  }
}

test "who's overtaking, or crossing from which side, is as it's said to be" {
  question = sample(each(Situation.all), each(0..8))
  encounter = question.encounter
  off_our_bow = us_to_her(encounter, 0).off_the_bow(encounter.own)
  off_her_bow = her_to_us(encounter, 0).off_the_bow(encounter.other)
  text = duty(question)
  if text.contains("(Rule 13)") {
    expect text.starts_with("Seeing her stern light, we're overtaking.")
      == question.lamps(0).has(:stern)
    expect text.starts_with("From over 22.5° abaft our beam, she's overtaking.")
      == (off_our_bow.abs() > 112.5)
    overtaker = if off_our_bow.abs() > 112.5 { encounter.other } else { encounter.own }
    expect text.contains("even under sail") == (overtaker.kind() is :sailing)
    expect text.contains("even when fishing") == (overtaker.kind() is :fishing)
  }

  if text.contains("(Rule 15)") {
    expect text.contains("from our starboard side, so we keep clear") == (off_our_bow > 0.0)
    expect text.contains("us on her starboard side, so she keeps clear") == (off_her_bow > 0.0)
  }
}

test "a vessel that's fishing is told when she has to keep clear" {
  (situation, reminder): (Situation, Str) = each(
    (:overtaking, "keeps clear, even when fishing (Rule 13). We act"),
    (:meeting_disabled, "fishing keeps clear, so far as possible, of one that's not under command"),
  )

  fishing = sample_where(situation, question => question.encounter.own.kind() is :fishing)
  expect duty(fishing).contains(reminder)
}

test "the right actions on offer are named, with the reason" {
  (yacht, fishing) = (vessel(0, 6, :yacht), vessel(270, 6, :trawler))
  (question, names, reason): (Question, Str, Str) = each(
    (samples.from_port(), "Hold on", "we stand on (Rule 17)."),
    (samples.from_ahead(), "Turn to starboard", "to starboard (Rule 14)."),
    (samples.from_starboard(), "Turn to starboard", "red, so starboard is toward her stern."),
    (samples.yacht_from_port(), "Turn to port", "green, so port is toward her stern."),
    (samples.sailing_up_astern(90), "Turn to port, or stop", "either keeps us clear."),
    (meet(yacht, 45, 1.3, fishing, 90), "Stop", "The wind bars that turn, so we let her pass."),
    (meet(yacht, 45, 1.3, fishing, 270), "Stop, or turn to starboard", "A stop lets her pass too."),
    (
      meet(vessel(0, 6), 0, 1.6, vessel(180, 6, :yacht), 90),
      "Turn to port, or turn to starboard",
      "her path.",
    ),
  )

  expect right_actions(asked(question)) == names
  expect reason_to_act(asked(question)).ends_with(reason)
}

test "what came of an action is told, and Rule 15 is cited only between power-driven vessels" {
  crossed = "miles off. We crossed ahead of her, against"
  (question, choice, expected): (Question, Int, Text) = each(
    (samples.from_starboard(), 0, "With your action at 2:00, we passed 0.61 {crossed} Rule 15."),
    (samples.from_starboard(), 1, "With your action at 2:00, we collided."),
    (samples.from_starboard(), 2, "With your action at 2:00, we passed 0.61 miles off."),
    (
      samples.from_ahead(),
      1,
      "She turned to 240°. With your action at 2:00, we passed 0.60 miles off.",
    ),
    (samples.from_port(), 0, "She turned to 150°. With your action at 2:00, we collided."),
    (
      samples.yacht_from_port(),
      2,
      "With your action at 2:00, we passed 0.51 {crossed} good seamanship (Rule 8).",
    ),
  )

  decision = asked(question)
  expect what_came_of(decision, decision.passages[choice]) == expected
}

test "the time of the action is told to the second" {
  decision = asked(samples.from_starboard(), 205)
  expect what_came_of(decision, decision.passages[2])
    == "With your action at 3:25, we passed 0.48 miles off. That's close: a clear pass is half a mile."
}

test "we're said to have crossed ahead just when a wrong turn did, as we gave way" {
  question = sample(each(Situation.all), each(0..12))
  at: ActionSecond = each(120, 240)
  decision = Decision.of(question, at) else return
  for passage in decision.passages {
    text = what_came_of(decision, passage)
    has_crossed = question.ruling is :we_give_way(_)
      and passage.tracks.own.heading != question.encounter.own.heading
      and not decision.is_right(passage.action)
      and reckoning.run(
        question.encounter, at, passage.tracks.own, passage.tracks.other,
      ).crosses_ahead
    expect text.contains("crossed ahead") == has_crossed
    expect text.contains("Rule 15") == (has_crossed and question.ruling == :we_give_way(:crossing))
    expect text.contains("She stopped")
      == (passage.tracks.other.knots < question.encounter.other.knots)
  }
}

// Goes by the distance that the trainee reads, for each choice on offer.
fn check_close_passes(decision: Decision) {
  for passage in decision.passages {
    (clear_miles, clear_pass) = if passage.tracks.other.class is :ship {
      (1.0, "a mile from a ship")
    } else {
      (0.5, "half a mile")
    }

    text = what_came_of(decision, passage)
    shown = text.cut_text("we passed ").1.map(rest => numbers_in(rest)[0])
    if shown is some(miles) and miles < clear_miles {
      expect text.contains("miles off. That's close: a clear pass is {clear_pass}.")
    } else {
      expect not text.contains("close")
    }
  }
}

test "a pass is called close just when it reads as less than a clear one" (
  situation: Situation,
  seed: u32,
  at: ActionSecond,
) {
  check_close_passes(Decision.of(sample(situation, seed), at) else return)
}

test "a pass becomes close at the very second of delay at which it reads as under the limit" {
  question = each(samples.from_ahead(), meet(vessel(0, 6), 0, 2.0, vessel(180, 10, :ship)))
  for at in 120..=240 { check_close_passes(asked(question, at)) }
}
