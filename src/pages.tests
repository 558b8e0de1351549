import json
import ./bridge { Bridge, after_heading, left, right, up }
import ./compass { Offset }
import ./progress { Outcome, Record, Tally }
import ./questions { Question }
import ./rounds { Round }
import ./samples { sample }
import ./situations { Situation }
import ./vessels { Class, Vessel }
import ./storage
import ./app

// The lights that the help puts beside these words.
fn lights_beside(help: Str, meaning: Str) -> Text {
  row = help.lines().first_where(row => row.contains(meaning)) else panic("no {meaning}")
  row.first_bytes(7).trim()
}

test "the help gives each signal the lights that such a vessel really shows" {
  (meaning, class, knots, aspect): (Str, Class, u8, Offset) = each(
    ("Her port sidelight", :yacht, 5, -900),
    ("Her starboard sidelight", :yacht, 5, 900),
    ("a stern light", :motor_boat, 5, 1800),
    ("above a sidelight: power-driven.", :motor_boat, 5, -900),
    ("Red over white, aloft: fishing.", :longliner, 0, 0),
    ("Green over white, aloft: fishing with a trawl.", :trawler, 0, 0),
    ("Red over red, aloft: not under command.", :disabled, 0, 0),
    ("Red over green, aloft: sailing.", :schooner, 5, 0),
  )

  var bridge = Bridge.new(0, (80, 30))
  lamps = lights.visible(Vessel { class, heading: 0, knots }, aspect).first_items(2)
  expect lights_beside(bridge.press("c?"), meaning)
    == lamps.map(lamp => lamp.color.letter).join(" ")
}

// Nothing can work this text out, so a change to its sense has to be made here too.
test "the help gives the rules in the order and the sense that they're graded in" {
  var bridge = Bridge.new(0, (80, 40))
  help = bridge.press("?").words().list().join(" ")
  positions = [
    "steady is a change of 1° at most",
    "Rule 13 Whoever comes up from over 22.5° abaft the beam keeps clear",
    "Rule 18 Then power gives way to sail, both to fishing, and all to a vessel not under command",
    "Rule 14 Power meets power head-on: both turn to starboard",
    "Rule 15 Power crosses power: give way to the vessel on your starboard side",
    "Rule 12 Sail meets sail: port tack gives way, or on one tack, the vessel to windward",
    "from her sidelight and the wind. She can't be sailing within 45° of it",
  ].map(rule => help.find_bytes(rule) else panic("the help doesn't say: {rule}"))
  expect positions.is_sorted()
}

test "the help teaches the actions, which can be scrolled to on the smallest screen" {
  var bridge = Bridge.new(0, (80, 20))
  _ = bridge.press("?")
  help = bridge.press("\x1b[B".repeat(20)).words().list().join(" ")
  for lesson in [
    "She gives way Hold on (Rule 17). Both turn Turn to starboard (Rule 14).",
    "We give way One sidelight: don't cross ahead. Stop, or turn toward her",
    "stern, which is to starboard for red and to port for green.",
    "Both sidelights: turn either way, and don't stop.",
    "No sidelight: turn either way, or stop.",
    "← turns 60° to port, ↑ holds on, and → turns 60° to starboard",
    "Stop replaces a turn that would end less than 45° from the wind",
    "An action takes effect at the time on the clock. Acting early leaves more room.",
  ] {
    expect help.replace(" ┃", "").replace(" │", "").contains(lesson)
  }
}

test "the logbook files a misread vessel under her own lights" {
  (class, title): (Class, Str) = each(
    (:motor_boat, "Power, under 50 m"),
    (:ship, "Power, two mastheads"),
    (:yacht, "Sailing"),
    (:schooner, "Sailing, red over green"),
    (:trawler, "Trawling"),
    (:longliner, "Fishing, not trawling"),
    (:disabled, "Not under command"),
  )

  var saved = storage.Saved {}
  for is_identity_right in [true, true, false] {
    saved.progress.add(Outcome {
      situation: :overtaking,
      sighting: :class(class),
      is_identity_right,
      is_verdict_right: true,
    })
  }

  var bridge = Bridge { app: app.App.new(saved, 0), session: ui.Session.new((80, 24)) }
  screen = bridge.press("l")
  expect after_heading(screen, "Overtaking under engine").starts_with("2/3 *")
  expect screen.contains("{title.pad_end(25)}2/3 *") and screen.count("2/3") == 2
}

test "Unknown for a lone stern light doesn't put right a miss on her other lights" {
  // She shows it from the start as we overtake her, or only once she has passed.
  (situation, verdict_key): (Situation, Str) = each((:overtaking, "1"), (:clear_of_power, "4"))
  questions = List.filled_by(40, seed => sample(situation, seed))
  question = questions.first_where(made => made.lamps(240) == [:stern])
    else panic("some show us their sterns")
  class = question.encounter.other.class
  var saved = storage.Saved {}
  saved.progress.classes[class] = Record { tally: Tally { missed: 1 }, owed: 2 }

  var bridge = Bridge { app: app.App.new(saved, 0), session: ui.Session.new((80, 24)) }
  _ = bridge.press("\r")
  for _ in 0..2 {
    bridge.app.round = Round.new(question)
    _ = bridge.answer("wwwwub{verdict_key}")
    _ = bridge.press("\r")
  }

  logbook = bridge.press("l")
  expect after_heading(logbook, situation.title).cut_text("  ").0 == "2/2"
  expect logbook.contains("{class.title.pad_end(25)}0/1 *")
}

// The score on this line of the logbook, such as "1/2 *".
fn score(logbook: Str, title: Str) -> Text {
  (_, some(rest)) = logbook.cut_text("{title}  ") else panic("no {title} in {logbook}")
  rest.cut('\n').0.trim().cut_text("  ").0
}

test "a guess at a lone stern light isn't marked against lights that she never showed" {
  var bridge = Bridge.new(89)
  question = bridge.app.round.question
  expect question.encounter.other.class is :motor_boat and question.lamps(0) == [:stern]

  _ = bridge.answer("pwwb1")
  logbook = bridge.press("l")
  expect score(logbook, Situation.of(question).title) == "0/1 *"
  expect score(logbook, "Power, under 50 m") == "-"
}

test "a watch doesn't open with a vessel whose type is gone in a fifth of a second" {
  question = Bridge.new(2401).app.round.question
  expect question.lamps(2) != [:stern] or question.lamps(0) == [:stern]
}

fn sample_where(situation: Situation, is_wanted: fn(Question) -> Bool) -> Question {
  for seed in 0..500 {
    question = sample(situation, seed)
    if is_wanted(question) { return question }
  }

  panic("it never came up")
}

// Plays a round with these keys, and returns the logbook after it.
fn logbook_after(edit bridge: Bridge, question: Question, keys: Str) -> Text {
  bridge.app.round = Round.new(question)
  _ = bridge.answer(keys)
  logbook = bridge.press("\rl")
  _ = bridge.press("l")
  logbook
}

test "a lone stern light has a line of its own, which only a right Unknown lives down" {
  astern = sample_where(:overtaking, made => made.encounter.other.class is :motor_boat)
  ahead = sample_where(:head_on, made => made.encounter.other.class is :motor_boat)
  var bridge = Bridge.new(0, (80, 20))
  var logbook = logbook_after(edit bridge, astern, "pwwb1")
  expect score(logbook, "Lone stern light") == "0/1 *"
  expect score(logbook, "Power, under 50 m") == "-"
  expect score(logbook, "Overtaking under engine") == "0/1 *"

  for _ in 0..2 { logbook = logbook_after(edit bridge, ahead, "pwwb3") }
  expect score(logbook, "Lone stern light") == "0/1 *"
  expect score(logbook, "Power, under 50 m") == "2/2"

  for expected in ["1/2 *", "2/3"] {
    logbook = logbook_after(edit bridge, astern, "uwwb1")
    expect score(logbook, "Lone stern light") == expected
    expect score(logbook, "Power, under 50 m") == "2/2"
  }
}

test "a vessel that first showed what she is never counts as a lone stern light" {
  trawler = sample_where(:overtaking, made => made.encounter.other.class is :trawler)
  yacht =
    sample_where(:clear_of_sail, made => made.lamps(0) == [:port] and made.lamps(240) == [:stern])
  var bridge = Bridge.new()
  _ = logbook_after(edit bridge, trawler, "uwwb1")
  var logbook = logbook_after(edit bridge, yacht, "wwwwub4")
  expect score(logbook, "Trawling") == "0/1 *" and score(logbook, "Clear of sail") == "1/1"
  expect score(logbook, "Sailing") == "-" and score(logbook, "Lone stern light") == "-"

  logbook = logbook_after(edit bridge, yacht, "wwwwpb4")
  expect score(logbook, "Sailing") == "0/1 *" and score(logbook, "Lone stern light") == "-"
}

test "Actions has a line of its own, with no star" {
  var saved = storage.Saved {}
  saved.progress.actions = Tally { right: 1, missed: 2 }
  var bridge = Bridge { app: app.App.new(saved, 0), session: ui.Session.new((80, 20)) }
  expect score(bridge.press("l"), "Actions") == "1/3"
}

test "a wrong action is a miss for the round and its situation, and for no lights" {
  var bridge = Bridge.asking(samples.from_starboard())
  logbook = bridge.press("pwwb1{left}l")
  expect logbook.contains("0 of 1 right") and score(logbook, "Actions") == "0/1"
  expect score(logbook, "Crossing, she's to starboard") == "0/1 *"
  expect score(logbook, "Power, under 50 m") == "1/1"
}

test "a round with no action to ask ends at the verdict, and isn't counted under Actions" {
  (question, keys) =
    each((samples.fast_on_the_beam(), "pwwb1"), (sample(:clear_of_fishing), "fwwb4"))
  var bridge = Bridge.asking(question)
  screen = bridge.press(keys)
  expect screen.contains("If both hold on") and screen.count("✓ Right.") == 2
  expect screen.contains("1 of 1 right") and score(bridge.press("{left}l"), "Actions") == "-"
}

test "rounds that are quit at the question don't live down a wrong action" {
  var bridge = Bridge.new(89)
  _ = bridge.press("uwwb1{up}")
  for _ in 0..2 {
    bridge.app = app.App.new(bridge.app.saved, 148)
    _ = bridge.press("\ruwwb1")
    bridge.app.end_watch()
  }

  logbook = bridge.press("l")
  expect score(logbook, "Actions") == "0/1" and score(logbook, "Overtaking under engine") == "2/3 *"
}

// The score and the weight of "Crossing, she's to starboard".
fn starboard_line(edit bridge: Bridge) -> (Text, Int) {
  line = score(bridge.press("l"), "Crossing, she's to starboard")
  _ = bridge.press("l")
  (line, bridge.app.saved.progress.situation_weight(:crossing_to_starboard))
}

// Puts this vessel in place of the last one, and presses these keys.
fn meet(edit bridge: Bridge, question: Question, keys: Str) {
  bridge.app.next_round()
  bridge.app.round = Round.new(question)
  _ = bridge.press(keys)
}

// Quits, and starts again from what would be in the file.
fn restart(edit bridge: Bridge) {
  bridge.app.end_watch()
  bridge.app = app.App.new(json.decode_saved<storage.Saved>(json.encode(bridge.app.saved)), 0)
  _ = bridge.press("\r")
}

test "a wrong action keeps its star from watch to watch, until a right one in that situation" {
  var bridge = Bridge.new()
  meet(edit bridge, samples.from_starboard(), "pwwb1{up}")
  expect starboard_line(edit bridge) == ("0/1 *", 5)
  meet(edit bridge, samples.fast_on_the_beam(), "pwwb1")
  expect starboard_line(edit bridge) == ("1/2 *", 3)

  restart(edit bridge)
  meet(edit bridge, samples.from_starboard(), "pwwb1")
  restart(edit bridge)
  expect starboard_line(edit bridge) == ("2/3 *", 3)

  meet(edit bridge, samples.from_ahead(), "pwwb3{right}")
  expect starboard_line(edit bridge) == ("2/3 *", 3)
  meet(edit bridge, samples.from_starboard(), "pwwb1{right}")
  expect starboard_line(edit bridge) == ("3/4", 1) and score(bridge.press("l"), "Actions") == "2/3"
}

test "a right action makes up for a wrong one even in a round that's otherwise missed" {
  var bridge = Bridge.new()
  meet(edit bridge, samples.from_starboard(), "pwwb1{up}")
  meet(edit bridge, samples.from_starboard(), "swwb1{right}")
  expect starboard_line(edit bridge) == ("0/2 *", 9)
  for (line, weight) in [("1/3 *", 7), ("2/4 *", 5), ("3/5 *", 3), ("4/6", 1)] {
    meet(edit bridge, samples.fast_on_the_beam(), "pwwb1")
    expect starboard_line(edit bridge) == (line, weight)
  }
}

test "two right answers live down a wrong verdict, or a wrong action in older progress" {
  var bridge = Bridge.new()
  if each(true, false) {
    meet(edit bridge, samples.fast_on_the_beam(), "pwwb2")
  } else {
    older = `{"progress":{"situations":[["crossing_to_starboard",{"right":0,"missed":1,"owed":2}]],`
      + `"actions":{"right":0,"missed":1}},"wants_letters":false}`
    bridge.app = app.App.new(json.decode_saved<storage.Saved>(older), 0)
    _ = bridge.press("\r")
  }

  expect starboard_line(edit bridge) == ("0/1 *", 5)
  for _ in 0..2 { meet(edit bridge, samples.fast_on_the_beam(), "pwwb1") }
  expect starboard_line(edit bridge) == ("2/3", 1)
}

// A round in one of two situations, so that most rounds follow others in the same one.
data Played { is_head_on: Bool, mistake: Mistake?, is_action_right: Bool? }
type Mistake = identity | verdict

test "a situation is starred while misses are owed, or its last action was wrong" (
  rounds: List<Played>,
) {
  var saved = storage.Saved {}
  var owed = Map<Situation, Int>(), last_action = Map<Situation, Bool>()
  for round in rounds {
    situation: Situation = if round.is_head_on { :head_on } else { :overtaken }
    saved.progress.add(Outcome {
      situation,
      sighting: :class(:ship),
      is_identity_right: round.mistake != :identity,
      is_verdict_right: round.mistake != :verdict,
      is_action_right: round.is_action_right,
    })

    is_missed = round.mistake is not none or round.is_action_right == false
    owed[situation] = ((owed.get(situation) else 0) + if is_missed { 2 } else { -1 }).clamp(0, 4)
    if round.is_action_right is some(is_right) { last_action[situation] = is_right }

    var bridge = Bridge { app: app.App.new(saved, 0), session: ui.Session.new((80, 20)) }
    restart(edit bridge)
    logbook = bridge.press("l")
    for met, count in owed {
      lightest = if last_action.get(met) == false { 3 } else { 1 }
      weight = max(1 + 2 * count, lightest)
      expect score(logbook, met.title).ends_with("*") == (weight > 1)
      expect bridge.app.saved.progress.situation_weight(met) == weight
    }
  }
}
