// The rules of scoring: what the logbook makes of rounds that are played on the screens.
import json
import ./app { App }
import ./bridge { Bridge, left, right, up }
import ./progress { Outcome }
import ./questions { Question }
import ./samples { record, sample, sample_where }
import ./situations { Situation }
import ./storage { Saved }

// Plays a whole round. If it's left at the question of what to do, a right action is taken.
fn play(edit bridge: Bridge, question: Question, keys: Str) {
  bridge.ask(question)
  _ = bridge.answer(keys)
}

test "the logbook marks what was missed" {
  var bridge = Bridge.new(1)
  _ = bridge.answer("swwb2")
  expect bridge.score("Sailing, opposite tacks") == "0/1 *"
  expect bridge.score("Sailing, red over green") == "1/1" and bridge.score("Trawling") == "-"
}

test "Unknown for a lone stern light doesn't put right a miss on her other lights" {
  // She shows it from the start as we overtake her, or only once she has passed.
  (situation, verdict_key): (Situation, Str) = each((:overtaking, "1"), (:clear_of_power, "4"))
  question = sample_where(situation, made => made.lamps(240) == [:stern])
  class = question.encounter.other.class
  var saved = Saved {}
  saved.progress.classes[class] = record(missed: 1, owed: 2)

  var bridge = Bridge.new(saved: saved)
  for _ in 0..2 { play(edit bridge, question, "wwwwub{verdict_key}") }
  expect bridge.score(situation.title) == "2/2" and bridge.score(class.title) == "0/1 *"
}

test "a guess at a lone stern light isn't marked against lights that she never showed" {
  var bridge = Bridge.new(89)
  question = bridge.app.round.question
  expect question.encounter.other.class is :motor_boat and question.lamps(0) == [:stern]

  _ = bridge.answer("pwwb1")
  expect bridge.score(Situation.of(question).title) == "0/1 *"
  expect bridge.score("Power, under 50 m") == "-"
}

test "a lone stern light has a line of its own, which only a right Unknown lives down" {
  astern = sample_where(:overtaking, made => made.encounter.other.class is :motor_boat)
  ahead = sample_where(:head_on, made => made.encounter.other.class is :motor_boat)
  var bridge = Bridge.new(0, (80, 20))
  play(edit bridge, astern, "pwwb1")
  expect bridge.score("Lone stern light") == "0/1 *"
  expect bridge.score("Power, under 50 m") == "-"
  expect bridge.score("Overtaking under engine") == "0/1 *"

  for _ in 0..2 { play(edit bridge, ahead, "pwwb3") }
  expect bridge.score("Lone stern light") == "0/1 *"
  expect bridge.score("Power, under 50 m") == "2/2"

  for expected in ["1/2 *", "2/3"] {
    play(edit bridge, astern, "uwwb1")
    expect bridge.score("Lone stern light") == expected
    expect bridge.score("Power, under 50 m") == "2/2"
  }
}

test "a vessel that first showed what she is never counts as a lone stern light" {
  trawler = sample_where(:overtaking, made => made.encounter.other.class is :trawler)
  yacht =
    sample_where(:clear_of_sail, made => made.lamps(0) == [:port] and made.lamps(240) == [:stern])
  var bridge = Bridge.new()
  play(edit bridge, trawler, "uwwb1")
  play(edit bridge, yacht, "wwwwub4")
  expect bridge.score("Trawling") == "0/1 *" and bridge.score("Clear of sail") == "1/1"
  expect bridge.score("Sailing") == "-" and bridge.score("Lone stern light") == "-"

  play(edit bridge, yacht, "wwwwpb4")
  expect bridge.score("Sailing") == "0/1 *" and bridge.score("Lone stern light") == "-"
}

test "a wrong action is a miss for the round and its situation, and for no lights" {
  var bridge = Bridge.asking(samples.from_starboard())
  expect bridge.press("pwwb1{left}").contains("0 of 1 right") and bridge.score("Actions") == "0/1"
  expect bridge.score("Crossing, she's to starboard") == "0/1 *"
  expect bridge.score("Power, under 50 m") == "1/1"
}

test "a round with no action to ask ends at the verdict, and isn't counted under Actions" {
  (question, keys) =
    each((samples.fast_on_the_beam(), "pwwb1"), (sample(:clear_of_fishing), "fwwb4"))
  var bridge = Bridge.asking(question)
  screen = bridge.press(keys)
  expect screen.contains("If both hold on") and screen.count("✓ Right.") == 2
  _ = bridge.press(left)
  expect screen.contains("1 of 1 right") and bridge.score("Actions") == "-"
}

test "taking my time isn't a miss" {
  var bridge = Bridge.asking(samples.from_starboard())
  expect bridge.press("pwwwwb1{right} ").contains("1 of 1 right")
  expect bridge.score("Actions") == "1/1"
}

test "rounds that are quit at the question don't live down a wrong action" {
  var bridge = Bridge.new(89)
  _ = bridge.press("uwwb1{up}")
  for _ in 0..2 {
    bridge.restart(148)
    _ = bridge.press("uwwb1")
    bridge.app.end_watch()
  }

  expect bridge.score("Actions") == "0/1" and bridge.score("Overtaking under engine") == "2/3 *"
}

// The score and the weight of "Crossing, she's to starboard".
fn starboard_line(edit bridge: Bridge) -> (Text, Int) {
  line = bridge.score("Crossing, she's to starboard")
  (line, bridge.app.saved.progress.situation_weight(:crossing_to_starboard))
}

test "a wrong action keeps its star from watch to watch, until a right one in that situation" {
  var bridge = Bridge.new()
  play(edit bridge, samples.from_starboard(), "pwwb1{up}")
  expect starboard_line(edit bridge) == ("0/1 *", 5)
  play(edit bridge, samples.fast_on_the_beam(), "pwwb1")
  expect starboard_line(edit bridge) == ("1/2 *", 3)

  bridge.restart()
  bridge.ask(samples.from_starboard())
  _ = bridge.press("pwwb1")
  bridge.restart()
  expect starboard_line(edit bridge) == ("2/3 *", 3)

  play(edit bridge, samples.from_ahead(), "pwwb3{right}")
  expect starboard_line(edit bridge) == ("2/3 *", 3)
  play(edit bridge, samples.from_starboard(), "pwwb1{right}")
  expect starboard_line(edit bridge) == ("3/4", 1) and bridge.score("Actions") == "2/3"
}

test "a right action makes up for a wrong one even in a round that's otherwise missed" {
  var bridge = Bridge.new()
  play(edit bridge, samples.from_starboard(), "pwwb1{up}")
  play(edit bridge, samples.from_starboard(), "swwb1{right}")
  expect starboard_line(edit bridge) == ("0/2 *", 9)
  for (line, weight) in [("1/3 *", 7), ("2/4 *", 5), ("3/5 *", 3), ("4/6", 1)] {
    play(edit bridge, samples.fast_on_the_beam(), "pwwb1")
    expect starboard_line(edit bridge) == (line, weight)
  }
}

test "two right answers live down a wrong verdict, or a wrong action in older progress" {
  var bridge = Bridge.new()
  if each(true, false) {
    play(edit bridge, samples.fast_on_the_beam(), "pwwb2")
  } else {
    older = `{"progress":{"situations":[["crossing_to_starboard",{"right":0,"missed":1,"owed":2}]],`
      + `"actions":{"right":0,"missed":1}},"wants_letters":false}`
    bridge = Bridge.new(saved: json.decode_saved<Saved>(older))
  }

  expect starboard_line(edit bridge) == ("0/1 *", 5)
  for _ in 0..2 { play(edit bridge, samples.fast_on_the_beam(), "pwwb1") }
  expect starboard_line(edit bridge) == ("2/3", 1)
}

// A round in one of two situations, so that most rounds follow others in the same one.
data Played { is_head_on: Bool, mistake: Mistake?, is_action_right: Bool? }
type Mistake = identity | verdict

test "a situation is starred while misses are owed, or its last action was wrong" (
  rounds: List<Played>,
) {
  var saved = Saved {}
  var owed = Map<Situation, Int>(), last_action = Map<Situation, Bool>()
  for round in rounds {
    situation: Situation = if round.is_head_on { :head_on } else { :overtaken }
    saved.progress.add(Outcome {
      situation,
      sighting: :class(:ship),
      is_identity_right: round.mistake != :identity,
      is_verdict_right: round.mistake != :verdict,
      is_action_right: round.is_action_right,
    })

    is_missed = round.mistake is not none or round.is_action_right == false
    owed[situation] = ((owed.get(situation) else 0) + if is_missed { 2 } else { -1 }).clamp(0, 4)
    if round.is_action_right is some(is_right) { last_action[situation] = is_right }

    var bridge = Bridge.at_welcome(App.new(saved, 0))
    bridge.restart()
    for met, count in owed {
      lightest = if last_action.get(met) == false { 3 } else { 1 }
      weight = max(1 + 2 * count, lightest)
      expect bridge.score(met.title).ends_with("*") == (weight > 1)
      expect bridge.app.saved.progress.situation_weight(met) == weight
    }
  }
}
