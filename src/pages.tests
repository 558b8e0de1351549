import ./app { App }
import ./bridge { Bridge, scroll_to_end }
import ./compass { Offset }
import ./progress { Outcome, Tally }
import ./samples { record }
import ./screens { flat }
import ./storage { Saved }
import ./vessels { Class, Vessel }

test "the welcome says that it's a study aid, and offers letters" {
  var bridge = Bridge.at_welcome(App.new(Saved {}, 0))
  screen = bridge.press("")
  expect screen.contains("This is a study aid") and screen.contains("press C for letters")
  expect screen.contains("Press Enter to begin") and bridge.press("c").contains("G green")
}

// The lights that the help puts beside these words.
fn lights_beside(help: Str, meaning: Str) -> Text {
  row = help.lines().first_where(row => row.contains(meaning)) else panic("no {meaning}")
  row.first_bytes(7).trim()
}

test "the help gives each signal the lights that such a vessel really shows" {
  (meaning, class, knots, aspect): (Str, Class, u8, Offset) = each(
    ("Her port sidelight", :yacht, 5, -900),
    ("Her starboard sidelight", :yacht, 5, 900),
    ("a stern light", :motor_boat, 5, 1800),
    ("above a sidelight: power-driven.", :motor_boat, 5, -900),
    ("Red over white, aloft: fishing.", :longliner, 0, 0),
    ("Green over white, aloft: fishing with a trawl.", :trawler, 0, 0),
    ("Red over red, aloft: not under command.", :disabled, 0, 0),
    ("Red over green, aloft: sailing.", :schooner, 5, 0),
  )

  var bridge = Bridge.new(0, (80, 30))
  lamps = lights.visible(Vessel { class, heading: 0, knots }, aspect).first_items(2)
  expect lights_beside(bridge.press("c?"), meaning)
    == lamps.map(lamp => lamp.color.letter).join(" ")
}

// Nothing can work this text out, so a change to its sense has to be made here too.
test "the help gives the rules in the order and the sense that they're graded in" {
  var bridge = Bridge.new(0, (80, 40))
  help = flat(bridge.press("?"))
  positions = [
    "steady is a change of 1° at most",
    "Rule 13 Whoever comes up from over 22.5° abaft the beam keeps clear",
    "Rule 18 Then power gives way to sail, both to fishing, and all to a vessel not under command",
    "Rule 14 Power meets power head-on: both turn to starboard",
    "Rule 15 Power crosses power: give way to the vessel on your starboard side",
    "Rule 12 Sail meets sail: port tack gives way, or on one tack, the vessel to windward",
    "from her sidelight and the wind. She can't be sailing within 45° of it",
  ].map(rule => help.find_bytes(rule) else panic("the help doesn't say: {rule}"))
  expect positions.is_sorted()
}

test "the help teaches the actions, which can be scrolled to on the smallest screen" {
  var bridge = Bridge.new(0, (80, 20))
  _ = bridge.press("?")
  help = flat(bridge.press(scroll_to_end))
  for lesson in [
    "She gives way Hold on (Rule 17). Both turn Turn to starboard (Rule 14).",
    "We give way One sidelight: don't cross ahead. Stop, or turn toward her",
    "stern, which is to starboard for red and to port for green.",
    "Both sidelights: turn either way, and don't stop.",
    "No sidelight: turn either way, or stop.",
    "← turns 60° to port, ↑ holds on, and → turns 60° to starboard",
    "Stop replaces a turn that would end less than 45° from the wind",
    "An action takes effect at the time on the clock. Acting early leaves more room.",
  ] {
    expect help.contains(lesson)
  }
}

test "the logbook files a misread vessel under her own lights" {
  (class, title): (Class, Str) = each(
    (:motor_boat, "Power, under 50 m"),
    (:ship, "Power, two mastheads"),
    (:yacht, "Sailing"),
    (:schooner, "Sailing, red over green"),
    (:trawler, "Trawling"),
    (:longliner, "Fishing, not trawling"),
    (:disabled, "Not under command"),
  )

  var saved = Saved {}
  for is_identity_right in [true, true, false] {
    saved.progress.add(Outcome {
      situation: :overtaking,
      sighting: :class(class),
      is_identity_right,
      is_verdict_right: true,
    })
  }

  var bridge = Bridge.new(saved: saved)
  expect bridge.score("Overtaking under engine") == "2/3 *" and bridge.score(title) == "2/3 *"
  expect bridge.press("l").count("2/3") == 2
}

test "the logbook's scores are in two columns" {
  var saved = Saved {}
  missed = record(right: 2, missed: 1, owed: 2)
  for situation in Situation.all { saved.progress.situations[situation] = missed }
  for class in Class.all { saved.progress.classes[class] = missed }

  var bridge = Bridge.new(saved: saved)
  logbook = bridge.press("l")
  for situation in Situation.all {
    expect logbook.contains("\n {situation.title.pad_end(30)}2/3 *")
  }

  for class in Class.all {
    expect logbook.contains("2/3 *       {class.title.pad_end(25)}2/3 *")
  }
}

test "Actions has a line of its own, with no star" {
  var saved = Saved {}
  saved.progress.actions = Tally { right: 1, missed: 2 }
  var bridge = Bridge.new(0, (80, 20), saved)
  expect bridge.score("Actions") == "1/3"
}
