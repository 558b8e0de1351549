import ./bridge { Bridge, arrow_keys, left, right, scroll_to_end, up }
import ./motion { ActionSecond }
import ./samples { meet, sample, sample_where, vessel }
import ./screens { after_heading, beside_replay, flat }
import ./situations { Situation }

const large = (120, 40)

const close = "That's close: a clear pass is half a mile."
const close_to_a_ship = "That's close: a clear pass is a mile from a ship."

test "the review explains this vessel, by the last bearing that was taken" {
  question = sample(each(Situation.all))
  var bridge = Bridge.asking(question, large)
  text = beside_replay(bridge.answer("pwwbwbw1"))
  expect text.contains(explanations.her_lights(question))
  expect text.contains(explanations.risk(question, 180))
  expect text.ends_with(explanations.duty(question))
}

test "the review marks each answer, and gives the right one" {
  var bridge = Bridge.new(1)
  expect bridge.app.round.question.ruling == :we_give_way(:port_tack)
  screen = bridge.answer("pwwb1")
  expect screen.contains("Wrong. You said: power-driven.") and screen.contains("She is sailing.")
  expect screen.contains("Right. We give way.") and screen.contains("0 of 1 right")
}

test "each verdict is marked right or wrong, and a wrong one is corrected" {
  (situation, right_key, truth): (Situation, Str, Str) = each(
    (:crossing_to_starboard, "1", "We give way"),
    (:crossing_to_port, "2", "She gives way"),
    (:head_on, "3", "Both turn"),
    (:clear_of_power, "4", "No risk"),
  )

  (key, said) =
    each(("1", "we give way"), ("2", "she gives way"), ("3", "both turn"), ("4", "no risk"))
  var bridge = Bridge.asking(sample(situation), large)
  screen = bridge.answer("pwwb{key}")
  mark: Text = if key == right_key { "✓ Right." } else { "✗ Wrong. You said: {said}. →" }
  has_acted = bridge.app.round.stage is :reviewing(_, :acted(_, _), _)
  next = if has_acted { "✓ Right." } else { "Her bearing" }
  expect beside_replay(screen).contains("{mark} {truth}. {next}")
  expect screen.contains(if key == right_key { "1 of 1 right" } else { "0 of 1 right" })
}

test "each identification is marked right or wrong, and a wrong one is corrected" {
  (situation, right_key, truth): (Situation, Str, Str) = each(
    (:head_on, "p", "She is power-driven"),
    (:power_meets_sail, "s", "She is sailing"),
    (:meeting_fishing, "f", "She is fishing"),
    (:meeting_disabled, "n", "She is not under command"),
  )

  (key, said) = each(
    ("p", "power-driven"),
    ("s", "sailing"),
    ("f", "fishing"),
    ("n", "not under command"),
    ("u", "unknown"),
  )

  var bridge = Bridge.asking(sample(situation), large)
  mark: Text = if key == right_key { "✓ Right." } else { "✗ Wrong. You said: {said}. →" }
  expect beside_replay(bridge.answer("{key}wwb1")).starts_with("{mark} {truth}.")
}

test "a lucky guess at a lone stern light is corrected to unknown" {
  question = sample_where(:overtaking, made => made.encounter.other.class is :yacht)
  (key, mark) = each(("u", "✓ Right."), ("s", "✗ Wrong. You said: sailing. →"))
  var bridge = Bridge.asking(question, large)
  text = beside_replay(bridge.answer("{key}wwb1"))
  expect text.starts_with("{mark} Her type can't be known.") and text.contains("A lone stern light")
}

test "once she has turned her stern to us, Unknown is right, but we did see what she is" {
  var bridge = Bridge.asking(samples.turning_her_stern(), large)
  expect beside_replay(bridge.press("wwwwub4")).starts_with(
    "✓ Right. Her stern light doesn't tell, but she had shown that she's power-driven."
  )
}

test "the replay runs for five seconds, and R starts it again" {
  var bridge = Bridge.new()
  start = bridge.answer("pwwb1")
  bridge.wait(60)
  expect bridge.app.round.stage is :reviewing(_, _, 50) and bridge.press("") != start
  expect bridge.press("r") == start
}

test "the replay starts at 0:00, and has letters on her arcs if they're wanted" {
  wants_letters = each(true, false)
  var bridge = Bridge.asking(sample(:head_on), large)
  screen = bridge.answer(if wants_letters { "cpwwb3" } else { "pwwb3" })
  expect screen.contains("│0:00  ")

  rows = screen.lines().filter_map(row => row.split_text("│").get(1))
  expect rows[..rows.size - 1].any(row => row.contains("G")) == wants_letters
}

test "the answers can't be changed once they're marked" {
  var bridge = Bridge.asking(sample(:head_on), large)
  marked = bridge.answer("swwb1")
  expect bridge.press("pbw3{left}{up}") == marked
}

test "the whole explanation can be scrolled to on the smallest screen" {
  question = sample(each(Situation.all))
  var bridge = Bridge.asking(question, (80, 20))
  _ = bridge.answer("uwwb3")
  text = beside_replay(bridge.press(scroll_to_end))
  expect text.ends_with(explanations.duty(question))
}

test "the third mark names the right action, says why, and says what came of mine" {
  (minutes, distance): (Int, Text) = each((2, "0.61 miles off."), (4, "0.42 miles off. {close}"))
  (key, mark, told): (Str, Str, Text) = each(
    (right, "✓ Right.", "we passed {distance} A masthead"),
    (up, "✗ Wrong. You said: hold on. →", "we collided."),
    (left, "✗ Wrong. You said: turn to port. →", "we passed {distance} We crossed ahead"),
  )

  var bridge = Bridge.asking(samples.from_starboard(), large)
  expect beside_replay(bridge.press("p{"w".repeat(minutes)}b1{key} ")).contains(
    "We give way. {mark} Turn to starboard. We saw her red, so starboard is toward her stern. "
      + "With your action at {minutes}:00, {told}"
  )
}

test "a right action after a wrong verdict is marked right, and the round is a miss" {
  var bridge = Bridge.asking(samples.from_port(), large)
  screen = bridge.press("pwwb1{up} ")
  expect beside_replay(screen).contains("→ She gives way. ✓ Right. Hold on.")
  expect screen.contains("0 of 1 right")
}

test "crossing ahead of a yacht isn't put under Rule 15" {
  var bridge = Bridge.asking(samples.yacht_from_port(), large)
  text = beside_replay(bridge.press("swwb1{right} "))
  expect text.contains("We crossed ahead") and not text.contains("Rule 15")
}

test "all three marks show on the smallest screen, even with wrong answers and a warning" {
  set_time_limit(120s)
  var bridge = Bridge.asking(sample(each(Situation.all), each(0..12)), (80, 20))
  bridge.app.warning = "A warning takes a row."
  _ = bridge.press("n{each("ww", "wwww")}b4")
  :choosing(_, decision) = copy bridge.app.round.stage else return
  choice = each(0..3)
  text = beside_replay(bridge.press("{arrow_keys[choice]} "))
  expect text.count("✓ Right.") + text.count("✗ Wrong.") == 3
  expect text.contains(explanations.what_came_of(decision, decision.passages[choice]))
  expect text.contains("A replay") != decision.is_right(decision.passages[choice].action)
}

test "after a wrong action, A switches the replay to a right one and back, and changes no mark" {
  var bridge = Bridge.asking(samples.from_ahead())
  mine = bridge.press("pwwb3{left} ")
  saved = bridge.app.saved
  expect mine.contains("Your action: turn to port") and mine.contains("✕")

  bridge.wait(10)
  other = bridge.press("a")
  expect other.contains("Right action: turn to starboard") and not other.contains("✕")
  expect beside_replay(other).replace("replay your", "replay a right") == beside_replay(mine)
  expect bridge.press("A") == mine and bridge.app.saved == saved
}

test "A does nothing after a right action, and doesn't carry over to the next round" {
  var bridge = Bridge.asking(samples.from_starboard())
  _ = bridge.press("pwwb1{left} a\r")
  bridge.ask(samples.from_starboard())
  mine = bridge.press("pwwb1{right} ")
  expect mine.contains("Your action: turn to starboard") and not mine.contains("✕")
  expect bridge.press("a") == mine
}

test "the action dates from the verdict, and not from the last bearing or my choice" {
  var bridge = Bridge.asking(samples.from_starboard(), large)
  _ = bridge.press("pwwbw")
  bridge.wait(25)
  _ = bridge.press("1")
  bridge.wait(10)
  _ = bridge.press("w?")
  bridge.wait(10)
  expect after_heading(bridge.press("\r{right}"), "3:25") == "Watch her lights."
  expect beside_replay(bridge.press(" "))
    .contains("With your action at 3:25, we passed 0.48 miles off.")
}

test "the run, the review and both replays tell of an action at the same time" (at: ActionSecond) {
  var bridge = Bridge.asking(samples.from_port())
  bridge.app.round.advance(at)
  time = words.minutes_and_seconds(at)
  expect after_heading(bridge.press("pb2{right}"), time) == "Watch her lights."
  expect beside_replay(bridge.press(" ")).contains("With your action at {time},")

  // She turns as we act, and her green light becomes red.
  _ = bridge.press(each("", "a"))
  for _ in 0..=replay_beats {
    row = bridge.press("").lines().first_where(row => row.contains("We see"))
      else panic("there's a caption")
    [clock, _, "miles", "We", "see", "W", sidelight, ..] =
      flat(row).words().list() else panic("{row}")
    expect sidelight == if clock < time { "G" } else { "R" }
    if sidelight == "R" { return }
    bridge.app.round.next_beat()
  }

  panic("the replay never reached {time}")
}

test "a round that's too late for a safe action says so, and counts on its two answers" {
  var bridge = Bridge.asking(samples.close_to_starboard(), large)
  screen = bridge.press("pwwwwb1")
  expect screen.contains("If both hold on") and screen.count("✓ Right.") == 2
  expect beside_replay(screen)
    .contains("By 4:00, too little sea room was left to ask for an action.")
  expect screen.contains("1 of 1 right")
  _ = bridge.press(right)
  expect bridge.score("Actions") == "-"
}

test "that it was too late shows on the smallest screen, even with wrong answers and a warning" {
  var bridge = Bridge.asking(samples.close_to_starboard(), (80, 20))
  bridge.app.warning = "A warning takes a row."
  text = beside_replay(bridge.press("nwwwwb4"))
  expect text.contains(explanations.too_late_to_act(240))
}

test "waiting isn't blamed if no action would have been asked at 2:00 either" {
  var bridge = Bridge.asking(each(samples.fast_on_the_beam(), sample(:clear_of_power)), large)
  screen = bridge.press("pwwwwb1")
  expect screen.contains("If both hold on") and not beside_replay(screen).contains("sea room")
}

test "a right action that passes a ship 0.29 miles off is called close" {
  var bridge = Bridge.new(79, large)
  expect beside_replay(bridge.press("pwwwwb1{right} "))
    .contains("we passed 0.29 miles off. {close_to_a_ship}")
}

test "a pass under half a mile as shown, or a mile from a ship, is close, and keeps its mark" {
  (square, ahead) = (samples.from_starboard(), samples.from_ahead())
  crossing_ship = meet(vessel(0, 9), 45, 1.9, vessel(270, 9, :ship))
  ship_ahead = meet(vessel(0, 6), 0, 2.0, vessel(180, 10, :ship))
  crossed = "We crossed ahead of her, against Rule 15."
  (question, keys, is_right, told): (Question, Text, Bool, Text) = each(
    (square, "pwwb1{right}", true, "2:00, we passed 0.61 miles off."),
    (square, "pwwwwb1{right}", true, "4:00, we passed 0.42 miles off. {close}"),
    (square, "pwwwwb1{left}", false, "4:00, we passed 0.42 miles off. {close} {crossed}"),
    (ahead, "pwwwb3{up}", false, "3:00, we passed 0.50 miles off."),
    (crossing_ship, "pwwb1{right}", true, "2:00, we passed 0.74 miles off. {close_to_a_ship}"),
    (ship_ahead, "pwwb3{right}", true, "2:00, we passed 1.27 miles off."),
    (samples.yacht_from_port(), "swwb1{up}", false, "2:00, we collided."),
  )

  var bridge = Bridge.asking(question, (80, 20))
  text = beside_replay(bridge.press("{keys} "))
  next: Text = if is_right { explanations.her_lights(question).first_bytes(10) } else { "A replay" }
  expect text.contains("With your action at {told} {next}")
  expect (text.count("✓ Right."), text.count("✗ Wrong.")) == if is_right { (3, 0) } else { (2, 1) }
}

test "after holding on into a yacht that shows her green, A shows the turn to port" {
  var bridge = Bridge.asking(samples.yacht_from_port(), large)
  expect beside_replay(bridge.press("swwb1{up} ")).contains("hold on. → Turn to port. We saw")
  expect bridge.press("a").contains("Right action: turn to port")
}

// Holds on into a vessel that we're overtaking, and asks for the replay of a right action.
fn showing_a_right_action() -> Bridge {
  var bridge = Bridge.new(89)
  review = bridge.press("uwwb1{up} ")
  expect beside_replay(review).contains("→ Turn to port, or turn to starboard.")
  _ = bridge.press("a")
  bridge
}

test "of two right actions, A shows the one on →" {
  var bridge = showing_a_right_action()
  expect bridge.press("").contains("Right action: turn to starboard")
}

test "R starts a right action's replay again, and doesn't go back to mine" {
  var bridge = showing_a_right_action()
  start = bridge.press("")
  bridge.wait(60)
  expect not bridge.press("").contains("│0:00  ")

  again = bridge.press("r")
  expect again.contains("│0:00  ") and again.contains("Right action: turn to starboard")
  expect again == start
}

test "the help and the logbook lead straight to each other, and Enter back to the same review" {
  var bridge = showing_a_right_action()
  review = bridge.press("")
  help = bridge.press("?")
  expect help.contains("Lights, from the top down")
  expect bridge.press("l").contains("Head-on under power") and bridge.press("?") == help
  expect bridge.press("\r") == review
}
