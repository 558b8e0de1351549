import ./actions { Action }
import ./bridge { Bridge, left, right, up }
import ./compass { Reading }
import ./lights { Color }
import ./questions { Identity }
import ./rules { Verdict }
import ./screens { after_heading, lights_in_view }
import ./situations { Situation }
import ./storage { Saved }
import ./trainee { Clues }
import ./vessels { Kind }

test "our own vessel is shown, and so is the warning" {
  var bridge = Bridge.new(each(0..5))
  own = bridge.app.round.question.encounter.own
  screen = bridge.press("")
  expect screen.contains(
    "{own.kind().title.upper_ascii()}, heading {(own.heading / 10).zero_pad(3)}°"
  )
  expect screen.contains("A study aid")
}

test "a second at sea passes in a tenth, and the clock is held at four minutes" {
  var bridge = Bridge.new()
  bridge.wait(25)
  expect bridge.press("b").contains("0:25 ")
  expect bridge.press("wwwW").contains("The clock is held")
  bridge.wait(5)
  expect bridge.app.round.second == 240
}

test "a verdict is ignored until it can be known, and then counts once" {
  var bridge = Bridge.new()
  expect bridge.press("1").contains("What is she?")
  expect bridge.press("pb1").contains("Watch her until 2:00")
  expect bridge.press("ww1").contains("Press B") and bridge.app.graded_count == 0
  _ = bridge.answer("b1234")
  :reviewing(grade, _, _) = bridge.app.round.stage else panic("it has been answered")
  expect bridge.app.graded_count == 1 and grade.verdict is :we_give_way
  expect bridge.press("\r").contains("What is she?")
}

test "the first bearing stays in the log, however many are taken" {
  var bridge = Bridge.new()
  screen = bridge.press("wbwbwbwb")
  expect screen.contains("Bearings 0:00 ") and screen.contains("4:00 ")
  expect not screen.contains("1:00 ")
}

test "a terminal that's too small holds the clock and takes no answers" {
  var bridge = Bridge.new(0, each((79, 24), (80, 19)))
  bridge.wait(5)
  expect bridge.press("pwwb1").contains("at least 80 by 20")
  expect bridge.app.round.second == 0 and bridge.app.graded_count == 0
  _ = bridge.press("q")
  expect bridge.session.has_quit()
}

test "any keys can be pressed on a screen of any size" (columns: u8, rows: u8, choices: List<u8>) {
  var bridge = Bridge.new(0, (Int(columns), Int(rows) / 4))
  for choice in choices.first_items(30) {
    events = bridge.session.active_events()
    bridge.session.send_event(events[choice % events.size])
    _ = bridge.render()
  }
}

test "the review marks each answer, and gives the right one" {
  var bridge = Bridge.new(1)
  expect bridge.app.round.question.ruling == :we_give_way(:port_tack)
  screen = bridge.answer("pwwb1")
  expect screen.contains("Wrong. You said: power-driven.") and screen.contains("She is sailing.")
  expect screen.contains("Right. We give way.") and screen.contains("0 of 1 right")
}

test "the replay runs for five seconds, and R starts it again" {
  var bridge = Bridge.new()
  start = bridge.answer("pwwb1")
  bridge.wait(60)
  expect bridge.app.round.stage is :reviewing(_, _, 50) and bridge.press("") != start
  expect bridge.press("r") == start
}

test "C turns the lights into letters, and back" {
  var bridge = Bridge.new(1)
  dots = bridge.press("")
  letters = bridge.press("c")
  expect dots.count("●") == 3 and letters.count("●") == 0
  expect letters.words().filter(word => word is "R" | "G") == ["R", "G", "R"]
  expect bridge.press("c") == dots
}

test "on every screen, a light's letter is in that light's color" {
  var bridge = Bridge.at_welcome(App.new(Saved {}, 1), (80, 24))
  _ = bridge.press(each("c", "c?", "c\r", "c\rpwwb1"))
  colors = Color.all.map(color => theme.lamp_color(color))
  var seen = List<Color>()
  for run in bridge.render()
      .runs()
      .flat_map(row => row.filter(run => colors.has(run.style.color))) {
    for color in Color.all {
      if not run.text.contains(color.letter) { continue }
      expect run.style.color == theme.lamp_color(color)
      seen.push(color)
    }
  }

  expect seen.has(:red) and seen.has(:green)
}

test "the welcome says that it's a study aid, and offers letters" {
  var bridge = Bridge.at_welcome(App.new(Saved {}, 0))
  screen = bridge.press("")
  expect screen.contains("This is a study aid") and screen.contains("press C for letters")
  expect screen.contains("Press Enter to begin") and bridge.press("c").contains("G green")
}

test "the help and the logbook hold the clock, and lead back to the same vessel" {
  var bridge = Bridge.new()
  (key, text) = each(("?", "Rule 13"), ("l", "Head-on under power"))
  helm = bridge.press("p")
  expect bridge.press(key).contains(text)
  bridge.wait(20)
  expect bridge.press(each("\r", "\x1b", key)) == helm
}

test "the logbook marks what was missed" {
  var bridge = Bridge.new(1)
  _ = bridge.answer("swwb2")
  expect bridge.score("Sailing, opposite tacks") == "0/1 *"
  expect bridge.score("Sailing, red over green") == "1/1" and bridge.score("Trawling") == "-"
}

// The three-figure directions on the line that starts with this heading.
fn readings(screen: Str, heading: Str) -> List<Reading> {
  figures = after_heading(screen, heading).split_text("°").filter_map(part => part.words().last())
  figures.filter(word => word.size == 3).filter_map(word => Reading.of(try word.to_int()))
}

fn read_clues(screen: Str) -> Clues {
  sky = lights_in_view(screen)
  ours = readings(screen, "We are")
  bearings = readings(screen, "Bearings")
  own_kind = Kind.all.first_where(kind => screen.contains("{kind.title.upper_ascii()}, heading"))
  Clues {
    own_kind: own_kind else panic("our type isn't shown"),
    own_heading: ours[0],
    wind: ours[1],
    first_bearing: bearings[0],
    later_bearing: bearings[1],
    colors: sky.words().filter_map(word => Color.all.filter(color => color.letter == word).first()),
  }
}

table identity_label(identity: Identity) -> Str {
  :known(:power)             => "Power"
  :known(:sailing)           => "Sail"
  :known(:fishing)           => "Fishing"
  :known(:not_under_command) => "Not under command"
  :unknown                   => "Unknown"
}

table verdict_label(verdict: Verdict) -> Str {
  :we_give_way   => "We give way"
  :she_gives_way => "She gives way"
  :both_turn     => "Both turn"
  :no_risk       => "No risk"
}

// The key that's written before this label.
fn key_offered(screen: Str, heading: Str, label: Str) -> Text {
  (before, some(_)) = after_heading(screen, heading).cut_text(" {label}") else panic("no {label}")
  before.last_bytes(1)
}

// The key for the first action on offer that the model trainee would take.
fn action_key(screen: Str) -> Text {
  told = after_heading(screen, "Verdict")
  verdict = Verdict.all.first_where(verdict => told.starts_with(verdict_label(verdict)))
    else panic("the verdict isn't given")
  choices: List<(Str, Action, Str)> = [
    ("↑ Hold on", :hold_on, up),
    ("← Stop", :stop, left),
    ("→ Stop", :stop, right),
    ("← Port", :port, left),
    ("→ Starboard", :starboard, right),
  ]

  for (label, action, key) in choices {
    if screen.contains(label) and trainee.would_take(action, verdict, read_clues(screen).colors) {
      return key
    }
  }

  panic("nothing seems right in {screen}")
}

test "a trainee who reads only the smallest screen, with no color, gets every answer right" {
  set_time_limit(120s)
  var bridge = Bridge.new(7, (80, 20))
  bridge.app.warning = "A warning takes a row from the sky."
  _ = bridge.press("c")
  for round in 0..200 {
    helm = bridge.press("w".repeat(2 + round % 3) + "b")
    clues = read_clues(helm)
    identity_key = key_offered(helm, "She is", identity_label(trainee.identify(clues.colors)))
    verdict_key = key_offered(helm, "Verdict", verdict_label(trainee.decide(clues)))
    var screen = bridge.press("{identity_key}{verdict_key}")
    is_asked = screen.contains("What do you do?")
    if is_asked { screen = bridge.press(action_key(screen) + " ") }
    expect screen.count("✓ Right.") == if is_asked { 3 } else { 2 }
    _ = bridge.press("\r")
  }

  expect bridge.app.right_count == 200 and bridge.app.saved.progress.actions.right >= 100
  expect Situation.all.all(
    situation => bridge.app.saved.progress.of_situation(situation).tally.right > 0
  )
}
