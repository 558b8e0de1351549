import ./actions { Action }
import ./bridge { Bridge, left, right, up }
import ./compass { Reading }
import ./lights { Color }
import ./questions { Identity }
import ./rules { Verdict }
import ./screens { after_heading, lights_in_view }
import ./situations { Situation }
import ./storage { Saved }
import ./trainee { Clues }
import ./vessels { Kind }

test "our own vessel is shown, and so is the warning" {
  var bridge = Bridge.new(each(0..5))
  own = bridge.app.round.question.encounter.own
  screen = bridge.press("")
  expect screen.contains(
    "{own.kind().title.upper_ascii()}, heading {(own.heading / 10).zero_pad(3)}°"
  )
  expect screen.contains("A study aid")
}

test "a terminal that's too small holds the clock and takes no answers" {
  var bridge = Bridge.new(0, each((79, 24), (80, 19)))
  bridge.wait(5)
  expect bridge.press("pwwb1").contains("at least 80 by 20")
  expect bridge.app.round.second == 0 and bridge.app.graded_count == 0
  _ = bridge.press("q")
  expect bridge.session.has_quit()
}

test "any keys can be pressed on a screen of any size" (columns: u8, rows: u8, choices: List<u8>) {
  var bridge = Bridge.new(0, (Int(columns), Int(rows) / 4))
  for choice in choices.first_items(30) {
    events = bridge.session.active_events()
    bridge.session.send_event(events[choice % events.size])
    _ = bridge.render()
  }
}

test "C turns the lights into letters, and back" {
  var bridge = Bridge.new(1)
  dots = bridge.press("")
  letters = bridge.press("c")
  expect dots.count("●") == 3 and letters.count("●") == 0
  expect letters.words().filter(word => word is "R" | "G") == ["R", "G", "R"]
  expect bridge.press("c") == dots
}

test "on every screen, a light's letter is in that light's color" {
  var bridge = Bridge.at_welcome(App.new(Saved {}, 1), (80, 24))
  _ = bridge.press(each("c", "c?", "c\r", "c\rpwwb1"))
  colors = Color.all.map(color => theme.lamp_color(color))
  var seen = List<Color>()
  for run in bridge.render()
      .runs()
      .flat_map(row => row.filter(run => colors.has(run.style.color))) {
    for color in Color.all {
      if not run.text.contains(color.letter) { continue }
      expect run.style.color == theme.lamp_color(color)
      seen.push(color)
    }
  }

  expect seen.has(:red) and seen.has(:green)
}

test "the help and the logbook hold the clock, and lead back to the same vessel" {
  var bridge = Bridge.new()
  (key, text) = each(("?", "Rule 13"), ("l", "Head-on under power"))
  helm = bridge.press("p")
  expect bridge.press(key).contains(text)
  bridge.wait(20)
  expect bridge.press(each("\r", "\x1b", key)) == helm
}

// The three-figure directions on the line that starts with this heading.
fn readings(screen: Str, heading: Str) -> List<Reading> {
  figures = after_heading(screen, heading).split_text("°").filter_map(part => part.words().last())
  figures.filter(word => word.size == 3).filter_map(word => Reading.of(try word.to_int()))
}

fn read_clues(screen: Str) -> Clues {
  sky = lights_in_view(screen)
  ours = readings(screen, "We are")
  bearings = readings(screen, "Bearings")
  own_kind = Kind.all.first_where(kind => screen.contains("{kind.title.upper_ascii()}, heading"))
  Clues {
    own_kind: own_kind else panic("our type isn't shown"),
    own_heading: ours[0],
    wind: ours[1],
    first_bearing: bearings[0],
    later_bearing: bearings[1],
    colors: sky.words().filter_map(word => Color.all.filter(color => color.letter == word).first()),
  }
}

table identity_label(identity: Identity) -> Str {
  :known(:power)             => "Power"
  :known(:sailing)           => "Sail"
  :known(:fishing)           => "Fishing"
  :known(:not_under_command) => "Not under command"
  :unknown                   => "Unknown"
}

table verdict_label(verdict: Verdict) -> Str {
  :we_give_way   => "We give way"
  :she_gives_way => "She gives way"
  :both_turn     => "Both turn"
  :no_risk       => "No risk"
}

// The key that's written before this label.
fn key_offered(screen: Str, heading: Str, label: Str) -> Text {
  (before, some(_)) = after_heading(screen, heading).cut_text(" {label}") else panic("no {label}")
  before.last_bytes(1)
}

// The key for the first action on offer that the model trainee would take.
fn action_key(screen: Str) -> Text {
  told = after_heading(screen, "Verdict")
  verdict = Verdict.all.first_where(verdict => told.starts_with(verdict_label(verdict)))
    else panic("the verdict isn't given")
  choices: List<(Str, Action, Str)> = [
    ("↑ Hold on", :hold_on, up),
    ("← Stop", :stop, left),
    ("→ Stop", :stop, right),
    ("← Port", :port, left),
    ("→ Starboard", :starboard, right),
  ]

  for (label, action, key) in choices {
    if screen.contains(label) and trainee.would_take(action, verdict, read_clues(screen).colors) {
      return key
    }
  }

  panic("nothing seems right in {screen}")
}

test "a trainee who reads only the smallest screen, with no color, gets every answer right" {
  set_time_limit(120s)
  var bridge = Bridge.new(7, (80, 20))
  bridge.app.warning = "A warning takes a row from the sky."
  _ = bridge.press("c")
  for round in 0..200 {
    helm = bridge.press("w".repeat(2 + round % 3) + "b")
    clues = read_clues(helm)
    identity_key = key_offered(helm, "She is", identity_label(trainee.identify(clues.colors)))
    verdict_key = key_offered(helm, "Verdict", verdict_label(trainee.decide(clues)))
    var screen = bridge.press("{identity_key}{verdict_key}")
    is_asked = screen.contains("What do you do?")
    if is_asked { screen = bridge.press(action_key(screen) + " ") }
    expect screen.count("✓ Right.") == if is_asked { 3 } else { 2 }
    _ = bridge.press("\r")
  }

  expect bridge.app.right_count == 200 and bridge.app.saved.progress.actions.right >= 100
  expect Situation.all.all(
    situation => bridge.app.saved.progress.of_situation(situation).tally.right > 0
  )
}
