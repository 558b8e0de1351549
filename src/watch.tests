// The helm screen's keys and clock, and what it says in words, against dead reckoning.
import ./bridge { Bridge, arrow_keys, left, right, up }
import ./reckoning { us_to_her }
import ./samples { sample }
import ./screens { after_heading, lights_in_view }
import ./situations { Situation }

test "our type, heading, speed, wind and tack are as they really are" {
  question = sample(each(Situation.all), each(0..3))
  (own, wind) = (question.encounter.own, question.encounter.wind)
  course = "heading {(own.heading / 10).zero_pad(3)}° at {own.knots} kn"
  facts = "{course}, wind from {(wind / 10).zero_pad(3)}°"
  var bridge = Bridge.asking(question)
  expect after_heading(bridge.press(""), "We are") == match own.class {
    :yacht => "SAILING, {facts}, {reckoning.tack(own, wind)} tack"
    :trawler => "FISHING, {facts}"
    else => "POWER-DRIVEN, {facts}"
  }
}

fn degrees_in(word: Str) -> F64 {
  word.trim_suffix("°").to_float() else panic("{word} isn't an angle")
}

// Where a sailor would look, in degrees to the right of the bow, and how far off that may be.
fn understand(whereabouts: Str) -> (F64, F64) {
  side = if whereabouts.contains("starboard") { 1.0 } else { -1.0 }
  match whereabouts.words().list() {
    ["dead", "ahead"] => (0.0, 2.55)
    ["dead", "astern"] => (180.0, 2.55)
    ["on", "the", "port" | "starboard", "beam"] => (side * 90.0, 2.55)
    [angle, "on", "the", "port" | "starboard", "bow"] => (side * degrees_in(angle), 0.551)
    [angle, "abaft", "the", "port" | "starboard", "beam"] =>
      (side * (90.0 + degrees_in(angle)), 0.551)
    else => panic("{whereabouts} isn't a place")
  }
}

test "the log gives the first bearing and the latest two, and where she was at the last" {
  question = sample(each(Situation.all), each(0..3))
  var bridge = Bridge.asking(question)
  entries = after_heading(bridge.press("wbwbwbw"), "Bearings").split_text("   ").list()
  expect entries.size == 4
  for index, minute in [0, 2, 3] {
    bearing = entries[index].strip_prefix("{minute}:00 ") else panic("{entries}")
    expect us_to_her(question.encounter, minute * 60).points_at(degrees_in(bearing), 0.551)
  }

  (off_the_bow, tolerance) = understand(entries[3])
  heading = reckoning.degrees(question.encounter.own.heading)
  expect us_to_her(question.encounter, 180).points_at(heading + off_the_bow, tolerance)
}

test "every angle from the bow is put into words that lead back to it" {
  for offset in -1799..=1800 {
    (off_the_bow, tolerance) = understand(words.whereabouts(offset))
    expect reckoning.toward(F64(offset) / 10.0).points_at(off_the_bow, tolerance)
  }
}

test "a second at sea passes in a tenth, and the clock is held at four minutes" {
  var bridge = Bridge.new()
  bridge.wait(25)
  expect bridge.press("b").contains("0:25 ")
  expect bridge.press("wwwW").contains("The clock is held")
  bridge.wait(5)
  expect bridge.app.round.second == 240
}

test "a verdict is ignored until it can be known, and then counts once" {
  var bridge = Bridge.new()
  expect bridge.press("1").contains("What is she?")
  expect bridge.press("pb1").contains("Watch her until 2:00")
  expect bridge.press("ww1").contains("Press B") and bridge.app.graded_count == 0
  _ = bridge.answer("b1234")
  :reviewing(grade, _, _) = bridge.app.round.stage else panic("it has been answered")
  expect bridge.app.graded_count == 1 and grade.verdict is :we_give_way
  expect bridge.press("\r").contains("What is she?")
}

test "the first bearing stays in the log, however many are taken" {
  var bridge = Bridge.new()
  screen = bridge.press("wbwbwbwb")
  expect screen.contains("Bearings 0:00 ") and screen.contains("4:00 ")
  expect not screen.contains("1:00 ")
}

test "the identification that's marked as chosen is the last one given" {
  var bridge = Bridge.new()
  (keys, chosen) = each(("", ""), ("ps", "S Sail"), ("uN", "N Not under command"))
  _ = bridge.press(keys)
  marked = bridge.render().runs().flat_map(row => row.filter(run => run.style.reverse))
  expect marked.map(run => run.text).join("") == chosen
}

test "a ship that has passed and is drawing away isn't said to be closing" {
  var bridge = Bridge.new(71)
  encounter = bridge.app.round.question.encounter
  expect us_to_her(encounter, 240).miles() > us_to_her(encounter, 0).miles()
  expect not bridge.press("wwww").contains("closing")
}

test "she's said to be closing while her range falls, and opening while it grows" {
  question = sample(each(Situation.all), each(0..8))
  var bridge = Bridge.asking(question)
  for second in 0..=240 by 20 {
    ranges = [-1, 0, 1].map(step => us_to_her(question.encounter, second + step).miles())
    screen = bridge.press("")
    expect screen.contains("closing") != screen.contains("opening")
    if ranges[0] > ranges[1] > ranges[2] { expect screen.contains("closing") }
    if ranges[0] < ranges[1] < ranges[2] { expect screen.contains("opening") }
    bridge.app.round.advance(20)
  }
}

test "the question offers each turn with its new heading, or a stop in its place" {
  (question, last_choice, caution) = each(
    (samples.from_starboard(), "Starboard to 060°", "Don't cross ahead of her. "),
    (samples.yacht_from_port(), "Starboard to 060°", "Don't cross ahead of her. "),
    (samples.from_port(), "Starboard to 060°", ""),
    (samples.from_ahead(), "Starboard to 060°", ""),
    (samples.sailing_up_astern(90), "Stop", ""),
    (samples.sailing_up_astern(105), "Starboard to 060°", ""),
  )

  var bridge = Bridge.asking(question)
  screen = bridge.press("pwwb1")
  expect after_heading(screen, "Action") == "← Port to 300°  ↑ Hold on  → {last_choice}"
  expect after_heading(screen, "2:00") == "What do you do? {caution}The clock is held for you."
}

test "the helm gives the true verdict before it asks, whichever was given" {
  key = each("1", "2", "3", "4")
  var bridge = Bridge.asking(samples.from_port())
  expect after_heading(bridge.press("pwwb{key}"), "Verdict")
    == "She gives way, {if key == "2" { "as" } else { "which isn't what" }} you said."
}

test "the question holds the clock, and the answers before it can't be changed" {
  var bridge = Bridge.asking(samples.from_starboard())
  question = bridge.press("pwwb2")
  bridge.wait(20)
  expect bridge.press("swb1\r") == question and bridge.press("l\r?\r") == question
  expect bridge.app.round.identification?.answer == :known(:power)
}

// Her lights when the run's clock shows this time.
fn lights_at(edit bridge: Bridge, time: Str) -> Text {
  for _ in 0..100 {
    screen = bridge.press("")
    if screen.contains("\n {time} ") { return lights_in_view(screen) }
    bridge.wait(1)
  }

  panic("the clock never showed {time}")
}

test "the run starts from 2:00 on our new heading, and her lights change as we pass astern" {
  var bridge = Bridge.asking(samples.from_starboard())
  expect bridge.press("cpwwb1{right}").contains("heading 060° at 8 kn")
  expect lights_at(edit bridge, "2:00") == "W R"
  expect after_heading(bridge.press(""), "Bearing") == "045°   15° on the port bow"
  expect after_heading(bridge.press(""), "Range") == "1.22 miles"
  expect lights_at(edit bridge, "6:20") == "W R" and lights_at(edit bridge, "6:30") == "W"
}

test "after a verdict at 4:00, the run starts from there, and she's nearer" {
  var bridge = Bridge.asking(samples.from_starboard())
  start = bridge.press("cpwwwwb1{right}")
  expect start.contains("heading 060° at 8 kn")
    and after_heading(start, "4:00") == "Watch her lights."
  expect after_heading(start, "Bearing") == "045°   15° on the port bow"
  expect after_heading(start, "Range") == "0.85 miles"
  expect lights_at(edit bridge, "7:00") == "W R" and lights_at(edit bridge, "7:10") == "W"
}

test "in a run that crosses ahead, both her sidelights show, and then her green" {
  var bridge = Bridge.asking(samples.from_starboard())
  _ = bridge.press("cpwwb1{left}")
  expect lights_at(edit bridge, "15:00") == "W G R" and lights_at(edit bridge, "16:00") == "W G"
}

test "when she turns for us, her green light becomes red" {
  var bridge = Bridge.asking(samples.from_port())
  minutes = each(2, 3, 4)
  _ = bridge.press("cp{"w".repeat(minutes)}b2")
  expect lights_at(edit bridge, "{minutes}:00") == "W G"
  _ = bridge.press(up)
  expect lights_at(edit bridge, "{minutes}:00") == "W R"
}

test "under sail, the run says if we've stopped, gybed or ended on a run" {
  (wind, key, expected) = each(
    (90, right, "000° at 0 kn, wind from 090°, starboard tack"),
    (150, left, "300° at 8 kn, wind from 150°, port tack"),
    (120, left, "300° at 8 kn, wind from 120°, running"),
  )

  var bridge = Bridge.asking(samples.sailing_up_astern(wind))
  expect after_heading(bridge.press("uwwb1{key}"), "We are") == "SAILING, heading {expected}"
}

test "a run is seen to its end, and gives way to the review within ten seconds" {
  set_time_limit(120s)
  var bridge = Bridge.asking(sample(each(Situation.all)))
  _ = bridge.press("p{each("ww", "wwww")}b1")
  choice = each(0..3)
  :choosing(_, decision) = bridge.app.round.stage else return
  passage = decision.passages[choice]
  var screen = bridge.press(arrow_keys[choice]), last = "", tenths = 0
  while not screen.contains("Your action") {
    bridge.session.advance(100ms)
    last = replace(edit screen, bridge.press(""))
    tenths += 1
    expect tenths <= 100
  }

  remark = if passage.is_collision() { "Collision!" } else { "Watch her lights." }
  expect after_heading(last, words.minutes_and_seconds(passage.end_second)) == remark
}

test "a run of any length has a pace that shows it in ten seconds" {
  for seconds in 0..=1800 {
    expect beat * (seconds.ceil_div(run_pace(seconds)) + resting_beats) <= 10s
  }
}

test "the help holds the run, another action can't be taken, and Space skips to the review" {
  var bridge = Bridge.asking(samples.from_starboard())
  start = bridge.press("pwwb1{left}")
  _ = bridge.press("{right}?")
  bridge.wait(20)
  expect bridge.press("\r") == start
  expect bridge.press(" ").contains("Your action: turn to port") and bridge.app.graded_count == 1
}

test "one Enter too many doesn't lose the review" {
  var bridge = Bridge.new(89)
  _ = bridge.press("uwwb1{up}\r\r")
  bridge.wait(100)
  expect bridge.press("").contains("Your action: hold on")
}

test "Space skips the run and does nothing in the review, and only then does Enter go on" {
  var bridge = Bridge.asking(samples.from_starboard())
  start = bridge.press("pwwb1{up}")
  expect start.contains("Space skip") and not start.contains("Enter")
  expect bridge.press("\r\r") == start

  if each(true, false) { _ = bridge.press(" ") } else { bridge.wait(100) }
  review = bridge.press("")
  expect review.count("✓ Right.") == 2 and review.contains("✗ Wrong. You said: hold on.")
  expect review.contains("Enter next") and not review.contains("Space")
  expect bridge.press("   ") == review
  expect bridge.press("\r").contains("What is she?")
}

test "whichever key skips the run leaves the review alone, however late or often it's pressed" (
  choice: u8,
  delay: u8,
) {
  var bridge = Bridge.asking(samples.from_starboard())
  _ = bridge.press("pwwb1{arrow_keys[choice % 3]}")
  skipping = bridge.session.active_events().filter(event => {
    var trial = copy bridge
    trial.session.send_event(event)
    trial.press("").contains("Your action")
  })

  expect not skipping.is_empty()
  bridge.wait(Int(delay) % 100)
  for event in skipping {
    var trial = copy bridge
    trial.session.send_event(event)
    review = trial.press("")
    expect review.contains("Your action")
    for _ in 0..3 {
      trial.session.send_event(event)
      expect trial.press("") == review
    }
  }
}
