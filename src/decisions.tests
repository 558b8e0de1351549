import ./motion { Encounter }
import ./reckoning { Leg, degrees, her_to_us, us_to_her }
import ./samples { asked, first_samples, meet, sample, vessel }
import ./situations { Situation }
import ./vessels { Vessel }

// Each choice, its mark and what comes of it.
fn marked_choices(question: Question, at: ActionSecond = 120) -> List<Text> {
  decision = asked(question, at)
  decision.passages.map(passage => {
    mark = if decision.is_right(passage.action) { "right" } else { "wrong" }
    miles: Text = if passage.is_collision() {
      "collides"
    } else {
      passage.approach.miles.to_fixed(2)
    }

    "{passage.action} {mark} {miles}"
  })
}

fn her_heading(question: Question, at: ActionSecond = 120) -> Int {
  asked(question, at).passages[1].tracks.other.heading / 10
}

test "with a red light to starboard, only starboard is right, though port passes as far off" {
  expect marked_choices(samples.from_starboard())
    == ["port wrong 0.61", "hold_on wrong collides", "starboard right 0.61"]
  expect her_heading(samples.from_starboard()) == 270
}

test "head-on, she turns to starboard too" {
  expect marked_choices(samples.from_ahead())
    == ["port wrong collides", "hold_on wrong 0.60", "starboard right 1.04"]
  expect her_heading(samples.from_ahead()) == 240
}

test "if she gives way, she turns and we hold on" {
  expect marked_choices(samples.from_port())
    == ["port wrong collides", "hold_on right 0.61", "starboard wrong 1.06"]
  expect her_heading(samples.from_port()) == 150
}

test "with a yacht's green light, port is right and starboard crosses ahead" {
  expect marked_choices(samples.yacht_from_port())
    == ["port right 0.51", "hold_on wrong collides", "starboard wrong 0.51"]
  expect asked(samples.yacht_from_port()).passages[2].crosses_ahead()
}

test "overtaking under sail, either turn is right, and so is the stop that replaces one" {
  expect marked_choices(samples.sailing_up_astern(90))
    == ["port right 0.77", "hold_on wrong collides", "stop right 0.77"]
  expect marked_choices(samples.sailing_up_astern(105))[2] == "starboard right 0.77"
}

test "nothing is asked if the right turn would pass too near, or there's no risk" {
  question = samples.fast_on_the_beam()
  expect Passage.of(question.encounter, 120, :starboard, :hold_on)?.approach.miles.to_fixed(2)
    == "0.22"
  at: ActionSecond = each(120, 180, 240)
  expect Decision.of(question, at) is none
  expect Decision.of(sample(:clear_of_power, each(0..5)), at) is none
}

test "nothing is asked if a sidelight comes or goes while we watch" {
  changing =
    first_samples(:overtaken, 600).filter(question => question.lamps(0) != question.lamps(240))
  expect changing.size >= 3
  for at in [120, 240] {
    expect changing.all(question => Decision.of(question, at) is none)
  }
}

test "the same actions are right later on, and pass nearer" {
  expect marked_choices(samples.from_starboard(), 205)[2] == "starboard right 0.48"
  expect marked_choices(samples.from_starboard(), 240)
    == ["port wrong 0.42", "hold_on wrong collides", "starboard right 0.42"]
  expect marked_choices(samples.from_ahead(), 180)
    == ["port wrong collides", "hold_on wrong 0.50", "starboard right 0.87"]
  expect marked_choices(samples.from_port(), 240)
    == ["port wrong collides", "hold_on right 0.42", "starboard wrong 0.73"]
  expect her_heading(samples.from_ahead(), 180) == 240
  expect her_heading(samples.from_port(), 240) == 150
}

test "overtaking under sail, a stop or a turn at 3:00 gets no nearer, and the run ends at 5:00" {
  question = samples.sailing_up_astern(90)
  expect marked_choices(question, 180)
    == ["port right 0.70", "hold_on wrong collides", "stop right 0.70"]
  passage = asked(question, 180).passages[each(0, 2)]
  expect passage.approach.second == 180.0 and passage.end_second == 300
}

test "nothing is asked once it's too late for the right turn to keep a quarter of a mile off" {
  question = samples.close_to_starboard()
  expect marked_choices(question, 219)[2] == "starboard right 0.25"
  for at in 120..=240 { expect (Decision.of(question, at) is none) == (at > 219) }
}

test "waiting doesn't bring a question that there wasn't at 2:00" {
  question = meet(vessel(313, 4), 359, 1.85, vessel(214, 5))
  expect weigh_choices(question, 240) is not none
  expect Decision.of(question, each(120, 240)) is none
}

test "she chooses from where the vessels are when we act, and may have no way clear by then" {
  overtaken = sample(:overtaken, 38)
  expect asked(overtaken).passages[1].her_action != asked(overtaken, 240).passages[1].her_action

  crossing = sample(:crossing_to_port, 6)
  expect Decision.of(crossing, 120) is not none and Decision.of(crossing, 240) is none
}

// A slow model, written from the owner's words with dead reckoning. Keep it apart from the code.
data Choice { action: Action, vessel: Vessel }

fn choices(one: Vessel, encounter: Encounter) -> List<Choice> {
  [(Action.port, -600), (Action.hold_on, 0), (Action.starboard, 600)].map(((action, change)) => {
    turned = Vessel { ..one, heading: (one.heading + change).floor_mod(3600) }
    off_the_wind = reckoning.toward(degrees(encounter.wind)).off_the_bow(turned).abs()
    if one.class is :yacht | :schooner and off_the_wind < 44.99 {
      Choice { action: :stop, vessel: Vessel { ..one, knots: 0 } }
    } else {
      Choice { action, vessel: turned }
    }
  })
}

// What's right for a vessel that gives way to `seen`, and lies this way from her.
fn ways_to_keep_clear(seen: Vessel, from_her: Leg) -> List<Action> {
  tenths = (from_her.off_the_bow(seen) * 10.0).round()
  if seen.knots == 0 or tenths.abs() > 1125.0 { return [:starboard, :port, :stop] }
  if tenths.abs() <= 20.0 { return [:starboard, :port] }
  if tenths < 0.0 { [:starboard, :stop] } else { [:port, :stop] }
}

fn model_of_her(encounter: Encounter, at: Int, verdict: Verdict) -> Vessel? {
  hers = choices(encounter.other, encounter)
  if verdict is :we_give_way { return encounter.other }
  if verdict is :both_turn { return hers[2].vessel }
  for action in ways_to_keep_clear(encounter.own, us_to_her(encounter, at)) {
    choice = hers.first_where(choice => choice.action == action) else continue
    if reckoning.run(encounter, at, encounter.own, choice.vessel).miles >= 0.25 {
      return choice.vessel
    }
  }

  none
}

// For each choice, how both vessels go on and whether it's right. It's none if nothing is asked.
fn model(question: Question, at: Int) -> List<(Vessel, Vessel, Bool)>? {
  (encounter, verdict) = (question.encounter, question.ruling.verdict())
  if verdict is :no_risk or question.lamps(0) != question.lamps(240) { return none }
  her = try model_of_her(encounter, at, verdict)
  right: List<Action> = match verdict {
    :she_gives_way => [:hold_on]
    :both_turn => [:starboard]
    else => ways_to_keep_clear(encounter.other, her_to_us(encounter, 0))
  }

  ours = choices(encounter.own, encounter)
  if not ours.any(choice => right.has(choice.action)) { return none }
  for choice in ours {
    // They're nearest after 30:00 if they'd still be closing then, whether or not they've collided.
    rest = reckoning.from_second(encounter, at, choice.vessel, her)
    if us_to_her(rest, 1801 - at).miles() < us_to_her(rest, 1799 - at).miles() - 1e-12 {
      return none
    }

    run = reckoning.run(encounter, at, choice.vessel, her)
    if right.has(choice.action) {
      if run.miles < 0.25 { return none }
    } else if verdict is :we_give_way and run.miles >= 0.25 and not run.crosses_ahead {
      return none
    }
  }

  ours.map(choice => (choice.vessel, her, right.has(choice.action)))
}

test "what's asked, what she does and what's right all agree with the model" {
  set_time_limit(120s)
  seed = each(0..60)
  question = sample(each(Situation.all), seed)
  is_ever_asked = model(question, 120) is not none
  for at in [120, 121 + 2 * seed, 240] {
    found = Decision.of(question, at).map(decision => decision.passages.map(passage => {
      (passage.tracks.own, passage.tracks.other, decision.is_right(passage.action))
    }))

    expect found == if is_ever_asked { model(question, at) } else { none }
  }
}
