import ./motion { Encounter }
import ./reckoning { Leg, degrees, her_to_us, us_to_her }
import ./samples { asked, sample }
import ./situations { Situation }
import ./vessels { Vessel }

// Each choice, its mark and what comes of it.
fn outcomes(question: Question) -> List<Text> {
  decision = asked(question)
  decision.passages.map(passage => {
    mark = if decision.is_right(passage.action) { "right" } else { "wrong" }
    miles: Text = if passage.is_collision() {
      "collides"
    } else {
      passage.approach.miles.to_fixed(2)
    }

    "{passage.action} {mark} {miles}"
  })
}

fn her_heading(question: Question) -> Int { asked(question).passages[1].tracks.other.heading / 10 }

test "with a red light to starboard, only starboard is right, though port passes as far off" {
  expect outcomes(samples.from_starboard())
    == ["port wrong 0.61", "hold_on wrong collides", "starboard right 0.61"]
  expect her_heading(samples.from_starboard()) == 270
}

test "head-on, she turns to starboard too" {
  expect outcomes(samples.from_ahead())
    == ["port wrong collides", "hold_on wrong 0.60", "starboard right 1.04"]
  expect her_heading(samples.from_ahead()) == 240
}

test "if she gives way, she turns and we hold on" {
  expect outcomes(samples.from_port())
    == ["port wrong collides", "hold_on right 0.61", "starboard wrong 1.06"]
  expect her_heading(samples.from_port()) == 150
}

test "with a yacht's green light, port is right and starboard crosses ahead" {
  expect outcomes(samples.yacht_from_port())
    == ["port right 0.51", "hold_on wrong collides", "starboard wrong 0.51"]
  expect asked(samples.yacht_from_port()).passages[2].crosses_ahead()
}

test "overtaking under sail, either turn is right, and so is the stop that replaces one" {
  expect outcomes(samples.sailing_up_astern(90))
    == ["port right 0.77", "hold_on wrong collides", "stop right 0.77"]
  expect outcomes(samples.sailing_up_astern(105))[2] == "starboard right 0.77"
}

test "nothing is asked if the right turn would pass too near, or there's no risk" {
  question = samples.fast_on_the_beam()
  expect Passage.of(question.encounter, 120, :starboard, :hold_on)?.approach.miles.to_fixed(2)
    == "0.22"
  expect Decision.of(question) is none
  expect Decision.of(sample(:clear_of_power, each(0..5))) is none
}

test "nothing is asked if a sidelight comes or goes while we watch" {
  changing = List
    .filled_by(600, seed => sample(:overtaken, seed))
    .filter(question => question.lamps(0) != question.lamps(240))
  expect changing.size >= 3 and changing.all(question => Decision.of(question) is none)
}

// A slow model, written from the owner's words with dead reckoning. Keep it apart from the code.
data Choice { action: Action, vessel: Vessel }

fn choices(one: Vessel, encounter: Encounter) -> List<Choice> {
  [(Action.port, -600), (Action.hold_on, 0), (Action.starboard, 600)].map(((action, change)) => {
    turned = Vessel { ..one, heading: (one.heading + change).floor_mod(3600) }
    off_the_wind = reckoning.toward(degrees(encounter.wind)).off_the_bow(turned).abs()
    if one.class is :yacht | :schooner and off_the_wind < 44.99 {
      Choice { action: :stop, vessel: Vessel { ..one, knots: 0 } }
    } else {
      Choice { action, vessel: turned }
    }
  })
}

// What's right for a vessel that gives way to `seen`, and lies this way from her.
fn ways_to_keep_clear(seen: Vessel, from_her: Leg) -> List<Action> {
  tenths = (from_her.off_the_bow(seen) * 10.0).round()
  if seen.knots == 0 or tenths.abs() > 1125.0 { return [:starboard, :port, :stop] }
  if tenths.abs() <= 20.0 { return [:starboard, :port] }
  if tenths < 0.0 { [:starboard, :stop] } else { [:port, :stop] }
}

fn model_of_her(encounter: Encounter, verdict: Verdict) -> Vessel? {
  hers = choices(encounter.other, encounter)
  if verdict is :we_give_way { return encounter.other }
  if verdict is :both_turn { return hers[2].vessel }
  for action in ways_to_keep_clear(encounter.own, us_to_her(encounter, 120)) {
    choice = hers.first_where(choice => choice.action == action) else continue
    if reckoning.run(encounter, 120, encounter.own, choice.vessel).miles >= 0.25 {
      return choice.vessel
    }
  }

  none
}

// For each choice, how both vessels go on and whether it's right. It's none if nothing is asked.
fn model(question: Question) -> List<(Vessel, Vessel, Bool)>? {
  (encounter, verdict) = (question.encounter, question.ruling.verdict())
  if verdict is :no_risk or question.lamps(0) != question.lamps(240) { return none }
  her = try model_of_her(encounter, verdict)
  right: List<Action> = match verdict {
    :she_gives_way => [:hold_on]
    :both_turn => [:starboard]
    else => ways_to_keep_clear(encounter.other, her_to_us(encounter, 0))
  }

  ours = choices(encounter.own, encounter)
  if not ours.any(choice => right.has(choice.action)) { return none }
  for choice in ours {
    // They're nearest after 30:00 if they'd still be closing then, whether or not they've collided.
    rest = reckoning.from_second(encounter, 120, choice.vessel, her)
    if us_to_her(rest, 1681).miles() < us_to_her(rest, 1679).miles() - 1e-12 { return none }

    run = reckoning.run(encounter, 120, choice.vessel, her)
    if right.has(choice.action) {
      if run.miles < 0.25 { return none }
    } else if verdict is :we_give_way and run.miles >= 0.25 and not run.crosses_ahead {
      return none
    }
  }

  ours.map(choice => (choice.vessel, her, right.has(choice.action)))
}

test "what's asked, what she does and what's right all agree with the model" {
  set_time_limit(120s)
  question = sample(each(Situation.all), each(0..60))
  found = Decision.of(question).map(decision => decision.passages.map(passage => {
    (passage.tracks.own, passage.tracks.other, decision.is_right(passage.action))
  }))

  expect found == model(question)
}
