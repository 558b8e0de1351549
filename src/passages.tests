import ./questions { Question }
import ./reckoning
import ./samples { from_starboard, meet, sample, vessel }
import ./situations { Situation }

fn sail(
  question: Question,
  action: Action,
  her_action: Action = :hold_on,
  at: ActionSecond = 120,
) -> Passage {
  Passage.of(question.encounter, at, action, her_action) else panic("they're nearest by 30:00")
}

test "as we pass astern of her, her red light gives way to her stern light" {
  passage = sail(from_starboard(), :starboard)
  expect passage.lamps(380) == [:masthead, :port] and passage.lamps(390) == [:stern]
  expect not passage.crosses_ahead() and not passage.is_collision()
  expect passage.approach.second.is_near(367.0, 0.5) and passage.end_second == 367 + 120
}

test "as we cross ahead of her, we see both sidelights and then her green" {
  passage = sail(from_starboard(), :port)
  expect passage.lamps(900) == [:masthead, :starboard, :port]
  expect passage.lamps(960) == [:masthead, :starboard] and passage.crosses_ahead()
}

test "her lights change at the second that she turns" {
  at: ActionSecond = each(120, 121, 205, 240)
  passage = sail(samples.from_port(), :hold_on, :starboard, at)
  for second in 0..at { expect passage.lamps(second) == [:masthead, :starboard] }
  expect passage.lamps(at) == [:masthead, :port]
}

test "a collision ends the run as the vessels come within 0.03 miles" {
  passage = sail(from_starboard(), :hold_on)
  expect passage.is_collision() and passage.end_second == 500
  expect passage.tracks.range(499) > 0.03 >= passage.tracks.range(500)
}

test "a graze between two whole seconds is a collision too" {
  start = Vector { east: 0.02999, north: 1.6017 }
  encounter = Encounter { own: vessel(0, 6), other: vessel(180, 6), wind: 0, start }
  passage = Passage.of(encounter, 120, :hold_on, :hold_on) else panic("they meet at 8:00")
  expect passage.tracks.range(each(480, 481)) > 0.03
  expect passage.is_collision() and passage.end_second == 481
}

test "the run ends early if she's 2 miles off" {
  // She's 1.743 miles off at 2:00, and then draws away at 9 knots.
  passage = sail(meet(vessel(0, 15), 0, 1.943, vessel(0, 9)), :stop)
  expect passage.end_second == 222
  expect passage.tracks.range(222) <= 2.0 < passage.tracks.range(223)
}

test "vessels that get no nearer are nearest as we act" {
  (at, miles): (ActionSecond, F64) = each((120, 0.8), (180, 0.7), (240, 0.6))
  adrift = meet(vessel(0, 6, :yacht), 0, 1.0, vessel(90, 0, :disabled), 90)
  passage = sail(adrift, :stop, at: at)
  expect passage.approach.second == F64(at) and passage.approach.miles.is_near(miles, 1e-9)
  expect passage.end_second == at + 120 and not passage.crosses_ahead()
}

test "any run agrees with dead reckoning" (
  seed: u32,
  at: ActionSecond,
  action: Action,
  her_action: Action,
) {
  encounter = sample(each(Situation.all), seed).encounter
  other = her_action.taken_by(encounter.other)
  run = reckoning.run(encounter, at, action.taken_by(encounter.own), other)
  passage = Passage.of(encounter, at, action, her_action) else {
    expect run.nearest_second >= 1800 or run.miles <= 0.03
    return
  }

  // Reckoning by whole seconds can miss a graze.
  if passage.is_collision() and 0.03 < run.miles < 0.0303 { return }
  expect passage.is_collision() == (run.miles <= 0.03)
  expect passage.is_collision() or passage.approach.miles.is_near(run.miles, 0.0003)
  expect 0 <= passage.end_second - run.end_second <= 1

  // If we start or end right on her course, rounding decides whether we cross it.
  is_on_her_course =
    [at, passage.end_second].any(second => { passage.tracks.meeting(second).aspect().abs() <= 3 })

  expect is_on_her_course or passage.crosses_ahead() == run.crosses_ahead
}
