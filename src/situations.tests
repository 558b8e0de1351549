import ./lights { Lamp }
import ./questions { last_second }
import ./reckoning { degrees, her_to_us, us_to_her }
import ./samples { first_samples, sample }
import ./trainee

// Rule 21 by vectors, with none of the program's angles. Returns none within 0.1° of an arc's end.
fn should_show(encounter: Encounter, lamp: Lamp, second: Int) -> Bool? {
  to_us = encounter.own_position(F64(second)).minus(encounter.other_position(F64(second)))
  bow = Vector.toward(encounter.other.heading, 1.0)
  ahead = to_us.dot(bow) / to_us.length()
  abeam = (to_us.east * bow.north - to_us.north * bow.east) / to_us.length()
  (sin_22_5, sin_2) = (0.38268, 0.0349)
  if ahead.is_near(-sin_22_5, 0.002) or abeam.abs().is_near(sin_2, 0.002) { return none }

  is_astern = ahead < -sin_22_5
  lights.is_lit(encounter.other, lamp) and match lamp {
    :masthead | :aft_masthead => not is_astern
    :starboard => not is_astern and abeam > -sin_2
    :port => not is_astern and abeam < sin_2
    :stern => is_astern
    else => true
  }
}

test "the lights at every second are those that the positions give" {
  question = sample(each(Situation.all), each(0..5))
  for second in 0..=last_second {
    lamps = question.lamps(second)
    for lamp in Lamp.all {
      expect lamps.has(lamp) == (should_show(question.encounter, lamp, second) else continue)
    }
  }
}

test "there's a risk just when the vessels, sailed on for half an hour, all but touch" {
  question = sample(each(Situation.all), each(5..10))
  nearest =
    List.filled_by(1800, second => question.encounter.range(second)).min() else panic("empty")
  expect question.encounter.range(1) < question.encounter.range(0)
  expect if question.ruling is :no_risk { nearest >= 0.5 } else { nearest < 0.035 }
}

test "bearings, ranges and the closest approach agree with dead reckoning" {
  question = sample(each(Situation.all), each(0..5))
  encounter = question.encounter
  for second in 0..=last_second by 20 {
    meeting = question.meeting(second)
    to_her = us_to_her(encounter, second)
    expect to_her.points_at(degrees(meeting.bearing), 0.051)
    expect to_her.points_at(F64(encounter.own.heading + meeting.relative_bearing()) / 10.0, 0.051)
    expect her_to_us(encounter, second)
      .points_at(F64(encounter.other.heading + meeting.aspect()) / 10.0, 0.051)
    expect encounter.range(second).is_near(to_her.miles(), 1e-9)
  }

  // At 27 knots, they close by less than 0.004 miles in half a second.
  (miles, second) = reckoning.nearest_pass(encounter)
  expect question.approach.miles.is_near(miles, 0.004)
  expect question.approach.second.is_near(F64(second), 0.501)
}

test "each situation's title is true of its questions" {
  situation = each(Situation.all)
  question = sample(situation, each(0..5))
  (own, other) = (question.encounter.own.kind(), question.encounter.other.kind())
  off_our_bow = us_to_her(question.encounter, 0).off_the_bow(question.encounter.own)
  off_her_bow = her_to_us(question.encounter, 0).off_the_bow(question.encounter.other)
  are_under_power = own is :power and other is :power
  are_under_sail = own is :sailing and other is :sailing
  is_same_tack = reckoning.tack(question.encounter.own, question.encounter.wind)
    == reckoning.tack(question.encounter.other, question.encounter.wind)
  expect (question.ruling is :no_risk) == situation.title.starts_with("Clear of")
  expect match situation.title {
    "Head-on under power" => are_under_power and off_our_bow.abs() < 2.1
    "Crossing, she's to starboard" => are_under_power and 14.9 < off_our_bow < 112.5
    "Crossing, she's to port" => are_under_power and -112.5 < off_our_bow < -14.9
    "Overtaking under engine" => off_her_bow.abs() > 112.5 and own is not :sailing
    "Overtaking under sail" => off_her_bow.abs() > 112.5 and own is :sailing
    "Being overtaken" => off_our_bow.abs() > 112.5 and other is not :sailing
    "Being overtaken by sail" => off_our_bow.abs() > 112.5 and other is :sailing
    "Under power, meeting sail" => own is :power and other is :sailing
    "Under sail, meeting power" => own is :sailing and other is :power
    "Being met while fishing" => own is :fishing and other is :power | :sailing
    "Sailing, opposite tacks" => are_under_sail and not is_same_tack
    "Sailing, same tack" => are_under_sail and is_same_tack
    "Clear of power" => other is :power
    "Clear of sail" => other is :sailing
    "Meeting a vessel fishing" | "Clear of a vessel fishing" => other is :fishing
    "Meeting not under command" | "Clear of not under command" => other is :not_under_command
    else => false
  }
}

test "our own vessel is always under command and making way" {
  own = sample(each(Situation.all), each(0..5)).encounter.own
  expect own.kind() is not :not_under_command and own.knots > 0
}

test "the model trainee answers the questions that are really made" {
  question = sample(each(Situation.all), each(10..15))
  expect trainee.decide(trainee.clues(question, last_second)) == question.ruling.verdict()
}

test "both answers come up for each rule between sailing vessels" {
  situation: Situation = each(:opposite_tacks, :same_tack)
  verdicts = first_samples(situation, 12).map(made => made.ruling.verdict())
  expect verdicts.has(:we_give_way) and verdicts.has(:she_gives_way)
}

test "in some passes, her lights change as she goes by" {
  passes = first_samples(:clear_of_power, 40)
  expect passes.count(question => question.lamps(0) != question.lamps(last_second)) >= 5
}

test "when sail overtakes, the other vessel is often power-driven" {
  ahead = first_samples(:overtaking_under_sail, 141).map(made => made.encounter.other)
  expect 3 * ahead.count(vessel => vessel.kind() is :power) >= 141

  ours = first_samples(:overtaken_by_sail, 149).map(made => made.encounter.own)
  expect 3 * ours.count(vessel => vessel.kind() is :power) >= 149
}

test "on the same tack, always giving way isn't nearly always right" {
  verdicts = first_samples(:same_tack, 123).map(made => made.ruling.verdict())
  expect 50 <= verdicts.count(verdict => verdict is :we_give_way) <= 73
}

test "each class makes every speed in its range, and no other" {
  var seen = Map<Class, Set<Int>>()
  for situation in Situation.all {
    for question in first_samples(situation, 40) {
      for vessel in [question.encounter.own, question.encounter.other] {
        seen.get_or_insert(vessel.class, Set()).add(Int(vessel.knots))
      }
    }
  }

  ranges: List<(Class, Int, Int)> = [
    (:motor_boat, 4, 12),
    (:ship, 9, 15),
    (:yacht, 3, 9),
    (:schooner, 3, 9),
    (:trawler, 2, 5),
    (:longliner, 0, 3),
    (:disabled, 0, 3),
  ]

  expect seen.size == ranges.size
  for (class, slowest, fastest) in ranges {
    expect seen.get(class) == Set.of(List.filled_by(fastest - slowest + 1, step => slowest + step))
  }
}
