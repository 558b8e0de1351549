import ./lights { Lamp }
import ./motion { Encounter, Vector }
import ./questions { last_second }
import ./reckoning { degrees, her_to_us, us_to_her }
import ./samples { sample }
import ./trainee

// Rule 21 by vectors, with none of the program's angles. Returns none within 0.1° of an arc's end.
fn should_show(encounter: Encounter, lamp: Lamp, second: Int) -> Bool? {
  to_us = encounter.own_position(F64(second)).minus(encounter.other_position(F64(second)))
  bow = Vector.toward(encounter.other.heading, 1.0)
  ahead = to_us.dot(bow) / to_us.length()
  abeam = (to_us.east * bow.north - to_us.north * bow.east) / to_us.length()
  (sin_22_5, sin_2) = (0.38268, 0.0349)
  if ahead.is_near(-sin_22_5, 0.002) or abeam.abs().is_near(sin_2, 0.002) { return none }

  is_astern = ahead < -sin_22_5
  lights.is_lit(encounter.other, lamp) and match lamp {
    :masthead | :aft_masthead => not is_astern
    :starboard => not is_astern and abeam > -sin_2
    :port => not is_astern and abeam < sin_2
    :stern => is_astern
    else => true
  }
}

test "the lights at every second are those that the positions give" {
  question = sample(each(Situation.all), each(0..5))
  for second in 0..=last_second {
    lamps = question.lamps(second)
    for lamp in Lamp.all {
      expect lamps.has(lamp) == (should_show(question.encounter, lamp, second) else continue)
    }
  }
}

test "there's a risk just when the vessels, sailed on for half an hour, all but touch" {
  question = sample(each(Situation.all), each(5..10))
  nearest =
    List.filled_by(1800, second => question.encounter.range(second)).min() else panic("empty")
  expect question.encounter.range(1) < question.encounter.range(0)
  expect if question.ruling is :no_risk { nearest >= 0.5 } else { nearest < 0.035 }
}

test "bearings, ranges and the closest approach agree with dead reckoning" {
  question = sample(each(Situation.all), each(0..5))
  encounter = question.encounter
  for second in 0..=last_second by 20 {
    meeting = question.meeting(second)
    to_her = us_to_her(encounter, second)
    expect to_her.points_at(degrees(meeting.bearing), 0.051)
    expect to_her.points_at(F64(encounter.own.heading + meeting.relative_bearing()) / 10.0, 0.051)
    expect her_to_us(encounter, second)
      .points_at(F64(encounter.other.heading + meeting.aspect()) / 10.0, 0.051)
    expect encounter.range(second).is_near(to_her.miles(), 1e-9)
  }

  // At 27 knots, they close by less than 0.004 miles in half a second.
  (miles, second) = reckoning.nearest_pass(encounter)
  expect question.approach.miles.is_near(miles, 0.004)
  expect question.approach.second.is_near(F64(second), 0.501)
}

test "each situation's title is true of its questions" {
  situation = each(Situation.all)
  question = sample(situation, each(0..5))
  (own, other) = (question.encounter.own.kind(), question.encounter.other.kind())
  off_our_bow = us_to_her(question.encounter, 0).off_the_bow(question.encounter.own)
  off_her_bow = her_to_us(question.encounter, 0).off_the_bow(question.encounter.other)
  are_under_power = own is :power and other is :power
  are_under_sail = own is :sailing and other is :sailing
  is_same_tack = reckoning.tack(question.encounter.own, question.encounter.wind)
    == reckoning.tack(question.encounter.other, question.encounter.wind)
  expect (question.ruling is :no_risk) == situation.title.starts_with("Clear of")
  expect match situation.title {
    "Head-on under power" => are_under_power and off_our_bow.abs() < 2.1
    "Crossing, she's to starboard" => are_under_power and 14.9 < off_our_bow < 112.5
    "Crossing, she's to port" => are_under_power and -112.5 < off_our_bow < -14.9
    "Overtaking under engine" => off_her_bow.abs() > 112.5 and own is not :sailing
    "Overtaking under sail" => off_her_bow.abs() > 112.5 and own is :sailing
    "Being overtaken" => off_our_bow.abs() > 112.5 and other is not :sailing
    "Being overtaken by sail" => off_our_bow.abs() > 112.5 and other is :sailing
    "Under power, meeting sail" => own is :power and other is :sailing
    "Under sail, meeting power" => own is :sailing and other is :power
    "Being met while fishing" => own is :fishing and other is :power | :sailing
    "Sailing, opposite tacks" => are_under_sail and not is_same_tack
    "Sailing, same tack" => are_under_sail and is_same_tack
    "Clear of power" => other is :power
    "Clear of sail" => other is :sailing
    "Meeting a vessel fishing" | "Clear of a vessel fishing" => other is :fishing
    "Meeting not under command" | "Clear of not under command" => other is :not_under_command
    else => false
  }
}

test "the model trainee answers the questions that are really made" {
  question = sample(each(Situation.all), each(10..15))
  expect trainee.decide(trainee.clues(question, last_second)) == question.ruling.verdict()
}
