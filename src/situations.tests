import ./lights { Lamp }
import ./questions { last_second }
import ./samples { sample }
import ./trainee

// Rule 21 by vectors, with none of the program's angles. Returns none within 0.1° of an arc's end.
fn should_show(encounter: Encounter, lamp: Lamp, second: Int) -> Bool? {
  to_us = encounter.own_position(F64(second)).minus(encounter.other_position(F64(second)))
  bow = Vector.toward(encounter.other.heading, 1.0)
  ahead = to_us.dot(bow) / to_us.length()
  abeam = (to_us.east * bow.north - to_us.north * bow.east) / to_us.length()
  (sin_22_5, sin_2) = (0.38268, 0.0349)
  if ahead.is_near(-sin_22_5, 0.002) or abeam.abs().is_near(sin_2, 0.002) { return none }

  is_astern = ahead < -sin_22_5
  lights.is_lit(encounter.other, lamp) and match lamp {
    :masthead | :aft_masthead => not is_astern
    :starboard => not is_astern and abeam > -sin_2
    :port => not is_astern and abeam < sin_2
    :stern => is_astern
    else => true
  }
}

test "the lights at every second are those that the positions give" {
  question = sample(each(Situation.all), each(0..5))
  for second in 0..=last_second {
    lamps = question.lamps(second)
    for lamp in Lamp.all {
      expect lamps.has(lamp) == (should_show(question.encounter, lamp, second) else continue)
    }
  }
}

test "there's a risk just when the vessels, sailed on for half an hour, all but touch" {
  question = sample(each(Situation.all), each(5..10))
  nearest =
    List.filled_by(1800, second => question.encounter.range(second)).min() else panic("empty")
  expect question.encounter.range(1) < question.encounter.range(0)
  expect if question.ruling is :no_risk { nearest >= 0.5 } else { nearest < 0.035 }
}

test "the model trainee answers the questions that are really made" {
  question = sample(each(Situation.all), each(10..15))
  expect trainee.decide(trainee.clues(question, last_second)) == question.ruling.verdict()
}

test "both answers come up for each rule between sailing vessels" {
  situation: Situation = each(:opposite_tacks, :same_tack)
  verdicts = List.filled_by(12, seed => sample(situation, seed).ruling.verdict())
  expect verdicts.has(:we_give_way) and verdicts.has(:she_gives_way)
}

test "in some passes, her lights change as she goes by" {
  passes = List.filled_by(40, seed => sample(:clear_of_power, seed))
  expect passes.count(question => question.lamps(0) != question.lamps(last_second)) >= 5
}
