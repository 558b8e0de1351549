import ./progress { Outcome, Record }
import ./questions { Sighting }
import ./reckoning
import ./samples { first_samples, outcome, record, sample }

const missed_once = record(right: 1, missed: 1, owed: 2)

fn all_mastered() -> Progress {
  var progress = Progress {}
  for situation in Situation.all {
    for class in Class.all { progress.add(outcome(situation, class, true)) }
  }

  progress.lone_stern_light = record(right: 1)
  progress
}

fn Progress.set(edit self, sighting: Sighting, to: Record) {
  match sighting {
    :class(class) => @classes[class] = to
    :lone_stern_light => @lone_stern_light = to
  }
}

fn draw(progress: Progress, count: Size) -> List<Question> {
  var rng = random.new(1)
  List.filled_by(count, _ => next_question(progress, edit rng))
}

test "a missed situation comes up far more often, and the rest still come up" {
  var progress = all_mastered()
  progress.add(outcome(:overtaking_under_sail, :ship, false))
  drawn = draw(progress, 440).map(question => Situation.of(question))

  // It should be 5 in 22, and each of the others 1 in 22.
  expect 75 <= drawn.count(situation => situation is :overtaking_under_sail) <= 125
  expect Situation.all.all(situation => drawn.has(situation))
}

test "a situation with a wrong action outstanding still comes up more often after right rounds" {
  var progress = all_mastered()
  progress.add(Outcome { ..outcome(:overtaken, :ship, true), is_action_right: false })
  for _ in 0..5 { progress.add(outcome(:overtaken, :ship, true)) }

  // It should be 3 in 20, and would be 1 in 18 if it were mastered.
  expect 65 <= draw(progress, 600).count(question => Situation.of(question) is :overtaken) <= 115
}

test "lights that were misread come up more often" {
  var progress = all_mastered()
  before = draw(progress, 300).count(question => question.encounter.other.class is :schooner)
  progress.add(outcome(:head_on, :schooner, false))
  after = draw(progress, 300).count(question => question.encounter.other.class is :schooner)
  expect after > before * 4 / 3
}

test "a miss on a lone stern light brings it back half as often again, and the rest still come up" {
  set_time_limit(120s)
  var progress = all_mastered()
  before = draw(progress, 2000).count(question => question.lamps(0) == [:stern])
  progress.lone_stern_light = missed_once
  drawn = draw(progress, 2000)
  expect 2 * drawn.count(question => question.lamps(0) == [:stern]) >= 3 * before
  expect Situation.all.all(situation => drawn.any(question => Situation.of(question) == situation))
  expect Class.all.all(class => drawn.any(question => question.sighting() == :class(class)))
}

test "a miss on a class brings back the lights that tell what she is, and not her stern light" {
  class: Class = each(:motor_boat, :ship, :yacht)
  var progress = all_mastered()
  before = draw(progress, 600).map(question => question.sighting())
  progress.classes[class] = missed_once
  after = draw(progress, 600).map(question => question.sighting())
  expect after.count(seen => seen == :class(class))
    > before.count(seen => seen == :class(class)) * 5 / 4
  expect after.count(seen => seen is :lone_stern_light)
    < before.count(seen => seen is :lone_stern_light) * 3 / 2
}

test "lights that are mastered still come up, however badly the rest go" {
  mastered = each(sightings)
  var progress = Progress {}
  for sighting in sightings { progress.set(sighting, Record { owed: 4 }) }
  progress.set(mastered, record(right: 1))

  // A class comes up at least once in 250 rounds on average. A lone stern light is rarer, since
  // only four situations can begin with one.
  wanted = if mastered is :lone_stern_light { 1 } else { 8 }
  var rng = random.new(1), seen = 0
  for _ in 0..2000 {
    if next_question(progress, edit rng).sighting() == mastered { seen += 1 }
    if seen == wanted { break }
  }

  expect seen == wanted
}

test "a question can be made whatever the record" (progress: Progress, seed: u32) {
  var rng = random.new(seed)
  _ = next_question(progress, edit rng)
}

// A long run of one situation, with fresh progress and again with everything mastered.
fn rounds_of(situation: Situation) -> List<Question> {
  progress = each(Progress {}, all_mastered())
  var rng = random.new(1)
  List.filled_by(600, _ => question_about(situation, progress, edit rng))
}

test "where sail overtakes, a third of the rounds are lost by thinking that power gives way to sail" {
  rounds = rounds_of(each(:overtaking_under_sail, :overtaken_by_sail))
  lost = rounds.count(question => {
    match (question.encounter.own.kind(), question.encounter.other.kind()) {
      (:power, :sailing) => question.ruling.verdict() is not :we_give_way
      (:sailing, :power) => question.ruling.verdict() is not :she_gives_way
      else => false
    }
  })

  expect lost >= 200
}

test "when sail overtakes, the other vessel is often power-driven" {
  ahead = first_samples(:overtaking_under_sail, 141).map(made => made.encounter.other)
  expect 3 * ahead.count(vessel => vessel.kind() is :power) >= 141

  ours = first_samples(:overtaken_by_sail, 149).map(made => made.encounter.own)
  expect 3 * ours.count(vessel => vessel.kind() is :power) >= 149
}

test "every pairing comes up in which the sailing vessel can be the faster" {
  (situation, ours, hers): (Situation, List<Class>, List<Class>) = each(
    (
      :overtaking_under_sail,
      [:yacht],
      [:motor_boat, :yacht, :schooner, :trawler, :longliner, :disabled],
    ),
    (:overtaken_by_sail, [:motor_boat, :yacht, :trawler], [:yacht, :schooner]),
  )

  pairings =
    rounds_of(situation).map(made => (made.encounter.own.class, made.encounter.other.class))
  expect Set.of(pairings) == Set.of(ours.flat_map(own => hers.map(other => (own, other))))
}

test "where a situation has two answers, each is right in 40% to 60% of its rounds" {
  situation = each(Situation.all)
  verdicts = rounds_of(situation).map(question => question.ruling.verdict())
  answers = Set.of(verdicts)
  expect answers.size == if situation is :opposite_tacks | :same_tack { 2 } else { 1 }
  if answers.size == 1 { return }
  for answer in answers {
    expect 240 <= verdicts.count(verdict => verdict == answer) <= 360
  }
}

test "on the same tack, always giving way isn't nearly always right" {
  verdicts = first_samples(:same_tack, 123).map(made => made.ruling.verdict())
  expect 50 <= verdicts.count(verdict => verdict is :we_give_way) <= 73
}

test "an action is asked in a quarter of each risk, at 2:00 or 4:00, and a right one is safe" {
  set_time_limit(120s)
  situation = each(Situation.all)
  if situation.title.starts_with("Clear of") { return }

  var rng = random.new(1), asked = 0, asked_late = 0
  for _ in 0..400 {
    question = question_about(situation, Progress {}, edit rng)
    for at in [120, 240] {
      decision = Decision.of(question, at) else continue
      if at == 120 { asked += 1 } else { asked_late += 1 }
      right = decision.passages.filter(passage => decision.is_right(passage.action))
      expect 0 < right.size < decision.passages.size
      for passage in right {
        run = reckoning.run(question.encounter, at, passage.tracks.own, passage.tracks.other)
        expect run.miles >= 0.25
        if decision.verdict is :we_give_way and decision.seen is :red | :green {
          expect not run.crosses_ahead
        }
      }
    }
  }

  expect asked >= 100 and asked_late >= 100
}

// Within a situation, progress only changes how often each of her lights comes up. So a share that
// holds for each of them holds whatever has been missed.
test "an action is asked in a quarter of each risk, whatever her lights and whenever the verdict" {
  set_time_limit(120s)
  situation = each(Situation.all)
  if situation.title.starts_with("Clear of") { return }

  rounds = rounds_of(situation)
  for sighting in sightings {
    seen = rounds.filter(question => question.sighting() == sighting)
    for at in 120..=240 by 30 {
      expect 4 * seen.count(question => Decision.of(question, at) is not none) >= seen.size
    }
  }
}

test "crossings from starboard still come up that leave no room to act, at 2:00 or only by 4:00" {
  rounds = rounds_of(:crossing_to_starboard)
  for class in [Class.motor_boat, :ship] {
    tight = rounds.filter(question => {
      question.encounter.other.class == class and Decision.of(question, 240) is none
    })

    expect tight.count(question => Decision.of(question, 120) is none) >= 60
    expect tight.count(question => Decision.of(question, 120) is not none) >= 15
  }
}

test "our own vessel is always under command and making way" {
  own = sample(each(Situation.all), each(0..5)).encounter.own
  expect own.kind() is not :not_under_command and own.knots > 0
}

test "in some passes, her lights change as she goes by" {
  passes = first_samples(:clear_of_power, 40)
  expect passes.count(question => question.lamps(0) != question.lamps(last_second)) >= 5
}

test "each class makes every speed in its range, and no other" {
  var seen = Map<Class, Set<Int>>()
  for situation in Situation.all {
    for question in first_samples(situation, 40) {
      for vessel in [question.encounter.own, question.encounter.other] {
        seen.get_or_insert(vessel.class, Set()).add(Int(vessel.knots))
      }
    }
  }

  ranges: List<(Class, Int, Int)> = [
    (:motor_boat, 4, 12),
    (:ship, 9, 15),
    (:yacht, 3, 9),
    (:schooner, 3, 9),
    (:trawler, 2, 5),
    (:longliner, 0, 3),
    (:disabled, 0, 3),
  ]

  expect seen.size == ranges.size
  for (class, slowest, fastest) in ranges {
    expect seen.get(class) == Set.of(List.filled_by(fastest - slowest + 1, step => slowest + step))
  }
}
