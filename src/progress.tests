fn outcome(situation: Situation, class: Class, is_right: Bool) -> Outcome {
  Outcome {
    situation,
    sighting: :class(class),
    is_identity_right: is_right,
    is_verdict_right: is_right,
  }
}

fn all_mastered() -> Progress {
  var progress = Progress {}
  for situation in Situation.all {
    for class in Class.all { progress.add(outcome(situation, class, true)) }
  }

  progress
}

fn draw(progress: Progress, count: Size) -> List<Question> {
  var rng = random.new(1)
  List.filled_by(count, _ => progress.next_question(edit rng))
}

test "two right answers live down a miss" {
  missed = Record {}.after(false)
  expect Record {}.weight() == 2 and missed.weight() == 5
  expect missed.after(true).weight() == 3 and missed.after(true).after(true).weight() == 1
}

test "an answer still counts when the file holds the largest count" {
  full = Record { right: 1 << 56, missed: 1 << 56, owed: 1 }
  expect full.after(true) == Record { ..full, owed: 0 }
  expect full.after(false) == Record { ..full, owed: 3 }
}

test "a wrong verdict doesn't count against her lights, and either miss counts against the situation" {
  var progress = Progress {}
  progress.add(Outcome { ..outcome(:head_on, :ship, true), is_verdict_right: false })
  progress.add(Outcome { ..outcome(:head_on, :ship, true), is_identity_right: false })
  expect progress.of_situation(:head_on) == Record { missed: 2, owed: 4 }
  expect progress.of_class(:ship) == Record { right: 1, missed: 1, owed: 2 }
}

test "a missed situation comes up far more often, and the rest still come up" {
  var progress = all_mastered()
  progress.add(outcome(:overtaking_under_sail, :ship, false))
  drawn = draw(progress, 440).map(question => Situation.of(question))

  // It should be 5 in 22, and each of the others 1 in 22.
  expect 75 <= drawn.count(situation => situation is :overtaking_under_sail) <= 125
  expect Situation.all.all(situation => drawn.has(situation))
}

test "lights that were misread come up more often" {
  var progress = all_mastered()
  before = draw(progress, 300).count(question => question.encounter.other.class is :schooner)
  progress.add(outcome(:head_on, :schooner, false))
  after = draw(progress, 300).count(question => question.encounter.other.class is :schooner)
  expect after > before * 4 / 3
}

test "lights that are mastered still come up, however badly the rest go" {
  mastered = each(Class.all)
  var progress = Progress {}
  for class in Class.all {
    progress.classes[class] = if class == mastered {
      Record { right: 1 }
    } else {
      Record { owed: 4 }
    }
  }

  expect draw(progress, 250).any(question => question.encounter.other.class == mastered)
}

test "a question can be made whatever the record" (progress: Progress, seed: u32) {
  var rng = random.new(seed)
  _ = progress.next_question(edit rng)
}
