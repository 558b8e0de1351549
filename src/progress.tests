import ./samples { outcome, record }

test "two right answers live down a miss" {
  missed = Record {}.after(false)
  expect Record {}.base_weight() == 2 and missed.base_weight() == 5
  expect missed.after(true).base_weight() == 3 and missed.after(true).after(true).base_weight() == 1
}

test "an answer still counts when the file holds the largest count" {
  full = record(right: 1 << 56, missed: 1 << 56, owed: 1)
  expect full.after(true) == Record { ..full, owed: 0 }
  expect full.after(false) == Record { ..full, owed: 3 }
}

test "a wrong verdict doesn't count against her lights, and either miss counts against the situation" {
  var progress = Progress {}
  progress.add(Outcome { ..outcome(:head_on, :ship, true), is_verdict_right: false })
  progress.add(Outcome { ..outcome(:head_on, :ship, true), is_identity_right: false })
  expect progress.of_situation(:head_on) == record(missed: 2, owed: 4)
  expect progress.of_sighting(:class(:ship)) == record(right: 1, missed: 1, owed: 2)
}

test "a wrong action counts against the situation and under Actions, but not against her lights" {
  var progress = Progress {}
  progress.add(outcome(:head_on, :ship, true))
  expect progress.actions == Tally {}

  for is_action_right in [true, false] {
    progress.add(Outcome { ..outcome(:head_on, :ship, true), is_action_right })
  }

  expect progress.actions == Tally { right: 1, missed: 1 }
  expect progress.of_situation(:head_on) == record(right: 2, missed: 1, owed: 2)
  expect progress.of_sighting(:class(:ship)) == record(right: 3)
}
