import ./samples { sample }

fn ready_round(answer: Identity) -> Round {
  var round = Round.new(sample(:head_on))
  round.identify(answer)
  round.advance(settling_time)
  round.take_bearing()
  round
}

test "a verdict needs an identification, and a bearing taken after two minutes" {
  var round = Round.new(sample(:head_on))
  expect round.next_step() is :identify

  round.identify(:known(:power))
  round.advance(119)
  round.take_bearing()
  expect round.next_step() is :wait and round.grade(:both_turn) is none

  round.advance(1)
  expect round.next_step() is :take_bearing and round.grade(:both_turn) is none

  round.take_bearing()
  expect round.next_step() is :give_verdict and round.bearings == [0, 119, 120]
}

test "the identity and the verdict are graded separately" {
  (answer, is_identity_right) = each((Identity.known(:power), true), (Identity.unknown, false))
  verdict = each(Verdict.all)
  grade = ready_round(answer).grade(verdict) else panic("it's ready")
  expect grade.outcome.is_identity_right == is_identity_right
  expect grade.outcome.is_verdict_right == (verdict is :both_turn)
  expect grade.outcome.situation is :head_on
}

test "the clock stops at four minutes, and a bearing there is logged once" {
  var round = ready_round(:unknown)
  for _ in 0..3 {
    round.advance(last_second)
    round.take_bearing()
  }

  expect round.second == 240 and round.bearings == [0, 120, 240]
}

test "the last identification counts, and is judged by the lights that showed when it was given" {
  var round = Round.new(samples.turning_her_stern())
  round.identify(:unknown)
  round.advance(240)
  round.take_bearing()
  expect round.grade(:no_risk)?.outcome.is_identity_right == false

  round.identify(each(Identity.unknown, Identity.known(:power)))
  expect round.grade(:no_risk)?.outcome.is_identity_right == true

  round.identify(:known(:sailing))
  expect round.grade(:no_risk)?.outcome.is_identity_right == false
}

test "the choice of action is for the time on the clock, which then stays there" {
  var round = ready_round(:known(:power))
  round.advance(85)
  _ = round.give_verdict(:both_turn)
  round.advance(1)
  :choosing(_, decision) = round.stage else panic("it's asked")
  expect round.second == 205
  expect decision.passages.all(passage => passage.tracks.action_second == 205)
}
