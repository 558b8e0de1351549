import ./samples { record }
import ./situations { Situation }
import ./trainee

// Plays the round, and gets the verdict wrong if it's in the situation to `fluff`.
fn play(edit app: App, fluff: Situation) {
  app.round.advance(120)
  app.round.take_bearing()
  clues = trainee.clues(app.round.question, 120)
  app.round.identify(trainee.identify(clues.colors))
  is_fluffed = Situation.of(app.round.question) == fluff
  app.give_verdict(if is_fluffed { :no_risk } else { trainee.decide(clues) })
  if app.round.stage is :choosing(_, decision) { app.take_action(decision.right_actions()[0]) }
  app.next_round()
}

test "a situation that keeps being missed comes back more often in the same watch" {
  var app = App.new(Saved {}, 1)
  for _ in 0..300 { play(edit app, :overtaken) }

  // By chance alone it would be 17 of them, and with the others mastered it's about 100.
  missed = app.saved.progress.of_situation(:overtaken).tally.missed
  expect missed >= 60 and app.right_count == 300 - missed
}

test "a watch opens with what was missed on earlier ones more often" {
  var saved = Saved {}
  saved.progress.situations[:overtaken] = record(missed: 2, owed: 4)

  // By chance alone it would be 11 of them, and by its weight it's about 42.
  openings = List.filled_by(200, seed => Situation.of(App.new(saved, seed).round.question))
  expect openings.count(situation => situation is :overtaken) >= 25
}
