// The screen after a verdict, which marks the answers and explains them.
import extra/term_ui as ui
import extra/tui { Run }
import ./app { App }
import ./explanations
import ./rounds { Grade, Round }
import ./theme
import ./words

pub fn show(edit app: App, grade: Grade) {
  ui.row(height: :fill, padding: (1, 0), () => {
    ui.scroll("explanation", () => explanation(app.round, grade))
  })

  if ui.is_pressed(:enter) { app.next_round() }
}

fn explanation(round: Round, grade: Grade) {
  question = round.question
  answer = grade.identification.answer
  identity = if grade.outcome.is_identity_right { answer } else { question.identity(0) }
  mark(grade.outcome.is_identity_right, "She is {words.identity(identity)}", words.identity(answer))
  ui.text(explanations.her_lights(question))
  ui.label("")
  mark(
    grade.outcome.is_verdict_right,
    question.ruling.verdict().title,
    grade.verdict.title.lower_ascii(),
  )
  ui.text(explanations.risk(question, round.bearings[round.bearings.size - 1]))
  ui.label("")
  ui.text(explanations.duty(question))
}

// This says right or wrong in words, since color alone wouldn't do for everyone.
fn mark(is_right: Bool, truth: Str, answer: Str) {
  if not is_right { ui.text("✗ Wrong. You said: {answer}.", style: theme.accent) }
  prefix = if is_right { "✓ Right. " } else { "→ " }
  ui.styled_text([Run { text: "{prefix}{truth}.", style: theme.strong }])
}
