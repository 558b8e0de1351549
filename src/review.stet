// The screen after the last answer, which replays the encounter and explains the answers.
import extra/term_ui as ui
import extra/tui { Run }
import ./app { App }
import ./chart { Scene }
import ./controls { is_pressed, line, offer }
import ./decisions { Decision }
import ./explanations
import ./passages { Passage }
import ./questions { Question }
import ./rounds { Grade, Round }
import ./theme
import ./words

const beat = 100ms
const replay_beats = 50

pub fn show(edit app: App, grade: Grade) {
  ui.row(height: :fill, gap: 1, padding: (1, 0), () => {
    if app.round.decision is some(decision) and app.passage() is some(mine) {
      replay_action(app, decision, mine)
      ui.scroll("explanation", () => explanation_with_action(app, grade, decision, mine))
    } else {
      replay(app, "If both hold on", Scene.holding_on(app.round))
      ui.scroll("explanation", () => explanation(app.round, grade))
    }
  })

  if app.replay_beat < replay_beats and ui.every("replay", beat) { app.replay_beat += 1 }
  if is_pressed('r') { app.replay_beat = 0 }
  if grade.outcome.is_action_right == false and is_pressed('a') {
    app.shows_right_action = not app.shows_right_action
    app.replay_beat = 0
  }

  if ui.is_pressed(:enter) { app.next_round() }
}

fn replay(app: App, title: Str, scene: Scene) {
  ui.panel(title, width: :percent(48), border_style: theme.muted, () => {
    part = F64(app.replay_beat) / F64(replay_beats)
    ui.canvas((edit frame) => chart.draw(edit frame, scene, part, app.marks()))
  })
}

fn replay_action(app: App, decision: Decision, mine: Passage) {
  if not app.shows_right_action {
    return replay(app, "Your action: {mine.action.title}", Scene.as_sailed(mine))
  }

  right = decision.passages.last_where(passage => decision.is_right(passage.action))
    else panic("a right action is always on offer")
  replay(app, "Right action: {right.action.title}", Scene.as_sailed(right))
}

fn explanation(round: Round, grade: Grade) {
  ui.label("")
  identity_mark(round.question, grade)
  paragraph(explanations.her_lights(round.question))
  ui.label("")
  verdict_mark(round.question, grade)
  if round.is_too_late_to_act {
    paragraph(explanations.too_late_to_act(round.second))
    ui.label("")
  }

  risk_and_duty(round)
}

// The marks come first, so that all three show on the smallest screen.
fn explanation_with_action(app: App, grade: Grade, decision: Decision, mine: Passage) {
  round = app.round
  identity_mark(round.question, grade)
  verdict_mark(round.question, grade)
  mark(
    grade.outcome.is_action_right == true,
    explanations.right_actions(decision),
    mine.action.title,
  )
  paragraph(explanations.reason_to_act(decision))
  paragraph(explanations.outcome(decision, mine))
  if grade.outcome.is_action_right == false {
    line(
      offer(
        "A",
        if app.shows_right_action { "replay your action" } else { "replay a right action" },
      )
    )
  }

  ui.label("")
  paragraph(explanations.her_lights(round.question))
  ui.label("")
  risk_and_duty(round)
}

fn identity_mark(question: Question, grade: Grade) {
  answer = grade.identification.answer
  truth: Text = match question.identity(0) {
    :unknown => "Her type can't be known"
    :known(kind) if answer is :unknown and grade.outcome.is_identity_right =>
      "Her stern light doesn't tell, but she had shown that she's {kind.title}"
    :known(kind) => "She is {kind.title}"
  }

  mark(grade.outcome.is_identity_right, truth, words.identity(answer))
}

fn verdict_mark(question: Question, grade: Grade) {
  mark(
    grade.outcome.is_verdict_right,
    question.ruling.verdict().title,
    grade.verdict.title.lower_ascii(),
  )
}

fn risk_and_duty(round: Round) {
  paragraph(explanations.risk(round.question, round.last_bearing()))
  ui.label("")
  paragraph(explanations.duty(round.question))
}

// A rule's number stays on the same line as the word.
fn paragraph(text: Str) { ui.text(text.replace("Rule ", "Rule\u{a0}")) }

// This says right or wrong in words, since color alone wouldn't do for everyone.
fn mark(is_right: Bool, truth: Str, answer: Str) {
  if not is_right { ui.text("✗ Wrong. You said: {answer}.", style: theme.accent) }
  prefix = if is_right { "✓ Right. " } else { "→ " }
  ui.styled_text([Run { text: "{prefix}{truth}.", style: theme.strong }])
}
