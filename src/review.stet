// The screen after the last answer, which replays the encounter and explains the answers.
import extra/term_ui as ui
import extra/tui { Run }
import ./app { App }
import ./chart { Scene }
import ./controls { is_pressed, line, offer }
import ./explanations
import ./questions { Question }
import ./rounds { Ending, Grade, Maneuver, Round }
import ./theme
import ./words

const beat = 100ms
const replay_beats = 50

pub fn show(edit app: App, grade: Grade, ending: Ending, beats: Size) {
  ui.row(height: :fill, gap: 1, padding: (1, 0), () => {
    replay(app, ending, beats)
    ui.scroll("explanation", () => match ending {
      :no_action => explanation(app.round, grade, is_too_late: false)
      :too_late_to_act => explanation(app.round, grade, is_too_late: true)
      :acted(maneuver, shows_right_action) =>
        explanation_with_action(app.round, grade, maneuver, shows_right_action)
    })
  })

  if beats < replay_beats and ui.every("replay", beat) { app.round.next_beat() }
  if is_pressed('r') { app.round.restart_replay() }
  if grade.outcome.is_action_right == false and is_pressed('a') { app.round.switch_replay() }
  if ui.is_pressed(:enter) { app.next_round() }
}

fn replay(app: App, ending: Ending, beats: Size) {
  (title, scene) = titled_scene(app.round, ending)
  ui.panel(title, width: :percent(48), border_style: theme.muted, () => {
    part = F64(beats) / F64(replay_beats)
    ui.canvas((edit frame) => chart.draw(edit frame, scene, part, app.marks()))
  })
}

fn titled_scene(round: Round, ending: Ending) -> (Text, Scene) {
  :acted(maneuver, shows_right_action) =
    ending else return ("If both hold on", Scene.holding_on(round))

  (decision, mine) = (maneuver.decision, maneuver.passage)
  if not shows_right_action {
    return ("Your action: {mine.action.title}", Scene.as_sailed(mine))
  }

  right = decision.passages.last_where(passage => decision.is_right(passage.action))
    else panic("a right action is always on offer")
  ("Right action: {right.action.title}", Scene.as_sailed(right))
}

fn explanation(round: Round, grade: Grade, is_too_late: Bool) {
  ui.label("")
  identity_mark(round.question, grade)
  paragraph(explanations.her_lights(round.question))
  ui.label("")
  verdict_mark(round.question, grade)
  if is_too_late {
    paragraph(explanations.too_late_to_act(round.second))
    ui.label("")
  }

  risk_and_duty(round)
}

// The marks come first, so that all three show on the smallest screen.
fn explanation_with_action(
  round: Round,
  grade: Grade,
  maneuver: Maneuver,
  shows_right_action: Bool,
) {
  (decision, mine) = (maneuver.decision, maneuver.passage)
  identity_mark(round.question, grade)
  verdict_mark(round.question, grade)
  mark(
    grade.outcome.is_action_right == true,
    explanations.right_actions(decision),
    mine.action.title,
  )
  paragraph(explanations.reason_to_act(decision))
  paragraph(explanations.what_came_of(decision, mine))
  if grade.outcome.is_action_right == false {
    line(
      offer("A", if shows_right_action { "replay your action" } else { "replay a right action" })
    )
  }

  ui.label("")
  paragraph(explanations.her_lights(round.question))
  ui.label("")
  risk_and_duty(round)
}

fn identity_mark(question: Question, grade: Grade) {
  answer = grade.identification.answer
  truth: Text = match question.identity(0) {
    :unknown => "Her type can't be known"
    :known(kind) if answer is :unknown and grade.outcome.is_identity_right =>
      "Her stern light doesn't tell, but she had shown that she's {kind.title}"
    :known(kind) => "She is {kind.title}"
  }

  mark(grade.outcome.is_identity_right, truth, words.identity(answer))
}

fn verdict_mark(question: Question, grade: Grade) {
  mark(
    grade.outcome.is_verdict_right,
    question.ruling.verdict().title,
    grade.verdict.title.lower_ascii(),
  )
}

fn risk_and_duty(round: Round) {
  paragraph(explanations.risk(round.question, round.last_bearing()))
  ui.label("")
  paragraph(explanations.duty(round.question))
}

// A rule's number stays on the same line as the word.
fn paragraph(text: Str) { ui.text(text.replace("Rule ", "Rule\u{a0}")) }

// This says right or wrong in words, since color alone wouldn't do for everyone.
fn mark(is_right: Bool, truth: Str, answer: Str) {
  if not is_right { ui.text("✗ Wrong. You said: {answer}.", style: theme.accent) }
  prefix = if is_right { "✓ Right. " } else { "→ " }
  ui.styled_text([Run { text: "{prefix}{truth}.", style: theme.strong }])
}
