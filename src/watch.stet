// The screen for standing watch: the view from the helm, with our own vessel and the questions
// below.
import extra/term_ui as ui
import extra/tui { Key, Run, Style }
import ./app { App }
import ./compass { three_figures }
import ./controls { is_pressed, line, offer }
import ./decisions { Decision }
import ./helm
import ./motion { Encounter }
import ./passages { Passage }
import ./questions { Identity, Second, last_second, settling_time }
import ./rounds { Round }
import ./rules { Verdict }
import ./theme
import ./words

// Until the verdict, each beat is a second at sea.
const beat = 100ms

// A run moves for at most this many beats, and then rests on how it ended. That's well inside its
// ten seconds, in case a slow terminal misses some.
const max_run_beats = 80
const resting_beats = 5

// The seconds at sea in one beat of a run. They're round, so that the clock is easy to follow.
const paces = [2, 5, 10, 15, 30]

table IdentityKey | key: Char | title: Str          | identity: Identity {
  power           | 'p'       | "Power"             | :known(:power)
  sail            | 's'       | "Sail"              | :known(:sailing)
  fishing         | 'f'       | "Fishing"           | :known(:fishing)
  disabled        | 'n'       | "Not under command" | :known(:not_under_command)
  unknown         | 'u'       | "Unknown"           | :unknown
}

table verdict_key(verdict: Verdict) -> Char {
  :we_give_way   => '1'
  :she_gives_way => '2'
  :both_turn     => '3'
  :no_risk       => '4'
}

const action_keys: [(Key, Str); 3] = [(:left, "←"), (:up, "↑"), (:right, "→")]

pub fn show(edit app: App) {
  ui.canvas((edit frame) => helm.draw(edit frame, app.round, app.marks()))
  ui.column(padding: (1, 0), () => {
    own_vessel(app.round.question.encounter)
    bearing_log(app.round)
    identity_choices(edit app.round)
    verdict_choices(edit app)
    ui.label(prompt(app.round), style: theme.strong)
  })

  if is_pressed('b') { app.round.take_bearing() }
  if is_pressed('w') { app.round.advance(60) }
  if app.round.second < last_second and ui.every("sea", beat) { app.round.advance(1) }
}

// The clock is held here, and the first two answers can no longer be changed.
pub fn ask_for_action(edit app: App, given: Verdict, decision: Decision) {
  ui.canvas((edit frame) => helm.draw(edit frame, app.round, app.marks()))
  ui.column(padding: (1, 0), () => {
    own_vessel(app.round.question.encounter)
    bearing_log(app.round)
    true_verdict(decision.verdict, given == decision.verdict)
    action_choices(edit app, decision)
    ui.label(action_prompt(app.round, decision), style: theme.strong)
  })
}

pub fn show_run(edit app: App, passage: Passage, beats: Size) {
  seconds = passage.end_second - passage.tracks.action_second
  pace = run_pace(seconds)
  second = passage.tracks.action_second + min(beats * pace, seconds)
  meeting = passage.tracks.meeting(second)
  ui.canvas((edit frame) => helm.draw_run(edit frame, passage, second, app.marks()))
  ui.column(padding: (1, 0), () => {
    own_vessel(passage.tracks.after())
    report(
      "Bearing",
      "{three_figures(meeting.bearing)}   {words.whereabouts(meeting.relative_bearing())}",
    )
    report("Range", "{passage.tracks.range(second).to_fixed(2)} miles")
    report("Action", words.choice(passage))
    has_collided = passage.is_collision() and second == passage.end_second
    remark = if has_collided { "Collision!" } else { "Watch her lights." }
    ui.label(words.minutes_and_seconds(second).pad_end(9) + remark, style: theme.strong)
  })

  if ui.every("run", beat) {
    is_over = beats + 1 >= seconds.ceil_div(pace) + resting_beats
    if is_over { app.round.end_run() } else { app.round.next_beat() }
  }

  // The review has no use for this key, so pressing it twice or too late loses nothing.
  if ui.is_pressed(:char(' ')) { app.round.end_run() }
}

// Returns the slowest pace at which a run of this many seconds fits.
fn run_pace(seconds: Int) -> Int {
  paces.first_where(pace => seconds <= pace * max_run_beats) else panic("a run ends by 32:00")
}

fn report(title: Str, text: Str) { line(heading(title) + [Run { text }]) }

fn heading(title: Str) -> List<Run> { [Run { text: title.pad_end(9), style: theme.muted }] }

fn own_vessel(encounter: Encounter) {
  kind = Run { text: encounter.own.kind().title.upper_ascii(), style: theme.strong }
  line(heading("We are") + [kind, Run { text: ", {words.own_vessel(encounter)}" }])
}

fn bearing_log(round: Round) {
  shown = round.shown_bearings()
  latest = round.question.meeting(round.last_bearing())
  place = Run { text: words.whereabouts(latest.relative_bearing()) }
  line(heading("Bearings") + shown.flat_map(second => bearing_entry(round, second)) + [place])
}

fn bearing_entry(round: Round, second: Second) -> List<Run> {
  bearing = three_figures(round.question.meeting(second).bearing)
  [
    Run { text: "{words.minutes_and_seconds(second)} ", style: theme.muted },
    Run { text: "{bearing}   ", style: theme.strong },
  ]
}

fn identity_choices(edit round: Round) {
  var runs = heading("She is")
  for choice in IdentityKey.all {
    if is_pressed(choice.key) { round.identify(choice.identity) }
    is_chosen = round.identification?.answer == choice.identity
    style = if is_chosen { Style { ..theme.accent, reverse: true } } else { theme.plain }
    runs += offer("{choice.key.upper_ascii()}", choice.title, style)
  }

  line(runs)
}

fn verdict_choices(edit app: App) {
  var runs = heading("Verdict")
  style = if app.round.next_step() is :give_verdict { theme.plain } else { theme.faint }
  for verdict in Verdict.all {
    if ui.is_pressed(:char(verdict_key(verdict))) { app.give_verdict(verdict) }
    runs += offer("{verdict_key(verdict)}", verdict.title, style)
  }

  line(runs)
}

fn prompt(round: Round) -> Text {
  is_closing = F64(round.second) < round.question.approach.second
  task: Text = match round.next_step() {
    :identify => "Lights, and {if is_closing { "closing" } else { "opening" }}. What is she?"
    :wait =>
      "Watch her until {words.minutes_and_seconds(settling_time)}, then take another bearing."
    :take_bearing => "Press B for a bearing. Has it changed?"
    :give_verdict => "What's your verdict?"
  }

  note = if round.second == last_second { " The clock is held for you." } else { "" }
  words.minutes_and_seconds(round.second).pad_end(9) + task + note
}

fn true_verdict(verdict: Verdict, was_given: Bool) {
  remark = if was_given { ", as you said." } else { ", which isn't what you said." }
  line(
    heading("Verdict") + [Run { text: verdict.title, style: theme.strong }, Run { text: remark }]
  )
}

fn action_choices(edit app: App, decision: Decision) {
  var runs = heading("Action")
  for index, passage in decision.passages {
    (key, arrow) = action_keys[index]
    if ui.is_pressed(key) { app.take_action(passage.action) }
    runs += offer(arrow, words.choice(passage))
  }

  line(runs)
}

fn action_prompt(round: Round, decision: Decision) -> Text {
  could_cross = decision.verdict is :we_give_way and decision.seen is :red | :green
  caution = if could_cross { " Don't cross ahead of her." } else { "" }
  words.minutes_and_seconds(round.second).pad_end(9)
    + "What do you do?{caution} The clock is held for you."
}
