// Runs the whole view with no terminal, for other tests to use.
import json
import extra/term_ui as ui
import extra/tui { Frame }
import ./app { App }
import ./questions { Question }
import ./rounds { Round }
import ./storage { Saved }
import ./view

// The keys for the three actions on offer.
pub const left = "\x1b[D"
pub const up = "\x1b[A"
pub const right = "\x1b[C"
pub const arrow_keys = [left, up, right]

pub const scroll_to_end = "\x1b[B".repeat(20)

pub data Bridge { app: App, session: ui.Session }

pub fn Bridge.at_welcome(take app: App, size: (Int, Int) = (80, 20)) -> Bridge {
  Bridge { app, session: ui.Session.new(size) }
}

// Goes past the welcome.
pub fn Bridge.new(
  seed: Int = 0,
  size: (Int, Int) = (80, 24),
  take saved: Saved = Saved {},
) -> Bridge {
  var bridge = Bridge.at_welcome(App.new(saved, seed), size)
  _ = bridge.press("\r")
  bridge
}

pub fn Bridge.asking(take question: Question, size: (Int, Int) = (80, 20)) -> Bridge {
  var bridge = Bridge.new(0, size)
  bridge.ask(question)
  bridge
}

// Starts a round with this question, in place of the round that's on the screen.
pub fn Bridge.ask(edit self, take question: Question) { @app.round = Round.new(question) }

// Quits, and starts again from what would be in the file.
pub fn Bridge.restart(edit self, seed: Int = 0) {
  @app.end_watch()
  @app = App.new(json.decode_saved<Saved>(json.encode(@app.saved)), seed)
  _ = @press("\r")
}

pub fn Bridge.render(edit self) -> Frame {
  @session.render((edit provider) => with ui.View = edit provider { view.show(edit @app) })
}

// Returns the text on the screen after these keys.
pub fn Bridge.press(edit self, keys: Str) -> Text {
  @session.send_keys(keys, uses_alt: false)
  @render().text()
}

// Presses these keys, and then takes a right action if one is asked for, and skips its run. Returns
// the review.
pub fn Bridge.answer(edit self, keys: Str) -> Text {
  screen = @press(keys)
  :choosing(_, decision) = @app.round.stage else return screen
  index = decision.passages.find_where(passage => decision.is_right(passage.action))
  @press(arrow_keys[index else panic("one is right")] + " ")
}

pub fn Bridge.wait(edit self, tenths: Int) {
  for _ in 0..tenths {
    @session.advance(100ms)
    _ = @render()
  }
}

// Looks up the score on this line of the logbook, such as "1/2 *", and goes back to the helm.
pub fn Bridge.score(edit self, title: Str) -> Text {
  logbook = @press("l")
  _ = @press("l")
  (_, some(rest)) = logbook.cut_text("{title}  ") else panic("no {title} in {logbook}")
  rest.cut('\n').0.trim().cut_text("  ").0
}
