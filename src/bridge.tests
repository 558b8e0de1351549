// Runs the whole view with no terminal, for other tests to use.
import extra/term_ui as ui
import extra/tui { Frame }
import ./app { App }
import ./questions { Question }
import ./rounds { Round }
import ./storage { Saved }
import ./view

// The keys for the three actions on offer.
pub const left = "\x1b[D"
pub const up = "\x1b[A"
pub const right = "\x1b[C"

pub data Bridge { app: App, session: ui.Session }

// Goes past the welcome.
pub fn Bridge.new(seed: Int = 0, size: (Int, Int) = (80, 24)) -> Bridge {
  var bridge = Bridge { app: App.new(Saved {}, seed), session: ui.Session.new(size) }
  _ = bridge.press("\r")
  bridge
}

pub fn Bridge.asking(take question: Question, size: (Int, Int) = (80, 20)) -> Bridge {
  var bridge = Bridge.new(0, size)
  bridge.app.round = Round.new(question)
  bridge
}

pub fn Bridge.render(edit self) -> Frame {
  @session.render((edit provider) => with ui.View = edit provider { view.show(edit @app) })
}

// Returns the text on the screen after these keys.
pub fn Bridge.press(edit self, keys: Str) -> Text {
  @session.send_keys(keys, uses_alt: false)
  @render().text()
}

// Presses these keys, and then takes a right action if one is asked for, and skips its run. Returns
// the review.
pub fn Bridge.answer(edit self, keys: Str) -> Text {
  screen = @press(keys)
  :choosing(_, decision) = @app.round.stage else return screen
  index = decision.passages.find_where(passage => decision.is_right(passage.action))
  @press([left, up, right][index else panic("one is right")] + " ")
}

pub fn Bridge.wait(edit self, tenths: Int) {
  for _ in 0..tenths {
    @session.advance(100ms)
    _ = @render()
  }
}

// The rest of the line that starts with this heading.
pub fn after_heading(screen: Str, heading: Str) -> Text {
  rests = screen.lines().filter_map(row => row.trim().strip_prefix(heading))
  (rests.first() else panic("no {heading} in {screen}")).trim()
}
