// What every screen has: the title above, and the keys below.
import extra/term_ui as ui
import extra/tui { Run }
import ./app { App }
import ./controls { is_pressed, line, offer }
import ./pages
import ./review
import ./theme
import ./watch

// Any smaller, and some of what a question depends on might be cut off.
const min_columns = 80
const min_rows = 20

// This runs again after every key or timer, so the state changes only inside handlers.
pub fn show(edit app: App) {
  ui.column(height: :fill, style: theme.plain, () => ui.with_size((columns, rows) => {
    if columns < min_columns or rows < min_rows {
      return ui.text("Make the terminal at least {min_columns} by {min_rows}, or press Q to quit.")
    }

    title_bar(app)
    if app.warning is some(warning) { ui.label(" {warning}", style: theme.accent) }
    keys = page(edit app) + common_keys(edit app)
    ui.row(padding: (1, 0), () => line(keys))
  }))

  if is_pressed('q') { ui.quit() }
}

// Shows the page, and returns the keys to offer for it. The clock runs only while on watch.
fn page(edit app: App) -> List<Run> {
  match app.page {
    :on_watch => return on_watch(edit app)
    :welcome => pages.welcome(app.marks())
    :help => pages.help(app.marks())
    :logbook => pages.logbook(app.saved.progress)
  }

  if ui.is_pressed(:enter) or ui.is_pressed(:escape) { app.page = :on_watch }
  offer("Enter", "to the helm") + offer("↑↓", "scroll")
}

fn on_watch(edit app: App) -> List<Run> {
  match app.round.stage {
    :watching => {
      watch.show(edit app)
      offer("B", "bearing") + offer("W", "wait a minute")
    }
    :choosing(verdict, decision) => {
      watch.ask_for_action(edit app, verdict, decision)
      offer("←↑→", "choose")
    }
    :running(_, maneuver, beats) => {
      watch.show_run(edit app, maneuver.passage, beats)
      offer("Space", "skip")
    }
    :reviewing(grade, ending, beats) => {
      review.show(edit app, grade, ending, beats)
      offer("Enter", "next") + offer("R", "replay") + offer("↑↓", "scroll")
    }
  }
}

fn common_keys(edit app: App) -> List<Run> {
  if is_pressed('l') {
    app.page = if app.page is :logbook { :on_watch } else { :logbook }
  }

  if ui.is_pressed(:char('?')) {
    app.page = if app.page is :help { :on_watch } else { :help }
  }

  if app.has_color and is_pressed('c') { app.toggle_letters() }
  letters = if app.has_color { offer("C", "color letters") } else { [] }
  letters + offer("L", "logbook") + offer("?", "help") + offer("Q", "quit")
}

fn title_bar(app: App) {
  ui.row(padding: (1, 0), () => {
    line([
      Run { text: "NIGHT WATCH", style: theme.accent },
      Run { text: "  A study aid. Not for navigation.", style: theme.muted },
    ])
    ui.spacer()
    if app.graded_count > 0 { ui.label("{app.right_count} of {app.graded_count} right") }
  })
}
