// night-watch
//
// A study aid for navigation lights and the collision rules, which fills the terminal.
import cli
import io
import screen_io { ScreenIo }
import system
import terminal
import extra/term_ui as ui
import ./app { App }
import ./storage { Saved }
import ./view

// Practice reading vessels' lights at night. A study aid, not for navigation.
data Options {
  seed: Int?,  // draw the encounters from this number, and not at random
}

Options is cli.Cli { seed as "--seed N" }

// How long the program has to finish after a signal such as SIGTERM.
const time_to_stop = 5s

const save_interval = 200ms

// The watch goes on without the saved progress if that can't be read.
fn load(seed: Int) -> App {
  saved = storage.load() catch e {
    var app = App.new(Saved {}, seed)
    app.warning = "Can't read your progress: {e}"
    return app
  }

  App.new(saved, seed)
}

// A save that fails isn't tried again. It may have been written after all, and would count twice.
fn save(edit app: App) {
  changes = replace(edit app.unsaved, [])
  if changes.is_empty() { return }
  storage.save(changes) catch e { app.warning = "Some progress wasn't saved: {e}" }
}

fn end_watch(edit app: App) {
  app.end_watch()
  save(edit app)
}

// The file is read again, so that nobody is told to delete one that has since been put right.
fn with_advice(warning: Str) -> Text {
  path = storage.damaged_file() else return warning
  "{warning}. The file {path} was left alone, and moving or deleting it starts afresh."
}

// Takes over the terminal, runs the view until it ends, and then puts the terminal back.
fn run_on_screen(edit app: App) -> ui.Ending {
  (ending, received) = terminal.full_screen(time_to_stop, screen => with ScreenIo = screen.io() {
    ui.run(
      edit app,
      ui.Options { uses_mouse: false, uses_alt: false },
      (edit draft, edit provider) => with ui.View = edit provider {
        view.show(edit draft)
        if not draft.unsaved.is_empty() and ui.every("save", save_interval) { save(edit draft) }
      },
    )
  })

  // If a signal stopped the program, it exits by that signal once main has returned.
  if received is some(signal) { Signals.exit_with_signal(signal) }
  ending
}

fn main() -> u8 {
  options = cli.read<Options>("night-watch") catch e { return cli.report(e) }
  var app = load(options.seed else Random.below(1 << 48))
  app.has_color = terminal.palette(:output) is :ansi16 | :ansi256 | :true_color
  ending = run_on_screen(edit app) catch e {
    end_watch(edit app)
    return io.report(1, "night-watch: can't use the terminal: {e}")
  }

  end_watch(edit app)
  if app.warning is some(warning) {
    return io.report(1, "night-watch: {system.unquoted_line(with_advice(warning))}")
  }

  match ending {
    :quit => 0
    :interrupted => 130  // as a shell reports Ctrl-C
  }
}
