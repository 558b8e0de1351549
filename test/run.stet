// Types into the built program, PROGRAM, on a terminal of its own, and checks what it draws and
// saves.
import exec
import io
import net
import system
import tasks
import extra/tui

// Plays the program's output on `screen`, which is a terminal emulator, until that shows `text`.
fn wait_for(terminal: net.Conn, edit screen: tui.Pane, text: Str) {
  while not screen.frame(0).text().contains(text) {
    output = tasks.limit_waits(10s, () => terminal.next()) catch _ { none }
    _ = screen.push(output else panic("it didn't show {text}, but {screen.frame(0).text()}"))
  }
}

// Runs the program once, in a new folder. Each step is the text to wait for, and then the keys to
// type.
fn play(folder: Path, steps: [(Str, Str)]) {
  io.make_folders(folder)
  program = Env.get("PROGRAM") else panic("PROGRAM isn't set")
  options = exec.Start {
    input: :terminal,
    output: :terminal,
    rows: 24,
    folder,
    settings: [
      exec.EnvVar { name: "XDG_STATE_HOME", value: "rel" },
      exec.unset("LOCALAPPDATA"),
      exec.EnvVar { name: "HOME", value: system.any_setting(io.real_path("home")) },
    ],
    columns: 80,
    input_permit: exec.any_input(),
  }

  // With this seed and no progress, we're overtaking, and are asked what to do.
  :started(child) = exec.start("{program} --seed 89", options) else panic("it didn't start")
  terminal = Exec.stream(child, :input) else panic("it has no terminal")
  var screen = tui.Pane.new(80, 24, 0)
  for (text, keys) in steps {
    wait_for(terminal, edit screen, text)
    terminal.add(keys.bytes)
  }

  // Read to the end, since it can't end while the terminal's buffer is full.
  while tasks.limit_waits(10s, () => terminal.next()) is not none {}
  if not exec.wait_for_end(child) is :exited(0) { panic("it didn't end cleanly") }
}

fn main() {
  io.make_folders("home")
  play("first", [
    ("You have the watch", "\r"),
    ("What is she?", "p"),
    ("take another bearing", "wwwwb"),
    ("What's your verdict?", "4"),
    ("What do you do?", "\x1b[A"),
    ("Watch her lights", " "),
    ("With your action at 4:00, we collided", "q"),
  ])

  // The next watch has that round in its logbook, although it starts somewhere else.
  play("second", [("You have the watch", "l"), ("/1", "q")])
  if not io.exists("home/.local/state/night-watch/progress.json") { panic("it isn't under HOME") }
  if io.exists("first/rel") or io.exists("second/rel") { panic("it used the relative path") }
}
