// These tests run the real main on a fake terminal. Time is simulated, so waiting takes no time.
import sockets { FakeSignals }
import system { FakeDisk, FakeEnv, FakeLog, FakeStdin, FakeStdout }
import tasks
import unix { FakeTerminal }
import extra/tui
import ./bridge { Bridge, right, up }
import ./screens { beside_replay, flat, lights_in_view }
import ./situations { Situation }
import ./rounds
import ./decisions

const progress_file = "home/.local/state/night-watch/progress.json"

with Env = FakeEnv {
  vars: Map.of_pairs([("HOME", "/here/home"), ("TERM", "xterm-256color")]),
  arguments: [],
},
  Fs, Disk, FileInfo, FileControl = FakeDisk.new(),
  Log = FakeLog.new(),
  Signals = FakeSignals.new(),
  Stdin = FakeStdin { input: [], stays_open: true },
  Stdout, Console = FakeStdout.new(),
  Terminal = FakeTerminal.new()

test "q quits, and the terminal is put back" {
  // If the q were lost, the program would rightly keep running.
  run_as_written()
  Stdin.after(1s, "\r")
  Stdin.after(2s, "q")
  expect main() == 0 and Terminal.mode is :normal
  expect Stdout.out.contains("Bearings")
}

test "Ctrl-C isn't a success" {
  run_as_written()
  Stdin.after(1s, "\x03")
  expect main() == 130
}

test "the terminal is put back after SIGTERM" {
  run_as_written()  // If the signal were lost, the program would rightly keep running.
  Signals.after(1s, :term)
  _ = main()
  expect Terminal.mode is :normal and Signals.exit_signal == :term
}

test "it says so if there's no terminal" {
  Terminal.attached = false
  expect main() == 1 and Log.lines.any(line => line.contains("can't use the terminal"))
}

test "the lights are letters if the terminal has no color" {
  run_as_written()
  has_color = each(true, false)
  if not has_color { Env.vars["NO_COLOR"] = "1" }
  Stdin.after(1s, "\r")
  Stdin.after(2s, "q")
  expect main() == 0 and Stdout.out.contains("●") == has_color
}

// What a terminal would show of all that the program has written so far.
fn screen_now() -> Text {
  var pane = tui.Pane.new(80, 24, 0)
  _ = pane.push(Stdout.out)
  pane.frame(0).text()
}

test "with no color, C isn't offered, and neither changes nor saves anything" {
  run_as_written()
  Env.vars["NO_COLOR"] = "1"
  Env.arguments = ["--seed", "89"]
  Stdin.after(1s, "\r")
  Stdin.after(3s, "c")
  Stdin.after(5s, "q")
  (exit_code, _) = tasks.all(
    () => main(),
    () => {
      for _ in 0..2 {
        _ = tasks.sleep(2s)
        screen = screen_now()
        expect lights_in_view(screen) == "W"
        expect screen.contains("W wait a minute  L logbook")
          and not screen.contains("color letters")
      }
    },
  )

  expect exit_code == 0 and Fs.files.is_empty()
}

fn saved_rounds() -> Int {
  storage.load().progress.situations.values().sum(record => record.tally.asked())
}

test "answers and the choice of letters are kept for the next watch, however this one ends" {
  run_as_written()
  Stdin.after(1s, "\rcpwwb1{up}")
  Stdin.after(12s, "\rpwwb1" + each("q", "\x03"))
  _ = main()
  expect saved_rounds() == 2 and load(0).marks() is :letters
  expect load(0).saved == storage.load()
}

test "an answer is saved while the watch goes on, and only once" {
  run_as_written()
  Stdin.after(1s, "\rpwwb1{up}")
  Stdin.after(5s, "q")
  _ = tasks.all(
    () => main(),
    () => {
      _ = tasks.sleep(2s)
      expect saved_rounds() == 1
    },
  )

  expect saved_rounds() == 1
}

test "however I quit at the question, the round counts on the two answers given" {
  run_as_written()
  var seed = 0
  while not asks_about_a_motor_boat_to_starboard(App.new(Saved {}, seed).round) { seed += 1 }
  Env.arguments = ["--seed", "{seed}"]
  (verdict_key, score) = each(("1", "1/1"), ("2", "0/1 *"))
  Stdin.after(1s, "\rpwwb{verdict_key}")
  match each(0..4) {
    0 => Stdin.after(2s, "q")
    1 => Stdin.after(2s, "l\x03")
    2 => Signals.after(3s, :term)
    else => Signals.after(3s, :hup)
  }

  _ = main()
  expect Stdout.out.contains("Hold on")
  var bridge = Bridge.at_welcome(load(0))
  expect bridge.score("Crossing, she's to starboard") == score
  expect bridge.score("Power, under 50 m") == "1/1" and bridge.score("Actions") == "-"
}

fn asks_about_a_motor_boat_to_starboard(round: rounds.Round) -> Bool {
  decisions.Decision.of(round.question, 120) is not none
    and Situation.of(round.question) is :crossing_to_starboard
    and round.question.encounter.other.class is :motor_boat
}

test "--seed chooses the encounters" {
  run_as_written()
  seed = each(1, 2, 3)
  Env.arguments = ["--seed", "{seed}"]
  Stdin.after(1s, "\rpwwb1q")
  expect main() == 0

  asked = Situation.of(App.new(Saved {}, seed).round.question)
  expect storage.load().progress.situations.keys() == [asked]
}

test "the first round in README.md goes as it says, whatever progress has been saved" {
  run_as_written()
  saved = `{"progress":{"situations":[["head_on",{"right":0,"missed":2,"owed":4}]]}}`
  write_progress(saved)
  io.make_folders("empty")
  Env.vars["XDG_STATE_HOME"] = "/here/empty"
  Env.arguments = ["--seed", "42"]
  steps = [
    (
      each("\r", "\rc"),
      "We are POWER-DRIVEN, heading 291° at 10 kn, wind from 055° "
        + "Bearings 0:00 337° 46° on the starboard bow",
    ),
    ("pwwwwb", "Bearings 0:00 337° 4:00 336° 45° on the starboard bow"),
    (
      "1",
      "Verdict We give way, as you said. Action ← Port to 231° ↑ Hold on → Starboard to 351° "
        + "4:00 What do you do? Don't cross ahead of her. The clock is held for you.",
    ),
    (
      right,
      "✓ Right. She is power-driven. ✓ Right. We give way. ✓ Right. Turn to starboard. "
        + "We saw her red, so starboard is toward her stern. "
        + "With your action at 4:00, we passed 0.28 miles off. "
        + "That's close: a clear pass is half a mile.",
    ),
    ("l", "Crossing, she's to starboard 1/1"),
  ]

  // The reader takes ten seconds over each step.
  for index, (keys, _) in steps { Stdin.after(1s + 10s * index, keys) }
  Stdin.after(1m, "q")
  (exit_code, _) = tasks.all(
    () => main(),
    () => {
      for (keys, told) in steps {
        _ = tasks.sleep(10s)
        screen = screen_now()
        expect (if keys == right { beside_replay(screen) } else { flat(screen) }).contains(told)
      }
    },
  )

  expect exit_code == 0 and Fs.files[progress_file] == saved
}

test "the watch goes on with a warning if there's no folder for progress" {
  run_as_written()
  _ = Env.vars.swap_remove("HOME")
  Stdin.after(1s, "\rpwwb1{up}")
  Stdin.after(12s, "q")
  expect main() == 1 and Fs.files.is_empty() and Stdout.out.contains("North ↑")
}

test "a damaged progress file is left alone, and the watch goes on" {
  run_as_written()
  damaged = each("shopping list", `{"progress":{},"from_a_later_version":1}`)
  write_progress(damaged)
  Stdin.after(1s, "\rpwwb1{up}")
  Stdin.after(12s, "q")
  expect main() == 1 and Fs.files[progress_file] == damaged
  expect Stdout.out.contains("Can't read your progress") and Stdout.out.contains("North ↑")
}

test "it says so if the disk is full" {
  run_as_written()
  Fs.free_bytes = 0
  Stdin.after(1s, "\rpwwb1")
  Stdin.after(2s, "q")
  expect main() == 1 and Log.lines.any(line => line.contains("wasn't saved"))
}

fn write_progress(contents: Str) {
  io.make_folders("home/.local/state/night-watch")
  Fs.files[progress_file] = copy contents.bytes
}

test "progress from before lone stern lights had a line opens with every count kept" {
  run_as_written()
  write_progress(
    `{"progress":{"situations":[["overtaking",{"right":0,"missed":1,"owed":2}]],`
      + `"classes":[["motor_boat",{"right":0,"missed":1,"owed":2}]]},"wants_letters":false}`
  )

  var bridge = Bridge.at_welcome(load(0))
  expect bridge.app.warning is none
  expect bridge.score("Overtaking under engine") == "0/1 *"
  expect bridge.score("Power, under 50 m") == "0/1 *" and bridge.score("Lone stern light") == "-"
}

test "progress from before actions were asked opens with every count kept" {
  run_as_written()
  write_progress(
    `{"progress":{"situations":[["head_on",{"right":3,"missed":1,"owed":2}]],`
      + `"classes":[["ship",{"right":4,"missed":0,"owed":0}]],`
      + `"lone_stern_light":{"right":1,"missed":1,"owed":1}},"wants_letters":false}`
  )

  var bridge = Bridge.at_welcome(load(0))
  expect bridge.app.warning is none and bridge.score("Head-on under power") == "3/4 *"
  expect bridge.score("Power, two mastheads") == "4/4"
    and bridge.score("Lone stern light") == "1/2 *"
  expect bridge.score("Actions") == "-"
}

fn has_advised_starting_afresh() -> Bool {
  Log.lines.any(
    line => line.contains(" /here/{progress_file} ")
      and line.contains("moving or deleting it starts afresh")
  )
}

test "on exit, a damaged progress file is named, with what to do about it" {
  run_as_written()
  write_progress("\{oops")
  Stdin.after(1s, each("q", "\rpwwb1q"))
  expect main() == 1 and Fs.files[progress_file] == "\{oops"
  expect has_advised_starting_afresh()
}

test "starting afresh is advised just when the file is damaged, whatever else goes wrong" (
  cut: u8,
) {
  run_as_written()
  sound = `{"progress":{"situations":[["head_on",{"right":1,"missed":0,"owed":0}]]}}`
  damaged: Text = each(
    sound.first_bytes(cut % sound.size),
    sound.replace("head_on", "from_a_later_version"),
    sound.replace(`"owed":0`, `"owed":-1`),
  )

  (at_start, at_end): (Str, Str) = each((damaged, damaged), (sound, damaged), (damaged, sound))
  is_disk_full = each(false, true)
  write_progress(at_start)
  Stdin.after(2s, "\rpwwb1q")
  (exit_code, _) = tasks.all(
    () => main(),
    () => {
      _ = tasks.sleep(1s)
      write_progress(at_end)
      if is_disk_full { Fs.free_bytes = 0 }
    },
  )

  expect exit_code == 1 and has_advised_starting_afresh() == (at_end == damaged)
  if at_end == damaged { expect Fs.files[progress_file] == damaged }
}

test "a save that failed is warned of within a second, and isn't tried again" {
  run_as_written()
  write_progress("\{oops")
  Env.arguments = ["--seed", "89"]
  Stdin.after(1s, "\ruwwb1{right} ")
  Stdin.after(3s, "cq")
  (exit_code, _) = tasks.all(
    () => main(),
    () => {
      _ = tasks.sleep(2s)
      expect screen_now().contains("Some progress wasn't saved")
      io.remove("home/.local/state/night-watch/progress.json")
    },
  )

  expect exit_code == 1 and storage.load() == Saved { wants_letters: true }
}
