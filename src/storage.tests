import sim
import system { FakeDisk, FakeEnv, FakeLog }
import tasks

// The fake disk's working folder is /here, and `Fs.files` names its files from there.
with Env = FakeEnv { vars: Map.of_pairs([("HOME", "/here/home")]), arguments: [] },
  Fs, Disk, FileInfo, FileControl = FakeDisk.new(),
  Log = FakeLog.new()

const miss = Change.graded(Outcome {
  situation: :head_on,
  sighting: :class(:ship),
  is_identity_right: true,
  is_verdict_right: false,
})

fn misses() -> Int { load().progress.of_situation(:head_on).tally.missed }

test "progress reads back as it was saved" (changes: List<Change>) {
  run_as_written()
  var expected = Saved {}
  for change in changes { expected.apply(change) }
  save(changes)
  expect load() == expected
}

test "the file has a record's three counts side by side, and two for the actions" {
  var saved = Saved {}
  saved.progress.add(Outcome {
    situation: :head_on,
    sighting: :lone_stern_light,
    is_identity_right: true,
    is_verdict_right: true,
    is_action_right: false,
  })

  expect json.encode(saved)
    == `{"progress":{"situations":[["head_on",{"right":0,"missed":1,"owed":2}]],"classes":[],`
      + `"lone_stern_light":{"right":1,"missed":0,"owed":0},"actions":{"right":0,"missed":1},`
      + `"wrong_actions":["head_on"]},"wants_letters":false}`
}

test "progress is kept under XDG_STATE_HOME, or else LOCALAPPDATA, or else HOME" {
  run_as_written()
  (names, expected): (List<Text>, Str) = each(
    (["XDG_STATE_HOME", "LOCALAPPDATA"], "xdg_state_home"),
    (["LOCALAPPDATA"], "localappdata"),
    ([], "home/.local/state"),
  )

  for name in names { Env.vars[name] = "/here/{name.lower_ascii()}" }
  save([miss])
  expect Fs.files.has("{expected}/night-watch/progress.json") and misses() == 1
}

test "only an absolute path says where progress is kept, whichever variable it's in" {
  run_as_written()
  var places = List<Text>()
  Env.vars = Map()
  for (name, below) in [("XDG_STATE_HOME", ""), ("LOCALAPPDATA", ""), ("HOME", "/.local/state")] {
    start: Str? = each(none, "/here/", "", "./", "../", "~/")
    Env.vars[name] = "{start else continue}{name}"
    if start == "/here/" { places.push("{name}{below}/night-watch/progress.json") }
  }

  if places.is_empty() {
    expect save([miss]) fails settings.Invalid { .. }
  } else {
    save([miss])
    expect misses() == 1
  }

  expect Fs.files.keys() == places.first_items(1)
}

test "an empty XDG_STATE_HOME counts as unset" {
  run_as_written()
  Env.vars["XDG_STATE_HOME"] = ""
  save([miss])
  expect Fs.files.has("home/.local/state/night-watch/progress.json")
}

test "copies that save at the same time keep each other's results" {
  run_as_written()
  _ = tasks.map([1, 2, 3], _ => save([miss]))
  expect misses() == 3
}

test "a crash or a failing disk never loses what was already saved" {
  save([miss])
  simulate(() => sim.with_crashes(() => {
    Log.line("trying")
    save([miss]) catch _ { return }
    Log.line("saved")
  }))

  Disk.restart(Sim.below(9))
  expect Log.lines.count(line => line == "saved") <= misses() - 1
  expect misses() - 1 <= Log.lines.count(line => line == "trying")
}
