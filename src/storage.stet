// The file that keeps the trainee's progress from one watch to the next.
import io
import json { Json }
import settings
import ./progress { Outcome, Progress }

pub data Saved { progress: Progress = Progress {}, wants_letters: Bool = false }

pub Saved is Json { is_saved = true }

pub type Change = graded(Outcome) | wants_letters(Bool)

pub fn Saved.apply(edit self, change: Change) {
  match change {
    :graded(outcome) => @progress.add(outcome)
    :wants_letters(is_wanted) => @wants_letters = is_wanted
  }
}

// A relative path would make progress depend on the folder that the program was started in.
fn if_absolute(take path: Path?) -> Path? {
  if (try path).display().starts_with("/") { path } else { none }
}

fn folder() -> Path {
  if_absolute(settings.path("XDG_STATE_HOME/night-watch"))
    else if_absolute(settings.path("LOCALAPPDATA/night-watch"))
    else if_absolute(settings.path("HOME/.local/state/night-watch"))
    else fail settings.invalid("HOME", "it isn't set to an absolute path")
}

fn file() -> Path { "{folder()}/progress.json" }

pub fn load() -> Saved {
  contents = io.read(file()) catch io.Error { reason: :missing, .. } { return Saved {} }
  json.decode_saved<Saved>(contents)
}

// Returns the file's full path if it can't be understood as it is now.
pub fn damaged_file() -> Text? {
  _ = load() catch e {
    if e is not json.Error(_) { return none }
    return io.real_path(file()) catch _ { file().display() }
  }

  none
}

// The changes are made to what the file holds now, so two copies of the program keep each other's
// results. A file that can't be understood is left as it is.
pub fn save(changes: [Change]) {
  io.make_private_folders(folder())
  io.update(file(), contents => {
    var saved = if contents is some(bytes) { json.decode_saved<Saved>(bytes) } else { Saved {} }
    for change in changes { saved.apply(change) }
    json.encode(saved).into_bytes()
  })
}
