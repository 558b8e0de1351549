// Reads what's on a screen, for other tests to use.
import extra/tui { Frame, Style }

// The words as one line, however they were wrapped, and without any scroll bar.
pub fn flat(screen: Str) -> Text {
  screen.replace("\u{a0}", " ").replace("┃", " ").replace("│", " ").words().list().join(" ")
}

// The rest of the line that starts with this heading.
pub fn after_heading(screen: Str, heading: Str) -> Text {
  rests = screen.lines().filter_map(row => row.trim().strip_prefix(heading))
  (rests.first() else panic("no {heading} in {screen}")).trim()
}

// Her lights from the helm, as letters or dots, from the top down and then from left to right.
pub fn lights_in_view(screen: Str) -> Text {
  screen.cut_text("‾").0.words().filter(word => word is "R" | "G" | "W" | "●").join(" ")
}

// The review's text to the right of the replay, as one line.
pub fn beside_replay(screen: Str) -> Text {
  rows = screen.lines()
    .filter_map(row => row.split_text("│").get(2) else row.cut_text("╯").1 else row.cut_text("╮").1)
  flat(rows.join(" "))
}

pub data Cell { column: Int, row: Int, char: Char, style: Style }

// The cells that hold a wanted character, from the top down and then from left to right.
pub fn cells_where(frame: Frame, is_wanted: fn(Char) -> Bool) -> List<Cell> {
  var cells = List<Cell>()
  for row, runs in frame.runs() {
    var column = 0
    for run in runs {
      for char in run.text.chars {
        if is_wanted(char) { cells.push(Cell { column, row, char, style: run.style }) }
        column += 1
      }
    }
  }

  cells
}
