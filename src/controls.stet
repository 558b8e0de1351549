// Keys, and the lines that offer them.
import extra/term_ui as ui
import extra/tui { Run, Style }
import ./theme

// Caps Lock makes no difference.
pub fn is_pressed(letter: Char) -> Bool {
  ui.is_pressed(:char(letter)) or ui.is_pressed(:char(letter.upper_ascii()))
}

pub fn offer(key: Str, title: Str, style: Style = theme.plain) -> List<Run> {
  key_style = if style == theme.plain { theme.accent } else { style }
  [Run { text: key, style: key_style }, Run { text: " {title}", style }, Run { text: "  " }]
}

pub fn line(take runs: List<Run>) { ui.styled_text(runs, wraps: false) }
