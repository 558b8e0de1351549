// The colors of the screen. They're dark whatever the terminal's own are, so that lights stand out.
import extra/tui { Color, Style }
import ./lights

pub const night: Color = :rgb(4, 6, 18)

pub const plain = on_night(:rgb(190, 198, 210))
pub const muted = on_night(:rgb(140, 144, 154))
pub const faint = on_night(:rgb(90, 94, 104))
pub const accent = Style { ..on_night(:rgb(255, 200, 90)), bold: true }
pub const strong = Style { ..on_night(:rgb(240, 244, 250)), bold: true }

// How a light is drawn. Letters are for anyone who can't tell the colors apart.
pub type Marks = dots | letters

pub fn Marks.of(self, color: lights.Color) -> Str {
  match self {
    :dots => "●"
    :letters => color.letter
  }
}

pub fn lamp_style(color: lights.Color) -> Style {
  Style { ..on_night(lamp_color(color)), bold: true }
}

pub fn on_night(color: Color) -> Style { Style { color, background: night } }

// These are pure enough to stay red, green and white on a terminal with 16 or 256 colors.
pub table lamp_color(color: lights.Color) -> Color {
  :red   => :rgb(255, 30, 30)
  :green => :rgb(30, 255, 90)
  :white => :rgb(255, 255, 240)
}

test "the lights keep their colors on a terminal with few of them" {
  runs = lights.Color.all.map(color => tui.Run { text: color.letter, style: lamp_style(color) })
  basic = tui.format_runs(runs, :ansi16)
  expect ["91;40mR", "92;40mG", "97;40mW"].all(code => basic.contains(code))
  indexed = tui.format_runs(runs, :ansi256)
  expect ["38;5;196;", "38;5;47;", "38;5;231;"].all(code => indexed.contains(code))
}
