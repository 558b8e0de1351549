// The colors of the screen. They're dark whatever the terminal's own are, so that lights stand out.
import extra/tui { Color, Style }
import ./lights

pub const night: Color = :rgb(4, 6, 18)

pub const plain = on_night(:rgb(190, 198, 210))
pub const muted = on_night(:rgb(120, 130, 150))
pub const faint = on_night(:rgb(70, 82, 110))
pub const accent = Style { ..on_night(:rgb(255, 200, 90)), bold: true }
pub const strong = Style { ..on_night(:rgb(240, 244, 250)), bold: true }

// How a light is drawn. Letters are for anyone who can't tell the colors apart.
pub type Marks = dots | letters

pub fn Marks.of(self, color: lights.Color) -> Str {
  match self {
    :dots => "●"
    :letters => color.letter
  }
}

pub fn lamp_style(color: lights.Color) -> Style {
  Style { ..on_night(lamp_color(color)), bold: true }
}

pub fn on_night(color: Color) -> Style { Style { color, background: night } }

pub table lamp_color(color: lights.Color) -> Color {
  :red   => :rgb(255, 50, 40)
  :green => :rgb(30, 255, 90)
  :white => :rgb(255, 255, 240)
}
