// A sailor's words for the things on the screen.
import ./compass { Offset, three_figures }
import ./motion { Encounter }
import ./passages { Passage }
import ./questions { Identity, Sighting }
import ./rules { Tack }

pub fn minutes_and_seconds(seconds: Int) -> Text { "{seconds / 60}:{(seconds % 60).zero_pad(2)}" }

pub fn own_vessel(encounter: Encounter) -> Text {
  own = encounter.own
  course = "heading {three_figures(own.heading)} at {own.knots} kn"
  wind = "wind from {three_figures(encounter.wind)}"
  if own.kind() is not :sailing { return "{course}, {wind}" }

  // A turn can end with the wind dead astern, which is on neither side.
  if own.heading == compass.reciprocal(encounter.wind) { return "{course}, {wind}, running" }
  tack: Tack = rules.tack(own.heading, encounter.wind)
  "{course}, {wind}, {tack} tack"
}

// Says where something lies from our bow.
pub fn whereabouts(offset: Offset) -> Text {
  degrees = (offset.abs() + 5) / 10
  side = if offset > 0 { "starboard" } else { "port" }
  match degrees {
    0..=2 => "dead ahead"
    3..=87 => "{degrees}° on the {side} bow"
    88..=92 => "on the {side} beam"
    93..=177 => "{degrees - 90}° abaft the {side} beam"
    else => "dead astern"
  }
}

pub fn identity(of: Identity) -> Str {
  match of {
    :known(kind) => kind.title
    :unknown => "unknown"
  }
}

pub fn sighting(of: Sighting) -> Str {
  match of {
    :class(class) => class.title
    :lone_stern_light => "Lone stern light"
  }
}

pub fn choice(passage: Passage) -> Text {
  heading = three_figures(passage.tracks.own.heading)
  match passage.action {
    :port => "Port to {heading}"
    :hold_on => "Hold on"
    :starboard => "Starboard to {heading}"
    :stop => "Stop"
  }
}

// Ends a sentence with how near we passed, and says so if that's nearer than "No risk" allows.
pub fn how_near(passage: Passage) -> Text {
  if passage.is_collision() { return "we collided." }
  shown = passage.approach.miles.to_fixed(2)
  passed = "we passed {shown} miles off."

  // This goes by the figure as it's shown, so that 0.50 is never said to fall short of half a mile.
  miles = shown.to_float() else panic("it's a number")
  clear_pass = questions.clear_pass(passage.tracks.other)
  if miles >= clear_pass.miles { return passed }
  "{passed} That's close: a clear pass is {clear_pass.title}."
}

expect minutes_and_seconds(125) == "2:05"
expect whereabouts(-20) == "dead ahead" and whereabouts(454) == "45° on the starboard bow"
expect whereabouts(-900) == "on the port beam" and whereabouts(1800) == "dead astern"
expect whereabouts(-1300) == "40° abaft the port beam"
