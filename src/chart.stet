// The replay from overhead, with north up. It shows what happens if both vessels hold on.
import extra/tui { Frame, Style }
import ./compass { Direction, direction, three_figures, turn }
import ./lights { Lamp }
import ./motion { Vector }
import ./plots { Plot, Point, nearest }
import ./rounds { Round }
import ./theme { Marks }
import ./vessels { Vessel }
import ./words

// In dots.
const arc_radius = 8.0
const letter_radius = 9.0  // Any nearer, and her name could cover a letter.
const border = 22.0

const arrows = ["↑", "↗", "→", "↘", "↓", "↙", "←", "↖"]
const deck_lamps: [Lamp; 3] = [:stern, :starboard, :port]

const our_track = theme.on_night(:rgb(110, 180, 255))
const her_track = theme.on_night(:rgb(255, 200, 90))

data Projection { center: Vector, middle: Point, dots_per_mile: F64 }

fn Projection.point(self, position: Vector) -> Point {
  offset = position.minus(@center).times(@dots_per_mile)
  Point { x: @middle.x + offset.east, y: @middle.y - offset.north }
}

fn fit(positions: [Vector], frame: Frame) -> Projection {
  var low = positions[0], high = positions[0]
  for position in positions {
    low = Vector { east: min(low.east, position.east), north: min(low.north, position.north) }
    high = Vector { east: max(high.east, position.east), north: max(high.north, position.north) }
  }

  (width, height) = (F64(frame.columns * 2), F64(frame.rows * 4))
  span = high.minus(low)
  Projection {
    center: low.plus(high).times(0.5),
    middle: Point { x: width / 2.0, y: height / 2.0 },
    dots_per_mile: min((width - border) / span.east, (height - border - 8.0) / span.north),
  }
}

// A pass plays until she's past. A collision course stops short, with the vessels still apart.
fn duration(round: Round) -> F64 {
  share = if round.question.ruling is :no_risk { 1.3 } else { 0.5 }
  max(round.question.approach.second * share, F64(round.last_bearing()))
}

// `part` runs from 0 at the start of the replay to 1 at its end.
pub fn draw(edit frame: Frame, round: Round, part: F64, marks: Marks) {
  encounter = round.question.encounter
  now = duration(round) * part
  end = max(duration(round), round.question.approach.second)
  ours = [0.0, now, end].map(second => encounter.own_position(second))
  hers = [0.0, now, end].map(second => encounter.other_position(second))
  projection = fit(ours + hers, frame)
  (us, her) = (projection.point(ours[1]), projection.point(hers[1]))

  var plot = Plot.new()
  for second in round.shown_bearings() {
    if F64(second) > now { continue }
    from = projection.point(encounter.own_position(F64(second)))
    plot.line(from, projection.point(encounter.other_position(F64(second))), theme.faint, 2.0)
  }

  plot_track(edit plot, ours.map(position => projection.point(position)), our_track)
  plot_track(edit plot, hers.map(position => projection.point(position)), her_track)
  plot_arcs(edit plot, encounter.other, her)
  plot.paint(edit frame)
  if marks is :letters { put_arc_letters(edit frame, encounter.other, her) }

  if round.question.ruling is not :no_risk {
    put(edit frame, projection.point(ours[2]), "✕", theme.strong)
  }

  put_vessel(edit frame, encounter.own, us, her, "US", our_track)
  put_vessel(edit frame, encounter.other, her, us, "HER", her_track)
  put_captions(edit frame, round, nearest(now))
}

// The track is solid up to where she is, and dotted from there on.
fn plot_track(edit plot: Plot, points: [Point], style: Style) {
  plot.line(points[1], points[2], style, 4.0)
  plot.line(points[0], points[1], style)
}

fn around(center: Point, toward: Direction, dots: F64) -> Point {
  offset = Vector.toward(toward, dots)
  Point { x: center.x + offset.east, y: center.y - offset.north }
}

// Rings her with the arcs of her sidelights and her stern light.
fn plot_arcs(edit plot: Plot, vessel: Vessel, center: Point) {
  for step in 0..72 {
    toward = direction(step * 50)
    for lamp in deck_lamps {
      if lights.shows(vessel, lamp, turn(vessel.heading, toward)) {
        plot.dot(around(center, toward, arc_radius), theme.lamp_style(lamp.color))
      }
    }
  }
}

fn put_arc_letters(edit frame: Frame, vessel: Vessel, center: Point) {
  middles: List<(Lamp, compass.Offset)> = [(:starboard, 560), (:port, -560), (:stern, 1800)]
  for (lamp, aspect) in middles {
    if not lights.shows(vessel, lamp, aspect) { continue }
    at = around(center, direction(vessel.heading + aspect), letter_radius)
    put(edit frame, at, lamp.color.letter, theme.lamp_style(lamp.color))
  }
}

fn put(edit frame: Frame, point: Point, text: Str, style: Style) {
  (column, row) = point.cell()
  frame.put(column - text.char_count() / 2, row, text, style)
}

fn arrow(toward: Direction) -> Str { arrows[(toward + 225) / 450 % 8] }

// The name goes above or below her, whichever is away from the other vessel.
fn put_vessel(edit frame: Frame, vessel: Vessel, at: Point, other: Point, name: Str, style: Style) {
  marker = Style { ..style, bold: true, reverse: true }
  put(edit frame, at, if vessel.is_making_way() { arrow(vessel.heading) } else { "•" }, marker)
  put(edit frame, Point { ..at, y: at.y + if at.y < other.y { -4.0 } else { 4.0 } }, name, Style {
    ..style,
    bold: true,
  })
}

fn put_captions(edit frame: Frame, round: Round, second: Int) {
  encounter = round.question.encounter
  wind = "Wind {arrow(compass.reciprocal(encounter.wind))} from {three_figures(encounter.wind)}"
  frame.put(0, 0, "North ↑  {wind}", theme.muted)

  range = "{encounter.range(second).to_fixed(1)} miles"
  frame.put(0, frame.rows - 1, "{words.minutes_and_seconds(second)}  {range}  We see", theme.muted)
  for lamp in lights.visible(
    encounter.other,
    encounter.meeting(encounter.bearing(second)).aspect(),
  ) {
    frame.append(" {lamp.color.letter}", theme.lamp_style(lamp.color))
  }
}
