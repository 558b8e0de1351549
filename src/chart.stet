// The replay from overhead, with north up. It shows what happens if both vessels hold on.
import extra/tui { Frame, Style }
import ./compass { Direction, direction, three_figures, turn }
import ./lights { Lamp }
import ./motion { Vector }
import ./plots { Plot, Point, nearest }
import ./rounds { Round }
import ./theme { Marks }
import ./vessels { Vessel }
import ./words

// In dots.
const arc_radius = 8.0
const letter_radius = 9.0  // Any nearer, and her name could crowd a letter out.
const border = 22.0

const arrows = ["↑", "↗", "→", "↘", "↓", "↙", "←", "↖"]
const deck_lamps: [Lamp; 3] = [:stern, :starboard, :port]

const our_track = theme.on_night(:rgb(110, 180, 255))
const her_track = theme.on_night(:rgb(255, 200, 90))

// Text on the chart, and the places where it may go, best first.
data Symbol { text: Text, style: Style, places: List<Point> }

data Projection { center: Vector, middle: Point, dots_per_mile: F64 }

fn Projection.point(self, position: Vector) -> Point {
  offset = position.minus(@center).times(@dots_per_mile)
  Point { x: @middle.x + offset.east, y: @middle.y - offset.north }
}

fn fit(positions: [Vector], frame: Frame) -> Projection {
  var low = positions[0], high = positions[0]
  for position in positions {
    low = Vector { east: min(low.east, position.east), north: min(low.north, position.north) }
    high = Vector { east: max(high.east, position.east), north: max(high.north, position.north) }
  }

  (width, height) = (F64(frame.columns * 2), F64(frame.rows * 4))
  span = high.minus(low)
  Projection {
    center: low.plus(high).times(0.5),
    middle: Point { x: width / 2.0, y: height / 2.0 },
    dots_per_mile: min((width - border) / span.east, (height - border - 8.0) / span.north),
  }
}

// A pass plays until she's past. A collision course stops short, with the vessels still apart.
fn duration(round: Round) -> F64 {
  share = if round.question.ruling is :no_risk { 1.3 } else { 0.5 }
  max(round.question.approach.second * share, F64(round.last_bearing()))
}

// `part` runs from 0 at the start of the replay to 1 at its end.
pub fn draw(edit frame: Frame, round: Round, part: F64, marks: Marks) {
  encounter = round.question.encounter
  now = duration(round) * part
  end = max(duration(round), round.question.approach.second)
  ours = [0.0, now, end].map(second => encounter.own_position(second))
  hers = [0.0, now, end].map(second => encounter.other_position(second))
  projection = fit(ours + hers, frame)
  (us, her) = (projection.point(ours[1]), projection.point(hers[1]))

  var plot = Plot.new()
  for second in round.shown_bearings() {
    if F64(second) > now { continue }
    from = projection.point(encounter.own_position(F64(second)))
    plot.line(from, projection.point(encounter.other_position(F64(second))), theme.faint, 2.0)
  }

  plot_track(edit plot, ours.map(position => projection.point(position)), our_track)
  plot_track(edit plot, hers.map(position => projection.point(position)), her_track)
  plot_arcs(edit plot, encounter.other, her)
  plot.paint(edit frame)

  // What matters most has the first choice of place.
  away_from_her = compass.reciprocal(encounter.bearing(nearest(now)))
  var symbols: List<Symbol> = [
    marker(encounter.other, [her], her_track),
    marker(encounter.own, along(us, away_from_her), our_track),
  ]
  if round.question.ruling is not :no_risk {
    places = along(projection.point(ours[2]), encounter.own.heading)
    symbols.push(Symbol { text: "✕", style: theme.strong, places })
  }

  symbols += [name("HER", her, us, her_track), name("US", us, her, our_track)]
  if marks is :letters { symbols += arc_letters(encounter.other, her) }
  put_apart(edit frame, symbols)
  put_captions(edit frame, round, nearest(now))
}

// The track is solid up to where she is, and dotted from there on.
fn plot_track(edit plot: Plot, points: [Point], style: Style) {
  plot.line(points[1], points[2], style, 4.0)
  plot.line(points[0], points[1], style)
}

fn around(center: Point, toward: Direction, dots: F64) -> Point {
  offset = Vector.toward(toward, dots)
  Point { x: center.x + offset.east, y: center.y - offset.north }
}

// Rings her with the arcs of her sidelights and her stern light.
fn plot_arcs(edit plot: Plot, vessel: Vessel, center: Point) {
  for step in 0..72 {
    toward = direction(step * 50)
    for lamp in deck_lamps {
      if lights.shows(vessel, lamp, turn(vessel.heading, toward)) {
        plot.dot(around(center, toward, arc_radius), theme.lamp_style(lamp.color))
      }
    }
  }
}

// A point, and then the next few beyond it in this direction.
fn along(start: Point, toward: Direction) -> List<Point> {
  List.filled_by(8, step => around(start, toward, F64(step)))
}

fn arrow(toward: Direction) -> Str { arrows[(toward + 225) / 450 % 8] }

fn marker(vessel: Vessel, take places: List<Point>, style: Style) -> Symbol {
  text = if vessel.is_making_way() { arrow(vessel.heading) } else { "•" }
  Symbol { text, style: Style { ..style, bold: true, reverse: true }, places }
}

// Each letter goes in the middle of its arc, or else further along it.
fn arc_letters(vessel: Vessel, center: Point) -> List<Symbol> {
  middles: List<(Lamp, compass.Offset)> = [(:starboard, 560), (:port, -560), (:stern, 1800)]
  var letters = List<Symbol>()
  for (lamp, aspect) in middles {
    if not lights.shows(vessel, lamp, aspect) { continue }
    places = [0, 200, -200, 400, -400].map(shift => {
      around(center, direction(vessel.heading + aspect + shift), letter_radius)
    })

    letters.push(Symbol { text: lamp.color.letter, style: theme.lamp_style(lamp.color), places })
  }

  letters
}

// A name goes above or below its vessel, and if it can, on the side away from the other.
fn name(text: Str, at: Point, other: Point, style: Style) -> Symbol {
  away = if at.y < other.y { -4.0 } else { 4.0 }
  places = [0.0, -4.0, 4.0].flat_map(aside => [away, -away].map(down => {
    Point { x: at.x + aside, y: at.y + down }
  }))

  Symbol { text, style: Style { ..style, bold: true }, places }
}

// Puts each symbol in the first of its places where it hides none of those before it, or in its
// best place if they're all taken.
fn put_apart(edit frame: Frame, symbols: [Symbol]) {
  var taken = Set<(Int, Int)>()
  for symbol in symbols {
    choices = symbol.places.map(place => cells_under(symbol.text, place))
    cells = choices.first_where(cells => cells.all(cell => not taken.has(cell))) else choices[0]
    frame.put(cells[0].0, cells[0].1, symbol.text, symbol.style)
    taken.extend(cells)
  }
}

fn cells_under(text: Str, middle: Point) -> List<(Int, Int)> {
  (column, row) = middle.cell()
  width = text.char_count()
  List.filled_by(width, index => (column - width / 2 + index, row))
}

fn put_captions(edit frame: Frame, round: Round, second: Int) {
  encounter = round.question.encounter
  wind = "Wind {arrow(compass.reciprocal(encounter.wind))} from {three_figures(encounter.wind)}"
  frame.put(0, 0, "North ↑  {wind}", theme.muted)

  range = "{encounter.range(second).to_fixed(1)} miles"
  frame.put(0, frame.rows - 1, "{words.minutes_and_seconds(second)}  {range}  We see", theme.muted)
  for lamp in lights.visible(
    encounter.other,
    encounter.meeting(encounter.bearing(second)).aspect(),
  ) {
    frame.append(" {lamp.color.letter}", theme.lamp_style(lamp.color))
  }
}
