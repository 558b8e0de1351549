// The replay from overhead, with north up.
import extra/tui { Frame, Style }
import ./compass { Direction, direction, three_figures, turn }
import ./lights { Lamp }
import ./motion { Tracks, Vector }
import ./passages { Passage }
import ./plots { Plot, Point, nearest }
import ./questions { Second, settling_time }
import ./rounds { Round }
import ./theme { Marks }
import ./vessels { Vessel }
import ./words

// In dots.
const arc_radius = 8.0
const letter_radius = 9.0  // Any nearer, and her name could crowd a letter out.
const border = 22.0

const arrows = ["↑", "↗", "→", "↘", "↓", "↙", "←", "↖"]
const deck_lamps: [Lamp; 3] = [:stern, :starboard, :port]

const our_track = theme.on_night(:rgb(110, 180, 255))
const her_track = theme.on_night(:rgb(255, 200, 90))

// What's replayed. The vessels move for `duration` seconds, and their tracks go on until `end`.
pub type Scene { tracks: Tracks, bearings: List<Second>, duration: F64, end: F64, has_cross: Bool }

// Text on the chart, and the places where it may go, best first.
data Symbol { text: Text, style: Style, places: List<Point> }

data Projection { center: Vector, middle: Point, dots_per_mile: F64 }

fn Projection.point(self, position: Vector) -> Point {
  offset = position.minus(@center).times(@dots_per_mile)
  Point { x: @middle.x + offset.east, y: @middle.y - offset.north }
}

fn fit(positions: [Vector], frame: Frame) -> Projection {
  var low = positions[0], high = positions[0]
  for position in positions {
    low = Vector { east: min(low.east, position.east), north: min(low.north, position.north) }
    high = Vector { east: max(high.east, position.east), north: max(high.north, position.north) }
  }

  (width, height) = (F64(frame.columns * 2), F64(frame.rows * 4))
  span = high.minus(low)
  Projection {
    center: low.plus(high).times(0.5),
    middle: Point { x: width / 2.0, y: height / 2.0 },
    dots_per_mile: min((width - border) / span.east, (height - border - 8.0) / span.north),
  }
}

// A pass plays until she's past. A collision course stops short, with the vessels still apart.
pub fn Scene.holding_on(round: Round) -> Scene {
  question = round.question
  share = if question.ruling is :no_risk { 1.3 } else { 0.5 }
  duration = max(question.approach.second * share, F64(round.last_bearing()))
  Scene {
    tracks: passages.tracks_after(question.encounter, settling_time, :hold_on, :hold_on),
    bearings: round.shown_bearings(),
    duration,
    end: max(duration, question.approach.second),
    has_cross: question.ruling is not :no_risk,
  }
}

// The second bearing is from the moment of the action, whether or not the trainee took one then.
pub fn Scene.as_sailed(passage: Passage) -> Scene {
  Scene {
    tracks: passage.tracks,
    bearings: [0, passage.tracks.action_second],
    duration: F64(passage.end_second),
    end: F64(passage.end_second),
    has_cross: passage.is_collision(),
  }
}

// `part` runs from 0 at the start of the replay to 1 at its end.
pub fn draw(edit frame: Frame, scene: Scene, part: F64, marks: Marks) {
  tracks = scene.tracks
  now = scene.duration * part
  bend = min(F64(tracks.action_second), scene.end)
  seconds = [0.0, min(now, bend), now, max(now, bend), scene.end]
  ours = seconds.map(second => tracks.own_position(second))
  hers = seconds.map(second => tracks.other_position(second))
  projection = fit(ours + hers, frame)
  (us, her) = (projection.point(ours[2]), projection.point(hers[2]))

  var plot = Plot.new()
  for second in scene.bearings {
    if F64(second) > now { continue }
    from = projection.point(tracks.own_position(F64(second)))
    plot.line(from, projection.point(tracks.other_position(F64(second))), theme.faint, 2.0)
  }

  meeting = tracks.meeting(nearest(now))
  have_we_turned = tracks.own.heading != tracks.before.own.heading
  has_she_turned = tracks.other.heading != tracks.before.other.heading
  plot_track(edit plot, ours.map(place => projection.point(place)), have_we_turned, our_track)
  plot_track(edit plot, hers.map(place => projection.point(place)), has_she_turned, her_track)
  plot_arcs(edit plot, meeting.other, her)
  plot.paint(edit frame)

  // What matters most has the first choice of place.
  var symbols: List<Symbol> = [
    marker(meeting.other, [her], her_track),
    marker(meeting.own, along(us, compass.reciprocal(meeting.bearing)), our_track),
  ]
  if scene.has_cross {
    places = along(projection.point(ours[4]), tracks.own.heading)
    symbols.push(Symbol { text: "✕", style: theme.strong, places })
  }

  symbols += [name("HER", her, us, her_track), name("US", us, her, our_track)]
  if marks is :letters { symbols += arc_letters(meeting.other, her) }
  put_apart(edit frame, symbols)
  put_captions(edit frame, tracks, nearest(now))
}

// The track is solid up to where she is, and dotted from there on. Each part has a point where it
// may bend. A straight track is drawn without them, so that its dots are evenly spaced.
fn plot_track(edit plot: Plot, points: [Point], has_bend: Bool, style: Style) {
  step = if has_bend { 1 } else { 2 }
  for from in 2..4 by step { plot.line(points[from], points[from + step], style, 4.0) }
  for from in 0..2 by step { plot.line(points[from], points[from + step], style) }
}

fn around(center: Point, toward: Direction, dots: F64) -> Point {
  offset = Vector.toward(toward, dots)
  Point { x: center.x + offset.east, y: center.y - offset.north }
}

// Rings her with the arcs of her sidelights and her stern light.
fn plot_arcs(edit plot: Plot, vessel: Vessel, center: Point) {
  for step in 0..72 {
    toward = direction(step * 50)
    for lamp in deck_lamps {
      if lights.shows(vessel, lamp, turn(vessel.heading, toward)) {
        plot.dot(around(center, toward, arc_radius), theme.lamp_style(lamp.color))
      }
    }
  }
}

// A point, and then the next few beyond it in this direction.
fn along(start: Point, toward: Direction) -> List<Point> {
  List.filled_by(8, step => around(start, toward, F64(step)))
}

fn arrow(toward: Direction) -> Str { arrows[(toward + 225) / 450 % 8] }

fn marker(vessel: Vessel, take places: List<Point>, style: Style) -> Symbol {
  text = if vessel.is_making_way() { arrow(vessel.heading) } else { "•" }
  Symbol { text, style: Style { ..style, bold: true, reverse: true }, places }
}

// Each letter goes in the middle of its arc, or else further along it.
fn arc_letters(vessel: Vessel, center: Point) -> List<Symbol> {
  middles: List<(Lamp, compass.Offset)> = [(:starboard, 560), (:port, -560), (:stern, 1800)]
  var letters = List<Symbol>()
  for (lamp, aspect) in middles {
    if not lights.shows(vessel, lamp, aspect) { continue }
    places = [0, 200, -200, 400, -400].map(shift => {
      around(center, direction(vessel.heading + aspect + shift), letter_radius)
    })

    letters.push(Symbol { text: lamp.color.letter, style: theme.lamp_style(lamp.color), places })
  }

  letters
}

// A name goes above or below its vessel, and if it can, on the side away from the other.
fn name(text: Str, at: Point, other: Point, style: Style) -> Symbol {
  away = if at.y < other.y { -4.0 } else { 4.0 }
  places = [0.0, -4.0, 4.0].flat_map(aside => [away, -away].map(down => {
    Point { x: at.x + aside, y: at.y + down }
  }))

  Symbol { text, style: Style { ..style, bold: true }, places }
}

// Puts each symbol in the first of its places where it hides none of those before it, or in its
// best place if they're all taken.
fn put_apart(edit frame: Frame, symbols: [Symbol]) {
  var taken = Set<(Int, Int)>()
  for symbol in symbols {
    choices = symbol.places.map(place => cells_under(symbol.text, place))
    cells = choices.first_where(cells => cells.all(cell => not taken.has(cell))) else choices[0]
    frame.put(cells[0].0, cells[0].1, symbol.text, symbol.style)
    taken.extend(cells)
  }
}

fn cells_under(text: Str, middle: Point) -> List<(Int, Int)> {
  (column, row) = middle.cell()
  width = text.char_count()
  List.filled_by(width, index => (column - width / 2 + index, row))
}

fn put_captions(edit frame: Frame, tracks: Tracks, second: Int) {
  meeting = tracks.meeting(second)
  wind = "Wind {arrow(compass.reciprocal(meeting.wind))} from {three_figures(meeting.wind)}"
  frame.put(0, 0, "North ↑  {wind}", theme.muted)

  range = "{tracks.range(second).to_fixed(1)} miles"
  frame.put(0, frame.rows - 1, "{words.minutes_and_seconds(second)}  {range}  We see", theme.muted)
  for lamp in lights.visible(meeting.other, meeting.aspect()) {
    frame.append(" {lamp.color.letter}", theme.lamp_style(lamp.color))
  }
}
