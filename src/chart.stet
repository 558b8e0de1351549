// The replay from overhead, with north up.
import extra/tui { Frame, Style }
import ./compass { Direction, direction, three_figures, turn }
import ./lights { Lamp }
import ./motion { Tracks, Vector }
import ./passages { Passage }
import ./plots { Plot, Point, nearest }
import ./questions { Second }
import ./rounds { Round }
import ./rules { Meeting }
import ./theme { Marks }
import ./vessels { Vessel }
import ./words

// In dots.
const arc_radius = 8.0
const letter_radius = 9.0  // Any nearer, and her name could crowd a letter out.
const border = 22.0

const arrows = ["↑", "↗", "→", "↘", "↓", "↙", "←", "↖"]
const deck_lamps: [Lamp; 3] = [:stern, :starboard, :port]

const our_track = theme.on_night(:rgb(110, 180, 255))
const her_track = theme.on_night(:rgb(255, 200, 90))

// What's replayed. The vessels move for `duration` seconds, and their tracks go on until `end`.
pub type Scene { tracks: Tracks, bearings: List<Second>, duration: F64, end: F64, has_cross: Bool }

// A pass plays until she's past. A collision course stops short, with the vessels still apart.
pub fn Scene.holding_on(round: Round) -> Scene {
  question = round.question
  share = if question.ruling is :no_risk { 1.3 } else { 0.5 }
  duration = max(question.approach.second * share, F64(round.last_bearing()))
  Scene {
    tracks: Tracks.straight(question.encounter),
    bearings: round.shown_bearings(),
    duration,
    end: max(duration, question.approach.second),
    has_cross: question.ruling is not :no_risk,
  }
}

// The second bearing is from the moment of the action, whether or not the trainee took one then.
pub fn Scene.as_sailed(passage: Passage) -> Scene {
  Scene {
    tracks: passage.tracks,
    bearings: [0, passage.tracks.action_second],
    duration: F64(passage.end_second),
    end: F64(passage.end_second),
    has_cross: passage.is_collision(),
  }
}

// `part` runs from 0 at the start of the replay to 1 at its end.
pub fn draw(edit frame: Frame, scene: Scene, part: F64, marks: Marks) {
  layout = lay_out(scene, scene.duration * part, fit(scene, frame))
  plot_lines(scene, layout).paint(edit frame)
  put_apart(edit frame, choose_symbols(scene, layout, marks))
  put_captions(edit frame, scene.tracks, layout)
}

data Projection { center: Vector, middle: Point, dots_per_mile: F64 }

fn Projection.point(self, position: Vector) -> Point {
  moved(@middle, position.minus(@center).times(@dots_per_mile))
}

// A track can only bend at the action, so all of it fits if that point and its two ends do.
fn fit(scene: Scene, frame: Frame) -> Projection {
  tracks = scene.tracks
  var low = tracks.own_position(0.0), high = low
  for second in [0.0, min(F64(tracks.action_second), scene.end), scene.end] {
    for position in [tracks.own_position(second), tracks.other_position(second)] {
      low = Vector { east: min(low.east, position.east), north: min(low.north, position.north) }
      high = Vector { east: max(high.east, position.east), north: max(high.north, position.north) }
    }
  }

  (width, height) = (F64(frame.columns * 2), F64(frame.rows * 4))
  span = high.minus(low)
  Projection {
    center: low.plus(high).times(0.5),
    middle: Point { x: width / 2.0, y: height / 2.0 },
    dots_per_mile: min((width - border) / span.east, (height - border - 8.0) / span.north),
  }
}

// A vessel's track on the chart. If she turns, it bends either astern of her or ahead.
data Track { start: Point, bend_astern: Point?, now: Point, bend_ahead: Point?, end: Point }

// Where things are on the chart at one second of the replay.
data Layout { second: F64, meeting: Meeting, projection: Projection, ours: Track, hers: Track }

fn lay_out(scene: Scene, second: F64, projection: Projection) -> Layout {
  tracks = scene.tracks
  do_we_turn = tracks.own.heading != tracks.before.own.heading
  does_she_turn = tracks.other.heading != tracks.before.other.heading
  Layout {
    second,
    meeting: tracks.meeting(nearest(second)),
    projection,
    ours: lay_track(scene, second, do_we_turn, at => projection.point(tracks.own_position(at))),
    hers: lay_track(
      scene,
      second,
      does_she_turn,
      at => projection.point(tracks.other_position(at)),
    ),
  }
}

// A straight track is given no bend, so that its dots are evenly spaced.
fn lay_track(scene: Scene, second: F64, does_turn: Bool, point_at: fn(F64) -> Point) -> Track {
  action_second = F64(scene.tracks.action_second)
  bend: Point? = if does_turn { point_at(action_second) } else { none }
  has_acted = second >= action_second
  Track {
    start: point_at(0.0),
    bend_astern: if has_acted { bend } else { none },
    now: point_at(second),
    bend_ahead: if has_acted { none } else { bend },
    end: point_at(scene.end),
  }
}

// Where two lines share a cell, it takes the color of the later one.
fn plot_lines(scene: Scene, layout: Layout) -> Plot {
  var plot = Plot.new()
  for second in scene.bearings {
    if F64(second) > layout.second { continue }
    from = layout.projection.point(scene.tracks.own_position(F64(second)))
    to = layout.projection.point(scene.tracks.other_position(F64(second)))
    plot.line(from, to, theme.faint, spacing: 2.0)
  }

  plot_track(edit plot, layout.ours, our_track)
  plot_track(edit plot, layout.hers, her_track)
  plot_arcs(edit plot, layout.meeting.other, layout.hers.now)
  plot
}

// The track is solid up to where she is, and dotted from there on.
fn plot_track(edit plot: Plot, track: Track, style: Style) {
  plot_leg(edit plot, track.start, track.bend_astern, track.now, style, spacing: 1.0)
  plot_leg(edit plot, track.now, track.bend_ahead, track.end, style, spacing: 4.0)
}

fn plot_leg(edit plot: Plot, from: Point, bend: Point?, to: Point, style: Style, spacing: F64) {
  if bend is some(corner) { plot.line(from, corner, style, spacing) }
  plot.line(bend else from, to, style, spacing)
}

fn around(center: Point, toward: Direction, dots: F64) -> Point {
  moved(center, Vector.toward(toward, dots))
}

fn moved(point: Point, dots: Vector) -> Point {
  Point { x: point.x + dots.east, y: point.y - dots.north }
}

// A dot for every 5° around her, and how far it is from her.
const ring: List<(Direction, Vector)> = List.filled_by(72, step => {
  toward = direction(step * 50)
  (toward, Vector.toward(toward, arc_radius))
})

// Rings her with the arcs of her sidelights and her stern light.
fn plot_arcs(edit plot: Plot, vessel: Vessel, center: Point) {
  for (toward, offset) in ring {
    for lamp in deck_lamps {
      if lights.shows(vessel, lamp, turn(vessel.heading, toward)) {
        plot.dot(moved(center, offset), theme.lamp_style(lamp.color))
      }
    }
  }
}

// Text on the chart, and the places where it may go, best first.
data Symbol { text: Text, style: Style, places: List<Point> }

// What matters most comes first, and so has the first choice of place.
fn choose_symbols(scene: Scene, layout: Layout, marks: Marks) -> List<Symbol> {
  (meeting, us, her) = (layout.meeting, layout.ours.now, layout.hers.now)
  var symbols: List<Symbol> = [
    marker(meeting.other, [her], her_track),
    marker(meeting.own, along(us, compass.reciprocal(meeting.bearing)), our_track),
  ]
  if scene.has_cross {
    places = along(layout.ours.end, scene.tracks.own.heading)
    symbols.push(Symbol { text: "✕", style: theme.strong, places })
  }

  symbols += [name("HER", her, us, her_track), name("US", us, her, our_track)]
  if marks is :letters { symbols += arc_letters(meeting.other, her) }
  symbols
}

// A point, and then the next few beyond it in this direction.
fn along(start: Point, toward: Direction) -> List<Point> {
  List.filled_by(8, step => around(start, toward, F64(step)))
}

fn arrow(toward: Direction) -> Str { arrows[(toward + 225) / 450 % 8] }

fn marker(vessel: Vessel, take places: List<Point>, style: Style) -> Symbol {
  text = if vessel.is_making_way() { arrow(vessel.heading) } else { "•" }
  Symbol { text, style: Style { ..style, bold: true, reverse: true }, places }
}

// Each letter goes in the middle of its arc, or else further along it.
fn arc_letters(vessel: Vessel, center: Point) -> List<Symbol> {
  middles: List<(Lamp, compass.Offset)> = [(:starboard, 560), (:port, -560), (:stern, 1800)]
  var letters = List<Symbol>()
  for (lamp, aspect) in middles {
    if not lights.shows(vessel, lamp, aspect) { continue }
    places = [0, 200, -200, 400, -400].map(shift => {
      around(center, direction(vessel.heading + aspect + shift), letter_radius)
    })

    letters.push(Symbol { text: lamp.color.letter, style: theme.lamp_style(lamp.color), places })
  }

  letters
}

// A name goes above or below its vessel, and if it can, on the side away from the other.
fn name(text: Str, at: Point, other: Point, style: Style) -> Symbol {
  away = if at.y < other.y { -4.0 } else { 4.0 }
  places = [0.0, -4.0, 4.0].flat_map(aside => [away, -away].map(down => {
    Point { x: at.x + aside, y: at.y + down }
  }))

  Symbol { text, style: Style { ..style, bold: true }, places }
}

// Puts each symbol in the first of its places where it hides none of those before it, or in its
// best place if they're all taken.
fn put_apart(edit frame: Frame, symbols: [Symbol]) {
  var taken = Set<(Int, Int)>()
  for symbol in symbols {
    choices = symbol.places.map(place => cells_under(symbol.text, place))
    cells = choices.first_where(cells => cells.all(cell => not taken.has(cell))) else choices[0]
    frame.put(cells[0].0, cells[0].1, symbol.text, symbol.style)
    taken.extend(cells)
  }
}

fn cells_under(text: Str, middle: Point) -> List<(Int, Int)> {
  (column, row) = middle.cell()
  width = text.char_count()
  List.filled_by(width, index => (column - width / 2 + index, row))
}

fn put_captions(edit frame: Frame, tracks: Tracks, layout: Layout) {
  (meeting, second) = (layout.meeting, nearest(layout.second))
  wind = "Wind {arrow(compass.reciprocal(meeting.wind))} from {three_figures(meeting.wind)}"
  frame.put(0, 0, "North ↑  {wind}", theme.muted)

  range = "{tracks.range(second).to_fixed(1)} miles"
  frame.put(0, frame.rows - 1, "{words.minutes_and_seconds(second)}  {range}  We see", theme.muted)
  for lamp in lights.visible(meeting.other, meeting.aspect()) {
    frame.append(" {lamp.color.letter}", theme.lamp_style(lamp.color))
  }
}
