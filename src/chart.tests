import ./decisions { Decision }
import ./lights { Color }
import ./motion { ActionSecond }
import ./questions { Question }
import ./reckoning { Leg, degrees, her_to_us, us_to_her }
import ./samples { sample }
import ./screens { Cell, cells_where }
import ./situations { Situation }

fn frame_of(scene: Scene, part: F64, size: (Int, Int), marks: Marks = :letters) -> Frame {
  var frame = Frame.new(size)
  draw(edit frame, scene, part, marks)
  frame
}

fn drawn(round: Round, part: F64, size: (Int, Int) = (36, 16)) -> Text {
  frame_of(Scene.holding_on(round), part, size).text()
}

fn row_of(chart: Str, name: Str) -> Int {
  chart.lines().find_where(line => line.contains(name)) else panic("{name} isn't in {chart}")
}

test "both vessels stay on the chart, and north is up" {
  round = Round.new(sample(each(Situation.all), each(0..3)))
  size = each((36, 16), (100, 50))
  start = drawn(round, 0.0, size)
  is_she_north = round.question.encounter.start.north > 0.0
  expect (row_of(start, "HER") < row_of(start, "US")) == is_she_north

  end = drawn(round, 1.0, size)
  expect end.contains("HER") and end.contains("US")
}

test "a cross marks where they would collide, and only then" {
  expect drawn(Round.new(sample(:head_on)), 1.0).contains("✕")
  expect not drawn(Round.new(sample(:clear_of_power)), 1.0).contains("✕")
}

// The round when its last bearing has just been taken, at this second.
fn round_at(question: Question, second: Second) -> Round {
  var round = Round.new(question)
  round.advance(second)
  round.take_bearing()
  round
}

// What's between the captions on the smallest chart.
fn smallest(scene: Scene, part: F64) -> Text {
  frame_of(scene, part, (34, 15)).text().lines()[1..14].join("\n")
}

fn smallest_at_end(question: Question, last_bearing: Second) -> Text {
  smallest(Scene.holding_on(round_at(question, last_bearing)), 1.0)
}

test "the cross isn't hidden by her name, or by a vessel that's stopped" {
  question = each(sample(:overtaking, 0), sample(:meeting_fishing, 10))
  expect smallest_at_end(question, 120).contains("✕")
}

test "our vessel doesn't hide the letter of her red arc" {
  expect smallest_at_end(sample(:crossing_to_starboard, 55), 240).replace("HER", "").contains("R")
}

test "her arrow doesn't hide ours" {
  chart = smallest_at_end(sample(:overtaken, 10159), 240)
  expect arrows.sum(arrow => chart.count(arrow)) == 2
}

// Expects both vessels, their names, any cross, and the letters of her arcs if she's making way.
fn expect_nothing_hidden(chart: Str, question: Question, has_cross: Bool) {
  expect arrows.sum(arrow => chart.count(arrow)) + chart.count("•") == 2
  expect chart.count("US") == 1 and chart.count("HER") == 1
  expect chart.count("✕") == if has_cross { 1 } else { 0 }
  is_making_way = question.encounter.other.knots > 0
  for color in Color.all {
    expect chart.replace("HER", "").count(color.letter) == if is_making_way { 1 } else { 0 }
  }
}

test "at any moment, the smallest chart has both vessels, their names, the cross and the letters" (
  seed: u32,
  last_bearing: Second,
) {
  question = sample(each(Situation.all), seed)
  scene = Scene.holding_on(round_at(question, last_bearing))
  for tenths in 0..=10 {
    chart = smallest(scene, F64(tenths) / 10.0)
    expect_nothing_hidden(chart, question, has_cross: question.ruling is not :no_risk)
  }
}

test "the caption gives the lights that we saw" {
  round = Round.new(sample(each(Situation.all)))
  letters = round.question.lamps(0).map(lamp => lamp.color.letter).join(" ")
  expect drawn(round, 0.0).trim().ends_with("We see {letters}")
}

// The tests below read a large chart as a trainee would, and compare it with dead reckoning.

// The captions are the top row and the bottom one, and `cells` has what's between them.
data Replay { top: Text, bottom: Text, cells: List<Cell> }

fn Replay.of(round: Round, part: F64, marks: Marks = :dots) -> Replay {
  Replay.showing(Scene.holding_on(round), part, marks)
}

fn Replay.showing(scene: Scene, part: F64, marks: Marks = :dots) -> Replay {
  frame = frame_of(scene, part, (100, 50), marks)
  cells = cells_where(frame, char => char != ' ').filter(cell => 0 < cell.row < 49)
  lines = frame.text().lines()
  Replay { top: lines[0], bottom: lines[49], cells }
}

// A vessel's marker is in reverse, in the color of her name. Only US has a U, and only HER an H.
fn Replay.vessel(self, initial: Char) -> Cell {
  name = @cells.first_where(cell => cell.char == initial) else panic("{initial} has no name")
  marker = @cells.first_where(cell => cell.style.reverse and cell.style.color == name.style.color)
    else panic("{initial} has no marker")
  expect (marker.row - name.row).abs() == 1 and marker.column - name.column == 1
  marker
}

fn Replay.second(self) -> Int {
  [some(minutes), some(seconds)] =
    @bottom.cut(' ').0.split(':').map(number => number.to_int()) else panic("{@bottom} has no time")
  minutes * 60 + seconds
}

// In braille dots, which are square. North is up, and east is to the right.
fn between(from: Cell, to: Cell) -> Leg {
  Leg { east: F64(to.column - from.column) * 2.0, north: F64(from.row - to.row) * 4.0 }
}

// Whether one cell is on this bearing from another, to within the diagonal of a cell.
fn lies_toward(from: Cell, to: Cell, bearing: F64) -> Bool {
  leg = between(from, to)
  off = leg.right_of(bearing).abs()
  leg.miles() * min(off, 90.0).to_radians().sin() <= 4.5
}

table arrow_points(arrow: Char) -> F64? {
  '↑'  => 0.0
  '↗'  => 45.0
  '→'  => 90.0
  '↘'  => 135.0
  '↓'  => 180.0
  '↙'  => 225.0
  '←'  => 270.0
  '↖'  => 315.0
  else => none
}

fn is_nearest_arrow(arrow: Char, bearing: F64) -> Bool {
  arrow_points(arrow) is some(points) and reckoning.toward(bearing).points_at(points, 22.51)
}

// The verdict came at 2:00.
fn any_round() -> Round { round_at(sample(each(Situation.all), each(0..3)), 120) }

test "she's drawn on her true bearing from us, and the caption has her range" {
  round = any_round()
  replay = Replay.of(round, each(0.0, 0.5, 1.0))
  to_her = us_to_her(round.question.encounter, replay.second())
  expect lies_toward(replay.vessel('U'), replay.vessel('H'), to_her.right_of(0.0))

  miles = replay.bottom.words().get(1)?.to_float() else panic("there's no range")
  expect miles.is_near(to_her.miles(), 0.051)
}

test "each vessel's arrow points along her heading, and she moves that way" {
  round = any_round()
  (start, end) = (Replay.of(round, 0.0), Replay.of(round, 1.0))
  encounter = round.question.encounter
  for (initial, vessel) in [('U', encounter.own), ('H', encounter.other)] {
    (from, to) = (start.vessel(initial), end.vessel(initial))
    if vessel.knots == 0 {
      expect from.char == '•' and to == from
    } else {
      expect is_nearest_arrow(from.char, degrees(vessel.heading)) and to.char == from.char
      expect to != from and lies_toward(from, to, degrees(vessel.heading))
    }
  }
}

test "each track is in its vessel's color and on her course, and the bearing runs from us to her" {
  round = any_round()
  encounter = round.question.encounter
  replay = Replay.of(round, 0.0)
  (us, her) = (replay.vessel('U'), replay.vessel('H'))
  for (from, color, bearing) in [
    (us, us.style.color, degrees(encounter.own.heading)),
    (her, her.style.color, degrees(encounter.other.heading)),
    (us, theme.faint.color, us_to_her(encounter, 0).right_of(0.0)),
  ] {
    dots = replay.cells.filter(cell => cell.style.color == color and not cell.style.bold)
    expect dots.all(cell => lies_toward(from, cell, bearing))
    expect not dots.is_empty() or (from == her and encounter.other.knots == 0)
  }
}

test "a track is solid astern of its vessel, and dotted ahead" {
  // The replay of a collision course ends half way, so the two parts are equally long.
  round = Round.new(sample(:crossing_to_starboard, each(0..4)))
  encounter = round.question.encounter
  (initial, vessel) = each(('U', encounter.own), ('H', encounter.other))
  replay = Replay.of(round, 1.0)
  marker = replay.vessel(initial)
  var ahead = 0, astern = 0
  for cell in replay.cells {
    if cell.style.color != marker.style.color or cell.style.bold { continue }
    dots = Int(u32(Int(cell.char) - 0x2800).count_ones())
    if between(marker, cell).off_the_bow(vessel).abs() < 90.0 {
      ahead += dots
    } else {
      astern += dots
    }
  }

  expect ahead > 0 and astern > 2 * ahead
}

test "her green arc is to starboard, her red to port and her white astern, unless she's stopped" {
  round = any_round()
  other = round.question.encounter.other
  marks = each(Marks.all)
  replay = Replay.of(round, 0.0, marks)
  her = replay.vessel('H')
  for (color, middle) in [(Color.green, 56.0), (Color.red, -56.0), (Color.white, 180.0)] {
    arc = replay.cells.filter(cell => cell.style == theme.lamp_style(color))
    expect arc.is_empty() == (other.knots == 0)

    // An arc reaches 67.5° from its middle at most, and a cell can be 30° out on so small a ring.
    bearing = degrees(other.heading) + middle
    expect arc.all(cell => between(her, cell).points_at(bearing, 97.5))
    letters = arc.filter(cell => "{cell.char}" == color.letter)
    expect letters.size == if marks is :letters and other.knots > 0 { 1 } else { 0 }
    expect letters.all(cell => between(her, cell).points_at(bearing, 30.0))
  }
}

test "her name doesn't cover the letter of an arc" {
  replay = Replay.of(Round.new(sample(:crossing_to_starboard, 14)), 0.0, :letters)
  expect replay.cells.any(cell => cell.char == 'W')
}

test "the cross is ahead of both vessels, or beside one that's stopped" {
  is_beside_her = each(false, true)
  round = if is_beside_her { Round.new(sample(:meeting_fishing, 10)) } else { any_round() }
  encounter = round.question.encounter
  replay = Replay.of(round, 0.0)
  cross = replay.cells.first_where(cell => cell.char == '✕')
  if round.question.ruling is not :no_risk and encounter.other.knots == 0 {
    expect cross is some(place) and between(replay.vessel('H'), place).miles() < 9.0
    return
  }

  expect (cross is none) == (round.question.ruling is :no_risk)
  if cross is some(place) {
    expect lies_toward(replay.vessel('U'), place, degrees(encounter.own.heading))
    expect between(replay.vessel('H'), place).off_the_bow(encounter.other).abs() < 45.0
  }
}

test "the wind's arrow points where it's blowing" {
  round = any_round()
  wind = round.question.encounter.wind
  ["North", "↑", "Wind", blows, "from", from] =
    Replay.of(round, 0.0).top.words().list() else panic("there's no wind")
  expect from == "{(wind / 10).zero_pad(3)}°"
  expect is_nearest_arrow(blows.char_list()[0], degrees(wind) + 180.0)
}

test "a pass is replayed until she's past, and a collision course stops short" {
  round = any_round()
  (_, nearest_second) = reckoning.nearest_pass(round.question.encounter)
  end = Replay.of(round, 1.0).second()
  expect end >= 120 and (end > nearest_second) == (round.question.ruling is :no_risk)
}

test "the caption's lights follow her round as she passes" {
  round = any_round()
  encounter = round.question.encounter
  replay = Replay.of(round, each(0.5, 1.0))
  aspect = her_to_us(encounter, replay.second()).off_the_bow(encounter.other)
  lamps = lights.visible(encounter.other, turn(0, direction(nearest(aspect * 10.0))))
  expect replay.bottom.cut_text("We see ").1 == lamps.map(lamp => lamp.color.letter).join(" ")
}

// The tests below are of the replay after an action.

test "at any moment of a run, the smallest chart has everything, and a cross only for a collision" (
  seed: u32,
  at: ActionSecond,
) {
  set_time_limit(120s)
  question = sample(each(Situation.all), seed)
  decision = Decision.of(question, at) else return
  for passage in decision.passages {
    for part in [0.0, 0.3, 0.6, 0.9, 1.0] {
      chart = smallest(Scene.as_sailed(passage), part)
      expect_nothing_hidden(chart, question, has_cross: passage.approach.miles <= 0.03)
    }
  }
}

fn Replay.marker(self, track: Style) -> Cell {
  @cells.first_where(cell => cell.style.reverse and cell.style.color == track.color)
    else panic("there's no marker")
}

// How far a vessel has come by this second, if she goes on as `after` from `at`.
fn made_good(before: Vessel, after: Vessel, at: Int, second: Int) -> Leg {
  first = reckoning.sailed(before, min(second, at))
  rest = reckoning.sailed(after, max(second - at, 0))
  Leg { east: first.east + rest.east, north: first.north + rest.north }
}

test "each vessel ends where she sailed to, on her new heading, and the caption agrees" {
  question = sample(each(Situation.all), each(0..3))
  at: ActionSecond = each(120, 205, 240)
  passage = (Decision.of(question, at) else return).passages[each(0..3)]
  (before, after) = (question.encounter, passage.tracks)
  scene = Scene.as_sailed(passage)
  (start, end) = (Replay.showing(scene, 0.0), Replay.showing(scene, 1.0))
  for (track, first, last) in [
    (our_track, before.own, after.own),
    (her_track, before.other, after.other),
  ] {
    (from, to) = (start.marker(track), end.marker(track))
    expect if last.knots == 0 {
      to.char == '•'
    } else {
      is_nearest_arrow(to.char, degrees(last.heading))
    }

    // In a collision, our marker makes room for hers.
    if passage.is_collision() and track == our_track { continue }
    expect lies_toward(from, to, made_good(first, last, at, end.second()).right_of(0.0))
  }

  to_us = her_to_us(reckoning.from_second(before, at, after.own, after.other), end.second() - at)
  lamps =
    lights.visible(after.other, turn(0, direction(nearest(to_us.off_the_bow(after.other) * 10.0))))
  letters = lamps.map(lamp => lamp.color.letter).join(" ")
  expect end.second() == passage.end_second
  expect end.bottom.ends_with("{to_us.miles().to_fixed(1)} miles  We see {letters}")
}

test "our track runs north until the action, and then on the new heading" {
  (at, miles): (ActionSecond, F64) = each((120, 0.27), (205, 0.46), (240, 0.53))
  scene = Scene.as_sailed(samples.asked(samples.from_starboard(), at).passages[2])
  expect scene.tracks.own_position(F64(at)).north.is_near(miles, 0.005)
  [start, bend] = [0.0, F64(at)].map(
    second => Replay.showing(scene, second / scene.duration).marker(our_track)
  ) else panic("there are two")
  dots = Replay.showing(scene, each(0.0, 0.5, 1.0)).cells.filter(cell => cell.style == our_track)
  expect dots.any(cell => cell.row > bend.row) and dots.any(cell => cell.column > bend.column + 9)
  for cell in dots {
    expect if cell.row > bend.row {
      lies_toward(start, cell, 0.0)
    } else {
      lies_toward(bend, cell, 60.0)
    }
  }
}

test "the second bearing appears at the action, and runs from where we were then" {
  at: ActionSecond = each(120, 205, 240)
  scene = Scene.as_sailed(samples.asked(samples.from_starboard(), at).passages[2])
  [start, before, after] = [0.0, F64(at) - 0.1, F64(at) + 0.1].map(
    second => Replay.showing(scene, second / scene.duration)
  ) else panic("there are three")
  [too_soon, drawn_then] = [before, after].map(replay => replay.cells.filter(cell => {
    cell.style == theme.faint and not lies_toward(start.marker(our_track), cell, 45.0)
  })) else panic("there are two")

  expect too_soon.is_empty() and drawn_then.size > 10
  expect drawn_then.all(cell => lies_toward(after.marker(our_track), cell, 45.0))
}

test "if she turns at 4:00, we see her green light at 3:50 and her red at 4:10" {
  scene = Scene.as_sailed(samples.asked(samples.from_port(), 240).passages[1])
  (second, letters) = each((230, "W G"), (250, "W R"))
  replay = Replay.showing(scene, F64(second) / scene.duration)
  expect replay.second() == second and replay.bottom.ends_with("We see {letters}")
}
