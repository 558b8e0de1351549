import ./decisions { Decision }
import ./motion { ActionSecond, Encounter, Vector }
import ./questions { Question }
import ./reckoning { degrees, us_to_her }
import ./samples { first_samples, sample }
import ./screens { Cell, cells_where }
import ./situations { Situation }
import ./vessels { Vessel }

fn drawn(round: Round, size: (Int, Int)) -> Frame {
  var frame = Frame.new(size)
  draw(edit frame, round, :dots)
  frame
}

// The lights on the screen, from the top down and then from left to right.
fn spots(frame: Frame) -> List<Cell> { cells_where(frame, char => char == '●') }

test "every visible light is drawn in its color and its order, and nothing else is" {
  var round = Round.new(sample(each(Situation.all), each(0..3)))
  size = each((80, 12), (80, 13), (200, 13), (80, 60))
  for _ in 0..=4 {
    expected = round.question.lamps(round.second).map(lamp => theme.lamp_color(lamp.color))
    expect spots(drawn(round, size)).map(spot => spot.style.color) == expected
    round.advance(60)
  }
}

test "a vessel crossing from starboard is right of our bow, with her masthead light leading" {
  round = Round.new(sample(:crossing_to_starboard, each(0..6)))
  [.., masthead, red] = spots(drawn(round, (80, 17))) else panic("she has two lights or more")
  expect red.column > 40 and masthead.column < red.column and masthead.row < red.row
}

test "the view looks aft at a vessel that's overtaking us" {
  text = drawn(Round.new(sample(:overtaken, each(0..6))), (80, 17)).text()
  expect text.contains("QUARTER") and not text.contains("BOW")
}

test "a lone light on a steady bearing stays under the pointer as she closes" {
  var round = Round.new(sample(:power_meets_sail, each(0..8)))
  round.advance(each(0, 240))
  frame = drawn(round, (80, 17))
  [light] = spots(frame) else return
  pointer = frame.text().lines()[1].char_list().find('▾') else panic("there's a pointer")
  expect (light.column - pointer).abs() <= 1
}

test "her lights change on the screen at the second that they change at sea" {
  passes = first_samples(:clear_of_power, 40)
  changing = passes.filter(pass => pass.lamps(0) != pass.lamps(240))
  var round = Round.new(changing[each(0..5)])
  for second in 0..=240 {
    expected = round.question.lamps(second).map(lamp => theme.lamp_color(lamp.color))
    expect spots(drawn(round, (80, 12))).map(spot => spot.style.color) == expected
    round.advance(1)
  }
}

// Each situation, at 0:00 and at 4:00.
fn any_round() -> Round {
  var round = Round.new(sample(each(Situation.all), each(0..6)))
  round.advance(each(0, 240))
  round
}

fn spot_of(lamp: Lamp, round: Round, frame: Frame) -> Cell? {
  spots(frame)[try round.question.lamps(round.second).find(lamp)]
}

// From 1 if her bow points straight to our right, to -1 if it points straight to our left.
fn bow_to_our_right(round: Round) -> F64 {
  encounter = round.question.encounter
  -us_to_her(encounter, round.second).off_the_bow(encounter.other).to_radians().sin()
}

// Expects that the first light is toward her bow from the second. End on, they may be in line.
fn expect_leads(front: Cell, back: Cell, round: Round) {
  rightward = bow_to_our_right(round)
  lead = (front.column - back.column) * if rightward > 0.0 { 1 } else { -1 }
  expect lead >= if rightward.abs() > 0.3 { 1 } else { 0 }
}

test "a ship's lower masthead light leads the higher one, and both are above her sidelights" {
  round = any_round()
  frame = drawn(round, each((80, 12), (160, 45)))
  masthead = spot_of(:masthead, round, frame) else return
  sidelights = [Lamp.port, :starboard].filter_map(lamp => spot_of(lamp, round, frame))
  expect sidelights.all(sidelight => masthead.row < sidelight.row)
  if sidelights is [sidelight] { expect_leads(masthead, sidelight, round) }
  if sidelights is [red, green] {
    expect green.column < masthead.column < red.column and green.row == red.row
  }

  aft = spot_of(:aft_masthead, round, frame) else return
  expect aft.row < masthead.row
  expect_leads(masthead, aft, round)
  if bow_to_our_right(round).abs() < 0.03 { expect (aft.column - masthead.column).abs() <= 1 }
}

test "as we cross a ship's bow, her masthead lights swing round with her sidelights" {
  encounter = Encounter {
    own: Vessel { class: :motor_boat, heading: 900, knots: 12 },
    other: Vessel { class: :ship, heading: 1800, knots: 5 },
    wind: 0,
    start: Vector { east: 0.3, north: 1.5 },
  }

  question = Question.of(encounter) else panic("it's fair")
  expect question.lamps(0).has(:starboard) and question.lamps(240).has(:port)

  var round = Round.new(question)
  round.advance(each(0, 240))
  [aft, masthead, _] = spots(drawn(round, (160, 45))) else panic("she has three")
  expect_leads(masthead, aft, round)
}

test "all-round lights are in a vertical line, above any others" {
  round = any_round()
  if round.question.encounter.other.class is :motor_boat | :ship | :yacht { return }
  found = spots(drawn(round, each((80, 12), (160, 45))))
  [upper, lower, ..] = found else panic("she has two")
  expect upper.column == lower.column and upper.row < lower.row
  expect found[2..].all(spot => spot.row > lower.row)
}

// Reads the compass along the top, at a column or between two.
fn compass_at(frame: Frame, column: F64) -> F64 {
  tape = frame.text().lines()[0]
  figures = tape.words().filter(word => word != "'")
  middles = figures.map(figure => F64((tape.find_bytes(figure) else panic("it's there")) + 1))
  bearings = figures.map(figure => figure.to_int() else panic("{figure} isn't a bearing"))
  span = F64((bearings[bearings.size - 1] - bearings[0]).floor_mod(360))
  F64(bearings[0]) + span * (column - middles[0]) / (middles[middles.size - 1] - middles[0])
}

// A column is 0.75° here. Rounding the compass, her bearing and her lights can cost three of them.
const wide = (160, 45)
const compass_tolerance = 2.25

test "her lights are under her bearing on the compass, and the pointer under her first" {
  round = any_round()
  encounter = round.question.encounter
  frame = drawn(round, wide)
  columns = spots(frame).map(spot => spot.column)
  middle = F64(columns.sum()) / F64(columns.size)
  expect us_to_her(encounter, round.second).points_at(compass_at(frame, middle), compass_tolerance)

  // The pointer can go out of view as we turn to follow her, but not while her bearing is steady.
  pointer = frame.text().lines()[1].char_list().find('▾')
  expect pointer is not none or (round.question.ruling is :no_risk and round.second > 0)
  if pointer is some(column) {
    expect us_to_her(encounter, 0).points_at(compass_at(frame, F64(column)), compass_tolerance)
  }
}

table degrees_from_bow(label: Str) -> F64? {
  "BOW"               => 0.0
  "STARBOARD BOW"     => 45.0
  "STARBOARD BEAM"    => 90.0
  "STARBOARD QUARTER" => 135.0
  "STERN"             => 180.0
  "PORT QUARTER"      => -135.0
  "PORT BEAM"         => -90.0
  "PORT BOW"          => -45.0
  else                => none
}

test "each part of our deck is named under its own bearing" {
  round = any_round()
  frame = drawn(round, wide)
  bottom = frame.text().lines()[wide.1 - 1]
  labels = bottom.split_text("  ").map(label => label.trim()).filter(label => label != "")
  expect labels.size >= 2

  var column = 0
  for label in labels {
    column += bottom[column..].find_bytes(label) else panic("it's there")
    off_the_bow = degrees_from_bow(label) else panic("{label} isn't a part of the deck")
    part = reckoning.toward(degrees(round.question.encounter.own.heading) + off_the_bow)
    expect part.points_at(compass_at(frame, F64(column + label.size / 2)), compass_tolerance)
    column += label.size
  }
}

test "our rail rises to a point at the bow" {
  round = Round.new(sample(:head_on))
  frame = drawn(round, wide)
  rows = frame.text().lines().map(row => row.char_list())
  top = rows.first_where(row => row.any(char => char is '⠁'..='⣿')) else panic("there's a rail")
  bow = reckoning.toward(degrees(round.question.encounter.own.heading))
  for column, char in top {
    if char is '⠁'..='⣿' { expect bow.points_at(compass_at(frame, F64(column)), 15.0) }
  }
}

test "no star is near enough to be taken for one of her lights" {
  frame = drawn(any_round(), (80, 12))
  stars = cells_where(frame, char => char == '.')
  for spot in spots(frame) {
    expect stars.all(star => (star.column - spot.column).abs() > 5)
  }
}

test "all through a run, exactly her visible lights are drawn, under her bearing" {
  set_time_limit(120s)
  question = sample(each(Situation.all), each(0..3))
  at: ActionSecond = each(120, 205, 240)
  passage = (Decision.of(question, at) else return).passages[each(0..3)]
  rest = reckoning.from_second(question.encounter, at, passage.tracks.own, passage.tracks.other)
  size = each((80, 12), wide)
  for step in 0..=12 {
    elapsed = (passage.end_second - at) * step / 12
    var frame = Frame.new(size)
    draw_run(edit frame, passage, at + elapsed, :dots)
    aspect = reckoning.her_to_us(rest, elapsed).off_the_bow(rest.other)
    lamps = lights.visible(rest.other, turn(0, direction(nearest(aspect * 10.0))))
    found = spots(frame)
    expect found.map(spot => spot.style.color) == lamps.map(lamp => theme.lamp_color(lamp.color))
    if size != wide { continue }

    middle = F64(found.sum(spot => spot.column)) / F64(found.size)
    expect us_to_her(rest, elapsed).points_at(compass_at(frame, middle), compass_tolerance)
  }
}

test "in a run, our bow is under our new heading" {
  var frame = Frame.new(wide)
  draw_run(edit frame, samples.asked(samples.from_starboard()).passages[2], 120, :dots)
  column = frame.text().lines()[wide.1 - 1].find_bytes("  BOW") else panic("the bow is in view")
  expect reckoning.toward(60.0).points_at(compass_at(frame, F64(column + 3)), compass_tolerance)
}

test "the view doesn't jump to her other side as she draws right round us" {
  first = samples.from_starboard().meeting(0)
  now = Meeting { ..first, bearing: direction(450 + each(900, 1500, 1700)) }
  expect turn(facing(Sight { first, now, second: 0, miles: 1.0, lamps: [] }), now.bearing) == 380
}
