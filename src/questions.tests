import ./app { App }
import ./motion { Vector }
import ./samples { vessel }
import ./storage { Saved }
import ./vessels { Class }

// Places her so that, after ten minutes, she's `miles_north` of us. The wind is from the north.
fn encounter(own: Vessel, other: Vessel, miles_north: F64 = 0.0) -> Encounter {
  closing = motion.velocity(own).minus(motion.velocity(other))
  start = closing.times(1.0 / 6.0).plus(Vector { east: 0.0, north: miles_north })
  Encounter { own, other, wind: 0, start }
}

fn ruling(own: Vessel, other: Vessel, miles_north: F64 = 0.0) -> Ruling? {
  Question.of(encounter(own, other, miles_north))?.ruling
}

const eastbound = vessel(90, 5)

test "the ruling follows from how near they pass, and a near miss is thrown out" {
  expect ruling(eastbound, vessel(270, 5)) == :both_turn
  expect ruling(eastbound, vessel(270, 5), 0.3) is none
  expect ruling(eastbound, vessel(270, 5), 0.8) == :no_risk
}

test "a ship has to pass a mile off" {
  expect ruling(eastbound, vessel(270, 5, :ship), 0.8) is none
  expect ruling(eastbound, vessel(270, 5, :ship), 1.05) == :no_risk
}

// She starts this many miles ahead of us and to port, and heads the other way. The two close by two
// thirds of a mile in the four minutes.
fn ruling_from(class: Class, ahead: F64, to_port: F64 = 0.0) -> Ruling? {
  start = Vector { east: ahead, north: to_port }
  Question.of(Encounter { own: eastbound, other: vessel(270, 5, class), wind: 0, start })?.ruling
}

test "a collision is within 0.03 miles, and a clear pass is half a mile off, or one for a ship" {
  expect ruling_from(:yacht, 1.8, 0.029) == :we_give_way(:less_hampered)
  expect ruling_from(:yacht, 1.8, 0.031) is none
  expect ruling_from(:yacht, 1.0, 0.49) is none and ruling_from(:yacht, 1.0, 0.51) == :no_risk
  expect ruling_from(:ship, 1.0, 0.99) is none and ruling_from(:ship, 1.0, 1.01) == :no_risk
}

test "a clear pass is thrown out unless her bearing has moved 5° by 2:00" {
  expect ruling_from(:yacht, 1.4, 0.51) == :no_risk  // 5.5°
  expect ruling_from(:yacht, 1.5, 0.51) is none      // 4.8°
}

test "she stays between a quarter of a mile and 2 miles off" {
  expect ruling_from(:motor_boat, each(0.92, 1.99)) == :both_turn
  expect ruling_from(:motor_boat, each(0.91, 2.01)) is none
}

test "between head-on and crossing is thrown out" {
  expect ruling(eastbound, vessel(each(250, 260, 280, 290), 5)) is none
  expect ruling(eastbound, vessel(310, 5)) == :we_give_way(:crossing)
}

test "between crossing and overtaking is thrown out" {
  expect ruling(eastbound, vessel(60, 12, :ship)) == :she_gives_way(:overtaking)
  expect ruling(eastbound, vessel(45, 12, :ship)) is none
  expect ruling(eastbound, vessel(25, 12, :ship)) == :we_give_way(:crossing)
}

test "a vessel that's out of sight, or that's drawing away, is thrown out" {
  expect ruling(eastbound, vessel(270, 15, :ship)) is none
  closing = encounter(eastbound, vessel(270, 5))
  expect Question.of(Encounter { ..closing, start: closing.start.times(-0.3) }) is none
}

test "a yacht that's head to wind or on a dead run is thrown out" {
  expect ruling(eastbound, vessel(each(10, 180), 5, :yacht)) is none
  expect ruling(eastbound, vessel(300, 5, :yacht)) == :we_give_way(:less_hampered)
}

test "a yacht whose lights don't give her tack away is thrown out" {
  expect ruling(vessel(45, 5, :yacht), vessel(315, 5, :yacht)) == :we_give_way(:port_tack)
  expect ruling(vessel(45, 5, :yacht), vessel(200, 5, :yacht)) is none
}

test "a lone stern light can't be identified, even by a lucky guess" {
  overtaking = encounter(vessel(90, 8, :yacht), vessel(90, 4))
  question = Question.of(overtaking) else panic("it's fair")
  expect question.ruling == :we_give_way(:overtaking)
  expect question.accepts(:unknown, 0) and not question.accepts(:known(:power), 0)
}

// She crosses well ahead of us, and turns her stern to us the sooner the less her heading is.
fn drawing_ahead(heading: Int) -> Question? {
  Question.of(Encounter {
    own: vessel(0, 10),
    other: vessel(heading, 8),
    wind: 0,
    start: Vector.toward(3500, 1.2),
  })
}

test "a vessel that shows her type at 0:00, and only a stern light by 1:00, is thrown out" {
  expect drawing_ahead(each(58, 62)) is none
}

test "a watch doesn't open with a vessel whose type is gone in a fifth of a second" {
  question = App.new(Saved {}, 2401).round.question
  expect question.lamps(2) != [:stern] or question.lamps(0) == [:stern]
}

test "she's asked about if she shows her type until after 1:00, or never shows it" {
  (heading, lamps): (Int, List<Lamp>) = each((63, [:masthead, :starboard]), (57, [:stern]))
  question = drawing_ahead(heading) else panic("it's fair")
  expect question.lamps(each(0, 60)) == lamps and question.ruling is :no_risk
}

test "a vessel that has turned her stern to us can be remembered or called unknown" {
  passing = Encounter {
    own: vessel(0, 5),
    other: vessel(270, 14),
    wind: 0,
    start: Vector { east: 0.3, north: 1.0 },
  }

  question = Question.of(passing) else panic("it's fair")
  expect question.lamps(0) == [:masthead, :port] and question.lamps(last_second) == [:stern]
  expect question.accepts(:known(:power), each(0, last_second))
  expect question.accepts(:unknown, last_second) and not question.accepts(:unknown, 0)
  expect not question.accepts(:known(:sailing), last_second)
}
