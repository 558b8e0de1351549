import ./lights { Lamp }

// We head north at 6 knots, and she starts to the north-east and heads west.
fn crossing(her_knots: u8) -> Encounter {
  Encounter {
    own: Vessel { class: :motor_boat, heading: 0, knots: 6 },
    other: Vessel { class: :ship, heading: 2700, knots: her_knots },
    wind: 0,
    start: Vector { east: 1.0, north: 1.0 },
  }
}

fn lamps_at(encounter: Encounter, second: Int) -> List<Lamp> {
  lights.visible(encounter.other, encounter.meeting(encounter.bearing(second)).aspect())
}

test "on a collision course, the bearing is steady and the range closes" {
  encounter = crossing(6)
  expect encounter.bearing(each(0, 200, 590)) == 450
  expect encounter.range(300).is_near(0.7071, 0.001)
  approach = encounter.closest_approach() else panic("they're closing")
  expect approach.second.is_near(600.0, 0.001) and approach.miles < 0.001
}

test "a ship that crosses ahead shows her red light, and then only her stern light" {
  encounter = crossing(12)
  expect encounter.bearing(300) == 0
  expect lamps_at(encounter, 300) == [:aft_masthead, :masthead, :port]
  expect lamps_at(encounter, 400) == [:stern]
}

test "as we cross a ship's bow, her red light gives way to both, and then to her green" {
  encounter = crossing(2)
  expect lamps_at(encounter, 500) == [:aft_masthead, :masthead, :port]
  expect lamps_at(encounter, 600) == [:aft_masthead, :masthead, :starboard, :port]
  expect lamps_at(encounter, 700) == [:aft_masthead, :masthead, :starboard]
}

test "vessels with the same course and speed have no closest approach" {
  encounter = crossing(6)
  expect Encounter { ..encounter, other: encounter.own }.closest_approach() is none
}

test "the vessels are never nearer than at their closest approach" (
  own: Vessel,
  other: Vessel,
  bearing: Direction,
  second: u16,
) {
  encounter = Encounter { own, other, wind: 0, start: Vector.toward(bearing, 2.0) }
  expect encounter.bearing(0) == bearing
  approach = encounter.closest_approach() else return
  expect approach.miles <= encounter.range(second) + 1e-9
}
