// Dead reckoning for other tests to compare with. It works from an encounter's own figures, in
// plain degrees, and has to stay apart from the geometry in compass, motion and rules.
import ./compass { Direction }
import ./motion { Encounter, Vector }
import ./vessels { Vessel }

// How far one place is from another, in miles.
pub data Leg { east: F64, north: F64 }

pub fn degrees(direction: Direction) -> F64 { F64(direction) / 10.0 }

// A mile in this direction.
pub fn toward(degrees: F64) -> Leg {
  Leg { east: degrees.to_radians().sin(), north: degrees.to_radians().cos() }
}

// How far she has come by this second.
pub fn sailed(vessel: Vessel, second: Int) -> Leg {
  miles = F64(vessel.knots) * F64(second) / 3600.0
  course = toward(degrees(vessel.heading))
  Leg { east: course.east * miles, north: course.north * miles }
}

pub fn us_to_her(encounter: Encounter, second: Int) -> Leg {
  (ours, hers) = (sailed(encounter.own, second), sailed(encounter.other, second))
  Leg {
    east: encounter.start.east + hers.east - ours.east,
    north: encounter.start.north + hers.north - ours.north,
  }
}

pub fn her_to_us(encounter: Encounter, second: Int) -> Leg {
  leg = us_to_her(encounter, second)
  Leg { east: -leg.east, north: -leg.north }
}

pub fn Leg.miles(self) -> F64 { @east.hypot(@north) }

// How many degrees it points to the right of this heading, from -180 to 180.
pub fn Leg.right_of(self, heading: F64) -> F64 {
  bow = toward(heading)
  ahead = @east * bow.east + @north * bow.north
  to_starboard = @east * bow.north - @north * bow.east
  to_starboard.atan2(ahead).to_degrees()
}

// The same from a vessel's bow, so it's positive to starboard.
pub fn Leg.off_the_bow(self, vessel: Vessel) -> F64 { @right_of(degrees(vessel.heading)) }

pub fn Leg.points_at(self, bearing: F64, tolerance: F64) -> Bool {
  @right_of(bearing).abs() <= tolerance
}

// A vessel's tack is the side that the wind comes from.
pub fn tack(vessel: Vessel, wind: Direction) -> Str {
  if toward(degrees(wind)).off_the_bow(vessel) > 0.0 { "starboard" } else { "port" }
}

// How near they come in half an hour, in miles, and at which second.
pub fn nearest_pass(encounter: Encounter) -> (F64, Int) {
  ranges = List.filled_by(1800, second => us_to_her(encounter, second).miles())
  second = ranges.find_min_by(range => range) else panic("there are 1800")
  (ranges[second], second)
}

// The encounter from this second on, if the vessels go on like this. Its clock starts again at 0.
pub fn from_second(encounter: Encounter, second: Int, own: Vessel, other: Vessel) -> Encounter {
  to_her = us_to_her(encounter, second)
  Encounter { ..encounter, own, other, start: Vector { east: to_her.east, north: to_her.north } }
}

// How a run went. Its seconds count from 0:00.
pub data Run { miles: F64, nearest_second: Int, end_second: Int, crosses_ahead: Bool }

// Sails a run a second at a time, with the vessels going on like this from `start`.
pub fn run(encounter: Encounter, start: Int, own: Vessel, other: Vessel) -> Run {
  rest = from_second(encounter, start, own, other)
  var step = 0, nearest_step = 0, miles = us_to_her(rest, 0).miles(), crosses_ahead = false
  var aspect = her_to_us(rest, 0).off_the_bow(other)
  while step < nearest_step + 120 and miles > 0.03 {
    to_us = her_to_us(rest, step + 1)
    if to_us.miles() > 2.0 { break }
    step += 1
    if to_us.miles() < miles - 1e-12 { (miles, nearest_step) = (to_us.miles(), step) }
    earlier = replace(edit aspect, to_us.off_the_bow(other))
    if earlier * aspect <= 0.0 and aspect.abs() < 90.0 { crosses_ahead = true }
  }

  Run { miles, nearest_second: start + nearest_step, end_second: start + step, crosses_ahead }
}

test "heading east, north is to port, and a north wind puts her on port tack" {
  yacht = Vessel { class: :yacht, heading: 900, knots: 6 }
  expect Leg { east: 0.0, north: 1.0 }.off_the_bow(yacht).is_near(-90.0, 0.001)
  expect tack(yacht, 0) == "port" and tack(yacht, 1800) == "starboard"
  expect sailed(yacht, 600).east.is_near(1.0, 0.001)
}
