// How two vessels move. Distances are in nautical miles.
import ./compass { Direction }
import ./rules { Meeting }
import ./vessels { Vessel }

pub data Vector { east: F64, north: F64 }

// Both hold their courses and speeds. We start at the origin, and she starts at `start`.
pub data Encounter { own: Vessel, other: Vessel, wind: Direction, start: Vector }

// An action takes effect when the verdict was given, which is from 2:00 to 4:00.
pub type ActionSecond = Int where 120 <= it <= 240

// An encounter in which the vessels go on as `own` and `other` from `action_second`.
pub data Tracks { before: Encounter, action_second: ActionSecond, own: Vessel, other: Vessel }

// When and how near the vessels pass. `second` is negative if that's already over.
pub data Approach { second: F64, miles: F64 }

// In seconds. A turn can leave the range just steady, and rounding mustn't make that seem to close.
const rounding_error = 1e-6

pub fn Vector.toward(direction: Direction, length: F64) -> Vector {
  angle = (F64(direction) / 10.0).to_radians()
  Vector { east: length * angle.sin(), north: length * angle.cos() }
}

pub fn Vector.plus(self, other: Vector) -> Vector {
  Vector { east: @east + other.east, north: @north + other.north }
}

pub fn Vector.minus(self, other: Vector) -> Vector { @plus(other.times(-1.0)) }

pub fn Vector.times(self, factor: F64) -> Vector {
  Vector { east: @east * factor, north: @north * factor }
}

pub fn Vector.dot(self, other: Vector) -> F64 { @east * other.east + @north * other.north }

pub fn Vector.length(self) -> F64 { @east.hypot(@north) }

pub fn Vector.direction(self) -> Direction {
  tenths = (@east.atan2(@north).to_degrees() * 10.0).round()
  compass.direction(tenths.to_int() else panic("positions are finite"))
}

// In knots.
pub fn velocity(vessel: Vessel) -> Vector { Vector.toward(vessel.heading, F64(vessel.knots)) }

pub fn Encounter.own_position(self, second: F64) -> Vector { velocity(@own).times(second / 3600.0) }

pub fn Encounter.other_position(self, second: F64) -> Vector {
  @start.plus(velocity(@other).times(second / 3600.0))
}

// Where she lies from us.
fn Encounter.separation(self, second: F64) -> Vector {
  @other_position(second).minus(@own_position(second))
}

pub fn Encounter.range(self, second: Int) -> F64 { @separation(F64(second)).length() }

pub fn Encounter.bearing(self, second: Int) -> Direction { @separation(F64(second)).direction() }

pub fn Encounter.meeting(self, bearing: Direction) -> Meeting {
  Meeting { own: @own, other: @other, wind: @wind, bearing }
}

// Returns none if the vessels have the same course and speed.
pub fn Encounter.closest_approach(self) -> Approach? {
  relative = velocity(@other).minus(velocity(@own))
  speed_squared = relative.dot(relative)
  if speed_squared == 0.0 { return none }

  second = -3600.0 * @start.dot(relative) / speed_squared
  Approach { second, miles: @separation(second).length() }
}

// Both vessels hold on. Tracks always have a time for the action, and since nothing changes then,
// any time would do.
pub fn Tracks.straight(encounter: Encounter) -> Tracks {
  Tracks { before: encounter, action_second: 120, own: encounter.own, other: encounter.other }
}

// The rest of the tracks as an encounter of its own, whose clock and origin start afresh.
pub fn Tracks.after(self) -> Encounter {
  Encounter { ..@before, own: @own, other: @other, start: @before.separation(F64(@action_second)) }
}

pub fn Tracks.own_position(self, second: F64) -> Vector {
  held = min(second, F64(@action_second))
  @before.own_position(held).plus(velocity(@own).times((second - held) / 3600.0))
}

pub fn Tracks.other_position(self, second: F64) -> Vector {
  held = min(second, F64(@action_second))
  @before.other_position(held).plus(velocity(@other).times((second - held) / 3600.0))
}

// Where she lies from us.
pub fn Tracks.separation(self, second: Int) -> Vector {
  @other_position(F64(second)).minus(@own_position(F64(second)))
}

pub fn Tracks.range(self, second: Int) -> F64 { @separation(second).length() }

pub fn Tracks.meeting(self, second: Int) -> Meeting {
  encounter = if second < @action_second { @before } else { @after() }
  encounter.meeting(@separation(second).direction())
}

// Vessels that get no nearer after the action are nearest as it's taken.
pub fn Tracks.closest_approach(self) -> Approach {
  match @after().closest_approach() {
    some(later) if later.second > rounding_error => Approach {
      ..later,
      second: F64(@action_second) + later.second,
    }
    else => Approach { second: F64(@action_second), miles: @range(@action_second) }
  }
}
