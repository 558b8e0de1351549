// What a vessel can do to avoid a collision, and which of those things are right.
import ./compass { Direction, direction, turn }
import ./lights { shows }
import ./rules { Meeting, Verdict }
import ./vessels { Vessel }

// In tenths of a degree.
const bold_turn = 600
const closest_to_wind = 450

pub table Action | title: Str {
  port           | "turn to port"
  hold_on        | "hold on"
  starboard      | "turn to starboard"
  stop           | "stop"
}

// Which of her sidelights we see.
pub type Sidelights = red | green | both | neither

pub fn Sidelights.of(meeting: Meeting) -> Sidelights {
  aspect = meeting.aspect()
  match (shows(meeting.other, :port, aspect), shows(meeting.other, :starboard, aspect)) {
    (true, true) => :both
    (true, false) => :red
    (false, true) => :green
    (false, false) => :neither
  }
}

pub fn Action.taken_by(self, vessel: Vessel) -> Vessel {
  claim result.class == vessel.class
  claim result.knots == if self is :stop { 0 } else { vessel.knots }
  claim turn(vessel.heading, result.heading) == match self {
    :port => -600
    :starboard => 600
    :hold_on | :stop => 0
  }

  match self {
    :port => Vessel { ..vessel, heading: direction(vessel.heading - bold_turn) }
    :hold_on => vessel
    :starboard => Vessel { ..vessel, heading: direction(vessel.heading + bold_turn) }
    :stop => Vessel { ..vessel, knots: 0 }
  }
}

// Returns a vessel's choices, from left to right.
pub fn offered(vessel: Vessel, wind: Direction) -> [Action; 3] {
  [turn_or_stop(:port, vessel, wind), :hold_on, turn_or_stop(:starboard, vessel, wind)]
}

fn turn_or_stop(action: Action, vessel: Vessel, wind: Direction) -> Action {
  is_into_wind = turn(action.taken_by(vessel).heading, wind).abs() < closest_to_wind
  if vessel.kind() is :sailing and is_into_wind { :stop } else { action }
}

pub table is_right(verdict: Verdict, seen: Sidelights, action: Action) -> Bool {
  :she_gives_way | _        | :hold_on                     => true
  :both_turn     | _        | :starboard                   => true
  :we_give_way   | :red     | :starboard or :stop          => true
  :we_give_way   | :green   | :port or :stop               => true
  :we_give_way   | :both    | :port or :starboard          => true
  :we_give_way   | :neither | :port or :starboard or :stop => true
  _              | _        | _                            => false
}

// Nobody is asked to sail into the wind, and no turn that can be made is withheld.
pub proof fn only_a_turn_into_the_wind_is_replaced(vessel: Vessel, wind: Direction) {
  spec choices = offered(vessel, wind)
  spec wind_off_bow = (wind - vessel.heading).floor_mod(3600)
  spec is_sailing = vessel.class is :yacht | :schooner
  claim choices[0]
    == if is_sailing and 2550 < wind_off_bow < 3450 { Action.stop } else { Action.port }
  claim choices[1] is :hold_on
  claim choices[2]
    == if is_sailing and 150 < wind_off_bow < 1050 { Action.stop } else { Action.starboard }
  claim choices[0] != choices[2]
}
