// Decides whether an encounter makes a fair question, and throws out those that are borderline.
import ./compass { Direction, Offset, turn }
import ./lights { Lamp, sidelight_arc }
import ./motion { Approach, Encounter }
import ./rules { Meeting, Ruling }
import ./vessels { Class, Kind, Vessel }

// Times are in seconds at sea, from when her lights are first seen. The clock waits for a verdict
// at the last.
pub const last_second = 240
pub type Second = Int where 0 <= it <= last_second

// The trainee has at least this long to read the lights that she first shows.
const reading_time = 60

// By this time, a bearing has either moved clearly or it isn't going to.
pub const settling_time = 120

// In tenths of a degree, like the other angles here.
const max_steady_change = 10
const min_clear_change = 50
const margin = 100

// In miles. Rule 22 has every light of a 12 m vessel show for at least 2 miles.
pub const max_range = 2.0
const min_range = 0.25
pub const max_collision_distance = 0.03

// An encounter that takes longer than this to come to a head hardly seems to close.
const max_seconds_to_approach = 1200.0

// What can be told about her from her lights.
pub type Identity = known(Kind) | unknown

// The lights that she shows when she's first seen. A lone stern light belongs to no one class.
pub type Sighting = class(Class) | lone_stern_light

pub const sightings: List<Sighting> =
  Class.all.map(class => Sighting.class(class)) + [Sighting.lone_stern_light]

pub type Question {
  pub readonly encounter: Encounter,
  pub readonly approach: Approach,
  pub readonly ruling: Ruling,
  bearings: List<Direction>,  // one for each second
}
  claim @bearings.size == last_second + 1
  claim every second in 0..@bearings.size {
    is_fair(@encounter.meeting(@bearings[second]), @bearings[0], second, @ruling)
  }
  claim every second in 0..@bearings.size { @bearings[second] == @encounter.bearing(second) }
  // The figures below are from README.md, so that changing one of the constants breaks a claim.
  claim every second in 0..=240 { 0.25 <= @encounter.range(second) <= 2.0 }
  claim identical(@encounter.closest_approach(), some(@approach)) and @approach.second > 0.0
  claim if @ruling is :no_risk {
    @approach.miles >= if @encounter.other.class is :ship { 1.0 } else { 0.5 }
  } else {
    @approach.miles <= 0.03
  }

// The ruling that this encounter will have if it turns out to be fair, or none if it plainly isn't.
// This is far quicker than `Question.of`, which goes on to judge that at every second.
pub fn provisional_ruling(encounter: Encounter) -> Ruling? {
  approach = try encounter.closest_approach()
  if not 0.0 < approach.second <= max_seconds_to_approach { return none }

  if approach.miles <= max_collision_distance {
    encounter.meeting(encounter.bearing(0)).ruling()
  } else if approach.miles >= clear_pass(encounter.other).miles {
    :no_risk
  } else {
    none
  }
}

// Returns none if the encounter is borderline, or the rules don't settle it.
pub fn Question.of(encounter: Encounter) -> Question? {
  claim if result is some(question) { identical(question.encounter, encounter) }

  approach = try encounter.closest_approach()
  ruling = try provisional_ruling(encounter)

  var bearings = List<Direction>()
  for second in 0..last_second + 1 {
    if not min_range <= encounter.range(second) <= max_range { return none }
    bearings.push(encounter.bearing(second))
  }

  for second in 0..bearings.size {
    if not is_fair(encounter.meeting(bearings[second]), bearings[0], second, ruling) { return none }
  }

  Question { encounter, approach, ruling, bearings }
}

pub fn Question.meeting(self, second: Second) -> Meeting {
  claim result.own == @encounter.own and result.other == @encounter.other
  claim result.wind == @encounter.wind and result.bearing == @encounter.bearing(second)

  @encounter.meeting(@bearings[second])
}

pub fn Question.lamps(self, second: Second) -> List<Lamp> {
  spec aspect = turn(@encounter.other.heading, compass.reciprocal(@encounter.bearing(second)))
  claim every lamp: Lamp {
    result.has(lamp) == lights.shows(@encounter.other, lamp, aspect)
  }

  lights.visible(@encounter.other, @meeting(second).aspect())
}

pub fn Question.identity(self, second: Second) -> Identity { identity(@meeting(second)) }

pub fn Question.sighting(self) -> Sighting {
  claim result
    == if @lamps(0) == [:stern] {
      Sighting.lone_stern_light
    } else {
      Sighting.class(@encounter.other.class)
    }

  if @identity(0) is :unknown { :lone_stern_light } else { :class(@encounter.other.class) }
}

// Once she has turned her stern to us, it's right either to remember her or to say that the light
// alone doesn't tell.
pub fn Question.accepts(self, answer: Identity, second: Second) -> Bool {
  answer == @identity(0) or answer == @identity(second)
}

// How far off she has to pass for there to be no risk.
pub table ClearPass | miles: F64 | title: Str {
  usual             | 0.5        | "half a mile"
  wide              | 1.0        | "a mile from a ship"
}

// Rule 7(d)(ii): there can be a risk although the bearing changes, at close range or with a very
// large vessel.
pub fn clear_pass(other: Vessel) -> ClearPass {
  if other.class is :ship { :wide } else { :usual }
}

fn identity(meeting: Meeting) -> Identity {
  has_all_round_lights = meeting.other.class is :schooner | :trawler | :longliner | :disabled
  is_seen_from_astern = meeting.aspect().abs() > sidelight_arc
  if is_seen_from_astern and not has_all_round_lights { return :unknown }
  :known(meeting.other.kind())
}

// Whether the question is still fair at this second, when she was first seen on `first_bearing`.
pub fn is_fair(meeting: Meeting, first_bearing: Direction, second: Int, ruling: Ruling) -> Bool {
  if not can_sail(meeting.own, meeting.wind) or not can_sail(meeting.other, meeting.wind) {
    return false
  }

  // "Unknown" mustn't turn into a wrong answer just as the trainee gives it.
  first = Meeting { ..meeting, bearing: first_bearing }
  if identity(first) is :unknown and identity(meeting) is not :unknown { return false }

  // Nor may she hide her type before there has been time to read it.
  if second <= reading_time and identity(meeting) != identity(first) { return false }

  change = turn(first_bearing, meeting.bearing).abs()
  if ruling is :no_risk { return second < settling_time or change >= min_clear_change }
  change <= max_steady_change and meeting.ruling() == ruling and is_clear_cut(meeting, ruling)
}

// Nobody sails much closer than 45° to the wind, and on a dead run the tack is anyone's guess.
pub fn can_sail(vessel: Vessel, wind: Direction) -> Bool {
  vessel.kind() is not :sailing or 450 <= turn(vessel.heading, wind).abs() <= 1650
}

fn is_clear_cut(meeting: Meeting, ruling: Ruling) -> Bool {
  bearing = meeting.relative_bearing()
  aspect = meeting.aspect()
  if is_near(bearing, sidelight_arc) { return false }
  if meeting.other.is_making_way() and is_near(aspect, sidelight_arc) { return false }

  match ruling {
    :both_turn => bearing.abs() <= 20 and aspect.abs() <= 15
    :we_give_way(reason) | :she_gives_way(reason) => match reason {
      :overtaking | :less_hampered => true
      // Rule 14(c) makes any doubt a head-on situation, so a crossing stays well clear of one.
      :crossing => bearing.abs() >= 150 and aspect.abs() >= 150
      :port_tack => shows_her_tack(meeting)
      :windward => shows_her_tack(meeting) and not is_near(turn(meeting.wind, meeting.bearing), 900)
    }
    :no_risk => true
  }
}

// Whether an angle is too close to call against a limit on either side.
fn is_near(angle: Offset, limit: Int) -> Bool { (angle.abs() - limit).abs() < margin }

// A sidelight only gives her heading to within 112.5°. This is true if all of those headings that
// can be sailed are on one tack, so that the doubt of Rule 12(a)(iii) never arises.
pub fn shows_her_tack(meeting: Meeting) -> Bool {
  aspect = meeting.aspect()
  half_arc = sidelight_arc / 2
  to_us = compass.reciprocal(meeting.bearing)
  middle_heading = compass.direction(if aspect > 0 { to_us - half_arc } else { to_us + half_arc })
  aspect.abs() >= margin and 300 <= turn(middle_heading, meeting.wind).abs() <= 1150
}

// The lemmas below give the margins in the figures of README.md and NOTES.md. `Question`'s own
// claim calls `is_fair`, and so would still hold if that were loosened.

// As the log shows them, in whole degrees, a steady bearing can't be taken for one that's moving.
pub proof fn bearings_are_steady_or_clearly_moving(question: Question, second: Second) {
  spec first = compass.reading(question.meeting(0).bearing)
  spec later = compass.reading(question.meeting(second).bearing)
  spec change = turn(first * 10, later * 10).abs()
  claim if question.ruling is not :no_risk { change <= 10 }
  claim if question.ruling is :no_risk and second >= 120 { change >= 50 }
}

pub proof fn borderline_meetings_are_never_asked(question: Question, second: Second) {
  spec meeting = question.meeting(second)
  spec bearing = meeting.relative_bearing().abs()
  spec aspect = meeting.aspect().abs()
  claim every vessel in [meeting.own, meeting.other] {
    if vessel.kind() is :sailing { 450 <= turn(vessel.heading, meeting.wind).abs() <= 1650 }
  }

  claim if question.ruling is not :no_risk { meeting.ruling() == question.ruling }
  claim if question.ruling is not :no_risk {
    not 1025 < bearing < 1225 and not (meeting.other.knots > 0 and 1025 < aspect < 1225)
  }

  claim if question.ruling is :both_turn { bearing <= 20 and aspect <= 20 }
  claim if question.ruling is :we_give_way(:crossing) | :she_gives_way(:crossing) {
    bearing >= 150 and aspect >= 150
  }

  claim if question.ruling is :we_give_way(:windward) | :she_gives_way(:windward) {
    not 800 < turn(meeting.wind, meeting.bearing).abs() < 1000
  }
}

// Under Rule 12 we see one sidelight, and any heading that could show it to us is on the same tack.
pub proof fn her_tack_is_never_in_doubt(question: Question, second: Second, heading: Direction) {
  require question.ruling is :we_give_way(:port_tack | :windward)
    | :she_gives_way(:port_tack | :windward)

  spec meeting = question.meeting(second)
  spec imagined = Meeting { ..meeting, other: Vessel { ..meeting.other, heading } }
  spec shows_same_side = if meeting.aspect() > 0 {
    0 <= imagined.aspect() <= 1125
  } else {
    -1125 <= imagined.aspect() <= 0
  }

  claim 20 < meeting.aspect().abs() <= 1125
  claim if shows_same_side and 450 <= turn(heading, meeting.wind).abs() <= 1650 {
    rules.tack(heading, meeting.wind) == rules.tack(meeting.other.heading, meeting.wind)
  }
}
