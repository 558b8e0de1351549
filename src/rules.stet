// Who gives way under the collision regulations, when there's a risk of collision.
import ./compass { Direction, Offset, reciprocal, turn }
import ./lights { sidelight_arc }
import ./vessels { Kind, Vessel }

// Rule 14 gives no figure for "nearly reciprocal". Half a compass point is the usual one.
const head_on_arc = 60

// Two vessels at one moment. `wind` is where it blows from, and `bearing` is the other vessel's
// compass bearing from our own.
pub data Meeting { own: Vessel, other: Vessel, wind: Direction, bearing: Direction }

pub table Verdict | title: Str {
  we_give_way     | "We give way"
  she_gives_way   | "She gives way"
  both_turn       | "Both turn"
  no_risk         | "No risk"
}

// Why one vessel has to keep out of the other's way: Rules 13, 18, 15, 12(a)(i) and 12(a)(ii).
pub type Reason = overtaking | less_hampered | crossing | port_tack | windward

pub type Ruling = we_give_way(Reason) | she_gives_way(Reason) | both_turn | no_risk

pub type Tack = port | starboard

pub fn Ruling.verdict(self) -> Verdict {
  match self {
    :we_give_way(_) => :we_give_way
    :she_gives_way(_) => :she_gives_way
    :both_turn => :both_turn
    :no_risk => :no_risk
  }
}

// Where she lies from our bow.
pub fn Meeting.relative_bearing(self) -> Offset {
  claim (@own.heading + result).floor_mod(3600) == @bearing

  turn(@own.heading, @bearing)
}

// Where we lie from her bow.
pub fn Meeting.aspect(self) -> Offset {
  claim (@other.heading + result + 1800).floor_mod(3600) == @bearing

  turn(@other.heading, reciprocal(@bearing))
}

pub fn Meeting.from_her_helm(self) -> Meeting {
  Meeting { own: @other, other: @own, wind: @wind, bearing: reciprocal(@bearing) }
}

pub fn tack(heading: Direction, wind: Direction) -> Tack {
  if turn(heading, wind) > 0 { :starboard } else { :port }
}

// Rule 18: each kind keeps out of the way of those with a higher number.
table hampering(kind: Kind) -> Int {
  :power             => 0
  :sailing           => 1
  :fishing           => 2
  :not_under_command => 3
}

fn Meeting.is_head_on(self) -> Bool {
  @own.kind() is :power
    and @other.kind() is :power
    and @own.is_making_way()
    and @other.is_making_way()
    and @relative_bearing().abs() <= head_on_arc
    and @aspect().abs() <= head_on_arc
}

// Whether we're upwind of her and on her windward side, while she's on our lee side.
fn Meeting.is_to_windward(self) -> Bool {
  is_upwind = turn(@wind, @bearing).abs() > 900
  is_upwind and match tack(@other.heading, @wind) {
    :starboard => @aspect() > 0 and @relative_bearing() < 0
    :port => @aspect() < 0 and @relative_bearing() > 0
  }
}

fn Meeting.reason_under_sail(self) -> Reason? {
  own_tack = tack(@own.heading, @wind)
  if own_tack == tack(@other.heading, @wind) {
    if @is_to_windward() { :windward } else { none }
  } else {
    if own_tack is :port { :port_tack } else { none }
  }
}

// Returns why our own vessel alone has to keep clear, if she does.
fn Meeting.reason_to_give_way(self) -> Reason? {
  is_able = @own.is_making_way() and @own.kind() is not :not_under_command
  is_being_overtaken = @relative_bearing().abs() > sidelight_arc
  if not is_able or is_being_overtaken or @is_head_on() { return none }

  // Rule 13 overrides the others.
  if @other.is_making_way() and @aspect().abs() > sidelight_arc { return :overtaking }
  if hampering(@own.kind()) < hampering(@other.kind()) { return :less_hampered }
  if @own.kind() != @other.kind() or not @other.is_making_way() { return none }

  match @own.kind() {
    :power => if @relative_bearing() > 0 and @aspect() < 0 { :crossing } else { none }
    :sailing => @reason_under_sail()
    :fishing | :not_under_command => none
  }
}

// Returns the ruling for two vessels on a collision course. It's none where the regulations are
// silent or disputed, as they are for two fishing vessels that cross.
pub fn Meeting.ruling(self) -> Ruling? {
  claim result != :no_risk

  if @is_head_on() { return :both_turn }
  if @reason_to_give_way() is some(reason) { return :we_give_way(reason) }
  :she_gives_way(try @from_her_helm().reason_to_give_way())
}

pub proof fn overtaking_vessel_keeps_clear(meeting: Meeting) {
  require meeting.own.is_making_way() and meeting.other.is_making_way()
  require meeting.own.kind() is not :not_under_command
  require meeting.aspect().abs() > 1125 and meeting.relative_bearing().abs() <= 1125

  claim meeting.ruling() == :we_give_way(:overtaking)
  claim meeting.from_her_helm().ruling() == :she_gives_way(:overtaking)
}

// The two skippers never both stand on, and never disagree about who's to act or why.
pub proof fn both_helms_agree(meeting: Meeting) {
  spec hers = meeting.from_her_helm().ruling()
  claim match meeting.ruling() {
    some(:we_give_way(reason)) => hers == :she_gives_way(reason)
    some(:she_gives_way(reason)) => hers == :we_give_way(reason)
    else => hers == meeting.ruling()
  }
}

// Nobody is told to rely on a vessel that can't get out of the way.
pub proof fn helpless_vessel_is_never_relied_on(meeting: Meeting) {
  require meeting.other.kind() is :not_under_command or not meeting.other.is_making_way()

  claim meeting.ruling() is none or meeting.ruling() is some(:we_give_way(_))
}

// Rule 18, written out: whether a vessel of the first kind keeps out of the way of the second.
spec fn must_avoid(kind: Kind, other: Kind) -> Bool {
  match kind {
    :power => other is :sailing | :fishing | :not_under_command
    :sailing => other is :fishing | :not_under_command
    :fishing => other is :not_under_command
    :not_under_command => false
  }
}

spec fn has_wind_to_port(vessel: Vessel, wind: Direction) -> Bool {
  not 0 < (wind - vessel.heading).floor_mod(3600) <= 1800
}

// The rule that's cited is one that applies. By `both_helms_agree`, that goes for her too.
pub proof fn reason_is_true(meeting: Meeting, reason: Reason) {
  require meeting.ruling() == :we_give_way(reason)

  spec own = meeting.own
  spec other = meeting.other
  spec is_overtaking = other.knots > 0 and meeting.aspect().abs() > 1125
  spec are_under_sail = own.kind() is :sailing and other.kind() is :sailing
  spec are_we_on_port = has_wind_to_port(own, meeting.wind)
  spec is_she_on_port = has_wind_to_port(other, meeting.wind)

  // A vessel that's being overtaken is never the one to give way.
  claim meeting.relative_bearing().abs() <= 1125
  claim (reason is :overtaking) == is_overtaking
  claim match reason {
    :overtaking => true
    :less_hampered => must_avoid(own.kind(), other.kind())
    :crossing => own.kind() is :power and other.kind() is :power and meeting.relative_bearing() > 0
    :port_tack => are_under_sail and are_we_on_port and not is_she_on_port
    :windward => are_under_sail
      and are_we_on_port == is_she_on_port
      and 900 < (meeting.bearing - meeting.wind).floor_mod(3600) < 2700
  }
}

pub proof fn both_turn_only_head_on_under_power(meeting: Meeting) {
  spec are_under_power =
    [meeting.own, meeting.other].all(one => one.kind() is :power and one.knots > 0)
  claim (meeting.ruling() == :both_turn)
    == (are_under_power and meeting.relative_bearing().abs() <= 60 and meeting.aspect().abs() <= 60)
}
