// Which lights a vessel carries, and which of them show from a given angle.
//
// An *aspect* is where the observer lies from the vessel's own bow. At 90°, they're on her
// starboard beam.
import ./compass { Offset }
import ./vessels { Vessel }

// 22.5° abaft the beam, where the sidelights end and the stern light begins (Rule 21).
pub const sidelight_arc = 1125

// How far each sidelight shows across the bow. Annex I, section 9, allows 1° to 3°.
const bow_overlap = 20

pub table Color | letter: Str {
  red           | "R"
  green         | "G"
  white         | "W"
}

pub type Arc = all_round | forward | starboard | port | astern

// The lamps are in the order that they're read: from the top down, and then from left to right.
pub table Lamp | color: Color | arc: Arc {
  upper_red    | :red         | :all_round
  upper_green  | :green       | :all_round
  lower_red    | :red         | :all_round
  lower_green  | :green       | :all_round
  lower_white  | :white       | :all_round
  aft_masthead | :white       | :forward
  masthead     | :white       | :forward
  starboard    | :green       | :starboard
  port         | :red         | :port
  stern        | :white       | :astern
}

pub fn Arc.covers(self, aspect: Offset) -> Bool {
  match self {
    :all_round => true
    :forward => aspect.abs() <= sidelight_arc
    :starboard => -bow_overlap <= aspect <= sidelight_arc
    :port => -sidelight_arc <= aspect <= bow_overlap
    :astern => aspect.abs() > sidelight_arc
  }
}

// Rules 23, 25, 26 and 27.
pub fn is_lit(vessel: Vessel, lamp: Lamp) -> Bool {
  match lamp {
    :upper_red => vessel.class is :schooner | :longliner | :disabled
    :upper_green => vessel.class is :trawler
    :lower_red => vessel.class is :disabled
    :lower_green => vessel.class is :schooner
    :lower_white => vessel.class is :trawler | :longliner
    :aft_masthead => vessel.class is :ship
    :masthead => vessel.class is :motor_boat | :ship
    :starboard | :port | :stern => vessel.kind() is :power | :sailing or vessel.is_making_way()
  }
}

pub fn shows(vessel: Vessel, lamp: Lamp, aspect: Offset) -> Bool {
  is_lit(vessel, lamp) and lamp.arc.covers(aspect)
}

pub fn visible(vessel: Vessel, aspect: Offset) -> List<Lamp> {
  claim every lamp: Lamp { result.has(lamp) == shows(vessel, lamp, aspect) }

  Lamp.all.filter(lamp => shows(vessel, lamp, aspect))
}

// Rule 21's arcs, stated from the rule's own figures.
pub proof fn arcs_are_exact(vessel: Vessel, aspect: Offset) {
  require vessel.is_making_way()

  claim shows(vessel, :starboard, aspect) == (-20 <= aspect <= 1125)
  claim shows(vessel, :port, aspect) == (-1125 <= aspect <= 20)
  claim shows(vessel, :stern, aspect) == (aspect < -1125 or aspect > 1125)
  claim shows(vessel, :masthead, aspect) == (vessel.kind() is :power and -1125 <= aspect <= 1125)
}

// A vessel never goes dark, and never seems to be coming and going at once.
pub proof fn lights_never_mislead(vessel: Vessel, aspect: Offset) {
  claim Lamp.all.any(lamp => shows(vessel, lamp, aspect))
  claim if shows(vessel, :stern, aspect) {
    every lamp: Lamp {
      if shows(vessel, lamp, aspect) { lamp is :stern or lamp.arc is :all_round }
    }
  }
}
