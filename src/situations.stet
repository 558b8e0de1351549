// The situations that are practiced, and which of them a question is about.
import ./questions { Question }
import ./rules { Ruling }
import ./vessels { Kind }

// These names are in the progress file.
pub table Situation     | title: Str {
  head_on               | "Head-on under power"
  crossing_to_starboard | "Crossing, she's to starboard"
  crossing_to_port      | "Crossing, she's to port"
  overtaking            | "Overtaking under engine"
  overtaking_under_sail | "Overtaking under sail"
  overtaken             | "Being overtaken"
  overtaken_by_sail     | "Being overtaken by sail"
  power_meets_sail      | "Under power, meeting sail"
  sail_meets_power      | "Under sail, meeting power"
  meeting_fishing       | "Meeting a vessel fishing"
  while_fishing         | "Being met while fishing"
  meeting_disabled      | "Meeting not under command"
  opposite_tacks        | "Sailing, opposite tacks"
  same_tack             | "Sailing, same tack"
  clear_of_power        | "Clear of power"
  clear_of_sail         | "Clear of sail"
  clear_of_fishing      | "Clear of a vessel fishing"
  clear_of_disabled     | "Clear of not under command"
}

pub table classify(ruling: Ruling, own: Kind, other: Kind) -> Situation {
  :both_turn                     | _                         | _                  => :head_on
  :we_give_way(:crossing)        | _                         | _                  => :crossing_to_starboard
  :she_gives_way(:crossing)      | _                         | _                  => :crossing_to_port
  :we_give_way(:overtaking)      | :sailing                  | _                  => :overtaking_under_sail
  :we_give_way(:overtaking)      | _                         | _                  => :overtaking
  :she_gives_way(:overtaking)    | _                         | :sailing           => :overtaken_by_sail
  :she_gives_way(:overtaking)    | _                         | _                  => :overtaken
  :we_give_way(:less_hampered)   | _                         | :sailing           => :power_meets_sail
  :we_give_way(:less_hampered)   | _                         | :fishing           => :meeting_fishing
  :we_give_way(:less_hampered)   | _                         | _                  => :meeting_disabled
  :she_gives_way(:less_hampered) | :sailing                  | _                  => :sail_meets_power
  :she_gives_way(:less_hampered) | _                         | _                  => :while_fishing
  :we_give_way(:port_tack) or :she_gives_way(:port_tack) | _ | _                  => :opposite_tacks
  :we_give_way(:windward) or :she_gives_way(:windward) | _   | _                  => :same_tack
  :no_risk                       | _                         | :power             => :clear_of_power
  :no_risk                       | _                         | :sailing           => :clear_of_sail
  :no_risk                       | _                         | :fishing           => :clear_of_fishing
  :no_risk                       | _                         | :not_under_command => :clear_of_disabled
}

pub fn Situation.of(question: Question) -> Situation {
  classify(question.ruling, question.encounter.own.kind(), question.encounter.other.kind())
}
