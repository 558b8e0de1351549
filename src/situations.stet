// The situations that are practiced, and the making of a question for one of them.
import random { Rng }
import ./compass { direction }
import ./decisions { Decision }
import ./motion { Encounter, Vector, velocity }
import ./questions { Question }
import ./rules { Ruling, Verdict }
import ./vessels { Class, Kind, Vessel }

// These names are in the progress file.
pub table Situation     | title: Str {
  head_on               | "Head-on under power"
  crossing_to_starboard | "Crossing, she's to starboard"
  crossing_to_port      | "Crossing, she's to port"
  overtaking            | "Overtaking under engine"
  overtaking_under_sail | "Overtaking under sail"
  overtaken             | "Being overtaken"
  overtaken_by_sail     | "Being overtaken by sail"
  power_meets_sail      | "Under power, meeting sail"
  sail_meets_power      | "Under sail, meeting power"
  meeting_fishing       | "Meeting a vessel fishing"
  while_fishing         | "Being met while fishing"
  meeting_disabled      | "Meeting not under command"
  opposite_tacks        | "Sailing, opposite tacks"
  same_tack             | "Sailing, same tack"
  clear_of_power        | "Clear of power"
  clear_of_sail         | "Clear of sail"
  clear_of_fishing      | "Clear of a vessel fishing"
  clear_of_disabled     | "Clear of not under command"
}

table classify(ruling: Ruling, own: Kind, other: Kind) -> Situation {
  :both_turn                     | _                         | _                  => :head_on
  :we_give_way(:crossing)        | _                         | _                  => :crossing_to_starboard
  :she_gives_way(:crossing)      | _                         | _                  => :crossing_to_port
  :we_give_way(:overtaking)      | :sailing                  | _                  => :overtaking_under_sail
  :we_give_way(:overtaking)      | _                         | _                  => :overtaking
  :she_gives_way(:overtaking)    | _                         | :sailing           => :overtaken_by_sail
  :she_gives_way(:overtaking)    | _                         | _                  => :overtaken
  :we_give_way(:less_hampered)   | _                         | :sailing           => :power_meets_sail
  :we_give_way(:less_hampered)   | _                         | :fishing           => :meeting_fishing
  :we_give_way(:less_hampered)   | _                         | _                  => :meeting_disabled
  :she_gives_way(:less_hampered) | :sailing                  | _                  => :sail_meets_power
  :she_gives_way(:less_hampered) | _                         | _                  => :while_fishing
  :we_give_way(:port_tack) or :she_gives_way(:port_tack) | _ | _                  => :opposite_tacks
  :we_give_way(:windward) or :she_gives_way(:windward) | _   | _                  => :same_tack
  :no_risk                       | _                         | :power             => :clear_of_power
  :no_risk                       | _                         | :sailing           => :clear_of_sail
  :no_risk                       | _                         | :fishing           => :clear_of_fishing
  :no_risk                       | _                         | :not_under_command => :clear_of_disabled
}

pub fn Situation.of(question: Question) -> Situation {
  classify(question.ruling, question.encounter.own.kind(), question.encounter.other.kind())
}

const own_classes: List<Class> = [:motor_boat, :motor_boat, :yacht, :yacht, :trawler]

// Rule 13 matters most when sail overtakes power, but sail is seldom the faster. So this share of
// its overtaking is set aside for a motor boat. No sailing vessel is faster than a ship.
const share_overtaking_power = 0.4

// Returns the classes to draw our own vessel from, and those for hers.
fn classes_to_try(situation: Situation, edit rng: Rng) -> ([Class], [Class]) {
  match situation {
    :overtaking_under_sail if rng.chance(share_overtaking_power) => ([:yacht], [:motor_boat])
    :overtaken_by_sail if rng.chance(share_overtaking_power) => ([:motor_boat], [:yacht, :schooner])
    else => (own_classes, Class.all)
  }
}

// On the same tack, her sidelight gives away her tack far more often if she's to leeward. Left to
// chance, we'd nearly always give way, so the answer is drawn first.
fn verdict_to_try(situation: Situation, edit rng: Rng) -> Verdict? {
  if situation is not :same_tack { return none }
  if rng.chance(0.5) { :we_give_way } else { :she_gives_way }
}

// Most crossings from starboard leave no action to ask by 4:00. Only this share of those is kept,
// so that one is asked in over a quarter of the rounds, even if they're all with ships.
const share_of_tight_crossings = 0.5

fn is_tight_crossing(question: Question) -> Bool {
  Situation.of(question) is :crossing_to_starboard
    and Decision.of(question, questions.last_second) is none
}

// Tries random encounters until one is a fair question about this situation.
pub fn make_question(situation: Situation, edit rng: Rng) -> Question {
  claim Situation.of(result) == situation
  claim has_likely_speed(result.encounter.own) and has_likely_speed(result.encounter.other)

  (ours, hers) = classes_to_try(situation, edit rng)
  verdict = verdict_to_try(situation, edit rng)
  loop {
    own = random_vessel(ours, edit rng)
    encounter = propose(own, random_vessel(hers, edit rng), edit rng)
    ruling = questions.provisional_ruling(encounter) else continue
    if classify(ruling, own.kind(), encounter.other.kind()) != situation { continue }
    if verdict is some(wanted) and ruling.verdict() != wanted { continue }
    question = Question.of(encounter) else continue
    if not is_tight_crossing(question) or rng.chance(share_of_tight_crossings) { return question }
  }
}

table speed_range(class: Class) -> (Int, Int) {
  :motor_boat         => (4, 12)
  :ship               => (9, 15)
  :yacht or :schooner => (3, 9)
  :trawler            => (2, 5)
  :longliner          => (0, 3)
  :disabled           => (0, 3)
}

// The figures are from NOTES.md, so that widening a range above breaks a claim.
spec fn has_likely_speed(vessel: Vessel) -> Bool {
  match vessel.class {
    :motor_boat => 4 <= vessel.knots <= 12
    :ship => 9 <= vessel.knots <= 15
    :yacht | :schooner => 3 <= vessel.knots <= 9
    :trawler => 2 <= vessel.knots <= 5
    :longliner | :disabled => vessel.knots <= 3
  }
}

fn random_vessel(classes: [Class], edit rng: Rng) -> Vessel {
  class = rng.choice(classes) else panic("there are classes")
  (slowest, fastest) = speed_range(class)
  Vessel {
    class,
    heading: direction(rng.below(360) * 10),
    knots: u8(rng.between(slowest, fastest)),
  }
}

// Starts her on a collision course, or some way off it. This needn't be careful, since
// `Question.of` works the ruling out afresh and refuses what's borderline.
fn propose(own: Vessel, take other: Vessel, edit rng: Rng) -> Encounter {
  // Reciprocal courses would hardly ever come up by chance.
  if rng.chance(0.12) {
    other.heading = direction(own.heading + 1800 + rng.between(-1, 1) * 10)
  }

  collision_bearing = velocity(own).minus(velocity(other)).direction()
  offset = if rng.chance(0.75) { rng.between(-5, 5) } else { rng.between(-700, 700) }
  start = Vector.toward(direction(collision_bearing + offset), 0.6 + 1.4 * rng.float())
  Encounter { own, other, wind: direction(rng.below(72) * 50), start }
}
