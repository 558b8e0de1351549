// Draws the next question. All that decides how often an encounter comes up is here, in four steps:
//
// 1. A situation is drawn by its weight.
// 2. A recipe is drawn for it, which steers the few situations that chance alone would skew.
// 3. Random encounters are tried, until one is a fair question that follows the recipe.
// 4. That's kept by the weight of her lights, or else we go back to step 2.
//
// A seed's watch depends on the order of the draws, so changing that changes every watch.
import random { Rng }
import ./compass { direction }
import ./decisions { Decision }
import ./motion { Encounter, Vector, velocity }
import ./progress { Progress }
import ./questions { Question, last_second, sightings }
import ./rules { Verdict }
import ./situations { Situation, classify }
import ./vessels { Class, Vessel }

pub fn next_question(progress: Progress, edit rng: Rng) -> Question {
  weights = Situation.all.map(situation => F64(progress.situation_weight(situation)))
  situation = Situation.all[rng.weighted(weights) else panic("the weights are positive")]
  question_about(situation, progress, edit rng)
}

pub fn question_about(situation: Situation, progress: Progress, edit rng: Rng) -> Question {
  claim Situation.of(result) == situation
  claim has_likely_speed(result.encounter.own) and has_likely_speed(result.encounter.other)

  heaviest = sightings.map(sighting => progress.sighting_weight(sighting)).max()
    else panic("there are lights")

  // What she shows isn't known until a question is made, so the lights' weight is its chance of
  // being kept.
  loop {
    question = make_question(situation, draw_recipe(situation, edit rng), edit rng)
    weight = progress.sighting_weight(question.sighting())
    if weight == heaviest or rng.below(heaviest) < weight { return question }
  }
}

// What to look for within a situation. The defaults leave it all to chance.
data Recipe {
  // The classes to draw each vessel from. One that's listed twice is drawn twice as often.
  ours: [Class] = [:motor_boat, :motor_boat, :yacht, :yacht, :trawler],
  hers: [Class] = Class.all,
  verdict: Verdict? = none,
  // If there's a share, only that many are kept of the questions with no action to ask at 4:00.
  share_without_action: F64? = none,
}

const share_overtaking_power = 0.4

fn draw_recipe(situation: Situation, edit rng: Rng) -> Recipe {
  match situation {
    // Rule 13 matters most when sail overtakes power, but sail is seldom the faster. So a share of
    // its overtaking is set aside for a motor boat. No sailing vessel is faster than a ship.
    :overtaking_under_sail if rng.chance(share_overtaking_power) => Recipe {
      ours: [:yacht],
      hers: [:motor_boat],
    }
    :overtaken_by_sail if rng.chance(share_overtaking_power) => Recipe {
      ours: [:motor_boat],
      hers: [:yacht, :schooner],
    }

    // Her sidelight gives away her tack far more often if she's to leeward. Left to chance, we'd
    // nearly always give way, so the answer is drawn first.
    :same_tack => Recipe { verdict: if rng.chance(0.5) { :we_give_way } else { :she_gives_way } }

    // Most of these leave no action to ask by 4:00. With half of those passed over, one is asked in
    // over a quarter of the rounds, even if they're all with ships.
    :crossing_to_starboard => Recipe { share_without_action: 0.5 }

    else => Recipe {}
  }
}

fn make_question(situation: Situation, recipe: Recipe, edit rng: Rng) -> Question {
  claim Situation.of(result) == situation
  claim has_likely_speed(result.encounter.own) and has_likely_speed(result.encounter.other)

  loop {
    own = random_vessel(recipe.ours, edit rng)
    encounter = propose(own, random_vessel(recipe.hers, edit rng), edit rng)
    ruling = questions.provisional_ruling(encounter) else continue
    if classify(ruling, own.kind(), encounter.other.kind()) != situation { continue }
    if recipe.verdict is some(wanted) and ruling.verdict() != wanted { continue }
    question = Question.of(encounter) else continue
    share = recipe.share_without_action else return question
    if Decision.of(question, last_second) is not none or rng.chance(share) { return question }
  }
}

table speed_range(class: Class) -> (Int, Int) {
  :motor_boat         => (4, 12)
  :ship               => (9, 15)
  :yacht or :schooner => (3, 9)
  :trawler            => (2, 5)
  :longliner          => (0, 3)
  :disabled           => (0, 3)
}

// The figures are from NOTES.md, so that widening a range above breaks a claim.
spec fn has_likely_speed(vessel: Vessel) -> Bool {
  match vessel.class {
    :motor_boat => 4 <= vessel.knots <= 12
    :ship => 9 <= vessel.knots <= 15
    :yacht | :schooner => 3 <= vessel.knots <= 9
    :trawler => 2 <= vessel.knots <= 5
    :longliner | :disabled => vessel.knots <= 3
  }
}

fn random_vessel(classes: [Class], edit rng: Rng) -> Vessel {
  class = rng.choice(classes) else panic("there are classes")
  (slowest, fastest) = speed_range(class)
  Vessel {
    class,
    heading: direction(rng.below(360) * 10),
    knots: u8(rng.between(slowest, fastest)),
  }
}

// Starts her on a collision course, or some way off it. This needn't be careful, since
// `Question.of` works the ruling out afresh and refuses what's borderline.
fn propose(own: Vessel, take other: Vessel, edit rng: Rng) -> Encounter {
  // Reciprocal courses would hardly ever come up by chance.
  if rng.chance(0.12) {
    other.heading = direction(own.heading + 1800 + rng.between(-1, 1) * 10)
  }

  collision_bearing = velocity(own).minus(velocity(other)).direction()
  offset = if rng.chance(0.75) { rng.between(-5, 5) } else { rng.between(-700, 700) }
  start = Vector.toward(direction(collision_bearing + offset), 0.6 + 1.4 * rng.float())
  Encounter { own, other, wind: direction(rng.below(72) * 50), start }
}
